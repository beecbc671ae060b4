// How the reader's state stands for the lines that it has read.
part of notation

spec fn Reader.is_faithful(self) -> Bool {
  sheet = sheet_of(@statements)
  has_notes(@notes, joined(sheet.heads))
    and has_parts(@parts, sheet.staves, joined(sheet.heads))
    and has_measure(@measure, sheet)
}

// Whether the reader has gone on from `before` by one statement.
spec fn Reader.follows(self, before: Reader) -> Bool {
  @is_faithful()
    and @statements.size == before.statements.size + 1
    and before.statements.is_prefix_of(@statements)
}

spec fn Reader.latest(self) -> Statement { @statements.last() else :no_music }

spec fn has_notes(notes: [Note], held: [Written]) -> Bool {
  notes.size == held.size
    and every at, note in notes { held[at] == as_written(note, held[at].is_tied) }
}

spec fn has_parts(parts: Map<Text, Part>, staves: SpecMap<Text, Staff>, held: [Written]) -> Bool {
  (every name, each in parts {
    each.name == name and staves.get(name) == each.staff() and has_ties(name, each.ties, held)
  }) and every note in held { parts.has(note.part_name) }
}

spec fn Part.staff(self) -> Staff { Staff { section: @section.name, clef: @clef } }

spec fn has_measure(measure: Measure?, sheet: Sheet) -> Bool {
  current = measure else return sheet.now == 0
  current.number == sheet.measure
    and current.start == sheet.barline
    and sheet.now == current.start + (current.length else 0)
}

// Whether `ties` are those of a part's notes that end in a tie.
spec fn has_ties(name: Text, ties: [Tie], held: [Written]) -> Bool {
  are_ties(name, ties, held) and every at, note in held {
    if note.is_tied and note.part_name == name { has_tie(ties, at) }
  }
}

// No two have the same pitch, so it doesn't matter which way they're searched.
spec fn are_ties(name: Text, ties: [Tie], held: [Written]) -> Bool {
  (every tie in ties {
    tie.note < held.size and held[tie.note].is_tied and held[tie.note].part_name == name
  })
    and every later in 0..ties.size, earlier in 0..later {
      held[ties[earlier].note].height() != held[ties[later].note].height()
    }
}

// Whether only this part's notes have been lengthened or added.
spec fn only_changes(name: Text, before: [Written], held: [Written]) -> Bool {
  before.size <= held.size and every at, note in held {
    if at < before.size and before[at].part_name != name {
      note == before[at]
    } else {
      note.part_name == name
    }
  }
}

spec fn Part.written(self, head: Notehead, place: Place) -> Written {
  Written {
    part_name: @name,
    staff: @staff(),
    pitch: head.written,
    is_optional: head.is_optional,
    measure: place.measure.number,
    offset: place.start - place.measure.start,
    start: place.start,
    end: place.end,
    is_tied: head.is_tied,
  }
}

spec fn Part.written_chord(self, heads: [Notehead], place: Place) -> [Written] {
  heads.map(head => @written(head, place))
}

spec fn is_chord(name: Text, chord: [Written]) -> Bool {
  every later, head in chord {
    head.part_name == name
      and head.start < head.end == chord[0].end
      and every earlier in 0..later { chord[earlier].height() != head.height() }
  }
}

// Partway through a chord, each of the part's ties is either `waiting` to go on, or is one of the
// new `ties`, from the noteheads that are `done`.
spec fn is_mid_chord(
  name: Text,
  waiting: [Tie],
  ties: [Tie],
  held: [Written],
  chord: [Written],
  done: Int,
) -> Bool {
  are_ties(name, waiting, held)
    and are_ties(name, ties, held)
    and (every at, note in held {
      if note.is_tied and note.part_name == name { has_tie(waiting, at) or has_tie(ties, at) }
    })
    and every tie in ties, later, head in chord {
      held[tie.note].end == head.end and (later < done or held[tie.note].height() != head.height())
    }
}

spec fn has_tie(ties: [Tie], note: Int) -> Bool {
  any tie in ties { tie.note == note }
}

spec fn with_tie(ties: [Tie], tie: Tie, head: Written) -> [Tie] {
  if head.is_tied { ties + [tie] } else { ties }
}

proof fn lengthens(
  name: Text,
  waiting: [Tie],
  ties: [Tie],
  held: [Written],
  chord: [Written],
  done: Size,
  found: Size,
  tie: Tie,
) {
  require is_chord(name, chord) and is_mid_chord(name, waiting, ties, held, chord, done)
  require done < chord.size and found < waiting.size and tie.note == waiting[found].note
  require is_tied_into(held[tie.note], chord[done])

  spec head = chord[done]
  spec after =
    held.with_item_at(tie.note, Written { ..held[tie.note], end: head.end, is_tied: head.is_tied })
  claim with_head(held, head) == after
  claim is_mid_chord(
    name,
    waiting.without(found),
    with_tie(ties, tie, head),
    after,
    chord,
    done + 1,
  )

  // No other note is tied into this notehead, so `with_head` finds the same one as the reader.
  prove every at, note in held {
    if is_tied_into(note, head) { at == tie.note }
  }
}

proof fn adds(
  name: Text,
  waiting: [Tie],
  ties: [Tie],
  held: [Written],
  chord: [Written],
  done: Size,
  tie: Tie,
) {
  require is_chord(name, chord) and is_mid_chord(name, waiting, ties, held, chord, done)
  require done < chord.size and tie.note == held.size
  require every other in waiting { not is_tied_into(held[other.note], chord[done]) }

  spec head = chord[done]
  claim with_head(held, head) == held + [head]
  claim is_mid_chord(name, waiting, with_tie(ties, tie, head), held + [head], chord, done + 1)
}

spec fn run_forward(notes: [Written]) -> Bool {
  every note in notes { note.start <= note.end }
}

proof fn joining_loses_nothing(heads: [Written]) {
  require run_forward(heads)
  claim run_forward(joined(heads))
  claim every head in heads {
    any note in joined(heads) { is_within(head, note) }
  }

  last = heads.last() else return
  earlier = heads[..heads.size - 1]
  joining_loses_nothing(earlier)
  prove every at, note in joined(earlier) {
    at < joined(heads).size and is_within(note, joined(heads)[at])
  }

  prove any note in joined(heads) { is_within(last, note) }
}

proof fn reading_is_complete(reader: Reader, piece: Score) {
  require reader.is_faithful() and every _, each in reader.parts { each.ties.is_empty() }
  require is_permutation(piece.notes, reader.notes) and piece.keeps_order_of(reader.notes)
  claim is_reading_of(piece, reader.statements) and misses_nothing(piece, reader.statements)

  heads = sheet_of(reader.statements).heads
  joining_loses_nothing(heads)

  // With no tie left hanging, the reader's notes are the joined noteheads.
  prove every note in joined(heads) { not note.is_tied }
}
