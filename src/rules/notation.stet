// What a score's text means, as README.md describes it. This is only for text that's accepted.
part of notation

// Whether the piece has exactly the notes of the text, once those that are tied have been joined.
spec fn is_reading_of(piece: Score, statements: [Statement]) -> Bool {
  any notes: List<Note> {
    piece.keeps_order_of(notes)
      and notes.map(note => as_written(note, is_tied: false)) == joined(sheet_of(statements).heads)
  }
}

// However ties are joined, each notehead is part of a note that sounds for all of its length.
spec fn misses_nothing(piece: Score, statements: [Statement]) -> Bool {
  every head in sheet_of(statements).heads {
    any note in piece.notes { is_within(head, as_written(note, is_tied: false)) }
  }
}

spec fn is_within(head: Written, note: Written) -> Bool {
  is_same_voice(head, note) and note.start <= head.start and head.end <= note.end
}

// ## What each line says

type Statement =
  | no_music
  | declaration(name: Text, section: Text, clef: Clef)
  | barline(number: Size)
  | music(name: Text, events: List<Event>)

spec fn spells_lines(lines: [Str], statements: [Statement]) -> Bool {
  lines.size == statements.size and every at, line in lines {
    spells_line(unicode.trim(line.cut_text("//").0), statements[at])
  }
}

spec fn spells_line(line: [u8], statement: Statement) -> Bool {
  keyword = line.word_list().first() else return statement is :no_music
  rest = (line.strip_prefix(keyword) else line).trim()
  if keyword == "title" { return statement is :no_music }
  if keyword == "part" { return spells_declaration(rest, statement) }
  if keyword == "measure" {
    return statement is :barline(number) and number == value_of_digits(rest, 10)
  }

  line.cut(':') is (label, some(music))
    and statement is :music(name, events)
    and name == label.trim()
    and spells_music(music, events)
}

spec fn spells_declaration(text: [u8], statement: Statement) -> Bool {
  text.cut(':') is (label, some(details))
    and details.cut_last(',') is (before, some(after))
    and statement is :declaration(name, section, clef)
    and name == label.trim()
    and section == before.trim()
    and clef.name == after.trim()
}

// ## Where each notehead falls

spec data Staff { section: Text, clef: Clef }

// A notehead, or several that have been joined. It's tied if the last of them is.
spec data Written {
  part_name: Text,
  staff: Staff,
  pitch: WrittenPitch,
  is_optional: Bool,
  measure: Int,
  offset: Int,
  start: Int,
  end: Int,
  is_tied: Bool,
}

spec fn Written.height(self) -> Int { @staff.clef.sounding(@pitch).height() }

spec fn as_written(note: Note, is_tied: Bool) -> Written {
  Written {
    part_name: note.part_name,
    staff: Staff { section: note.section.name, clef: note.clef },
    pitch: note.written,
    is_optional: note.is_optional,
    measure: note.measure,
    offset: note.offset,
    start: note.start,
    end: note.end,
    is_tied,
  }
}

// `barline` is when the latest measure starts, and `now` is when the latest chord or rest ends.
spec data Sheet {
  staves: SpecMap<Text, Staff>,
  measure: Int,
  barline: Int,
  now: Int,
  heads: List<Written>,
}

spec fn sheet_of(statements: [Statement]) -> Sheet {
  claim run_forward(result.heads)

  last = statements.last()
    else return Sheet { staves: SpecMap<Text, Staff>(), measure: 0, barline: 0, now: 0, heads: [] }
  sheet = sheet_of(statements[..statements.size - 1])
  match last {
    :no_music => sheet
    :declaration(name, section, clef) => Sheet {
      ..sheet,
      staves: sheet.staves.with_entry(name, Staff { section, clef }),
    }
    :barline(number) => Sheet { ..sheet, measure: number, barline: sheet.now }
    :music(name, events) => with_music(sheet, name, events)
  }
}

// Each line of music starts at the barline.
spec fn with_music(above: Sheet, name: Text, events: [Event]) -> Sheet {
  claim if run_forward(above.heads) { run_forward(result.heads) }

  last = events.last() else return Sheet { ..above, now: above.barline }
  sheet = with_music(above, name, events[..events.size - 1])
  staff = sheet.staves.get(name) else return sheet
  match last {
    :clef_change(clef) => Sheet {
      ..sheet,
      staves: sheet.staves.with_entry(name, Staff { ..staff, clef }),
    }
    :chord(heads, ticks) => Sheet {
      ..sheet,
      now: sheet.now + ticks,
      heads: sheet.heads + heads.map(head => placed(head, name, staff, sheet, ticks)),
    }
  }
}

spec fn placed(head: Notehead, part_name: Text, staff: Staff, sheet: Sheet, ticks: Int) -> Written {
  Written {
    part_name,
    staff,
    pitch: head.written,
    is_optional: head.is_optional,
    measure: sheet.measure,
    offset: sheet.now - sheet.barline,
    start: sheet.now,
    end: sheet.now + ticks,
    is_tied: head.is_tied,
  }
}

// ## Ties

// A notehead lengthens the note that's tied into it, or else starts a new one.
spec fn joined(heads: [Written]) -> [Written] {
  head = heads.last() else return []
  with_head(joined(heads[..heads.size - 1]), head)
}

spec fn with_head(notes: [Written], head: Written) -> [Written] {
  at = notes.find_where(note => is_tied_into(note, head)) else return notes + [head]
  notes.with_item_at(at, Written { ..notes[at], end: head.end, is_tied: head.is_tied })
}

spec fn is_tied_into(note: Written, head: Written) -> Bool {
  note.is_tied and note.end == head.start and is_same_voice(note, head)
}

spec fn is_same_voice(a: Written, b: Written) -> Bool {
  a.part_name == b.part_name and a.height() == b.height() and a.is_optional == b.is_optional
}
