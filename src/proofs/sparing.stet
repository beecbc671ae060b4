// Why comparing two shortfalls tells whether the optional notes have only spare singers.
part of coverage

// The optional notes start at 0, which takes no singers.
proof fn silence_is_spared(piece: Score, choir: Choir, voices: [Size], minimum: Minimum) {
  require voices.size == piece.notes.size
    and every index, note in piece.notes { not note.is_optional or voices[index] == 0 }
  claim can_spare(piece, choir, voices, minimum)

  rest: Size? = none
  nobody = choir.singers.map(_ => rest)
  prove every tick: Size { can_spare_at(piece, choir, voices, minimum, tick) } by {
    some_division_is_best(nobody, piece, choir, voices, minimum, tick)
  }
}

// A division can't be bettered forever.
proof fn some_division_is_best(
  division: Division,
  piece: Score,
  choir: Choir,
  voices: [Size],
  minimum: Minimum,
  tick: Size,
) {
  require voices.size == piece.notes.size
    and every index, note in piece.notes { not note.is_optional or voices[index] == 0 }
  require is_division(division, choir.singers, piece.notes)
  claim can_spare_at(piece, choir, voices, minimum, tick)
  decreases piece.notes.size * minimum - required_voices(division, piece, minimum, tick)

  if spares(division, piece, choir, voices, minimum, tick) { return }
  prove every other: Division {
    if is_division(other, choir.singers, piece.notes)
        and required_voices(other, piece, minimum, tick)
          > required_voices(division, piece, minimum, tick) {
      can_spare_at(piece, choir, voices, minimum, tick)
    }
  } by {
    some_division_is_best(other, piece, choir, voices, minimum, tick)
  }
}

proof fn only_optional_spans_matter(
  piece: Score,
  choir: Choir,
  before: [Size],
  voices: [Size],
  index: Size,
  minimum: Minimum,
) {
  require can_spare(piece, choir, before, minimum)
  require voices.size == before.size == piece.notes.size and index < voices.size
  require every at in 0..voices.size { at == index or voices[at] == before[at] }

  spec note = piece.notes[index]
  claim every tick: Size {
    (note.is_optional and note.sounds_at(tick)) or can_spare_at(piece, choir, voices, minimum, tick)
  }
}

proof fn covered_notes_are_spared(
  piece: Score,
  choir: Choir,
  voices: [Size],
  minimum: Minimum,
  note: Note,
) {
  require can_supply(piece, choir, voices)
  require every index, other in piece.notes {
    if other.start < note.end and note.start < other.end {
      other.is_optional or voices[index] >= minimum
    }
  }

  claim every tick in note.start..note.end { can_spare_at(piece, choir, voices, minimum, tick) }

  prove every tick in note.start..note.end {
    can_spare_at(piece, choir, voices, minimum, tick)
  } by {
    prove every division: Division {
      if supplies(division, piece, choir, voices, tick) {
        spares(division, piece, choir, voices, minimum, tick)
      }
    } by {
      prove every other: Division {
        required_voices(other, piece, minimum, tick)
          <= required_voices(division, piece, minimum, tick)
      }
    }
  }
}

proof fn same_chord_is_spared(
  piece: Score,
  choir: Choir,
  voices: [Size],
  minimum: Minimum,
  tick: Size,
  next: Size,
) {
  require can_spare_at(piece, choir, voices, minimum, tick)
  require every note in piece.notes { not (tick < note.start < next or tick < note.end < next) }
  claim every later in tick..next { can_spare_at(piece, choir, voices, minimum, later) }

  prove every later in tick..next { can_spare_at(piece, choir, voices, minimum, later) } by {
    prove every division: Division {
      required_voices(division, piece, minimum, later)
        == required_voices(division, piece, minimum, tick)
    }
  }
}

// Whether `required` and `both` are the seats of the chord at `tick`, without and with the optional
// notes.
spec fn are_seats(
  piece: Score,
  choir: Choir,
  voices: [Size],
  minimum: Int,
  tick: Size,
  chord: [Size],
  required: [Size],
  both: [Size],
) -> Bool {
  voices.size == piece.notes.size
    and is_chord_of(chord, piece.notes)
    and required.size == both.size == chord.size
    and (every index, note in piece.notes { chord.has(index) == note.sounds_at(tick) })
    and every at, index in chord {
      if piece.notes[index].is_optional {
        required[at] == 0 and both[at] == voices[index]
      } else {
        required[at] == both[at] == min(minimum, choir.singers.size)
      }
    }
}

proof fn shortfalls_decide(
  piece: Score,
  choir: Choir,
  voices: [Size],
  minimum: Minimum,
  tick: Size,
  chord: [Size],
  required: [Size],
  both: [Size],
  without_optional: Division,
  with_optional: Division,
) {
  require are_seats(piece, choir, voices, minimum, tick, chord, required, both)
  require is_fullest(without_optional, choir, piece.notes, chord, required)
    and is_fullest(with_optional, choir, piece.notes, chord, both)
  claim can_spare_at(piece, choir, voices, minimum, tick)
    == (shortfall(with_optional, chord, both) == shortfall(without_optional, chord, required))

  prove every division: Division {
    if is_division(division, choir.singers, piece.notes) {
      required_voices(division, piece, minimum, tick) + shortfall(division, chord, required)
          == required.sum()
        and shortfall(division, chord, required) <= shortfall(division, chord, both)
        and (shortfall(division, chord, required) == shortfall(division, chord, both))
          == feeds_optional(division, piece, voices, tick)
    }
  } by {
    seats_add_up(
      division, piece, choir, voices, minimum, tick, chord, required, both, piece.notes.size,
      chord.size,
    )
    optional_lack_shows(division, piece, choir, voices, minimum, tick, chord, required, both)
  }

  // If the shortfalls are equal, the division of all the notes is the one that's wanted.
  if shortfall(with_optional, chord, both) == shortfall(without_optional, chord, required) {
    prove spares(with_optional, piece, choir, voices, minimum, tick)
  }
}

proof fn optional_lack_shows(
  division: Division,
  piece: Score,
  choir: Choir,
  voices: [Size],
  minimum: Minimum,
  tick: Size,
  chord: [Size],
  required: [Size],
  both: [Size],
) {
  require are_seats(piece, choir, voices, minimum, tick, chord, required, both)
  claim shortfall(division, chord, required) <= shortfall(division, chord, both)
  claim (shortfall(division, chord, required) == shortfall(division, chord, both))
    == feeds_optional(division, piece, voices, tick)

  prove every at in 0..chord.size {
    lack(division, chord, required, at) <= lack(division, chord, both, at)
  }
}

// Each required seat is either filled or empty. This is about the piece's first `count` notes, of
// which `held` are in the chord.
proof fn seats_add_up(
  division: Division,
  piece: Score,
  choir: Choir,
  voices: [Size],
  minimum: Minimum,
  tick: Size,
  chord: [Size],
  required: [Size],
  both: [Size],
  count: Size,
  held: Size,
) {
  require are_seats(piece, choir, voices, minimum, tick, chord, required, both)
  require division.size == choir.singers.size and count <= piece.notes.size and held <= chord.size
  require every at, index in chord { (at < held) == (index < count) }
  claim range_list(0, count).sum(index => required_on(index, division, piece, minimum, tick))
      + range_list(0, held).sum(at => lack(division, chord, required, at))
    == required[..held].sum()
  decreases count

  if count == 0 { return }
  is_held = held > 0 and chord[held - 1] == count - 1
  seats_add_up(
    division,
    piece,
    choir,
    voices,
    minimum,
    tick,
    chord,
    required,
    both,
    count - 1,
    held - Int(is_held),
  )
}
