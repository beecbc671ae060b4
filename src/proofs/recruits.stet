// Why a division is the fullest once no short note has a recruit (the easy half of Hall's theorem).
part of division

// Whether `able` lists just those who can sing each note of a chord.
spec fn lists_able(able: [List<Size>], choir: Choir, notes: [Note], chord: [Size]) -> Bool {
  is_chord_of(chord, notes) and able.size == chord.size and every at in 0..chord.size {
    (every singer in able[at] { singer < choir.singers.size })
      and every singer in 0..choir.singers.size {
        able[at].has(singer) == can_sing(choir.singers[singer], notes[chord[at]])
      }
  }
}

spec fn stays_in(division: [Size?], chord: [Size]) -> Bool {
  every sung in division {
    if sung is some(note) { chord.has(note) }
  }
}

// Whether `sung` is one of the chord's first `count` notes, and has no recruit.
spec fn is_stuck(sung: Size?, chord: [Size], recruits: [Size?], count: Int) -> Bool {
  count <= chord.size == recruits.size
    and any at in 0..count { recruits[at] is none and sung == chord[at] }
}

// Whether everyone who can sing a note that has no recruit is already on such a note.
spec fn is_closed(division: [Size?], chord: [Size], able: [List<Size>], recruits: [Size?]) -> Bool {
  recruits.size == able.size == chord.size and every at in 0..chord.size {
    if recruits[at] is none {
      every singer in able[at] {
        singer < division.size and is_stuck(division[singer], chord, recruits, chord.size)
      }
    }
  }
}

// Whether each recruit can sing her note, and whoever can't leave is on a note that has none.
spec fn is_found_so_far(
  division: [Size?],
  chord: [Size],
  able: [List<Size>],
  recruits: [Size?],
  can_leave: [Bool],
) -> Bool {
  recruits.size == able.size == chord.size
    and can_leave.size == division.size
    and (every at, recruit in recruits {
      if recruit is some(singer) { able[at].has(singer) }
    })
    and every singer, sung in division {
      can_leave[singer] or is_stuck(sung, chord, recruits, chord.size)
    }
}

// The singers on those of the chord's first `count` notes that have no recruit.
spec fn stuck_voices(division: [Size?], chord: [Size], recruits: [Size?], count: Int) -> Int {
  division.count(sung => is_stuck(sung, chord, recruits, count))
}

// No other division has more singers on the notes without recruits, and only those notes are short.
proof fn closed_is_fullest(
  seating: Seating,
  choir: Choir,
  notes: [Note],
  chord: [Size],
  seats: [Size],
  able: [List<Size>],
  recruits: [Size?],
) {
  require is_seating(seating, choir, notes, chord, seats) and lists_able(able, choir, notes, chord)
  require is_closed(seating.division, chord, able, recruits)
  require every at in 0..chord.size { seating.missing[at] == 0 or recruits[at] is none }
  claim is_fullest(seating.division, choir, notes, chord, seats)

  prove every other: Division {
    if is_division(other, choir.singers, notes) {
      shortfall(seating.division, chord, seats) <= shortfall(other, chord, seats)
    }
  } by {
    prove every singer in 0..other.size {
      if is_stuck(other[singer], chord, recruits, chord.size) {
        is_stuck(seating.division[singer], chord, recruits, chord.size)
      }
    }

    lacks_compare(seating.division, other, notes, chord, seats, recruits, chord.size)
  }
}

// This is about the chord's first `count` notes.
proof fn lacks_compare(
  division: [Size?],
  other: [Size?],
  notes: [Note],
  chord: [Size],
  seats: [Size],
  recruits: [Size?],
  count: Size,
) {
  require is_chord_of(chord, notes) and count <= chord.size
  require chord.size == seats.size == recruits.size
  require every at in 0..chord.size {
    voices_on(division, chord[at]) <= seats[at]
      and (recruits[at] is none or voices_on(division, chord[at]) == seats[at])
  }

  claim range_list(0, count).sum(at => lack(division, chord, seats, at))
      + stuck_voices(division, chord, recruits, count)
    <= range_list(0, count).sum(at => lack(other, chord, seats, at))
      + stuck_voices(other, chord, recruits, count)
  decreases count

  if count == 0 { return }
  lacks_compare(division, other, notes, chord, seats, recruits, count - 1)

  // In both divisions, the last note adds its voices if it has no recruit.
  one_more_note(division, notes, chord, recruits, count - 1)
  one_more_note(other, notes, chord, recruits, count - 1)  // likewise
}

proof fn one_more_note(
  division: [Size?],
  notes: [Note],
  chord: [Size],
  recruits: [Size?],
  at: Size,
) {
  require is_chord_of(chord, notes) and at < chord.size == recruits.size
  claim stuck_voices(division, chord, recruits, at + 1)
    == stuck_voices(division, chord, recruits, at)
      + if recruits[at] is none { voices_on(division, chord[at]) } else { 0 }
  decreases division.size

  if division.size > 0 {
    one_more_note(division[..division.size - 1], notes, chord, recruits, at)
  }
}
