// Why raising one note's count at a time settles the whole piece.
part of coverage

spec fn is_at_least(more: [Size], voices: [Size]) -> Bool {
  more.size == voices.size and every index in 0..voices.size { more[index] >= voices[index] }
}

spec fn is_fair(piece: Score, choir: Choir, voices: [Size], minimum: Int) -> Bool {
  can_supply(piece, choir, voices) and can_spare(piece, choir, voices, minimum)
}

// Whether a note can't be allowed more than `most` voices unless some note loses one.
spec fn is_limit(
  piece: Score,
  choir: Choir,
  voices: [Size],
  index: Int,
  minimum: Int,
  most: Int,
) -> Bool {
  0 <= index < voices.size and every more: List<Size> {
    if allows(piece, choir, more, index, minimum) and is_at_least(more, voices) {
      more[index] <= most
    }
  }
}

// Whether a note has the minimum, or else all that it can get.
spec fn is_settled(piece: Score, choir: Choir, voices: [Size], index: Int, minimum: Int) -> Bool {
  0 <= index < voices.size
    and (voices[index] >= minimum or is_limit(piece, choir, voices, index, minimum, voices[index]))
}

// Whether there's a division when a note starts, and whenever another enters while it's held.
spec fn supplies_entries(piece: Score, choir: Choir, voices: [Size], index: Size) -> Bool {
  index < piece.notes.size and every other in 0..piece.notes.size {
    if piece.notes[index].sounds_at(piece.notes[other].start) {
      can_supply_at(piece, choir, voices, piece.notes[other].start)
    }
  }
}

proof fn only_its_span_matters(
  piece: Score,
  choir: Choir,
  before: [Size],
  voices: [Size],
  index: Size,
) {
  require can_supply(piece, choir, before) and voices.size == before.size and index < voices.size
  require every at in 0..voices.size { at == index or voices[at] == before[at] }
  claim if supplies_entries(piece, choir, voices, index) { can_supply(piece, choir, voices) }

  if not supplies_entries(piece, choir, voices, index) { return }
  prove every tick: Size { can_supply_at(piece, choir, voices, tick) } by {
    if piece.notes[index].sounds_at(tick) { entries_are_hardest(piece, choir, voices, index, tick) }
  }
}

// If no note starts at a tick, the division of the tick before will do.
proof fn entries_are_hardest(piece: Score, choir: Choir, voices: [Size], index: Size, tick: Size) {
  require supplies_entries(piece, choir, voices, index) and piece.notes[index].sounds_at(tick)
  claim can_supply_at(piece, choir, voices, tick)
  decreases tick

  if any other in 0..piece.notes.size { piece.notes[other].start == tick } { return }
  entries_are_hardest(piece, choir, voices, index, tick - 1)
}

proof fn choir_is_a_limit(piece: Score, choir: Choir, voices: [Size], index: Size, minimum: Int) {
  require voices.size == piece.notes.size and index < voices.size
  claim is_limit(piece, choir, voices, index, minimum, choir.singers.size)
}

proof fn refusal_is_a_limit(
  piece: Score,
  choir: Choir,
  voices: [Size],
  refused: [Size],
  index: Size,
  minimum: Int,
) {
  require refused.size == voices.size
    and index < voices.size
    and not allows(piece, choir, refused, index, minimum)
  require every at in 0..voices.size { at == index or refused[at] == voices[at] }
  claim is_limit(piece, choir, voices, index, minimum, refused[index] - 1)
}

// If the piece can be covered, the counts that do so show that no short note was at its limit.
proof fn verdict_is_exact(piece: Score, choir: Choir, minimum: Minimum, voices: [Size]) {
  require can_supply(piece, choir, voices)
  require every index, note in piece.notes {
    if note.is_optional {
      voices[index] == 0
    } else {
      voices[index] <= minimum and is_settled(piece, choir, voices, index, minimum)
    }
  }

  claim can_cover(piece, choir, minimum)
    == every index, note in piece.notes { note.is_optional or voices[index] >= minimum }

  if every index, note in piece.notes { note.is_optional or voices[index] >= minimum } { return }
  if can_cover(piece, choir, minimum) {
    enough = Size(minimum)
    full = piece.notes.map(note => if note.is_optional { Size(0) } else { enough })
    prove every tick: Size { can_supply_at(piece, choir, full, tick) }
  }
}

// A note that's refused while only those that outrank it have been raised has lost to one of them,
// or to a count that's kept.
proof fn limit_is_outranked(
  index: Int,
  piece: Score,
  choir: Choir,
  voices: [Size],
  kept: [Size],
  minimum: Int,
) {
  require voices.size == kept.size == piece.notes.size
    and is_limit(piece, choir, voices, index, minimum, minimum - 1)
  require every rival, count in voices {
    count == kept[rival] or outranks(rival, index, piece, voices, minimum)
  }

  claim is_outranked(index, piece, choir, voices, kept, minimum)
}

// A division that needs no help is one of the whole choir's too.
proof fn help_keeps_supply(piece: Score, unhelped: Choir, choir: Choir, voices: [Size]) {
  require unhelped.is_unhelped(choir) and can_supply(piece, unhelped, voices)
  claim can_supply(piece, choir, voices)
}
