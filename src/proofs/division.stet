// Why `fill_in_order` never has to undo a choice if nobody helps.
part of division

spec fn completes(whole: [Size?], placed: [Size?], singers: [Singer], notes: [Note]) -> Bool {
  is_division(whole, singers, notes) and placed.is_prefix_of(whole)
}

// Whether the remaining singers can leave at most `most` seats empty, once the first are `placed`.
spec fn can_complete(
  placed: [Size?],
  singers: [Singer],
  notes: [Note],
  chord: [Size],
  seats: [Size],
  most: Int,
) -> Bool {
  any whole: Division {
    completes(whole, placed, singers, notes) and shortfall(whole, chord, seats) <= most
  }
}

// Whether those who are `placed` still allow as few empty seats as any division has.
spec fn loses_nothing(
  placed: [Size?],
  singers: [Singer],
  notes: [Note],
  chord: [Size],
  seats: [Size],
) -> Bool {
  every other: Division {
    if is_division(other, singers, notes) {
      can_complete(placed, singers, notes, chord, seats, shortfall(other, chord, seats))
    }
  }
}

spec fn is_open(
  at: Int,
  singer: Singer,
  placed: [Size?],
  notes: [Note],
  chord: [Size],
  seats: [Size],
) -> Bool {
  0 <= at < chord.size == seats.size
    and chord[at] < notes.size
    and voices_on(placed, chord[at]) < seats[at]
    and can_sing(singer, notes[chord[at]])
}

spec fn is_lowest_open(
  position: Size?,
  singer: Singer,
  placed: [Size?],
  notes: [Note],
  chord: [Size],
  seats: [Size],
) -> Bool {
  chosen = position
    else return every at in 0..chord.size { not is_open(at, singer, placed, notes, chord, seats) }
  is_open(chosen, singer, placed, notes, chord, seats) and every at in 0..chord.size {
    if is_open(at, singer, placed, notes, chord, seats) {
      notes[chord[chosen]].height() <= notes[chord[at]].height()
    }
  }
}

spec fn note_at(position: Size?, chord: [Size]) -> Size? {
  if position is some(at) and at < chord.size { chord[at] } else { none }
}

proof fn lowest_is_safe(
  placed: [Size?],
  position: Size?,
  choir: Choir,
  notes: [Note],
  chord: [Size],
  seats: [Size],
) {
  require not choir.has_helpers
  require placed.size < choir.singers.size
    and is_chord_of(chord, notes)
    and seats.size == chord.size
  require is_lowest_open(position, choir.singers[placed.size], placed, notes, chord, seats)
  require loses_nothing(placed, choir.singers, notes, chord, seats)

  spec longer = placed + [note_at(position, chord)]
  claim loses_nothing(longer, choir.singers, notes, chord, seats)

  prove every whole: Division {
    if completes(whole, placed, choir.singers, notes) {
      can_complete(longer, choir.singers, notes, chord, seats, shortfall(whole, chord, seats))
    }
  } by {
    exchange(whole, placed, position, choir, notes, chord, seats)
  }
}

// Any division can be changed to agree with the next choice, and be no worse. If the note that the
// singer leaves needs her, she swaps with a later singer of her chosen note. If there's none, she
// fills one empty seat and leaves another.
proof fn exchange(
  whole: Division,
  placed: [Size?],
  position: Size?,
  choir: Choir,
  notes: [Note],
  chord: [Size],
  seats: [Size],
) {
  require not choir.has_helpers
  require placed.size < choir.singers.size
    and is_chord_of(chord, notes)
    and seats.size == chord.size
  require is_lowest_open(position, choir.singers[placed.size], placed, notes, chord, seats)
  require completes(whole, placed, choir.singers, notes)

  spec choice = note_at(position, chord)
  claim can_complete(
    placed + [choice],
    choir.singers,
    notes,
    chord,
    seats,
    shortfall(whole, chord, seats),
  )

  next = placed.size
  moved = whole.with_item_at(next, choice)
  prove whole[..next] == placed
  prove completes(moved, placed + [choice], choir.singers, notes)
  if whole[next] is some(note)
      and whole[next] != choice
      and chord.find(note) is some(left)
      and voices_on(placed, note) < seats[left] {
    prove is_open(left, choir.singers[next], placed, notes, chord, seats)
    chosen = position else return
    if voices_on(placed, chord[chosen]) < voices_on(whole, chord[chosen]) {
      later = later_singer(whole, next, chord[chosen])
      prove next < later < whole.size and whole[later] == choice
      swapped = moved.with_item_at(later, whole[next])
      prove completes(swapped, placed + [choice], choir.singers, notes)
    } else {
      one_seat_for_another(whole, moved, chord, seats, left, chosen, chord.size)
    }
  } else {
    prove moved == placed + moved[next..]
  }
}

// This is about the chord's first `count` notes.
proof fn one_seat_for_another(
  before: [Size?],
  after: [Size?],
  chord: [Size],
  seats: [Size],
  left: Size,
  chosen: Size,
  count: Size,
) {
  require every at in 0..count {
    lack(after, chord, seats, at)
      <= lack(before, chord, seats, at) + Int(at == left) - Int(at == chosen)
  }

  claim range_list(0, count).sum(at => lack(after, chord, seats, at))
    <= range_list(0, count).sum(at => lack(before, chord, seats, at))
      + Int(left < count)
      - Int(chosen < count)
  decreases count

  if count > 0 {
    one_seat_for_another(before, after, chord, seats, left, chosen, count - 1)
  }
}

// Finds someone from `first` on who sings a note, if the earlier singers aren't all of its voices.
spec fn later_singer(division: [Size?], first: Int, note: Size) -> Int {
  require 0 <= first <= division.size
  claim if voices_on(division[..first], note) < voices_on(division, note) {
    first <= result < division.size and division[result] == note
  }

  decreases division.size - first

  if first == division.size or division[first] == note {
    first
  } else {
    later_singer(division, first + 1, note)
  }
}
