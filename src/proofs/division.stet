// Why `divide` never has to undo a choice.
part of division

spec fn completes(
  whole: [Size?],
  placed: [Size?],
  singers: [Singer],
  notes: [Note],
  chord: [Size],
  wanted: [Size],
) -> Bool {
  is_division(whole, singers, notes) and fills(whole, chord, wanted) and placed.is_prefix_of(whole)
}

// Whether the remaining singers can still fill the chord, once the first have been `placed`.
spec fn can_complete(
  placed: [Size?],
  singers: [Singer],
  notes: [Note],
  chord: [Size],
  wanted: [Size],
) -> Bool {
  any whole: Division { completes(whole, placed, singers, notes, chord, wanted) }
}

spec fn is_open(note: Int, singer: Singer, placed: [Size?], notes: [Note], wanted: [Size]) -> Bool {
  0 <= note < notes.size
    and note < wanted.size
    and voices_on(placed, note) < wanted[note]
    and can_sing(singer, notes[note])
}

spec fn is_lowest_open(
  choice: Size?,
  singer: Singer,
  placed: [Size?],
  notes: [Note],
  chord: [Size],
  wanted: [Size],
) -> Bool {
  chosen = choice
    else return every note in chord { not is_open(note, singer, placed, notes, wanted) }
  chord.has(chosen) and is_open(chosen, singer, placed, notes, wanted) and every note in chord {
    if is_open(note, singer, placed, notes, wanted) {
      notes[chosen].height() <= notes[note].height()
    }
  }
}

proof fn lowest_is_safe(
  placed: [Size?],
  choice: Size?,
  choir: Choir,
  notes: [Note],
  chord: [Size],
  wanted: [Size],
) {
  require placed.size < choir.singers.size
  require is_lowest_open(choice, choir.singers[placed.size], placed, notes, chord, wanted)
  claim if can_complete(placed, choir.singers, notes, chord, wanted) {
    can_complete(placed + [choice], choir.singers, notes, chord, wanted)
  }

  prove every whole: Division {
    if completes(whole, placed, choir.singers, notes, chord, wanted) {
      can_complete(placed + [choice], choir.singers, notes, chord, wanted)
    }
  } by {
    exchange(whole, placed, choice, choir, notes, chord, wanted)
  }
}

// Any division can be changed to agree with the next choice. If the note that the singer leaves
// needs her, she swaps with a later singer of her chosen note.
proof fn exchange(
  whole: Division,
  placed: [Size?],
  choice: Size?,
  choir: Choir,
  notes: [Note],
  chord: [Size],
  wanted: [Size],
) {
  require placed.size < choir.singers.size
  require is_lowest_open(choice, choir.singers[placed.size], placed, notes, chord, wanted)
  require completes(whole, placed, choir.singers, notes, chord, wanted)
  claim can_complete(placed + [choice], choir.singers, notes, chord, wanted)

  next = placed.size
  moved = whole.with_item_at(next, choice)
  if whole[next] is some(left)
      and whole[next] != choice
      and chord.has(left)
      and voices_on(placed, left) < wanted[left] {
    chosen = choice else return
    later = later_singer(whole, next, chosen)
    prove whole[..next] == placed
    prove next < later < whole.size and whole[later] == choice
    prove can_sing(choir.singers[later], notes[left])
    swapped = moved.with_item_at(later, whole[next])
    prove completes(swapped, placed + [choice], choir.singers, notes, chord, wanted)
  } else {
    prove moved == placed + moved[next..]
    prove completes(moved, placed + [choice], choir.singers, notes, chord, wanted)
  }
}

// Finds someone from `first` on who sings a note, if the earlier singers aren't all of its voices.
spec fn later_singer(division: [Size?], first: Int, note: Size) -> Int {
  require 0 <= first <= division.size
  claim if voices_on(division[..first], note) < voices_on(division, note) {
    first <= result < division.size and division[result] == note
  }

  decreases division.size - first

  if first == division.size or division[first] == note {
    first
  } else {
    later_singer(division, first + 1, note)
  }
}
