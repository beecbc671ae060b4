// Divides a choir among the notes that sound at one moment.
part proofs/division, proofs/recruits

import ./score { Note }
import ./singers { Choir, Singer }

// For each singer, the index of the note that she sings, if any. So nobody can have two.
pub type Division = List<Size?>

pub fn can_sing(singer: Singer, note: Note) -> Bool {
  claim result
    == (singer.is_available
      and (singer.section.key == note.section.key
        or any helped in singer.helps { helped.key == note.section.key })
      and singer.lowest.height()
        <= note.written.height() + 12 * note.clef.octaves
        <= singer.highest.height())

  singer.is_available
    and singer.reaches(note.sounding())
    and (singer.is_in(note.section) or singer.offers_help(note.section))
}

pub spec fn is_division(division: [Size?], singers: [Singer], notes: [Note]) -> Bool {
  division.size == singers.size and every singer in 0..singers.size {
    if division[singer] is some(note) {
      note < notes.size and can_sing(singers[singer], notes[note])
    }
  }
}

pub spec fn voices_on(division: [Size?], note: Int) -> Int {
  division.count(each => each is some(sung) and sung == note)
}

pub spec fn fills(division: [Size?], chord: [Size], wanted: [Size]) -> Bool {
  every note in chord {
    note < wanted.size and voices_on(division, note) >= wanted[note]
  }
}

// Whether a chord lists indexes of `notes`, once each.
pub spec fn is_chord_of(chord: [Size], notes: [Note]) -> Bool {
  every later, note in chord {
    note < notes.size and every earlier in 0..later { chord[earlier] < note }
  }
}

// How many voices a chord's notes lack between them. `seats` has the number that each one wants.
pub spec fn shortfall(division: [Size?], chord: [Size], seats: [Size]) -> Int {
  range_list(0, chord.size).sum(at => lack(division, chord, seats, at))
}

pub spec fn lack(division: [Size?], chord: [Size], seats: [Size], at: Int) -> Int {
  if not (0 <= at < chord.size == seats.size) { return 0 }
  max(seats[at] - voices_on(division, chord[at]), 0)
}

// Returns a division that gives each note of `chord` its `wanted` voices, if there is one. A chord
// lists indexes of `notes` and `wanted`.
pub fn divide(choir: Choir, notes: [Note], chord: [Size], wanted: [Size]) -> Division? {
  proved require is_chord_of(chord, notes) and every note in chord { note < wanted.size }
  claim if result is some(found) {
    is_division(found, choir.singers, notes) and fills(found, chord, wanted)
  }

  claim if result is none {
    every other: Division {
      not (is_division(other, choir.singers, notes) and fills(other, chord, wanted))
    }
  }

  seats = chord.map(note => wanted[note])
  Seating { division, missing } = take fill_most(choir, notes, chord, seats)
  if missing.all(count => count == 0) { division } else { none }
}

// `missing` has the voices that each note of a chord still lacks.
pub data Seating { division: Division, missing: List<Size> }

// Whether a seating's counts are right, and it has no more singers on a note than there are seats.
spec fn is_seating(
  seating: Seating,
  choir: Choir,
  notes: [Note],
  chord: [Size],
  seats: [Size],
) -> Bool {
  is_chord_of(chord, notes)
    and is_division(seating.division, choir.singers, notes)
    and seating.missing.size == chord.size == seats.size
    and every at in 0..chord.size {
      seating.missing[at] == seats[at] - voices_on(seating.division, chord[at])
    }
}

pub spec fn is_fullest(
  division: Division,
  choir: Choir,
  notes: [Note],
  chord: [Size],
  seats: [Size],
) -> Bool {
  is_division(division, choir.singers, notes) and every other: Division {
    if is_division(other, choir.singers, notes) {
      shortfall(division, chord, seats) <= shortfall(other, chord, seats)
    }
  }
}

// Fills as many of a chord's seats as any division does.
pub fn fill_most(choir: Choir, notes: [Note], chord: [Size], seats: [Size]) -> Seating {
  proved require is_chord_of(chord, notes) and seats.size == chord.size
  claim is_division(result.division, choir.singers, notes) and result.missing.size == chord.size
  claim every at, count in result.missing { count == lack(result.division, chord, seats, at) }
  claim result.missing.sum() == shortfall(result.division, chord, seats)
  claim every other: Division {
    if is_division(other, choir.singers, notes) {
      shortfall(result.division, chord, seats) <= shortfall(other, chord, seats)
    }
  }

  if choir.has_helpers {
    fill_with_help(choir, notes, chord, seats)
  } else {
    fill_in_order(choir, notes, chord, seats)
  }
}

// Singers are placed from the lowest top note up, each on the lowest note of hers that still needs
// a voice. If nobody helps, that never has to be undone: whoever else could have taken that note
// has a top note at least as high, and so can take any higher one that she passed over.
fn fill_in_order(choir: Choir, notes: [Note], chord: [Size], seats: [Size]) -> Seating {
  proved require is_chord_of(chord, notes) and seats.size == chord.size
  proved require not choir.has_helpers
  claim is_seating(result, choir, notes, chord, seats)
  claim is_fullest(result.division, choir, notes, chord, seats)

  var placed = List<Size?>(), missing = copy seats
  for done, singer in choir.singers {
    invariant placed.size == done and missing.size == chord.size
    invariant every at in 0..chord.size { missing[at] == seats[at] - voices_on(placed, chord[at]) }
    invariant loses_nothing(placed, choir.singers, notes, chord, seats)

    position = lowest_open_note(singer, notes, chord, missing)
    proof lowest_is_safe(placed, position, choir, notes, chord, seats)
    var choice: Size? = none
    if position is some(at) {
      missing[at] -= 1
      choice = chord[at]
    }

    placed.push(choice)
  }

  Seating { division: placed, missing }
}

// Returns the position in `chord` of the singer's lowest note that's still missing a voice.
fn lowest_open_note(singer: Singer, notes: [Note], chord: [Size], missing: [Size]) -> Size? {
  proved require missing.size == chord.size and every note in chord { note < notes.size }
  claim if result is some(at) {
    at < chord.size and missing[at] > 0 and can_sing(singer, notes[chord[at]])
  }

  claim every other in 0..chord.size {
    if missing[other] > 0 and can_sing(singer, notes[chord[other]]) {
      result is some(at) and notes[chord[at]].height() <= notes[chord[other]].height()
    }
  }

  var lowest: Size? = none
  for position, note in chord {
    if missing[position] == 0 or not can_sing(singer, notes[note]) { continue }
    if lowest is some(other) and notes[chord[other]].height() <= notes[note].height() { continue }
    lowest = position
  }

  lowest
}

// A helper's notes aren't all in one section, so no order of singers is safe. This fills what it
// can with free singers, and then brings one more to a short note for as long as there's a way: she
// leaves her note, someone else fills in for her there, and so on until someone comes who was free
// (an augmenting path).
fn fill_with_help(choir: Choir, notes: [Note], chord: [Size], seats: [Size]) -> Seating {
  proved require is_chord_of(chord, notes) and seats.size == chord.size
  claim is_seating(result, choir, notes, chord, seats)
  claim is_fullest(result.division, choir, notes, chord, seats)

  able = chord.map(note => able_singers(choir, notes[note]))
  var seating = Seating { division: List.filled(choir.singers.size, none), missing: seats }
  for at in List.filled_by(chord.size, at => Size(at)).sorted_by(at => notes[chord[at]].height()) {
    invariant is_seating(seating, choir, notes, chord, seats) and stays_in(seating.division, chord)

    for singer in able[at] {
      invariant is_seating(seating, choir, notes, chord, seats)
        and stays_in(seating.division, chord)

      if seating.missing[at] == 0 { break }
      if seating.division[singer] is none { _ = seating.move_to(singer, at, chord) }
    }
  }

  while seating.missing.any(count => count > 0) {
    recruits = find_recruits(seating.division, chord, able)
    var open = first_open(seating.missing, recruits)
    if open is none {
      proof closed_is_fullest(seating, choir, notes, chord, seats, able, recruits)
      break
    }

    while open is some(at) {
      singer = recruits[at] else panic("a recruit only leaves a note that has a recruit")
      open = seating.move_to(singer, at, chord)
    }
  }

  seating
}

// Returns the indexes of those who can sing a note.
pub fn able_singers(choir: Choir, note: Note) -> List<Size> {
  claim every singer in result { singer < choir.singers.size }
  claim every index, singer in choir.singers { result.has(index) == can_sing(singer, note) }

  choir.able_at(note.section, note.height())
}

// Whether some singer could sing either of two notes. `able` has those who can sing the first.
pub fn could_sing_either(choir: Choir, able: [Size], second: Note) -> Bool {
  able.any(singer => can_sing(choir.singers[singer], second))
}

// Finds a singer whom each note of a chord could gain, if there is one. Either she's free, or she's
// on a note whose own recruit was found earlier. `able` lists those who can sing each note.
fn find_recruits(division: [Size?], chord: [Size], able: [List<Size>]) -> List<Size?> {
  proved require able.size == chord.size and stays_in(division, chord)
  proved require every at in 0..chord.size {
    (every singer in able[at] { singer < division.size })
      and every singer, sung in division { sung != chord[at] or able[at].has(singer) }
  }

  claim is_closed(division, chord, able, result)
  claim every at, recruit in result {
    if recruit is some(singer) { able[at].has(singer) }
  }

  var recruits = List<Size?>.filled(chord.size, none)
  var can_leave = division.map(sung => sung is none)
  loop {
    invariant is_found_so_far(division, chord, able, recruits, can_leave)

    var has_grown = false
    for at, note in chord {
      invariant is_found_so_far(division, chord, able, recruits, can_leave)
      invariant has_grown or every done in 0..at {
        recruits[done] is not none or every singer in able[done] { not can_leave[singer] }
      }

      if recruits[at] is not none { continue }
      found = able[at].first_where(singer => can_leave[singer]) else continue
      recruits[at] = found
      has_grown = true
      spec before = can_leave
      for done, singer in able[at] {
        invariant can_leave.size == division.size and every each in 0..division.size {
          if before[each] { can_leave[each] }
        }

        invariant every earlier in 0..done {
          division[able[at][earlier]] != note or can_leave[able[at][earlier]]
        }

        if division[singer] == note { can_leave[singer] = true }
      }
    }

    if not has_grown { return recruits }
  }
}

// Returns the position of a short note that has a recruit.
fn first_open(missing: [Size], recruits: [Size?]) -> Size? {
  proved require missing.size == recruits.size
  claim if result is some(at) {
    at < missing.size and missing[at] > 0
  } else {
    every at, count in missing { count == 0 or recruits[at] is none }
  }

  for at, count in missing {
    if count > 0 and recruits[at] is not none { return at }
  }

  none
}

// Returns the position of the note that she leaves, if any.
fn Seating.move_to(edit self, singer: Size, at: Size, chord: [Size]) -> Size? {
  left = if @division[singer] is some(note) { chord.find(note) } else { none }
  @division[singer] = chord[at]
  @missing[at] -= 1
  if left is some(position) { @missing[position] += 1 }
  left
}
