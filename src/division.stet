// Divides a choir among the notes that sound at one moment.
part proofs/division

import ./score { Note }
import ./singers { Choir, Singer }

// For each singer, the index of the note that she sings, if any. So nobody can have two.
pub type Division = List<Size?>

pub fn can_sing(singer: Singer, note: Note) -> Bool {
  claim result
    == (singer.is_available
      and singer.section.key == note.section.key
      and singer.lowest.height()
        <= note.written.height() + 12 * note.clef.octaves
        <= singer.highest.height())

  singer.is_available and singer.reaches(note.sounding()) and singer.section.key == note.section.key
}

pub spec fn is_division(division: [Size?], singers: [Singer], notes: [Note]) -> Bool {
  division.size == singers.size and every singer in 0..singers.size {
    if division[singer] is some(note) {
      note < notes.size and can_sing(singers[singer], notes[note])
    }
  }
}

pub spec fn voices_on(division: [Size?], note: Int) -> Int {
  division.count(each => each is some(sung) and sung == note)
}

pub spec fn fills(division: [Size?], chord: [Size], wanted: [Size]) -> Bool {
  every note in chord {
    note < wanted.size and voices_on(division, note) >= wanted[note]
  }
}

// Returns a division that gives each note of `chord` its `wanted` voices, if there is one. A chord
// lists indexes of `notes` and `wanted`.
//
// Singers are placed from the lowest top note up, each on the lowest note of hers that still needs
// a voice. That never has to be undone: whoever else could have taken that note has a top note at
// least as high, and so can take any higher one that she passed over.
pub fn divide(choir: Choir, notes: [Note], chord: [Size], wanted: [Size]) -> Division? {
  proved require every note in chord { note < notes.size and note < wanted.size }
  proved require every later in 0..chord.size, earlier in 0..later { chord[earlier] < chord[later] }
  claim if result is some(found) {
    is_division(found, choir.singers, notes) and fills(found, chord, wanted)
  }

  claim if result is none {
    every other: Division {
      not (is_division(other, choir.singers, notes) and fills(other, chord, wanted))
    }
  }

  spec is_possible = can_complete([], choir.singers, notes, chord, wanted)
  var placed = List<Size?>(), missing = chord.map(note => wanted[note])
  for done, singer in choir.singers {
    invariant placed.size == done and missing.size == chord.size
    invariant is_division(placed, choir.singers[..done], notes)
    invariant every at in 0..chord.size {
      missing[at] == wanted[chord[at]] - voices_on(placed, chord[at])
    }

    invariant if is_possible { can_complete(placed, choir.singers, notes, chord, wanted) }

    var choice: Size? = none
    if lowest_open_note(singer, notes, chord, missing) is some(position) {
      missing[position] -= 1
      choice = chord[position]
    }

    proof lowest_is_safe(placed, choice, choir, notes, chord, wanted)
    placed.push(choice)
  }

  if missing.all(count => count == 0) { placed } else { none }
}

// Returns the position in `chord` of the singer's lowest note that's still missing a voice.
fn lowest_open_note(singer: Singer, notes: [Note], chord: [Size], missing: [Size]) -> Size? {
  proved require missing.size == chord.size and every note in chord { note < notes.size }
  claim if result is some(at) {
    at < chord.size and missing[at] > 0 and can_sing(singer, notes[chord[at]])
  }

  claim every other in 0..chord.size {
    if missing[other] > 0 and can_sing(singer, notes[chord[other]]) {
      result is some(at) and notes[chord[at]].height() <= notes[chord[other]].height()
    }
  }

  var lowest: Size? = none
  for position, note in chord {
    if missing[position] == 0 or not can_sing(singer, notes[note]) { continue }
    if lowest is some(other) and notes[chord[other]].height() <= notes[note].height() { continue }
    lowest = position
  }

  lowest
}
