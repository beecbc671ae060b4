// Divides a choir among the notes that sound at one moment.
import ./score { Note }
import ./singers { Choir, Singer }

// For each singer, the index of the note that she sings, if any. So nobody can have two.
pub type Division = List<Size?>

pub fn can_sing(singer: Singer, note: Note) -> Bool {
  singer.is_available and singer.reaches(note.sounding()) and singer.section.key == note.section.key
}

// Returns a division that gives each note of `chord` its `wanted` voices, if there is one. A chord
// lists indexes of `notes` and `wanted`.
//
// Singers are placed from the lowest top note up, each on the lowest note of hers that still needs
// a voice. That never has to be undone: whoever else could have taken that note has a top note at
// least as high, and so can take any higher one that she passed over.
pub fn divide(choir: Choir, notes: [Note], chord: [Size], wanted: [Size]) -> Division? {
  var placed = List<Size?>(), missing = chord.map(note => wanted[note])
  for singer in choir.singers {
    if lowest_open_note(singer, notes, chord, missing) is some(position) {
      missing[position] -= 1
      placed.push(chord[position])
    } else {
      placed.push(none)
    }
  }

  if missing.all(count => count == 0) { placed } else { none }
}

// Returns the position in `chord` of the singer's lowest note that's still missing a voice.
fn lowest_open_note(singer: Singer, notes: [Note], chord: [Size], missing: [Size]) -> Size? {
  var lowest: Size? = none
  for position, note in chord {
    if missing[position] == 0 or not can_sing(singer, notes[note]) { continue }
    if lowest is some(other) and notes[chord[other]].height() <= notes[note].height() { continue }
    lowest = position
  }

  lowest
}
