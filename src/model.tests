// A slow, plain checker for drawn pieces, which follows NOTES.md and calls none of the program.
import ./drawn { DrawnNote, DrawnSinger }

pub fn suits(singer: DrawnSinger, note: DrawnNote) -> Bool {
  singer.section == note.section and singer.lowest <= note.height <= singer.highest
}

pub fn overlap(a: DrawnNote, b: DrawnNote) -> Bool { a.start < b.end and b.start < a.end }

// Tries every way to give each seat a singer of its own.
fn can_fill(seats: [DrawnNote], edit singers: List<DrawnSinger>) -> Bool {
  if seats.size > singers.count(singer => singer.is_available) { return false }
  seat = seats.first() else return true
  for index in 0..singers.size {
    if not singers[index].is_available or not suits(singers[index], seat) { continue }
    singers[index].is_available = false
    works = can_fill(seats[1..], edit singers)
    singers[index].is_available = true
    if works { return true }
  }

  false
}

// Whether a note's section can give every note its voices, at each moment that this one sounds.
fn fits(note: DrawnNote, notes: [DrawnNote], voices: [Int], singers: [DrawnSinger]) -> Bool {
  var members = singers.filter(singer => singer.section == note.section)
  var tried = List<DrawnNote>()
  for moment in note.start..note.end {
    var seats = List<DrawnNote>()
    for index, other in notes {
      if other.section == note.section and other.start <= moment < other.end {
        seats.grow_by(voices[index], other)
      }
    }

    if seats != tried and not can_fill(seats, edit members) { return false }
    tried = seats
  }

  true
}

// Whether the required notes can all have the minimum, which takes no order of notes into account.
pub fn passes(notes: [DrawnNote], singers: [DrawnSinger], minimum: Int) -> Bool {
  voices = notes.map(note => if note.is_optional { 0 } else { minimum })
  notes.all(note => fits(note, notes, voices, singers))
}

// Required notes go first. Each kind is covered in order, and then has what's left over in order.
pub fn count_voices(notes: [DrawnNote], singers: [DrawnSinger], minimum: Int) -> List<Int> {
  var voices = List.filled(notes.size, 0)
  for (is_optional, step) in [(false, minimum), (false, 1), (true, minimum), (true, 1)] {
    for index, note in notes {
      while note.is_optional == is_optional and voices[index] < minimum {
        voices[index] += step
        if not fits(note, notes, voices, singers) {
          voices[index] -= step
          break
        }
      }
    }
  }

  voices
}
