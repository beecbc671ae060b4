// A slow, plain checker for drawn pieces, which follows NOTES.md and calls none of the program.
import ./drawn { DrawnNote, DrawnSinger }

pub fn suits(singer: DrawnSinger, note: DrawnNote) -> Bool {
  singer.section == note.section and singer.lowest <= note.height <= singer.highest
}

pub fn overlap(a: DrawnNote, b: DrawnNote) -> Bool { a.start < b.end and b.start < a.end }

// By Hall's theorem, each seat can have a singer of its own unless the seats on some set of pitches
// outnumber those who can take any of them.
fn can_fill(seats: [DrawnNote], singers: [DrawnSinger]) -> Bool {
  var groups: List<List<DrawnNote>> = [[]]
  for _, unison in seats.group_by(seat => seat.height) {
    groups += groups.map(group => group + unison)
  }

  groups.all(group => {
    able = singers.count(singer => singer.is_available and group.any(seat => suits(singer, seat)))
    group.size <= able
  })
}

// Whether a note's section can give every note its voices, at each moment that this one sounds.
fn fits(note: DrawnNote, notes: [DrawnNote], voices: [Int], singers: [DrawnSinger]) -> Bool {
  var tried = List<DrawnNote>()
  for moment in note.start..note.end {
    var seats = List<DrawnNote>()
    for index, other in notes {
      if other.section == note.section and other.start <= moment < other.end {
        seats.grow_by(voices[index], other)
      }
    }

    if seats != tried and not can_fill(seats, singers) { return false }
    tried = seats
  }

  true
}

// Whether the required notes can all have the minimum, which takes no order of notes into account.
pub fn passes(notes: [DrawnNote], singers: [DrawnSinger], minimum: Int) -> Bool {
  voices = notes.map(note => if note.is_optional { 0 } else { minimum })
  notes.all(note => fits(note, notes, voices, singers))
}

// Required notes go first. Each kind is covered in order, and then has what's left over in order.
pub fn count_voices(notes: [DrawnNote], singers: [DrawnSinger], minimum: Int) -> List<Int> {
  var voices = List.filled(notes.size, 0)
  for (is_optional, step) in [(false, minimum), (false, 1), (true, minimum), (true, 1)] {
    for index, note in notes {
      while note.is_optional == is_optional and voices[index] < minimum {
        voices[index] += step
        if not fits(note, notes, voices, singers) {
          voices[index] -= step
          break
        }
      }
    }
  }

  voices
}
