// A slow, plain checker for drawn pieces, which follows NOTES.md and calls none of the program.
import ./drawn { DrawnNote, DrawnSinger }

pub fn suits(singer: DrawnSinger, note: DrawnNote) -> Bool {
  singer.section == note.section and singer.lowest <= note.height <= singer.highest
}

pub fn overlap(a: DrawnNote, b: DrawnNote) -> Bool { a.start < b.end and b.start < a.end }

// By Hall's theorem, as many seats stay empty as the most by which the seats on some set of pitches
// outnumber those who can take any of them.
fn empty_seats(seats: [DrawnNote], singers: [DrawnSinger]) -> Int {
  var groups: List<List<DrawnNote>> = [[]]
  for _, unison in seats.group_by(seat => seat.height) {
    groups += groups.map(group => group + unison)
  }

  groups
      .map(group => {
        able =
          singers.count(singer => singer.is_available and group.any(seat => suits(singer, seat)))
        group.size - able
      })
      .max()
    else panic("there's the empty group")
}

// A seat for each voice that a section's notes want at one moment.
fn seats_at(moment: Int, section: Str, notes: [DrawnNote], voices: [Int]) -> List<DrawnNote> {
  var seats = List<DrawnNote>()
  for index, note in notes {
    if note.section == section and note.start <= moment < note.end {
      seats.grow_by(voices[index], note)
    }
  }

  seats
}

fn required_only(notes: [DrawnNote], minimum: Int) -> List<Int> {
  notes.map(note => if note.is_optional { 0 } else { minimum })
}

// The greatest number of voices that a section's required notes can have between them at a moment.
pub fn most_required(
  moment: Int,
  section: Str,
  notes: [DrawnNote],
  singers: [DrawnSinger],
  minimum: Int,
) -> Int {
  seats = seats_at(moment, section, notes, required_only(notes, minimum))
  seats.size - empty_seats(seats, singers)
}

// Whether a note's section can give every note its voices, at each moment that this one sounds.
fn fits(note: DrawnNote, notes: [DrawnNote], voices: [Int], singers: [DrawnSinger]) -> Bool {
  var tried = List<DrawnNote>()
  for moment in note.start..note.end {
    seats = seats_at(moment, note.section, notes, voices)
    if seats != tried and empty_seats(seats, singers) > 0 { return false }
    tried = seats
  }

  true
}

// Whether the optional notes can have their voices throughout a note, and leave no more of the
// required notes' seats empty than there have to be.
fn is_spare(
  note: DrawnNote,
  notes: [DrawnNote],
  voices: [Int],
  singers: [DrawnSinger],
  minimum: Int,
) -> Bool {
  wanted =
    List.filled_by(notes.size, at => if notes[at].is_optional { voices[at] } else { minimum })
  var tried = List<DrawnNote>()
  for moment in note.start..note.end {
    seats = seats_at(moment, note.section, notes, wanted)
    if seats == tried { continue }
    required = seats.filter(seat => not seat.is_optional)
    if empty_seats(seats, singers) > empty_seats(required, singers) { return false }
    tried = seats
  }

  true
}

// Whether the required notes can all have the minimum, which takes no order of notes into account.
pub fn passes(notes: [DrawnNote], singers: [DrawnSinger], minimum: Int) -> Bool {
  voices = required_only(notes, minimum)
  notes.all(note => fits(note, notes, voices, singers))
}

// Required notes go first. Each kind is covered in order, and then has what's left over in order.
pub fn count_voices(notes: [DrawnNote], singers: [DrawnSinger], minimum: Int) -> List<Int> {
  var voices = List.filled(notes.size, 0)
  for (is_optional, step) in [(false, minimum), (false, 1), (true, minimum), (true, 1)] {
    for index, note in notes {
      while note.is_optional == is_optional and voices[index] < minimum {
        voices[index] += step
        if not fits(note, notes, voices, singers)
            or (is_optional and not is_spare(note, notes, voices, singers, minimum)) {
          voices[index] -= step
          break
        }
      }
    }
  }

  voices
}
