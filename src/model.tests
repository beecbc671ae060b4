// A slow, plain checker for drawn pieces, which follows README.md and NOTES.md, and calls none of
// the program.
import ./drawn { DrawnNote, DrawnSinger }

pub fn suits(singer: DrawnSinger, note: DrawnNote) -> Bool {
  (singer.section == note.section or singer.helps.has(note.section))
    and singer.lowest <= note.height <= singer.highest
}

fn without_help(singers: [DrawnSinger]) -> List<DrawnSinger> {
  singers.map(singer => DrawnSinger { ..singer, helps: [] })
}

pub fn overlap(a: DrawnNote, b: DrawnNote) -> Bool { a.start < b.end and b.start < a.end }

// By Hall's theorem, as many seats stay empty as the most by which the seats on some set of pitches
// outnumber those who can take any of them.
fn empty_seats(seats: [DrawnNote], singers: [DrawnSinger]) -> Int {
  var groups: List<List<DrawnNote>> = [[]]
  for _, unison in seats.group_by(seat => (seat.section, seat.height)) {
    groups += groups.map(group => group + unison)
  }

  groups
      .map(group => {
        able =
          singers.count(singer => singer.is_available and group.any(seat => suits(singer, seat)))
        group.size - able
      })
      .max()
    else panic("there's the empty group")
}

// A seat for each voice that the notes want at one moment.
fn seats_at(moment: Int, notes: [DrawnNote], voices: [Int]) -> List<DrawnNote> {
  var seats = List<DrawnNote>()
  for index, note in notes {
    if note.start <= moment < note.end { seats.grow_by(voices[index], note) }
  }

  seats
}

fn required_only(notes: [DrawnNote], minimum: Int) -> List<Int> {
  notes.map(note => if note.is_optional { 0 } else { minimum })
}

// The greatest number of voices that the required notes can have between them at a moment.
pub fn most_required(moment: Int, notes: [DrawnNote], singers: [DrawnSinger], minimum: Int) -> Int {
  seats = seats_at(moment, notes, required_only(notes, minimum))
  seats.size - empty_seats(seats, singers)
}

// Whether the choir can give every note its voices, at each moment that this one sounds.
fn fits(note: DrawnNote, notes: [DrawnNote], voices: [Int], singers: [DrawnSinger]) -> Bool {
  var tried = List<DrawnNote>()
  for moment in note.start..note.end {
    seats = seats_at(moment, notes, voices)
    if seats != tried and empty_seats(seats, singers) > 0 { return false }
    tried = seats
  }

  true
}

// Whether the optional notes can have their voices throughout a note, and leave no more of the
// required notes' seats empty than there have to be.
fn is_spare(
  note: DrawnNote,
  notes: [DrawnNote],
  voices: [Int],
  singers: [DrawnSinger],
  minimum: Int,
) -> Bool {
  wanted =
    List.filled_by(notes.size, at => if notes[at].is_optional { voices[at] } else { minimum })
  var tried = List<DrawnNote>()
  for moment in note.start..note.end {
    seats = seats_at(moment, notes, wanted)
    if seats == tried { continue }
    required = seats.filter(seat => not seat.is_optional)
    if empty_seats(seats, singers) > empty_seats(required, singers) { return false }
    tried = seats
  }

  true
}

// Whether the required notes can all have the minimum, which takes no order of notes into account.
pub fn passes(notes: [DrawnNote], singers: [DrawnSinger], minimum: Int) -> Bool {
  voices = required_only(notes, minimum)
  notes.all(note => fits(note, notes, voices, singers))
}

// Step 1: the required notes' counts with no help.
pub fn count_alone(notes: [DrawnNote], singers: [DrawnSinger], minimum: Int) -> List<Int> {
  raised(List.filled(notes.size, 0), notes, without_help(singers), minimum, is_optional: false)
}

// Steps 2 and 3: help raises the required notes, and the optional ones are counted last.
pub fn count_voices(notes: [DrawnNote], singers: [DrawnSinger], minimum: Int) -> List<Int> {
  required =
    raised(count_alone(notes, singers, minimum), notes, singers, minimum, is_optional: false)
  raised(required, notes, singers, minimum, is_optional: true)
}

// Notes of one kind are covered in order, and then have what's left over in order.
fn raised(
  counts: [Int],
  notes: [DrawnNote],
  singers: [DrawnSinger],
  minimum: Int,
  is_optional: Bool,
) -> List<Int> {
  var voices = copy counts
  for all_at_once in [true, false] {
    for index, note in notes {
      while note.is_optional == is_optional and voices[index] < minimum {
        step = if all_at_once { minimum - voices[index] } else { 1 }
        voices[index] += step
        if not fits(note, notes, voices, singers)
            or (is_optional and not is_spare(note, notes, voices, singers, minimum)) {
          voices[index] -= step
          break
        }
      }
    }
  }

  voices
}
