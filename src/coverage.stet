// Works out how many voices each note of a piece can have.
import ./division { divide }
import ./score { Score }
import ./singers { Choir }

pub type Minimum = Int where it >= 1

// `voices` has a count for each note of the piece. The other two list the indexes of the notes
// whose counts are below the minimum.
pub data Coverage {
  minimum: Minimum,
  voices: List<Size>,
  short_required: List<Size>,
  short_optional: List<Size>,
}

pub fn Coverage.passes(self) -> Bool { @short_required.is_empty() }

pub fn assess(piece: Score, choir: Choir, minimum: Minimum) -> Coverage {
  voices = count_voices(piece, choir, minimum)
  var short_required = List<Size>(), short_optional = List<Size>()
  for index, note in piece.notes {
    if voices[index] >= minimum { continue }
    if note.is_optional { short_optional.push(index) } else { short_required.push(index) }
  }

  Coverage { minimum, voices, short_required, short_optional }
}

// Returns, for each note of the piece, the voices that it has for its whole length, up to
// `minimum`.
fn count_voices(piece: Score, choir: Choir, minimum: Minimum) -> List<Size> {
  var voices = List.filled(piece.notes.size, Size(0))
  share_out(edit voices, piece, choir, minimum, is_optional: false)
  share_out(edit voices, piece, choir, minimum, is_optional: true)
  voices
}

// Gives voices to the required notes or to the optional ones.
fn share_out(
  edit voices: List<Size>,
  piece: Score,
  choir: Choir,
  minimum: Minimum,
  is_optional: Bool,
) {
  // At first a note gets all of its voices or none, so that one which can't be covered doesn't take
  // singers from one which can.
  if minimum <= choir.singers.size {
    for index, note in piece.notes {
      if note.is_optional == is_optional {
        _ = try_raise(edit voices, piece, choir, index, minimum)
      }
    }
  }

  for index, note in piece.notes {
    if note.is_optional == is_optional { top_up(edit voices, piece, choir, index, minimum) }
  }
}

// Gives a note as many voices as the other notes can spare, which it finds by bisection.
fn top_up(edit voices: List<Size>, piece: Score, choir: Choir, index: Size, minimum: Minimum) {
  var most = min(minimum, choir.singers.size)
  while voices[index] < most {
    count = (voices[index] + most + 1) / 2
    if not try_raise(edit voices, piece, choir, index, count) { most = count - 1 }
  }
}

// Gives a note `count` voices, unless that would take one from another note.
fn try_raise(
  edit voices: List<Size>,
  piece: Score,
  choir: Choir,
  index: Size,
  count: Size,
) -> Bool {
  before = replace(edit voices[index], count)
  if can_divide_throughout(piece, choir, voices, index) { return true }
  voices[index] = before
  false
}

// A chord only gets harder when a note starts, so those are the only moments to try.
fn can_divide_throughout(piece: Score, choir: Choir, voices: [Size], index: Size) -> Bool {
  proved require voices.size == piece.notes.size and index < voices.size

  note = piece.notes[index]
  var tried: Size? = none
  for other in piece.overlapping(note) {
    tick = max(note.start, piece.notes[other].start)
    if tried == tick { continue }
    if divide(choir, piece.notes, piece.chord_at(tick), voices) is none { return false }
    tried = tick
  }

  true
}
