// Gives the notes that a search has left open to singers who'd otherwise stand idle.
import ./coverage { Coverage, Minimum }
import ./division { can_sing, fill_most }
import ./score { Note, Score }
import ./singers { Choir, Singer }

// Whether a note has its count of `voices`, or else everyone in its section who could take it is
// already singing at some moment of it. `assigned` has the indexes of each note's singers.
pub spec fn wastes_nobody(
  assigned: [List<Size>],
  index: Int,
  piece: Score,
  choir: Choir,
  voices: [Size],
) -> Bool {
  if not (0 <= index < piece.notes.size == assigned.size and index < voices.size) { return false }
  note = piece.notes[index]
  assigned[index].size >= voices[index] or every number, singer in choir.singers {
    if singer.is_in(note.section) and can_sing(singer, note) {
      sings_during(assigned, number, note, piece)
    }
  }
}

spec fn sings_during(assigned: [List<Size>], singer: Size, note: Note, piece: Score) -> Bool {
  assigned.size == piece.notes.size and any index, other in piece.notes {
    other.start < note.end and note.start < other.end and assigned[index].has(singer)
  }
}

// Adds free singers of their own sections to `notes`, in that order, and moves nobody.
pub fn fill_gaps(
  edit assigned: List<List<Size>>,
  notes: [Size],
  piece: Score,
  choir: Choir,
  counts: Coverage,
) {
  require assigned.size == piece.notes.size == counts.voices.size
  claim every index in notes {
    piece.notes.get(index) is some(note)
      and (note.is_optional or wastes_nobody(assigned, index, piece, choir, counts.voices))
  }

  for done, index in notes {
    invariant assigned.size == piece.notes.size
    invariant every at in 0..done {
      piece.notes.get(notes[at]) is some(note)
        and (note.is_optional or wastes_nobody(assigned, notes[at], piece, choir, counts.voices))
    }

    if assigned[index].size < counts.voices[index] {
      assigned[index] += free_singers(assigned, index, piece, choir, counts)
    }
  }
}

// Returns as many free singers of a note's section as it has room for.
fn free_singers(
  assigned: [List<Size>],
  index: Size,
  piece: Score,
  choir: Choir,
  counts: Coverage,
) -> List<Size> {
  require index < assigned.size == piece.notes.size and index < counts.voices.size
  claim piece.notes[index].is_optional
    or assigned[index].size + result.size >= counts.voices[index]
    or every number, singer in choir.singers {
      if singer.is_in(piece.notes[index].section) and can_sing(singer, piece.notes[index]) {
        result.has(number) or sings_during(assigned, number, piece.notes[index], piece)
      }
    }

  note = piece.notes[index]
  neighbors = piece.overlapping(note)
  open_required = neighbors.filter(
    other => not piece.notes[other].is_optional and assigned[other].size < counts.voices[other]
  )
  var found = List<Size>()
  for number, singer in choir.singers {
    if assigned[index].size + found.size >= counts.voices[index] { break }
    if not (singer.is_in(note.section) and can_sing(singer, note)) { continue }
    if neighbors.any(other => assigned[other].has(number)) { continue }
    if note.is_optional and open_required.any(other => can_sing(singer, piece.notes[other])) {
      continue
    }

    found.push(number)
    if note.is_optional and not are_spare(found, note, assigned, piece, choir, counts.minimum) {
      found.pop()
    }
  }

  found
}

// Whether the required notes can do as well without `newcomers` and those who are on optional
// notes, at every moment of `note`.
fn are_spare(
  newcomers: [Size],
  note: Note,
  assigned: [List<Size>],
  piece: Score,
  choir: Choir,
  minimum: Minimum,
) -> Bool {
  most: Size = min(minimum, choir.singers.size)
  var tick = note.start
  while tick < note.end {
    chord = piece.chord_at(tick)
    tick = piece.next_change(tick, note.end)
    required = chord.filter(index => not piece.notes[index].is_optional)
    seats = required.map(_ => most)
    missing = fill_most(choir, piece.notes, required, seats).missing.sum()

    // Usually they do that well with the singers that they have, which saves most of the work.
    if required.sum(index => most - assigned[index].size) == missing { continue }

    optional = chord.filter(index => piece.notes[index].is_optional)
    taken = Set.of(optional.flat_map(index => assigned[index]) + newcomers)
    var left = List<Singer>()
    for number, singer in choir.singers {
      if not taken.has(number) { left.push(singer) }
    }

    if fill_most(Choir(left), piece.notes, required, seats).missing.sum() > missing { return false }
  }

  true
}
