// Gives the notes that a search has left open to singers who'd otherwise stand idle.
import ./division { can_sing }
import ./goal { Goal }
import ./reserves { reserve_for }
import ./score { Note, Score }
import ./singers { Choir }

// Whether a note has its count of `voices`, or else everyone in its section who could take it is
// already singing at some moment of it. `assigned` has the indexes of each note's singers.
pub spec fn wastes_nobody(
  assigned: [List<Size>],
  index: Int,
  piece: Score,
  choir: Choir,
  voices: [Size],
) -> Bool {
  if not (0 <= index < piece.notes.size == assigned.size and index < voices.size) { return false }
  note = piece.notes[index]
  assigned[index].size >= voices[index] or every number, singer in choir.singers {
    if singer.is_in(note.section) and can_sing(singer, note) {
      sings_during(assigned, number, note, piece)
    }
  }
}

spec fn sings_during(assigned: [List<Size>], singer: Size, note: Note, piece: Score) -> Bool {
  assigned.size == piece.notes.size and any index, other in piece.notes {
    other.start < note.end and note.start < other.end and assigned[index].has(singer)
  }
}

spec fn wastes_nobody_if_required(assigned: [List<Size>], index: Int, goal: Goal) -> Bool {
  goal.piece.notes.get(index) is some(note)
    and (note.is_optional or wastes_nobody(assigned, index, goal.piece, goal.choir, goal.voices))
}

// Adds free singers of their own sections to `notes`, in that order, and moves nobody.
pub fn fill_gaps(edit assigned: List<List<Size>>, notes: [Size], goal: Goal) {
  require assigned.size == goal.piece.notes.size == goal.voices.size
  claim every index in notes { wastes_nobody_if_required(assigned, index, goal) }

  for done, index in notes {
    invariant every at in 0..done { wastes_nobody_if_required(assigned, notes[at], goal) }

    if assigned[index].size < goal.voices[index] {
      assigned[index] += free_singers(assigned, index, goal)
    }
  }
}

// Returns as many free singers of a note's section as it has room for.
fn free_singers(assigned: [List<Size>], index: Size, goal: Goal) -> List<Size> {
  require index < assigned.size == goal.piece.notes.size and index < goal.voices.size

  spec gap = goal.piece.notes[index]
  claim gap.is_optional
    or assigned[index].size + result.size >= goal.voices[index]
    or every number, singer in goal.choir.singers {
      if singer.is_in(gap.section) and can_sing(singer, gap) {
        result.has(number) or sings_during(assigned, number, gap, goal.piece)
      }
    }

  note = goal.piece.notes[index]
  neighbors = goal.piece.overlapping(note)
  open_required = neighbors.filter(
    other => not goal.piece.notes[other].is_optional and assigned[other].size < goal.voices[other]
  )
  var found = List<Size>()
  for number, singer in goal.choir.singers {
    if assigned[index].size + found.size >= goal.voices[index] { break }
    if not (singer.is_in(note.section) and can_sing(singer, note)) { continue }
    if neighbors.any(other => assigned[other].has(number)) { continue }
    if note.is_optional and open_required.any(other => can_sing(singer, goal.piece.notes[other])) {
      continue
    }

    found.push(number)
    if note.is_optional and not are_spare(found, note, assigned, goal) { found.pop() }
  }

  found
}

// Whether the required notes can do as well without `newcomers` and those who are on optional
// notes, at every moment of `note`.
fn are_spare(newcomers: [Size], note: Note, assigned: [List<Size>], goal: Goal) -> Bool {
  for chord in goal.piece.chords_during(note) {
    reserve = reserve_for(chord, goal, index => assigned[index].size) else continue
    taken = Set.of(reserve.optional.flat_map(index => assigned[index]) + newcomers)
    if not reserve.can_spare(taken) { return false }
  }

  true
}
