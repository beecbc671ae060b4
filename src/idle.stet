// Gives the notes that a search has left open to singers who'd otherwise stand idle.
import ./division { can_sing }
import ./score { Note, Score }
import ./singers { Choir }

// Whether a note has its count of `voices`, or else everyone in its section who could take it is
// already singing at some moment of it. `assigned` has the indexes of each note's singers.
pub spec fn wastes_nobody(
  assigned: [List<Size>],
  index: Int,
  piece: Score,
  choir: Choir,
  voices: [Size],
) -> Bool {
  if not (0 <= index < piece.notes.size == assigned.size and index < voices.size) { return false }
  note = piece.notes[index]
  assigned[index].size >= voices[index] or every number, singer in choir.singers {
    if singer.is_in(note.section) and can_sing(singer, note) {
      sings_during(assigned, number, note, piece)
    }
  }
}

spec fn sings_during(assigned: [List<Size>], singer: Size, note: Note, piece: Score) -> Bool {
  assigned.size == piece.notes.size and any index, other in piece.notes {
    other.start < note.end and note.start < other.end and assigned[index].has(singer)
  }
}
