// A piece of music, as the notes that it asks for.
import ./pitch { Clef, Pitch, WrittenPitch }
import ./singers { Section }

// Notes that are tied together are one Note, which belongs to the measure where it starts.
pub data Note {
  part_name: Text,
  section: Section,
  written: WrittenPitch,
  clef: Clef,
  is_optional: Bool,
  measure: Size,
  offset: Size,  // ticks from the start of the measure
  start: Size,   // ticks from the start of the piece
  end: Size,
}

pub fn Note.sounding(self) -> Pitch { @clef.sounding(@written) }
pub fn Note.height(self) -> Int { @sounding().height() }

pub type Score { pub readonly title: Text?, pub readonly notes: List<Note> }
  claim every later in 0..@notes.size, earlier in 0..later {
    @notes[earlier].start <= @notes[later].start
  }

pub fn Score.new(take title: Text?, notes: [Note]) -> Score {
  claim is_permutation(result.notes, notes)

  Score { title, notes: notes.sorted_by(note => note.start) }
}
