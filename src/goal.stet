// What a search for singers aims at, and in what order.
import ./coverage { Minimum }
import ./score { Score }
import ./singers { Choir }

// `voices` has the number of singers to find for each note of the piece.
pub data Goal { piece: read Score, choir: read Choir, voices: [Size], minimum: Minimum }

// The order in which notes get their singers. The first two are required notes, and the third is
// what's kept in reserve for them.
pub type Priority = covered | short | reserved | optional

pub fn Goal.priority(self, note: Size) -> Priority {
  if @piece.notes[note].is_optional { return :optional }
  if @voices[note] < @minimum { :short } else { :covered }
}

// Returns those of `notes` that aren't of a lower priority than `down_to`, with the highest first.
pub fn Goal.by_priority(self, notes: [Size], down_to: Priority) -> List<Size> {
  notes.filter(note => Int(@priority(note)) <= Int(down_to)).sorted_by(note => Int(@priority(note)))
}
