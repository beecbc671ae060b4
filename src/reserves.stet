// Works out which singers the required notes could use, for the suggestions to keep them off the
// optional ones. That's rule 5 in NOTES.md. The counts keep it by their own code, in ./coverage.
import ./division { Division, Seating, fill_most, is_chord_of }
import ./goal { Goal }
import ./singers { Choir, Singer }

// A chord whose required notes could use more voices than they've been given.
pub type Reserve {
  pub readonly required: List<Size>,
  pub readonly optional: List<Size>,  // those that are to have singers
  pub readonly fullest: Fullest,
  goal: Goal,
}
  claim is_chord_of(@required, @goal.piece.notes)

// A division that gives some required notes as many voices between them as any does, up to the
// minimum on each. `voices` has what each of them gets.
pub type Fullest { division: Division, pub readonly voices: List<Size> }

fn Fullest.new(required: [Size], goal: Goal) -> Fullest {
  proved require is_chord_of(required, goal.piece.notes)

  most: Size = min(goal.minimum, goal.choir.singers.size)
  Seating { division, missing } =
    take fill_most(goal.choir, goal.piece.notes, required, required.map(_ => most))
  Fullest { division, voices: missing.map(count => Size(most - count)) }
}

pub fn Fullest.singers_on(self, note: Size) -> List<Size> {
  var found = List<Size>()
  for singer, sung in @division {
    if sung == note { found.push(singer) }
  }

  found
}

// Returns none if the chord's optional notes may have anyone who's free. `given` says how many
// singers a required note has.
pub fn reserve_for(chord: [Size], goal: Goal, given: fn(Size) -> Size) -> Reserve? {
  proved require is_chord_of(chord, goal.piece.notes)

  notes = goal.piece.notes
  optional = chord.filter(note => notes[note].is_optional and goal.voices[note] > 0)
  if optional.is_empty() { return none }

  required = chord.filter(note => not notes[note].is_optional)
  fullest = Fullest(required, goal)
  if fullest.voices.sum() == required.sum(note => given(note)) { return none }
  Reserve { required, optional, fullest, goal }
}

// Whether the required notes could have as many voices without these singers.
pub fn Reserve.can_spare(self, taken: Set<Size>) -> Bool {
  var left = List<Singer>()
  for number, singer in @goal.choir.singers {
    if not taken.has(number) { left.push(singer) }
  }

  others = Choir(left)
  Fullest(@required, Goal { ..@goal, choir: others }).voices.sum() == @fullest.voices.sum()
}
