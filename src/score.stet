// A piece of music, as the notes that it asks for.
import ./pitch { Clef, Pitch, WrittenPitch }
import ./singers { Section }

// Notes that are tied together are one Note, which belongs to the measure where it starts.
pub data Note {
  part_name: Text,
  section: Section,
  written: WrittenPitch,
  clef: Clef,
  is_optional: Bool,
  measure: Size,
  offset: Size,  // ticks from the start of the measure
  start: Size,   // ticks from the start of the piece
  end: Size,
} where start < end

pub fn Note.sounding(self) -> Pitch { @clef.sounding(@written) }
pub fn Note.height(self) -> Int { @sounding().height() }
pub spec fn Note.sounds_at(self, tick: Size) -> Bool { @start <= tick < @end }

// The notes are in the order that they start. With the length of the longest, that narrows the
// search for those that sound at a given time.
pub type Score { pub readonly title: Text?, pub readonly notes: List<Note>, longest: Size }
  claim every later in 0..@notes.size, earlier in 0..later {
    @notes[earlier].start <= @notes[later].start
  }
  claim every note in @notes { note.end - note.start <= @longest }

// Whether the score has just these notes, and those that start together are still in this order.
pub spec fn Score.keeps_order_of(self, notes: [Note]) -> Bool {
  keeps_ties(@notes, notes, (a, b) => a.start < b.start)
}

pub fn Score.new(take title: Text?, notes: [Note]) -> Score {
  claim is_permutation(result.notes, notes) and result.keeps_order_of(notes)

  var longest: Size = 0
  for note in notes { longest = max(longest, note.end - note.start) }
  Score { title, notes: notes.sorted_by(note => note.start), longest }
}

pub fn Score.indexes(self) -> List<Size> { List.filled_by(@notes.size, index => Size(index)) }

// Returns the indexes of the notes that sound at some tick from `first` through `last`.
fn Score.sounding_during(self, first: Size, last: Size) -> List<Size> {
  claim every index in result {
    index < @notes.size and @notes[index].start <= last and first < @notes[index].end
  }

  claim every index, note in @notes {
    if note.start <= last and first < note.end { result.has(index) }
  }

  claim every later in 0..result.size, earlier in 0..later { result[earlier] < result[later] }

  from = @notes.partition_point(note => note.start <= first - @longest)
  to = @notes.partition_point(note => note.start <= last)
  var found = List<Size>()
  for index in from..to {
    if @notes[index].end > first { found.push(index) }
  }

  found
}

pub fn Score.chord_at(self, tick: Size) -> List<Size> { @sounding_during(tick, tick) }

// This includes the note itself.
pub fn Score.overlapping(self, note: Note) -> List<Size> {
  @sounding_during(note.start, note.end - 1)
}

// Returns the first tick after `tick` at which a note starts or ends, or else `limit`.
pub fn Score.next_change(self, tick: Size, limit: Size) -> Size {
  proved require tick < limit
  claim tick < result <= limit
  claim every note in @notes { not (tick < note.start < result or tick < note.end < result) }

  entering = @notes.get(@notes.partition_point(note => note.start <= tick))
  var next = min(limit, entering?.start else limit)
  for index in @chord_at(tick) { next = min(next, @notes[index].end) }
  next
}

// Goes through a stretch of a piece, with a chord for each moment at which a note starts or ends.
pub type Chords { piece: read Score, tick: Size, end: Size }

pub Chords is Iterator {
  fn next(edit self) -> List<Size>? {
    if @tick >= @end { return none }
    chord = @piece.chord_at(@tick)
    @tick = @piece.next_change(@tick, @end)
    chord
  }
}

pub fn Score.chords(self) -> Chords {
  Chords { piece: self, tick: 0, end: @notes.map(note => note.end).max() else 0 }
}

pub fn Score.chords_during(self, note: Note) -> Chords {
  Chords { piece: self, tick: note.start, end: note.end }
}
