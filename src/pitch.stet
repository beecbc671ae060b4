// Pitches in scientific notation, where C4 is middle C, and the clefs that transpose them.

// Semitones above the C that starts the letter's octave.
pub table Letter | symbol: Str | semitones: Int {
  c              | "C"         | 0
  d              | "D"         | 2
  e              | "E"         | 4
  f              | "F"         | 5
  g              | "G"         | 7
  a              | "A"         | 9
  b              | "B"         | 11
}

pub table Accidental | symbol: Str | semitones: Int {
  double_flat        | "bb"        | -2
  flat               | "b"         | -1
  natural            | ""          | 0
  sharp              | "#"         | 1
  double_sharp       | "##"        | 2
}

// `octaves` is how far a note sounds above where it's written. No clef is called just "tenor",
// since that could mean the C clef or the transposing one that tenors read.
pub table Clef | octaves: Int {
  treble       | 0
  treble8vb    | -1
  treble8va    | 1
  bass         | 0
  bass8vb      | -1
  bass8va      | 1
  c_clef       | 0
}

// An octave is written as one digit, and a clef can move it by one.
pub type Octave = Int where -1 <= it <= 10

// A pitch keeps its spelling, so that the report can name it as the score does.
pub data Pitch { letter: Letter, accidental: Accidental, octave: Octave }
pub type WrittenPitch = Pitch where 0 <= it.octave <= 9

// Reads a pitch such as "C4", "F#5" or "Bb2".
pub fn parse_pitch(text: Str) -> WrittenPitch? {
  octave = try (try text.bytes.last()).to_digit(10)
  spelling = text.bytes[..text.size - 1]
  for letter in Letter.all {
    signs = spelling.strip_prefix(letter.symbol) else continue
    accidental = try Accidental.all.first_where(each => each.symbol.bytes == signs)
    return Pitch { letter, accidental, octave }
  }

  none
}

pub Pitch is Shown {
  fn text(self) -> Text { "{@letter.symbol}{@accidental.symbol}{@octave}" }
}

// Counts semitones as MIDI does. Compare pitches by this, since B#3 and C4 sound the same.
pub fn Pitch.height(self) -> Int {
  (@octave + 1) * 12 + @letter.semitones + @accidental.semitones
}

pub fn Clef.sounding(self, written: WrittenPitch) -> Pitch {
  claim result.height() - written.height() == match self {
    :treble8vb | :bass8vb => -12
    :treble8va | :bass8va => 12
    :treble | :bass | :c_clef => 0
  }

  Pitch { ..written, octave: written.octave + @octaves }
}
