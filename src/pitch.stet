// Pitches in scientific notation, where C4 is middle C, and the clefs that transpose them.

// Semitones above the C that starts the letter's octave.
pub table Letter | symbol: Str | semitones: Int {
  c              | "C"         | 0
  d              | "D"         | 2
  e              | "E"         | 4
  f              | "F"         | 5
  g              | "G"         | 7
  a              | "A"         | 9
  b              | "B"         | 11
}

pub table Accidental | symbol: Str | semitones: Int {
  double_flat        | "bb"        | -2
  flat               | "b"         | -1
  natural            | ""          | 0
  sharp              | "#"         | 1
  double_sharp       | "##"        | 2
}

// `octaves` is how far a note sounds above where it's written. No clef is called just "tenor",
// since that could mean the C clef or the transposing one that tenors read.
pub table Clef | octaves: Int {
  treble       | 0
  treble8vb    | -1
  treble8va    | 1
  bass         | 0
  bass8vb      | -1
  bass8va      | 1
  c_clef       | 0
}

// An octave is written as one digit, and a clef can move it by one.
pub type Octave = Int where -1 <= it <= 10

// A pitch keeps its spelling, so that the report can name it as the score does.
pub data Pitch { letter: Letter, accidental: Accidental, octave: Octave }
pub type WrittenPitch = Pitch where 0 <= it.octave <= 9

// The notation's rules are stated again for the claims, so that a slip in a table can't pass.
pub spec fn Pitch.spelling(self) -> [u8] {
  letter = "CDEFGAB".bytes[Int(@letter)]
  signs = match @accidental {
    :double_flat => "bb"
    :flat => "b"
    :natural => ""
    :sharp => "#"
    :double_sharp => "##"
  }

  [letter] + signs.bytes + signed_decimal(@octave)
}

// Counts white keys from middle C. Each is a whole tone above the last, except for F and C.
spec fn Pitch.semitones_from_middle_c(self) -> Int {
  white_keys = 7 * (@octave - 4) + "CDEFGAB".bytes.find_or_end(@spelling()[0])
  half_steps = white_keys.floor_div(7) + (white_keys + 4).floor_div(7)
  2 * white_keys - half_steps + @spelling().count_of('#') - @spelling().count_of('b')
}

// Reads a pitch such as "C4", "F#5" or "Bb2".
pub fn parse_pitch(text: Str) -> WrittenPitch? {
  claim if result is some(pitch) { text == pitch.spelling() }
  claim every pitch: WrittenPitch {
    if text == pitch.spelling() { result == pitch }
  }

  octave = try (try text.bytes.last()).to_digit(10)
  spelling = text.bytes[..text.size - 1]
  for letter in Letter.all {
    signs = spelling.strip_prefix(letter.symbol) else continue
    accidental = try Accidental.all.first_where(each => each.symbol.bytes == signs)
    return Pitch { letter, accidental, octave }
  }

  none
}

pub Pitch is Shown {
  fn text(self) -> Text {
    claim result == @spelling()

    "{@letter.symbol}{@accidental.symbol}{@octave}"
  }
}

// Counts semitones as MIDI does. Compare pitches by this, since B#3 and C4 sound the same.
pub fn Pitch.height(self) -> Int {
  claim result == 60 + @semitones_from_middle_c()

  (@octave + 1) * 12 + @letter.semitones + @accidental.semitones
}

pub fn Clef.sounding(self, written: WrittenPitch) -> Pitch {
  claim result.height() - written.height() == match self {
    :treble8vb | :bass8vb => -12
    :treble8va | :bass8va => 12
    :treble | :bass | :c_clef => 0
  }

  Pitch { ..written, octave: written.octave + @octaves }
}
