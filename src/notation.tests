import random
import ./beats { ticks_per_beat }
import ./drawn { DrawnNote, DrawnScore, draw_score }

const parts = "part S: Soprano, treble\npart T: Tenor, treble8vb\n"

// Lists each note's measure, part, sounding pitch, and beats from the start of the piece.
fn notes_of(music: Str) -> List<Text> {
  parse(parts + music).notes.map(note => {
    span = "{beats_text(note.start)}..{beats_text(note.end)}"
    "{note.measure} {note.part_name} {note.sounding()} {span}"
  })
}

fn refusal(music: Str) -> Text {
  _ = parse(parts + music) catch e { return "{e}" }
  "accepted"
}

test "parts line up, and one that's left out of a measure rests" {
  expect notes_of("measure 0\nS: G4\nmeasure 1\nS: C5 r D5\nT: E5:1.5 F#5:1.5")
    == ["0 S G4 0..1", "1 S C5 1..2", "1 T E4 1..2+1/2", "1 T F#4 2+1/2..4", "1 S D5 3..4"]
}

test "a change of clef lasts into later measures, in its own part" {
  expect notes_of("measure 1\nT: C4 clef=bass C4\nmeasure 2\nT: C4\nS: C4")
    == ["1 T C3 0..1", "1 T C4 1..2", "2 T C4 2..3", "2 S C4 2..3"]
}

test "tied notes become one, even across a barline or a change of clef" {
  expect notes_of("measure 1\nS: [E5~ C5] [E5~ B4]\nmeasure 2\nS: Fb5 E5")
    == ["1 S E5 0..3", "1 S C5 0..1", "1 S B4 1..2", "2 S E5 3..4"]
  expect notes_of("measure 1\nT: C5~ clef=bass C4") == ["1 T C4 0..2"]
}

test "comments, blank lines and a byte-order mark are skipped" {
  piece = parse("\u{feff}title Ave: 2 // a motet\r\n\r\n{parts}measure 1\n  S: C#5? // high")
  expect piece.title == "Ave: 2" and piece.notes.size == 1 and piece.notes[0].is_optional
}

test "a tie has to lead straight to the same pitch" {
  after = each("", " D5", " r C5", "\nmeasure 2\nT: C5\nmeasure 3\nS: C5")
  expect refusal("measure 1\nS: C5~{after}")
    == "line 4: the tied C5 isn't followed by the same pitch"
}

test "a mistake is refused, with its line" {
  expect refusal("measure 1\nS: r") == "the score has no notes"
  expect refusal("S: C5") == `line 3: music has to follow a line such as "measure 1"`
  expect refusal("C5 D5") == `line 3: expected title, part, measure, or music such as "S: C5 D5"`
  expect refusal("part S: Alto, treble") == "line 3: there's already a part called S"
  expect refusal("part A: Alto").starts_with("line 3: expected a name, a section and a clef")
  expect refusal("measure one") == `line 3: "one" isn't a measure's number`
  expect refusal("measure 1\nmeasure 2") == "line 4: measure 1 needs a note or a rest"
  expect refusal("measure 1\nS:") == "line 4: S needs a note or a rest"
  expect refusal("measure 1\nA: C5") == "line 4: there's no part called A"
  expect refusal("measure 1\nS: C5\nS: C5") == "line 5: measure 1 has S twice"
  expect refusal("measure 2\nS: C5\nmeasure 2") == "line 5: measure 2 can't follow measure 2"
  expect refusal("measure 1\nS: C5:4\nT: C5:3")
    == "line 5: the beats of T in measure 1 add up to 3, but the part above has 4"
  expect refusal("measure 1\nS: C5?~ C5")
    == "line 4: the tied C5 has to be optional at both ends, or at neither"
  expect refusal("measure 1\nS: C5:20000000000 C5:20000000000")
    == "line 4: the piece has too many beats to count"
}

test "a part's music can't be taken for the title" {
  name = each("title", "title 2")
  expect refusal("part {name}: Soprano, treble\nmeasure 1\nS: C5\n{name} : C7")
    == `line 3: a part's name can't begin with "title"`
  expect notes_of("part titles: Alto, treble\nmeasure 1\ntitles: C7") == ["1 titles C7 0..1"]
}

test "a no-break space doesn't let a part's name begin with title" {
  expect refusal("part \u{a0}title 2: Soprano, treble\nmeasure 1\nS: C5\n\u{a0}title 2: C7")
    == `line 3: a part's name can't begin with "title"`
}

test "a bare CR can't hide a line of music" {
  above = each("// the tenors enter", "title Ave")
  expect refusal("measure 1\nS: C5\n{above}\rT: C7")
    == "line 5: a line has to end with LF or CR LF, not U+000D"
  expect notes_of("measure 1\r\r\nS: C5\r") == ["1 S C5 0..1"]
}

test "a word processor's line break can't hide a line of music" {
  (line_break, code) = each(("\u{b}", "000B"), ("\u{2028}", "2028"))
  expect refusal("measure 1\nS: C5 // the tenors enter{line_break}T: C7")
    == "line 4: a line has to end with LF or CR LF, not U+{code}"
  expect notes_of("\u{c}measure 1{line_break}\nS: C5") == ["1 S C5 0..1"]
}

test "a fraction with two slashes isn't taken for a comment" {
  expect refusal("measure 1\nS: C5:1//2 C7:1/2")
    == "line 4: there's a // right after a digit; write one / in a fraction, or a space before a comment"
  expect notes_of("title Ave (https://example.org)\nmeasure 1\nS: C5:1 //2 C7//3")
    == ["1 S C5 0..1"]
}

const pause = "// starts a comment, so the music after it wouldn't be checked; leave out a pause mark, or put a word in the comment"

test "a pause mark doesn't hide the rest of the measure" {
  expect refusal("measure 1\nS: C5:2 // C6:2\nT: E4:2 // E4:2") == "line 4: {pause}"
  music = each(
    "C5:2 // [C6 A5] r // after the pause",
    "C5 // r",
    "C5 // clef=bass C4?:2~",
    "C5 // breathe // C6",
    "C5 /// C6",
    "C5:2//C6:2",
    "// C5",
    "C5 //\u{a0}C6\u{a0}",
  )
  expect refusal("measure 1\n S : {music}") == "line 4: {pause}"
}

test "a comment that isn't just music, or isn't on a part's line, is skipped" {
  comment = each("", " C6 in the first edition", " clef=bass", " // ", " [C6", " C6, D6", " T: C6")
  expect notes_of("measure 1\nS: C5 //{comment}") == ["1 S C5 0..1"]
  expect notes_of(
    "title Ave // C6\npart A: Alto, treble // G3 D5\nmeasure 1 // C6\n// C6\n // T: C5 // C6\nS: C5"
  ) == ["1 S C5 0..1"]
}

fn twelfths(ticks: Size) -> Int {
  expect ticks * 12 % ticks_per_beat == 0
  ticks * 12 / ticks_per_beat
}

test "a drawn piece is read back note for note" (seed: u64) {
  var rng = random.new(seed)
  piece = draw_score(edit rng)
  expect piece.notes == parse(piece.text).notes.map(note => DrawnNote {
    part_name: note.part_name,
    section: note.section.key,
    written: "{note.written}",
    clef: note.clef.name,
    sounding: "{note.sounding()}",
    height: note.height(),
    is_optional: note.is_optional,
    measure: note.measure,
    offset: twelfths(note.offset),
    start: twelfths(note.start),
    end: twelfths(note.end),
  })
}

// Checks that a slip in a score is either refused, or leaves all of its notes to be checked.
fn expect_none_hidden(piece: DrawnScore, mistyped: Str) {
  found = parse(mistyped) catch _ { return }
  expect found.notes.size == piece.notes.size
}

test "a key that's struck twice never hides a note" (seed: u64) {
  var rng = random.new(seed)
  piece = draw_score(edit rng)
  for (at, key) in unicode.char_indices(piece.text) {
    expect_none_hidden(piece, "{piece.text[..at]}{key}{piece.text[at..]}")
  }
}

test "no kind of line break hides a note" (seed: u64) {
  var rng = random.new(seed)
  piece = draw_score(edit rng)
  for (at, key) in unicode.char_indices(piece.text) {
    if key != '\n' { continue }

    // These are all that Unicode requires a line to break at.
    for line_break in "\n\u{b}\u{c}\r\u{85}\u{2028}\u{2029}".chars {
      expect_none_hidden(piece, "{piece.text[..at]}{line_break}{piece.text[at + 1..]}")
    }
  }
}

test "a pause mark never hides a note, wherever it's put after a line has begun" (seed: u64) {
  var rng = random.new(seed)
  piece = draw_score(edit rng)
  for (at, key) in unicode.char_indices(piece.text) {
    (above, begun) = piece.text[..at].cut_last('\n')
    if not key.is_space() or (begun else above).is_blank() { continue }
    for mark in ["//", " //", " // //"] {
      expect_none_hidden(piece, "{piece.text[..at]}{mark}{piece.text[at..]}")
    }
  }
}

test "whatever a part is called, its music is read or the score is refused" {
  spaces = ["", " ", "\t", "\u{a0}", "\u{3000}", "\u{feff}"]
  word = each("title", "part", "measure", "S")
  for before in spaces {
    for after in spaces {
      for suffix in ["", "2"] {
        name = "{before}{word}{after}{suffix}"
        text = "part A: Alto, treble\npart {name}: Alto, treble\nmeasure 1\nA: C5\n{name}: C7"
        piece = parse(text) catch _ { continue }
        expect piece.notes.size == 2
      }
    }
  }
}
