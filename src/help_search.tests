import server/scenarios { CommandResult }
import ./assignments { suggest, suggested }
import ./checker { cautions_title, table_rows }
import ./coverage { assess }
import ./main { Files }
import ./planted { draw_planted }
import ./samples { SmallChoir, SmallMinimum, SmallScore }
import ./samples { helps_header, roster_text, score_text, small_choir, small_score }

test "a helper isn't suggested while she's holding a note of her own section" {
  choir = "Fay,Alto,F3,C5,Tenor Gia,Alto,G3,D5 Hal,Tenor,C3,G4"
  expect suggested("A: E4:2 | T: C4 A4", choir) == ["Gia", "Hal", "Fay"]
}

test "someone fills in for a helper, and both are shown with their sections" with scenarios {
  score = """
    part S: Soprano, treble
    part A: Alto, treble
    part T: Tenor, treble8vb
    measure 1
    S: C5
    A: E4
    T: [G4 C4]
    """
  singers = """
    Ann,Soprano,C4,A5,yes,
    Bea,Soprano,C4,G5,yes,Alto
    Fay,Alto,F3,D5,yes,Tenor
    Hal,Tenor,C3,G4,yes,
    """
  stdout = """
    Each note needs 1 voice.
      Soprano: 2 of 2 available
      Alto: 1 of 1 available; 1 can help
      Tenor: 1 of 1 available; 1 can help

    Suggested singers:
      Measure 1  beat 1  S  C5               Ann
                 beat 1  A  E4               Bea (Soprano)
                 beat 1  T  G3 (written G4)  Fay (Alto)
                 beat 1  T  C3 (written C4)  Hal

    Required notes that need help:
      Measure 1  beat 1  T  C3 (written C4)  0 alone, 1 with help

    PASS: every required note has enough voices, 1 of them with help.

    """
  expect Files { score, roster: helps_header + singers }.check("--assign")
    == CommandResult { exit_code: 0, stdout }
}

test "no helper is named in a passage that needs none" with scenarios {
  score = """
    part A: Alto, treble
    part T: Tenor, treble8vb
    measure 1
    A: E4 r
    T: C5 D5
    """
  singers = """
    Fay,Alto,F3,G4,yes,Tenor
    Hal,Tenor,C3,A4,yes,Alto
    """
  stdout = """
    Each note needs 1 voice.
      Alto: 1 of 1 available; 1 can help
      Tenor: 1 of 1 available; 1 can help

    Suggested singers:
      Measure 1  beat 1  A  E4               Fay
                 beat 1  T  C4 (written C5)  Hal
                 beat 2  T  D4 (written D5)  Hal

    PASS: every required note has enough voices.

    """
  expect Files { score, roster: helps_header + singers }.check("--assign")
    == CommandResult { exit_code: 0, stdout }
}

test "two sections don't swap singers if each can manage alone" {
  choir = "Fay,Alto,F3,G4,Tenor Hal,Tenor,C3,A4,Alto"
  expect suggested("A: E4 F4? | T: C4 D4?", choir) == ["Fay", "Hal", "Fay", "Hal"]
}

test "a section regroups before it asks for help" {
  choir = "Ann,Soprano,C4,F5 Bea,Soprano,D4,A5 Fay,Alto,F3,D5,Soprano"
  expect suggested("S: [E5~ C5?] [E5 C4?]", choir) == ["Bea", "Ann", "Ann"]
}

test "no helper is borrowed where the sopranos can take one part each" with scenarios {
  score = score_text("S1: D4:4 | S2: B4 B4 B4:2 | S3: D5:3 E4?")
  singers = """
    Ann,Soprano,D4,C5,yes,
    Bea,Soprano,B4,D5,yes,
    Cat,Soprano,D4,D5,yes,
    Fay,Alto,F3,D5,yes,Soprano
    """
  stdout = """
    Each note needs 1 voice.
      Soprano: 3 of 3 available; 1 can help
      Alto: 1 of 1 available, but the score has no notes for this section

    Suggested singers:
      Measure 1  beat 1  S1  D4  Ann
                 beat 1  S2  B4  Bea
                 beat 1  S3  D5  Cat
                 beat 2  S2  B4  Bea
                 beat 3  S2  B4  Bea
                 beat 4  S3  E4  Cat

    PASS: every required note has enough voices.

    """
  expect Files { score, roster: helps_header + singers }.check("--assign")
    == CommandResult { exit_code: 0, stdout }
}

test "no helper is borrowed where two sopranos can change lines" with scenarios {
  score = score_text("S1: [F#4 E4?]:4 | S2: Ab4 F4:2 E4 | S3: F#4?:2 F#4:2")
  singers = """
    Ann,Soprano,Eb4,F#4,yes,
    Bea,Soprano,E4,Ab4,yes,
    Cat,Soprano,D4,F#4,yes,
    Dee,Soprano,F4,Bb4,yes,
    Fay,Alto,F3,D5,yes,Soprano
    """
  stdout = """
    Each note needs 1 voice.
      Soprano: 4 of 4 available; 1 can help
      Alto: 1 of 1 available, but the score has no notes for this section

    Suggested singers:
      Measure 1  beat 1  S1  F#4  Dee
                 beat 1  S1  E4   Cat
                 beat 1  S2  Ab4  Bea
                 beat 1  S3  F#4  Ann
                 beat 2  S2  F4   Bea
                 beat 3  S3  F#4  Ann
                 beat 4  S2  E4   Bea

    PASS: every required note has enough voices.

    """
  expect Files { score, roster: helps_header + singers }.check("--assign")
    == CommandResult { exit_code: 0, stdout }
}

test "a section regroups even if help is needed elsewhere, then or later" {
  sopranos = "Ann,Soprano,Eb4,F#4 Bea,Soprano,E4,Ab4 Cat,Soprano,D4,F#4 Dee,Soprano,F4,Bb4"
  music = "S1: [F#4 E4?]:4 C5 | S2: Ab4 F4:2 E4 r | S3: F#4?:2 F#4:2 r | T: C3:5"
  expect suggested(music, "{sopranos} Fay,Alto,F3,D5,Soprano Ned,Bass,E2,C4,Tenor")
    == ["Dee", "Cat", "Bea", "Ann", "Ned", "Bea", "Ann", "Bea", "Fay"]
}

test "an optional note can have a helper, however large the minimum is" {
  expect suggested("T: C4?", "Fay,Alto,F3,D5,Tenor", Int.max_value()) == ["Fay"]
}

test "a helper can save a trade" {
  choir = "Ann,Soprano,D4,A5 Bea,Soprano,C4,F5 Fay,Alto,C4,C4,Soprano"
  expect suggested("S: [E5~ A5] [E5 C4]", choir) == ["Bea", "Ann", "Fay"]
}

test "a trade across sections leaves the held note open, whichever section has it" {
  choir = "Fay,Alto,F3,E4,Tenor Gia,Alto,C4,D5,Tenor"
  expect suggested("A: D4:2 | T: F3 A4", choir) == ["", "Fay", "Gia"]
  expect suggested("T: D4:2 | A: F3 A4", choir) == ["", "Fay", "Gia"]
}

test "a singer who's no longer needed as a helper takes her own section's note" with scenarios {
  score = """
    part S1: Soprano, treble
    part S2: Soprano, treble
    part A1: Alto, treble
    part A2: Alto, treble
    measure 1
    S1: Eb4:4
    S2: Eb4:2 C#4:2
    A1: D4:3 Eb4
    A2: C4:3 Eb4
    """
  singers = """
    Ann,Soprano,C#4,Eb4,yes,
    Bea,Soprano,C4,Eb4,yes,
    Cat,Soprano,C4,Eb4,yes,Alto
    Dee,Soprano,C4,Eb4,yes,
    Eve,Soprano,C4,Eb4,yes,
    Fay,Alto,C4,Eb4,yes,
    Gia,Alto,C4,Eb4,yes,
    Hal,Alto,C4,Eb4,yes,
    Ian,Alto,C4,D4,yes,Soprano
    Joe,Alto,C4,D4,yes,Soprano
    Kim,Alto,C4,Eb4,yes,
    Lea,Alto,C4,Eb4,yes,Soprano
    """
  files = Files { score, roster: helps_header + singers }
  stdout = files.check("-m 3 --assign").stdout
  expect table_rows(stdout, "Suggested singers")[3][2..] == ["A2", "C4", "Fay, Joe, Lea"]
  for report in [stdout, files.check("-m 3").stdout] {
    expect table_rows(report, cautions_title).map(row => row[2..4].join(" ")) == ["S1 Eb4"]
  }
}

test "a short note gets its free singer, even while a covered note is open" with scenarios {
  score = """
    part S1: Soprano, treble
    part S3: Soprano, treble
    part A2: Alto, treble
    part T2: Tenor, treble
    measure 1
    S1: r D4:2
    S3: r E4 C4
    A2: F4:3
    T2: D4? r:2
    """
  singers = """
    Ann,Soprano,C4,Eb4,yes,
    Bea,Soprano,C#4,F4,yes,Alto+Tenor
    Dee,Soprano,D4,F4,yes,Alto
    Eve,Soprano,C4,F4,yes,
    Fay,Alto,D4,F4,yes,
    """
  stdout = Files { score, roster: helps_header + singers }.check("-m 2 --assign").stdout
  rows = table_rows(stdout, "Suggested singers")
  expect rows[0][2..] == ["A2", "F4", "Fay"]
  expect rows[1][2..] == ["T2", "D4", "Bea (Soprano)"]
}

test "an open note doesn't keep an optional one from a singer who's of no use to it" {
  choir = "Fay,Alto,F3,E4,Tenor Gia,Alto,C4,D5,Tenor Ida,Alto,C5,C5 Ann,Soprano,C6,C6,Alto"
  expect suggested("T: D4:2 D4? | A: [F3 C5?] A4 r | S: C6?:3", choir)
    == ["", "Fay", "Ida", "Ann", "Gia", "Fay"]
}

test "a singer whom another section's short note could use isn't on an optional one" {
  // The held A4 is short whatever happens, but could use Fay on its second beat.
  music = "A: E4 G3? | T: A4:2"
  expect suggested(music, "Fay,Alto,F3,D5,Tenor") == ["Fay", "", ""]
  expect suggested(music, "Fay,Alto,F3,D5,Tenor Hal,Tenor,C3,C4,Alto") == ["Fay", "", "Hal"]
}

test "a helper takes an optional note whose own singer is kept back" with scenarios {
  score = """
    part A: Alto, treble
    part T: Tenor, treble8vb
    measure 1
    A: E4 G3?
    T: A5:2
    """
  roster = roster_text("Fay,Alto,F3,D5,Tenor Hal,Tenor,C3,C4,Alto")
  stdout = """
    Each note needs 1 voice.
      Alto: 1 of 1 available; 1 can help
      Tenor: 1 of 1 available; 1 can help

    Suggested singers:
      Measure 1  beat 1  A  E4               Fay
                 beat 1  T  A4 (written A5)  nobody
                 beat 2  A  G3               Hal (Tenor)

    Required notes that lack voices:
      Measure 1  beat 1  T  A4 (written A5)  0 of 1  1 in range, shared with A E4

    FAIL: too few voices for 1 required note in 1 measure.

    """
  expect Files { score, roster }.check("--assign") == CommandResult { exit_code: 1, stdout }
}

test "no helper is named if the same counts can be filled without help" (
  people: SmallChoir,
  notes: SmallScore,
  minimum: SmallMinimum,
) {
  piece = small_score(notes)
  choir = small_choir(people)
  counts = assess(piece, choir, minimum)
  unhelped = choir.without_help()
  own = suggest(piece, unhelped, assess(piece, unhelped, minimum))
  if own.map(numbers => numbers.size) != counts.voices { return }

  // An optional note can't keep its own singer if another section's short note could use her.
  if not counts.passes() and piece.notes.any(note => note.is_optional) { return }
  for index, numbers in suggest(piece, choir, counts) {
    expect numbers.size == counts.voices[index]
    expect numbers.all(number => choir.singers[number].is_in(piece.notes[index].section))
  }
}

test "no helper is named in a tight passage that's filled when nobody helps" (seed: u64) {
  var rng = random.new(seed)
  for parts in 2..=5 {
    drawn = draw_planted(edit rng, parts, repeats: 3, with_optional: true)
    choir = drawn.choir(borrowed: 0, others: "Fay,Alto,F3,D5,Soprano")
    unhelped = choir.without_help()
    own = suggest(drawn.piece, unhelped, assess(drawn.piece, unhelped, drawn.minimum))
    if own.any(numbers => numbers.size < drawn.minimum) { continue }

    counts = assess(drawn.piece, choir, drawn.minimum)
    for numbers in suggest(drawn.piece, choir, counts) {
      expect numbers.size == drawn.minimum
      expect numbers.all(number => choir.singers[number].name != "Fay")
    }
  }
}
