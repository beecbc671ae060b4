// What the command prints about a piece's counts.
import random
import server/scenarios { CommandResult }
import ./checker { draw_input }
import ./main { Files }
import ./samples { SmallMinimum, header, helps_header, roster_text, score_text }

test "a piece that fails lists its short notes by measure" with scenarios {
  stdout = """
    Evening Hymn
    Each note needs 2 voices.
      Soprano: 4 of 5 available
      Alto: 2 of 2 available
      Tenor: 2 of 2 available
      Bass: 3 of 3 available

    Required notes that lack voices:
      Measure 2  beat 1  T  G4 (written G5)  1 of 2  1 in range
                 beat 3  S  A5               1 of 2  1 in range; unavailable: Dee

    Optional notes that lack voices:
      Measure 3  beat 1  B  C2  1 of 2  1 in range

    FAIL: too few voices for 2 required notes in 1 measure.

    """
  expect Files {}.check("--min-voices 2") == CommandResult { exit_code: 1, stdout }
}

test "an optional note that nobody can sing doesn't fail the piece" with scenarios {
  score = "part S: Soprano, treble\nmeasure 1\nS: [C5 C7?]"
  ran = Files { score }.check()
  expect ran.exit_code == 0 and ran.stdout.ends_with("""
    Optional notes that lack voices:
      Measure 1  beat 1  S  C7  0 of 1  0 in range

    PASS: every required note has enough voices.

    """)
}

test "a divisi that's too thin names the notes that compete" with scenarios {
  score = "part B: bass, bass\nmeasure 7\nB: r:1.5 [C3 G3 E3?]"
  expect Files { score }.check("-m 2").stdout
    .contains("  Measure 7  beat 2+1/2  B  G3  1 of 2  3 in range, shared with B C3\n")
}

test "a unison that's too thin names the other part" with scenarios {
  score = score_text("S1: C4 | S2: C4")
  singers = """
    Ann,Soprano,C4,A5,yes
    Bea,Soprano,C4,A5,yes
    Cat,Soprano,C4,A5,yes
    Dee,Soprano,C4,A5,yes
    Eve,Soprano,C4,A5,yes
    Flo,Soprano,C4,A5,yes
    """
  stdout = """
    Each note needs 4 voices.
      Soprano: 6 of 6 available

    Required notes that lack voices:
      Measure 1  beat 1  S2  C4  2 of 4  6 in range, shared with S1 C4

    FAIL: too few voices for 1 required note in 1 measure.

    """
  expect Files { score, roster: header + singers }.check("-m 4")
    == CommandResult { exit_code: 1, stdout }
}

test "a row has its beat as a fraction, and its pitch in the clef of the moment" with scenarios {
  score = """
    part B: Bass, bass8vb
    measure 7
    B: G3:1/3 Fb3:1/3 Eb3:1/3 clef=bass D4~
    measure 12
    B: D4:1.5 clef=treble8va C#3:1/2
    """
  roster = (header + "Jon,Bass,E2,C4,true\nKit,Bass,G2,E4,n\n").replace(",", "\t")
  stdout = """
    Each note needs 1 voice.
      Bass: 1 of 2 available

    Required notes that lack voices:
      Measure 7   beat 1+2/3  B  Eb2 (written Eb3)  0 of 1  0 in range
                  beat 2      B  D4                 0 of 1  0 in range; unavailable: Kit
      Measure 12  beat 2+1/2  B  C#4 (written C#3)  0 of 1  0 in range; unavailable: Kit

    FAIL: too few voices for 3 required notes in 2 measures.

    """
  expect Files { score, roster }.check() == CommandResult { exit_code: 1, stdout }
}

test "an optional note is short while a required one could use its singers" with scenarios {
  stdout = """
    Each note needs 2 voices.
      Soprano: 3 of 3 available

    Required notes that lack voices:
      Measure 1  beat 1  S  E5  1 of 2  3 in range, shared with S G5

    Optional notes that lack voices:
      Measure 1  beat 3  S  C5  1 of 2  3 in range, shared with S E5

    FAIL: too few voices for 1 required note in 1 measure.

    """
  score = score_text("S: [G5 E5~]:2 [E5 C5?]:2")
  roster = roster_text("Ann,Soprano,C4,A5 Bea,Soprano,C4,A5 Cat,Soprano,C4,A5")
  expect Files { score, roster }.check("-m 2") == CommandResult { exit_code: 1, stdout }
}

test "an optional note gives way to a required one whose count is 0, and names it" with scenarios {
  stdout = """
    Each note needs 1 voice.
      Soprano: 1 of 1 available

    Suggested singers:
      Measure 1  beat 1  S  C5  Ann
                 beat 1  S  E5  nobody
                 beat 2  S  D5  nobody
                 beat 3  S  F5  Ann

    Required notes that lack voices:
      Measure 1  beat 1  S  E5  0 of 1  1 in range, shared with S C5

    Optional notes that lack voices:
      Measure 1  beat 2  S  D5  0 of 1  1 in range, shared with S E5

    FAIL: too few voices for 1 required note in 1 measure.

    """
  score = score_text("S: [C5 E5~] [E5 D5?] F5?")
  roster = roster_text("Ann,Soprano,C4,A5")
  expect Files { score, roster }.check("--assign") == CommandResult { exit_code: 1, stdout }
}

test "a singer who's of no use to the required notes is free for an optional one" with scenarios {
  stdout = """
    Each note needs 1 voice.
      Soprano: 2 of 2 available

    Suggested singers:
      Measure 1  beat 1  S  G5  Ann
                 beat 1  S  E5  nobody
                 beat 2  S  C5  Bea

    Required notes that lack voices:
      Measure 1  beat 1  S  E5  0 of 1  1 in range, shared with S G5

    FAIL: too few voices for 1 required note in 1 measure.

    """
  score = score_text("S: [G5 E5~] [E5 C5?]")
  roster = roster_text("Ann,Soprano,C4,A5 Bea,Soprano,C4,D5")
  expect Files { score, roster }.check("--assign") == CommandResult { exit_code: 1, stdout }
}

test "a short note's row counts helpers, and a note that's still short can need help"
    with scenarios {
  score = """
    part A: Alto, treble
    part T: Tenor, treble8vb
    measure 1
    A: E4 E4 E4
    T: C5 G5 C4
    measure 2
    A: E4
    T: A5
    """
  singers = """
    Eve,Alto,G3,D5,yes,
    Fay,Alto,F3,D5,yes,Tenor
    Gia,Alto,G3,C5,yes,
    Ida,Alto,F3,C5,no,Tenor
    Hal,Tenor,C3,G4,yes,
    Ian,Tenor,D3,F4,yes,
    """
  stdout = """
    Each note needs 2 voices.
      Alto: 3 of 4 available
      Tenor: 2 of 2 available; 1 can help

    Required notes that lack voices:
      Measure 1  beat 3  T  C3 (written C4)  1 of 2  1 in range
      Measure 2  beat 1  T  A4 (written A5)  1 of 2  1 in range; unavailable: Ida

    Required notes that need help:
      Measure 1  beat 2  T  G4 (written G5)  1 alone, 2 with help
      Measure 2  beat 1  T  A4 (written A5)  0 alone, 1 with help

    FAIL: too few voices for 2 required notes in 2 measures.

    """
  expect Files { score, roster: helps_header + singers }.check("-m 2")
    == CommandResult { exit_code: 1, stdout }
}

test "a helper stays with her own section's later note" with scenarios {
  score = """
    part A: Alto, treble
    part T: Tenor, treble8vb
    measure 1
    T: A5:2 A5:2
    A: r E4 r:2
    """
  singers = """
    Fay,Alto,F3,D5,yes,Tenor
    Hal,Tenor,C3,G4,yes,
    """
  stdout = """
    Each note needs 1 voice.
      Tenor: 1 of 1 available; 1 can help
      Alto: 1 of 1 available

    Required notes that lack voices:
      Measure 1  beat 1  T  A4 (written A5)  0 of 1  1 in range, shared with A E4

    Required notes that need help:
      Measure 1  beat 3  T  A4 (written A5)  0 alone, 1 with help

    FAIL: too few voices for 1 required note in 1 measure.

    """
  expect Files { score, roster: helps_header + singers }.check()
    == CommandResult { exit_code: 1, stdout }
}

test "help doesn't lower a short note's count to cover another" with scenarios {
  score = """
    part A: Alto, treble
    part T: Tenor, treble8vb
    measure 1
    T: C5
    A: E4
    """
  singers = """
    Fay,Alto,F3,D5,yes,Tenor
    Hal,Tenor,C3,G4,yes,
    """
  stdout = """
    Each note needs 2 voices.
      Tenor: 1 of 1 available; 1 can help
      Alto: 1 of 1 available

    Required notes that lack voices:
      Measure 1  beat 1  T  C4 (written C5)  1 of 2  2 in range, shared with A E4
                 beat 1  A  E4               1 of 2  1 in range

    FAIL: too few voices for 2 required notes in 1 measure.

    """
  expect Files { score, roster: helps_header + singers }.check("-m 2")
    == CommandResult { exit_code: 1, stdout }
}

test "an alto leaves her optional note for the tenors, and may help with theirs" with scenarios {
  score = """
    part A: Alto, treble
    part T: Tenor, treble8vb
    measure 1
    A: E4? F4? r
    T: A5 C5 [A5? C5]
    """
  singers = """
    Fay,Alto,F3,D5,yes,Tenor
    Hal,Tenor,C3,G4,yes,
    """
  stdout = """
    Each note needs 1 voice.
      Alto: 1 of 1 available
      Tenor: 1 of 1 available; 1 can help

    Suggested singers:
      Measure 1  beat 1  A  E4               nobody
                 beat 1  T  A4 (written A5)  Fay (Alto)
                 beat 2  A  F4               Fay
                 beat 2  T  C4 (written C5)  Hal
                 beat 3  T  A4 (written A5)  Fay (Alto)
                 beat 3  T  C4 (written C5)  Hal

    Optional notes that lack voices:
      Measure 1  beat 1  A  E4  0 of 1  1 in range, shared with T A4

    Required notes that need help:
      Measure 1  beat 1  T  A4 (written A5)  0 alone, 1 with help

    PASS: every required note has enough voices, 1 of them with help.

    """
  expect Files { score, roster: helps_header + singers }.check("--assign")
    == CommandResult { exit_code: 0, stdout }
}

test "a section that's in only one file is pointed out" with scenarios {
  score = "title \u{1b}[2J\npart A: Altos, treble\nmeasure 1\nA: G4"
  ran = Files { score }.check()
  expect ran.exit_code == 1 and not ran.stdout.contains("\u{1b}")
  expect ran.stdout.contains("Altos: the roster has nobody in this section\n")
  expect ran.stdout.contains(
    "Alto: 2 of 2 available, but the score has no notes for this section\n"
  )
}

test "a section can consist of helpers, and a misspelled one is pointed out" with scenarios {
  score = """
    part S: Soprano, treble
    measure 1
    S: C5 G5
    """
  singers = """
    Bea,Soprano 2,A3,G5,yes,soprano + Atlo + SOPRANO
    Ann,Soprano 1,C4,B5,yes,Soprano 1+Soprano+Soprano 2
    """
  stdout = """
    Each note needs 2 voices.
      Soprano: the roster has nobody in this section; 2 can help
      Soprano 2: 1 of 1 available, but the score has no notes for this section; 1 can help
      Soprano 1: 1 of 1 available, but the score has no notes for this section
      Atlo: named under helps, but has no notes or singers

    Required notes that need help:
      Measure 1  beat 1  S  C5  0 alone, 2 with help
                 beat 2  S  G5  0 alone, 2 with help

    PASS: every required note has enough voices, 2 of them with help.

    """
  expect Files { score, roster: helps_header + singers }.check("-m 2")
    == CommandResult { exit_code: 0, stdout }
}

test "an unavailable singer is no help, but her misspelling is pointed out once" with scenarios {
  stdout = """
    Each note needs 1 voice.
      Tenor: 1 of 1 available
      Alto: 0 of 2 available, but the score has no notes for this section
      Tenr: named under helps, but has no notes or singers

    PASS: every required note has enough voices.

    """
  singers = "Hal,Tenor,C3,G4,yes,Tenor\nFay,Alto,F3,D5,no,Tenor+Tenr\nGia,Alto,F3,D5,no,TENR"
  expect Files { score: score_text("T: C4"), roster: helps_header + singers }.check()
    == CommandResult { exit_code: 0, stdout }
}

test "the report on a drawn piece agrees with a plain checker" (seed: u64, minimum: SmallMinimum)
    with scenarios {
  with_helps = each(false, true)
  var rng = random.new(seed)
  for flag in ["", " --assign"] {
    input = draw_input(edit rng, with_helps)
    files = Files { score: input.score, roster: input.roster }
    input.expect_report(files.check("-m {minimum}{flag}"), minimum)
  }
}
