// These tests run the real main on a simulated machine.
import random
import server/scenarios { CommandResult, run_command, start_command, write_file }
import ./checker { Drawn, cautions_title, draw_input, plain_text, table_rows }
import ./samples { SmallMinimum, header }

const hymn: Str = embed "../examples/evening-hymn.score"
const choir_csv: Str = embed "../examples/choir.csv"

// The files on the machine: piece.score and choir.csv, which are the examples unless they're given,
// and any others, by name.
pub data Files { score: Text = hymn, roster: Text = choir_csv, others: List<(Text, Text)> = [] }

fn Files.on_machine(self, scene: fn()) {
  scenarios.run(main, autostart: false, () => {
    write_file("piece.score", @score)
    write_file("choir.csv", @roster)
    for (name, text) in @others { write_file(name, text) }
    scene()
  })
}

// Runs the command with just these arguments.
pub fn Files.run(self, arguments: Str) -> CommandResult {
  var ran = CommandResult {}
  @on_machine(() => { ran = run_command(arguments) })
  ran
}

// Runs the command on the score and the roster.
pub fn Files.check(self, options: Str = "") -> CommandResult {
  @run("piece.score choir.csv {options}")
}

fn with_tool(scene: fn()) {
  scenarios.run(main, autostart: false, () => {
    write_file("hymn", hymn)
    write_file("choir", choir_csv)
    scene()
  })
}

test "a piece that fails lists its short notes by measure" with scenarios {
  stdout = """
    Evening Hymn
    Each note needs 2 voices.
      Soprano: 4 of 5 available
      Alto: 2 of 2 available
      Tenor: 2 of 2 available
      Bass: 3 of 3 available

    Required notes that lack voices:
      Measure 2  beat 1  T  G4 (written G5)  1 of 2  1 in range
                 beat 3  S  A5               1 of 2  1 in range; unavailable: Dee

    Optional notes that lack voices:
      Measure 3  beat 1  B  C2  1 of 2  1 in range

    FAIL: too few voices for 2 required notes in 1 measure.

    """
  with_tool(() => {
    expect run_command("hymn choir --min-voices 2") == CommandResult { exit_code: 1, stdout }
  })
}

test "an optional note that nobody can sing doesn't fail the piece" with scenarios {
  with_tool(() => {
    write_file("high", "part S: Soprano, treble\nmeasure 1\nS: [C5 C7?]")
    ran = run_command("high choir")
    expect ran.exit_code == 0 and ran.stdout.ends_with("""
      Optional notes that lack voices:
        Measure 1  beat 1  S  C7  0 of 1  0 in range

      PASS: every required note has enough voices.

      """)
  })
}

test "a divisi that's too thin names the notes that compete" with scenarios {
  with_tool(() => {
    write_file("thin", "part B: bass, bass\nmeasure 7\nB: r:1.5 [C3 G3 E3?]")
    expect run_command("thin choir -m 2").stdout
      .contains("  Measure 7  beat 2+1/2  B  G3  1 of 2  3 in range, shared with B C3\n")
  })
}

test "a section that's in only one file is pointed out" with scenarios {
  with_tool(() => {
    write_file("typo", "title \u{1b}[2J\npart A: Altos, treble\nmeasure 1\nA: G4")
    ran = run_command("typo choir")
    expect ran.exit_code == 1 and not ran.stdout.contains("\u{1b}")
    expect ran.stdout.contains("Altos: the roster has nobody in this section\n")
    expect ran.stdout.contains(
      "Alto: 2 of 2 available, but the score has no notes for this section\n"
    )
  })
}

test "input that can't be used exits with 2, and prints no report" with scenarios {
  (arguments, message) = each(
    ("absent choir", "absent: no such file or folder"),
    ("choir hymn", `choir: line 1: expected title, part, measure, or music such as "S: C5 D5"`),
    ("hymn bad", `bad: line 2: "X" isn't a pitch such as C4, F#5 or Bb2`),
  )
  with_tool(() => {
    write_file("bad", "name,section,lowest,highest,available\nAnn,Alto,X,C5,yes")
    expect run_command(arguments)
      == CommandResult { exit_code: 2, stderr: "rangecheck: {message}\n" }
  })
}

test "the minimum is at least 1" with scenarios {
  with_tool(() => { expect run_command("hymn choir -m 0").exit_code == 2 })
}

test "a reader that goes away ends the tool with 141" with scenarios {
  with_tool(() => {
    process = start_command("hymn choir")
    process.close_output()
    expect process.wait_for_exit(1m) == 141
  })
}

// Runs the command on one measure, for sopranos such as "Ann,C4,A5 Bea,C4,F5".
fn run_sopranos(music: Str, ranges: Str, options: Str) -> CommandResult {
  rows = ranges.words().map(range => "{range},Soprano,yes\n")
  write_file("score", "part S: Soprano, treble\nmeasure 1\nS: {music}\n")
  write_file("roster", "name,lowest,highest,section,available\n" + rows.join(""))
  run_command("score roster {options}")
}

test "an optional note is short while a required one could use its singers" with scenarios {
  stdout = """
    Each note needs 2 voices.
      Soprano: 3 of 3 available

    Required notes that lack voices:
      Measure 1  beat 1  S  E5  1 of 2  3 in range, shared with S G5

    Optional notes that lack voices:
      Measure 1  beat 3  S  C5  1 of 2  3 in range, shared with S E5

    FAIL: too few voices for 1 required note in 1 measure.

    """
  with_tool(() => {
    expect run_sopranos("[G5 E5~]:2 [E5 C5?]:2", "Ann,C4,A5 Bea,C4,A5 Cat,C4,A5", "-m 2")
      == CommandResult { exit_code: 1, stdout }
  })
}

test "an optional note gives way to a required one whose count is 0, and names it" with scenarios {
  stdout = """
    Each note needs 1 voice.
      Soprano: 1 of 1 available

    Suggested singers:
      Measure 1  beat 1  S  C5  Ann
                 beat 1  S  E5  nobody
                 beat 2  S  D5  nobody
                 beat 3  S  F5  Ann

    Required notes that lack voices:
      Measure 1  beat 1  S  E5  0 of 1  1 in range, shared with S C5

    Optional notes that lack voices:
      Measure 1  beat 2  S  D5  0 of 1  1 in range, shared with S E5

    FAIL: too few voices for 1 required note in 1 measure.

    """
  with_tool(() => {
    expect run_sopranos("[C5 E5~] [E5 D5?] F5?", "Ann,C4,A5", "--assign")
      == CommandResult { exit_code: 1, stdout }
  })
}

test "a singer who's of no use to the required notes is free for an optional one" with scenarios {
  stdout = """
    Each note needs 1 voice.
      Soprano: 2 of 2 available

    Suggested singers:
      Measure 1  beat 1  S  G5  Ann
                 beat 1  S  E5  nobody
                 beat 2  S  C5  Bea

    Required notes that lack voices:
      Measure 1  beat 1  S  E5  0 of 1  1 in range, shared with S G5

    FAIL: too few voices for 1 required note in 1 measure.

    """
  with_tool(() => {
    expect run_sopranos("[G5 E5~] [E5 C5?]", "Ann,C4,A5 Bea,C4,D5", "--assign")
      == CommandResult { exit_code: 1, stdout }
  })
}

fn run_with_helps(score: Str, singers: Str, options: Str) -> CommandResult {
  write_file("score", score)
  write_file("roster", "name,section,lowest,highest,available,helps\n{singers}\n")
  run_command("score roster {options}")
}

test "a short note's row counts helpers, and a note that's still short can need help"
    with scenarios {
  score = """
    part A: Alto, treble
    part T: Tenor, treble8vb
    measure 1
    A: E4 E4 E4
    T: C5 G5 C4
    measure 2
    A: E4
    T: A5
    """
  singers = """
    Eve,Alto,G3,D5,yes,
    Fay,Alto,F3,D5,yes,Tenor
    Gia,Alto,G3,C5,yes,
    Ida,Alto,F3,C5,no,Tenor
    Hal,Tenor,C3,G4,yes,
    Ian,Tenor,D3,F4,yes,
    """
  stdout = """
    Each note needs 2 voices.
      Alto: 3 of 4 available
      Tenor: 2 of 2 available; 1 can help

    Required notes that lack voices:
      Measure 1  beat 3  T  C3 (written C4)  1 of 2  1 in range
      Measure 2  beat 1  T  A4 (written A5)  1 of 2  1 in range; unavailable: Ida

    Required notes that need help:
      Measure 1  beat 2  T  G4 (written G5)  1 alone, 2 with help
      Measure 2  beat 1  T  A4 (written A5)  0 alone, 1 with help

    FAIL: too few voices for 2 required notes in 2 measures.

    """
  with_tool(() => {
    expect run_with_helps(score, singers, "-m 2") == CommandResult { exit_code: 1, stdout }
  })
}

test "a helper stays with her own section's later note" with scenarios {
  score = """
    part A: Alto, treble
    part T: Tenor, treble8vb
    measure 1
    T: A5:2 A5:2
    A: r E4 r:2
    """
  singers = """
    Fay,Alto,F3,D5,yes,Tenor
    Hal,Tenor,C3,G4,yes,
    """
  stdout = """
    Each note needs 1 voice.
      Tenor: 1 of 1 available; 1 can help
      Alto: 1 of 1 available

    Required notes that lack voices:
      Measure 1  beat 1  T  A4 (written A5)  0 of 1  1 in range, shared with A E4

    Required notes that need help:
      Measure 1  beat 3  T  A4 (written A5)  0 alone, 1 with help

    FAIL: too few voices for 1 required note in 1 measure.

    """
  with_tool(() => {
    expect run_with_helps(score, singers, "") == CommandResult { exit_code: 1, stdout }
  })
}

test "help doesn't lower a short note's count to cover another" with scenarios {
  score = """
    part A: Alto, treble
    part T: Tenor, treble8vb
    measure 1
    T: C5
    A: E4
    """
  singers = """
    Fay,Alto,F3,D5,yes,Tenor
    Hal,Tenor,C3,G4,yes,
    """
  stdout = """
    Each note needs 2 voices.
      Tenor: 1 of 1 available; 1 can help
      Alto: 1 of 1 available

    Required notes that lack voices:
      Measure 1  beat 1  T  C4 (written C5)  1 of 2  2 in range, shared with A E4
                 beat 1  A  E4               1 of 2  1 in range

    FAIL: too few voices for 2 required notes in 1 measure.

    """
  with_tool(() => {
    expect run_with_helps(score, singers, "-m 2") == CommandResult { exit_code: 1, stdout }
  })
}

test "a section can consist of helpers, and a misspelled one is pointed out" with scenarios {
  score = """
    part S: Soprano, treble
    measure 1
    S: C5 G5
    """
  singers = """
    Bea,Soprano 2,A3,G5,yes,soprano + Atlo + SOPRANO
    Ann,Soprano 1,C4,B5,yes,Soprano 1+Soprano+Soprano 2
    """
  stdout = """
    Each note needs 2 voices.
      Soprano: the roster has nobody in this section; 2 can help
      Soprano 2: 1 of 1 available, but the score has no notes for this section; 1 can help
      Soprano 1: 1 of 1 available, but the score has no notes for this section
      Atlo: named under helps, but has no notes or singers

    Required notes that need help:
      Measure 1  beat 1  S  C5  0 alone, 2 with help
                 beat 2  S  G5  0 alone, 2 with help

    PASS: every required note has enough voices, 2 of them with help.

    """
  with_tool(() => {
    expect run_with_helps(score, singers, "-m 2") == CommandResult { exit_code: 0, stdout }
  })
}

test "an alto leaves her optional note for the tenors, and may help with theirs" with scenarios {
  score = """
    part A: Alto, treble
    part T: Tenor, treble8vb
    measure 1
    A: E4? F4? r
    T: A5 C5 [A5? C5]
    """
  singers = """
    Fay,Alto,F3,D5,yes,Tenor
    Hal,Tenor,C3,G4,yes,
    """
  stdout = """
    Each note needs 1 voice.
      Alto: 1 of 1 available
      Tenor: 1 of 1 available; 1 can help

    Suggested singers:
      Measure 1  beat 1  A  E4               nobody
                 beat 1  T  A4 (written A5)  Fay (Alto)
                 beat 2  A  F4               Fay
                 beat 2  T  C4 (written C5)  Hal
                 beat 3  T  A4 (written A5)  Fay (Alto)
                 beat 3  T  C4 (written C5)  Hal

    Optional notes that lack voices:
      Measure 1  beat 1  A  E4  0 of 1  1 in range, shared with T A4

    Required notes that need help:
      Measure 1  beat 1  T  A4 (written A5)  0 alone, 1 with help

    PASS: every required note has enough voices, 1 of them with help.

    """
  with_tool(() => {
    expect run_with_helps(score, singers, "--assign") == CommandResult { exit_code: 0, stdout }
  })
}

test "an unavailable singer is no help, but her misspelling is pointed out once" with scenarios {
  stdout = """
    Each note needs 1 voice.
      Tenor: 1 of 1 available
      Alto: 0 of 2 available, but the score has no notes for this section
      Tenr: named under helps, but has no notes or singers

    PASS: every required note has enough voices.

    """
  singers = "Hal,Tenor,C3,G4,yes,Tenor\nFay,Alto,F3,D5,no,Tenor+Tenr\nGia,Alto,F3,D5,no,TENR"
  with_tool(() => {
    expect run_with_helps("part T: Tenor, treble\nmeasure 1\nT: C4", singers, "")
      == CommandResult { exit_code: 0, stdout }
  })
}

test "the first fault is reported: the score's, my roster's, then the guests' in order"
    with scenarios {
  maybe = `youth.csv: line 3: "available" has to be yes or no, not "maybe"`
  (arguments, message) = each(
    ("piece.score choir.csv --guests youth.csv --guests missing.csv", maybe),
    ("piece.score choir.csv --guests missing.csv", "missing.csv: no such file or folder"),
    ("piece.score choir.csv --guests lost --guests youth.csv", "lost: no such file or folder"),
    ("--guests youth.csv piece.score lost", "lost: no such file or folder"),
    ("--guests youth.csv lost nobody.csv", "lost: no such file or folder"),
    ("piece.score choir.csv --guests nobody.csv", "nobody.csv: the roster has no singers"),
    ("piece.score nobody.csv --guests choir.csv", "nobody.csv: the roster has no singers"),
    ("piece.score jon.csv --guests youth.csv", maybe),
  )
  with_tool(() => {
    write_file("piece.score", "part T: Tenor, treble8vb\nmeasure 1\nT: C5\n")
    write_file("choir.csv", header + "Hal,Tenor,C3,G4,yes\n")
    write_file("youth.csv", header + "Jon,Tenor,D3,A4,yes\nKit,Tenor,E3,B4,maybe\n")
    write_file("jon.csv", header + "Jon,Tenor,D3,A4,yes\n")
    write_file("nobody.csv", header)
    expect run_command(arguments)
      == CommandResult { exit_code: 2, stderr: "rangecheck: {message}\n" }
  })
}

// Writes a drawn piece and choir to the files `score` and `roster`.
fn write_drawn(edit rng: random.Rng, with_helps: Bool) -> Drawn {
  input = draw_input(edit rng, with_helps)
  write_file("score", input.score)
  write_file("roster", input.roster)
  input
}

test "the report on a drawn piece agrees with a plain checker" (seed: u64, minimum: SmallMinimum)
    with scenarios {
  with_helps = each(false, true)
  with_tool(() => {
    var rng = random.new(seed)
    for flag in ["", " --assign"] {
      input = write_drawn(edit rng, with_helps)
      input.expect_report(run_command("score roster -m {minimum}{flag}"), minimum)
    }
  })
}
