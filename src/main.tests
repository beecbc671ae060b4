// These tests run the real main on a simulated machine.
import random
import server/scenarios { CommandResult, run_command, start_command, write_file }
import ./checker { Drawn, cautions_title, draw_input, plain_text, table_rows }
import ./model
import ./samples { SmallMinimum, header }

const hymn: Str = embed "../examples/evening-hymn.score"
const choir_csv: Str = embed "../examples/choir.csv"

// The files on the machine: piece.score and choir.csv, which are the examples unless they're given,
// and any others, by name.
pub data Files { score: Text = hymn, roster: Text = choir_csv, others: List<(Text, Text)> = [] }

fn Files.on_machine(self, scene: fn()) {
  scenarios.run(main, autostart: false, () => {
    write_file("piece.score", @score)
    write_file("choir.csv", @roster)
    for (name, text) in @others { write_file(name, text) }
    scene()
  })
}

// Runs the command with just these arguments.
pub fn Files.run(self, arguments: Str) -> CommandResult {
  var ran = CommandResult {}
  @on_machine(() => { ran = run_command(arguments) })
  ran
}

// Runs the command on the score and the roster.
pub fn Files.check(self, options: Str = "") -> CommandResult {
  @run("piece.score choir.csv {options}")
}

fn with_tool(scene: fn()) {
  scenarios.run(main, autostart: false, () => {
    write_file("hymn", hymn)
    write_file("choir", choir_csv)
    scene()
  })
}

test "a piece that fails lists its short notes by measure" with scenarios {
  stdout = """
    Evening Hymn
    Each note needs 2 voices.
      Soprano: 4 of 5 available
      Alto: 2 of 2 available
      Tenor: 2 of 2 available
      Bass: 3 of 3 available

    Required notes that lack voices:
      Measure 2  beat 1  T  G4 (written G5)  1 of 2  1 in range
                 beat 3  S  A5               1 of 2  1 in range; unavailable: Dee

    Optional notes that lack voices:
      Measure 3  beat 1  B  C2  1 of 2  1 in range

    FAIL: too few voices for 2 required notes in 1 measure.

    """
  with_tool(() => {
    expect run_command("hymn choir --min-voices 2") == CommandResult { exit_code: 1, stdout }
  })
}

test "an optional note that nobody can sing doesn't fail the piece" with scenarios {
  with_tool(() => {
    write_file("high", "part S: Soprano, treble\nmeasure 1\nS: [C5 C7?]")
    ran = run_command("high choir")
    expect ran.exit_code == 0 and ran.stdout.ends_with("""
      Optional notes that lack voices:
        Measure 1  beat 1  S  C7  0 of 1  0 in range

      PASS: every required note has enough voices.

      """)
  })
}

test "a divisi that's too thin names the notes that compete" with scenarios {
  with_tool(() => {
    write_file("thin", "part B: bass, bass\nmeasure 7\nB: r:1.5 [C3 G3 E3?]")
    expect run_command("thin choir -m 2").stdout
      .contains("  Measure 7  beat 2+1/2  B  G3  1 of 2  3 in range, shared with B C3\n")
  })
}

test "a section that's in only one file is pointed out" with scenarios {
  with_tool(() => {
    write_file("typo", "title \u{1b}[2J\npart A: Altos, treble\nmeasure 1\nA: G4")
    ran = run_command("typo choir")
    expect ran.exit_code == 1 and not ran.stdout.contains("\u{1b}")
    expect ran.stdout.contains("Altos: the roster has nobody in this section\n")
    expect ran.stdout.contains(
      "Alto: 2 of 2 available, but the score has no notes for this section\n"
    )
  })
}

test "input that can't be used exits with 2, and prints no report" with scenarios {
  (arguments, message) = each(
    ("absent choir", "absent: no such file or folder"),
    ("choir hymn", `choir: line 1: expected title, part, measure, or music such as "S: C5 D5"`),
    ("hymn bad", `bad: line 2: "X" isn't a pitch such as C4, F#5 or Bb2`),
  )
  with_tool(() => {
    write_file("bad", "name,section,lowest,highest,available\nAnn,Alto,X,C5,yes")
    expect run_command(arguments)
      == CommandResult { exit_code: 2, stderr: "rangecheck: {message}\n" }
  })
}

test "the minimum is at least 1" with scenarios {
  with_tool(() => { expect run_command("hymn choir -m 0").exit_code == 2 })
}

test "a reader that goes away ends the tool with 141" with scenarios {
  with_tool(() => {
    process = start_command("hymn choir")
    process.close_output()
    expect process.wait_for_exit(1m) == 141
  })
}

test "a trade during a held note gets a caution, and shows in the suggestions" with scenarios {
  with_tool(() => {
    write_file("held", "part S: Soprano, treble\nmeasure 1\nS: [E5~ A5] [E5 C4]")
    write_file(
      "duo",
      "name,section,lowest,highest,available\nAnn,Soprano,D4,A5,y\nBea,Soprano,C4,F5,y",
    )
    ran = run_command("held duo --assign")
    expect ran.exit_code == 0 and ran.stdout.ends_with("""
      Suggested singers:
        Measure 1  beat 1  S  E5  nobody (1 left open)
                   beat 1  S  A5  Ann
                   beat 2  S  C4  Bea

      Covered, but singers may have to trade places during a held note:
        Measure 1  beat 1  S  E5  found 0 of 1 without a trade

      PASS: every required note has enough voices.

      """)
    expect run_command("held duo").stdout.contains("found 0 of 1 without a trade")
  })
}

test "a measure that needs no trade gets no caution, however often it's repeated" with scenarios {
  stdout = """
    Each note needs 3 voices.
      Soprano: 7 of 7 available

    PASS: every required note has enough voices.

    """
  singers = """
    Ann,Soprano,Eb4,F5,yes
    Bea,Soprano,E4,Ab5,yes
    Cat,Soprano,C#4,E5,yes
    Dee,Soprano,D4,E5,yes
    Eve,Soprano,C#4,G5,yes
    Flo,Soprano,D4,F5,yes
    Gia,Soprano,D4,Eb5,yes
    """
  with_tool(() => {
    write_file("roster", header + singers)
    for last in 1..=60 {
      var score = "part S1: Soprano, treble\npart S2: Soprano, treble\n"
      for number in 1..=last {
        tie = if number < last { "~" } else { "" }
        score += "measure {number}\nS1: A4:1/2 Eb4 F5 D4 A4:1/2{tie}\nS2: Eb4:2 E5 Eb4\n"
      }

      write_file("score", score)
      expect run_command("score roster -m 3") == CommandResult { exit_code: 0, stdout }
    }
  })
}

test "an optional note gets no caution" with scenarios {
  with_tool(() => {
    expect run_command("hymn choir").stdout
      .ends_with("available\n\nPASS: every required note has enough voices.\n")
  })
}

// Runs the command on one measure, for sopranos such as "Ann,C4,A5 Bea,C4,F5".
fn run_sopranos(music: Str, ranges: Str, options: Str) -> CommandResult {
  rows = ranges.words().map(range => "{range},Soprano,yes\n")
  write_file("score", "part S: Soprano, treble\nmeasure 1\nS: {music}\n")
  write_file("roster", "name,lowest,highest,section,available\n" + rows.join(""))
  run_command("score roster {options}")
}

test "an optional note is short while a required one could use its singers" with scenarios {
  stdout = """
    Each note needs 2 voices.
      Soprano: 3 of 3 available

    Required notes that lack voices:
      Measure 1  beat 1  S  E5  1 of 2  3 in range, shared with S G5

    Optional notes that lack voices:
      Measure 1  beat 3  S  C5  1 of 2  3 in range, shared with S E5

    FAIL: too few voices for 1 required note in 1 measure.

    """
  with_tool(() => {
    expect run_sopranos("[G5 E5~]:2 [E5 C5?]:2", "Ann,C4,A5 Bea,C4,A5 Cat,C4,A5", "-m 2")
      == CommandResult { exit_code: 1, stdout }
  })
}

test "an optional note gives way to a required one whose count is 0, and names it" with scenarios {
  stdout = """
    Each note needs 1 voice.
      Soprano: 1 of 1 available

    Suggested singers:
      Measure 1  beat 1  S  C5  Ann
                 beat 1  S  E5  nobody
                 beat 2  S  D5  nobody
                 beat 3  S  F5  Ann

    Required notes that lack voices:
      Measure 1  beat 1  S  E5  0 of 1  1 in range, shared with S C5

    Optional notes that lack voices:
      Measure 1  beat 2  S  D5  0 of 1  1 in range, shared with S E5

    FAIL: too few voices for 1 required note in 1 measure.

    """
  with_tool(() => {
    expect run_sopranos("[C5 E5~] [E5 D5?] F5?", "Ann,C4,A5", "--assign")
      == CommandResult { exit_code: 1, stdout }
  })
}

test "a singer who's of no use to the required notes is free for an optional one" with scenarios {
  stdout = """
    Each note needs 1 voice.
      Soprano: 2 of 2 available

    Suggested singers:
      Measure 1  beat 1  S  G5  Ann
                 beat 1  S  E5  nobody
                 beat 2  S  C5  Bea

    Required notes that lack voices:
      Measure 1  beat 1  S  E5  0 of 1  1 in range, shared with S G5

    FAIL: too few voices for 1 required note in 1 measure.

    """
  with_tool(() => {
    expect run_sopranos("[G5 E5~] [E5 C5?]", "Ann,C4,A5 Bea,C4,D5", "--assign")
      == CommandResult { exit_code: 1, stdout }
  })
}

fn run_with_helps(score: Str, singers: Str, options: Str) -> CommandResult {
  write_file("score", score)
  write_file("roster", "name,section,lowest,highest,available,helps\n{singers}\n")
  run_command("score roster {options}")
}

test "a short note's row counts helpers, and a note that's still short can need help"
    with scenarios {
  score = """
    part A: Alto, treble
    part T: Tenor, treble8vb
    measure 1
    A: E4 E4 E4
    T: C5 G5 C4
    measure 2
    A: E4
    T: A5
    """
  singers = """
    Eve,Alto,G3,D5,yes,
    Fay,Alto,F3,D5,yes,Tenor
    Gia,Alto,G3,C5,yes,
    Ida,Alto,F3,C5,no,Tenor
    Hal,Tenor,C3,G4,yes,
    Ian,Tenor,D3,F4,yes,
    """
  stdout = """
    Each note needs 2 voices.
      Alto: 3 of 4 available
      Tenor: 2 of 2 available; 1 can help

    Required notes that lack voices:
      Measure 1  beat 3  T  C3 (written C4)  1 of 2  1 in range
      Measure 2  beat 1  T  A4 (written A5)  1 of 2  1 in range; unavailable: Ida

    Required notes that need help:
      Measure 1  beat 2  T  G4 (written G5)  1 alone, 2 with help
      Measure 2  beat 1  T  A4 (written A5)  0 alone, 1 with help

    FAIL: too few voices for 2 required notes in 2 measures.

    """
  with_tool(() => {
    expect run_with_helps(score, singers, "-m 2") == CommandResult { exit_code: 1, stdout }
  })
}

test "a helper stays with her own section's later note" with scenarios {
  score = """
    part A: Alto, treble
    part T: Tenor, treble8vb
    measure 1
    T: A5:2 A5:2
    A: r E4 r:2
    """
  singers = """
    Fay,Alto,F3,D5,yes,Tenor
    Hal,Tenor,C3,G4,yes,
    """
  stdout = """
    Each note needs 1 voice.
      Tenor: 1 of 1 available; 1 can help
      Alto: 1 of 1 available

    Required notes that lack voices:
      Measure 1  beat 1  T  A4 (written A5)  0 of 1  1 in range, shared with A E4

    Required notes that need help:
      Measure 1  beat 3  T  A4 (written A5)  0 alone, 1 with help

    FAIL: too few voices for 1 required note in 1 measure.

    """
  with_tool(() => {
    expect run_with_helps(score, singers, "") == CommandResult { exit_code: 1, stdout }
  })
}

test "help doesn't lower a short note's count to cover another" with scenarios {
  score = """
    part A: Alto, treble
    part T: Tenor, treble8vb
    measure 1
    T: C5
    A: E4
    """
  singers = """
    Fay,Alto,F3,D5,yes,Tenor
    Hal,Tenor,C3,G4,yes,
    """
  stdout = """
    Each note needs 2 voices.
      Tenor: 1 of 1 available; 1 can help
      Alto: 1 of 1 available

    Required notes that lack voices:
      Measure 1  beat 1  T  C4 (written C5)  1 of 2  2 in range, shared with A E4
                 beat 1  A  E4               1 of 2  1 in range

    FAIL: too few voices for 2 required notes in 1 measure.

    """
  with_tool(() => {
    expect run_with_helps(score, singers, "-m 2") == CommandResult { exit_code: 1, stdout }
  })
}

test "a section can consist of helpers, and a misspelled one is pointed out" with scenarios {
  score = """
    part S: Soprano, treble
    measure 1
    S: C5 G5
    """
  singers = """
    Bea,Soprano 2,A3,G5,yes,soprano + Atlo + SOPRANO
    Ann,Soprano 1,C4,B5,yes,Soprano 1+Soprano+Soprano 2
    """
  stdout = """
    Each note needs 2 voices.
      Soprano: the roster has nobody in this section; 2 can help
      Soprano 2: 1 of 1 available, but the score has no notes for this section; 1 can help
      Soprano 1: 1 of 1 available, but the score has no notes for this section
      Atlo: named under helps, but has no notes or singers

    Required notes that need help:
      Measure 1  beat 1  S  C5  0 alone, 2 with help
                 beat 2  S  G5  0 alone, 2 with help

    PASS: every required note has enough voices, 2 of them with help.

    """
  with_tool(() => {
    expect run_with_helps(score, singers, "-m 2") == CommandResult { exit_code: 0, stdout }
  })
}

test "someone fills in for a helper, and both are shown with their sections" with scenarios {
  score = """
    part S: Soprano, treble
    part A: Alto, treble
    part T: Tenor, treble8vb
    measure 1
    S: C5
    A: E4
    T: [G4 C4]
    """
  singers = """
    Ann,Soprano,C4,A5,yes,
    Bea,Soprano,C4,G5,yes,Alto
    Fay,Alto,F3,D5,yes,Tenor
    Hal,Tenor,C3,G4,yes,
    """
  stdout = """
    Each note needs 1 voice.
      Soprano: 2 of 2 available
      Alto: 1 of 1 available; 1 can help
      Tenor: 1 of 1 available; 1 can help

    Suggested singers:
      Measure 1  beat 1  S  C5               Ann
                 beat 1  A  E4               Bea (Soprano)
                 beat 1  T  G3 (written G4)  Fay (Alto)
                 beat 1  T  C3 (written C4)  Hal

    Required notes that need help:
      Measure 1  beat 1  T  C3 (written C4)  0 alone, 1 with help

    PASS: every required note has enough voices, 1 of them with help.

    """
  with_tool(() => {
    expect run_with_helps(score, singers, "--assign") == CommandResult { exit_code: 0, stdout }
  })
}

test "an alto leaves her optional note for the tenors, and may help with theirs" with scenarios {
  score = """
    part A: Alto, treble
    part T: Tenor, treble8vb
    measure 1
    A: E4? F4? r
    T: A5 C5 [A5? C5]
    """
  singers = """
    Fay,Alto,F3,D5,yes,Tenor
    Hal,Tenor,C3,G4,yes,
    """
  stdout = """
    Each note needs 1 voice.
      Alto: 1 of 1 available
      Tenor: 1 of 1 available; 1 can help

    Suggested singers:
      Measure 1  beat 1  A  E4               nobody
                 beat 1  T  A4 (written A5)  Fay (Alto)
                 beat 2  A  F4               Fay
                 beat 2  T  C4 (written C5)  Hal
                 beat 3  T  A4 (written A5)  Fay (Alto)
                 beat 3  T  C4 (written C5)  Hal

    Optional notes that lack voices:
      Measure 1  beat 1  A  E4  0 of 1  1 in range, shared with T A4

    Required notes that need help:
      Measure 1  beat 1  T  A4 (written A5)  0 alone, 1 with help

    PASS: every required note has enough voices, 1 of them with help.

    """
  with_tool(() => {
    expect run_with_helps(score, singers, "--assign") == CommandResult { exit_code: 0, stdout }
  })
}

test "no helper is named in a passage that needs none" with scenarios {
  score = """
    part A: Alto, treble
    part T: Tenor, treble8vb
    measure 1
    A: E4 r
    T: C5 D5
    """
  singers = """
    Fay,Alto,F3,G4,yes,Tenor
    Hal,Tenor,C3,A4,yes,Alto
    """
  stdout = """
    Each note needs 1 voice.
      Alto: 1 of 1 available; 1 can help
      Tenor: 1 of 1 available; 1 can help

    Suggested singers:
      Measure 1  beat 1  A  E4               Fay
                 beat 1  T  C4 (written C5)  Hal
                 beat 2  T  D4 (written D5)  Hal

    PASS: every required note has enough voices.

    """
  with_tool(() => {
    expect run_with_helps(score, singers, "--assign") == CommandResult { exit_code: 0, stdout }
  })
}

const three_sopranos =
  "part S1: Soprano, treble\npart S2: Soprano, treble\npart S3: Soprano, treble\nmeasure 1\n"

test "no helper is borrowed where the sopranos can take one part each" with scenarios {
  score = three_sopranos + "S1: D4:4\nS2: B4 B4 B4:2\nS3: D5:3 E4?"
  singers = """
    Ann,Soprano,D4,C5,yes,
    Bea,Soprano,B4,D5,yes,
    Cat,Soprano,D4,D5,yes,
    Fay,Alto,F3,D5,yes,Soprano
    """
  stdout = """
    Each note needs 1 voice.
      Soprano: 3 of 3 available; 1 can help
      Alto: 1 of 1 available, but the score has no notes for this section

    Suggested singers:
      Measure 1  beat 1  S1  D4  Ann
                 beat 1  S2  B4  Bea
                 beat 1  S3  D5  Cat
                 beat 2  S2  B4  Bea
                 beat 3  S2  B4  Bea
                 beat 4  S3  E4  Cat

    PASS: every required note has enough voices.

    """
  with_tool(() => {
    expect run_with_helps(score, singers, "--assign") == CommandResult { exit_code: 0, stdout }
  })
}

test "no helper is borrowed where two sopranos can change lines" with scenarios {
  score = three_sopranos + "S1: [F#4 E4?]:4\nS2: Ab4 F4:2 E4\nS3: F#4?:2 F#4:2"
  singers = """
    Ann,Soprano,Eb4,F#4,yes,
    Bea,Soprano,E4,Ab4,yes,
    Cat,Soprano,D4,F#4,yes,
    Dee,Soprano,F4,Bb4,yes,
    Fay,Alto,F3,D5,yes,Soprano
    """
  with_tool(() => {
    rows = table_rows(run_with_helps(score, singers, "--assign").stdout, "Suggested singers")
    expect rows.map(row => row[4]) == ["Dee", "Cat", "Bea", "Ann", "Bea", "Ann", "Bea"]
  })
}

test "an optional note isn't left open while a singer of its section is free" with scenarios {
  score = three_sopranos + "S1: C#4? Eb4? r:3\nS2: D4:3 Eb4 C#4\nS3: r:2 C4:3"
  singers = """
    Ann,Soprano,C4,Eb4,yes,
    Bea,Soprano,C4,D4,yes,
    Cat,Soprano,C4,Eb4,yes,
    Dee,Soprano,C4,Eb4,yes,
    Eve,Soprano,C4,Eb4,yes,
    Fay,Soprano,C4,D4,yes,
    """
  with_tool(() => {
    rows = table_rows(run_with_helps(score, singers, "-m 3 --assign").stdout, "Suggested singers")
    expect rows[0][2..] == ["S1", "C#4", "Bea, Eve, Fay"]
  })
}

test "a singer who's no longer needed as a helper takes her own section's note" with scenarios {
  score = """
    part S1: Soprano, treble
    part S2: Soprano, treble
    part A1: Alto, treble
    part A2: Alto, treble
    measure 1
    S1: Eb4:4
    S2: Eb4:2 C#4:2
    A1: D4:3 Eb4
    A2: C4:3 Eb4
    """
  singers = """
    Ann,Soprano,C#4,Eb4,yes,
    Bea,Soprano,C4,Eb4,yes,
    Cat,Soprano,C4,Eb4,yes,Alto
    Dee,Soprano,C4,Eb4,yes,
    Eve,Soprano,C4,Eb4,yes,
    Fay,Alto,C4,Eb4,yes,
    Gia,Alto,C4,Eb4,yes,
    Hal,Alto,C4,Eb4,yes,
    Ian,Alto,C4,D4,yes,Soprano
    Joe,Alto,C4,D4,yes,Soprano
    Kim,Alto,C4,Eb4,yes,
    Lea,Alto,C4,Eb4,yes,Soprano
    """
  with_tool(() => {
    stdout = run_with_helps(score, singers, "-m 3 --assign").stdout
    expect table_rows(stdout, "Suggested singers")[3][2..] == ["A2", "C4", "Fay, Joe, Lea"]
    for report in [stdout, run_with_helps(score, singers, "-m 3").stdout] {
      expect table_rows(report, cautions_title).map(row => row[2..4].join(" ")) == ["S1 Eb4"]
    }
  })
}

test "a short note gets its free singer, even while a covered note is open" with scenarios {
  score = """
    part S1: Soprano, treble
    part S3: Soprano, treble
    part A2: Alto, treble
    part T2: Tenor, treble
    measure 1
    S1: r D4:2
    S3: r E4 C4
    A2: F4:3
    T2: D4? r:2
    """
  singers = """
    Ann,Soprano,C4,Eb4,yes,
    Bea,Soprano,C#4,F4,yes,Alto+Tenor
    Dee,Soprano,D4,F4,yes,Alto
    Eve,Soprano,C4,F4,yes,
    Fay,Alto,D4,F4,yes,
    """
  with_tool(() => {
    rows = table_rows(run_with_helps(score, singers, "-m 2 --assign").stdout, "Suggested singers")
    expect rows[0][2..] == ["A2", "F4", "Fay"]
    expect rows[1][2..] == ["T2", "D4", "Bea (Soprano)"]
  })
}

test "an unavailable singer is no help, but her misspelling is pointed out once" with scenarios {
  stdout = """
    Each note needs 1 voice.
      Tenor: 1 of 1 available
      Alto: 0 of 2 available, but the score has no notes for this section
      Tenr: named under helps, but has no notes or singers

    PASS: every required note has enough voices.

    """
  singers = "Hal,Tenor,C3,G4,yes,Tenor\nFay,Alto,F3,D5,no,Tenor+Tenr\nGia,Alto,F3,D5,no,TENR"
  with_tool(() => {
    expect run_with_helps("part T: Tenor, treble\nmeasure 1\nT: C4", singers, "")
      == CommandResult { exit_code: 0, stdout }
  })
}

test "the first fault is reported: the score's, my roster's, then the guests' in order"
    with scenarios {
  maybe = `youth.csv: line 3: "available" has to be yes or no, not "maybe"`
  (arguments, message) = each(
    ("piece.score choir.csv --guests youth.csv --guests missing.csv", maybe),
    ("piece.score choir.csv --guests missing.csv", "missing.csv: no such file or folder"),
    ("piece.score choir.csv --guests lost --guests youth.csv", "lost: no such file or folder"),
    ("--guests youth.csv piece.score lost", "lost: no such file or folder"),
    ("--guests youth.csv lost nobody.csv", "lost: no such file or folder"),
    ("piece.score choir.csv --guests nobody.csv", "nobody.csv: the roster has no singers"),
    ("piece.score nobody.csv --guests choir.csv", "nobody.csv: the roster has no singers"),
    ("piece.score jon.csv --guests youth.csv", maybe),
  )
  with_tool(() => {
    write_file("piece.score", "part T: Tenor, treble8vb\nmeasure 1\nT: C5\n")
    write_file("choir.csv", header + "Hal,Tenor,C3,G4,yes\n")
    write_file("youth.csv", header + "Jon,Tenor,D3,A4,yes\nKit,Tenor,E3,B4,maybe\n")
    write_file("jon.csv", header + "Jon,Tenor,D3,A4,yes\n")
    write_file("nobody.csv", header)
    expect run_command(arguments)
      == CommandResult { exit_code: 2, stderr: "rangecheck: {message}\n" }
  })
}

// Writes a drawn piece and choir to the files `score` and `roster`.
fn write_drawn(edit rng: random.Rng, with_helps: Bool) -> Drawn {
  input = draw_input(edit rng, with_helps)
  write_file("score", input.score)
  write_file("roster", input.roster)
  input
}

test "the report on a drawn piece agrees with a plain checker" (seed: u64, minimum: SmallMinimum)
    with scenarios {
  with_helps = each(false, true)
  with_tool(() => {
    var rng = random.new(seed)
    for flag in ["", " --assign"] {
      input = write_drawn(edit rng, with_helps)
      input.expect_report(run_command("score roster -m {minimum}{flag}"), minimum)
    }
  })
}

test "the suggestions for a drawn piece can be sung, and a gap in a covered note gets a caution" (
  seed: u64,
  minimum: SmallMinimum,
) with scenarios {
  with_helps = each(false, true)
  with_tool(() => {
    var rng = random.new(seed)

    // Only about one piece in a hundred has such a gap.
    for _ in 0..5 {
      input = write_drawn(edit rng, with_helps)
      voices = model.count_voices(input.notes, input.singers, minimum)
      stdout = run_command("score roster -m {minimum} --assign").stdout
      names = input.suggested_names(stdout, voices)
      input.expect_singable(names, voices, minimum)
      input.expect_only_spare_singers(names, minimum)
      input.expect_no_needless_helper(names, minimum)
      input.expect_no_needless_gap(names, voices, minimum)
      input.expect_cautions(stdout, names, voices, minimum)
      input.expect_cautions(run_command("score roster -m {minimum}").stdout, names, voices, minimum)
    }
  })
}
