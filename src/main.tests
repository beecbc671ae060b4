// Runs the real main on a simulated machine, for the tests of any module. The tests here are of the
// command line, and of input and output that fail.
import server/scenarios { CommandResult, run_command, start_command, write_file }
import ./samples { header, roster_text }

const hymn: Str = embed "../examples/evening-hymn.score"
const choir_csv: Str = embed "../examples/choir.csv"

// The files on the machine: piece.score and choir.csv, which are the examples unless they're given,
// and any others, by name.
pub data Files { score: Text = hymn, roster: Text = choir_csv, others: List<(Text, Text)> = [] }

fn Files.on_machine(self, scene: fn()) {
  scenarios.run(main, autostart: false, () => {
    write_file("piece.score", @score)
    write_file("choir.csv", @roster)
    for (name, text) in @others { write_file(name, text) }
    scene()
  })
}

// Runs the command with just these arguments.
pub fn Files.run(self, arguments: Str) -> CommandResult {
  var ran = CommandResult {}
  @on_machine(() => { ran = run_command(arguments) })
  ran
}

// Runs the command on the score and the roster.
pub fn Files.check(self, options: Str = "") -> CommandResult {
  @run("piece.score choir.csv {options}")
}

test "input that can't be used exits with 2, and prints no report" with scenarios {
  (arguments, message) = each(
    ("absent choir.csv", "absent: no such file or folder"),
    (
      "choir.csv piece.score",
      `choir.csv: line 1: expected title, part, measure, or music such as "S: C5 D5"`,
    ),
    ("piece.score bad", `bad: line 2: "X" isn't a pitch such as C4, F#5 or Bb2`),
  )
  files = Files { others: [("bad", header + "Ann,Alto,X,C5,yes")] }
  expect files.run(arguments) == CommandResult { exit_code: 2, stderr: "rangecheck: {message}\n" }
}

test "a measure whose parts don't add up is refused, with both lengths" with scenarios {
  score = """
    part S1: Soprano, treble
    part S2: Soprano, treble
    measure 1
    S1: C5:4
    S2: A4:2 G4:1.5
    """
  fault = "line 5: the beats of S2 in measure 1 add up to 3+1/2, but the part above has 4"
  roster = roster_text("Ann,Soprano,C4,A5 Bea,Soprano,C4,F5")
  expect Files { score, roster }.check()
    == CommandResult { exit_code: 2, stderr: "rangecheck: piece.score: {fault}\n" }
}

test "the first fault is reported: the score's, my roster's, then the guests' in order"
    with scenarios {
  maybe = `youth.csv: line 3: "available" has to be yes or no, not "maybe"`
  (arguments, message) = each(
    ("piece.score choir.csv --guests youth.csv --guests missing.csv", maybe),
    ("piece.score choir.csv --guests missing.csv", "missing.csv: no such file or folder"),
    ("piece.score choir.csv --guests lost --guests youth.csv", "lost: no such file or folder"),
    ("--guests youth.csv piece.score lost", "lost: no such file or folder"),
    ("--guests youth.csv lost nobody.csv", "lost: no such file or folder"),
    ("piece.score choir.csv --guests nobody.csv", "nobody.csv: the roster has no singers"),
    ("piece.score nobody.csv --guests choir.csv", "nobody.csv: the roster has no singers"),
    ("piece.score jon.csv --guests youth.csv", maybe),
  )
  files = Files {
    score: "part T: Tenor, treble8vb\nmeasure 1\nT: C5\n",
    roster: header + "Hal,Tenor,C3,G4,yes\n",
    others: [
      ("youth.csv", header + "Jon,Tenor,D3,A4,yes\nKit,Tenor,E3,B4,maybe\n"),
      ("jon.csv", header + "Jon,Tenor,D3,A4,yes\n"),
      ("nobody.csv", header),
    ],
  }

  expect files.run(arguments) == CommandResult { exit_code: 2, stderr: "rangecheck: {message}\n" }
}

test "the minimum is at least 1" with scenarios { expect Files {}.check("-m 0").exit_code == 2 }

test "a reader that goes away ends the tool with 141" with scenarios {
  Files {}.on_machine(() => {
    process = start_command("piece.score choir.csv")
    process.close_output()
    expect process.wait_for_exit(1m) == 141
  })
}
