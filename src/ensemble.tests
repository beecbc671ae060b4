import random
import server/scenarios { CommandResult }
import ./checker { draw_input, plain_text }
import ./drawn { DrawnSinger, draw_roster, draw_score }
import ./main { Files }
import ./roster { parse }
import ./samples { SmallMinimum, header, helps_header, score_text }

// Joins the files 1.csv, 2.csv and so on, each given as text such as "Ann,Alto,yes/Bea,Bass,no".
// Returns everyone's names, or else the refusal.
fn joined(files: [Text]) -> Text {
  var everyone = Ensemble()
  for index, file in files {
    rows = file.split('/').map(row => row.replace(",yes", ",C4,C5,yes").replace(",no", ",C4,C5,no"))
    everyone.add(parse("{index + 1}.csv", header + rows.join("\n"))) catch e { return "{e}" }
  }

  everyone.choir().singers.map(singer => singer.name).join(", ")
}

test "the choir has the singers of every roster" {
  expect joined(["Ann,Alto,yes/Bea,Alto,no", "Cat,Alto,yes", "Ned,Bass,no"]) == "Ann, Bea, Cat, Ned"
}

test "nobody can be available in two rosters, even in another section" {
  name = each("Zoë O'Neil", "ZOË  o'neil", "Zoë\u{a0}O’Neil", "Zoë O'Neil\u{200b}")
  expect joined(["Ann,Alto,yes", "Zoë O'Neil,Alto,yes", "Bea,Alto,yes", "{name},Tenor,yes"])
    == "{name} is listed twice, here and in 2.csv; if these are two people, give them different names"
      + "; if it's one person, mark her available in just one file"
}

test "a name that's available in at most one roster is one person's" {
  (first, second, kept) = each(("yes", "no", "Ann"), ("no", "yes", "ANN"), ("no", "no", "Ann"))
  expect joined(["Ann,Alto,{first}", "ANN,Alto,{second}"]) == kept
}

test "an unavailable row doesn't hide a repeat" {
  expect joined(["Ann,Alto,no", "Ann,Alto,yes", "Ann,Alto,no", "Ann,Alto,yes"])
    .starts_with("Ann is listed twice, here and in 2.csv;")
}

test "a guest counts in her section, and not as a helper" with scenarios {
  stdout = """
    Each note needs 2 voices.
    Guests from youth.csv: 1 of 1 available.
      Tenor: 2 of 2 available

    PASS: every required note has enough voices.

    """
  files = Files {
    score: "part T: Tenor, treble8vb\nmeasure 1\nT: C5 G5\n",
    roster: header + "Hal,Tenor,C3,G4,yes\n",
    others: [("youth.csv", header + "Jon,Tenor,D3,A4,yes\n")],
  }

  expect files.check("-m 2 --guests youth.csv") == CommandResult { exit_code: 0, stdout }
}

test "a guest roster has its own columns and separator, and shows in the reasons" with scenarios {
  stdout = """
    Gloria
    Each note needs 2 voices.
    Guests from youth.csv: 2 of 3 available.
      Tenor: 3 of 4 available

    Required notes that lack voices:
      Measure 1  beat 2  T  A4 (written A5)  1 of 2  1 in range; unavailable: Kit

    FAIL: too few voices for 1 required note in 1 measure.

    """
  youth = """
    Available;Highest;Lowest;Name;School;Section
    yes;A4;D3;Jon;North;TENOR
    no;B4;E3;Kit;North;tenor
    yes;F4;C3;Leo;South;Tenor

    """
  files = Files {
    score: "title Gloria\npart T: Tenor, treble8vb\nmeasure 1\nT: C5 A5\n",
    roster: header + "Hal,Tenor,C3,G4,yes\n",
    others: [("youth.csv", youth)],
  }

  expect files.check("-m 2 --guests youth.csv") == CommandResult { exit_code: 1, stdout }
}

test "guest rosters are listed in the order given, and guests are suggested unmarked"
    with scenarios {
  stdout = """
    Each note needs 1 voice.
    Guests from youth.csv: 1 of 1 available.
    Guests from lists/chapel.csv: 1 of 2 available.
      Alto: 1 of 1 available
      Tenor: 2 of 2 available
      Bass: 0 of 1 available, but the score has no notes for this section

    Suggested singers:
      Measure 1  beat 1  A  E4               Mae
                 beat 1  T  A4 (written A5)  Jon
                 beat 1  T  C3 (written C4)  Hal

    PASS: every required note has enough voices.

    """
  files = Files {
    score: "part A: Alto, treble\npart T: Tenor, treble8vb\nmeasure 1\nA: E4\nT: [A5 C4]\n",
    roster: header + "Hal,Tenor,C3,G4,yes\n",
    others: [
      ("youth.csv", header + "Jon,Tenor,D3,A4,yes\n"),
      ("lists/chapel.csv", header + "Mae,Alto,G3,D5,yes\nNed,Bass,E2,C4,no\n"),
    ],
  }

  expect files.run("--guests youth.csv piece.score choir.csv --assign --guests lists/chapel.csv")
    == CommandResult { exit_code: 0, stdout }
}

test "a guest can help another section" with scenarios {
  stdout = """
    Each note needs 1 voice.
    Guests from chapel.csv: 1 of 1 available.
      Alto: 2 of 2 available
      Tenor: 1 of 1 available; 1 can help

    Suggested singers:
      Measure 1  beat 1  A  E4               Eve
                 beat 1  T  A4 (written A5)  Mae (Alto)

    Required notes that need help:
      Measure 1  beat 1  T  A4 (written A5)  0 alone, 1 with help

    PASS: every required note has enough voices, 1 of them with help.

    """
  files = Files {
    score: "part A: Alto, treble\npart T: Tenor, treble8vb\nmeasure 1\nA: E4\nT: A5\n",
    roster: header + "Eve,Alto,G3,D5,yes\nHal,Tenor,C3,G4,yes\n",
    others: [("chapel.csv", helps_header + "Mae,Alto,F3,C5,yes,Tenor\n")],
  }

  expect files.check("--guests chapel.csv --assign") == CommandResult { exit_code: 0, stdout }
}

test "a singer who's available in two rosters is refused, under the later one" with scenarios {
  (options, repeat) = each(
    ("--guests chapel", "chapel: HAL is listed twice, here and in choir.csv"),
    ("--guests chapel --guests lost", "chapel: HAL is listed twice, here and in choir.csv"),
    ("--guests choir.csv", "choir.csv: Hal is listed twice, here and in choir.csv"),
    ("--guests youth --guests ./youth", "./youth: Jon is listed twice, here and in youth"),
  )
  stderr = "rangecheck: {repeat}; if these are two people, give them different names; "
    + "if it's one person, mark her available in just one file\n"
  files = Files {
    score: "part T: Tenor, treble8vb\nmeasure 1\nT: [C5 E5]\n",
    roster: header + "Hal,Tenor,C3,G4,yes\n",
    others: [
      ("youth", header + "Jon,Tenor,D3,A4,yes\n"),
      ("chapel", header + "HAL,Tenor,D3,A4,yes\n"),
    ],
  }

  expect files.check(options) == CommandResult { exit_code: 2, stderr }
}

test "of several repeats, the later roster's lowest top note is named, and then the first"
    with scenarios {
  (rows, named) = each(
    ("Ann,Soprano,C4,A5,yes\nBea,Soprano,C4,F5,yes\n", "Bea"),
    ("Bea,Soprano,C4,A5,yes\nAnn,Soprano,C4,F5,yes\n", "Ann"),
    ("Ann,Soprano,C4,G#5,yes\nBea,Soprano,C4,Ab5,yes\n", "Ann"),
    ("Bea,Soprano,C4,G#5,yes\nAnn,Soprano,C4,Ab5,yes\n", "Bea"),
    ("Ann,Soprano,C4,A5,yes\nBea,Soprano,C4,F5,no\nCat,Soprano,C4,E5,yes\n", "Ann"),
  )
  files = Files {
    score: score_text("S: C5"),
    roster: header + "Ann,Soprano,C4,A5,yes\nBea,Soprano,C4,F5,yes\n",
    others: [("youth.csv", header + rows)],
  }

  ran = files.check("--guests youth.csv")
  expect ran.exit_code == 2 and ran.stdout == ""
  expect ran.stderr.contains("youth.csv: {named} is listed twice, here and in choir.csv")
}

test "someone who's in two rosters is shown once" with scenarios {
  stdout = """
    Each note needs 1 voice.
    Guests from youth.csv: 0 of 2 available.
      Soprano: 1 of 2 available

    Required notes that lack voices:
      Measure 1  beat 1  S  E5  0 of 1  1 in range, shared with S C5; unavailable: Cat

    FAIL: too few voices for 1 required note in 1 measure.

    """
  files = Files {
    score: "part S: Soprano, treble\nmeasure 1\nS: [C5 E5]\n",
    roster: header + "Ann,Soprano,C4,A5,yes\nCat,Soprano,C4,A5,no\n",
    others: [("youth.csv", header + "Ann,Soprano,C4,A5,no\nCat,Soprano,C4,A5,no\n")],
  }

  expect files.check("--guests youth.csv") == CommandResult { exit_code: 1, stdout }
}

test "her row is the one where she's available, or else her first" with scenarios {
  stdout = """
    Each note needs 2 voices.
    Guests from youth.csv: 1 of 2 available.
    Guests from chapel.csv: 0 of 1 available.
      Soprano: 2 of 3 available

    Required notes that lack voices:
      Measure 1  beat 2  S  A5  1 of 2  1 in range; unavailable: Cat

    FAIL: too few voices for 1 required note in 1 measure.

    """
  files = Files {
    score: "part S: Soprano, treble\nmeasure 1\nS: C5 A5\n",
    roster: header + "Ann,Soprano,C4,A5,yes\nBea,Soprano,C4,A5,no\n",
    others: [
      ("youth.csv", header + "BEA,Soprano,C4,F5,yes\nCat,Soprano,C4,B5,no\n"),
      ("chapel.csv", header + "cat,Alto,G3,D5,no\n"),
    ],
  }

  expect files.check("-m 2 --guests youth.csv --guests chapel.csv")
    == CommandResult { exit_code: 1, stdout }
}

test "a guest roster's name can't add a line to the report, or clear the screen" with scenarios {
  name = "youth\nPASS\u{1b}[2J"
  files = Files { others: [(name, header + "Zed,Tenor,D3,A4,yes\n")] }
  expect files.check("--guests '{name}'").stdout.lines()[2]
    == "Guests from youth\u{fffd}PASS\u{fffd}[2J: 1 of 1 available."
}

// Drawn singers, as the director would retype them into one roster.
fn retyped_roster(singers: [DrawnSinger]) -> Text {
  rows = singers.map(singer => {
    range = "{plain_pitch(singer.lowest)},{plain_pitch(singer.highest)}"
    "{singer.name},{singer.section},{range},{singer.is_available},{singer.helps.join("+")}\n"
  })

  helps_header + rows.join("")
}

fn plain_pitch(height: Int) -> Text {
  keys = "C C# D D# E F F# G G# A A# B".words().list()
  "{keys[height % 12]}{height / 12 - 1}"
}

test "drawn guests count as if their rows were retyped, and never spoil a pass" (
  seed: u64,
  minimum: SmallMinimum,
) with scenarios {
  var rng = random.new(seed)
  var input = draw_input(edit rng, with_helps: seed % 2 == 0)
  var files = Files { score: input.score, roster: input.roster }
  var options = "-m {minimum} --assign", guest_lines = ""
  var passed = files.check(options).exit_code == 0
  for file in ["youth", "chapel"] {
    with_helps = rng.below(2) == 0
    guests = draw_roster(edit rng, with_helps, first_name: file)
    files.others.push((file, guests.text))
    options += " --guests {file}"
    input.singers += guests.singers
    available = guests.singers.count(singer => singer.is_available)
    guest_lines += "Guests from {file}: {available} of {guests.singers.size} available.\n"

    ran = files.check(options)
    input.expect_report(ran, minimum)
    expect not passed or ran.exit_code == 0
    passed = ran.exit_code == 0

    one_roster = Files { score: input.score, roster: retyped_roster(input.singers) }
    retyped = one_roster.check("-m {minimum} --assign").stdout
    needs = "Each note needs {minimum.with_noun("voice")}.\n"
    expect plain_text(ran.stdout) == plain_text(retyped.replace(needs, needs + guest_lines))
  }
}

test "a person's other rows change nothing but their own files' lines in the heading" (
  seed: u64,
  minimum: SmallMinimum,
) with scenarios {
  var rng = random.new(seed), rows = List<DrawnSinger>(), guest_lines = ""
  var files = Files { score: draw_score(edit rng).text }

  // These rosters are drawn with the same names, but with their own sections and ranges.
  for file in ["mine", "youth", "chapel"] {
    var listed = draw_roster(edit rng, with_helps: true).singers
    for edit singer in listed {
      is_taken = rows.any(row => row.name == singer.name and row.is_available)
      singer.is_available = not is_taken and rng.below(3) == 0
    }

    files.others.push((file, retyped_roster(listed)))
    rows += listed
    if file == "mine" { continue }
    available = listed.count(singer => singer.is_available)
    guest_lines += "Guests from {file}: {available} of {listed.size} available.\n"
  }

  var people = List<DrawnSinger>()
  for row in rows {
    if row.is_available { people.retain(other => other.name != row.name) }
    if people.all(other => other.name != row.name) { people.push(row) }
  }

  ran = Files { score: files.score, roster: retyped_roster(people) }.check("-m {minimum} --assign")
  needs = "Each note needs {minimum.with_noun("voice")}.\n"
  expect files.run("piece.score mine --guests youth --guests chapel -m {minimum} --assign")
    == CommandResult { ..ran, stdout: ran.stdout.replace(needs, needs + guest_lines) }
}
