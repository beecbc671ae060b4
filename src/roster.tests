import random
import server/scenarios { CommandResult }
import ./drawn { DrawnSinger, draw_roster }
import ./main { Files }
import ./samples { header, helps_header, score_text, singers_in }
import ./singers { Choir }

fn refusal(text: Str) -> Text {
  _ = singers_in(text) catch e { return "{e}" }
  "accepted"
}

test "reads a spreadsheet's export" {
  singers = singers_in(
    "\u{feff}Section; Name ;Phone;Highest;Lowest;Available\r\n"
      + "Soprano;\"Lee; Ann\";555;A5;C4;YES\r\n;;;;;\r\n ALTO  2 ;Bea;;D5 ; F#3;n\r\n"
  )
  shown = singers.map(
    singer => "{singer.name}/{singer.section.key}/{singer.lowest}/{singer.highest}/{singer.is_available}"
  )
  expect shown == ["Lee; Ann/soprano/C4/A5/true", "Bea/alto 2/F#3/D5/false"]
}

test "other columns are ignored, whatever their headings" {
  text = each(
    "name,Phone,section,Phone,lowest,highest,available\nAnn,555,Alto,556,G3,D5,yes",
    "name;section;lowest;highest;available;Mon, Tue, Wed, Thu, Fri, Sat, Sun\nAnn;Alto;G3;D5;yes;y, n",
  )
  expect refusal(text) == "accepted"
}

test "a range includes both of its ends, however they're spelled" {
  singers = singers_in(header + "Ann,Soprano,C4,G#5,yes")
  pitches = "B3 Cb4 B#3 C4 Ab5 A5".words().filter_map(parse_pitch)
  expect pitches.map(each => singers[0].reaches(each)) == [false, false, true, true, true, false]
}

test "nobody can be listed twice, even in another section" {
  expect refusal(header + "Zoë Lee,Soprano,C4,A5,yes\nZOË  lee,Alto,G3,D5,yes")
    == "line 3: ZOË  lee is listed twice; if these are two people, give them different names"
}

test "a no-break space doesn't make a second singer or section" {
  expect refusal(header + "Ann Lee,Alto,G3,D5,yes\nAnn\u{a0}Lee,Alto,G3,D5,yes")
    .contains("is listed twice")
  expect singers_in(header + "Ann,Alto\u{a0} 2,G3,D5,yes")[0].section.key == "alto 2"
}

test "an invisible character doesn't make a second singer or section" {
  expect refusal(header + "Ann,Alto,G3,D5,yes\nAnn\u{200b},Alto,G3,D5,yes")
    .contains("is listed twice")
  expect singers_in(header + "Ann,\u{200e}Al\u{ad}to,G3,D5,yes")[0].section.key == "alto"
}

test "a phone's apostrophe doesn't make a second singer" {
  expect refusal(header + "Ann O'Neil,Soprano,C4,A5,yes\nAnn O’Neil,Soprano,C4,A5,yes")
    == "line 3: Ann O’Neil is listed twice; if these are two people, give them different names"
}

test "a phone's apostrophe matches a plain one, among comments and quoted cells" with scenarios {
  stdout = """
    Each note needs 3 voices.
      Children's: 3 of 3 available

    PASS: every required note has enough voices.

    """
  score = """
    part C: Children's, treble
    measure 1
    // C: C7:2
    C: C5:2 // C6 in the first edition
    measure 2
    C: D5:2 //

    """
  rows = [
    "{header.trim()},address",
    "Ann,Children’s,C4,A5,yes,\"1 High St,\nLeeds\"",
    `Bea,Children's,C4,A5,yes,""""`,
    `Cat,Children's,C4,G5,yes,""`,
  ]
  expect Files { score, roster: rows.join("\n") }.check("-m 3")
    == CommandResult { exit_code: 0, stdout }
}

test "any apostrophe matches any other in a name, which is printed as it was typed" with scenarios {
  marks = ["'", "\u{2018}", "\u{2019}", "\u{2bc}"]
  for one in marks {
    score = "part C: L{one}Children{one}s, treble\nmeasure 1\nC: C5"
    for other in marks {
      roster = header + "O{other}Neil,L{one}Children{other}s,C4,A5,y"
      stdout = Files { score, roster }.check("--assign").stdout
      expect stdout.contains("  L{one}Children{one}s: 1 of 1 available\n")
      expect stdout.contains("  C5  O{other}Neil\n")

      ran = Files { score, roster: roster + "\nO{one}Neil,Alto,G3,D5,y" }.check()
      expect ran.exit_code == 2 and ran.stderr.contains("O{one}Neil is listed twice")
    }

    two_people = header + "O{one}Neil,A,C4,A5,y\nONeil,A,C4,A5,y"
    expect Files { score, roster: two_people }.check().stdout.contains("  A: 2 of 2 available")
  }
}

fn chars_with(property: Str) -> List<Char> {
  var found = List<Char>()
  for range in (unicode.property_ranges(property) else panic("a known property")).chunks(2) {
    for code in range[0]..=range[1] { found.push(Char.of(u32(code)) else panic("a character")) }
  }

  found
}

fn is_taken_for_zoe(name: Str) -> Bool {
  refusal(header + "Zoë Lee,Alto,G3,D5,yes\n\"{name}\",Alto,G3,D5,yes").contains("is listed twice")
}

test "a name is the same with any space or invisible character in it" {
  for space in chars_with("White_Space") {
    // A quote with the line's end right after it is a ditto mark.
    before = if space == '\n' { "" } else { "{space}" }
    expect is_taken_for_zoe("{before}Zoë{space}Lee{space}")
  }

  for unseen in chars_with("Default_Ignorable_Code_Point") {
    expect is_taken_for_zoe("{unseen} Z{unseen}oe{unseen}\u{308} {unseen} Lee{unseen}")
  }

  for other in ["Zoe Lee", "ZoëLee", "Zoë-Lee", "Zoë Lee 2"] { expect not is_taken_for_zoe(other) }
}

test "a bad row is refused, with its line" {
  (row, message) = each(
    ("Ann,Soprano,A5,C4,yes", "the lowest note, A5, is above the highest, C4"),
    ("Ann,Soprano,C,A5,yes", `"C" isn't a pitch such as C4, F#5 or Bb2`),
    ("Ann,Soprano,C4,A5,maybe", `"available" has to be yes or no, not "maybe"`),
    ("Ann,Soprano,C4,A5,", `the "available" cell is empty`),
    (" ,Soprano,C4,A5,yes", `the "name" cell is empty`),
    ("Ann,Soprano,C4,A5", "a row has a different number of cells than the header"),
    ("Ann,Soprano,C4,A5,yes,no", "a row has a different number of cells than the header"),
    ("\"Ann,Soprano,C4,A5,yes", "a quote isn't closed"),
  )
  expect refusal(header + row) == "line 2: {message}"
}

test "a roster needs its columns and a singer" {
  expect refusal(header) == "the roster has no singers"
  expect refusal("").starts_with(`there's no "name" column`)
  expect refusal("name,section,lowest,highest\nAnn,Soprano,C4,A5")
    .starts_with(`there's no "available" column`)
  expect refusal("name;section;lowest;available\nAnn;Soprano;C4;yes")
    .starts_with(`there's no "highest" column`)
  expect refusal("Available," + header + "no,Ann,Soprano,C4,A5,yes")
    == `there's more than one "available" column`
  expect refusal(header + " \n,,\n") == "the roster has no singers"
}

test "helps names other sections, once each and as they were typed" {
  (cell, names) = each<(Text, Text)>(
    ("", ""),
    (" \u{a0}\u{200b}", ""),
    ("Tenor + Soprano  1", "Tenor/Soprano  1"),
    ("ALTO", ""),
    ("tenor+Al\u{ad}to+\u{a0}TENOR+Boys’+boys'", "tenor/Boys’"),
  )
  singer = singers_in(helps_header.replace("helps", " Helps") + "Fay,Alto,F3,D5,yes,{cell}")[0]
  expect singer.helps.map(section => section.name).join("/") == names
}

test "an empty name under helps is refused, with its line" {
  cell = each("Tenor+", "+Tenor", "+", "Tenor+ +Bass", "Alto+\u{200b}")
  expect refusal(helps_header + "Hal,Tenor,C3,G4,yes,\nFay,Alto,F3,D5,no,{cell}")
    == "line 3: \"{cell}\" has an empty name; \"helps\" needs a section on each side of a +"
}

test "an empty name under helps exits with 2" with scenarios {
  score = "part A: Alto, treble\npart T: Tenor, treble8vb\nmeasure 1\nA: E4\nT: C5\n"
  roster = helps_header + "Hal,Tenor,C3,G4,yes,\nFay,Alto,F3,D5,yes,Tenor+\n"
  ran = Files { score, roster }.check()
  expect ran.exit_code == 2 and ran.stdout == "" and ran.stderr.contains("line 3")
}

test "there's at most one helps column" {
  expect refusal("Helps," + helps_header + ",Fay,Alto,F3,D5,yes,")
    == `there's more than one "helps" column`
}

const ditto =
  `a " by itself would open a quoted cell, and can't stand for "ditto"; write the value out`

test "ditto marks are refused, and don't swallow a singer" {
  expect refusal("""
    name,section,lowest,highest,available,town
    Ann,Soprano,C4,A5,yes,Leeds
    Bea,Soprano,C4,A5,yes,"
    Cat,Soprano,C4,G5,yes,"

    """)
    == "line 3: {ditto}"
}

test "a stray quote doesn't make a later cell's closing quote a ditto mark" {
  expect refusal(header + "Ann 5'6\",Alto,G3,D5,yes\n\"Bea,\",Alto,G3,D5,yes")
    .starts_with("line 2: ")
}

test "the first ditto mark in any cell is refused, and without one every singer is read" (
  seed: u64,
) {
  var rng = random.new(seed)
  separator = each(",", ";", "\t", "|")

  // Most of these have a quote beside a separator or a line's end, as a ditto mark does.
  others = [
    "",
    "Leeds",
    `""`,
    `""""`,
    `"1 High St,\nLeeds"`,
    `"a,"`,
    `"a\n"`,
    `""",a"`,
    `"a,"",\n""\n"`,
    `" a"`,
    `" "`,
  ].map(cell => cell.replace(",", separator).replace(`\n`, "\n"))
  singers = 1 + rng.below(4)
  var text: Text = ["", "\u{feff}"][rng.below(2)], first: Int? = none
  for number in 0..=singers {
    var cells: List<Text> = if number == 0 {
      columns
    } else {
      ["Zoë {number}", "Alto", "G3", "D5", "yes"]
    }

    cells.insert(0, others[rng.below(others.size)])
    cells.push(others[rng.below(others.size)])
    if number > 0 { text += ["\n", "\r\n", "\n\n"][rng.below(3)] }
    for position, cell in cells {
      if position > 0 { text += separator }
      if rng.below(20) > 0 {
        text += cell
      } else {
        first = first else (text.count("\n") + 1)
        text += "\"" + ["", " ", "  ", "\u{a0}"][rng.below(4)]
      }
    }
  }

  if first is some(line) {
    expect refusal(text) == "line {line}: {ditto}"
  } else {
    expect singers_in(text).size == singers
  }
}

const no_comments = "rosters have no comments; delete the row, or mark her unavailable"

test "a struck-out row is refused, whichever column comes first" {
  (mark, first) = (each("//", "#", "/// ", "## "), each(0..7))
  headings = columns + ["helps", "#"]
  cells: List<Text> = ["Bea", "Alto", "G3", "D5", "no", "", "2"]
  top = (headings[first..] + headings[..first]).join(",") + "\n\n"
  rest = (cells[first + 1..] + cells[..first]).join(",")
  expect refusal("{top}{cells[first]},{rest}") == "accepted"
  for spaces in ["", "  ", "\t", "\u{a0}", "\u{200b} "] {
    struck = spaces + mark + cells[first]
    expect refusal("{top}{struck},{rest}") == "line 3: {no_comments}"
    expect refusal("{top}\"{struck}\",{rest}") == "line 3: {no_comments}"
  }
}

test "a comment is refused as a comment, whatever else is wrong with its row" {
  row = each("#", "// the altos", "#,,,,", "#Ann,Alto,X,D5,yes,", `// "Lee, Bea",Alto,G3,D5,yes`)
  expect refusal(header + "Ann,Alto,G3,D5,yes\r\n\n{row}\nCat") == "line 4: {no_comments}"
}

test "a comment mark means nothing unless it begins a row below the header" {
  for name in ["/Bea", "/ /Bea", "Bea #2", "Bea // new", "\"Bea\n# 2\""] {
    expect refusal(header + "{name},#2,G3,D5,yes") == "accepted"
  }

  expect refusal(`# "a",` + header) == "line 1: an unquoted cell contains a quote"
  expect refusal("#," + header + `"1,Bea`) == "line 2: a quote isn't closed"
  expect refusal(header + "\"Bea\n# 2\",Al\"to") == "line 3: an unquoted cell contains a quote"
}

test "a row that's struck out like a comment is refused, in any roster" with scenarios {
  (rosters, file) = each(("struck", "struck"), ("choir.csv --guests youth", "youth"))
  youth = """
    school;name;section;lowest;highest;available
    North;Cat;Soprano;C4;A5;no
     #South;Bea;Soprano;C4;A5;yes

    """
  files = Files {
    score: score_text("S: [C5 E5]"),
    roster: header + "Ann,Soprano,C4,A5,yes\n",
    others: [
      ("struck", header + "Ann,Soprano,C4,A5,yes\n// Bea,Soprano,C4,A5,yes\n"),
      ("youth", youth),
    ],
  }

  expect files.run("piece.score {rosters}")
    == CommandResult { exit_code: 2, stderr: "rangecheck: {file}: line 3: {no_comments}\n" }
}

test "the header and later cells may begin like a comment" with scenarios {
  stdout = """
    Each note needs 1 voice.
      Soprano: 2 of 2 available

    PASS: every required note has enough voices.

    """
  roster = """
    #,name,section,lowest,highest,available,notes
    1,Ann,Soprano,C#4,A5,yes,#1 soloist
    2,Bea,Soprano,C4,F#5,yes,// ask first

    """
  expect Files { score: score_text("S: [C5 E5]"), roster }.check()
    == CommandResult { exit_code: 0, stdout }
}

test "a drawn choir is read back singer for singer" (seed: u64) {
  var rng = random.new(seed)
  choir = draw_roster(edit rng, with_helps: each(false, true))
  singers = singers_in(choir.text)
  found = singers.map(singer => DrawnSinger {
    name: singer.name,
    section: singer.section.key,
    lowest: singer.lowest.height(),
    highest: singer.highest.height(),
    is_available: singer.is_available,
    helps: singer.helps.map(section => section.key),
  })

  expect found == choir.singers

  // A Choir sorts them by top note, and keeps the rows' order in a tie.
  expect Choir(singers).singers.map(singer => singer.name)
    == choir.singers.sorted_by(singer => singer.highest).map(singer => singer.name)
}
