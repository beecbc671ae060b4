// Draws a piece or a choir at random, and then writes it out as someone might type it. Nothing here
// calls the program, so what was drawn can judge what's read.
import random { Rng }

// Time is drawn in twelfths of a beat, which allows for triplets. Heights are MIDI's numbers, and
// lie close to middle C, so that notes compete for singers and spellings cross the octave.
pub data DrawnNote {
  part_name: Text,
  section: Text,
  written: Text,
  clef: Text,
  sounding: Text,
  height: Int,
  is_optional: Bool,
  measure: Int,
  offset: Int,
  start: Int,
  end: Int,
}

pub data DrawnSinger {
  name: Text,
  section: Text,
  lowest: Int,
  highest: Int,
  is_available: Bool,
  helps: List<Text>,
}

// The notes are in the order that they start, and then in the order that they're written.
pub data DrawnScore { text: Text, notes: List<DrawnNote> }
pub data DrawnRoster { text: Text, singers: List<DrawnSinger> }

// The first is the likeliest, so that it often has to divide.
const sections: List<Text> = ["alto 2", "alto 2", "alto 2", "ténor", "ténor", "bass"]

const clefs: List<(Text, Int)> = [
  ("treble", 0),
  ("treble8vb", -1),
  ("treble8va", 1),
  ("bass", 0),
  ("bass8vb", -1),
  ("bass8va", 1),
  ("c_clef", 0),
]

// The ways to write each length, in twelfths.
const lengths: List<(Int, Text)> = [
  (1, ":1/12"),
  (3, ":.25"),
  (4, ":1/3"),
  (6, ":2/4"),
  (6, ":0.5"),
  (8, ":2/3"),
  (12, ""),
  (12, ":1"),
  (18, ":1.50"),
  (24, ":2"),
]

fn pick<T: Copy>(edit rng: Rng, choices: [T]) -> T { choices[rng.below(choices.size)] }
fn one_in(edit rng: Rng, chances: Int) -> Bool { rng.below(chances) == 0 }

// Returns any name for a height, such as ("B#", 3) or ("Dbb", 4) for 60.
fn spell(edit rng: Rng, height: Int) -> (Text, Int) {
  var names = List<(Text, Int)>()
  for (signs, shift) in [("bb", -2), ("b", -1), ("", 0), ("#", 1), ("##", 2)] {
    key = "C.D.EF.G.A.B"[(height - shift) % 12]
    if key != '.' {
      names.push(("{Char(key)}{signs}", (height - shift) / 12 - 1))
    }
  }

  pick(edit rng, names)
}

fn pitch_text(edit rng: Rng, height: Int) -> Text {
  (name, octave) = spell(edit rng, height)
  "{name}{octave}"
}

fn retyped(edit rng: Rng, name: Str) -> Text {
  pick<Text>(edit rng, [name, name.upper_ascii().replace("é", "É"), " " + name.replace(" ", "  ")])
}

// A notehead belongs to one of the drawn notes, and is tied if that outlasts its chord.
type Head { note: Int, written: Text }
type Chord { clef_change: Text?, heads: List<Head>, length: Text, end: Int }
type Line = plain(Text) | music(Text, List<Chord>)
type Staff { name: Text, section: Text, clef: (Text, Int) }
type Bar { number: Int, start: Int, end: Int }

pub fn draw_score(edit rng: Rng) -> DrawnScore {
  var staves = List<Staff>(), lines = List<Line>(), notes = List<DrawnNote>()
  var bar = Bar { number: rng.below(3) - 1, start: 0, end: 0 }
  var bars_left = 1 + rng.below(4)
  while bars_left > 0 or notes.is_empty() {
    bars_left -= 1

    // A part may be declared at any point before it sings.
    while staves.is_empty() or (staves.size < 4 and one_in(edit rng, 2)) {
      name = ["S", "s", "Alto II", "r"][staves.size]
      staff = Staff { name, section: pick(edit rng, sections), clef: pick(edit rng, clefs) }
      lines.push(:plain("part {name}: {retyped(edit rng, staff.section)}, {staff.clef.0}"))
      staves.push(staff)
    }

    bar = Bar {
      number: bar.number + pick(edit rng, [1, 1, 9]),
      start: bar.end,
      end: bar.end + pick(edit rng, [12, 18, 24, 36]),
    }

    lines.push(:plain("measure {bar.number}"))
    rng.shuffle(edit staves)
    for index in 0..staves.size {
      if index > 0 and one_in(edit rng, 4) { continue }
      chords = draw_chords(edit rng, edit staves[index], bar, edit notes)
      lines.push(:music(staves[index].name, chords))
    }
  }

  if one_in(edit rng, 2) { lines.insert(rng.below(lines.size), :plain("title S: C7")) }
  var text = ""
  for line in lines {
    text += pick(edit rng, ["", "", "\t ", "\n", "// S: C7\n"])
    text += line_text(edit rng, line, notes)
    comment = if line is :music(_, _) { " // C7 at first\n" } else { " // C7\n" }
    text += pick(edit rng, ["\n", "\r\n", " \n", comment])
  }

  DrawnScore { text, notes: notes.sorted_by(note => note.start) }
}

fn draw_chords(
  edit rng: Rng,
  edit staff: Staff,
  bar: Bar,
  edit notes: List<DrawnNote>,
) -> List<Chord> {
  var chords = List<Chord>(), start = bar.start
  while start < bar.end {
    (wanted, length) = pick(edit rng, lengths)
    end = min(start + wanted, bar.end)
    var chord = Chord { clef_change: none, heads: [], length, end }
    if end < start + wanted { chord.length = ":{end - start}/12" }
    if one_in(edit rng, 6) {
      staff.clef = pick(edit rng, clefs)
      chord.clef_change = staff.clef.0
    }

    var heights = [58, 59, 60, 61, 62, 63]
    rng.shuffle(edit heights)
    added = pick(edit rng, [0, 1, 1, 1, 2, 3])
    for position, height in heights {
      (name, octave) = spell(edit rng, height)
      written = "{name}{octave - staff.clef.1}"
      before = notes.find_where(
        note => note.part_name == staff.name and note.height == height and note.end == start
      )
      if before is some(held) and one_in(edit rng, 3) {
        notes[held].end = end
        chord.heads.push(Head { note: held, written })
      } else if position < added {
        chord.heads.push(Head { note: notes.size, written })
        notes.push(DrawnNote {
          part_name: staff.name,
          section: staff.section,
          written,
          clef: staff.clef.0,
          sounding: "{name}{octave}",
          height,
          is_optional: one_in(edit rng, 4),
          measure: bar.number,
          offset: start - bar.start,
          start,
          end,
        })
      }
    }

    chords.push(chord)
    start = end
  }

  chords
}

fn line_text(edit rng: Rng, line: Line, notes: [DrawnNote]) -> Text {
  match line {
    :plain(text) => text
    :music(name, chords) => {
      var text = name + pick(edit rng, [":", ": ", " : "])
      for chord in chords {
        if chord.clef_change is some(clef) { text += "clef={clef} " }
        text += chord_text(edit rng, chord, notes) + pick(edit rng, [" ", "  ", "\t"])
      }

      text
    }
  }
}

fn chord_text(edit rng: Rng, chord: Chord, notes: [DrawnNote]) -> Text {
  if chord.heads.is_empty() { return "r{chord.length}" }
  ties_all = chord.heads.all(head => notes[head.note].end > chord.end) and one_in(edit rng, 2)
  heads = chord.heads.map(head => {
    note = notes[head.note]
    tie = if note.end > chord.end and not ties_all { "~" } else { "" }
    head.written + (if note.is_optional { "?" } else { "" }) + tie
  })

  inside = heads.join(" ")
  body = if heads.size == 1 and not one_in(edit rng, 4) {
    inside
  } else {
    pick<Text>(edit rng, ["[{inside}]", "[ {inside} ]"])
  }

  body + chord.length + if ties_all { "~" } else { "" }
}

// A heading or a cell of a column that isn't needed. It's only quoted where it has to be.
fn other_cell(edit rng: Rng, separator: Str) -> Text {
  cell = pick<Text>(edit rng, [
    "",
    "no",
    "phone",
    "Phone",
    "5,5;5\n5",
    "x" + pick(edit rng, [",x", ";x", "\tx", "|x"]).repeat(rng.below(12)),
  ])
  if cell.contains(separator) or cell.has('\n') { "\"{cell}\"" } else { cell }
}

// Returns the names in a `helps` cell, which may repeat, be her own section or be misspelled.
fn draw_helps(edit rng: Rng) -> List<Text> {
  List.filled_by(pick(edit rng, [0, 0, 1, 1, 2, 3]), _ => pick(edit rng, sections + ["tenr"]))
}

pub fn draw_roster(edit rng: Rng, with_helps: Bool, first_name: Str = "Zoë") -> DrawnRoster {
  separator = pick(edit rng, [",", ";", "\t", "|"])
  others = rng.below(4)
  var needed: List<Text> = ["name", "section", "lowest", "highest", "available"]
  if with_helps { needed.push("helps") }
  var columns = List.filled_by(needed.size + others, column => column)
  var singers = List<DrawnSinger>()
  rng.shuffle(edit columns)
  header = needed.map(name => retyped(edit rng, name))
    + List.filled_by(others, _ => other_cell(edit rng, separator))
  var text = columns.map(column => header[column]).join(separator)
  most = pick(edit rng, [8, 20, 50])
  for number in 0..=rng.below(most) {
    lowest = pick(edit rng, [40, 58, 58, 59, 60, 62])
    var singer = DrawnSinger {
      name: "{first_name} {number}",
      section: pick(edit rng, sections),
      lowest,
      highest: max(lowest, pick(edit rng, [59, 61, 62, 63, 63, 84])),
      is_available: not one_in(edit rng, 5),
      helps: [],
    }

    answers = if singer.is_available { ["yes", "y", "true"] } else { ["no", "n", "false"] }
    var cells: List<Text> = [
      pick<Text>(edit rng, [singer.name, "\"{singer.name}\""]),
      retyped(edit rng, singer.section),
      pitch_text(edit rng, singer.lowest),
      pitch_text(edit rng, singer.highest),
      retyped(edit rng, pick(edit rng, answers)),
    ]
    if with_helps {
      named = draw_helps(edit rng)
      cells.push(named.map(name => retyped(edit rng, name)).join(pick(edit rng, ["+", " + "])))
      for name in named {
        if name != singer.section { singer.helps.push_unique(name) }
      }
    }

    for _ in 0..others { cells.push(other_cell(edit rng, separator)) }
    text += pick(edit rng, ["\n", "\r\n", "\n\n"])
    text += columns.map(column => cells[column]).join(separator)
    singers.push(singer)
  }

  DrawnRoster { text, singers }
}
