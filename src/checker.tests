// Judges what the command prints for a drawn piece. It restates the rules on purpose, and calls
// none of the program.
import random
import unicode
import server/scenarios { CommandResult }
import ./drawn { DrawnNote, DrawnSinger, draw_roster, draw_score }
import ./model

// The text of a score and a roster, and what was drawn for them.
pub data Drawn { score: Text, roster: Text, notes: List<DrawnNote>, singers: List<DrawnSinger> }

pub fn draw_input(edit rng: random.Rng, with_helps: Bool) -> Drawn {
  piece = draw_score(edit rng)
  choir = draw_roster(edit rng, with_helps)
  Drawn { score: piece.text, roster: choir.text, notes: piece.notes, singers: choir.singers }
}

pub const cautions_title = "Covered, but singers may have to trade places during a held note"

// Reads the cells of a table in the report. A row belongs to the nearest measure above it.
pub fn table_rows(stdout: Str, title: Str) -> List<List<Text>> {
  below = stdout.cut_text("\n{title}:\n").1 else return []
  var rows = List<List<Text>>(), measure = ""
  for line in below.cut_text("\n\n").0.lines() {
    var cells =
      line.split_text("  ").filter(cell => not cell.is_blank()).map(cell => copy cell.trim())
    if cells[0].starts_with("Measure") { measure = cells.remove(0) }
    cells.insert(0, measure)
    rows.push(cells)
  }

  rows
}

// The cells that say which note a row is about.
fn note_cells(note: DrawnNote) -> List<Text> {
  fractions = " +1/12 +1/6 +1/4 +1/3 +5/12 +1/2 +7/12 +2/3 +3/4 +5/6 +11/12".split(' ').list()
  written = if note.written == note.sounding { "" } else { " (written {note.written})" }
  [
    "Measure {note.measure}",
    "beat {1 + note.offset / 12}{fractions[note.offset % 12]}",
    note.part_name,
    note.sounding + written,
  ]
}

// An optional note gives way to every required one. Otherwise a rival has to have a voice.
fn Drawn.rivals(self, index: Int, voices: [Int]) -> List<Text> {
  note = @notes[index]
  in_range = @singers.filter(singer => singer.is_available and model.suits(singer, note))
  var found = List<Text>()
  for other, rival in @notes {
    competes = match (note.is_optional, rival.is_optional) {
      (true, false) => true
      (false, true) => false
      else => other != index and voices[other] > 0
    }

    if competes and model.overlap(note, rival) and in_range.any(each => model.suits(each, rival)) {
      found.push_unique("{rival.part_name} {rival.sounding}")
    }
  }

  found
}

fn Drawn.expect_shortages(self, rows: [List<Text>], short: [Int], voices: [Int], minimum: Int) {
  expect rows.map(row => copy row[..5])
    == short.map(index => note_cells(@notes[index]) + ["{voices[index]} of {minimum}"])
  for position, index in short {
    suited = @singers.filter(singer => model.suits(singer, @notes[index]))
    absent = suited.filter(singer => not singer.is_available).map(singer => singer.name).sorted()
    (reason, unavailable) = rows[position][5].cut_text("; unavailable: ")
    (in_range, rivals) = reason.cut_text(", shared with ")
    expect in_range == "{suited.size - absent.size} in range"
    expect (rivals is not none) == (suited.size - absent.size > voices[index])
    if rivals is some(named) { expect named == @rivals(index, voices).join(", ") }
    expect (unavailable else "") == absent.join(", ")
  }
}

fn Drawn.expect_helpers_in_heading(self, stdout: Str) {
  lines = stdout.cut_text("\n\n").0.lines().map(line => plain_text(line))
  known = @notes.map(note => note.section) + @singers.map(singer => singer.section)
  for section in ["alto 2", "ténor", "bass", "tenr"] {
    line = lines.first_where(each => each.starts_with("{section}:")) else ""
    offers = @singers.filter(singer => singer.helps.has(section))
    if not known.has(section) {
      stray = "{section}: named under helps, but has no notes or singers"
      expect line == if offers.is_empty() { "" } else { stray }
      continue
    }

    count = offers.count(singer => singer.is_available)
    expect (line.cut_text("; ").1 else "") == if count > 0 { "{count} can help" } else { "" }
  }
}

// Undoes the ways in which a drawn name is retyped.
pub fn plain_text(text: Str) -> Text { unicode.words(unicode.lower(text)).join(" ") }

pub fn Drawn.expect_report(self, ran: CommandResult, minimum: Int) {
  voices = model.count_voices(@notes, @singers, minimum)
  short = List.filled_by(voices.size, index => Int(index)).filter(index => voices[index] < minimum)
  required = short.filter(index => not @notes[index].is_optional)
  optional = short.filter(index => @notes[index].is_optional)
  for (kind, listed) in [("Required", required), ("Optional", optional)] {
    rows = table_rows(ran.stdout, "{kind} notes that lack voices")
    @expect_shortages(rows, listed, voices, minimum)
  }

  alone = model.count_alone(@notes, @singers, minimum)
  var helped = List<List<Text>>()
  for index, note in @notes {
    if not note.is_optional and voices[index] > alone[index] {
      helped.push(note_cells(note) + ["{alone[index]} alone, {voices[index]} with help"])
    }
  }

  expect table_rows(ran.stdout, "Required notes that need help") == helped
  @expect_helpers_in_heading(ran.stdout)
  expect ran.stderr == ""
  last_line = ran.stdout.lines().last() else ""
  if model.passes(@notes, @singers, minimum) {
    help = if helped.is_empty() { "" } else { ", {helped.size} of them with help" }
    expect ran.exit_code == 0 and last_line == "PASS: every required note has enough voices{help}."
  } else {
    notes = required.size.with_noun("required note")
    measures = Set.of(required.map(index => @notes[index].measure)).size.with_noun("measure")
    expect ran.exit_code == 1 and last_line == "FAIL: too few voices for {notes} in {measures}."
  }
}

fn Drawn.singer(self, name: Str) -> DrawnSinger {
  @singers.first_where(singer => singer.name == name) else panic("{name} isn't in the roster")
}

pub fn Drawn.suggested_names(self, stdout: Str, voices: [Int]) -> List<List<Text>> {
  rows = table_rows(stdout, "Suggested singers")
  expect rows.map(row => copy row[..4]) == @notes.map(note_cells)

  var all_names = List<List<Text>>()
  for index, row in rows {
    cell = row[4..].join(" ")
    names =
      cell.split_text(", ").map(item => copy item.cut_text(" (").0).filter(name => name != "nobody")
    unplaced = voices[index] - names.size
    labels = names.map(name => {
      section = @singer(name).section
      if section == @notes[index].section { name } else { "{name} ({section})" }
    })

    listed = if names.is_empty() { "nobody" } else { labels.join(", ") }
    open = if unplaced > 0 { " ({unplaced} left open)" } else { "" }
    expect unplaced >= 0 and plain_text(cell) == plain_text(listed + open)
    all_names.push(names)
  }

  all_names
}

pub fn Drawn.expect_singable(self, names: [List<Text>], voices: [Int], minimum: Int) {
  var busy = Set<(Text, Int)>()
  for index, note in @notes {
    for name in names[index] {
      expect @singers.any(
        each => each.name == name and each.is_available and model.suits(each, note)
      )
      for moment in note.start..note.end { expect busy.add((name, moment)) }
    }
  }

  // Nobody is on an optional note who could sing an open required note that overlaps it.
  for index, note in @notes {
    if note.is_optional or names[index].size == voices[index] { continue }
    for other, rival in @notes {
      if not rival.is_optional or not model.overlap(note, rival) { continue }
      expect not names[other].any(name => model.suits(@singer(name), note))
    }
  }
}

// Whether the required notes can do as well without those who are on optional ones, at every moment
// of this note.
fn Drawn.has_only_spare_singers(self, note: DrawnNote, names: [List<Text>], minimum: Int) -> Bool {
  for moment in note.start..note.end {
    var left = copy @singers
    for index, other in @notes {
      if other.is_optional and other.start <= moment < other.end {
        left.retain(singer => not names[index].has(singer.name))
      }
    }

    if model.most_required(moment, @notes, left, minimum)
        != model.most_required(moment, @notes, @singers, minimum) {
      return false
    }
  }

  true
}

pub fn Drawn.expect_only_spare_singers(self, names: [List<Text>], minimum: Int) {
  for note in @notes.filter(each => each.is_optional) {
    expect @has_only_spare_singers(note, names, minimum)
  }
}

// The singers of a note's own section who could take it, and have nothing else while it lasts.
fn Drawn.free_for(self, note: DrawnNote, names: [List<Text>]) -> List<DrawnSinger> {
  var free = @singers.filter(
    each => each.is_available and each.section == note.section and model.suits(each, note)
  )
  for other, rival in @notes {
    if model.overlap(note, rival) { free.retain(singer => not names[other].has(singer.name)) }
  }

  free
}

// Nobody is free for an open note, unless it's optional, and either she could sing an open required
// note that overlaps it or the required ones couldn't spare her.
pub fn Drawn.expect_no_needless_gap(self, names: [List<Text>], voices: [Int], minimum: Int) {
  open = List.filled_by(@notes.size, at => at).filter(at => names[at].size < voices[at])
  required = open.map(at => @notes[at]).filter(note => not note.is_optional)
  for index in open {
    note = @notes[index]
    for singer in @free_for(note, names) {
      expect note.is_optional
      var added = copy names
      added[index].push(singer.name)
      expect required.any(other => model.overlap(note, other) and model.suits(singer, other))
        or not @has_only_spare_singers(note, added, minimum)
    }
  }
}

// Nobody of a note's own section is free to take a helper's place, unless the note is optional and
// the required ones couldn't spare her.
pub fn Drawn.expect_no_needless_helper(self, names: [List<Text>], minimum: Int) {
  for index, note in @notes {
    free = @free_for(note, names)
    for position, name in names[index] {
      if @singer(name).section == note.section { continue }
      for singer in free {
        var swapped = copy names
        swapped[index][position] = singer.name
        expect note.is_optional and not @has_only_spare_singers(note, swapped, minimum)
      }
    }
  }
}

pub fn Drawn.expect_cautions(self, stdout: Str, names: [List<Text>], voices: [Int], minimum: Int) {
  var cautions = List<List<Text>>()
  for index, note in @notes {
    if not note.is_optional and names[index].size < minimum == voices[index] {
      cautions.push(note_cells(note) + ["found {names[index].size} of {minimum} without a trade"])
    }
  }

  expect table_rows(stdout, cautions_title) == cautions
}
