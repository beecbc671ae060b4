// Reads a roster, which is a CSV file with a row for each singer.
import csv
import unicode
import ./mistakes { Mistake, mistake }
import ./pitch { Pitch, parse_pitch }
import ./singers { Section, Singer, name_key }

const columns: List<Text> = ["name", "section", "lowest", "highest", "available"]
const helps_column = "helps"  // This one may be left out.
const separators: List<csv.Separator> = [',', ';', '\t', '|']

// Goes with every refusal of a name that's listed twice, in one roster or in two.
pub const listed_twice_advice = "if these are two people, give them different names"

// The singers are in the order of the file's rows.
pub type Roster { pub readonly file_name: Text, pub readonly singers: List<Singer> }
  claim are_different_people(@singers)

type Row { headings: [Text], cells: [Text] }

pub spec fn are_different_people(singers: [Singer]) -> Bool {
  every later in 0..singers.size, earlier in 0..later {
    name_key(singers[earlier].name) != name_key(singers[later].name)
  }
}

pub fn parse(file_name: Str, text: Str) -> Roster {
  listed = read_singers(text) catch csv.ParseError(e) {
    fail Mistake { message: "{e.kind.message()}", line: e.line }
  }

  if listed.is_empty() { fail mistake("the roster has no singers") }
  Roster { file_name, singers: listed }
}

fn read_singers(text: Str) -> List<Singer> {
  claim if succeeds { are_different_people(result) }

  separator = find_separator(text)
  if first_ditto_line(text, separator) is some(line) {
    message =
      `a " by itself would open a quoted cell, and can't stand for "ditto"; write the value out`
    fail Mistake { message, line }
  }

  var rows = csv.reader(text, separator)
  headings = read_headings(edit rows)
  for column in columns + [helps_column] {
    if column != helps_column and not headings.has(column) {
      fail mistake("there's no \"{column}\" column; the first row needs {columns.join(", ")}")
    }

    if headings.count(heading => heading == column) > 1 {
      fail mistake("there's more than one \"{column}\" column")
    }
  }

  var listed = List<Singer>(), names = Set<Text>()
  while next_row(edit rows) {
    invariant are_different_people(listed)
      and every each in listed { names.has(name_key(each.name)) }

    if rows.row.all(each => each.is_blank()) { continue }
    singer = read_singer(Row { headings, cells: rows.row }) catch e {
      fail Mistake { ..e, line: rows.line }
    }

    // Someone who's listed twice would count toward two notes at once.
    if not names.add(name_key(singer.name)) {
      message = "{singer.name} is listed twice; {listed_twice_advice}"
      fail Mistake { message, line: rows.line }
    }

    listed.push(singer)
  }

  listed
}

// Goes by the headings that are needed, since other columns may be full of other separators. A
// ditto mark among the headings can hide them all, so it breaks a tie.
fn find_separator(text: Str) -> csv.Separator {
  separators.max_by(separator => {
    var rows = csv.reader(text, separator)
    headings = read_headings(edit rows) catch _ { [] }
    ditto_line = first_ditto_line(text, separator) else Int.max_value()
    (columns.count(column => headings.has(column)), -ditto_line)
  }) else panic("there are separators")
}

// Looks for a quote that opens a cell and has only spaces before the separator or the line's end. A
// CSV reader would take all that follows it, up to the next quote, for that one cell.
fn first_ditto_line(text: Str, separator: csv.Separator) -> Int? {
  var line = 1
  var starts_cell = true
  var is_quoted_cell = false
  var is_in_quotes = false
  var may_be_ditto = false
  for char in text.trim_prefix("\u{feff}").chars {
    ends_cell = char == Char(separator) or char == '\n'
    if may_be_ditto and ends_cell { return line }
    if char == '\n' { line += 1 }
    if starts_cell { is_quoted_cell = char == '"' }
    if is_quoted_cell and char == '"' { is_in_quotes = not is_in_quotes }
    may_be_ditto = if starts_cell { is_quoted_cell } else { may_be_ditto and char.is_space() }
    starts_cell = ends_cell and not is_in_quotes
  }

  if may_be_ditto { line } else { none }
}

fn read_headings(edit rows: csv.Reader) -> List<Text> {
  if rows.next() { rows.row.map(heading => name_key(heading)) } else { [] }
}

// Reads a row below the header. One that was struck out may not be valid CSV, as `// "Lee, Ann"`
// isn't, so the cells that were read before a failure are looked at too.
fn next_row(edit rows: csv.Reader) -> Bool {
  has_row = rows.next() catch e {
    refuse_comment(rows)
    fail e
  }

  if has_row { refuse_comment(rows) }
  has_row
}

fn refuse_comment(rows: csv.Reader) {
  first = rows.row.first() else return
  visible = name_key(first)
  if visible.starts_with("//") or visible.starts_with("#") {
    message = "rosters have no comments; delete the row, or mark her unavailable"
    fail Mistake { message, line: rows.line }
  }
}

fn read_singer(row: Row) -> Singer {
  if row.cells.size != row.headings.size {
    fail mistake("a row has a different number of cells than the header")
  }

  name = read_cell(row, "name")
  section = Section(read_cell(row, "section"))
  singer = Singer {
    name,
    section,
    lowest: read_pitch(row, "lowest"),
    highest: read_pitch(row, "highest"),
    is_available: read_availability(row),
    helps: read_helps(row, own: section),
  }

  if singer.lowest.height() > singer.highest.height() {
    fail mistake("the lowest note, {singer.lowest}, is above the highest, {singer.highest}")
  }

  singer
}

fn read_cell(row: Row, column: Str) -> Text {
  position = row.headings.find(column) else panic("the header has every column")
  cell = unicode.trim(row.cells[position])
  if cell.is_empty() { fail mistake("the \"{column}\" cell is empty") }
  cell
}

fn read_pitch(row: Row, column: Str) -> Pitch {
  cell = read_cell(row, column)
  parse_pitch(cell) else fail mistake("\"{cell}\" isn't a pitch such as C4, F#5 or Bb2")
}

fn read_availability(row: Row) -> Bool {
  cell = read_cell(row, "available")
  match cell.lower_ascii() {
    "yes" | "y" | "true" => true
    "no" | "n" | "false" => false
    else => fail mistake("\"available\" has to be yes or no, not \"{cell}\"")
  }
}

fn read_helps(row: Row, own: Section) -> List<Section> {
  position = row.headings.find(helps_column) else return []
  cell = unicode.trim(row.cells[position])
  if name_key(cell).is_empty() { return [] }

  var helped = List<Section>(), named = Set.of([own.key])
  for name in cell.split('+') {
    section = Section(unicode.trim(name))
    if section.key.is_empty() {
      fail mistake("\"{cell}\" has an empty name; \"helps\" needs a section on each side of a +")
    }

    if named.add(section.key) { helped.push(section) }
  }

  helped
}
