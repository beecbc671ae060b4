// Reads a roster, which is a CSV file with a row for each singer.
import csv
import unicode
import ./mistakes { Mistake, mistake }
import ./pitch { Pitch, parse_pitch }
import ./singers { Choir, Section, Singer, name_key }

const columns: List<Text> = ["name", "section", "lowest", "highest", "available"]

spec fn are_different_people(singers: [Singer]) -> Bool {
  every later in 0..singers.size, earlier in 0..later {
    name_key(singers[earlier].name) != name_key(singers[later].name)
  }
}

pub fn parse(text: Str) -> Choir {
  claim if succeeds { are_different_people(result.singers) }

  listed = read_singers(text) catch csv.ParseError(e) {
    fail Mistake { message: "{e.kind.message()}", line: e.line }
  }

  if listed.is_empty() { fail mistake("the roster has no singers") }
  Choir(listed)
}

fn read_singers(text: Str) -> List<Singer> {
  claim if succeeds { are_different_people(result) }

  var rows = csv.named_reader(text, csv.guess_separator(text))
  rows.rename_columns(name_key)
  if columns.first_where(column => not rows.names.has(column)) is some(missing) {
    fail mistake("there's no \"{missing}\" column; the first row needs {columns.join(", ")}")
  }

  var listed = List<Singer>(), names = Set<Text>()
  while rows.next() {
    invariant are_different_people(listed)
      and every each in listed { names.has(name_key(each.name)) }

    if rows.row.all(each => each.is_blank()) { continue }
    singer = read_singer(rows) catch e { fail Mistake { ..e, line: rows.line } }

    // Someone who's listed twice would count toward two notes at once.
    if not names.add(name_key(singer.name)) {
      message = "{singer.name} is listed twice; if these are two people, give them different names"
      fail Mistake { message, line: rows.line }
    }

    listed.push(singer)
  }

  listed
}

fn read_singer(row: csv.Reader) -> Singer {
  singer = Singer {
    name: read_cell(row, "name"),
    section: Section(read_cell(row, "section")),
    lowest: read_pitch(row, "lowest"),
    highest: read_pitch(row, "highest"),
    is_available: read_availability(row),
  }

  if singer.lowest.height() > singer.highest.height() {
    fail mistake("the lowest note, {singer.lowest}, is above the highest, {singer.highest}")
  }

  singer
}

fn read_cell(row: csv.Reader, column: Str) -> Text {
  cell = unicode.trim(row.get(column) else panic("the header has every column"))
  if cell.is_empty() { fail mistake("the \"{column}\" cell is empty") }
  cell
}

fn read_pitch(row: csv.Reader, column: Str) -> Pitch {
  cell = read_cell(row, column)
  parse_pitch(cell) else fail mistake("\"{cell}\" isn't a pitch such as C4, F#5 or Bb2")
}

fn read_availability(row: csv.Reader) -> Bool {
  cell = read_cell(row, "available")
  match cell.lower_ascii() {
    "yes" | "y" | "true" => true
    "no" | "n" | "false" => false
    else => fail mistake("\"available\" has to be yes or no, not \"{cell}\"")
  }
}
