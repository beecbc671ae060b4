// What the report has to say, for the claims on `render` and `main`.
part of report

// Whether `output` lists the piece's short notes and those that need help, and ends with its
// verdict.
pub spec fn is_report(output: [u8], piece: Score, choir: Choir, minimum: Minimum) -> Bool {
  if not (assess(piece, choir, minimum) returns _) { return false }
  counts = assess(piece, choir, minimum)
  has_table(output, "Required notes that lack voices", piece, counts.short_required)
    and has_table(output, "Optional notes that lack voices", piece, counts.short_optional)
    and has_table(output, "Required notes that need help", piece, counts.helped)
    and ends_with_verdict(output, counts.short_required.size, counts.helped.size)
}

// Whether the report has a table of these notes, unless there are none.
spec fn has_table(report: [u8], title: [u8], piece: Score, indexes: [Size]) -> Bool {
  indexes.is_empty() or any block: Text {
    report.contains(block) and is_table(block, title, piece, indexes)
  }
}

spec fn is_table(block: [u8], title: [u8], piece: Score, indexes: [Size]) -> Bool {
  any rows: List<List<Text>> {
    lists(rows, piece, indexes)
      and unicode.format_table(rows, []) returns _
      and block == title + ":\n" + unicode.format_table(rows, [])
  }
}

// Whether each note has a row, under its own measure, with its part and the pitch that sounds.
spec fn lists(rows: [List<Text>], piece: Score, indexes: [Size]) -> Bool {
  rows.size == indexes.size and every at, row in rows {
    piece.notes.get(indexes[at]) is some(note)
      and last_heading(rows[..at + 1]) == "  Measure {note.measure}"
      and row.size >= 4
      and row[2] == note.part_name
      and row[3].starts_with(note.sounding().spelling())
  }
}

// A row whose first cell is blank belongs to the measure above it.
spec fn last_heading(rows: [List<Text>]) -> [u8] {
  row = rows.last() else return []
  if row.size > 0 and row[0] != "" { row[0].bytes } else { last_heading(rows[..rows.size - 1]) }
}

// Whether the last line gives the verdict on a piece with this many required notes that are
// short, and that need help.
spec fn ends_with_verdict(report: [u8], short: Int, helped: Int) -> Bool {
  any line: Text {
    report.ends_with("\n" + line) and is_verdict(line, short, helped)
  }
}

spec fn is_verdict(line: [u8], short: Int, helped: Int) -> Bool {
  if short == 0 and helped == 0 {
    return line == "PASS: every required note has enough voices.\n"
  }

  if short == 0 {
    return line
      == "PASS: every required note has enough voices, "
        + decimal_with_commas(helped)
        + " of them with help.\n"
  }

  line.starts_with("FAIL: too few voices for " + decimal_with_commas(short) + " required note")
    and line.ends_with("\n")
    and not line[..line.size - 1].has('\n')
}
