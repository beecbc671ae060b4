// Short ways for tests to write a choir and a score.
import ./notation
import ./roster
import ./score { Score }
import ./singers { Choir }

// Makes available sopranos from text such as "Ann,C4,A5 Bea,C4,F5".
pub fn sopranos(ranges: Str) -> Choir {
  rows = ranges.words().map(range => "{range},Soprano,yes\n")
  roster.parse("name,lowest,highest,section,available\n" + rows.join(""))
}

// Makes one measure, with a soprano part for each piece of text such as "E5:2 | C5 B4".
pub fn soprano_lines(lines: Str) -> Score {
  var text = "measure 1\n"
  for index, music in lines.split('|').list() {
    text += "part S{index + 1}: Soprano, treble\nS{index + 1}: {music}\n"
  }

  notation.parse(text)
}
