// Reads a score in the notation that README.md describes.
import unicode
import ./beats { beats_text, parse_whole }
import ./events { Notehead, parse_clef, parse_events }
import ./mistakes { Mistake, mistake }
import ./pitch { Clef }
import ./score { Note, Score }
import ./singers { Section }

// A note that has to go on in its part's next chord, and the line that said so.
type Tie { note: Size, line: Int }
type Part { name: Text, section: Section, clef: Clef, ties: List<Tie> = [] }

// A measure gets its length from its first line of music.
type Measure { number: Size, start: Size, length: Size? = none, parts: Set<Text> = Set() }

// Where a chord is, in the file and in the piece.
type Place { line: Int, measure: read Measure, start: Size, end: Size }

type Reader {
  line: Int = 0,
  title: Text? = none,
  parts: Map<Text, Part> = Map(),
  measure: Measure? = none,
  notes: List<Note> = [],
}

pub fn parse(text: Str) -> Score {
  var reader = Reader {}
  for index, line in text.trim_prefix("\u{feff}").lines() {
    reader.line = index + 1

    // An editor may show a line break there, and a comment or a title would hide what follows it.
    if line.trim().has('\r') {
      fail Mistake { message: "a CR isn't followed by an LF", line: reader.line }
    }

    reader.read_line(unicode.trim(line.cut_text("//").0)) catch e {
      fail Mistake { ..e, line: e.line else reader.line }
    }
  }

  for _, each in reader.parts {
    if each.ties.first() is some(tie) { fail tie.left_hanging(reader.notes) }
  }

  if reader.notes.is_empty() { fail mistake("the score has no notes") }
  Score(reader.title, reader.notes)
}

fn Reader.read_line(edit self, line: Str) {
  keyword = line.words().first() else return
  rest = line.trim_prefix(keyword).trim()
  match keyword {
    "title" => @title = rest
    "part" => @declare_part(rest)
    "measure" => @begin_measure(rest)
    else => {
      (name, some(music)) = line.cut(':')
        else fail mistake("expected title, part, measure, or music such as \"S: C5 D5\"")

      @read_music(name.trim(), music)
    }
  }
}

fn Reader.declare_part(edit self, declaration: Str) {
  misshapen = mistake("expected a name, a section and a clef, as in \"part T: Tenor, treble8vb\"")
  (label, some(details)) = declaration.cut(':') else fail misshapen
  (section, some(clef)) = details.cut_last(',') else fail misshapen
  name = label.trim()
  if name.is_empty() or section.is_blank() { fail misshapen }
  if @parts.has(name) { fail mistake("there's already a part called {name}") }

  // Such a part's music would be read as the piece's title, and go unchecked.
  if name.words().first() == "title" { fail mistake("a part's name can't begin with \"title\"") }
  @parts[name] = Part { name, section: Section(section.trim()), clef: parse_clef(clef.trim()) }
}

fn Reader.begin_measure(edit self, digits: Str) {
  number = parse_whole(digits) else fail mistake("\"{digits}\" isn't a measure's number")
  var start: Size = 0
  if @measure is some(previous) {
    if number <= previous.number {
      fail mistake("measure {number} can't follow measure {previous.number}")
    }

    length = previous.length else fail mistake("measure {previous.number} needs a note or a rest")
    start = advance(previous.start, length)
  }

  @measure = Measure { number, start }
}

fn Reader.read_music(edit self, name: Str, music: Str) {
  edit voice = @parts.get(name) else fail mistake("there's no part called {name}")
  edit measure = @measure else fail mistake("music has to follow a line such as \"measure 1\"")
  if not measure.parts.add(name) { fail mistake("measure {measure.number} has {name} twice") }

  var at = measure.start
  for event in parse_events(music) {
    match event {
      :clef_change(clef) => voice.clef = clef
      :chord(heads, ticks) => {
        end = advance(at, ticks)
        voice.add_chord(edit @notes, heads, Place { line: @line, measure, start: at, end })
        at = end
      }
    }
  }

  measure.set_length(name, at - measure.start)
}

// Parts that disagree would put notes at the wrong moments, so a measure has just one length.
fn Measure.set_length(edit self, part_name: Str, length: Size) {
  if length == 0 { fail mistake("{part_name} needs a note or a rest") }
  if @length is some(expected) and length != expected {
    lengths = "{beats_text(length)}, but the part above has {beats_text(expected)}"
    fail mistake("the beats of {part_name} in measure {@number} add up to {lengths}")
  }

  @length = length
}

// Lengthens the notes that are tied into the chord, and adds the rest of it as new notes.
fn Part.add_chord(edit self, edit notes: List<Note>, heads: [Notehead], place: Place) {
  var waiting = replace(edit @ties, [])
  for head in heads {
    note = @note(head, place)
    var index = notes.size
    if waiting.find_where(tie => continues(notes[tie.note], note)) is some(found) {
      index = waiting.remove(found).note
      if notes[index].is_optional != note.is_optional {
        fail mistake("the tied {note.written} has to be optional at both ends, or at neither")
      }

      notes[index].end = note.end
    } else {
      notes.push(note)
    }

    if head.is_tied { @ties.push(Tie { note: index, line: place.line }) }
  }

  if waiting.first() is some(tie) { fail tie.left_hanging(notes) }
}

fn Part.note(self, head: Notehead, place: Place) -> Note {
  Note {
    part_name: @name,
    section: @section,
    written: head.written,
    clef: @clef,
    is_optional: head.is_optional,
    measure: place.measure.number,
    offset: place.start - place.measure.start,
    start: place.start,
    end: place.end,
  }
}

fn continues(held: Note, next: Note) -> Bool {
  held.end == next.start and held.height() == next.height()
}

fn Tie.left_hanging(self, notes: [Note]) -> Mistake {
  Mistake {
    message: "the tied {notes[@note].written} isn't followed by the same pitch",
    line: @line,
  }
}

fn advance(tick: Size, length: Size) -> Size {
  Size.of(tick + length) else fail mistake("the piece has too many beats to count")
}
