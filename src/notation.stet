// Reads a score in the notation that README.md describes.
part rules/notation, proofs/notation

import unicode
import ./beats { beats_text, parse_whole }
import ./events { Event, Notehead, are_distinct, parse_clef, parse_events, spells_music }
import ./mistakes { Mistake, mistake }
import ./pitch { Clef, WrittenPitch }
import ./score { Note, Score }
import ./singers { Section }

// A note that has to go on in its part's next chord, and the line that said so.
type Tie { note: Size, line: Int }
type Part { name: Text, section: Section, clef: Clef, ties: List<Tie> = [] }

// A measure gets its length from its first line of music.
type Measure { number: Size, start: Size, length: Size? = none, parts: Set<Text> = Set() }

// Where a chord is, in the file and in the piece.
type Place { line: Int, measure: read Measure, start: Size, end: Size }

type Reader {
  line: Int = 0,
  title: Text? = none,
  parts: Map<Text, Part> = Map(),
  measure: Measure? = none,
  notes: List<Note> = [],
  statements: ProofOnly<List<Statement>> = proof_only([]),  // one for each line so far
}

pub fn parse(text: Str) -> Score {
  // The piece has just the notes that are written, each in its place. That a valid score is
  // accepted, and a faulty one refused, is only tested.
  claim if succeeds {
    any statements: List<Statement> {
      spells_lines(text.trim_prefix("\u{feff}").lines(), statements)
        and is_reading_of(result, statements)
        and misses_nothing(result, statements)
    }
  }

  var reader = Reader {}
  lines = text.trim_prefix("\u{feff}").lines()
  for index, line in lines {
    invariant reader.is_faithful() and spells_lines(lines[..index], reader.statements)

    reader.line = index + 1
    if reader.hides_music(line) {
      message = "// starts a comment, so the music after it wouldn't be checked; leave out a pause mark, or put a word in the comment"
      fail Mistake { message, line: reader.line }
    }

    reader.read_line(without_comment(line)) catch e {
      fail Mistake { ..e, line: e.line else reader.line }
    }
  }

  for _, each in reader.parts {
    if each.ties.first() is some(tie) { fail tie.left_hanging(reader.notes) }
  }

  if reader.notes.is_empty() { fail mistake("the score has no notes") }
  spec finished = reader
  piece = Score(reader.title, reader.notes)
  proof reading_is_complete(finished, piece)
  piece
}

// Whether this is a part's line, and has just music after some //, which is how a pause is marked.
fn Reader.hides_music(self, line: Str) -> Bool {
  (kept, some(comment)) = line.cut_text("//") else return false
  (name, some(_)) = unicode.trim(kept).cut(':') else return false

  // A third slash makes a // with the second.
  @parts.has(name.trim()) and comment.split_text("//").any(text => is_music(text.trim_prefix("/")))
}

fn is_music(text: Str) -> Bool {
  found = parse_events(unicode.trim(text)) catch _ { return false }
  found.any(event => event is :chord(_, _))
}

// Refuses a line where what's skipped may have been meant as music.
fn without_comment(line: Str) -> Str {
  claim if succeeds { result == unicode.trim(line.cut_text("//").0) }

  // An editor may show a line break there, and a comment or a title would hide what follows it.
  for char in unicode.trim(line).chars {
    if is_line_break(char) {
      fail mistake("a line has to end with LF or CR LF, not U+{Int(char).hex(4).upper_ascii()}")
    }
  }

  (kept, comment) = line.cut_text("//")
  if comment is not none and kept.bytes.last() is some('0'..='9') {
    fail mistake(
      "there's a // right after a digit; write one / in a fraction, or a space before a comment"
    )
  }

  unicode.trim(kept)
}

fn is_line_break(char: Char) -> Bool {
  char is '\n' | '\r' | '\u{b}' | '\u{c}' | '\u{85}' | '\u{2028}' | '\u{2029}'
}

fn Reader.read_line(edit self, line: Str) {
  proved require @is_faithful()
  claim if succeeds { @follows(old self) and spells_line(line, @latest()) }

  keyword = line.words().first() else {
    @statements = proof_only(@statements + [:no_music])
    return
  }

  rest = line.trim_prefix(keyword).trim()
  match keyword {
    "title" => {
      @title = rest
      @statements = proof_only(@statements + [:no_music])
    }
    "part" => @declare_part(rest)
    "measure" => @begin_measure(rest)
    else => {
      (name, some(music)) = line.cut(':')
        else fail mistake("expected title, part, measure, or music such as \"S: C5 D5\"")

      @read_music(name.trim(), music)
    }
  }
}

fn Reader.declare_part(edit self, declaration: Str) {
  proved require @is_faithful()
  claim if succeeds {
    @follows(old self) and spells_declaration(declaration, @latest())
  }

  misshapen = mistake("expected a name, a section and a clef, as in \"part T: Tenor, treble8vb\"")
  (label, some(details)) = declaration.cut(':') else fail misshapen
  (section, some(clef)) = details.cut_last(',') else fail misshapen
  name = label.trim()
  if name.is_empty() or section.is_blank() { fail misshapen }
  if @parts.has(name) { fail mistake("there's already a part called {name}") }

  // Such a part's music would be read as the piece's title, and go unchecked.
  if unicode.words(name).first() == "title" {
    fail mistake("a part's name can't begin with \"title\"")
  }

  voice = Part { name, section: Section(section.trim()), clef: parse_clef(clef.trim()) }
  @statements = proof_only(@statements + [:declaration(name, voice.section.name, voice.clef)])
  @parts[name] = voice
}

fn Reader.begin_measure(edit self, digits: Str) {
  proved require @is_faithful()
  claim if succeeds {
    @follows(old self) and @latest() is :barline(given) and given == value_of_digits(digits, 10)
  }

  number = parse_whole(digits) else fail mistake("\"{digits}\" isn't a measure's number")
  var start: Size = 0
  if @measure is some(previous) {
    if number <= previous.number {
      fail mistake("measure {number} can't follow measure {previous.number}")
    }

    length = previous.length else fail mistake("measure {previous.number} needs a note or a rest")
    start = advance(previous.start, length)
  }

  @measure = Measure { number, start }
  @statements = proof_only(@statements + [:barline(number)])
}

fn Reader.read_music(edit self, name: Str, music: Str) {
  proved require @is_faithful()
  claim if succeeds {
    @follows(old self)
      and @latest() is :music(singing, sung)
      and singing == name
      and spells_music(music, sung)
  }

  spec above = sheet_of(@statements)
  edit voice = @parts.get(name) else fail mistake("there's no part called {name}")
  edit measure = @measure else fail mistake("music has to follow a line such as \"measure 1\"")
  if not measure.parts.add(name) { fail mistake("measure {measure.number} has {name} twice") }

  var at = measure.start
  events = parse_events(music)
  for done, event in events {
    spec sheet = with_music(above, name, events[..done])

    invariant sheet.measure == measure.number
      and sheet.barline == measure.start
      and sheet.now == at >= measure.start
    invariant voice.name == name and sheet.staves.get(name) == voice.staff()
    invariant every other: Text {
      other == name or sheet.staves.get(other) == above.staves.get(other)
    }

    invariant has_notes(@notes, joined(sheet.heads))
      and has_ties(name, voice.ties, joined(sheet.heads))
    invariant only_changes(name, joined(above.heads), joined(sheet.heads))

    match event {
      :clef_change(clef) => voice.clef = clef
      :chord(heads, ticks) => {
        end = advance(at, ticks)
        place = Place { line: @line, measure, start: at, end }
        prove with_music(above, name, events[..done + 1]).heads
          == sheet.heads + voice.written_chord(heads, place)
        voice.add_chord(edit @notes, heads, place, proof_only(sheet.heads))
        at = end
      }
    }
  }

  measure.set_length(name, at - measure.start)
  @statements = proof_only(@statements + [:music(name, events)])
}

// Parts that disagree would put notes at the wrong moments, so a measure has just one length.
fn Measure.set_length(edit self, part_name: Str, length: Size) {
  if length == 0 { fail mistake("{part_name} needs a note or a rest") }
  if @length is some(expected) and length != expected {
    lengths = "{beats_text(length)}, but the part above has {beats_text(expected)}"
    fail mistake("the beats of {part_name} in measure {@number} add up to {lengths}")
  }

  @length = length
}

// Lengthens the notes that are tied into the chord, and adds the rest of it as new notes.
fn Part.add_chord(
  edit self,
  edit notes: List<Note>,
  heads: [Notehead],
  place: Place,
  above: ProofOnly<List<Written>>,
) {
  proved require are_distinct(heads) and place.start < place.end
  proved require has_notes(notes, joined(above)) and has_ties(@name, @ties, joined(above))
  spec chord = (old self).written_chord(heads, place)
  claim self == Part { ..old self, ties: @ties }
  claim if succeeds {
    has_notes(notes, joined(above + chord))
      and has_ties(@name, @ties, joined(above + chord))
      and only_changes(@name, joined(above), joined(above + chord))
  }

  prove is_chord(@name, chord)
  var waiting = replace(edit @ties, [])
  for done, head in heads {
    spec held = joined(above + chord[..done])

    invariant has_notes(notes, held) and only_changes(@name, joined(above), held)
    invariant is_mid_chord(@name, waiting, @ties, held, chord, done)

    prove joined(above + chord[..done + 1]) == with_head(held, chord[done])
    note = @note(head, place)
    var index = notes.size
    if waiting.find_where(tie => continues(notes[tie.note], note)) is some(found) {
      index = waiting[found].note
      if notes[index].is_optional != note.is_optional {
        fail mistake("the tied {note.written} has to be optional at both ends, or at neither")
      }

      prove is_tied_into(held[index], chord[done])
      proof lengthens(@name, waiting, @ties, held, chord, done, found, Tie {
        note: index,
        line: place.line,
      })

      _ = waiting.remove(found)
      notes[index].end = note.end
    } else {
      prove every tie in waiting { not is_tied_into(held[tie.note], chord[done]) }
      proof adds(@name, waiting, @ties, held, chord, done, Tie { note: index, line: place.line })
      notes.push(note)
    }

    if head.is_tied { @ties.push(Tie { note: index, line: place.line }) }
  }

  if waiting.first() is some(tie) { fail tie.left_hanging(notes) }
}

fn Part.note(self, head: Notehead, place: Place) -> Note {
  Note {
    part_name: @name,
    section: @section,
    written: head.written,
    clef: @clef,
    is_optional: head.is_optional,
    measure: place.measure.number,
    offset: place.start - place.measure.start,
    start: place.start,
    end: place.end,
  }
}

fn continues(held: Note, next: Note) -> Bool {
  held.end == next.start and held.height() == next.height()
}

fn Tie.left_hanging(self, notes: [Note]) -> Mistake {
  Mistake {
    message: "the tied {notes[@note].written} isn't followed by the same pitch",
    line: @line,
  }
}

fn advance(tick: Size, length: Size) -> Size {
  Size.of(tick + length) else fail mistake("the piece has too many beats to count")
}
