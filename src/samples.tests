// Short ways for tests to write a choir and a score.
import ./notation
import ./pitch { Letter, Octave, Pitch }
import ./roster
import ./score { Note, Score }
import ./singers { Choir, Section, Singer }

pub const header = "name,section,lowest,highest,available\n"
pub const helps_header = "name,section,lowest,highest,available,helps\n"

// Writes a roster of available singers from text such as "Fay,Alto,F3,D5,Tenor Hal,Tenor,C3,G4".
// A fifth cell has the sections that she helps.
pub fn roster_text(singers: Str) -> Text {
  rows = singers.words().map(singer => {
    cells = singer.split(',').list()
    "{cells[..4].join(",")},yes,{cells[4..].join(",")}\n"
  })

  helps_header + rows.join("")
}

// Reads a roster's text, and returns its singers in the order of its rows.
pub fn singers_in(text: Str) -> List<Singer> { roster.parse("choir.csv", text).singers }

pub fn choir_of(singers: Str) -> Choir { Choir(singers_in(roster_text(singers))) }

// Writes one measure from text such as "S1: E5:2 | S2: C5 B4 | T: C4 r". A part's first letter
// gives its section, and every part sounds as it's written.
pub fn score_text(lines: Str) -> Text {
  var text = "measure 1\n"
  for line in lines.split('|') {
    name = line.cut(':').0.trim()
    section = ["Soprano", "Alto", "Tenor"].first_where(each => each[0] == name[0])
      else panic("a part's name begins with S, A or T")
    text += "part {name}: {section}, treble\n{line}\n"
  }

  text
}

pub fn score_of(lines: Str) -> Score { notation.parse(score_text(lines)) }

// Generated music has few pitches and beats, so that its notes often compete for singers.
pub type Step = Int where 0 <= it <= 3
pub data SmallSinger { one_end: Step, other_end: Step, is_alto: Bool, helps: Bool }
pub data SmallNote { step: Step, start: Step, extra_length: Step, is_optional: Bool, is_alto: Bool }
pub type SmallChoir = List<SmallSinger> where it.size <= 4
pub type SmallScore = List<SmallNote> where it.size <= 6
pub type SmallMinimum = Int where 1 <= it <= 3

// Has a test run twice: with tenors only, who compete the most, and with the altos that were drawn.
pub fn each_layout(people: SmallChoir, notes: SmallScore) -> (SmallChoir, SmallScore) {
  if each(false, true) { return (people, notes) }
  (
    people.map(singer => SmallSinger { ..singer, is_alto: false, helps: false }),
    notes.map(note => SmallNote { ..note, is_alto: false }),
  )
}

fn small_section(is_alto: Bool) -> Section {
  Section(if is_alto { "Alto" } else { "Tenor" })
}

fn small_pitch(step: Step, octave: Octave) -> Pitch {
  Pitch { letter: Letter.all[step], accidental: :natural, octave }
}

pub fn small_choir(ranges: SmallChoir) -> Choir {
  Choir(List.filled_by(ranges.size, index => Singer {
    name: "Singer {index}",
    section: small_section(ranges[index].is_alto),
    lowest: small_pitch(min(ranges[index].one_end, ranges[index].other_end), 3),
    highest: small_pitch(max(ranges[index].one_end, ranges[index].other_end), 3),
    is_available: true,
    helps: if ranges[index].helps { [small_section(not ranges[index].is_alto)] } else { [] },
  }))
}

pub fn small_score(notes: SmallScore) -> Score {
  Score(none, notes.map(note => Note {
    part_name: "T",
    section: small_section(note.is_alto),
    written: small_pitch(note.step, 4),
    clef: :treble8vb,
    is_optional: note.is_optional,
    measure: 1,
    offset: note.start,
    start: note.start,
    end: note.start + note.extra_length + 1,
  }))
}
