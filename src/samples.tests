// Short ways for tests to write a choir and a score.
import ./notation
import ./pitch { Letter, Octave, Pitch }
import ./roster
import ./score { Note, Score }
import ./singers { Choir, Section, Singer }

// Makes available sopranos from text such as "Ann,C4,A5 Bea,C4,F5".
pub fn sopranos(ranges: Str) -> Choir {
  rows = ranges.words().map(range => "{range},Soprano,yes\n")
  roster.parse("name,lowest,highest,section,available\n" + rows.join(""))
}

// Makes one measure, with a soprano part for each piece of text such as "E5:2 | C5 B4".
pub fn soprano_lines(lines: Str) -> Score {
  var text = "measure 1\n"
  for index, music in lines.split('|').list() {
    text += "part S{index + 1}: Soprano, treble\nS{index + 1}: {music}\n"
  }

  notation.parse(text)
}

// Makes available singers from text such as "Fay,Alto,F3,D5,Tenor Hal,Tenor,C3,G4,".
pub fn choir_of(rows: Str) -> Choir {
  roster.parse(
    "name,section,lowest,highest,helps,available\n"
      + rows.words().map(row => "{row},yes\n").join("")
  )
}

// Makes one measure from text such as "A: E4 r | T: C4:2". Every part sounds as it's written.
pub fn score_of(lines: Str) -> Score {
  parts = "part S: Soprano, treble\npart A: Alto, treble\npart T: Tenor, treble\n"
  notation.parse(parts + "measure 1\n" + lines.replace("|", "\n"))
}

// Generated music has few pitches and beats, so that its notes often compete for singers.
pub type Step = Int where 0 <= it <= 3
pub data SmallSinger { one_end: Step, other_end: Step, is_alto: Bool, helps: Bool }
pub data SmallNote { step: Step, start: Step, extra_length: Step, is_optional: Bool, is_alto: Bool }
pub type SmallChoir = List<SmallSinger> where it.size <= 4
pub type SmallScore = List<SmallNote> where it.size <= 6
pub type SmallMinimum = Int where 1 <= it <= 3

// Has a test run twice: with tenors only, who compete the most, and with the altos that were drawn.
pub fn each_layout(people: SmallChoir, notes: SmallScore) -> (SmallChoir, SmallScore) {
  if each(false, true) { return (people, notes) }
  (
    people.map(singer => SmallSinger { ..singer, is_alto: false, helps: false }),
    notes.map(note => SmallNote { ..note, is_alto: false }),
  )
}

fn small_section(is_alto: Bool) -> Section {
  Section(if is_alto { "Alto" } else { "Tenor" })
}

fn small_pitch(step: Step, octave: Octave) -> Pitch {
  Pitch { letter: Letter.all[step], accidental: :natural, octave }
}

pub fn small_choir(ranges: SmallChoir) -> Choir {
  Choir(List.filled_by(ranges.size, index => Singer {
    name: "Singer {index}",
    section: small_section(ranges[index].is_alto),
    lowest: small_pitch(min(ranges[index].one_end, ranges[index].other_end), 3),
    highest: small_pitch(max(ranges[index].one_end, ranges[index].other_end), 3),
    is_available: true,
    helps: if ranges[index].helps { [small_section(not ranges[index].is_alto)] } else { [] },
  }))
}

pub fn small_score(notes: SmallScore) -> Score {
  Score(none, notes.map(note => Note {
    part_name: "T",
    section: small_section(note.is_alto),
    written: small_pitch(note.step, 4),
    clef: :treble8vb,
    is_optional: note.is_optional,
    measure: 1,
    offset: note.start,
    start: note.start,
    end: note.start + note.extra_length + 1,
  }))
}
