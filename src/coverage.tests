import ./samples { SmallChoir, SmallMinimum, SmallNote, SmallScore, SmallSinger }
import ./samples { choir_of, each_layout, score_of, small_choir, small_score }

fn counted(lines: Str, singers: Str, minimum: Minimum) -> List<Size> {
  assess(score_of(lines), choir_of(singers), minimum).voices
}

test "a held note keeps its singer until it ends, and no longer" {
  expect counted("S1: E5:2 r | S2: r C5 C5", "Ann,Soprano,C4,A5", 1) == [1, 0, 1]
  expect counted("S1: E5:1/3 E5:1/3 E5:1/3 r | S2: r C5", "Ann,Soprano,C4,A5", 1) == [1, 1, 1, 1]
}

test "two parts in unison each need their own singers" {
  expect counted("S1: C5 | S2: C5", "Ann,Soprano,C4,A5", 1) == [1, 0]
}

test "a note that can't be covered doesn't spoil one that can" {
  expect counted("S: [A5 C5]", "Ann,Soprano,C4,A5 Bea,Soprano,C4,F5", 2) == [0, 2]
}

test "of two notes that compete, the one that starts first is covered, then the one written first" {
  expect counted("S1: r C5 | S2: E5:2", "Ann,Soprano,C4,A5", 1) == [1, 0]
  together = each("S: [C5 E5]", "S: [E5 C5]", "S: [C5? E5?]", "S1: E5 | S2: C5:1")
  expect counted(together, "Ann,Soprano,C4,A5", 1) == [1, 0]

  // A note that has lost to an earlier one doesn't stand in the way of a later one.
  expect counted("S1: C5:2 C5:2 | S2: r E5:2 r", "Ann,Soprano,C4,A5", 1) == [1, 0, 1]
}

test "an optional note gives way to a required one that starts later or is short anyway" {
  expect counted("S1: E5?:2 | S2: r C5", "Ann,Soprano,C4,A5", 1) == [0, 1]
  expect counted("S: [C5? A5]", "Ann,Soprano,C4,A5 Bea,Soprano,C4,F5", 2) == [1, 1]
  expect counted("S1: C5:2 r | S2: r C5:2 | S3: r:2 C5?", "Ann,Soprano,C5,C5", 1) == [1, 0, 0]
}

test "the required notes are rearranged to cover an optional one" {
  expect counted("S: [E5 C4?]", "Ann,Soprano,C4,F5 Bea,Soprano,E4,A5", 1) == [1, 1]
}

test "a minimum can be far more than the choir" {
  expect counted("S: C5", "Ann,Soprano,C4,A5 Bea,Soprano,C4,F5", Int.max_value()) == [2]
}

// Returns the counts with no help, and then the final ones.
fn helped(lines: Str, singers: Str, minimum: Minimum) -> Text {
  counts = assess(score_of(lines), choir_of(singers), minimum)
  "{counts.alone.map(count => "{count}").join(" ")} -> {counts.voices.map(count => "{count}").join(" ")}"
}

test "a helper's own section comes first, even if it's later or short" {
  choir = "Fay,Alto,F3,D5,Tenor Hal,Tenor,C3,G4"
  expect helped("T: A4:2 A4:2 | A: r E4 r:2", choir, 1) == "0 1 0 -> 0 1 1"
  expect helped("T: C4 | A: E4", choir, 2) == "1 1 -> 1 1"
}

test "help lowers no count within a section either" {
  // The A4 could be covered, but only by taking Hal from the G3.
  choir = "Fay,Alto,A4,D5,Tenor Hal,Tenor,C3,A4"
  expect helped("T: [G3 A4]", choir, 2) == "1 0 -> 1 1"
}

test "help covers what it can in order, and then the rest get what's left" {
  choir = "Fay,Alto,F3,D5,Tenor Gia,Alto,F3,D5,Tenor Ida,Alto,F3,D5,Tenor Hal,Tenor,C3,C3"
  expect helped("T: [G4 A4 B4]", choir, 2) == "0 0 0 -> 2 1 0"
  expect helped("T: [G4 A4 F3]", choir + " Ian,Tenor,F3,F3", 2) == "0 0 1 -> 2 0 2"
}

test "an optional note may have helpers, and gives way to any section's required notes" {
  choir = "Fay,Alto,F3,D5,Tenor Hal,Tenor,C3,G4"
  expect helped("A: E4? r | T: A4 A4?", choir, 1) == "0 0 0 -> 0 1 1"

  // The held A4 is short whatever happens, but could use Fay on its second beat.
  expect helped("A: E4 F4? | T: A4:2", choir, 1) == "1 0 0 -> 1 0 0"
}

fn model_suits(singer: SmallSinger, note: SmallNote) -> Bool {
  (singer.helps or singer.is_alto == note.is_alto)
    and (note.step - singer.one_end) * (note.step - singer.other_end) <= 0
}

// The model tries every way to put the singers on the notes that sound at one beat.
fn model_divides(
  people: [SmallSinger],
  notes: [SmallNote],
  edit lacking: List<Int>,
  beat: Int,
) -> Bool {
  var is_complete = true
  for index, note in notes {
    if lacking[index] > 0 and note.start <= beat <= note.start + note.extra_length {
      is_complete = false
      singer = people.first() else return false
      if not model_suits(singer, note) { continue }
      lacking[index] -= 1
      works = model_divides(people[1..], notes, edit lacking, beat)
      lacking[index] += 1
      if works { return true }
    }
  }

  is_complete or model_divides(people[1..], notes, edit lacking, beat)
}

fn model_can_sing(people: [SmallSinger], notes: [SmallNote], wanted: fn(Int) -> Int) -> Bool {
  var lacking = List.filled_by(notes.size, index => wanted(index))
  for beat in 0..7 {
    if not model_divides(people, notes, edit lacking, beat) { return false }
  }

  true
}

// Returns the most voices that the required notes get at one beat, of every way to put the singers
// on the notes that leaves no optional one lacking. It's none if there's no such way.
fn model_most_required(
  people: [SmallSinger],
  notes: [SmallNote],
  edit lacking: List<Int>,
  beat: Int,
) -> Int? {
  var open = List<Int>()
  for index, note in notes {
    if lacking[index] > 0 and note.start <= beat <= note.start + note.extra_length {
      open.push(index)
    }
  }

  singer = people.first()
    else return if open.any(index => notes[index].is_optional) { none } else { 0 }
  var totals = List<Int>()
  if model_most_required(people[1..], notes, edit lacking, beat) is some(rest) { totals.push(rest) }
  for index in open {
    note = notes[index]
    if not model_suits(singer, note) { continue }
    lacking[index] -= 1
    if model_most_required(people[1..], notes, edit lacking, beat) is some(rest) {
      totals.push(rest + Int(not note.is_optional))
    }

    lacking[index] += 1
  }

  totals.max()
}

// Whether the required notes can have as many voices with the optional ones as without them.
fn model_can_spare(
  people: [SmallSinger],
  notes: [SmallNote],
  minimum: Int,
  wanted: fn(Int) -> Int,
) -> Bool {
  var required = notes.map(note => if note.is_optional { 0 } else { minimum })
  var both =
    List.filled_by(notes.size, at => if notes[at].is_optional { wanted(at) } else { minimum })
  for beat in 0..7 {
    if model_most_required(people, notes, edit both, beat)
        != model_most_required(people, notes, edit required, beat) {
      return false
    }
  }

  true
}

test "agrees with trying every division" (
  drawn_people: SmallChoir,
  drawn_notes: SmallScore,
  minimum: SmallMinimum,
) {
  (people, notes) = each_layout(drawn_people, drawn_notes.sorted_by(note => note.start))
  choir = small_choir(people)
  voices = assess(small_score(notes), choir, minimum).voices
  expect model_can_sing(people, notes, index => voices[index])
  expect model_can_spare(people, notes, minimum, index => voices[index])

  unhelped = small_choir(people.map(singer => SmallSinger { ..singer, helps: false }))
  alone = assess(small_score(notes), unhelped, minimum).voices
  var required = List<Size>()
  for index, note in notes {
    if not note.is_optional { required.push(voices[index]) }
    expect note.is_optional or voices[index] >= alone[index]
    if voices[index] < minimum {
      more = List.filled_by(voices.size, other => voices[other] + Int(other == index))
      expect not model_can_sing(people, notes, other => more[other])
        or (note.is_optional and not model_can_spare(people, notes, minimum, other => more[other]))
    }
  }

  expect required.all(count => count == minimum)
    == model_can_sing(people, notes, index => if notes[index].is_optional { 0 } else { minimum })
  expect required
    == assess(small_score(notes.filter(note => not note.is_optional)), choir, minimum).voices
}
