import ./coverage { Minimum, assess }
import ./planted { draw_planted }
import ./samples { SmallChoir, SmallMinimum, SmallNote, SmallScore }
import ./samples { choir_of, each_layout, score_of, small_choir, small_score }

// Returns each note's singers by name. The notes are in the order that they start.
pub fn suggested(lines: Str, singers: Str, minimum: Minimum = 1) -> List<Text> {
  piece = score_of(lines)
  choir = choir_of(singers)
  suggest(piece, choir, assess(piece, choir, minimum))
    .map(numbers => numbers.map(number => choir.singers[number].name).sorted().join(" "))
}

test "an earlier choice is revised to free a singer from a held note" {
  expect suggested("S1: E5:2 | S2: C5 C4", "Ann,Soprano,C4,A5 Bea,Soprano,D4,F5")
    == ["Bea", "Ann", "Ann"]
}

test "a held note is left open if nobody can stay on it" {
  expect suggested("S1: E5:2 | S2: A5 C4", "Ann,Soprano,D4,A5 Bea,Soprano,C4,F5")
    == ["", "Ann", "Bea"]
}

test "a suggestion can be sung" (
  drawn_people: SmallChoir,
  drawn_notes: SmallScore,
  minimum: SmallMinimum,
) {
  (people, notes) = each_layout(drawn_people, drawn_notes)
  piece = small_score(notes)
  choir = small_choir(people)
  counts = assess(piece, choir, minimum)
  assigned = suggest(piece, choir, counts)
  var busy = Set<(Int, Int)>()
  for index, note in piece.notes {
    expect assigned[index].size <= counts.voices[index]
    for singer in assigned[index] {
      expect can_sing(choir.singers[singer], note)
      for tick in note.start..note.end { expect busy.add((singer, tick)) }
    }
  }
}

test "chords in one rhythm get all of their voices" (
  drawn_people: SmallChoir,
  drawn_notes: SmallScore,
  minimum: SmallMinimum,
) {
  (people, notes) = each_layout(drawn_people, drawn_notes)
  piece =
    small_score(notes.map(note => SmallNote { ..note, start: note.start % 2, extra_length: 0 }))
  choir = small_choir(people)
  counts = assess(piece, choir, minimum)
  for index, numbers in suggest(piece, choir, counts) {
    expect numbers.size == counts.voices[index]
  }
}

test "an optional note gets nobody at a required note's expense" {
  expect suggested("S1: E5:2 | S2: A5 C4?", "Ann,Soprano,D4,A5 Bea,Soprano,C4,F5")
    == ["Bea", "Ann", ""]
}

test "the one singer who reaches a short note isn't suggested for an optional one" {
  expect suggested("S: [G5 E5~] [E5 C4?]", "Ann,Soprano,C4,A5 Bea,Soprano,C4,D5")
    == ["Ann", "", "Bea"]
  expect suggested("S: [C4 D4~] [D4 C5?]", "Ann,Soprano,C4,D5 Bea,Soprano,G4,A5")
    == ["Ann", "", "Bea"]
}

test "a singer isn't spare if a trade would let the required notes use her" {
  // Bea can't reach the E5, but on the C5 she'd free Ann for it. Cat is no help.
  music = "S1: G5 C5 | S2: E5:2 | S3: r C4?"
  expect suggested(music, "Ann,Soprano,C5,A5 Bea,Soprano,C4,C5 Cat,Soprano,C4,C4")[3] == "Cat"
  expect suggested(music, "Ann,Soprano,C5,A5 Bea,Soprano,C4,C5")[3] == ""
}

test "optional notes share those who can be spared, and don't take them all" {
  // The E5 needs one of Ann and Bea, and only Ann can sing the C6.
  music = "S1: [G5 F5] r | S2: E5:2 | S3: r [C5? C6?]"
  choir = each(
    "Ann,Soprano,C5,C6 Bea,Soprano,C5,A5 Cat,Soprano,C5,C5",
    "Cat,Soprano,C5,C5 Bea,Soprano,C5,A5 Ann,Soprano,C5,C6",
  )
  expect suggested(music, choir)[2..] == ["", "Cat", "Ann"]
}

test "later groups get those who are free for them, even while a covered note is open" {
  choir = "Ann,Soprano,D4,A5 Bea,Soprano,C4,F5 Cat,Soprano,C7,C7"
  expect suggested("S1: E5:2 | S2: A5 C4 | S3: C7?:2", choir) == ["", "Ann", "Cat", "Bea"]
  expect suggested("S1: E5:2 | S2: A5 r | S3: C7?:2", choir) == ["Bea", "Ann", "Cat"]
}

test "finds the one answer to a long chain of suspensions" {
  chain = " E5:2".repeat(20)
  music = "S1:{chain} C4:2 r | S2: r{chain} E5:2"
  expect suggested(music, "Ann,Soprano,D4,A5 Bea,Soprano,C4,F5").join(" ")
    == "Bea Ann ".repeat(21).trim()
}

fn unfilled_notes(piece: Score, choir: Choir, minimum: Minimum) -> Int {
  suggest(piece, choir, assess(piece, choir, minimum)).count(numbers => numbers.size < minimum)
}

// The search may miss an answer now and then, so the next two tests have fixed seeds.
test "a tight passage is filled whatever the roster's order, and whoever is borrowed" {
  piece =
    score_of("S1: r {"Eb4:2 F5:2 D4:2 A4:2 ".repeat(12)} | S2: {"Eb4:4 E5:2 Eb4:2 ".repeat(12)} r")
  var ranges = "Eb4,F5 E4,Ab5 C#4,E5 D4,E5 C#4,G5 D4,F5 D4,Eb5".words().list()
  var rng = random.new(1)
  borrowed = each(0..=7)
  for _ in 0..10 {
    rng.shuffle(edit ranges)
    rows = List.filled_by(
      ranges.size,
      at => "N{at},{if at < borrowed { "Alto" } else { "Soprano" }},{ranges[at]},Soprano",
    )
    expect unfilled_notes(piece, choir_of(rows.join(" ")), 3) == 0
  }
}

test "a repeated phrase that has an answer is filled" {
  // In these, the singer who's easiest to move is never the one who has to.
  traps: List<u64> = [2788, 3786, 4384, 4644, 8325, 9383, 9836, 12669, 18596, 19295]
  borrowed = each(0, 3)
  for seed in List.filled_by(300, number => u64(number)) + traps {
    var rng = random.new(seed)
    drawn = draw_planted(edit rng, parts: 2, repeats: 20, with_optional: false)
    expect unfilled_notes(drawn.piece, drawn.choir(borrowed), drawn.minimum) == 0
  }
}
