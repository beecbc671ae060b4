import ./assignments { suggest, suggested }
import ./coverage { assess }
import ./planted { draw_planted }
import ./samples { SmallChoir, SmallMinimum, SmallScore }
import ./samples { small_choir, small_score }

test "a helper isn't suggested while she's holding a note of her own section" {
  choir = "Fay,Alto,F3,C5,Tenor Gia,Alto,G3,D5 Hal,Tenor,C3,G4"
  expect suggested("A: E4:2 | T: C4 A4", choir) == ["Gia", "Hal", "Fay"]
}

test "two sections don't swap singers if each can manage alone" {
  choir = "Fay,Alto,F3,G4,Tenor Hal,Tenor,C3,A4,Alto"
  expect suggested("A: E4 F4? | T: C4 D4?", choir) == ["Fay", "Hal", "Fay", "Hal"]
}

test "a section regroups before it asks for help" {
  choir = "Ann,Soprano,C4,F5 Bea,Soprano,D4,A5 Fay,Alto,F3,D5,Soprano"
  expect suggested("S: [E5~ C5?] [E5 C4?]", choir) == ["Bea", "Ann", "Ann"]
}

test "a section regroups even if help is needed elsewhere, then or later" {
  sopranos = "Ann,Soprano,Eb4,F#4 Bea,Soprano,E4,Ab4 Cat,Soprano,D4,F#4 Dee,Soprano,F4,Bb4"
  music = "S1: [F#4 E4?]:4 C5 | S2: Ab4 F4:2 E4 r | S3: F#4?:2 F#4:2 r | T: C3:5"
  expect suggested(music, "{sopranos} Fay,Alto,F3,D5,Soprano Ned,Bass,E2,C4,Tenor")
    == ["Dee", "Cat", "Bea", "Ann", "Ned", "Bea", "Ann", "Bea", "Fay"]
}

test "an optional note can have a helper, however large the minimum is" {
  expect suggested("T: C4?", "Fay,Alto,F3,D5,Tenor", Int.max_value()) == ["Fay"]
}

test "a helper can save a trade" {
  choir = "Ann,Soprano,D4,A5 Bea,Soprano,C4,F5 Fay,Alto,C4,C4,Soprano"
  expect suggested("S: [E5~ A5] [E5 C4]", choir) == ["Bea", "Ann", "Fay"]
}

test "a trade across sections leaves the held note open, whichever section has it" {
  choir = "Fay,Alto,F3,E4,Tenor Gia,Alto,C4,D5,Tenor"
  expect suggested("A: D4:2 | T: F3 A4", choir) == ["", "Fay", "Gia"]
  expect suggested("T: D4:2 | A: F3 A4", choir) == ["", "Fay", "Gia"]
}

test "an open note doesn't keep an optional one from a singer who's of no use to it" {
  choir = "Fay,Alto,F3,E4,Tenor Gia,Alto,C4,D5,Tenor Ida,Alto,C5,C5 Ann,Soprano,C6,C6,Alto"
  expect suggested("T: D4:2 D4? | A: [F3 C5?] A4 r | S: C6?:3", choir)
    == ["", "Fay", "Ida", "Ann", "Gia", "Fay"]
}

test "a singer whom another section's short note could use isn't on an optional one" {
  // The held A4 is short whatever happens, but could use Fay on its second beat.
  music = "A: E4 G3? | T: A4:2"
  expect suggested(music, "Fay,Alto,F3,D5,Tenor") == ["Fay", "", ""]
  expect suggested(music, "Fay,Alto,F3,D5,Tenor Hal,Tenor,C3,C4,Alto") == ["Fay", "", "Hal"]
}

test "no helper is named if the same counts can be filled without help" (
  people: SmallChoir,
  notes: SmallScore,
  minimum: SmallMinimum,
) {
  piece = small_score(notes)
  choir = small_choir(people)
  counts = assess(piece, choir, minimum)
  unhelped = choir.without_help()
  own = suggest(piece, unhelped, assess(piece, unhelped, minimum))
  if own.map(numbers => numbers.size) != counts.voices { return }

  // An optional note can't keep its own singer if another section's short note could use her.
  if not counts.passes() and piece.notes.any(note => note.is_optional) { return }
  for index, numbers in suggest(piece, choir, counts) {
    expect numbers.size == counts.voices[index]
    expect numbers.all(number => choir.singers[number].is_in(piece.notes[index].section))
  }
}

test "no helper is named in a tight passage that's filled when nobody helps" (seed: u64) {
  var rng = random.new(seed)
  for parts in 2..=5 {
    drawn = draw_planted(edit rng, parts, repeats: 3, with_optional: true)
    choir = drawn.choir(borrowed: 0, others: "Fay,Alto,F3,D5,Soprano")
    unhelped = choir.without_help()
    own = suggest(drawn.piece, unhelped, assess(drawn.piece, unhelped, drawn.minimum))
    if own.any(numbers => numbers.size < drawn.minimum) { continue }

    counts = assess(drawn.piece, choir, drawn.minimum)
    for numbers in suggest(drawn.piece, choir, counts) {
      expect numbers.size == drawn.minimum
      expect numbers.all(number => choir.singers[number].name != "Fay")
    }
  }
}
