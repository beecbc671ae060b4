import random
import server/scenarios { CommandResult }
import ./checker { draw_input, table_rows }
import ./coverage { Minimum, assess }
import ./division { can_sing }
import ./main { Files }
import ./model
import ./planted { draw_planted }
import ./samples { SmallChoir, SmallMinimum, SmallNote, SmallScore }
import ./samples { choir_of, each_layout, score_of, score_text, small_choir, small_score }
import ./samples { header, helps_header, roster_text }

// Returns each note's singers by name. The notes are in the order that they start.
pub fn suggested(lines: Str, singers: Str, minimum: Minimum = 1) -> List<Text> {
  piece = score_of(lines)
  choir = choir_of(singers)
  suggest(piece, choir, assess(piece, choir, minimum))
    .map(numbers => numbers.map(number => choir.singers[number].name).sorted().join(" "))
}

test "an earlier choice is revised to free a singer from a held note" {
  expect suggested("S1: E5:2 | S2: C5 C4", "Ann,Soprano,C4,A5 Bea,Soprano,D4,F5")
    == ["Bea", "Ann", "Ann"]
}

test "a held note is left open if nobody can stay on it" {
  expect suggested("S1: E5:2 | S2: A5 C4", "Ann,Soprano,D4,A5 Bea,Soprano,C4,F5")
    == ["", "Ann", "Bea"]
}

test "a trade during a held note gets a caution, and shows in the suggestions" with scenarios {
  files = Files {
    score: score_text("S: [E5~ A5] [E5 C4]"),
    roster: roster_text("Ann,Soprano,D4,A5 Bea,Soprano,C4,F5"),
  }

  ran = files.check("--assign")
  expect ran.exit_code == 0 and ran.stdout.ends_with("""
    Suggested singers:
      Measure 1  beat 1  S  E5  nobody (1 left open)
                 beat 1  S  A5  Ann
                 beat 2  S  C4  Bea

    Covered, but singers may have to trade places during a held note:
      Measure 1  beat 1  S  E5  found 0 of 1 without a trade

    PASS: every required note has enough voices.

    """)
  expect files.check().stdout.contains("found 0 of 1 without a trade")
}

test "an optional note gets no caution" with scenarios {
  expect Files {}.check().stdout
    .ends_with("available\n\nPASS: every required note has enough voices.\n")
}

test "a suggestion can be sung" (
  drawn_people: SmallChoir,
  drawn_notes: SmallScore,
  minimum: SmallMinimum,
) {
  (people, notes) = each_layout(drawn_people, drawn_notes)
  piece = small_score(notes)
  choir = small_choir(people)
  counts = assess(piece, choir, minimum)
  assigned = suggest(piece, choir, counts)
  var busy = Set<(Int, Int)>()
  for index, note in piece.notes {
    expect assigned[index].size <= counts.voices[index]
    for singer in assigned[index] {
      expect can_sing(choir.singers[singer], note)
      for tick in note.start..note.end { expect busy.add((singer, tick)) }
    }
  }
}

test "chords in one rhythm get all of their voices" (
  drawn_people: SmallChoir,
  drawn_notes: SmallScore,
  minimum: SmallMinimum,
) {
  (people, notes) = each_layout(drawn_people, drawn_notes)
  piece =
    small_score(notes.map(note => SmallNote { ..note, start: note.start % 2, extra_length: 0 }))
  choir = small_choir(people)
  counts = assess(piece, choir, minimum)
  for index, numbers in suggest(piece, choir, counts) {
    expect numbers.size == counts.voices[index]
  }
}

test "an optional note gets nobody at a required note's expense" {
  expect suggested("S1: E5:2 | S2: A5 C4?", "Ann,Soprano,D4,A5 Bea,Soprano,C4,F5")
    == ["Bea", "Ann", ""]
}

test "the one singer who reaches a short note isn't suggested for an optional one" {
  expect suggested("S: [G5 E5~] [E5 C4?]", "Ann,Soprano,C4,A5 Bea,Soprano,C4,D5")
    == ["Ann", "", "Bea"]
  expect suggested("S: [C4 D4~] [D4 C5?]", "Ann,Soprano,C4,D5 Bea,Soprano,G4,A5")
    == ["Ann", "", "Bea"]
}

test "a singer isn't spare if a trade would let the required notes use her" {
  // Bea can't reach the E5, but on the C5 she'd free Ann for it. Cat is no help.
  music = "S1: G5 C5 | S2: E5:2 | S3: r C4?"
  expect suggested(music, "Ann,Soprano,C5,A5 Bea,Soprano,C4,C5 Cat,Soprano,C4,C4")[3] == "Cat"
  expect suggested(music, "Ann,Soprano,C5,A5 Bea,Soprano,C4,C5")[3] == ""
}

test "optional notes share those who can be spared, and don't take them all" {
  // The E5 needs one of Ann and Bea, and only Ann can sing the C6.
  music = "S1: [G5 F5] r | S2: E5:2 | S3: r [C5? C6?]"
  choir = each(
    "Ann,Soprano,C5,C6 Bea,Soprano,C5,A5 Cat,Soprano,C5,C5",
    "Cat,Soprano,C5,C5 Bea,Soprano,C5,A5 Ann,Soprano,C5,C6",
  )
  expect suggested(music, choir)[2..] == ["", "Cat", "Ann"]
}

test "later groups get those who are free for them, even while a covered note is open" {
  choir = "Ann,Soprano,D4,A5 Bea,Soprano,C4,F5 Cat,Soprano,C7,C7"
  expect suggested("S1: E5:2 | S2: A5 C4 | S3: C7?:2", choir) == ["", "Ann", "Cat", "Bea"]
  expect suggested("S1: E5:2 | S2: A5 r | S3: C7?:2", choir) == ["Bea", "Ann", "Cat"]
}

test "an optional note is suggested beside a required one that has a caution" with scenarios {
  score = score_text("S1: E5:2 | S2: A5 C4 | S3: C6?:2")
  roster = roster_text("Ann,Soprano,D4,A5 Bea,Soprano,C4,F5 Cat,Soprano,B5,D6")
  stdout = """
    Each note needs 1 voice.
      Soprano: 3 of 3 available

    Suggested singers:
      Measure 1  beat 1  S1  E5  nobody (1 left open)
                 beat 1  S2  A5  Ann
                 beat 1  S3  C6  Cat
                 beat 2  S2  C4  Bea

    Covered, but singers may have to trade places during a held note:
      Measure 1  beat 1  S1  E5  found 0 of 1 without a trade

    PASS: every required note has enough voices.

    """
  expect Files { score, roster }.check("--assign") == CommandResult { exit_code: 0, stdout }
}

test "an optional note isn't left open while a singer of its section is free" with scenarios {
  score = score_text("S1: C#4? Eb4? r:3 | S2: D4:3 Eb4 C#4 | S3: r:2 C4:3")
  singers = """
    Ann,Soprano,C4,Eb4,yes,
    Bea,Soprano,C4,D4,yes,
    Cat,Soprano,C4,Eb4,yes,
    Dee,Soprano,C4,Eb4,yes,
    Eve,Soprano,C4,Eb4,yes,
    Fay,Soprano,C4,D4,yes,
    """
  stdout = Files { score, roster: helps_header + singers }.check("-m 3 --assign").stdout
  rows = table_rows(stdout, "Suggested singers")
  expect rows[0][2..] == ["S1", "C#4", "Bea, Eve, Fay"]
}

test "finds the one answer to a long chain of suspensions" {
  chain = " E5:2".repeat(20)
  music = "S1:{chain} C4:2 r | S2: r{chain} E5:2"
  expect suggested(music, "Ann,Soprano,D4,A5 Bea,Soprano,C4,F5").join(" ")
    == "Bea Ann ".repeat(21).trim()
}

test "a measure that needs no trade gets no caution, however often it's repeated" with scenarios {
  stdout = """
    Each note needs 3 voices.
      Soprano: 7 of 7 available

    PASS: every required note has enough voices.

    """
  singers = """
    Ann,Soprano,Eb4,F5,yes
    Bea,Soprano,E4,Ab5,yes
    Cat,Soprano,C#4,E5,yes
    Dee,Soprano,D4,E5,yes
    Eve,Soprano,C#4,G5,yes
    Flo,Soprano,D4,F5,yes
    Gia,Soprano,D4,Eb5,yes
    """
  for last in 1..=60 {
    var score = "part S1: Soprano, treble\npart S2: Soprano, treble\n"
    for number in 1..=last {
      tie = if number < last { "~" } else { "" }
      score += "measure {number}\nS1: A4:1/2 Eb4 F5 D4 A4:1/2{tie}\nS2: Eb4:2 E5 Eb4\n"
    }

    expect Files { score, roster: header + singers }.check("-m 3")
      == CommandResult { exit_code: 0, stdout }
  }
}

fn unfilled_notes(piece: Score, choir: Choir, minimum: Minimum) -> Int {
  suggest(piece, choir, assess(piece, choir, minimum)).count(numbers => numbers.size < minimum)
}

// The search may miss an answer now and then, so the next two tests have fixed seeds.
test "a tight passage is filled whatever the roster's order, and whoever is borrowed" {
  piece =
    score_of("S1: r {"Eb4:2 F5:2 D4:2 A4:2 ".repeat(12)} | S2: {"Eb4:4 E5:2 Eb4:2 ".repeat(12)} r")
  var ranges = "Eb4,F5 E4,Ab5 C#4,E5 D4,E5 C#4,G5 D4,F5 D4,Eb5".words().list()
  var rng = random.new(1)
  borrowed = each(0..=7)
  for _ in 0..10 {
    rng.shuffle(edit ranges)
    rows = List.filled_by(
      ranges.size,
      at => "N{at},{if at < borrowed { "Alto" } else { "Soprano" }},{ranges[at]},Soprano",
    )
    expect unfilled_notes(piece, choir_of(rows.join(" ")), 3) == 0
  }
}

test "a repeated phrase that has an answer is filled" {
  // In these, the singer who's easiest to move is never the one who has to.
  traps: List<u64> = [2788, 3786, 4384, 4644, 8325, 9383, 9836, 12669, 18596, 19295]
  borrowed = each(0, 3)
  for seed in List.filled_by(300, number => u64(number)) + traps {
    var rng = random.new(seed)
    drawn = draw_planted(edit rng, parts: 2, repeats: 20, with_optional: false)
    expect unfilled_notes(drawn.piece, drawn.choir(borrowed), drawn.minimum) == 0
  }
}

fn expect_sound_suggestions(seed: u64, minimum: SmallMinimum, with_helps: Bool) {
  var rng = random.new(seed)

  // Only about one piece in a hundred has a gap in a covered note.
  for _ in 0..5 {
    input = draw_input(edit rng, with_helps)
    files = Files { score: input.score, roster: input.roster }
    voices = model.count_voices(input.notes, input.singers, minimum)
    stdout = files.check("-m {minimum} --assign").stdout
    names = input.suggested_names(stdout, voices)
    input.expect_singable(names, voices, minimum)
    input.expect_only_spare_singers(names, minimum)
    input.expect_no_needless_helper(names, minimum)
    input.expect_no_needless_gap(names, voices, minimum)
    input.expect_cautions(stdout, names, voices, minimum)
    input.expect_cautions(files.check("-m {minimum}").stdout, names, voices, minimum)
  }
}

test "the suggestions for a drawn piece can be sung, and a gap in a covered note gets a caution" (
  seed: u64,
  minimum: SmallMinimum,
) with scenarios {
  expect_sound_suggestions(seed, minimum, with_helps: each(false, true))
}

test "a free singer who could help with an open required note stays off an optional one"
    with scenarios {
  // In this seed's second piece, that's an alto and a note of the tenors'.
  expect_sound_suggestions(91, minimum: 2, with_helps: true)
}
