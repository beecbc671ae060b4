import ./notation
import ./samples { choir_of, header, score_of, singers_in }

test "only an available singer of the section counts, and by the pitch that sounds" {
  note = notation.parse("part T: Tenor, treble8vb\nmeasure 1\nT: G5").notes[0]
  rows = """
    Sounding,tenor,C3,G4,yes
    Written,Tenor,A4,A5,yes
    Away,Tenor,C3,A4,no
    Alto,Alto,F3,D5,yes
    """
  singers = singers_in(header + rows)
  expect singers.filter(each => can_sing(each, note)).map(each => each.name) == ["Sounding"]
}

test "a singer with a wide range is kept for the note that needs her" {
  notes = score_of("S: [E5 C4 A5]").notes
  choir = choir_of("Ann,Soprano,C4,F5 Bea,Soprano,C4,A5 Cat,Soprano,E4,A5")
  expect divide(choir, notes, [0, 1, 2], [1, 1, 1]) is some([some(1), some(0), some(2)])
  expect divide(choir, notes, [0, 1], [1, 2, 9]) is some([some(1), some(1), some(0)])
}

test "nobody is counted twice" {
  notes = score_of("S: [C5 E5]").notes
  choir = choir_of("Ann,Soprano,C4,A5 Bea,Soprano,C4,A5 Cat,Soprano,C4,A5")
  expect divide(choir, notes, [0, 1], [2, 2]) is none
}

test "a helper counts in her range, in the sections that she names" {
  notes = score_of("S: C4 | A: C4 | T: [C4 C3]").notes
  fay = choir_of("Fay,Alto,F3,D5,tenor").singers[0]
  expect notes.map(note => can_sing(fay, note)) == [false, true, true, false]
  expect notes.all(note => not can_sing(Singer { ..fay, is_available: false }, note))
}

test "one singer fills in for another, through as many sections as it takes" {
  // Each singer's lowest note is in her own section, which is the wrong one for all but Ann.
  notes = score_of("S: C4 | A: D4 | T: E4").notes
  choir = choir_of("Fay,Alto,C4,E4,Tenor Bea,Soprano,C4,F4,Alto Ann,Soprano,C4,G4")
  expect divide(choir, notes, [0, 1, 2], [1, 1, 1]) is some([some(2), some(1), some(0)])
  expect divide(choir, notes, [0, 1, 2], [2, 1, 1]) is none
  expect fill_most(choir, notes, [0, 1, 2], [1, 1, 2]).missing == [0, 0, 1]
}
