fn height_of(text: Str) -> Int? { parse_pitch(text)?.height() }

test "heights are MIDI's numbers" {
  scale = "C4 D4 E4 F4 G4 A4 B4 C5".words().filter_map(height_of)
  expect scale == [60, 62, 64, 65, 67, 69, 71, 72]
  expect height_of("A0") == 21 and height_of("C8") == 108
}

test "an accidental can cross into the next octave" {
  expect height_of("B#3") == 60 and height_of("Cb4") == 59
  expect height_of("B##3") == 61 and height_of("Cbb4") == 58
  expect height_of("Bb3") == 58 and height_of("Bbb3") == 57
}

test "a pitch reads back as it's shown" (pitch: WrittenPitch) {
  expect parse_pitch("{pitch}") == pitch
}

test "anything else isn't a pitch" {
  expect parse_pitch(each("", "4", "C", "H4", "c4", "C10", "C-1", "C#b4", "C4#", "é4", "Cé"))
    is none
}

test "a tenor's clef sounds an octave down, with the same spelling" {
  written = parse_pitch("F#5") else panic("that's a pitch")
  expect "{Clef.treble8vb.sounding(written)}" == "F#4"
  expect "{Clef.treble.sounding(written)}" == "F#5"
}
