import ./beats { beats_text }

// Writes the music back in its longest form, or says why it was refused.
fn spelled_out(music: Str) -> Text {
  events = parse_events(music) catch e { return "{e}" }
  events
    .map(event => match event {
      :clef_change(clef) => "clef={clef.name}"
      :chord(heads, ticks) => "[{heads.map(head_text).join(" ")}]:{beats_text(ticks)}"
    })
    .join(" ")
}

fn head_text(head: Notehead) -> Text {
  "{head.written}{if head.is_optional { "?" } else { "" }}{if head.is_tied { "~" } else { "" }}"
}

expect spelled_out("C5 r:1/2 F#4?:1.5~ clef=bass") == "[C5]:1 []:1/2 [F#4?~]:1+1/2 clef=bass"
expect spelled_out("[ E5  C5~ G5? ]:2 [D5 B4]~") == "[E5 C5~ G5?]:2 [D5~ B4~]:1"

test "music that can't be read is refused" {
  expect spelled_out("[C5 E5") == "a [ isn't closed"
  expect spelled_out("C5]") == `"C5]" isn't a note such as C4, F#5 or Bb2`
  expect spelled_out("C5??") == `"C5??" isn't a note such as C4, F#5 or Bb2`
  expect spelled_out("[]:2") == "a note is missing; write r for a rest"
  expect spelled_out("[C#5 Db5]") == "a chord has the pitch Db5 twice"
  expect spelled_out("C5:0") == `"0" isn't a length such as 2, 1.5 or 1/3`
  expect spelled_out("r~") == "a rest can't be tied"
  expect spelled_out("clef=tenor").starts_with(`"tenor" isn't a clef; use one of treble, treble8vb`)
}
