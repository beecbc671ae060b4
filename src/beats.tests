test "a length is a whole number, a decimal or a fraction" {
  lengths = "2 1.5 .25 2/3 9/4 1/64 1/13".words().filter_map(parse_length)
  expect lengths.map(ticks => beats_text(ticks))
    == ["2", "1+1/2", "1/4", "2/3", "2+1/4", "1/64", "1/13"]
}

test "a length is never rounded, zero or too large to count" {
  text = each("", ".", "0", "0/3", "1/0", "-1", "0.33", "1/17", "1.5/2", "x", "9999999999999999")
  expect parse_length(text) is none
}
