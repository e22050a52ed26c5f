import ./helpers { words_of }

test "a list keeps its order, and skips what can't be typed" {
  parsed = parse("\u{feff}Zoo\r\n\n  don't \ncafé\nice cream\napple") else panic("no list")
  expect parsed.list.words == words_of("zoo dont apple")
  expect parsed.skipped_lines == 2
}

expect parse("") is none
expect parse("123\n\n") is none
