import ./deck
import ./helpers { words_of }

test "a list keeps its order, and skips what can't be typed" {
  parsed = parse("\u{feff}Zoo\r\n\n  don't \ncafé\nb4\napple pie") else panic("no list")
  expect parsed.list.words == words_of("zoo dont apple pie")
  expect parsed.skipped == 2
}

test "punctuation doesn't split an entry" {
  parsed = parse("a.m. so-so,ok a…b a—b a–b") else panic("no list")
  expect parsed.list.words == words_of("am sosook") and parsed.skipped == 3
}

expect parse("") is none
expect parse("123\n\n") is none

test "the built-in list has every word in the deck, and none twice" {
  parsed = parse(built_in.utf8_lossy()) else panic("no list")
  known = Set.of(parsed.list.words)
  expect parsed.skipped == 0 and known.size == parsed.list.words.size
  expect deck.all_words().filter(word => not known.has(word)) == []
}
