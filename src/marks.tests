expect word_in_entry("I'll,") == "ill"
expect word_in_entry("“Don’t!”") == "dont"
expect word_in_entry("x".repeat(24)) is not none

test "what can't be typed on the letter keys isn't a word" {
  expect word_in_entry(each("", "...", "b4", "café", "a b", "a\u{1b}", "x".repeat(25))) is none
}

test "punctuation splits a word in a command, and is dropped from an entry" {
  mark = each(".,!?;:()\"“”".char_list())
  expect words_in_command("A{mark}b") is some(words) and words == ["a", "b"]
  expect word_in_entry("A{mark}b") == "ab"
}

test "a dash or an ellipsis splits a word in a command, and spoils an entry" {
  mark = each("—–…".char_list())
  expect words_in_command("A{mark}b") is some(words) and words == ["a", "b"]
  expect word_in_entry("A{mark}b") is none
}

test "a hyphen or an apostrophe is dropped from both" {
  mark = each("-'‘’".char_list())
  expect words_in_command("A{mark}b {mark}") is some(words) and words == ["ab"]
  expect word_in_entry("A{mark}b") == "ab"
}
