expect parse(" Lookup  Kitten! ") == :lookup("kitten")
expect parse("lookup - kitten ...") == :lookup("kitten")

test "a line that isn't a command is refused" {
  expect parse(
    each("dance", "lookup", "lookup a b", "lookup r2d2", "lookup café")
  ) fails BadCommand { .. }
}

expect parse("teach your HAT") == :teach("your", "hat")
expect parse("send Sorry, I'll fix it.") is :send(words) and words == ["sorry", "ill", "fix", "it"]
expect parse("send{" a".repeat(10)}") is :send(_)

expect parse("guess hid cat buy pie")
  == :guess(Card { deed: "hid", thing: "cat", fix: "buy", gift: "pie" })

test "a move with the wrong number of words is refused" {
  line =
    each("teach a", "teach a b c", "send", "send !", "send a a a a a a a a a a a", "guess a b c")
  expect parse(line) fails BadCommand { .. }
}

test "no line makes the parser panic" (verb: Bool, rest: Text) {
  _ = parse(if verb { "send {rest}" } else { rest }) catch _ { return }
}
