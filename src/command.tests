import ./help

expect parse(" Lookup  Kitten! ") == :lookup("kitten")
expect parse("lookup - kitten ...") == :lookup("kitten")

test "a line that isn't a command is refused" {
  expect parse(
    each("dance", "lookup", "lookup a b", "lookup r2d2", "lookup café")
  ) fails BadCommand { .. }
}

expect parse("teach your HAT") == :teach("your", "hat")
expect parse("Unteach Your, HAT!") == :unteach("your", "hat")
expect parse("send Sorry, I'll fix it.") is :send(words) and words == ["sorry", "ill", "fix", "it"]
expect parse("send{" a".repeat(10)}") is :send(_)

expect parse("guess hid cat buy pie") == :guess(deck.card_of("hid", "cat", "buy", "pie"))

expect parse(each("peek", " PEEK  ", "peek ...")) == :peek([:offense, :remedy])
expect parse(each("peek offense", "Peek (OF-FENSE)")) == :peek([:offense])
expect parse(each("peek remedy", "peek Remedy!")) == :peek([:remedy])

test "anything else after peek gets the same advice" {
  rest = each("cat", "offense remedy", "offense,offense", "r2d2", "remedy 2", "é", "x".repeat(25))
  expect parse("peek {rest}") fails BadCommand { advice: "Type peek, peek offense or peek remedy." }
}

test "a move with the wrong number of words is refused" {
  line =
    each("teach a", "teach a b c", "send", "send !", "send a a a a a a a a a a a", "guess a b c")
  expect parse(line) fails BadCommand { .. }
}

test "anything but two words after unteach gets the same advice" {
  line = each("unteach", "unteach hat", "unteach your-hat", "unteach a,b,c")
  expect parse(line) fails BadCommand { advice: "Give two words: unteach your hat" }
}

test "no line makes the parser panic" (verb: Bool, rest: Text) {
  _ = parse(if verb { "send {rest}" } else { rest }) catch _ { return }
}

const gaps = " .,!?;:()\"“”…—–".char_list()
const joiners = "'‘’-".char_list()

// What comes between two letters: marks that end a word, or that are dropped from it, or nothing.
type Mark = gap(u8) | joiner(u8)

fn outcome_of(line: Str) -> (Command?, Text) {
  (parse(line) catch bad { return (none, bad.advice) }, "")
}

test "in every command, a mark either separates words as a space does, or is dropped" (
  pieces: List<List<Mark>>,
) {
  var marked = "", plain = ""
  for marks in pieces {
    for mark in marks {
      match mark {
        :gap(at) => {
          marked.push_char(gaps[Int(at) % gaps.size])
          plain.add(" ")
        }
        :joiner(at) => marked.push_char(joiners[Int(at) % joiners.size])
      }
    }

    marked.add("Abcdefgh")
    plain.add("abcdefgh")
  }

  for verb in ["send", "teach", "unteach", "peek", "guess", "lookup"] {
    expect outcome_of("{verb} {marked}") == outcome_of("{verb} {plain}")
  }
}

table Blank | text: Str {
  space     | " "
  tab       | "\t"
}

test "any run of spaces and tabs is as good as one space, anywhere in any command" (
  runs: [(Blank, List<Blank>); 6],
) {
  for usage in help.commands().lines() {
    for count in 0..=4 {
      words = [usage.cut(' ').0, "offense", "cat", "bake", "cake"][..count + 1]
      var line = ""
      for at, (first, more) in runs[..words.size + 1] {
        line.add("{first.text}{more.map(blank => "{blank.text}").join("")}{words.get(at) else ""}")
      }

      expect outcome_of(line) == outcome_of(words.join(" "))
    }
  }
}

test "each mark separates words, and the limits apply to what's left" {
  gap = gaps[each(0..gaps.size)]
  longest = "x".repeat(24)
  expect parse("teach {gap}{longest}{gap}it's{gap}") is :teach(first, second)
    and first == longest
    and second == "its"
  expect parse("send {"a{gap}".repeat(10)}") is :send(words) and words.size == 10
  expect parse("send {"a{gap}".repeat(11)}") fails BadCommand { .. }
  expect parse("send a{gap}x{longest}") fails BadCommand { .. }
}

test "any other symbol is refused" {
  for symbol in "#$%&*+/<=>@[\\]^_`\{|}~«»„•−".chars {
    expect parse("send a{symbol}b") fails BadCommand { .. }
    expect parse("send a {symbol} b") fails BadCommand { .. }
  }
}
