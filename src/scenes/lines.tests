// How what a player types is read: long lines, bad ones, and the marks between words.
import server/scenarios { wait }
import ./harness {
  deal, expect_refusal, four, guess_of, hat_words, play, receive, say, seat, send, with_server,
}

type PieceSize = Int where 0 <= it <= 1100

// The words on an explanation's line for what the writer meant.
fn meant_in(ending: Str) -> Text {
  line = ending.lines().first_where(line => line.starts_with("  meant:")) else panic("no original")
  line.words().list()[1..].join(" ")
}

test "a player keeps their seat through bad lines and a long silence" with scenarios {
  with_server(() => {
    seat(["ann"])
    expect say("ann", "dance").starts_with("That isn't a command.")
    expect say("ann", "x".repeat(5000)) == "That line is too long.\n"
    expect say("ann", "") == ""
    wait(1h)
    expect say("ann", "who").starts_with("Red: ann\nBlue: nobody\n")
  })
}

test "a player hears the table while the rest of a long line is still to come" with scenarios {
  with_server(() => {
    seat(["ann"])
    expect send("ann", "x".repeat(600)) == "That line is too long.\n"
    seat(["bo"])
    expect receive("ann") == "bo joins Blue.\n"
  })
}

test "however a line is split, its player hears the table, and it's run or refused once" (
  sizes: [PieceSize; 3],
  has_crlf: Bool,
) with scenarios {
  with_server(() => {
    seat(["ann", "bo"])
    var heard = ""
    for size in sizes {
      heard.add(send("ann", " ".repeat(size)))
      _ = say("bo", "switch")
      expect receive("ann").starts_with("bo moves")
    }

    heard.add(send("ann", if has_crlf { "who\r\n" } else { "who\n" }))
    fits = sizes[0] + sizes[1] + sizes[2] + 3 <= 512
    expect heard == if fits { "Red: ann, bo\nBlue: nobody\n" } else { "That line is too long.\n" }
    expect say("ann", "who") == "Red: ann, bo\nBlue: nobody\n"
  })
}

test "punctuation separates the words of an apology, and a refused one can be sent again"
    with scenarios {
  (typed, meant) = each(
    (
      "Sorry,I washed your cat...will bake you a cake",
      "sorry i washed your cat will bake you a cake",
    ),
    ("I’m so-so…sorry—my \"bad\"(really)", "im soso sorry my bad really"),
    ("sorry—my fault", "sorry my fault"),
  )

  with_server(() => {
    seat(four)
    card = deal("ann")
    _ = say("bo", "pass")
    _ = receive("ann")
    expect say("ann", "send a,b,c,d,e,f,g,h,i,j,k").starts_with("An apology is 1 to 10 words")
    expect say("ann", "send and/or").ends_with("with no digits or symbols.\n")
    _ = say("ann", "send {typed}")
    expect meant_in(say("cy", guess_of(card))) == meant
  })
}

test "commas separate the words of a lesson and a guess, but dots don't split a list's entry"
    with scenarios {
  with_server(words: "your\nhat\na.m.\n", scenario: () => {
    seat(four)
    expect say("di", "lookup am") == "The autocorrect knows \"am\".\n"
    words = guess_of(deal("ann")).words().list()[1..].join(",")
    expect say("bo", "teach your,hat").ends_with("bo teaches \"your hat\" (2 left).\n")
    _ = say("bo", "pass")
    _ = say("ann", "send hat")
    expect say("cy", "guess {words}.").contains("4 points for Red.")
  })
}

test "a tab ends a command's name, and a comma doesn't" with scenarios {
  with_server(words: hat_words, scenario: () => {
    seat(four)
    play([("ann", "start")])
    expect say("bo", "teach\tyour hat") == "bo teaches \"your hat\" (2 left).\n"
    play([("bo", "pass")])
    expect_refusal("ann", "send,cat", "That isn't a command. Type help to see them.")
    _ = say("ann", "send\tcat")
    expect receive("cy").contains("ann says: \"hat\"\n")
    expect say("cy", "peek\toffense").starts_with("cy peeks at the offense.\n")
    for name in ["ann", "bo", "di"] { expect receive(name).contains("cy peeks at the offense.\n") }
  })
}

test "in a lookup, a dash splits a word, a hyphen is dropped and a symbol is refused"
    with scenarios {
  with_server(words: hat_words, scenario: () => {
    seat(four)
    for line in ["lookup c-a'T", "lookup (cat)…", "lookup - ' cat"] {
      expect say("ann", line) == "The autocorrect knows \"cat\".\n"
    }

    for line in ["lookup ca—t", "lookup"] {
      expect_refusal("ann", line, "Give one word: lookup kitten")
    }

    not_a_word = "A word is up to 24 letters from a to z, with no digits or symbols."
    expect_refusal("ann", "lookup ca_t", not_a_word)
  })
}
