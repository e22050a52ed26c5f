// Teaching, and taking a lesson back. The races with an apology are in move_order.tests.
import tasks
import server/scenarios { checkpoint, wait, write_bytes, write_bytes_until }
import ./harness {
  deal, expect_refusal, four, hat_words, lesson_was_used, no_habits, not_a_lesson, play, receive,
  say, seat, send, with_server,
}

// The lines that list a lesson in a round's explanation.
fn lessons_in(ending: Str) -> List<Text> {
  ending.lines()
    .filter(line => line.contains(" taught ") and not line.starts_with(" "))
    .map(line => "{line}")
}

const habits_heading = "From earlier rounds, oldest first:\n"

test "only opponents teach, with words from the list, and are told how many are left"
    with scenarios {
  with_server(words: hat_words, scenario: () => {
    seat(four)
    play([("ann", "start")])
    expect_refusal("bo", "teach dog frog", "The autocorrect doesn't know \"dog\".")
    expect_refusal("bo", "teach your frog", "The autocorrect doesn't know \"frog\".")
    for (name, line) in [("ann", "teach dog frog"), ("cy", "pass")] {
      expect_refusal(name, line, "The other team does the teaching this round.")
    }

    for (pair, left) in [("your hat", "2 pairs"), ("cat your", "1 pair")] {
      play([("bo", "teach {pair}")])
      expect say("di", "look").contains("\nTeach it up to {left}: teach WORD WORD, or pass. [")
      expect say("cy", "look").contains("\nBlue is teaching the autocorrect. [")
    }
  })
}

test "a pass lets the writer begin, and then only the writer sends, and only once" with scenarios {
  with_server(words: hat_words, scenario: () => {
    seat(four)
    play([("ann", "start"), ("bo", "teach your hat")])
    reply = say("bo", "PASS now, please")
    for name in four {
      told = if name == "bo" { reply } else { receive(name) }
      expect told.starts_with("bo passes.\n")
      expect told.contains("\nWaiting for ann. [") == (name != "ann")
    }

    expect_refusal("di", "pass", "The writer isn't waiting for you any more.")
    for name in ["cy", "bo"] {
      expect_refusal(name, "send cat", "You aren't the writer this round.")
    }

    _ = say("ann", "send cat")
    expect receive("cy").contains("ann says: \"hat\"\n")
    expect_refusal("ann", "send hat", "You've sent it, and there's no taking it back.")
  })
}

test "opponents who teach at once share three lessons" with scenarios {
  with_server(() => {
    seat(four)
    _ = deal("ann")
    lessons = "teach sorry bitten\n".repeat(2)
    replies = simulate(only: [], () => tasks.map(["bo", "di"], name => send(name, lessons)))
    expect replies.count(reply => reply.contains("has taught its 3 pairs")) == 1
    expect receive("cy").count("teaches it something") == 3
  })
}

test "a lesson that's taken back is as if it had never been taught" with scenarios {
  with_server(words: hat_words, scenario: () => {
    seat(four)
    play([("ann", "start"), ("bo", "teach your hat")])
    notice = "di takes back \"your hat\" (3 left).\n"
    expect say("di", "unteach Your, HAT!") == notice and receive("bo") == notice
    for name in ["ann", "cy"] {
      expect receive(name) == "di takes something back (3 left).\n"
    }

    seen = say("bo", "look")
    expect not seen.contains("taught") and seen.contains("Teach it up to 3 pairs")
    play([("bo", "pass")])
    _ = say("ann", "send cat")
    expect receive("cy").contains("ann says: \"cat\"\n")
    ending = say("cy", "guess a b c d")
    expect ending.contains("The card was") and not ending.contains("taught")
    expect say("cy", "habits") == no_habits
  })
}

test "of a pair that was taught twice, only the latest is taken back" with scenarios {
  with_server(words: hat_words, scenario: () => {
    seat(four)
    play([("ann", "start"), ("bo", "teach your hat"), ("di", "teach cat your")])
    _ = say("di", "teach your hat")
    expect receive("ann").contains("send YOUR APOLOGY")
    expect say("bo", "unteach your hat").ends_with("bo takes back \"your hat\" (1 left).\n")
    expect say("bo", "look").contains("Your team has taught \"your hat\", \"cat your\".\n")

    _ = say("ann", "send cat")
    expect receive("cy").contains("ann says: \"hat\"\n")
    expect lessons_in(say("cy", "guess a b c d"))
      == ["bo taught \"your hat\".", "di taught \"cat your\"."]
    expect say("cy", "habits")
      == "{habits_heading}  bo taught \"your hat\"\n  di taught \"cat your\"\n"
  })
}

test "a take-back doesn't restart the clock, or make the writer wait again" with scenarios {
  with_server(words: hat_words, turns: none, clock: "4s", scenario: () => {
    seat(four)
    play([("ann", "start")])
    _ = write_bytes("bo", "teach hat your\nteach cat your\nteach your cat\n", 0s)
    _ = write_bytes_until("ann", "", 1s, so_far => so_far.bytes().contains("send YOUR APOLOGY"))
    begun = checkpoint()
    wait(2s)
    expect say("bo", "unteach hat your").ends_with("bo takes back \"hat your\" (1 left).\n")
    expect say("bo", "teach your hat") == "bo teaches \"your hat\" (0 left).\n"

    reply = write_bytes_until("ann", "", 1m, so_far => so_far.bytes().contains("Type start"))
    seen = reply.bytes().utf8_lossy()
    expect (checkpoint().at - begun.at - 4000).abs() <= 10
    expect seen.starts_with(
      "bo takes something back (1 left).\nbo teaches it something (0 left).\n\nTime's up.\n"
    )
    expect lessons_in(seen)
      == ["bo taught \"cat your\".", "bo taught \"your cat\".", "bo taught \"your hat\"."]
  })
}

test "a take-back that's refused changes nothing, and is told to nobody else" with scenarios {
  with_server(words: hat_words, scenario: () => {
    seat(four)
    expect_refusal("bo", "unteach your hat", "No round is on. Type start to deal one.")
    expect_refusal("bo", "unteach hat", "Give two words: unteach your hat")
    play([("ann", "start"), ("bo", "teach your hat")])
    for line in ["unteach your hat", "unteach cat cat"] {
      expect_refusal("ann", line, "The other team does the teaching this round.")
    }

    for line in ["unteach hat your", "unteach your zzz"] {
      expect_refusal("bo", line, not_a_lesson)
    }

    expect say("bo", "look").contains("Your team has taught \"your hat\".\n")
  })
}

test "a lesson from an earlier round can't be taken back" with scenarios {
  with_server(words: hat_words, scenario: () => {
    seat(four)
    play([("ann", "start"), ("bo", "teach your hat\npass"), ("ann", "send cat")])
    play([("cy", "guess a b c d"), ("bo", "start")])
    expect_refusal("ann", "unteach your hat", not_a_lesson)
    expect say("ann", "teach your hat\nunteach your hat\npass").contains("ann takes back")

    _ = say("bo", "send cat")
    expect receive("di").contains("bo says: \"hat\"\n")
    ending = say("di", "guess a b c d")
    expect ending.contains("(bo taught \"your hat\")") and not ending.contains("ann taught")
    expect say("di", "habits") == "{habits_heading}  bo taught \"your hat\"\n"
  })
}

test "a team can take back three lessons in each round" with scenarios {
  with_server(words: hat_words, turns: "2", scenario: () => {
    seat(four)
    play([("ann", "start")])
    there_and_back = "teach your hat\nunteach your hat"
    for _ in 0..3 {
      expect say("bo", there_and_back).ends_with("back \"your hat\" (3 left).\n")
    }

    expect say("bo", "teach your hat") == "bo teaches \"your hat\" (2 left).\n"
    none_left = "Your team has taken back its 3 lessons for this round."
    expect_refusal("di", "unteach your hat", none_left)
    expect_refusal("di", "unteach hat your", not_a_lesson)

    play([("di", "pass")])
    _ = say("ann", "send cat")
    expect receive("cy").contains("ann says: \"hat\"\n")
    expect_refusal("di", "unteach your hat", none_left)

    play([("cy", "guess a b c d"), ("bo", "start")])
    expect say("ann", there_and_back).ends_with("ann takes back \"your hat\" (3 left).\n")
    play([("ann", "pass"), ("bo", "send cat"), ("di", "guess a b c d"), ("cy", "start")])
    expect say("bo", there_and_back).ends_with("bo takes back \"your hat\" (3 left).\n")
  })
}

test "once the message is sent, only a lesson that was too late for it can be taken back"
    with scenarios {
  // Both arrive as "hat", and the refusal mustn't tell whether the lesson did that.
  original = each("cat", "hat")
  with_server(words: hat_words, scenario: () => {
    seat(four)
    play([("ann", "start"), ("bo", "teach your hat\npass"), ("ann", "send {original}")])
    play([("di", "teach your hat\nteach cat your")])
    expect say("bo", "unteach your hat") == "bo takes back \"your hat\" (1 left).\n"
    expect_refusal("bo", "unteach your hat", lesson_was_used)
    expect say("cy", "look").starts_with("ann says: \"hat\"\n")

    ending = say("cy", "guess a b c d")
    expect ending.contains("habit 5 (bo taught \"your hat\")\n")
    expect lessons_in(ending)
      == ["bo taught \"your hat\".", "di taught \"cat your\", too late for this message."]
    expect say("cy", "habits")
      == "{habits_heading}  bo taught \"your hat\"\n  di taught \"cat your\"\n"
  })
}

test "of two who take back a lesson at once, one does" with scenarios {
  with_server(words: hat_words, scenario: () => {
    seat(four)
    play([("ann", "start"), ("bo", "teach your hat\nteach cat your")])
    replies =
      simulate(only: [], () => tasks.map(["bo", "di"], name => say(name, "unteach your hat")))
    expect replies.count(reply => reply.contains(not_a_lesson)) == 1
    expect receive("cy").count("takes something back") == 1
    expect say("bo", "look").contains("Your team has taught \"cat your\".\n")
  })
}
