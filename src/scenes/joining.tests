// Giving a name, getting a seat, and changing teams.
import tasks
import server/scenarios { close, wait, write_bytes }
import ./harness {
  expect_notice, expect_refusal, four, hat_words, play, receive, say, seat, send, with_server,
}

table Stall | text: Text {
  silence   | ""
  blank     | "\n"
  part_line | "1"
  bad_name  | "1\n"
  taken     | "ann\n"
}

test "players join the smaller team, and a name is free again when its owner leaves"
    with scenarios {
  with_server(() => {
    expect receive("ann") == "Welcome to What I Meant to Say. What's your name?\n"
    expect say("ann", "ann").starts_with("ann joins Red.\n")
    seat(["bo", "cy"])
    expect receive("ann") == "bo joins Blue.\ncy joins Red.\n"
    expect send("ann", " WHO \r\n").starts_with("Red: ann, cy\nBlue: bo\n")

    expect say("other", "Bo").ends_with("That name is taken. What's your name?\n")
    close("bo")
    expect receive("ann") == "bo has left.\n"
    expect say("other", "Bo").starts_with("Bo joins Blue.\n")
  })
}

test "a name is only letters" with scenarios {
  with_server(() => {
    name = each("", "a b", "a\u{1b}[2J", "abcdefghijklmnopq")
    expect say("a", name).ends_with("A name is 1 to 16 letters, from a to z. What's your name?\n")
  })
}

test "bad names don't put off the minute that there is to give one" with scenarios {
  with_server(() => {
    for _ in 0..3 {
      expect say("a", "1").ends_with("What's your name?\n")
      wait(25s)
    }

    expect receive("a") == "No name came. Goodbye.\n"
  })
}

test "whatever comes in place of a name, there's just a minute to give one" (
  stalls: [Stall; 5],
  is_in_time: Bool,
) with scenarios {
  with_server(() => {
    seat(["ann"])
    for stall in stalls {
      _ = write_bytes("a", stall.text, 0s)
      wait(11s)
    }

    if is_in_time {
      expect send("a", "1\nbo\n").contains("bo joins")
      wait(1h)
      expect say("a", "who") == "Red: ann\nBlue: bo\n"
    } else {
      wait(6s)
      expect receive("a").ends_with("No name came. Goodbye.\n")
    }
  })
}

test "the thirteenth player is turned away" with scenarios {
  with_server(() => {
    seat("a b c d e f g h i j k l".words().list())
    reply = write_bytes("m", "m\n", 1s)
    expect reply.bytes().ends_with("The table is full. Goodbye.\n")
    expect reply.is_closed()
  })
}

test "of three who ask for a name at once, one gets it" with scenarios {
  with_server(() => {
    replies = simulate(only: [], () => tasks.map_index(3, i => say("client-{i}", "ann")))
    expect replies.count(reply => reply.contains("ann joins")) == 1
    expect replies.count(reply => reply.contains("That name is taken")) == 2
  })
}

test "a player can switch teams between rounds, and a round needs two on each" with scenarios {
  with_server(words: hat_words, scenario: () => {
    seat(four)
    expect_notice("di", "switch", "di moves to Red.\n")
    expect say("ann", "who") == "Red: ann, cy, di\nBlue: bo\n"
    too_few = "Each team needs two players. Type who to see them, or switch to move."
    expect_refusal("ann", "start", too_few)
    expect_notice("di", "switch", "di moves to Blue.\n")
    play([("ann", "start")])
    for line in ["switch", "start"] {
      expect_refusal("di", line, "That has to wait until this round is over.")
    }
  })
}
