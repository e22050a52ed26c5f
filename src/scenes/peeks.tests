// Peeking at the choices, and what a guess is then worth.
import tasks
import server/scenarios { checkpoint, wait, write_bytes_until }
import ./harness {
  blanks, board_in, choices, deal_example, example_card, example_seed, example_sentence,
  expect_notice, expect_refusal, four, guess_of, offense_blanks, offense_choices,
  pick_from_brackets, receive, remedy_choices, say, seat, send_example, with_server,
}

test "everyone is told of a peek, and of only what it newly shows" with scenarios {
  with_server(() => {
    seat(four)
    send_example()
    expect_notice("cy", "peek offense", "cy peeks at the offense.\n{offense_choices}")
    expect_refusal("cy", "peek offense", "You've already seen those choices.")
    expect_notice("cy", "peek", "cy peeks at the remedy.\n{remedy_choices}")
    expect_refusal("cy", "peek", "You've already seen those choices.")
  })
}

test "a guess at a part that was peeked at has to be among its choices" with scenarios {
  with_server(() => {
    seat(four)
    send_example()
    expect_notice("cy", "peek Remedy!", "cy peeks at the remedy.\n{remedy_choices}")
    for name in ["ann", "cy"] {
      expect board_in(say(name, "look")) == offense_blanks + remedy_choices
    }

    expect_refusal("cy", "guess washed cat bake pie", pick_from_brackets)
    expect_refusal("cy", "guess zzz zzz bake pie", pick_from_brackets)
    expect say("cy", "guess washed cat bake cake").contains(
      "\nThe offense is right (blind), and the remedy is right (peeked): 3 points for Red.\n"
    )
  })
}

test "the verdict says which parts were right, and which were blind" with scenarios {
  (lines, offense, remedy, points) = each(
    ("guess washed cat bake cake", "right (blind)", "right (blind)", 4),
    ("guess laundered zzz bake cake", "wrong (blind)", "right (blind)", 2),
    ("guess cat washed a {"x".repeat(24)}", "wrong (blind)", "wrong (blind)", 0),
    ("peek offense\nguess washed cat zzz zzz", "right (peeked)", "wrong (blind)", 1),
    ("peek offense\npeek\nguess washed cat bake lake", "right (peeked)", "wrong (peeked)", 1),
  )

  verdict =
    "The offense is {offense}, and the remedy is {remedy}: {points.with_noun("point", "points")}"
  with_server(() => {
    seat(four)
    send_example()
    ending = say("cy", lines)
    expect ending.contains("\n{choices}The card was: {example_sentence}\n")
    expect ending.ends_with(
      "\n{verdict} for Red.\nRed {points}, Blue 0. Type start for round 2 of 2.\n"
    )
    for name in ["ann", "bo", "di"] { expect receive(name) == ending }
  })
}

test "of three who peek at once, only the guesser is heard, or costs the team anything"
    with scenarios {
  with_server(() => {
    seat(four)
    send_example()
    moves = [
      ("cy", "peek remedy\nguess washed cat bake cake"),
      ("ann", "peek offense"),
      ("bo", "peek"),
    ]
    _ = simulate(only: [], () => tasks.map(moves, ((name, line)) => say(name, line)))
    seen = receive("di")
    expect seen.starts_with("cy peeks at the remedy.\n{remedy_choices}\ncy guesses")
    expect seen.contains("right (blind), and the remedy is right (peeked): 3 points for Red.")
  })
}

test "a peek that's refused changes nothing, and is told to nobody else" with scenarios {
  with_server(() => {
    seat(four)
    expect_refusal("cy", "peek", "No round is on. Type start to deal one.")
    deal_example()
    expect_refusal("cy", "peek", "The apology hasn't come yet.")
    _ = say("bo", "pass")
    expect_refusal("cy", "peek", "The apology hasn't come yet.")
    _ = say("ann", "send sorry")
    for name in ["ann", "bo"] {
      expect_refusal(name, "peek", "You aren't the guesser this round.")
    }

    for line in ["peek cat", "peek offense remedy"] {
      expect_refusal("cy", line, "Type peek, peek offense or peek remedy.")
    }

    expect say("cy", guess_of(example_card)).contains("4 points for Red.")
  })
}

test "whoever joins the writer's team after a peek sees just that part's choices" with scenarios {
  with_server(() => {
    seat(four)
    send_example()
    _ = say("cy", "peek remedy")
    expect board_in(say("eve", "eve")) == offense_blanks + remedy_choices
  })
}

test "a peek doesn't restart the clock, or last into the next round" with scenarios {
  with_server(words: none, turns: none, clock: "4s", scenario: () => {
    seat(four)
    deal_example()
    _ = say("bo", "pass")
    _ = write_bytes_until("ann", "send sorry\n", 1s, so_far => so_far.bytes().contains("ann says"))
    sent = checkpoint()
    for name in ["bo", "cy", "di"] { _ = receive(name) }
    wait(2s)
    expect_notice("cy", "peek", "cy peeks at the offense and the remedy.\n{choices}")

    reply = write_bytes_until("cy", "", 1m, so_far => so_far.bytes().contains("Type start"))
    ending = reply.bytes().utf8_lossy()
    expect (checkpoint().at - sent.at - 4000).abs() <= 10
    expect ending.starts_with("\nTime's up.\n{choices}The card was: {example_sentence}\n")
    expect ending.contains("\n0 points for Red.\n")
    for name in ["ann", "bo", "di"] { expect receive(name) == ending }

    Random.below.answer_next(example_seed)
    expect board_in(say("ann", "start")) == choices and board_in(receive("cy")) == choices
    for name in ["bo", "di"] { expect board_in(receive(name)) == blanks }
  })
}
