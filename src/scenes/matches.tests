// A round from the deal to the explanation, and a match from its first round to the winner.
import server/scenarios { close, wait, write_bytes }
import ./harness {
  blanks, board_in, choices, deal, deal_and_send, deal_example, example_card, example_seed,
  example_sentence, four, guess_of, play, receive, say, seat, with_server,
}

table WayOut    | writer_types: Str | heading: Str {
  guessed       | "send sorry"      | "cy guesses: I washed your cat. I will bake you a cake."
  never_sent    | ""                | "Time's up."
  never_guessed | "send sorry"      | "Time's up."
  writer_left   | ""                | "The round can't go on."
  guesser_left  | "send sorry"      | "The round can't go on."
}

// Plays a round in which the guesser peeks, and earns this many points.
fn play_for(points: Int, writer: Str, opponent: Str, guesser: Str) -> Text {
  var words = guess_of(deal_and_send(writer, opponent)).words().map(word => "{word}")
  _ = receive(guesser)
  board = say(guesser, "peek").split('[').map(part => part.cut(']').0.words().list()).list()
  for at in [1, 3][points..] {
    words[at] = board[at].first_where(word => word != words[at]) else panic("no other choice")
  }

  say(guesser, words.join(" "))
}

test "the first round in README.md goes as shown, whatever the card and the slips" (
  deal_seed: u32,
  slip_seed: u32,
) with scenarios {
  words = "sorry\nabout\nyour\nkitten\nmitten\n"
  with_server(words: words, turns: none, clock: "10m", scenario: () => {
    seat(four)
    Random.below.answer_next(Int(deal_seed))
    dealt = say("ann", "start")
    expect dealt.starts_with("\nRound 1 of 8: ann owes cy an apology.\n{blanks}Your secret: ")
    expect dealt.ends_with("\nBlue is teaching the autocorrect. [600s left]\n")
    play([("bo", "teach your mitten"), ("bo", "pass")])
    Random.below.answer_next(Int(slip_seed))
    _ = say("ann", "send Sorry about your kitten!")
    expect receive("cy").starts_with("\nann says: \"sorry about your mitten\"\n{blanks}")

    ending = say("cy", "guess lost mitten knit scarf")
    expect ending.starts_with("\ncy guesses: I lost your mitten. I will knit you a scarf.\n")
    expect ending.contains("\nbo taught \"your mitten\".\n  meant:     sorry about your kitten\n")
    expect ending.contains("\n  corrected: sorry about your mitten\n")
    expect ending.ends_with(
      "\nThe offense is wrong (blind), and the remedy is wrong (blind): 0 points for Red.\n"
        + "Red 0, Blue 0. Type start for round 2 of 8.\n"
    )
  })
}

test "a match is played from the deal to the winner" with scenarios {
  with_server(() => {
    seat(four)
    card = deal("ann")
    expect receive("bo").ends_with("Teach it up to 3 pairs: teach WORD WORD, or pass. [90s left]\n")
    expect say("ann", "send sorry") == "Your opponents are still teaching.\n"
    expect say("bo", "teach about bitten") == "bo teaches \"about bitten\" (2 left).\n"
    expect say("di", "pass").contains("Your team has taught \"about bitten\".")
    expect receive("ann").ends_with("Apologize in up to 10 words: send YOUR APOLOGY [90s left]\n")
    _ = say("ann", "send Sorry about kitten. Flowers tomorrow!")
    expect receive("cy").contains("ann says: \"sorry about bitten flowers tomorrow\"\n")

    ending = say("cy", guess_of(card))
    expect ending.contains("meant:     sorry about kitten flowers tomorrow\n")
    expect ending.contains("habit 11 (bo taught \"about bitten\")\n")
    expect ending.ends_with("4 points for Red.\nRed 4, Blue 0. Type start for round 2 of 2.\n")
    for name in ["ann", "bo", "di"] { expect receive(name).ends_with(ending) }

    _ = deal("bo")
    close("di")
    expect receive("bo").ends_with("Red 4, Blue 0. Red wins! Type start for a new match.\n")
    expect say("bo", "start").starts_with("Each team needs two players.")
  })
}

test "in each phase, the opponents see the choices and the writer's team sees blanks"
    with scenarios {
  with_server(() => {
    seat(four)
    Random.below.answer_next(example_seed)
    moves = [("ann", "start"), ("bo", "pass"), ("ann", "send sorry")]
    for at, (mover, line) in moves {
      _ = write_bytes(mover, "{line}\n", 0s)
      newcomers = [["eve", "flo"], ["gus", "hal"], ["ivy", "jo"]][at]
      for place, name in four[..] + newcomers {
        told = if newcomers.has(name) { say(name, name) } else { receive(name) }
        for text in [told, say(name, "look")] {
          expect board_in(text) == if place % 2 == 0 { blanks } else { choices }
          expect text.contains("Your secret: {example_sentence}\n") == (name == "ann")
        }
      }
    }
  })
}

test "however a round ends, everyone is shown its choices just before the card" with scenarios {
  way = each(WayOut.all)
  with_server(() => {
    seat(["ann", "bo", "cy", "di", "eve"])
    deal_example()
    _ = say("bo", "pass")
    _ = say("ann", way.writer_types)
    match way {
      :guessed => _ = say("cy", guess_of(example_card))
      :never_sent | :never_guessed => wait(90s)
      :writer_left => close("ann")
      :guesser_left => close("cy")
    }

    for name in ["bo", "di", "eve"] {
      expect receive(name).contains("\n{way.heading}\n{choices}The card was: {example_sentence}\n")
    }
  })
}

test "the team with more points wins" with scenarios {
  (red, blue, verdict) =
    each((0, 2, "Blue wins!"), (1, 2, "Blue wins!"), (1, 0, "Red wins!"), (1, 1, "It's a draw."))

  with_server(() => {
    seat(four)
    _ = play_for(red, "ann", "bo", "cy")
    expect play_for(blue, "bo", "ann", "di")
      .ends_with("\nRed {red}, Blue {blue}. {verdict} Type start for a new match.\n")
  })
}
