// Running out of time, and losing a seat for being away.
import server/scenarios { close, wait, write_bytes, write_bytes_until }
import ./harness {
  choices, deal, deal_and_send, deal_example, example_card, example_seed, four, guess_of, receive,
  say, seat, send, with_server,
}

const away_goodbye = "You've been away too long. Goodbye.\n"

fn play_round(writer: Str, opponent: Str, guesser: Str) {
  expect say(guesser, guess_of(deal_and_send(writer, opponent))).contains("4 points for")
}

// Lines that make no move. Only those that aren't blank show that their player is there.
table Chatter | line: Text            | is_blank: Bool {
  empty       | ""                    | true
  spaces      | " \t\r"               | true
  long_blank  | " ".repeat(1200)      | true
  marks       | "..."                 | false
  nonsense    | "dance"               | false
  bad_words   | "send r2d2"           | false
  refused     | "guess a b c d"       | false
  allowed     | "who"                 | false
  long_head   | "x{" ".repeat(1200)}" | false
  long_tail   | "{" ".repeat(1200)}x" | false
}

type Chair = Int where 0 <= it < 4
type Outcome = never_sent | never_guessed | only_peeked | guessed

// What players do in one round. The teaching always runs out of time.
data Plan { dealer: Chair, chatterer: Chair, chatter: Chatter, outcome: Outcome }

test "each phase gets its own ninety seconds" with scenarios {
  with_server(() => {
    seat(four)
    deal_example()
    wait(85s)
    expect say("ann", "send sorry") == "Your opponents are still teaching.\n"
    wait(5s)
    expect receive("ann").contains("send YOUR APOLOGY")
    wait(85s)
    expect say("ann", "send sorry").contains("ann says")
    wait(85s)
    expect not receive("cy").contains("meant")
    wait(5s)
    expect receive("cy").contains("Time's up.\n{choices}The card was")
    expect say("cy", guess_of(example_card)).starts_with("No round is on.")

    // The clock doesn't run between rounds.
    wait(1h)
    expect receive("cy") == ""
  })
}

test "a writer who never sends loses the round" with scenarios {
  with_server(() => {
    seat(four)
    _ = deal("ann")
    wait(181s)
    expect receive("di")
      .ends_with("0 points for Red.\nRed 0, Blue 0. Type start for round 2 of 2.\n")
  })
}

test "a player who misses twice loses their seat, unless they typed something in between"
    with scenarios {
  between = each("", "\n", "dance\n")
  with_server(turns: "4", scenario: () => {
    seat(["ann", "bo", "cy", "di", "eve"])
    play_round("ann", "bo", "cy")
    play_round("bo", "ann", "di")
    _ = deal_and_send("cy", "bo")
    wait(90s)
    expect say("ann", "who").ends_with("Red: ann, cy, eve\nBlue: bo, di\n")

    card = deal_and_send("di", "ann")
    expect send("eve", between).contains("isn't a command") == (between == "dance\n")
    _ = say("bo", guess_of(card))

    Random.below.answer_next(example_seed)
    expect say("ann", "start").contains("Round 5 of 8: eve owes ann an apology.")
    _ = say("bo", "pass")
    wait(90s)
    ending = "0 points for Red.\nRed 4, Blue 8. Type start for round 6 of 8.\n"
    last = write_bytes("eve", "", 1s)
    expect last.bytes().contains("Time's up.\n{choices}The card was: ")
    if between == "dance\n" {
      expect last.bytes().ends_with(ending) and not last.is_closed()
      expect say("ann", "who").ends_with("{ending}Red: ann, cy, eve\nBlue: bo, di\n")
      return
    }

    expect last.bytes().ends_with("{ending}{away_goodbye}") and last.is_closed()
    for name in four { expect receive(name).ends_with("{ending}eve has left.\n") }
    expect say("ann", "who") == "Red: ann, cy\nBlue: bo, di\n"
    play_round("bo", "ann", "di")
    expect say("ann", "start").contains("Round 7 of 8: ann owes cy an apology.")
    expect say("again", "eve").contains("eve joins Red.")
  })
}

// Each match is two rounds, so misses have to carry over to count at all.
test "a seat is lost exactly when its player's time has run out twice with nothing typed between" (
  plans: [Plan; 10],
) with scenarios {
  with_server(() => {
    seat(four)
    var has_missed = Set<Text>()
    for plan in plans {
      heading = say(four[plan.dealer], "start").words().list()
      has_missed.swap_remove(four[plan.dealer])
      (writer, guesser) = (heading[4], heading[6])
      _ = say(four[plan.chatterer], plan.chatter.line)
      if not plan.chatter.is_blank { has_missed.swap_remove(four[plan.chatterer]) }
      wait(90s)

      var late: Text? = writer
      if plan.outcome is not :never_sent {
        _ = say(writer, "send sorry")
        has_missed.swap_remove(writer)
        late = guesser
        if plan.outcome is :only_peeked {
          expect say(guesser, "peek").contains("{guesser} peeks")
          has_missed.swap_remove(guesser)
        } else if plan.outcome is :guessed {
          expect say(guesser, "guess a b c d").contains("{guesser} guesses")
          has_missed.swap_remove(guesser)
          late = none
        }
      }

      wait(90s)
      var gone: Text? = none
      if late is some(name) and not has_missed.add(name) { gone = name }
      for name in four {
        reply = write_bytes(name, "", 1s)
        expect reply.is_closed() == (gone == name)
        expect reply.bytes().ends_with(away_goodbye) == (gone == name)
        expect reply.bytes().contains("has left.") == (gone is not none and gone != name)
      }

      // They come back as a newcomer, with no misses.
      if gone is some(name) {
        close(name)
        has_missed.swap_remove(name)
        seat([name])
        for other in four { _ = receive(other) }
      }
    }
  })
}

test "a player isn't taken to be away while a line of theirs is waiting to be read" with scenarios {
  with_server(words: none, turns: none, clock: "5s", scenario: () => {
    seat(four)
    _ = say("ann", "start")
    _ = say("bo", "pass")
    _ = say("ann", "send sorry")

    // The server can't tell whether cy typed her last line before or after her first miss.
    _ = write_bytes("cy", "{"rules\n\n".repeat(200)}dance\n", 0s)
    wait(6s)
    for _ in 0..2 {
      _ = say("ann", "start")
      wait(11s)
    }

    expect receive("di").count("Time's up.") == 3
    heard = write_bytes_until("cy", "", 1m, so_far => so_far.bytes().contains("isn't a command"))
    expect heard.bytes().contains("cy owes ann an apology") and not heard.is_closed()
    expect say("cy", "who") == "Red: ann, cy\nBlue: bo, di\n"
  })
}
