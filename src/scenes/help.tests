// What `help`, `rules` and `habits` tell a player.
import server/scenarios { write_bytes_until }
import ./harness {
  blanks, choices, deal, four, guess_of, receive, say, seat, send, send_example, with_server,
}

test "the rules publish the mix, and the habits show what earlier rounds left" with scenarios {
  with_server(() => {
    seat(four)
    rules = say("cy", "rules").words().list().join(" ")
    expect rules.contains("cost = keys - habit keys: 2 for each")
      and rules.contains("and 4 for each")
    expect rules.contains("taught 11 5 overheard 3 1")
    expect rules.contains("At a second miss you're taken to be away, and lose your seat.")

    card = deal("ann")
    _ = send("bo", "teach about flowers\npass\n")
    _ = say("ann", "send sorry kitten")
    expect say("cy", "habits").ends_with("The autocorrect has no habits from earlier rounds.\n")
    _ = say("cy", guess_of(card))
    expect say("cy", "habits").lines()[1..3]
      == ["  bo taught \"about flowers\"", "  it overheard \"sorry kitten\""]
  })
}

test "the help, the rules and the guesser's prompt say what a peek costs" with scenarios {
  with_server(() => {
    seat(four)
    expect say("cy", "help")
      .contains("see the offense's choices, which makes it worth 1 point, not 2")
    rules = say("cy", "rules").words().list().join(" ")
    expect rules.contains("2 points if it was guessed blind, and 1 point if it was peeked at.")

    send_example()
    offer = "A right part is worth 2 points blind, or 1 if you see its choices first:"
    prompt = "Fill in the blanks: guess WORD WORD WORD WORD ["
    expect say("cy", "look").contains("{blanks}{offer} peek offense or peek remedy\n{prompt}")
    expect not say("ann", "look").contains("peek")
    expect say("cy", "peek offense\nlook").contains("\n{offer} peek remedy\n{prompt}")
    expect say("cy", "peek remedy\nlook").contains("{choices}{prompt}")
  })
}

test "the help and the rules say how to take back a lesson" with scenarios {
  with_server(() => {
    seat(["ann"])
    expect say("ann", "help").contains("\nunteach WORD WORD take back a pair")
    expect say("ann", "rules")
      .contains("unteach one of the round's lessons, up to 3 times a round.")
  })
}

test "every command in the help exists, and the last one hangs up" with scenarios {
  with_server(() => {
    seat(["ann", "bo"])
    verbs = say("ann", "help").trim().lines().map(line => "{line.cut(' ').0}\n")

    // The last few wait for the pace between rounds, so read on through any pause.
    reply = write_bytes_until("ann", verbs.join(""), 1s, so_far => so_far.is_closed())
    expect not reply.bytes().contains("isn't a command")
    expect reply.bytes().ends_with("Goodbye.\n") and reply.is_closed()
    expect receive("bo").ends_with("ann has left.\n")
  })
}
