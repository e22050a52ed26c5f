// Starting and stopping the server. The other scenes are in scenes/, by subject.
import server/scenarios { checkpoint, close, send_sigterm }
import ./scenes/harness { receive, say, seat, send, with_server }

test "the host's list takes the place of the built-in one" with scenarios {
  with_server(() => {
    seat(["ann"])
    expect say("ann", "lookup Kitten") == "The autocorrect knows \"kitten\".\n"
    expect say("ann", "lookup cat") == "The autocorrect doesn't know \"cat\".\n"
  })
}

test "without a list of the host's, the built-in one is used" with scenarios {
  with_server(words: none, turns: none, scenario: () => {
    seat(["ann"])
    expect say("ann", "lookup cat") == "The autocorrect knows \"cat\".\n"
  })
}

test "the log counts the list's words, and the cards' words that it lacks" with scenarios {
  scenarios.run(main, autostart: false, files: [("five.txt", "Cat\nhat\ncafé\nb4\nyour\n")], () => {
    with_five = checkpoint()
    scenarios.start(["--listen", "127.0.0.1:8090", "--words", "five.txt"])
    expect with_five.was_logged("the word list has 3 words, and 2 were skipped")
    expect with_five.was_logged(
      "182 words on the cards aren't in the list, so they can't get through"
    )
  })
}

test "with the built-in list, the log says nothing about the cards" with scenarios {
  scenarios.run(main, autostart: false, () => {
    since = checkpoint()
    scenarios.start(["--listen", "127.0.0.1:8090"])
    expect since.was_logged("the word list has 2496 words, and 0 were skipped")
    expect not since.was_logged("cards")
  })
}

test "the server starts with each option at its limit" with scenarios {
  (turns, clock) = each(("100", "90s"), ("4", "1s"), ("4", "24h"))
  with_server(turns: turns, clock: clock, scenario: () => {
    expect say("ann", "ann").contains("ann joins Red.")
  })
}

test "the server doesn't start without a usable word list or settings" with scenarios {
  scenarios.run(main, autostart: false, files: [("numbers.txt", "1 2 3")], () => {
    listen = "--listen 127.0.0.1:8090"
    empty = scenarios.run_command("{listen} --words numbers.txt")
    expect empty.exit_code == 2 and empty.stderr.contains("the word list has no words")
    missing = scenarios.run_command("{listen} --words missing.txt")
    expect missing.exit_code == 1 and missing.stderr.contains("missing.txt")
    for option in ["--turns 0", "--turns 101", "--clock 0s", "--clock 999ms", "--clock 25h"] {
      expect scenarios.run_command("{listen} {option}").exit_code == 2
    }
  })
}

test "a word list may be 4,194,304 bytes, and no more" with scenarios {
  largest = "cat".pad_end(4_194_304)
  with_server(words: largest, scenario: () => {
    expect say("ann", "ann").contains("ann joins Red.")
  })

  scenarios.run(main, autostart: false, files: [("long.txt", "{largest} ")], () => {
    expect scenarios.run_command("--listen 127.0.0.1:8090 --words long.txt").exit_code == 1
  })
}

test "a shutdown says goodbye, and doesn't wait for an idle player" with scenarios {
  with_server(() => {
    seat(["ann"])
    since = checkpoint()
    send_sigterm()
    expect receive("ann") == "The server is shutting down. Goodbye.\n"
    close("ann")
    expect since.exit_codes() == [0]
    elapsed_ms = checkpoint().at - since.at
    expect elapsed_ms < 1000
  })
}

test "a shutdown says goodbye to someone who is waiting to join" with scenarios {
  with_server(() => {
    seat(["ann"])
    _ = send("other", "ann\n".repeat(40))
    close("ann")
    since = checkpoint()
    send_sigterm()
    expect receive("other").ends_with("The server is shutting down. Goodbye.\n")
    close("other")
    expect since.exit_codes() == [0]
  })
}
