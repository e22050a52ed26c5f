// Starting and stopping the server. The other scenes are in scenes/, by subject.
import server/scenarios { checkpoint, close, send_sigterm }
import ./scenes/harness { receive, say, seat, send, with_server }

test "the host's list takes the place of the built-in one" with scenarios {
  with_server(() => {
    seat(["ann"])
    expect say("ann", "lookup Kitten") == "The autocorrect knows \"kitten\".\n"
    expect say("ann", "lookup cat") == "The autocorrect doesn't know \"cat\".\n"
  })
}

test "without a list of the host's, the built-in one is used" with scenarios {
  with_server(words: none, turns: none, scenario: () => {
    seat(["ann"])
    expect say("ann", "lookup cat") == "The autocorrect knows \"cat\".\n"
  })
}

test "the server doesn't start without a usable word list or settings" with scenarios {
  scenarios.run(main, autostart: false, files: [("numbers.txt", "1 2 3")], () => {
    listen = "--listen 127.0.0.1:8090"
    empty = scenarios.run_command("{listen} --words numbers.txt")
    expect empty.exit_code == 2 and empty.stderr.contains("the word list has no words")
    missing = scenarios.run_command("{listen} --words missing.txt")
    expect missing.exit_code == 1 and missing.stderr.contains("missing.txt")
    expect scenarios.run_command("{listen} --turns 0").exit_code == 2
    expect scenarios.run_command("{listen} --clock 0s").exit_code == 2
  })
}

test "a shutdown says goodbye, and doesn't wait for an idle player" with scenarios {
  with_server(() => {
    seat(["ann"])
    since = checkpoint()
    send_sigterm()
    expect receive("ann") == "The server is shutting down. Goodbye.\n"
    close("ann")
    expect since.exit_codes() == [0]
    elapsed_ms = checkpoint().at - since.at
    expect elapsed_ms < 1000
  })
}

test "a shutdown says goodbye to someone who is waiting to join" with scenarios {
  with_server(() => {
    seat(["ann"])
    _ = send("other", "ann\n".repeat(40))
    close("ann")
    since = checkpoint()
    send_sigterm()
    expect receive("other").ends_with("The server is shutting down. Goodbye.\n")
    close("other")
    expect since.exit_codes() == [0]
  })
}
