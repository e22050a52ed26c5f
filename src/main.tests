// These tests run the real main on a simulated network and clock.
import tasks
import server/scenarios { checkpoint, close, send_sigterm, wait, write_bytes }

// These words are long and far apart, so every slip is repaired, and a lesson's effect is certain.
const host_words = "sorry\nabout\nkitten\nmitten\nflowers\ntomorrow\n"

fn with_server(scenario: fn()) {
  scenarios.run(
    main,
    settings: ["--listen", "127.0.0.1:8090", "--words", "words.txt"],
    files: [("words.txt", host_words)],
    scenario,
  )
}

// Sends text on the named connection, which stays open, and returns what arrives within a second.
fn send(connection: Str, text: Str) -> Text {
  write_bytes(connection, text, 1s).bytes().utf8_lossy()
}

fn say(connection: Str, line: Str) -> Text { send(connection, "{line}\n") }

fn receive(connection: Str) -> Text { send(connection, "") }

// Seats each player on a connection of the same name, and drops what they've been sent so far.
fn seat(names: [Str]) {
  for name in names { _ = say(name, name) }
  for name in names { _ = receive(name) }
}

test "players join the smaller team, and a name is free again when its owner leaves"
    with scenarios {
  with_server(() => {
    expect receive("ann") == "Welcome to What I Meant to Say. What's your name?\n"
    expect say("ann", "ann").starts_with("ann joins Red.\n")
    seat(["bo", "cy"])
    expect receive("ann") == "bo joins Blue.\ncy joins Red.\n"
    expect send("ann", " WHO \r\n").starts_with("Red: ann, cy\nBlue: bo\n")

    expect say("other", "Bo").ends_with("That name is taken. What's your name?\n")
    close("bo")
    expect receive("ann") == "bo has left.\n"
    expect say("other", "Bo").starts_with("Bo joins Blue.\n")
  })
}

test "a name is only letters" with scenarios {
  with_server(() => {
    name = each("", "a b", "a\u{1b}[2J", "abcdefghijklmnopq")
    expect say("a", name).ends_with("A name is 1 to 16 letters, from a to z. What's your name?\n")
  })
}

test "the thirteenth player is turned away" with scenarios {
  with_server(() => {
    seat("a b c d e f g h i j k l".words().list())
    reply = write_bytes("m", "m\n", 1s)
    expect reply.bytes().ends_with("The table is full. Goodbye.\n")
    expect reply.is_closed()
  })
}

test "of three who ask for a name at once, one gets it" with scenarios {
  with_server(() => {
    replies = simulate(only: [], () => tasks.map_index(3, i => say("client-{i}", "ann")))
    expect replies.count(reply => reply.contains("ann joins")) == 1
    expect replies.count(reply => reply.contains("That name is taken")) == 2
  })
}

test "a player keeps their seat through bad lines and a long silence" with scenarios {
  with_server(() => {
    seat(["ann"])
    expect say("ann", "dance").starts_with("That isn't a command.")
    expect say("ann", "x".repeat(5000)) == "That line is too long.\n"
    expect say("ann", "") == ""
    wait(1h)
    expect say("ann", "who").starts_with("Red: ann\nBlue: nobody\n")
  })
}

test "a shutdown says goodbye, and doesn't wait for an idle player" with scenarios {
  with_server(() => {
    seat(["ann"])
    since = checkpoint()
    send_sigterm()
    expect receive("ann") == "The server is shutting down. Goodbye.\n"
    close("ann")
    expect since.exit_codes() == [0]
    elapsed_ms = checkpoint().at - since.at
    expect elapsed_ms < 1000
  })
}

test "the host's list takes the place of the built-in one" with scenarios {
  with_server(() => {
    seat(["ann"])
    expect say("ann", "lookup Kitten") == "The autocorrect knows \"kitten\".\n"
    expect say("ann", "lookup cat") == "The autocorrect doesn't know \"cat\".\n"
  })
}

test "without a list of the host's, the built-in one is used" with scenarios {
  scenarios.run(main, settings: ["--listen", "127.0.0.1:8090"], () => {
    seat(["ann"])
    expect say("ann", "lookup cat") == "The autocorrect knows \"cat\".\n"
  })
}
