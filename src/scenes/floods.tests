// Players who type too much, join too often or stop reading.
import tasks
import server/scenarios { checkpoint, close, wait, write_bytes, write_bytes_until }
import ./harness { deal, four, receive, say, seat, send, with_server }

type Switches = Int where 0 <= it <= 40

test "a flood of commands is slowed down, and none is lost" with scenarios {
  with_server(() => {
    seat(["ann", "bo"])
    began = checkpoint()
    flood = "switch\n".repeat(200)
    reply = write_bytes_until(
      "ann",
      flood,
      1m,
      so_far => so_far.bytes().utf8_lossy().count("moves") == 200,
    )
    expect reply.bytes().utf8_lossy().count("moves") == 200
    expect checkpoint().at - began.at >= 17_000
    expect receive("bo").count("ann moves") == 200
  })
}

test "reconnecting over and over doesn't flood the table" with scenarios {
  with_server(() => {
    seat(["ann"])
    for at in 0..100 {
      _ = write_bytes("visit-{at}", "mal\nquit\n", 0s)
      wait(10ms)
    }

    expect receive("ann").count("mal joins") <= 30
  })
}

test "a full table can join twice over at once, and later joins wait their turn" with scenarios {
  with_server(() => {
    names = "a b c d e f g h i j k l".words().list()
    for _ in 0..2 {
      replies = tasks.map(names, name => say(name, name))
      for at, name in names { expect replies[at].contains("{name} joins") }
      for name in names { close(name) }
      wait(100ms)
    }

    for name in names[..6] { expect say(name, name).contains("{name} joins") }
    expect not say("late", "late").contains("late joins")
    wait(10s)
    expect receive("late").starts_with("late joins")
  })
}

test "a player hears only a little from a stream of visitors, whatever they do" (
  switches: Switches,
  do_quit: Bool,
) with scenarios {
  with_server(() => {
    seat(["ann"])
    for at in 0..100 {
      name = "mal{Char(u8('a' + at % 26))}"
      visit = "{name}\n{"switch\n".repeat(switches)}{if do_quit { "quit\n" } else { "" }}"
      _ = write_bytes("visit-{at}", visit, 0s)
      wait(10ms)
      if not do_quit { close("visit-{at}") }
    }

    // In these 3 s at most, 30 may come and go, and 11 seats may each be heard 10 times a second.
    expect receive("ann").lines().size <= 2 * 30 + 11 * 10 * 3
  })
}

test "during a round, the others hear nothing of a flood" with scenarios {
  with_server(() => {
    seat(four)
    _ = deal("ann")
    _ = send("bo", "teach sorry sorry\n".repeat(3))
    _ = say("ann", "send sorry")
    _ = receive("cy")
    verbs = say("di", "help").trim().lines().map(line => "{line.cut(' ').0} sorry sorry\n")
    flood = verbs.filter(line => not line.starts_with("quit")).join("").repeat(20)
    for name in ["ann", "bo", "di"] { _ = send(name, flood) }
    expect receive("cy") == ""
  })
}

test "a player who stops reading loses their seat, and doesn't hold up the rest" with scenarios {
  with_server(() => {
    seat(["ann", "bo"])
    _ = write_bytes("ann", "rules\n".repeat(200), 0s)
    wait(20s)
    expect say("bo", "who") == "Red: ann\nBlue: bo\n"
    wait(3m)
    expect receive("bo") == "ann has left.\n"
  })
}
