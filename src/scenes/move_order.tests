// Which move came first: an apology against a lesson or a take-back, and a move against the clock.
import sim
import tasks
import server/scenarios { checkpoint, wait, write_bytes, write_bytes_until }
import ./harness {
  deal, deal_example, example_card, four, guess_of, hat_words, lesson_was_used, not_a_lesson, play,
  receive, say, seat, send, with_server,
}

// Lines that change nothing during a round, whoever sends them. The one exception is `bad_guess`
// from a guesser who hasn't peeked, since any words will do for a blind guess.
table Aside     | line: Text {
  blank         | ""
  nonsense      | "dance"
  too_long      | "x".repeat(600)
  lookup_cat    | "lookup cat"
  lookup_kitten | "lookup kitten"
  look          | "look"
  rules         | "rules"
  switch        | "switch"
  start         | "start"
  bad_lesson    | "teach your dog"
  bad_guess     | "guess a b c d"
}

fn Aside.times(self, count: Size) -> Text { "{@line}\n".repeat(count) }

type Burst = Int where 0 <= it <= 200

type Stage = before_the_deal | teaching | writing
type Backlog = Int where 0 <= it <= 100
type Lag = Duration where 100ms <= it <= 5s

// Seats the four at a table whose clock is 2 s, and plays the example until ann may write.
fn with_short_clock(scenario: fn()) {
  with_server(words: hat_words, turns: none, clock: "2s", scenario: () => {
    seat(four)
    deal_example()
    _ = say("bo", "pass")
    scenario()
  })
}

// Freezes the server for this long. Meanwhile each player types their lines, `gap` after the last.
fn in_a_pause(length: Duration, moves: [(Str, Str)], gap: Duration = 500ms) {
  scenarios.main_host().pause(length)
  ends_at = Clock.monotonic() + length
  for at, (name, lines) in moves {
    if at > 0 { wait(gap) }
    _ = write_bytes(name, "{lines}\n", 0s)
  }

  wait(max(ends_at - Clock.monotonic(), 0s))
}

// Few enough that a move after them is within the limit in README.md.
type AsideCount = Int where 0 <= it < 100
data Asides { aside: Aside, count: AsideCount }

fn Asides.then(self, move: Str) -> Text { "{@aside.times(@count)}{move}" }

// Has each of the four read whatever comes for a second, and returns what each one got.
fn read_along() -> List<Text> {
  tasks.map(four, name => write_bytes_until(name, "", 1s, _ => false).bytes().utf8_lossy())
}

type PauseLength = Duration where 1s <= it <= 1m
type BlindAsides = Asides where it.aside is not :bad_guess

const too_late = "too late for this message"

// What bo has done before the apology, what he does after it, and what cy should read.
table Meddling | before: Str                      | after: Str             | heard: Str {
  lesson       | "pass"                           | "teach your hat"       | "cat"
  take_back    | "teach your hat\npass"           | "unteach your hat"     | "hat"
  pass_first   | ""                               | "pass\nteach your hat" | "cat"
  last_lesson  | "teach cat your\nteach hat your" | "teach your hat"       | "cat"
}

type Padding = Int where 0 <= it <= 1000

// ---- Races, with nothing held up.

test "a lesson that races the message counts only if it came first" with scenarios {
  with_server(() => {
    seat(four)
    card = deal("ann")
    _ = say("bo", "pass")
    moves = [("ann", "send sorry kitten"), ("bo", "teach sorry bitten")]
    _ = simulate(only: [], () => tasks.map(moves, ((name, line)) => say(name, line)))

    seen = receive("cy")
    was_late = seen.contains("too late")
    expect seen.contains(if was_late { "\"sorry kitten\"" } else { "\"sorry bitten\"" })
    expect say("cy", guess_of(card)).contains("too late") == was_late
  })
}

test "a take-back that races the message counts only if it came first" with scenarios {
  with_server(words: hat_words, scenario: () => {
    seat(four)
    play([("ann", "start"), ("bo", "teach your hat\npass")])
    moves = [("ann", "send cat"), ("bo", "unteach your hat")]
    replies = simulate(only: [], () => tasks.map(moves, ((name, line)) => say(name, line)))

    was_late = replies[1].contains(lesson_was_used)
    seen = receive("cy")
    expect seen.contains("takes something back") == not was_late
    expect seen.contains(if was_late { "says: \"hat\"" } else { "says: \"cat\"" })
    expect say("cy", "guess a b c d\nhabits").contains("taught") == was_late
  })
}

test "when nothing is held up, an apology that races a lesson is never refused" with scenarios {
  sim.set_max_delay(0ms)  // A simulation's own delays would hold the server up.
  padding = each(0, 5, 300)
  with_server(words: hat_words, scenario: () => {
    seat(four)
    play([("ann", "start"), ("bo", "pass")])
    moves = [("ann", "{"\n".repeat(padding)}send cat"), ("bo", "teach your hat")]
    _ = simulate(only: [], () => tasks.map(moves, ((name, lines)) => say(name, lines)))
    expect receive("cy").contains("ann says")
  })
}

test "a lesson can't overtake a message that follows a burst of lookups" with scenarios {
  with_server(() => {
    seat(four)
    _ = deal("ann")
    _ = say("bo", "pass")
    _ = write_bytes("ann", "{"lookup kitten\n".repeat(50)}send sorry kitten\n", 0s)
    wait(1s)
    _ = say("bo", "teach sorry bitten")
    wait(5s)
    expect receive("cy").contains("ann says: \"sorry kitten\"")
  })
}

test "a lesson counts against a writer who pauses partway through a line" with scenarios {
  with_server(() => {
    seat(four)
    _ = deal("ann")
    _ = say("bo", "pass")
    _ = send("ann", "look\nsend sorry")
    _ = say("bo", "teach sorry bitten")
    expect say("ann", " kitten").contains("ann says: \"sorry bitten\"")
  })
}

test "each move counts from when it arrives, whatever its player sent just before" (
  aside: Aside,
  count: Burst,
) with scenarios {
  burst = aside.times(count)
  with_server(() => {
    seat(four)
    card = deal("ann")
    _ = say("di", "pass")

    // Each move arrives a little ahead of what would spoil it: the message, a lesson, the clock.
    _ = say("bo", "{burst}teach sorry bitten")
    _ = say("ann", "{burst}send sorry kitten about bitten")
    _ = say("di", "teach about kitten")
    expect receive("cy").contains("ann says: \"sorry bitten about bitten\"")
    wait(87s)
    _ = say("cy", "peek\n{burst}{guess_of(card)}")
    wait(1m)

    ending = receive("di")
    expect ending.contains("bo taught \"sorry bitten\".\n")
    expect ending.contains("di taught \"about kitten\", too late for this message.\n")
    expect ending.contains("2 points for Red.")
  })
}

// ---- A writer who is behind in reading.

test "a lesson can't overtake the message of a writer who has stopped reading" with scenarios {
  is_behind = each(false, true)
  with_server(words: hat_words, scenario: () => {
    seat(four)
    _ = deal("ann")
    _ = say("bo", "pass")
    _ = write_bytes("ann", "{"rules\n".repeat(if is_behind { 3000 } else { 0 })}send cat\n", 0s)
    wait(2s)
    lesson = say("bo", "teach your hat")
    replies = receive("ann")
    seen = receive("cy")
    expect not seen.contains("ann says: \"hat\"")
    if is_behind {
      expect replies.count("The teams take turns.") == 3000 and not seen.contains("ann says")
      expect replies.ends_with("was waiting to be read. Send it again.\n")
      expect say("ann", "send your").contains("ann says")
    } else {
      expect seen.contains("ann says: \"cat\"") and lesson.contains("too late for this message")
    }
  })
}

test "a take-back can't overtake the message of a writer who has stopped reading" with scenarios {
  is_behind = each(false, true)
  with_server(words: hat_words, scenario: () => {
    seat(four)
    play([("ann", "start"), ("bo", "teach your hat\npass")])
    _ = write_bytes("ann", "{"rules\n".repeat(if is_behind { 3000 } else { 0 })}send cat\n", 0s)
    wait(2s)
    reply = say("bo", "unteach your hat")
    replies = receive("ann")
    seen = receive("cy")
    if is_behind {
      expect seen == "bo takes something back (3 left).\n"
      expect replies.ends_with(
        "A lesson was taken back while your apology was waiting to be read. Send it again.\n"
      )
      expect say("ann", "send cat").contains("ann says: \"cat\"")
    } else {
      expect seen.contains("ann says: \"hat\"") and reply.ends_with("{lesson_was_used}\n")
    }
  })
}

test "a writer who is overtaken by both a lesson and a take-back is told of the lesson"
    with scenarios {
  (first, second, heard) = each(
    ("teach cat your", "unteach your hat", "cat"),
    ("unteach your hat", "teach cat your", "cat"),
    ("teach cat your", "unteach cat your", "hat"),
  )

  with_server(words: hat_words, scenario: () => {
    seat(four)
    play([("ann", "start"), ("bo", "teach your hat\npass")])
    _ = write_bytes("ann", "{"rules\n".repeat(10_000)}send cat\n", 0s)
    wait(2s)
    replies = say("bo", first) + say("bo", second)
    expect replies.contains("bo teaches \"cat your\"") and replies.contains("bo takes back")
    expect receive("ann")
      .ends_with("\nA lesson came while your apology was waiting to be read. Send it again.\n")
    _ = say("ann", "send cat")
    expect receive("cy").contains("ann says: \"{heard}\"\n")
  })
}

test "a writer who falls behind is only refused for a lesson that came meanwhile" with scenarios {
  with_server(() => {
    seat(four)
    _ = deal("ann")
    _ = say("bo", "teach sorry bitten\npass")
    _ = write_bytes("ann", "{"rules\n".repeat(200)}send sorry kitten\n", 0s)
    wait(2s)
    expect not receive("cy").contains("ann says")
    _ = receive("ann")
    expect receive("cy").contains("ann says: \"sorry bitten\"")
  })
}

test "a writer who falls behind isn't refused for an earlier take-back, or one that was refused"
    with scenarios {
  with_server(words: hat_words, scenario: () => {
    seat(four)
    play([("ann", "start"), ("bo", "teach your hat\nunteach your hat\npass")])
    _ = write_bytes("ann", "{"rules\n".repeat(200)}send cat\n", 0s)
    wait(2s)
    expect say("bo", "unteach your hat") == "{not_a_lesson}\n"
    _ = receive("ann")
    expect receive("cy").contains("ann says: \"cat\"")
  })
}

// The writer stays behind until the lesson, but may read some of the replies first.
test "however long an apology waits to be read, a later lesson never changes it" (
  aside: Aside,
  backlog: Backlog,
  stage: Stage,
  lag: Lag,
  reads_a_little: Bool,
) with scenarios {
  lines = "{aside.times(backlog)}{"rules\n".repeat(backlog)}send cat\n"
  with_server(words: hat_words, scenario: () => {
    seat(four)
    if stage is not :before_the_deal { _ = deal("ann") }
    if stage is :writing { _ = say("bo", "pass") }
    _ = write_bytes("ann", lines, 0s)
    wait(lag)
    if reads_a_little { _ = write_bytes("ann", "", 0s) }

    // Whatever has to come before the lesson comes at once, so that the writer can't catch up.
    _ = say("bo", "start\npass\nteach your hat")
    wait(lag)  // The lesson may have given up waiting for her by now.
    _ = receive("ann")
    seen = receive("cy")
    expect seen.contains("bo teaches it something") or seen.contains("ann moves to Blue")
    expect seen.count("ann says") == seen.count("ann says: \"cat\"")
  })
}

test "lessons keep their order while the writer is behind" with scenarios {
  reads_after = each(0ms, 30ms, 120ms, 1s)
  (first, second) = each(("bo", "di"), ("di", "bo"))
  with_server(words: hat_words, scenario: () => {
    seat(four)
    play([("ann", "start"), ("bo", "teach cat your\nteach hat your\npass")])
    _ = write_bytes("ann", "{"rules\n".repeat(100)}send cat\n", 0s)
    for name in [first, second] {
      wait(70ms)
      _ = write_bytes(name, "teach your hat\n", 0s)
    }

    wait(reads_after)
    expect read_along()[2].contains("{first} teaches it something")
  })
}

// ---- An apology against a lesson or a take-back, when the whole server is paused.

// Refusing the apology would also keep it from being changed, but there's no need to here.
test "a lesson that's typed later in a pause is too late for the apology" with scenarios {
  (typist, lines) = each(
    ("ann", "lookup cat"),
    ("ann", ""),
    ("ann", "look\nlook\nlook\nlook\nlook"),
    ("bo", "look"),
    ("ann", "send cat"),
  )

  with_server(words: hat_words, scenario: () => {
    seat(four)
    play([("ann", "start"), ("bo", "pass")])
    in_a_pause(4s, [(typist, lines), ("ann", "send cat"), ("bo", "teach your hat")], gap: 1s)
    expect receive("cy").contains("ann says: \"cat\"\n") and receive("bo").contains(too_late)
  })
}

test "a take-back that's typed later in a pause is too late for the apology" with scenarios {
  with_server(words: hat_words, scenario: () => {
    seat(four)
    play([("ann", "start"), ("bo", "teach your hat\npass")])
    in_a_pause(1s, [("ann", "\nsend cat"), ("bo", "unteach your hat")])
    expect receive("cy").contains("ann says: \"hat\"\n")
    expect receive("bo").ends_with("{lesson_was_used}\n")
  })
}

test "an earlier lesson is too late only if it waited together with the apology" with scenarios {
  is_paused = each(false, true)
  with_server(words: hat_words, scenario: () => {
    seat(four)
    play([("ann", "start"), ("bo", "pass")])
    in_a_pause(if is_paused { 1s } else { 0s }, [
      ("bo", "look\nteach your hat"),
      ("ann", "send cat"),
    ])
    expect receive("cy").contains(if is_paused { "says: \"cat\"" } else { "says: \"hat\"" })
    expect receive("bo").contains(too_late) == is_paused
  })
}

test "whatever anyone typed and however long the pause, a later move never changes an apology" (
  meddling: Meddling,
  writer_asides: Asides,
  opponent_asides: Asides,
  padding: Padding,
  length: PauseLength,
) with scenarios {
  with_server(words: hat_words, scenario: () => {
    seat(four)
    play([("ann", "start"), ("bo", meddling.before)])
    apology = "{"\n".repeat(padding)}{writer_asides.then("send cat")}"
    in_a_pause(length, [("ann", apology), ("bo", opponent_asides.then(meddling.after))])
    [writer, _, guesser, _] = read_along() else panic("four read")
    if guesser.contains("ann says") {
      expect guesser.contains("ann says: \"{meddling.heard}\"\n")
    } else {
      expect writer.contains("Send it again.\n") or writer.contains("are still teaching.\n")
    }
  })
}

// Refusing the apology would be no answer here, since there's no time left to send it again.
test "a later move doesn't cost the writer an apology that's sent in time" (
  is_take_back: Bool,
  writer_asides: Asides,
  opponent_asides: Asides,
  length: PauseLength,
) with scenarios {
  meddling: Meddling = if is_take_back { :take_back } else { :lesson }
  with_short_clock(() => {
    if is_take_back { _ = say("bo", "teach your hat") }
    in_a_pause(length, [
      ("ann", writer_asides.then("send cat")),
      ("bo", opponent_asides.then(meddling.after)),
    ])
    for seen in read_along() {
      expect seen.contains("ann says: \"{meddling.heard}\"\n") and not seen.contains("Time's up.")
    }
  })
}

// ---- A move against the clock.

test "a guess that came in time counts, though a pause outlasts the clock" with scenarios {
  with_short_clock(() => {
    _ = say("ann", "send cat")
    in_a_pause(3s, [("cy", "look\n\nwho\n{guess_of(example_card)}")])
    for name in four {
      seen = receive(name)
      expect seen.contains("4 points for Red.") and not seen.contains("Time's up.")
    }
  })
}

test "if no guess is waiting when a pause ends, time is up at once" with scenarios {
  with_short_clock(() => {
    _ = say("ann", "send cat")
    _ = receive("di")
    in_a_pause(3s, [("cy", "look")])
    seen = write_bytes("di", "", 10ms).bytes()
    expect seen.starts_with("\nTime's up.") and seen.contains("0 points for Red.")
  })
}

test "an apology that came in time counts, though a pause outlasts the clock" with scenarios {
  with_short_clock(() => {
    in_a_pause(3s, [("ann", "look\nsend cat")])
    seen = receive("cy")
    told_at = Clock.monotonic()
    expect seen.contains("ann says: \"cat\"\n") and seen.ends_with("[2s left]\n")
    _ = write_bytes_until("cy", "", 1m, so_far => so_far.bytes().contains("Time's up."))
    expect (Clock.monotonic() - told_at - 2s).ms().abs() <= 10
  })
}

test "a move that's sent in time counts, whatever came before it and however long the pause" (
  asides: BlindAsides,
  length: PauseLength,
  is_guess: Bool,
  has_moved: Bool,
) with scenarios {
  (mover, move, answer) = if is_guess {
    ("cy", guess_of(example_card), "4 points for Red.")
  } else {
    ("ann", "send cat", "ann says: \"cat\"")
  }

  with_short_clock(() => {
    if is_guess { _ = say("ann", "send cat") }
    in_a_pause(length, [(mover, asides.then(if has_moved { move } else { "" }))])
    for seen in read_along() {
      expect seen.contains(answer) == has_moved
      if has_moved or length >= 2s { expect seen.contains("Time's up.") == not has_moved }
    }
  })
}

test "a player who has stopped reading doesn't hold up the clock" with scenarios {
  with_short_clock(() => {
    _ = write_bytes("ann", "{"rules\n".repeat(each(100, 3000))}send cat\n", 0s)
    began = checkpoint()
    _ = write_bytes_until("cy", "", 1m, so_far => so_far.bytes().contains("Time's up."))
    expect checkpoint().at - began.at <= 2500
  })
}

test "a line that's only half typed doesn't hold up the clock" with scenarios {
  (before, during) =
    each(("send c", ""), ("", "send c"), ("look\nse", "nd c"), ("", "look\nsend c"))
  with_short_clock(() => {
    _ = write_bytes("ann", before, 0s)
    _ = receive("cy")
    scenarios.main_host().pause(3s)
    _ = write_bytes("ann", during, 0s)
    wait(3s)
    expect write_bytes("cy", "", 10ms).bytes().starts_with("\nTime's up.")
  })
}
