// What the scenes share. A scene runs the real main on a simulated network and clock. A helper that
// only one subject needs is at the top of that subject's file.
import server/scenarios { write_bytes }
import ../deck { Card }
import ../helpers { words_of }
import ../main

// ---- The server.

// These words are long and far apart, so every slip is repaired, and a lesson's effect is certain.
pub const host_words = "sorry\nabout\nkitten\nbitten\nflowers\ntomorrow\n"

// With these, "cat" always gets through, unless "your hat" has been taught.
pub const hat_words = "cat\nhat\nyour\n"

// Runs a scenario against a new server. An option that's none is left to the server's default.
pub fn with_server(
  scenario: fn(),
  words: Str? = host_words,
  turns: Str? = "1",
  clock: Str? = none,
) {
  var settings = "--listen 127.0.0.1:8090"
  if words is not none { settings.add(" --words words.txt") }
  if turns is some(count) { settings.add(" --turns {count}") }
  if clock is some(limit) { settings.add(" --clock {limit}") }
  scenarios.run(
    main.main,
    settings: settings.words().list(),
    files: [("words.txt", words else "")],
    scenario,
  )
}

// ---- Typing and reading.

// Sends text on the named connection, which stays open, and returns what arrives within a second.
pub fn send(connection: Str, text: Str) -> Text {
  write_bytes(connection, text, 1s).bytes().utf8_lossy()
}

pub fn say(connection: Str, line: Str) -> Text { send(connection, "{line}\n") }

pub fn receive(connection: Str) -> Text { send(connection, "") }

// ---- Playing.

// Red is ann, who writes first, and cy. Blue is bo and di.
pub const four = ["ann", "bo", "cy", "di"]

// Seats each player on a connection of the same name, and drops what they've been sent so far.
pub fn seat(names: [Str]) {
  for name in names { _ = say(name, name) }
  for name in names { _ = receive(name) }
}

// Says each line in turn, and then drops what the four have been sent so far.
pub fn play(moves: [(Str, Str)]) {
  for (name, line) in moves { _ = say(name, line) }
  for name in four { _ = receive(name) }
}

// Deals a round, and returns the card that the writer is shown.
pub fn deal(writer: Str) -> Card {
  secret = say(writer, "start").cut_text("Your secret: ").1 else panic("no card")
  words = words_of(secret.cut('\n').0.replace(".", "").lower_ascii())
  deck.card_of(words[1], words[3], words[6], words[9])
}

// The command that guesses this card.
pub fn guess_of(card: Card) -> Text {
  "guess {card.offense.verb} {card.offense.noun} {card.remedy.verb} {card.remedy.noun}"
}

// Deals a round, and plays it up to the guess. Returns its card.
pub fn deal_and_send(writer: Str, opponent: Str) -> Card {
  _ = receive(writer)
  card = deal(writer)
  _ = say(opponent, "pass")
  _ = say(writer, "send sorry")
  card
}

// ---- One round whose card and choices are known.

// This seed deals the card and the choices below.
pub const example_seed = 14_511_496
pub const example_card = deck.card_of("washed", "cat", "bake", "cake")
pub const example_sentence = "I washed your cat. I will bake you a cake."
pub const offense_choices = "  I [stashed washed smashed mashed] your [rat car cat hat].\n"
pub const remedy_choices = "  I will [fake take make bake] you a [cave lake cake cape].\n"
pub const choices = offense_choices + remedy_choices
pub const offense_blanks = "  I ____ your ____.\n"
pub const blanks = offense_blanks + "  I will ____ you a ____.\n"

// Has ann deal the example.
pub fn deal_example() {
  Random.below.answer_next(example_seed)
  expect deal("ann") == example_card
}

// Plays the example up to the guess, and drops what the four have been sent so far.
pub fn send_example() {
  deal_example()
  _ = say("bo", "pass")
  _ = say("ann", "send sorry")
  for name in four { _ = receive(name) }
}

// ---- Checking what players were sent.

// Has a player say a line, and expects all four to be told just this.
pub fn expect_notice(name: Str, line: Str, notice: Str) {
  expect say(name, line) == notice
  for other in four {
    if other != name { expect receive(other) == notice }
  }
}

// Expects a line to get this reply, and nobody else to hear of it.
pub fn expect_refusal(name: Str, line: Str, reply: Str) {
  for other in four { _ = receive(other) }
  expect say(name, line) == "{reply}\n"
  for other in four { expect receive(other) == "" }
}

// The lines of choices or blanks in what a player was sent.
pub fn board_in(text: Str) -> Text {
  text.lines().filter(line => line.starts_with("  I ")).map(line => "{line}\n").join("")
}

pub const no_habits = "The autocorrect has no habits from earlier rounds.\n"

pub const not_a_lesson = "That isn't one of this round's lessons."

pub const lesson_was_used = "The apology has been sent, so it's too late to take that lesson back."

pub const pick_from_brackets =
  "Pick one word from each pair of brackets, in order. Type look to see them."
