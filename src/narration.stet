// The words that players read. All that they say of a round comes from that player's View.
import ./deck { Choices, Part }
import ./game { Game }
import ./keyboard { Word }
import ./move_order { LessonChange }
import ./players { JoinRefusal, Name, Player, PlayerId, Roster, Team, max_name_size }
import ./round { View, blind_points, max_apology_size, max_lessons, max_take_backs, peeked_points }

pub const greeting = "Welcome to What I Meant to Say. What's your name?"
pub const first_steps = "Type rules to learn the game, or help for the commands."
pub const bad_name = "A name is 1 to {max_name_size} letters, from a to z. What's your name?"

pub const away_too_long = "You've been away too long. Goodbye."

pub table overtaken(change: LessonChange) -> Str {
  :taught     => "A lesson came while your apology was waiting to be read. Send it again."
  :taken_back => "A lesson was taken back while your apology was waiting to be read. Send it again."
}

pub table join_refusal(refusal: JoinRefusal) -> Str {
  :name_taken => "That name is taken. What's your name?"
  :table_full => "The table is full. Goodbye."
}

pub fn teams(roster: Roster) -> Text {
  Team.all
    .map(team => {
      names = roster.members(team).map(player => "{player.name}")
      "{team.title}: {if names.is_empty() { "nobody" } else { names.join(", ") }}"
    })
    .join("\n")
}

pub fn lookup(word: Word, is_known: Bool) -> Text {
  "The autocorrect {if is_known { "knows" } else { "doesn't know" }} \"{word}\"."
}

pub fn game_refusal(refusal: game.Refusal) -> Text {
  match refusal {
    :no_round => "No round is on. Type start to deal one."
    :round_in_progress => "That has to wait until this round is over."
    :too_few_players => "Each team needs two players. Type who to see them, or switch to move."
  }
}

pub fn round_refusal(refusal: round.Refusal) -> Text {
  match refusal {
    :not_an_opponent => "The other team does the teaching this round."
    :not_the_writer => "You aren't the writer this round."
    :not_the_guesser => "You aren't the guesser this round."
    :no_lessons_left => "Your team has taught its {max_lessons} pairs for this round."
    :unknown_word(word) => lookup(word, false)
    :not_a_lesson => "That isn't one of this round's lessons."
    :no_take_backs_left => "Your team has taken back its {max_take_backs} lessons for this round."
    :lesson_was_used => "The apology has been sent, so it's too late to take that lesson back."
    :still_teaching => "Your opponents are still teaching."
    :done_teaching => "The writer isn't waiting for you any more."
    :already_sent => "You've sent it, and there's no taking it back."
    :not_sent_yet => "The apology hasn't come yet."
    :already_seen => "You've already seen those choices."
    :not_on_the_board =>
      "Pick one word from each pair of brackets, in order. Type look to see them."
  }
}

// Where the game stands, what this player should do next, and how long is `left` for it.
pub fn situation(state: Game, id: PlayerId, left: Duration?) -> Text {
  view = state.view(id) else return between_rounds(state)
  writer = view.writer.name
  var lines: List<Text> = [
    match view.phase {
      :teaching => "Round {state.score.rounds_played + 1} of {2 * state.turns}: {writer} owes {view.guesser.name} an apology."
      :writing => "{writer} is typing..."
      :guessing => "{writer} says: \"{view.delivered.map(word => "{word}").join(" ")}\""
    },
  ]

  for part in Part.all { lines.push(choices_line(part, view.choices.at(part))) }
  if view.card is some(card) { lines.push("Your secret: {deck.sentence_of(card)}") }
  if view.lessons is some(pairs) and not pairs.is_empty() {
    lines.push("Your team has taught {pairs.map(pair => pair.quoted()).join(", ")}.")
  }

  clock = if left is some(time) { " {time_left(time)}" } else { "" }
  lines.push("{next_move(view, state.roster.at(id))}{clock}")
  lines.join("\n")
}

// A part's sentence, with plain blanks for a reader who may not see its choices.
pub fn choices_line(part: Part, choices: Choices?) -> Text {
  (verb, noun) = (blank(choices?.verbs), blank(choices?.nouns))
  match part {
    :offense => "  I {verb} your {noun}."
    :remedy => "  I will {verb} you a {noun}."
  }
}

fn blank(choices: List<Word>?) -> Text {
  words = choices else return "____"
  "[{words.map(word => "{word}").join(" ")}]"
}

fn next_move(view: View, player: Player) -> Text {
  match view.phase {
    :teaching if view.is_opponent =>
      "Teach it up to {view.lessons_left.with_noun("pair", "pairs")}: teach WORD WORD, or pass."
    :teaching => "{view.writer.team.other().title} is teaching the autocorrect."
    :writing if player.id == view.writer.id =>
      "Apologize in up to {max_apology_size} words: send YOUR APOLOGY"
    :writing => "Waiting for {view.writer.name}."
    :guessing if player.id == view.guesser.id =>
      "{peek_offer(view)}Fill in the blanks: guess WORD WORD WORD WORD"
    :guessing => "Waiting for {view.guesser.name} to guess."
  }
}

// A line on what the guesser can still peek at, if there's anything.
fn peek_offer(view: View) -> Text {
  blind = Part.all.filter(part => view.choices.at(part) is none)
  if blind.is_empty() { return "" }
  commands = blind.map(part => "peek {part.name}").join(" or ")
  "A right part is worth {blind_points} points blind, or {peeked_points} if you see its choices first: {commands}\n"
}

// Tells one player of the lesson that was just taught.
pub fn lesson(teacher: Name, view: View) -> Text {
  claim result.ends_with(", too late for this message ({view.lessons_left} left).")
    == (view.phase is :guessing)

  what = view.lessons?.last()?.quoted() else "it something"
  timing = if view.phase is :guessing { ", too late for this message" } else { "" }
  "{teacher} teaches {what}{timing} ({view.lessons_left} left)."
}

// Tells one player of the lesson that was just taken back. Only an opponent is told which.
pub fn take_back(name: Name, first: Word, second: Word, view: View) -> Text {
  what = if view.is_opponent { "back \"{first} {second}\"" } else { "something back" }
  "{name} takes {what} ({view.lessons_left} left)."
}

// Tells one player of the parts that were just peeked at.
pub fn peek(parts: [Part], view: View) -> Text {
  names = parts.map(part => "the {part.name}").join(" and ")
  lines = parts.map(part => choices_line(part, view.choices.at(part)))
  "{view.guesser.name} peeks at {names}.\n{lines.join("\n")}"
}

pub fn between_rounds(state: Game) -> Text {
  // At the end of a match, the team with more points is named as the winner.
  claim if state.is_over() {
    result.ends_with("Red wins! Type start for a new match.")
        == (state.score.red > state.score.blue)
      and result.ends_with("Blue wins! Type start for a new match.")
        == (state.score.blue > state.score.red)
  }

  score = state.score
  tally = "Red {score.red}, Blue {score.blue}."
  if state.is_over() {
    ending = if score.red == score.blue {
      "It's a draw."
    } else if score.red > score.blue {
      "Red wins!"
    } else {
      "Blue wins!"
    }

    "{tally} {ending} Type start for a new match."
  } else if score.rounds_played == 0 {
    "Type start once each team has two players."
  } else {
    "{tally} Type start for round {score.rounds_played + 1} of {2 * state.turns}."
  }
}

fn time_left(left: Duration) -> Text { "[{max(left.ms(), 0).ceil_div(1000)}s left]" }
