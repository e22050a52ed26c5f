// What everyone reads once a round is over: the original, and why each word was replaced.
import ./autocorrect { Candidate, Correction }
import ./round { Reveal }

pub fn of_round(outcome: Reveal) -> Text {
  var lines: List<Text> = [
    match outcome.ending {
      :guessed(guess) => "{outcome.guesser.name} guesses: {guess.sentence()}"
      :out_of_time => "Time's up."
      :walked_out => "The round can't go on."
    },
  ]

  lines.push("The card was: {outcome.card.sentence()}")
  for at, lesson in outcome.lessons {
    is_late = not outcome.message.is_empty() and at >= outcome.lessons_in_time
    lines.push("{lesson.story()}{if is_late { ", too late for this message" } else { "" }}.")
  }

  if not outcome.message.is_empty() { lines.append(of_message(outcome.message)) }
  lines.push(verdict(outcome))
  lines.join("\n")
}

fn verdict(outcome: Reveal) -> Text {
  points = "{outcome.points().with_noun("point", "points")} for {outcome.writer.team.title}."
  if outcome.ending is not :guessed(_) { return points }
  "The offense is {mark(outcome.got_offense())}, and the remedy is {mark(outcome.got_remedy())}: {points}"
}

fn mark(is_right: Bool) -> Str {
  if is_right { "right" } else { "wrong" }
}

// Lines up the three versions of the message, and then goes through the words that changed.
fn of_message(message: [Correction]) -> List<Text> {
  var meant = "  meant:    ", typed = "  slipped:  ", sent = "  corrected:"
  var reasons = List<Text>()
  for word in message {
    width = max(word.meant.size, word.chosen.word.size)
    meant.add(" {word.meant.pad_end(width)}")
    typed.add(" {word.typed.pad_end(width)}")
    sent.add(" {word.chosen.word.pad_end(width)}")
    if word.typed != word.meant or word.chosen.word != word.meant { reasons.append(of_word(word)) }
  }

  versions: List<Text> = [meant.trim_end(), typed.trim_end(), sent.trim_end()]
  versions + reasons
}

fn of_word(word: Correction) -> List<Text> {
  slip = if word.typed == word.meant { "" } else { " -> {word.typed}" }
  change = if word.chosen.word == word.typed { "" } else { " -> {word.chosen.word}" }
  var lines: List<Text> = ["  {word.meant}{slip}{change}: {reason(word)}.", working(word.chosen)]
  if word.intended is some(loser) and loser.word != word.chosen.word { lines.push(working(loser)) }
  lines
}

// Why the chosen word came out in place of the one that was meant.
fn reason(word: Correction) -> Text {
  chosen = word.chosen
  intended = word.intended else return "it doesn't know \"{word.meant}\", and this cost the least"
  if chosen.word == intended.word { return "the slip was repaired" }
  if chosen.cost() == intended.cost() { return "a tie, which goes to the earlier word in the list" }
  if chosen.distance < intended.distance { return "the slip made another word" }
  "force of habit"
}

fn working(candidate: Candidate) -> Text {
  cause = if candidate.cause is some(pair) { " ({pair.story()})" } else { "" }
  "      {candidate.word} costs {candidate.cost()}: keys {candidate.distance} - habit {candidate.habit}{cause}"
}
