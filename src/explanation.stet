// What everyone reads once a round is over: the original, and why each word was replaced.
import ./autocorrect { Candidate, Correction, is_right_word, published_cost }
import ./deck { Part }
import ./keyboard { Word, published_distance }
import ./memory { Pair, published_habit }
import ./narration { choices_line }
import ./slips
import ./round { Reveal }

pub fn of_round(outcome: Reveal) -> Text { lines_of(outcome).join("\n") }

fn lines_of(outcome: Reveal) -> List<Text> {
  // After four lines comes each lesson, which is marked if it came after the message, and only
  // then.
  claim result.size > 4 + outcome.lessons.size
  claim every at, lesson in outcome.lessons {
    result[4 + at]
      == if outcome.message.is_empty() or at < outcome.lessons_in_time {
        "{lesson.story()}."
      } else {
        "{lesson.story()}, too late for this message."
      }
  }

  // No word is replaced without its reason being given.
  claim every word in outcome.message {
    if word.chosen.word != word.meant { result.has(headline(word)) }
  }

  var lines: List<Text> = [
    match outcome.ending {
      :guessed(guess) => "{outcome.guesser.name} guesses: {deck.sentence_of(guess)}"
      :out_of_time => "Time's up."
      :walked_out => "The round can't go on."
    },
  ]

  lines.push(choices_line(:offense, outcome.board.offense))
  lines.push(choices_line(:remedy, outcome.board.remedy))
  lines.push("The card was: {deck.sentence_of(outcome.card)}")
  for at, lesson in outcome.lessons {
    is_late = not outcome.message.is_empty() and at >= outcome.lessons_in_time
    lines.push("{lesson.story()}{if is_late { ", too late for this message" } else { "" }}.")
  }

  if not outcome.message.is_empty() { lines.append(of_message(outcome.message)) }
  lines.push(verdict(outcome))
  lines
}

fn verdict(outcome: Reveal) -> Text {
  points = "{outcome.points().with_noun("point", "points")} for {outcome.writer.team.title}."
  if outcome.ending is not :guessed(_) { return points }
  "The offense is {mark(outcome, :offense)}, and the remedy is {mark(outcome, :remedy)}: {points}"
}

fn mark(outcome: Reveal, part: Part) -> Text {
  how = if outcome.peeked.has(part) { "peeked" } else { "blind" }
  "{if outcome.got(part) { "right" } else { "wrong" }} ({how})"
}

// Lines up the three versions of the message, and then goes through the words that changed.
fn of_message(message: [Correction]) -> List<Text> {
  claim every word in message {
    if word.chosen.word != word.meant { result.has(headline(word)) }
  }

  var meant = "  meant:    ", typed = "  slipped:  ", sent = "  corrected:"
  var reasons = List<Text>()
  for at, word in message {
    invariant every done in message[..at] {
      if done.chosen.word != done.meant { reasons.has(headline(done)) }
    }

    width = max(word.meant.size, word.chosen.word.size)
    meant.add(" {word.meant.pad_end(width)}")
    typed.add(" {word.typed.pad_end(width)}")
    sent.add(" {word.chosen.word.pad_end(width)}")
    if word.typed != word.meant or word.chosen.word != word.meant { reasons.append(of_word(word)) }
  }

  versions: List<Text> = [meant.trim_end(), typed.trim_end(), sent.trim_end()]
  versions + reasons
}

fn of_word(word: Correction) -> List<Text> {
  // A word that was left alone has no reason that would be true of it.
  proved require word.typed != word.meant or word.chosen.word != word.meant
  claim result.size >= 2 and result[0] == headline(word) and result[1] == working(word.chosen)

  var lines: List<Text> = [headline(word), working(word.chosen)]
  if word.intended is some(loser) and loser.word != word.chosen.word { lines.push(working(loser)) }
  lines
}

fn headline(word: Correction) -> Text {
  claim result.starts_with("  {word.meant}")
  claim result.ends_with(" {word.chosen.word}: {reason(word)}.")

  slip = if word.typed == word.meant { "" } else { " -> {word.typed}" }
  change = if word.chosen.word == word.typed { "" } else { " -> {word.chosen.word}" }
  "  {word.meant}{slip}{change}: {reason(word)}."
}

// Why the chosen word came out in place of the one that was meant.
fn reason(word: Correction) -> Text {
  chosen = word.chosen
  intended = word.intended else return "it doesn't know \"{word.meant}\", and this cost the least"
  if chosen.word == intended.word { return "the slip was repaired" }

  is_tie = chosen.cost() == intended.cost()
  if chosen.habit <= intended.habit {
    if is_tie { return "a tie, which goes to the earlier word in the list" }
    return "the slip made another word"
  }

  if is_tie {
    return "habit made it a tie, which goes to the earlier word in the list"
  }

  if chosen.distance < intended.distance {
    return "the slip made another word, and habit favored it"
  }

  "force of habit"
}

// What each reason tells a player, in terms of the list, the memory and the published mix.
spec fn is_true_reason(
  text: Str,
  word: Correction,
  words: [Word],
  pairs: [Pair],
  previous: Word?,
) -> Bool {
  (meant, typed, sent) = (word.meant, word.typed, word.chosen.word)
  if not words.has(meant) {
    text == "it doesn't know \"{meant}\", and this cost the least"
  } else if text == "the slip was repaired" {
    typed != meant and sent == meant
  } else if text == "the slip made another word"
      or text == "the slip made another word, and habit favored it" {
    typed != meant and sent == typed
  } else if text == "a tie, which goes to the earlier word in the list"
      or text == "habit made it a tie, which goes to the earlier word in the list" {
    published_cost(pairs, previous, typed, sent) == published_cost(pairs, previous, typed, meant)
      and any at in 0..words.size { words[at] == sent and not words[..at + 1].has(meant) }
  } else {
    // The word that won was no closer by keys, and the memory pulled it ahead.
    text == "force of habit"
      and published_distance(typed.bytes, sent.bytes)
        >= published_distance(typed.bytes, meant.bytes)
      and published_habit(pairs, previous, sent) > published_habit(pairs, previous, meant)
      and published_cost(pairs, previous, typed, sent)
        < published_cost(pairs, previous, typed, meant)
  }
}

spec fn names_habit(text: Str) -> Bool {
  text == "force of habit"
    or text == "the slip made another word, and habit favored it"
    or text == "habit made it a tie, which goes to the earlier word in the list"
}

// The first two conditions are what Round.send claims of each word.
pub proof fn each_reason_is_true(word: Correction, words: [Word], pairs: [Pair], previous: Word?) {
  require is_right_word(word, words, pairs, previous)
  require word.typed == word.meant or slips.is_one_slip(word.meant.bytes, word.typed.bytes)
  require word.typed != word.meant or word.chosen.word != word.meant
  claim is_true_reason(reason(word), word, words, pairs, previous)

  // Habit never escapes the blame for a known word that it helped to replace, or takes it unfairly.
  claim if words.has(word.meant) {
    names_habit(reason(word))
      == (published_habit(pairs, previous, word.chosen.word)
        > published_habit(pairs, previous, word.meant))
  }

  if word.typed != word.meant { slips.one_slip_costs_two(word.meant.bytes, word.typed.bytes) }
}

fn working(candidate: Candidate) -> Text {
  cause = if candidate.cause is some(pair) { " ({pair.story()})" } else { "" }
  "      {candidate.word} costs {candidate.cost()}: keys {candidate.distance} - habit {candidate.habit}{cause}"
}
