import ./deck { Board, Choices }
import ./helpers { lesson, memory_of, words_of }
import ./memory { Pair }
import ./players { Player, PlayerId }
import ./word_list { WordList }

const board = Board {
  offense: Choices {
    verbs: words_of("washed mashed smashed stashed"),
    nouns: words_of("cat car hat rat"),
  },
  remedy: Choices {
    verbs: words_of("bake make fake take"),
    nouns: words_of("cake cape cave lake"),
  },
}

const card = deck.card_of("washed", "cat", "bake", "cake")

fn corrections(meant: Str, typed: Str, pairs: [Pair] = []) -> List<Correction> {
  list = WordList { words: words_of("sorry your cat car hat cart") }
  autocorrect.correct(list, memory_of(pairs), words_of(meant), words_of(typed))
}

fn explained(meant: Str, typed: Str, pairs: [Pair] = []) -> Text {
  of_word(corrections(meant, typed, pairs)[0]).join("\n")
}

fn outcome_of(message: List<Correction>, ending: round.Ending) -> Reveal {
  Reveal {
    writer: Player { id: PlayerId(0), name: "ann", team: :red },
    guesser: Player { id: PlayerId(2), name: "cy", team: :red },
    board,
    peeked: [:remedy],
    card,
    lessons: [lesson("your hat"), lesson("sorry cart")],
    lessons_in_time: 1,
    message,
    ending,
  }
}

test "a round is explained from the guess to the points" {
  message = corrections("sorry your cat", "sprry your cat", [lesson("your hat")])
  guess = deck.card_of("washed", "hat", "bake", "cake")
  expect of_round(outcome_of(message, :guessed(guess))) == """
    cy guesses: I washed your hat. I will bake you a cake.
      I [washed mashed smashed stashed] your [cat car hat rat].
      I will [bake make fake take] you a [cake cape cave lake].
    The card was: I washed your cat. I will bake you a cake.
    bo taught "your hat".
    bo taught "sorry cart", too late for this message.
      meant:     sorry your cat
      slipped:   sprry your cat
      corrected: sorry your hat
      sorry -> sprry -> sorry: the slip was repaired.
          sorry costs 2: keys 2 - habit 0
      cat -> hat: force of habit.
          hat costs -7: keys 4 - habit 11 (bo taught "your hat")
          cat costs 0: keys 0 - habit 0
    The offense is wrong (blind), and the remedy is right (peeked): 1 point for Red.
    """
}

test "a round with no message shows the choices, the card and the lessons" {
  expect of_round(outcome_of([], :out_of_time)) == """
    Time's up.
      I [washed mashed smashed stashed] your [cat car hat rat].
      I will [bake make fake take] you a [cake cape cave lake].
    The card was: I washed your cat. I will bake you a cake.
    bo taught "your hat".
    bo taught "sorry cart".
    0 points for Red.
    """
}

test "a slip, a tie and an unknown word each get their own reason" {
  expect explained("cat", "car").starts_with("  cat -> car: the slip made another word.\n")
  expect explained("car", "caf")
    .starts_with("  car -> caf -> cat: a tie, which goes to the earlier")
  expect explained("cats", "cats")
    .starts_with("  cats -> cat: it doesn't know \"cats\", and this cost")
}

test "a lesson that did the damage isn't passed off as a slip or a tie" {
  // Without the lesson, each of these would have come through as "cat".
  overheard = memory.pairs_in(words_of("your cat"))
  slipped = corrections("your cat", "your car", overheard + [lesson("your car")])[1]
  expect corrections("your cat", "your car", overheard)[1].chosen.word == "cat"
  expect headline(slipped) == "  cat -> car: the slip made another word, and habit favored it."

  tied = corrections("hat", "hat", memory.pairs_in(words_of("your hat")) + [lesson("your cat")])[0]
  expect headline(tied)
    == "  hat -> cat: habit made it a tie, which goes to the earlier word in the list."
}

test "what was only overheard can settle a close call" {
  expect explained("cat", "caf", memory.pairs_in(words_of("your car"))).lines() == [
    "  cat -> caf -> car: force of habit.",
    "      car costs 1: keys 2 - habit 1 (it overheard \"your car\")",
    "      cat costs 2: keys 2 - habit 0",
  ]
}
