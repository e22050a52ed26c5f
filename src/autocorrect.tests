import ./helpers { lesson, memory_of, words_of }

fn small_list() -> WordList {
  WordList { words: words_of("your my cat car hat not now sorry fault") }
}

fn corrected(text: Str, lessons: [Str] = []) -> Text {
  habits = memory_of(lessons.map(pair => lesson(pair)))
  message = correct(small_list(), habits, words_of(text), words_of(text))
  message.map(word => "{word.chosen.word}").join(" ")
}

expect corrected("sorry your cat") == "sorry your cat"
expect corrected("sprry yoir cst") == "sorry your cat"

// Even nonsense becomes a word. Here "cat" is the first with a letter that touches z.
expect corrected("zzzzzzzzzzzzzzzzzzzzzzzz") == "cat"

test "a lesson replaces a close word anywhere, and a further one in context" {
  expect corrected("my cat", ["your hat"]) == "my hat"
  expect corrected("my not", ["your hat"]) == "my not"
  expect corrected("your not", ["your hat"]) == "your hat"
  expect corrected("your fault", ["your hat"]) == "your fault"
}

test "the context is the word as it was corrected" {
  expect corrected("sorry cat hat", ["sorry not", "not now"]) == "sorry not now"
  expect corrected("sorry hat", ["cat now"]) == "sorry hat"
}

test "a tie goes to the earlier word" {
  expect best_word(WordList { words: words_of("cat car") }, Memory.new(), none, "caf") == "cat"
  expect best_word(WordList { words: words_of("car cat") }, Memory.new(), none, "caf") == "car"
}

test "a correction says how the winner and the intended word fared" {
  habits = memory_of([lesson("your hat")])
  message = correct(small_list(), habits, words_of("your cat kitten"), words_of("your cst kitten"))
  expect message[1].chosen
    == Candidate { word: "hat", distance: 6, habit: 11, cause: lesson("your hat") }
  expect message[1].intended == Candidate { word: "cat", distance: 2, habit: 0, cause: none }
  expect message[2].intended is none
}
