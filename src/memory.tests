import ./helpers { lesson, memory_of, words_of }

test "a lesson pulls hardest just after its first word" {
  memory = memory_of([lesson("your hat")])
  expect memory.habit("your", "hat") == 11
  expect memory.habit("my", "hat") == 5
  expect memory.habit(none, "hat") == 5
  expect memory.habit("hat", "your") == 0
}

test "each two words in a row are overheard, and pull gently" {
  memory = memory_of(pairs_in(words_of("sorry about that")))
  expect memory.pairs.size == 2
  expect memory.habit("about", "that") == 3
  expect memory.habit("sorry", "that") == 1
  expect memory.habit(none, "sorry") == 0
}

expect pairs_in(words_of("sorry")).is_empty()
expect pairs_in([]).is_empty()

test "only the strongest pair counts, and it gets the blame" {
  memory = memory_of([lesson("your hat"), lesson("your hat"), lesson("my hat")])
  expect memory.habit("your", "hat") == 11
  expect memory.cause("your", "hat") == lesson("your hat")
  expect memory.cause("the", "hat") == lesson("my hat")
  expect memory.cause("your", "cat") is none
}

test "a lesson is forgotten after forty more pairs" {
  var memory = memory_of([lesson("your hat")])
  memory.learn(List.filled(39, lesson("my dog")))
  expect memory.habit("your", "hat") == 11
  memory.learn([lesson("my dog")])
  expect memory.habit("your", "hat") == 0
}
