import ./helpers { words_of }

test "ten words get four slips, each to a key that touches" (seed: Int) {
  var rng = random.new(seed)
  meant = words_of("sorry i washed your cat ill bake you a cake")
  typed = add_slips(edit rng, meant)
  distances = List.filled_by(10, at => keyboard.key_distance(meant[at], typed[at]))
  expect distances.sorted() == [0, 0, 0, 0, 0, 0, 2, 2, 2, 2]
}

test "any letter of any word can slip, to any of its neighbors" {
  var rng = random.new(1), seen = Set<Text>()
  for _ in 0..500 {
    seen.add(add_slips(edit rng, words_of("qp m")).map(word => "{word}").join(" "))
  }

  expect seen.keys().sorted() == ["ap m", "ql m", "qo m", "qp j", "qp k", "qp n", "wp m"]
}
