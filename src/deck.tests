test "a board has four choices for each blank, and offers the card that's dealt" (seed: Int) {
  var rng = random.new(seed)
  board = deal_board(edit rng)
  for choices in [board.deeds, board.things, board.fixes, board.gifts] {
    expect Set.of(choices).size == 4
  }

  card = board.deal_card(edit rng)
  expect board.offers(card)
  expect not board.offers(Card { ..card, deed: "zzz" })
  expect not board.offers(Card { ..card, thing: "zzz" })
  expect not board.offers(Card { ..card, fix: "zzz" })
  expect not board.offers(Card { ..card, gift: "zzz" })
}

test "every word in the deck gets dealt" {
  var rng = random.new(1), seen = Set<Word>()
  for _ in 0..1000 {
    card = deal_board(edit rng).deal_card(edit rng)
    seen.extend([card.deed, card.thing, card.fix, card.gift])
  }

  expect seen == Set.of(all_words())
}

test "a board's 256 cards are dealt about equally often" {
  var rng = random.new(each(1..=3)), counts = Map<Text, Int>()
  board = deal_board(edit rng)
  for _ in 0..256 * 400 { counts.increment(board.deal_card(edit rng).sentence()) }

  // A fair count is 400, with a standard deviation of 20.
  expect counts.size == 256
  for _, count in counts { expect 300 <= count <= 500 }
}

test "a blank's 24 orders are dealt about equally often, whichever word is on the card" {
  var rng = random.new(each(1..=3))
  var orders = Map<(Int, List<Int>), Int>(), places = Map<(Int, Int), Int>()
  var both = Map<(Int, List<Int>, Int), Int>()
  for _ in 0..96 * 200 {
    board = deal_board(edit rng)
    card = board.deal_card(edit rng)
    words = [card.deed, card.thing, card.fix, card.gift]
    for blank, choices in [board.deeds, board.things, board.fixes, board.gifts] {
      order = choices.map(word => choices.count(other => other < word))
      place = choices.find(words[blank]) else panic("the card is on the board")
      orders.increment((blank, order))
      places.increment((blank, place))
      both.increment((blank, order, place))
    }
  }

  // Fair counts are 800, 4,800 and 200. Each may be off by five standard deviations.
  expect orders.size == 4 * 24 and places.size == 4 * 4 and both.size == 4 * 96
  for _, count in orders { expect 660 <= count <= 940 }
  for _, count in places { expect 4500 <= count <= 5100 }
  for _, count in both { expect 130 <= count <= 270 }
}
