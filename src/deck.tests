fn blanks_of(board: Board) -> List<List<Word>> {
  [board.offense.verbs, board.offense.nouns, board.remedy.verbs, board.remedy.nouns]
}

fn words_on(card: Card) -> List<Word> {
  [card.offense.verb, card.offense.noun, card.remedy.verb, card.remedy.noun]
}

test "a board has four choices for each blank, and offers the card that's dealt" (seed: Int) {
  var rng = random.new(seed)
  board = deal_board(edit rng)
  for choices in blanks_of(board) { expect Set.of(choices).size == 4 }

  card = deal_card(edit rng, board)
  for part in Part.all {
    (choices, pick) = (board.at(part), card.at(part))
    expect choices.offers(pick)
    expect not choices.offers(Pick { ..pick, verb: "zzz" })
    expect not choices.offers(Pick { ..pick, noun: "zzz" })
  }
}

test "every word in the deck gets dealt" {
  var rng = random.new(1), seen = Set<Word>()
  for _ in 0..1000 {
    board = deal_board(edit rng)
    card = deal_card(edit rng, board)
    seen.extend(words_on(card))
  }

  expect seen == Set.of(all_words())
}

test "a board's 256 cards are dealt about equally often" {
  var rng = random.new(each(1..=3)), counts = Map<Text, Int>()
  board = deal_board(edit rng)
  for _ in 0..256 * 400 { counts.increment(sentence_of(deal_card(edit rng, board))) }

  // A fair count is 400, with a standard deviation of 20.
  expect counts.size == 256
  for _, count in counts { expect 300 <= count <= 500 }
}

test "a blank's 24 orders are dealt about equally often, whichever word is on the card" {
  var rng = random.new(each(1..=3))
  var orders = Map<(Int, List<Int>), Int>(), places = Map<(Int, Int), Int>()
  var both = Map<(Int, List<Int>, Int), Int>()
  for _ in 0..96 * 200 {
    board = deal_board(edit rng)
    card = deal_card(edit rng, board)
    words = words_on(card)
    for blank, choices in blanks_of(board) {
      order = choices.map(word => choices.count(other => other < word))
      place = choices.find(words[blank]) else panic("the card is on the board")
      orders.increment((blank, order))
      places.increment((blank, place))
      both.increment((blank, order, place))
    }
  }

  // Fair counts are 800, 4,800 and 200. Each may be off by five standard deviations.
  expect orders.size == 4 * 24 and places.size == 4 * 4 and both.size == 4 * 96
  for _, count in orders { expect 660 <= count <= 940 }
  for _, count in places { expect 4500 <= count <= 5100 }
  for _, count in both { expect 130 <= count <= 270 }
}
