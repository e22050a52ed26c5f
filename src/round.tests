import ./helpers { lesson, memory_of, sturdy_list, words_of }

const ann = Player { id: PlayerId(0), name: "ann", team: :red }
const bo = Player { id: PlayerId(1), name: "bo", team: :blue }
const cy = Player { id: PlayerId(2), name: "cy", team: :red }

// ann writes to cy, and bo teaches.
fn new_round() -> Round {
  var rng = random.new(1)
  Round.deal(edit rng, ann, cy)
}

fn Round.write(edit self, sender: Player, text: Str, before: Memory = Memory.new()) {
  var rng = random.new(1)
  @send(edit rng, sturdy_list(), before, sender.id, words_of(text))
}

test "only opponents teach, only known words, and only three pairs" {
  var round = new_round()
  expect round.teach(sturdy_list(), cy, "sorry", "bitten") fails :not_an_opponent
  expect round.teach(sturdy_list(), bo, "oops", "bitten") fails :unknown_word("oops")
  expect round.teach(sturdy_list(), bo, "sorry", "oops") fails :unknown_word("oops")
  for _ in 0..3 {
    expect round.write(ann, "sorry") fails :still_teaching
    round.teach(sturdy_list(), bo, "sorry", "bitten")
  }

  expect round.phase == :writing
  expect round.teach(sturdy_list(), bo, "sorry", "bitten") fails :no_lessons_left
}

test "only the writer sends, and only once" {
  var round = new_round()
  expect round.pass(ann) fails :not_an_opponent
  round.pass(bo)
  expect round.pass(bo) fails :done_teaching
  expect round.write(cy, "sorry") fails :not_the_writer
  round.write(ann, "sorry")
  expect round.write(ann, "flowers") fails :already_sent
}

test "a lesson counts if it comes before the message, and not after" {
  var early = new_round(), late = new_round()
  early.pass(bo)
  early.teach(sturdy_list(), bo, "sorry", "bitten")
  early.write(ann, "sorry kitten")
  expect early.view(cy).delivered == words_of("sorry bitten")

  late.pass(bo)
  late.write(ann, "sorry kitten")
  for _ in 0..3 { late.teach(sturdy_list(), bo, "sorry", "bitten") }
  expect late.view(cy).delivered == words_of("sorry kitten")
  expect late.phase == :guessing
  expect early.time_out()?.lessons_in_time == 1 and late.time_out()?.lessons_in_time == 0
}

test "what was learned in earlier rounds counts too" {
  var round = new_round()
  round.pass(bo)
  round.write(ann, "sorry kitten", memory_of([lesson("sorry bitten")]))
  expect round.view(cy).delivered == words_of("sorry bitten")
}

test "the card is shown to the writer, and the lessons to the opponents" {
  var round = new_round()
  round.teach(sturdy_list(), bo, "sorry", "bitten")
  expect [ann, bo, cy].map(viewer => round.view(viewer).card is not none) == [true, false, false]
  expect round.view(bo).lessons == [lesson("sorry bitten")]
  expect round.view(ann).lessons is none and round.view(cy).lessons is none

  // Taking the writer's name doesn't make someone the writer.
  expect round.view(Player { ..ann, id: PlayerId(9) }).card is none
}

fn sent_round() -> Round {
  var round = new_round()
  round.pass(bo)
  round.write(ann, "sorry kitten")
  round
}

test "only the guesser peeks, once there's a message, and only at something new" {
  var early = new_round(), round = sent_round()
  expect early.peek(cy.id, [:offense]) fails :not_sent_yet
  expect round.peek(each(ann.id, bo.id), [:offense]) fails :not_the_guesser
  expect early.peeked.is_empty() and round.peeked.is_empty()

  expect round.peek(cy.id, [:remedy]) == [:remedy]
  expect round.peek(cy.id, [:remedy]) fails :already_seen
  expect round.peek(cy.id, Part.all) == [:offense]
  expect round.peek(cy.id, Part.all) fails :already_seen
}

test "only the guesser guesses, once there's a message, and from the board" {
  round = sent_round()
  expect new_round().guess(cy.id, round.card) fails :not_sent_yet
  expect round.guess(each(ann.id, bo.id), round.card) fails :not_the_guesser
  expect round.guess(cy.id, Card { ..round.card, gift: "zzz" }) fails :not_on_the_board
}

test "the offense and the remedy are a point each, and each needs both of its words" {
  round = sent_round()
  card = round.card
  wrong = Card {
    deed: round.board.deeds.filter(word => word != card.deed)[0],
    thing: round.board.things.filter(word => word != card.thing)[0],
    fix: round.board.fixes.filter(word => word != card.fix)[0],
    gift: round.board.gifts.filter(word => word != card.gift)[0],
  }

  expect round.guess(cy.id, card).points() == 2
  expect round.guess(cy.id, Card { ..card, deed: wrong.deed }).points() == 1
  expect round.guess(cy.id, Card { ..card, thing: wrong.thing }).points() == 1
  expect round.guess(cy.id, Card { ..card, fix: wrong.fix }).points() == 1
  expect round.guess(cy.id, Card { ..card, gift: wrong.gift }).points() == 1
  expect round.guess(cy.id, Card { ..card, deed: wrong.deed, gift: wrong.gift }).points() == 0
}

test "slow teaching lets the writer begin, and slow writing or guessing ends the round" {
  var round = new_round(), sent = sent_round()
  expect round.time_out() is none
  expect round.phase == :writing
  expect round.time_out()?.ending == :out_of_time
  expect sent.time_out()?.points() == 0
}

test "a round needs its guesser, and its writer until the message is sent" {
  expect [ann, bo, cy].map(gone => new_round().lose_player(gone.id) is none) == [false, true, false]
  expect [ann, bo, cy].map(gone => sent_round().lose_player(gone.id) is none) == [true, true, false]
}
