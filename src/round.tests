import ./helpers { lesson, memory_of, sturdy_list, words_of }

const ann = Player { id: PlayerId(0), name: "ann", team: :red }
const bo = Player { id: PlayerId(1), name: "bo", team: :blue }
const cy = Player { id: PlayerId(2), name: "cy", team: :red }

// ann writes to cy, and bo teaches.
fn new_round() -> Round {
  var rng = random.new(1)
  Round.deal(edit rng, ann, cy)
}

fn Round.write(edit self, sender: Player, text: Str, before: Memory = Memory.new()) {
  var rng = random.new(1)
  @send(edit rng, sturdy_list(), before, sender.id, words_of(text))
}

test "only opponents teach, only known words, and only three pairs" {
  var round = new_round()
  expect round.teach(sturdy_list(), cy, "sorry", "bitten") fails :not_an_opponent
  expect round.teach(sturdy_list(), bo, "oops", "bitten") fails :unknown_word("oops")
  expect round.teach(sturdy_list(), bo, "sorry", "oops") fails :unknown_word("oops")
  for _ in 0..3 {
    expect round.write(ann, "sorry") fails :still_teaching
    round.teach(sturdy_list(), bo, "sorry", "bitten")
  }

  expect round.phase == :writing
  expect round.teach(sturdy_list(), bo, "sorry", "bitten") fails :no_lessons_left
}

test "only the writer sends, and only once" {
  var round = new_round()
  expect round.pass(ann) fails :not_an_opponent
  round.pass(bo)
  expect round.pass(bo) fails :done_teaching
  expect round.write(cy, "sorry") fails :not_the_writer
  round.write(ann, "sorry")
  expect round.write(ann, "flowers") fails :already_sent
}

test "a lesson counts if it comes before the message, and not after" {
  var early = new_round(), late = new_round()
  early.pass(bo)
  early.teach(sturdy_list(), bo, "sorry", "bitten")
  early.write(ann, "sorry kitten")
  expect early.view(cy).delivered == words_of("sorry bitten")

  late.pass(bo)
  late.write(ann, "sorry kitten")
  for _ in 0..3 { late.teach(sturdy_list(), bo, "sorry", "bitten") }
  expect late.view(cy).delivered == words_of("sorry kitten")
  expect late.phase == :guessing
  expect early.time_out()?.lessons_in_time == 1 and late.time_out()?.lessons_in_time == 0
}

test "what was learned in earlier rounds counts too" {
  var round = new_round()
  round.pass(bo)
  round.write(ann, "sorry kitten", memory_of([lesson("sorry bitten")]))
  expect round.view(cy).delivered == words_of("sorry bitten")
}

test "the card is shown to the writer, and the lessons to the opponents" {
  var round = new_round()
  round.teach(sturdy_list(), bo, "sorry", "bitten")
  expect [ann, bo, cy].map(viewer => round.view(viewer).card is not none) == [true, false, false]
  expect round.view(bo).lessons == [lesson("sorry bitten")]
  expect round.view(ann).lessons is none and round.view(cy).lessons is none

  // Taking the writer's name doesn't make someone the writer.
  expect round.view(Player { ..ann, id: PlayerId(9) }).card is none
}

fn sent_round() -> Round {
  var round = new_round()
  round.pass(bo)
  round.write(ann, "sorry kitten")
  round
}

test "only the guesser peeks, once there's a message, and only at something new" {
  var early = new_round(), round = sent_round()
  expect early.peek(cy.id, [:offense]) fails :not_sent_yet
  expect round.peek(each(ann.id, bo.id), [:offense]) fails :not_the_guesser
  expect early.peeked.is_empty() and round.peeked.is_empty()

  expect round.peek(cy.id, [:remedy]) == [:remedy]
  expect round.peek(cy.id, [:remedy]) fails :already_seen
  expect round.peek(cy.id, Part.all) == [:offense]
  expect round.peek(cy.id, Part.all) fails :already_seen
}

test "the opponents see all of the choices, and the writer's team only those that were peeked at" {
  var round = sent_round()
  peeked = Part.all.filter(_ => each(false, true))
  for part in peeked { _ = round.peek(cy.id, [part]) }
  for part in Part.all {
    choices = round.board.at(part)
    expect round.view(bo).choices.at(part) == choices
    for viewer in [ann, cy, Player { ..cy, id: PlayerId(9) }] {
      expect round.view(viewer).choices.at(part) == if peeked.has(part) { choices } else { none }
    }
  }
}

test "only the guesser guesses, once there's a message" {
  round = sent_round()
  expect new_round().guess(cy.id, round.card) fails :not_sent_yet
  expect round.guess(each(ann.id, bo.id), round.card) fails :not_the_guesser
}

// What a guess has in one blank.
type Fill = right | other_choice | off_the_board

fn Fill.word(self, right: Word, choices: [Word]) -> Word {
  match self {
    :right => right
    :other_choice => choices.filter(word => word != right)[0]
    :off_the_board => "zzz"
  }
}

// What a part earns, or none if the guess is refused for it.
table worth(is_peeked: Bool, first: Fill, second: Fill) -> Int? {
  false | :right         | :right         => 2
  true  | :right         | :right         => 1
  true  | :off_the_board | _              => none
  true  | _              | :off_the_board => none
  _     | _              | _              => 0
}

test "each part is checked and scored by its two words, and by whether it was peeked at" {
  var round = sent_round()
  (at_offense, at_remedy) = (each(false, true), each(false, true))
  if at_offense { _ = round.peek(cy.id, [:offense]) }
  if at_remedy { _ = round.peek(cy.id, [:remedy]) }

  (deed, thing, fix, gift) = (each(Fill.all), each(Fill.all), each(Fill.all), each(Fill.all))
  guess = deck.card_of(
    deed.word(round.card.offense.verb, round.board.offense.verbs),
    thing.word(round.card.offense.noun, round.board.offense.nouns),
    fix.word(round.card.remedy.verb, round.board.remedy.verbs),
    gift.word(round.card.remedy.noun, round.board.remedy.nouns),
  )

  if worth(at_offense, deed, thing) is some(offense)
      and worth(at_remedy, fix, gift) is some(remedy) {
    expect round.guess(cy.id, guess).points() == offense + remedy
  } else {
    expect round.guess(cy.id, guess) fails :not_on_the_board
  }
}

test "slow teaching lets the writer begin, and slow writing or guessing ends the round" {
  var round = new_round(), sent = sent_round()
  expect round.time_out() is none
  expect round.phase == :writing
  expect round.time_out()?.ending == :out_of_time
  expect sent.time_out()?.points() == 0
}

test "a round needs its guesser, and its writer until the message is sent" {
  expect [ann, bo, cy].map(gone => new_round().lose_player(gone.id) is none) == [false, true, false]
  expect [ann, bo, cy].map(gone => sent_round().lose_player(gone.id) is none) == [true, true, false]
}

// Few words and teachers, so that pairs are often taught twice.
type Pick = Int where 0 <= it < 2
type Step = teach(Pick, Pick, Pick) | unteach(Pick, Pick, Pick) | send

const teachers = [bo, Player { id: PlayerId(3), name: "di", team: :blue }]
const picks = words_of("sorry bitten")

// Takes a step, and returns whether the round accepted it. A message doesn't wait for a pass.
fn Round.play(edit self, step: Step, before: Memory) -> Bool {
  {
    match step {
      :teach(who, first, second) =>
        @teach(sturdy_list(), teachers[who], picks[first], picks[second])
      :unteach(who, first, second) => @unteach(teachers[who], picks[first], picks[second])
      :send => {
        @end_teaching()
        @write(ann, "sorry kitten", before)
      }
    }
  } catch _ {
    return false
  }

  true
}

test "a round ends just as if the lessons that were taken back had never been taught" (
  steps: [Step; 16],
) {
  // The memory is full, so a lesson that left any trace would push out this pull toward "bitten".
  before = memory_of([lesson("sorry bitten")] + List.filled(39, lesson("about flowers")))
  var round = new_round(), standing = List<Step>(), take_backs = 0
  for step in steps[..] + [Step.send] {
    was_accepted = round.play(step, before)
    if step is not :unteach(_, first, second) {
      if was_accepted { standing.push(step) }
      continue
    }

    latest =
      standing.find_last_where(other => other is :teach(_, a, b) and (a, b) == (first, second))
    expect was_accepted == (latest is some(at) and take_backs < 3 and not standing[at..].has(:send))
    if was_accepted and latest is some(at) {
      _ = standing.remove(at)
      take_backs += 1
    }
  }

  var replay = new_round()
  for step in standing { expect replay.play(step, before) }
  expect round.view(bo) == replay.view(bo)
  expect round.time_out() == replay.time_out()
}
