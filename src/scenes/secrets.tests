// What each player mustn't be able to tell. Most of these play a round twice, with different
// secrets, and compare what was sent byte for byte.
import random
import server/scenarios { checkpoint, close, wait }
import ../deck { Board, Card, Part }
import ./harness {
  deal, example_seed, four, guess_of, hat_words, no_habits, pick_from_brackets, play, receive, say,
  seat, send, with_server,
}

// What a round is dealt if `seed` is the server's next random number.
data Deal { seed: Int, board: Board, card: Card }

fn deal_from(seed: Int) -> Deal {
  var rng = random.new(seed)
  board = deck.deal_board(edit rng)
  Deal { seed, board, card: deck.deal_card(edit rng, board) }
}

// Such a pair takes some 200,000 seeds to find, so search again only if the dealing changes.
const twins = [deal_from(70_220), deal_from(214_248)]

// The cards of the rounds after the first, on a server whose first random number is known.
fn later_cards(first_number: Int) -> List<Card> {
  var cards = List<Card>()
  Random.below.answer_next(first_number)
  with_server(() => {
    seat(four)
    for writer in four {
      _ = receive(writer)
      cards.push(deal(writer))
      wait(181s)
    }
  })

  cards.split_off(1)
}

// What may differ between two runs of a round.
data Secrets { deal: Deal, original: Text = "sorry kitten", lesson: Text = "about flowers" }

// Seats the four, plays the moves, and returns all that each player was sent. After each move,
// everyone at the table types their `probes`. The first moves draw their random numbers from
// `seeds`.
fn record(moves: [(Text, Text)], seeds: [Int], probes: fn(Str) -> Text) -> Map<Text, Text> {
  seat(four)
  var seen = Map<Text, Text>(), present = four.map(name => "{name}")
  began = checkpoint().at
  for at, (mover, lines) in moves {
    // A scene drifts by a few milliseconds, so keep each prompt's clock away from a whole second.
    wait(Duration.from_ms(began + 1050 * (at + 1) - checkpoint().at))
    if seeds.get(at) is some(seed) { Random.below.answer_next(seed) }
    seen.get_or_insert(mover, "").add(say(mover, lines))
    if lines == "quit" { present.retain(name => name != mover) } else { present.push_unique(mover) }

    for name in present { seen.get_or_insert(name, "").add(send(name, probes(name))) }
  }

  seen
}

// Plays a round in which everyone tries everything in each phase. Returns all that each of the four
// and a newcomer were sent before the guess. The probes are the same whatever the secrets are.
// They include `peek` unless it's none, and then a guess that the peek gets refused.
fn transcripts(secrets: Secrets, peek: Str?) -> Map<Text, Text> {
  var seen = Map<Text, Text>()
  a_guess = guess_of(twins[0].card)
  probes = "look\nwho\nhabits\nlookup kittenish\nswitch\nstart\nteach zz zz\npeek cat\nhelp\n"
    + if peek is some(line) { "{line}\nguess a b c d\n" } else { "" }
  moves: List<(Text, Text)> = [
    ("ann", "start"),
    ("bo", "teach {secrets.lesson}"),
    ("cy", a_guess),
    ("di", "pass"),
    ("ann", "sned {secrets.original}\nsend {secrets.original} 2\n{secrets.original.repeat(99)}"),
    ("ann", "send {secrets.original}"),
    ("ann", "send {secrets.original}\n{a_guess}\nteach sorry sorry"),
    ("bo", "teach {secrets.lesson}\n{a_guess}\nsend sorry kittenish\npass"),
    ("ann", "quit"),
    ("newcomer", "ann"),
  ]

  with_server(() => {
    seen = record(moves, [secrets.deal.seed], _ => probes)
    ending = say("cy", guess_of(secrets.deal.card))
    expect ending.contains("The card was: {deck.sentence_of(secrets.deal.card)}\n")
    expect ending.words().list().join(" ").contains("meant: {secrets.original} slipped:")
  })

  seen
}

// Two deals that have the same choices for this part, in the same order.
fn deals_that_share(part: Part) -> (Deal, Deal) {
  var earlier = Map<Text, Deal>()
  for seed in 0..10_000 {
    dealt = deal_from(seed)
    key = "{dealt.board.at(part)}"
    if earlier.get(key) is some(twin) { return (twin, dealt) }
    earlier[key] = dealt
  }

  panic("no two seeds match")
}

// All that each of the four is sent in a round, and in the next, if this pair is taught and taken
// back both before the message and after it. Meanwhile, the writer's team tries to find it out.
fn take_back_transcripts(pair: Str) -> Map<Text, Text> {
  var seen = Map<Text, Text>()
  probes = "look\nhabits\nunteach your hat\nunteach cat cat\n"
  moves: List<(Text, Text)> = [
    ("ann", "start"),
    ("bo", "teach hat your\nteach {pair}"),
    ("di", "unteach {pair}\npass"),
    ("ann", "send cat"),
    ("di", "teach {pair}"),
    ("bo", "unteach {pair}"),
    ("cy", "guess a b c d"),
    ("bo", "start"),
    ("ann", "pass"),
    ("bo", "send cat"),
    ("di", "guess a b c d"),
  ]

  with_server(words: hat_words, scenario: () => {
    seeds = List.filled(moves.size, example_seed)
    seen = record(moves, seeds, name => if name is "ann" | "cy" { probes } else { "" })
  })

  seen
}

test "before the guess, nobody else is sent the original or the card" with scenarios {
  with_server(() => {
    seat(four)
    _ = deal("ann")
    _ = say("bo", "teach about flowers")
    _ = say("bo", "pass")
    _ = say("ann", "send sorry kittenish")
    close("ann")
    expect not say("impostor", "ann").contains("secret")
    for name in ["bo", "cy", "di", "impostor"] {
      seen = send(name, "look\nwho\nhabits\nswitch\nstart\nsend sorry\npeek\nguess a b c d\n")
      expect seen.contains("ann says: \"sorry kitten\"")
      expect not seen.contains("kittenish")
        and not seen.contains("secret")
        and not seen.contains("card")
      expect seen.contains("about flowers") == (name == "bo" or name == "di")
    }
  })
}

test "a question is answered to whoever asked, and nobody else is sent anything" with scenarios {
  // Each move, and what `look` says after it.
  stages = [
    ("ann", "", "Type start once"),
    ("ann", "start", "ann owes cy"),
    ("bo", "pass", "ann is typing"),
    ("ann", "send cat", "ann says"),
    ("cy", "guess a b c d", "Type start for round 2"),
  ]

  with_server(words: hat_words, scenario: () => {
    seat(four)
    for (mover, move, situation) in stages {
      play([(mover, move)])
      questions = [
        ("lookup cat", "The autocorrect knows \"cat\".\n"),
        ("lookup dog", "The autocorrect doesn't know \"dog\".\n"),
        ("look", situation),
        ("who", "Red: ann, cy\nBlue: bo, di\n"),
        ("habits", no_habits),
        ("rules", "The teams take turns."),
        ("help", "deal the next round"),
      ]

      for asker in four {
        for (question, answer) in questions { expect say(asker, question).contains(answer) }
        for name in four { expect receive(name) == "" }
      }
    }
  })
}

test "someone who works out one deal's random number can't tell the later cards" with scenarios {
  (one, other) = (later_cards(7), later_cards(7))
  expect one != other
}

test "the twins have the same board, and cards with no word in common" {
  (one, other) = (twins[0].card, twins[1].card)
  expect twins[0].board == twins[1].board
  expect one.offense.verb != other.offense.verb and one.offense.noun != other.offense.noun
  expect one.remedy.verb != other.remedy.verb and one.remedy.noun != other.remedy.noun
}

test "before the guess, nobody else is sent a byte that depends on the card or the original"
    with scenarios {
  peek: Str? = each(none, "peek")
  one = transcripts(Secrets { deal: twins[0] }, peek)
  other = transcripts(Secrets { deal: twins[1], original: "sorrowy kittenish" }, peek)
  expect one["ann"] != other["ann"]
  for name in ["bo", "cy", "di", "newcomer"] {
    expect one[name].contains("ann says: \"sorry kitten\"")
    expect one[name] == other[name]
  }
}

test "before the guess, the writer's team isn't sent a byte that depends on the lessons"
    with scenarios {
  peek: Str? = each(none, "peek")
  one = transcripts(Secrets { deal: twins[0] }, peek)
  other = transcripts(Secrets { deal: twins[0], lesson: "flowers tomorrow" }, peek)
  for name in ["ann", "cy", "newcomer"] { expect one[name] == other[name] }
  for name in ["bo", "di"] { expect one[name] != other[name] }
}

test "without a peek, the writer's team isn't sent a byte that depends on the choices"
    with scenarios {
  one = transcripts(Secrets { deal: deal_from(example_seed) }, none)
  other = transcripts(Secrets { deal: twins[0] }, none)
  for name in ["cy", "newcomer"] { expect one[name] == other[name] }

  // This seed deals the writer the same card, from choices in another order.
  reordered = transcripts(Secrets { deal: deal_from(429_323) }, none)
  expect one["ann"] == reordered["ann"]
  for name in ["bo", "di"] {
    expect one[name] != other[name] and one[name] != reordered[name]
  }
}

test "a peek at one part tells the writer's team nothing of the other" with scenarios {
  part = each(Part.all)
  (first, second) = deals_that_share(part)
  one = transcripts(Secrets { deal: first }, "peek {part.name}")
  other = transcripts(Secrets { deal: second }, "peek {part.name}")
  expect one["cy"].contains("cy peeks at the {part.name}.")
    and one["cy"].contains(pick_from_brackets)
  for name in ["cy", "newcomer"] { expect one[name] == other[name] }
  for name in ["bo", "di"] { expect one[name] != other[name] }
}

test "the writer's team is never sent a byte that depends on a pair that was taken back"
    with scenarios {
  one = take_back_transcripts("your hat")
  other = take_back_transcripts(each("cat cat", "hat your"))
  expect one["ann"].count("takes something back") == 2 and one["ann"].count("The card was") == 2
  for name in ["ann", "cy"] { expect one[name] == other[name] }
  for name in ["bo", "di"] { expect one[name] != other[name] }
}
