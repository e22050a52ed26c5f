import ./helpers { lesson, sturdy_list, words_of }

const ann = PlayerId(0)
const bo = PlayerId(1)
const cy = PlayerId(2)
const di = PlayerId(3)

// Red is ann and cy, and Blue is bo and di.
fn game_of_four(turns: Turns = 2) -> Game {
  var game = Game.new(turns)
  for name in words_of("ann bo cy di") { _ = game.join(Name.of(name) else panic("a long name")) }
  game
}

fn Game.deal(edit self) -> View {
  var rng = random.new(@score.rounds_played)
  @start(edit rng)
  @view(ann) else panic("no round")
}

fn Game.write(edit self, id: PlayerId, text: Str) {
  var rng = random.new(1)
  @send(edit rng, sturdy_list(), id, words_of(text))
}

fn Game.card_of(self, writer: PlayerId) -> Card { @view(writer)?.card else panic("no card") }

test "a round needs two on each team, and teams are fixed while it's on" {
  var game = game_of_four()
  game.switch_team(di)
  expect game.deal() fails :too_few_players
  expect game.pass(bo) fails :no_round
  game.switch_team(di)
  _ = game.deal()
  expect game.deal() fails :round_in_progress
  expect game.switch_team(cy) fails :round_in_progress
}

test "the teams take turns, partners swap roles, and a new match starts from nothing" {
  var game = game_of_four(), pairs = List<Text>()
  for _ in 0..4 {
    expect not game.is_over()
    view = game.deal()
    pairs.push("{view.writer.name} to {view.guesser.name}")
    expect game.time_out() is none
    game.write(view.writer.id, "sorry")
    if view.writer.id == di {
      _ = game.time_out()
    } else {
      _ = game.guess(view.guesser.id, game.card_of(view.writer.id))
    }
  }

  expect pairs == ["ann to cy", "bo to di", "cy to ann", "di to bo"]
  expect game.is_over() and game.score == Score { red: 8, blue: 4, rounds_played: 4 }
  _ = game.deal()
  expect game.score == Score {}
}

// Deals a round and lets it run out. Returns its writer.
fn Game.idle_round(edit self) -> Player {
  var rng = random.new(1)
  @start(edit rng)
  _ = @time_out()
  @time_out()?.writer else panic("the round goes on")
}

test "a newcomer doesn't cost a teammate their turn to write" {
  var game = game_of_four(turns: 4)
  for _ in 0..5 { _ = game.idle_round() }
  expect game.join("eve").team == :red
  _ = game.idle_round()
  expect game.idle_round().name == "cy"
}

type Seat = Int where 0 <= it < 12
type Change = nothing | join | leave(Seat) | switch(Seat)

test "whoever comes and goes, nobody writes again while a teammate is still waiting to" (
  changes: List<Change>,
) {
  var game = game_of_four(), next_team = Team.red

  // For each player who has written for their team, the teammates who haven't since.
  var waiting = Map<PlayerId, List<PlayerId>>()
  for at, change in changes {
    ids = game.roster.ids()
    match change {
      :join if ids.size < 12 => {
        name = "x{Char(u8('a' + at % 26))}{Char(u8('a' + at / 26 % 26))}"
        _ = game.join(Name.of(name) else panic("not a name"))
      }
      :leave(seat) | :switch(seat) if ids.size > 1 => {
        id = ids[seat % ids.size]
        if change is :leave(_) { _ = game.leave(id) } else { game.switch_team(id) }
        waiting[id] = []
        for _, edit others in waiting { others.retain(other => other != id) }
      }
      else => {}
    }

    if Team.all.any(team => game.roster.members(team).size < 2) { continue }
    writer = game.idle_round()
    expect writer.team == next_team
    expect (waiting.get(writer.id) else []).is_empty()
    next_team = next_team.other()
    waiting[writer.id] = game.roster.members(writer.team).map(player => player.id)
    for _, edit others in waiting { others.retain(other => other != writer.id) }
  }
}

test "a late lesson misses its message, and hits the teacher's own in the next round" {
  var game = game_of_four()
  _ = game.deal()
  game.pass(bo)
  game.write(ann, "sorry kitten")
  game.teach(sturdy_list(), bo, "sorry", "bitten")
  expect game.view(cy)?.delivered == words_of("sorry kitten")
  expect game.memory.pairs.is_empty()

  card = game.card_of(ann)
  expect game.guess(cy, card).points() == 4
  expect game.guess(cy, card) fails :no_round
  expect game.memory.pairs == [lesson("sorry bitten")] + memory.pairs_in(words_of("sorry kitten"))

  _ = game.deal()
  game.pass(ann)
  game.write(bo, "sorry kitten")
  expect game.view(di)?.delivered == words_of("sorry bitten")
}

test "a guesser who leaves gives up the round, and an opponent who leaves doesn't stop it" {
  var game = game_of_four()
  _ = game.deal()
  expect game.leave(bo) is none
  expect game.leave(cy)?.ending == :walked_out
  expect game.view(ann) is none and game.score == Score { rounds_played: 1 }
}

test "an empty table forgets its match and its habits" {
  var game = game_of_four()
  _ = game.deal()
  game.teach(sturdy_list(), bo, "sorry", "bitten")
  for id in [ann, bo, cy] { _ = game.leave(id) }
  expect game.score.rounds_played == 1 and game.memory.pairs.size == 1
  _ = game.leave(di)
  expect game.score == Score {} and game.memory.pairs.is_empty()
  expect game.join("eve").id == PlayerId(4)
}
