// A match: whose turn it is, the score, and the memory that carries from one round to the next.
import random
import ./deck { Card, Part }
import ./keyboard { Word }
import ./memory { Memory }
import ./players { Name, Player, PlayerId, Roster, Team }
import ./round { Apology, Ending, Phase, Reveal, Role, Round, View }
import ./word_list { WordList }

// How many messages each team sends in a match.
pub type Turns = Int where 1 <= it <= 100

pub type Refusal = no_round | round_in_progress | too_few_players

pub data Score { red: Int = 0, blue: Int = 0, rounds_played: Int = 0 }

pub type Game {
  pub readonly turns: Turns,
  pub readonly roster: Roster = Roster.new(),
  pub readonly score: Score = Score {},

  // Anyone may read this, so nothing from a round goes in until that round is over.
  pub readonly memory: Memory = Memory.new(),

  current: Round? = none,

  // Each team's latest writer. This runs on from match to match, so that everyone gets to write.
  last_writers: [PlayerId?; 2] = [none, none],
}
  // A round's guesser is at the table, and neither they nor its writer has changed sides.
  claim if @current is some(round) {
    @roster.players.has(round.guesser) and every player in @roster.players {
      if player.id == round.writer.id { player == round.writer }
    }
  }
  claim if @current is some(round) { @roster.has_seated(round.writer.id) }

  // For as long as a round lasts, a sent message stays as it is, and so do the memory and the
  // score.
  claim every method {
    if old @current is some(was) and @current is some(now) {
      now.continues(was) and @memory == old @memory and @score == old @score
    }
  }

  // Between rounds, nobody gains or loses a point until the match is over or everyone has left.
  claim every method {
    if old @current is none and @score != old @score {
      @score == Score {} and (old @score.rounds_played >= 2 * @turns or @roster.players.is_empty())
    }
  }

  // The memory changes only when a round ends, by what that round taught, or when everyone has
  // left.
  claim every method {
    if not @roster.players.is_empty() {
      @memory.pairs
        == if old @current is some(ended) and @current is none {
          memory.most_recent(old @memory.pairs + ended.pairs_to_learn())
        } else {
          old @memory.pairs
        }
    }
  }

// Whether this is `was` with its round closed for that reason: `outcome` tells the truth about it,
// and only the writer's team has scored.
pub spec fn Game.is_after_round(self, was: Game, outcome: Reveal, ending: Ending) -> Bool {
  was.current is some(ended)
    and outcome.is_of(ended, ending)
    and @current is none
    and @memory.pairs == memory.most_recent(was.memory.pairs + ended.pairs_to_learn())
    and @score.red == was.score.red + (if ended.writer.team is :red { outcome.points() } else { 0 })
    and @score.blue
      == was.score.blue + (if ended.writer.team is :blue { outcome.points() } else { 0 })
    and @score.rounds_played == was.score.rounds_played + 1
}

pub fn Game.new(turns: Turns) -> Game { Game { turns } }

pub fn Game.is_over(self) -> Bool { @score.rounds_played >= 2 * @turns }

pub fn Game.phase(self) -> Phase? { @current?.phase }

// The writer or the guesser, if the round is waiting for just that player.
pub fn Game.player_to_move(self) -> PlayerId? {
  current = try @current
  match current.phase {
    :teaching => none
    :writing => current.writer.id
    :guessing => current.guesser.id
  }
}

pub fn Game.awaits_apology_from(self, id: PlayerId) -> Bool {
  @phase() == :writing and @player_to_move() == id
}

// What this player may know of the current round, if there is one.
pub fn Game.view(self, id: PlayerId) -> View? {
  claim result?.phase == @current?.phase
  claim if result is some(seen) and @current is some(round) { seen.delivered == round.delivered() }

  (try @current).view(@roster.at(id))
}

pub spec fn Game.round(self) -> Round? { @current }

// Whether two games differ in nothing but what the current round keeps secret from this role.
pub spec fn Game.looks_like(self, other: Game, role: Role) -> Bool {
  @turns == other.turns
    and @roster == other.roster
    and @score == other.score
    and @memory == other.memory
    and @last_writers == other.last_writers
    and match @current {
      some(round) => other.current is some(twin) and round.looks_like(twin, role)
      none => other.current is none
    }
}

pub fn Game.join(edit self, name: Name) -> Player { @roster.join(name) }

// Whether the round can't go on without this player.
pub spec fn Game.needs(self, id: PlayerId) -> Bool { @current is some(round) and round.needs(id) }

pub fn Game.leave(edit self, id: PlayerId) -> Reveal? {
  claim (result is not none) == (old self).needs(id)
  claim if @roster.players.is_empty() {
    @current is none and @memory.pairs.is_empty() and @score == Score {}
  } else if result is some(outcome) {
    @is_after_round(old self, outcome, :walked_out)
  } else {
    self == Game { ..old self, roster: @roster }
  }

  outcome = @current?.lose_player(id)
  if outcome is some(ended) { @settle(ended) }
  @roster.leave(id)

  // Whoever comes next shouldn't inherit a half-played match.
  if @roster.ids().is_empty() { self = Game { turns: @turns, roster: @roster } }
  outcome
}

pub fn Game.switch_team(edit self, id: PlayerId) {
  // A player can't switch sides mid-round, to read the lessons or to use them up.
  claim if old @current is not none { fails and identical(self, old self) }

  if @current is not none { fail Refusal.round_in_progress }
  @roster.switch_team(id)
}

// Deals the next round, which begins a new match if the last one is over.
pub fn Game.start(edit self, edit rng: random.Rng) {
  claim succeeds
    == (old @current is none
      and @roster.players.count(player => player.team == :red) >= 2
      and @roster.players.count(player => player.team == :blue) >= 2)
  claim if succeeds { @phase() == :teaching and @current?.take_backs == 0 }
  claim if old @current is not none { fails and identical(self, old self) }

  if @current is not none { fail Refusal.round_in_progress }
  if Team.all.any(team => @roster.members(team).size < 2) { fail Refusal.too_few_players }
  if @is_over() { @score = Score {} }

  team: Team = if @score.rounds_played % 2 == 0 { :red } else { :blue }
  members = @roster.members(team)
  turn = next_turn(members, @last_writers[Int(team)])
  @current = Round.deal(edit rng, members[turn], members[(turn + 1) % members.size])
  @last_writers[Int(team)] = members[turn].id
}

// The position of whoever joined next after the `last` writer, who may since have left.
fn next_turn(members: [Player], last: PlayerId?) -> Size {
  id = last else return 0
  members.find_where(player => Int(player.id) > Int(id)) else 0
}

// Whether this is `was` after that player asked to teach a pair, which changes nothing if the round
// doesn't accept it from them.
pub spec fn Game.is_after_teach(
  self,
  was: Game,
  list: WordList,
  teacher: Player,
  first: Word,
  second: Word,
) -> Bool {
  if was.current is some(before) and before.accepts_lesson(list, teacher, first, second) {
    @current is some(after)
      and after.is_after_lesson(before, teacher, first, second)
      and self == Game { ..was, current: @current }
  } else {
    self == was
  }
}

pub fn Game.teach(edit self, list: WordList, id: PlayerId, first: Word, second: Word) {
  claim every player in old @roster.players {
    if player.id == id { @is_after_teach(old self, list, player, first, second) }
  }

  claim fails == (self == old self)

  edit current = @current else fail Refusal.no_round
  current.teach(list, @roster.at(id), first, second)
}

// Whether this is `was` after that player asked to take back a pair, which changes nothing if the
// round doesn't accept it from them.
pub spec fn Game.is_after_unteach(
  self,
  was: Game,
  player: Player,
  first: Word,
  second: Word,
) -> Bool {
  if was.current is some(before) and before.accepts_take_back(player, first, second) {
    @current is some(after)
      and after.is_after_take_back(before, first, second)
      and self == Game { ..was, current: @current }
  } else {
    self == was
  }
}

pub fn Game.unteach(edit self, id: PlayerId, first: Word, second: Word) {
  claim every player in old @roster.players {
    if player.id == id { @is_after_unteach(old self, player, first, second) }
  }

  claim fails == (self == old self)

  edit current = @current else fail Refusal.no_round
  current.unteach(@roster.at(id), first, second)
}

pub fn Game.pass(edit self, id: PlayerId) {
  claim every player in old @roster.players {
    if player.id == id {
      succeeds
        == (old @current is some(was) and was.phase is :teaching and player.team != was.writer.team)
    }
  }

  edit current = @current else fail Refusal.no_round
  current.pass(@roster.at(id))
}

// Whether this is `was` after that player asked to send an apology, which is corrected by the
// game's own memory. It changes nothing if the round doesn't accept it from them.
pub spec fn Game.is_after_send(
  self,
  was: Game,
  list: WordList,
  sender: PlayerId,
  apology: Apology,
) -> Bool {
  if was.current is some(before) and before.accepts_message(sender) {
    @current is some(after)
      and after.is_after_sending(before, list, was.memory, apology)
      and self == Game { ..was, current: @current }
  } else {
    self == was
  }
}

pub fn Game.send(edit self, edit rng: random.Rng, list: WordList, id: PlayerId, apology: Apology) {
  claim @is_after_send(old self, list, id, apology)
  claim fails == (self == old self)

  edit current = @current else fail Refusal.no_round
  current.send(edit rng, list, @memory, id, apology)
}

// Whether this is `was` after that player asked to peek, which changes nothing if the round doesn't
// accept it from them.
pub spec fn Game.is_after_peek(self, was: Game, id: PlayerId, parts: [Part]) -> Bool {
  if was.current is some(before) and before.accepts_peek(id, parts) {
    @current is some(after)
      and after.is_after_peek(before, parts)
      and self == Game { ..was, current: @current }
  } else {
    self == was
  }
}

// Returns the parts that are newly shown.
pub fn Game.peek(edit self, id: PlayerId, parts: [Part]) -> List<Part> {
  claim @is_after_peek(old self, id, parts)
  claim fails == (self == old self)

  edit current = @current else fail Refusal.no_round
  current.peek(id, parts)
}

pub spec fn Game.accepts_guess(self, id: PlayerId, guess: Card) -> Bool {
  @current is some(round) and round.accepts_guess(id, guess)
}

pub fn Game.guess(edit self, id: PlayerId, guess: Card) -> Reveal {
  claim succeeds == (old self).accepts_guess(id, guess)

  // Once the original is out, the round is closed, so there's no second guess.
  claim if succeeds { @is_after_round(old self, result, :guessed(guess)) }
  claim if fails { identical(self, old self) }

  outcome = (@current else fail Refusal.no_round).guess(id, guess)
  @settle(outcome)
  outcome
}

// Ends the current phase, whose time has run out.
pub fn Game.time_out(edit self) -> Reveal? {
  claim (result is not none) == ((old self).phase() is some(:writing | :guessing))
  claim if result is some(outcome) { @is_after_round(old self, outcome, :out_of_time) }
  claim if (old self).phase() == :teaching { @phase() == :writing }

  edit current = @current else return none
  outcome = try current.time_out()
  @settle(outcome)
  outcome
}

fn Game.settle(edit self, outcome: Reveal) {
  proved require @current is some(ended) and outcome.is_of(ended, outcome.ending)
  claim @is_after_round(old self, outcome, outcome.ending)

  @current = none
  @memory.learn(outcome.lessons)
  @memory.learn(memory.pairs_in(outcome.message.map(word => word.chosen.word)))
  @score.rounds_played += 1
  match outcome.writer.team {
    :red => @score.red += outcome.points()
    :blue => @score.blue += outcome.points()
  }
}
