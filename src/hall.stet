// The state that all connections share: the game, and what each player has yet to be sent.
// A change runs on a draft, so if it fails or panics, the state stays as it was.
import random
import shared_state { SharedState, Table, Tx, Visitor }
import tasks
import ./command { Command }
import ./explanation
import ./game { Game, Turns }
import ./help
import ./narration
import ./players { Name, Player, PlayerId }
import ./round { Reveal }
import ./word_list { WordList }

const max_outbox_size = 64 << 10  // A player who falls further behind than this is disconnected.
const output_added = tasks.Notify.new()
const deadline_moved = tasks.Notify.new()

// How long each phase of a round may take.
pub type TimeLimit = Duration where 1s <= it <= 24h

pub shared port Shared = SharedState<Hall>

// If `is_last` is set, the connection ends once `text` has been sent.
pub data Outbox { text: Text = "", is_last: Bool = false }

fn Outbox.add(edit self, text: Str) {
  if @is_last { return }
  @is_last = @text.size + text.size > max_outbox_size
  @text.add(if @is_last { "You fell too far behind. Goodbye.\n" } else { "{text}\n" })
}

// What `add` makes of an outbox, in a form that a claim can call.
fn Outbox.plus(self, text: Str) -> Outbox {
  var after = self
  after.add(text)
  after
}

pub type Hall {
  game: Game,
  rng: random.Rng,
  time_limit: TimeLimit,
  deadline: MonotonicTime? = none,  // when the current phase ends, if a round is on
  outboxes: Table<PlayerId, Outbox> = Table(),
}

fn Hall.visit_tables(edit self, edit visitor: Visitor) { @outboxes.visit(edit visitor) }

pub fn new(turns: Turns, time_limit: TimeLimit, seed: i128) -> SharedState<Hall> {
  shared_state.new(
    Hall { game: Game.new(turns), rng: random.new(seed), time_limit },
    Hall.visit_tables,
  )
}

// Wakes when something is added to this player's outbox.
pub fn output_for(id: PlayerId) -> tasks.Notify { output_added.derive(Int(id)) }

pub fn Hall.has_output(self, id: PlayerId) -> Bool { @outboxes.at(id).text != "" }

pub fn Hall.take_outbox(edit self, id: PlayerId) -> Outbox {
  replace(edit @outboxes.at_to_edit(id), Outbox {})
}

fn Hall.tell(edit self, edit tx: Tx, id: PlayerId, text: Str) {
  claim identical(self, Hall { ..old self, outboxes: @outboxes })
  claim @outboxes.get(id) == (old @outboxes).at(id).plus(text)
  claim every other: PlayerId {
    other == id or @outboxes.get(other) == (old @outboxes).get(other)
  }

  @outboxes.at_to_edit(id).add(text)
  tx.wake_all(output_for(id))
}

// Tells each player the text that's worded for them, and nobody else's.
fn Hall.tell_each(edit self, edit tx: Tx, text_for: fn(Game, PlayerId) -> Text) {
  claim identical(self, Hall { ..old self, outboxes: @outboxes })
  claim every id: PlayerId {
    if @game.roster.ids().has(id) {
      (old @outboxes).get(id) is some(before)
        and @outboxes.get(id) == before.plus(text_for(@game, id))
    } else {
      @outboxes.get(id) == (old @outboxes).get(id)
    }
  }

  ids = @game.roster.ids()
  for at, id in ids {
    invariant identical(self, Hall { ..old self, outboxes: @outboxes })
    invariant every other: PlayerId {
      if ids[..at].has(other) {
        (old @outboxes).get(other) is some(before)
          and @outboxes.get(other) == before.plus(text_for(@game, other))
      } else {
        @outboxes.get(other) == (old @outboxes).get(other)
      }
    }

    @tell(edit tx, id, text_for(@game, id))
  }
}

fn Hall.tell_everyone(edit self, edit tx: Tx, text: Str) { @tell_each(edit tx, (_, _) => text) }

pub fn Hall.join(edit self, edit tx: Tx, name: Name) -> PlayerId {
  player = @game.join(name)
  @outboxes.put(player.id, Outbox {})
  @tell_everyone(edit tx, "{name} joins {player.team.title}.")
  @tell(edit tx, player.id, "{narration.first_steps}\n{@situation(player.id)}")
  player.id
}

pub fn Hall.leave(edit self, edit tx: Tx, id: PlayerId) {
  name = @game.roster.at(id).name
  outcome = @game.leave(id)
  @outboxes.remove(id)
  @tell_everyone(edit tx, "{name} has left.")
  if outcome is some(ended) { @announce_end(edit tx, ended) }
}

// Carries out a player's command, or tells them why it can't be.
pub fn Hall.run(edit self, edit tx: Tx, list: WordList, id: PlayerId, command: Command) {
  phase_before = @game.phase()
  @obey(edit tx, list, @game.roster.at(id), command) catch e {
    return @tell(edit tx, id, match e {
      game.Refusal(refusal) => narration.game_refusal(refusal)
      round.Refusal(refusal) => narration.round_refusal(refusal)
    })
  }

  if @game.phase() is not none and @game.phase() != phase_before { @begin_phase(edit tx) }
}

fn Hall.obey(edit self, edit tx: Tx, list: WordList, player: Player, command: Command) {
  match command {
    :start => @game.start(edit @rng)
    :teach(first, second) => {
      @game.teach(list, player.id, first, second)
      @tell_each(edit tx, (state, id) => {
        narration.lesson(player.name, state.view(id) else panic("a round is on"))
      })
    }
    :pass => {
      @game.pass(player.id)
      @tell_everyone(edit tx, "{player.name} passes.")
    }
    :send(apology) => @game.send(edit @rng, list, player.id, apology)
    :guess(card) => @announce_end(edit tx, @game.guess(player.id, card))
    :switch => {
      @game.switch_team(player.id)
      @tell_everyone(edit tx, "{player.name} moves to {player.team.other().title}.")
    }
    :look => @tell(edit tx, player.id, @situation(player.id))
    :who => @tell(edit tx, player.id, narration.teams(@game.roster))
    :lookup(word) => @tell(edit tx, player.id, narration.lookup(word, list.has(word)))
    :habits => @tell(edit tx, player.id, help.habits(@game.memory))
    :rules => @tell(edit tx, player.id, help.rules())
    :help => @tell(edit tx, player.id, help.commands())
    :quit => {
      @tell(edit tx, player.id, "Goodbye.")
      @outboxes.at_to_edit(player.id).is_last = true
    }
  }
}

fn Hall.situation(self, id: PlayerId) -> Text {
  text = narration.situation(@game, id)
  deadline = @deadline else return text
  "{text} {narration.time_left(deadline - Clock.monotonic())}"
}

fn Hall.begin_phase(edit self, edit tx: Tx) {
  @deadline = Clock.monotonic() + @time_limit
  tx.wake_all(deadline_moved)
  time_left = narration.time_left(@time_limit)
  @tell_each(edit tx, (state, id) => "\n{narration.situation(state, id)} {time_left}")
}

fn Hall.announce_end(edit self, edit tx: Tx, outcome: Reveal) {
  @deadline = none
  @tell_everyone(edit tx, "\n{explanation.of_round(outcome)}\n{narration.between_rounds(@game)}")
}

fn Hall.check_deadline(edit self, edit tx: Tx) {
  deadline = @deadline else return
  if Clock.monotonic() < deadline { return }
  match @game.time_out() {
    some(outcome) => @announce_end(edit tx, outcome)
    none => @begin_phase(edit tx)
  }
}

// Ends each phase whose time runs out, so that nobody can hold up the table.
pub fn keep_time() {
  while not tasks.is_canceled() {
    deadline = shared_state.read(Shared, state => state.deadline)
    _ = deadline_moved.wait_until(
      deadline.map(at => at - Clock.monotonic()) else forever,
      () => shared_state.read(Shared, state => state.deadline != deadline),
    )
    shared_state.change(Shared, (state, tx) => state.check_deadline(edit tx))
  }
}
