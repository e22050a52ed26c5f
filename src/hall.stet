// The state that all connections share: the game, and what each player has yet to be sent.
// A change runs on a draft, so if it fails or panics, the state stays as it was.
part deadlines, misses, secrecy

import shared_state { SharedState, Table, Tx, Visitor }
import tasks
import ./command { Command }
import ./game { Game, Turns }
import ./keyboard { Word }
import ./move_order { Arrival, LessonChange, LessonChanges, Need }
import ./narration
import ./news { News, is_told, round_ended }
import ./outbox { Outbox }
import ./players { Name, Player, PlayerId }
import ./requests { Request }
import ./round { Reveal, Role }
import ./wakeup
import ./word_list { WordList }

// How long each phase of a round may take.
pub type TimeLimit = Duration where 1s <= it <= 24h

pub shared port Shared = SharedState<Hall>

pub type Hall {
  game: Game,
  time_limit: TimeLimit,
  deadline: MonotonicTime? = none,  // when the current phase ends, if a round is on
  lesson_changes: LessonChanges = LessonChanges.new(),
  misses: Map<PlayerId, Int> = Map(),  // how often each player's time ran out since they last typed
  outboxes: Table<PlayerId, Outbox> = Table(),
}

fn Hall.visit_tables(edit self, edit visitor: Visitor) { @outboxes.visit(edit visitor) }

pub fn new(turns: Turns, time_limit: TimeLimit) -> SharedState<Hall> {
  shared_state.new(Hall { game: Game.new(turns), time_limit }, Hall.visit_tables)
}

pub fn Hall.is_in_round(self) -> Bool { @game.phase() is not none }

pub fn Hall.need_of_lesson_change(self, id: PlayerId) -> Need? {
  move_order.need_of_lesson_change(try @game.view(id))
}

pub fn Hall.has_output(self, id: PlayerId) -> Bool { @outboxes.at(id).text != "" }

pub fn Hall.take_outbox(edit self, id: PlayerId) -> Outbox {
  replace(edit @outboxes.at_to_edit(id), Outbox {})
}

// Tells each player the text that's worded for them, and nobody else's.
fn Hall.announce(edit self, edit tx: Tx, news: News) {
  claim identical(self, Hall { ..old self, outboxes: @outboxes })
  claim every id: PlayerId {
    is_told((old @outboxes).get(id), @outboxes.get(id), news, @game, id)
  }

  ids = @game.roster.ids()
  for at, id in ids {
    invariant identical(self, Hall { ..old self, outboxes: @outboxes })
    invariant every other: PlayerId {
      if ids[..at].has(other) {
        is_told((old @outboxes).get(other), @outboxes.get(other), news, @game, other)
      } else {
        @outboxes.get(other) == (old @outboxes).get(other)
      }
    }

    text = news.wording(@game, id) else continue
    @outboxes.at_to_edit(id).add(text)
    tx.wake_all(wakeup.for_player(id))
  }
}

pub fn Hall.join(edit self, edit tx: Tx, name: Name) -> PlayerId {
  player = @game.join(name)
  @outboxes.put(player.id, Outbox {})
  @announce(edit tx, :public("{name} joins {player.team.title}."))
  @announce(edit tx, :private(player.id, narration.first_steps))
  @announce(edit tx, :situation(player.id, @time_left()))
  player.id
}

pub fn Hall.leave(edit self, edit tx: Tx, id: PlayerId) {
  claim not @game.roster.ids().has(id)
  claim @game.round() == if (old @game).needs(id) { none } else { (old @game).round() }

  name = @game.roster.at(id).name
  outcome = @game.leave(id)
  @outboxes.remove(id)
  @misses.swap_remove(id)
  @announce(edit tx, :public("{name} has left."))
  if outcome is some(ended) {
    @announce(edit tx, round_ended(@game, ended))
    @begin_phase(edit tx)
  }
}

// Carries out a player's command, or tells them why it can't be.
pub fn Hall.run(edit self, edit tx: Tx, list: WordList, request: Request) {
  spec id = request.id
  spec command = request.command
  spec arrival = request.arrival

  // A move is made as the player who asked for it, with their words and the host's list.
  claim if command is :teach(first, second) {
    @game.is_after_teach(old @game, list, (old @game).roster.at(id), first, second)
  }

  // But an apology is never taken if a lesson may have been taught or taken back since it arrived.
  claim if command is :send(apology) {
    if any change: LessonChange {
      (old @lesson_changes).latest[Int(change)] is some(time) and time > arrival.earliest
    } {
      @game == old @game
    } else {
      @game.is_after_send(old @game, list, id, apology)
    }
  }

  // Those times cover each lesson and take-back that's accepted, and nothing else moves them.
  claim every change: LessonChange {
    before = (old @lesson_changes).latest[Int(change)]
    @lesson_changes.latest[Int(change)]
      == if asks_for(command, change) and @game != old @game {
        max(before else arrival.latest, arrival.latest)
      } else {
        before
      }
  }

  // A peek leaves the clock running, and no other command counts as a peek.
  claim if command is :peek(parts) {
    @game.is_after_peek(old @game, id, parts) and @deadline == old @deadline
  } else if (old @game).round() is some(was) and @game.round() is some(now) {
    now.peeked == was.peeked
  }

  // A take-back leaves the clock running too, and no other command takes a lesson away.
  claim if command is :unteach(first, second) {
    @game.is_after_unteach(old @game, (old @game).roster.at(id), first, second)
      and @deadline == old @deadline
  } else if (old @game).round() is some(was) and @game.round() is some(now) {
    now.take_backs == was.take_backs
  }

  // A question changes nothing, and nobody else is sent anything for it.
  claim if command is :lookup(_) | :look | :who | :habits | :rules | :help {
    identical(self, Hall { ..old self, outboxes: @outboxes }) and every other: PlayerId {
      if other != id { @outboxes.get(other) == (old @outboxes).get(other) }
    }
  }

  // No command is a miss, for anyone.
  claim @misses == old @misses

  // A guess that's accepted ends the round, and everyone is told the truth about it.
  claim if command is :guess(card) and (old @game).accepts_guess(id, card) {
    any outcome: Reveal {
      @game.is_after_round(old @game, outcome, :guessed(card)) and every reader: PlayerId {
        is_told(
          (old @outboxes).get(reader),
          @outboxes.get(reader),
          round_ended(@game, outcome),
          @game,
          reader,
        )
      }
    }
  } else if (old @game).round() is some(was) {
    @game.round() is some(now) and now.continues(was)
  }

  phase_before = @game.phase()
  left = @time_left()
  news = requests.answer(edit @game, edit @lesson_changes, list, request, left)
  @announce(edit tx, news)
  if request.command is :quit { @outboxes.at_to_edit(request.id).is_last = true }
  if @game.phase() != phase_before { @begin_phase(edit tx) }
}

spec fn asks_for(command: Command, change: LessonChange) -> Bool {
  match change {
    :taught => command is :teach(_, _)
    :taken_back => command is :unteach(_, _)
  }
}
