// What each command does to the game, and what's to be said of that or of its refusal.
import random
import ./command { Command }
import ./game { Game }
import ./help
import ./move_order { Arrival, LessonChanges }
import ./narration
import ./news { News, round_ended }
import ./players { PlayerId }
import ./round
import ./word_list { WordList }

// One player's command. Each needs a fresh `seed` from the system, or the boards and slips that
// players have seen would predict later cards.
pub data Request { id: PlayerId, command: Command, seed: Int, arrival: Arrival }

// `left` is the time that's left in the current phase.
pub fn answer(
  edit state: Game,
  edit changes: LessonChanges,
  list: WordList,
  request: Request,
  left: Duration?,
) -> News {
  obey(edit state, edit changes, list, request, left) catch e {
    :private(request.id, match e {
      game.Refusal(refusal) => narration.game_refusal(refusal)
      round.Refusal(refusal) => narration.round_refusal(refusal)
      move_order.Overtaken(overtaken) => narration.overtaken(overtaken.by)
    })
  }
}

fn obey(
  edit state: Game,
  edit changes: LessonChanges,
  list: WordList,
  request: Request,
  left: Duration?,
) -> News {
  player = state.roster.at(request.id)
  var rng = random.new(request.seed)
  match request.command {
    :start => {
      state.start(edit rng)
      :nothing
    }
    :teach(first, second) => {
      state.teach(list, player.id, first, second)
      changes.record(:taught, request.arrival)
      :lesson(player.name)
    }
    :unteach(first, second) => {
      state.unteach(player.id, first, second)
      changes.record(:taken_back, request.arrival)
      :take_back(player.name, first, second)
    }
    :pass => {
      state.pass(player.id)
      :public("{player.name} passes.")
    }
    :send(apology) => {
      if state.awaits_apology_from(player.id) { changes.check_apology(request.arrival) }
      state.send(edit rng, list, player.id, apology)
      :nothing
    }
    :peek(parts) => :peek(state.peek(player.id, parts))
    :guess(card) => {
      outcome = state.guess(player.id, card)
      round_ended(state, outcome)
    }
    :switch => {
      state.switch_team(player.id)
      :public("{player.name} moves to {player.team.other().title}.")
    }
    :look => :situation(player.id, left)
    :who => :private(player.id, narration.teams(state.roster))
    :lookup(word) => :private(player.id, narration.lookup(word, list.has(word)))
    :habits => :private(player.id, help.habits(state.memory))
    :rules => :private(player.id, help.rules())
    :help => :private(player.id, help.commands())
    :quit => :private(player.id, "Goodbye.")
  }
}
