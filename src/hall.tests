import ./deck { Part }
import ./helpers { sturdy_list, words_of }

type Seat = Int where 0 <= it < 5

type Move =
  | start
  | teach
  | unteach
  | pass
  | send
  | peek(Part)
  | guess
  | switch
  | look
  | habits
  | rejoin
  | time_out

// A word that's in no list and no prompt, so it can only appear as the original.
const original = "kittenish"

fn name_at(seat: Seat) -> Name {
  Name.of("player{Char(u8('a' + seat))}") else panic("not a name")
}

fn command_for(move: Move, view: round.View?) -> Command? {
  match move {
    :start => :start
    :teach => :teach("sorry", "bitten")
    :unteach => :unteach("sorry", "bitten")
    :pass => :pass
    :send => :send(words_of("sorry {original}"))
    :peek(part) => :peek([part])
    :guess => {
      (offense, remedy) = ((try view).choices.offense, (try view).choices.remedy)
      :guess(
        deck.card_of(
          offense?.verbs.first() else "zzz",
          offense?.nouns.first() else "zzz",
          remedy?.verbs.first() else "zzz",
          remedy?.nouns.first() else "zzz",
        )
      )
    }
    :switch => :switch
    :look => :look
    :habits => :habits
    :rejoin | :time_out => none
  }
}

// `opening` moves the first round along, since random moves seldom get as far as a sent message.
test "whatever players do, a live round keeps its secrets and its message" (
  opening: Seat,
  seed: Int,
  moves: List<(Seat, Move)>,
) {
  var tx = Tx.for_test(), hall = Hall { game: Game.new(2), time_limit: 90s }
  var ids = List<PlayerId>()
  for seat in 0..5 { ids.push(hall.join(edit tx, name_at(seat))) }

  first_moves: List<(Seat, Move)> = [(0, :start), (1, :teach), (1, :pass), (0, :send)]
  var peeked = Set<Part>()
  for (seat, move) in first_moves[..opening] + moves {
    before = hall.game.view(ids[seat])
    if command_for(move, before) is some(command) {
      arrival = Arrival { earliest: Clock.monotonic(), latest: Clock.monotonic() }
      hall.run(edit tx, sturdy_list(), Request { id: ids[seat], command, seed, arrival })
    } else if move is :rejoin {
      hall.leave(edit tx, ids[seat])
      ids[seat] = hall.join(edit tx, name_at(seat))
    } else if move is :time_out {
      _ = tasks.sleep(90s)
      hall.check_deadline(edit tx, Clock.monotonic())
    }

    after = hall.game.view(ids[seat])
    expect (hall.deadline is none) == (after is none)
    if before is some(was) and was.phase is :guessing and after is some(now) {
      expect now.phase == :guessing and now.delivered == was.delivered
    }

    if after is none { peeked = Set() }
    if move is :peek(part)
        and before is some(was)
        and was.phase is :guessing
        and was.guesser.id == ids[seat] {
      peeked.add(part)
    }

    for id in ids {
      told = hall.take_outbox(id).text
      if after is some(now) {
        expect not told.contains(original) and not told.contains("The card was")
        expect id == now.writer.id or not told.contains("Your secret")
        if hall.game.roster.at(id).team == now.writer.team {
          expect not told.contains("takes back")
          expect peeked.has(:offense) or not told.contains("I [")
          expect peeked.has(:remedy) or not told.contains("I will [")
        }
      } else if before?.phase == :guessing {
        // Everyone sees the original, apart from someone who has only just arrived.
        expect told.contains(original) == not (move is :rejoin and id == ids[seat])
      }
    }
  }
}
