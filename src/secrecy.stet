// Proves that what a player is sent depends on neither the card nor the original. Each public
// function here does the same thing in two halls that hold different secrets, and finds that they
// still look alike afterward. So they do after any number of steps. Nothing calls this code.
part of hall

// Whether two halls differ only in the round's secrets, their random numbers, and what players
// other than `viewer` are sent.
spec fn look_alike(a: Hall, b: Hall, viewer: PlayerId) -> Bool {
  a.game.looks_like(b.game)
    and a.time_limit == b.time_limit
    and a.deadline == b.deadline
    and a.outboxes.get(viewer) == b.outboxes.get(viewer)
}

spec fn is_writer(state: Game, id: PlayerId) -> Bool { state.round()?.writer.id == id }

// Gives both halls the same time.
type StoppedClock { time: MonotonicTime }

StoppedClock is Clock {
  fn monotonic(self) -> MonotonicTime { @time }
  fn monotonic_micros(self) -> Int { 0 }
  fn now(self) -> Moment { Moment.epoch() }
}

// Covers each command and each refusal, apart from a deal, an apology and the guess that ends the
// round.
pub fn a_command_keeps_the_secret(
  edit a: Hall,
  edit b: Hall,
  edit tx: Tx,
  list: WordList,
  viewer: PlayerId,
  id: PlayerId,
  command: Command,
  time: MonotonicTime,
) -> ProofOnly<Bool> fails nothing {
  proved require look_alike(a, b, viewer) and not is_writer(a.game, viewer)
  proved require not (command is :guess(card) and a.game.accepts_guess(id, card))
  proved require command is not :start | :send(_)
  claim result

  with Clock = StoppedClock { time } {
    left = a.time_left()
    (game_a, news) = answered(a, list, id, command, left)
    (game_b, news_b) = answered(b, list, id, command, left)
    proof same_answer(a, b, list, id, command, left)
    prove news == news_b

    a.run(edit tx, list, id, command)
    b.run(edit tx, list, id, command)
    prove a.game == game_a and b.game == game_b
    prove a.game.looks_like(b.game)
    prove a.deadline == b.deadline
    proof same_telling(news, a.game, b.game, viewer)
    proof same_telling(:new_phase(a.time_limit), a.game, b.game, viewer)
    prove a.outboxes.get(viewer) == b.outboxes.get(viewer)
  }

  proof_only(look_alike(a, b, viewer))
}

// The game and the news that `Hall.run` would work out, so that a proof can name them.
fn answered(
  hall: Hall,
  list: WordList,
  id: PlayerId,
  command: Command,
  left: Duration?,
) -> (Game, News) {
  var state = copy hall.game, rng = copy hall.rng
  news = answer(edit state, edit rng, list, id, command, left)
  (state, news)
}

proof fn same_answer(
  a: Hall,
  b: Hall,
  list: WordList,
  id: PlayerId,
  command: Command,
  left: Duration?,
) {
  require a.game.looks_like(b.game)
  require command is not :start | :send(_)
  require not (command is :guess(card) and a.game.accepts_guess(id, card))
  claim if answered(a, list, id, command, left) returns x
      and answered(b, list, id, command, left) returns y {
    x.0.looks_like(y.0) and x.1 == y.1
  }
}

proof fn same_telling(news: News, a: Game, b: Game, viewer: PlayerId) {
  require a.looks_like(b) and not is_writer(a, viewer)
  claim every before: Outbox? {
    every x: Outbox? {
      every y: Outbox? {
        if is_told(before, x, news, a, viewer) and is_told(before, y, news, b, viewer) { x == y }
      }
    }
  }

  same_wording(news, a, b, viewer)
}

proof fn same_wording(news: News, a: Game, b: Game, viewer: PlayerId) {
  require a.looks_like(b) and not is_writer(a, viewer)
  claim if news.wording(a, viewer) returns x and news.wording(b, viewer) returns y { x == y }
}
