// Proves that what a player is sent depends on nothing that they may not see. Nothing calls this
// code.
//
// The card, the original, and choices that the player's team hasn't peeked at are covered by one
// `..._keeps_the_secret` function for each way to change a hall. Each does the same thing in two
// halls that hold different secrets, and finds that they still look alike afterward. So they do
// after any number of steps.
//
// `a_take_back_keeps_its_pair` works the other way around. It runs different commands in two halls
// that are the same, and covers just that one step.
part of hall

// Whether two halls differ only in what the round keeps secret from this role, and what players
// other than `viewer` are sent.
spec fn look_alike(a: Hall, b: Hall, viewer: PlayerId, role: Role) -> Bool {
  a.game.looks_like(b.game, role)
    and a.time_limit == b.time_limit
    and a.deadline == b.deadline
    and a.lesson_changes == b.lesson_changes
    and a.misses == b.misses
    and a.outboxes.get(viewer) == b.outboxes.get(viewer)
}

// Whether this player is meant to see something that the role isn't: the card as the writer, or the
// choices as an opponent.
spec fn sees_more(state: Game, id: PlayerId, role: Role) -> Bool {
  state.round() is some(current)
    and ((role is not :writer and id == current.writer.id)
      or (role is not :opponent and any player in state.roster.players {
        player.id == id and player.team != current.writer.team
      }))
}

// Gives both halls the same time.
type StoppedClock { time: MonotonicTime }

StoppedClock is Clock {
  fn monotonic(self) -> MonotonicTime { @time }
  fn monotonic_micros(self) -> Int { 0 }
  fn now(self) -> Moment { Moment.epoch() }
}

// Whether a deal, a peek or a correction has just come out differently in the two halls, in a way
// that this role is meant to see.
spec fn differ_openly(command: Command, a: Game, b: Game, role: Role) -> Bool {
  a.round() is some(one) and b.round() is some(other) and match command {
    :start | :peek(_) => not one.is_dealt_like(other, role)
    :send(_) =>
      one.phase is :guessing and other.phase is :guessing and one.delivered() != other.delivered()
    else => false
  }
}

// Whether two requests differ in nothing but their seeds, and the words of an apology.
spec fn are_twins(one: Request, other: Request) -> Bool {
  one.id == other.id
    and one.arrival == other.arrival
    and (one.command == other.command or (one.command is :send(_) and other.command is :send(_)))
}

spec fn ends_the_round(request: Request, state: Game) -> Bool {
  request.command is :guess(card) and state.accepts_guess(request.id, card)
}

// Covers each command and each refusal, apart from the guess that ends the round. The two halls may
// deal different boards and cards, and be sent different apologies.
pub fn a_command_keeps_the_secret(
  edit a: Hall,
  edit b: Hall,
  edit tx: Tx,
  list: WordList,
  viewer: PlayerId,
  role: Role,
  request: Request,
  twin: Request,
  time: MonotonicTime,
) -> ProofOnly<Bool> fails nothing {
  proved require look_alike(a, b, viewer, role)
  proved require are_twins(request, twin)
  proved require not ends_the_round(request, a.game)
  claim result

  with Clock = StoppedClock { time } {
    left = a.time_left()
    (game_a, news) = answered(a, list, request, left)
    (game_b, news_b) = answered(b, list, twin, left)
    proof same_answer(a, b, role, list, request, twin, left)
    prove news == news_b
    prove a.game.phase() == b.game.phase()

    // Each hall ends up with the game that was worked out above, and the deadline that follows.
    a.run(edit tx, list, request)
    prove a.game == game_a
    prove a.deadline == deadline_after(old a, a.game, time)
    b.run(edit tx, list, twin)
    prove b.game == game_b
    prove b.deadline == deadline_after(old b, b.game, time)
    prove a.game.phase() == b.game.phase()
    prove if not (sees_more(a.game, viewer, role)
        or differ_openly(request.command, a.game, b.game, role)) {
      look_alike(a, b, viewer, role)
    } by {
      prove a.deadline == b.deadline
      same_tellings(a.game, b.game, viewer, role)
      prove tells_alike(news, a.game, b.game, viewer)
      prove tells_alike(:new_phase(a.time_limit), a.game, b.game, viewer)
      prove a.outboxes.get(viewer) == b.outboxes.get(viewer)
    }
  }

  proof_only(
    look_alike(a, b, viewer, role)
      or sees_more(a.game, viewer, role)
      or differ_openly(request.command, a.game, b.game, role)
  )
}

// Whichever pair is taken back, the writer's team is sent the same. Here the two halls are alike in
// everything, and it's the commands that differ.
pub fn a_take_back_keeps_its_pair(
  edit a: Hall,
  edit b: Hall,
  edit tx: Tx,
  list: WordList,
  viewer: Player,
  player: Player,
  one: (Word, Word),
  other: (Word, Word),
  seed: Int,
  arrival: Arrival,
) -> ProofOnly<Bool> fails nothing {
  proved require identical(a, b)
  proved require a.game.roster.players.has(viewer) and a.game.roster.players.has(player)
  proved require a.game.round() is some(current)
    and viewer.team == current.writer.team
    and current.accepts_take_back(player, one.0, one.1)
    and current.accepts_take_back(player, other.0, other.1)
  claim result

  request = Request { id: player.id, command: :unteach(one.0, one.1), seed, arrival }
  a.run(edit tx, list, request)
  b.run(edit tx, list, Request { ..request, command: :unteach(other.0, other.1) })
  prove (old a.game).roster.at(player.id) == player
  prove a.game.roster == b.game.roster
  prove a.game.roster.at(viewer.id) == viewer
  prove a.game.view(viewer.id) == b.game.view(viewer.id)

  // Each hall tells the viewer of its own pair, and words that from the same view.
  spec before = (old a.outboxes).get(viewer.id)
  spec news_a: News = :take_back(player.name, one.0, one.1)
  spec news_b: News = :take_back(player.name, other.0, other.1)
  prove is_told(before, a.outboxes.get(viewer.id), news_a, a.game, viewer.id)
  prove is_told(before, b.outboxes.get(viewer.id), news_b, b.game, viewer.id)
  proof_only(
    a.outboxes.get(viewer.id) == b.outboxes.get(viewer.id)
      and a.game.view(viewer.id) == b.game.view(viewer.id)
  )
}

// Covers what a newcomer is sent, and their refusal, as well as what the others are. A newcomer
// sees more only if they're seated with the opponents.
pub fn a_join_keeps_the_secret(
  edit a: Hall,
  edit b: Hall,
  edit tx: Tx,
  viewer: PlayerId,
  role: Role,
  name: Name,
  time: MonotonicTime,
) -> ProofOnly<Bool> fails nothing {
  proved require look_alike(a, b, viewer, role) and not sees_more(a.game, viewer, role)
  claim result

  with Clock = StoppedClock { time } {
    reply_a = a.try_join(edit tx, name)
    reply_b = b.try_join(edit tx, name)
    prove reply_a == reply_b
    prove a.game.looks_like(b.game, role)
    prove if not sees_more(a.game, viewer, role) { look_alike(a, b, viewer, role) } by {
      same_tellings(a.game, b.game, viewer, role)
    }

    proof_only(
      reply_a == reply_b and (look_alike(a, b, viewer, role) or sees_more(a.game, viewer, role))
    )
  }
}

type JoinReply = seated(PlayerId) | refused(players.JoinRefusal)

fn Hall.try_join(edit self, edit tx: Tx, name: Name) -> JoinReply {
  :seated(@join(edit tx, name) catch refusal { return :refused(refusal) })
}

// Covers anyone's leaving, unless the round can't go on without them.
pub fn a_departure_keeps_the_secret(
  edit a: Hall,
  edit b: Hall,
  edit tx: Tx,
  viewer: PlayerId,
  role: Role,
  id: PlayerId,
) -> ProofOnly<Bool> fails nothing {
  proved require look_alike(a, b, viewer, role) and not sees_more(a.game, viewer, role)
  proved require not a.game.needs(id)
  claim result

  a.leave(edit tx, id)
  b.leave(edit tx, id)
  prove a.game.looks_like(b.game, role)
  proof same_tellings(a.game, b.game, viewer, role)
  proof_only(look_alike(a, b, viewer, role))
}

// Covers the clock, until the writer's or the guesser's time is really up.
pub fn the_clock_keeps_the_secret(
  edit a: Hall,
  edit b: Hall,
  edit tx: Tx,
  viewer: PlayerId,
  role: Role,
  time: MonotonicTime,
) -> ProofOnly<Bool> fails nothing {
  proved require look_alike(a, b, viewer, role) and not sees_more(a.game, viewer, role)
  proved require if a.game.phase() is some(:writing | :guessing) and a.deadline is some(deadline) {
    time < deadline
  }

  claim result

  with Clock = StoppedClock { time } {
    a.check_deadline(edit tx, time)
    b.check_deadline(edit tx, time)
  }

  proof same_tellings(a.game, b.game, viewer, role)
  proof_only(look_alike(a, b, viewer, role))
}

// Covers hearing that anyone has typed something.
pub fn hearing_keeps_the_secret(
  edit a: Hall,
  edit b: Hall,
  viewer: PlayerId,
  role: Role,
  id: PlayerId,
) -> ProofOnly<Bool> fails nothing {
  proved require look_alike(a, b, viewer, role)
  claim result

  a.hear_from(id)
  b.hear_from(id)
  proof_only(look_alike(a, b, viewer, role))
}

// Covers saying goodbye to anyone who is away.
pub fn a_dismissal_keeps_the_secret(
  edit a: Hall,
  edit b: Hall,
  edit tx: Tx,
  viewer: PlayerId,
  role: Role,
  id: PlayerId,
) -> ProofOnly<Bool> fails nothing {
  proved require look_alike(a, b, viewer, role) and not sees_more(a.game, viewer, role)
  claim result

  a.dismiss_if_away(edit tx, id)
  b.dismiss_if_away(edit tx, id)
  proof same_tellings(a.game, b.game, viewer, role)
  proof_only(look_alike(a, b, viewer, role))
}

// Covers taking anyone's output to send it, which is all that leaves a hall.
pub fn sending_keeps_the_secret(
  edit a: Hall,
  edit b: Hall,
  viewer: PlayerId,
  role: Role,
  id: PlayerId,
) -> ProofOnly<Bool> fails nothing {
  proved require look_alike(a, b, viewer, role)
  claim result

  sent_a = a.take_outbox(id)
  sent_b = b.take_outbox(id)
  proof_only(look_alike(a, b, viewer, role) and if id == viewer { sent_a == sent_b })
}

// The deadline once a command at this time has left the game in this state.
fn deadline_after(was: Hall, state: Game, time: MonotonicTime) -> MonotonicTime? {
  if state.phase() == was.game.phase() { return was.deadline }
  if state.phase() is none { none } else { time + was.time_limit }
}

// The game and the news that `Hall.run` would work out, so that a proof can name them.
fn answered(hall: Hall, list: WordList, request: Request, left: Duration?) -> (Game, News) {
  var state = copy hall.game, changes = copy hall.lesson_changes
  news = requests.answer(edit state, edit changes, list, request, left)
  (state, news)
}

proof fn same_answer(
  a: Hall,
  b: Hall,
  role: Role,
  list: WordList,
  request: Request,
  twin: Request,
  left: Duration?,
) {
  require a.game.looks_like(b.game, role) and a.lesson_changes == b.lesson_changes
  require are_twins(request, twin)
  require not ends_the_round(request, a.game)
  claim if answered(a, list, request, left) returns x and answered(b, list, twin, left) returns y {
    x.1 == y.1 and (x.0.looks_like(y.0, role) or differ_openly(request.command, x.0, y.0, role))
  } by {
    if request.command is :unteach(_, _) { same_take_back(a, b, role, list, request, twin, left) }
    cases request.command
  }
}

// This is the case of `same_answer` for `unteach`. The prover needs a long search for it among the
// other commands, but finds it quickly by itself.
proof fn same_take_back(
  a: Hall,
  b: Hall,
  role: Role,
  list: WordList,
  request: Request,
  twin: Request,
  left: Duration?,
) {
  require a.game.looks_like(b.game, role)
  require are_twins(request, twin) and request.command is :unteach(_, _)
  claim if answered(a, list, request, left) returns x and answered(b, list, twin, left) returns y {
    x.1 == y.1 and x.0.looks_like(y.0, role)
  }
}

// Whether this news leaves the viewer with the same outbox in both games.
spec fn tells_alike(news: News, a: Game, b: Game, viewer: PlayerId) -> Bool {
  every before: Outbox? {
    every x: Outbox? {
      every y: Outbox? {
        if is_told(before, x, news, a, viewer) and is_told(before, y, news, b, viewer) { x == y }
      }
    }
  }
}

proof fn same_tellings(a: Game, b: Game, viewer: PlayerId, role: Role) {
  require a.looks_like(b, role) and not sees_more(a, viewer, role)
  claim every news: News { tells_alike(news, a, b, viewer) } by {
    same_wording(news, a, b, viewer, role)
  }
}

proof fn same_wording(news: News, a: Game, b: Game, viewer: PlayerId, role: Role) {
  require a.looks_like(b, role) and not sees_more(a, viewer, role)
  claim if news.wording(a, viewer) returns x and news.wording(b, viewer) returns y { x == y }
}
