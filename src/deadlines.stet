// The clock, which gives each phase of a round its time.
part of hall

const deadline_moved = tasks.Notify.new()

fn Hall.time_left(self) -> Duration? { (try @deadline) - Clock.monotonic() }

// Starts the clock for a phase that has just begun, or stops it if the round has ended.
fn Hall.begin_phase(edit self, edit tx: Tx) {
  claim identical(self, Hall { ..old self, deadline: @deadline, outboxes: @outboxes })

  if @game.phase() is none {
    @deadline = none
    return
  }

  @deadline = Clock.monotonic() + @time_limit
  tx.wake_all(deadline_moved)
  @announce(edit tx, :new_phase(@time_limit))
}

fn Hall.is_due(self, time: MonotonicTime) -> Bool {
  @deadline is some(deadline) and deadline <= time
}

// Ends the phase if its time had run out by `time`.
fn Hall.check_deadline(edit self, edit tx: Tx, time: MonotonicTime) {
  // A round that runs out of time is a miss for whoever should have written or guessed, and for
  // nobody else. Nothing else is a miss.
  claim every id: PlayerId {
    @misses_of(id)
      == (old self).misses_of(id)
        + if (old @game).round() is some(was)
            and @game.round() is none
            and id == (if was.phase is :guessing { was.guesser.id } else { was.writer.id }) {
              1
            } else {
              0
            }
  }

  if not @is_due(time) { return }
  if @game.player_to_move() is some(id) { @misses[id] = @misses_of(id) + 1 }
  if @game.time_out() is some(outcome) { @announce(edit tx, round_ended(@game, outcome)) }
  @begin_phase(edit tx)
}

// Ends each phase whose time runs out, so that nobody can hold up the table.
pub fn keep_time() {
  while not tasks.is_canceled() {
    deadline = shared_state.read(Shared, state => state.deadline)
    _ = deadline_moved.wait_until(
      deadline.map(at => at - Clock.monotonic()) else forever,
      () => shared_state.read(Shared, state => state.deadline != deadline),
    )

    // The lines that are waiting may begin a new phase. Even if a stall then outlasts that one too,
    // it isn't due by this time, so it gets a wait of its own.
    time = Clock.monotonic()
    if shared_state.read(Shared, state => state.is_due(time))
        and shared_state.read(Shared, state => state.game.player_to_move()) is some(id) {
      move_order.wait_for(:lines_of(id))
    }

    shared_state.change(Shared, (state, tx) => state.check_deadline(edit tx, time))
  }
}
