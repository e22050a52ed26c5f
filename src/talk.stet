// Handles one connection: it seats the player, passes on their commands and sends their output.
import net
import rate_limit { Bucket, BucketLimit, Limiter, WindowLimit }
import shared_state
import tasks
import server/listener
import ./command
import ./hall { Shared }
import ./move_order { Backlog, Waits }
import ./narration
import ./players { Name, PlayerId }
import ./requests { Request }
import ./wakeup
import ./word_list { WordList }

const max_line_size = 512
const time_for_name = 60s

// Faster than anyone types. Without it, one client could fill the others' outboxes with notices.
const pace = BucketLimit { n: 10, per: 1s, burst: 30 }

// The same goes for joining and leaving. A full table can join twice over without waiting.
pub const join_pace = WindowLimit { n: 30, per: 10s }

pub locked port JoinQueue = Limiter

pub const options: listener.Options = listener.Options {
  shutdown_timeout: 4s,
  files_per_connection: 0,
  memory_per_connection: 256 << 10,
  limits: tasks.Limits { cpu: :per_slice(10s), memory: 4 << 20 },
}

// However the connection ends, even in a panic, its Seat is dropped, and the player leaves.
unique type Seat { id: PlayerId } cleanup leave(id)

fn leave(id: PlayerId) {
  shared_state.change(Shared, (state, tx) => state.leave(edit tx, id))
  Waits.stop_waiting_for(id)
}

// How far a player's lines have been read.
type Input {
  backlog: Backlog,
  is_dropping: Bool = false,  // whether the rest of a line that's too long is still to come
}

pub fn handle_connection(edit connection: listener.Connection, list: WordList) {
  connected_at = Clock.monotonic()
  seat = take_seat(edit connection) else return
  var input = Input { backlog: Backlog.new(seat.id, connected_at) }
  connection.idle_timeout = forever  // Players mostly listen. TCP keepalive drops a dead one.
  var allowance = empty_allowance()
  loop {
    if caught_up_at(connection) is some(time) {
      input.backlog.report_empty(time)
      shared_state.change(Shared, (state, tx) => state.dismiss_if_away(edit tx, seat.id))
    }

    outbox = shared_state.change(Shared, (state, _) => state.take_outbox(seat.id))
    connection.send(outbox.text)
    if outbox.is_last { return }

    connection.mark_idle()
    line = next_line(edit connection, seat.id, edit input) else continue
    keep_pace(edit connection, edit allowance)
    if line.is_blank() { continue }
    parsed = command.parse(line) catch bad {
      connection.send("{bad.advice}\n")
      continue
    }

    arrival = input.backlog.arrival()
    if parsed is :teach(_, _) | :unteach(_, _)
        and shared_state.read(Shared, state => state.need_of_lesson_change(seat.id)) is some(need) {
      move_order.wait_for(need)
    }

    request = Request { id: seat.id, command: parsed, seed: Random.below(Int.max_value()), arrival }
    shared_state.change(Shared, (state, tx) => state.run(edit tx, list, request))
  }
}

// Returns the time, if every line that had arrived by then has been read.
fn caught_up_at(connection: listener.Connection) -> MonotonicTime? {
  now = Clock.monotonic()  // This comes first, since the server may stall just after it has looked.
  if connection.buffered().has('\n') or Net.peek(connection.socket) is not :quiet { return none }
  now
}

// A newcomer has no burst saved up, or reconnecting would be a way to get another.
fn empty_allowance() -> Bucket {
  now = Clock.monotonic()
  var allowance = Bucket.full(pace, now)
  for _ in 0..pace.burst { _ = allowance.try_take(pace, now) }
  allowance
}

// Nobody is held back during a round, since a move that came later could then overtake theirs. Nor
// is there any need, since a round allows only a few moves that the others are told of.
fn keep_pace(edit connection: listener.Connection, edit allowance: Bucket) {
  while not shared_state.read(Shared, state => state.is_in_round())
      and allowance.try_take(pace, Clock.monotonic()) is :wait(delay) {
    connection.flush()
    if tasks.sleep(delay) is not :woke { fail listener.EndReason.draining }
  }
}

// Asks for a name until one will do. Returns none if the table is full.
fn take_seat(edit connection: listener.Connection) -> Seat? {
  connection.send("{narration.greeting}\n")
  deadline = Clock.monotonic() + time_for_name
  loop {
    connection.mark_idle()
    name = Name.of(line_by(edit connection, deadline).trim()) else {
      connection.send("{narration.bad_name}\n")
      continue
    }

    connection.flush()
    connection.mark_idle()
    rate_limit.wait_for_turn(JoinQueue) catch _ { fail listener.EndReason.draining }
    id = shared_state.change(Shared, (state, tx) => state.join(edit tx, name)) catch refusal {
      connection.send("{narration.join_refusal(refusal)}\n")
      if refusal is :table_full { return none }
      continue
    }

    return Seat { id }
  }
}

// Unlike the listener's idle timeout, the deadline isn't put off by input.
fn line_by(edit connection: listener.Connection, deadline: MonotonicTime) -> Text {
  left = deadline - Clock.monotonic()
  if left <= 0s { fail listener.EndReason.idle }
  line = tasks.limit_waits(left, () => connection.read_line(max_line_size)) catch reason {
    fail if Clock.monotonic() >= deadline { listener.EndReason.idle } else { reason }
  }

  line.utf8_lossy()
}

// Returns none if there's output to send first, if someone is waiting to hear that no line has
// come, or if the line was too long. Such a line is dropped a piece at a time, since `skip_line`
// would hold up the player's output until its end came.
fn next_line(edit connection: listener.Connection, id: PlayerId, edit input: Input) -> Text? {
  // Writing may have taken a while, so look again once it's done.
  if not connection.buffered().has('\n') { connection.flush() }
  if caught_up_at(connection) is some(time) { input.backlog.report_empty(time) }
  line = read_line(edit connection, id) catch :too_long {
    note_line(id, connection.buffered()[..max_line_size].utf8_lossy())
    if not input.is_dropping { connection.send("That line is too long.\n") }
    input.is_dropping = true
    connection.skip(max_line_size)
    return none
  }

  text = (try line).utf8_lossy()
  note_line(id, text)
  if replace(edit input.is_dropping, false) { none } else { text }
}

fn read_line(edit connection: listener.Connection, id: PlayerId) -> List<u8>? {
  _reading = Waits.begin_read(id)
  socket = connection.socket
  connection.read_line_or(
    max_line_size,
    wakeup.for_player(id),
    () => shared_state.read(Shared, state => state.has_output(id))
      or (Waits.is_waiting_for(id) and Net.peek(socket) is :quiet),
  )
}

fn note_line(id: PlayerId, typed: Str) {
  Waits.count_line(id)
  if not typed.is_blank() {
    shared_state.change(Shared, (state, _) => state.hear_from(id))
  }
}

// The listener calls this whenever a connection ends, unless handle_connection returned normally.
pub fn send_goodbye(socket: net.Conn, reason: listener.EndReason) {
  match reason {
    :full => _ = Net.write(socket, "The server is full. Goodbye.\n")
    :draining => _ = Net.write(socket, "The server is shutting down. Goodbye.\n")
    :idle => _ = Net.write(socket, "No name came. Goodbye.\n")
    :too_long => _ = Net.write(socket, "That line is too long. Goodbye.\n")
    :stopped(_) | :closed | :aborted => {}
  }
}
