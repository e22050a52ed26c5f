// Which move came first. The server can't tell when a line arrived, only when it read it, and lines
// pile up while their player is behind in reading or the whole server is held up. So:
//
// 1. Each connection keeps a `Backlog`, which gives the times between which a command arrived.
// 2. Before something could spoil a player's move, `wait_for` lets their waiting lines be run,
//    within limits. The clock waits for the writer or the guesser, and a lesson or take-back for
//    the writer.
// 3. If a lesson or take-back goes ahead of an apology anyway, `LessonChanges` refuses the apology.
import tasks
import ./players { PlayerId }
import ./round { View }
import ./wakeup

// ---- 1. When a command arrived.

// The times between which a command reached the server.
pub data Arrival { earliest: MonotonicTime, latest: MonotonicTime }

// One player's waiting lines. None of them arrived before `empty_at`.
pub type Backlog { player: PlayerId, empty_at: MonotonicTime }

pub fn Backlog.new(player: PlayerId, connected_at: MonotonicTime) -> Backlog {
  Backlog { player, empty_at: connected_at }
}

// When the line that has just been read arrived.
pub fn Backlog.arrival(self) -> Arrival {
  Arrival { earliest: @empty_at, latest: Clock.monotonic() }
}

// Reports that the player had no lines waiting at this time, so whatever gave way to them goes on.
pub fn Backlog.report_empty(edit self, time: MonotonicTime) {
  @empty_at = time
  Waits.stop_waiting_for(@player)
}

// ---- 2. Giving way to waiting lines.

// A player who keeps sending lines is given this many, or `near_tie` if that's longer.
const max_lines = 200
const near_tie = 50ms

// A player who has stopped reading is given this many waits of `near_tie` in which their connection
// is stuck. They're counted, and not timed, so that a stall can use up only one.
const max_stuck_waits = 5

const wait_ended = tasks.Notify.new()

// Waits end in the order that they began, so one with no lines to wait for still keeps its place.
pub type Need = lines_of(PlayerId) | place_in_line

// What a lesson or take-back has to wait for, given the view of the player who asked for it.
pub fn need_of_lesson_change(view: View) -> Need? {
  // The writer's team can't teach, and may be waited for itself.
  if not view.is_opponent { return none }

  // The apology may be in, but a teammate's lesson that was read earlier still goes first.
  if view.phase is :guessing { :place_in_line } else { :lines_of(view.writer.id) }
}

// Returns once those lines have been run, within the limits above, and each earlier wait has ended.
pub fn wait_for(need: Need) {
  ticket = Waits.begin(need)
  var lines_read = 0, stuck_waits = 0
  while need is :lines_of(id) and lines_read < max_lines and stuck_waits < max_stuck_waits {
    if wait_ended.wait_until(near_tie, () => not Waits.needs_lines(ticket.number)) { break }
    before = replace(edit lines_read, Waits.lines_read(ticket.number))
    if lines_read == before and not Waits.is_reading(id) { stuck_waits += 1 }
  }

  _ = wait_ended.wait_until(forever, () => Waits.is_first(ticket.number))
}

pub shared port Waits = WaitList {
  begin,
  end,
  needs_lines,
  is_first,
  lines_read,
  is_waiting_for,
  begin_read,
  end_read,
  is_reading,
  count_line,
  stop_waiting_for,
}

data Wait { number: Int, need: Need, lines_read: Int = 0 }

pub type WaitList {
  waits: List<Wait> = [],  // oldest first
  next_number: Int = 0,
  reading: Set<PlayerId> = Set(),
}

pub fn WaitList.new() -> WaitList { WaitList {} }

unique type Ticket { number: Int } cleanup Waits.end(number)

fn WaitList.begin(edit self, need: Need) -> Ticket {
  @next_number += 1
  @waits.push(Wait { number: @next_number, need })

  // A connection that's listening has to look again, to see that nothing has come.
  if need is :lines_of(id) { wakeup.for_player(id).wake_all() }
  Ticket { number: @next_number }
}

fn WaitList.end(edit self, number: Int) {
  @waits.retain(wait => wait.number != number)
  wait_ended.wake_all()
}

fn WaitList.at(self, number: Int) -> Wait {
  @waits.first_where(wait => wait.number == number) else panic("a ticket has a wait")
}

fn WaitList.needs_lines(self, number: Int) -> Bool { @at(number).need is :lines_of(_) }

fn WaitList.is_first(self, number: Int) -> Bool { @waits.first()?.number == number }

fn WaitList.lines_read(self, number: Int) -> Int { @at(number).lines_read }

pub fn WaitList.is_waiting_for(self, id: PlayerId) -> Bool {
  @waits.any(wait => wait.need == :lines_of(id))
}

// A connection holds this while it reads. It isn't stuck then, though a busy server may keep it
// waiting for its turn.
pub unique type Reading { id: PlayerId } cleanup Waits.end_read(id)

pub fn WaitList.begin_read(edit self, id: PlayerId) -> Reading {
  @reading.add(id)
  Reading { id }
}

fn WaitList.end_read(edit self, id: PlayerId) { @reading.swap_remove(id) }

fn WaitList.is_reading(self, id: PlayerId) -> Bool { @reading.has(id) }

pub fn WaitList.count_line(edit self, id: PlayerId) {
  for edit wait in @waits {
    if wait.need == :lines_of(id) { wait.lines_read += 1 }
  }
}

// This is for a player whose lines have all been run, or who has left.
pub fn WaitList.stop_waiting_for(edit self, id: PlayerId) {
  if not @is_waiting_for(id) { return }
  for edit wait in @waits {
    if wait.need == :lines_of(id) { wait.need = :place_in_line }
  }

  wait_ended.wake_all()
}

// ---- 3. Refusing an apology that was overtaken.

// An apology that's overtaken by both is refused for the first of these.
pub type LessonChange = taught | taken_back

pub data Overtaken { by: LessonChange }

// For each kind of change, a time by which all that have been accepted had arrived.
pub type LessonChanges { pub readonly latest: [MonotonicTime?; 2] = [none, none] }

pub fn LessonChanges.new() -> LessonChanges { LessonChanges {} }

pub fn LessonChanges.record(edit self, change: LessonChange, arrival: Arrival) {
  @latest[Int(change)] = max(@latest[Int(change)] else arrival.latest, arrival.latest)
}

// Fails if a lesson may have been taught or taken back since this apology arrived.
pub fn LessonChanges.check_apology(self, apology: Arrival) {
  for change in LessonChange.all {
    if @latest[Int(change)] is some(time) and time > apology.earliest {
      fail Overtaken { by: change }
    }
  }
}
