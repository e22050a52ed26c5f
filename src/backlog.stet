// Lets a player's waiting lines be run before something that would spoil a move among them. The
// server can't tell when a line arrived, so after a stall, any that's waiting may have come first.
import tasks
import ./players { PlayerId }
import ./wakeup

// A player who keeps sending lines is given this many, or `near_tie` if that's longer.
const max_lines = 200
const near_tie = 50ms

// A player who has stopped reading is given this many waits of `near_tie` in which their connection
// is stuck. They're counted, and not timed, so that a stall can use up only one.
const max_stuck_waits = 5

const wait_ended = tasks.Notify.new()

pub shared port Backlogs = Waits {
  begin,
  end,
  is_pending,
  is_first,
  lines_read,
  is_waiting_for,
  begin_read,
  end_read,
  is_reading,
  count_line,
  release,
}

// `player` is none once they have no lines left to wait for.
data Wait { number: Int, player: PlayerId?, lines_read: Int = 0 }

pub type Waits {
  waits: List<Wait> = [],  // oldest first
  next_number: Int = 0,
  reading: Set<PlayerId> = Set(),
}

pub fn new() -> Waits { Waits {} }

unique type Ticket { number: Int } cleanup Backlogs.end(number)

fn Waits.begin(edit self, player: PlayerId?) -> Ticket {
  @next_number += 1
  @waits.push(Wait { number: @next_number, player })

  // A connection that's listening has to look again, to see that nothing has come.
  if player is some(id) { wakeup.for_player(id).wake_all() }
  Ticket { number: @next_number }
}

fn Waits.end(edit self, number: Int) {
  @waits.retain(wait => wait.number != number)
  wait_ended.wake_all()
}

fn Waits.at(self, number: Int) -> Wait {
  @waits.first_where(wait => wait.number == number) else panic("a ticket has a wait")
}

fn Waits.is_pending(self, number: Int) -> Bool { @at(number).player is not none }

fn Waits.is_first(self, number: Int) -> Bool { @waits.first()?.number == number }

fn Waits.lines_read(self, number: Int) -> Int { @at(number).lines_read }

pub fn Waits.is_waiting_for(self, id: PlayerId) -> Bool { @waits.any(wait => wait.player == id) }

// A connection holds this while it reads. It isn't stuck then, though a busy server may keep it
// waiting for its turn.
pub unique type Reading { id: PlayerId } cleanup Backlogs.end_read(id)

pub fn Waits.begin_read(edit self, id: PlayerId) -> Reading {
  @reading.add(id)
  Reading { id }
}

fn Waits.end_read(edit self, id: PlayerId) { @reading.swap_remove(id) }

fn Waits.is_reading(self, id: PlayerId) -> Bool { @reading.has(id) }

pub fn Waits.count_line(edit self, id: PlayerId) {
  for edit wait in @waits {
    if wait.player == id { wait.lines_read += 1 }
  }
}

// Ends the waits for a player whose lines have all been run, or who has left.
pub fn Waits.release(edit self, id: PlayerId) {
  if not @is_waiting_for(id) { return }
  for edit wait in @waits {
    if wait.player == id { wait.player = none }
  }

  wait_ended.wake_all()
}

// Returns once the lines that this player has waiting have been run, within the limits above. Calls
// return in the order that they began, even one that has no player to wait for.
pub fn wait_for(player: PlayerId?) {
  ticket = Backlogs.begin(player)
  var lines_read = 0, stuck_waits = 0
  while player is some(id) and lines_read < max_lines and stuck_waits < max_stuck_waits {
    if wait_ended.wait_until(near_tie, () => not Backlogs.is_pending(ticket.number)) { break }
    before = replace(edit lines_read, Backlogs.lines_read(ticket.number))
    if lines_read == before and not Backlogs.is_reading(id) { stuck_waits += 1 }
  }

  _ = wait_ended.wait_until(forever, () => Backlogs.is_first(ticket.number))
}
