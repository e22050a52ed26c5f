// A connection that's listening to its player can be woken by just one Notify, so everything that
// needs its attention uses this one.
import tasks
import ./players { PlayerId }

const connections = tasks.Notify.new()

// Wakes this player's connection, either to send new output or to report that it has no lines
// waiting. The connection checks for both.
pub fn for_player(id: PlayerId) -> tasks.Notify { connections.derive(Int(id)) }
