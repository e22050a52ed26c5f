// The state that all connections share: the table, and what each player has yet to be sent.
// A change runs on a draft, so if it fails or panics, the state stays as it was.
import shared_state { SharedState, Table, Tx, Visitor }
import tasks
import ./command { Command }
import ./narration
import ./players { Name, PlayerId, Roster }
import ./word_list { WordList }

const max_outbox_size = 64 << 10  // A player who falls further behind than this is disconnected.
const output_added = tasks.Notify.new()

pub shared port Shared = SharedState<Hall>

// If `is_last` is set, the connection ends once `text` has been sent.
pub data Outbox { text: Text = "", is_last: Bool = false }

pub type Hall { roster: Roster, outboxes: Table<PlayerId, Outbox> = Table() }

fn Hall.visit_tables(edit self, edit visitor: Visitor) { @outboxes.visit(edit visitor) }

pub fn new() -> SharedState<Hall> {
  shared_state.new(Hall { roster: Roster.new() }, Hall.visit_tables)
}

// Wakes when something is added to this player's outbox.
pub fn output_for(id: PlayerId) -> tasks.Notify { output_added.derive(Int(id)) }

pub fn Hall.has_output(self, id: PlayerId) -> Bool { @outboxes.at(id).text != "" }

pub fn Hall.take_outbox(edit self, id: PlayerId) -> Outbox {
  replace(edit @outboxes.at_to_edit(id), Outbox {})
}

fn Hall.tell(edit self, edit tx: Tx, id: PlayerId, text: Str) {
  edit outbox = @outboxes.at_to_edit(id)
  if outbox.is_last { return }
  outbox.is_last = outbox.text.size + text.size > max_outbox_size
  outbox.text.add(if outbox.is_last { "You fell too far behind. Goodbye.\n" } else { "{text}\n" })
  tx.wake_all(output_for(id))
}

fn Hall.tell_everyone(edit self, edit tx: Tx, text: Str) {
  for id in @roster.ids() { @tell(edit tx, id, text) }
}

pub fn Hall.join(edit self, edit tx: Tx, name: Name) -> PlayerId {
  player = @roster.join(name)
  @outboxes.put(player.id, Outbox {})
  @tell_everyone(edit tx, "{name} joins {player.team.title}.")
  player.id
}

pub fn Hall.leave(edit self, edit tx: Tx, id: PlayerId) {
  name = @roster.at(id).name
  @roster.leave(id)
  @outboxes.remove(id)
  @tell_everyone(edit tx, "{name} has left.")
}

pub fn Hall.run(edit self, edit tx: Tx, list: WordList, id: PlayerId, command: Command) {
  match command {
    :who => @tell(edit tx, id, narration.teams(@roster))
    :lookup(word) => @tell(edit tx, id, narration.lookup(word, list.has(word)))
  }
}
