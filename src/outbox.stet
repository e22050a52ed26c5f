// What one player has yet to be sent.

const max_outbox_size = 64 << 10  // A player who falls further behind than this is disconnected.

// If `is_last` is set, the connection ends once `text` has been sent.
pub data Outbox { text: Text = "", is_last: Bool = false }

const fell_behind = "You fell too far behind. Goodbye.\n"

// Whether this is `was` with one more text, or with the news that there's no room for it.
pub spec fn Outbox.is_after(self, was: Outbox, text: Str) -> Bool {
  if was.is_last {
    self == was
  } else if was.text.size + text.size > max_outbox_size {
    @is_last and @text.bytes == was.text.bytes + fell_behind.bytes
  } else {
    not @is_last and @text.bytes == was.text.bytes + text.bytes + ['\n']
  }
}

pub fn Outbox.add(edit self, text: Str) {
  claim @is_after(old self, text)

  if @is_last { return }
  @is_last = @text.size + text.size > max_outbox_size
  @text.add(if @is_last { fell_behind } else { "{text}\n" })
}
