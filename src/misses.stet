// Players who are away. deadlines.stet counts a miss when the time to write or guess is up.
part of hall

const max_misses = 2  // A player whose time runs out this often with nothing typed between is away.

fn Hall.misses_of(self, id: PlayerId) -> Int { @misses.get(id) else 0 }

// Notes that this player typed a line that isn't blank, whether or not it's a command.
pub fn Hall.hear_from(edit self, id: PlayerId) {
  claim @misses_of(id) == 0
  claim every other: PlayerId {
    if other != id { @misses_of(other) == (old self).misses_of(other) }
  }

  claim identical(self, Hall { ..old self, misses: @misses })

  @misses.swap_remove(id)
}

// Says goodbye to a player who is away. Call it only once all of their lines have been read, since
// one that's still waiting may clear their misses.
pub fn Hall.dismiss_if_away(edit self, edit tx: Tx, id: PlayerId) {
  claim if (old self).misses_of(id) < 2 {
    identical(self, old self)
  } else {
    @outboxes.at(id).is_last
  }

  claim identical(self, Hall { ..old self, outboxes: @outboxes })

  if @misses_of(id) < max_misses { return }
  @announce(edit tx, :private(id, narration.away_too_long))
  @outboxes.at_to_edit(id).is_last = true
}
