// The words that players read.
import ./keyboard { Word }
import ./players { JoinRefusal, Roster, Team, max_name_size }

pub const greeting = "Welcome to What I Meant to Say. What's your name?"
pub const bad_name = "A name is 1 to {max_name_size} letters, from a to z. What's your name?"

pub table join_refusal(refusal: JoinRefusal) -> Str {
  :name_taken => "That name is taken. What's your name?"
  :table_full => "The table is full. Goodbye."
}

pub fn teams(roster: Roster) -> Text {
  Team.all
    .map(team => {
      names = roster.members(team).map(player => "{player.name}")
      "{team.title}: {if names.is_empty() { "nobody" } else { names.join(", ") }}"
    })
    .join("\n")
}

pub fn lookup(word: Word, is_known: Bool) -> Text {
  "The autocorrect {if is_known { "knows" } else { "doesn't know" }} \"{word}\"."
}
