// What a player can type.

pub type Command = | who

// A line that isn't a command, and what to tell whoever typed it.
pub data BadCommand { advice: Text }

pub fn parse(line: Str) -> Command {
  (verb, _) = line.trim().cut(' ')
  match verb.lower_ascii() {
    "who" => :who
    else => fail BadCommand { advice: "That isn't a command." }
  }
}
