// What a player can type.
import ./keyboard { Word, is_punctuation, max_word_size }

pub type Command = who | lookup(Word)

// A line that isn't a command, and what to tell whoever typed it.
pub data BadCommand { advice: Text }

pub fn parse(line: Str) -> Command {
  (verb, after_verb) = line.trim().cut(' ')
  rest = after_verb else ""
  match verb.lower_ascii() {
    "who" => :who
    "lookup" => {
      [word] = parse_words(rest) else fail BadCommand { advice: "Give one word: lookup kitten" }
      :lookup(word)
    }
    else => fail BadCommand { advice: "That isn't a command." }
  }
}

fn parse_words(text: Str) -> List<Word> {
  var words = List<Word>()
  for part in text.words() {
    if part.char_list().all(is_punctuation) { continue }
    words.push(keyboard.parse_word(part) else fail BadCommand {
      advice: "A word is up to {max_word_size} letters from a to z, with no digits or symbols.",
    })
  }

  words
}
