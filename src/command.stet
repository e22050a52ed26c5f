// What a player can type.
import ./deck { Card, Part }
import ./keyboard { Word, max_word_size }
import ./marks
import ./round { Apology, max_apology_size }

pub type Command =
  | start
  | teach(Word, Word)
  | unteach(Word, Word)
  | pass
  | send(Apology)
  | peek(List<Part>)
  | guess(Card)
  | switch
  | look
  | who
  | lookup(Word)
  | habits
  | rules
  | help
  | quit

// A line that isn't a command, and what to tell whoever typed it.
pub data BadCommand { advice: Text }

pub fn parse(line: Str) -> Command {
  spaced = line.trim().replace("\t", " ")
  (verb, after_verb) = spaced.cut(' ')
  rest = after_verb else ""
  match verb.lower_ascii() {
    "start" => :start
    "teach" => {
      [first, second] = parse_words(rest)
        else fail BadCommand { advice: "Give two words: teach your hat" }
      :teach(first, second)
    }
    "unteach" => {
      [first, second] = parse_words(rest)
        else fail BadCommand { advice: "Give two words: unteach your hat" }
      :unteach(first, second)
    }
    "pass" => :pass
    "send" => :send(Apology.of(parse_words(rest)) else fail BadCommand {
      advice: "An apology is 1 to {max_apology_size} words: send sorry about the cat",
    })
    "peek" => {
      parts = parse_parts(rest)
        else fail BadCommand { advice: "Type peek, peek offense or peek remedy." }
      :peek(parts)
    }
    "guess" => {
      [deed, thing, fix, gift] = parse_words(rest) else fail BadCommand {
        advice: "Give one word for each of the four blanks, in order: guess washed cat bake cake",
      }

      :guess(deck.card_of(deed, thing, fix, gift))
    }
    "switch" => :switch
    "look" => :look
    "who" => :who
    "lookup" => {
      [word] = parse_words(rest) else fail BadCommand { advice: "Give one word: lookup kitten" }
      :lookup(word)
    }
    "habits" => :habits
    "rules" => :rules
    "help" => :help
    "quit" => :quit
    else => fail BadCommand { advice: "That isn't a command. Type help to see them." }
  }
}

// The part that's named, or both if none is.
fn parse_parts(text: Str) -> List<Part>? {
  match try marks.words_in_command(text) {
    [] => [:offense, :remedy]
    [word] => [try Part.from_name(word)]
    else => none
  }
}

fn parse_words(text: Str) -> List<Word> {
  marks.words_in_command(text) else fail BadCommand {
    advice: "A word is up to {max_word_size} letters from a to z, with no digits or symbols.",
  }
}
