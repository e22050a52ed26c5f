// How text that people write becomes words, so that "I'll," is "ill".
import ./keyboard { Word }

// A command and a word list are read differently on purpose. A player may glue words together, as
// in "cat...will", but an entry in a list is always one word, so "a.m." is "am". Only a command
// takes dashes and the ellipsis, and an entry that has one is skipped.
type Source = command | word_list

type Mark = punctuation | dash_or_ellipsis | hyphen_or_apostrophe

table mark_of(char: Char) -> Mark? {
  '.' or ',' or '!' or '?' or ';' or ':' or '(' or ')' or '"' or '“' or '”' => :punctuation
  '—' or '–' or '…'         => :dash_or_ellipsis
  '-' or '\'' or '‘' or '’' => :hyphen_or_apostrophe
  else                      => none
}

// Whatever is kept has to be a letter from a to z, or what it's in isn't a word.
type Treatment = splits | is_dropped | is_kept

table treatment(mark: Mark, source: Source) -> Treatment {
  :punctuation          | :command   => :splits
  :punctuation          | :word_list => :is_dropped
  :dash_or_ellipsis     | :command   => :splits
  :dash_or_ellipsis     | :word_list => :is_kept
  :hyphen_or_apostrophe | _          => :is_dropped
}

// The text in lower case, with each of its marks treated as the table says.
fn plain(text: Str, source: Source) -> Text {
  var letters = ""
  for char in text.chars {
    match if mark_of(char) is some(mark) { treatment(mark, source) } else { :is_kept } {
      :splits => letters.push(' ')
      :is_dropped => {}
      :is_kept => letters.push_char(char.lower_ascii())
    }
  }

  letters
}

// Reads what follows a command's name. Returns none if any part of it isn't a word.
pub fn words_in_command(text: Str) -> List<Word>? {
  var words = List<Word>()
  spaced = plain(text, :command)
  for part in spaced.words() { words.push(try Word.of(part)) }

  words
}

// Reads one entry of a word list. Returns none if it isn't a word.
pub fn word_in_entry(entry: Str) -> Word? { Word.of(plain(entry, :word_list)) }
