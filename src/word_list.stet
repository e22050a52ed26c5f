// The host's word list, which is all that the autocorrect can say.
import ./keyboard { Word }

// In the host's order, since an earlier word wins a tie.
pub data WordList { words: List<Word> } where words.size > 0

pub data Parsed { list: WordList, skipped_lines: Int }

// Reads one word from each line. A dictionary usually has a few that can't be typed here, such as
// "café", so those are skipped and counted. Returns none if that leaves no words.
pub fn parse(text: Str) -> Parsed? {
  var words = List<Word>(), skipped_lines = 0
  for line in text.trim_prefix("\u{feff}").split('\n') {
    if line.is_blank() { continue }
    if keyboard.parse_word(line.trim()) is some(word) {
      words.push(word)
    } else {
      skipped_lines += 1
    }
  }

  if words.is_empty() { none } else { Parsed { list: WordList { words }, skipped_lines } }
}

pub fn WordList.has(self, word: Word) -> Bool { @words.has(word) }
