// The host's word list, which is all that the autocorrect can say.
import ./keyboard { Word }
import ./marks

// In the host's order, since an earlier word wins a tie.
pub data WordList { words: List<Word> } where words.size > 0

pub data Parsed { list: WordList, skipped: Int }

// Everyday English, with the commonest words first, for a host who brings no list.
pub const built_in: [u8] = embed "words.txt"

// Reads words that are separated by spaces or lines. A dictionary usually has a few that can't be
// typed here, such as "café", so those are skipped and counted. Returns none if that leaves none.
pub fn parse(text: Str) -> Parsed? {
  var words = List<Word>(), skipped = 0
  for entry in text.trim_prefix("\u{feff}").words() {
    if marks.word_in_entry(entry) is some(word) { words.push(word) } else { skipped += 1 }
  }

  if words.is_empty() { none } else { Parsed { list: WordList { words }, skipped } }
}

pub fn WordList.has(self, word: Word) -> Bool { @words.has(word) }
