import ./keyboard { Word }
import ./memory { Memory, Pair }
import ./word_list { WordList }

pub fn words_of(text: Str) -> List<Word> {
  text.words().map(word => Word.of(word) else panic("not a word"))
}

// A pair that bo taught, as in `lesson("your hat")`.
pub fn lesson(text: Str) -> Pair {
  words = words_of(text)
  Pair { first: words[0], second: words[1], source: :taught("bo") }
}

pub fn memory_of(pairs: [Pair]) -> Memory {
  var learned = Memory.new()
  learned.learn(pairs)
  learned
}

// Long words that are far apart, so that every slip is repaired, and a lesson's effect is certain.
pub fn sturdy_list() -> WordList {
  WordList { words: words_of("sorry about yesterday kitten bitten flowers tomorrow") }
}
