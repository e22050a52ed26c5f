// The slips that the server adds to a message before it's corrected.
import random
import ./keyboard { Word, are_neighbors, neighbors, published_distance }

const words_per_slip = 3

// Whether `typed` is `meant` with one letter changed to a key that touches it.
pub spec fn is_one_slip(meant: [u8], typed: [u8]) -> Bool {
  typed.size == meant.size and any at in 0..meant.size {
    are_neighbors(meant[at], typed[at])
      and every i in 0..meant.size { i == at or typed[i] == meant[i] }
  }
}

pub proof fn one_slip_costs_two(meant: [u8], typed: [u8]) {
  require is_one_slip(meant, typed)
  claim published_distance(typed, meant) <= 2

  last = meant.size - 1
  if meant[..last] == typed[..last] {
    keyboard.touching_is_mutual(meant[last], typed[last])
  } else {
    one_slip_costs_two(meant[..last], typed[..last])
  }
}

// Slips one letter in each of a third of the words, rounded up.
pub fn add_slips(edit rng: random.Rng, meant: [Word]) -> List<Word> {
  claim result.size == meant.size
  claim every at, word in result {
    word == meant[at] or is_one_slip(meant[at].bytes, word.bytes)
  }

  claim range_list(0, meant.size).count(at => result[at] != meant[at]) == meant.size.ceil_div(3)

  var typed = List<Word>(), slips_left = meant.size.ceil_div(words_per_slip)
  for at, word in meant {
    invariant typed.size == at and 0 <= slips_left <= meant.size - at

    invariant range_list(0, at).count(i => typed[i] != meant[i]) + slips_left
      == meant.size.ceil_div(3)

    // These odds give every word the same chance, and use up the slips exactly.
    if rng.below(meant.size - at) < slips_left {
      typed.push(slip(edit rng, word))
      slips_left -= 1
    } else {
      typed.push(word)
    }
  }

  typed
}

fn slip(edit rng: random.Rng, word: Word) -> Word {
  claim result != word and is_one_slip(word.bytes, result.bytes)

  at = rng.below(word.size)
  keys = neighbors(word[at]).bytes
  var letters = copy word.bytes
  letters[at] = keys[rng.below(keys.size)]
  Word.of(letters.utf8() else panic("letters are ASCII")) else panic("neighbors are letters")
}
