// The autocorrect. Each word in the list costs its key distance from what was typed, less the habit
// toward it. The cheapest wins, and a tie goes to the one that's earlier in the list.
import ./keyboard { Word, far_cost, key_distance, published_distance }
import ./memory { Memory, Pair, published_habit }
import ./word_list { WordList }

pub spec fn published_cost(pairs: [Pair], previous: Word?, typed: Word, word: Word) -> Int {
  published_distance(typed.bytes, word.bytes) - published_habit(pairs, previous, word)
}

// Whether `word` is the first of the cheapest words in the list.
pub spec fn is_best(
  words: [Word],
  pairs: [Pair],
  previous: Word?,
  typed: Word,
  word: Word,
) -> Bool {
  cost = published_cost(pairs, previous, typed, word)
  any at in 0..words.size {
    words[at] == word
      and (every i in 0..at { published_cost(pairs, previous, typed, words[i]) > cost })
      and (every i in at..words.size { published_cost(pairs, previous, typed, words[i]) >= cost })
  }
}

pub fn best_word(list: WordList, habits: Memory, previous: Word?, typed: Word) -> Word {
  claim is_best(list.words, habits.pairs, previous, typed, result)

  // However it's been taught, it never invents a word, and never strays as far as three letters
  // past the closest one.
  claim list.words.has(result)
  claim every word in list.words {
    published_distance(typed.bytes, result.bytes) < published_distance(typed.bytes, word.bytes) + 12
  }

  // Without a habit to blame, it leaves a real word alone.
  claim if list.words.has(typed) and published_habit(habits.pairs, previous, result) == 0 {
    result == typed
  }

  words = list.words
  var best = 0
  var best_cost = key_distance(typed, words[0]) - habits.habit(previous, words[0])
  for at in 1..words.size {
    invariant best_cost == published_cost(habits.pairs, previous, typed, words[best])

    // Each earlier word costs more, so a tie has gone to the first.
    invariant every i in 0..best {
      published_cost(habits.pairs, previous, typed, words[i]) > best_cost
    }

    // No later word so far costs less.
    invariant every i in best..at {
      published_cost(habits.pairs, previous, typed, words[i]) >= best_cost
    }

    // A word's length alone often rules it out, which saves measuring the distance.
    habit = habits.habit(previous, words[at])
    if far_cost * (words[at].size - typed.size).abs() - habit >= best_cost { continue }

    cost = key_distance(typed, words[at]) - habit
    if cost < best_cost {
      best = at
      best_cost = cost
    }
  }

  words[best]
}

// How one word in the list fared. `cause` is the remembered pair that its habit comes from.
pub data Candidate { word: Word, distance: Int, habit: Int, cause: Pair? }

pub fn Candidate.cost(self) -> Int { @distance - @habit }

// What became of one word. `typed` is `meant` after the slips, and `intended` is how `meant` fared,
// if it's in the list.
pub data Correction { meant: Word, typed: Word, chosen: Candidate, intended: Candidate? }

// Whether a candidate's numbers are the published ones, and its cause really pulled that hard.
spec fn is_true_account(it: Candidate, pairs: [Pair], previous: Word?, typed: Word) -> Bool {
  it.distance == published_distance(typed.bytes, it.word.bytes)
    and it.habit == published_habit(pairs, previous, it.word)
    and match it.cause {
      some(pair) => pairs.has(pair) and memory.published_pull(pair, previous, it.word) == it.habit
      none => it.habit == 0
    }
}

fn weigh(habits: Memory, previous: Word?, typed: Word, word: Word) -> Candidate {
  claim result.word == word and is_true_account(result, habits.pairs, previous, typed)

  Candidate {
    word,
    distance: key_distance(typed, word),
    habit: habits.habit(previous, word),
    cause: habits.cause(previous, word),
  }
}

pub spec fn is_right_word(it: Correction, words: [Word], pairs: [Pair], previous: Word?) -> Bool {
  is_best(words, pairs, previous, it.typed, it.chosen.word)
    and is_true_account(it.chosen, pairs, previous, it.typed)
    and match it.intended {
      some(own) => words.has(it.meant)
        and own.word == it.meant
        and is_true_account(own, pairs, previous, it.typed)
      none => not words.has(it.meant)
    }
}

fn correct_word(
  list: WordList,
  habits: Memory,
  previous: Word?,
  meant: Word,
  typed: Word,
) -> Correction {
  claim result.meant == meant and result.typed == typed
  claim is_right_word(result, list.words, habits.pairs, previous)

  Correction {
    meant,
    typed,
    chosen: weigh(habits, previous, typed, best_word(list, habits, previous, typed)),
    intended: if list.has(meant) { weigh(habits, previous, typed, meant) } else { none },
  }
}

// Whether each word is the best one to follow the corrected word before it, and is truly explained.
pub spec fn is_corrected(message: [Correction], words: [Word], pairs: [Pair]) -> Bool {
  every at in 0..message.size {
    is_right_word(
      message[at],
      words,
      pairs,
      if at == 0 { none } else { message[at - 1].chosen.word },
    )
  }
}

// Corrects a message from left to right, so one bad correction can set off the next.
pub fn correct(list: WordList, habits: Memory, meant: [Word], typed: [Word]) -> List<Correction> {
  require meant.size == typed.size
  claim result.size == meant.size
  claim every at, it in result { it.meant == meant[at] and it.typed == typed[at] }
  claim is_corrected(result, list.words, habits.pairs)

  var message = List<Correction>()
  for at in 0..typed.size {
    previous: Word? = if at == 0 { none } else { message[at - 1].chosen.word }
    message.push(correct_word(list, habits, previous, meant[at], typed[at]))
  }

  message
}
