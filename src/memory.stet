// What the autocorrect remembers, and the habits that this gives it.
import ./keyboard { Word }
import ./players { Name }

pub const memory_size = 40

pub type Source = taught(Name) | overheard

// Two words in a row.
pub data Pair { first: Word, second: Word, source: Source }

pub fn Pair.quoted(self) -> Text { "\"{@first} {@second}\"" }

// Says where a pair came from, as in `bo taught "your hat"`.
pub fn Pair.story(self) -> Text {
  match @source {
    :taught(teacher) => "{teacher} taught {@quoted()}"
    :overheard => "it overheard {@quoted()}"
  }
}

// How hard a pair pulls toward its second word. It's in context just after its first word.
pub table pull(source: Source, is_in_context: Bool) -> Int {
  :taught(_) | true  => 11
  :taught(_) | false => 5
  :overheard | true  => 3
  :overheard | false => 1
}

// The most recent pairs, oldest first.
pub type Memory { pub readonly pairs: List<Pair> = [] }
  claim @pairs.size <= memory_size

pub fn Memory.new() -> Memory { Memory {} }

pub spec fn most_recent(pairs: [Pair]) -> [Pair] { pairs[max(pairs.size - 40, 0)..] }

pub fn Memory.learn(edit self, pairs: [Pair]) {
  // Only the oldest pairs are forgotten, and only to make room.
  claim @pairs == most_recent(old @pairs + pairs)

  all = @pairs + pairs
  @pairs = copy all.last_items(memory_size)
}

// Each two words in a row, from left to right.
pub spec fn overheard_in(message: [Word]) -> [Pair] {
  range_list(1, message.size)
    .map(at => Pair { first: message[at - 1], second: message[at], source: :overheard })
}

// The pairs that the autocorrect overhears in a message.
pub fn pairs_in(message: [Word]) -> List<Pair> {
  claim result == overheard_in(message)

  var pairs = List<Pair>()
  for at in 1..message.size {
    pairs.push(Pair { first: message[at - 1], second: message[at], source: :overheard })
  }

  pairs
}

pub spec fn published_pull(pair: Pair, previous: Word?, word: Word) -> Int {
  if pair.second != word { return 0 }
  is_in_context = previous is some(before) and before == pair.first
  match pair.source {
    :taught(_) => if is_in_context { 11 } else { 5 }
    :overheard => if is_in_context { 3 } else { 1 }
  }
}

// The published habit: the strongest pull toward `word`. Pulls don't add up, or one lesson taught
// three times would swallow every short word.
pub spec fn published_habit(pairs: [Pair], previous: Word?, word: Word) -> Int {
  claim 0 <= result <= 11
  claim every pair in pairs { published_pull(pair, previous, word) <= result }
  claim result == 0 or pairs.any(pair => published_pull(pair, previous, word) == result)

  last = pairs.last() else return 0
  max(
    published_habit(pairs[..pairs.size - 1], previous, word),
    published_pull(last, previous, word),
  )
}

// How hard the memory pulls toward `word` when it would follow `previous`.
pub fn Memory.habit(self, previous: Word?, word: Word) -> Int {
  claim result == published_habit(@pairs, previous, word)

  var strongest = 0
  for pair in @pairs { strongest = max(strongest, pair.pull_toward(previous, word)) }

  strongest
}

// The pair that a habit comes from. Of several that pull as hard, it's the latest.
pub fn Memory.cause(self, previous: Word?, word: Word) -> Pair? {
  claim (result is none) == (published_habit(@pairs, previous, word) == 0)
  claim if result is some(pair) {
    @pairs.has(pair)
      and published_pull(pair, previous, word) == published_habit(@pairs, previous, word)
  }

  habit = @habit(previous, word)
  if habit == 0 { return none }
  @pairs.last_where(pair => pair.pull_toward(previous, word) == habit)
}

fn Pair.pull_toward(self, previous: Word?, word: Word) -> Int {
  if @second == word { pull(@source, previous is some(before) and before == @first) } else { 0 }
}
