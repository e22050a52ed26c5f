// The QWERTY keyboard, and how far apart two words are on it.

pub const max_word_size = 24

pub const near_cost = 2  // for a letter in place of one whose key it touches
pub const far_cost = 4   // for a letter in place of any other, or one that's added or dropped

pub type Word = Text where 1 <= it.size <= max_word_size and it.bytes.all(key => key is 'a'..='z')

// The letters whose keys touch this one.
pub table neighbors(key: u8) -> Str {
  'q'  => "wa"
  'w'  => "qeas"
  'e'  => "wrsd"
  'r'  => "etdf"
  't'  => "ryfg"
  'y'  => "tugh"
  'u'  => "yihj"
  'i'  => "uojk"
  'o'  => "ipkl"
  'p'  => "ol"
  'a'  => "qwsz"
  's'  => "weadzx"
  'd'  => "ersfxc"
  'f'  => "rtdgcv"
  'g'  => "tyfhvb"
  'h'  => "yugjbn"
  'j'  => "uihknm"
  'k'  => "iojlm"
  'l'  => "opk"
  'z'  => "asx"
  'x'  => "sdzc"
  'c'  => "dfxv"
  'v'  => "fgcb"
  'b'  => "ghvn"
  'n'  => "hjbm"
  'm'  => "jkn"
  else => ""
}

pub fn are_neighbors(a: u8, b: u8) -> Bool { neighbors(a).bytes.has(b) }

pub proof fn touching_is_mutual(a: u8, b: u8) { claim are_neighbors(a, b) == are_neighbors(b, a) }

// The published key distance: the cheapest way to turn one run of letters into the other.
pub spec fn published_distance(from: [u8], to: [u8]) -> Int {
  claim 0 <= result <= 4 * (from.size + to.size)
  claim (result == 0) == (from == to)
  claim result % 2 == 0
  claim result >= 4 * (from.size - to.size) and result >= 4 * (to.size - from.size)

  last_from = from.last() else return 4 * to.size
  last_to = to.last() else return 4 * from.size
  rest_from = from[..from.size - 1]
  rest_to = to[..to.size - 1]
  change = if last_from == last_to { 0 } else if are_neighbors(last_from, last_to) { 2 } else { 4 }
  min(
    published_distance(rest_from, rest_to) + change,
    min(published_distance(rest_from, to), published_distance(from, rest_to)) + 4,
  )
}

pub fn key_distance(typed: Word, word: Word) -> Int {
  claim result == published_distance(typed.bytes, word.bytes)

  from = typed.bytes
  to = word.bytes

  // row[j] is the distance from the letters of `from` that are done to the first j of `to`.
  var row = [0; max_word_size + 1]
  for j in 0..to.size + 1 { row[j] = far_cost * j }

  for i in 0..from.size {
    invariant every k in 0..to.size + 1 { row[k] == published_distance(from[..i], to[..k]) }

    var diagonal = row[0]
    row[0] += far_cost
    for j in 0..to.size {
      invariant diagonal == published_distance(from[..i], to[..j])
      invariant every k in 0..j + 1 { row[k] == published_distance(from[..i + 1], to[..k]) }

      // The row is updated in place, so past j it's still the previous one.
      invariant every k in j + 1..to.size + 1 { row[k] == published_distance(from[..i], to[..k]) }

      changed = diagonal + change_cost(from[i], to[j])
      diagonal = row[j + 1]
      row[j + 1] = min(changed, min(diagonal, row[j]) + far_cost)
    }
  }

  row[to.size]
}

// For each letter, a bit for each of its neighbors. Searching `neighbors` in the inner loop would
// be several times slower.
const neighbor_bits: List<Int> = List.filled_by(26, letter => {
  neighbors(u8('a' + letter)).bytes.sum(key => 1 << Int(key - 'a'))
})

fn change_cost(from: u8, to: u8) -> Int {
  require from is 'a'..='z', to is 'a'..='z'
  claim result == if from == to { 0 } else if are_neighbors(from, to) { 2 } else { 4 }

  is_near = ((neighbor_bits[from - 'a'] >> Int(to - 'a')) & 1) == 1
  if from == to { 0 } else if is_near { near_cost } else { far_cost }
}
