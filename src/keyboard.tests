// A key's row, and how far along it is in half keys. Each row starts half a key further right.
fn position(key: u8) -> (Int, Int) {
  for row, keys in ["qwertyuiop", "asdfghjkl", "zxcvbnm"] {
    if keys.bytes.find(key) is some(column) { return (row, 2 * column + row) }
  }

  panic("not a letter")
}

test "the neighbors are the keys that touch on a real keyboard" {
  for a in "abcdefghijklmnopqrstuvwxyz".bytes {
    for b in "abcdefghijklmnopqrstuvwxyz".bytes {
      apart = ((position(a).0 - position(b).0).abs(), (position(a).1 - position(b).1).abs())
      expect are_neighbors(a, b) == (apart == (0, 2) or apart == (1, 1))
    }
  }
}

expect key_distance("cat", "cat") == 0
expect key_distance("cat", "car") == 2
expect key_distance("cat", "hat") == 4
expect key_distance("cat", "cart") == 4
expect key_distance("cart", "art") == 4
expect key_distance("form", "from") == 8
expect key_distance("kitten", "sitting") == 12
expect key_distance("q", "mmmmmmmmmmmmmmmmmmmmmmmm") == 96
