expect parse(" Lookup  Kitten! ") == :lookup("kitten")
expect parse("lookup - kitten ...") == :lookup("kitten")

test "a line that isn't a command is refused" {
  expect parse(
    each("dance", "lookup", "lookup a b", "lookup r2d2", "lookup café")
  ) fails BadCommand { .. }
}
