fn strip_sizes(lines: [Slant?]) -> List<Int> {
  find_strips(Window(:rectangle, 2, 2), lines).map(halves => Int(halves.size)).sorted()
}

test "a cross makes four equal strips" {
  expect strip_sizes([:falling, :rising, none, :rising, :falling, none, none, none, none])
    == [2, 2, 2, 2]
}

test "parallel lines make stripes" {
  expect strip_sizes([:rising, :rising, none, :rising, :rising, none, none, none, none])
    == [1, 1, 3, 3]
}
