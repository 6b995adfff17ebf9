import ./model { Picture, picture, picture_of }
import ./samples { loose_puzzle }
import ./outline { Shape }
import ./window { Window }

// The picture's numbers, with the lines that the solver finds from them.
fn worked(start: Picture, level: Level) -> Picture {
  puzzle = start.puzzle()
  picture_of(puzzle, deduce(puzzle, level))
}

test "counting draws what a number forces, and leaves the rest" {
  expected = picture(`
    . . . . 0
     \ / ? \
    . 4 . . .
     / \ ? ?
    . . . . .
    `)

  expect worked(expected, :easy) == expected
  expect not solves(expected.puzzle(), each(Level.all))
}

test "a diamond's fourth side is avoided, but not by counting" {
  expected = picture(`
    0 . 0
     / \
    . . .
     \ \
    0 . .
    `)

  expect worked(expected, :medium) == expected and solves(expected.puzzle(), :medium)
  expect worked(expected, :easy).places_of("?") == [(3, 3)]
}

test "the panes between two 1s slant alike, so the outer ones turn away" {
  expected = picture(`
    . . . .
     / ? \
    . 1 1 .
     \ ? /
    . . . .
    `)

  expect worked(expected, :hard) == expected
  expect worked(expected, :medium).places_of("?").size == 6
}

test "a 2 passes a pair that slants alike on to the next number" {
  expected = picture(`
    . . . .
     ? ? /
    1 2 3 .
     ? ? \
    . . . .
    `)

  expect worked(expected, :hard) == expected
  expect worked(expected, :medium).places_of("?").size == 6
}

test "two neighbors slant alike if a chain of such pairs links them" {
  expected = picture(`
    . 1 1 .
     \ \ \
    1 . 2 1
     \ \ \
    . 3 . 1
     / \ \
    . . 1 .
    `)

  expect worked(expected, :hard) == expected
}

type Small = Int where 1 <= it <= 4

test "the easy solver finds just what counting does" (
  shape: Shape,
  columns: Small,
  rows: Small,
  seed: u32,
) {
  puzzle = loose_puzzle(Window(shape, 2 * columns, 2 * rows), seed)
  expect picture_of(puzzle, deduce(puzzle, :easy)) == picture_of(puzzle, []).after_counting()
}

test "the medium solver finds just what counting and avoiding loops do" (
  shape: Shape,
  columns: Small,
  rows: Small,
  seed: u32,
) {
  puzzle = loose_puzzle(Window(shape, 2 * columns, 2 * rows), seed)
  expect picture_of(puzzle, deduce(puzzle, :medium))
    == picture_of(puzzle, []).after_avoiding_loops()
}

test "the hard solver finds just what those steps and panes that slant alike do" (
  shape: Shape,
  columns: Small,
  rows: Small,
  seed: u32,
) {
  puzzle = loose_puzzle(Window(shape, 2 * columns, 2 * rows), seed)
  expect picture_of(puzzle, deduce(puzzle, :hard)) == picture_of(puzzle, []).after_pairing()
}

test "each line that's found is in every answer" (
  shape: Shape,
  columns: Small,
  level: Level,
  seed: u32,
) {
  puzzle = loose_puzzle(Window(shape, columns, 3), seed)
  expect picture_of(puzzle, deduce(puzzle, level)).answers() == picture_of(puzzle, []).answers()
}
