import ./model { picture, picture_of }
import ./outline { Shape }
import ./samples { loose_puzzle, made }
import ./solver { Level }
import ./window { Window }
import ./worked

fn steps_for(puzzle: Puzzle) -> Text { text(puzzle, work(puzzle).0) }

test "counting comes first, from the top each time, and then a loop" {
  puzzle = picture(`
    0 . 0
     ? ?
    . . .
     ? ?
    0 . .
    `)
    .puzzle()

  expect steps_for(puzzle).lines() == [
    "1. The 0 at A1 has all its lines: draw B1-A2.",
    "2. The 0 at C1 has all its lines: draw B1-C2.",
    "3. The 0 at A3 has all its lines: draw A2-B3.",
    "4. C2-B3 would close a loop: draw B2-C3.",
  ]
}

test "a 2 passes a pair on, and the step lists each pair after the one that it needs" {
  puzzle = picture(`
    . . . .
     ? ? ?
    1 2 3 .
     ? ? ?
    . . . .
    `)
    .puzzle()

  expect steps_for(puzzle).lines() == [
    "1. Panes B1 and B2 give one line, so the 3 at C2 needs all its open panes: draw D1-C2, C2-D3.",
    "  Panes A1 and A2 slant alike: no V fits the 1 at A2 and the 2 at B2.",
    "  Panes B1 and B2 slant alike: no V fits the 2 at B2 and the 3 at C2.",
  ]
}

test "a step may name two neighbors that only a chain of pairs links" {
  puzzle = picture(`
    . 1 1 .
     ? ? ?
    1 . 2 1
     ? ? ?
    . 3 . 1
     ? ? ?
    . . 1 .
    `)
    .puzzle()

  expect worked.split_steps(steps_for(puzzle))[0] == [
    "1. Panes A2 and B2 give one line, so the 3 at B3 needs all its open panes: draw B3-A4, B3-C4.",
    "  Panes A1 and B1 slant alike: no V fits the 1 at B1.",
    "  Panes A1 and A2 slant alike: no V fits the 1 at A2.",
    "  Panes C1 and C2 slant alike: no V fits the 2 at C2 and the 1 at D2.",
    "  Panes B1 and B2 slant alike: no V fits the 2 at C2.",
  ]
}

test "the hard step is the first of those that need the fewest rounds of pairing" {
  puzzle = picture(`
    . . . . . . .
     ? ? ? ? ? ?
    1 2 3 . . . .
     ? ? ? ? ? ?
    . . . . 1 1 .
     ? ? ? ? ? ?
    . . . . . . .
    `)
    .puzzle()

  expect steps_for(puzzle).starts_with("1. Panes E2 and E3 give one line, so the 1 at E3 ")
}

// Loose puzzles seldom need a long chain of pairs, but thinned ones do.
test "the steps for a hard puzzle draw its key" (shape: Shape, seed: u32) {
  design = made(Window(shape, 7, 7), :hard, seed)
  expect worked.follow(picture_of(design.puzzle, []), steps_for(design.puzzle))
    == picture_of(design.puzzle, design.key)
}

type Small = Int where 1 <= it <= 4

test "the steps are the model's, and go as far as it does" (
  shape: Shape,
  columns: Small,
  rows: Small,
  seed: u32,
) {
  puzzle = loose_puzzle(Window(shape, 2 * columns, 2 * rows), seed)
  bare = picture_of(puzzle, [])
  expect worked.follow(bare, steps_for(puzzle)) == bare.after_pairing()
}

test "the steps for a puzzle of the default size draw its key" {
  design = made(Window(each(Shape.all), 10, 15), each(Level.all), 1)
  expect worked.follow(picture_of(design.puzzle, []), steps_for(design.puzzle))
    == picture_of(design.puzzle, design.key)
}
