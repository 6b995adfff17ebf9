import random
import ./maker { Design }
import ./model { picture, picture_of }
import ./outline { Shape }
import ./samples { loose_puzzle }
import ./solver { Level }
import ./window { Window }
import ./worked

fn made(window: Window, level: Level, seed: Int) -> Design {
  var rng = random.new(seed)
  maker.make(window, level, edit rng)
}

fn steps_for(puzzle: Puzzle) -> Text { text(puzzle, work(puzzle)) }

test "counting comes first, from the top each time, and then a loop" {
  puzzle = picture(`
    0 . 0
     ? ?
    . . .
     ? ?
    0 . .
    `)
    .puzzle()

  expect steps_for(puzzle).lines() == [
    "1. The 0 at A1 has all its lines: draw B1-A2.",
    "2. The 0 at C1 has all its lines: draw B1-C2.",
    "3. The 0 at A3 has all its lines: draw A2-B3.",
    "4. C2-B3 would close a loop: draw B2-C3.",
  ]
}

type Small = Int where 1 <= it <= 4

test "the steps are the model's, and go as far as it does" (
  shape: Shape,
  columns: Small,
  rows: Small,
  seed: u32,
) {
  puzzle = loose_puzzle(Window(shape, 2 * columns, 2 * rows), seed)
  bare = picture_of(puzzle, [])
  expect worked.follow(bare, steps_for(puzzle)) == bare.after_avoiding_loops()
}

test "the steps for a puzzle of the default size draw its key" {
  design = made(Window(each(Shape.all), 10, 15), each(Level.easy, Level.medium), 1)
  expect worked.follow(picture_of(design.puzzle, []), steps_for(design.puzzle))
    == picture_of(design.puzzle, design.key)
}
