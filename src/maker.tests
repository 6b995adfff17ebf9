import ./board
import ./model { picture, picture_of }
import ./outline { Shape }
import ./samples { made }

type Small = Int where 4 <= it <= 6

test "a search finds the key and no other answer, and the model agrees with the level" (
  shape: Shape,
  columns: Small,
  rows: Small,
  level: Level,
  seed: u32,
) {
  design = made(Window(shape, columns, rows), level, seed)
  bare = picture_of(design.puzzle, [])
  key = picture_of(design.puzzle, design.key)
  expect bare.answers() == [key]
  expect (bare.after_counting() == key) == (level is :easy)
  expect (bare.after_avoiding_loops() == key) == (level is not :hard)
  expect bare.after_pairing() == key
}

test "the model agrees with the level of a puzzle of the default size" {
  level = each(Level.all)
  design = made(Window(each(Shape.all), 10, 15), level, each(1..=2))
  bare = picture_of(design.puzzle, [])
  key = picture_of(design.puzzle, design.key)
  expect not key.breaks_a_rule() and key.places_of("?").is_empty()
  expect (bare.after_counting() == key) == (level is :easy)
  expect (bare.after_avoiding_loops() == key) == (level is not :hard)
  expect bare.after_pairing() == key
}

test "every number that's left is needed" {
  design = made(Window(:gothic, 7, 9), each(Level.all), each(1..=3))
  for corner, number in design.puzzle.numbers {
    if number is none { continue }
    var thinner = copy design.puzzle
    thinner.numbers[corner] = none
    expect not solves(thinner, design.level)
  }
}

// If this changes, the seed on a page that's already printed no longer gives its key.
test "a seed always makes the same puzzle" {
  design = made(Window(:gothic, 5, 5), :hard, 7)
  expected = picture(`
    . . . . . .
         \
    . . . 2 . .
       \ \ \
    . 0 3 . 1 .
     \ / \ \ /
    . 2 2 . 3 .
     \ / \ / /
    1 . 2 3 . 1
     \ / \ \ /
    . . . 1 . .
    `)

  expect picture_of(design.puzzle, design.key) == expected
}

test "a single pane makes an easy puzzle" {
  design = made(Window(each(Shape.all), 1, 1), :easy, 1)
  expect design.puzzle.numbers.count(number => number is not none) == 1
}

test "a small window keeps enough folds for a medium puzzle" {
  expect made(Window(each(Shape.all), 3, 3), :medium, each(0..5)).level == :medium
}

test "a medium puzzle is found even where it needs a giveaway, or an unlucky seed misses it" {
  (window, seed) = each((Window(:rectangle, 2, 2), 1), (Window(:gothic, 4, 2), 553))
  expect made(window, :medium, seed).level == :medium
}

test "a window that's too small for its level is refused" {
  expect made(Window(:rectangle, 1, 1), :hard, 1) fails NoRoom { .. }
  expect made(Window(:rectangle, 6, 1), :medium, 1) fails NoRoom { .. }
}

// Tries every answer with every choice of its numbers, so the window has to be tiny.
fn has_a_puzzle(window: Window, level: Level) -> Bool {
  panes = window.panes()
  for slants in 0..1 << panes.size {
    key = board.fill(window, panes, pane => {
      at = panes.find(pane) else panic("fill asks only about these panes")
      Slant.all[(slants >> at) & 1]
    })

    var puzzles: List<Puzzle> = [fully_numbered(window, key)]
    for corner, number in fully_numbered(window, key).numbers {
      if number is none { continue }
      thinner = puzzles.map(puzzle => {
        var without = copy puzzle
        without.numbers[corner] = none
        without
      })

      puzzles.append(thinner)
    }

    if puzzles.any(puzzle => easiest_level(puzzle) == level) { return true }
  }

  false
}

test "a window is refused only if it has no puzzle of that level" {
  level = each(Level.all)
  window = Window(each(Shape.all), each(1..=4), each(1..=4))
  expect has_room(window, level) or not has_a_puzzle(window, level)
}

type Roomy = Int where 3 <= it <= 40

test "a window of 3 columns and 3 rows or more has room for every level" (
  shape: Shape,
  columns: Roomy,
  rows: Roomy,
) {
  expect Level.all.all(level => has_room(Window(shape, columns, rows), level))
}

type Tiny = Int where 1 <= it <= 5

test "a tiny window that has room gives a puzzle for any seed" (
  shape: Shape,
  columns: Tiny,
  rows: Tiny,
  level: Level,
  seed: u32,
) {
  window = Window(shape, columns, rows)
  if has_room(window, level) { expect made(window, level, seed).level == level }
}

test "only a window that's one pane across, or a medium gothic 3 by 2, is refused" {
  (columns, rows, level) = (each(1..=4), each(1..=4), each(Level.all))
  window = Window(each(Shape.all), columns, rows)
  is_narrow = min(columns, rows) == 1
  if (level is not :easy and is_narrow) or (level is :medium and window == Window(:gothic, 3, 2)) {
    expect made(window, level, 1) fails NoRoom { .. }
  } else {
    design = made(window, level, 1)
    expect picture_of(design.puzzle, []).answers() == [picture_of(design.puzzle, design.key)]
  }
}
