import random
import ./board
import ./outline { Shape }

fn strip_sizes(lines: [Slant?]) -> List<Int> {
  tinted(Window(:rectangle, 2, 2), lines).map(strip => Int(strip.halves.size)).sorted()
}

test "a cross makes four equal strips" {
  expect strip_sizes([:falling, :rising, none, :rising, :falling, none, none, none, none])
    == [2, 2, 2, 2]
}

test "parallel lines make stripes" {
  expect strip_sizes([:rising, :rising, none, :rising, :rising, none, none, none, none])
    == [1, 1, 3, 3]
}

// Triangles share a strip across a pane's side, and two strips differ in tint across a line.
fn check_strips(window: Window, seed: Int) {
  var rng = random.new(seed), strips_by_edge = Map<(Int, Int), List<Int>>()
  strips = tinted(window, board.random_lines(window, edit rng))
  expect strips.sum(strip => strip.halves.size) == 2 * window.panes().size

  for at, strip in strips {
    for half in strip.halves {
      [a, b, c] = half.corners(window)
      for (from, to) in [(a, b), (b, c), (c, a)] {
        strips_by_edge.get_or_insert((min(from, to), max(from, to)), []).push(at)
      }
    }
  }

  var rim_sides = 0
  for (from, to), beside in strips_by_edge {
    ((x, y), (far_x, far_y)) = (window.position(from), window.position(to))
    if x != far_x and y != far_y {
      expect beside.size == 2
      expect beside[0] == beside[1] or strips[beside[0]].tint != strips[beside[1]].tint
    } else if beside.size == 2 {
      expect beside[0] == beside[1]
    } else {
      rim_sides += 1
    }
  }

  // Each strip has two ends, and both are on the rim.
  expect rim_sides == 2 * strips.size
}

type Modest = Int where 1 <= it <= 20

test "strips are whole, and differ from their neighbors" (
  shape: Shape,
  columns: Modest,
  rows: Modest,
  seed: u32,
) {
  check_strips(Window(shape, columns, rows), seed)
}

test "a strip may lie on both sides of a line" { check_strips(Window(:rectangle, 3, 9), 3) }
