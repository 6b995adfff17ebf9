import random
import ./board
import ./outline { Shape }

fn first_tints(count: Size) -> List<Int> { List.filled_by(count, tint => tint) }

// Triangles share a strip across a pane's side, and two strips differ in tint across a line.
fn check_strips(window: Window, seed: Int, tint_count: Size) {
  var rng = random.new(seed), strips_by_edge = Map<(Int, Int), List<Int>>()
  strips = tinted(window, board.random_lines(window, edit rng), first_tints(tint_count))
  expect strips.sum(strip => strip.halves.size) == 2 * window.panes().size

  for at, strip in strips {
    for half in strip.halves {
      [a, b, c] = half.corners(window)
      for (from, to) in [(a, b), (b, c), (c, a)] {
        strips_by_edge.get_or_insert((min(from, to), max(from, to)), []).push(at)
      }
    }
  }

  var rim_sides = 0
  for (from, to), beside in strips_by_edge {
    ((x, y), (far_x, far_y)) = (window.position(from), window.position(to))
    if x != far_x and y != far_y {
      expect beside.size == 2
      expect beside[0] == beside[1] or strips[beside[0]].tint != strips[beside[1]].tint
    } else if beside.size == 2 {
      expect beside[0] == beside[1]
    } else {
      rim_sides += 1
    }
  }

  // Each strip has two ends, and both are on the rim.
  expect rim_sides == 2 * strips.size

  // Every tint is used, if there are enough strips.
  expect Set.of(strips.map(strip => strip.tint))
    == Set.of(first_tints(min(tint_count, strips.size)))
}

type Modest = Int where 1 <= it <= 20
type TintCount = Int where 3 <= it <= 12

test "strips are whole, and differ from their neighbors" (
  shape: Shape,
  columns: Modest,
  rows: Modest,
  seed: u32,
  tint_count: TintCount,
) {
  for count in [3, 6, tint_count] { check_strips(Window(shape, columns, rows), seed, count) }
}

test "a strip may lie on both sides of a line" { check_strips(Window(:rectangle, 3, 9), 3, 6) }

// Tries every way to give the strips two tints, with a bit for each strip.
fn two_tints_would_do(strips: [List<Half>]) -> Bool {
  var strips_by_pane = Map<Int, List<Int>>()
  for at, halves in strips {
    for half in halves { strips_by_pane.get_or_insert(half.line.pane, []).push(at) }
  }

  borders = strips_by_pane.values().filter(beside => beside[0] != beside[1])
  for bits in 0..(1 << strips.size) {
    if borders.all(beside => ((bits >> beside[0]) & 1) != ((bits >> beside[1]) & 1)) { return true }
  }

  false
}

// Returns whether two tints were enough.
fn check_scarce_tints(window: Window, seed: Int) -> Bool {
  var rng = random.new(seed)
  lines = board.random_lines(window, edit rng)
  expect tinted(window, lines, first_tints(1)) fails TooFewTints {}
  if two_tints_would_do(find_strips(window, lines)) {
    check_strips(window, seed, 2)
    return true
  }

  expect tinted(window, lines, first_tints(2)) fails TooFewTints {}
  false
}

type Small = Int where 1 <= it <= 6

test "one tint is always refused, and two only if there's no way to use them" (
  shape: Shape,
  columns: Small,
  rows: Small,
  seed: u32,
) {
  _ = check_scarce_tints(Window(shape, columns, rows), seed)
}

test "two tints are enough for some answers in a window, and not for others" {
  outcomes = List.filled_by(100, seed => check_scarce_tints(Window(:rectangle, 4, 4), seed))
  expect outcomes.has(true) and outcomes.has(false)
}

fn largest_area(strips: [Strip<Int>]) -> Int {
  by_tint = strips.group_by(strip => strip.tint).values()
  by_tint.map(alike => alike.sum(strip => Int(strip.halves.size))).max() else panic("no glass")
}

// Tries every way to tint the strips that come after those that are `done`.
fn could_stay_within_half(strips: [List<Half>], tint_count: Size, done: [Strip<Int>] = []) -> Bool {
  if done.size == strips.size {
    return Set.of(done.map(strip => strip.tint)).size == min(tint_count, strips.size)
      and 2 * largest_area(done) <= strips.sum(halves => halves.size)
  }

  halves = strips[done.size]
  panes = Set.of(halves.map(half => half.line.pane))
  beside = done.filter(strip => strip.halves.any(half => panes.has(half.line.pane)))

  // Which tint is which makes no difference, so they're first used in order.
  used = Set.of(done.map(strip => strip.tint)).size
  first_tints(min(used + 1, tint_count)).any(tint => {
    beside.all(strip => strip.tint != tint)
      and could_stay_within_half(strips, tint_count, done + [Strip { halves, tint }])
  })
}

// Returns whether every tint is within half.
fn check_spread(window: Window, seed: Int, tint_count: Size) -> Bool {
  var rng = random.new(seed)
  lines = board.random_lines(window, edit rng)
  if largest_area(tinted(window, lines, first_tints(tint_count))) <= window.panes().size {
    return true
  }

  expect not could_stay_within_half(find_strips(window, lines), tint_count)
  false
}

// Random lines make far larger strips than a key's, so they often come near the limit.
test "no tint has over half of the glass, unless every way to tint the strips gives one that much" (
  shape: Shape,
  columns: Small,
  rows: Small,
  seed: u32,
  tint_count: TintCount,
) {
  for count in [3, 4, 6, tint_count] { _ = check_spread(Window(shape, columns, rows), seed, count) }
}

test "some answers force a tint over half, and the others have none" {
  (window, tint_count) = (Window(:rectangle, each(4, 5), 4), each(3, 4, 6))
  outcomes = List.filled_by(500, seed => check_spread(window, seed, tint_count))
  expect outcomes.has(true) and outcomes.has(false)
}

// The first try at each of these gives a tint over half, and has about 200 strips to reconsider.
test "the search for a better way ends soon, even in the largest window" {
  (seed, is_avoidable) = each((3, true), (5, true), (121, true), (75, false), (160, false))
  var rng = random.new(seed)
  window = Window(Shape.all[seed % 4], 100, 100)
  strips = tinted(window, board.random_lines(window, edit rng), first_tints(3))
  expect (largest_area(strips) <= window.panes().size) == is_avoidable
}
