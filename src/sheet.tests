// These tests read the SVG back, so they check what's really printed.
import random
import ./model { Picture }
import ./outline { Shape }
import ./solver { Level }

fn made(window: Window, level: Level, seed: Int) -> Design {
  var rng = random.new(seed)
  maker.make(window, level, edit rng)
}

// Each piece of the text that comes after `start`, up to the next `end`.
fn all_between(text: Str, start: Str, end: Str) -> List<Text> {
  pieces: List<Text> = text.split_text(start).map(piece => copy piece.cut_text(end).0)
  copy pieces[1..]
}

// Where a point such as "30,60" is in a Picture.
fn place(point: Str) -> (Int, Int) {
  [x, y] = point.split(',').filter_map(pixels => pixels.to_int()) else panic("not a corner")
  (x / 15, y / 15)
}

// The pieces of any path that has this class, each without its first M.
fn subpaths(printed: Str, class: Str) -> List<Text> {
  element = all_between(printed, "class=\"{class}\"", "\"/>").join("")
  all_between(element, "M", "M")
}

fn read_back(printed: Str, window: Window) -> Picture {
  var rows = model.picture_of(model.unnumbered(window), []).rows.map(row => row.replace("?", " "))
  for square in subpaths(printed, "panes") {
    (x, y) = place(square.cut('h').0)
    rows[y + 1][x + 1] = '?'
  }

  for line in subpaths(printed, "lead") {
    [(x, y), (far_x, far_y)] = line.split('L').map(place) else panic("a line has two ends")
    expect (far_x - x).abs() == 2 and far_y - y == 2
    rows[y + 1][(x + far_x) / 2] = if far_x > x { '\\' } else { '/' }
  }

  numbers = printed.cut_text("class=\"numbers\"").1 else panic("there are no numbers")
  for disc in all_between(numbers, "translate(", "</text>") {
    if not disc.contains("<circle") { continue }
    (x, y) = place(disc.cut(')').0)
    rows[y][x] = disc[disc.size - 1]
  }

  Picture { rows }
}

test "the printed key is the only answer to the printed puzzle" (
  shape: Shape,
  level: Level,
  seed: u32,
) {
  window = Window(shape, 5, 6)
  design = made(window, level, seed)
  bare = read_back(draw(design, seed, :puzzle), window)
  expect bare == model.picture_of(design.puzzle, [])
  expect bare.answers() == [read_back(draw(design, seed, :key), window)]
}

test "the bare puzzle has no glass and no lead" {
  printed = draw(made(Window(:arch, 5, 6), :hard, 1), 1, :puzzle)
  expect not printed.contains(each("glass", "lead", "url("))
}

test "the key has two triangles of glass for each pane, in tints that it defines" {
  window = Window(:rose, 9, 9)
  printed = draw(made(window, :easy, 1), 1, :key)
  expect all_between(printed, "class=\"glass\"", "</g>").join("").count("z")
    == 2 * window.panes().size
  expect Set.of(all_between(printed, "url(#", ")"))
    == Set.of(all_between(printed, "<radialGradient id=\"", "\""))
}

test "a sheet with both has each of them once" {
  design = made(Window(:gothic, 5, 6), :medium, 1)
  both = draw(design, 1, :both)
  expect subpaths(both, "panes") == subpaths(draw(design, 1, :puzzle), "panes")
  expect subpaths(both, "lead") == subpaths(draw(design, 1, :key), "lead")
}
