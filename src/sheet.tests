// These tests read the SVG back, so they check what's really printed.
import colors
import ./legible
import ./model { Picture }
import ./outline { Shape }
import ./output { Show, render }
import ./palette { Rgb }
import ./printed { Panel, layers, marks }
import ./samples { made, twelve_colors }
import ./solver { Level }

// Each piece of the text that comes after `start`, up to the next `end`.
fn all_between(text: Str, start: Str, end: Str) -> List<Text> {
  pieces: List<Text> = text.split_text(start).map(piece => copy piece.cut_text(end).0)
  copy pieces[1..]
}

test "the printed key is the only answer to the printed puzzle" (
  shape: Shape,
  level: Level,
  seed: u32,
) {
  design = made(Window(shape, 5, 6), level, seed)
  bare = Panel(render(design, seed, :puzzle)).picture()
  expect bare == model.picture_of(design.puzzle, [])
  expect bare.answers() == [Panel(render(design, seed, :key)).picture()]
}

test "the bare puzzle has no glass and no lead" {
  page = render(made(Window(:arch, 5, 6), :hard, 1), 1, :puzzle)
  expect not page.contains(each("glass", "lead", "url("))
}

// The text of a bare sheet, around its numbers. `disc` is what lies between one's place and digit.
data Blank { before: Text, disc: Text, after: Text }

const disc_start = `<g transform="translate(`
const disc_end = "</text>\n</g>"

fn Blank.new(page: Str) -> Blank {
  layer = page.find_bytes(`class="numbers"`) else panic("there are no numbers")
  (heading, some(rest)) = page[layer..].cut_text(disc_start) else panic("there's no disc")
  (discs, some(after)) = rest.cut_text("{disc_end}</g>") else panic("the discs don't end")
  first = discs.cut_text("</text>").0.cut(')').1 else panic("a disc has no place")
  Blank { before: page[..layer] + heading, disc: first[..first.size - 1], after }
}

fn Blank.with_numbers_of(self, picture: Picture) -> Text {
  discs = picture.places_of("01234").map(((x, y)) => {
    "{disc_start}{15 * x},{15 * y}){@disc}{Char(picture.rows[y][x])}{disc_end}"
  })

  "{@before}{discs.join("")}</g>{@after}"
}

// So nothing else in the file can depend on the answer: no mark, no color and no order of parts.
test "a bare sheet is any other puzzle's, byte for byte, but for its numbers and its seed" (
  shape: Shape,
  level: Level,
  seed: u32,
) {
  window = Window(shape, 6, 7)
  other = render(made(window, level, Int(seed) + 1), u64(seed) + 1, :puzzle)
  blank = Blank(other.replace("seed {Int(seed) + 1}<", "seed {seed}<"))
  design = made(window, level, seed)
  expect render(design, seed, :puzzle) == blank.with_numbers_of(model.picture_of(design.puzzle, []))
}

test "the key has two triangles of glass for each pane, in tints that it defines" {
  window = Window(:rose, 9, 9)
  page = render(made(window, :easy, 1), 1, :key)
  expect all_between(page, "class=\"glass\"", "</g>").join("").count("z") == 2 * window.panes().size
  expect Set.of(all_between(page, "url(#", ")"))
    == Set.of(all_between(page, "<radialGradient id=\"", "\""))
}

// The two triangles that each of a picture's lines cuts its pane into, with their corners sorted.
fn halves_of(key: Picture) -> List<List<(Int, Int)>> {
  key.places_of(`\/`).flat_map(((x, y)) => {
    lean = if key.rows[y][x] == '/' { 1 } else { -1 }
    top = (x + lean, y - 1)
    bottom = (x - lean, y + 1)
    [(x - lean, y - 1), (x + lean, y + 1)].map(third => [top, bottom, third].sorted())
  })
}

fn check_glass(page: Panel) {
  pieces = page.glass()

  // There's glass just once on each side of every line, and nowhere else.
  triangles = pieces.flat_map(piece => piece.triangles.map(corners => corners.sorted()))
  expect triangles.sorted() == halves_of(page.picture()).sorted()

  // Triangles all go round the same way, so two that share an edge run along it in opposite ways.
  var piece_along = Map<((Int, Int), (Int, Int)), Int>()
  for at, piece in pieces {
    for corners in piece.triangles {
      for i in 0..3 { piece_along[(corners[i], corners[(i + 1) % 3])] = at }
    }
  }

  expect piece_along.size == 3 * triangles.size
  var rim_sides = List.filled(pieces.size, 0)
  for (from, to), here in piece_along {
    there = piece_along.get((to, from)) else {
      rim_sides[here] += 1
      continue
    }

    if here == there { continue }

    // Two pieces only meet at a line, and then they have no color in common.
    expect from.0 != to.0 and from.1 != to.1
    expect not pieces[here].colors.any(color => pieces[there].colors.has(color))
  }

  // A strip has two ends on the rim, so a piece with more would be several strips.
  expect rim_sides.all(count => count == 2)
}

type Modest = Int where 1 <= it <= 8

test "the printed glass fits the lines, in whole strips that differ from their neighbors" (
  shape: Shape,
  columns: Modest,
  rows: Modest,
  seed: u32,
) {
  check_glass(Panel(render(made(Window(shape, columns, rows), :easy, seed), seed, :key)))
}

test "the printed glass is right in a window of the default size" {
  check_glass(Panel(render(made(Window(each(Shape.all), 10, 15), :hard, 1), 1, :key)))
}

// The most that two colors such as "#5b93f5" differ by in red, in green or in blue.
fn contrast(one: Str, other: Str) -> Int {
  [some(a), some(b)] = [one, other].map(color => colors.parse(color)) else panic("not a color")
  gaps = [Int(a.red()) - b.red(), Int(a.green()) - b.green(), Int(a.blue()) - b.blue()]
  max(max(gaps[0].abs(), gaps[1].abs()), gaps[2].abs())
}

test "the six tints can be told apart, both where they're pale and where they're deep" {
  page = Panel(render(made(Window(:rose, 9, 9), :easy, 1), 1, :key))
  tints = Set.of(page.glass().map(piece => piece.colors)).keys()
  expect tints.size == 6
  for at, tint in tints {
    for other in tints[..at] {
      expect contrast(tint[0], other[0]) >= 64 and contrast(tint[1], other[1]) >= 64
    }
  }
}

fn sheet_size(page: Str) -> (F64, F64) {
  attributes = printed.elements(page)[0].attributes
  expect attributes["viewBox"] == "0 0 {attributes["width"]} {attributes["height"]}"
  width = attributes["width"].to_float() else panic("not a width")
  height = attributes["height"].to_float() else panic("not a height")
  (width, height)
}

test "a sheet with both is the puzzle's sheet, with the key's to the right of it" {
  design = made(Window(:gothic, each(5, 12), 6), :medium, 1)
  (both, bare, key) =
    (render(design, 1, :both), render(design, 1, :puzzle), render(design, 1, :key))
  expect marks(both) == marks(bare) + marks(key, sheet_size(bare).0)
  expect sheet_size(both).0 == sheet_size(bare).0 + sheet_size(key).0
}

fn glass_of(design: Design, listed: [Rgb]) -> Glass {
  glass_art.own_glass(design, palette.parse(listed.map(color => color.hex(6)).join(",")))
}

// Three different colors, and up to nine more that may repeat them.
fn listed_colors(first: Rgb, more: [Rgb]) -> List<Rgb> {
  [first, first ^ 1, first ^ 0x10_0000] + more.first_items(9)
}

test "a palette's glass is flat, and has all of its colors that there are strips for" (
  shape: Shape,
  columns: Modest,
  rows: Modest,
  seed: u32,
  first: Rgb,
  more: List<Rgb>,
) {
  listed = listed_colors(first, more)
  design = made(Window(shape, columns, rows), :easy, seed)
  page = Panel(render(design, seed, :key, glass_of(design, listed)))
  check_glass(page)
  legible.check_lines(page)
  pieces = page.glass()
  expect pieces.all(piece => piece.colors.size == 1)
  used = Set.of(pieces.map(piece => colors.parse(piece.colors[0])?.rgba else panic("not a color")))
  expect used.all(rgba => rgba % 256 == 255 and listed.has(Int(rgba / 256)))
  expect used.size == min(Set.of(listed).size, pieces.size)
}

test "no color of a palette takes over the window" {
  design = made(Window(each(Shape.all), 10, 15), :easy, each(1, 2, 3))
  for count in 3..=12 {
    areas = Panel(render(design, 1, :key, glass_of(design, twelve_colors[..count]))).tint_areas()

    // None has more than an even share and an eighth of the window.
    whole = areas.sum()
    expect areas.size == count and areas.all(area => area <= whole / count + whole / 8)
  }
}

test "a palette with no dark color changes nothing but the glass" {
  design = made(Window(each(Shape.all), 5, 6), :hard, 1)
  own = glass_of(design, twelve_colors)
  expect render(design, 1, :puzzle, own) == render(design, 1, :puzzle)
  for show in [Show.key, Show.both] {
    expect Panel(render(design, 1, show, own)).without_tints()
      == Panel(render(design, 1, show)).without_tints()
  }
}

test "a dark color adds a thread to the key, and changes nothing else but the glass" {
  design = made(Window(each(Shape.all), 5, 6), :hard, 1)
  own = glass_of(design, [0xffffff, 0xf2b705, each(0, 0x26242b, 0x1b2a49, 0x5c0a1e)])
  expect render(design, 1, :puzzle, own) == render(design, 1, :puzzle)
  marked = Panel(render(design, 1, :both, own)).without_tints()
  expect marked.count(element => element.layer == "thread") == 1
  expect marked.filter(element => element.layer != "thread")
    == Panel(render(design, 1, :both)).without_tints()
}

test "the lines can be seen on any shade of gray, or of a pure hue" {
  design = made(Window(:rectangle, 3, 3), :easy, 1)
  hue = each(0x010101, 0x010000, 0x000100, 0x000001)
  for level in 0..=255 {
    page = Panel(render(design, 1, :key, glass_of(design, [hue * level, 0xfdf0d5, 0xf2b705])))
    legible.check_lines(page)
  }
}

test "the rim is the color of the lead, so they need their thread at the same time" {
  key = Panel(render(made(Window(:arch, 5, 6), :hard, 1), 1, :key))
  expect key.rim().style["stroke"] == key.find("lead", "path")[0].style["stroke"]
}

test "nothing is painted over the numbers, and no glass over the lines" {
  design = made(Window(:arch, 5, 6), :hard, 1)
  expect layers(render(design, 1, :puzzle)) == ["frame", "panes", "rim", "numbers"]
  expect layers(render(design, 1, :key)) == ["frame", "glass", "lead", "rim", "numbers"]
  expect layers(render(design, 1, :key, glass_of(design, [0, 0x808080, 0xffffff])))
    == ["frame", "glass", "lead", "rim", "thread", "numbers"]
}

test "what a reader needs can be seen, in any window" (
  shape: Shape,
  columns: Modest,
  rows: Modest,
  seed: u32,
) {
  design = made(Window(shape, columns, rows), :easy, seed)
  (bare, key) = (Panel(render(design, seed, :puzzle)), Panel(render(design, seed, :key)))
  legible.check_panes(bare)
  legible.check_lines(key)
  for page in [bare, key] { legible.check_numbers(page) }
}

test "each number is on a disc, which is smaller in the key" {
  (show, radius) = each((Show.puzzle, "8.4"), (Show.key, "6"))
  page = Panel(render(made(Window(:arch, 5, 6), :hard, 1), 1, show))
  discs = page.find("numbers", "circle")
  expect discs.map(disc => disc.origin) == page.find("numbers", "text").map(text => text.origin)
  expect discs.all(disc => disc.attributes["r"] == radius)
}

// The middle of each side that has a pane on just one hand.
fn outer_sides(picture: Picture) -> List<(Int, Int)> {
  sides =
    picture.places_of(`?\/`).flat_map(((x, y)) => [(x - 1, y), (x + 1, y), (x, y - 1), (x, y + 1)])
  sides.filter(side => sides.count(other => other == side) == 1)
}

test "the rim runs round the panes, and the sheet has room for it and the frame" (
  shape: Shape,
  columns: Modest,
  rows: Modest,
) {
  design = made(Window(shape, 2 * columns, rows), :easy, 1)
  text = render(design, 1, each(Show.puzzle, Show.key))
  page = Panel(text)
  rim = page.find("rim", "path")[0]
  middles = rim.subpaths().map(side => {
    [from, to] = side.split('L').map(end => page.place(rim, end)) else panic("a side has two ends")
    ((from.0 + to.0) / 2, (from.1 + to.1) / 2)
  })

  expect middles.sorted() == outer_sides(page.picture()).sorted()

  // The frame takes less than two panes.
  ((left, top), (width, height)) = (rim.origin, sheet_size(text))
  expect 60.0 <= left <= width - F64(30 * design.puzzle.window.columns) - 60.0
  expect 60.0 <= top <= height - F64(30 * rows) - 60.0
}
