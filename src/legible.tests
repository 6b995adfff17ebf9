// Checks that a reader can see what's on a sheet. They judge contrast and size, and name no color.
// Lengths are in pixels, which print about a quarter of a millimeter wide.
import colors { Color }
import ./printed { Element, Panel }

// A line of less contrast is about as faint as light gray on white.
const min_line_contrast = 1.5

// A thread is thinner than the lead, so it needs more.
const min_thread_contrast = 4.5

// A hairline will do for a pane's side, but the key's lines lie on busy glass.
const min_side_width = 0.5
const min_lead_width = 1.0

// A quarter of a pane. Wider lines would crowd out what's between them.
const max_line_width = 7.5

// What WCAG asks of small text.
const min_digit_contrast = 4.5

// This is 6 points, about the smallest type that a magazine prints.
const min_font_size = 8.0

// A box that holds any bold digit of a usual sans-serif font, as shares of the font's size.
const digit_width = 0.7
const digit_height = 0.75

fn color(paint: Str) -> Color {
  colors.parse(if paint == "none" { "transparent" } else { paint }) else panic("not a color")
}

fn length(text: Str) -> F64 { text.to_float() else panic("not a length in pixels") }

// The color that's this far along from one to another, in a gradient or under a sheer ink.
fn mix(from: Color, to: Color, share: F64) -> Color {
  colors.rgb(
    mix_channel(from.red(), to.red(), share),
    mix_channel(from.green(), to.green(), share),
    mix_channel(from.blue(), to.blue(), share),
  )
}

fn mix_channel(from: u8, to: u8, share: F64) -> u8 {
  u8((F64(from) + share * (F64(to) - F64(from))).round().to_int() else panic("not a share"))
}

fn luminance(shade: Color) -> F64 {
  0.2126 * light(shade.red()) + 0.7152 * light(shade.green()) + 0.0722 * light(shade.blue())
}

fn light(channel: u8) -> F64 { colors.srgb_to_linear(F64(channel) / 255.0) }

// WCAG's contrast ratio, which runs from 1 for an ink that can't be seen to 21 for black on white.
fn contrast(ink: Str, ground: Color) -> F64 {
  expect ground.alpha() == 255
  seen = mix(ground, color(ink), F64(color(ink).alpha()) / 255.0)
  (a, b) = (luminance(seen) + 0.05, luminance(ground) + 0.05)
  max(a, b) / min(a, b)
}

test "contrast is WCAG's, and an ink that's missing, clear or like its ground has none" {
  expect contrast("#000", color("white")).to_fixed(2) == "21.00"
  expect contrast("#fff", color("#767676")).to_fixed(2) == "4.54"
  expect contrast(each("none", "#0000", "red"), color("#f00")) == 1.0
}

// Where an element may be, and the attributes that it may have besides those of its style.
table understood(name: Str) -> (Literal, Literal)? {
  "svg"             => ("", "xmlns width height viewBox")
  "title" or "defs" => ("svg g", "")
  "rect"            => ("svg", "width height")
  "g"               => ("svg g", "class transform")
  "path"            => ("g", "class d")
  "circle"          => ("g", "r")
  "text"            => ("g", "y")
  "radialGradient"  => ("defs", "id cx cy r")
  "stop"            => ("radialGradient", "offset stop-color")
  else              => none
}

// SVG has many more ways to hide a mark, such as opacity, dashes, masks and style sheets. So a
// sheet may only use what the checks below allow for. To use more, teach it to them first.
fn check_nothing_is_hidden(page: Panel) {
  for element in page.elements {
    (parents, attributes) = understood(element.name) else panic("{element.name} isn't understood")
    expect parents.split(' ').has(element.parent)
    for key, _ in element.attributes {
      expect element.style.has(key) or attributes.words().has(key)
    }
  }

  // The paper is painted first. Every other shape is in a layer, whose order sheet.tests checks.
  shapes = page.elements.filter(element => element.name is "rect" | "path" | "circle" | "text")
  expect shapes[0].name == "rect"
  expect shapes[1..].all(shape => shape.layer != "" or shape.name == "text")
}

fn check_stroke(path: Element, min_width: F64, grounds: [Color]) {
  expect min_width <= length(path.style["stroke-width"]) <= max_line_width
  for ground in grounds {
    expect contrast(path.style["stroke"], ground) >= min_line_contrast
  }
}

// Each flat color, each gradient's stops, and the shades on the way from one to the next.
fn glass_shades(key: Panel) -> List<Color> {
  Set.of(key.glass().map(piece => piece.colors)).keys().flat_map(stops => {
    expect stops.all(stop => color(stop).alpha() == 255)
    if stops is [flat] { return [color(flat)] }
    [pale, deep] = stops.map(color) else panic("a tint has two stops")
    List.filled_by(17, step => mix(pale, deep, F64(step) / 16.0))
  })
}

// The lines of a key stand out from all of its glass, or else have a thread that does.
pub fn check_lines(key: Panel) {
  check_nothing_is_hidden(key)
  pieces = key.find("glass", "path")
  expect not pieces.is_empty() and pieces.all(piece => piece.style["stroke"] == "none")

  [lead] = key.find("lead", "path") else panic("a key has one path of lead")
  var shades = glass_shades(key)
  if key.find("thread", "path") is [thread] {
    check_thread(thread, lead, key.rim())
    shades.retain(shade => contrast(thread.style["stroke"], shade) < min_thread_contrast)
  }

  for path in [lead, key.rim()] { check_stroke(path, min_lead_width, shades) }
}

// A thread runs down the middle of every line and of the rim, and leaves some of each on both
// sides.
fn check_thread(thread: Element, lead: Element, rim: Element) {
  expect thread.subpaths() == lead.subpaths() + rim.subpaths()
  for path in [lead, rim] {
    expect thread.origin == path.origin
    check_stroke(thread, min_lead_width, [color(path.style["stroke"])])
    expect stroke_width(path) - stroke_width(thread) >= min_lead_width
  }
}

// The sides of a bare puzzle's panes stand out from the panes themselves, and from the paper.
pub fn check_panes(bare: Panel) {
  check_nothing_is_hidden(bare)
  [paper] = bare.find("", "rect") else panic("a sheet has one piece of paper")
  [panes] = bare.find("panes", "path") else panic("a bare puzzle has one path of panes")
  grounds = [paper, panes].map(ground => color(ground.style["fill"]))

  // The rim is painted over the outermost sides.
  for path in [panes, bare.rim()] { check_stroke(path, min_side_width, grounds) }
}

// Each digit on a sheet is large enough to read, lies inside its disc, and stands out from it.
pub fn check_numbers(page: Panel) {
  check_nothing_is_hidden(page)
  marks = page.elements.filter(element => element.layer == "numbers" and element.name != "g")
  expect not marks.is_empty()
  for pair in marks.chunks(2) {
    [disc, digit] = pair else panic("each digit has a disc")
    expect disc.name == "circle" and digit.name == "text" and digit.origin == disc.origin
    check_digit(digit, disc)
  }
}

fn check_digit(digit: Element, disc: Element) {
  size = length(digit.style["font-size"])
  expect size >= min_font_size
  expect contrast(digit.style["fill"], color(disc.style["fill"])) >= min_digit_contrast
  expect digit.style["stroke"] == "none" and digit.style["text-anchor"] == "middle"

  // Half of the disc's ring lies inside its radius.
  room = length(disc.attributes["r"]) - length(disc.style["stroke-width"]) / 2.0
  baseline = length(digit.attributes.get("y") else "0")
  for y in [baseline - digit_height * size, baseline] {
    expect y.hypot(digit_width * size / 2.0) <= room
  }
}

fn stroke_width(path: Element) -> F64 { length(path.style["stroke-width"]) }

// A hint's lines and marks can be seen. Contrast ignores hue, so this holds in black and white too.
pub fn check_hint_marks(hint: Panel) {
  check_panes(hint)
  check_numbers(hint)
  [panes, marked, earlier, latest] = [
    "panes", "marked-panes", "earlier-lines", "new-lines",
  ].flat_map(layer => hint.find(layer, "path")) else panic("a hint has one path in each layer")
  grounds = [panes, marked].map(ground => color(ground.style["fill"]))
  expect contrast(marked.style["fill"], grounds[0]) >= min_line_contrast
  check_stroke(marked, min_side_width, grounds)
  for path in [earlier, latest] { check_stroke(path, min_lead_width, grounds) }

  // The step's own lines are much wider than any others, and no paler.
  expect stroke_width(latest) >= 2.0 * max(stroke_width(earlier), stroke_width(hint.rim()))
  expect contrast(latest.style["stroke"], grounds[0])
    >= contrast(earlier.style["stroke"], grounds[0])

  // A ring shows outside its disc, and stops short of the next corner's.
  disc = hint.find("numbers", "circle")[0]
  for ring in hint.find("marked-numbers", "circle") {
    check_stroke(ring, min_lead_width, grounds)
    expect length(disc.attributes["r"]) + 2.0 <= length(ring.attributes["r"]) <= 14.0
  }
}

// The widths of Helvetica's characters, from the space to `z`, in thousandths of the font's size.
const helvetica: List<Int> = [
  278, 278, 355, 556, 556, 889, 667, 191, 333, 333, 389, 584, 278, 333, 278, 278, 556, 556, 556,
  556, 556, 556, 556, 556, 556, 556, 278, 278, 584, 584, 584, 556, 1015, 667, 667, 722, 722, 667,
  611, 778, 722, 278, 500, 667, 556, 833, 722, 778, 667, 778, 722, 667, 611, 722, 667, 944, 667,
  667, 611, 278, 278, 278, 469, 556, 333, 556, 556, 500, 556, 556, 278, 556, 556, 222, 222, 500,
  222, 833, 556, 556, 556, 556, 333, 500, 278, 556, 500, 722, 500, 500, 500,
]

// A viewer that lacks Helvetica may use a font that's this much wider.
const wider_font = 1.15

data Area { left: F64, top: F64, right: F64, bottom: F64 }

fn Area.overlaps(self, other: Area) -> Bool {
  @left < other.right and other.left < @right and @top < other.bottom and other.top < @bottom
}

fn area_of(words: Element) -> Area {
  size = length(words.style["font-size"])
  thousandths = words.text.char_list().sum(letter => helvetica.get(Int(letter) - 32) else 1000)
  width = wider_font * size * F64(thousandths) / 1000.0
  left = words.origin.0 - match words.style["text-anchor"] {
    "start" => 0.0
    "middle" => width / 2.0
    else => width
  }

  baseline = words.origin.1 + length(words.attributes.get("y") else "0")
  Area { left, top: baseline - 0.8 * size, right: left + width, bottom: baseline + 0.25 * size }
}

// The frame's arcs are farthest out at their ends.
fn frame_area(page: Panel) -> Area {
  stone = page.find("frame", "path")[0]
  points = stone.attributes["d"]
    .replace("M", " ")
    .replace("L", " ")
    .replace("A", " A")
    .trim_suffix("z")
    .words()
    .filter(word => word.has(',') and not word.starts_with("A"))
    .map(word => word.split(',').map(length))
  (xs, ys) = (points.map(at => at[0]).sorted_by(x => x), points.map(at => at[1]).sorted_by(y => y))
  (x, y) = stone.origin
  Area { left: x + xs[0], top: y + ys[0], right: x + xs[xs.size - 1], bottom: y + ys[ys.size - 1] }
}

// The corners' names and the caption can be read. They're on the sheet, and clear of the frame and
// of each other.
pub fn check_words(page: Panel) {
  check_nothing_is_hidden(page)
  [paper] = page.find("", "rect") else panic("a sheet has one piece of paper")
  sheet = page.elements[0].attributes
  (width, height) = (length(sheet["width"]), length(sheet["height"]))
  var areas: List<Area> = [frame_area(page)]
  for words in page.elements {
    if words.name != "text" or words.layer == "numbers" { continue }
    expect length(words.style["font-size"]) >= min_font_size and words.style["stroke"] == "none"
    expect contrast(words.style["fill"], color(paper.style["fill"])) >= min_digit_contrast
    areas.push(area_of(words))
  }

  areas.sort_by(area => if width > height { area.left } else { area.top })
  for at, area in areas {
    expect 0.0 <= area.left and area.right <= width and 0.0 <= area.top and area.bottom <= height
    for other in areas[at + 1..] {
      if (if width > height { other.left >= area.right } else { other.top >= area.bottom }) {
        break
      }

      expect not area.overlaps(other)
    }
  }
}
