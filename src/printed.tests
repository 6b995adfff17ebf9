// Reads an SVG back, so that tests can check what's really printed, and where. It calls none of the
// code that draws.
import ./model { Picture }

pub data Element {
  name: Text,
  attributes: Map<Text, Text>,
  text: Text,
  parent: Text,            // the name of the element that it's directly in
  layer: Text,             // its class, or else that of the nearest group that has one
  origin: (F64, F64),      // where its (0, 0) is on the sheet
  style: Map<Text, Text>,  // how it's painted, whether it says so itself or inherits it
}

// The attributes that an element inherits, with the values that SVG gives them if nothing else
// does.
const default_style: List<(Text, Text)> = [
  ("fill", "black"),
  ("stroke", "none"),
  ("stroke-width", "1"),
  ("stroke-linecap", "butt"),
  ("stroke-linejoin", "miter"),
  ("font-family", "serif"),
  ("font-size", "16"),
  ("font-weight", "normal"),
  ("text-anchor", "start"),
]

// Every element, in the order in which they're painted.
pub fn elements(svg: Str) -> List<Element> {
  var all = List<Element>(), unclosed = List<Element>()
  for piece in svg.trim_prefix("<").split('<') {
    (tag, some(text)) = piece.cut('>') else panic("a tag has no end")
    if tag.strip_prefix("/") is some(name) {
      expect unclosed.pop()?.name == name
      expect text.is_blank()
      continue
    }

    element = read_tag(tag, text.trim(), unclosed.last())
    all.push(element)
    if not tag.ends_with("/") { unclosed.push(element) }
  }

  expect unclosed.is_empty()
  all
}

fn read_tag(tag: Str, text: Str, parent: Element?) -> Element {
  (name, rest) = tag.trim_suffix("/").cut(' ')
  quoted = (rest else "").replace("'", "\"")
  words = quoted.split('"').list()
  var attributes = Map<Text, Text>()
  for pair in words.chunks(2) {
    if pair is [key, value] { attributes[key.trim().trim_suffix("=")] = value }
  }

  (x, y) = parent?.origin else (0.0, 0.0)
  transform = attributes.get("transform") else "translate(0,0)"
  (right, down) = point(transform.trim_prefix("translate(").trim_suffix(")"))
  layer = attributes.get("class") else parent?.layer else ""
  var style = parent?.style else Map.of_pairs(default_style)
  for key, value in attributes {
    if style.has(key) { style[key] = value }
  }

  origin = (x + right, y + down)
  Element { name, attributes, text, parent: parent?.name else "", layer, origin, style }
}

fn point(text: Str) -> (F64, F64) {
  [some(x), some(y)] = text.split(',').map(pixels => pixels.to_float()) else panic("not a point")
  (x, y)
}

// What's painted on a sheet, as it would lie if it were moved to the right.
pub fn marks(page: Str, right: F64 = 0.0) -> List<Element> {
  elements(page)
    .filter(element => element.name is not "svg" | "title" | "rect" | "g")
    .map(element => Element { ..element, origin: (element.origin.0 + right, element.origin.1) })
}

// The layers of a sheet, in the order in which they're painted.
pub fn layers(page: Str) -> List<Text> {
  var names = marks(page).map(element => copy element.layer).filter(name => name != "")
  names.dedup()
  names
}

// The pieces of a path, each without its M.
pub fn Element.subpaths(self) -> List<Text> {
  if @attributes["d"].is_empty() { return [] }
  @attributes["d"].trim_prefix("M").split('M').map(piece => copy piece)
}

// A sheet that shows one window.
pub data Panel { elements: List<Element> }

pub fn Panel.new(svg: Str) -> Panel { Panel { elements: elements(svg) } }

pub fn Panel.find(self, layer: Str, name: Str) -> List<Element> {
  @elements.filter(element => element.layer == layer and element.name == name)
}

pub fn Panel.rim(self) -> read Element {
  @elements.first_where(element => element.layer == "rim") else panic("the window has no rim")
}

// Where one of an element's points, such as "30,60", is in a Picture. It has to be on a corner.
pub fn Panel.place(self, element: Element, at: Str) -> (Int, Int) {
  ((x, y), (left, top)) = (point(at), @rim().origin)
  (2 * whole_panes(element.origin.0 + x - left), 2 * whole_panes(element.origin.1 + y - top))
}

fn whole_panes(pixels: F64) -> Int {
  panes = (pixels / 30.0).to_int() else panic("not a length")
  expect F64(30 * panes) == pixels
  panes
}

// The place of each pane that a layer has.
pub fn Panel.squares(self, layer: Str) -> List<(Int, Int)> {
  @find(layer, "path").flat_map(path => path.subpaths().map(square => {
    (x, y) = @place(path, square.trim_suffix("h30v30h-30z"))
    (x + 1, y + 1)
  }))
}

// The place and the mark of each diagonal that a layer has.
pub fn Panel.lines(self, layer: Str) -> List<(Int, Int, u8)> {
  @find(layer, "path").flat_map(path => path.subpaths().map(line => {
    ends = line.split('L').map(end => @place(path, end))
    [(x, y), (far_x, far_y)] = ends else panic("a line has two ends")
    expect (far_x - x).abs() == 2 and far_y - y == 2
    ((x + far_x) / 2, y + 1, if far_x > x { u8('\\') } else { u8('/') })
  }))
}

// The panes, lines and numbers that a reader sees.
pub fn Panel.picture(self) -> Picture {
  rim = @rim().subpaths().map(side => @place(@rim(), side.cut('L').0))
  right = rim.map(corner => corner.0).max() else panic("the rim is empty")
  bottom = rim.map(corner => corner.1).max() else panic("the rim is empty")
  var rows = List.filled_by(bottom + 1, y => {
    List.filled_by(right + 1, x => if x % 2 == 0 and y % 2 == 0 { u8('.') } else { u8(' ') })
  })

  for (x, y) in @squares("panes") { rows[y][x] = '?' }
  for (x, y, mark) in @lines("lead") {
    expect rows[y][x] == ' '
    rows[y][x] = mark
  }

  for number in @find("numbers", "text") {
    (x, y) = @place(number, "0,0")
    expect number.text.size == 1 and rows[y][x] == '.'
    rows[y][x] = number.text[0]
  }

  Picture { rows }
}

// One path of glass. Its triangles' corners are places in a Picture.
pub data Piece { triangles: List<List<(Int, Int)>>, colors: List<Text> }

pub fn Panel.glass(self) -> List<Piece> {
  @find("glass", "path").map(path => {
    triangles = path.subpaths().map(triangle => {
      corners = triangle.strip_suffix("z") else panic("a triangle isn't closed")
      corners.split('L').map(corner => @place(path, corner))
    })

    Piece { triangles, colors: @colors(path.attributes["fill"]) }
  })
}

// How many half panes each tint of the glass fills.
pub fn Panel.tint_areas(self) -> List<Int> {
  @glass()
    .group_by(piece => copy piece.colors)
    .values()
    .map(pieces => pieces.sum(piece => Int(piece.triangles.size)))
}

// Every element but the glass and its gradients.
pub fn Panel.without_tints(self) -> List<Element> {
  @elements.filter(element => {
    element.layer != "glass" and element.name is not "defs" | "radialGradient" | "stop"
  })
}

// The colors of the first gradient that a fill such as "url(#ruby)" names, or a flat fill's own.
fn Panel.colors(self, fill: Str) -> List<Text> {
  if fill.starts_with("#") { return [fill] }
  id = fill.strip_prefix("url(#")?.strip_suffix(")") else panic("the fill isn't a gradient")
  at = @elements.find_where(each => each.attributes.get("id") == id) else panic("no such gradient")
  expect @elements[at].name == "radialGradient"
  stops = @elements[at + 1..].split_where(element => element.name != "stop")[0]
  stops.map(stop => copy stop.attributes["stop-color"])
}

test "an element is moved by each group that it's in" {
  svg = `<g class="a" transform="translate(1,2)"><g transform="translate(30,0)"><b/></g></g><c/>`
  expect elements(svg).map(each => "{each.name} {each.layer} {each.origin.0},{each.origin.1}")
    == ["g a 1,2", "g a 31,2", "b a 31,2", "c  0,0"]
}

test "an element's style is its own, or else the nearest group's, or else the default" {
  svg = `<g fill="red" stroke="red"><g stroke="blue"><b/><b stroke="none"/></g></g><b/>`
  styles = elements(svg).filter(each => each.name == "b").map(each => copy each.style)
  expect styles.map(style => "{style["fill"]} {style["stroke"]}")
    == ["red blue", "red none", "black none"]
}
