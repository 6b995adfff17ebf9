// Follows printed steps on a model's picture, as a test solver would with a pencil, and checks each
// one against the spec. It calls none of the program's rules or wording.
import ./model { Groups, Picture, merged }

// A column and a row of a Picture.
pub type Place = (Int, Int)

// Where the corner with a name such as "AB12" is.
pub fn corner_named(name: Str) -> Place {
  letters = name.bytes.count(byte => byte is 'A'..='Z')
  var column = 0
  for letter in name[..letters].bytes { column = 26 * column + Int(letter - 'A') + 1 }
  row = name[letters..].to_int() else panic("not a corner's name")
  (2 * column - 2, 2 * row - 2)
}

fn corner_name(x: Int, y: Int) -> Text {
  var name = "{y / 2 + 1}", left = x / 2 + 1
  while left > 0 {
    name = "{Char(u8(65 + (left - 1) % 26))}{name}"
    left = (left - 1) / 26
  }

  name
}

fn line_name(x: Int, y: Int, mark: u8) -> Text {
  lean = if mark == '/' { 1 } else { -1 }
  "{corner_name(x + lean, y - 1)}-{corner_name(x - lean, y + 1)}"
}

fn other(mark: u8) -> u8 {
  if mark == '/' { '\\' } else { '/' }
}

fn number_name(now: Picture, x: Int, y: Int) -> Text {
  "{Char(now.rows[y][x])} at {corner_name(x, y)}"
}

// How a sentence ends, if the number here settles any open pane.
fn conclusion(now: Picture, x: Int, y: Int) -> Text? {
  (missing, _) = now.missing_and_open(x, y)
  open = now.around(x, y).filter(((column, row, _)) => now.rows[row][column] == '?')
  if open.is_empty() or (missing != 0 and missing != open.size) { return none }
  lines = open.map(((column, row, touching)) => {
    line_name(column, row, if missing == 0 { other(touching) } else { touching })
  })

  verdict = if missing == 0 { "has all its lines" } else { "needs all its open panes" }
  "{number_name(now, x, y)} {verdict}: draw {lines.join(", ")}."
}

// The step that has to come next, if counting or a loop gives one.
fn simple_step(now: Picture) -> Text? {
  for (x, y) in now.places_of("01234") {
    if conclusion(now, x, y) is some(ending) { return "The {ending}" }
  }

  for (x, y) in now.places_of("?") {
    for mark in `\/`.bytes {
      if now.with_mark(x, y, mark).has_loop() {
        return "{line_name(x, y, mark)} would close a loop: draw {line_name(x, y, other(mark))}."
      }
    }
  }

  none
}

// The picture with the lines that a sentence says to draw. Each has to be in an open pane.
pub fn after(now: Picture, sentence: Str) -> Picture {
  lines = sentence.cut_text(": draw ").1?.strip_suffix(".") else panic("the step draws nothing")
  var drawn = copy now
  for line in lines.split_text(", ") {
    [(x, y), (far_x, far_y)] = line.split('-').map(corner_named) else panic("a line has two ends")
    expect (far_x - x).abs() == 2 and far_y - y == 2
    expect drawn.rows[y + 1][(x + far_x) / 2] == '?'
    drawn.rows[y + 1][(x + far_x) / 2] = if far_x > x { '\\' } else { '/' }
  }

  drawn
}

// Two panes, in reading order.
type Neighbors = (Place, Place)

// The panes that a sentence begins with, as in "Panes A1 and B1 …".
fn panes_named(sentence: Str) -> Neighbors {
  ["Panes", first, "and", second, ..] = sentence.words().list() else panic("no panes are named")
  ((x, y), (next_x, next_y)) = (corner_named(first), corner_named(second))
  expect (next_x, next_y) == (x + 2, y) or (next_x, next_y) == (x, y + 2)
  ((x + 1, y + 1), (next_x + 1, next_y + 1))
}

fn panes_name(panes: Neighbors) -> Text {
  ((x, y), (next_x, next_y)) = panes
  "Panes {corner_name(x - 1, y - 1)} and {corner_name(next_x - 1, next_y - 1)}"
}

// The ends of the side that they share, in reading order.
fn ends_of(panes: Neighbors) -> List<Place> {
  (next_x, next_y) = panes.1
  [(next_x - 1, next_y - 1), (panes.0.0 + 1, panes.0.1 + 1)]
}

fn no_v_fits(now: Picture, groups: Groups, panes: Neighbors) -> Bool {
  (first, second) = panes
  not `\/`.bytes.any(mark => ends_of(panes).all(((x, y)) => {
    now.ways_around(x, y, groups).any(way => way[first] == mark and way[second] != mark)
  }))
}

fn unpaired(now: Picture) -> Groups { Map.of(now.places_of(`?\/`), pane => (pane, pane)) }

// Whether these pairs, taken in any order that works, link the two panes.
fn can_link(now: Picture, pairs: [Neighbors], panes: Neighbors) -> Bool {
  var groups = unpaired(now)
  for _ in pairs {
    for pair in pairs {
      if no_v_fits(now, groups, pair) { groups = merged(groups, groups[pair.0], groups[pair.1]) }
    }
  }

  groups[panes.0] == groups[panes.1]
}

fn check_hard_step(now: Picture, sentence: Str, grounds: [Text]) {
  // Each pair follows from those above it, and names the numbers at the ends of its side.
  pairs = grounds.map(ground => panes_named(ground))
  var groups = unpaired(now)
  for at, pair in pairs {
    numbers = ends_of(pair)
      .filter(((x, y)) => now.rows[y][x] != '.')
      .map(((x, y)) => "the {number_name(now, x, y)}")
    expect grounds[at] == "  {panes_name(pair)} slant alike: no V fits {numbers.join(" and ")}."
    expect no_v_fits(now, groups, pair)
    groups = merged(groups, groups[pair.0], groups[pair.1])
  }

  // They link the step's two panes, and none of them can be left out.
  panes = panes_named(sentence)
  expect groups[panes.0] == groups[panes.1]
  for at in 0..pairs.size {
    expect not can_link(now, pairs[..at] + pairs[at + 1..], panes)
  }

  // Whichever way the two slant, a number at one end of their side then settles the same lines.
  for mark in `\/`.bytes {
    expect now.rows[panes.0.1][panes.0.0] == '?' and now.rows[panes.1.1][panes.1.0] == '?'
    guess = now.with_mark(panes.0.0, panes.0.1, mark).with_mark(panes.1.0, panes.1.1, mark)
    endings = ends_of(panes)
      .filter(((x, y)) => now.rows[y][x] != '.')
      .filter_map(((x, y)) => conclusion(guess, x, y))
    expect endings.any(ending => sentence == "{panes_name(panes)} give one line, so the {ending}")
  }
}

// The panes that a step's lines of text name.
pub fn panes_in(lines: [Text]) -> Set<Place> {
  Set.of(lines.flat_map(line => {
    start = line.find_bytes("Panes ") else return List<Place>()
    (first, second) = panes_named(line[start..])
    [first, second]
  }))
}

// The corners of the numbers that they name.
pub fn numbers_in(lines: [Text]) -> Set<Place> {
  pieces = lines.join(" ").split_text(" at ").map(piece => copy piece.cut(' ').0.trim_suffix("."))
  Set.of(pieces[1..].map(name => corner_named(name)))
}

// The lines of each step: its sentence, and then any pairs.
pub fn split_steps(text: Str) -> List<List<Text>> {
  var steps = List<List<Text>>()
  for line in text.lines() {
    if not line.starts_with(" ") { steps.push([]) }
    steps[steps.size - 1].push(line)
  }

  steps
}

// Checks each step in turn, and returns the picture that they leave.
pub fn follow(start: Picture, text: Str) -> Picture {
  var now = copy start
  for at, lines in split_steps(text) {
    sentence = lines[0].strip_prefix("{at + 1}. ") else panic("the step has the wrong number")
    if simple_step(now) is some(expected) {
      expect sentence == expected and lines.size == 1
    } else {
      check_hard_step(now, sentence, lines[1..])
    }

    now = after(now, sentence)
  }

  now
}
