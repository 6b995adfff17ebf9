// Follows printed steps on a model's picture, as a test solver would with a pencil, and checks each
// one against the spec. It calls none of the program's rules or wording.
import ./model { Picture }

// A column and a row of a Picture.
pub type Place = (Int, Int)

// Where the corner with a name such as "AB12" is.
pub fn corner_named(name: Str) -> Place {
  letters = name.bytes.count(byte => byte is 'A'..='Z')
  var column = 0
  for letter in name[..letters].bytes { column = 26 * column + Int(letter - 'A') + 1 }
  row = name[letters..].to_int() else panic("not a corner's name")
  (2 * column - 2, 2 * row - 2)
}

fn corner_name(x: Int, y: Int) -> Text {
  var name = "{y / 2 + 1}", left = x / 2 + 1
  while left > 0 {
    name = "{Char(u8(65 + (left - 1) % 26))}{name}"
    left = (left - 1) / 26
  }

  name
}

fn line_name(x: Int, y: Int, mark: u8) -> Text {
  lean = if mark == '/' { 1 } else { -1 }
  "{corner_name(x + lean, y - 1)}-{corner_name(x - lean, y + 1)}"
}

fn other(mark: u8) -> u8 {
  if mark == '/' { '\\' } else { '/' }
}

fn number_name(now: Picture, x: Int, y: Int) -> Text {
  "{Char(now.rows[y][x])} at {corner_name(x, y)}"
}

// How a sentence ends, if the number here settles any open pane.
fn conclusion(now: Picture, x: Int, y: Int) -> Text? {
  (missing, _) = now.missing_and_open(x, y)
  open = now.around(x, y).filter(((column, row, _)) => now.rows[row][column] == '?')
  if open.is_empty() or (missing != 0 and missing != open.size) { return none }
  lines = open.map(((column, row, touching)) => {
    line_name(column, row, if missing == 0 { other(touching) } else { touching })
  })

  verdict = if missing == 0 { "has all its lines" } else { "needs all its open panes" }
  "{number_name(now, x, y)} {verdict}: draw {lines.join(", ")}."
}

// The step that has to come next, if counting or a loop gives one.
fn simple_step(now: Picture) -> Text? {
  for (x, y) in now.places_of("01234") {
    if conclusion(now, x, y) is some(ending) { return "The {ending}" }
  }

  for (x, y) in now.places_of("?") {
    for mark in `\/`.bytes {
      if now.with_mark(x, y, mark).has_loop() {
        return "{line_name(x, y, mark)} would close a loop: draw {line_name(x, y, other(mark))}."
      }
    }
  }

  none
}

// The picture with the lines that a sentence says to draw. Each has to be in an open pane.
pub fn after(now: Picture, sentence: Str) -> Picture {
  lines = sentence.cut_text(": draw ").1?.strip_suffix(".") else panic("the step draws nothing")
  var drawn = copy now
  for line in lines.split_text(", ") {
    [(x, y), (far_x, far_y)] = line.split('-').map(corner_named) else panic("a line has two ends")
    expect (far_x - x).abs() == 2 and far_y - y == 2
    expect drawn.rows[y + 1][(x + far_x) / 2] == '?'
    drawn.rows[y + 1][(x + far_x) / 2] = if far_x > x { '\\' } else { '/' }
  }

  drawn
}

// Checks each step in turn, and returns the picture that they leave.
pub fn follow(start: Picture, steps: Str) -> Picture {
  var now = copy start
  for at, line in steps.lines() {
    sentence = line.strip_prefix("{at + 1}. ") else panic("the step has the wrong number")
    expect simple_step(now) == sentence
    now = after(now, sentence)
  }

  now
}
