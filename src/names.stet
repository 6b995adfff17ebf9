// What steps and hints call a window's corners, panes and lines.
import ./window { Diagonal, Window }

const alphabet = "ABCDEFGHIJKLMNOPQRSTUVWXYZ"

// The letters of a column of corners, counting from 0.
pub fn column(x: Int) -> Text {
  (earlier, last) = (x / alphabet.size, x % alphabet.size)
  if earlier == 0 {
    "{Char(alphabet[last])}"
  } else {
    "{column(earlier - 1)}{Char(alphabet[last])}"
  }
}

test column {
  0      => "A"
  25     => "Z"
  26     => "AA"
  27     => "AB"
  51     => "AZ"
  52     => "BA"
  701    => "ZZ"
  702    => "AAA"
  10_000 => "NTQ"
}

pub fn row(y: Int) -> Text { "{y + 1}" }

// A pane has the name of its top left corner.
pub fn corner(window: Window, at: Int) -> Text {
  (x, y) = window.position(at)
  column(x) + row(y)
}

pub fn line(window: Window, diagonal: Diagonal) -> Text {
  (upper, lower) = window.ends(diagonal)
  "{corner(window, upper)}-{corner(window, lower)}"
}

test "names count from the whole rectangle's top left, and a line's upper end comes first" {
  window = Window(:gothic, 5, 5)
  expect corner(window, 0) == "A1" and corner(window, 35) == "F6"
  expect line(window, Diagonal { pane: 8, slant: :falling }) == "C2-D3"
  expect line(window, Diagonal { pane: 8, slant: :rising }) == "D2-C3"
}
