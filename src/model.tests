// A slow, plain model of the spec. It works on pictures made of text, and calls none of the
// program's rules. Rows of corners take turns with rows of panes:
//
//     1 . 0     A digit is a number, and a dot is a corner without one.
//      \ ?      A question mark is a pane that has no line yet.
//     . 2 .
import ./puzzle { Number, Puzzle }
import ./window { Slant, Window }

pub data Picture { rows: List<List<u8>> }

pub fn picture_of(puzzle: Puzzle, lines: [Slant?]) -> Picture {
  window = puzzle.window
  var rows = List.filled(2 * window.rows + 1, List.filled(2 * window.columns + 1, u8(' ')))
  for y in 0..=window.rows {
    for x in 0..=window.columns {
      at = y * (window.columns + 1) + x
      rows[2 * y][2 * x] = if puzzle.numbers[at] is some(number) { "01234"[number] } else { '.' }
      if window.has_pane(at) { rows[2 * y + 1][2 * x + 1] = '?' }
      if at < lines.size and lines[at] is some(slant) {
        rows[2 * y + 1][2 * x + 1] = if slant is :rising { '/' } else { '\\' }
      }
    }
  }

  Picture { rows }
}

pub fn unnumbered(window: Window) -> Puzzle {
  numbers: List<Number?> = List.filled(window.corner_count(), none)
  Puzzle { window, numbers }
}

// The column and row of each of these marks.
pub fn Picture.places_of(self, marks: Str) -> List<(Int, Int)> {
  var places = List<(Int, Int)>()
  for y, row in @rows {
    for x, mark in row {
      if marks.bytes.has(mark) { places.push((x, y)) }
    }
  }

  places
}

// Rubs out lines that have a loose end for as long as it can. Only a loop survives that.
pub fn Picture.has_loop(self) -> Bool {
  var lines = @places_of(`\`).map(((x, y)) => ((x - 1, y - 1), (x + 1, y + 1)))
    + @places_of("/").map(((x, y)) => ((x + 1, y - 1), (x - 1, y + 1)))
  loop {
    var touching = Map<(Int, Int), Int>()
    for (a, b) in lines {
      touching.increment(a)
      touching.increment(b)
    }

    count = lines.size
    lines.retain(((a, b)) => touching[a] > 1 and touching[b] > 1)
    if lines.size == count { return count > 0 }
  }
}

pub fn picture(rows: [Str]) -> Picture { Picture { rows: rows.map(row => copy row.bytes) } }

expect picture([". . .", ` / \ `, ". . .", ` \ / `, ". . ."]).has_loop()
expect not picture([". . .", ` \ / `, ". . .", ` / \ `, ". . ."]).has_loop()
