// A slow, plain model of the spec. It works on pictures made of text, and calls none of the
// program's rules. Rows of corners take turns with rows of panes:
//
//     1 . 0     A digit is a number, and a dot is a corner without one.
//      \ ?      A question mark is a pane that has no line yet.
//     . 2 .
import ./puzzle { Number, Puzzle }
import ./window { Slant, Window }

pub data Picture { rows: List<List<u8>> }

pub fn picture_of(puzzle: Puzzle, lines: [Slant?]) -> Picture {
  window = puzzle.window
  var rows = List.filled(2 * window.rows + 1, List.filled(2 * window.columns + 1, u8(' ')))
  for y in 0..=window.rows {
    for x in 0..=window.columns {
      at = y * (window.columns + 1) + x
      rows[2 * y][2 * x] = if puzzle.numbers[at] is some(number) { "01234"[number] } else { '.' }
      if window.has_pane(at) { rows[2 * y + 1][2 * x + 1] = '?' }
      if at < lines.size and lines[at] is some(slant) {
        rows[2 * y + 1][2 * x + 1] = if slant is :rising { '/' } else { '\\' }
      }
    }
  }

  Picture { rows }
}

pub fn unnumbered(window: Window) -> Puzzle {
  numbers: List<Number?> = List.filled(window.corner_count(), none)
  Puzzle { window, numbers }
}

// The column and row of each of these marks.
pub fn Picture.places_of(self, marks: Str) -> List<(Int, Int)> {
  var places = List<(Int, Int)>()
  for y, row in @rows {
    for x, mark in row {
      if marks.bytes.has(mark) { places.push((x, y)) }
    }
  }

  places
}

// Rubs out lines that have a loose end for as long as it can. Only a loop survives that.
pub fn Picture.has_loop(self) -> Bool {
  var lines = @places_of(`\`).map(((x, y)) => ((x - 1, y - 1), (x + 1, y + 1)))
    + @places_of("/").map(((x, y)) => ((x + 1, y - 1), (x - 1, y + 1)))
  loop {
    var touching = Map<(Int, Int), Int>()
    for (a, b) in lines {
      touching.increment(a)
      touching.increment(b)
    }

    count = lines.size
    lines.retain(((a, b)) => touching[a] > 1 and touching[b] > 1)
    if lines.size == count { return count > 0 }
  }
}

// The panes around a corner, each with the mark that would touch the corner.
pub fn Picture.around(self, x: Int, y: Int) -> List<(Int, Int, u8)> {
  panes: List<(Int, Int, u8)> = [
    (x - 1, y - 1, '\\'),
    (x + 1, y - 1, '/'),
    (x - 1, y + 1, '/'),
    (x + 1, y + 1, '\\'),
  ]
  panes.filter(((column, row, _)) => 0 <= row < @rows.size and 0 <= column < @rows[row].size)
}

// How many more lines the number at this place needs, and how many panes could still give it one.
pub fn Picture.missing_and_open(self, x: Int, y: Int) -> (Int, Int) {
  panes = @around(x, y)
  touching = panes.count(((column, row, mark)) => @rows[row][column] == mark)
  open = panes.count(((column, row, _)) => @rows[row][column] == '?')
  (Int(@rows[y][x] - '0') - touching, open)
}

pub fn Picture.breaks_a_rule(self) -> Bool {
  for (x, y) in @places_of("01234") {
    (missing, open) = @missing_and_open(x, y)
    if missing < 0 or missing > open { return true }
  }

  @has_loop()
}

// Draws every line that counting alone can find.
pub fn Picture.after_counting(self) -> Picture {
  var now = copy self
  loop {
    before = copy now
    for (x, y) in @places_of("01234") {
      (missing, open) = now.missing_and_open(x, y)
      if missing != 0 and missing != open { continue }
      for (column, row, touching) in now.around(x, y) {
        away: u8 = if touching == '/' { '\\' } else { '/' }
        if now.rows[row][column] == '?' {
          now.rows[row][column] = if missing == 0 { away } else { touching }
        }
      }
    }

    if now == before { return now }
  }
}

// Draws every line that counting and avoiding loops can find. The picture has to have an answer.
pub fn Picture.after_avoiding_loops(self) -> Picture {
  var now = @after_counting()
  loop {
    before = copy now
    for (x, y) in before.places_of("?") {
      if now.with_mark(x, y, '/').has_loop() {
        now.rows[y][x] = '\\'
      } else if now.with_mark(x, y, '\\').has_loop() {
        now.rows[y][x] = '/'
      }
    }

    if now == before { return now }
    now = now.after_counting()
  }
}

// A mark for each of the panes around one corner.
pub type Way = Map<(Int, Int), u8>

// Each pane's group. The panes of a group are known to slant alike.
pub type Groups = Map<(Int, Int), (Int, Int)>

// Draws every line that the hard level's steps can find. The picture has to have an answer.
pub fn Picture.after_pairing(self) -> Picture {
  var now = copy self, groups: Groups = Map.of(@places_of(`?\/`), pane => (pane, pane))
  loop {
    before = (copy now, copy groups)
    ways = Map.of(@places_of(".01234"), ((x, y)) => ((x, y), now.ways_around(x, y, groups)))
    for _, here in ways {
      for (x, y), mark in here[0] {
        if here.all(way => way[(x, y)] == mark) { now.rows[y][x] = mark }
      }
    }

    for (x, y) in now.places_of("?") {
      for (right, down) in [(1, 0), (0, 1), (-1, 0), (0, -1)] {
        pane = (x, y)
        neighbor = (x + 2 * right, y + 2 * down)
        if not groups.has(neighbor) { continue }
        ends = [(x + right - down, y + down - right), (x + right + down, y + down + right)]
        may_make_v = `\/`.bytes.any(mark => {
          ends.all(end => ways[end].any(way => way[pane] == mark and way[neighbor] != mark))
        })

        if not may_make_v { groups = merged(groups, groups[pane], groups[neighbor]) }
      }
    }

    if (now, groups) == before { now = now.after_avoiding_loops() }
    if (now, groups) == before { return now }
  }
}

pub fn merged(groups: Groups, one: (Int, Int), other: (Int, Int)) -> Groups {
  Map.of_pairs(groups.map((pane, group) => (pane, if group == other { one } else { group })))
}

// Every way to finish the panes around a corner that fits its number, if it has one, and in which
// no two neighbors of one group make a V.
pub fn Picture.ways_around(self, x: Int, y: Int, groups: Groups) -> List<Way> {
  panes = @around(x, y).filter(((column, row, _)) => @rows[row][column] != ' ')
  var ways: List<Way> = [Map()]
  for (column, row, _) in panes {
    marks = `\/`.bytes.filter(mark => @rows[row][column] == '?' or @rows[row][column] == mark)
    ways = ways.flat_map(way => marks.map(mark => {
      var longer = copy way
      longer[(column, row)] = mark
      longer
    }))
  }

  ways.filter(way => {
    touching = panes.count(((column, row, mark)) => way[(column, row)] == mark)
    splits_group = way.any((a, mark) => {
      way.any((b, other) => (a.0 == b.0 or a.1 == b.1) and groups[a] == groups[b] and mark != other)
    })

    not splits_group and (@rows[y][x] == '.' or touching == Int(@rows[y][x] - '0'))
  })
}

pub fn Picture.with_mark(self, x: Int, y: Int, mark: u8) -> Picture {
  var marked = copy self
  marked.rows[y][x] = mark
  marked
}

// Finds every answer, by trying both diagonals wherever counting is stuck.
pub fn Picture.answers(self) -> List<Picture> {
  var guess = @after_counting()
  if guess.breaks_a_rule() { return [] }
  (x, y) = guess.places_of("?").first() else return [guess]
  guess.rows[y][x] = '/'
  rising = guess.answers()
  guess.rows[y][x] = '\\'
  rising + guess.answers()
}

// The numbers of a rectangular picture.
pub fn Picture.puzzle(self) -> Puzzle {
  numbers = @places_of(".01234").map(((x, y)) => Number.of(Int(@rows[y][x]) - Int('0')))
  Puzzle { window: Window(:rectangle, @rows[0].size / 2, @rows.size / 2), numbers }
}

pub fn picture(text: Str) -> Picture {
  rows = text.lines()
  Picture { rows: rows.map(row => row.pad_end(rows[0].size).into_bytes()) }
}

test "the model tells a loop from a cross" {
  diamond = `
    . . .
     / \
    . . .
     \ /
    . . .
    `
  cross = `
    . . .
     \ /
    . . .
     / \
    . . .
    `
  expect picture(diamond).has_loop() and not picture(cross).has_loop()
}

fn answers_around(middle: Str) -> Int {
  picture(". . .\n ? ?\n. {middle} .\n ? ?\n. . .").answers().size
}

// Of the 16 ways to fill four panes, only the diamond has a loop.
expect answers_around(".") == 15
expect answers_around("2") == 6
expect answers_around("0") == 0
