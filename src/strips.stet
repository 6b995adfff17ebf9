// Finds the strips of glass between an answer's lines, and gives each one a tint.
import graph { UnionFind }
import ./window { Diagonal, Slant, Window }

pub type Tint = cobalt | amber | ruby | emerald | sky | violet

// One of the two triangles that a pane's line cuts it into.
pub data Half { line: Diagonal, is_upper: Bool }

pub data Strip { halves: List<Half>, tint: Tint }

// The triangle's corners, going clockwise.
pub fn Half.corners(self, window: Window) -> [Int; 3] {
  (top, bottom) = window.ends(@line)
  match (@line.slant, @is_upper) {
    (:falling, true) => [top, top + 1, bottom]
    (:falling, false) => [top, bottom, bottom - 1]
    (:rising, true) => [top - 1, top, bottom]
    (:rising, false) => [top, bottom + 1, bottom]
  }
}

fn Half.id(self) -> Size {
  2 * @line.pane + if @is_upper { 0 } else { 1 }
}

fn Half.across_line(self) -> Half { Half { line: @line, is_upper: not @is_upper } }

// The lines have to fill the window, and have no loop.
pub fn tinted(window: Window, lines: [Slant?]) -> List<Strip> {
  strips = find_strips(window, lines)
  neighbors = neighbors_of(strips)
  var tints = Map<Int, Tint>(), areas = List.filled(Tint.all.size, 0)
  for strip in tinting_order(neighbors) {
    // Taking the least used tint keeps any one of them from filling the window.
    free = Tint.all.filter(tint => not neighbors[strip].any(other => tints.get(other) == tint))
    rarest = free.min_by(tint => areas[Int(tint)]) else panic("at most two neighbors have a tint")
    tints[strip] = rarest
    areas[Int(rarest)] += strips[strip].size
  }

  List.filled_by(strips.size, strip => Strip { halves: strips[strip], tint: tints[strip] })
}

// Halves that meet at a side of a pane are in the same strip.
pub fn find_strips(window: Window, lines: [Slant?]) -> List<List<Half>> {
  var joined = UnionFind(), halves = List<Half>()
  for pane in window.panes() {
    line = line_in(lines, pane) else panic("every pane has a line")
    lower = Half { line, is_upper: false }
    halves.extend([lower.across_line(), lower])
    if line_in(lines, pane + window.stride()) is some(below) {
      _ = joined.union(lower.id(), Half { line: below, is_upper: true }.id())
    }

    if line_in(lines, pane + 1) is some(beside) {
      _ = joined.union(left_half(line).across_line().id(), left_half(beside).id())
    }
  }

  roots = joined.labels(2 * window.corner_count())
  halves.group_by(half => roots[half.id()]).values()
}

fn line_in(lines: [Slant?], pane: Size) -> Diagonal? { Diagonal { pane, slant: try lines[pane] } }

fn left_half(line: Diagonal) -> Half { Half { line, is_upper: line.slant is :rising } }

// For each strip, the others that are across a line from it. A strip that bends around the loose
// end of a line is on both sides of it, but isn't its own neighbor.
fn neighbors_of(strips: [List<Half>]) -> List<Set<Int>> {
  var strip_of = Map<Size, Int>()
  for strip, halves in strips {
    for half in halves { strip_of[half.id()] = strip }
  }

  List.filled_by(strips.size, strip => {
    across = strips[strip].map(half => strip_of[half.across_line().id()])
    Set.of(across.filter(other => other != strip))
  })
}

// An order in which no strip comes after more than two of its neighbors. With no loops, every strip
// reaches the rim, so their graph is outerplanar, and any part of it has a strip with at most two
// neighbors. This peels such strips off, and then reverses them.
fn tinting_order(neighbors: [Set<Int>]) -> List<Int> {
  var unpeeled = neighbors.map(others => Int(others.size)), peeled = List<Int>(), next = 0
  for strip, count in unpeeled {
    if count <= 2 { peeled.push(strip) }
  }

  while next < peeled.size {
    for other in neighbors[peeled[next]] {
      unpeeled[other] -= 1
      if unpeeled[other] == 2 { peeled.push(other) }
    }

    next += 1
  }

  if peeled.size != neighbors.size { panic("every strip reaches the rim") }
  peeled.reversed()
}
