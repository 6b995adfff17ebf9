// Finds the strips of glass between an answer's lines, and which of them share a line.
import graph { UnionFind }
import ./puzzle { is_drawn }
import ./window { Diagonal, Slant, Window }

// One of the two triangles that a pane's line cuts it into.
pub data Half { line: Diagonal, is_upper: Bool }

// The triangle's corners, going clockwise.
pub fn Half.corners(self, window: Window) -> [Int; 3] {
  (top, bottom) = window.ends(@line)
  match (@line.slant, @is_upper) {
    (:falling, true) => [top, top + 1, bottom]
    (:falling, false) => [top, bottom, bottom - 1]
    (:rising, true) => [top - 1, top, bottom]
    (:rising, false) => [top, bottom + 1, bottom]
  }
}

fn Half.id(self) -> Size {
  2 * @line.pane + if @is_upper { 0 } else { 1 }
}

fn Half.across_line(self) -> Half { Half { line: @line, is_upper: not @is_upper } }

// Halves that meet at a side of a pane are in the same strip.
pub fn find_strips(window: Window, lines: [Slant?]) -> List<List<Half>> {
  claim covers(window, lines, result)
  claim are_whole(window, result)
  claim every strip in result { strip.size > 0 }

  var joined = UnionFind(), halves = List<Half>()
  panes = window.panes()
  for at, pane in panes {
    invariant every half: Half {
      halves.has(half) == (panes[..at].has(half.line.pane) and is_drawn(lines, half.line))
    }

    invariant every half in halves {
      every next: Half {
        if is_drawn(lines, next.line) and half.meets(window, next) {
          joined.smallest_in_set(half.id()) == joined.smallest_in_set(next.id())
        }
      }
    }

    line = line_in(lines, pane) else panic("every pane has a line")
    lower = Half { line, is_upper: false }
    halves.extend([lower.across_line(), lower])
    if line_in(lines, pane + window.stride()) is some(below) {
      _ = joined.union(lower.id(), Half { line: below, is_upper: true }.id())
    }

    if line_in(lines, pane + 1) is some(beside) {
      _ = joined.union(left_half(line).across_line().id(), left_half(beside).id())
    }
  }

  roots = joined.labels(2 * window.corner_count())
  halves.group_by(half => roots[half.id()]).values()
}

fn line_in(lines: [Slant?], pane: Size) -> Diagonal? { Diagonal { pane, slant: try lines[pane] } }

fn left_half(line: Diagonal) -> Half { Half { line, is_upper: line.slant is :rising } }

// For each strip, the others that are across a line from it. A strip that bends around the loose
// end of a line is on both sides of it, but isn't its own neighbor.
pub fn neighbors_of(strips: [List<Half>]) -> List<Set<Int>> {
  proved require every i, one in strips {
    every j, other in strips {
      i == j or every a in one {
        every b in other { a != b }
      }
    }
  }

  claim result.size == strips.size
  claim every i, one in strips {
    every j, other in strips { result[i].has(j) == (i != j and share_line(one, other)) }
  }

  claim every others in result {
    every j in others { 0 <= j < strips.size }
  }

  var strip_of = Map<Half, Int>()
  for strip, halves in strips {
    invariant every i in 0..strip {
      every half in strips[i] { strip_of.get(half) == i }
    }

    invariant every half, i in strip_of { 0 <= i < strips.size and strips[i].has(half) }

    for at, half in halves {
      invariant every i in 0..strip {
        every done in strips[i] { strip_of.get(done) == i }
      }

      invariant every k in 0..at { strip_of.get(halves[k]) == strip }

      strip_of[half] = strip
    }
  }

  List.filled_by(strips.size, strip => across_from(strips, strip_of, strip))
}

// One strip's neighbors. `strip_of` gives the strip that each half is in.
fn across_from(strips: [List<Half>], strip_of: Map<Half, Int>, strip: Int) -> Set<Int> {
  proved require 0 <= strip < strips.size
  proved require every half, i in strip_of { 0 <= i < strips.size and strips[i].has(half) }
  proved require every i, halves in strips {
    every half in halves { strip_of.get(half) == i }
  }

  claim every j in result {
    0 <= j < strips.size and j != strip and share_line(strips[strip], strips[j])
  }

  claim every j, other in strips {
    if j != strip and share_line(strips[strip], other) { result.has(j) }
  }

  across = strips[strip].map(half => strip_of[half.across_line()])
  Set.of(across.filter(other => other != strip))
}

// The strips have the two halves of every pane, and nothing else.
pub spec fn covers(window: Window, lines: [Slant?], strips: [List<Half>]) -> Bool {
  every half: Half {
    (window.has_pane(half.line.pane) and is_drawn(lines, half.line))
      == any strip in strips { strip.has(half) }
  }
}

// No half is in two strips, and no strip ends at a side between two panes.
pub spec fn are_whole(window: Window, strips: [List<Half>]) -> Bool {
  every i, one in strips {
    every j, other in strips {
      i == j or every a in one {
        every b in other { a != b and not a.meets(window, b) }
      }
    }
  }
}

pub spec fn share_line(one: [Half], other: [Half]) -> Bool {
  any a in one {
    any b in other { a.line == b.line and a.is_upper != b.is_upper }
  }
}

// `next` is in the pane below or to the right, and both triangles have the side between them.
spec fn Half.meets(self, window: Window, next: Half) -> Bool {
  corner = next.line.pane
  (corner == @line.pane + window.stride() and share_side(window, self, next, corner, corner + 1))
    or (corner == @line.pane + 1
      and share_side(window, self, next, corner, corner + window.stride()))
}

spec fn share_side(window: Window, a: Half, b: Half, from: Int, to: Int) -> Bool {
  a.touches(window, from)
    and a.touches(window, to)
    and b.touches(window, from)
    and b.touches(window, to)
}

spec fn Half.touches(self, window: Window, corner: Int) -> Bool {
  corners = @corners(window)
  corners[0] == corner or corners[1] == corner or corners[2] == corner
}
