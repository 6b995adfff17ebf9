// Finds the strips of glass between an answer's lines, and gives each one a tint.
import graph { UnionFind }
import ./puzzle { is_drawn }
import ./spread { Layout }
import ./window { Diagonal, Slant, Window }

// This many tints are enough for any answer. See `peeling_order`.
const enough_tints = 3

// With these tints, some two strips that share a line would have the same one.
pub type TooFewTints {}

// One of the two triangles that a pane's line cuts it into.
pub data Half { line: Diagonal, is_upper: Bool }

pub data Strip<Tint> { halves: List<Half>, tint: Tint }

// The triangle's corners, going clockwise.
pub fn Half.corners(self, window: Window) -> [Int; 3] {
  (top, bottom) = window.ends(@line)
  match (@line.slant, @is_upper) {
    (:falling, true) => [top, top + 1, bottom]
    (:falling, false) => [top, bottom, bottom - 1]
    (:rising, true) => [top - 1, top, bottom]
    (:rising, false) => [top, bottom + 1, bottom]
  }
}

fn Half.id(self) -> Size {
  2 * @line.pane + if @is_upper { 0 } else { 1 }
}

fn Half.across_line(self) -> Half { Half { line: @line, is_upper: not @is_upper } }

// The lines have to fill the window, and have no loop. The choices have to be different.
pub fn tinted<Tint: Key + Plain>(
  window: Window,
  lines: [Slant?],
  choices: [Tint],
) -> List<Strip<Tint>> {
  claim if succeeds { covers(window, lines, result.map(strip => strip.halves)) }
  claim if succeeds { are_whole(window, result.map(strip => strip.halves)) }

  // Two strips that share a line have different tints.
  claim if succeeds {
    every i, one in result {
      every j, other in result {
        if i != j and share_line(one.halves, other.halves) { one.tint != other.tint }
      }
    }
  }

  // Every tint is one of the choices.
  claim if succeeds {
    every strip in result { choices.has(strip.tint) }
  }

  // Every choice is used, unless there are so few strips that no two have the same one.
  claim if succeeds {
    (every tint in choices {
      any strip in result { strip.tint == tint }
    })
      or every i, one in result {
        every j, other in result { i == j or one.tint != other.tint }
      }
  }

  // With three or more choices, none has over half of the glass, unless every way of tinting these
  // strips by the rules above gives one that much.
  claim if succeeds and choices.size >= 3 {
    is_spread(result.map(strip => strip.halves), choices, result.map(strip => strip.tint))
      or every other: List<Tint> {
        not (is_tinting(result.map(strip => strip.halves), choices, other)
          and is_spread(result.map(strip => strip.halves), choices, other))
      }
  }

  // Only a list of one or two is ever refused.
  claim if fails { choices.size < 3 }

  strips = find_strips(window, lines)
  neighbors = neighbors_of(strips)
  is_scarce = choices.size < enough_tints
  order = if is_scarce { spreading_order(neighbors) } else { peeling_order(neighbors) }
  var tints = Map<Int, Tint>(), areas = Map.of(choices, tint => (tint, 0))
  for at, strip in order {
    invariant every i, _ in tints { 0 <= i < strips.size and order[..at].has(i) }
    invariant every tint in choices { areas.has(tint) and areas[tint] >= 0 }
    invariant every _, tint in tints { choices.has(tint) and areas[tint] > 0 }
    invariant every tint in choices {
      areas[tint] == 0 or any i in 0..strips.size { tints.get(i) == tint }
    }

    invariant (every tint in choices { areas[tint] > 0 }) or every i, one in tints {
      every j, other in tints { i == j or one != other }
    }

    invariant every i in 0..strips.size {
      every j in 0..strips.size {
        if i != j and neighbors[i].has(j) and neighbors[j].has(i) and tints.has(i) {
          tints.get(i) != tints.get(j)
        }
      }
    }

    // Taking the least used tint spreads them well, in all but a few keys.
    free = choices.filter(tint => not neighbors[strip].any(other => tints.get(other) == tint))
    if free.is_empty() and is_scarce { fail TooFewTints {} }
    rarest = free.min_by(tint => areas[tint]) else panic("at most two neighbors have a tint")
    tints[strip] = rarest
    areas[rarest] += strips[strip].size
  }

  layout = Layout { areas: strips.map(halves => halves.size), neighbors }
  first = List.filled_by(strips.size, strip => tints[strip])
  proof rules_agree(strips, layout, choices)
  prove spread.keeps_rules(layout, choices, first)

  // Two tints can only change places, so there's no better way to look for.
  chosen = if is_scarce { first } else { spread.within_half(layout, choices, first) }
  prove is_tinting(strips, choices, chosen)

  glass = List.filled_by(strips.size, strip => Strip { halves: strips[strip], tint: chosen[strip] })
  prove glass.map(strip => strip.halves) == strips and glass.map(strip => strip.tint) == chosen
  glass
}

// Halves that meet at a side of a pane are in the same strip.
pub fn find_strips(window: Window, lines: [Slant?]) -> List<List<Half>> {
  claim covers(window, lines, result)
  claim are_whole(window, result)
  claim every strip in result { strip.size > 0 }

  var joined = UnionFind(), halves = List<Half>()
  panes = window.panes()
  for at, pane in panes {
    invariant every half: Half {
      halves.has(half) == (panes[..at].has(half.line.pane) and is_drawn(lines, half.line))
    }

    invariant every half in halves {
      every next: Half {
        if is_drawn(lines, next.line) and half.meets(window, next) {
          joined.smallest_in_set(half.id()) == joined.smallest_in_set(next.id())
        }
      }
    }

    line = line_in(lines, pane) else panic("every pane has a line")
    lower = Half { line, is_upper: false }
    halves.extend([lower.across_line(), lower])
    if line_in(lines, pane + window.stride()) is some(below) {
      _ = joined.union(lower.id(), Half { line: below, is_upper: true }.id())
    }

    if line_in(lines, pane + 1) is some(beside) {
      _ = joined.union(left_half(line).across_line().id(), left_half(beside).id())
    }
  }

  roots = joined.labels(2 * window.corner_count())
  halves.group_by(half => roots[half.id()]).values()
}

fn line_in(lines: [Slant?], pane: Size) -> Diagonal? { Diagonal { pane, slant: try lines[pane] } }

fn left_half(line: Diagonal) -> Half { Half { line, is_upper: line.slant is :rising } }

// For each strip, the others that are across a line from it. A strip that bends around the loose
// end of a line is on both sides of it, but isn't its own neighbor.
fn neighbors_of(strips: [List<Half>]) -> List<Set<Int>> {
  proved require every i, one in strips {
    every j, other in strips {
      i == j or every a in one {
        every b in other { a != b }
      }
    }
  }

  claim result.size == strips.size
  claim every i, one in strips {
    every j, other in strips { result[i].has(j) == (i != j and share_line(one, other)) }
  }

  claim every others in result {
    every j in others { 0 <= j < strips.size }
  }

  var strip_of = Map<Half, Int>()
  for strip, halves in strips {
    invariant every i in 0..strip {
      every half in strips[i] { strip_of.get(half) == i }
    }

    invariant every half, i in strip_of { 0 <= i < strips.size and strips[i].has(half) }

    for at, half in halves {
      invariant every i in 0..strip {
        every done in strips[i] { strip_of.get(done) == i }
      }

      invariant every k in 0..at { strip_of.get(halves[k]) == strip }

      strip_of[half] = strip
    }
  }

  List.filled_by(strips.size, strip => across_from(strips, strip_of, strip))
}

// One strip's neighbors. `strip_of` gives the strip that each half is in.
fn across_from(strips: [List<Half>], strip_of: Map<Half, Int>, strip: Int) -> Set<Int> {
  proved require 0 <= strip < strips.size
  proved require every half, i in strip_of { 0 <= i < strips.size and strips[i].has(half) }
  proved require every i, halves in strips {
    every half in halves { strip_of.get(half) == i }
  }

  claim every j in result {
    0 <= j < strips.size and j != strip and share_line(strips[strip], strips[j])
  }

  claim every j, other in strips {
    if j != strip and share_line(strips[strip], other) { result.has(j) }
  }

  across = strips[strip].map(half => strip_of[half.across_line()])
  Set.of(across.filter(other => other != strip))
}

// An order in which no strip comes after more than two of its neighbors. With no loops, every strip
// reaches the rim, so their graph is outerplanar, and any part of it has a strip with at most two
// neighbors. This peels such strips off, and then reverses them.
fn peeling_order(neighbors: [Set<Int>]) -> List<Int> {
  claim has_no_repeats(result)

  var unpeeled = neighbors.map(others => Int(others.size)), peeled = List<Int>(), next = 0
  for strip, count in unpeeled {
    invariant has_no_repeats(peeled)
      and every done in peeled { 0 <= done < strip and unpeeled[done] <= 2 }

    if count <= 2 { peeled.push(strip) }
  }

  while next < peeled.size {
    invariant has_no_repeats(peeled)
      and every done in peeled { 0 <= done < unpeeled.size and unpeeled[done] <= 2 }

    for other in neighbors[peeled[next]] {
      unpeeled[other] -= 1
      if unpeeled[other] == 2 { peeled.push(other) }
    }

    next += 1
  }

  if peeled.size != neighbors.size { panic("every strip reaches the rim") }
  peeled.reversed()
}

// An order in which each strip but the first comes after one of its neighbors. With two tints, the
// first strip's then decides all the others', so if that fails, no other choice would have worked.
fn spreading_order(neighbors: [Set<Int>]) -> List<Int> {
  claim has_no_repeats(result)

  var reached: List<Int> = [0], seen = Set.of(reached), next = 0
  while next < reached.size {
    invariant has_no_repeats(reached) and every done in reached { seen.has(done) }

    for other in neighbors[reached[next]] {
      if seen.add(other) { reached.push(other) }
    }

    next += 1
  }

  if reached.size != neighbors.size { panic("a window is all in one piece") }
  reached
}

spec fn has_no_repeats(order: [Int]) -> Bool {
  every j in 0..order.size {
    every i in 0..j { order[i] != order[j] }
  }
}

// The strips have the two halves of every pane, and nothing else.
spec fn covers(window: Window, lines: [Slant?], strips: [List<Half>]) -> Bool {
  every half: Half {
    (window.has_pane(half.line.pane) and is_drawn(lines, half.line))
      == any strip in strips { strip.has(half) }
  }
}

// No half is in two strips, and no strip ends at a side between two panes.
spec fn are_whole(window: Window, strips: [List<Half>]) -> Bool {
  every i, one in strips {
    every j, other in strips {
      i == j or every a in one {
        every b in other { a != b and not a.meets(window, b) }
      }
    }
  }
}

// Each strip has one of the choices, two that share a line differ, and all that can be are used.
spec fn is_tinting<Tint: Exact>(strips: [List<Half>], choices: [Tint], tints: [Tint]) -> Bool {
  tints.size == strips.size
    and (every tint in tints { choices.has(tint) })
    and (every i, one in strips {
      every j, other in strips {
        if i != j and share_line(one, other) { tints[i] != tints[j] }
      }
    })
    and spread.uses_all_it_can(choices, tints)
}

// No tint has over half of the strips' triangles.
spec fn is_spread<Tint: Exact>(strips: [List<Half>], choices: [Tint], tints: [Tint]) -> Bool {
  spread.is_within_half(strips.map(halves => halves.size), choices, tints)
}

spec fn share_line(one: [Half], other: [Half]) -> Bool {
  any a in one {
    any b in other { a.line == b.line and a.is_upper != b.is_upper }
  }
}

// `next` is in the pane below or to the right, and both triangles have the side between them.
spec fn Half.meets(self, window: Window, next: Half) -> Bool {
  corner = next.line.pane
  (corner == @line.pane + window.stride() and share_side(window, self, next, corner, corner + 1))
    or (corner == @line.pane + 1
      and share_side(window, self, next, corner, corner + window.stride()))
}

spec fn share_side(window: Window, a: Half, b: Half, from: Int, to: Int) -> Bool {
  a.touches(window, from)
    and a.touches(window, to)
    and b.touches(window, from)
    and b.touches(window, to)
}

spec fn Half.touches(self, window: Window, corner: Int) -> Bool {
  corners = @corners(window)
  corners[0] == corner or corners[1] == corner or corners[2] == corner
}

// A layout's neighbors say all that the rules for tints need to know of the strips.
proof fn rules_agree<Tint: Key + Plain>(strips: [List<Half>], layout: Layout, choices: [Tint]) {
  require layout.areas.size == layout.neighbors.size == strips.size
  require every i, one in strips {
    every j, other in strips {
      layout.neighbors[i].has(j) == (i != j and share_line(one, other))
    }
  }

  require every others in layout.neighbors {
    every j in others { 0 <= j < strips.size }
  }

  claim spread.is_mutual(layout)
  claim every tints: List<Tint> {
    is_tinting(strips, choices, tints) == spread.keeps_rules(layout, choices, tints)
  }
}
