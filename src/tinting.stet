// Gives each of a key's strips a tint.
import ./spread { Layout }
import ./strips { Half, are_whole, covers, find_strips, neighbors_of, share_line }
import ./window { Slant, Window }

// This many tints are enough for any answer. See `peeling_order`.
const enough_tints = 3

// With these tints, some two strips that share a line would have the same one.
pub type TooFewTints {}

pub data Strip<Tint> { halves: List<Half>, tint: Tint }

// The lines have to fill the window, and have no loop. The choices have to be different.
pub fn tinted<Tint: Key + Plain>(
  window: Window,
  lines: [Slant?],
  choices: [Tint],
) -> List<Strip<Tint>> {
  claim if succeeds { covers(window, lines, result.map(strip => strip.halves)) }
  claim if succeeds { are_whole(window, result.map(strip => strip.halves)) }

  // Two strips that share a line have different tints.
  claim if succeeds {
    every i, one in result {
      every j, other in result {
        if i != j and share_line(one.halves, other.halves) { one.tint != other.tint }
      }
    }
  }

  // Every tint is one of the choices.
  claim if succeeds {
    every strip in result { choices.has(strip.tint) }
  }

  // Every choice is used, unless there are so few strips that no two have the same one.
  claim if succeeds {
    (every tint in choices {
      any strip in result { strip.tint == tint }
    })
      or every i, one in result {
        every j, other in result { i == j or one.tint != other.tint }
      }
  }

  // With three or more choices, none has over half of the glass, unless every way of tinting these
  // strips by the rules above gives one that much.
  claim if succeeds and choices.size >= 3 {
    is_spread(result.map(strip => strip.halves), choices, result.map(strip => strip.tint))
      or every other: List<Tint> {
        not (is_tinting(result.map(strip => strip.halves), choices, other)
          and is_spread(result.map(strip => strip.halves), choices, other))
      }
  }

  // Only a list of one or two is ever refused.
  claim if fails { choices.size < 3 }

  strips = find_strips(window, lines)
  neighbors = neighbors_of(strips)
  is_scarce = choices.size < enough_tints
  order = if is_scarce { spreading_order(neighbors) } else { peeling_order(neighbors) }
  var tints = Map<Int, Tint>(), areas = Map.of(choices, tint => (tint, 0))
  for at, strip in order {
    invariant every i, _ in tints { 0 <= i < strips.size and order[..at].has(i) }
    invariant every tint in choices { areas.has(tint) and areas[tint] >= 0 }
    invariant every _, tint in tints { choices.has(tint) and areas[tint] > 0 }
    invariant every tint in choices {
      areas[tint] == 0 or any i in 0..strips.size { tints.get(i) == tint }
    }

    invariant (every tint in choices { areas[tint] > 0 }) or every i, one in tints {
      every j, other in tints { i == j or one != other }
    }

    invariant every i in 0..strips.size {
      every j in 0..strips.size {
        if i != j and neighbors[i].has(j) and neighbors[j].has(i) and tints.has(i) {
          tints.get(i) != tints.get(j)
        }
      }
    }

    // Taking the least used tint spreads them well, in all but a few keys.
    free = choices.filter(tint => not neighbors[strip].any(other => tints.get(other) == tint))
    if free.is_empty() and is_scarce { fail TooFewTints {} }
    rarest = free.min_by(tint => areas[tint]) else panic("at most two neighbors have a tint")
    tints[strip] = rarest
    areas[rarest] += strips[strip].size
  }

  layout = Layout { areas: strips.map(halves => halves.size), neighbors }
  first = List.filled_by(strips.size, strip => tints[strip])
  proof rules_agree(strips, layout, choices)
  prove spread.keeps_rules(layout, choices, first)

  // Two tints can only change places, so there's no better way to look for.
  chosen = if is_scarce { first } else { spread.within_half(layout, choices, first) }
  prove is_tinting(strips, choices, chosen)

  glass = List.filled_by(strips.size, strip => Strip { halves: strips[strip], tint: chosen[strip] })
  prove glass.map(strip => strip.halves) == strips and glass.map(strip => strip.tint) == chosen
  glass
}

// An order in which no strip comes after more than two of its neighbors. With no loops, every strip
// reaches the rim, so their graph is outerplanar, and any part of it has a strip with at most two
// neighbors. This peels such strips off, and then reverses them.
fn peeling_order(neighbors: [Set<Int>]) -> List<Int> {
  claim has_no_repeats(result)

  var unpeeled = neighbors.map(others => Int(others.size)), peeled = List<Int>(), next = 0
  for strip, count in unpeeled {
    invariant has_no_repeats(peeled)
      and every done in peeled { 0 <= done < strip and unpeeled[done] <= 2 }

    if count <= 2 { peeled.push(strip) }
  }

  while next < peeled.size {
    invariant has_no_repeats(peeled)
      and every done in peeled { 0 <= done < unpeeled.size and unpeeled[done] <= 2 }

    for other in neighbors[peeled[next]] {
      unpeeled[other] -= 1
      if unpeeled[other] == 2 { peeled.push(other) }
    }

    next += 1
  }

  if peeled.size != neighbors.size { panic("every strip reaches the rim") }
  peeled.reversed()
}

// An order in which each strip but the first comes after one of its neighbors. With two tints, the
// first strip's then decides all the others', so if that fails, no other choice would have worked.
fn spreading_order(neighbors: [Set<Int>]) -> List<Int> {
  claim has_no_repeats(result)

  var reached: List<Int> = [0], seen = Set.of(reached), next = 0
  while next < reached.size {
    invariant has_no_repeats(reached) and every done in reached { seen.has(done) }

    for other in neighbors[reached[next]] {
      if seen.add(other) { reached.push(other) }
    }

    next += 1
  }

  if reached.size != neighbors.size { panic("a window is all in one piece") }
  reached
}

spec fn has_no_repeats(order: [Int]) -> Bool {
  every j in 0..order.size {
    every i in 0..j { order[i] != order[j] }
  }
}

// Each strip has one of the choices, two that share a line differ, and all that can be are used.
spec fn is_tinting<Tint: Exact>(strips: [List<Half>], choices: [Tint], tints: [Tint]) -> Bool {
  tints.size == strips.size
    and (every tint in tints { choices.has(tint) })
    and (every i, one in strips {
      every j, other in strips {
        if i != j and share_line(one, other) { tints[i] != tints[j] }
      }
    })
    and spread.uses_all_it_can(choices, tints)
}

// No tint has over half of the strips' triangles.
spec fn is_spread<Tint: Exact>(strips: [List<Half>], choices: [Tint], tints: [Tint]) -> Bool {
  spread.is_within_half(strips.map(halves => halves.size), choices, tints)
}

// A layout's neighbors say all that the rules for tints need to know of the strips.
proof fn rules_agree<Tint: Key + Plain>(strips: [List<Half>], layout: Layout, choices: [Tint]) {
  require layout.areas.size == layout.neighbors.size == strips.size
  require every i, one in strips {
    every j, other in strips {
      layout.neighbors[i].has(j) == (i != j and share_line(one, other))
    }
  }

  require every others in layout.neighbors {
    every j in others { 0 <= j < strips.size }
  }

  claim spread.is_mutual(layout)
  claim every tints: List<Tint> {
    is_tinting(strips, choices, tints) == spread.keeps_rules(layout, choices, tints)
  }
}
