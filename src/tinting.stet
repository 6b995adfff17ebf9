// Gives each of a key's strips a tint. A quick first try is nearly always kept. Only if it gives
// one tint over half of the glass does a search look for a better way.
part tinting/first_try, tinting/search, proofs/tinting

import ./strips { Half, are_whole, covers, find_strips, neighbors_of, share_line }
import ./window { Slant, Window }

// This many tints are enough for any answer. See `peeling_order`.
const enough_tints = 3

// With these tints, some two strips that share a line would have the same one.
pub type TooFewTints {}

pub data Strip<Tint> { halves: List<Half>, tint: Tint }

// All that matters to the choice of tints: each strip's area, and those that it shares a line with.
data Layout { areas: List<Size>, neighbors: List<Set<Int>> }

// The lines have to fill the window, and have no loop. The choices have to be different.
pub fn tinted<Tint: Key + Plain>(
  window: Window,
  lines: [Slant?],
  choices: [Tint],
) -> List<Strip<Tint>> {
  claim if succeeds { covers(window, lines, halves_of(result)) }
  claim if succeeds { are_whole(window, halves_of(result)) }
  claim if succeeds { is_tinting(halves_of(result), choices, tints_of(result)) }

  // With three or more choices, none has over half of the glass, unless every way of tinting these
  // strips gives one that much.
  claim if succeeds and choices.size >= 3 {
    is_within_half(areas_of(halves_of(result)), choices, tints_of(result))
      or every other: List<Tint> {
        not (is_tinting(halves_of(result), choices, other)
          and is_within_half(areas_of(halves_of(result)), choices, other))
      }
  }

  // Only a list of one or two is ever refused.
  claim if fails { choices.size < 3 }

  strips = find_strips(window, lines)
  layout = Layout { areas: strips.map(halves => halves.size), neighbors: neighbors_of(strips) }
  proof rules_agree(strips, layout, choices)
  tints = choose_tints(layout, choices)
  prove is_tinting(strips, choices, tints)

  glass = List.filled_by(strips.size, strip => Strip { halves: strips[strip], tint: tints[strip] })
  prove halves_of(glass) == strips and tints_of(glass) == tints
  glass
}

fn choose_tints<Tint: Key + Plain>(layout: Layout, choices: [Tint]) -> List<Tint> {
  proved require is_mutual(layout) and every area in layout.areas { area > 0 }

  claim if succeeds { fits_layout(layout, choices, result) }
  claim if succeeds and choices.size >= enough_tints {
    is_within_half(layout.areas, choices, result) or is_forced_over_half(layout, choices)
  }

  claim if fails { choices.size < enough_tints }

  // Two tints can only change places, so there's no better way to search for.
  if choices.size < enough_tints {
    return first_try(layout, choices, outward_order(layout.neighbors)) else fail TooFewTints {}
  }

  order = peeling_order(layout.neighbors)
  first = first_try(layout, choices, order) else panic("at most two neighbors have a tint")
  within_half(layout, choices, first)
}

// The rules for tints, in terms of the glass that a reader sees.
spec fn is_tinting<Tint: Exact>(strips: [List<Half>], choices: [Tint], tints: [Tint]) -> Bool {
  tints.size == strips.size
    and uses_only(choices, tints)
    and uses_all_it_can(choices, tints)
    // Two strips that share a line have different tints.
    and every i, one in strips {
      every j, other in strips {
        if i != j and share_line(one, other) { tints[i] != tints[j] }
      }
    }
}

spec fn uses_only<Tint: Exact>(choices: [Tint], tints: [Tint]) -> Bool {
  every tint in tints { choices.has(tint) }
}

// Every choice is used, unless there are so few strips that no two have the same one.
spec fn uses_all_it_can<Tint: Exact>(choices: [Tint], tints: [Tint]) -> Bool {
  (every tint in choices { tints.has(tint) }) or every i, one in tints {
    every j, other in tints { i == j or one != other }
  }
}

// No choice has over half of the area.
spec fn is_within_half<Tint: Exact>(areas: [Size], choices: [Tint], tints: [Tint]) -> Bool {
  tints.size == areas.size
    and every tint in choices { 2 * area_of(areas, tints, tint) <= areas.sum() }
}

spec fn area_of<Tint: Exact>(areas: [Size], tints: [Tint], tint: Tint) -> Int {
  range_list(0, areas.size)
    .sum(at => if at < tints.size and tints[at] == tint { areas[at] } else { 0 })
}

spec fn halves_of<Tint>(glass: [Strip<Tint>]) -> [List<Half>] { glass.map(strip => strip.halves) }

spec fn tints_of<Tint>(glass: [Strip<Tint>]) -> [Tint] { glass.map(strip => strip.tint) }

spec fn areas_of(strips: [List<Half>]) -> [Size] { strips.map(halves => halves.size) }
