// Why the tints that are chosen keep the rules, and the search misses no way to stay within half.
part of tinting

// `is_tinting`, as the first try and the search see it. They know of neighbors, and not of lines or
// triangles, which keeps their proofs small. `rules_agree` proves that the two say the same.
spec fn fits_layout<Tint: Exact>(layout: Layout, choices: [Tint], tints: [Tint]) -> Bool {
  tints.size == layout.neighbors.size
    and uses_only(choices, tints)
    and uses_all_it_can(choices, tints)
    and every i, one in tints {
      every j, other in tints {
        if layout.neighbors[i].has(j) { one != other }
      }
    }
}

spec fn is_forced_over_half<Tint: Key + Plain>(layout: Layout, choices: [Tint]) -> Bool {
  every tints: List<Tint> {
    not (fits_layout(layout, choices, tints) and is_within_half(layout.areas, choices, tints))
  }
}

// Each strip is a neighbor of its neighbors, and not of itself.
spec fn is_mutual(layout: Layout) -> Bool {
  layout.areas.size == layout.neighbors.size and every i, others in layout.neighbors {
    every j in others {
      0 <= j < layout.neighbors.size and j != i and layout.neighbors[j].has(i)
    }
  }
}

proof fn rules_agree<Tint: Key + Plain>(strips: [List<Half>], layout: Layout, choices: [Tint]) {
  require layout.areas.size == layout.neighbors.size == strips.size
  require every i, one in strips {
    every j, other in strips {
      layout.neighbors[i].has(j) == (i != j and share_line(one, other))
    }
  }

  require every others in layout.neighbors {
    every j in others { 0 <= j < strips.size }
  }

  claim is_mutual(layout)
  claim every tints: List<Tint> {
    is_tinting(strips, choices, tints) == fits_layout(layout, choices, tints)
  }
}

spec fn area_so_far<Tint: Exact>(areas: [Size], tints: [Tint?], tint: Tint) -> Int {
  range_list(0, areas.size)
    .sum(at => if at < tints.size and tints[at] == tint { areas[at] } else { 0 })
}

spec fn is_good_start<Tint: Exact>(layout: Layout, choices: [Tint], tints: [Tint?]) -> Bool {
  tints.size == layout.neighbors.size
    and (every tint in choices {
      2 * area_so_far(layout.areas, tints, tint) <= layout.areas.sum()
    })
    and every i, one in tints {
      if one is some(tint) {
        choices.has(tint) and every j, other in tints {
          if layout.neighbors[i].has(j) { one != other }
        }
      }
    }
}

spec fn is_way_to_finish<Tint: Exact>(
  layout: Layout,
  choices: [Tint],
  tints: [Tint?],
  whole: [Tint],
) -> Bool {
  fits_layout(layout, choices, whole)
    and is_within_half(layout.areas, choices, whole)
    and tints.size == whole.size
    and every at, tint in tints { tint is none or tint == whole[at] }
}

proof fn adds_its_area<Tint: Key + Plain>(areas: [Size], tints: [Tint?], next: Int, added: Tint) {
  require tints.size == areas.size and 0 <= next < tints.size and tints[next] is none

  claim every tint: Tint {
    area_so_far(areas, tints.with_item_at(next, added), tint)
      == area_so_far(areas, tints, tint) + if tint == added { areas[next] } else { 0 }
  }
}

proof fn a_way_has_room<Tint: Key + Plain>(
  areas: [Size],
  tints: [Tint?],
  whole: [Tint],
  next: Int,
) {
  require tints.size == areas.size == whole.size and 0 <= next < tints.size and tints[next] is none
  require every at, tint in tints { tint is none or tint == whole[at] }

  claim area_so_far(areas, tints, whole[next]) + areas[next] <= area_of(areas, whole, whole[next])

  adds_its_area(areas, tints, next, whole[next])
}

proof fn stays_a_good_start<Tint: Key + Plain>(
  layout: Layout,
  choices: [Tint],
  tints: [Tint?],
  next: Int,
  added: Tint,
) {
  require is_mutual(layout) and is_good_start(layout, choices, tints)
  require 0 <= next < tints.size and tints[next] is none and choices.has(added)
  require every other in layout.neighbors[next] { tints[other] != added }
  require 2 * (area_so_far(layout.areas, tints, added) + layout.areas[next]) <= layout.areas.sum()

  claim is_good_start(layout, choices, tints.with_item_at(next, added))

  adds_its_area(layout.areas, tints, next, added)
}
