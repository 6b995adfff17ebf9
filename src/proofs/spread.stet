// Why the search misses no way to stay within half.
part of spread

spec fn area_so_far<Tint: Exact>(areas: [Size], tints: [Tint?], tint: Tint) -> Int {
  range_list(0, areas.size)
    .sum(at => if at < tints.size and tints[at] == tint { areas[at] } else { 0 })
}

spec fn is_good_start<Tint: Exact>(layout: Layout, choices: [Tint], tints: [Tint?]) -> Bool {
  tints.size == layout.neighbors.size
    and (every tint in choices {
      2 * area_so_far(layout.areas, tints, tint) <= layout.areas.sum()
    })
    and every i, one in tints {
      if one is some(tint) {
        choices.has(tint) and every j, other in tints {
          if layout.neighbors[i].has(j) { one != other }
        }
      }
    }
}

spec fn is_way_to_finish<Tint: Exact>(
  layout: Layout,
  choices: [Tint],
  tints: [Tint?],
  whole: [Tint],
) -> Bool {
  keeps_rules(layout, choices, whole)
    and is_within_half(layout.areas, choices, whole)
    and tints.size == whole.size
    and every at, tint in tints { tint is none or tint == whole[at] }
}

proof fn adds_its_area<Tint: Key + Plain>(areas: [Size], tints: [Tint?], next: Int, added: Tint) {
  require tints.size == areas.size and 0 <= next < tints.size and tints[next] is none

  claim every tint: Tint {
    area_so_far(areas, tints.with_item_at(next, added), tint)
      == area_so_far(areas, tints, tint) + if tint == added { areas[next] } else { 0 }
  }
}

proof fn a_way_has_room<Tint: Key + Plain>(
  areas: [Size],
  tints: [Tint?],
  whole: [Tint],
  next: Int,
) {
  require tints.size == areas.size == whole.size and 0 <= next < tints.size and tints[next] is none
  require every at, tint in tints { tint is none or tint == whole[at] }

  claim area_so_far(areas, tints, whole[next]) + areas[next] <= area_of(areas, whole, whole[next])

  adds_its_area(areas, tints, next, whole[next])
}

proof fn stays_a_good_start<Tint: Key + Plain>(
  layout: Layout,
  choices: [Tint],
  tints: [Tint?],
  next: Int,
  added: Tint,
) {
  require is_mutual(layout) and is_good_start(layout, choices, tints)
  require 0 <= next < tints.size and tints[next] is none and choices.has(added)
  require every other in layout.neighbors[next] { tints[other] != added }
  require 2 * (area_so_far(layout.areas, tints, added) + layout.areas[next]) <= layout.areas.sum()

  claim is_good_start(layout, choices, tints.with_item_at(next, added))

  adds_its_area(layout.areas, tints, next, added)
}
