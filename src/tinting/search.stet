// Searches for a way to tint a key's strips in which no tint has over half of the glass.
part of tinting

// Returns `first` itself if it's within half already, or if no other way is.
fn within_half<Tint: Key + Plain>(
  layout: Layout,
  choices: [Tint],
  first: List<Tint>,
) -> List<Tint> {
  proved require is_mutual(layout) and fits_layout(layout, choices, first)

  claim fits_layout(layout, choices, result)
  claim result == first
    or (is_within_half(layout.areas, choices, result)
      and not is_within_half(layout.areas, choices, first))
  claim is_within_half(layout.areas, choices, result) or is_forced_over_half(layout, choices)

  if choices.all(tint => layout.room_beside(strip => first[strip] == tint) >= 0) { return first }
  search_from(layout, choices, List.filled<Tint?>(first.size, none)) else first
}

// How much more a tint may fill, if it has these strips.
fn Layout.room_beside(self, has: fn(Int) -> Bool) -> Int {
  claim result
    == @areas.sum() / 2 - range_list(0, @areas.size).sum(at => if has(at) { @areas[at] } else { 0 })

  var room = @areas.sum() / 2
  for strip, area in @areas {
    if has(strip) { room -= area }
  }

  room
}

// Tries every way to tint the remaining strips, and returns the first that's within half.
fn search_from<Tint: Key + Plain>(
  layout: Layout,
  choices: [Tint],
  tints: List<Tint?>,
) -> List<Tint>? {
  proved require is_mutual(layout) and is_good_start(layout, choices, tints)

  claim if result is some(whole) {
    fits_layout(layout, choices, whole) and is_within_half(layout.areas, choices, whole)
  }

  claim if result is none {
    every other: List<Tint> { not is_way_to_finish(layout, choices, tints, other) }
  }

  rooms = rooms_left(layout, choices, tints)
  free = List.filled_by(tints.size, strip => choices.filter(tint => {
    layout.areas[strip] <= rooms[tint]
      and not layout.neighbors[strip].any(other => tints[other] == tint)
  }))

  // Taking the strip with the fewest tints left, and of those the largest, finds a dead end early.
  // In a fixed order, the search can take exponential time to get out of one.
  remaining = List.filled_by(tints.size, strip => strip).filter(strip => tints[strip] is none)
  next = remaining.min_by(strip => (free[strip].size, -layout.areas[strip])) else {
    whole = tints.map(tint => tint else panic("no strip remains"))
    prove whole.size == tints.size and every at, tint in whole { tints[at] == tint }
    prove every tint in choices {
      area_so_far(layout.areas, tints, tint) == area_of(layout.areas, whole, tint)
    }

    prove every other: List<Tint> {
      if is_way_to_finish(layout, choices, tints, other) { other == whole }
    }

    return if uses_all(choices, whole) { whole } else { none }
  }

  prove every other: List<Tint> {
    if is_way_to_finish(layout, choices, tints, other) { free[next].has(other[next]) }
  } by {
    a_way_has_room(layout.areas, tints, other, next)
  }

  // Trying the least used tint first spreads them evenly.
  tries = free[next].sorted_by(tint => -rooms[tint])
  for at, tint in tries {
    invariant every other: List<Tint> {
      if is_way_to_finish(layout, choices, tints, other) { not tries[..at].has(other[next]) }
    }

    var trial = copy tints
    trial[next] = tint
    prove free[next].has(tint)
    proof stays_a_good_start(layout, choices, tints, next, tint)
    prove every other: List<Tint> {
      if is_way_to_finish(layout, choices, tints, other) and other[next] == tint {
        is_way_to_finish(layout, choices, trial, other)
      }
    }

    if search_from(layout, choices, trial) is some(whole) { return whole }
  }

  none
}

// How much more each choice may fill, given the strips that are tinted so far.
fn rooms_left<Tint: Key + Plain>(
  layout: Layout,
  choices: [Tint],
  tints: [Tint?],
) -> Map<Tint, Int> {
  proved require tints.size == layout.areas.size

  claim every tint in choices {
    result.get(tint) == layout.areas.sum() / 2 - area_so_far(layout.areas, tints, tint)
  }

  var rooms = Map<Tint, Int>()
  for at, tint in choices {
    invariant every done in choices[..at] {
      rooms.get(done) == layout.areas.sum() / 2 - area_so_far(layout.areas, tints, done)
    }

    rooms[tint] = layout.room_beside(strip => tints[strip] == tint)
  }

  rooms
}

fn uses_all<Tint: Key + Plain>(choices: [Tint], tints: [Tint]) -> Bool {
  claim result == uses_all_it_can(choices, tints)

  choices.all(tint => tints.has(tint)) or every i, one in tints {
    every j, other in tints { i == j or one != other }
  }
}
