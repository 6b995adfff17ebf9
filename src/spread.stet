// Searches for a way to tint a key's strips in which no tint has over half of the glass.

// Each strip's area, and the others that it shares a line with.
pub data Layout { areas: List<Int>, neighbors: List<Set<Int>> }

// Returns `tints` itself if it's within half already, or if no other way is.
pub fn within_half<Tint: Key + Plain>(
  layout: Layout,
  choices: [Tint],
  tints: List<Tint>,
) -> List<Tint> {
  var trial: List<Tint?> = tints.map(tint => some(tint))
  if choices.all(tint => room_for(layout, trial, tint) >= 0) { return tints }

  trial = List.filled_by(tints.size, _ => none)
  if not finish(layout, choices, edit trial) { return tints }
  trial.map(tint => tint else panic("every strip has a tint"))
}

// How much more a tint may fill.
fn room_for<Tint: Key + Plain>(layout: Layout, tints: [Tint?], tint: Tint) -> Int {
  var room = layout.areas.sum() / 2
  for strip, area in layout.areas {
    if tints[strip] == tint { room -= area }
  }

  room
}

// Tints the remaining strips if there's any way to, and otherwise leaves them as they were.
fn finish<Tint: Key + Plain>(layout: Layout, choices: [Tint], edit tints: [Tint?]) -> Bool {
  rooms = Map.of(choices, tint => (tint, room_for(layout, tints, tint)))
  free = List.filled_by(tints.size, strip => choices.filter(tint => {
    layout.areas[strip] <= rooms[tint]
      and not layout.neighbors[strip].any(other => tints[other] == tint)
  }))

  // Taking the strip with the fewest tints left, and of those the largest, finds a dead end early.
  // In a fixed order, the search can take exponential time to get out of one.
  next = List
      .filled_by(tints.size, strip => strip)
      .filter(strip => tints[strip] is none)
      .min_by(strip => (free[strip].size, -layout.areas[strip]))
    else return uses_all(choices, tints)

  // Trying the least used tint first spreads them evenly.
  for tint in free[next].sorted_by(tint => -rooms[tint]) {
    tints[next] = tint
    if finish(layout, choices, edit tints) { return true }
  }

  tints[next] = none
  false
}

// Every choice is used, unless there are so few strips that no two have the same one.
fn uses_all<Tint: Key + Plain>(choices: [Tint], tints: [Tint?]) -> Bool {
  choices.all(tint => tints.has(tint)) or tints.all(tint => tints.count(each => each == tint) == 1)
}
