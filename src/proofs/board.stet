// Why a union-find of the corners tells exactly which diagonals would close a loop.
part of board

spec fn in_one_set(sets: UnionFind, a: Int, b: Int) -> Bool {
  sets.smallest_in_set(a) == sets.smallest_in_set(b)
}

spec fn lines_stay_in_sets(window: Window, lines: [Slant?], sets: UnionFind) -> Bool {
  every move: Move {
    if follows_line(window, lines, move) { in_one_set(sets, move.from, move.to) }
  }
}

spec fn sets_are_joined(window: Window, lines: [Slant?], sets: UnionFind) -> Bool {
  every from: Int {
    every to: Int {
      if in_one_set(sets, from, to) { are_joined(window, lines, from, to) }
    }
  }
}

proof fn trail_joins(window: Window, lines: [Slant?], route: Route, from: Int, to: Int) {
  require is_trail(window, lines, route.moves, from, to)
  claim are_joined(window, lines, from, to)
}

proof fn loop_is_found(window: Window, lines: [Slant?], route: Route) {
  require is_loop(window, lines, route.moves)
  claim has_loop(window, lines)
}

proof fn blank_board(window: Window, lines: [Slant?], sets: UnionFind) {
  require every line in lines { line is none }
  require every corner: Int { sets.smallest_in_set(corner) == corner }
  claim not has_loop(window, lines)
  claim lines_stay_in_sets(window, lines, sets)
  claim sets_are_joined(window, lines, sets)

  prove every corner: Int { are_joined(window, lines, corner, corner) } by {
    trail_joins(window, lines, Route { moves: [] }, corner, corner)
  }
}

proof fn trail_remains(
  window: Window,
  lines: [Slant?],
  more: [Slant?],
  moves: [Move],
  from: Int,
  to: Int,
) {
  require is_trail(window, lines, moves, from, to), is_part_of(lines, more)
  claim is_trail(window, more, moves, from, to)
}

pub proof fn joined_in_whole(window: Window, lines: [Slant?], more: [Slant?], from: Int, to: Int) {
  require are_joined(window, lines, from, to), is_part_of(lines, more)
  claim are_joined(window, more, from, to)
}

proof fn trails_add_up(
  window: Window,
  lines: [Slant?],
  first: [Move],
  second: [Move],
  from: Int,
  middle: Int,
  to: Int,
) {
  require is_trail(window, lines, first, from, middle), is_trail(window, lines, second, middle, to)
  require every i in 0..first.size {
    every j in 0..second.size { first[i].along.pane != second[j].along.pane }
  }

  claim is_trail(window, lines, first + second, from, to)
}

// A trail can go on along a line that's drawn later.
proof fn trail_extends(
  window: Window,
  lines: [Slant?],
  more: [Slant?],
  moves: [Move],
  from: Int,
  last: Move,
) {
  require is_trail(window, lines, moves, from, last.from), is_part_of(lines, more)
  require follows_line(window, more, last), lines[last.along.pane] is none
  claim is_trail(window, more, moves + [last], from, last.to)
}

pub proof fn closes_loop(window: Window, lines: [Slant?], finished: [Slant?], diagonal: Diagonal) {
  require is_part_of(lines, finished), diagonal.pane < lines.size
  require lines[diagonal.pane] is none, finished[diagonal.pane] == diagonal.slant
  require are_joined(window, lines, window.ends(diagonal).0, window.ends(diagonal).1)
  claim has_loop(window, finished)

  (upper, lower) = window.ends(diagonal)
  back = Move { along: diagonal, from: lower, to: upper }
  prove every route: Route {
    if is_trail(window, lines, route.moves, upper, lower) { has_loop(window, finished) }
  } by {
    trail_extends(window, lines, finished, route.moves, upper, back)
    loop_is_found(window, finished, Route { moves: route.moves + [back] })
  }
}

// If no move of a stretch leaves its set, then nor does the stretch.
proof fn stretch_stays_in_set(sets: UnionFind, moves: [Move], first: Int, last: Int) {
  require 0 <= first <= last < moves.size
  require every j in 0..moves.size {
    every i in 0..j { i + 1 < j or moves[i].to == moves[j].from }
  }

  require every i in first..last + 1 { in_one_set(sets, moves[i].from, moves[i].to) }
  claim in_one_set(sets, moves[first].from, moves[last].to)
  decreases last - first

  if first < last { stretch_stays_in_set(sets, moves, first, last - 1) }
}

proof fn joined_corners_share_a_set(
  window: Window,
  lines: [Slant?],
  sets: UnionFind,
  from: Int,
  to: Int,
) {
  require lines_stay_in_sets(window, lines, sets)
  claim if are_joined(window, lines, from, to) { in_one_set(sets, from, to) }

  prove every route: Route {
    if is_trail(window, lines, route.moves, from, to) { in_one_set(sets, from, to) }
  } by {
    if route.moves.size > 0 {
      stretch_stays_in_set(sets, route.moves, 0, route.moves.size - 1)
    }
  }
}

// `more` is `lines` with one more line, which leads from one set to another.
spec fn adds_bridge(
  window: Window,
  lines: [Slant?],
  sets: UnionFind,
  bridge: Move,
  more: [Slant?],
) -> Bool {
  bridge.along.pane < lines.size
    and lines[bridge.along.pane] is none
    and more == lines.with_item_at(bridge.along.pane, bridge.along.slant)
    and follows_line(window, more, bridge)
    and not in_one_set(sets, bridge.from, bridge.to)
}

// A loop that crossed the bridge would have no way back, and any other was there before.
proof fn bridge_makes_no_loop(
  window: Window,
  lines: [Slant?],
  sets: UnionFind,
  bridge: Move,
  more: [Slant?],
  moves: [Move],
) {
  require adds_bridge(window, lines, sets, bridge, more)
  require lines_stay_in_sets(window, lines, sets), not has_loop(window, lines)
  claim not is_loop(window, more, moves)

  if is_loop(window, more, moves) {
    prove every i in 0..moves.size {
      moves[i].along.pane == bridge.along.pane or follows_line(window, lines, moves[i])
    }

    if moves.find_where(move => move.along.pane == bridge.along.pane) is some(at) {
      prove every i in 0..moves.size { i == at or in_one_set(sets, moves[i].from, moves[i].to) }
      prove not in_one_set(sets, moves[at].from, moves[at].to)
      if at > 0 { stretch_stays_in_set(sets, moves, 0, at - 1) }
      if at + 1 < moves.size { stretch_stays_in_set(sets, moves, at + 1, moves.size - 1) }
    } else {
      loop_is_found(window, lines, Route { moves })
    }
  }
}

// Trails to the two ends of a bridge are in different sets, so they share no line.
proof fn bridge_joins_trails(
  window: Window,
  lines: [Slant?],
  sets: UnionFind,
  bridge: Move,
  more: [Slant?],
  first: [Move],
  second: [Move],
  from: Int,
  to: Int,
) {
  require adds_bridge(window, lines, sets, bridge, more), lines_stay_in_sets(window, lines, sets)
  require is_trail(window, lines, first, from, bridge.from),
    is_trail(window, lines, second, bridge.to, to)
  claim are_joined(window, more, from, to)

  prove every i in 0..first.size { in_one_set(sets, first[i].from, first[i].to) }
  prove every j in 0..second.size { in_one_set(sets, second[j].from, second[j].to) }
  prove every i in 0..first.size { in_one_set(sets, first[i].from, bridge.from) } by {
    stretch_stays_in_set(sets, first, i, first.size - 1)
  }

  prove every j in 0..second.size { in_one_set(sets, bridge.to, second[j].to) } by {
    stretch_stays_in_set(sets, second, 0, j)
  }

  trail_extends(window, lines, more, first, from, bridge)
  trail_remains(window, lines, more, second, bridge.to, to)
  trails_add_up(window, more, first + [bridge], second, from, bridge.to, to)
  trail_joins(window, more, Route { moves: first + [bridge] + second }, from, to)
}

proof fn bridge_joins(
  window: Window,
  lines: [Slant?],
  sets: UnionFind,
  bridge: Move,
  more: [Slant?],
  from: Int,
  to: Int,
) {
  require adds_bridge(window, lines, sets, bridge, more), lines_stay_in_sets(window, lines, sets)
  claim if are_joined(window, lines, from, to) { are_joined(window, more, from, to) }
  claim if are_joined(window, lines, from, bridge.from)
      and are_joined(window, lines, bridge.to, to) {
    are_joined(window, more, from, to)
  }

  prove every first: Route {
    every second: Route {
      if is_trail(window, lines, first.moves, from, bridge.from)
          and is_trail(window, lines, second.moves, bridge.to, to) {
        are_joined(window, more, from, to)
      }
    }
  } by {
    bridge_joins_trails(window, lines, sets, bridge, more, first.moves, second.moves, from, to)
  }
}

// `merged` is `sets`, after the sets of `a` and `b` have been made one.
spec fn merges(sets: UnionFind, a: Int, b: Int, merged: UnionFind) -> Bool {
  every corner: Int {
    merged.smallest_in_set(corner)
      == if in_one_set(sets, corner, a) or in_one_set(sets, corner, b) {
        min(sets.smallest_in_set(a), sets.smallest_in_set(b))
      } else {
        sets.smallest_in_set(corner)
      }
  }
}

proof fn joining_two_sets(
  window: Window,
  lines: [Slant?],
  sets: UnionFind,
  bridge: Move,
  more: [Slant?],
  merged: UnionFind,
) {
  require adds_bridge(window, lines, sets, bridge, more),
    merges(sets, bridge.from, bridge.to, merged)
  require not has_loop(window, lines)
  require lines_stay_in_sets(window, lines, sets), sets_are_joined(window, lines, sets)
  claim not has_loop(window, more)
  claim lines_stay_in_sets(window, more, merged)
  claim sets_are_joined(window, more, merged)

  prove every route: Route { not is_loop(window, more, route.moves) } by {
    bridge_makes_no_loop(window, lines, sets, bridge, more, route.moves)
  }

  prove every from: Int {
    every to: Int {
      if in_one_set(merged, from, to) { are_joined(window, more, from, to) }
    }
  } by {
    bridge_joins(window, lines, sets, bridge, more, from, to)
    bridge_joins(
      window,
      lines,
      sets,
      Move { ..bridge, from: bridge.to, to: bridge.from },
      more,
      from,
      to,
    )
  }
}
