// Tints the strips one at a time, and never goes back.
part of tinting

// Each strip in turn takes the least used tint that its neighbors leave free, which spreads them
// well in all but a few keys. Returns none if a strip has no tint left.
fn first_try<Tint: Key + Plain>(layout: Layout, choices: [Tint], order: [Int]) -> List<Tint>? {
  proved require is_mutual(layout) and every area in layout.areas { area > 0 }
  proved require has_no_repeats(order)

  claim if result is some(whole) { fits_layout(layout, choices, whole) }

  Layout { areas, neighbors } = layout
  var tints = Map<Int, Tint>(), used = Map.of(choices, tint => (tint, 0))
  for at, strip in order {
    invariant every i, _ in tints { 0 <= i < areas.size and order[..at].has(i) }
    invariant every tint in choices { used.has(tint) and used[tint] >= 0 }
    invariant every _, tint in tints { choices.has(tint) and used[tint] > 0 }
    invariant every tint in choices {
      used[tint] == 0 or any i in 0..areas.size { tints.get(i) == tint }
    }

    invariant (every tint in choices { used[tint] > 0 }) or every i, one in tints {
      every j, other in tints { i == j or one != other }
    }

    invariant every i in 0..areas.size {
      every j in 0..areas.size {
        if i != j and neighbors[i].has(j) and neighbors[j].has(i) and tints.has(i) {
          tints.get(i) != tints.get(j)
        }
      }
    }

    free = choices.filter(tint => not neighbors[strip].any(other => tints.get(other) == tint))
    rarest = try free.min_by(tint => used[tint])
    tints[strip] = rarest
    used[rarest] += areas[strip]
  }

  List.filled_by(areas.size, strip => tints[strip])
}

// An order in which no strip comes after more than two of its neighbors. With no loops, every strip
// reaches the rim, so their graph is outerplanar, and any part of it has a strip with at most two
// neighbors. This peels such strips off, and then reverses them.
fn peeling_order(neighbors: [Set<Int>]) -> List<Int> {
  claim has_no_repeats(result)

  var unpeeled = neighbors.map(others => Int(others.size)), peeled = List<Int>(), next = 0
  for strip, count in unpeeled {
    invariant has_no_repeats(peeled)
      and every done in peeled { 0 <= done < strip and unpeeled[done] <= 2 }

    if count <= 2 { peeled.push(strip) }
  }

  while next < peeled.size {
    invariant has_no_repeats(peeled)
      and every done in peeled { 0 <= done < unpeeled.size and unpeeled[done] <= 2 }

    for other in neighbors[peeled[next]] {
      unpeeled[other] -= 1
      if unpeeled[other] == 2 { peeled.push(other) }
    }

    next += 1
  }

  if peeled.size != neighbors.size { panic("every strip reaches the rim") }
  peeled.reversed()
}

// An order in which each strip but the first comes after one of its neighbors. With two tints, the
// first strip's then decides all the others', so if that fails, no other choice would have worked.
fn outward_order(neighbors: [Set<Int>]) -> List<Int> {
  claim has_no_repeats(result)

  var reached: List<Int> = [0], seen = Set.of(reached), next = 0
  while next < reached.size {
    invariant has_no_repeats(reached) and every done in reached { seen.has(done) }

    for other in neighbors[reached[next]] {
      if seen.add(other) { reached.push(other) }
    }

    next += 1
  }

  if reached.size != neighbors.size { panic("a window is all in one piece") }
  reached
}

spec fn has_no_repeats(order: [Int]) -> Bool {
  every j in 0..order.size {
    every i in 0..j { order[i] != order[j] }
  }
}
