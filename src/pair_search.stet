// Shows which open panes slant alike, and why, from just the numbers and the lines on a board.
part of solver

// Shows that one of the wanted pairs slants alike, with no pair that it can do without.
pub fn find_pairing(puzzle: Puzzle, board: Board, wanted: [Pair]) -> Pairing? {
  proved require board.is_right_for(puzzle)
  claim if result is some(pairing) { wanted.has(pairing.pair) and pairing.is_true(puzzle) }

  Pairing { pair, rests_on } = try pair_from(puzzle, board, open_pairs(board), wanted)

  // The last pair of the shortest run that's enough has to be needed. Keep it, and look again at
  // those before it.
  var needed = List<Pair>(), spare = copy rests_on
  loop {
    if pair_from(puzzle, board, needed, [pair]) is some(pairing) { return pairing }
    last = List
      .filled_by(spare.size, at => at)
      .partition_point(
        at => pair_from(puzzle, board, copy needed + spare[..at + 1], [pair]) is none
      )
    needed.insert(0, spare[last])
    spare.truncate(last)
  }
}

// Each side that has an open pane on both hands, from its left end or its top.
fn open_pairs(board: Board) -> List<Pair> {
  var pairs = List<Pair>()
  for corner in 0..board.window.corner_count() {
    for quarter in [Quarter.upper_right, :lower_right] {
      pair = Pair { corner, quarter }
      if pair.is_open(board) { pairs.push(pair) }
    }
  }

  pairs
}

// Links each candidate that no V fits, until a wanted pair is linked. A round only relies on the
// rounds before it, so the pair that's found has a shallow explanation.
fn pair_from(puzzle: Puzzle, board: Board, candidates: [Pair], wanted: [Pair]) -> Pairing? {
  proved require board.is_right_for(puzzle)
  claim if result is some(pairing) { wanted.has(pairing.pair) and pairing.is_true(puzzle) }

  var solver = Solver { puzzle, level: :hard, board, alike: UnionFind() }, rests_on = List<Pair>()
  loop {
    var round = List<Pair>()
    for pair in candidates {
      invariant every each in round { each.slants_alike(puzzle) }

      if not solver.links(pair) and solver.no_v_fits(pair.corner, pair.quarter) { round.push(pair) }
    }

    if round.is_empty() { return none }
    for pair in round {
      invariant every each in rests_on { each.slants_alike(puzzle) }

      if solver.link(pair) { rests_on.push(pair) }
    }

    for pair in wanted {
      if solver.links(pair) { return Pairing { pair, rests_on } }
    }
  }
}

fn Solver.links(edit self, pair: Pair) -> Bool {
  claim pair.is_in(@puzzle.window)
  claim if result { pair.slants_alike(@puzzle) }

  (first, second) = pair.panes(@puzzle.window)
  @alike.find(first) == @alike.find(second)
}

// Returns false if a chain already links its panes.
fn Solver.link(edit self, pair: Pair) -> Bool {
  proved require @level is :hard and pair.slants_alike(@puzzle)

  (first, second) = pair.panes(@puzzle.window)
  @alike.union(first, second)
}
