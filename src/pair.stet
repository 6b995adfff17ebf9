// Two neighboring panes, as a hard step names them.
import ./board { Board }
import ./puzzle { Puzzle }
import ./reader
import ./window { Diagonal, Quarter, Slant, Window }

// The panes in this quarter of a corner and in the next. The side that they share starts there.
pub data Pair { corner: Size, quarter: Quarter }

pub spec fn Pair.is_in(self, window: Window) -> Bool {
  window.spoke(@corner, @quarter) is not none
    and window.spoke(@corner, @quarter.clockwise()) is not none
}

pub fn Pair.is_open(self, board: Board) -> Bool {
  board.window.spoke(@corner, @quarter) is some(first)
    and board.window.spoke(@corner, @quarter.clockwise()) is some(second)
    and board.is_open(first.pane)
    and board.is_open(second.pane)
}

// Its panes are open, and none of these lines is in one of them.
pub spec fn Pair.is_open_beside(self, window: Window, so_far: [Slant?], lines: [Diagonal]) -> Bool {
  window.spoke(@corner, @quarter) is some(first)
    and window.spoke(@corner, @quarter.clockwise()) is some(second)
    and reader.is_open(window, so_far, first.pane)
    and reader.is_open(window, so_far, second.pane)
    and every line in lines { line.pane != first.pane and line.pane != second.pane }
}

// Its panes have the same slant in every answer.
pub spec fn Pair.slants_alike(self, puzzle: Puzzle) -> Bool {
  puzzle.window.spoke(@corner, @quarter) is some(first)
    and puzzle.window.spoke(@corner, @quarter.clockwise()) is some(second)
    and every answer: List<Slant?> {
      if puzzle.has_answer(answer) { answer[first.pane] == answer[second.pane] }
    }
}

// In reading order.
pub fn Pair.panes(self, window: Window) -> (Size, Size) {
  first = window.spoke(@corner, @quarter) else panic("a pair has two panes")
  second = window.spoke(@corner, @quarter.clockwise()) else panic("a pair has two panes")
  (min(first.pane, second.pane), max(first.pane, second.pane))
}

// The ends of the shared side, in reading order.
pub fn Pair.ends(self, window: Window) -> (Size, Size) {
  far_end = window.corner_after(@corner, @quarter)
  (min(@corner, far_end), max(@corner, far_end))
}

// Why a pair's panes slant alike: a chain of the pairs that it rests on links them. No V fits any
// of those, given the ones before it.
pub data Pairing { pair: Pair, rests_on: List<Pair> }

pub spec fn Pairing.is_true(self, puzzle: Puzzle) -> Bool {
  @pair.slants_alike(puzzle) and every ground in @rests_on { ground.slants_alike(puzzle) }
}
