// Two neighboring panes, as a hard step names them.
import ./board { Board }
import ./window { Quarter, Window }

// The panes in this quarter of a corner and in the next. The side that they share starts there.
pub data Pair { corner: Size, quarter: Quarter }

pub fn Pair.is_open(self, board: Board) -> Bool {
  board.window.spoke(@corner, @quarter) is some(first)
    and board.window.spoke(@corner, @quarter.clockwise()) is some(second)
    and board.is_open(first.pane)
    and board.is_open(second.pane)
}

// In reading order.
pub fn Pair.panes(self, window: Window) -> (Size, Size) {
  first = window.spoke(@corner, @quarter) else panic("a pair has two panes")
  second = window.spoke(@corner, @quarter.clockwise()) else panic("a pair has two panes")
  (min(first.pane, second.pane), max(first.pane, second.pane))
}

// The ends of the shared side, in reading order.
pub fn Pair.ends(self, window: Window) -> (Size, Size) {
  far_end = window.corner_after(@corner, @quarter)
  (min(@corner, far_end), max(@corner, far_end))
}

// Why a pair's panes slant alike: a chain of the pairs that it rests on links them. No V fits any
// of those, given the ones before it.
pub data Pairing { pair: Pair, rests_on: List<Pair> }
