// Works a puzzle for a reader to follow. Unlike the solver, which sweeps on from where it is, this
// goes back to the top for each step, and takes the simplest kind that it can.
import ./board { Board }
import ./puzzle { Puzzle, lines_at }
import ./step { Count, Step }
import ./window { Diagonal, Quarter, Slant }

const reading_order: List<Quarter> = [:upper_left, :upper_right, :lower_left, :lower_right]

// Takes steps until there are none left. It may panic if the puzzle has no answer.
fn work(puzzle: Puzzle) -> List<Step> {
  var board = Board(puzzle.window), steps = List<Step>()
  while next_step(puzzle, edit board) is some(next) {
    for line in next.lines { board.draw(line) }
    steps.push(next)
  }

  steps
}

fn next_step(puzzle: Puzzle, edit board: Board) -> Step? {
  counting_step(puzzle, board) else loop_step(edit board)
}

fn counting_step(puzzle: Puzzle, board: Board) -> Step? {
  for corner, number in puzzle.numbers {
    missing = (number else continue) - lines_at(board.window, board.lines, corner)
    (count, lines) = settle(corner, missing, open_spokes(board, corner)) else continue
    return Step { reason: :counting(count), lines }
  }

  none
}

fn open_spokes(board: Board, corner: Size) -> List<Diagonal> {
  reading_order
    .filter_map(quarter => board.window.spoke(corner, quarter))
    .filter(spoke => board.is_open(spoke.pane))
}

// The lines that a number forces, if it's still missing this many from these spokes.
fn settle(corner: Size, missing: Int, open: [Diagonal]) -> (Count, List<Diagonal>)? {
  if open.is_empty() {
    none
  } else if missing == 0 {
    (Count { corner, verdict: :has_enough }, open.map(spoke => spoke.flipped()))
  } else if missing == open.size {
    (Count { corner, verdict: :needs_all }, copy open)
  } else {
    none
  }
}

fn loop_step(edit board: Board) -> Step? {
  for pane in 0..board.window.corner_count() {
    if not board.is_open(pane) { continue }
    for slant in Slant.all {
      diagonal = Diagonal { pane, slant }
      if board.would_close_loop(diagonal) {
        return Step { reason: :avoiding_loop, lines: [diagonal.flipped()] }
      }
    }
  }

  none
}

// The lines of text for the step with this number.
pub fn wording(puzzle: Puzzle, number: Int, shown: Step) -> List<Text> {
  ["{number}. {shown.sentence(puzzle)}"]
}

pub fn text(puzzle: Puzzle, steps: [Step]) -> Text {
  var all = ""
  for at, shown in steps {
    for line in wording(puzzle, at + 1, shown) { all.add("{line}\n") }
  }

  all
}
