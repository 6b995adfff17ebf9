// Works a puzzle for a reader to follow. Unlike the solver, which sweeps on from where it is, this
// goes back to the top for each step, and takes the simplest kind that it can.
part proofs/walkthrough

import ./board { Board, is_part_of }
import ./maker { Design }
import ./pair { Pair }
import ./puzzle { Puzzle, is_drawn, lines_at }
import ./reader
import ./solver { Level }
import ./step { Count, Step }
import ./window { Diagonal, Quarter, Slant, Window }

const reading_order: List<Quarter> = [:upper_left, :upper_right, :lower_left, :lower_right]

// The steps that fill a design's window.
pub fn steps_of(design: Design) -> List<Step> {
  // A step only draws in open panes, so together they draw each line of the key exactly once.
  claim each_follows(design.puzzle, result)
  claim drawn_by(design.puzzle.window, result) == design.key

  (steps, lines) = work(design.puzzle)
  if lines != design.key { panic("these steps finish any puzzle that the solver does") }
  steps
}

// Each step follows from the numbers and the lines of the steps before it.
spec fn each_follows(puzzle: Puzzle, steps: [Step]) -> Bool {
  last = steps.last() else return true
  earlier = steps[..steps.size - 1]
  each_follows(puzzle, earlier) and last.follows(puzzle, drawn_by(puzzle.window, earlier))
}

spec fn drawn_by(window: Window, steps: [Step]) -> [Slant?] {
  claim result.size == window.corner_count()

  last = steps.last() else return reader.blank(window)
  with_lines(drawn_by(window, steps[..steps.size - 1]), last.lines)
}

spec fn with_lines(so_far: [Slant?], lines: [Diagonal]) -> [Slant?] {
  claim result.size == so_far.size

  last = lines.last() else return so_far
  before = with_lines(so_far, lines[..lines.size - 1])
  if last.pane < before.size { before.with_item_at(last.pane, last.slant) } else { before }
}

// The position of the first step of the kind that a level adds, which is where readers stick.
pub fn sticking_point(steps: [Step], level: Level) -> Int {
  steps.find_where(each => match each.reason {
    :counting(_) => level is :easy
    :avoiding_loop => level is :medium
    :hard(_, _) => level is :hard
  }) else panic("a puzzle needs the step that its level adds")
}

// Takes steps until there are none left, and returns them and their lines. It may panic if the
// puzzle has no answer.
fn work(puzzle: Puzzle) -> (List<Step>, List<Slant?>) {
  claim each_follows(puzzle, result.0) and drawn_by(puzzle.window, result.0) == result.1

  // No step is a guess: each line that's drawn is in every answer.
  claim every answer: List<Slant?> {
    if puzzle.has_answer(answer) { is_part_of(result.1, answer) }
  }

  var board = Board(puzzle.window), steps = List<Step>()
  while next_step(puzzle, edit board) is some(next) {
    invariant each_follows(puzzle, steps) and drawn_by(puzzle.window, steps) == board.lines

    take_step(puzzle, edit board, next)
    steps.push(next)
  }

  (steps, board.lines)
}

fn take_step(puzzle: Puzzle, edit board: Board, next: Step) {
  proved require board.is_right_for(puzzle) and next.follows(puzzle, board.lines)
  claim board.is_right_for(puzzle) and board.lines == with_lines(old board.lines, next.lines)

  prove every answer: List<Slant?> {
    if puzzle.has_answer(answer) {
      every line in next.lines { is_drawn(answer, line) }
    }
  } by {
    a_step_that_follows_is_right(puzzle, board.lines, next, answer)
  }

  for line in next.lines { board.draw(line) }
}

fn next_step(puzzle: Puzzle, edit board: Board) -> Step? {
  proved require board.is_right_for(puzzle)
  claim board.window == old board.window and board.lines == old board.lines
  claim if result is some(found) { found.follows(puzzle, board.lines) }

  counting_step(puzzle, board) else loop_step(edit board) else hard_step(puzzle, board)
}

fn counting_step(puzzle: Puzzle, board: Board) -> Step? {
  proved require board.window == puzzle.window
  claim if result is some(found) { found.follows(puzzle, board.lines) }

  for corner, number in puzzle.numbers {
    missing = (number else continue) - lines_at(board.window, board.lines, corner)
    (count, lines) = settle(corner, missing, open_spokes(board, corner)) else continue
    return Step { reason: :counting(count), lines }
  }

  none
}

fn open_spokes(board: Board, corner: Size) -> List<Diagonal> {
  reading_order
    .filter_map(quarter => board.window.spoke(corner, quarter))
    .filter(spoke => board.is_open(spoke.pane))
}

// The lines that a number forces, if it's still missing this many from these spokes.
fn settle(corner: Size, missing: Int, open: [Diagonal]) -> (Count, List<Diagonal>)? {
  if open.is_empty() {
    none
  } else if missing == 0 {
    (Count { corner, verdict: :has_enough }, open.map(spoke => spoke.flipped()))
  } else if missing == open.size {
    (Count { corner, verdict: :needs_all }, copy open)
  } else {
    none
  }
}

fn loop_step(edit board: Board) -> Step? {
  claim board.window == old board.window and board.lines == old board.lines
  claim every puzzle: Puzzle {
    if result is some(found) and puzzle.window == board.window {
      found.follows(puzzle, board.lines)
    }
  }

  for pane in 0..board.window.corner_count() {
    if not board.is_open(pane) { continue }
    for slant in Slant.all {
      diagonal = Diagonal { pane, slant }
      if board.would_close_loop(diagonal) {
        return Step { reason: :avoiding_loop, lines: [diagonal.flipped()] }
      }
    }
  }

  none
}

// Only open panes are paired. If a pane slants like one that's drawn, then a number that rules out
// their V settles it too, with fewer pairs.
fn hard_step(puzzle: Puzzle, board: Board) -> Step? {
  proved require board.is_right_for(puzzle)
  claim if result is some(found) { found.follows(puzzle, board.lines) }

  var wanted = List<Pair>()
  for corner in 0..puzzle.numbers.size {
    for quarter in Quarter.all {
      pair = Pair { corner, quarter }
      if settle_with(puzzle, board, pair) is not none { wanted.push(pair) }
    }
  }

  pairing = try solver.find_pairing(puzzle, board, wanted)
  (count, lines) = settle_with(puzzle, board, pairing.pair) else panic("the pair was wanted")
  Step { reason: :hard(count, pairing), lines }
}

// The lines that the number at a pair's corner forces, if the pair gives it one line.
fn settle_with(puzzle: Puzzle, board: Board, pair: Pair) -> (Count, List<Diagonal>)? {
  number = try puzzle.numbers[pair.corner]
  if not pair.is_open(board) { return none }
  (first, second) = pair.panes(board.window)
  others =
    open_spokes(board, pair.corner).filter(spoke => spoke.pane != first and spoke.pane != second)
  settle(pair.corner, number - lines_at(board.window, board.lines, pair.corner) - 1, others)
}

pub fn text(puzzle: Puzzle, steps: [Step]) -> Text {
  var all = ""
  for at, shown in steps {
    all.add("{at + 1}. {shown.sentence(puzzle)}\n")
    for ground in shown.grounds(puzzle) { all.add("  {ground}\n") }
  }

  all
}
