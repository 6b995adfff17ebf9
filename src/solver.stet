// Solves a puzzle as a reader would: a step at a time, and never by guessing.
import ./board { Board, is_part_of }
import ./puzzle { Puzzle, fills, is_drawn, lines_along, lines_at }
import ./window { Diagonal, Quarter, Slant }

// Each level allows the steps of the one before it, and one more kind. All of them allow counting.
pub table Level | avoids_loops: Bool {
  easy          | false
  medium        | true
}

// Returns the lines that this level's steps can find. It may panic if the puzzle has no answer.
pub fn deduce(puzzle: Puzzle, level: Level) -> List<Slant?> {
  // No step is a guess: each line that's found is in every answer.
  claim every answer: List<Slant?> {
    if puzzle.has_answer(answer) { is_part_of(result, answer) }
  }

  var solver = Solver { puzzle, board: Board(puzzle.window) }
  loop {
    invariant solver.puzzle == puzzle

    steps_before = solver.step_count
    solver.sweep(level)
    if solver.step_count == steps_before { return solver.board.lines }
  }
}

pub fn solves(puzzle: Puzzle, level: Level) -> Bool {
  claim if result { puzzle.has_at_most_one_answer() }

  lines = deduce(puzzle, level)
  every pane, line in lines { line is not none or not puzzle.window.has_pane(pane) }
}

type Solver { puzzle: Puzzle, board: Board, step_count: Int = 0 }
  claim @board.window == @puzzle.window
  claim every answer: List<Slant?> {
    if @puzzle.has_answer(answer) { is_part_of(@board.lines, answer) }
  }

// Tries each kind of step once at each place.
fn Solver.sweep(edit self, level: Level) {
  claim @puzzle == old @puzzle

  for place in 0..@puzzle.window.corner_count() {
    @count_at(place)
    if level.avoids_loops { @avoid_loop(place) }
  }
}

fn Solver.draw(edit self, diagonal: Diagonal) {
  proved require every answer: List<Slant?> {
    if @puzzle.has_answer(answer) { is_drawn(answer, diagonal) }
  }

  claim @puzzle == old @puzzle

  @board.draw(diagonal)
  @step_count += 1
}

// The fewest and the most lines that some of a corner's spokes may turn out to have.
data Tally { least: Int, most: Int }

spec fn Tally.allows(self, count: Int) -> Bool { @least <= count <= @most }

fn Tally.plus(self, other: Tally) -> Tally {
  Tally { least: @least + other.least, most: @most + other.most }
}

fn Solver.tally(self, spoke: Diagonal?) -> Tally {
  claim every answer: List<Slant?> {
    if @puzzle.has_answer(answer) { result.allows(lines_along(answer, spoke)) }
  }

  drawn = lines_along(@board.lines, spoke)
  is_open = spoke is some(diagonal) and @board.is_open(diagonal.pane)
  Tally { least: drawn, most: if is_open { 1 } else { drawn } }
}

// A line turns away from a number that has enough without it, and touches one that would fall
// short.
fn Solver.count_at(edit self, corner: Size) {
  claim @puzzle == old @puzzle

  number = @puzzle.numbers[corner] else return
  for quarter in Quarter.all {
    spoke = @puzzle.window.spoke(corner, quarter) else continue
    if not @board.is_open(spoke.pane) { continue }
    others = @tally_except(corner, quarter)
    if others.least >= number {
      @draw(spoke.flipped())
    } else if others.most < number {
      @draw(spoke)
    }
  }
}

// Tallies the three spokes of a corner that aren't in this quarter.
fn Solver.tally_except(self, corner: Size, quarter: Quarter) -> Tally {
  claim every answer: List<Slant?> {
    if @puzzle.has_answer(answer) {
      result.allows(
        lines_at(@puzzle.window, answer, corner)
          - lines_along(answer, @puzzle.window.spoke(corner, quarter))
      )
    }
  }

  next = @puzzle.window.spoke(corner, quarter.clockwise())
  opposite = @puzzle.window.spoke(corner, quarter.opposite())
  previous = @puzzle.window.spoke(corner, quarter.opposite().clockwise())
  @tally(next).plus(@tally(opposite)).plus(@tally(previous))
}

// If one of a pane's diagonals would close a loop, it has the other.
fn Solver.avoid_loop(edit self, pane: Size) {
  claim @puzzle == old @puzzle

  for slant in Slant.all {
    diagonal = Diagonal { pane, slant }
    if @board.is_open(pane) and @board.would_close_loop(diagonal) { @draw(diagonal.flipped()) }
  }
}
