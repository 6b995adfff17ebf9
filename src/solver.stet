// Solves a puzzle as a reader would: a step at a time, and never by guessing.
part pair_search, proofs/solver

import graph { UnionFind }
import ./board { Board, is_part_of }
import ./pair { Pair, Pairing }
import ./puzzle { Number, Puzzle, ends_are_joined, fills, is_drawn, lines_along, lines_at }
import ./reader {
  Deduction, Rule, Skill, can_draw, can_finish, is_stuck, may_take, open_along, open_panes_at,
}
import ./window { Diagonal, Quarter, Slant, Window }

// Each level allows the steps of the one before it, and one more kind. All of them allow counting.
pub table Level | avoids_loops: Bool | pairs_panes: Bool {
  easy          | false              | false
  medium        | true               | false
  hard          | true               | true
}

spec fn Level.skill(self) -> Skill {
  if self is :easy { :counting } else { :counting_and_loops }
}

// Returns the lines that this level's steps can find. It may panic if the puzzle has no answer.
pub fn deduce(puzzle: Puzzle, level: Level) -> List<Slant?> {
  // No step is a guess: each line that's found is in every answer.
  claim every answer: List<Slant?> {
    if puzzle.has_answer(answer) { is_part_of(result, answer) }
  }

  // Below the hard level, it takes only a reader's steps, and stops only when none is left.
  claim is_within_reach(puzzle, level, result)
  claim level is :hard or is_stuck(puzzle, level.skill(), result)

  blank = Board(puzzle.window)
  proof reader.a_reader_starts_blank(puzzle, level.skill(), blank.lines)
  var solver = Solver { puzzle, level, board: blank, alike: UnionFind() }
  var unsettled = List.filled_by(puzzle.window.corner_count(), corner => Size(corner))
  loop {
    invariant every corner: Size {
      open_panes_at(puzzle.window, solver.board.lines, corner) == 0 or unsettled.has(corner)
    }

    steps_before = solver.step_count
    solver.sweep(unsettled)
    if solver.step_count == steps_before { return solver.board.lines }

    // Sweeping back and forth follows a chain of steps quickly, whichever way it runs.
    unsettled.retain(corner => solver.has_open_pane_at(corner))
    unsettled.reverse()
  }
}

pub fn solves(puzzle: Puzzle, level: Level) -> Bool {
  claim if result { puzzle.has_at_most_one_answer() }
  claim every answer: List<Slant?> {
    if puzzle.has_answer(answer) and level is not :hard {
      result == can_finish(puzzle, level.skill())
    }
  }

  lines = deduce(puzzle, level)
  prove every answer: List<Slant?> {
    if puzzle.has_answer(answer) and level is not :hard and can_finish(puzzle, level.skill()) {
      fills(puzzle.window, lines)
    }
  } by {
    reader.if_one_reader_is_stuck_none_can_finish(puzzle, level.skill(), answer, lines)
  }

  every pane, line in lines { line is not none or not puzzle.window.has_pane(pane) }
}

// Panes that are in one set of `alike` must have the same slant, whichever that turns out to be.
type Solver { puzzle: Puzzle, level: Level, board: Board, alike: UnionFind, step_count: Int = 0 }
  claim @board.window == @puzzle.window
  claim every answer: List<Slant?> {
    if @puzzle.has_answer(answer) {
      is_part_of(@board.lines, answer) and slant_alike(@alike, answer)
    }
  }
  claim @level is :hard or every pane: Int { @alike.smallest_in_set(pane) == pane }
  claim is_within_reach(@puzzle, @level, @board.lines)
  claim every method { @follows(old self) }

// A solver only adds lines, and counts a step whenever it does.
spec fn Solver.follows(self, earlier: Solver) -> Bool {
  @puzzle == earlier.puzzle
    and @level == earlier.level
    and is_part_of(earlier.board.lines, @board.lines)
    and @step_count >= earlier.step_count
    and (@step_count > earlier.step_count or @board.lines == earlier.board.lines)
}

spec fn slant_alike(sets: UnionFind, lines: [Slant?]) -> Bool {
  every a in 0..lines.size {
    every b in 0..lines.size {
      if sets.smallest_in_set(a) == sets.smallest_in_set(b) { lines[a] == lines[b] }
    }
  }
}

fn Solver.has_open_pane_at(self, corner: Size) -> Bool {
  Quarter.all.any(
    quarter => @puzzle.window.spoke(corner, quarter) is some(spoke) and @board.is_open(spoke.pane)
  )
}

// Tries each kind of step once at each of these corners, and in the pane that has its number.
fn Solver.sweep(edit self, places: [Size]) {
  claim if @level is not :hard and @step_count == old @step_count {
    every place in places { has_no_step_at(@puzzle, @level, @board.lines, place) }
  }

  for place in places {
    invariant @follows(old self)

    @count_at(place)
    if @level.avoids_loops { @avoid_loop(place) }
    if @level.pairs_panes {
      for quarter in Quarter.all { @pair_up(place, quarter) }
    }
  }
}

// The rule is only for the proof.
fn Solver.draw(edit self, line: Diagonal, rule: Rule) {
  proved require every answer: List<Slant?> {
    if @puzzle.has_answer(answer) { is_drawn(answer, line) }
  }

  proved require if @level is not :hard and is_answerable(@puzzle) {
    may_take(@puzzle, @level.skill(), @board.lines, Deduction { line, rule })
  }

  proof reader.a_reader_can_go_on(@puzzle, @level.skill(), @board.lines, Deduction { line, rule })

  @board.draw(line)
  @step_count += 1
}

// The fewest and the most lines that some of a corner's spokes may turn out to have.
data Tally { least: Int, most: Int }

spec fn Tally.allows(self, count: Int) -> Bool { @least <= count <= @most }

fn Tally.plus(self, other: Tally) -> Tally {
  Tally { least: @least + other.least, most: @most + other.most }
}

fn Solver.tally(self, spoke: Diagonal?) -> Tally {
  claim every answer: List<Slant?> {
    if @puzzle.has_answer(answer) { result.allows(lines_along(answer, spoke)) }
  }

  drawn = lines_along(@board.lines, spoke)
  is_open = spoke is some(diagonal) and @board.is_open(diagonal.pane)
  Tally { least: drawn, most: if is_open { 1 } else { drawn } }
}

// A line turns away from a number that has enough without it, and touches one that would fall
// short.
fn Solver.count_at(edit self, corner: Size) {
  claim if @level is not :hard and @step_count == old @step_count {
    counting_is_no_help(@puzzle, @board.lines, corner)
  }

  number = @puzzle.numbers[corner] else return
  for quarter in Quarter.all {
    spoke = @puzzle.window.spoke(corner, quarter) else continue
    if not @board.is_open(spoke.pane) { continue }
    others = @tally_except(corner, quarter)
    if others.least >= number {
      @draw(spoke.flipped(), :has_enough(corner, quarter))
    } else if others.most < number {
      @draw(spoke, :needs_all(corner, quarter))
    }
  }
}

// Tallies the three spokes of a corner that aren't in this quarter.
fn Solver.tally_except(edit self, corner: Size, quarter: Quarter) -> Tally {
  claim every answer: List<Slant?> {
    if @puzzle.has_answer(answer) {
      result.allows(
        lines_at(@puzzle.window, answer, corner)
          - lines_along(answer, @puzzle.window.spoke(corner, quarter))
      )
    }
  }

  claim @level is :hard or result.is_plain_count(@puzzle.window, @board.lines, corner, quarter)

  // The middle one of the three may slant like either of the others.
  (first, middle, last) = (quarter.clockwise(), quarter.opposite(), quarter.opposite().clockwise())
  one_way = @tally_pair(corner, first).plus(@tally(@puzzle.window.spoke(corner, last)))
  other_way = @tally_pair(corner, middle).plus(@tally(@puzzle.window.spoke(corner, first)))
  Tally { least: max(one_way.least, other_way.least), most: min(one_way.most, other_way.most) }
}

// Tallies a corner's spokes in this quarter and the next. Their panes share a side, so if they
// slant alike, exactly one of them touches the corner.
fn Solver.tally_pair(edit self, corner: Size, quarter: Quarter) -> Tally {
  claim every answer: List<Slant?> {
    if @puzzle.has_answer(answer) {
      result.allows(pair_lines(@puzzle.window, answer, corner, quarter))
    }
  }

  first = @puzzle.window.spoke(corner, quarter)
  second = @puzzle.window.spoke(corner, quarter.clockwise())
  if first is some(a) and second is some(b) and @alike.find(a.pane) == @alike.find(b.pane) {
    return Tally { least: 1, most: 1 }
  }

  @tally(first).plus(@tally(second))
}

spec fn pair_lines(window: Window, lines: [Slant?], corner: Size, quarter: Quarter) -> Int {
  lines_along(lines, window.spoke(corner, quarter))
    + lines_along(lines, window.spoke(corner, quarter.clockwise()))
}

// If one of a pane's diagonals would close a loop, it has the other.
fn Solver.avoid_loop(edit self, pane: Size) {
  proved require @level is not :easy
  claim if @step_count == old @step_count { loops_are_no_help(@puzzle.window, @board.lines, pane) }

  for slant in Slant.all {
    diagonal = Diagonal { pane, slant }
    if @board.is_open(pane) and @board.would_close_loop(diagonal) {
      @draw(diagonal.flipped(), :other_would_loop)
    }
  }
}

// Notes whether the panes in this quarter and the next must slant alike. If they must, the first
// copies the second's line. The same pair is met the other way round at the far end of their side.
fn Solver.pair_up(edit self, corner: Size, quarter: Quarter) {
  proved require @level is :hard

  a = @puzzle.window.spoke(corner, quarter)?.pane else return
  b = @puzzle.window.spoke(corner, quarter.clockwise())?.pane else return
  if not @board.is_open(a) { return }

  if @no_v_fits(corner, quarter) and @alike.union(a, b) { @step_count += 1 }
  if @board.lines[b] is some(slant) and @alike.find(a) == @alike.find(b) {
    @draw(Diagonal { pane: a, slant }, :slants_alike)
  }
}

// If the panes in this quarter and the next differed, their lines would make a V, with its point at
// one end of the side that they share.
fn Solver.no_v_fits(edit self, corner: Size, quarter: Quarter) -> Bool {
  claim if result and Pair { corner, quarter }.is_in(@puzzle.window) {
    Pair { corner, quarter }.slants_alike(@puzzle)
  }

  far_end = @puzzle.window.corner_after(corner, quarter)
  not @may_make_v(corner, quarter) and not @may_make_v(far_end, quarter.opposite())
}

// Whether the numbers let the panes in this quarter and the next both touch the corner. Neither
// would then touch the far end of the side that they share.
fn Solver.may_make_v(edit self, corner: Size, quarter: Quarter) -> Bool {
  claim every answer: List<Slant?> {
    if @puzzle.has_answer(answer) and pair_lines(@puzzle.window, answer, corner, quarter) == 2 {
      result
    }
  }

  far_end = @puzzle.window.corner_after(corner, quarter)
  @pair_may_give(corner, quarter, 2) and @pair_may_give(far_end, quarter.opposite(), 0)
}

// Whether a corner can take this many lines from the panes in this quarter and the next.
fn Solver.pair_may_give(edit self, corner: Size, quarter: Quarter, count: Number) -> Bool {
  number = @puzzle.numbers[corner] else return true
  others = @tally_pair(corner, quarter.opposite())
  others.least <= number - count <= others.most
}
