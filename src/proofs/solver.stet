// Why the easy and medium solvers find just what a reader could.
part of solver

spec fn is_answerable(puzzle: Puzzle) -> Bool {
  any answer: List<Slant?> { puzzle.has_answer(answer) }
}

// This says nothing of the hard level, whose extra steps aren't defined apart from the solver.
spec fn is_within_reach(puzzle: Puzzle, level: Level, lines: [Slant?]) -> Bool {
  if level is not :hard and is_answerable(puzzle) { can_draw(puzzle, level.skill(), lines) }
}

spec fn has_no_step_at(puzzle: Puzzle, level: Level, lines: [Slant?], place: Size) -> Bool {
  counting_is_no_help(puzzle, lines, place)
    and (level is :easy or loops_are_no_help(puzzle.window, lines, place))
}

spec fn counting_is_no_help(puzzle: Puzzle, lines: [Slant?], corner: Size) -> Bool {
  (drawn, open) =
    (lines_at(puzzle.window, lines, corner), open_panes_at(puzzle.window, lines, corner))
  if puzzle.numbers.get(corner) is some(some(number)) { open == 0 or drawn < number < drawn + open }
}

spec fn loops_are_no_help(window: Window, lines: [Slant?], pane: Size) -> Bool {
  if reader.is_open(window, lines, pane) {
    not ends_are_joined(window, lines, Diagonal { pane, slant: :falling })
      and not ends_are_joined(window, lines, Diagonal { pane, slant: :rising })
  }
}

// It has the lines and the open panes of the spokes outside this quarter, and knows nothing more.
spec fn Tally.is_plain_count(
  self,
  window: Window,
  lines: [Slant?],
  corner: Size,
  quarter: Quarter,
) -> Bool {
  spoke = window.spoke(corner, quarter)
  @least == lines_at(window, lines, corner) - lines_along(lines, spoke)
    and @most == @least + open_panes_at(window, lines, corner) - open_along(window, lines, spoke)
}
