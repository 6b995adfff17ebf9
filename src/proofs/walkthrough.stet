// Why a step whose reason is true only draws lines of the answer.
part of walkthrough

proof fn a_step_that_follows_is_right(
  puzzle: Puzzle,
  so_far: [Slant?],
  next: Step,
  answer: [Slant?],
) {
  require puzzle.has_answer(answer), is_part_of(so_far, answer), next.follows(puzzle, so_far)
  claim every line in next.lines { is_drawn(answer, line) }

  if next.reason is :avoiding_loop {
    other = next.lines[0].flipped()
    if is_drawn(answer, other) { board.closes_loop(puzzle.window, so_far, answer, other) }
  }
}
