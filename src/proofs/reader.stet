// What follows from a reader's steps.
part of reader

pub proof fn if_one_reader_is_stuck_none_can_finish(
  puzzle: Puzzle,
  skill: Skill,
  answer: [Slant?],
  stuck: [Slant?],
) {
  require puzzle.has_answer(answer), is_part_of(stuck, answer), is_stuck(puzzle, skill, stuck)
  claim fills(puzzle.window, stuck) or not can_finish(puzzle, skill)

  prove every work: Work { is_part_of(after_steps(puzzle, skill, work.steps), stuck) } by {
    no_reader_gets_further(puzzle, skill, answer, stuck, work.steps)
  }
}

// The order of steps doesn't matter: if one reader is stuck, no other finds a line that they lack.
proof fn no_reader_gets_further(
  puzzle: Puzzle,
  skill: Skill,
  answer: [Slant?],
  stuck: [Slant?],
  steps: [Step],
) {
  require puzzle.has_answer(answer), is_part_of(stuck, answer), is_stuck(puzzle, skill, stuck)
  claim is_part_of(after_steps(puzzle, skill, steps), stuck)

  if steps.last() is some(last) {
    earlier = steps[..steps.size - 1]
    no_reader_gets_further(puzzle, skill, answer, stuck, earlier)
    if may_take(puzzle, skill, after_steps(puzzle, skill, earlier), last) {
      step_was_taken(puzzle, skill, answer, stuck, after_steps(puzzle, skill, earlier), last)
    }
  }
}

// A step's reason still holds when more of the answer is drawn.
proof fn step_was_taken(
  puzzle: Puzzle,
  skill: Skill,
  answer: [Slant?],
  stuck: [Slant?],
  lines: [Slant?],
  step: Step,
) {
  require puzzle.has_answer(answer), is_part_of(stuck, answer), is_part_of(lines, stuck)
  require may_take(puzzle, skill, lines, step), not may_take(puzzle, skill, stuck, step)
  claim stuck[step.line.pane] == step.line.slant

  if step.reason is :other_would_loop {
    other = step.line.flipped()
    board.joined_in_whole(
      puzzle.window,
      lines,
      stuck,
      puzzle.window.ends(other).0,
      puzzle.window.ends(other).1,
    )
    if answer[other.pane] == other.slant { board.closes_loop(puzzle.window, lines, answer, other) }
  }
}

proof fn work_draws(puzzle: Puzzle, skill: Skill, work: Work, lines: [Slant?]) {
  require after_steps(puzzle, skill, work.steps) == lines
  claim can_draw(puzzle, skill, lines)
}

pub proof fn a_reader_starts_blank(puzzle: Puzzle, skill: Skill, lines: [Slant?]) {
  require lines.size == puzzle.window.corner_count(), every line in lines { line is none }
  claim can_draw(puzzle, skill, lines)

  work_draws(puzzle, skill, Work { steps: [] }, lines)
}

pub proof fn a_reader_can_go_on(puzzle: Puzzle, skill: Skill, lines: [Slant?], step: Step) {
  claim if can_draw(puzzle, skill, lines) and may_take(puzzle, skill, lines, step) {
    can_draw(puzzle, skill, lines.with_item_at(step.line.pane, step.line.slant))
  }

  prove every work: Work {
    if after_steps(puzzle, skill, work.steps) == lines and may_take(puzzle, skill, lines, step) {
      can_draw(puzzle, skill, lines.with_item_at(step.line.pane, step.line.slant))
    }
  } by {
    work_draws(
      puzzle,
      skill,
      Work { steps: work.steps + [step] },
      lines.with_item_at(step.line.pane, step.line.slant),
    )
  }
}
