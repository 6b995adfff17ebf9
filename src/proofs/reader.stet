// What follows from a reader's deductions.
part of reader

pub proof fn if_one_reader_is_stuck_none_can_finish(
  puzzle: Puzzle,
  skill: Skill,
  answer: [Slant?],
  stuck: [Slant?],
) {
  require puzzle.has_answer(answer), is_part_of(stuck, answer), is_stuck(puzzle, skill, stuck)
  claim fills(puzzle.window, stuck) or not can_finish(puzzle, skill)

  prove every work: Work {
    is_part_of(after_deductions(puzzle, skill, work.deductions), stuck)
  } by {
    no_reader_gets_further(puzzle, skill, answer, stuck, work.deductions)
  }
}

// Their order doesn't matter: if one reader is stuck, no other finds a line that they lack.
proof fn no_reader_gets_further(
  puzzle: Puzzle,
  skill: Skill,
  answer: [Slant?],
  stuck: [Slant?],
  deductions: [Deduction],
) {
  require puzzle.has_answer(answer), is_part_of(stuck, answer), is_stuck(puzzle, skill, stuck)
  claim is_part_of(after_deductions(puzzle, skill, deductions), stuck)

  if deductions.last() is some(last) {
    earlier = deductions[..deductions.size - 1]
    no_reader_gets_further(puzzle, skill, answer, stuck, earlier)
    if may_take(puzzle, skill, after_deductions(puzzle, skill, earlier), last) {
      deduction_was_made(
        puzzle,
        skill,
        answer,
        stuck,
        after_deductions(puzzle, skill, earlier),
        last,
      )
    }
  }
}

// A rule still applies when more of the answer is drawn.
proof fn deduction_was_made(
  puzzle: Puzzle,
  skill: Skill,
  answer: [Slant?],
  stuck: [Slant?],
  lines: [Slant?],
  deduction: Deduction,
) {
  require puzzle.has_answer(answer), is_part_of(stuck, answer), is_part_of(lines, stuck)
  require may_take(puzzle, skill, lines, deduction), not may_take(puzzle, skill, stuck, deduction)
  claim stuck[deduction.line.pane] == deduction.line.slant

  if deduction.rule is :other_would_loop {
    other = deduction.line.flipped()
    board.joined_in_whole(
      puzzle.window,
      lines,
      stuck,
      puzzle.window.ends(other).0,
      puzzle.window.ends(other).1,
    )
    if answer[other.pane] == other.slant { board.closes_loop(puzzle.window, lines, answer, other) }
  }
}

proof fn work_draws(puzzle: Puzzle, skill: Skill, work: Work, lines: [Slant?]) {
  require after_deductions(puzzle, skill, work.deductions) == lines
  claim can_draw(puzzle, skill, lines)
}

pub proof fn a_reader_starts_blank(puzzle: Puzzle, skill: Skill, lines: [Slant?]) {
  require lines.size == puzzle.window.corner_count(), every line in lines { line is none }
  claim can_draw(puzzle, skill, lines)

  work_draws(puzzle, skill, Work { deductions: [] }, lines)
}

pub proof fn a_reader_can_go_on(
  puzzle: Puzzle,
  skill: Skill,
  lines: [Slant?],
  deduction: Deduction,
) {
  claim if can_draw(puzzle, skill, lines) and may_take(puzzle, skill, lines, deduction) {
    can_draw(puzzle, skill, lines.with_item_at(deduction.line.pane, deduction.line.slant))
  }

  prove every work: Work {
    if after_deductions(puzzle, skill, work.deductions) == lines
        and may_take(puzzle, skill, lines, deduction) {
      can_draw(puzzle, skill, lines.with_item_at(deduction.line.pane, deduction.line.slant))
    }
  } by {
    work_draws(
      puzzle,
      skill,
      Work { deductions: work.deductions + [deduction] },
      lines.with_item_at(deduction.line.pane, deduction.line.slant),
    )
  }
}
