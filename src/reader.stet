// What a reader can do by counting and by avoiding loops, in any order. The claims about
// levels are stated in these terms. None of this runs, and it uses nothing of the solver's.
part proofs/reader

import ./board { is_part_of }
import ./puzzle { Puzzle, ends_are_joined, fills, lines_at }
import ./window { Diagonal, Quarter, Slant, Window }

pub type Skill = counting | counting_and_loops

// Why a line has to be drawn. The first two name a corner, and where the line's pane is from it.
pub type Rule =
  | has_enough(Size, Quarter)
  | needs_all(Size, Quarter)
  | other_would_loop
  | slants_alike

// A single line. A printed step (step.stet) may draw several, and is kept apart from these terms.
pub data Deduction { line: Diagonal, rule: Rule }

pub spec data Work { deductions: List<Deduction> }

// Some series of deductions draws a line in every pane.
pub spec fn can_finish(puzzle: Puzzle, skill: Skill) -> Bool {
  any work: Work {
    fills(puzzle.window, after_deductions(puzzle, skill, work.deductions))
  }
}

// The drawing starts blank, and a deduction whose rule doesn't apply draws nothing.
pub spec fn after_deductions(puzzle: Puzzle, skill: Skill, deductions: [Deduction]) -> [Slant?] {
  claim result.size == puzzle.window.corner_count()

  last = deductions.last() else return blank(puzzle.window)
  lines = after_deductions(puzzle, skill, deductions[..deductions.size - 1])
  if may_take(puzzle, skill, lines, last) {
    lines.with_item_at(last.line.pane, last.line.slant)
  } else {
    lines
  }
}

pub spec fn blank(window: Window) -> [Slant?] {
  claim result.size == window.corner_count() and every line in result { line is none }

  no_line: Slant? = none
  range_list(0, window.corner_count()).map(_ => no_line)
}

pub spec fn may_take(puzzle: Puzzle, skill: Skill, lines: [Slant?], deduction: Deduction) -> Bool {
  window = puzzle.window
  is_open(window, lines, deduction.line.pane) and match deduction.rule {
    // A number that has all its lines turns the others away.
    :has_enough(corner, quarter) => window.spoke(corner, quarter) == deduction.line.flipped()
      and puzzle.numbers.get(corner) is some(some(number))
      and number == lines_at(window, lines, corner)
    // One that needs all its open panes takes them.
    :needs_all(corner, quarter) => window.spoke(corner, quarter) == deduction.line
      and puzzle.numbers.get(corner) is some(some(number))
      and number == lines_at(window, lines, corner) + open_panes_at(window, lines, corner)
    // If two corners are already connected, a pane between them takes its other diagonal.
    :other_would_loop =>
      skill is :counting_and_loops and ends_are_joined(window, lines, deduction.line.flipped())
    // This is the hard level's step, which neither skill includes.
    :slants_alike => false
  }
}

pub spec fn is_open(window: Window, lines: [Slant?], pane: Size) -> Bool {
  window.has_pane(pane) and pane < lines.size and lines[pane] is none
}

pub spec fn open_panes_at(window: Window, lines: [Slant?], corner: Size) -> Int {
  open_along(window, lines, window.spoke(corner, :upper_left))
    + open_along(window, lines, window.spoke(corner, :upper_right))
    + open_along(window, lines, window.spoke(corner, :lower_right))
    + open_along(window, lines, window.spoke(corner, :lower_left))
}

pub spec fn open_along(window: Window, lines: [Slant?], spoke: Diagonal?) -> Int {
  if spoke is some(diagonal) and is_open(window, lines, diagonal.pane) { 1 } else { 0 }
}

// Some series of deductions draws just these lines.
pub spec fn can_draw(puzzle: Puzzle, skill: Skill, lines: [Slant?]) -> Bool {
  opaque
  any work: Work { after_deductions(puzzle, skill, work.deductions) == lines }
}

pub spec fn is_stuck(puzzle: Puzzle, skill: Skill, lines: [Slant?]) -> Bool {
  every deduction: Deduction { not may_take(puzzle, skill, lines, deduction) }
}
