// One step of a worked puzzle, and its wording.
import ./names
import ./puzzle { Puzzle }
import ./window { Diagonal }

pub table Verdict | words: Literal {
  has_enough      | "has all its lines"
  needs_all       | "needs all its open panes"
}

// What counting shows about the number at a corner.
pub data Count { corner: Size, verdict: Verdict }

pub type Reason = counting(Count) | avoiding_loop

// The lines are in their panes' reading order.
pub data Step { reason: Reason, lines: List<Diagonal> }

pub fn Step.sentence(self, puzzle: Puzzle) -> Text {
  window = puzzle.window
  why = match @reason {
    :counting(count) => "The {number_at(puzzle, count.corner)} {count.verdict.words}"
    :avoiding_loop => "{names.line(window, @lines[0].flipped())} would close a loop"
  }

  "{why}: draw {@lines.map(line => names.line(window, line)).join(", ")}."
}

fn number_at(puzzle: Puzzle, corner: Size) -> Text {
  number = puzzle.numbers[corner] else panic("a step only names corners that have numbers")
  "{number} at {names.corner(puzzle.window, corner)}"
}
