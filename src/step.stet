// One step of a worked puzzle, and its wording.
import ./names
import ./pair { Pair, Pairing }
import ./puzzle { Puzzle }
import ./window { Diagonal, Window }

pub table Verdict | words: Literal {
  has_enough      | "has all its lines"
  needs_all       | "needs all its open panes"
}

// What counting shows about the number at a corner.
pub data Count { corner: Size, verdict: Verdict }

// A hard step counts with a pair that slants alike, and so gives the number exactly one line.
pub type Reason = counting(Count) | avoiding_loop | hard(Count, Pairing)

// The lines are in their panes' reading order.
pub data Step { reason: Reason, lines: List<Diagonal> }

pub fn Step.sentence(self, puzzle: Puzzle) -> Text {
  window = puzzle.window
  why = match @reason {
    :counting(count) => "The {number_at(puzzle, count.corner)} {count.verdict.words}"
    :avoiding_loop => "{names.line(window, @lines[0].flipped())} would close a loop"
    :hard(count, pairing) => "{panes_of(window, pairing.pair)} give one line, "
      + "so the {number_at(puzzle, count.corner)} {count.verdict.words}"
  }

  "{why}: draw {@lines.map(line => names.line(window, line)).join(", ")}."
}

// A sentence for each pair that the step rests on.
pub fn Step.grounds(self, puzzle: Puzzle) -> List<Text> {
  :hard(_, pairing) = @reason else return []
  pairing.rests_on.map(pair => {
    numbers = numbered_ends(puzzle, pair).map(corner => "the {number_at(puzzle, corner)}")
    "{panes_of(puzzle.window, pair)} slant alike: no V fits {numbers.join(" and ")}."
  })
}

// The panes that its sentence and its grounds name, once each.
pub fn Step.named_panes(self, window: Window) -> List<Size> {
  :hard(_, pairing) = @reason else return []
  var panes = Set<Size>()
  for pair in [pairing.pair] + pairing.rests_on {
    (first, second) = pair.panes(window)
    panes.extend([first, second])
  }

  panes.keys()
}

// The corners of the numbers that they name, once each.
pub fn Step.named_numbers(self, puzzle: Puzzle) -> List<Size> {
  match @reason {
    :counting(count) => [count.corner]
    :avoiding_loop => []
    :hard(count, pairing) =>
      Set.of([count.corner] + pairing.rests_on.flat_map(pair => numbered_ends(puzzle, pair))).keys()
  }
}

fn numbered_ends(puzzle: Puzzle, pair: Pair) -> List<Size> {
  (first, second) = pair.ends(puzzle.window)
  [first, second].filter(corner => puzzle.numbers[corner] is not none)
}

fn panes_of(window: Window, pair: Pair) -> Text {
  (first, second) = pair.panes(window)
  "Panes {names.corner(window, first)} and {names.corner(window, second)}"
}

fn number_at(puzzle: Puzzle, corner: Size) -> Text {
  number = puzzle.numbers[corner] else panic("a step only names corners that have numbers")
  "{number} at {names.corner(puzzle.window, corner)}"
}
