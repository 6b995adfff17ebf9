// One step of a worked puzzle, and its wording.
import ./names
import ./pair { Pair, Pairing }
import ./puzzle { Puzzle, ends_are_joined, lines_at }
import ./reader { is_open, open_panes_at }
import ./window { Diagonal, Slant, Window }

pub table Verdict | words: Literal {
  has_enough      | "has all its lines"
  needs_all       | "needs all its open panes"
}

// What counting shows about the number at a corner.
pub data Count { corner: Size, verdict: Verdict }

// A hard step counts with a pair that slants alike, and so gives the number exactly one line.
pub type Reason = counting(Count) | avoiding_loop | hard(Count, Pairing)

// The lines are in their panes' reading order.
pub data Step { reason: Reason, lines: List<Diagonal> }

// The step draws in open panes, once in each, and its reason is true of the lines so far.
pub spec fn Step.follows(self, puzzle: Puzzle, so_far: [Slant?]) -> Bool {
  window = puzzle.window
  @lines.size > 0
    and (every line in @lines { is_open(window, so_far, line.pane) })
    and (every j in 0..@lines.size {
      every i in 0..j { @lines[i].pane < @lines[j].pane }
    })
    and match @reason {
      :counting(count) => count.forces(puzzle, so_far, 0, @lines)
      :avoiding_loop => @lines.size == 1 and ends_are_joined(window, so_far, @lines[0].flipped())
      :hard(count, pairing) => pairing.is_true(puzzle)
        and pairing.pair.corner == count.corner
        and pairing.pair.is_open_beside(window, so_far, @lines)
        and count.forces(puzzle, so_far, 1, @lines)
    }
}

// The verdict is true, and calls for these lines. Each pair that slants alike gives the number one
// line from two of its open panes.
spec fn Count.forces(
  self,
  puzzle: Puzzle,
  so_far: [Slant?],
  pairs: Int,
  lines: [Diagonal],
) -> Bool {
  window = puzzle.window
  least = lines_at(window, so_far, @corner) + pairs
  open = open_panes_at(window, so_far, @corner) - 2 * pairs
  puzzle.numbers.get(@corner) is some(some(number)) and lines.size == open and match @verdict {
    :has_enough => number == least
      and every line in lines { is_spoke(window, @corner, line.flipped()) }
    :needs_all => number == least + open and every line in lines { is_spoke(window, @corner, line) }
  }
}

spec fn is_spoke(window: Window, corner: Size, line: Diagonal) -> Bool {
  window.spoke(corner, :upper_left) == line
    or window.spoke(corner, :upper_right) == line
    or window.spoke(corner, :lower_right) == line
    or window.spoke(corner, :lower_left) == line
}

pub fn Step.sentence(self, puzzle: Puzzle) -> Text {
  window = puzzle.window
  why = match @reason {
    :counting(count) => "The {number_at(puzzle, count.corner)} {count.verdict.words}"
    :avoiding_loop => "{names.line(window, @lines[0].flipped())} would close a loop"
    :hard(count, pairing) => "{panes_of(window, pairing.pair)} give one line, "
      + "so the {number_at(puzzle, count.corner)} {count.verdict.words}"
  }

  "{why}: draw {@lines.map(line => names.line(window, line)).join(", ")}."
}

// A sentence for each pair that the step rests on.
pub fn Step.grounds(self, puzzle: Puzzle) -> List<Text> {
  :hard(_, pairing) = @reason else return []
  pairing.rests_on.map(pair => {
    numbers = numbered_ends(puzzle, pair).map(corner => "the {number_at(puzzle, corner)}")
    "{panes_of(puzzle.window, pair)} slant alike: no V fits {numbers.join(" and ")}."
  })
}

// The panes that its sentence and its grounds name, once each.
pub fn Step.named_panes(self, window: Window) -> List<Size> {
  :hard(_, pairing) = @reason else return []
  var panes = Set<Size>()
  for pair in [pairing.pair] + pairing.rests_on {
    (first, second) = pair.panes(window)
    panes.extend([first, second])
  }

  panes.keys()
}

// The corners of the numbers that they name, once each.
pub fn Step.named_numbers(self, puzzle: Puzzle) -> List<Size> {
  match @reason {
    :counting(count) => [count.corner]
    :avoiding_loop => []
    :hard(count, pairing) =>
      Set.of([count.corner] + pairing.rests_on.flat_map(pair => numbered_ends(puzzle, pair))).keys()
  }
}

fn numbered_ends(puzzle: Puzzle, pair: Pair) -> List<Size> {
  (first, second) = pair.ends(puzzle.window)
  [first, second].filter(corner => puzzle.numbers[corner] is not none)
}

fn panes_of(window: Window, pair: Pair) -> Text {
  (first, second) = pair.panes(window)
  "Panes {names.corner(window, first)} and {names.corner(window, second)}"
}

fn number_at(puzzle: Puzzle, corner: Size) -> Text {
  number = puzzle.numbers[corner] else panic("a step only names corners that have numbers")
  "{number} at {names.corner(puzzle.window, corner)}"
}
