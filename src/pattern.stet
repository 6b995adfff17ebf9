// Chooses an answer that's pleasant to color. Lines that are simply random make a few huge strips,
// which fold back on themselves into blots of one tint.
import random { Rng }
import ./board
import ./puzzle { fills, has_loop }
import ./strips
import ./window { Slant, Window }

const rounds = 2

// Starts from random lines, and turns each one if that makes the picture no blotchier.
pub fn choose_lines(window: Window, edit rng: Rng) -> List<Slant?> {
  claim fills(window, result) and not has_loop(window, result)

  var lines = board.random_lines(window, edit rng), panes = window.panes()
  var best = blotchiness(window, lines)
  for _ in 0..rounds {
    rng.shuffle(edit panes)
    for turned in panes {
      trial = board.fill(window, panes, pane => {
        slant = lines[pane] else panic("every pane has a line")
        if pane == turned { slant.other() } else { slant }
      })

      score = blotchiness(window, trial)
      if score <= best { (lines, best) = (trial, score) }
    }
  }

  lines
}

// A fold is a pane with the same strip on both sides of its line. Squaring each strip's folds
// makes one big blot worse than several small ones. Its first is free, since a fold is the only
// kind of pane that a reader can settle by avoiding a loop.
fn blotchiness(window: Window, lines: [Slant?]) -> Int {
  strips.find_strips(window, lines).sum(halves => {
    folds = halves.size - Set.of(halves.map(half => half.line.pane)).size
    max(folds - 1, 0).pow(2)
  })
}

test "chosen lines are far less blotchy than the random ones that they start from" {
  window = Window(:gothic, 10, 15)
  seed = each(1..=5)
  var rng = random.new(seed), same_rng = random.new(seed)
  start = blotchiness(window, board.random_lines(window, edit same_rng))
  expect 3 * blotchiness(window, choose_lines(window, edit rng)) < start
}
