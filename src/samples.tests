// Puzzles for tests to work on.
import random
import ./board
import ./maker { Design }
import ./model
import ./puzzle { Puzzle, lines_at }
import ./solver { Level }
import ./window { Window }

// A puzzle with about half of its numbers, which may well have several answers.
pub fn loose_puzzle(window: Window, seed: Int) -> Puzzle {
  var rng = random.new(seed), puzzle = model.unnumbered(window)
  lines = board.random_lines(window, edit rng)
  for corner in 0..window.corner_count() {
    if rng.chance(0.5) { puzzle.numbers[corner] = lines_at(window, lines, corner) }
  }

  puzzle
}

pub fn made(window: Window, level: Level, seed: Int) -> Design {
  var rng = random.new(seed)
  maker.make(window, level, edit rng)
}
