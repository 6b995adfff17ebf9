// Puzzles and colors for tests to work on.
import random
import ./board
import ./maker { Design }
import ./model
import ./palette { Rgb }
import ./puzzle { Puzzle, lines_at }
import ./solver { Level }
import ./window { Window }

// As many as a palette may have. None is dark enough to hide the lines.
pub const twelve_colors: List<Rgb> = [
  0xe6194b, 0x3cb44b, 0xffe119, 0x4363d8, 0xf58231, 0xb565d8, 0x42d4f4, 0xffffff, 0xbfef45,
  0xfabed4, 0x469990, 0x9a6324,
]

// A puzzle with about half of its numbers, which may well have several answers.
pub fn loose_puzzle(window: Window, seed: Int) -> Puzzle {
  var rng = random.new(seed), puzzle = model.unnumbered(window)
  lines = board.random_lines(window, edit rng)
  for corner in 0..window.corner_count() {
    if rng.chance(0.5) { puzzle.numbers[corner] = lines_at(window, lines, corner) }
  }

  puzzle
}

pub fn made(window: Window, level: Level, seed: Int) -> Design {
  maker.check_room(window, level)
  var rng = random.new(seed)
  maker.make(window, level, edit rng)
}
