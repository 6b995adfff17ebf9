// Makes a puzzle: fills a window with lines, numbers every corner, and then thins the numbers.
import random { Rng }
import ./pattern
import ./puzzle { Number, Puzzle, lines_at }
import ./reader { can_finish }
import ./solver { Level, solves }
import ./window { Slant, Window }

// A window of any ordinary size needs a try or two. A tiny one may seldom or never reach its level
// without a giveaway, so later tries spare them. Seeds that are already printed rely on this count.
const tries_against_giveaways = 1000
const max_tries = 2 * tries_against_giveaways

// The window has no puzzle of that level.
pub type NoRoom { pub level: Level }

// A finished puzzle and its key.
pub type Design {
  pub readonly puzzle: Puzzle,
  pub readonly key: List<Slant?>,
  pub readonly level: Level,
}
  // The key has a line in every pane, matches every number, and has no loop.
  claim @puzzle.has_answer(@key)
  // Nothing else does.
  claim @puzzle.has_at_most_one_answer()
  // The steps of its level finish it, and those of an easier level don't.
  claim solves(@puzzle, @level)
  claim @level is :easy or not solves(@puzzle, :easy)
  claim @level is not :hard or not solves(@puzzle, :medium)
  // A reader, who may take steps in any order, would give it the same level.
  claim can_finish(@puzzle, :counting) == (@level is :easy)
  claim @level is :easy or can_finish(@puzzle, :counting_and_loops) == (@level is :medium)

pub fn make(window: Window, level: Level, edit rng: Rng) -> Design {
  // So no search starts until `check_room` has passed.
  proved require has_room(window, level)

  claim result.puzzle.window == window and result.level == level

  for tries in 0..max_tries {
    key = pattern.choose_lines(window, edit rng)
    giveaways_first = level is not :easy and tries < tries_against_giveaways
    puzzle = thinned(fully_numbered(window, key), level, giveaways_first, edit rng)
    needed = easiest_level(puzzle) else panic("thinning left a puzzle that can't be solved")
    if needed == level { return Design { puzzle, key, level } }
  }

  panic("a window with room for a level soon gives a puzzle of it")
}

// This does no search, so it's quick and doesn't depend on the seed.
pub fn check_room(window: Window, level: Level) {
  claim pattern.choose_lines never called
  claim fails == not has_room(window, level)
  claim if level is :easy { succeeds }

  if not has_room(window, level) { fail NoRoom { level } }
}

// Whether a puzzle in this window could need the step that this level adds.
fn has_room(window: Window, level: Level) -> Bool {
  match level {
    :easy => true
    // A loop needs four panes around a corner, which is then the top left corner of one of them.
    :medium => window.panes().any(pane => window.pane_count_at(pane) == 4)
    // Panes that slant alike tell no more than counting does, unless a third meets them.
    :hard => window.columns > 1 and window.rows > 1
  }
}

fn easiest_level(puzzle: Puzzle) -> Level? { Level.all.first_where(level => solves(puzzle, level)) }

// Counting always solves this, since each pane is the last one open at its top left corner.
fn fully_numbered(window: Window, lines: [Slant?]) -> Puzzle {
  require lines.size == window.corner_count()
  claim result.window == window and result.matches(lines)

  var numbers = List<Number?>()
  for corner in 0..window.corner_count() {
    numbers.push(
      if window.pane_count_at(corner) > 0 { lines_at(window, lines, corner) } else { none }
    )
  }

  Puzzle { window, numbers }
}

// Rubs out each number that this level's steps can do without.
fn thinned(full: Puzzle, level: Level, giveaways_first: Bool, edit rng: Rng) -> Puzzle {
  claim only_omits_numbers(full, result)

  var puzzle = copy full
  for corner in thinning_order(full, giveaways_first, edit rng) {
    puzzle.numbers[corner] = none
    if not solves(puzzle, level) { puzzle.numbers[corner] = full.numbers[corner] }
  }

  puzzle
}

spec fn only_omits_numbers(full: Puzzle, thin: Puzzle) -> Bool {
  thin.window == full.window
    and thin.numbers.size == full.numbers.size
    and every corner, number in thin.numbers { number is none or number == full.numbers[corner] }
}

// The first numbers to be tried are the likeliest to go, so starting with the giveaways makes a
// puzzle harder.
fn thinning_order(puzzle: Puzzle, giveaways_first: Bool, edit rng: Rng) -> List<Size> {
  var corners = List<Size>()
  for corner, number in puzzle.numbers {
    if number is not none { corners.push(corner) }
  }

  rng.shuffle(edit corners)
  if giveaways_first { corners.sort_by(corner => not is_giveaway(puzzle, corner)) }
  corners
}

// Whether a number settles all of its panes at a glance, as a 0 or a 4 does.
fn is_giveaway(puzzle: Puzzle, corner: Size) -> Bool {
  puzzle.numbers[corner] == 0 or puzzle.numbers[corner] == puzzle.window.pane_count_at(corner)
}
