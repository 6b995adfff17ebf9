// A drawing in progress, which tracks the corners that its lines connect and never has a loop.
part proofs/board

import graph { UnionFind }
import random { Rng }
import ./puzzle {
  Move, Puzzle, Route, are_joined, ends_are_joined, fills, follows_line, has_loop, is_drawn,
  is_loop, is_trail,
}
import ./window { Diagonal, Slant, Window }

pub type Board {
  pub readonly window: Window,
  pub readonly lines: List<Slant?>,
  connected: UnionFind,
}
  claim @lines.size == @window.corner_count()
  claim every pane, line in @lines { line is none or @window.has_pane(pane) }
  claim not has_loop(@window, @lines)
  // Two corners are in one set exactly when the lines connect them.
  claim lines_stay_in_sets(@window, @lines, @connected)
  claim sets_are_joined(@window, @lines, @connected)

pub fn Board.new(window: Window) -> Board {
  claim result.window == window
  claim every line in result.lines { line is none }

  lines: List<Slant?> = List.filled(window.corner_count(), none)
  connected = UnionFind()
  proof blank_board(window, lines, connected)
  Board { window, lines, connected }
}

// Whether the window has this pane, and it has no line yet.
pub fn Board.is_open(self, pane: Size) -> Bool { @window.has_pane(pane) and @lines[pane] is none }

pub fn Board.would_close_loop(edit self, diagonal: Diagonal) -> Bool {
  require @is_open(diagonal.pane)
  claim @window == old @window and @lines == old @lines
  claim result == ends_are_joined(@window, @lines, diagonal)

  // If so, there's a loop however the rest is filled in.
  claim every finished: List<Slant?> {
    if result and is_part_of(@lines, finished) and is_drawn(finished, diagonal) {
      has_loop(@window, finished)
    }
  }

  (upper, lower) = @window.ends(diagonal)
  is_connected = @connected.find(upper) == @connected.find(lower)

  proof joined_corners_share_a_set(@window, @lines, @connected, upper, lower)
  prove every finished: List<Slant?> {
    if is_connected and is_part_of(@lines, finished) and is_drawn(finished, diagonal) {
      has_loop(@window, finished)
    }
  } by {
    closes_loop(@window, @lines, finished, diagonal)
  }

  is_connected
}

// The diagonal mustn't close a loop.
pub fn Board.draw(edit self, diagonal: Diagonal) {
  require @is_open(diagonal.pane)
  claim @window == old @window
  claim @lines == (old @lines).with_item_at(diagonal.pane, diagonal.slant)

  (upper, lower) = @window.ends(diagonal)
  if not @connected.union(upper, lower) { panic("a line would have closed a loop") }
  @lines[diagonal.pane] = diagonal.slant
  proof joining_two_sets(
    @window,
    old @lines,
    old @connected,
    Move { along: diagonal, from: upper, to: lower },
    @lines,
    @connected,
  )
}

// Draws a random diagonal in every pane.
pub fn random_lines(window: Window, edit rng: Rng) -> List<Slant?> {
  claim fills(window, result) and not has_loop(window, result)

  var panes = window.panes()
  rng.shuffle(edit panes)
  fill(window, panes, _ => Slant.all[rng.below(2)])
}

// Goes through the panes in order, and gives each its wanted slant unless that would close a loop.
pub fn fill(window: Window, panes: [Size], wanted: fn(Size) -> Slant) -> List<Slant?> {
  proved require every pane: Size { panes.has(pane) == window.has_pane(pane) }
  claim fills(window, result) and not has_loop(window, result)

  var board = Board(window)
  for at, pane in panes {
    // Each pane so far has its line, so at the end they all do.
    invariant every i in 0..at { not board.is_open(panes[i]) }

    // A pane's diagonals can't both close a loop, because those two loops would have to cross.
    diagonal = Diagonal { pane, slant: wanted(pane) }
    is_blocked = board.would_close_loop(diagonal)
    board.draw(if is_blocked { diagonal.flipped() } else { diagonal })
  }

  board.lines
}

// `whole` has every line that `part` has.
pub spec fn is_part_of(part: [Slant?], whole: [Slant?]) -> Bool {
  part.size == whole.size
    and every pane in 0..part.size { part[pane] is none or part[pane] == whole[pane] }
}

// The board is for this puzzle, and each of its lines is in every answer.
pub spec fn Board.is_right_for(self, puzzle: Puzzle) -> Bool {
  @window == puzzle.window and every answer: List<Slant?> {
    if puzzle.has_answer(answer) { is_part_of(@lines, answer) }
  }
}
