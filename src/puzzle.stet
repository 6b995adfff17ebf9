// A puzzle, and what it means to answer one. The claims in other modules are stated in these terms.
//
// A drawing, usually called `lines`, has a slant at the number of each pane that's been drawn in.
import ./window { Diagonal, Slant, Window }

pub type Number = Int where 0 <= it <= 4

// All that a reader is given. `numbers` has an item for each corner.
pub data Puzzle { window: Window, numbers: List<Number?> }

pub fn is_drawn(lines: [Slant?], diagonal: Diagonal) -> Bool {
  diagonal.pane < lines.size and lines[diagonal.pane] == diagonal.slant
}

// One if there's a line along this spoke, and otherwise zero.
pub fn lines_along(lines: [Slant?], spoke: Diagonal?) -> Int {
  if spoke is some(diagonal) and is_drawn(lines, diagonal) { 1 } else { 0 }
}

// How many lines touch a corner.
pub fn lines_at(window: Window, lines: [Slant?], corner: Size) -> Number {
  lines_along(lines, window.spoke(corner, :upper_left))
    + lines_along(lines, window.spoke(corner, :upper_right))
    + lines_along(lines, window.spoke(corner, :lower_right))
    + lines_along(lines, window.spoke(corner, :lower_left))
}

pub spec fn Puzzle.has_answer(self, lines: [Slant?]) -> Bool {
  fills(@window, lines) and @matches(lines) and not has_loop(@window, lines)
}

pub spec fn Puzzle.has_at_most_one_answer(self) -> Bool {
  every first: List<Slant?> {
    every second: List<Slant?> {
      if @has_answer(first) and @has_answer(second) { first == second }
    }
  }
}

// Every pane has a line, and nothing else has.
pub spec fn fills(window: Window, lines: [Slant?]) -> Bool {
  lines.size == window.corner_count() and every pane in 0..window.corner_count() {
    (lines[pane] is not none) == window.has_pane(pane)
  }
}

// Every number says how many lines touch its corner.
pub spec fn Puzzle.matches(self, lines: [Slant?]) -> Bool {
  lines.size == @window.corner_count() and every corner, number in @numbers {
    number is none or number == lines_at(@window, lines, corner)
  }
}

// A move along a diagonal, from one of its ends to the other.
pub data Move { along: Diagonal, from: Int, to: Int }

pub spec data Route { moves: List<Move> }

// Some trail of at least one move ends where it began.
pub spec fn has_loop(window: Window, lines: [Slant?]) -> Bool {
  any route: Route { is_loop(window, lines, route.moves) }
}

pub spec fn is_loop(window: Window, lines: [Slant?], moves: [Move]) -> Bool {
  moves.size > 0 and is_trail(window, lines, moves, moves[0].from, moves[0].from)
}

// The lines already connect the two corners that this diagonal would.
pub spec fn ends_are_joined(window: Window, lines: [Slant?], diagonal: Diagonal) -> Bool {
  opaque
  are_joined(window, lines, window.ends(diagonal).0, window.ends(diagonal).1)
}

pub spec fn are_joined(window: Window, lines: [Slant?], from: Int, to: Int) -> Bool {
  any route: Route { is_trail(window, lines, route.moves, from, to) }
}

// The moves lead from one corner to another along lines that are drawn, and use no line twice.
pub spec fn is_trail(window: Window, lines: [Slant?], moves: [Move], from: Int, to: Int) -> Bool {
  (if moves.size == 0 {
    from == to
  } else {
    moves[0].from == from and moves[moves.size - 1].to == to
  })
    and (every i in 0..moves.size { follows_line(window, lines, moves[i]) })
    and every j in 0..moves.size {
      every i in 0..j {
        moves[i].along.pane != moves[j].along.pane and (i + 1 < j or moves[i].to == moves[j].from)
      }
    }
}

pub spec fn follows_line(window: Window, lines: [Slant?], move: Move) -> Bool {
  (upper, lower) = window.ends(move.along)
  move.along.pane < lines.size
    and lines[move.along.pane] == move.along.slant
    and ((move.from == upper and move.to == lower) or (move.from == lower and move.to == upper))
}
