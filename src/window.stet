// A window's grid: its panes, their corners, and the diagonals that can join those corners.
//
// Corners are numbered in reading order, and a pane has the number of its top left corner. So one
// list can be indexed by either, and no pane has the number of a corner on the right or the bottom.
import ./outline { Outline, Shape }

// The most that columns times rows may be. A puzzle's time grows with its square, or faster.
pub const max_area = 10_000

pub type Length = Int where 1 <= it <= max_area

// Read from left to right, `\` is falling and `/` is rising.
pub type Slant = falling | rising

pub fn Slant.other(self) -> Slant {
  if self is :falling { :rising } else { :falling }
}

pub data Diagonal { pane: Size, slant: Slant }

// The other diagonal of the same pane.
pub fn Diagonal.flipped(self) -> Diagonal { Diagonal { pane: @pane, slant: @slant.other() } }

// The four places for a pane around a corner.
pub type Quarter = upper_left | upper_right | lower_right | lower_left

pub fn Quarter.clockwise(self) -> Quarter {
  match self {
    :upper_left => :upper_right
    :upper_right => :lower_right
    :lower_right => :lower_left
    :lower_left => :upper_left
  }
}

pub fn Quarter.opposite(self) -> Quarter { @clockwise().clockwise() }

pub type Window {
  pub readonly shape: Shape,
  pub readonly columns: Length,
  pub readonly rows: Length,
  is_glass: List<Bool>,
}
  claim fits_grid(@is_glass, @columns, @rows)
  claim @columns * @rows <= max_area

// There's an item for each corner, and no pane starts from the right side or the bottom.
spec fn fits_grid(is_glass: [Bool], columns: Length, rows: Length) -> Bool {
  opaque
  is_glass.size == (columns + 1) * (rows + 1) and every corner, is_pane in is_glass {
    if is_pane {
      corner % (columns + 1) < columns and corner / (columns + 1) < rows
    }
  }
}

// A window has a pane in each square whose middle is inside its outline.
pub fn Window.new(shape: Shape, columns: Length, rows: Length) -> Window {
  // All work that grows with the size starts here, so a larger one has to be refused first.
  proved require columns * rows <= max_area

  border = Outline(shape, F64(columns), F64(rows))
  var is_glass = List<Bool>()
  for corner in 0..(columns + 1) * (rows + 1) {
    (x, y) = (corner % (columns + 1), corner / (columns + 1))
    is_glass.push(x < columns and y < rows and border.contains(F64(x) + 0.5, F64(y) + 0.5))
  }

  Window { shape, columns, rows, is_glass }
}

pub fn Window.outline(self) -> Outline { Outline(@shape, F64(@columns), F64(@rows)) }

// This counts the whole grid's corners, including any that are outside the window's outline.
pub fn Window.corner_count(self) -> Size { @is_glass.size }

// What to add to the number of a corner or a pane to get the one below it.
pub fn Window.stride(self) -> Int { @columns + 1 }

// A corner's column and row.
pub fn Window.position(self, corner: Int) -> (Int, Int) { (corner % @stride(), corner / @stride()) }

pub fn Window.has_pane(self, pane: Int) -> Bool { 0 <= pane < @is_glass.size and @is_glass[pane] }

pub fn Window.panes(self) -> List<Size> {
  claim every pane: Size { result.has(pane) == @has_pane(pane) }

  var panes = List<Size>()
  for pane, is_glass in @is_glass {
    if is_glass { panes.push(pane) }
  }

  panes
}

// The corners that a diagonal joins: the upper one, and then the lower.
pub fn Window.ends(self, diagonal: Diagonal) -> (Int, Int) {
  match diagonal.slant {
    :falling => (diagonal.pane, diagonal.pane + @stride() + 1)
    :rising => (diagonal.pane + 1, diagonal.pane + @stride())
  }
}

// So the lines and loops that other claims find by number are the ones on the grid, and none of
// them wraps round to the other side.
pub proof fn a_diagonal_joins_opposite_corners_of_its_pane(window: Window, diagonal: Diagonal) {
  require window.has_pane(diagonal.pane)

  (x, y) = (window.position(diagonal.pane).0, window.position(diagonal.pane).1)
  (upper, lower) = (window.ends(diagonal).0, window.ends(diagonal).1)
  claim 0 <= x < window.columns and 0 <= y < window.rows and lower < window.corner_count()
  claim match diagonal.slant {
    :falling => window.position(upper) == (x, y) and window.position(lower) == (x + 1, y + 1)
    :rising => window.position(upper) == (x + 1, y) and window.position(lower) == (x, y + 1)
  }
}

pub proof fn no_two_corners_have_one_position(window: Window, a: Size, b: Size) {
  claim (window.position(a) == window.position(b)) == (a == b)
}

// A corner's spokes are the diagonals that would touch it. A quarter with no pane has none.
pub fn Window.spoke(self, corner: Size, quarter: Quarter) -> Diagonal? {
  claim if result is some(spoke) {
    @has_pane(spoke.pane) and (@ends(spoke).0 == corner or @ends(spoke).1 == corner)
  }

  match quarter {
    :upper_left => @diagonal(corner - @stride() - 1, :falling)
    :upper_right => @diagonal(corner - @stride(), :rising)
    :lower_right => @diagonal(corner, :falling)
    :lower_left => @diagonal(corner - 1, :rising)
  }
}

// So counting a corner's spokes misses no line that touches it.
pub proof fn a_diagonal_is_a_spoke_of_both_its_ends(
  window: Window,
  diagonal: Diagonal,
  corner: Size,
) {
  require window.has_pane(diagonal.pane)
  require window.ends(diagonal).0 == corner or window.ends(diagonal).1 == corner

  claim window.spoke(corner, :upper_left) == diagonal
    or window.spoke(corner, :upper_right) == diagonal
    or window.spoke(corner, :lower_right) == diagonal
    or window.spoke(corner, :lower_left) == diagonal
}

fn Window.diagonal(self, pane: Int, slant: Slant) -> Diagonal? {
  if @has_pane(pane) { Diagonal { pane, slant } } else { none }
}

// The other end of the side that runs from a corner, between this quarter and the next.
pub fn Window.corner_after(self, corner: Size, quarter: Quarter) -> Size {
  match quarter {
    :upper_left => corner - @stride()
    :upper_right => corner + 1
    :lower_right => corner + @stride()
    :lower_left => corner - 1
  }
}

pub fn Window.pane_count_at(self, corner: Size) -> Int {
  Quarter.all.count(quarter => @spoke(corner, quarter) is not none)
}
