// Draws one step on a bare puzzle. Lengths are in panes.
import markup
import ./frame_art
import ./grid_art { corner_point }
import ./ink
import ./line_art
import ./names
import ./puzzle { Puzzle }
import ./step { Step }
import ./svg { px }
import ./window { Window }

// How far the corners' names are from the window's rectangle. The frame's tip may reach 2.02.
const letters_gap = 2.3
const numbers_gap = 2.05

// The room that the picture needs around that rectangle, for a row number of five digits.
pub const room_for_names = 3.5

// The fill of the panes and the rings that a step names.
const highlight = "#f6c453"

// This takes no key and no later step, so that it can't give them away.
pub fn picture(puzzle: Puzzle, earlier: [Step], shown: Step) -> Html {
  window = puzzle.window
  earlier_lines = earlier.flat_map(each => copy each.lines)
  """
    {frame_art.frame(window.outline(), :uncolored)}
    {corner_names(window)}
    {grid_art.empty_panes(window)}
    <path class="marked-panes" fill="{highlight}" stroke="{ink.gray}"
      d="{grid_art.squares(window, shown.named_panes(window))}"/>
    {grid_art.rim(window)}
    <path class="earlier-lines" fill="none" stroke="{ink.gray}" stroke-width="2"
      d="{line_art.path(window, earlier_lines)}"/>
    <path class="new-lines" fill="none" stroke="#8f0f28" stroke-width="6"
      d="{line_art.path(window, shown.lines)}"/>
    {rings(window, shown.named_numbers(puzzle))}
    {grid_art.numbers(puzzle, grid_art.puzzle_disc)}
    """
}

// Each of these shows as a second ring, around a number's disc.
fn rings(window: Window, corners: [Size]) -> Html {
  var circles = List<Html>()
  for corner in corners {
    circles.push("""
      <g transform="translate({corner_point(window, corner)})"><circle r="{px(0.39)}"/></g>
      """)
  }

  """
    <g class="marked-numbers" fill="{highlight}" stroke="{ink.dark}" stroke-width="1.8">{circles}</g>
    """
}

// Letters along the top, and numbers down the left.
fn corner_names(window: Window) -> Html {
  var letters = List<Html>(), numbers = List<Html>()
  for x in 0..=window.columns {
    letters.push(svg.moved(F64(x), -letters_gap, "<text>{names.column(x)}</text>"))
  }

  for y in 0..=window.rows {
    numbers.push(svg.moved(-numbers_gap, F64(y), "<text y='{px(0.14)}'>{names.row(y)}</text>"))
  }

  // Three wide letters only fit between their neighbors in smaller type.
  letter_size = if names.column(window.columns).size < 3 { 12 } else { 9 }
  """
    <g class="columns" font-size="{letter_size}" fill="{ink.dark}">{letters}</g>
    <g class="rows" font-size="12" fill="{ink.dark}" text-anchor="end">{numbers}</g>
    """
}
