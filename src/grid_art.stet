// Draws what a reader is given: the panes and the numbers. It never sees an answer.
import markup
import ./ink
import ./puzzle { Puzzle }
import ./svg { px }
import ./window { Quarter, Window }

// The radius of a number's disc, on a sheet that a reader works on and in a key.
pub const puzzle_disc = 0.28
pub const key_disc = 0.2

pub fn corner_point(window: Window, corner: Int) -> Text {
  (x, y) = window.position(corner)
  svg.point(F64(x), F64(y))
}

pub fn squares(window: Window, panes: [Size]) -> Text {
  side = px(1.0)
  panes.map(pane => "M{corner_point(window, pane)}h{side}v{side}h-{side}z").join("")
}

pub fn empty_panes(window: Window) -> Html {
  """
    <path class="panes" fill="#fff" stroke="#b4b0a8" d="{squares(window, window.panes())}"/>
    """
}

// This has to be the lead's color. See `ink.dark`.
pub fn rim(window: Window) -> Html {
  """
    <path class="rim" fill="none" stroke="{ink.dark}" stroke-width="2.5" d="{rim_path(window)}"/>
    """
}

// A line along each side that has a pane on just one hand.
pub fn rim_path(window: Window) -> Text {
  var sides = ""
  for corner in 0..window.corner_count() {
    for quarter in Quarter.all {
      if window.spoke(corner, quarter) is not none
          and window.spoke(corner, quarter.clockwise()) is none {
        far_end = window.corner_after(corner, quarter)
        sides.add("M{corner_point(window, corner)}L{corner_point(window, far_end)}")
      }
    }
  }

  sides
}

// Each number is in a white disc of this radius.
pub fn numbers(puzzle: Puzzle, radius: F64) -> Html {
  var discs = List<Html>()
  for corner in 0..puzzle.numbers.size {
    number = puzzle.numbers[corner] else continue
    discs.push("""
      <g transform="translate({corner_point(puzzle.window, corner)})">
      <circle r="{px(radius)}" fill="#fff" stroke="{ink.dark}"/><text y="{px(radius / 2.0)}">{number}</text>
      </g>
      """)
  }

  """
    <g class="numbers" font-size="{px(radius * 1.4)}" font-weight="bold" fill="{ink.dark}">{discs}</g>
    """
}
