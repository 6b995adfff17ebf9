// Lays a puzzle, its key or both out as an SVG file. Lengths are in panes.
import markup
import ./caption
import ./frame_art
import ./glass_art { Glass }
import ./grid_art
import ./maker { Design }
import ./puzzle { Puzzle }
import ./svg { px }
import ./window { Window }

// The room for the frame, above the window and on each side.
const margin = 2.6
const caption_height = 3.6
const caption_width = 13.0

const instructions: List<Text> = [
  "Draw one diagonal in every pane. Each number counts",
  "the lines that touch it, and no lines may close a loop.",
  "Then color the strips between the lines.",
]

// This takes a Puzzle and not a Design, so that it can't give the answer away.
pub fn bare(puzzle: Puzzle, label: Str) -> Text {
  document(puzzle.window, label, [puzzle_panel(puzzle, label)])
}

pub fn key(design: Design, label: Str, own_glass: Glass?) -> Text {
  document(design.puzzle.window, label, [key_panel(design, label, own_glass)])
}

// The puzzle, with its key to the right.
pub fn both(design: Design, label: Str, own_glass: Glass?) -> Text {
  window = design.puzzle.window
  document(window, label, [
    puzzle_panel(design.puzzle, label),
    svg.moved(panel_width(window), 0.0, key_panel(design, label, own_glass)),
  ])
}

fn document(window: Window, label: Str, panels: [Html]) -> Text {
  width = panel_width(window) * F64(panels.size)
  svg.document(caption.title(label), width, caption_top(window) + caption_height, panels)
}

fn puzzle_panel(puzzle: Puzzle, label: Str) -> Html {
  picture: Html = """
    {frame_art.frame(puzzle.window.outline(), :uncolored)}
    {grid_art.empty_panes(puzzle.window)}
    {grid_art.rim(puzzle.window)}
    {grid_art.numbers(puzzle, grid_art.puzzle_disc)}
    """
  panel(puzzle.window, picture, caption.puzzle_name, label, instructions)
}

fn key_panel(design: Design, label: Str, own_glass: Glass?) -> Html {
  window = design.puzzle.window
  glass = own_glass else glass_art.usual_glass(design)
  picture: Html = """
    {frame_art.frame(window.outline(), :colored)}
    {glass_art.pieces(window, glass)}
    {glass_art.lead(window, design.key)}
    {grid_art.rim(window)}{glass_art.thread(window, design.key, glass)}
    {grid_art.numbers(design.puzzle, grid_art.key_disc)}
    """
  panel(window, picture, "Key", label, [])
}

fn panel_width(window: Window) -> F64 { max(F64(window.columns) + 2.0 * margin, caption_width) }

fn caption_top(window: Window) -> F64 { margin + F64(window.rows) + caption.gap }

// A picture of a window, centered above its caption.
fn panel(window: Window, picture: Html, heading: Str, label: Str, notes: [Text]) -> Html {
  var note_lines = List<Html>()
  for row, note in notes {
    y = caption.first_note + caption.line_spacing * F64(row)
    note_lines.push("<text y='{px(y)}'>{note}</text>\n")
  }

  middle = panel_width(window) / 2.0
  """
    {svg.moved(middle - F64(window.columns) / 2.0, margin, picture)}
    {svg.moved(middle, caption_top(window), caption.draw(heading, label, note_lines))}
    """
}
