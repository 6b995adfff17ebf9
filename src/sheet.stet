// Lays a design or a hint out as an SVG file.
import markup
import unicode/wrapping
import ./frame_art
import ./glass_art { Glass }
import ./grid_art
import ./hint_art
import ./ink
import ./maker { Design }
import ./puzzle { Puzzle }
import ./step { Step }
import ./svg { px }
import ./window { Window }

// Lengths are in panes.
const margin = 2.6
const caption_height = 3.6
const caption_width = 13.0
const first_note = 1.9
const line_spacing = 0.55
const paragraph_gap = 0.2

// A hint's text is cut into lines that fit its caption, even in a wider font than Helvetica.
const hint_caption_width = 18.0
const max_line_letters = 70.0

const instructions: List<Text> = [
  "Draw one diagonal in every pane. Each number counts",
  "the lines that touch it, and no lines may close a loop.",
  "Then color the strips between the lines.",
]

const about_slanting_alike = "Two neighboring panes make a V if their lines meet at a corner. "
  + "If no V fits the numbers, they slant alike, and so do two that a chain of such pairs links. "
  + "Neighbors that slant alike give exactly one line to each end of the side that they share."

// This takes a Puzzle and not a Design, so that it can't give the answer away.
pub fn bare(puzzle: Puzzle, label: Str) -> Text {
  document(puzzle.window, label, [puzzle_panel(puzzle, label)])
}

pub fn key(design: Design, label: Str, own_glass: Glass?) -> Text {
  document(design.puzzle.window, label, [key_panel(design, label, own_glass)])
}

// The puzzle, with its key to the right.
pub fn both(design: Design, label: Str, own_glass: Glass?) -> Text {
  window = design.puzzle.window
  document(window, label, [
    puzzle_panel(design.puzzle, label),
    svg.moved(panel_width(window), 0.0, key_panel(design, label, own_glass)),
  ])
}

fn document(window: Window, label: Str, panels: [Html]) -> Text {
  width = panel_width(window) * F64(panels.size)
  height = F64(window.rows) + 2.0 * margin + caption_height
  svg.document("Diagonals in a Window: {label}", width, height, panels)
}

fn puzzle_panel(puzzle: Puzzle, label: Str) -> Html {
  picture: Html = """
    {frame_art.frame(puzzle.window.outline(), :uncolored)}
    {grid_art.empty_panes(puzzle.window)}
    {grid_art.rim(puzzle.window)}
    {grid_art.numbers(puzzle, grid_art.puzzle_disc)}
    """
  panel(puzzle.window, picture, "Diagonals in a Window", label, instructions)
}

fn key_panel(design: Design, label: Str, own_glass: Glass?) -> Html {
  window = design.puzzle.window
  glass = own_glass else glass_art.usual_glass(design)
  picture: Html = """
    {frame_art.frame(window.outline(), :colored)}
    {glass_art.pieces(window, glass)}
    {glass_art.lead(window, design.key)}
    {grid_art.rim(window)}{glass_art.thread(window, design.key, glass)}
    {grid_art.numbers(design.puzzle, grid_art.key_disc)}
    """
  panel(window, picture, "Key", label, [])
}

fn panel_width(window: Window) -> F64 { max(F64(window.columns) + 2.0 * margin, caption_width) }

// A picture of a window, centered above its caption.
fn panel(window: Window, picture: Html, heading: Str, label: Str, notes: [Text]) -> Html {
  var note_lines = List<Html>()
  for row, note in notes {
    note_lines.push("<text y='{px(first_note + line_spacing * F64(row))}'>{note}</text>\n")
  }

  middle = panel_width(window) / 2.0
  """
    {svg.moved(middle - F64(window.columns) / 2.0, margin, picture)}
    {svg.moved(middle, F64(window.rows) + 2.0 * margin, caption(heading, label, note_lines))}
    """
}

fn caption(heading: Str, label: Str, notes: [Html]) -> Html {
  """
    <text y="{px(0.3)}" font-family="Georgia, serif" font-size="24" fill="{ink.dark}">{heading}</text>
    <text y="{px(1.05)}" font-size="12" fill="{ink.gray}">{label}</text>
    <g font-size="13" fill="{ink.dark}">{notes}</g>
    """
}

// The sheet for a step that comes after these earlier ones.
pub fn hint(puzzle: Puzzle, label: Str, earlier: [Step], shown: Step) -> Text {
  window = puzzle.window
  width = max(F64(window.columns) + 2.0 * hint_art.margin, hint_caption_width)
  caption_top = hint_art.margin + F64(window.rows) + margin
  (notes, caption_bottom) = hint_notes(puzzle, earlier.size + 1, shown)
  picture = hint_art.picture(puzzle, earlier, shown)
  svg.document("Diagonals in a Window: {label}", width, caption_top + caption_bottom, [
    svg.moved((width - F64(window.columns)) / 2.0, hint_art.margin, picture),
    svg.moved(width / 2.0, caption_top, caption("Hint", label, notes)),
  ])
}

data Paragraph { text: Text, indent: F64 = 0.0 }

// A step's text, set flush left under the label, and how far down the caption then reaches.
fn hint_notes(puzzle: Puzzle, number: Int, shown: Step) -> (List<Html>, F64) {
  var paragraphs = [Paragraph { text: "{number}. {shown.sentence(puzzle)}" }]
    + shown.grounds(puzzle).map(text => Paragraph { text, indent: 0.5 })
  if shown.reason is :hard(_, _) { paragraphs.push(Paragraph { text: about_slanting_alike }) }

  var notes = List<Html>(), y = first_note
  for paragraph in paragraphs {
    x = 1.25 + paragraph.indent - hint_caption_width / 2.0
    for line in wrapping.at_spaces(paragraph.text, max_line_letters, word => F64(word.size)) {
      notes.push(svg.moved(x, y, "<text text-anchor='start'>{line}</text>"))
      y += line_spacing
    }

    y += paragraph_gap
  }

  (notes, y)
}
