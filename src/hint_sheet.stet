// Lays a hint out as an SVG file. Lengths are in panes.
import markup
import unicode/wrapping
import ./caption
import ./hint_art { room_for_names }
import ./puzzle { Puzzle }
import ./step { Step }
import ./svg

// The text is cut into lines that fit the caption, even in a wider font than Helvetica.
const caption_width = 18.0
const max_line_letters = 70.0
const paragraph_gap = 0.2

const about_slanting_alike = "Two neighboring panes make a V if their lines meet at a corner. "
  + "If no V fits the numbers, they slant alike, and so do two that a chain of such pairs links. "
  + "Neighbors that slant alike give exactly one line to each end of the side that they share."

// The sheet for a step that comes after these earlier ones.
pub fn draw(puzzle: Puzzle, label: Str, earlier: [Step], shown: Step) -> Text {
  window = puzzle.window
  width = max(F64(window.columns) + 2.0 * room_for_names, caption_width)
  caption_top = room_for_names + F64(window.rows) + caption.gap
  (notes, caption_bottom) = notes_for(puzzle, earlier.size + 1, shown)
  picture = hint_art.picture(puzzle, earlier, shown)
  svg.document(caption.title(label), width, caption_top + caption_bottom, [
    svg.moved((width - F64(window.columns)) / 2.0, room_for_names, picture),
    svg.moved(width / 2.0, caption_top, caption.draw("Hint", label, notes)),
  ])
}

data Paragraph { text: Text, indent: F64 = 0.0 }

// A step's text, set flush left under the label, and how far down the caption then reaches.
fn notes_for(puzzle: Puzzle, number: Int, shown: Step) -> (List<Html>, F64) {
  var paragraphs = [Paragraph { text: "{number}. {shown.sentence(puzzle)}" }]
    + shown.grounds(puzzle).map(text => Paragraph { text, indent: 0.5 })
  if shown.reason is :hard(_, _) { paragraphs.push(Paragraph { text: about_slanting_alike }) }

  var notes = List<Html>(), y = caption.first_note
  for paragraph in paragraphs {
    x = 1.25 + paragraph.indent - caption_width / 2.0
    for line in wrapping.at_spaces(paragraph.text, max_line_letters, word => F64(word.size)) {
      notes.push(svg.moved(x, y, "<text text-anchor='start'>{line}</text>"))
      y += caption.line_spacing
    }

    y += paragraph_gap
  }

  (notes, y)
}
