// The words under a window, on any sheet. Lengths are in panes.
import markup
import ./ink
import ./svg { px }

pub const puzzle_name = "Diagonals in a Window"

// From the bottom of the window to the top of its caption, which leaves room for the frame.
pub const gap = 2.6

// From the top of the caption to its first line of notes, and from each line to the next.
pub const first_note = 1.9
pub const line_spacing = 0.55

// What a viewer calls the file.
pub fn title(label: Str) -> Text { "{puzzle_name}: {label}" }

pub fn draw(heading: Str, label: Str, notes: [Html]) -> Html {
  """
    <text y="{px(0.3)}" font-family="Georgia, serif" font-size="24" fill="{ink.dark}">{heading}</text>
    <text y="{px(1.05)}" font-size="12" fill="{ink.gray}">{label}</text>
    <g font-size="13" fill="{ink.dark}">{notes}</g>
    """
}
