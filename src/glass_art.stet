// Draws an answer as stained glass: tinted strips, with lead between them.
import markup
import ./grid_art { corner_point }
import ./ink
import ./line_art
import ./maker { Design }
import ./palette { Palette, Rgb }
import ./tinting { Strip }
import ./window { Diagonal, Slant, Window }

type Hue = cobalt | amber | ruby | emerald | sky | violet

// The usual glass is shaded, and a palette's is flat.
type Tint = shaded(Hue) | flat(Rgb)

// A key's strips, tinted and ready to draw.
pub type Glass { choices: List<Tint>, strips: List<Strip<Tint>> }

pub fn usual_glass(design: Design) -> Glass {
  tinted_glass(design, Hue.all.map(hue => Tint.shaded(hue))) catch _ {
    panic("six tints are enough")
  }
}

// Fails if the palette has too few colors for this key.
pub fn own_glass(design: Design, palette: Palette) -> Glass {
  tinted_glass(design, palette.colors.map(color => Tint.flat(color)))
}

fn tinted_glass(design: Design, choices: List<Tint>) -> Glass {
  Glass { choices, strips: tinting.tinted(design.puzzle.window, design.key, choices) }
}

// Glass is pale where the light comes straight through it, and deeper toward a strip's ends.
table shades(hue: Hue) -> (Literal, Literal) {
  :cobalt  => ("#5b93f5", "#1c3fae")
  :amber   => ("#ffe68a", "#f29d12")
  :ruby    => ("#ff7468", "#bd1435")
  :emerald => ("#86e08c", "#12884f")
  :sky     => ("#dcf7fb", "#62bfe0")
  :violet  => ("#cf94ee", "#7433ad")
}

pub fn pieces(window: Window, glass: Glass) -> Html {
  gradients =
    glass.choices.filter_map(tint => if tint is :shaded(hue) { gradient(hue) } else { none })
  defs: Html = if gradients.is_empty() { "" } else { "<defs>{gradients}</defs>\n" }
  """
    {defs}<g class="glass">{glass.strips.map(strip => piece(window, strip))}</g>
    """
}

fn gradient(hue: Hue) -> Html {
  (pale, deep) = shades(hue)
  """
    <radialGradient id="{hue.name}" cx="0.45" cy="0.4" r="0.7">
    <stop offset="0" stop-color="{pale}"/><stop offset="1" stop-color="{deep}"/>
    </radialGradient>
    """
}

// A strip is a single path, so that no seam shows between its triangles.
fn piece(window: Window, strip: Strip<Tint>) -> Html {
  fill = match strip.tint {
    :shaded(hue) => "url(#{hue.name})"
    :flat(color) => "#{color.hex(6)}"
  }

  triangles = strip.halves.map(half => {
    "M{half.corners(window).map(corner => corner_point(window, corner)).join("L")}z"
  })

  """
    <path fill="{fill}" d="{triangles.join("")}"/>
    """
}

pub fn lead(window: Window, lines: [Slant?]) -> Html {
  path = lead_path(window, lines)
  """
    <path class="lead" fill="none" stroke="{ink.dark}" stroke-width="3.5" d="{path}"/>
    """
}

fn lead_path(window: Window, lines: [Slant?]) -> Text {
  diagonals = window.panes().filter_map(pane => Diagonal { pane, slant: try lines[pane] })
  line_art.path(window, diagonals)
}

// If a palette has a dark color, a white thread runs down the middle of the lead and the rim. No
// single ink would show on every palette, but one of these two shows on any color.
pub fn thread(window: Window, lines: [Slant?], glass: Glass) -> Html {
  if not glass.choices.any(tint => tint is :flat(color) and ink.hides_dark(color)) { return "" }
  path = lead_path(window, lines) + grid_art.rim_path(window)
  """
    <path class="thread" fill="none" stroke="#fff" stroke-width="1.3" d="{path}"/>
    """
}
