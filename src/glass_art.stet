// Draws an answer as stained glass: tinted strips, with lead between them.
import markup
import ./grid_art { corner_point }
import ./palette { Palette }
import ./strips { Half }
import ./window { Diagonal, Slant, Window }

type Tint = cobalt | amber | ruby | emerald | sky | violet

// Glass is pale where the light comes straight through it, and deeper toward a strip's ends.
table shades(tint: Tint) -> (Literal, Literal) {
  :cobalt  => ("#5b93f5", "#1c3fae")
  :amber   => ("#ffe68a", "#f29d12")
  :ruby    => ("#ff7468", "#bd1435")
  :emerald => ("#86e08c", "#12884f")
  :sky     => ("#dcf7fb", "#62bfe0")
  :violet  => ("#cf94ee", "#7433ad")
}

pub fn glass(window: Window, lines: [Slant?], palette: Palette?) -> Html {
  own = palette else return shaded_glass(window, lines)
  pieces = strips.tinted(window, lines, own.colors)
    .map(strip => { piece(window, strip.halves, "#{strip.tint.hex(6)}") })

  """
    <g class="glass">{pieces}</g>
    """
}

fn shaded_glass(window: Window, lines: [Slant?]) -> Html {
  tinted = strips.tinted(window, lines, Tint.all) catch _ { panic("six tints are enough") }
  pieces = tinted.map(strip => piece(window, strip.halves, "url(#{strip.tint.name})"))
  """
    <defs>{Tint.all.map(gradient)}</defs>
    <g class="glass">{pieces}</g>
    """
}

fn gradient(tint: Tint) -> Html {
  (pale, deep) = shades(tint)
  """
    <radialGradient id="{tint.name}" cx="0.45" cy="0.4" r="0.7">
    <stop offset="0" stop-color="{pale}"/><stop offset="1" stop-color="{deep}"/>
    </radialGradient>
    """
}

// A strip is a single path, so that no seam shows between its triangles.
fn piece(window: Window, halves: [Half], fill: Str) -> Html {
  triangles = halves.map(half => {
    "M{half.corners(window).map(corner => corner_point(window, corner)).join("L")}z"
  })

  """
    <path fill="{fill}" d="{triangles.join("")}"/>
    """
}

pub fn lead(window: Window, lines: [Slant?]) -> Html {
  var path = ""
  for pane, line in lines {
    slant = line else continue
    path.add(grid_art.segment(window, Diagonal { pane, slant }))
  }

  """
    <path class="lead" fill="none" stroke="#26242b" stroke-width="3.5" d="{path}"/>
    """
}
