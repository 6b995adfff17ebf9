// Traces the diagonals of a key or a hint. A bare puzzle is drawn without it.
import ./grid_art { corner_point }
import ./window { Diagonal, Window }

pub fn path(window: Window, lines: [Diagonal]) -> Text {
  segments = lines.map(line => {
    (upper, lower) = window.ends(line)
    "M{corner_point(window, upper)}L{corner_point(window, lower)}"
  })

  segments.join("")
}
