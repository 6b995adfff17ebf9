// Small pieces of SVG. Callers give lengths in panes.
import markup

// This prints a pane about 8 mm wide.
const pixels_per_pane = 30.0

pub fn px(length: F64) -> Text { "{(length * pixels_per_pane * 100.0).round() / 100.0}" }

pub fn point(x: F64, y: F64) -> Text { "{px(x)},{px(y)}" }

expect point(2.0, -0.1234) == "60,-3.7"

pub fn moved(x: F64, y: F64, content: Html) -> Html {
  """
    <g transform="translate({point(x, y)})">
    {content}
    </g>
    """
}

pub fn document(title: Str, width: F64, height: F64, content: [Html]) -> Text {
  page: Html = """
    <svg xmlns="http://www.w3.org/2000/svg" width="{px(width)}" height="{px(height)}"
      viewBox="0 0 {px(width)} {px(height)}" font-family="Helvetica, Arial, sans-serif"
      text-anchor="middle" stroke-linecap="round" stroke-linejoin="round">
    <title>{title}</title>
    <rect width="100%" height="100%" fill="#fff"/>
    {content}
    </svg>

    """
  page.xml()
}
