// The colors that lines and words are drawn in.
import colors
import ./palette { Rgb }

// A key's lead and its rim both have to be drawn in this. They get their thread together, and
// `hides_dark` decides that for both by this one color.
const dark_rgb: Rgb = 0x26242b
pub const dark: Text = "#{dark_rgb.hex(6)}"

// For what should stand back, such as a label or a hint's earlier lines.
pub const gray = "#6b675f"

// Dark ink hardly shows on a flat color that has less contrast with it, by WCAG's measure.
const min_contrast = 2.0

// Even black has too little contrast with dark ink, so only a lighter color can have enough.
pub fn hides_dark(color: Rgb) -> Bool {
  luminance(color) + 0.05 < min_contrast * (luminance(dark_rgb) + 0.05)
}

fn luminance(color: Rgb) -> F64 {
  0.2126 * light(color >> 16) + 0.7152 * light((color >> 8) & 0xff) + 0.0722 * light(color & 0xff)
}

fn light(channel: Int) -> F64 { colors.srgb_to_linear(F64(channel) / 255.0) }
