// What the preview and the template's sheets both draw with.
import ./board { Point }

// The part of the board that's shown. The sizes of what's drawn there are multiples of `unit`.
pub data Frame {
  corner: Point,
  size: Point,
  unit: F64,
  mark_radius: F64,  // of what's drawn for a nail
  padding: F64,      // the least room between two labels
}

pub const font_size = 14.0

// A measure as it's written in an SVG, to a thousandth. Adding zero turns -0 into 0.
pub fn number(x: F64) -> Text { "{(x * 1000).round() / 1000 + 0}" }
