// The smooth outline of a window. Lengths are in panes, from the top left, with y going down.

pub type Shape = gothic | arch | rose | rectangle

// A rectangle whose corners are rounded by arcs of circles. If the two arcs at the top are too
// large to fit side by side, they meet in a point.
pub data Outline { width: F64, height: F64, top_radius: F64, bottom_radius: F64 }

pub fn Outline.new(shape: Shape, width: F64, height: F64) -> Outline {
  top_radius = match shape {
    :gothic => gothic_radius(width, height)
    :arch => min(width / 2.0, height)
    :rose => min(width, height) / 2.0
    :rectangle => 0.0
  }

  Outline {
    width,
    height,
    top_radius,
    bottom_radius: if shape is :rose { top_radius } else { 0.0 },
  }
}

// The classic pointed arch has a radius equal to its width. A low window gets the largest that
// fits.
fn gothic_radius(width: F64, height: F64) -> F64 {
  if height <= width / 2.0 { height } else { min(width, height * height / width + width / 4.0) }
}

// How far the center of each top arc is past the middle. It's zero unless the top is pointed.
pub fn Outline.overlap(self) -> F64 { max(@top_radius - @width / 2.0, 0.0) }

// How far below the top the arcs meet the straight sides.
pub fn Outline.rise(self) -> F64 { (@top_radius * @top_radius - @overlap() * @overlap()).sqrt() }

// Whether a point of the rectangle is left after its corners are rounded.
pub fn Outline.contains(self, x: F64, y: F64) -> Bool {
  from_side = min(x, @width - x)
  not is_cut_off(@top_radius, from_side, @rise() - y)
    and not is_cut_off(@bottom_radius, from_side, y - (@height - @bottom_radius))
}

// `past_center` is how far the point is above a top arc's center, or below a bottom arc's.
fn is_cut_off(radius: F64, from_side: F64, past_center: F64) -> Bool {
  across = radius - from_side
  across > 0.0
    and past_center > 0.0
    and across * across + past_center * past_center > radius * radius
}
