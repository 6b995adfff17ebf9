// Draws the stone frame, which gives the stepped panes a smooth outline. Lengths are in panes.
import markup
import math { pi }
import ./outline { Outline }
import ./svg { point, px }

// How far the ring of stones is from the window's outline. A pane's corner may stick out of that
// outline by 0.71, and its number by 0.28 more.
const inner_edge = 1.0
const outer_edge = 1.75

const stone_length = 1.5

pub table Finish | stone: Literal | mortar: Literal | recess: Literal {
  uncolored      | "#fff"         | "#8d8880"       | "#eeece8"
  colored        | "#e2d6bf"      | "#8a7d67"       | "#45414d"
}

pub fn frame(outline: Outline, finish: Finish) -> Html {
  """
    <g class="frame" stroke="{finish.mortar}" stroke-width="1.2">
    <path fill="{finish.stone}" d="{contour(outline, outer_edge)}"/>
    <path fill="{finish.recess}" d="{contour(outline, inner_edge)}"/>
    <path d="{left_joints(outline).map(joint => joint.mirrored_path(outline.width)).join("")}"/>
    </g>
    """
}

// A path that runs around the outline at this distance, clockwise from the left shoulder.
fn contour(outline: Outline, distance: F64) -> Text {
  Outline { width, height, top_radius, bottom_radius } = outline
  (left, right) = (-distance, width + distance)
  (top, bottom) = (top_at(outline, distance), height + distance)
  (shoulder, hip) = (outline.rise(), height - bottom_radius)
  top_inset = min(top_radius, width / 2.0)
  (top_arc, bottom_arc) = (arc_to(top_radius + distance), arc_to(bottom_radius + distance))
  "M{point(left, shoulder)}{top_arc}{point(top_inset, top)}"
    + "L{point(width - top_inset, top)}{top_arc}{point(right, shoulder)}"
    + "L{point(right, hip)}{bottom_arc}{point(width - bottom_radius, bottom)}"
    + "L{point(bottom_radius, bottom)}{bottom_arc}{point(left, hip)}z"
}

fn arc_to(radius: F64) -> Text { "A{px(radius)},{px(radius)} 0 0 1 " }

// A pointed arch's contours are farther apart at its tip than anywhere else.
fn top_at(outline: Outline, distance: F64) -> F64 {
  radius = outline.top_radius + distance
  outline.rise() - (radius * radius - outline.overlap() * outline.overlap()).sqrt()
}

// The mortar between two stones, which lies on a ray from a point of the outline. Its angle is
// measured upward from due left.
data Joint { x: F64, y: F64, angle: F64, from: F64 = inner_edge, to: F64 = outer_edge }

fn Joint.mirrored_path(self, width: F64) -> Text {
  (x, y) = (@x - @from * @angle.cos(), @y - @from * @angle.sin())
  (far_x, far_y) = (@x - @to * @angle.cos(), @y - @to * @angle.sin())
  "M{point(x, y)}L{point(far_x, far_y)}M{point(width - x, y)}L{point(width - far_x, far_y)}"
}

// The joints of the frame's left half, from the middle of its top to the middle of its bottom.
fn left_joints(outline: Outline) -> List<Joint> {
  Outline { width, height, top_radius, bottom_radius } = outline
  (middle, shoulder, hip) = (width / 2.0, outline.rise(), height - bottom_radius)
  (up, down) = (pi / 2.0, -pi / 2.0)
  top_sweep = (outline.overlap() / (top_radius + inner_edge)).acos()
  crown = Joint {
    x: middle,
    y: 0.0,
    angle: up,
    from: -top_at(outline, inner_edge),
    to: -top_at(outline, outer_edge),
  }

  [crown]
    + stone_ends(middle - top_radius).map(along => Joint { x: middle - along, y: 0.0, angle: up })
    + arc_joints(top_radius, shoulder, top_sweep, 0.0)
    + stone_ends(hip - shoulder).map(along => Joint { x: 0.0, y: shoulder + along, angle: 0.0 })
    + arc_joints(bottom_radius, hip, 0.0, down)
    + stone_ends(middle - bottom_radius)
      .map(along => Joint { x: bottom_radius + along, y: height, angle: down })
}

fn arc_joints(radius: F64, center_y: F64, upper_angle: F64, lower_angle: F64) -> List<Joint> {
  outer_radius = radius + outer_edge
  stone_ends(outer_radius * (upper_angle - lower_angle)).map(along => {
    angle = upper_angle - along / outer_radius
    Joint { x: radius - radius * angle.cos(), y: center_y - radius * angle.sin(), angle }
  })
}

// Where each stone ends, when a stretch is cut into equal ones. A very short stretch has none.
fn stone_ends(length: F64) -> List<F64> {
  if length < stone_length / 2.0 { return [] }
  count = (length / stone_length).round().to_int() else panic("a frame has a finite length")
  List.filled_by(count, stone => length * F64(stone + 1) / F64(count))
}

expect stone_ends(4.0 * stone_length + 0.4).size == 4
expect stone_ends(0.1).is_empty()

test "a contour keeps its distance from a round window" {
  expect contour(Outline(:rose, 2.0, 2.0), 1.0)
    == "M-30,30A60,60 0 0 1 30,-30L30,-30A60,60 0 0 1 90,30"
      + "L90,30A60,60 0 0 1 30,90L30,90A60,60 0 0 1 -30,30z"
}
