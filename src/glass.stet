// What may stand at the glass. The window is cut out of every outline that runs along it, so a
// building may touch it and shade it. But cutting gives the wrong day, with no warning, for three
// kinds of drawing, and the scene is refused for each:
// - A part with no thickness would be cut away, and let the light through (`is_under_sheet`).
// - A building whose face is in front of the window isn't cut, and buries it (`opens_into`).
// - A wall that just misses the window's line isn't cut, and covers it (`is_covered_by`).
//
// Lengths are in millimetres. The room is on the window's left.
import vectors { Vec2, vec2 }
import ./outlines { Outline, leftness, progress }
import ./plane { Point, Segment }

// Rounding moves a corner that's drawn on a sloping window off its line, by less than this.
const corner_rounding = 1.0

// The window's ends are rounded too, which can leave it this far off a wall that it's drawn on.
const wall_rounding = 1.5

// Any wall that meets the window is that near to a little of it, and does no harm. So walls may
// cover one part in fifty of the window, and a few millimetres of even the smallest.
const window_parts = 50.0
const harmless_length = 5.0

// Float error can put a place inside a part with no thickness, but not one that's this far beside.
const float_allowance = 0.001

// Returns true if the outline holds the place that's a millimetre outside the window's middle.
pub fn opens_into(window: Segment, outline: Outline) -> Bool {
  just_outside = window.middle() - window.leftward()
  aside = plane.left_of(window.leftward()) * float_allowance
  outlines.contains(outline, just_outside)
    and [just_outside - aside, just_outside + aside].any(place => outlines.contains(outline, place))
}

// `walls` are the buildings' sides, once the window has been cut out of them.
pub fn is_covered_by(window: Segment, walls: [Segment]) -> Bool {
  covered = walls.sum(wall => window.length_beside(wall, gap: wall_rounding))
  covered > max(window.length() / window_parts, harmless_length)
}

// Returns true if, along some length of the window, light from outside would go into the polygon
// and out again on the glass itself.
pub fn is_under_sheet(window: Segment, corners: [Point]) -> Bool {
  edges = outlines.sides(corners)
    .map(side => Edge { from: seen_from(window, side.from), to: seen_from(window, side.to) })

  stops = stops_of(edges, end: seen_from(window, window.to).x)
  in_line = corner_rounding * window.length()
  any i in 1..stops.size {
    has_sheet_at(edges, (stops[i - 1] + stops[i]) / 2.0, in_line)
  }
}

// A side as it's seen from the window.
data Edge { from: Vec2<F64>, to: Vec2<F64> }

// x runs along the window, and y into the room. Both are multiplied by the window's length, which
// keeps them whole numbers.
fn seen_from(window: Segment, point: Point) -> Vec2<F64> {
  vec2(F64(progress(window, point)), F64(leftness(window, point)))
}

// Returns the places along the window, in order, where what lies on it can change. Those are its
// ends, the corners, and wherever a side crosses it.
fn stops_of(edges: [Edge], end: F64) -> List<F64> {
  var stops: List<F64> = [0.0, end]
  for Edge { from, to } in edges {
    stops.push(from.x)
    if from.y * to.y < 0.0 {
      stops.push(from.x + (to.x - from.x) * from.y / (from.y - to.y))
    }
  }

  stops = stops.filter(x => 0.0 <= x <= end).sorted_by(x => x)
  stops.dedup()
  stops
}

// Follows a ray squarely in to the glass at x. A side whose ends are both nearer than `in_line` is
// a layer on the glass.
fn has_sheet_at(edges: [Edge], x: F64, in_line: F64) -> Bool {
  var layers = 0, is_inside = false
  for Edge { from, to } in edges {
    if (from.x > x) == (to.x > x) { continue }
    if max(from.y.abs(), to.y.abs()) < in_line {
      layers += 1
    } else if from.y + (to.y - from.y) * (x - from.x) / (to.x - from.x) < 0.0 {
      is_inside = not is_inside
    }
  }

  // If the light is inside already, the first layer only leads it out.
  layers >= if is_inside { 3 } else { 2 }
}
