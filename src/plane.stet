// Exact geometry, in whole millimetres with y upward. The optics work in floats, and this module
// has the last word on whether a patch of light touches a wall.
import vectors { Vec2, vec2 }

// A scene reaches 10 km from the origin. This leaves room for sunbeams to start well outside it.
pub type Coordinate = Int where -500_000_000 <= it <= 500_000_000

pub data Point { x: Coordinate, y: Coordinate }
pub data Segment { from: Point, to: Point }

// A straight stretch of a beam: every ray from a point of `start` to a point of `end`.
pub data Patch { start: Segment, end: Segment }

pub fn Point.nearest(place: Vec2<F64>) -> Point {
  x = place.x.round().to_int() else panic("a place is finite")
  y = place.y.round().to_int() else panic("a place is finite")
  Point { x, y }
}

pub fn Point.vector(self) -> Vec2<F64> { vec2(F64(@x), F64(@y)) }

pub fn left_of(heading: Vec2<F64>) -> Vec2<F64> { vec2(-heading.y, heading.x) }

pub fn Segment.vector(self) -> Vec2<F64> { @to.vector() - @from.vector() }
pub fn Segment.length(self) -> F64 { @vector().length() }
pub fn Segment.middle(self) -> Vec2<F64> { (@from.vector() + @to.vector()) / 2.0 }

// Returns the unit vector that points squarely to the segment's left.
pub fn Segment.leftward(self) -> Vec2<F64> { left_of(@vector()) / @length() }

// Returns the segment's closest point to a place.
pub fn Segment.nearest(self, place: Vec2<F64>) -> Vec2<F64> {
  share = (place - @from.vector()).dot(@vector()) / @vector().length_squared()
  @from.vector() + @vector() * share.clamp(0.0, 1.0)
}

pub fn Segment.distance(self, place: Vec2<F64>) -> F64 { (@nearest(place) - place).length() }

// Returns how much of the segment's length has the other one beside it, within `gap` to either
// side.
pub fn Segment.length_beside(self, other: Segment, gap: F64) -> F64 {
  forward = @vector() / @length()
  (from, to) = (other.from.vector() - @from.vector(), other.to.vector() - @from.vector())
  (first, last) = (forward.cross(from), forward.cross(to))
  if min(first, last) >= gap or max(first, last) <= -gap { return 0.0 }

  // These are the shares of the other's length between which it's that near to this one's line.
  shares = if first == last {
    [0.0, 1.0]
  } else {
    [-gap, gap].map(edge => (edge - first) / (last - first))
  }

  ends = shares.map(share => forward.dot(from.mix(to, share.clamp(0.0, 1.0))).clamp(0.0, @length()))
  (ends[1] - ends[0]).abs()
}

// A direction to measure along. It needn't have unit length.
pub type Span = Int where -1_000_000_000 <= it <= 1_000_000_000
pub data Axis { x: Span, y: Span }

pub fn Axis.measure(self, point: Point) -> Int { @x * point.x + @y * point.y }

pub fn Patch.least_measure(self, axis: Axis) -> Int {
  min(
    min(axis.measure(@start.from), axis.measure(@start.to)),
    min(axis.measure(@end.from), axis.measure(@end.to)),
  )
}

pub fn along(from: Point, to: Point) -> Axis { Axis { x: to.x - from.x, y: to.y - from.y } }
pub fn across(from: Point, to: Point) -> Axis { Axis { x: from.y - to.y, y: to.x - from.x } }

// Weights that pick out one point of a patch, as a mean of its four corners, and one point of a
// wall, as a mean of its two ends.
pub spec data Weights { a: Int, b: Int, c: Int, d: Int, from: Int, to: Int }

spec fn is_shared_point(patch: Patch, wall: Segment, w: Weights) -> Bool {
  a = patch.start.from
  b = patch.start.to
  c = patch.end.from
  d = patch.end.to
  w.a >= 0
    and w.b >= 0
    and w.c >= 0
    and w.d >= 0
    and w.from >= 0
    and w.to >= 0
    and w.a + w.b + w.c + w.d == w.from + w.to
    and w.from + w.to > 0
    and w.a * a.x + w.b * b.x + w.c * c.x + w.d * d.x == w.from * wall.from.x + w.to * wall.to.x
    and w.a * a.y + w.b * b.y + w.c * c.y + w.d * d.y == w.from * wall.from.y + w.to * wall.to.y
}

// No point of the patch, inside it or on its edge, is a point of the wall.
pub spec fn never_meet(patch: Patch, wall: Segment) -> Bool {
  every weights: Weights { not is_shared_point(patch, wall, weights) }
}

// Returns true if the whole patch comes before the whole wall along this axis.
fn Patch.is_before(self, wall: Segment, axis: Axis) -> Bool {
  claim if result { never_meet(self, wall) }

  patch_end = max(
    max(axis.measure(@start.from), axis.measure(@start.to)),
    max(axis.measure(@end.from), axis.measure(@end.to)),
  )

  wall_start = min(axis.measure(wall.from), axis.measure(wall.to))
  if patch_end >= wall_start { return false }
  prove every weights: Weights { not is_shared_point(self, wall, weights) } by {
    means_differ(self, wall, axis, patch_end, weights)
  }

  true
}

// A mean of points that all measure at most `gap` can't be a mean of points that all measure more.
proof fn means_differ(patch: Patch, wall: Segment, axis: Axis, gap: Int, w: Weights) {
  spec a = axis.measure(patch.start.from)
  spec b = axis.measure(patch.start.to)
  spec c = axis.measure(patch.end.from)
  spec d = axis.measure(patch.end.to)
  spec from = axis.measure(wall.from)
  spec to = axis.measure(wall.to)

  require a <= gap, b <= gap, c <= gap, d <= gap, from > gap, to > gap

  claim not is_shared_point(patch, wall, w)

  if is_shared_point(patch, wall, w) {
    // The one point measures the same, whichever mean it's taken as.
    prove w.a * a + w.b * b + w.c * c + w.d * d == w.from * from + w.to * to

    // No corner measures more than `gap`, so nor does their mean.
    prove w.a * a + w.b * b + w.c * c + w.d * d <= (w.a + w.b + w.c + w.d) * gap

    // So the one point would measure both at most `gap` and more than it.
    prove w.from * from + w.to * to > (w.from + w.to) * gap
  }
}

fn Patch.is_parted_by(self, wall: Segment, axis: Axis) -> Bool {
  claim if result { never_meet(self, wall) }

  @is_before(wall, axis) or @is_before(wall, Axis { x: -axis.x, y: -axis.y })
}

// Returns true if the patch and the wall have no point in common.
pub fn Patch.misses(self, wall: Segment) -> Bool {
  claim if result { never_meet(self, wall) }

  // Two convex shapes that don't touch are parted by a line along a side of one of them. Rounding
  // can twist or flatten a thin patch, so its diagonals and its length are tried too.
  corners = [@start.from, @start.to, @end.from, @end.to]
  if @is_parted_by(wall, across(wall.from, wall.to)) { return true }
  for i in 0..4 {
    for j in 0..i {
      if @is_parted_by(wall, across(corners[i], corners[j])) { return true }
    }
  }

  @is_parted_by(wall, along(@start.from, wall.from))
}

pub fn Segment.touches(self, other: Segment) -> Bool {
  not Patch { start: self, end: self }.misses(other)
}
