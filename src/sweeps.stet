// Exact geometry for mirrors. As plane does for walls, this module has the last word on whether a
// patch of light could touch one, and on which side of one it falls.
import ./angles { Swivel }
import ./plane { Axis, Patch, Point, Span }

// A normal is this long, or a little longer.
const unit = 999_999_999

// The way that a mirror faces, to a billionth.
pub data Normal { x: Span, y: Span } where x * x + y * y >= unit * unit

pub fn Normal.of_angle(angle: Int) -> Normal {
  scaled = angles.direction(angle) * 1e9
  x = scaled.x.round().to_int() else panic("a cosine is finite")
  y = scaled.y.round().to_int() else panic("a sine is finite")
  Normal { x, y }
}

fn Normal.dot(self, axis: Axis) -> Int { @x * axis.x + @y * axis.y }
fn Normal.cross(self, axis: Axis) -> Int { @x * axis.y - @y * axis.x }

// In millimetres.
pub type Width = Int where 0 <= it <= 10_000_000

// All that a mirror can touch as it turns from facing `first` to facing `last`.
pub data Sweep { pivot: Point, width: Width, first: Normal, last: Normal }

pub fn Sweep.new(pivot: Point, width: Width, swivel: Swivel) -> Sweep {
  first = Normal.of_angle(swivel.rest - swivel.limit)

  // Half a turn is enough to sweep the whole circle.
  last = if swivel.limit >= angles.right_angle {
    Normal { x: -first.x, y: -first.y }
  } else {
    Normal.of_angle(swivel.rest + swivel.limit)
  }

  Sweep { pivot, width, first, last }
}

// Weights that pick out one point of a patch, as a mean of its four corners.
pub spec data Mix { a: Int, b: Int, c: Int, d: Int }

// A point that's x / scale to the right of a pivot, and y / scale above it.
spec data Offset { x: Int, y: Int, scale: Int }

spec fn is_mean(mix: Mix) -> Bool {
  mix.a >= 0 and mix.b >= 0 and mix.c >= 0 and mix.d >= 0 and mix.a + mix.b + mix.c + mix.d > 0
}

spec fn offset_of(patch: Patch, mix: Mix, pivot: Point) -> Offset {
  Offset {
    x: mix.a * (patch.start.from.x - pivot.x)
      + mix.b * (patch.start.to.x - pivot.x)
      + mix.c * (patch.end.from.x - pivot.x)
      + mix.d * (patch.end.to.x - pivot.x),
    y: mix.a * (patch.start.from.y - pivot.y)
      + mix.b * (patch.start.to.y - pivot.y)
      + mix.c * (patch.end.from.y - pivot.y)
      + mix.d * (patch.end.to.y - pivot.y),
    scale: mix.a + mix.b + mix.c + mix.d,
  }
}

// Positive if the point is in front of a mirror that faces this way, and negative if it's behind.
spec fn height(normal: Normal, point: Offset) -> Int { normal.x * point.x + normal.y * point.y }

spec fn is_within_reach(width: Int, point: Offset) -> Bool {
  4 * (point.x * point.x + point.y * point.y) <= width * width * point.scale * point.scale
}

// A turning mirror touches a point if it's near enough, and is neither in front of the glass at
// both limits nor behind it at both.
spec fn is_swept(sweep: Sweep, point: Offset) -> Bool {
  is_within_reach(sweep.width, point)
    and height(sweep.first, point) * height(sweep.last, point) <= 0
}

// No point of the patch, inside it or on its edge, is one that the mirror can touch.
pub spec fn never_touches(sweep: Sweep, patch: Patch) -> Bool {
  opaque
  every mix: Mix {
    if is_mean(mix) { not is_swept(sweep, offset_of(patch, mix, sweep.pivot)) }
  }
}

// Returns true if the mirror and the patch have no point in common, however the mirror is turned.
// A patch that reaches into the mirror's circle has to stay to one side of the whole sweep.
pub fn Sweep.misses(self, patch: Patch) -> Bool {
  claim if result { never_touches(self, patch) }

  if @is_parted_by(patch, plane.across(patch.start.from, patch.end.from)) { return true }
  corners = [patch.start.from, patch.start.to, patch.end.from, patch.end.to]
  for i in 0..4 {
    if @is_before(patch, plane.along(@pivot, corners[i])) { return true }
    for j in 0..i {
      if @is_parted_by(patch, plane.across(corners[i], corners[j])) { return true }
    }
  }

  @is_parted_by(patch, Axis { x: (@first.x + @last.x) / 2, y: (@first.y + @last.y) / 2 })
}

fn Sweep.is_parted_by(self, patch: Patch, axis: Axis) -> Bool {
  claim if result { never_touches(self, patch) }

  @is_before(patch, axis) or @is_before(patch, Axis { x: -axis.x, y: -axis.y })
}

// Returns true if the whole sweep comes before the whole patch along this axis.
fn Sweep.is_before(self, patch: Patch, axis: Axis) -> Bool {
  claim if result { never_touches(self, patch) }

  gap = patch.least_measure(axis) - axis.measure(@pivot)
  if gap <= 0 { return false }

  // The sweep falls short of the patch if its whole circle does. It also does if the mirror never
  // lies along the axis, and its tips fall short at both limits.
  (width, room) = (i128(@width), 2 * i128(gap))
  circle_is_short = width * width * i128(axis.x * axis.x + axis.y * axis.y) < room * room
  if not circle_is_short {
    if @first.dot(axis).sign() * @last.dot(axis).sign() <= 0 { return false }
    if width * i128(@first.cross(axis).abs()) >= room * unit { return false }
    if width * i128(@last.cross(axis).abs()) >= room * unit { return false }
  }

  prove every mix: Mix {
    if is_mean(mix) { not is_swept(self, offset_of(patch, mix, @pivot)) }
  } by {
    mean_is_beyond(patch, mix, @pivot, axis, gap)
    spec point = offset_of(patch, mix, @pivot)
    if is_within_reach(@width, point) {
      inside_circle(@width, axis, gap, point)
      keeps_its_side(@first, @width, axis, gap, point)
      keeps_its_side(@last, @width, axis, gap, point)
    }
  }

  true
}

// A mirror as it stands at one turn.
pub data Face { pivot: Point, width: Width, normal: Normal }

// A corner is rounded to whole millimetres, so it's on the glass if it's within one of it.
spec fn is_on_glass(face: Face, corner: Point) -> Bool {
  point = Offset { x: corner.x - face.pivot.x, y: corner.y - face.pivot.y, scale: 1 }
  is_within_reach(face.width, point) and height(face.normal, point).abs() <= unit
}

// No point of the patch is behind the mirror by more than that millimetre.
spec fn is_in_front(face: Face, patch: Patch) -> Bool {
  every mix: Mix {
    point = offset_of(patch, mix, face.pivot)
    not is_mean(mix) or height(face.normal, point) >= -unit * point.scale
  }
}

// The light comes from the mirror's front, lands on its glass, and leaves from there to its front.
pub spec fn meets_front(face: Face, arriving: Patch, leaving: Patch) -> Bool {
  is_in_front(face, arriving)
    and is_on_glass(face, arriving.end.from)
    and is_on_glass(face, arriving.end.to)
    and leaving.start == arriving.end
    and is_in_front(face, leaving)
}

pub fn Face.reflects(self, arriving: Patch, leaving: Patch) -> Bool {
  claim if result { meets_front(self, arriving, leaving) }

  @faces(arriving)
    and @holds(arriving.end.from)
    and @holds(arriving.end.to)
    and leaving.start == arriving.end
    and @faces(leaving)
}

fn Face.holds(self, corner: Point) -> Bool {
  claim result == is_on_glass(self, corner)

  offset = plane.along(@pivot, corner)
  4 * (offset.x * offset.x + offset.y * offset.y) <= @width * @width
    and @normal.dot(offset).abs() <= unit
}

fn Face.faces(self, patch: Patch) -> Bool {
  claim if result { is_in_front(self, patch) }

  axis = Axis { x: @normal.x, y: @normal.y }
  if patch.least_measure(axis) - axis.measure(@pivot) < -unit { return false }
  prove every mix: Mix {
    point = offset_of(patch, mix, @pivot)
    not is_mean(mix) or height(@normal, point) >= -unit * point.scale
  } by {
    if is_mean(mix) { mean_is_beyond(patch, mix, @pivot, axis, -unit) }
  }

  true
}

// A mean of points that are all `gap` or more along the axis is that far along it too.
proof fn mean_is_beyond(patch: Patch, mix: Mix, pivot: Point, axis: Axis, gap: Int) {
  spec a = axis.measure(patch.start.from) - axis.measure(pivot)
  spec b = axis.measure(patch.start.to) - axis.measure(pivot)
  spec c = axis.measure(patch.end.from) - axis.measure(pivot)
  spec d = axis.measure(patch.end.to) - axis.measure(pivot)
  spec point = offset_of(patch, mix, pivot)

  require is_mean(mix), a >= gap, b >= gap, c >= gap, d >= gap

  claim axis.x * point.x + axis.y * point.y >= gap * point.scale

  // The mean's measure is the mean of the corners' measures.
  prove axis.x * point.x + axis.y * point.y == mix.a * a + mix.b * b + mix.c * c + mix.d * d
}

spec fn squared_length(axis: Axis) -> Int { axis.x * axis.x + axis.y * axis.y }
spec fn ahead(axis: Axis, point: Offset) -> Int { axis.x * point.x + axis.y * point.y }
spec fn aside(axis: Axis, point: Offset) -> Int { axis.y * point.x - axis.x * point.y }

// Pythagoras, for a point that's within reach and `gap` or more along the axis: the circle gets
// that far, and the point is no farther to the side than the circle is there.
proof fn inside_circle(width: Int, axis: Axis, gap: Int, point: Offset) {
  spec (x, y, scale) = (ahead(axis, point), aside(axis, point), point.scale)
  spec spare = width * width * squared_length(axis) - 4 * gap * gap

  require gap > 0, scale > 0, x >= gap * scale, is_within_reach(width, point)

  claim 4 * y * y <= spare * scale * scale
  claim spare >= 0

  prove x * x + y * y == (point.x * point.x + point.y * point.y) * squared_length(axis)
}

// A point that's farther along the axis than the mirror's tips, and within reach, is on the side of
// the glass that the axis points to.
proof fn keeps_its_side(normal: Normal, width: Int, axis: Axis, gap: Int, point: Offset) {
  spec (x, y, scale) = (ahead(axis, point), aside(axis, point), point.scale)
  spec (p, q) = (normal.dot(axis), normal.cross(axis))
  spec spare = width * width * squared_length(axis) - 4 * gap * gap

  require gap > 0, scale > 0, width >= 0, x >= gap * scale
  require 4 * y * y <= spare * scale * scale, width * q.abs() < 2 * gap * unit

  claim if p > 0 { height(normal, point) > 0 }
  claim if p < 0 { height(normal, point) < 0 }

  if p != 0 {
    outweighs(x, y.abs(), p.abs(), q.abs(), scale, width, gap, squared_length(axis))
  }

  prove -(y.abs() * q.abs()) <= y * q <= y.abs() * q.abs()
  prove height(normal, point) * squared_length(axis) == x * p + y * q
}

// The point (x, y) is farther ahead than the tip (q, p), and so less far aside.
proof fn outweighs(x: Int, y: Int, p: Int, q: Int, scale: Int, width: Int, gap: Int, length: Int) {
  require y >= 0, p > 0, q >= 0, scale > 0, width >= 0, gap > 0, x >= gap * scale
  require 4 * y * y <= (width * width * length - 4 * gap * gap) * scale * scale
  require p * p + q * q >= unit * unit * length, width * q < 2 * gap * unit

  claim y * q < x * p

  spec spare = width * width * length - 4 * gap * gap
  squares_keep_order(2 * gap * unit, width * q)
  mul_monotonic(unit * unit * length, p * p + q * q, width * width)
  mul_monotonic(unit * unit * spare, (width * p) * (width * p), scale * scale)
  squares_keep_order(2 * unit * y, width * p * scale)

  // The point is no farther aside than the tip.
  prove 2 * unit * y <= width * p * scale
  prove (width * q) * (p * scale) < (2 * gap * unit) * (p * scale)
}

proof fn squares_keep_order(a: Int, b: Int) {
  require a >= 0, b >= 0

  claim (a <= b) == (a * a <= b * b)
}
