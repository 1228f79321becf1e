// How much of a beam gets from one stop to the next, and off a mirror.
import vectors { Vec2 }
import ./angles { Bearing, Turn }
import ./lanes { Lanes }
import ./plane
import ./scene { Mirror, Scene }

// Beams keep this many millimetres from every wall and from a mirror's rim. That's more than
// rounding a corner to the nearest millimetre can move it, which the check in beams.stet relies on.
const clearance = 1.0

// A mirror is named by its position in the scene.
pub type Source = sun(Bearing) | mirror(Size)
pub type Target = mirror(Size) | window

// The straight run from one stop to the next. Its centre line ends at the middle of its target.
pub data Leg {
  end: Vec2<F64>,
  heading: Vec2<F64>,
  forward: Bearing,
  backward: Bearing,
  open: Lanes,  // What no wall and no other mirror stops.
}

// The side of a line that `normal` points to, and a clearance beyond the line.
data HalfPlane { through: Vec2<F64>, normal: Vec2<F64> }

// Returns the part of a segment that's inside.
fn HalfPlane.clip(self, from: Vec2<F64>, to: Vec2<F64>) -> (Vec2<F64>, Vec2<F64>)? {
  from_depth = (from - @through).dot(@normal) + clearance
  to_depth = (to - @through).dot(@normal) + clearance
  if from_depth < 0.0 and to_depth < 0.0 { return none }
  if from_depth >= 0.0 and to_depth >= 0.0 { return (from, to) }
  crossing = from.mix(to, from_depth / (from_depth - to_depth))
  if from_depth < 0.0 { (crossing, to) } else { (from, crossing) }
}

pub fn leg(scene: Scene, source: Source, target: Target) -> Leg {
  end = match target {
    :mirror(index) => scene.mirrors[index].pivot.vector()
    :window => scene.window.middle()
  }

  heading = match source {
    :sun(bearing) => -angles.direction(bearing)
    :mirror(index) => (end - scene.mirrors[index].pivot.vector()).normalize()
      else panic("a scene's stops are apart")
  }

  // A mirror's circle is empty, so a leg can be taken to end at its pivot however it's tilted.
  (aperture, before_end) = match target {
    :mirror(index) => (scene.mirrors[index].radius, HalfPlane { through: end, normal: -heading })
    :window => (
      scene.window.length() / 2.0 * heading.dot(scene.inward()),
      HalfPlane { through: end, normal: -scene.inward() },
    )
  }

  var bounds: List<HalfPlane> = [before_end]
  if source is :mirror(index) {
    bounds.push(HalfPlane { through: scene.mirrors[index].pivot.vector(), normal: heading })
  }

  forward = angles.bearing_of(heading)
  backward = angles.bearing(forward + angles.half_circle)
  var run = Leg { end, heading, forward, backward, open: Lanes.within(aperture - clearance) }
  for wall in scene.walls {
    if run.open.strips.is_empty() { return run }

    // Most walls are well off to one side, and needn't be clipped.
    (from, to) = (wall.from.vector(), wall.to.vector())
    (first, second) = (heading.cross(from - end), heading.cross(to - end))
    if min(first, second) > aperture + clearance or max(first, second) < -aperture - clearance {
      continue
    }

    run.block(from, to, bounds)
  }

  // Any other mirror casts its widest shadow when it's as square to the beam as its limits allow.
  // No leg ends inside its circle, so that shadow can be cast from a line through its pivot.
  for index, other in scene.mirrors {
    if source == :mirror(index) or target == :mirror(index) { continue }

    // Most mirrors are well off to one side, and needn't cost a cosine.
    if heading.cross(other.pivot.vector() - end).abs() > aperture + other.radius { continue }
    squareness = angles.direction(other.swivel.least_slant(forward)).x
    reach = plane.left_of(heading) * (other.radius * squareness)
    run.block(other.pivot.vector() - reach, other.pivot.vector() + reach, bounds)
  }

  run
}

// Takes out the shadow of as much of an obstacle as is within the bounds.
fn Leg.block(edit self, from: Vec2<F64>, to: Vec2<F64>, bounds: [HalfPlane]) {
  var ends = (from, to)
  for bound in bounds { ends = bound.clip(ends.0, ends.1) else return }
  first = @heading.cross(ends.0 - @end)
  second = @heading.cross(ends.1 - @end)
  @open.shade(min(first, second) - clearance, max(first, second) + clearance)
}

// `caught` is the part of the arriving beam that lands on the mirror.
pub data Bounce { turn: Turn, caught: Lanes }

// Returns none if the mirror can't send light from the one leg down the other.
pub fn bounce(mirror: Mirror, arriving: Leg, leaving: Leg) -> Bounce? {
  turn = try mirror.swivel.aim(arriving.backward, leaving.forward)
  squareness = -arriving.heading.dot(mirror.normal(turn))
  Bounce { turn, caught: Lanes.within((mirror.radius - clearance) * squareness) }
}

// Returns `leaving` with just the light that the mirror passes on to it, or none if there's none.
pub fn relay(mirror: Mirror, arriving: Leg, leaving: Leg) -> Leg? {
  if arriving.open.strips.is_empty() { return none }
  caught = (try bounce(mirror, arriving, leaving)).caught
  open = arriving.open.overlap(caught).flipped().overlap(leaving.open)
  if open.strips.is_empty() { none } else { Leg { ..leaving, open } }
}
