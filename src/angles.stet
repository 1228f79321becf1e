// Angles, and how to aim a mirror. They're whole millionths of a degree, so that the rules about
// a mirror's limits and its back are exact.
import vectors { Vec2, vec2 }

pub const degree = 1_000_000
pub const right_angle = 90 * degree
pub const half_circle = 180 * degree
const full_circle = 360 * degree

// A direction in the cross-section: 0 is to the right, 90° is up and -90° is down.
pub type Bearing = Int where -half_circle <= it < half_circle

// How far a mirror is turned from its rest, counterclockwise.
pub type Turn = Int where -half_circle <= it <= half_circle

// A mirror faces `rest`, and can turn as far as `limit` to either side.
pub data Swivel { rest: Bearing, limit: Turn } where limit >= 0

pub fn bearing(angle: Int) -> Bearing { (angle + half_circle).floor_mod(full_circle) - half_circle }

pub fn from_degrees(degrees: F64) -> Int {
  (degrees * F64(degree)).round().to_int() else panic("an angle is a few turns at most")
}

pub fn in_degrees(angle: Int) -> F64 { F64(angle) / F64(degree) }

pub fn bearing_of(direction: Vec2<F64>) -> Bearing {
  bearing(from_degrees(direction.y.atan2(direction.x).to_degrees()))
}

// Returns the unit vector that points this way.
pub fn direction(angle: Int) -> Vec2<F64> {
  radians = in_degrees(angle).to_radians()
  vec2(radians.cos(), radians.sin())
}

// How far `toward` is from straight ahead of a mirror, counterclockwise.
spec fn off_axis(facing: Int, toward: Int) -> Int {
  ahead = (toward - facing).floor_mod(360_000_000)
  if ahead < 180_000_000 { ahead } else { ahead - 360_000_000 }
}

// The source and the target are both in front of the mirror, at equal angles on its two sides.
// Halving an angle can leave a millionth of a degree over.
spec fn reflects(facing: Int, source: Int, target: Int) -> Bool {
  off_axis(facing, source).abs() < 90_000_000
    and off_axis(facing, target).abs() < 90_000_000
    and 0 <= off_axis(facing, source) + off_axis(facing, target) <= 1
}

// Returns the turn that sends light from `source` on to `target`, which are both as the mirror sees
// them. Returns none if that takes the mirror past its limits, or the light would only graze it.
pub fn Swivel.aim(self, source: Bearing, target: Bearing) -> Turn? {
  claim if result is some(turn) {
    turn.abs() <= @limit and reflects(@rest + turn, source, target)
  }

  // It only gives up when no turn would do.
  claim if result is none {
    every turn in -@limit..=@limit { not reflects(@rest + turn, source, target) }
  }

  spread = bearing(target - source)
  if spread.abs() >= half_circle - 1 { return none }
  turn = bearing(source + spread.floor_div(2) - @rest)
  if turn.abs() <= @limit { turn } else { none }
}

// Returns the turn that faces the mirror `toward`, or as near to it as its limits allow.
pub fn Swivel.nearest_turn(self, toward: Bearing) -> Turn {
  claim result.abs() <= @limit and result != -180_000_000

  // No turn within its limits comes nearer.
  claim every turn in -@limit..=@limit {
    off_axis(@rest + turn, toward).abs() >= off_axis(@rest + result, toward).abs()
  }

  // Measured backward, so that a half turn comes out counterclockwise.
  (-bearing(@rest - toward)).clamp(-@limit, @limit)
}

// How far a beam is from meeting a mirror squarely, on whichever of its front and back it falls.
spec fn slant(facing: Int, beam: Int) -> Int {
  min(off_axis(facing, beam).abs(), off_axis(facing + 180_000_000, beam).abs())
}

// Returns how near the mirror can turn to being square across a beam: 0 if it can get there, and a
// right angle if it's fixed edge on.
pub fn Swivel.least_slant(self, beam: Bearing) -> Int {
  // No turn within its limits is squarer, and one of them is that square.
  claim every turn in -@limit..=@limit { slant(@rest + turn, beam) >= result }
  claim any turn in -@limit..=@limit { slant(@rest + turn, beam) == result }

  // The turn that would stand it square. Either face will do, so it's a right angle at most.
  square = (beam - @rest + right_angle).floor_mod(half_circle) - right_angle
  nearest = square.clamp(-@limit, @limit)
  prove slant(@rest + nearest, beam) == (square - nearest).abs()
  (square - nearest).abs()
}
