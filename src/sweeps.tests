import ./angles { Bearing, Turn }
import ./plane { Coordinate, Segment }

// A mirror 2 m wide at the origin, which faces right when it's at rest.
fn sweep_of(limit_degrees: Int) -> Sweep {
  Sweep(Point { x: 0, y: 0 }, 2000, Swivel { rest: 0, limit: limit_degrees * angles.degree })
}

fn box(left: Coordinate, bottom: Coordinate, right: Coordinate, top: Coordinate) -> Patch {
  Patch {
    start: Segment { from: Point { x: left, y: top }, to: Point { x: right, y: top } },
    end: Segment { from: Point { x: left, y: bottom }, to: Point { x: right, y: bottom } },
  }
}

test "a beam can pass a millimetre beyond a mirror's reach, on either side, but no nearer" {
  (limit, reach) = each((0, 0), (30, 500), (90, 1000), (180, 1000))
  expect sweep_of(limit).misses(box(reach + 1, -5000, 3000, 5000))
  expect sweep_of(limit).misses(box(-3000, -5000, -reach - 1, 5000))
  expect not sweep_of(limit).misses(box(reach, -5000, 3000, 5000))
  expect not sweep_of(limit).misses(box(-3000, -5000, -reach, 5000))
}

test "a mirror reaches farthest between its limits, and not at them" {
  expect sweep_of(30).misses(box(-5000, 1001, 5000, 2000))
  expect not sweep_of(30).misses(box(-5000, 999, 5000, 2000))
}

test "a beam can end just short of a mirror, but can't swallow it" {
  expect sweep_of(180).misses(box(708, 708, 900, 900))
  expect not sweep_of(180).misses(box(707, 707, 900, 900))
  expect not sweep_of(each(0, 180)).misses(box(-5000, -5000, 5000, 5000))
}

type Near = Int where -1100 <= it <= 1100

// The claim trusts `first` and `last` to be the mirror's limits. This goes by its angles.
test "a beam is refused just when the mirror's tip can get to it" (
  swivel: Swivel,
  heading: Bearing,
  offset: Near,
) {
  (along, across) = (angles.direction(heading), angles.direction(heading + angles.right_angle))
  corner = Point.nearest(across * F64(offset) - along * 5000.0)
  opposite = Point.nearest(across * F64(offset) + along * 5000.0)
  patch = Patch {
    start: Segment { from: corner, to: corner },
    end: Segment { from: opposite, to: opposite },
  }

  var reach = 0.0
  for step in -180..=180 {
    tip = angles.direction(swivel.rest + swivel.limit * step / 180 + angles.right_angle) * 1000.0
    reach = max(reach, tip.dot(across).abs())
  }

  // Rounding the corners moves the beam a little.
  if (F64(offset.abs()) - reach).abs() < 1.0 { return }
  expect Sweep(Point { x: 0, y: 0 }, 2000, swivel).misses(patch) == (F64(offset.abs()) > reach)
}

// Light comes straight down to a mirror at the origin, and goes off to the right.
fn is_reflected(facing_degrees: Int, width: Width, lift: Int = 0, slip: Int = 0) -> Bool {
  glass = Segment { from: Point { x: -300, y: 300 + lift }, to: Point { x: 300, y: -300 + lift } }
  arriving = Patch { start: box(-300, 0, 300, 5000).start, end: glass }
  leaving = Patch {
    start: Segment { ..glass, to: Point { x: glass.to.x - slip, y: glass.to.y + slip } },
    end: Segment { from: Point { x: 5000, y: 300 }, to: Point { x: 5000, y: -300 } },
  }

  normal = Normal.of_angle(facing_degrees * angles.degree)
  Face { pivot: Point { x: 0, y: 0 }, width, normal }.reflects(arriving, leaving)
}

test "light reflects from a mirror's front, and not from its back or from the air beside it" {
  expect is_reflected(45, width: 849)
  expect is_reflected(45, width: 1000, lift: each(-1, 1))
  expect not is_reflected(each(225, 44), width: 1000)
  expect not is_reflected(45, width: 848)
  expect not is_reflected(45, width: 1000, lift: each(-2, 2))
  expect not is_reflected(45, width: 1000, slip: 1)
}

test "light can't go on through a mirror, from either side" {
  face = Face {
    pivot: Point { x: 0, y: 0 },
    width: 1000,
    normal: Normal.of_angle(each(1, -1) * angles.right_angle),
  }

  expect not face.reflects(box(-300, 0, 300, 5000), box(-300, -5000, 300, 0))
}
