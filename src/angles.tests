fn swivel(rest: Int, limit: Int) -> Swivel {
  Swivel { rest: bearing(rest * degree), limit: limit * degree }
}

fn aim_degrees(mirror: Swivel, source: Int, target: Int) -> F64? {
  mirror.aim(bearing(source * degree), bearing(target * degree)).map(turn => in_degrees(turn))
}

test "a mirror faces halfway between the source and the target" {
  expect aim_degrees(swivel(0, 60), 90, 0) == 45.0
  expect aim_degrees(swivel(0, 60), 30, -70) == -20.0
  expect aim_degrees(swivel(180, 60), 120, -100) == 10.0
}

test "a mirror turns as far as its limit, and no further" {
  expect aim_degrees(swivel(0, 45), 90, 0) == 45.0
  expect aim_degrees(swivel(0, 44), 90, 0) is none
  expect aim_degrees(swivel(45, 0), 90, 0) == 0.0
}

test "a mirror whose back is at the right angle doesn't reflect" {
  expect aim_degrees(swivel(225, 30), 90, 0) is none
}

test "a mirror can't send light straight on" { expect aim_degrees(swivel(0, 180), 90, -90) is none }

test "the aimed mirror reflects the source's ray at the target" (
  mirror: Swivel,
  source: Bearing,
  target: Bearing,
) {
  turn = mirror.aim(source, target) else return
  normal = direction(mirror.rest + turn)
  ray = -direction(source)
  expect ray.dot(normal) < 0.0
  expect (ray - normal * (2.0 * ray.dot(normal)) - direction(target)).length() < 1e-7
}

test "a direction has the bearing that it was made from" (angle: Bearing) {
  expect bearing_of(direction(angle)) == angle
}

fn slant_degrees(mirror: Swivel, beam: Int) -> F64 {
  in_degrees(mirror.least_slant(bearing(beam * degree)))
}

test "a mirror turns as square to a beam as its limits allow, with either face" {
  beam = each(90, -90)
  expect slant_degrees(swivel(0, 0), beam) == 90.0
  expect slant_degrees(swivel(0, 5), beam) == 85.0
  expect slant_degrees(swivel(190, 20), beam) == 60.0
  expect slant_degrees(swivel(250, 45), beam) == 0.0
  expect slant_degrees(swivel(0, each(90, 180)), beam) == 0.0
}

fn nearest_degrees(mirror: Swivel, toward: Int) -> F64 {
  in_degrees(mirror.nearest_turn(bearing(toward * degree)))
}

test "a mirror turns to face a way that's within its limits" {
  expect nearest_degrees(swivel(45, each(135, 150, 180)), each(270, -90)) == -135.0
  expect nearest_degrees(swivel(190, 120), 270) == 80.0
  expect nearest_degrees(swivel(0, 0), each(-360, 0, 360)) == 0.0
}

test "a mirror that can't face that way stops at the nearer limit" {
  expect nearest_degrees(swivel(45, 20), 270) == -20.0
  expect nearest_degrees(swivel(190, 40), 270) == 40.0
  expect nearest_degrees(swivel(89, 170), 270) == -170.0
  expect nearest_degrees(swivel(45, 0), 270) == 0.0
}

test "a mirror turns counterclockwise toward what's straight behind it" {
  (rest, toward) = each((90, 270), (-90, 90), (0, 180), (180, 0))
  expect nearest_degrees(swivel(rest, 180), toward) == 180.0
  expect nearest_degrees(swivel(rest, 30), toward) == 30.0
}
