import random
import tasks
import ./chance { SunDegrees, pick }
import ./samples { mirror, yard }
import ./yards { random_yard }

test "a level beam crosses the room to its far wall" {
  scene = yard([mirror("a", -4.0, 2.0)])
  beam = beams.trace(scene, [0], angles.right_angle) else panic("it works")
  expect indoors(scene, beam).map(lit => lit.map(corner => (corner.x, corner.y)))
    == [[(0, 1648), (6000, 1648), (6000, 2352), (0, 2352)]]
}

test "a sloping beam can land on both the floor and the wall" {
  scene = yard([])
  beam = beams.trace(scene, [], 165 * angles.degree) else panic("it works")
  expect indoors(scene, beam)[0].size == 5
  expect indoors(scene, beam)[0].has(Point { x: 6000, y: 500 })
}

// How far a ray goes before it meets a wall.
fn free_run(start: Vector, heading: Vector, walls: [Segment]) -> F64 {
  var nearest = F64.infinity()
  for wall in walls {
    offset = wall.from.vector() - start
    distance = offset.cross(wall.vector()) / heading.cross(wall.vector())
    share = offset.cross(heading) / heading.cross(wall.vector())
    if distance > 0.0 and 0.0 <= share <= 1.0 { nearest = min(nearest, distance) }
  }

  nearest
}

// Corners are rounded, so a place within a millimetre of the edge could go either way.
fn expect_lit(polygon: List<Point>, place: Vector, is_lit: Bool) {
  if outlines.sides(polygon).any(side => side.distance(place) < 1.0) { return }
  expect outlines.contains(polygon, place) == is_lit
}

test "a place is in sunshine just when it can see the sun" (seed: u64, degrees: SunDegrees) {
  scene = random_yard(seed)
  sun = degrees * angles.degree
  lit = sunshine(scene, sun, [])
  var rng = random.new(seed)
  for _ in 0..200 {
    place = vec2(rng.float() - 0.5, rng.float() - 0.2) * 20_000.0
    run = free_run(place, angles.direction(sun), scene.walls + [scene.window])
    expect_lit(lit, place, not run.is_finite())
  }
}

test "light in the room stops at a pillar" (seed: u64, degrees: SunDegrees) {
  pillared = "[0, 0.5], [2, 0.5], [2, 1.8], [2.5, 1.8], [2.5, 0.5],"
  scene = scene.read(samples.yard_json([]).replace("[0, 0.5],", pillared))
  sun = (90 * 2 + degrees) * angles.degree / 2
  beam = beams.trace(scene, [], sun) else panic("direct sun needs no aiming")
  var rng = random.new(seed)
  for lit in indoors(scene, beam) {
    for _ in 0..200 {
      place = vec2(rng.float() * 7000.0, rng.float() * 3000.0)
      run = free_run(place, angles.direction(sun), [scene.window])
      is_in_beam =
        beam.heading.cross(place - scene.window.middle()).abs() < F64(beam.entering.width()) / 2.0
      expect_lit(lit, place, is_in_beam and run < free_run(place, -beam.heading, scene.walls))
    }
  }
}

// A day has up to 1,440 of these, so it fails if one takes more than a moment.
fn quick_sunshine(scene: Scene, degrees: SunDegrees) -> List<Point> {
  limits = tasks.Limits { cpu: :total(20ms) }
  tasks.isolated(limits, () => sunshine(scene, degrees * angles.degree, []))
}

fn building(corners: [(Int, Int)]) -> Text {
  places = corners.map(((x, y)) => "[{F64(x) / 1000.0}, {F64(y) / 1000.0}]")
  "\{\"name\": \"roof\", \"outline\": [{places.join(", ")}]}"
}

test "a roof that's drawn tile by tile doesn't hold up the sunshine" {
  tiles = List.filled_by(5000, i => (i * 2, 11_000 + i % 2 * 30))
  lit = quick_sunshine(yard([], [building(tiles + [(9998, 10_000), (0, 10_000)])]), 90)
  expect tiles.all(((x, y)) => lit.has(Point { x, y }))
}

test "thousands of corners don't hold up the sunshine, however they're shaped and ordered" (
  seed: u64,
  degrees: SunDegrees,
) {
  var rng = random.new(seed)
  count = pick(edit rng, [1, 10, 1000])
  (corners, roughness) = (5000 / count, rng.between(1, 20))
  var buildings = List.filled_by(count, _ => {
    (x, y) = (F64(rng.between(-90_000, -20_000)), F64(rng.between(0, 20_000)))
    way = if rng.chance(0.5) { 360 } else { -360 }
    building(List.filled_by(corners, i => {
      radius = F64(corners * 2 + 50 + rng.below(roughness))
      corner =
        Point.nearest(vec2(x, y) + angles.direction(way * angles.degree * i / corners) * radius)
      (corner.x, corner.y)
    }))
  })

  scene = yard([], buildings)
  lit = quick_sunshine(scene, degrees)
  for _ in 0..20 {
    place = vec2(rng.float() * -100_000.0, rng.float() * 40_000.0 - 10_000.0)
    run = free_run(place, angles.direction(degrees * angles.degree), scene.walls + [scene.window])
    expect_lit(lit, place, not run.is_finite())
  }
}
