import ./chains { Network }
import ./samples { box, mirror, random_yard, yard }

test "a beam lands on the tilted mirror, and then on the window" {
  beam = trace(yard([mirror("a", -4.0, 2.0)]), [0], angles.right_angle) else panic("it works")
  on_mirror = Segment { from: Point { x: -3648, y: 1648 }, to: Point { x: -4352, y: 2352 } }
  on_window = Segment { from: Point { x: 0, y: 1648 }, to: Point { x: 0, y: 2352 } }
  expect beam.turns == [45 * angles.degree]
  expect beam.patches.size == 2 and beam.patches[0].end == on_mirror
  expect beam.patches[1] == Patch { start: on_mirror, end: on_window }
}

test "a beam passes on both sides of a rail" {
  scene = yard([mirror("a", -4.0, 2.0)], [box(-2.0, 2.1, -1.0, 2.2)])
  expect trace(scene, [0], angles.right_angle)?.patches.size == 4
}

test "there's no beam if the mirror would have to use its back" {
  scene = yard([mirror("a", -4.0, 2.0, faces: 225, swivel: 90)])
  expect trace(scene, [0], angles.right_angle) is none
}

// The rest is a plain ray tracer that shares no geometry with the optics.
type Vector = Vec2<F64>

// How far a ray goes before it meets the segment, which is forever if it misses.
fn distance_to(start: Vector, heading: Vector, from: Vector, to: Vector) -> F64 {
  slant = heading.cross(to - from)
  distance = (from - start).cross(to - from) / slant
  share = (from - start).cross(heading) / slant
  if distance > 0.0 and 0.0 <= share <= 1.0 { distance } else { F64.infinity() }
}

fn is_stopped(scene: Scene, start: Vector, heading: Vector, length: F64, ends: [Size]) -> Bool {
  for index, other in scene.mirrors {
    ahead = (other.pivot.vector() - start).dot(heading)
    aside = (other.pivot.vector() - start).cross(heading).abs()
    if not ends.has(index) and 0.0 < ahead < length and aside <= other.radius { return true }
  }

  scene.walls.any(
    wall => distance_to(start, heading, wall.from.vector(), wall.to.vector()) < length
  )
}

// Does the sunbeam at this offset meet the front of each mirror in turn, and then the window?
fn arrives(scene: Scene, chain: Chain, turns: [Turn], sun: Bearing, offset: F64) -> Bool {
  var heading = -angles.direction(sun), ends = List<Size>()
  aim = if chain.first() is some(i) {
    scene.mirrors[i].pivot.vector()
  } else {
    scene.window.middle()
  }

  var start = aim - heading * 100_000.0 + plane.left_of(heading) * offset
  for at, index in chain {
    glass = scene.mirrors[index]
    normal = angles.direction(glass.swivel.rest + turns[at])
    tip = plane.left_of(normal) * glass.radius
    length = distance_to(start, heading, glass.pivot.vector() - tip, glass.pivot.vector() + tip)
    if not length.is_finite() or heading.dot(normal) >= 0.0 { return false }
    if is_stopped(scene, start, heading, length, ends + [index]) { return false }
    start += heading * length
    heading -= normal * (2.0 * heading.dot(normal))
    ends = [index]
  }

  length = distance_to(start, heading, scene.window.from.vector(), scene.window.to.vector())
  length.is_finite() and not is_stopped(scene, start, heading, length, ends)
}

type SunUp = Int where 0 < it < angles.half_circle

test "a beam is just the rays that arrive, less a few millimetres at each edge" (
  seed: u64,
  exact: SunUp,
  is_round: Bool,
) {
  scene = random_yard(seed)
  sun = if is_round { (exact % 11 + 1) * 15 * angles.degree } else { exact }
  network = Network(scene, [sun], max_mirrors: 3, minimum: 1)
  for index, light in network.lights(scene, sun) {
    chain = network.chain(index)
    beam = trace(scene, chain, sun) else {
      expect light == 0
      continue
    }

    expect light == beam.entering.width() * 1000 * 9.pow(chain.size) / 10.pow(chain.size)
    lit = if chain.size % 2 == 0 { beam.entering } else { beam.entering.flipped() }
    rays = List.filled_by(1020, i => arrives(scene, chain, beam.turns, sun, F64(i) - 509.5))
    for i in 3..1017 {
      is_lit = lit.strips.any(lane => lane.low <= i - 510 < lane.high)
      if is_lit { expect rays[i] } else { expect rays[i - 3..i + 4].has(false) }
    }
  }
}
