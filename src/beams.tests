import ./offers { short_chains, varied_network }
import ./samples { box, mirror, yard }
import ./scene { Mirror }
import ./sites { Layout }
import ./yards { crowded_yard, random_yard }

test "a beam lands on the tilted mirror, and then on the window" {
  beam = trace(yard([mirror("a", -4.0, 2.0)]), [0], angles.right_angle) else panic("it works")
  on_mirror = Segment { from: Point { x: -3648, y: 1648 }, to: Point { x: -4352, y: 2352 } }
  on_window = Segment { from: Point { x: 0, y: 1648 }, to: Point { x: 0, y: 2352 } }
  expect beam.turns == [45 * angles.degree]
  expect beam.ribbons.map(ribbon => ribbon.size) == [2] and beam.ribbons[0][0].end == on_mirror
  expect beam.ribbons[0][1] == Patch { start: on_mirror, end: on_window }
}

test "a beam passes on both sides of a rail" {
  scene = yard([mirror("a", -4.0, 2.0)], [box(-2.0, 2.1, -1.0, 2.2)])
  expect trace(scene, [0], angles.right_angle)?.ribbons.map(ribbon => ribbon.size) == [2, 2]
}

test "there's no beam if the mirror would have to use its back" {
  scene = yard([mirror("a", -4.0, 2.0, faces: 225, swivel: 90)])
  expect trace(scene, [0], angles.right_angle) is none
}

test "the check refuses a beam that was traced without a wall or a mirror that's in its way" {
  a = mirror("a", -4.0, 2.0)
  beam = trace(yard([a]), [0], angles.right_angle) else panic("it works")
  for (scene, is_allowed) in [
    (yard([a], [box(-2.0, 2.352, -1.0, 3.0)]), false),
    (yard([a], [box(-2.0, 2.353, -1.0, 3.0)]), true),
    (yard([a, mirror("b", -2.0, 2.85)]), false),
    (yard([a, mirror("b", -2.0, 2.85, faces: 90, swivel: 80)]), true),
    (yard([a, mirror("b", -4.0, 9.0, faces: 0, swivel: 0)]), false),
  ] {
    expect [0, 1].all(leg => keeps_clear(scene, [0], leg, beam.ribbons[0][leg])) == is_allowed
  }
}

// The rest is a plain ray tracer that shares no geometry with the optics.
type Vector = Vec2<F64>

// How far a ray goes before it meets the segment, which is forever if it misses.
fn distance_to(start: Vector, heading: Vector, from: Vector, to: Vector) -> F64 {
  slant = heading.cross(to - from)
  distance = (from - start).cross(to - from) / slant
  share = (from - start).cross(heading) / slant
  if distance > 0.0 and 0.0 <= share <= 1.0 { distance } else { F64.infinity() }
}

// Tries a mirror's two tips at each of its limits, and at every degree or less between them. A
// large mirror gets smaller steps, so that they miss at most 0.1 mm of its reach.
fn at_some_turn(glass: Mirror, is_wanted: fn(Vector, Vector) -> Bool) -> Bool {
  limit = glass.swivel.limit
  stride = min(angles.from_degrees((0.8 / glass.radius).sqrt().to_degrees()), angles.degree)
  steps = 2 * limit / stride + 1
  for step in 0..=steps {
    normal = angles.direction(glass.swivel.rest - limit + 2 * limit * step / steps)
    tip = plane.left_of(normal) * glass.radius
    if is_wanted(glass.pivot.vector() - tip, glass.pivot.vector() + tip) { return true }
  }

  false
}

// A ray stands for a millimetre of a beam, so even a mirror that's edge on can touch it.
fn can_touch(glass: Mirror, start: Vector, heading: Vector, length: F64) -> Bool {
  if (glass.pivot.vector() - start).cross(heading).abs() > glass.radius + 0.5 { return false }
  at_some_turn(glass, (from, to) => {
    distance_to(start, heading, from, to) < length
      or [from, to].any(
        tip => 0.0 < (tip - start).dot(heading) < length
          and (tip - start).cross(heading).abs() <= 0.5
      )
  })
}

fn is_stopped(scene: Scene, start: Vector, heading: Vector, length: F64, ends: [Size]) -> Bool {
  for index, other in scene.mirrors {
    if not ends.has(index) and can_touch(other, start, heading, length) { return true }
  }

  scene.walls.any(
    wall => distance_to(start, heading, wall.from.vector(), wall.to.vector()) < length
  )
}

// Does the sunbeam at this offset meet the front of each mirror in turn, and then the window?
fn arrives(scene: Scene, chain: Chain, turns: [Turn], sun: Bearing, offset: F64) -> Bool {
  var heading = -angles.direction(sun), ends = List<Size>()
  aim = if chain.first() is some(i) {
    scene.mirrors[i].pivot.vector()
  } else {
    scene.window.middle()
  }

  var start = aim - heading * 100_000_000.0 + plane.left_of(heading) * offset
  for at, index in chain {
    glass = scene.mirrors[index]
    normal = angles.direction(glass.swivel.rest + turns[at])
    tip = plane.left_of(normal) * glass.radius
    length = distance_to(start, heading, glass.pivot.vector() - tip, glass.pivot.vector() + tip)
    if not length.is_finite() or heading.dot(normal) >= 0.0 { return false }
    if is_stopped(scene, start, heading, length, ends + [index]) { return false }
    start += heading * length
    heading -= normal * (2.0 * heading.dot(normal))
    ends = [index]
  }

  length = distance_to(start, heading, scene.window.from.vector(), scene.window.to.vector())
  length.is_finite() and not is_stopped(scene, start, heading, length, ends)
}

type SunUp = Int where 0 < it < angles.half_circle

// A round angle often lines up with the scene exactly.
fn sun_of(exact: SunUp, is_round: Bool) -> Bearing {
  if is_round { (exact % 11 + 1) * 15 * angles.degree } else { exact }
}

// Every lit ray arrives, and every other is within `slack` millimetres of one that doesn't.
fn expect_rays_agree(scene: Scene, chain: Chain, sun: Bearing, beam: Beam, slack: Int) {
  lit = if chain.size % 2 == 0 { beam.entering } else { beam.entering.flipped() }
  rays = List.filled_by(1020, i => arrives(scene, chain, beam.turns, sun, F64(i) - 509.5))
  for i in 3..1017 {
    is_lit = lit.strips.any(lane => lane.low <= i - 510 < lane.high)
    if is_lit { expect rays[i] } else { expect rays[i - slack..i + slack + 1].has(false) }
  }
}

test "a beam is just the rays that arrive, less a few millimetres at each edge" (
  seed: u64,
  exact: SunUp,
  is_round: Bool,
) {
  scene = random_yard(seed)
  sun = sun_of(exact, is_round)
  network = varied_network(scene, sun, most: 3)
  for index, light in network.lights(scene, sun) {
    chain = network.chain(index)
    beam = trace(scene, chain, sun) else {
      expect light == 0
      continue
    }

    expect light == beam.entering.width() * 1000 * 9.pow(chain.size) / 10.pow(chain.size)
    expect_rays_agree(scene, chain, sun, beam, slack: 3)
  }
}

test "a mirror takes just the rays that it could touch within its limits" (
  seed: u64,
  exact: SunUp,
  is_round: Bool,
) {
  scene = crowded_yard(seed)
  sun = sun_of(exact, is_round)
  for chain in short_chains(scene) {
    if trace(scene, chain, sun) is some(beam) {
      expect_rays_agree(scene, chain, sun, beam, slack: 2)
    }
  }
}

// Rounding a mirror's tips to whole millimetres could move them into a beam.
fn in_microns(from: Vector, to: Vector) -> Segment {
  Segment { from: Point.nearest(from * 1000.0), to: Point.nearest(to * 1000.0) }
}

test "no beam that's drawn touches a mirror, however that's turned" (seed: u64) {
  scene = crowded_yard(seed)
  suns = List.filled_by(11, step => sun_of(step + 1, is_round: true))
  for sun in suns {
    network = varied_network(scene, sun, most: 3)
    for index, light in network.lights(scene, sun) {
      if light == 0 { continue }
      chain = network.chain(index)
      beam = trace(scene, chain, sun) else panic("a chain that brings light can be aimed")
      for at, patch in beam.ribbons.flat_map(ribbon => copy ribbon) {
        leg = at % (chain.size + 1)
        fine = Patch {
          start: in_microns(patch.start.from.vector(), patch.start.to.vector()),
          end: in_microns(patch.end.from.vector(), patch.end.to.vector()),
        }

        for other, glass in scene.mirrors {
          if chain.get(leg - 1) == other or chain.get(leg) == other { continue }
          expect not at_some_turn(glass, (from, to) => not fine.misses(in_microns(from, to)))
        }
      }
    }
  }
}

// A beam keeps clear of a wall that's within a millimetre of the glass, even behind it, where a
// ray would slip past. This looks for one where the rays within 3 mm of this one land.
fn lands_by_a_wall(scene: Scene, heading: Vector, offset: F64) -> Bool {
  step = plane.left_of(scene.inward()) / heading.dot(scene.inward())
  landings = [-3.0, 0.0, 3.0].map(shift => scene.window.middle() + step * (offset + shift))
  scene.walls.any(
    wall => landings.any(place => wall.distance(place) <= 1.0)
      or [wall.from.vector(), wall.to.vector()].any(
        corner => scene.window.distance(corner) <= 1.0
          and (heading.cross(corner - scene.window.middle()) - offset).abs() <= 3.0
      )
  )
}

// Tries rays all across the window's breadth, and at each millimetre near the edge of a strip.
fn expect_sampled_rays_agree(scene: Scene, chain: Chain, sun: Bearing, beam: Beam) {
  lit = if chain.size % 2 == 0 { beam.entering } else { beam.entering.flipped() }
  breadth = scene.window.length().to_int_clamped(0, 1 << 30)
  var cells = List.filled_by(41, step => breadth * (step - 20) / 40)
  for lane in lit.strips {
    cells.extend([lane.low - 1, lane.low, lane.high - 1, lane.high])
  }

  for cell in cells {
    if lit.strips.any(lane => lane.low <= cell < lane.high) {
      expect arrives(scene, chain, beam.turns, sun, F64(cell) + 0.5)
    } else if not lands_by_a_wall(
      scene,
      beam.heading,
      (F64(cell) + 0.5) * (-1.0).powi(chain.size),
    ) {
      expect [0, -1, 1, -2, 2, -3, 3].any(
        shift => not arrives(scene, chain, beam.turns, sun, F64(cell + shift) + 0.5)
      )
    }
  }
}

test "a beam is the rays that arrive, whatever the window and the mirrors are like" (
  layout: Layout,
  seed: u64,
  exact: SunUp,
  is_round: Bool,
) {
  site = sites.generate(layout, seed)
  scene = site.scene()
  sun = sun_of(exact, is_round)
  network = varied_network(scene, sun, most: 8)
  for index, light in network.lights(scene, sun) {
    chain = network.chain(index)
    beam = trace(scene, chain, sun) else {
      expect light == 0
      continue
    }

    var share = F64(beam.entering.width()) / site.window.length()
    for used in chain { share *= site.mirrors[used].reflectivity }
    expect (F64(light) - share * 1e6).abs() < 0.501
    expect_sampled_rays_agree(scene, chain, sun, beam)
  }
}

test "a beam stays in the open air, going by the outlines as they were given" (
  layout: Layout,
  seed: u64,
) {
  site = sites.generate(layout, seed)
  scene = site.scene()
  masonry = site.masonry()
  suns = List.filled_by(11, step => sun_of(step + 1, is_round: true))
  for sun in suns {
    network = varied_network(scene, sun, most: 8)
    for index in 0..network.lights(scene, sun).size {
      beam = trace(scene, network.chain(index), sun) else continue
      for patch in beam.ribbons.flat_map(ribbon => copy ribbon) {
        expect masonry.all(side => patch.misses(side))
        expect site.is_outdoors((patch.start.middle() + patch.end.middle()) / 2.0)
      }
    }
  }
}
