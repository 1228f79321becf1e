// Traces one chain's beam from the sun to the window, as patches that are checked against the
// walls and the mirrors.
import vectors { Vec2 }
import ./angles { Bearing, Turn }
import ./bounds
import ./chains { Chain }
import ./lanes { Lanes }
import ./optics { Leg }
import ./plane { Patch, Point, Segment }
import ./scene { Scene }
import ./sweeps { Face }

// One strip of a beam from the sky to the window, with a patch for each leg.
pub type Ribbon = List<Patch>

// Only the light that gets all the way to the window is part of a beam.
pub type Beam {
  pub readonly turns: List<Turn>,  // One for each mirror of the chain.
  pub readonly ribbons: List<Ribbon>,
  pub readonly heading: Vec2<F64>,  // Its direction as it enters the room.
  pub readonly entering: Lanes,     // Its strips there, about the window's middle.
}

// Leg 0 runs from the sky to the chain's first mirror, and the last one ends at the window.
spec fn is_at_an_end(chain: Chain, leg: Int, mirror: Int) -> Bool {
  (0 < leg <= chain.size and chain[leg - 1] == mirror)
    or (0 <= leg < chain.size and chain[leg] == mirror)
}

// The patch touches no wall, and no mirror could turn into it but the two that it runs between.
spec fn is_clear(scene: Scene, chain: Chain, leg: Int, patch: Patch) -> Bool {
  opaque
  (every wall in scene.walls { plane.never_meet(patch, wall) })
    and every index, mirror in scene.mirrors {
      is_at_an_end(chain, leg, index) or sweeps.never_touches(mirror.sweep, patch)
    }
}

spec fn is_reflected(ribbons: [Ribbon], at: Int, face: Face) -> Bool {
  every ribbon in ribbons {
    0 <= at < ribbon.size - 1 and sweeps.meets_front(face, ribbon[at], ribbon[at + 1])
  }
}

// Returns none if one of the chain's mirrors can't be aimed.
pub fn trace(scene: Scene, chain: Chain, sun: Bearing) -> Beam? {
  claim if result is some(beam) {
    every ribbon in beam.ribbons {
      every leg, patch in ribbon { is_clear(scene, chain, leg, patch) }
    }
  }

  // Each of the chain's mirrors is within its limits, and at that turn the light meets its front.
  claim if result is some(beam) {
    beam.turns.size == chain.size and every at, index in chain {
      beam.turns[at].abs() <= scene.mirrors[index].swivel.limit
        and is_reflected(beam.ribbons, at, scene.mirrors[index].face(beam.turns[at]))
    }
  }

  beam = try propose(scene, chain, sun)
  for ribbon in beam.ribbons { check_clear(scene, chain, ribbon) }
  for at, index in chain {
    face = scene.mirrors[index].face(beam.turns[at])
    if not beam.ribbons.all(ribbon => face.reflects(ribbon[at], ribbon[at + 1])) {
      panic("the optics only send light to a mirror's front")
    }
  }

  beam
}

fn check_clear(scene: Scene, chain: Chain, ribbon: Ribbon) {
  claim every leg, patch in ribbon { is_clear(scene, chain, leg, patch) }

  for leg, patch in ribbon {
    if not keeps_clear(scene, chain, leg, patch) {
      panic("the optics keep a beam clear of every wall and mirror")
    }
  }
}

fn keeps_clear(scene: Scene, chain: Chain, leg: Size, patch: Patch) -> Bool {
  claim if result { is_clear(scene, chain, leg, patch) }

  for index, mirror in scene.mirrors {
    invariant every done in 0..index {
      is_at_an_end(chain, leg, done) or sweeps.never_touches(scene.mirrors[done].sweep, patch)
    }

    if chain.get(leg - 1) == index or chain.get(leg) == index { continue }
    if not mirror.sweep.misses(patch) { return false }
  }

  scene.walls.all(wall => patch.misses(wall))
}

fn propose(scene: Scene, chain: Chain, sun: Bearing) -> Beam? {
  claim if result is some(beam) {
    beam.turns.size == chain.size
      and every at, index in chain { beam.turns[at].abs() <= scene.mirrors[index].swivel.limit }
  }

  legs = List.filled_by(
    chain.size + 1,
    at => optics.leg(
      scene,
      if at == 0 { :sun(sun) } else { :mirror(chain[at - 1]) },
      chains.target_of(chain, at),
    ),
  )

  var turns = List<Turn>(), normals = List<Vec2<F64>>(), open = copy legs[0].open
  for at, index in chain {
    bounce = try optics.bounce(scene.mirrors[index], legs[at], legs[at + 1])
    turns.push(bounce.turn)
    normals.push(scene.mirrors[index].normal(bounce.turn))
    open = open.overlap(bounce.caught).flipped().overlap(legs[at + 1].open)
  }

  normals.push(scene.inward())
  ribbons = open.strips.map(lane => {
    // `open` is as the last leg sees it, and each mirror before that swapped left and right.
    left = if chain.size % 2 == 0 { 1.0 } else { -1.0 }
    one_edge = follow_ray(scene, legs, normals, left * F64(lane.low))
    other_edge = follow_ray(scene, legs, normals, left * F64(lane.high))
    List.filled_by(legs.size, at => Patch {
      start: Segment { from: one_edge[at], to: other_edge[at] },
      end: Segment { from: one_edge[at + 1], to: other_edge[at + 1] },
    })
  })

  Beam { turns, ribbons, heading: legs[chain.size].heading, entering: open }
}

// Follows the ray that starts this far left of the centre line. Returns a point of it in the sky,
// and then where it lands at the end of each leg, on the surface with that normal.
fn follow_ray(scene: Scene, legs: [Leg], normals: [Vec2<F64>], start_offset: F64) -> List<Point> {
  sunbeam = legs[0].heading
  sky = legs[0].end - sunbeam * bounds.far(scene) + plane.left_of(sunbeam) * start_offset
  var points: List<Point> = [Point.nearest(sky)], offset = start_offset
  for at, leg in legs {
    along_surface = plane.left_of(normals[at])
    points.push(Point.nearest(leg.end + along_surface * (offset / leg.heading.dot(normals[at]))))
    offset = -offset
  }

  points
}
