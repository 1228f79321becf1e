// Where light lands once nothing is steering it: across the courtyard, and inside the room.
import vectors { Vec2, vec2 }
import ./angles { Bearing }
import ./beams { Beam }
import ./bounds
import ./outlines
import ./plane { Point, Segment }
import ./scene { Scene }

type Vector = Vec2<F64>

// An obstacle as the light sees it: x runs across the light from 0 to 1, and y is the distance
// along it.
data Screen { left: Vector, right: Vector }

// Between these two values of x, the light lands on this screen.
data Stretch { from: F64, to: F64, screen: Screen }

fn Screen.depth(self, x: F64) -> F64 {
  @left.y + (@right.y - @left.y) * ((x - @left.x) / (@right.x - @left.x))
}

// Returns the range of x in which the screen is ahead of the light's source and in front of the
// stretch, which is a single range since both are straight.
fn Screen.hides(self, stretch: Stretch) -> (F64, F64)? {
  from = max(stretch.from, @left.x)
  to = min(stretch.to, @right.x)
  if from >= to { return none }
  (low, high) = try positive_part(from, to, x => @depth(x))
  positive_part(low, high, x => stretch.screen.depth(x) - @depth(x))
}

// Returns the part of a range where a linear function is above 0.
fn positive_part(from: F64, to: F64, f: fn(F64) -> F64) -> (F64, F64)? {
  first = f(from)
  last = f(to)
  if first <= 0.0 and last <= 0.0 { return none }
  if first >= 0.0 and last >= 0.0 { return (from, to) }
  root = from + (to - from) * first / (first - last)
  if first < 0.0 { (root, to) } else { (from, root) }
}

// Splits an offset into so much of `across` and so much of `heading`, as a Screen's ends are given.
fn as_lit(offset: Vector, across: Vector, heading: Vector) -> Vector {
  vec2(offset.cross(heading), across.cross(offset)) / across.cross(heading)
}

fn append(edit stretches: List<Stretch>, stretch: Stretch) {
  if stretch.from >= stretch.to { return }
  if edit stretches.last() is some(last) and last.screen == stretch.screen {
    last.to = stretch.to
  } else {
    stretches.push(stretch)
  }
}

// Returns the polygon that's lit by parallel rays that leave the line between two places, and go
// at most as far as `reach`.
fn flood(from: Vector, to: Vector, heading: Vector, reach: F64, walls: [Segment]) -> List<Point> {
  across = to - from
  backdrop = Screen { left: vec2(0.0, reach), right: vec2(1.0, reach) }
  var stretches: List<Stretch> = [Stretch { from: 0.0, to: 1.0, screen: backdrop }]
  screens = walls.map(wall => {
    a = as_lit(wall.from.vector() - from, across, heading)
    b = as_lit(wall.to.vector() - from, across, heading)
    if a.x < b.x { Screen { left: a, right: b } } else { Screen { left: b, right: a } }
  })

  // Going from left to right leaves only the last few stretches to look at.
  for screen in screens.sorted_by(each => each.left.x) {
    settled = stretches.partition_point(stretch => stretch.to <= screen.left.x)
    for stretch in stretches.split_off(settled) {
      (low, high) = screen.hides(stretch) else (stretch.to, stretch.to)
      append(edit stretches, Stretch { ..stretch, to: low })
      append(edit stretches, Stretch { from: low, to: high, screen })
      append(edit stretches, Stretch { ..stretch, from: high })
    }
  }

  var corners: List<Point> = [Point.nearest(from)]
  for stretch in stretches {
    for x in [stretch.from, stretch.to] {
      corners.push(Point.nearest(from + across * x + heading * stretch.screen.depth(x)))
    }
  }

  corners.push(Point.nearest(to))
  corners.dedup()
  corners
}

// Returns the open air that the sun shines through. It stops at the window.
pub fn sunshine(scene: Scene, sun: Bearing, mirrors: [Segment]) -> List<Point> {
  far = bounds.far(scene)
  toward_sun = angles.direction(sun)
  sky = bounds.of_scene(scene).middle() + toward_sun * far
  side = plane.left_of(toward_sun) * far
  var obstacles = copy scene.walls
  obstacles.push(scene.window)
  obstacles.extend(mirrors)
  flood(sky - side, sky + side, -toward_sun, 2.0 * far, obstacles)
}

// Returns the parts of the room that a beam lights, with a polygon for each of its strips.
pub fn indoors(scene: Scene, beam: Beam) -> List<List<Point>> {
  walls = outlines.walls(scene.room, scene.window)
  step = plane.left_of(scene.inward()) / beam.heading.dot(scene.inward())
  beam.entering.strips.map(lane => {
    from = scene.window.middle() + step * F64(lane.low)
    to = scene.window.middle() + step * F64(lane.high)
    flood(from, to, beam.heading, bounds.far(scene), walls)
  })
}
