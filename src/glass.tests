import random
import ./angles
import ./beams
import ./optics
import ./samples { box, refusal, yard_json }
import ./scene { Scene }
import ./sites { Site }
import ./sun { Time }

const too_thin = "lies on the window with no thickness: draw it clear of the glass"

// How many millimetres of level sun from the left get in at the window.
fn level_light(scene: Scene) -> Int {
  optics.leg(scene, :sun(-angles.half_circle), :window).open.width()
}

fn on_slope(slope: F64, y: Int, set_back: Int) -> Point {
  Point.nearest(vec2(slope * F64(y) + F64(set_back), F64(y)))
}

fn house_behind(face: [Point]) -> List<Point> {
  copy face + [Point { x: 10_000, y: face[face.size - 1].y }, Point { x: 10_000, y: face[0].y }]
}

test "a window that just misses its wall is refused, and not left dark all day" {
  expect refusal(yard_json([]).replace("[0, 10]]", "[-0.002, 10]]"))
    == "a wall covers the window: make the window's ends corners of it"
  expect refusal(yard_json([]).replace("[0, 10]]", "[-0.002, 10], [0, 2.5], [0, 1.5]]"))
    == "accepted"
}

test "a window is refused if it just misses a wall of two storeys, or part of a leaning one" {
  storeys = "{box(0.001, 0.0, 8.0, 2.0)}, {box(0.001, 2.0, 8.0, 10.0)}"
  leaning = `{"name": "block", "outline": [[0, 0], [8, 0], [8, 10], [0.026, 10], [0, 1.5]]}`
  block = `{"name": "block", "outline": [[0, 0], [8, 0], [8, 10], [0, 10]]}`
  source = yard_json([]).replace(block, each(storeys[..], leaning))
  expect refusal(source) == "a wall covers the window: make the window's ends corners of it"
}

test "a sharp corner of the room, or a joint between buildings, doesn't count as covering it" {
  sharp = yard_json([]).replace("[0, 0.5], [6, 0.5]", "[0, 1.5], [0.01, 2], [6, 2]")
  expect refusal(each(sharp, yard_json([], [box(0.0, 1.8, 8.0, 2.0)]))) == "accepted"
}

test "a face that's drawn through the window takes next to none of its light, or is refused" (
  seed: u64,
) {
  var rng = random.new(seed)
  slope = rng.float() * 2.0 - 1.0
  (sill, head) = (rng.between(500, 1500), rng.between(2000, 4000))
  [from, to] = [sill, head].map(y => on_slope(slope, y, set_back: 0)) else panic("there are two")
  alone = Site {
    buildings: [],
    room: [from, Point { x: 9000, y: sill }, Point { x: 9000, y: head }, to],
    window: Segment { from, to },
    mirrors: [],
    sun: [(Time { minutes: 0 }, 1), (Time { minutes: 60 }, 179)],
  }

  // The face is in up to five storeys. Each corner is rounded, and may be set back a little.
  heights = ([0, 5000] + List.filled_by(rng.below(5), _ => rng.between(1, 4999))).sorted()
  play = rng.between(0, 8)
  face = heights.map(y => on_slope(slope, y, set_back: rng.between(0, play)))
  storeys = List.filled_by(face.size - 1, i => house_behind(face[i..i + 2]))
  if (scene.read(Site { ..alone, buildings: storeys }.json()) catch _ { none }) is some(scene) {
    expect level_light(scene) * 100 >= level_light(alone.scene()) * 96
  }

  // Doing as the refusal says always works.
  mended =
    face.filter(corner => corner.y < sill) + [from, to] + face.filter(corner => corner.y > head)
  expect level_light(Site { ..alone, buildings: [house_behind(mended)] }.scene())
    >= level_light(alone.scene()) - 2
}

test "a part with no thickness is refused on the glass, and anywhere else it stops the light" (
  seed: u64,
) {
  drawn = sites.shuttered(seed)
  if drawn.is_on_glass {
    expect refusal(drawn.site.json()) == "b {too_thin}"
    return
  }

  scene = drawn.site.scene()
  for degrees in -180..180 by 15 {
    beam = beams.trace(scene, [], degrees * angles.degree) else panic("direct sun needs no aiming")
    expect beam.ribbons.all(ribbon => ribbon[0].misses(drawn.sheet))
  }
}

test "a part with no thickness is refused on sloping glass, though rounding moves it off" (
  seed: u64,
) {
  var rng = random.new(seed)
  (from, to) = (Point { x: 0, y: 0 }, Point { x: rng.between(-999, 999), y: 1000 })
  (start, length) = (rng.float() * 0.9, if rng.chance(0.5) { 0.01 } else { 0.1 })
  shutter = [0.0, 0.5, 1.0].map(share => Point.nearest(to.vector() * (start + share * length)))
  site = Site {
    buildings: [shutter],
    room: [from, Point { x: 9000, y: 0 }, to],
    window: Segment { from, to },
    mirrors: [],
    sun: [(Time { minutes: 0 }, 1), (Time { minutes: 60 }, 179)],
  }

  expect refusal(site.json()) == "b {too_thin}"
}

test "a box with no width is refused on the glass, even on just a millimetre of it" {
  shutter = each(box(0.0, 1.5, 0.0, 2.5), box(-0.0004, 1.5, 0.0, 2.5), box(0.0, 2.499, 0.0, 3.0))
  expect refusal(yard_json([], [shutter])) == "box {too_thin}"
}

test "a thick shutter on the glass shades it, even if it's drawn in one outline with the house" {
  joined = yard_json([]).replace("[0, 10]]", "[0, 10], [-0.1, 10], [-0.1, 2.2], [0, 2.2], [0, 9]]")
  expect level_light(scene.read(each(joined, yard_json([], [box(-0.1, 2.2, 0.0, 10.0)])))) == 698
}

test "a fin with no thickness may stand squarely on the middle of a sloping window" {
  expect refusal(sites.shuttered(16_777_232).site.json()) == "accepted"
}
