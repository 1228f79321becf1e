// Generated scenes with every kind of window, overlapping buildings, odd rooms and unlike mirrors.
// A Site is what the architect gave, so a test can judge by it and not by what was read from it.
import random { Rng }
import vectors { Vec2 }
import ./chance { pick }
import ./plane { Point, Segment }
import ./scene { Scene }
import ./sun { Time }

// A mirror as the architect gave it. Lengths are in millimetres, and angles in degrees.
pub data GivenMirror { at: Point, width: Int, faces: F64, swivel: F64, reflectivity: F64 }

pub data Site {
  buildings: List<List<Point>>,
  room: List<Point>,
  window: Segment,
  mirrors: List<GivenMirror>,
  sun: List<(Time, Int)>,
}

fn place_json(point: Point) -> Text { "[{F64(point.x) / 1000.0}, {F64(point.y) / 1000.0}]" }
fn outline_json(corners: [Point]) -> Text { "[{corners.map(each => place_json(each)).join(", ")}]" }

pub fn GivenMirror.json(self, name: Str) -> Text {
  """
    \{"name": "{name}", "at": {place_json(@at)}, "width": {F64(@width) / 1000.0},
      "faces": {@faces}, "swivel": {@swivel}, "reflectivity": {@reflectivity}}
    """
}

pub fn Site.json(self) -> Text {
  @json_with(List.filled_by(@mirrors.size, index => @mirrors[index].json("m{index}")))
}

pub fn Site.json_with(self, entries: [Text]) -> Text {
  buildings = @buildings.map(corners => "\{\"name\": \"b\", \"outline\": {outline_json(corners)}}")
  sightings = @sun.map(((time, angle)) => "\{\"time\": \"{time}\", \"angle\": {angle}}")
  """
    \{
      "buildings": [{buildings.join(", ")}],
      "room": {outline_json(@room)},
      "window": {outline_json([@window.from, @window.to])},
      "mirrors": [{entries.join(", ")}],
      "sun": [{sightings.join(", ")}]
    }
    """
}

pub fn Site.scene(self) -> Scene {
  scene.read(@json()) catch e { panic("a bad site: {e.message}") }
}

pub fn Site.is_accepted(self) -> Bool {
  _ = scene.read(@json()) catch _ { return false }
  true
}

// A site is laid out in cells, with its window across the origin and the room toward +x. The grid
// then turns, scales and flips it, and what was in line stays exactly in line.
data Grid { origin: Point, step: Point, flip: Int }

fn Grid.random(edit rng: Rng) -> Grid {
  slope = (rng.between(-9, 9), rng.between(-9, -4))
  overhang = (rng.between(-9, 9), rng.between(4, 9))
  (x, y) = pick(edit rng, [(10, 0), (-10, 0), (0, -10), slope, slope, overhang])
  scale = pick(edit rng, [1, 10, 10, 13, 1000])
  Grid {
    origin: Point { x: rng.between(-9999, 9999), y: rng.between(-9999, 9999) },
    step: Point { x: x * scale, y: y * scale },
    flip: if x < 0 { -1 } else { 1 },  // This keeps +y pointing up, where it can.
  }
}

fn Grid.point(self, x: Int, y: Int) -> Point {
  Point {
    x: @origin.x + @step.x * x - @step.y * y * @flip,
    y: @origin.y + @step.y * x + @step.x * y * @flip,
  }
}

fn Grid.length(self, cells: Int) -> Int {
  (@step.vector().length() * F64(cells)).floor().to_int() else panic("it's finite")
}

fn Grid.box(self, left: Int, bottom: Int, right: Int, top: Int) -> List<Point> {
  [@point(left, bottom), @point(right, bottom), @point(right, top), @point(left, top)]
}

// Returns a site with a house, a room, a window and about half an hour of sun.
fn house(edit rng: Rng, grid: Grid) -> Site {
  loop {
    half = rng.between(2, 10)
    var ends = [grid.point(0, -half), grid.point(0, half)]
    rng.shuffle(edit ends)

    // The room is jagged, and may stick out of the house or reach round in front of the window.
    var room: List<Point> = [grid.point(0, -half - rng.below(3))]
    for _ in 0..rng.between(1, 5) {
      room.push(grid.point(rng.between(-10, 70), rng.between(-30, 30)))
    }

    room.push(grid.point(0, half + rng.below(3)))
    if rng.chance(0.5) { room.reverse() }

    // The house may be in two parts, which meet or overlap anywhere along the window.
    seam = rng.between(-12, 12)
    var buildings: List<List<Point>> = [grid.box(0, -20, 60, 40)]
    if rng.chance(0.5) {
      buildings = [grid.box(0, -20, 60, seam + rng.below(4)), grid.box(0, seam, 50, 40).reversed()]
    }

    window = Segment { from: ends[0], to: ends[1] }
    site = Site { buildings, room, window, mirrors: [], sun: random_sun(edit rng) }
    if site.is_accepted() { return site }
  }
}

// The sun crosses the sky and turns back, and may set in between. It may be up at either midnight.
fn random_sun(edit rng: Rng) -> List<(Time, Int)> {
  start = pick(edit rng, [0, 1404, rng.below(1404)])
  [
    (Time { minutes: start }, rng.between(-5, 30)),
    (Time { minutes: start + 24 }, rng.between(150, 200)),
    (Time { minutes: start + 36 }, rng.between(40, 120)),
  ]
}

// Adds a mirror, unless there's no room for it.
fn Site.try_mirror(edit self, edit rng: Rng, at: Point, width: Int, swivel: F64) {
  faces = if rng.chance(0.5) { F64(rng.between(-8, 8) * 45) } else { rng.float() * 360.0 }
  reflectivity = pick(edit rng, [1.0, 1.0, 0.9, 0.9, 0.75, 0.31])
  @mirrors.push(GivenMirror { at, width, faces: faces.round_to(6), swivel, reflectivity })
  if not @is_accepted() { _ = @mirrors.pop() }
}

// An open court with three to six mirrors, and a few buildings that may overlap anything.
pub fn court(seed: u64) -> Site {
  var rng = random.new(seed)
  grid = Grid.random(edit rng)
  var site = house(edit rng, grid)
  for _ in 0..rng.below(4) {
    (x, y) = (rng.between(-80, 10), rng.between(-40, 60))
    shutter = grid.box(-rng.between(1, 5), -20, 0, -rng.between(1, 6))
    jumble = List.filled_by(
      rng.between(3, 5),
      _ => grid.point(x + rng.between(-15, 15), y + rng.between(-15, 15)),
    )

    site.buildings.push(pick(edit rng, [shutter, jumble, jumble, grid.box(-90, -45, 30, -15)]))
    if not site.is_accepted() { _ = site.buildings.pop() }
  }

  count = rng.between(3, 6)
  while site.mirrors.size < count {
    at = grid.point(rng.between(-16, 4) * 5, rng.between(-10, 14) * 5)
    swivel = pick(edit rng, [180.0, 180.0, 180.0, 90.0, 60.5, 20.0006, 0.0])
    site.try_mirror(edit rng, at, grid.length(pick(edit rng, [1, 6, 10, 10, 20, 30])), swivel)
  }

  site
}

// A closed shaft with one to three floors, whose gaps are on alternate sides. Light has to zigzag
// down it, so only long chains work, and most bends have a choice of mirrors.
pub fn maze(seed: u64) -> Site {
  var rng = random.new(seed)
  grid = Grid.random(edit rng)
  var site = house(edit rng, grid)
  floors = rng.between(1, 3)
  top = floors * 60 - 18
  site.buildings.push(grid.box(-125, -25, -120, top))
  site.buildings.push(grid.box(-125, -25, 5, -20))
  site.buildings.push(grid.box(0, 30, 5, top))
  for floor in 0..floors {
    (left, right, gap) = if floor % 2 == 0 { (-75, 0, -98) } else { (-120, -45, -22) }
    site.buildings.push(grid.box(left, floor * 60 + 28, right, floor * 60 + 32))
    for y in [floor * 60, floor * 60 + 60] {
      for x in [gap - 10, gap + 10] {
        at = grid.point(x + rng.between(-2, 2), y + pick(edit rng, [-8, 8]))
        if rng.chance(0.8) {
          site.try_mirror(edit rng, at, grid.length(rng.between(6, 16)), 180.0)
        }
      }
    }
  }

  rng.shuffle(edit site.mirrors)
  site
}

// Up to ten mirrors, each as wide as will fit, so that it touches a wall, the window or another
// one's circle. That leaves the checks no room to spare, and light is often best sent back to a
// mirror that it has already met.
pub fn huddle(seed: u64) -> Site {
  var rng = random.new(seed)
  grid = Grid.random(edit rng)
  var site = house(edit rng, grid)
  walls = site.masonry() + [site.window]
  for _ in 0..rng.between(6, 10) {
    at = grid.point(-rng.between(1, 40), rng.between(-30, 30))
    gaps = walls.map(wall => wall.distance(at.vector())) + site.mirrors.map(
      other => (other.at.vector() - at.vector()).length() - F64(other.width) / 2.0
    )
    width = (2.0 * (gaps.min() else panic("there are walls"))).floor().to_int_clamped(10, 1 << 30)
    swivel = pick(edit rng, [180.0, 180.0, 180.0, 89.999999, 45.0, 0.0])
    site.try_mirror(edit rng, at, width, swivel)
  }

  site
}

// A yard that's strung with up to 60 rails, which cut each beam into strips. It has from half of
// `most_mirrors` to all of them, which differ, and can mostly see each other.
pub fn railed(seed: u64, most_mirrors: Int) -> Site {
  var rng = random.new(seed)
  grid = Grid.random(edit rng)
  var site = house(edit rng, grid)
  for _ in 0..rng.between(5, 60) {
    (x, y) = (rng.between(-110, -10), rng.between(-60, 60))
    site.buildings.push(grid.box(x, y, x + 1, y + 1))
  }

  count = rng.between(most_mirrors / 2, most_mirrors)
  while site.mirrors.size < count {
    at = grid.point(rng.between(-130, -5), rng.between(-80, 80))
    site.try_mirror(edit rng, at, grid.length(rng.between(8, 16)), 180.0)
  }

  site
}

// `sheet` is a part of the site's last building that has no thickness.
pub data Shuttered { site: Site, sheet: Segment, is_on_glass: Bool }

// The sheet is in line with the window or just outside it, and may be beyond either of its ends.
pub fn shuttered(seed: u64) -> Shuttered {
  var rng = random.new(seed)
  grid = Grid.random(edit rng)
  var site = house(edit rng, grid)

  // A jagged room may curl round so that its window faces the house, and a facade would block that.
  while site.scene().inward().dot(grid.step.vector()) < 0.0 { site = house(edit rng, grid) }
  (x, low) = (pick(edit rng, [0, 0, -1]), rng.between(-16, 10))
  high = low + rng.between(2, 22)
  (foot, head) = (grid.point(x, low), grid.point(x, high))
  bare: List<Point> = [foot, grid.point(x, rng.between(low + 1, high - 1)), head]
  bent: List<Point> = [foot, head, grid.point(x - 3, high), head]
  awning = [grid.point(x - 5, high), grid.point(x - 5, high + 2), grid.point(x - 2, high)]
  facade = grid.box(0, -20, 60, 40) + [grid.point(0, high)]
  var corners = pick(edit rng, [
    bare,
    bent,
    bare + awning + [head],
    facade + [head, foot, head, grid.point(0, high)],
  ])

  if rng.chance(0.5) { corners.reverse() }
  later = corners.split_off(rng.below(corners.size))
  site.buildings.push(later + corners)
  is_on_glass = List.filled_by(high - low, step => low + step).any(y => {
    cell = Segment { from: grid.point(x, y), to: grid.point(x, y + 1) }
    site.window.distance(cell.middle()) < 1e-6
  })

  Shuttered { site, sheet: Segment { from: foot, to: head }, is_on_glass }
}

pub type Layout = court | maze | huddle | railed

pub fn generate(layout: Layout, seed: u64) -> Site {
  match layout {
    :court => court(seed)
    :maze => maze(seed)
    :huddle => huddle(seed)
    :railed => railed(seed, most_mirrors: 7)
  }
}

// Counts the sides that cross a line going up from the place.
pub fn is_inside(corners: [Point], place: Vec2<F64>) -> Bool {
  crossed = sides(corners).count(side => {
    (from, to) = (side.from.vector() - place, side.to.vector() - place)
    (from.x > 0.0) != (to.x > 0.0) and (from.cross(to) < 0.0) == (to.x > 0.0)
  })

  crossed % 2 == 1
}

pub fn sides(corners: [Point]) -> List<Segment> {
  List.filled_by(corners.size, i => Segment {
    from: corners[i],
    to: corners[(i + 1) % corners.size],
  })
}

// Returns the sides of the room and the buildings, in pieces, without those that are glass.
pub fn Site.masonry(self) -> List<Segment> {
  (@buildings + [@room]).flat_map(corners => sides(corners)).flat_map(side => {
    var stops: List<Point> = [side.from, side.to]
    stops.extend([@window.from, @window.to].filter(end => side.distance(end.vector()) < 1e-6))
    stops.sort_by(stop => (stop.x, stop.y))
    stops.dedup()
    List
      .filled_by(stops.size - 1, i => Segment { from: stops[i], to: stops[i + 1] })
      .filter(piece => [piece.from, piece.to].any(end => @window.distance(end.vector()) > 1e-6))
  })
}

pub fn Site.is_outdoors(self, place: Vec2<F64>) -> Bool {
  not is_inside(@room, place) and not @buildings.any(corners => is_inside(corners, place))
}
