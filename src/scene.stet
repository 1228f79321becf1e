// The architect's cross-section: how it's read, and what's refused as impossible to build.
import json { Json }
import vectors { Vec2, vec2 }
import ./angles { Swivel, Turn }
import ./glass
import ./outlines { Outline }
import ./plane { Point, Segment }
import ./sun { SunPath }
import ./sweeps { Face, Normal, Sweep }

// The file, in metres and degrees.
type Metres = F64 where -10_000.0 <= it <= 10_000.0, "must be within 10,000 metres of 0"
type Place = [Metres; 2]
type Width = F64 where 0.01 <= it <= 10_000.0, "must be 0.01 to 10,000 metres"
pub type Facing = F64 where -360.0 <= it <= 360.0, "must be -360 to 360 degrees"
type Swing = F64 where 0.0 <= it <= 180.0, "must be 0 to 180 degrees"
type Share = F64 where 0.0 < it <= 1.0, "must be above 0, and at most 1"
pub type Cost = Int where 1 <= it <= 1_000_000, "must be 1 to 1,000,000"

type Name = Text
  where not it.is_blank(), "can't be blank",
    not it.chars.any(c => c.is_unsafe_to_print()), "can't have control characters"

data BuildingEntry is Json { name: Name, outline: List<Place> }

data MirrorEntry is Json {
  name: Name,
  at: Place,
  width: Width,
  faces: Facing,
  swivel: Swing,
  reflectivity: Share = 0.9,
  cost: Cost = 1,
  required: Bool = false,
}

data SceneFile is Json {
  title: Name = "Sunlight into the basement",
  buildings: List<BuildingEntry>,
  room: List<Place>,
  window: [Place; 2],
  mirrors: List<MirrorEntry>,
  sun: SunPath,
}

pub data Building { name: Text, outline: Outline }

// A flat mirror that turns about its middle. `radius` is half its width, in millimetres.
pub data Mirror {
  name: Text,
  pivot: Point,
  radius: F64,
  swivel: Swivel,
  sweep: Sweep,
  reflectivity: F64,
}

// Returns the unit vector that points straight out of the mirror's front.
pub fn Mirror.normal(self, turn: Turn) -> Vec2<F64> { angles.direction(@swivel.rest + turn) }

pub fn Mirror.face(self, turn: Turn) -> Face {
  Face { pivot: @pivot, width: @sweep.width, normal: Normal.of_angle(@swivel.rest + turn) }
}

// Without this many millimetres to spare, float error could refuse a mirror that just fits.
const fit_allowance = 0.001

fn Mirror.reach(self) -> F64 { @radius - fit_allowance }

pub fn are_too_close(earlier: Mirror, later: Mirror) -> Bool {
  (earlier.pivot.vector() - later.pivot.vector()).length() < later.reach() + earlier.radius
}

// The optics rely on what this module checks: every mirror is outdoors, and can turn full circle
// without passing through a wall, the window or another mirror's circle.
pub type Scene {
  pub readonly title: Text,
  pub readonly buildings: List<Building>,
  pub readonly room: Outline,
  pub readonly window: Segment,       // The room is on its left.
  pub readonly walls: List<Segment>,  // These include the room's.
  pub readonly mirrors: List<Mirror>,
  pub readonly sun: SunPath,
}
  // The window is the only gap in the walls.
  claim outlines.is_walled(@room, @window, @walls)
  claim every building in @buildings { outlines.is_walled(building.outline, @window, @walls) }

// A place where a mirror could go.
pub data Mount { mirror: Mirror, cost: Cost, is_required: Bool }

// A scene whose mirrors are still to be chosen. Its mounts may be too close to build together.
pub type Proposal {
  pub readonly bare: Scene,  // This has no mirrors.
  pub readonly mounts: List<Mount>,
}
  // The required mounts can all be built.
  claim every later in 0..@mounts.size {
    every earlier in 0..later { not must_clash(@mounts[earlier], @mounts[later]) }
  }

spec fn must_clash(earlier: Mount, later: Mount) -> Bool {
  earlier.is_required and later.is_required and are_too_close(earlier.mirror, later.mirror)
}

pub fn Proposal.positions(self) -> List<Size> {
  claim result.size == @mounts.size and every at, index in result { index == at }

  List.filled_by(@mounts.size, index => index)
}

// Returns the scene that has a mirror on just these mounts.
pub fn Proposal.build(self, chosen: [Size]) -> Scene {
  require every later in 0..chosen.size {
    every earlier in 0..later {
      not are_too_close(@mounts[chosen[earlier]].mirror, @mounts[chosen[later]].mirror)
    }
  }

  Scene { ..@bare, mirrors: chosen.map(index => @mounts[index].mirror) }
}

pub data Invalid { message: Text }

// Reads a scene in which every mount is built.
pub fn read(source: [u8]) -> Scene {
  claim if succeeds {
    every later in 0..result.mirrors.size {
      every earlier in 0..later {
        not are_too_close(result.mirrors[earlier], result.mirrors[later])
      }
    }
  }

  file = decode(source)
  bare = bare_scene(file)
  mirrors = file.mirrors.map(entry => mirror_of(entry))
  for index, mirror in mirrors {
    bare.check_place(mirror)
    check_among_mirrors(mirrors[..index], mirror)
  }

  Scene { ..bare, mirrors }
}

// Reads a scene whose mounts are still to be chosen.
pub fn read_proposal(source: [u8]) -> Proposal {
  file = decode(source)
  bare = bare_scene(file)
  mounts = file.mirrors.map(entry => Mount {
    mirror: mirror_of(entry),
    cost: entry.cost,
    is_required: entry.required,
  })

  for index, mount in mounts {
    bare.check_place(mount.mirror)
    check_among_mounts(mounts[..index], mount)
  }

  Proposal { bare, mounts }
}

fn decode(source: [u8]) -> SceneFile {
  json.decode_strict<SceneFile>(source) catch e { fail Invalid { message: "{e}" } }
}

// Returns all of the scene but its mirrors.
fn bare_scene(file: SceneFile) -> Scene {
  room = outline_of("the room", corners_of(file.room))
  if not outlines.is_simple(room) {
    fail Invalid { message: "the room's outline is flat, or crosses itself" }
  }

  opening = Segment { from: point_of(file.window[0]), to: point_of(file.window[1]) }
  window = outlines.orient_opening(room, opening)
    else fail Invalid { message: "the window must be a stretch of one side of the room" }

  var buildings = List<Building>(), walls = outlines.walls(room, window)
  for entry in file.buildings {
    // This comes first because a box with no width has only two corners.
    corners = corners_of(entry.outline)
    check_thickness(entry.name, corners, window)

    outline = outline_of(entry.name, corners)
    walls.append(outlines.walls(outline, window))
    buildings.push(Building { name: entry.name, outline })
  }

  check_window(window, buildings)
  Scene { title: file.title, buildings, room, window, walls, mirrors: [], sun: file.sun }
}

fn point_of(place: Place) -> Point { Point.nearest(vec2(place[0], place[1]) * 1000.0) }

fn corners_of(places: [Place]) -> List<Point> { places.map(place => point_of(place)) }

fn outline_of(name: Str, take corners: List<Point>) -> Outline {
  outlines.from_corners(corners)
    else fail Invalid { message: "{name} needs at least three corners" }
}

fn mirror_of(entry: MirrorEntry) -> Mirror {
  pivot = point_of(entry.at)
  width = (entry.width * 1000.0).round().to_int() else panic("its range is checked")
  swivel = Swivel {
    rest: angles.bearing(angles.from_degrees(entry.faces)),
    limit: angles.from_degrees(entry.swivel),
  }

  Mirror {
    name: entry.name,
    pivot,
    radius: F64(width) / 2.0,
    swivel,
    sweep: Sweep(pivot, width, swivel),
    reflectivity: entry.reflectivity,
  }
}

// Returns the unit vector that points squarely in through the window.
pub fn Scene.inward(self) -> Vec2<F64> { @window.leftward() }

fn check_thickness(name: Str, corners: [Point], window: Segment) {
  if glass.is_under_sheet(window, corners) {
    advice = "draw it clear of the glass"
    fail Invalid { message: "{name} lies on the window with no thickness: {advice}" }
  }
}

fn check_window(window: Segment, buildings: [Building]) {
  if buildings.first_where(each => glass.opens_into(window, each.outline)) is some(solid) {
    fail Invalid { message: "the window opens into {solid.name}: draw the room out to its face" }
  }

  walls = buildings.flat_map(building => outlines.walls(building.outline, window))
  if glass.is_covered_by(window, walls) {
    fail Invalid { message: "a wall covers the window: make the window's ends corners of it" }
  }
}

fn Scene.check_place(self, mirror: Mirror) {
  pivot = mirror.pivot.vector()
  if outlines.contains(@room, pivot) {
    fail Invalid { message: "mirror {mirror.name} is inside the room" }
  }

  if @buildings.first_where(each => outlines.contains(each.outline, pivot)) is some(solid) {
    fail Invalid { message: "mirror {mirror.name} is inside {solid.name}" }
  }

  reach = mirror.reach()
  if @window.distance(pivot) < reach or @walls.any(wall => wall.distance(pivot) < reach) {
    fail Invalid { message: "mirror {mirror.name} must be half its width from every wall" }
  }
}

fn check_among_mirrors(earlier: [Mirror], mirror: Mirror) {
  claim if succeeds {
    every other in earlier { not are_too_close(other, mirror) }
  }

  for other in earlier {
    check_names(other, mirror)
    check_spacing(other, mirror)
  }
}

// Mounts may be alternatives for one spot, unless both have to be built.
fn check_among_mounts(earlier: [Mount], mount: Mount) {
  claim if succeeds {
    every other in earlier { not must_clash(other, mount) }
  }

  for other in earlier {
    check_names(other.mirror, mount.mirror)
    if other.is_required and mount.is_required { check_spacing(other.mirror, mount.mirror) }
  }
}

fn check_names(earlier: Mirror, later: Mirror) {
  if earlier.name == later.name {
    fail Invalid { message: "two mirrors are named {later.name}" }
  }
}

fn check_spacing(earlier: Mirror, later: Mirror) {
  claim succeeds == not are_too_close(earlier, later)

  if are_too_close(earlier, later) {
    fail Invalid { message: "mirrors {earlier.name} and {later.name} are too close to swing" }
  }
}
