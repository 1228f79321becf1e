// What's refused as impossible to build.
part of scene

pub data Invalid { message: Text }

fn outline_of(name: Str, take corners: List<Point>) -> Outline {
  outlines.from_corners(corners)
    else fail Invalid { message: "{name} needs at least three corners" }
}

fn room_of(take corners: List<Point>) -> Outline {
  room = outline_of("the room", corners)
  if not outlines.is_simple(room) {
    fail Invalid { message: "the room's outline is flat, or crosses itself" }
  }

  room
}

fn window_of(room: Outline, opening: Segment) -> Segment {
  outlines.orient_opening(room, opening)
    else fail Invalid { message: "the window must be a stretch of one side of the room" }
}

fn check_thickness(name: Str, corners: [Point], window: Segment) {
  if glass.is_under_sheet(window, corners) {
    advice = "draw it clear of the glass"
    fail Invalid { message: "{name} lies on the window with no thickness: {advice}" }
  }
}

fn check_window(window: Segment, buildings: [Building]) {
  if buildings.first_where(each => glass.opens_into(window, each.outline)) is some(solid) {
    fail Invalid { message: "the window opens into {solid.name}: draw the room out to its face" }
  }

  walls = buildings.flat_map(building => outlines.walls(building.outline, window))
  if glass.is_covered_by(window, walls) {
    fail Invalid { message: "a wall covers the window: make the window's ends corners of it" }
  }
}

fn Scene.check_place(self, mirror: Mirror) {
  pivot = mirror.pivot.vector()
  if outlines.contains(@room, pivot) {
    fail Invalid { message: "mirror {mirror.name} is inside the room" }
  }

  if @buildings.first_where(each => outlines.contains(each.outline, pivot)) is some(solid) {
    fail Invalid { message: "mirror {mirror.name} is inside {solid.name}" }
  }

  reach = mirror.reach()
  if @window.distance(pivot) < reach or @walls.any(wall => wall.distance(pivot) < reach) {
    fail Invalid { message: "mirror {mirror.name} must be half its width from every wall" }
  }
}

fn check_among_mirrors(earlier: [Mirror], mirror: Mirror) {
  claim if succeeds {
    every other in earlier { not are_too_close(other, mirror) }
  }

  for other in earlier {
    check_names(other, mirror)
    check_spacing(other, mirror)
  }
}

// Mounts may be alternatives for one spot, unless both have to be built.
fn check_among_mounts(earlier: [Mount], mount: Mount) {
  claim if succeeds {
    every other in earlier { not must_clash(other, mount) }
  }

  for other in earlier {
    check_names(other.mirror, mount.mirror)
    if other.is_required and mount.is_required { check_spacing(other.mirror, mount.mirror) }
  }
}

fn check_names(earlier: Mirror, later: Mirror) {
  if earlier.name == later.name {
    fail Invalid { message: "two mirrors are named {later.name}" }
  }
}

fn check_spacing(earlier: Mirror, later: Mirror) {
  claim succeeds == not are_too_close(earlier, later)

  if are_too_close(earlier, later) {
    fail Invalid { message: "mirrors {earlier.name} and {later.name} are too close to swing" }
  }
}
