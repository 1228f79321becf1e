// Makes a scene or a proposal from its file.
part of scene

// Reads a scene in which every mount is built.
pub fn read(source: [u8]) -> Scene {
  claim if succeeds {
    every later in 0..result.mirrors.size {
      every earlier in 0..later {
        not are_too_close(result.mirrors[earlier], result.mirrors[later])
      }
    }
  }

  file = decode(source)
  bare = bare_scene(file)
  mirrors = file.mirrors.map(entry => mirror_of(entry))
  for index, mirror in mirrors {
    bare.check_place(mirror)
    check_among_mirrors(mirrors[..index], mirror)
  }

  Scene { ..bare, mirrors }
}

// Reads a scene whose mounts are still to be chosen.
pub fn read_proposal(source: [u8]) -> Proposal {
  file = decode(source)
  bare = bare_scene(file)
  mounts = file.mirrors.map(entry => Mount {
    mirror: mirror_of(entry),
    cost: entry.cost,
    is_required: entry.required,
  })

  for index, mount in mounts {
    bare.check_place(mount.mirror)
    check_among_mounts(mounts[..index], mount)
  }

  Proposal { bare, mounts }
}

fn decode(source: [u8]) -> SceneFile {
  json.decode_strict<SceneFile>(source) catch e { fail Invalid { message: "{e}" } }
}

// Returns all of the scene but its mirrors.
fn bare_scene(file: SceneFile) -> Scene {
  room = room_of(corners_of(file.room))
  opening = Segment { from: point_of(file.window[0]), to: point_of(file.window[1]) }
  window = window_of(room, opening)
  var buildings = List<Building>(), walls = outlines.walls(room, window)
  for entry in file.buildings {
    // This comes first because a box with no width has only two corners.
    corners = corners_of(entry.outline)
    check_thickness(entry.name, corners, window)

    outline = outline_of(entry.name, corners)
    walls.append(outlines.walls(outline, window))
    buildings.push(Building { name: entry.name, outline })
  }

  check_window(window, buildings)
  Scene { title: file.title, buildings, room, window, walls, mirrors: [], sun: file.sun }
}

fn mirror_of(entry: MirrorEntry) -> Mirror {
  pivot = point_of(entry.at)
  width = (entry.width * 1000.0).round().to_int() else panic("its range is checked")
  swivel = Swivel {
    rest: angles.bearing(angles.from_degrees(entry.faces)),
    limit: angles.from_degrees(entry.swivel),
  }

  Mirror {
    name: entry.name,
    pivot,
    radius: F64(width) / 2.0,
    swivel,
    sweep: Sweep(pivot, width, swivel),
    reflectivity: entry.reflectivity,
  }
}
