// The scenes that the tests share: README.md's example, and small ones whose answers can be worked
// out by hand.
import ./scene { Proposal, Scene }

pub const courtyard: Str = embed "../examples/courtyard.json"

// The sun moves a degree every four minutes, and is overhead at noon.
const all_day: [(Str, Int); 2] = [("06:00", 0), ("18:00", 180)]

// The sun stands overhead for an hour.
const noon_hour: [(Str, Int); 2] = [("12:00", 90), ("13:00", 90)]

pub fn scene_json(
  buildings: [Text],
  room: Str,
  window: Str,
  mirrors: [Text],
  sun: [(Str, Int)],
) -> Text {
  sightings = sun.map(((time, angle)) => "\{\"time\": \"{time}\", \"angle\": {angle}}")
  """
    \{
      "buildings": [{buildings.join(", ")}],
      "room": {room},
      "window": {window},
      "mirrors": [{mirrors.join(", ")}],
      "sun": [{sightings.join(", ")}]
    }
    """
}

// A block 10 m high stands right of x = 0. Its room has a window 1 m high, centred on (0, 2). Those
// lengths are multiplied by `scale`.
pub fn yard_json(
  mirrors: [Text],
  more_buildings: [Text] = [],
  sun: [(Str, Int)] = all_day,
  scale: F64 = 1.0,
) -> Text {
  buildings = [box(0.0, 0.0, 8.0 * scale, 10.0 * scale, name: "block")] + copy more_buildings
  (floor, ceiling, depth) = (0.5 * scale, 3.0 * scale, 6.0 * scale)
  room = "[[0, {floor}], [{depth}, {floor}], [{depth}, {ceiling}], [0, {ceiling}]]"
  scene_json(buildings, room, "[[0, {1.5 * scale}], [0, {2.5 * scale}]]", mirrors, sun)
}

pub fn at_noon(mirrors: [Text], more_buildings: [Text] = [], scale: F64 = 1.0) -> Text {
  yard_json(mirrors, more_buildings, noon_hour, scale)
}

// Returns the message that a scene is refused with, or "accepted".
pub fn refusal(source: Str) -> Text {
  _ = scene.read(source) catch e { return e.message }
  "accepted"
}

pub fn yard(mirrors: [Text], more_buildings: [Text] = []) -> Scene {
  scene.read(yard_json(mirrors, more_buildings)) catch e { panic("a bad sample: {e.message}") }
}

// A room lies under level ground, with a skylight 1 m wide that's centred on the origin.
pub fn skylight_json(mirrors: [Text], sun: [(Str, Int)], more_buildings: [Text] = []) -> Text {
  buildings = [box(-10.0, -4.0, 10.0, 0.0, name: "ground")] + copy more_buildings
  room =
    "[[-3, -3], [3, -3], [3, -0.5], [0.5, -0.5], [0.5, 0], [-0.5, 0], [-0.5, -0.5], [-3, -0.5]]"
  scene_json(buildings, room, "[[-0.5, 0], [0.5, 0]]", mirrors, sun)
}

pub fn mirror(
  name: Str,
  x: F64,
  y: F64,
  faces: Int = 0,
  swivel: Int = 180,
  width: F64 = 1.0,
) -> Text {
  """
    \{"name": "{name}", "at": [{x}, {y}], "width": {width}, "faces": {faces}, "swivel": {swivel}}
    """
}

// At rest, this sends the noon sun level to the window.
pub fn low_mirror(name: Str = "low", x: F64 = -4.0, swivel: Int = 20, width: F64 = 1.0) -> Text {
  mirror(name, x, 2.0, faces: 45, swivel, width)
}

// Adds a cost to a mirror's JSON, and says whether it's required.
pub fn priced(entry: Str, cost: Int, required: Bool = false) -> Text {
  entry.replace(`"at"`, "\"cost\": {cost}, \"required\": {required}, \"at\"")
}

pub fn proposed_yard(mirrors: [Text]) -> Proposal {
  scene.read_proposal(yard_json(mirrors)) catch e { panic("a bad sample: {e.message}") }
}

pub fn box(left: F64, bottom: F64, right: F64, top: F64, name: Str = "box") -> Text {
  corners = "[{left}, {bottom}], [{right}, {bottom}], [{right}, {top}], [{left}, {top}]"
  "\{\"name\": \"{name}\", \"outline\": [{corners}]}"
}
