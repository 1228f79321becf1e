// The scenes that the tests share: README.md's example, and small ones whose answers can be worked
// out by hand.
import ./scene { Proposal, Scene }

pub const courtyard: Str = embed "../examples/courtyard.json"

// A block 10 m high stands right of x = 0. Its room has a window 1 m high, centred on (0, 2).
// The sun moves a degree every four minutes, and is overhead at noon.
pub fn yard_json(mirrors: [Text], more_buildings: [Text] = []) -> Text {
  block: Text = `{"name": "block", "outline": [[0, 0], [8, 0], [8, 10], [0, 10]]}`
  buildings = [block] + more_buildings.map(building => copy building)
  """
    \{
      "buildings": [{buildings.join(", ")}],
      "room": [[0, 0.5], [6, 0.5], [6, 3], [0, 3]],
      "window": [[0, 1.5], [0, 2.5]],
      "mirrors": [{mirrors.join(", ")}],
      "sun": [\{"time": "06:00", "angle": 0}, \{"time": "18:00", "angle": 180}]
    }
    """
}

pub fn yard(mirrors: [Text], more_buildings: [Text] = []) -> Scene {
  scene.read(yard_json(mirrors, more_buildings)) catch e { panic("a bad sample: {e.message}") }
}

pub fn mirror(
  name: Str,
  x: F64,
  y: F64,
  faces: Int = 0,
  swivel: Int = 180,
  width: F64 = 1.0,
) -> Text {
  """
    \{"name": "{name}", "at": [{x}, {y}], "width": {width}, "faces": {faces}, "swivel": {swivel}}
    """
}

// Adds a cost to a mirror's JSON, and says whether it's required.
pub fn priced(entry: Str, cost: Int, required: Bool = false) -> Text {
  entry.replace(`"at"`, "\"cost\": {cost}, \"required\": {required}, \"at\"")
}

pub fn proposed_yard(mirrors: [Text]) -> Proposal {
  scene.read_proposal(yard_json(mirrors)) catch e { panic("a bad sample: {e.message}") }
}

pub fn box(left: F64, bottom: F64, right: F64, top: F64) -> Text {
  corners = "[{left}, {bottom}], [{right}, {bottom}], [{right}, {top}], [{left}, {top}]"
  "\{\"name\": \"box\", \"outline\": [{corners}]}"
}
