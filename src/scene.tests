import tasks
import vectors { vec2 }
import ./day
import ./handover { Policy }
import ./picture
import ./samples { box, mirror, priced, proposed_yard, refusal, yard, yard_json }
import ./sites { Layout }
import ./timetable

test "a scene is read into millimetres, with the window cut from both outlines" {
  scene = yard([mirror("a", -3.0004, 2.0, faces: 270, swivel: 30)])
  expect scene.mirrors[0].pivot == Point { x: -3000, y: 2000 }
  expect scene.mirrors[0].swivel == Swivel { rest: -90_000_000, limit: 30_000_000 }
  expect scene.inward() == vec2(1.0, 0.0)
  expect scene.walls.size == 10
  expect scene.walls.all(wall => wall.distance(scene.window.middle()) >= 500.0)
}

test "a mirror needs open air to swing in" {
  expect refusal(yard_json([mirror("a", 3.0, 2.0)])) == "mirror a is inside the room"
  expect refusal(yard_json([mirror("a", 3.0, 6.0)])) == "mirror a is inside block"
  expect refusal(yard_json([mirror("a", -0.2, each(2.0, 6.0), width: 0.5)]))
    == "mirror a must be half its width from every wall"
  expect refusal(yard_json([mirror("a", -3.0, 2.0), mirror("b", -3.0, 2.9)]))
    == "mirrors a and b are too close to swing"
  expect refusal(yard_json([mirror("a", -0.5, 5.0), mirror("b", -0.5, 6.0)])) == "accepted"
}

test "mirrors need different names" {
  expect refusal(yard_json([mirror("a", -3.0, 2.0), mirror("a", -3.0, 6.0)]))
    == "two mirrors are named a"
}

test "the window has to join the room to the open air" {
  expect refusal(yard_json([]).replace("[0, 2.5]", each("[0, 3.5]", "[1, 2.5]", "[0, 1.5]")))
    == "the window must be a stretch of one side of the room"
  expect refusal(yard_json([], [box(-0.3, 0.0, 0.0, 5.0)]))
    == "the window opens into box: draw the room out to its face"
}

test "outlines have to enclose something" {
  expect refusal(yard_json([]).replace("[6, 0.5], [6, 3]", "[6, 3], [6, 0.5]"))
    == "the room's outline is flat, or crosses itself"
  expect refusal(yard_json([], [box(-5.0, 1.0, -4.0, 1.0)])) == "box needs at least three corners"
}

test "a bad field is named" {
  source = yard_json([mirror("a", -3.0, 2.0)])
  expect refusal(source.replace("swivel", "swivle"))
    == `"mirrors[0]": line 5: swivle isn't allowed here. Did you mean swivel?`
  expect refusal(source.replace("-3", each("1e9", `"NaN"`))).contains("mirrors[0].at[0]")
  expect refusal(source.replace("18:00", "25:00")).contains("must be a time from 00:00 to 24:00")
  expect refusal(source.replace(`"a"`, `"a\n"`)).contains("can't have control characters")
}

// One of these could undo the isolate that the picture puts around a name.
test "a name can't have a mark that sets the direction of text, or ends a paragraph" {
  mark = each("\u{200f}", "\u{202e}", "\u{2067}", "\u{2069}", "\u{2029}", "\u{85}")
  expect refusal(yard_json([mirror("a{mark}", -3.0, 2.0)])).contains("control characters")
}

test "a damaged scene is refused or planned, without a panic" (position: u16, new_byte: u8?) {
  mirrors = [mirror("low", -4.0, 2.0), mirror("spare", -9.0, -3.0, faces: -90, swivel: 5)]
  var source = yard_json(mirrors).into_bytes()
  index = Int(position) % source.size
  if new_byte is some(byte) { source[index] = byte } else { source.truncate(index) }
  _ = tasks.isolated(limits: tasks.Limits { cpu: :total(5s), memory: 1 << 28 }, () => {
    scene = read(source) catch _ { return 0 }
    planned = day.plan(scene, Policy { minimum: 1, margin: 0 }, 4)
    timetable.report(scene, planned).size + picture.draw(scene, planned, 1.0).size
  })
}

fn proposal_refusal(mirrors: [Text]) -> Text {
  _ = read_proposal(yard_json(mirrors)) catch e { return e.message }
  "accepted"
}

test "a mount costs 1 and isn't required, unless it says otherwise" {
  proposal =
    proposed_yard([mirror("a", -3.0, 2.0), priced(mirror("b", -3.0, 6.0), 1_000_000, true)])
  expect proposal.mounts.map(mount => (mount.cost, mount.is_required))
    == [(1, false), (1_000_000, true)]
  expect proposal.build([1]).mirrors.map(built => built.name[..]) == ["b"]
}

test "a bad cost or required makes a bad scene, whether or not mounts are to be chosen" {
  (field, values) =
    each(("cost", `0 -1 1000001 1.5 1e30 "2" true null`), ("required", `0 1 "true" "yes" null []`))

  for value in values.words() {
    entry = mirror("a", -3.0, 2.0).replace(`"at"`, "\"{field}\": {value}, \"at\"")
    expect proposal_refusal([entry]).contains("mirrors[0].{field}")
    expect refusal(yard_json([entry])) == proposal_refusal([entry])
  }
}

test "mounts may be too close to swing, unless both have to be built" {
  (first, second) = (each(false, true), each(false, true))
  pair = [priced(mirror("a", -3.0, 2.0), 1, first), priced(mirror("b", -3.0, 2.0), 1, second)]
  too_close = "mirrors a and b are too close to swing"
  expect proposal_refusal(pair) == if first and second { too_close } else { "accepted" }
  expect refusal(yard_json(pair)) == too_close
}

test "a mount that may never be built still needs open air and a name of its own" {
  (name, x, message) = each(
    ("b", 3.0, "mirror b is inside block"),
    ("b", -0.2, "mirror b must be half its width from every wall"),
    ("a", -3.0, "two mirrors are named a"),
  )

  expect proposal_refusal([mirror("a", -3.0, 6.0), priced(mirror(name, x, 6.0), 1_000_000)])
    == message
}

// A wall too few would let light through, and one too many would take light for nothing.
test "the walls are the outlines as they were given, less the window" (layout: Layout, seed: u64) {
  site = sites.generate(layout, seed)
  scene = site.scene()
  masonry = site.masonry()
  expect masonry.all(piece => scene.walls.any(wall => is_part_of(piece, wall)))
  expect (scene.walls.sum(wall => wall.length()) - masonry.sum(piece => piece.length())).abs()
    < 1e-6
  expect sites.is_inside(site.room, site.window.middle() + scene.inward())
}

fn is_part_of(piece: Segment, wall: Segment) -> Bool {
  wall.distance(piece.from.vector()) < 1e-6 and wall.distance(piece.to.vector()) < 1e-6
}
