import xml
import ./handover { Policy }
import ./samples { mirror, yard }

fn draw_yard(name: Str) -> Text {
  scene = yard([mirror(name, -4.0, 2.0)])
  draw(scene, day.plan(scene, Policy { minimum: 10_000, margin: 1000 }, 4), 30.0)
}

test "the beam and the mirror are drawn as they were traced" {
  svg = draw_yard("a")
  expect svg.contains(";M-3648 1648 -4352 2352 0 2352 0 1648Z;")  // From the mirror at noon
  expect svg.contains(";44.875;45;45.125;")
}

test "a name can't break the SVG" {
  svg = draw_yard("<script>&'")
  expect not svg.contains("<script>")
  _ = xml.read_all(svg, xml.Limits {})
}
