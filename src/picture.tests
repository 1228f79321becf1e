import xml
import ./handover { Policy }
import ./samples { mirror, yard }

fn draw_yard(name: Str) -> Text {
  scene = yard([mirror(name, -4.0, 2.0)])
  draw(scene, day.plan(scene, Policy { minimum: 20_000, margin: 1000 }, 4), 30.0)
}

test "the beam and the mirror are drawn as they were traced" {
  svg = draw_yard("a")
  expect svg.contains(";M-3648 1648 -4352 2352 0 2352 0 1648Z;")  // From the mirror at noon
  expect svg.contains(";44.875;45;45.125;")
}

test "a name can't break the SVG" {
  svg = draw_yard("<script>&'")
  expect not svg.contains("<script>")
  _ = xml.read_all(svg, xml.Limits {})
}

test "the captions and the legend agree with the timetable" {
  svg = draw_yard("a")
  for text in ["Dark: night", "Dark: no chain works", "Lit: a", "Lit: direct sun", "236 min"] {
    expect svg.contains(">{text}</text>")
  }

  expect svg.contains(">475 minutes lit, 965 dark</text>")
}

test "any scene can be drawn" (seed: u64) {
  scene = samples.random_yard(seed)
  svg = draw(scene, day.plan(scene, Policy { minimum: 1, margin: 0 }, 3), 30.0)
  expect not svg.contains("NaN")
  _ = xml.read_all(svg, xml.Limits {})
}

test "the name of a mirror at the edge stays on the stage" {
  expect draw_yard("outermost")
    .contains("<text x='33' y='468' dy='4' text-anchor='middle'>outermost<")
}
