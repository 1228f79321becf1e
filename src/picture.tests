import ./handover { Policy }
import ./samples { mirror, yard }

fn draw_yard(name: Str) -> Text {
  scene = yard([mirror(name, -4.0, 2.0)])
  draw(scene, day.plan(scene, Policy { minimum: 20_000, margin: 1000 }, 4), 30.0)
}

// Tags nest and close, their quotes pair up, and every ampersand starts an entity.
fn expect_well_formed(svg: Str) {
  var open = List<Str>()
  for piece in svg.split('<').list()[1..] {
    (tag, after) = piece.cut('>')
    expect after is not none and tag.count("'") % 2 == 0
    if tag.strip_prefix("/") is some(name) {
      expect open.pop() == name
    } else if not tag.ends_with("/") {
      open.push(tag.cut(' ').0)
    }
  }

  expect open.is_empty()
  for piece in svg.split('&').list()[1..] {
    expect ["amp;", "lt;", "gt;", "quot;", "#"].any(entity => piece.starts_with(entity))
  }
}

test "the beam and the mirror are drawn as they were traced" {
  svg = draw_yard("a")
  expect svg.contains(";M-3648 1648 -4352 2352 0 2352 0 1648Z;")  // From the mirror at noon
  expect svg.contains(";44.875;45;45.125;")
}

test "a name can't break the SVG" {
  svg = draw_yard("<script>&'")
  expect not svg.contains("<script>")
  expect_well_formed(svg)
}

test "the captions and the legend agree with the timetable" {
  svg = draw_yard("a")
  for text in ["Dark: night", "Dark: no chain works", "Lit: a", "Lit: direct sun", "236 min"] {
    expect svg.contains(">{text}</text>")
  }

  expect svg.contains(">475 minutes lit, 965 dark</text>")
}

test "any scene can be drawn" (seed: u64) {
  scene = samples.random_yard(seed)
  svg = draw(scene, day.plan(scene, Policy { minimum: 1, margin: 0 }, 3), 30.0)
  expect not svg.contains("NaN")
  expect_well_formed(svg)
}

test "the name of a mirror at the edge stays on the stage" {
  expect draw_yard("outermost")
    .contains("<text x='33' y='468' dy='4' text-anchor='middle'>outermost<")
}
