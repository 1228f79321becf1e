import ./frames { after_each, between, number }
import ./handover { Policy }
import ./samples { mirror, yard }

fn draw_yard(name: Str) -> Text {
  scene = yard([mirror(name, -4.0, 2.0)])
  draw(scene, day.plan(scene, Policy { minimum: 20_000, margin: 1000 }, 4), 30.0)
}

// Tags nest and close, their quotes pair up, and every ampersand starts an entity.
fn expect_well_formed(svg: Str) {
  var open = List<Str>()
  for piece in svg.split('<').list()[1..] {
    (tag, after) = piece.cut('>')
    expect after is not none and tag.count("'") % 2 == 0
    if tag.strip_prefix("/") is some(name) {
      expect open.pop() == name
    } else if not tag.ends_with("/") {
      open.push(tag.cut(' ').0)
    }
  }

  expect open.is_empty()
  for piece in svg.split('&').list()[1..] {
    expect ["amp;", "lt;", "gt;", "quot;", "#"].any(entity => piece.starts_with(entity))
  }
}

test "the beam and the mirror are drawn as they were traced" {
  svg = draw_yard("a")
  expect svg.contains(";M-3648 1648 -4352 2352 0 2352 0 1648Z;")  // From the mirror at noon
  expect svg.contains(";44.875;45;45.125;")
}

test "a name can't break the SVG" {
  svg = draw_yard("<script>&'")
  expect not svg.contains("<script>")
  expect_well_formed(svg)
}

test "the captions and the legend agree with the timetable" {
  svg = draw_yard("a")
  for text in ["Dark: night", "Dark: no chain works", "Lit: a", "Lit: direct sun", "236 min"] {
    expect svg.contains(">{text}</text>")
  }

  expect svg.contains(">475 minutes lit, 965 dark</text>")
}

test "any scene can be drawn" (seed: u64) {
  scene = samples.random_yard(seed)
  svg = draw(scene, day.plan(scene, Policy { minimum: 1, margin: 0 }, 3), 30.0)
  expect not svg.contains("NaN")
  expect_well_formed(svg)
}

test "the name of a mirror at the edge stays on the stage" {
  expect draw_yard("outermost")
    .contains("<text x='33' y='468' dy='4' text-anchor='middle'>outermost<")
}

const courtyard: Str = embed "../examples/courtyard.json"

fn draw_day(scene: Scene) -> Text {
  draw(scene, day.plan(scene, Policy { minimum: 20_000, margin: 1000 }, 8), 30.0)
}

// Reads a view back from the SVG's text.
fn view_in(svg: Str, id: Str) -> View {
  text = after_each(svg, "<clipPath id='{id}'>")[0]
  [x, y] = between(text, ") translate(", ")").words().list() else panic("it's shifted both ways")
  View {
    top_left: -vec2(number(x), number(y)),
    pixel: 1.0 / number(between(text, "scale(", " ")),
    width: number(between(text, "width='", "'")),
    height: number(between(text, "height='", "'")),
  }
}

// Returns what's inside the group whose tag has this attribute, and the groups that it uses.
fn group_in(svg: Str, attribute: Str) -> Text {
  var text = "", depth = 1
  for piece in after_each(svg, attribute)[0].split_text("</g>") {
    text.add(piece)
    depth += piece.count("<g ") - 1
    if depth == 0 { break }
  }

  used = after_each(text, "<use href='#").map(rest => group_in(svg, "id='{rest.cut('\'').0}'"))
  text + used.join("")
}

// Returns how many pixels wide the close-up's lines are, with its hatching and its mirrors.
fn close_up_widths(svg: Str) -> List<F64> {
  drawing = group_in(svg, between(group_in(svg, "url(#close-up)"), "<g ", ">"))
  hatching = between(svg, "<pattern id='{between(drawing, "fill='url(#", ")")}'", "</pattern>")
  widths = after_each(drawing, "stroke-width='")
    + after_each(hatching, "height='")
    + after_each(drawing, "<g transform='rotate(").map(glass => between(glass, " width='", "'"))

  pixel = view_in(svg, "close-up").pixel
  var found = widths.map(rest => (number(rest.cut('\'').0) / pixel).round_to(1)).sorted_by(x => x)
  found.dedup()
  found
}

test "a distant hill or tower leaves the courtyard large, and its close-up as fine as it was" {
  outline =
    each("[[4000, 0], [5000, 500], [5000, 0]]", "[[120, 0], [130, 0], [130, 60], [120, 60]]")
  far = "\"buildings\": [\{\"name\": \"far\", \"outline\": {outline}},"
  svg = draw_day(scene.read(courtyard.replace(`"buildings": [`, far)))

  // It's 22.8 m from the room's floor to the top of the mast's mirror.
  expect 22_800.0 / view_in(svg, "stage").pixel >= 620.0 / 3.0
  expect close_up_widths(svg) == close_up_widths(draw_day(scene.read(courtyard)))
}

test "the example is shown whole, with a pane of about three pixels in its close-up" {
  svg = draw_day(scene.read(courtyard))
  stage = view_in(svg, "stage")
  expect stage.place(vec2(-9000.0, -5000.0)) == vec2(0.0, 620.0)
  expect stage.place(vec2(17_000.0, 19_400.0)) == vec2(586.0, 70.0) and stage.width == 586.0
  expect close_up_widths(svg) == [1.6, 3.3, 8.2, 14.8]
}
