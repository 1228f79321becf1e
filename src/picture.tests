import random
import ./defaults { default_max_mirrors, default_policy }
import ./handover { Policy }
import ./plane { Point }
import ./samples { courtyard, mirror, yard }
import ./sites { GivenMirror, Layout, Site }
import ./svg_text { after_each, between, expect_well_formed, group_in, number }
import ./text_layout { as_seen, as_seen_alone }
import ./yards

fn draw_day(scene: Scene) -> Text {
  draw(scene, day.plan(scene, default_policy, default_max_mirrors), 30.0)
}

fn draw_yard(name: Str) -> Text { draw_day(yard([mirror(name, -4.0, 2.0)])) }

test "the beam and the mirror are drawn as they were traced" {
  svg = draw_yard("a")
  expect svg.contains(";M-3648 1648 -4352 2352 0 2352 0 1648Z;")  // From the mirror at noon
  expect svg.contains(";44.875;45;45.125;")
}

test "a name can't break the SVG" {
  svg = draw_yard("<script>&'")
  expect not svg.contains("<script>")
  expect_well_formed(svg)
}

test "the captions and the legend agree with the timetable" {
  svg = draw_yard("a")
  for text in ["Dark: night", "Dark: no chain works", "Lit: a", "Lit: direct sun", "236 min"] {
    expect svg.contains(">{text}</text>")
  }

  expect svg.contains(">475 minutes lit, 965 dark</text>")
}

test "any scene can be drawn" (seed: u64) {
  scene = yards.random_yard(seed)
  svg = draw(scene, day.plan(scene, Policy { minimum: 1, margin: 0 }, 3), 30.0)
  expect not svg.contains("NaN")
  expect_well_formed(svg)
}

test "the name of a mirror at the edge stays on the stage" {
  expect draw_yard("the outermost one")
    .contains("<text x='63' y='468' dy='4' text-anchor='middle'>the outermost one<")
}

// Reads a view back from the SVG's text.
fn view_in(svg: Str, id: Str) -> View {
  text = after_each(svg, "<clipPath id='{id}'>")[0]
  [x, y] = between(text, ") translate(", ")").words().list() else panic("it's shifted both ways")
  View {
    top_left: -vec2(number(x), number(y)),
    pixel: 1.0 / number(between(text, "scale(", " ")),
    width: number(between(text, "width='", "'")),
    height: number(between(text, "height='", "'")),
  }
}

// Returns how many pixels wide the close-up's lines are, with its hatching and its mirrors.
fn close_up_widths(svg: Str) -> List<F64> {
  drawing = group_in(svg, between(group_in(svg, "url(#close-up)"), "<g ", ">"))
  hatching = between(svg, "<pattern id='{between(drawing, "fill='url(#", ")")}'", "</pattern>")
  widths = after_each(drawing, "stroke-width='")
    + after_each(hatching, "height='")
    + after_each(drawing, "<g transform='rotate(").map(glass => between(glass, " width='", "'"))

  pixel = view_in(svg, "close-up").pixel
  var found = widths.map(rest => (number(rest.cut('\'').0) / pixel).round_to(1)).sorted_by(x => x)
  found.dedup()
  found
}

test "a distant hill or tower leaves the courtyard large, and its close-up as fine as it was" {
  outline =
    each("[[4000, 0], [5000, 500], [5000, 0]]", "[[120, 0], [130, 0], [130, 60], [120, 60]]")
  far = "\"buildings\": [\{\"name\": \"far\", \"outline\": {outline}},"
  svg = draw_day(scene.read(courtyard.replace(`"buildings": [`, far)))

  // It's 22.8 m from the room's floor to the top of the mast's mirror.
  expect 22_800.0 / view_in(svg, "stage").pixel >= 620.0 / 3.0
  expect close_up_widths(svg) == close_up_widths(draw_day(scene.read(courtyard)))
}

test "the example is shown whole, with a pane of about three pixels in its close-up" {
  svg = draw_day(scene.read(courtyard))
  stage = view_in(svg, "stage")
  expect stage.place(vec2(-9000.0, -5000.0)) == vec2(0.0, 620.0)
  expect stage.place(vec2(17_000.0, 19_400.0)) == vec2(586.0, 70.0) and stage.width == 586.0
  expect close_up_widths(svg) == [1.6, 3.3, 8.2, 14.8]
}

// Adds a hill of any size, at any distance up to the scene's limits. It may have a mirror on top.
fn with_hill(site: Site, seed: u64, has_mirror: Bool) -> Site {
  var rng = random.new(seed)
  loop {
    [distance, width, height] = [7e6, 2e6, 2e6].map(
      most => 1000.0 * (most / 1000.0).pow(rng.float())
    ) else panic("there are three")

    foot = angles.direction(rng.below(360) * angles.degree) * distance
    corners = [vec2(-width, 0.0), vec2(width, 0.0), vec2(0.0, height)]
    var hilly = copy site
    hilly.buildings.push(corners.map(corner => Point.nearest(foot + corner)))
    if has_mirror {
      at = Point.nearest(foot + vec2(0.0, height + 1000.0))
      hilly.mirrors.push(GivenMirror {
        at,
        width: 1000,
        faces: 0.0,
        swivel: 180.0,
        reflectivity: 0.9,
      })
    }

    if hilly.is_accepted() { return hilly }
  }
}

// A view's corners are rounded off, with a radius of 8 pixels.
fn View.holds(self, point: Vec2<F64>) -> Bool {
  at = @place(point)
  (at - at.max(vec2(8.0, 8.0)).min(vec2(@width - 8.0, @height - 8.0))).length() <= 8.0
}

test "the main view holds the room and the mirrors, and they span a third of it" (
  layout: Layout,
  seed: u64,
  has_near_mirrors: Bool,
  has_far_mirror: Bool,
) {
  var near = sites.generate(layout, seed)
  if not has_near_mirrors { near.mirrors.clear() }
  site = with_hill(near, seed, has_far_mirror)
  stage = view_in(draw_day(site.scene()), "stage")
  for degrees in 0..180 by 15 {
    tips = site.mirrors.flat_map(given => {
      tip = angles.direction(degrees * angles.degree) * (F64(given.width) / 2.0)
      [-1.0, 1.0].map(side => given.at.vector() + tip * side)
    })

    points = site.room.map(corner => corner.vector()) + tips
    expect points.all(point => stage.holds(point))
    expect points.any(one => points.any(other => {
      span = (one - other) / stage.pixel
      span.x >= stage.width / 3.0 or span.y >= stage.height / 3.0
    }))
  }
}

test "the close-up's lines are as fine with a hill as without, even if a mirror stands on it" (
  layout: Layout,
  seed: u64,
  has_mirror: Bool,
) {
  site = sites.generate(layout, seed)
  without = close_up_widths(draw_day(site.scene()))
  hilly = close_up_widths(draw_day(with_hill(site, seed, has_mirror).scene()))

  // The hill's mirror may be the first that there is to measure.
  expect without.all(width => hilly.has(width))
  expect hilly.size == without.size + if has_mirror and site.mirrors.is_empty() { 1 } else { 0 }
  expect hilly.last() == without.last()
}

// Renames the example's mirrors. Each chain has to be seen in the light's order, in its caption and
// in the legend, with each name looking as it would by itself.
fn expect_chains_in_order(names: [Text]) {
  var source = copy courtyard
  for index, name in ["eave", "parapet", "mast", "relay", "yard"] {
    source = source.replace("\"{name}\"", "\"{names[index]}\"")
  }

  svg = draw_day(scene.read(source))
  seen = after_each(svg, "<text").map(rest => as_seen(between(rest, ">", "</text>")))
  expect seen[1..6] == names.map(name => as_seen_alone(name))  // These are the mirrors' labels.

  chains: List<List<Size>> = [[2, 1, 4], [0, 3, 4], [4], [1, 0, 4], [1, 4]]
  for chain in chains {
    expected = chain.map(index => as_seen_alone(names[index])).join(" → ")
    expect seen.has("Lit: {expected}") and seen.has(expected)
  }
}

test "a chain of Hebrew names is seen in the light's order" {
  expect_chains_in_order(["מרזב", "מעקה", "תורן", "ממסר", "חצר"])
}

test "a chain is seen in the light's order, whatever scripts and punctuation its names mix" (
  seed: u64,
) {
  var rng = random.new(seed), names = List<Text>()
  letters = "abéя鏡אבمر !-".char_list()
  while names.size < 5 {
    name = List.filled_by(rng.between(1, 4), _ => "{letters[rng.below(letters.size)]}").join("")
    if not name.is_blank() { names.push_unique(name) }
  }

  expect_chains_in_order(names)
}
