// Plays the animation back from the SVG's text, as a viewer would, and judges each frame by the
// site as it was given and by the printed timetable.
import vectors { Vec2 }
import ./angles { Bearing, Swivel }
import ./defaults { default_max_mirrors, default_policy }
import ./handover { Policy }
import ./plane { Patch, Point, Segment }
import ./sites { GivenMirror, Layout, Site }
import ./sun { Time }
import ./svg_text { after_each, between, number }
import ./sweeps { Sweep }
import ./day
import ./picture
import ./timetable

// An attribute's values, and how far through the film each one starts.
data Keys { times: List<F64>, values: List<Text> }

// Reads the first animation in the text.
fn keys_of(text: Str) -> Keys {
  tag = between(text, "<animate", "/>")
  expect tag.ends_with("dur='30s' calcMode='discrete' repeatCount='indefinite'")
  times = between(tag, "keyTimes='", "'").split(';').map(time => number(time))
  values = between(tag, "values='", "'").split(';').map(value => Text(value))
  expect times.size == values.size and times[0] == 0.0
  expect every i in 1..times.size { times[i - 1] < times[i] < 1.0 }
  Keys { times, values }
}

fn Keys.at(self, time: F64) -> Str { @values[@times.partition_point(start => start <= time) - 1] }

fn polygons(path: Str) -> List<List<Point>> {
  if path == "M0 0" { return [] }
  path.split('Z').filter(part => not part.is_empty()).map(part => {
    numbers = part[1..].split(' ').map(word => word.to_int() else panic("that's a whole number"))
    List.filled_by(numbers.size / 2, i => Point { x: numbers[2 * i], y: numbers[2 * i + 1] })
  })
}

// What the timetable says of one minute.
data Row { is_lit: Bool, is_faint: Bool, what: Text }

fn rows_by_minute(report: Str) -> List<Row> {
  var rows = List<Row>()
  for line in between(report, "Handover\n", "\n\n").lines() {
    cells = line.split_text("  ").map(cell => cell.trim()).filter(cell => not cell.is_empty())
    expect cells[0] == "{Time { minutes: rows.size }}"
    is_lit = cells[3] == "lit"
    row = Row {
      is_lit,
      is_faint: cells[4].starts_with("0.0%"),
      what: cells[if is_lit { 5 } else { 4 }],
    }

    rows.grow_by(cells[2].to_int() else panic("that's a count"), row)
    expect cells[1] == "{Time { minutes: rows.size }}"
  }

  lit = rows.count(row => row.is_lit)
  expect rows.size == 1440 and report.contains("\n{lit} lit + {1440 - lit} dark = 1440 minutes\n")
  rows
}

// No stretch of wall is inside the light, by more than rounding its corners would explain.
fn expect_stops_at(light: List<Point>, walls: [Segment]) {
  for wall in walls {
    for share in [0.0, 0.02, 0.3, 0.5, 0.98, 1.0] {
      place = wall.from.vector().mix(wall.to.vector(), share)
      if not sites.is_inside(light, place) { continue }
      expect sites.sides(light).any(side => side.from != side.to and side.distance(place) < 1.0)
    }
  }
}

fn turn_between(from: F64, to: F64) -> F64 { (to - from) - ((to - from) / 360.0).round() * 360.0 }

// The mirror is within its limits, and a beam either misses it or ends on its front. Returns how
// many do that.
fn patches_on(given: GivenMirror, facing: F64, patches: [Patch]) -> Int {
  expect turn_between(given.faces, facing).abs() <= given.swivel + 1e-9

  rest = angles.bearing(angles.from_degrees(facing))
  glass = Sweep(given.at, given.width, Swivel { rest, limit: 0 })
  touching = patches.filter(patch => not glass.misses(patch) or ends_on(given, rest, patch))
  for patch in touching {
    expect ends_on(given, rest, patch)
    for corner in [patch.start.from, patch.start.to, patch.end.from, patch.end.to] {
      expect (corner.vector() - given.at.vector()).dot(angles.direction(rest)) > -1.0
    }
  }

  touching.size
}

fn ends_on(given: GivenMirror, facing: Int, patch: Patch) -> Bool {
  [patch.start, patch.end].any(end => [end.from, end.to].all(corner => {
    offset: Vec2<F64> = corner.vector() - given.at.vector()
    offset.dot(angles.direction(facing)).abs() < 1.0 and offset.length() <= F64(given.width) / 2.0
  }))
}

// What the timetable says of one mirror's stowing.
data Stowing { minutes: List<Bool>, turn: F64 }

fn stowing_of(report: Str, rows: [Row], name: Str) -> Stowing {
  works = rows.map(row => row.what.split_text(" → ").has(name))
  minutes = List.filled_by(1440, at => not works[max(at - 20, 0)..min(at + 21, 1440)].has(true))
  [.., count, turn] = between(report, "\n{name} ", "\n").words().list() else panic("it has a row")
  expect count == "{minutes.count(is_stowed => is_stowed)}"
  Stowing { minutes, turn: number(turn.trim_suffix("°")) }
}

fn expect_frames(site: Site, policy: Policy, stow: Bearing? = none) {
  scene = site.scene()
  planned = day.plan(scene, policy, default_max_mirrors)
  report = timetable.report(scene, planned, stow)
  rows = rows_by_minute(report)
  svg = picture.draw(scene, planned, 30.0, stow)
  stowings = stow.map(_ => scene.mirrors.map(mirror => stowing_of(report, rows, mirror.name)))

  // The clock has a key for each frame, and nothing else changes in between.
  [hours, minutes] = after_each(between(svg, "url(#slot)", "</g></g>"), "<g ")
      .map(part => keys_of(part))
    else panic("the clock has two columns")

  frames = Set.of(minutes.times.map(time => time.bits()))
  for track in after_each(svg, "<animate") {
    expect keys_of("<animate{track}").times.all(time => frames.has(time.bits()))
  }

  beams = after_each(svg, "class='beam'").map(part => keys_of(part))
  [direct, relayed] = after_each(svg, "class='indoors'").map(part => keys_of(part))
    else panic("the room has two kinds of light")

  sunshine = keys_of(after_each(svg, "id='sunshine'")[0])
  glow = keys_of(after_each(svg, "fill='#ffab3d'")[0])
  captions = after_each(svg, "<g opacity=")
    .map(part => (keys_of(part), between(part, "<text", "</text>").cut('>').1 else ""))

  // The close-up has the same mirrors again.
  mirrors = after_each(svg, "class='mirror'")
  facings = mirrors.map(part => keys_of(part))
  expect facings[..site.mirrors.size] == facings[site.mirrors.size..]
  for index, given in site.mirrors + site.mirrors {
    expect between(mirrors[index], "translate(", ")") == "{given.at.x} {given.at.y}"
    expect number(between(mirrors[index], "height='", "'")) == F64(given.width)
  }

  masonry = site.masonry()
  var shown = List<Int>()
  for time in minutes.times {
    minute = digits_shown(hours.at(time)) * 60 + digits_shown(minutes.at(time))
    row = rows[minute]
    expect minute == (shown.last() else minute - 1) + 1
    shown.push(minute)

    patches = beams.flat_map(keys => polygons(keys.at(time))).map(corners => Patch {
      start: Segment { from: corners[0], to: corners[1] },
      end: Segment { from: corners[3], to: corners[2] },
    })

    indoors = polygons(relayed.at(time))
    expect patches.is_empty() != row.is_lit and indoors.is_empty() != row.is_lit
    expect (number(glow.at(time)) > 0.0) == row.is_lit or row.is_faint  // That may round to 0.
    expect polygons(sunshine.at(time)).is_empty() == (row.what == "night")
    expect polygons(direct.at(time)).is_empty() or row.what != "night"
    expect captions.filter(caption => caption.0.at(time) == "1").map(caption => Text(caption.1))
      == ["{if row.is_lit { "Lit" } else { "Dark" }}: {row.what}"]

    for patch in patches { expect masonry.all(side => patch.misses(side)) }
    for light in polygons(sunshine.at(time)) { expect_stops_at(light, masonry + [site.window]) }
    for light in indoors + polygons(direct.at(time)) {
      expect_stops_at(light, sites.sides(site.room))
    }

    // Each strip of the light comes to and goes from just the mirrors that the timetable names.
    for index, given in site.mirrors {
      is_named = row.what.split_text(" → ").has("m{index}")
      facing = number(facings[index].at(time))
      expect patches_on(given, facing, patches) == if is_named { 2 * indoors.size } else { 0 }

      // The stow turn is printed to a tenth of a degree.
      if stowings is some(printed) and printed[index].minutes[minute] {
        expect turn_between(given.faces + printed[index].turn, facing).abs() <= 0.05 + 1e-9
      }
    }
  }

  expect shown.count(minute => rows[minute].is_lit) == rows.count(row => row.is_lit)
}

// The clock's digits are in a column, 70 pixels apart, which slides up.
fn digits_shown(shift: Str) -> Int {
  -((shift.cut(' ').1 else "").to_int() else panic("that's a whole number")) / 70
}

test "each frame keeps the rules, and shows what the timetable says" (
  layout: Layout,
  seed: u64,
  is_loyal: Bool,
  is_choosy: Bool,
) {
  minimum = if is_choosy { 50_000 } else { 1 }
  margin = if is_loyal { 1_000_000 } else { 0 }
  expect_frames(sites.generate(layout, seed), Policy { minimum, margin })
}

test "each frame with stowed mirrors keeps the rules, and agrees with the timetable" (
  layout: Layout,
  seed: u64,
  stow: Bearing,
) {
  expect_frames(sites.generate(layout, seed), Policy { minimum: 1, margin: 0 }, stow)
}

test "each frame of 24 hours of sun keeps the rules, and agrees with the timetable" {
  sun = [(Time { minutes: 0 }, 1), (Time { minutes: 1440 }, 179)]
  stow: Bearing? = each(none, -angles.right_angle)
  expect_frames(Site { ..sites.court(2), sun }, default_policy, stow)
}
