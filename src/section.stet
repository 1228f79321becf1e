// Draws the cross-section and its light. The drawing is in the scene's own millimetres, so a beam
// has exactly the corners that were checked against the walls.
import colors
import markup
import vectors { vec2 }
import ./angles { Bearing, Turn }
import ./beams
import ./bounds
import ./day { Day, Slot }
import ./film { Film, Track }
import ./plane { Point, Segment }
import ./scene { Mirror, Scene }
import ./motion
import ./shadows

// What the two views share: the light outside the room and in it, and the way each mirror faces.
pub type Section { scene: read Scene, outdoors: Html, indoors: Html, facings: List<Track> }

pub fn Section.new(scene: Scene, planned: Day, film: Film, stow: Bearing?) -> Section {
  turns = List.filled_by(
    scene.mirrors.size,
    index => motion.turns(scene.mirrors[index].swivel, day.working_turns(planned, index), stow),
  )

  facings = List.filled_by(turns.size, index => facing_of(scene.mirrors[index], turns[index], film))
  outdoors: Html = "{draw_air(scene, planned, film, turns)}{draw_beams(planned, film)}"
  Section { scene, outdoors, indoors: draw_room_light(scene, planned, film), facings }
}

// `line` is the width of its lines, in millimetres.
pub fn Section.main_view(self, line: F64) -> Html {
  @draw(Look {
    line,
    hatching: "masonry",
    outdoors: "<g id='outdoors'>{@outdoors}</g>",
    indoors: "<g id='indoors'>{@indoors}</g>",
  })
}

// This borrows the main view's light, so it needs that in the same SVG.
pub fn Section.close_up(self, line: F64) -> Html {
  @draw(Look {
    line,
    hatching: "close-masonry",
    outdoors: "<use href='#outdoors'/>",
    indoors: "<use href='#indoors'/>",
  })
}

// What differs between the views: their lines, their pattern's id and their two layers of light.
data Look { line: F64, hatching: Literal, outdoors: Html, indoors: Html }

fn Section.draw(self, look: Look) -> Html {
  mirrors = List.filled_by(
    @facings.size,
    index => draw_mirror(@scene, @scene.mirrors[index], @facings[index], look.line),
  )

  (from, to) = (@scene.window.from, @scene.window.to)
  """
    {look.outdoors}
    {draw_buildings(@scene, look.line, look.hatching)}
    <path d='{path_data([@scene.room])}' fill='#07080d' stroke='#9a94a3' stroke-width='{look.line.round_to(2)}'/>
    {look.indoors}
    <path d='M{from.x} {from.y} {to.x} {to.y}' stroke='#bff3ff' stroke-width='{(look.line * 2.0).round_to(2)}'/>
    {mirrors}
    """
}

fn path_data(polygons: [List<Point>]) -> Text {
  if polygons.is_empty() { return "M0 0" }
  polygons
    .map(corners => "M" + corners.map(corner => "{corner.x} {corner.y}").join(" ") + "Z")
    .join("")
}

type Rgb = (F64, F64, F64)

// Goes from the first color with the sun on the horizon to the second with it well up.
fn by_height(sun: Int, low: Rgb, high: Rgb) -> Text {
  share = min(angles.direction(sun).y * 2.5, 1.0)
  red = blend(low.0, high.0, share)
  green = blend(low.1, high.1, share)
  blue = blend(low.2, high.2, share)
  "{colors.rgb(red, green, blue)}"
}

fn blend(from: F64, to: F64, share: F64) -> u8 {
  u8((from + (to - from) * share).to_int_clamped(0, 255))
}

const night_air = "#11172b"

// The air is painted as shade, and then as sunshine wherever the sun gets to.
fn draw_air(scene: Scene, planned: Day, film: Film, turns: [List<Turn>]) -> Html {
  shade = film.track(:fill, minute => {
    sun = planned[minute].sun else return night_air
    by_height(sun, (24.0, 28.0, 54.0), (44.0, 66.0, 108.0))
  })

  tint = film.track(:fill, minute => {
    sun = planned[minute].sun else return night_air
    by_height(sun, (150.0, 84.0, 92.0), (98.0, 156.0, 214.0))
  })

  shape = film.track(:shape, minute => {
    sun = planned[minute].sun else return path_data([])
    faces = List.filled_by(turns.size, index => face_of(scene.mirrors[index], turns[index][minute]))
    path_data([shadows.sunshine(scene, sun, faces)])
  })

  far = bounds.far(scene)
  corner = Point.nearest(bounds.of_scene(scene).middle() - vec2(far, far))
  size = (far * 2.0).round()
  """
    <rect x='{corner.x}' y='{corner.y}' width='{size}' height='{size}' fill='{shade.still}'>{shade.motion}</rect>
    <path id='sunshine' d='{shape.still}' fill='{tint.still}'>{shape.motion}{tint.motion}</path>
    """
}

fn face_of(mirror: Mirror, turn: Turn) -> Segment {
  tip = plane.left_of(mirror.normal(turn)) * mirror.radius
  Segment {
    from: Point.nearest(mirror.pivot.vector() - tip),
    to: Point.nearest(mirror.pivot.vector() + tip),
  }
}

// A reflection reverses a patch's winding, so in a single path two legs would cancel out where they
// overlap. Even and odd legs get a path each.
fn draw_beams(planned: Day, film: Film) -> List<Html> {
  List.filled_by(2, parity => {
    shape = film.track(:shape, minute => path_data(legs_of(planned[minute], parity)))
    "<path class='beam' d='{shape.still}' fill='#ffdf6b' opacity='.85'>{shape.motion}</path>"
  })
}

fn legs_of(slot: Slot, parity: Int) -> List<List<Point>> {
  duty = slot.duty else return []
  var polygons = List<List<Point>>()
  for ribbon in duty.beam.ribbons {
    for leg, patch in ribbon {
      if leg % 2 != parity { continue }
      polygons.push([patch.start.from, patch.start.to, patch.end.to, patch.end.from])
    }
  }

  polygons
}

fn draw_buildings(scene: Scene, line: F64, hatching: Literal) -> Html {
  shapes: List<Html> = scene.buildings.map(
    building => "<path d='{path_data([building.outline])}'><title>{building.name}</title></path>"
  )

  tile = (line * 9.0).round_to(2)
  """
    <pattern id='{hatching}' width='{tile}' height='{tile}' patternUnits='userSpaceOnUse' patternTransform='rotate(45)'>
      <rect width='{tile}' height='{tile}' fill='#3d3a42'/><rect width='{tile}' height='{line.round_to(2)}' fill='#4c4852'/>
    </pattern>
    <g fill='url(#{hatching})' fill-rule='evenodd' stroke='#9a94a3' stroke-width='{line.round_to(2)}'>{shapes}</g>
    """
}

fn draw_room_light(scene: Scene, planned: Day, film: Film) -> Html {
  glow = film.track(:opacity, minute => {
    light = F64(planned[minute].duty?.job.light else 0) / 1e6
    "{(light.sqrt() * 0.95).round_to(2)}"
  })

  relayed = film.track(:shape, minute => {
    duty = planned[minute].duty else return path_data([])
    path_data(shadows.indoors(scene, duty.beam))
  })

  // The sun shines straight in whether or not it has the job.
  direct = film.track(:shape, minute => {
    sun = planned[minute].sun else return path_data([])
    beam = beams.trace(scene, [], sun) else panic("direct sun needs no aiming")
    path_data(shadows.indoors(scene, beam))
  })

  """
    <path d='{path_data([scene.room])}' fill='#ffab3d' opacity='{glow.still}'>{glow.motion}</path>
    <path class='indoors' d='{direct.still}' fill='#ffe9a8' opacity='.35'>{direct.motion}</path>
    <path class='indoors' d='{relayed.still}' fill='#fff3bd' opacity='.9'>{relayed.motion}</path>
    """
}

// Returns the way from a mirror's pivot to the wall that holds it. A mirror far from any wall gets
// no bracket, which would only look like an obstacle.
fn bracket(scene: Scene, mirror: Mirror) -> Point {
  pivot = mirror.pivot.vector()
  wall = scene.walls.min_by(each => each.distance(pivot)) else panic("a room has walls")
  is_near = wall.distance(pivot) <= 3.0 * mirror.radius
  if is_near { Point.nearest(wall.nearest(pivot) - pivot) } else { Point { x: 0, y: 0 } }
}

// Rounding this could draw the mirror past a limit.
fn facing_of(mirror: Mirror, turns: [Turn], film: Film) -> Track {
  film.track(
    :rotation,
    minute => "{angles.in_degrees(mirror.swivel.rest + turns[minute]).without_exponent()}",
  )
}

// A bracket, a fan that shows the limits, and the glass with its dark back.
fn draw_mirror(scene: Scene, mirror: Mirror, facing: Track, line: F64) -> Html {
  anchor = bracket(scene, mirror)
  fan = List.filled_by(
    25,
    step => Point.nearest(
      angles.direction(mirror.swivel.rest + mirror.swivel.limit * (step - 12) / 12) * mirror.radius
    ),
  )

  unit = line.round_to(2)
  (radius, width) = (mirror.radius, mirror.radius * 2.0)
  """
    <g class='mirror' transform='translate({mirror.pivot.x} {mirror.pivot.y})'>
      <title>{mirror.name}</title>
      <path d='M0 0 {anchor.x} {anchor.y}' stroke='#9a94a3' stroke-width='{unit * 2.0}'/>
      <path d='{path_data([fan + [Point { x: 0, y: 0 }]])}' fill='#fff' opacity='.14'/>
      <g transform='rotate({facing.still})'>{facing.motion}
        <rect x='{-unit * 5.0}' y='{-radius}' width='{unit * 5.0}' height='{width}' fill='#141821'/>
        <rect x='{-unit * 2.0}' y='{-radius}' width='{unit * 2.0}' height='{width}' fill='#eafcff'/>
      </g>
    </g>
    """
}
