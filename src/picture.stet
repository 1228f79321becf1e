// Lays out the animated SVG.
import markup
import vectors { Vec2, vec2 }
import ./angles { Bearing }
import ./bounds { Bounds }
import ./dashboard { panel_width }
import ./day { Day }
import ./film { Film }
import ./labels { Label }
import ./scene { Scene }
import ./section { Section }

// Sizes are in pixels.
const gutter = 24.0
const stage_top = 64.0
const stage_height = 620.0
const widest_stage = 780.0
const narrowest_stage = 400.0
const least_sky = 70.0
const close_up_height = 240.0
const main_line = 1.0

// The example's close-up magnifies its main view this much, from 44.36 mm a pixel to 27. So there a
// line covers as much of the scene in both views. Every other scene gets the same width.
const close_up_line = 1.6431

// A window onto the scene. `top_left` is in its millimetres, and `pixel` is how many make a pixel.
data View { top_left: Vec2<F64>, pixel: F64, width: F64, height: F64 }

// Shows the whole scene, unless the room and the mirrors would span less than a third of the view.
// Then it shows them and what's near them.
fn View.of_scene(scene: Scene) -> View {
  subject = bounds.of_room_and_mirrors(scene)
  breadth = subject.size().max_abs_component()

  // A rim keeps the subject out of the view's rounded corners, which could hide a whole courtyard.
  // The top needs none, since the view always has sky there.
  var with_rim = subject.grown(breadth / 40.0)
  with_rim.high.y = subject.high.y

  everything = bounds.of_scene(scene).union(with_rim)
  whole = View.of_box(everything)
  if whole.is_close_enough(scene) { return whole }
  View.of_box(everything.overlap(subject.grown(breadth / 3.0)))
}

// Returns true if the room and the mirrors span a third of the view's width or of its height. A
// mirror may be turned edge on, so only its pivot is sure to count.
fn View.is_close_enough(self, scene: Scene) -> Bool {
  pivots = scene.mirrors.map(mirror => mirror.pivot)
  span = bounds.of_corners(scene.room + pivots).size() / @pixel
  span.x >= @width / 3.0 or span.y >= @height / 3.0
}

// Stands the box on the bottom of the view, with some sky above it.
fn View.of_box(box: Bounds) -> View {
  size = box.size()
  pixel = max(size.x / widest_stage, size.y / (stage_height - least_sky))
  width = max((size.x / pixel).floor(), narrowest_stage)
  top_left = vec2(box.middle().x - width * pixel / 2.0, box.low.y + stage_height * pixel)
  View { top_left, pixel, width, height: stage_height }
}

// Fills the view with the room and a little of what's around it.
fn View.of_room(scene: Scene) -> View {
  room = bounds.of_corners(scene.room)
  size = room.size() * 1.35
  pixel = max(size.x / panel_width, size.y / close_up_height)
  top_left = room.middle() + vec2(-panel_width, close_up_height) * pixel / 2.0
  View { top_left, pixel, width: panel_width, height: close_up_height }
}

fn View.place(self, point: Vec2<F64>) -> Vec2<F64> {
  (vec2(point.x - @top_left.x, @top_left.y - point.y) / @pixel).map(part => part.round_to(1))
}

// Shows a drawing in the scene's millimetres, with labels in pixels over it. A nested <svg> would
// clip more simply, but a browser may give it a clock of its own.
fn View.show(self, id: Literal, x: F64, y: F64, drawing: Html, labels: [Html]) -> Html {
  scale = 1.0 / @pixel
  """
    <clipPath id='{id}'><rect width='{@width}' height='{@height}' rx='8'/></clipPath>
    <g transform='translate({x} {y})' clip-path='url(#{id})'>
      <g transform='scale({scale} {-scale}) translate({-@top_left.x} {-@top_left.y})'>{drawing}</g>
      <g font-size='13' stroke='#11172b' stroke-width='3' paint-order='stroke'>{labels}</g>
    </g>
    """
}

// Each name goes behind its mirror, out of the light's way. If that's off the stage, it goes above.
fn mirror_label(view: View, mirror: scene.Mirror) -> Html {
  label = Label.of_name(mirror.name)
  half = vec2(3.7 * F64(label.letters), 7.0)
  pivot = view.place(mirror.pivot.vector())
  gap = mirror.radius / view.pixel + 8.0
  back = vec2(-mirror.normal(0).x, mirror.normal(0).y)
  var at = pivot + back * gap + back * half
  if not (half.x <= at.x <= view.width - half.x and at.y <= view.height - half.y) {
    at = vec2(max(min(pivot.x, view.width - half.x), half.x), pivot.y - gap - half.y)
  }

  "<text x='{at.x.round()}' y='{at.y.round()}' dy='4' text-anchor='middle'>{label.text}</text>"
}

pub fn draw(scene: Scene, planned: Day, seconds: F64, stow: Bearing? = none) -> Text {
  film = Film(planned, seconds)
  (view, room_view) = (View.of_scene(scene), View.of_room(scene))
  section = Section(scene, planned, film, stow)
  drawing = section.main_view(line: view.pixel * main_line)
  room_drawing = section.close_up(line: room_view.pixel * close_up_line)

  labels = scene.mirrors.map(mirror => mirror_label(view, mirror))
  close_up = room_view.show("close-up", 0.0, 116.0, room_drawing, [])
  ranked = dashboard.shares(planned)
  inner_width = view.width + gutter + panel_width
  chart_top = stage_top + stage_height + gutter
  (width, height) = (inner_width + 2.0 * gutter, chart_top + 112.0)
  page: Html = """
    <svg xmlns='http://www.w3.org/2000/svg' viewBox='0 0 {width} {height}' font-family='sans-serif' fill='#e9ecf4'>
    <title>{scene.title}</title>
    <rect width='{width}' height='{height}' fill='#0b0e18'/>
    <text x='{gutter}' y='42' font-size='{Label.plain(scene.title).font_size(inner_width, 24.0)}'>{scene.title}</text>
    {view.show("stage", gutter, stage_top, drawing, labels)}
    <g transform='translate({view.width + 2.0 * gutter} {stage_top})'>
      {dashboard.clock(film)}
      {dashboard.sun_dial(planned, film)}
      <g transform='translate(0 78)'>{dashboard.captions(scene, planned, film, ranked)}</g>
      {close_up}
      <g transform='translate(0 378)'>{dashboard.legend(scene, planned, ranked)}</g>
    </g>
    <g transform='translate({gutter} {chart_top})'>{dashboard.chart(planned, film, ranked, inner_width)}</g>
    </svg>

    """

  page.xml()
}
