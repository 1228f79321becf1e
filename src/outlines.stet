// The outlines of buildings and of the room, and the walls that they make.
import vectors { Vec2 }
import ./plane { Point, Segment }

// The corners of a polygon. The last is joined to the first.
pub type Outline = List<Point> where it.size >= 3

// Drops repeated corners, such as a last one that repeats the first. Returns none if fewer than
// three are left.
pub fn from_corners(take corners: List<Point>) -> Outline? {
  corners.dedup()
  if corners.first() == corners.last() { _ = corners.pop() }
  Outline.of(corners)
}

pub fn sides(outline: Outline) -> List<Segment> {
  List.filled_by(outline.size, i => Segment {
    from: outline[i],
    to: outline[(i + 1) % outline.size],
  })
}

// Returns the lower left and upper right corners of the box around the outline.
pub fn bounds(outline: Outline) -> (Vec2<F64>, Vec2<F64>) {
  var low = outline[0].vector(), high = outline[0].vector()
  for corner in outline {
    low = low.min(corner.vector())
    high = high.max(corner.vector())
  }

  (low, high)
}

// Positive if the point is to the left of the line, negative to its right, and 0 on it.
fn leftness(line: Segment, point: Point) -> Int {
  (line.to.x - line.from.x) * (point.y - line.from.y)
    - (line.to.y - line.from.y) * (point.x - line.from.x)
}

// Grows along the line, from 0 at its start.
fn progress(line: Segment, point: Point) -> Int {
  (line.to.x - line.from.x) * (point.x - line.from.x)
    + (line.to.y - line.from.y) * (point.y - line.from.y)
}

// Positive if the corners run counterclockwise.
fn twice_area(outline: Outline) -> i128 {
  sides(outline).sum(side => i128(side.from.x * side.to.y - side.to.x * side.from.y))
}

// Returns true if the outline encloses some space, and doesn't cross or touch itself.
pub fn is_simple(outline: Outline) -> Bool {
  edges = sides(outline)
  for i in 0..edges.size {
    for j in i + 2..edges.size {
      are_neighbors = i == 0 and j == edges.size - 1
      if not are_neighbors and edges[i].touches(edges[j]) { return false }
    }
  }

  twice_area(outline) != 0
}

pub fn contains(outline: Outline, place: Vec2<F64>) -> Bool {
  crossings = sides(outline).count(side => {
    from = side.from.vector()
    to = side.to.vector()
    (from.y > place.y) != (to.y > place.y)
      and place.x < from.x + (place.y - from.y) / (to.y - from.y) * (to.x - from.x)
  })

  crossings % 2 == 1
}

fn is_on(side: Segment, point: Point) -> Bool {
  leftness(side, point) == 0 and 0 <= progress(side, point) <= progress(side, side.to)
}

// Returns the opening with its ends in the order that puts the inside of a simple outline on its
// left. Returns none unless it's a stretch of one side.
pub fn orient_opening(outline: Outline, opening: Segment) -> Segment? {
  if opening.from == opening.to { return none }
  edges = sides(outline)
  side = try edges.first_where(edge => is_on(edge, opening.from) and is_on(edge, opening.to))
  runs_with_side = progress(side, opening.from) < progress(side, opening.to)
  if runs_with_side == (twice_area(outline) > 0) { opening } else { reversed(opening) }
}

fn reversed(segment: Segment) -> Segment { Segment { from: segment.to, to: segment.from } }

// Returns the outline's sides, less any stretch of them that the opening takes up.
pub fn walls(outline: Outline, opening: Segment) -> List<Segment> {
  sides(outline).flat_map(side => cut(side, opening))
}

fn cut(side: Segment, opening: Segment) -> List<Segment> {
  if leftness(side, opening.from) != 0 or leftness(side, opening.to) != 0 { return [side] }
  is_forward = progress(side, opening.from) < progress(side, opening.to)
  gap = if is_forward { opening } else { reversed(opening) }
  length = progress(side, side.to)
  if progress(side, gap.to) <= 0 or progress(side, gap.from) >= length { return [side] }

  var pieces = List<Segment>()
  if progress(side, gap.from) > 0 { pieces.push(Segment { from: side.from, to: gap.from }) }
  if progress(side, gap.to) < length { pieces.push(Segment { from: gap.to, to: side.to }) }
  pieces
}
