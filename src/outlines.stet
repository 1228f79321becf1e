// The outlines of buildings and of the room, and the walls that they make.
import vectors { Vec2 }
import ./plane { Point, Segment }

// The corners of a polygon. The last is joined to the first.
pub type Outline = List<Point> where it.size >= 3

// Drops repeated corners, such as a last one that repeats the first. Returns none if fewer than
// three are left.
pub fn from_corners(take corners: List<Point>) -> Outline? {
  corners.dedup()
  if corners.first() == corners.last() { _ = corners.pop() }
  Outline.of(corners)
}

pub fn sides(corners: [Point]) -> List<Segment> {
  List.filled_by(corners.size, i => Segment {
    from: corners[i],
    to: corners[(i + 1) % corners.size],
  })
}

// Positive if the point is to the left of the line, negative to its right, and 0 on it.
pub fn leftness(line: Segment, point: Point) -> Int {
  (line.to.x - line.from.x) * (point.y - line.from.y)
    - (line.to.y - line.from.y) * (point.x - line.from.x)
}

// Grows along the line, from 0 at its start.
pub fn progress(line: Segment, point: Point) -> Int {
  (line.to.x - line.from.x) * (point.x - line.from.x)
    + (line.to.y - line.from.y) * (point.y - line.from.y)
}

// Positive if the corners run counterclockwise.
fn twice_area(outline: Outline) -> i128 {
  sides(outline).sum(side => i128(side.from.x * side.to.y - side.to.x * side.from.y))
}

// Returns true if the outline encloses some space, and doesn't cross or touch itself.
pub fn is_simple(outline: Outline) -> Bool {
  edges = sides(outline)
  for i in 0..edges.size {
    for j in i + 2..edges.size {
      are_neighbors = i == 0 and j == edges.size - 1
      if not are_neighbors and edges[i].touches(edges[j]) { return false }
    }
  }

  twice_area(outline) != 0
}

pub fn contains(outline: Outline, place: Vec2<F64>) -> Bool {
  crossings = sides(outline).count(side => {
    from = side.from.vector()
    to = side.to.vector()
    (from.y > place.y) != (to.y > place.y)
      and place.x < from.x + (place.y - from.y) / (to.y - from.y) * (to.x - from.x)
  })

  crossings % 2 == 1
}

fn is_on(side: Segment, point: Point) -> Bool {
  leftness(side, point) == 0 and 0 <= progress(side, point) <= progress(side, side.to)
}

// Returns the opening with its ends in the order that puts the inside of a simple outline on its
// left. Returns none unless it's a stretch of one side.
pub fn orient_opening(outline: Outline, opening: Segment) -> Segment? {
  if opening.from == opening.to { return none }
  edges = sides(outline)
  side = try edges.first_where(edge => is_on(edge, opening.from) and is_on(edge, opening.to))
  runs_with_side = progress(side, opening.from) < progress(side, opening.to)
  if runs_with_side == (twice_area(outline) > 0) { opening } else { reversed(opening) }
}

fn reversed(segment: Segment) -> Segment { Segment { from: segment.to, to: segment.from } }

// The point (x / scale, y / scale), which needn't be on a whole millimetre.
pub spec data Spot { x: Int, y: Int, scale: Int }

// It's in line with the segment's ends, and they aren't both to the same side of it.
spec fn lies_on(segment: Segment, spot: Spot) -> Bool {
  (from_x, from_y) = (segment.from.x * spot.scale - spot.x, segment.from.y * spot.scale - spot.y)
  (to_x, to_y) = (segment.to.x * spot.scale - spot.x, segment.to.y * spot.scale - spot.y)
  spot.scale > 0 and from_x * to_y == from_y * to_x and from_x * to_x + from_y * to_y <= 0
}

// Every point of the side is in the opening or on one of the pieces.
spec fn is_kept(side: Segment, opening: Segment, pieces: [Segment]) -> Bool {
  every spot: Spot {
    if lies_on(side, spot) {
      lies_on(opening, spot) or any piece in pieces { lies_on(piece, spot) }
    }
  }
}

// The outline has no gap in these walls but the opening.
pub spec fn is_walled(outline: Outline, opening: Segment, pieces: [Segment]) -> Bool {
  every i in 0..outline.size {
    is_kept(Segment { from: outline[i], to: outline[(i + 1) % outline.size] }, opening, pieces)
  }
}

// Returns the outline's sides, less any stretch of them that the opening takes up.
pub fn walls(outline: Outline, opening: Segment) -> List<Segment> {
  claim is_walled(outline, opening, result)

  sides(outline).flat_map(side => cut(side, opening))
}

fn cut(side: Segment, opening: Segment) -> List<Segment> {
  claim is_kept(side, opening, result)

  if leftness(side, opening.from) != 0 or leftness(side, opening.to) != 0 { return [side] }
  is_forward = progress(side, opening.from) < progress(side, opening.to)
  gap = if is_forward { opening } else { reversed(opening) }
  length = progress(side, side.to)
  if progress(side, gap.to) <= 0 or progress(side, gap.from) >= length { return [side] }

  prove side.from != side.to
  var pieces = List<Segment>()
  if progress(side, gap.from) > 0 { pieces.push(Segment { from: side.from, to: gap.from }) }
  if progress(side, gap.to) < length { pieces.push(Segment { from: gap.to, to: side.to }) }
  prove every spot: Spot {
    if lies_on(side, spot) {
      lies_on(gap, spot) or any piece in pieces { lies_on(piece, spot) }
    }
  } by {
    if lies_on(side, spot) { in_one_of_three(side, gap, spot) }
  }

  pieces
}

// A point of a side is before a gap in it, in the gap or after it.
proof fn in_one_of_three(side: Segment, gap: Segment, spot: Spot) {
  spec before = Segment { from: side.from, to: gap.from }
  spec after = Segment { from: gap.to, to: side.to }
  spec length = progress(side, side.to)

  require lies_on(side, spot), length > 0
  require leftness(side, gap.from) == 0, leftness(side, gap.to) == 0

  claim (progress(side, gap.from) > 0 and lies_on(before, spot))
    or lies_on(gap, spot)
    or (progress(side, gap.to) < length and lies_on(after, spot))

  goes_by_progress(side, side, spot)
}

spec fn progress_to(line: Segment, spot: Spot) -> Int {
  (line.to.x - line.from.x) * (spot.x - line.from.x * spot.scale)
    + (line.to.y - line.from.y) * (spot.y - line.from.y * spot.scale)
}

// Along one line, a point is on a piece just when its progress is between that of the piece's ends.
proof fn goes_by_progress(line: Segment, piece: Segment, spot: Spot) {
  spec (dx, dy) = (line.to.x - line.from.x, line.to.y - line.from.y)
  spec (from_x, from_y) = (piece.from.x * spot.scale - spot.x, piece.from.y * spot.scale - spot.y)
  spec (to_x, to_y) = (piece.to.x * spot.scale - spot.x, piece.to.y * spot.scale - spot.y)
  spec first = progress(line, piece.from) * spot.scale - progress_to(line, spot)
  spec second = progress(line, piece.to) * spot.scale - progress_to(line, spot)

  require lies_on(line, spot), progress(line, line.to) > 0
  require leftness(line, piece.from) == 0, leftness(line, piece.to) == 0

  claim lies_on(piece, spot) == (first <= 0 <= second or second <= 0 <= first)

  spec off = dx * (spot.y - line.from.y * spot.scale) - dy * (spot.x - line.from.x * spot.scale)
  prove off * spot.scale == 0
  in_line(dx, dy, from_x, from_y, to_x, to_y)
}

// Two vectors that are both in line with a third.
proof fn in_line(dx: Int, dy: Int, from_x: Int, from_y: Int, to_x: Int, to_y: Int) {
  spec (first, second) = (dx * from_x + dy * from_y, dx * to_x + dy * to_y)
  spec length = dx * dx + dy * dy

  require length > 0, dx * from_y - dy * from_x == 0, dx * to_y - dy * to_x == 0

  claim from_x * to_y == from_y * to_x
  claim (from_x * to_x + from_y * to_y <= 0) == (first <= 0 <= second or second <= 0 <= first)

  // They point the same way just when their shadows on the third do.
  prove (from_x * to_x + from_y * to_y) * length == first * second
}
