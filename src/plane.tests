fn segment(x1: Coordinate, y1: Coordinate, x2: Coordinate, y2: Coordinate) -> Segment {
  Segment { from: Point { x: x1, y: y1 }, to: Point { x: x2, y: y2 } }
}

test "a patch misses the walls around it, but not one that crosses, touches or lies inside it" {
  patch = Patch { start: segment(0, 0, 0, 10), end: segment(100, 0, 100, 10) }
  expect patch.misses(segment(0, 11, 100, 11))
  expect patch.misses(segment(95, 20, 110, 5))
  expect not patch.misses(segment(50, -5, 50, 15))
  expect not patch.misses(segment(50, 10, 50, 15))
  expect not patch.misses(segment(40, 4, 60, 6))
}

test "segments on one line touch only if they overlap" {
  expect segment(0, 0, 5, 5).touches(segment(5, 5, 9, 9))
  expect not segment(0, 0, 5, 5).touches(segment(6, 6, 9, 9))
}

test "a segment is beside another for as long as it's both near and alongside" {
  glass = segment(0, 0, 0, 100)
  expect glass.length_beside(segment(each(-1, 1), 140, 1, 60), gap: 1.5) == 40.0
  expect glass.length_beside(segment(-6, 0, 6, 100), gap: 1.5) == 25.0
  expect glass.length_beside(segment(-50, 30, 50, 30), gap: 1.5) == 0.0
  expect glass.length_beside(each(segment(2, 0, 2, 100), segment(0, 100, 0, 200)), gap: 1.5) == 0.0
}

// A small grid makes corners coincide and line up.
type Small = Int where 0 <= it <= 5
data Spot { x: Small, y: Small }

fn side(a: Spot, b: Spot, p: Spot) -> Int {
  ((b.x - a.x) * (p.y - a.y) - (b.y - a.y) * (p.x - a.x)).sign()
}

fn is_on(a: Spot, b: Spot, p: Spot) -> Bool {
  side(a, b, p) == 0 and (a.x - p.x) * (b.x - p.x) + (a.y - p.y) * (b.y - p.y) <= 0
}

fn lines_meet(a: Spot, b: Spot, p: Spot, q: Spot) -> Bool {
  if is_on(a, b, p) or is_on(a, b, q) or is_on(p, q, a) or is_on(p, q, b) { return true }
  side(a, b, p) * side(a, b, q) < 0 and side(p, q, a) * side(p, q, b) < 0
}

// That a miss is real is proved. This shows that no real miss is turned down.
test "a patch misses just the walls that a slow search can't find in it" (
  corners: [Spot; 4],
  p: Spot,
  q: Spot,
) {
  is_crossed = corners.any(a => corners.any(b => lines_meet(a, b, p, q)))
  is_inside = corners.any(
    a => corners.any(
      b => corners.any(c => side(a, b, p) > 0 and side(b, c, p) > 0 and side(c, a, p) > 0)
    )
  )

  [a, b, c, d] = corners
  patch = Patch { start: segment(a.x, a.y, b.x, b.y), end: segment(c.x, c.y, d.x, d.y) }
  expect patch.misses(segment(p.x, p.y, q.x, q.y)) == not (is_crossed or is_inside)
}
