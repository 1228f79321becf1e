import vectors { vec2 }
import ./plane { Coordinate }

fn polygon(corners: [(Coordinate, Coordinate)]) -> Outline? {
  from_corners(corners.map(((x, y)) => Point { x, y }))
}

fn square() -> Outline {
  polygon([(0, 0), (9, 0), (9, 9), (0, 9)]) else panic("it has corners")
}

// A stretch of the line that the square's right side is on.
fn upright(from: Coordinate, to: Coordinate) -> Segment {
  Segment { from: Point { x: 9, y: from }, to: Point { x: 9, y: to } }
}

test "repeated corners are dropped" {
  expect polygon([(0, 0), (9, 0), (9, 0), (9, 9), (0, 9), (0, 0)]) == square()
  expect polygon([(0, 0), (9, 0), (0, 0)]) is none
}

test "an outline that crosses itself, or is flat, isn't simple" {
  expect is_simple(square())
  expect polygon([(0, 0), (9, 9), (9, 0), (0, 5)]).map(outline => is_simple(outline)) == false
  expect polygon([(0, 0), (4, 4), (9, 9)]).map(outline => is_simple(outline)) == false
}

test "a notch is outside its outline" {
  notched = polygon([(0, 0), (9, 0), (9, 9), (5, 3), (0, 9)]) else panic("it has corners")
  expect contains(notched, vec2(5.0, 2.0)) and contains(notched, vec2(1.0, 3.0))
  expect not contains(notched, vec2(5.0, 6.0)) and not contains(notched, vec2(-1.0, 3.0))
}

test "an opening has the inside on its left, whichever way things were drawn" {
  outline: Outline = each(square(), square().reversed())
  expect orient_opening(outline, each(upright(2, 5), upright(5, 2))) == upright(2, 5)
  expect orient_opening(outline, each(upright(2, 10), upright(2, 2))) is none
}

test "an opening is cut out of the side that it overlaps" {
  expect cut(upright(0, 9), each(upright(2, 5), upright(5, 2))) == [upright(0, 2), upright(5, 9)]
  expect cut(upright(0, 9), upright(5, 12)) == [upright(0, 5)]
  expect cut(upright(0, 9), upright(9, 12)) == [upright(0, 9)]
  expect cut(upright(0, 9), upright(0, 9)).is_empty()
  expect walls(square(), upright(2, 5)).size == 5
}
