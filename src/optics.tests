import ./lanes { Lane }
import ./samples { box, mirror, yard }

fn sun_at(degrees: Int) -> Source { :sun(degrees * angles.degree) }

test "the window takes a narrower beam from a higher sun, and none from behind" {
  expect leg(yard([]), sun_at(120), :window).open.width() == 496
  expect leg(yard([]), sun_at(each(90, 60)), :window).open.width() == 0
}

test "a wall shades just its own part of a beam" {
  scene = yard([mirror("a", -4.0, 2.0)], [box(-2.0, 2.1, -1.0, 2.2)])
  expect leg(scene, :mirror(0), :window).open.strips
    == [Lane { low: -499, high: 99 }, Lane { low: 201, high: 499 }]
}

test "a wall behind the source or beyond the target shades nothing" {
  scene = yard([mirror("a", -4.0, 2.0), mirror("b", -2.0, 2.0)], [box(-6.0, 0.0, -5.0, 9.0)])
  expect leg(scene, :mirror(0), :mirror(1)).open.width() == 998
  expect leg(scene, :mirror(1), :window).open.width() == 998
}

test "a building keeps the sun off a mirror" {
  scene = yard([mirror("a", -4.0, 2.0)])
  expect leg(scene, sun_at(45), :mirror(0)).open.width() == 0
  expect leg(scene, sun_at(90), :mirror(0)).open.width() == 998
}

test "another mirror shades a beam over its whole swing" {
  scene = yard([mirror("a", -4.0, 2.0), mirror("b", -2.0, 2.5)])
  expect leg(scene, :mirror(0), :window).open.strips == [Lane { low: -499, high: -1 }]
}

test "a tilted mirror catches less than its width" {
  scene = yard([mirror("a", -4.0, 2.0)])
  off = bounce(
    scene.mirrors[0],
    leg(scene, sun_at(90), :mirror(0)),
    leg(scene, :mirror(0), :window),
  )
  expect off == Bounce { turn: 45 * angles.degree, caught: Lanes.within(352.0) }
}
