// Generated and crowded scenes around the block that samples.tests builds. sites.tests varies the
// window and the room too.
import math { pi }
import random
import ./chance { pick }
import ./samples { box, mirror, yard, yard_json }
import ./scene { Scene }

// A yard 6 m wide between the block and a wall, with up to five mirrors and a few stray slabs. The
// mirrors sit on a grid, so that beams often line up with things exactly.
pub fn random_yard(seed: u64) -> Scene {
  var rng = random.new(seed)
  loop {
    var mirrors = List<Text>(), buildings: List<Text> = [box(-9.0, 0.0, -6.0, 8.0)]
    for index in 0..rng.between(1, 5) {
      x = F64(rng.between(-11, -1)) / 2.0
      y = F64(rng.between(1, 26)) / 2.0
      swivel = pick(edit rng, [180, 180, 90, 40])
      width = pick(edit rng, [1.0, 1.0, 0.613, 2.0, 0.02])
      mirrors.push(mirror("m{index}", x, y, faces: rng.between(-180, 180), swivel, width))
    }

    for _ in 0..rng.below(3) {
      x = rng.float() * -6.0
      y = rng.float() * 10.0
      buildings.push(box(x, y, x + rng.float(), y + rng.float()))
    }

    return scene.read(yard_json(mirrors, buildings)) catch _ { continue }
  }
}

// An open yard with four to eight mirrors, most of which swivel a little or not at all. They're
// packed around the window and over the roof, so that they're often in each other's way.
pub fn crowded_yard(seed: u64) -> Scene {
  var rng = random.new(seed), mirrors = List<Text>()
  count = rng.between(4, 8)
  while mirrors.size < count {
    x = F64(rng.between(-10, 1)) / 2.0
    y = F64(rng.between(0, 24)) / 2.0
    faces = if rng.chance(0.5) { rng.between(-8, 8) * 45 } else { rng.between(-360, 360) }
    swivel = pick(edit rng, [0, 0, 5, 20, 45, 89, 90, 180, 180])
    width = pick(edit rng, [1.0, 2.0, 3.0, 0.613, 0.02])
    more = mirrors + [mirror("m{mirrors.size}", x, y, faces, swivel, width)]
    _ = scene.read(yard_json(more)) catch _ { continue }
    mirrors = more
  }

  yard(mirrors)
}

// A ring of mirrors stands over a roof, and `top` can send their light down a shaft to A. From
// there it could only reach the window by way of B, C and then A again, which no chain can do.
pub fn ring_mirrors(count: Size) -> List<Text> {
  ring = List.filled_by(count, i => {
    angle = pi * (F64(i) + 0.5) / F64(count)
    (x, y) = (-6.0 + 14.0 * angle.cos(), 12.0 + 14.0 * angle.sin())
    mirror("t{i}", x.round_to(2), y.round_to(2), width: 0.7)
  })

  ring + [
    mirror("top", -6.0, 19.0),
    mirror("A", -6.0, 2.0, faces: 0, swivel: 22, width: 1.4),
    mirror("B", -4.5, -2.0, faces: 65, swivel: 6, width: 1.4),
    mirror("C", -1.5, -0.5, faces: 180, swivel: 10, width: 1.4),
  ]
}

// These close the yard in, but for a shaft that's 80 cm wide at x = -6.
pub fn shaft_buildings() -> List<Text> {
  [
    box(0.0, -4.0, 8.0, 0.0),
    box(-14.0, -5.0, 8.0, -4.0),
    box(-14.0, -4.0, -8.0, 4.0),
    box(-14.0, 4.0, -6.4, 10.0),
    box(-5.6, 4.0, 0.0, 10.0),
  ]
}

// The ring and its shaft, with up to `most_added` more mirrors anywhere in the cellar below, and
// all in any order. The brightest ways to the window often come back to one mirror or to several.
pub fn cellar(seed: u64, most_in_ring: Int, most_added: Int) -> Scene {
  var rng = random.new(seed), buildings = shaft_buildings()
  var mirrors = ring_mirrors(rng.between(most_in_ring / 3, most_in_ring))

  // With this sill, only A can see the window.
  if rng.chance(0.5) { buildings.push(box(-3.0, 1.3, 0.0, 1.4)) }
  for _ in 0..rng.between(0, most_added) {
    (x, y) = (F64(rng.between(-75, -5)) / 10.0, F64(rng.between(-35, 5)) / 10.0)
    swivel = pick(edit rng, [10, 60, 180])
    more = mirrors + [mirror("m{mirrors.size}", x, y, faces: rng.below(360), swivel)]
    _ = scene.read(yard_json(more, buildings)) catch _ { continue }
    mirrors = more
  }

  rng.shuffle(edit mirrors)
  yard(mirrors, buildings)
}
