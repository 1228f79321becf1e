import ./chance { SunDegrees }
import ./offers
import ./optics { Target }
import ./samples { box, mirror, yard }
import ./yards { random_yard }

fn lights_at(scene: Scene, degrees: Int, max_mirrors: Int = 4) -> List<(Chain, Light)> {
  found = network(scene, [degrees * angles.degree], max_mirrors, minimum: 1)
  lights = found.lights(scene, degrees * angles.degree)
  List.filled_by(lights.size, i => (copy found.chain(i), lights[i])).filter(pair => pair.1 > 0)
}

test "direct sun is a chain with no mirrors" { expect lights_at(yard([]), 120) == [([], 496_000)] }

test "one mirror brings its tilted width, less what it absorbs" {
  expect lights_at(yard([mirror("a", -4.0, 2.0)]), 90) == [([0], 633_600)]  // 704 mm × 0.9
}

test "a periscope gets light under a roof, if two mirrors are allowed" {
  mirrors = [mirror("low", -4.0, 2.0), mirror("high", -12.0, 10.0)]
  roof = box(-6.0, 8.0, 0.0, 9.0)
  balcony = box(-3.0, 3.0, 0.0, 4.0)  // This hides the window from the high mirror.
  scene = yard(mirrors, [roof, balcony])
  expect lights_at(scene, 90) == [([1, 0], 307_800)]  // 1 m × cos 67.5° × 0.9 × 0.9
  expect lights_at(scene, 90, max_mirrors: 1).is_empty()
}

test "a chain never comes back to a mirror, even if that would be brightest" {
  // The sun only grazes `a` on its way to the window. `back` could return it to `a` more squarely.
  scene = yard([mirror("a", -4.0, 2.0), mirror("back", -1.0, 5.0, faces: 225, swivel: 1)])
  found = lights_at(scene, 178)
  expect found.map(pair => pair.0) == [[]]
  expect found.all(pair => pair.1 < slow_light(scene, 178 * angles.degree, [0, 1, 0]))
}

// Follows the light forward, a leg at a time.
fn slow_light(scene: Scene, sun: Bearing, chain: Chain) -> Int {
  var targets = chain.map(index => Target.mirror(index))
  targets.push(:window)
  var arriving = optics.leg(scene, :sun(sun), targets[0])
  var open = arriving.open
  for at, index in chain {
    leaving = optics.leg(scene, :mirror(index), targets[at + 1])
    bounce = optics.bounce(scene.mirrors[index], arriving, leaving) else return 0
    open = open.overlap(bounce.caught).flipped().overlap(leaving.open)
    arriving = leaving
  }

  var gain = 1.0
  for index in chain { gain *= scene.mirrors[index].reflectivity }
  share = F64(open.width()) * gain / 1000.0  // The window is 1,000 mm.
  (share * 1e6).round().to_int() else panic("it's finite")
}

fn slow_best(scene: Scene, sun: Bearing, start: Chain, more: Int) -> Int {
  var best = slow_light(scene, sun, start)
  if more == 0 { return best }
  for index in 0..scene.mirrors.size {
    if not start.has(index) {
      best = max(best, slow_best(scene, sun, start + [index], more - 1))
    }
  }

  best
}

type Most = Int where 0 <= it <= 5

test "the search finds as much light as trying every chain does" (
  seed: u64,
  degrees: SunDegrees,
  most: Most,
) {
  scene = random_yard(seed)
  sun = degrees * angles.degree
  found = lights_at(scene, degrees, most)
  expect found.all(pair => Set.of(pair.0).size == pair.0.size <= most)
  for (chain, light) in found { expect light == slow_light(scene, sun, chain) }
  expect (found.map(pair => pair.1).max() else 0) == slow_best(scene, sun, [], most)
}

// Most of these scenes make the search stop partway, and survey again.
test "each sun's best chain is found, even where better ways come back to a mirror" (seed: u64) {
  scene = yards.cellar(seed, most_in_ring: 2, most_added: 8)
  suns: List<Bearing> = List.filled_by(89, step => (step + 1) * 2 * angles.degree)
  found = network(scene, suns, max_mirrors: 8, minimum: 1)
  for sun in suns {
    best = offers.all_offers(scene, sun, most: 8)[0]
    expect best.light == 0 or found.routes.has(best.chain)
  }
}
