import random
import ./angles
import ./chance { SunDegrees }
import ./offers
import ./sites { Layout }
import ./yards

type Few = Int where 1 <= it <= 3

// These sites are too small to fill a leg with the usual number of prospects.
test "at each leg of each chain, some prospect promises its light, however they're lumped" (
  layout: Layout,
  seed: u64,
  degrees: SunDegrees,
  most_apart: Few,
) {
  expect_promises(sites.generate(layout, seed).scene(), degrees, [], most_apart)
}

test "some prospect promises each chain's light, whichever mirrors are watched" (
  layout: Layout,
  seed: u64,
  degrees: SunDegrees,
  most_apart: Few,
) {
  var rng = random.new(seed)
  for scene in [
    sites.generate(layout, seed).scene(),
    yards.cellar(seed, most_in_ring: 2, most_added: 8),
  ] {
    positions: List<Size> = List.filled_by(scene.mirrors.size, index => index)
    expect_promises(scene, degrees, positions.filter(_ => rng.chance(0.5)), most_apart)
  }
}

fn expect_promises(scene: Scene, degrees: SunDegrees, watched: [Size], most_apart: Few) {
  sun = degrees * angles.degree
  legs = chains.legs_of(scene)
  surveyed = survey(scene, legs, longest: 7, minimum: 1000, watched, most_apart)
  for offer in offers.all_offers(scene, sun, most: 7) {
    chain = offer.chain
    if chain.is_empty() or offer.light < 1000 { continue }
    var leg = optics.leg(scene, :sun(sun), :mirror(chain[0]))
    for at, from in chain {
      target = chains.target_of(chain, leg: at + 1)
      leg = optics.relay(scene.mirrors[from], leg, legs.at(from, target)) else panic("it's lit")
      expect surveyed.at(from, target).any(prospect => {
        width = leg.open.overlap(prospect.open).width()
        prospect.mirrors <= chain.size - at
          and prospect.can_follow(chain[..at])
          and prospect.light(scene, chain[..at], width) >= offer.light
      })
    }
  }
}
