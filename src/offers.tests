// A model of the search, which just follows the sun forward down every chain there is.
import ./angles { Bearing }
import ./chains { Chain, Network }
import ./lanes { Lanes }
import ./optics { Leg, Target }
import ./scene { Scene }

pub data Offer { chain: Chain, light: Int }

// `open` is what's left of the light on `arriving`, which ends at the chain's last mirror.
fn follow(scene: Scene, chain: Chain, arriving: Leg, open: Lanes, most: Int) -> List<Offer> {
  var found = List<Offer>()
  if open.width() == 0 or chain.size > most { return found }
  last = chain[chain.size - 1]
  for target in targets_after(scene, chain) {
    leaving = optics.leg(scene, :mirror(last), target)
    bounce = optics.bounce(scene.mirrors[last], arriving, leaving) else continue
    left = open.overlap(bounce.caught).flipped().overlap(leaving.open)
    match target {
      :window => found.push(offer(scene, chain, left))
      :mirror(next) => found.append(follow(scene, chain + [next], leaving, left, most))
    }
  }

  found
}

fn targets_after(scene: Scene, chain: Chain) -> List<Target> {
  var targets: List<Target> = [:window]
  for next in 0..scene.mirrors.size {
    if not chain.has(next) { targets.push(:mirror(next)) }
  }

  targets
}

fn offer(scene: Scene, chain: Chain, open: Lanes) -> Offer {
  var gain = 1.0
  for _, index in reverse chain { gain *= scene.mirrors[index].reflectivity }
  share = F64(open.width()) * gain / scene.window.length()
  Offer { chain, light: (share * 1e6).round().to_int() else panic("it's finite") }
}

// Brightest first, then by fewest mirrors, and then by their order in the scene.
pub fn all_offers(scene: Scene, bearing: Bearing, most: Int) -> List<Offer> {
  var found: List<Offer> = [offer(scene, [], optics.leg(scene, :sun(bearing), :window).open)]
  for first in 0..scene.mirrors.size {
    sunbeam = optics.leg(scene, :sun(bearing), :mirror(first))
    found.append(follow(scene, [first], sunbeam, sunbeam.open, most))
  }

  found.sorted_by(each => (-each.light, each.chain.size, each.chain[..]))
}

// Every chain of up to two mirrors, lit or not, which between them have each kind of leg.
pub fn short_chains(scene: Scene) -> List<Chain> {
  var found: List<Chain> = [[]]
  for first in 0..scene.mirrors.size {
    for last in 0..scene.mirrors.size {
      found.push(if first == last { [first] } else { [first, last] })
    }
  }

  found
}

// The short chains, and the brightest of each greater length that begins with each of them. The
// search would only give a test the winner.
pub fn varied_network(scene: Scene, bearing: Bearing, most: Int) -> Network {
  var routes = short_chains(scene), seen = Set<(Size, Size, Size)>()
  for each in all_offers(scene, bearing, most) {
    if each.chain.size <= 2 or each.light == 0 { continue }
    kind = (each.chain[0], each.chain[1], each.chain.size)
    if not seen.has(kind) { routes.push(each.chain) }
    seen.add(kind)
  }

  Network { legs: chains.legs_of(scene), routes }
}
