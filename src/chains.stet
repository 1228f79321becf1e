// Finds the chains of mirrors that can reach the window, and how much light each one brings.
//
// Only a chain's first mirror follows the sun. The rest of its path never changes, so the search
// runs ahead of time, backward from the window, and each minute only adds the leg from the sun.
import ./angles { Bearing }
import ./lanes { Lanes }
import ./optics { Leg, Target }
import ./scene { Scene }

// In millionths of what the sun would bring if it shone squarely on the whole window.
pub type Light = Int where 0 <= it <= 1_000_000

// Mirrors, in the order that light meets them. Direct sun is the empty chain.
pub type Chain = List<Size>

// `open` is what would reach the window of a beam that leaves the first mirror, and `gain` is the
// share of its brightness that's left after every reflection.
data Route { chain: Chain, open: Lanes, gain: F64 }

pub type Network {
  legs: List<List<Leg>>,  // From each mirror to each other one, and in its own place to the window.
  routes: List<Route>,    // Shortest first, beginning with direct sun.
}

data Limits { length: Int, minimum: Light, used_once: Set<Size> }

// Routes, by their first two stops.
type Rivals = Map<(Size, Target), List<Route>>

// Routes, by their first mirror and how many they have.
type Endings = Map<(Size, Size), List<Route>>

// The first of the routes that bring the most light from one sun.
data Winner { sun: Bearing, chain: Chain, light: Light }

fn light_of(scene: Scene, open: Lanes, gain: F64) -> Light {
  (F64(open.width()) * gain / scene.window.length() * 1e6).round().to_int(0, 1_000_000)
    else panic("a beam is no wider than the window")
}

fn Route.second_stop(self) -> Target {
  if @chain.get(1) is some(index) { :mirror(index) } else { :window }
}

// If two routes begin with the same two stops, the sun treats them alike. So one that's as short,
// as wide and as bright makes the other needless.
fn Route.outdoes(self, other: Route) -> Bool {
  @chain.size <= other.chain.size and @gain >= other.gain and @open.covers(other.open)
}

spec fn uses_each_once(chain: Chain) -> Bool {
  every index in chain { chain.count(other => other == index) == 1 }
}

// A mirror can't face two ways at once, so a chain that comes back to one is no use.
fn repeated(chain: Chain) -> List<Size> {
  claim result.is_empty() == uses_each_once(chain)

  chain.filter(index => chain.count(other => other == index) > 1)
}

// Finds chains of up to `max_mirrors` different mirrors. For each of `suns`, the brightest chain
// there is will be among them, if it brings at least `minimum`. If several tie, the one that should
// get the job will be, and will come before the others.
//
// Keeping track of which mirrors a route has used makes the search exponential, and a route that
// comes back to a mirror is seldom the brightest. So the search allows that at first, and starts
// again with a mirror limited to one use whenever that turns out to matter.
pub fn Network.new(scene: Scene, suns: [Bearing], max_mirrors: Int, minimum: Light) -> Network {
  claim every route in result.routes { uses_each_once(route.chain) }

  count = scene.mirrors.size
  legs = List.filled_by(
    count,
    from => List.filled_by(
      count,
      to => optics.leg(scene, :mirror(from), if to == from { :window } else { :mirror(to) }),
    ),
  )

  var network = Network { legs, routes: [] }
  var limits = Limits { length: min(max_mirrors, count), minimum, used_once: Set() }
  var found = Rivals(), winners = List<Winner>()
  loop {
    found = network.search(scene, limits)
    network.routes = contenders(scene, found)
    winners = suns.map(sun => network.winner(scene, sun)).filter(winner => winner.light >= minimum)
    reused = winners.flat_map(winner => repeated(winner.chain))
    if reused.is_empty() { break }
    limits.used_once.extend(reused)
  }

  network.routes.append(network.tie_winners(scene, found, winners))
  network.routes.sort_by(route => (route.chain.size, route.chain[..]))
  network.routes.dedup_by(route => copy route.chain)
  network.routes.retain(route => repeated(route.chain).is_empty())
  network
}

fn Network.winner(self, scene: Scene, sun: Bearing) -> Winner {
  sunbeams = sunbeams_of(scene, sun)
  var best = 0, most: Light = 0
  for index, route in @routes {
    // Most routes couldn't win even in full sun, and needn't be aimed.
    if light_of(scene, route.open, route.gain) <= most { continue }
    light = @light(scene, sun, sunbeams, route)
    if light > most { (best, most) = (index, light) }
  }

  Winner { sun, chain: @routes[best].chain, light: most }
}

// A route that was outdone can still tie with a winner, when the light that they're fed is narrow,
// and its mirrors may come first in the scene. Keeping every such route would slow the search
// several times over, so this finds the few that matter again.
fn Network.tie_winners(self, scene: Scene, take found: Rivals, winners: [Winner]) -> List<Route> {
  var endings = Endings()
  for (first, _), rivals in take found {
    for route in take rivals {
      endings.get_or_insert((first, route.chain.size), []).push(route)
    }
  }

  // Rivals share their first two stops, so a route of one or two mirrors has none as short.
  winners.filter(winner => winner.chain.size > 2).map(winner => {
    first = winner.chain[0]
    sunbeam = optics.leg(scene, :sun(winner.sun), :mirror(first))
    @first_to_tie(scene, endings, winner, [first], sunbeam) else panic("a winner ties with itself")
  })
}

// Finds the first chain that begins with `start` and ties with the winner, and returns its route
// from the last mirror of `start`. `arriving` has the light that gets as far as that mirror.
fn Network.first_to_tie(
  self,
  scene: Scene,
  endings: Endings,
  winner: Winner,
  start: Chain,
  arriving: Leg,
) -> Route? {
  last = start[start.size - 1]

  // If no ending that the search kept can tie, nor can one that it dropped.
  kept = try endings.get((last, Size(winner.chain.size - start.size + 1)))
  ending = try kept.first_where(route => {
    var gain = route.gain
    for at in reverse 0..start.size - 1 { gain *= scene.mirrors[start[at]].reflectivity }
    if light_of(scene, route.open, gain) < winner.light { return false }
    light_of(scene, @passing(scene, arriving, route) else return false, gain) >= winner.light
  })

  if start.size == winner.chain.size { return ending }
  for next, leaving in @legs[last] {
    if leaving.open.strips.is_empty() or start.has(next) { continue }
    bounce = optics.bounce(scene.mirrors[last], arriving, leaving) else continue
    open = arriving.open.overlap(bounce.caught).flipped().overlap(leaving.open)
    if @first_to_tie(scene, endings, winner, copy start + [next], Leg { ..leaving, open })
        is some(rest) {
      return @fed_from(scene, last, rest)
    }
  }

  none
}

fn Network.search(self, scene: Scene, limits: Limits) -> Rivals {
  var found = Rivals()
  var candidates = List.filled_by(scene.mirrors.size, last => Route {
    chain: [last],
    open: @legs[last][last].open,
    gain: scene.mirrors[last].reflectivity,
  })

  // Each round makes the routes one mirror longer.
  for length in 1..=limits.length {
    candidates.retain(route => light_of(scene, route.open, route.gain) >= limits.minimum)
    candidates.sort_by(route => (-route.gain, -route.open.width()))
    candidates.retain(route => admit(edit found, route, limits.used_once))
    if length == limits.length { break }
    candidates = candidates.flat_map(route => @extensions(scene, route, limits.used_once))
  }

  found
}

// Returns the routes that the sun might start on. Nothing comes before their first mirror, so it no
// longer matters which mirrors a rival leaves free.
fn contenders(scene: Scene, found: Rivals) -> List<Route> {
  direct = Route { chain: [], open: Lanes.within(scene.window.length() / 2.0), gain: 1.0 }
  var routes: List<Route> = [direct]
  for _, rivals in found {
    for at, route in rivals {
      if not rivals[..at].any(rival => rival.outdoes(route)) { routes.push(route) }
    }
  }

  routes.sorted_by(route => (route.chain.size, route.chain[..]))
}

// Records a route, unless a rival outdoes it and leaves the same mirrors free to come before it.
fn admit(edit found: Rivals, route: Route, used_once: Set<Size>) -> Bool {
  edit rivals = found.get_or_insert((route.chain[0], route.second_stop()), [])
  for rival in rivals {
    if not rival.outdoes(route) { continue }
    if rival.chain.all(index => route.chain.has(index) or not used_once.has(index)) { return false }
  }

  rivals.push(route)
  true
}

// Returns each way to feed the route from one more mirror.
fn Network.extensions(self, scene: Scene, route: Route, used_once: Set<Size>) -> List<Route> {
  first = route.chain[0]
  var longer = List<Route>()
  for previous in 0..scene.mirrors.size {
    if previous == first or (used_once.has(previous) and route.chain.has(previous)) { continue }
    longer.push(@fed_from(scene, previous, route) else continue)
  }

  longer
}

fn Network.fed_from(self, scene: Scene, previous: Size, route: Route) -> Route? {
  open = try @passing(scene, @legs[previous][route.chain[0]], route)
  chain = [previous] + copy route.chain
  Route { chain, open, gain: route.gain * scene.mirrors[previous].reflectivity }
}

fn Network.first_leg(self, route: Route) -> read Leg {
  @legs[route.chain[0]][route.chain.get(1) else route.chain[0]]
}

// Returns what reaches the window of a beam that comes down `arriving` to the route's first mirror.
// Returns none if that beam is all in shadow, or the mirror can't be aimed.
fn Network.passing(self, scene: Scene, arriving: Leg, route: Route) -> Lanes? {
  if arriving.open.strips.is_empty() { return none }
  bounce = try optics.bounce(scene.mirrors[route.chain[0]], arriving, @first_leg(route))
  arriving.open.overlap(bounce.caught).overlap(route.open.flipped())
}

pub fn Network.chain(self, index: Size) -> read Chain { @routes[index].chain }

// Returns the light that each chain would bring with the sun at this bearing.
pub fn Network.lights(self, scene: Scene, sun: Bearing) -> List<Light> {
  sunbeams = sunbeams_of(scene, sun)
  @routes.map(route => @light(scene, sun, sunbeams, route))
}

fn sunbeams_of(scene: Scene, sun: Bearing) -> List<Leg> {
  List.filled_by(scene.mirrors.size, index => optics.leg(scene, :sun(sun), :mirror(index)))
}

fn Network.light(self, scene: Scene, sun: Bearing, sunbeams: [Leg], route: Route) -> Light {
  open = match route.chain.first() {
    some(first) => @passing(scene, sunbeams[first], route) else return 0
    none => optics.leg(scene, :sun(sun), :window).open
  }

  light_of(scene, open, route.gain)
}
