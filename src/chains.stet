// Finds the chains of mirrors that can reach the window, and how much light each one brings.
//
// Only a chain's first mirror follows the sun. The rest of its path never changes, so the search
// runs ahead of time, backward from the window, and each minute only adds the leg from the sun.
import ./angles { Bearing }
import ./lanes { Lanes }
import ./optics { Leg, Target }
import ./scene { Scene }

// In millionths of what the sun would bring if it shone squarely on the whole window.
pub type Light = Int where 0 <= it <= 1_000_000

// Mirrors, in the order that light meets them. Direct sun is the empty chain.
pub type Chain = List<Size>

// `open` is what would reach the window of a beam that leaves the first mirror, and `gain` is the
// share of its brightness that's left after every reflection.
data Route { chain: Chain, open: Lanes, gain: F64 }

pub type Network {
  legs: List<List<Leg>>,  // From each mirror to each other one, and in its own place to the window.
  routes: List<Route>,    // Shortest first, beginning with direct sun.
}

data Limits { length: Int, minimum: Light, used_once: Set<Size> }

// Routes, by their first two stops.
type Rivals = Map<(Size, Target), List<Route>>

fn light_of(scene: Scene, open: Lanes, gain: F64) -> Light {
  (F64(open.width()) * gain / scene.window.length() * 1e6).round().to_int(0, 1_000_000)
    else panic("a beam is no wider than the window")
}

fn Route.second_stop(self) -> Target {
  if @chain.get(1) is some(index) { :mirror(index) } else { :window }
}

// If two routes begin with the same two stops, the sun treats them alike. So one that's as short,
// as wide and as bright makes the other needless.
fn Route.outdoes(self, other: Route) -> Bool {
  @chain.size <= other.chain.size and @gain >= other.gain and @open.covers(other.open)
}

// A mirror can't face two ways at once, so a route that comes back to one is no use.
fn Route.repeated(self) -> List<Size> {
  @chain.filter(index => @chain.count(other => other == index) > 1)
}

// Finds chains of up to `max_mirrors` different mirrors. For each of `suns`, the brightest chain
// there is will be among them, if it brings at least `minimum`.
//
// Keeping track of which mirrors a route has used makes the search exponential, and a route that
// comes back to a mirror is seldom the brightest. So the search allows that at first, and starts
// again with a mirror limited to one use whenever that turns out to matter.
pub fn Network.new(scene: Scene, suns: [Bearing], max_mirrors: Int, minimum: Light) -> Network {
  count = scene.mirrors.size
  legs = List.filled_by(
    count,
    from => List.filled_by(
      count,
      to => optics.leg(scene, :mirror(from), if to == from { :window } else { :mirror(to) }),
    ),
  )

  var network = Network { legs, routes: [] }
  var limits = Limits { length: min(max_mirrors, count), minimum, used_once: Set() }
  loop {
    network.routes = network.search(scene, limits)
    repeated = suns.flat_map(sun => network.repeated_by_brightest(scene, sun, minimum))
    if repeated.is_empty() { break }
    limits.used_once.extend(repeated)
  }

  network.routes.retain(route => route.repeated().is_empty())
  network
}

fn Network.repeated_by_brightest(self, scene: Scene, sun: Bearing, minimum: Light) -> List<Size> {
  lights = @lights(scene, sun)
  best = lights.find_max_by(light => light) else panic("direct sun is always a route")
  if lights[best] >= minimum { @routes[best].repeated() } else { [] }
}

fn Network.search(self, scene: Scene, limits: Limits) -> List<Route> {
  var found = Rivals()
  var candidates = List.filled_by(scene.mirrors.size, last => Route {
    chain: [last],
    open: @legs[last][last].open,
    gain: scene.mirrors[last].reflectivity,
  })

  // Each round makes the routes one mirror longer.
  for length in 1..=limits.length {
    candidates.retain(route => light_of(scene, route.open, route.gain) >= limits.minimum)
    candidates.sort_by(route => (-route.gain, -route.open.width()))
    candidates.retain(route => admit(edit found, route, limits.used_once))
    if length == limits.length { break }
    candidates = candidates.flat_map(route => @extensions(scene, route, limits.used_once))
  }

  direct = Route { chain: [], open: Lanes.within(scene.window.length() / 2.0), gain: 1.0 }
  var routes: List<Route> = [direct]
  for _, rivals in found {
    for at, route in rivals {
      if not rivals[..at].any(rival => rival.outdoes(route)) { routes.push(route) }
    }
  }

  routes.sorted_by(route => (route.chain.size, route.chain[..]))
}

// Records a route, unless a rival outdoes it and leaves the same mirrors free to come before it.
fn admit(edit found: Rivals, route: Route, used_once: Set<Size>) -> Bool {
  edit rivals = found.get_or_insert((route.chain[0], route.second_stop()), [])
  for rival in rivals {
    if not rival.outdoes(route) { continue }
    if rival.chain.all(index => route.chain.has(index) or not used_once.has(index)) { return false }
  }

  rivals.push(route)
  true
}

// Returns each way to feed the route from one more mirror.
fn Network.extensions(self, scene: Scene, route: Route, used_once: Set<Size>) -> List<Route> {
  first = route.chain[0]
  var longer = List<Route>()
  for previous, mirror in scene.mirrors {
    if previous == first or (used_once.has(previous) and route.chain.has(previous)) { continue }
    open = @passing(scene, @legs[previous][first], route) else continue
    chain = [previous] + copy route.chain
    longer.push(Route { chain, open, gain: route.gain * mirror.reflectivity })
  }

  longer
}

fn Network.first_leg(self, route: Route) -> read Leg {
  @legs[route.chain[0]][route.chain.get(1) else route.chain[0]]
}

// Returns what reaches the window of a beam that comes down `arriving` to the route's first mirror.
// Returns none if that beam is all in shadow, or the mirror can't be aimed.
fn Network.passing(self, scene: Scene, arriving: Leg, route: Route) -> Lanes? {
  if arriving.open.strips.is_empty() { return none }
  bounce = try optics.bounce(scene.mirrors[route.chain[0]], arriving, @first_leg(route))
  arriving.open.overlap(bounce.caught).overlap(route.open.flipped())
}

pub fn Network.chain(self, index: Size) -> read Chain { @routes[index].chain }

// Returns the light that each chain would bring with the sun at this bearing.
pub fn Network.lights(self, scene: Scene, sun: Bearing) -> List<Light> {
  sunbeams = List.filled_by(scene.mirrors.size, i => optics.leg(scene, :sun(sun), :mirror(i)))
  @routes.map(route => {
    open = match route.chain.first() {
      some(first) => @passing(scene, sunbeams[first], route) else return 0
      none => optics.leg(scene, :sun(sun), :window).open
    }

    light_of(scene, open, route.gain)
  })
}
