// Finds the chains of mirrors that can reach the window, and how much light each one brings.
//
// Only a chain's first mirror follows the sun. The rest of its path never changes, so the search
// runs once, backward from the window, and each minute only adds the leg from the sun.
import ./angles { Bearing }
import ./lanes { Lanes }
import ./optics { Leg, Target }
import ./scene { Scene }

// In millionths of what the sun would bring if it shone squarely on the whole window.
pub type Light = Int where 0 <= it <= 1_000_000

// Mirrors, in the order that light meets them. Direct sun is the empty chain.
pub type Chain = List<Size>

// `open` is what would reach the window of a beam that leaves the first mirror, and `gain` is the
// share of its brightness that's left after every reflection.
data Route { chain: Chain, open: Lanes, gain: F64 }

pub type Network {
  legs: List<List<Leg>>,  // From each mirror to each other one, and in its own place to the window.
  routes: List<Route>,    // Shortest first, beginning with direct sun.
}

data Search {
  max_mirrors: Int,
  minimum: Light,
  found: Map<(Size, Target), List<Route>>,  // By their first two stops.
}

fn light_of(scene: Scene, open: Lanes, gain: F64) -> Light {
  (F64(open.width()) * gain / scene.window.length() * 1e6).round().to_int(0, 1_000_000)
    else panic("a beam is no wider than the window")
}

fn Route.second_stop(self) -> Target {
  if @chain.get(1) is some(index) { :mirror(index) } else { :window }
}

// If two routes begin with the same two stops, the sun treats them alike. So one that's as short,
// as wide and as bright makes the other needless.
fn Route.outdoes(self, other: Route) -> Bool {
  @chain.size <= other.chain.size and @gain >= other.gain and @open.covers(other.open)
}

// Finds the chains of up to `max_mirrors` different mirrors that could bring `minimum` light.
pub fn Network.new(scene: Scene, max_mirrors: Int, minimum: Light) -> Network {
  count = scene.mirrors.size
  legs = List.filled_by(
    count,
    from => List.filled_by(
      count,
      to => optics.leg(scene, :mirror(from), if to == from { :window } else { :mirror(to) }),
    ),
  )

  direct = Route { chain: [], open: Lanes.within(scene.window.length() / 2.0), gain: 1.0 }
  var network = Network { legs, routes: [direct] }
  var search = Search { max_mirrors, minimum, found: Map() }
  for last, mirror in scene.mirrors {
    route = Route { chain: [last], open: network.legs[last][last].open, gain: mirror.reflectivity }
    network.explore(scene, route, edit search)
  }

  for _, routes in search.found { network.routes.extend(routes) }
  network.routes.sort_by(route => (route.chain.size, route.chain[..]))
  network
}

fn Network.first_leg(self, route: Route) -> read Leg {
  @legs[route.chain[0]][route.chain.get(1) else route.chain[0]]
}

// Records the route, and every longer one that ends with it.
fn Network.explore(self, scene: Scene, route: Route, edit search: Search) {
  if route.chain.size > search.max_mirrors { return }
  if light_of(scene, route.open, route.gain) < search.minimum { return }
  first = route.chain[0]
  edit rivals = search.found.get_or_insert((first, route.second_stop()), [])
  if not rivals.any(rival => rival.outdoes(route)) {
    rivals.retain(rival => not route.outdoes(rival))
    rivals.push(route)
  }

  // Even a needless route is extended, since its rival may use the mirror that comes before it.
  if route.chain.size == search.max_mirrors { return }
  for previous, mirror in scene.mirrors {
    if route.chain.has(previous) { continue }
    open = @passing(scene, @legs[previous][first], route) else continue
    longer = Route {
      chain: [previous] + copy route.chain,
      open,
      gain: route.gain * mirror.reflectivity,
    }

    @explore(scene, longer, edit search)
  }
}

// Returns what reaches the window of a beam that comes down `arriving` to the route's first mirror.
// Returns none if that beam is all in shadow, or the mirror can't be aimed.
fn Network.passing(self, scene: Scene, arriving: Leg, route: Route) -> Lanes? {
  if arriving.open.strips.is_empty() { return none }
  bounce = try optics.bounce(scene.mirrors[route.chain[0]], arriving, @first_leg(route))
  arriving.open.overlap(bounce.caught).overlap(route.open.flipped())
}

pub fn Network.chain(self, index: Size) -> read Chain { @routes[index].chain }

// Returns the light that each chain would bring with the sun at this bearing.
pub fn Network.lights(self, scene: Scene, sun: Bearing) -> List<Light> {
  sunbeams = List.filled_by(scene.mirrors.size, i => optics.leg(scene, :sun(sun), :mirror(i)))
  @routes.map(route => {
    open = match route.chain.first() {
      some(first) => @passing(scene, sunbeams[first], route) else return 0
      none => optics.leg(scene, :sun(sun), :window).open
    }

    light_of(scene, open, route.gain)
  })
}
