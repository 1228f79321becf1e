// Chains of mirrors, and how much light each one brings.
import ./angles { Bearing }
import ./leg_table { LegTable }
import ./optics { Leg, Target }
import ./scene { Scene }

// In millionths of what the sun would bring if it shone squarely on the whole window.
pub type Light = Int where 0 <= it <= 1_000_000

// Mirrors, in the order that light meets them. Direct sun is the empty chain.
pub type Chain = List<Size>

// From each mirror to each other one, and to the window.
pub type Legs = LegTable<Leg>

// From the sun to the window, and to each mirror. These are the only legs that move.
pub data Sunbeams { direct: Leg, to_mirrors: List<Leg> }

// The chains that are in the running for the job.
pub data Network { legs: Legs, routes: List<Chain> }

pub fn legs_of(scene: Scene) -> Legs {
  LegTable.filled_by(scene.mirrors.size, (from, target) => optics.leg(scene, :mirror(from), target))
}

// Returns where one of a chain's legs ends. Leg 0 comes from the sun.
pub fn target_of(chain: Chain, leg: Size) -> Target {
  if leg == chain.size { :window } else { :mirror(chain[leg]) }
}

pub fn Sunbeams.new(scene: Scene, sun: Bearing) -> Sunbeams {
  Sunbeams {
    direct: optics.leg(scene, :sun(sun), :window),
    to_mirrors: List.filled_by(scene.mirrors.size, to => optics.leg(scene, :sun(sun), :mirror(to))),
  }
}

// Returns the light of a beam that's worth this many millimetres of full sun.
pub fn light_of(scene: Scene, worth: F64) -> Light {
  (worth / scene.window.length() * 1e6).round().to_int(0, 1_000_000)
    else panic("a beam is no wider than the window")
}

// Returns the share of its brightness that light keeps, off these mirrors and then others that keep
// `later`. It always multiplies from the window back, so that equal chains round alike.
pub fn gain_of(scene: Scene, mirrors: [Size], later: F64 = 1.0) -> F64 {
  var gain = later
  for _, index in reverse mirrors { gain *= scene.mirrors[index].reflectivity }
  gain
}

pub fn light_through(scene: Scene, legs: Legs, sunbeams: Sunbeams, chain: Chain) -> Light {
  var arriving = if chain.first() is some(first) {
    sunbeams.to_mirrors[first]
  } else {
    sunbeams.direct
  }

  for at, index in chain {
    leaving = legs.at(index, target_of(chain, leg: at + 1))
    arriving = optics.relay(scene.mirrors[index], arriving, leaving) else return 0
  }

  light_of(scene, F64(arriving.open.width()) * gain_of(scene, chain))
}

pub fn Network.chain(self, index: Size) -> read Chain { @routes[index] }

// Returns the light that each chain would bring with the sun at this bearing.
pub fn Network.lights(self, scene: Scene, sun: Bearing) -> List<Light> {
  sunbeams = Sunbeams(scene, sun)
  @routes.map(chain => light_through(scene, @legs, sunbeams, chain))
}
