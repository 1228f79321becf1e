// Which chain has the job at each minute.
import ./chains { Light }

// How much brighter a rival has to be, in hundredths of a percent of the working chain's light.
pub type Margin = Int where 0 <= it <= 1_000_000_000

// A chain works if it brings at least `minimum`.
pub data Policy { minimum: Light, margin: Margin } where minimum > 0

fn Policy.is_beaten(self, light: Light, rival: Light) -> Bool {
  rival > light and rival * 10_000 >= light * (10_000 + @margin)
}

// The chain still works, and no other is brighter than it by the margin or more.
pub spec fn holds_on(policy: Policy, lights: [Light], chain: Int) -> Bool {
  lights[chain] >= policy.minimum and every rival in lights {
    rival <= lights[chain] or (rival - lights[chain]) * 10_000 < lights[chain] * policy.margin
  }
}

// Returns the chain for this minute, or none for darkness. `lights` has what each chain would
// bring, and `current` had the job a minute ago.
pub fn Policy.choose(self, lights: [Light], current: Size?) -> Size? {
  require if current is some(chain) { chain < lights.size }

  // The room is dark only if no chain works, and the chosen one does work.
  claim (result is none) == lights.all(light => light < @minimum)
  claim if result is some(chosen) { chosen < lights.size and lights[chosen] >= @minimum }

  // A chain is kept for just as long as it holds on.
  claim if current is some(chain) { (result == current) == holds_on(self, lights, chain) }

  // A new chain is the brightest there is.
  claim if result is some(chosen) and result != current {
    every light in lights { light <= lights[chosen] }
  }

  best = try lights.find_max_by(light => light)
  if lights[best] < @minimum { return none }
  if current is some(chain) and lights[chain] >= @minimum {
    if not @is_beaten(lights[chain], lights[best]) { return chain }
  }

  best
}
