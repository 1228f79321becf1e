// Plays out the day a minute at a time.
import ./angles { Bearing, Turn }
import ./beams { Beam }
import ./chains { Chain, Light, Network }
import ./handover { Policy }
import ./scene { Scene }
import ./sun { minutes_per_day }

// How a chain came to have the job in a given minute.
pub type Cause = kept | ended_darkness | replaced_failed | beat_margin

pub data Duty { chain: Chain, cause: Cause, light: Light, beam: Beam }

// One minute. It's night if there's no sun, and dark if there's no duty.
pub data Slot { sun: Bearing?, duty: Duty? }

pub type Day = List<Slot> where it.size == minutes_per_day

pub fn plan(scene: Scene, policy: Policy, max_mirrors: Int) -> Day {
  suns = List.filled_by(minutes_per_day, minute => sun.bearing_at(scene.sun, minute))
  network = Network(scene, suns.filter_map(bearing => bearing), max_mirrors, policy.minimum)
  var slots = List<Slot>(), current: Size? = none
  for sighted in suns {
    bearing = sighted else {
      slots.push(Slot { sun: none, duty: none })
      current = none
      continue
    }

    lights = network.lights(scene, bearing)
    chosen = policy.choose(lights, current)
    duty = chosen.map(index => Duty {
      chain: network.chain(index),
      cause: cause_of(policy, lights, current, index),
      light: lights[index],
      beam: beams.trace(scene, network.chain(index), bearing)
        else panic("a chain that brings light can be aimed"),
    })

    slots.push(Slot { sun: bearing, duty })
    current = chosen
  }

  slots
}

fn cause_of(policy: Policy, lights: [Light], previous: Size?, chosen: Size) -> Cause {
  before = previous else return :ended_darkness
  if before == chosen { return :kept }
  if lights[before] < policy.minimum { :replaced_failed } else { :beat_margin }
}

// Returns how a mirror is turned at each minute, or none when it's idle.
pub fn working_turns(planned: Day, mirror: Size) -> List<Turn?> {
  planned.map(slot => {
    duty = try slot.duty
    duty.beam.turns[try duty.chain.find(mirror)]
  })
}
