// Plays out the day a minute at a time.
import ./angles { Bearing, Turn }
import ./beams { Beam }
import ./chains { Chain, Light, Network }
import ./handover { Policy }
import ./scene { Scene }
import ./sun { minutes_per_day }
import ./search

// How a chain came to have the job in a given minute.
pub type Cause = kept | ended_darkness | replaced_failed | beat_margin

// Which chain has the job in one minute, and why. `route` is the chain's position in the network.
pub data Job { route: Size, cause: Cause, light: Light }

// A job whose beam has been traced.
pub data Duty { job: Job, chain: Chain, beam: Beam }

// One minute. It's night if there's no sun, and dark if there's no duty.
pub data Slot { sun: Bearing?, duty: Duty? }

pub type Day = List<Slot> where it.size == minutes_per_day

pub fn plan(scene: Scene, policy: Policy, max_mirrors: Int) -> Day {
  // Designs are scored by the quicker function, so the two have to agree.
  claim every minute, slot in result {
    light_by_minute(scene, policy, max_mirrors).size == result.size
      and light_by_minute(scene, policy, max_mirrors)[minute] == slot.duty?.job.light
  }

  (suns, network) = prepare(scene, policy, max_mirrors)
  play(scene, network, policy, suns)
}

// Returns the light of each minute of the plan, or none if it's dark. That takes no beams to be
// traced, so it's quicker than planning.
pub fn light_by_minute(scene: Scene, policy: Policy, max_mirrors: Int) -> List<Light?> {
  (suns, network) = prepare(scene, policy, max_mirrors)
  assign(scene, network, policy, suns).map(job => job?.light)
}

fn prepare(scene: Scene, policy: Policy, max_mirrors: Int) -> (List<Bearing?>, Network) {
  suns = List.filled_by(minutes_per_day, minute => sun.bearing_at(scene.sun, minute))
  network = search.network(scene, suns.filter_map(bearing => bearing), max_mirrors, policy.minimum)
  (suns, network)
}

spec fn held_before(jobs: [Job?], minute: Int) -> Size? {
  if 0 < minute <= jobs.size { jobs[minute - 1]?.route } else { none }
}

// The handover rules, for a minute of daylight. `lights` has what each route would bring in it.
spec fn is_fair(policy: Policy, lights: [Light], before: Size?, now: Job?) -> Bool {
  job = now else return every light in lights { light < policy.minimum }
  job.route < lights.size
    and job.light == lights[job.route]
    and job.light >= policy.minimum
    and if before is some(held) and held < lights.size and handover.holds_on(policy, lights, held) {
      job.route == held and job.cause == :kept
    } else {
      (every light in lights { light <= job.light }) and match before {
        none => job.cause == :ended_darkness
        some(held) => held < lights.size
          and job.cause
            == if lights[held] < policy.minimum { :replaced_failed } else { :beat_margin }
      }
    }
}

fn play(scene: Scene, network: Network, policy: Policy, suns: [Bearing?]) -> List<Slot> {
  claim result.size == suns.size and every minute, slot in result { slot.sun == suns[minute] }
  claim every minute, slot in result {
    slot.duty?.job == assign(scene, network, policy, suns)[minute]
  }

  // Each minute follows from the one before it, and the night is dark.
  claim every minute, slot in result {
    match slot.sun {
      some(bearing) => is_fair(
        policy,
        network.lights(scene, bearing),
        held_before(result.map(each => each.duty?.job), minute),
        slot.duty?.job,
      )
      none => slot.duty is none
    }
  }

  // The beam is the chosen chain's, for that minute's sun, and has been through trace's checks.
  claim every slot in result {
    if slot.sun is some(bearing) and slot.duty is some(duty) {
      duty.chain == network.chain(duty.job.route)
        and beams.trace(scene, duty.chain, bearing) is some(beam)
        and identical(duty.beam, beam)
    }
  }

  jobs = assign(scene, network, policy, suns)
  List.filled_by(suns.size, minute => Slot {
    sun: suns[minute],
    duty: duty_of(scene, network, suns[minute], jobs[minute]),
  })
}

fn duty_of(scene: Scene, network: Network, sighted: Bearing?, assigned: Job?) -> Duty? {
  claim result?.job == assigned

  job = try assigned
  chain = network.chain(job.route)
  bearing = sighted else panic("the night is dark")
  beam = beams.trace(scene, chain, bearing) else panic("a chain that brings light can be aimed")
  Duty { job, chain, beam }
}

fn assign(scene: Scene, network: Network, policy: Policy, suns: [Bearing?]) -> List<Job?> {
  claim result.size == suns.size and every minute, job in result {
    match suns[minute] {
      some(bearing) =>
        is_fair(policy, network.lights(scene, bearing), held_before(result, minute), job)
      none => job is none
    }
  }

  var jobs = List<Job?>(), current: Size? = none
  for at, sighted in suns {
    invariant jobs.size == at and current == held_before(jobs, at)

    job = if sighted is some(bearing) {
      job_at(policy, network.lights(scene, bearing), current)
    } else {
      none
    }

    current = job?.route
    jobs.push(job)
  }

  jobs
}

fn job_at(policy: Policy, lights: [Light], before: Size?) -> Job? {
  claim is_fair(policy, lights, before, result)

  route = try policy.choose(lights, before)
  Job { route, cause: cause_of(policy, lights, before, route), light: lights[route] }
}

fn cause_of(policy: Policy, lights: [Light], previous: Size?, chosen: Size) -> Cause {
  before = previous else return :ended_darkness
  if before == chosen { return :kept }
  if lights[before] < policy.minimum { :replaced_failed } else { :beat_margin }
}

// Returns how a mirror is turned at each minute, or none when it's idle.
pub fn working_turns(planned: Day, mirror: Size) -> List<Turn?> {
  planned.map(slot => {
    duty = try slot.duty
    duty.beam.turns[try duty.chain.find(mirror)]
  })
}
