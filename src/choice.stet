// Judges each design by its day, and picks the ones that some budget would choose.
import parallel
import ./chains { Light }
import ./day
import ./designs { Design }
import ./handover { Policy }
import ./scene { Proposal }

pub type Goal = minutes | light

// `sun_tenths` is the day's sun minutes, in tenths.
pub data Score { lit: Size, sun_tenths: Size }

pub data Rated { design: Design, score: Score }

// The light that makes a tenth of a sun minute.
const tenth = 100_000

// `lights` has the light of each lit minute.
fn Score.new(lights: [Light]) -> Score {
  Score { lit: lights.size, sun_tenths: (lights.sum() + tenth / 2) / tenth }
}

// None can be skipped. One more mirror can shade the rest, or hold on to the job when a brighter
// chain would have had it, so a design's score says nothing of another's.
pub fn rate(proposal: Proposal, all: [Design], policy: Policy, max_mirrors: Int) -> List<Rated> {
  parallel.map(all, design => {
    lights = day.light_by_minute(design.scene(proposal), policy, max_mirrors)
    Rated { design, score: Score(lights.filter_map(light => light)) }
  })
}

// The better score has the lower rank.
fn Goal.rank(self, score: Score) -> (Int, Int) {
  match self {
    :minutes => (-score.lit, -score.sun_tenths)
    :light => (-score.sun_tenths, -score.lit)
  }
}

// Returns each design that some budget would choose, cheapest first.
pub fn best_buys(rated: [Rated], goal: Goal) -> List<Rated> {
  // Every design has the required mounts, so its extras are enough to settle a tie.
  in_order = rated.sorted_by(
    each => (
      each.design.cost,
      goal.rank(each.score),
      each.design.extras.size,
      each.design.extras[..],
    )
  )

  var rows = List<Rated>()
  for each in in_order {
    if rows.last() is some(best) and goal.rank(best.score) <= goal.rank(each.score) { continue }
    rows.push(each)
  }

  rows
}
