// Judges each design by its day, and picks the ones that some budget would choose.
import parallel
import ./chains { Light }
import ./day
import ./designs { Budget, Design, is_design }
import ./handover { Policy }
import ./scene { Proposal }

pub type Goal = minutes | light

// `sun_tenths` is the day's sun minutes, in tenths.
pub data Score { lit: Size, sun_tenths: Size }

pub data Rated { design: Design, score: Score }

// The light that makes a tenth of a sun minute.
const tenth = 100_000

// `lights` has the light of each lit minute.
fn Score.new(lights: [Light]) -> Score {
  claim result.lit == lights.size
  claim -50_000 <= lights.sum() - result.sun_tenths * 100_000 < 50_000

  Score { lit: lights.size, sun_tenths: (lights.sum() + tenth / 2) / tenth }
}

// Returns each design that some budget up to this one would choose, cheapest first. The last is
// the one to build.
pub fn choose(
  proposal: Proposal,
  budget: Budget,
  goal: Goal,
  policy: Policy,
  max_mirrors: Int,
) -> List<Rated> {
  claim if succeeds {
    result.size > 0 and every row in result {
      is_design(proposal.mounts, budget, row.design)
        and row.score == score_of(proposal, row.design, policy, max_mirrors)
    }
  }

  // No design within the budget beats the last row, and none that's cheaper than the next row beats
  // an earlier one.
  claim if succeeds {
    every design: Design {
      if is_design(proposal.mounts, budget, design) {
        every at, row in result {
          if at == result.size - 1 or design.cost < result[at + 1].design.cost {
            not beats(
              goal,
              Rated { design, score: score_of(proposal, design, policy, max_mirrors) },
              row,
            )
          }
        }
      }
    }
  }

  claim if succeeds { is_rising(goal, result) }

  best_buys(rate(proposal, designs.all_within(proposal, budget), policy, max_mirrors), goal)
}

// None can be skipped. One more mirror can shade the rest, or hold on to the job when a brighter
// chain would have had it, so a design's score says nothing of another's.
fn rate(proposal: Proposal, all: [Design], policy: Policy, max_mirrors: Int) -> List<Rated> {
  claim result.size == all.size and every at, design in all {
    result[at] == Rated { design, score: score_of(proposal, design, policy, max_mirrors) }
  }

  parallel.map(all, design => Rated {
    design,
    score: score_of(proposal, design, policy, max_mirrors),
  })
}

fn score_of(proposal: Proposal, design: Design, policy: Policy, max_mirrors: Int) -> Score {
  spec lights = day.light_by_minute(design.scene(proposal), policy, max_mirrors)
  claim result.lit == lights.count(light => light is not none)
  claim -50_000 <= lights.sum(light => light else 0) - result.sun_tenths * 100_000 < 50_000

  Score(day.light_by_minute(design.scene(proposal), policy, max_mirrors).filter_map(light => light))
}

// The better score has the lower rank.
fn Goal.rank(self, score: Score) -> (Int, Int) {
  match self {
    :minutes => (-score.lit, -score.sun_tenths)
    :light => (-score.sun_tenths, -score.lit)
  }
}

// The order of merit.
spec fn beats(goal: Goal, one: Rated, other: Rated) -> Bool {
  if goal == :light and one.score.sun_tenths != other.score.sun_tenths {
    return one.score.sun_tenths > other.score.sun_tenths
  }

  if one.score.lit != other.score.lit { return one.score.lit > other.score.lit }
  if one.score.sun_tenths != other.score.sun_tenths {
    return one.score.sun_tenths > other.score.sun_tenths
  }

  if one.design.cost != other.design.cost { return one.design.cost < other.design.cost }
  if one.design.extras.size != other.design.extras.size {
    return one.design.extras.size < other.design.extras.size
  }

  one.design.extras < other.design.extras
}

// Each row costs more than the one before it, and is better.
spec fn is_rising(goal: Goal, rows: [Rated]) -> Bool {
  every at in 1..rows.size {
    rows[at - 1].design.cost < rows[at].design.cost and beats(goal, rows[at], rows[at - 1])
  }
}

// Returns each design that some budget would choose, cheapest first.
fn best_buys(rated: [Rated], goal: Goal) -> List<Rated> {
  claim every row in result { rated.has(row) }
  claim is_rising(goal, result)

  // The first row is as cheap as any design. Only a budget that reaches the next row can beat one.
  claim every rival in rated {
    result.size > 0 and result[0].design.cost <= rival.design.cost
  }

  claim every at, row in result {
    every rival in rated {
      if beats(goal, rival, row) {
        at + 1 < result.size and result[at + 1].design.cost <= rival.design.cost
      }
    }
  }

  // Every design has the required mounts, so its extras are enough to settle a tie.
  in_order = rated.sorted_by(
    each => (
      each.design.cost,
      goal.rank(each.score),
      each.design.extras.size,
      each.design.extras[..],
    )
  )

  prove every later in 0..in_order.size {
    every earlier in 0..later { in_order[earlier].design.cost <= in_order[later].design.cost }
  }

  prove every later in 0..in_order.size {
    every earlier in 0..later {
      if in_order[earlier].design.cost == in_order[later].design.cost {
        not beats(goal, in_order[later], in_order[earlier])
      }
    }
  }

  var rows = List<Rated>()
  for done, each in in_order {
    invariant every row in rows { in_order[..done].has(row) }
    invariant every at in 1..rows.size {
      rows[at - 1].design.cost < rows[at].design.cost
        and goal.rank(rows[at].score) < goal.rank(rows[at - 1].score)
    }

    // The last row has the best score so far.
    invariant every rival in in_order[..done] {
      rows.size > 0 and goal.rank(rows[rows.size - 1].score) <= goal.rank(rival.score)
    }

    invariant every row in rows { goal.rank(rows[rows.size - 1].score) <= goal.rank(row.score) }
    invariant if done > 0 { rows.size > 0 and rows[0] == in_order[0] }
    invariant every at, row in rows {
      every rival in in_order[..done] {
        if beats(goal, rival, row) {
          at + 1 < rows.size and rows[at + 1].design.cost <= rival.design.cost
        }
      }
    }

    if rows.last() is some(best) and goal.rank(best.score) <= goal.rank(each.score) { continue }
    rows.push(each)
  }

  rows
}
