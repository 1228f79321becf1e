// The sets of mounts that could be built within a budget.
import ./scene { Mount, Proposal, Scene, are_too_close }

pub const most_designs = 50_000

pub type Budget = Int where 0 <= it <= 1_000_000_000, "must be 0 to 1,000,000,000"

// The required mounts, and these `extras`, by their positions in the scene and in that order.
pub data Design { extras: List<Size>, cost: Budget }

pub type Refusal = over_budget(required_cost: Int) | too_many

pub spec fn is_built(mounts: [Mount], extras: [Size], index: Int) -> Bool {
  mounts[index].is_required or extras.has(index)
}

// The extras are mounts that aren't required, each named once, in the scene's order.
spec fn is_selection(mounts: [Mount], extras: [Size]) -> Bool {
  (every index in extras { index < mounts.size and not mounts[index].is_required })
    and every later in 0..extras.size {
      every earlier in 0..later { extras[earlier] < extras[later] }
    }
}

spec fn has_room(mounts: [Mount], extras: [Size]) -> Bool {
  every later in 0..mounts.size {
    every earlier in 0..later {
      if is_built(mounts, extras, earlier) and is_built(mounts, extras, later) {
        not are_too_close(mounts[earlier].mirror, mounts[later].mirror)
      }
    }
  }
}

pub spec fn cost_of(mounts: [Mount], extras: [Size]) -> Int {
  mounts.sum(mount => if mount.is_required { mount.cost } else { 0 })
    + extras.sum(index => mounts.get(index)?.cost else 0)
}

pub spec fn is_design(mounts: [Mount], budget: Int, design: Design) -> Bool {
  is_selection(mounts, design.extras)
    and has_room(mounts, design.extras)
    and design.cost == cost_of(mounts, design.extras)
    and design.cost <= budget
}

// Lists each design once. That takes no optics, so a refusal comes at once.
pub fn all_within(proposal: Proposal, budget: Budget) -> List<Design> {
  claim (fails :over_budget(_)) == (cost_of(proposal.mounts, []) > budget)

  // Nothing else is listed, and no design is left out.
  claim if succeeds {
    every design in result { is_design(proposal.mounts, budget, design) }
  }

  claim if succeeds {
    every design: Design {
      if is_design(proposal.mounts, budget, design) { result.has(design) }
    }
  }

  mounts = proposal.mounts
  required = proposal.positions().filter(index => mounts[index].is_required)
  required_cost = mounts.sum(mount => if mount.is_required { mount.cost } else { 0 })
  if required_cost > budget { fail Refusal.over_budget(required_cost) }

  var found: List<Design> = [Design { extras: [], cost: required_cost }]
  for index, mount in mounts {
    invariant every design in found {
      is_design(mounts, budget, design) and ends_before(design, index)
    }

    invariant every design: Design {
      if is_design(mounts, budget, design) and ends_before(design, index) { found.has(design) }
    }

    prove every design: Design {
      if is_design(mounts, budget, design)
          and ends_before(design, index + 1)
          and not ends_before(design, index) {
        not mount.is_required
          and (every other in required { not clash(mounts, other, index) })
          and found.has(without_last(mounts, design))
          and is_enlarged(mounts, without_last(mounts, design), index, design)
          and every other in without_last(mounts, design).extras { not clash(mounts, other, index) }
      }
    } by {
      was_enlarged(mounts, budget, design, index)
    }

    if mount.is_required or not fits_among(mounts, required, index) { continue }
    found.append(enlarged(mounts, budget, found, index))
    if found.size > most_designs { fail Refusal.too_many }
  }

  found
}

spec fn ends_before(design: Design, end: Int) -> Bool {
  every index in design.extras { index < end }
}

spec fn clash(mounts: [Mount], one: Int, other: Int) -> Bool {
  are_too_close(mounts[min(one, other)].mirror, mounts[max(one, other)].mirror)
}

// Adds one more mount to each of the designs that has the money and the room for it.
fn enlarged(mounts: [Mount], budget: Budget, smaller: [Design], index: Size) -> List<Design> {
  proved require index < mounts.size and not mounts[index].is_required,
    every other, mount in mounts {
      if mount.is_required { not clash(mounts, other, index) }
    },
    every design in smaller {
      is_design(mounts, budget, design) and ends_before(design, index)
    }

  claim every design in result {
    is_design(mounts, budget, design) and ends_before(design, index + 1)
  }

  claim every design in smaller {
    if design.cost + mounts[index].cost <= budget
        and every other in design.extras { not clash(mounts, other, index) } {
      any larger in result { is_enlarged(mounts, design, index, larger) }
    }
  }

  var larger = List<Design>()
  for design in smaller {
    cost = design.cost + mounts[index].cost
    if cost <= budget and fits_among(mounts, design.extras, index) {
      next = Design { extras: design.extras + [index], cost }
      proof still_a_design(mounts, budget, design, index, next)
      larger.push(next)
    }
  }

  larger
}

fn fits_among(mounts: [Mount], others: [Size], index: Size) -> Bool {
  proved require index < mounts.size, every other in others { other < mounts.size }

  claim result == every other in others { not clash(mounts, other, index) }

  others.all(
    other => not are_too_close(mounts[min(other, index)].mirror, mounts[max(other, index)].mirror)
  )
}

// Returns the positions of all its mounts, in the scene's order.
pub fn Design.built(self, proposal: Proposal) -> List<Size> {
  claim every index in result { index < proposal.mounts.size }
  claim every index in 0..proposal.mounts.size {
    result.has(index) == is_built(proposal.mounts, @extras, index)
  }

  proposal.positions().filter(index => proposal.mounts[index].is_required or @extras.has(index))
}

pub fn Design.scene(self, proposal: Proposal) -> Scene {
  claim identical(result.mirrors, @built(proposal).map(index => proposal.mounts[index].mirror))

  proposal.build(@built(proposal))
}

// Each design is a smaller one and its last extra, which is why the list misses none.
spec fn is_enlarged(mounts: [Mount], smaller: Design, index: Size, larger: Design) -> Bool {
  larger.extras == smaller.extras + [index] and larger.cost == smaller.cost + mounts[index].cost
}

proof fn still_a_design(
  mounts: [Mount],
  budget: Int,
  smaller: Design,
  index: Size,
  larger: Design,
) {
  require index < mounts.size and not mounts[index].is_required,
    is_design(mounts, budget, smaller) and ends_before(smaller, index),
    is_enlarged(mounts, smaller, index, larger) and larger.cost <= budget,
    every other, mount in mounts {
      if mount.is_required { not clash(mounts, other, index) }
    },
    every other in smaller.extras { not clash(mounts, other, index) }

  claim is_design(mounts, budget, larger) and ends_before(larger, index + 1)
}

spec fn without_last(mounts: [Mount], design: Design) -> Design {
  last = design.extras.last() else return design
  cost = design.cost - (mounts.get(last)?.cost else 0)
  Design { extras: design.extras[..design.extras.size - 1], cost: max(cost, 0) }
}

proof fn was_enlarged(mounts: [Mount], budget: Int, larger: Design, index: Size) {
  require is_design(mounts, budget, larger),
    ends_before(larger, index + 1),
    not ends_before(larger, index)

  spec smaller = without_last(mounts, larger)
  claim index < mounts.size and not mounts[index].is_required
  claim is_enlarged(mounts, smaller, index, larger)
  claim is_design(mounts, budget, smaller) and ends_before(smaller, index)
  claim every other, mount in mounts {
    if mount.is_required { not clash(mounts, other, index) }
  }

  claim every other in smaller.extras { not clash(mounts, other, index) }
}
