// The sets of mounts that could be built within a budget.
import ./scene { Mount, Proposal, Scene, are_too_close }

pub const most_designs = 50_000

pub type Budget = Int where 0 <= it <= 1_000_000_000, "must be 0 to 1,000,000,000"

// The required mounts, and these `extras`, by their positions in the scene and in that order.
pub data Design { extras: List<Size>, cost: Budget }

pub type Refusal = over_budget(required_cost: Int) | too_many

// Lists each design once. That takes no optics, so a refusal comes at once.
pub fn all_within(proposal: Proposal, budget: Budget) -> List<Design> {
  mounts = proposal.mounts
  required = proposal.positions().filter(index => mounts[index].is_required)
  required_cost = mounts.sum(mount => if mount.is_required { mount.cost } else { 0 })
  if required_cost > budget { fail Refusal.over_budget(required_cost) }

  var found: List<Design> = [Design { extras: [], cost: required_cost }]
  for index, mount in mounts {
    if mount.is_required or not fits_among(mounts, required, index) { continue }
    larger = found
      .filter(each => each.cost + mount.cost <= budget and fits_among(mounts, each.extras, index))
      .map(each => Design { extras: each.extras + [index], cost: each.cost + mount.cost })
    found.append(larger)
    if found.size > most_designs { fail Refusal.too_many }
  }

  found
}

fn fits_among(mounts: [Mount], others: [Size], index: Size) -> Bool {
  others.all(
    other => not are_too_close(mounts[min(other, index)].mirror, mounts[max(other, index)].mirror)
  )
}

// Returns the positions of all its mounts, in the scene's order.
pub fn Design.built(self, proposal: Proposal) -> List<Size> {
  proposal.positions().filter(index => proposal.mounts[index].is_required or @extras.has(index))
}

pub fn Design.scene(self, proposal: Proposal) -> Scene { proposal.build(@built(proposal)) }
