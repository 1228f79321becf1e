// Generated sites whose mounts are still to be chosen, and a model of their designs. It writes each
// set of mounts out as a scene of its own, as an architect would by hand.
import random
import ./day
import ./handover { Policy }
import ./plane { Point }
import ./samples
import ./scene { Proposal }
import ./sites { GivenMirror, Layout, Site }

pub data Tender { site: Site, costs: List<Int>, required: List<Size> }

// How much a budget leaves over, once the required mounts are paid for.
pub type Spare = Int where 0 <= it <= 6

// It has up to seven mounts. Some are alternatives to others, and costs often tie.
pub fn generate(layout: Layout, seed: u64) -> Tender {
  var site = sites.generate(layout, seed), rng = random.new(seed +% 1)
  site.mirrors.truncate(5)
  for original in copy site.mirrors {
    if site.mirrors.size == 7 or rng.chance(0.5) { continue }

    // This is a twin, or one of half the width that's still within the original's circle.
    beside = Point { ..original.at, x: original.at.x + original.width / 5 }
    narrow = GivenMirror { ..original, at: beside, width: original.width / 2 }
    site.mirrors.push(if original.width < 100 or rng.chance(0.5) { original } else { narrow })
  }

  rng.shuffle(edit site.mirrors)
  costs = site.mirrors.map(_ => rng.between(1, 3))
  var tender = Tender { site, costs, required: [] }
  for index in 0..costs.size {
    if rng.chance(0.15) and tender.can_build(tender.required + [index]) {
      tender.required.push(index)
    }
  }

  tender
}

pub fn Tender.json(self) -> Text {
  @site.json_with(
    List.filled_by(
      @costs.size,
      i => samples.priced(@site.mirrors[i].json("m{i}"), @costs[i], @required.has(i)),
    )
  )
}

pub fn Tender.proposal(self) -> Proposal {
  scene.read_proposal(@json()) catch e { panic("a bad tender: {e.message}") }
}

// The scene that has only these mirrors, and says nothing of costs.
pub fn Tender.json_of(self, built: [Size]) -> Text {
  @site.json_with(built.map(i => @site.mirrors[i].json("m{i}")))
}

pub fn Tender.cost_of(self, built: [Size]) -> Int { built.sum(index => @costs[index]) }

fn Tender.can_build(self, built: [Size]) -> Bool {
  _ = scene.read(@json_of(built)) catch _ { return false }
  true
}

pub fn Tender.designs(self, budget: Int) -> List<List<Size>> {
  positions = List.filled_by(@costs.size, index => Size(index))
  List
    .filled_by(1 << @costs.size, bits => positions.filter(index => ((bits >> index) & 1) == 1))
    .filter(built => @required.all(index => built.has(index)))
    .filter(built => @cost_of(built) <= budget and @can_build(built))
}

pub data Outcome { built: List<Size>, cost: Int, lit: Int, sun_tenths: Int }

pub fn Tender.outcome(self, built: [Size], policy: Policy, max_mirrors: Int) -> Outcome {
  alone = scene.read(@json_of(built)) catch e { panic("a bad design: {e.message}") }
  var lit = 0, millionths = 0
  for slot in day.plan(alone, policy, max_mirrors) {
    duty = slot.duty else continue
    lit += 1
    millionths += duty.job.light
  }

  sun_tenths = millionths / 100_000 + if millionths % 100_000 >= 50_000 { 1 } else { 0 }
  Outcome { built, cost: @cost_of(built), lit, sun_tenths }
}

fn Outcome.beats(self, other: Outcome, is_for_light: Bool) -> Bool {
  if is_for_light and @sun_tenths != other.sun_tenths { return @sun_tenths > other.sun_tenths }
  if @lit != other.lit { return @lit > other.lit }
  if @sun_tenths != other.sun_tenths { return @sun_tenths > other.sun_tenths }
  if @cost != other.cost { return @cost < other.cost }
  if @built.size != other.built.size { return @built.size < other.built.size }
  @built < other.built
}

// Chooses afresh for each budget from 0 up, and lists each winner once.
pub fn chosen_up_to(most: Int, outcomes: [Outcome], is_for_light: Bool) -> List<Outcome> {
  var winners = List<Outcome>()
  for budget in 0..=most {
    affordable = outcomes.filter(each => each.cost <= budget)
    for each in affordable {
      if not affordable.any(rival => rival.beats(each, is_for_light)) { winners.push_unique(each) }
    }
  }

  winners
}
