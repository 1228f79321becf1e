// The most light that could get from each leg to the window, which tells the search where not to
// look. A prospect that promises too much only costs time, but none may promise too little.
//
// Only a chain's first leg follows the sun, so a survey, backward from the window, serves all day.
import ./chains { Legs, Light, gain_of, light_of }
import ./lanes { Lanes }
import ./leg_table { LegTable }
import ./optics { Target }
import ./scene { Scene }

// Covers some ways to the window that start down one leg, and use this many mirrors. They may come
// back to a mirror, though no chain can, unless it's one that the survey was told to watch.
pub data Prospect {
  mirrors: Size,
  open: Lanes,       // No other strips of the leg get there.
  gain: F64,         // They keep no more than this share of their brightness.
  worth: F64,        // No one way brings more than this many millimetres of full sun.
  uses: List<Size>,  // The watched mirrors that each of them meets, in the scene's order.
}

// For each of the Legs, with the fewest mirrors first.
pub type Prospects = LegTable<List<Prospect>>

// The prospects of one length, by their leg.
type Round = Map<(Size, Target), List<Prospect>>

// Returns the most light that could arrive of a beam this wide that came by the mirrors `before`.
pub fn Prospect.light(self, scene: Scene, before: [Size], width: Int) -> Light {
  // `worth` is multiplied in another order than a chain's light, and could round lower.
  most = @worth * gain_of(scene, before) * (1.0 + 1e-9)
  light_of(scene, min(most, F64(width) * gain_of(scene, before, later: @gain)))
}

// Returns false if its ways are known to come back to one of the mirrors `before`.
pub fn Prospect.can_follow(self, before: [Size]) -> Bool {
  not @uses.any(mirror => before.has(mirror))
}

fn Prospect.outdoes(self, other: Prospect) -> Bool {
  @gain >= other.gain
    and @worth >= other.worth
    and @uses.all(mirror => other.uses.has(mirror))
    and @open.covers(other.open)
}

fn Prospect.absorb(edit self, other: Prospect) {
  @open = @open.union(other.open)
  @gain = max(@gain, other.gain)
  @worth = max(@worth, other.worth)
}

// `caught` is what lands on this prospect's first mirror of a beam from one more.
fn Prospect.fed(self, caught: Lanes, reflectivity: F64) -> Prospect {
  open = caught.overlap(@open.flipped())
  gain = @gain * reflectivity
  worth = min(@worth * reflectivity, F64(open.width()) * gain)
  Prospect { mirrors: @mirrors + 1, open, gain, worth, uses: @uses }
}

fn Prospect.note_use(edit self, mirror: Size, watched: [Size]) {
  if watched.has(mirror) {
    @uses.insert(@uses.partition_point(used => used < mirror), mirror)
  }
}

// Leaves out the ways that have more mirrors than `longest`, couldn't bring `minimum`, or come back
// to a `watched` mirror. Watching one more can double the work, so few should be watched.
//
// Each rail or slat cuts different strips out of each way to the window, so that hardly any outdoes
// another. A leg keeps `most_apart` prospects for each length of chain and set of watched mirrors,
// and lumps the rest in.
pub fn survey(
  scene: Scene,
  legs: Legs,
  longest: Int,
  minimum: Light,
  watched: [Size],
  most_apart: Size = 32,
) -> Prospects {
  var found = LegTable.filled_by(scene.mirrors.size, (_, _) => List<Prospect>()), round = Round()
  for last, mirror in scene.mirrors {
    (open, gain) = (legs.at(last, :window).open, mirror.reflectivity)
    var ending = Prospect { mirrors: 1, open, gain, worth: F64(open.width()) * gain, uses: [] }
    ending.note_use(last, watched)
    round[(last, :window)] = [ending]
  }

  for length in 1..=longest {
    for (from, target), rivals in round { found.at(from, target).extend(rivals) }
    if length == longest { break }
    round = next_round(scene, legs, round, found, minimum, watched)
    for _, edit rivals in round { condense(edit rivals, most_apart) }
  }

  found
}

// Feeds each prospect from one more mirror, and keeps those that nothing as short outdoes.
fn next_round(
  scene: Scene,
  legs: Legs,
  round: Round,
  found: Prospects,
  minimum: Light,
  watched: [Size],
) -> Round {
  var longer = Round()
  for (from, target), rivals in round {
    leaving = legs.at(from, target)
    for previous, mirror in scene.mirrors {
      if previous == from { continue }
      arriving = legs.at(previous, :mirror(from))
      if arriving.open.strips.is_empty() or target == :mirror(previous) { continue }
      bounce = optics.bounce(scene.mirrors[from], arriving, leaving) else continue
      caught = arriving.open.overlap(bounce.caught)
      for prospect in rivals {
        if prospect.uses.has(previous) { continue }
        var fed = prospect.fed(caught, mirror.reflectivity)
        if fed.light(scene, [], fed.open.width()) < minimum { continue }
        fed.note_use(previous, watched)
        if found.at(previous, :mirror(from)).any(shorter => shorter.outdoes(fed)) { continue }
        admit(edit longer.get_or_insert((previous, :mirror(from)), []), fed)
      }
    }
  }

  longer
}

fn admit(edit rivals: List<Prospect>, take prospect: Prospect) {
  if rivals.any(rival => rival.outdoes(prospect)) { return }
  rivals.retain(rival => not prospect.outdoes(rival))
  rivals.push(prospect)
}

// Of each group of rivals that use the same watched mirrors, keeps the `most_apart` that are worth
// the most. The last of those absorbs the rest, so that none promises too little.
fn condense(edit rivals: List<Prospect>, most_apart: Size) {
  if rivals.size <= most_apart { return }
  rivals.sort_by(rival => (rival.uses[..], -rival.worth))
  var kept = List<Prospect>(), kept_of_group = 0
  for rival in take replace(edit rivals, []) {
    if kept.last()?.uses != rival.uses { kept_of_group = 0 }
    if kept_of_group < most_apart {
      kept.push(rival)
      kept_of_group += 1
    } else {
      kept[kept.size - 1].absorb(rival)
    }
  }

  rivals = kept
}
