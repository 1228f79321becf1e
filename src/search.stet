// Finds the brightest chain for each sun. It follows the light forward from mirror to mirror, and
// gives up on a chain as soon as its prospects show that no way of finishing it could win.
//
// A prospect may count on coming back to a mirror, and then it leads the search down ever more
// chains that can't be finished. Once that has cost about as much as a survey, the search stops,
// and surveys again with a watch on the mirror that was most to blame.
import ./angles { Bearing }
import ./chains { Chain, Legs, Light, Network, Sunbeams }
import ./optics { Leg, Target }
import ./prospects { Prospect, Prospects }
import ./scene { Scene }

// A mirror can't face two ways at once, so a chain that comes back to one is no use.
spec fn uses_each_once(chain: Chain) -> Bool {
  every i in 0..chain.size {
    every j in 0..i { chain[i] != chain[j] }
  }
}

// All that's fixed for one sun.
data Search {
  scene: read Scene,
  legs: read Legs,
  prospects: read Prospects,
  sunbeams: Sunbeams,
  longest: Int,
}

// The chain to beat.
data Best { light: Int, chain: Chain }

// The most light that a chain could end up with, and the fewest mirrors that could bring that much.
data Hope { light: Light, mirrors: Size }

// One way on from a chain's last mirror. `leaving` has just the light that would take it.
data Step { target: Target, leaving: Leg, hope: Hope }

// For each mirror, how often the likeliest way on came back to it. The search stops once it has no
// `patience` left for more.
data Letdowns { by_mirror: List<Int>, patience: Int }

// It takes about as long to find a chain's next steps as to feed a prospect from each mirror.
fn Letdowns.new(scene: Scene, surveyed: Prospects) -> Letdowns {
  Letdowns {
    by_mirror: List.filled(scene.mirrors.size, 0),
    patience: surveyed.sum(ahead => ahead.size),
  }
}

fn Letdowns.blame(edit self, mirror: Size) {
  @by_mirror[mirror] += 1
  @patience -= 1
}

fn Letdowns.are_too_many(self) -> Bool { @patience < 0 }

fn Letdowns.most_blamed(self) -> Size {
  @by_mirror.find_max_by(count => count) else panic("one was blamed")
}

// Finds chains of up to `max_mirrors` different mirrors. For each of `suns`, the brightest chain
// there is will be among them, if it brings at least `minimum`. If several tie, the one that should
// get the job will be, and will come before the others.
pub fn network(scene: Scene, suns: [Bearing], max_mirrors: Int, minimum: Light) -> Network {
  claim every chain in result.routes { uses_each_once(chain) }

  legs = chains.legs_of(scene)
  var scout = Scout(scene, legs, longest: min(max_mirrors, scene.mirrors.size), minimum)
  var routes: List<Chain> = [[]], latest = Chain()
  for sun in suns {
    latest = scout.brightest(sun, guess: latest)
    if not routes.has(latest) { routes.push(latest) }
  }

  routes.sort_by(chain => (chain.size, chain[..]))
  Network { legs, routes }
}

// Keeps the survey from one sun to the next, and makes a new one when it misleads too often.
data Scout {
  scene: read Scene,
  legs: read Legs,
  longest: Int,
  minimum: Light,
  watched: List<Size>,
  prospects: Prospects,
  letdowns: Letdowns,
}

fn Scout.new(scene: Scene, legs: Legs, longest: Int, minimum: Light) -> Scout {
  surveyed = prospects.survey(scene, legs, longest, minimum, watched: [])
  letdowns = Letdowns(scene, surveyed)
  Scout { scene, legs, longest, minimum, watched: [], prospects: surveyed, letdowns }
}

// Starts the search over with a better survey, as often as it takes to finish it.
fn Scout.brightest(edit self, sun: Bearing, take guess: Chain) -> Chain {
  proved require uses_each_once(guess)

  claim uses_each_once(result)

  var best = guess
  loop {
    sunbeams = Sunbeams(@scene, sun)
    search = Search {
      scene: @scene,
      legs: @legs,
      prospects: @prospects,
      sunbeams,
      longest: @longest,
    }

    best = search.brightest(@minimum, guess: best, edit @letdowns)
    if not @letdowns.are_too_many() { return best }
    @survey_again()
  }
}

fn Scout.survey_again(edit self) {
  // No step comes back to a watched mirror, so this is a new one each time.
  @watched.push(@letdowns.most_blamed())
  @prospects = prospects.survey(@scene, @legs, @longest, @minimum, @watched)
  @letdowns = Letdowns(@scene, @prospects)
}

// Returns direct sun if no chain works. A good `guess` ends most other chains early. If it meets
// too many letdowns, it only returns the best so far.
fn Search.brightest(self, minimum: Light, guess: Chain, edit letdowns: Letdowns) -> Chain {
  proved require uses_each_once(guess)

  claim uses_each_once(result)

  var best = Best { light: minimum - 1, chain: [] }
  @consider([], edit best)
  @consider(guess, edit best)
  for first, sunbeam in @sunbeams.to_mirrors { @follow([first], sunbeam, edit best, edit letdowns) }
  best.chain
}

// The job goes to the most light, then to the fewest mirrors, and then to those that come first.
fn Best.could_lose_to(self, start: Chain, hope: Hope) -> Bool {
  (-hope.light, hope.mirrors, start[..]) < (-@light, @chain.size, @chain[..])
}

fn Search.consider(self, chain: Chain, edit best: Best) {
  claim best.chain == chain or best.chain == old best.chain

  light = chains.light_through(@scene, @legs, @sunbeams, chain)
  if best.could_lose_to(chain, Hope { light, mirrors: chain.size }) { best = Best { light, chain } }
}

// Tries the chains that begin with `start`. `arriving` has the light that gets to its last mirror.
fn Search.follow(self, start: Chain, arriving: Leg, edit best: Best, edit letdowns: Letdowns) {
  proved require uses_each_once(start), uses_each_once(best.chain)

  claim uses_each_once(best.chain)

  for rank, step in @steps(start, arriving, best.light) {
    if letdowns.are_too_many() { return }
    :mirror(next) = step.target else {
      @consider(start, edit best)
      continue
    }

    longer = copy start + [next]
    if not best.could_lose_to(longer, step.hope) { continue }
    if not start.has(next) {
      @follow(longer, step.leaving, edit best, edit letdowns)
    } else if rank == 0 {
      // It was the likeliest step's hope that led the search to `start`, so only that one can have
      // misled it. This also counts each wasted call of `steps` just once, as `patience` assumes.
      letdowns.blame(next)
    }
  }
}

// Returns the ways on from `start` that could bring the light that's `needed`, likeliest first.
fn Search.steps(self, start: Chain, arriving: Leg, needed: Int) -> List<Step> {
  var steps = List<Step>()
  width = arriving.open.width()
  if width == 0 { return steps }
  (before, last) = (start[..start.size - 1], start[start.size - 1])
  @prospects.each_from(last, (target, ahead) => {
    if ahead.is_empty() { return }

    // Most legs couldn't do it even if they took the whole beam, and needn't be aimed at.
    if ahead.all(prospect => prospect.light(@scene, before, width) < needed) { return }
    leaving = optics.relay(@scene.mirrors[last], arriving, @legs.at(last, target)) else return
    hope = @hope_of(before, leaving, ahead)
    if hope.light > 0 and hope.light >= needed { steps.push(Step { target, leaving, hope }) }
  })

  steps.sorted_by(step => (-step.hope.light, step.hope.mirrors))
}

// `leaving` has the light that came by the mirrors `before` and one more, and `ahead` has the
// prospects of that leg.
fn Search.hope_of(self, before: [Size], leaving: Leg, ahead: [Prospect]) -> Hope {
  var hope = Hope { light: 0, mirrors: 0 }
  for prospect in ahead {
    mirrors = before.size + prospect.mirrors
    if mirrors > @longest { break }
    if not prospect.can_follow(before) { continue }
    light = prospect.light(@scene, before, leaving.open.overlap(prospect.open).width())
    if light > hope.light { hope = Hope { light, mirrors } }
  }

  hope
}
