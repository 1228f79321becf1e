import tasks
import ./defaults { default_max_mirrors, default_policy }
import ./samples { box, mirror, yard }
import ./offers { Offer, all_offers }
import ./sites { Layout }
import ./timetable
import ./yards { random_yard }

fn handovers(day: Day) -> Int {
  day.count(slot => slot.duty is some(duty) and duty.job.cause != :kept)
}

test "a mirror takes the job when the shadow leaves it, and direct sun takes it later" {
  day = plan(yard([mirror("a", -4.0, 2.0)]), Policy { minimum: 10_000, margin: 1000 }, 4)
  expect day[3 * 60].sun is none and day[3 * 60].duty is none
  expect day[9 * 60].sun is not none and day[9 * 60].duty is none
  expect day[12 * 60].duty?.chain == [0]
  expect day[16 * 60].duty?.chain == []
  expect day.filter_map(slot => slot.duty?.job.cause).filter(cause => cause != :kept)
    == [:ended_darkness, :beat_margin]
}

test "with a huge margin, a chain keeps the job until it fails" {
  scene = yard([mirror("a", -4.0, 2.0, faces: 40, swivel: 20)])
  day = plan(scene, Policy { minimum: 10_000, margin: 1_000_000 }, 4)
  expect handovers(day) == 2
  expect day[14 * 60].duty?.chain == [0]  // The sun is at 120°, and the mirror at its limit.
  expect day[14 * 60 + 1].duty?.job.cause == :replaced_failed
}

type Percent = Int where 1 <= it <= 40

test "all day, a chain is kept until it fails or is beaten, and no light is passed up" (
  seed: u64,
  least: Percent,
  margin: Percent,
) {
  scene = random_yard(seed)
  minimum = least * 10_000
  day = plan(scene, Policy { minimum, margin: (margin - 1) * 100 }, 3)
  network = search.network(scene, day.filter_map(slot => slot.sun), 3, minimum: 1)
  for minute, slot in day {
    bearing = slot.sun else {
      expect slot.duty is none and not 360 < minute < 1080
      continue
    }

    best = network.lights(scene, bearing).max() else panic("there's always direct sun to try")
    duty = slot.duty else {
      expect best < minimum
      continue
    }

    expect duty.job.light >= minimum and duty.job.light == light_of(scene, duty.chain, bearing)
    before = day[minute - 1].duty else {
      expect duty.job.cause == :ended_darkness and duty.job.light == best
      continue
    }

    light = light_of(scene, before.chain, bearing)
    is_beaten = best > light and best * 100 >= light * (99 + margin)
    if light >= minimum and not is_beaten {
      expect duty.chain == before.chain and duty.job.cause == :kept
    } else {
      expect duty.job.light == best
      expect duty.job.cause == if light < minimum { :replaced_failed } else { :beat_margin }
    }
  }
}

fn light_of(scene: Scene, chain: Chain, bearing: Bearing) -> Int {
  beam = beams.trace(scene, chain, bearing) else return 0
  beam.entering.width() * 1000 * 9.pow(chain.size) / 10.pow(chain.size)
}

// A generator that seldom let light in would leave the tests that use it with nothing to look at.
test "the generated sites are lit through every kind of window, and by chains of every length" {
  var inward = Set<(Int, Int)>(), lengths = Set<Int>()
  for seed in u64(0)..30 {
    scene = sites.generate(if seed % 2 == 0 { :court } else { :maze }, seed).scene()
    for slot in plan(scene, Policy { minimum: 1000, margin: 1000 }, 8) {
      duty = slot.duty else continue
      (from, to) = (scene.window.from, scene.window.to)
      inward.add(((from.y - to.y).sign(), (to.x - from.x).sign()))
      lengths.add(duty.chain.size)
    }
  }

  expect inward.keys().sorted() == [(-1, -1), (-1, 0), (-1, 1), (0, -1), (1, -1), (1, 0), (1, 1)]
  expect lengths.keys().sorted() == [0, 1, 2, 3, 4, 5, 6, 7]
}

// Fails if that takes more than a few seconds.
fn plan_quickly(scene: Scene, most: Int = default_max_mirrors, limit: Duration = 5s) -> Day {
  limits = tasks.Limits { cpu: :total(limit) }
  tasks.isolated(limits, () => plan(scene, default_policy, most))
}

test "a few wires across the yard don't hold up the search" {
  mirrors = List.filled_by(
    20,
    i => mirror("m{i}", if i % 2 == 0 { -0.6 } else { -7.4 }, 3.0 + F64(i) * 0.75),
  )

  wires = List.filled_by(12, i => box(-4.0, 3.0 + F64(i), -3.98, 3.02 + F64(i)))
  expect plan_quickly(yard(mirrors, wires)).count(slot => slot.duty is not none) == 719
}

test "a day is planned in seconds, however the beams are cut up" (seed: u64) {
  expect plan_quickly(sites.railed(seed, most_mirrors: 40).scene()).size == minutes_per_day
}

// Returns the timetable's spells, for a ring of this many mirrors and the four in its shaft.
fn ring_spells(count: Size, max_mirrors: Int) -> Text {
  scene = yard(yards.ring_mirrors(count), yards.shaft_buildings())
  timetable.report(scene, plan_quickly(scene, max_mirrors)).split_text("\n\n").list()[1]
}

test "54 mirrors that never light the room don't hold up the search" {
  expected = """
    From   To     Minutes  Room  Light  Chain           Handover
    00:00  06:01      361  dark         night
    06:01  18:00      719  dark         no chain works
    18:00  24:00      360  dark         night
    """

  expect ring_spells(50, max_mirrors: 8) == expected
}

test "20 mirrors that seldom light the room don't hold up a search for chains of ten" {
  expected = """
    From   To     Minutes  Room  Light         Chain           Handover
    00:00  06:01      361  dark                night
    06:01  12:24      383  dark                no chain works
    12:24  12:29        5  lit   2.3% to 6.3%  B → C → A
    12:29  12:30        1  lit   3.0%          B               brighter by the margin
    12:30  18:00      330  dark                no chain works
    18:00  24:00      360  dark                night
    """

  expect ring_spells(16, max_mirrors: 10) == expected
}

type Long = Int where 8 <= it <= 30

test "a day is planned in seconds, however many ways come back to a mirror" (
  seed: u64,
  most: Long,
) {
  scene = yards.cellar(seed, most_in_ring: 30, most_added: 12)

  // A test counts time in steps, and this many take the built program under three seconds.
  expect plan_quickly(scene, most, limit: 30s).size == minutes_per_day
}

// A model of the whole day, written from NOTES.md. It has no search and no Policy.
fn expect_model_day(scene: Scene, minimum: Light, margin_percent: Percent?, most: Int) {
  margin = margin_percent else 0
  var before: Chain? = none
  for minute, slot in plan(scene, Policy { minimum, margin: margin * 100 }, most) {
    expect slot.sun == sun.bearing_at(scene.sun, minute)
    offered = if slot.sun is some(bearing) { all_offers(scene, bearing, most) } else { [] }
    working = offered.filter(each => each.light >= minimum)
    best = working.first() else {
      expect slot.duty is none
      before = none
      continue
    }

    (expected, cause) = match working.first_where(each => each.chain == before) {
      none if before is none => (copy best, Cause.ended_darkness)
      none => (copy best, Cause.replaced_failed)
      some(held) if best.light > held.light and best.light * 100 >= held.light * (100 + margin) =>
        (copy best, Cause.beat_margin)
      some(held) => (copy held, Cause.kept)
    }

    expect slot.duty.map(
      duty => (Offer { chain: duty.chain, light: duty.job.light }, duty.job.cause)
    ) == (expected, cause)
    before = expected.chain
  }
}

type Most = Int where 0 <= it <= 7

test "a whole day goes just as it would if every chain were tried at every minute" (
  layout: Layout,
  seed: u64,
  least: Percent?,
  margin: Percent?,
  most: Most?,
) {
  minimum = least.map(percent => percent * 5000) else 1
  expect_model_day(sites.generate(layout, seed).scene(), minimum, margin, most else 12)
}

test "a longer chain of better mirrors beats a shorter one that begins the same way" {
  expect_model_day(sites.maze(4).scene(), minimum: 1, margin_percent: none, most: 12)
}

test "a tie goes to the mirrors that come first, even if the other chain could carry more" {
  expect_model_day(sites.maze(29).scene(), minimum: 1, margin_percent: none, most: 12)
}

test "a tie is settled even if the winner's ending is outdone by one that it can't use" {
  source = """
    \{
      "buildings": [],
      "room": [[0, -5], [7.5, 9], [0, 5.5]],
      "window": [[0, -5], [0, 5]],
      "mirrors": [
        \{"name": "a", "at": [-1, 2.183], "width": 2, "faces": 0, "swivel": 180, "reflectivity": 1},
        \{"name": "b", "at": [-3.476, 4.659], "width": 5, "faces": 0, "swivel": 180, "reflectivity": 1},
        \{"name": "c", "at": [-11.688, -9.297], "width": 2, "faces": 0, "swivel": 180, "reflectivity": 1},
        \{"name": "d", "at": [-10.976, 4.659], "width": 10, "faces": 0, "swivel": 63, "reflectivity": 1},
        \{"name": "e", "at": [-0.5, -3.88], "width": 1, "faces": 0, "swivel": 180, "reflectivity": 1},
        \{"name": "f", "at": [-2.104, 1.168], "width": 0.999, "faces": 0, "swivel": 180, "reflectivity": 1}
      ],
      "sun": [\{"time": "00:00", "angle": 0}, \{"time": "03:00", "angle": 180}]
    }
    """

  expect_model_day(scene.read(source), minimum: 1, margin_percent: none, most: 8)
}

test "the light of each minute is the same whether or not its beam is traced" (
  layout: Layout,
  seed: u64,
  least: Percent,
  margin: Percent,
  most: Most,
) {
  scene = sites.generate(layout, seed).scene()
  policy = Policy { minimum: least * 1000, margin: (margin - 1) * 100 }
  expect light_by_minute(scene, policy, most)
    == plan(scene, policy, most).map(slot => slot.duty?.job.light)
}
