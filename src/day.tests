import ./samples { mirror, random_yard, yard }
import ./sites

fn handovers(day: Day) -> Int {
  day.count(slot => slot.duty is some(duty) and duty.cause != :kept)
}

test "a mirror takes the job when the shadow leaves it, and direct sun takes it later" {
  day = plan(yard([mirror("a", -4.0, 2.0)]), Policy { minimum: 10_000, margin: 1000 }, 4)
  expect day[3 * 60].sun is none and day[3 * 60].duty is none
  expect day[9 * 60].sun is not none and day[9 * 60].duty is none
  expect day[12 * 60].duty?.chain == [0]
  expect day[16 * 60].duty?.chain == []
  expect day.filter_map(slot => slot.duty?.cause).filter(cause => cause != :kept)
    == [:ended_darkness, :beat_margin]
}

test "with a huge margin, a chain keeps the job until it fails" {
  scene = yard([mirror("a", -4.0, 2.0, faces: 40, swivel: 20)])
  day = plan(scene, Policy { minimum: 10_000, margin: 1_000_000 }, 4)
  expect handovers(day) == 2
  expect day[14 * 60].duty?.chain == [0]  // The sun is at 120°, and the mirror at its limit.
  expect day[14 * 60 + 1].duty?.cause == :replaced_failed
}

type Percent = Int where 1 <= it <= 40

test "all day, a chain is kept until it fails or is beaten, and no light is passed up" (
  seed: u64,
  least: Percent,
  margin: Percent,
) {
  scene = random_yard(seed)
  minimum = least * 10_000
  day = plan(scene, Policy { minimum, margin: (margin - 1) * 100 }, 3)
  network = Network(scene, day.filter_map(slot => slot.sun), 3, minimum: 1)
  for minute, slot in day {
    bearing = slot.sun else {
      expect slot.duty is none and not 360 < minute < 1080
      continue
    }

    best = network.lights(scene, bearing).max() else panic("there's always direct sun to try")
    duty = slot.duty else {
      expect best < minimum
      continue
    }

    expect duty.light >= minimum and duty.light == light_of(scene, duty.chain, bearing)
    before = day[minute - 1].duty else {
      expect duty.cause == :ended_darkness and duty.light == best
      continue
    }

    light = light_of(scene, before.chain, bearing)
    is_beaten = best > light and best * 100 >= light * (99 + margin)
    if light >= minimum and not is_beaten {
      expect duty.chain == before.chain and duty.cause == :kept
    } else {
      expect duty.light == best
      expect duty.cause == if light < minimum { :replaced_failed } else { :beat_margin }
    }
  }
}

fn light_of(scene: Scene, chain: Chain, bearing: Bearing) -> Int {
  beam = beams.trace(scene, chain, bearing) else return 0
  beam.entering.width() * 1000 * 9.pow(chain.size) / 10.pow(chain.size)
}

// A generator that seldom let light in would leave the tests that use it with nothing to look at.
test "the generated sites are lit through every kind of window, and by chains of every length" {
  var inward = Set<(Int, Int)>(), lengths = Set<Int>()
  for seed in u64(0)..30 {
    scene = sites.generate(if seed % 2 == 0 { :court } else { :maze }, seed).scene()
    for slot in plan(scene, Policy { minimum: 1000, margin: 1000 }, 8) {
      duty = slot.duty else continue
      (from, to) = (scene.window.from, scene.window.to)
      inward.add(((from.y - to.y).sign(), (to.x - from.x).sign()))
      lengths.add(duty.chain.size)
    }
  }

  expect inward.keys().sorted() == [(-1, -1), (-1, 0), (-1, 1), (0, -1), (1, -1), (1, 0), (1, 1)]
  expect lengths.keys().sorted() == [0, 1, 2, 3, 4, 5, 6, 7]
}
