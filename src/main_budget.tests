// Runs the command with --budget.
import server/scenarios { CommandResult }
import ./choice { Goal }
import ./defaults { default_max_mirrors, default_policy }
import ./handover { Policy }
import ./runs { lit_at_noon, refused, run }
import ./samples { at_noon, courtyard, low_mirror, mirror, priced, skylight_json, yard_json }
import ./sites { Layout }
import ./tenders { Spare }

fn row_text(row: tenders.Outcome) -> Text {
  names = if row.built.is_empty() { "nothing" } else { row.built.map(i => "m{i}").join(", ") }
  "{row.cost} {row.lit} {(F64(row.sun_tenths) / 10.0).to_fixed(1)} {names}"
}

test "the best pair of mounts needn't include the best single one" with scenarios {
  stdout = """
    Daylight for a basement studio

    From   To     Minutes  Room  Light           Chain                  Handover
    00:00  06:01      361  dark                  night
    06:01  09:09      188  lit   49.4%           mast → parapet → yard
    09:09  11:13      124  lit   31.0%           mast                   the last chain failed
    11:13  12:16       63  lit   21.0% to 59.5%  yard                   brighter by the margin
    12:16  16:11      235  lit   3.0% to 51.9%   parapet → yard         brighter by the margin
    16:11  16:45       34  dark                  no chain works
    16:45  17:28       43  lit   2.1% to 25.2%   parapet → yard
    17:28  18:00       32  dark                  no chain works
    18:00  24:00      360  dark                  night

    653 lit + 787 dark = 1440 minutes

    Mirror   Minutes   Limit  Turned
    parapet      466  ±40.0°  -15.7° to 23.5°
    mast         312  ±25.0°  0.5° to 24.9°
    yard         529  ±20.0°  1.3° to 11.5°

    Cost  Lit  Sun minutes  Build
       0   42         11.0  nothing
       1  390        115.8  mast
       2  535        136.0  eave, parapet
       3  653        261.2  parapet, mast, yard

    Not built: eave, relay

    """

  options = each("--budget 3", "--budget 3 --for minutes")
  expect run(courtyard, options).result == CommandResult { stdout }
}

test "a budget can be spent on the most light, with mounts that differ in cost" with scenarios {
  stdout = """
    Daylight for a basement studio

    From   To     Minutes  Room  Light           Chain                  Handover
    00:00  06:01      361  dark                  night
    06:01  07:05       64  dark                  no chain works
    07:05  07:11        6  lit   2.0% to 9.6%    eave → relay → yard
    07:11  07:21       10  lit   12.4% to 23.0%  eave                   brighter by the margin
    07:21  07:35       14  lit   5.1% to 19.0%   eave → relay → yard    brighter by the margin
    07:35  07:47       12  lit   2.7% to 16.2%   eave → yard            brighter by the margin
    07:47  08:29       42  dark                  no chain works
    08:29  11:15      166  lit   2.1% to 45.3%   eave → relay → yard
    11:15  11:50       35  lit   36.8% to 59.5%  yard                   brighter by the margin
    11:50  12:11       21  lit   34.7% to 37.0%  eave → relay → yard    brighter by the margin
    12:11  14:39      148  lit   42.0%           parapet → eave → yard  brighter by the margin
    14:39  17:28      169  lit   2.1% to 54.9%   parapet → yard         brighter by the margin
    17:28  18:00       32  dark                  no chain works
    18:00  24:00      360  dark                  night

    581 lit + 859 dark = 1440 minutes

    Mirror   Minutes   Limit  Turned
    eave         377  ±35.0°  -35.0° to 24.6°
    parapet      317  ±40.0°  -39.9° to 23.5°
    relay        207  ±30.0°  10.4°
    yard         571  ±20.0°  -3.5° to 9.3°

    Cost  Lit  Sun minutes  Build
       0   42         11.0  nothing
     400  139         60.7  yard
     900  365         93.7  eave
    1100  236        104.8  relay, yard
    1300  365        133.1  eave, yard
    1600  396        169.2  parapet, yard
    2000  447        191.7  eave, relay, yard
    2500  565        219.0  eave, parapet, yard
    3200  581        240.8  eave, parapet, relay, yard

    Not built: mast

    """

  var source = copy courtyard
  for (name, cost) in [
    ("eave", 900),
    ("parapet", 1200),
    ("mast", 2500),
    ("relay", 700),
    ("yard", 400),
  ] {
    source = source.replace("\"{name}\"", "\"{name}\", \"cost\": {cost}")
  }

  expect run(source, "--budget 3500 --for light").result == CommandResult { stdout }
}

test "one of the alternatives for a spot is chosen, but only with a budget" with scenarios {
  stdout = lit_at_noon("76.1%", chain: "large") + """
    Mirror  Minutes   Limit  Turned
    large        60  ±20.0°  0.0°

    Cost  Lit  Sun minutes  Build
       0    0          0.0  nothing
     200   60         22.8  small
     500   60         45.7  large

    Not built: small, dear, twin

    """

  source = at_noon([
    priced(low_mirror("small", width: 0.6), 200),
    priced(low_mirror("large", width: 1.2), 500),
    priced(low_mirror("dear", width: 1.2), 600),
    priced(low_mirror("twin", width: 1.2), 500),
  ])

  expect run(source, "--budget 1000").result == CommandResult { stdout }
  expect run(source).result == refused(1, "scene: mirrors small and large are too close to swing")
}

test "a required mount is built though it only shades, and unbuilt ones don't shade"
    with scenarios {
  stdout = lit_at_noon("31.6%", chain: "low") + """
    Mirror  Minutes   Limit  Turned
    low          60  ±20.0°  0.0°
    sign          0   ±0.0°  never used

    Cost  Lit  Sun minutes  Build
       1    0          0.0  sign
       2   60         19.0  low, sign

    Not built: awning, near

    """

  source = at_noon([
    low_mirror(),
    priced(mirror("sign", -4.5, 6.0, faces: 90, swivel: 0), 1, required: true),
    mirror("awning", -3.3, 4.0, faces: 90, swivel: 0),
    low_mirror("near", x: -2.0, width: 0.4),
  ])

  expect run(source, "--budget 4").result == CommandResult { stdout }
}

test "if no mount is affordable, the day has just direct sun" with scenarios {
  stdout = """
    Sunlight into the basement

    From   To     Minutes  Room  Light  Chain           Handover
    00:00  12:00      720  dark         night
    12:00  13:01       61  dark         no chain works
    13:01  14:00       59  lit   76.4%  direct sun
    14:00  24:00      600  dark         night

    59 lit + 1381 dark = 1440 minutes

    Cost  Lit  Sun minutes  Build
       0   59         45.1  nothing

    Not built: low

    """

  sun = [("12:00", 90), ("13:00", 90), ("13:01", 140), ("14:00", 140)]
  source = yard_json([priced(low_mirror(), 3)], sun: sun)
  expect run(source, each("--budget 2", "--budget 0")).result == CommandResult { stdout }
}

test "a mirror isn't bought to add its light to direct sun" with scenarios {
  stdout = """
    Sunlight into the basement

    From   To     Minutes  Room  Light           Chain       Handover
    00:00  09:00      540  dark                  night
    09:00  11:00      120  lit   86.3% to 98.1%  direct sun
    11:00  24:00      780  dark                  night

    120 lit + 1320 dark = 1440 minutes

    Cost  Lit  Sun minutes  Build
       0  120        111.7  nothing

    Not built: booster

    """

  booster = mirror("booster", -2.0, 4.0, faces: 0, swivel: 60, width: 2.0)
  source = skylight_json([booster], [("09:00", 60), ("11:00", 80)])
  expect run(source, "--budget 1 --for light").result == CommandResult { stdout }
}

test "nothing follows the table if every mount is built" with scenarios {
  source = at_noon([priced(low_mirror(), 1_000_000)])
  table_text = """

       Cost  Lit  Sun minutes  Build
          0    0          0.0  nothing
    1000000   60         38.0  low

    """

  expect run(source, "--budget 1000000000").result.stdout == run(source).result.stdout + table_text
}

test "a bad scene is refused first, then a small budget, and then too many designs" with scenarios {
  sixteen = List.filled_by(16, i => low_mirror("m{i}", x: -2.0 - 2.0 * F64(i)))
  needed = priced(mirror("needed", -4.0, 6.0), 3, required: true)
  clashing = priced(mirror("clashing", -4.0, 6.5), 3, required: true)
  dear_alone: List<Text> = [priced(low_mirror(), 3, required: true)]
  too_many = "there are more than 50,000 designs: try a smaller budget or fewer mounts"
  too_dear = "the required mounts cost 3, which is more than the budget"
  (mirrors, budget, message) = each(
    (dear_alone, 2, too_dear),
    (sixteen, 16, too_many),
    (sixteen + [needed], 2, too_dear),
    (sixteen + [needed, clashing], 2, "scene: mirrors needed and clashing are too close to swing"),
    (sixteen + [mirror("a", 3.0, 6.0)], 16, "scene: mirror a is inside block"),
  )

  expect run(at_noon(mirrors), "--budget {budget}").result == refused(1, message)
}

test "a bad budget or goal exits with 2, and so does a goal with no budget" with scenarios {
  for value in ["=-1", " 1000000001", " 1.5", " lots", "=", " 1 --for cost", " 1 --for"] {
    expect run(at_noon([low_mirror()]), "--budget{value}").result.exit_code == 2
  }

  for goal in ["minutes", "light"] {
    refusal = run(at_noon([low_mirror()]), "--for {goal}").result
    expect refusal.exit_code == 2 and refusal.stderr.contains("--for needs --budget")
  }
}

test "the timetable and the animation are those of the last row's mirrors by themselves" (
  layout: Layout,
  seed: u64,
  spare: Spare,
  goal: Goal,
  has_options: Bool,
) with scenarios {
  tender = tenders.generate(layout, seed)
  budget = tender.cost_of(tender.required) + spare
  (options, policy, most) = if has_options {
    (
      "--margin 50 --min-light 5 --max-mirrors 2 --seconds 9",
      Policy { minimum: 50_000, margin: 5000 },
      2,
    )
  } else {
    ("", default_policy, default_max_mirrors)
  }

  by_hand = tender.designs(budget).map(built => tender.outcome(built, policy, most))
  rows = tenders.chosen_up_to(budget, by_hand, is_for_light: goal == :light)
  chosen = run(tender.json(), "{options} --budget {budget} --for {goal.name}")
  alone = run(tender.json_of(rows[rows.size - 1].built), options)
  (schedule, some(listing)) =
    chosen.result.stdout.cut_text("Cost  Lit") else panic("it has a table")

  expect schedule == alone.result.stdout + "\n"
  expect chosen.svg is some(svg) and svg == alone.svg
  lines = listing.lines()[1..].split_where(line => line.is_empty())[0]
  expect lines.map(line => line.words().list().join(" ")) == rows.map(row => row_text(row))
}
