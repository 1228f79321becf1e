// Runs the command for its timetable, its options and its exit codes. The main_*.tests files do the
// same for shading, budgets, stowing and saving.
import server/scenarios { CommandResult, run_command }
import ./runs { lit_at_noon, refused, run, with_files }
import ./samples { at_noon, courtyard, mirror, yard_json }

fn two_mirrors() -> Text {
  yard_json([mirror("low", -4.0, 2.0), mirror("spare", -9.0, -3.0, faces: -90, swivel: 5)])
}

test "the timetable has each spell, the totals and each mirror's work" with scenarios {
  // At sunset the low mirror is in line with the window, and shades it.
  stdout = """
    Sunlight into the basement

    From   To     Minutes  Room  Light          Chain           Handover
    00:00  06:01      361  dark                 night
    06:01  10:04      243  dark                 no chain works
    10:04  14:00      236  lit   4.3% to 75.1%  low
    14:00  17:59      239  lit   3.1% to 96.6%  direct sun      brighter by the margin
    17:59  18:00        1  dark                 no chain works
    18:00  24:00      360  dark                 night

    475 lit + 965 dark = 1440 minutes

    Mirror  Minutes    Limit  Turned
    low         236  ±180.0°  30.5° to 59.9°
    spare         0    ±5.0°  never used

    """

  expect run(two_mirrors()).result == CommandResult { stdout }
}

test "the options set the margin, the least light and the longest chain" with scenarios {
  expect not run(two_mirrors(), "--margin 10000").result.stdout.contains("by the margin")
  expect run(two_mirrors(), "--min-light 100").result.stdout.contains("0 lit + 1440 dark")
  expect run(two_mirrors(), "--max-mirrors 0").result.stdout.contains("low           0")
}

test "a bad scene exits with 1, and a bad command line with 2" with scenarios {
  expect run(yard_json([mirror("a", 3.0, 6.0)])).result
    == refused(1, "scene: mirror a is inside block")

  for option in ["--margin=-1", "--margin nan", "--min-light 0", "--max-mirrors=-1"] {
    expect run(two_mirrors(), option).result.exit_code == 2
  }

  with_files([], () => {
    expect run_command("x out") == refused(2, `"x": no such file or folder`)
  })
}

test "a mirror that hardly turns is at 0.0°, and not at -0.0°" with scenarios {
  stdout = lit_at_noon("63.4%", chain: "low") + """
    Mirror  Minutes   Limit  Turned
    low          60  ±20.0°  0.0°

    """

  low = mirror("low", -4.0, each(1.999, 2.001), faces: 45, swivel: 20)
  expect run(at_noon([low])).result == CommandResult { stdout }
}

test "the timetable prints Hebrew names just as they're given" with scenarios {
  source = courtyard.replace("eave", "מרזב").replace("relay", "ממסר").replace("yard", "חצר")
  expect run(source).result.stdout.contains("45.3%  מרזב → ממסר → חצר  ")
}
