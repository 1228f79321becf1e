// Runs the command for its timetable, its options and its exit codes. The main_*.tests files do the
// same for shading, budgets, stowing and saving.
import server/scenarios { CommandResult, run_command }
import ./runs { lit_at_noon, refused, run, with_files }
import ./samples { at_noon, box, courtyard, mirror, scene_json, skylight_json, yard_json }

fn two_mirrors() -> Text {
  yard_json([mirror("low", -4.0, 2.0), mirror("spare", -9.0, -3.0, faces: -90, swivel: 5)])
}

fn reflecting(entry: Str, share: F64) -> Text {
  entry.replace(`"at"`, "\"reflectivity\": {share}, \"at\"")
}

test "the timetable has each spell, the totals and each mirror's work" with scenarios {
  // At sunset the low mirror is in line with the window, and shades it.
  stdout = """
    Sunlight into the basement

    From   To     Minutes  Room  Light          Chain           Handover
    00:00  06:01      361  dark                 night
    06:01  10:04      243  dark                 no chain works
    10:04  14:00      236  lit   4.3% to 75.1%  low
    14:00  17:59      239  lit   3.1% to 96.6%  direct sun      brighter by the margin
    17:59  18:00        1  dark                 no chain works
    18:00  24:00      360  dark                 night

    475 lit + 965 dark = 1440 minutes

    Mirror  Minutes    Limit  Turned
    low         236  ±180.0°  30.5° to 59.9°
    spare         0    ±5.0°  never used

    """

  expect run(two_mirrors()).result == CommandResult { stdout }
}

test "the options set the margin, the least light and the longest chain" with scenarios {
  expect not run(two_mirrors(), "--margin 10000").result.stdout.contains("by the margin")
  expect run(two_mirrors(), "--min-light 100").result.stdout.contains("0 lit + 1440 dark")
  expect run(two_mirrors(), "--max-mirrors 0").result.stdout.contains("low           0")
}

test "the courtyard's day follows all three options at once" with scenarios {
  stdout = """
    Daylight for a basement studio

    From   To     Minutes  Room  Light           Chain           Handover
    00:00  06:01      361  dark                  night
    06:01  07:12       71  dark                  no chain works
    07:12  07:23       11  lit   15.6% to 23.0%  eave
    07:23  07:35       12  dark                  no chain works
    07:35  07:37        2  lit   15.1% to 16.2%  eave → yard
    07:37  08:51       74  dark                  no chain works
    08:51  10:48      117  lit   15.5% to 41.0%  eave → yard
    10:48  10:56        8  lit   21.4% to 31.2%  yard            brighter by the margin
    10:56  11:15       19  lit   29.0%           eave            brighter by the margin
    11:15  11:54       39  lit   18.3% to 59.5%  yard            brighter by the margin
    11:54  12:07       13  lit   18.0% to 21.4%  eave            the last chain failed
    12:07  12:16        9  lit   21.0% to 34.4%  yard            brighter by the margin
    12:16  13:08       52  lit   26.1%           parapet → eave  brighter by the margin
    13:08  13:51       43  lit   30.2% to 43.9%  relay → yard    brighter by the margin
    13:51  16:03      132  lit   16.0% to 51.9%  parapet → yard  brighter by the margin
    16:03  16:53       50  dark                  no chain works
    16:53  17:21       28  lit   15.1% to 25.2%  parapet → yard
    17:21  18:00       39  dark                  no chain works
    18:00  24:00      360  dark                  night

    473 lit + 967 dark = 1440 minutes

    Mirror   Minutes   Limit  Turned
    eave         214  ±35.0°  -35.0° to 10.4°
    parapet      212  ±40.0°  -39.1° to 22.8°
    mast           0  ±25.0°  never used
    relay         43  ±30.0°  -2.9° to 3.1°
    yard         378  ±20.0°  -3.5° to 11.5°

    """

  expect run(courtyard, "--margin 50 --min-light 15 --max-mirrors 2").result
    == CommandResult { stdout }
}

test "with no margin, the job goes to whichever chain is brightest" with scenarios {
  stdout = """
    Sunlight into the basement

    From   To     Minutes  Room  Light           Chain       Handover
    00:00  11:00      660  dark                  night
    11:00  11:26       26  lit   21.4% to 25.0%  bright
    11:26  11:32        6  lit   21.5% to 26.3%  dull        brighter by the margin
    11:32  12:00       28  lit   27.5% to 76.1%  direct sun  brighter by the margin
    12:00  24:00      720  dark                  night

    60 lit + 1380 dark = 1440 minutes

    Mirror  Minutes   Limit  Turned
    dull          6  ±30.0°  -3.2° to -2.3°
    bright       26  ±30.0°  -8.6° to -4.4°

    """

  source = scene_json(
    [`{"name": "house", "outline": [[0, 0], [8, 0], [8, 10], [1, 10], [1, 3], [0, 2]]}`],
    room: "[[0, 0.5], [6, 0.5], [6, 3], [1, 3], [0, 2]]",
    window: "[[0, 2], [1, 3]]",
    mirrors: [
      reflecting(mirror("dull", -4.0, 2.5, faces: 45, swivel: 30, width: 1.2), 0.5),
      reflecting(mirror("bright", -3.0, 7.0, faces: 20, swivel: 30, width: 0.8), 1.0),
    ],
    sun: [("11:00", 75), ("12:00", 95)],
  )

  expect run(source, "--margin 0").result == CommandResult { stdout }
}

test "of two equal chains, the one whose mirrors come first gets the job" with scenarios {
  stdout = """
    Sunlight into the basement

    From   To     Minutes  Room  Light  Chain        Handover
    00:00  12:00      720  dark         night
    12:00  12:30       30  lit   64.6%  east → west
    12:30  24:00      690  dark         night

    30 lit + 1410 dark = 1440 minutes

    Mirror  Minutes   Limit  Turned
    east         30  ±90.0°  -45.0°
    west         30  ±90.0°  -26.6°

    """

  mirrors = [
    mirror("east", 3.0, 4.0, faces: 180, swivel: 90, width: 2.0),
    mirror("west", -3.0, 4.0, faces: 0, swivel: 90, width: 2.0),
  ]

  canopy = box(-1.0, 7.0, 1.0, 7.2)
  source = skylight_json(mirrors, [("12:00", 90), ("12:30", 90)], [canopy])
  expect run(source).result == CommandResult { stdout }
}

test "a bad scene exits with 1, and a bad command line with 2" with scenarios {
  expect run(yard_json([mirror("a", 3.0, 6.0)])).result
    == refused(1, "scene: mirror a is inside block")

  for option in ["--margin=-1", "--margin nan", "--min-light 0", "--max-mirrors=-1"] {
    expect run(two_mirrors(), option).result.exit_code == 2
  }

  with_files([], () => {
    expect run_command("x out") == refused(2, `"x": no such file or folder`)
  })
}

test "a mirror that hardly turns is at 0.0°, and not at -0.0°" with scenarios {
  stdout = lit_at_noon("63.4%", chain: "low") + """
    Mirror  Minutes   Limit  Turned
    low          60  ±20.0°  0.0°

    """

  low = mirror("low", -4.0, each(1.999, 2.001), faces: 45, swivel: 20)
  expect run(at_noon([low])).result == CommandResult { stdout }
}

test "the timetable prints Hebrew names just as they're given" with scenarios {
  source = courtyard.replace("eave", "מרזב").replace("relay", "ממסר").replace("yard", "חצר")
  expect run(source).result.stdout.contains("45.3%  מרזב → ממסר → חצר  ")
}
