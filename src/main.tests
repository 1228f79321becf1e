// These tests run the real main on a simulated machine.
import tasks
import server/scenarios { CommandResult, read_file, run_command }
import ./samples { mirror, yard_json }

fn two_mirrors() -> Text {
  yard_json([mirror("low", -4.0, 2.0), mirror("spare", -9.0, -3.0, faces: -90, swivel: 5)])
}

fn with_tool(story: fn()) {
  yard = two_mirrors()
  bad = yard_json([mirror("a", 3.0, 6.0)])
  scenarios.run(main, autostart: false, files: [("yard", yard.bytes), ("bad", bad.bytes)], story)
}

test "the timetable has each spell, the totals and each mirror's work" with scenarios {
  // At sunset the low mirror is in line with the window, and shades it.
  expected = """
    Sunlight into the basement

    From   To     Minutes  Room  Light          Chain           Handover
    00:00  06:01      361  dark                 night
    06:01  10:04      243  dark                 no chain works
    10:04  14:00      236  lit   4.3% to 75.1%  low
    14:00  17:59      239  lit   3.1% to 96.6%  direct sun      brighter by the margin
    17:59  18:00        1  dark                 no chain works
    18:00  24:00      360  dark                 night

    475 lit + 965 dark = 1440 minutes

    Mirror  Minutes    Limit  Turned
    low         236  ±180.0°  30.5° to 59.9°
    spare         0    ±5.0°  never used

    """

  with_tool(() => {
    expect run_command("yard out") == CommandResult { stdout: expected }
  })
}

test "the options set the margin, the least light and the longest chain" with scenarios {
  with_tool(() => {
    expect not run_command("yard out --margin 10000").stdout.contains("by the margin")
    expect run_command("yard out --min-light 100").stdout.contains("0 lit + 1440 dark")
    expect run_command("yard out --max-mirrors 0").stdout.contains("low           0")
  })
}

test "a bad scene exits with 1, and a bad command line with 2" with scenarios {
  with_tool(() => {
    expect run_command("bad out")
      == CommandResult { exit_code: 1, stderr: "sunlight: bad: mirror a is inside block\n" }
    expect run_command("x out")
      == CommandResult { exit_code: 2, stderr: "sunlight: \"x\": no such file or folder\n" }
    for option in ["--margin=-1", "--margin nan", "--min-light 0", "--max-mirrors=-1"] {
      expect run_command("yard out {option}").exit_code == 2
    }
  })
}

test "the animation is saved, but never over the scene" with scenarios {
  with_tool(() => {
    expect run_command("yard out --seconds 12").exit_code == 0
    expect read_file("out") is some(svg) and svg.starts_with("<svg") and svg.contains("dur='12s'")
    expect run_command("yard ./yard").stderr
      == "sunlight: the animation would overwrite the scene\n"
    expect read_file("yard") == two_mirrors()
    expect run_command("yard missing/out").exit_code == 3
  })
}

test "a damaged scene is refused or planned, without a panic" (position: u16, new_byte: u8?) {
  var source = two_mirrors().into_bytes()
  index = Int(position) % source.size
  if new_byte is some(byte) { source[index] = byte } else { source.truncate(index) }
  _ = tasks.isolated(limits: tasks.Limits { cpu: :total(5s), memory: 1 << 28 }, () => {
    section = scene.read(source) catch _ { return 0 }
    planned = day.plan(section, Policy { minimum: 1, margin: 0 }, 4)
    timetable.report(section, planned).size + picture.draw(section, planned, 1.0).size
  })
}

// Runs the command on the samples' block and its window, with every length multiplied by `scale`.
fn expect_run(mirrors: [Text], sun: [(Str, Int)], expected: CommandResult, scale: F64 = 1.0) {
  sightings = sun.map(((time, angle)) => "\{\"time\": \"{time}\", \"angle\": {angle}}")
  (floor, ceiling, depth) = (0.5 * scale, 3.0 * scale, 6.0 * scale)
  source = """
    \{
      "buildings": [{samples.box(0.0, 0.0, 8.0 * scale, 10.0 * scale)}],
      "room": [[0, {floor}], [{depth}, {floor}], [{depth}, {ceiling}], [0, {ceiling}]],
      "window": [[0, {1.5 * scale}], [0, {2.5 * scale}]],
      "mirrors": [{mirrors.join(", ")}],
      "sun": [{sightings.join(", ")}]
    }
    """

  scenarios.run(main, autostart: false, files: [("scene", source.bytes)], () => {
    expect run_command("scene out") == expected
  })
}

// For an hour the sun is overhead, and `low` can send it level to the window.
fn expect_noon(spare: Str, timetable: Str, scale: F64 = 1.0) {
  low = mirror("low", -4.0 * scale, 2.0 * scale, faces: 45, swivel: 20, width: scale)
  expect_run(
    [low, spare],
    [("12:00", 90), ("13:00", 90)],
    CommandResult { stdout: timetable },
    scale,
  )
}

test "a mirror that can't swing into a beam takes none of it" with scenarios {
  beside_sunbeam = mirror("spare", -4.5, 6.0, faces: 0, swivel: 5, width: 2.0)
  above_level_beam = mirror("spare", -2.0, 2.5, faces: 90, swivel: 5, width: 2.0)
  expected = """
    Sunlight into the basement

    From   To     Minutes  Room  Light  Chain  Handover
    00:00  12:00      720  dark         night
    12:00  13:00       60  lit   63.4%  low
    13:00  24:00      660  dark         night

    60 lit + 1380 dark = 1440 minutes

    Mirror  Minutes   Limit  Turned
    low          60  ±20.0°  0.0°
    spare         0   ±5.0°  never used

    """

  expect_noon(each(beside_sunbeam, above_level_beam), expected)
}

test "a mirror that can swing halfway into a beam takes half of it" with scenarios {
  expected = """
    Sunlight into the basement

    From   To     Minutes  Room  Light  Chain  Handover
    00:00  12:00      720  dark         night
    12:00  13:00       60  lit   32.0%  low
    13:00  24:00      660  dark         night

    60 lit + 1380 dark = 1440 minutes

    Mirror  Minutes   Limit  Turned
    low          60  ±20.0°  0.0°
    spare         0  ±20.0°  never used

    """

  expect_noon(mirror("spare", -45.02, 60.0, faces: 190, swivel: 20, width: 20.0), expected, 10.0)
}

test "a mirror's back shades most when it's square to a beam, between its limits" with scenarios {
  expected = """
    Sunlight into the basement

    From   To     Minutes  Room  Light  Chain           Handover
    00:00  12:00      720  dark         night
    12:00  13:00       60  dark         no chain works
    13:00  24:00      660  dark         night

    0 lit + 1440 dark = 1440 minutes

    Mirror  Minutes   Limit  Turned
    low           0  ±20.0°  never used
    spare         0  ±45.0°  never used

    """

  expect_noon(mirror("spare", -4.63, 6.0, faces: 250, swivel: 45, width: 2.0), expected)
}

test "direct sun gets past a fixed mirror that's edge on to it" with scenarios {
  stdout = """
    Sunlight into the basement

    From   To     Minutes  Room  Light  Chain       Handover
    00:00  15:00      900  dark         night
    15:00  15:30       30  lit   70.4%  direct sun
    15:30  24:00      510  dark         night

    30 lit + 1410 dark = 1440 minutes

    Mirror  Minutes  Limit  Turned
    fin           0  ±0.0°  never used

    """

  fin = mirror("fin", -3.0, 5.7, faces: 45, swivel: 0, width: 2.0)
  expect_run([fin], [("15:00", 135), ("15:30", 135)], CommandResult { stdout })
}

test "a fixed mirror's shadow changes as the sun moves" with scenarios {
  stdout = """
    Sunlight into the basement

    From   To     Minutes  Room  Light           Chain  Handover
    00:00  11:00      660  dark                  night
    11:00  11:10       10  lit   49.4% to 68.9%  low
    11:10  24:00      770  dark                  night

    10 lit + 1430 dark = 1440 minutes

    Mirror  Minutes   Limit  Turned
    low          10  ±20.0°  -5.0° to 8.5°
    spare         0   ±0.0°  never used

    """

  low = mirror("low", -40.0, 20.0, faces: 45, swivel: 20, width: 10.0)
  spare = mirror("spare", -40.5, 60.0, faces: 180, swivel: 0, width: 20.0)
  expect_run([low, spare], [("11:00", 80), ("11:10", 110)], CommandResult { stdout }, 10.0)
}

test "even a fixed mirror needs a clear circle" with scenarios {
  fin = mirror("fin", -0.3, 6.0, faces: 180, swivel: 0)
  stderr = "sunlight: scene: mirror fin must be half its width from every wall\n"
  expect_run([fin], [("12:00", 90), ("13:00", 90)], CommandResult { exit_code: 1, stderr })
}

test "a mirror that hardly turns is at 0.0°, and not at -0.0°" with scenarios {
  stdout = """
    Sunlight into the basement

    From   To     Minutes  Room  Light  Chain  Handover
    00:00  12:00      720  dark         night
    12:00  13:00       60  lit   63.4%  low
    13:00  24:00      660  dark         night

    60 lit + 1380 dark = 1440 minutes

    Mirror  Minutes   Limit  Turned
    low          60  ±20.0°  0.0°

    """

  low = mirror("low", -4.0, each(1.999, 2.001), faces: 45, swivel: 20)
  expect_run([low], [("12:00", 90), ("13:00", 90)], CommandResult { stdout })
}
