// These tests run the real main on a simulated machine.
import tasks
import server/scenarios { CommandResult, read_file, run_command }
import ./samples { mirror, yard_json }

fn two_mirrors() -> Text {
  yard_json([mirror("low", -4.0, 2.0), mirror("spare", -9.0, -3.0, faces: -90, swivel: 5)])
}

fn with_tool(story: fn()) {
  yard = two_mirrors()
  bad = yard_json([mirror("a", 3.0, 6.0)])
  scenarios.run(main, autostart: false, files: [("yard", yard.bytes), ("bad", bad.bytes)], story)
}

test "the timetable has each spell, the totals and each mirror's work" with scenarios {
  // At sunset the low mirror is in line with the window, and shades it.
  expected = """
    Sunlight into the basement

    From   To     Minutes  Room  Light          Chain           Handover
    00:00  06:01      361  dark                 night
    06:01  10:04      243  dark                 no chain works
    10:04  14:00      236  lit   4.3% to 75.1%  low
    14:00  17:59      239  lit   3.1% to 96.6%  direct sun      brighter by the margin
    17:59  18:00        1  dark                 no chain works
    18:00  24:00      360  dark                 night

    475 lit + 965 dark = 1440 minutes

    Mirror  Minutes    Limit  Turned
    low         236  ±180.0°  30.5° to 59.9°
    spare         0    ±5.0°  never used

    """

  with_tool(() => {
    expect run_command("yard out") == CommandResult { stdout: expected }
  })
}

test "the options set the margin, the least light and the longest chain" with scenarios {
  with_tool(() => {
    expect not run_command("yard out --margin 10000").stdout.contains("by the margin")
    expect run_command("yard out --min-light 100").stdout.contains("0 lit + 1440 dark")
    expect run_command("yard out --max-mirrors 0").stdout.contains("low           0")
  })
}

test "a bad scene exits with 1, and a bad command line with 2" with scenarios {
  with_tool(() => {
    expect run_command("bad out")
      == CommandResult { exit_code: 1, stderr: "sunlight: bad: mirror a is inside block\n" }
    expect run_command("x out")
      == CommandResult { exit_code: 2, stderr: "sunlight: \"x\": no such file or folder\n" }
    for option in ["--margin=-1", "--margin nan", "--min-light 0", "--max-mirrors=-1"] {
      expect run_command("yard out {option}").exit_code == 2
    }
  })
}

test "the animation is saved, but never over the scene" with scenarios {
  with_tool(() => {
    expect run_command("yard out --seconds 12").exit_code == 0
    expect read_file("out") is some(svg) and svg.starts_with("<svg") and svg.contains("dur='12s'")
    expect run_command("yard ./yard").stderr
      == "sunlight: the animation would overwrite the scene\n"
    expect read_file("yard") == two_mirrors()
    expect run_command("yard missing/out").exit_code == 3
  })
}

test "a damaged scene is refused or planned, without a panic" (position: u16, new_byte: u8?) {
  var source = two_mirrors().into_bytes()
  index = Int(position) % source.size
  if new_byte is some(byte) { source[index] = byte } else { source.truncate(index) }
  _ = tasks.isolated(limits: tasks.Limits { cpu: :total(5s), memory: 1 << 28 }, () => {
    section = scene.read(source) catch _ { return 0 }
    planned = day.plan(section, Policy { minimum: 1, margin: 0 }, 4)
    timetable.report(section, planned).size + picture.draw(section, planned, 1.0).size
  })
}
