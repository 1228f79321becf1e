// Runs the command with --stow.
import server/scenarios { CommandResult }
import ./runs { Run, lit_at_noon, refused, run }
import ./samples { at_noon, courtyard, low_mirror, mirror, priced, yard_json }
import ./sites { Layout }
import ./tenders { Spare }

type StowTenths = Int where -3600 <= it <= 3600

fn yard_mirror() -> Text { low_mirror("yard", swivel: 150, width: 1.2) }

fn without_stow_columns(report: Str) -> Text {
  var text = "", is_mirror_row = false
  for line in report.lines() {
    is_mirror_row = line.starts_with("Mirror  ") or (is_mirror_row and not line.is_empty())
    kept = if is_mirror_row { without_last_cell(without_last_cell(line)) } else { line }
    text.add("{kept}\n")
  }

  text
}

fn without_last_cell(line: Str) -> Str {
  cells = line.split_text("  ").list()
  line.trim_suffix(cells[cells.size - 1]).trim_end()
}

test "stowing adds each mirror's stowed minutes and its stow turn" with scenarios {
  stdout = lit_at_noon("76.1%", chain: "yard") + """
    Mirror  Minutes    Limit  Turned  Stowed  Stow turn
    yard         60  ±150.0°  0.0°      1340    -135.0°

    """

  option = each("--stow 270", "--stow -90", "--stow=-90.0")
  expect run(at_noon([yard_mirror()]), option).result == CommandResult { stdout }
}

test "each mirror in the courtyard is stowed around its own jobs" with scenarios {
  stdout = """
    Daylight for a basement studio

    From   To     Minutes  Room  Light           Chain                          Handover
    00:00  06:01      361  dark                  night
    06:01  11:18      317  lit   48.5% to 49.4%  mast → parapet → yard
    11:18  11:43       25  lit   47.6% to 59.3%  yard                           brighter by the margin
    11:43  12:35       52  lit   46.1% to 49.4%  eave → parapet → yard          brighter by the margin
    12:35  13:44       69  lit   41.1% to 49.4%  relay → parapet → yard         brighter by the margin
    13:44  13:48        4  lit   39.5% to 44.5%  relay → eave → parapet → yard  brighter by the margin
    13:48  14:39       51  lit   42.0%           parapet → eave → yard          brighter by the margin
    14:39  15:59       80  lit   22.4% to 51.9%  parapet → yard                 brighter by the margin
    15:59  16:04        5  lit   23.6% to 24.3%  mast → relay → yard            brighter by the margin
    16:04  18:00      116  lit   30.3% to 38.6%  mast → eave → parapet → yard   brighter by the margin
    18:00  24:00      360  dark                  night

    719 lit + 721 dark = 1440 minutes

    Mirror   Minutes    Limit  Turned            Stowed  Stow turn
    eave         223  ±120.0°  -31.5° to 70.8°     1097     -90.0°
    parapet      689  ±120.0°  -25.9° to 71.5°      681      80.0°
    mast         438  ±120.0°  -120.0° to 43.5°     922     -75.0°
    relay         78  ±120.0°  -85.4° to 5.4°      1282      90.0°
    yard         719  ±120.0°  -3.5° to 9.3°        681    -115.0°

    """

  var source = copy courtyard
  for limit in [35, 40, 25, 30, 20] {
    source = source.replace("\"swivel\": {limit}}", "\"swivel\": 120}")
  }

  expect run(source, "--stow 270").result == CommandResult { stdout }
}

test "40 idle minutes between jobs leave none stowed, and 41 leave one" with scenarios {
  stdout = """
    Sunlight into the basement

    From   To     Minutes  Room  Light  Chain  Handover
    00:00  09:00      540  dark         night
    09:00  10:00       60  lit   76.1%  yard
    10:00  10:40       40  dark         night
    10:40  11:40       60  lit   76.1%  yard
    11:40  12:21       41  dark         night
    12:21  13:21       60  lit   76.1%  yard
    13:21  24:00      639  dark         night

    180 lit + 1260 dark = 1440 minutes

    Mirror  Minutes    Limit  Turned  Stowed  Stow turn
    yard        180  ±150.0°  0.0°      1140    -135.0°

    """

  sun = [
    ("09:00", 90),
    ("09:59", 90),
    ("10:00", 0),
    ("10:39", 0),
    ("10:40", 90),
    ("11:39", 90),
    ("11:40", 0),
    ("12:20", 0),
    ("12:21", 90),
    ("13:21", 90),
  ]

  expect run(yard_json([yard_mirror()], sun: sun), "--stow -90").result == CommandResult { stdout }
}

test "stowed minutes don't wrap at midnight, and a half turn is 180.0°" with scenarios {
  stdout = """
    Sunlight into the basement

    From   To     Minutes  Room  Light  Chain  Handover
    00:00  00:05        5  dark         night
    00:05  01:05       60  lit   76.1%  yard
    01:05  24:00     1375  dark         night

    60 lit + 1380 dark = 1440 minutes

    Mirror  Minutes    Limit  Turned      Stowed  Stow turn
    yard         60  ±150.0°  0.0°          1355    -135.0°
    spare         0  ±180.0°  never used    1440     180.0°

    """

  spare = mirror("spare", 12.0, 2.0, faces: 90, swivel: 180)
  source = yard_json([yard_mirror(), spare], sun: [("00:05", 90), ("01:05", 90)])

  // At 270.04 the spare's turn is -179.96°, which rounds to a half turn.
  expect run(source, each("--stow 270", "--stow 270.04")).result == CommandResult { stdout }
}

test "a stowed mirror still shades wherever it could swing to" with scenarios {
  stdout = lit_at_noon("47.0%", chain: "yard") + """
    Mirror  Minutes    Limit  Turned      Stowed  Stow turn
    yard         60  ±150.0°  0.0°          1340     -45.0°
    shade         0  ±100.0°  never used    1440     -30.0°

    """

  shade = mirror("shade", -4.4, 6.0, faces: 30, swivel: 100, width: 0.6)
  option = each("--stow 0", "--stow 360", "--stow -360")
  expect run(at_noon([yard_mirror(), shade]), option).result == CommandResult { stdout }
}

test "with a budget, the mirrors that are built are stowed" with scenarios {
  stdout = lit_at_noon("76.1%", chain: "large") + """
    Mirror  Minutes   Limit  Turned  Stowed  Stow turn
    large        60  ±60.0°  0.0°      1340     -34.5°

    Cost  Lit  Sun minutes  Build
       0    0          0.0  nothing
     200   60         22.8  small
     500   60         45.7  large

    Not built: small

    """

  source = at_noon([
    priced(low_mirror("small", swivel: 60, width: 0.6), 200),
    priced(low_mirror("large", swivel: 60, width: 1.2), 500),
  ])

  expect run(source, "--stow -349.5 --budget 600").result == CommandResult { stdout }
}

test "with no mirrors there's nothing to stow" with scenarios {
  stdout = """
    Sunlight into the basement

    From   To     Minutes  Room  Light  Chain       Handover
    00:00  06:00      360  dark         night
    06:00  07:00       60  lit   98.2%  direct sun
    07:00  24:00     1020  dark         night

    60 lit + 1380 dark = 1440 minutes

    """

  source = yard_json([], sun: [("06:00", 170), ("07:00", 170)])
  expect run(source, "--stow 270").result == CommandResult { stdout }
}

test "a mirror that can't face the stow angle is stowed at its nearer limit" with scenarios {
  stdout = lit_at_noon("63.4%", chain: "low") + """
    Mirror  Minutes   Limit  Turned      Stowed  Stow turn
    low          60  ±20.0°  0.0°          1340     -20.0°
    upward        0  ±30.0°  never used    1440      30.0°
    fixed         0   ±0.0°  never used    1440       0.0°

    """

  upward = mirror("upward", 12.0, 2.0, faces: 90, swivel: 30)
  fixed = mirror("fixed", 14.0, 2.0, faces: 0, swivel: 0)
  expect run(at_noon([low_mirror(), upward, fixed]), "--stow 270").result
    == CommandResult { stdout }
}

test "a mirror that's opposite the stow angle turns counterclockwise to it" with scenarios {
  stdout = lit_at_noon("63.4%", chain: "low") + """
    Mirror  Minutes    Limit  Turned      Stowed  Stow turn
    low          60   ±20.0°  0.0°          1340     -20.0°
    upward        0   ±30.0°  never used    1440      30.0°
    free          0  ±180.0°  never used    1440     180.0°

    """

  upward = mirror("upward", 12.0, 2.0, faces: 90, swivel: 30)
  free = mirror("free", 14.0, 2.0, faces: 90, swivel: 180)
  expect run(at_noon([low_mirror(), upward, free]), "--stow 270").result == CommandResult { stdout }
}

test "the animation swings a mirror out for its job, and back to be stowed" with scenarios {
  // The sun is up from 11:00 to 14:00, but the house hides it for the first hour and the last.
  sun = [("11:00", 5), ("11:59", 5), ("12:00", 90), ("12:59", 90), ("13:00", 5), ("14:00", 5)]
  source = yard_json([yard_mirror()], sun: sun)

  // It works at 45°, and there are 21 steps of 5° from there to -60°.
  steps = List.filled_by(21, step => -60 + 5 * step)
  facings = (steps + [45] + steps.reversed()).map(facing => "{facing}").join(";")
  Run { result, svg } = run(source, "--stow 300")
  expect result.stdout.ends_with("1340    -105.0°\n")
  expect svg is some(text) and text.contains("type='rotate' values='{facings}'")
}

test "a bad stow angle exits with 2, and the message gives the range" with scenarios {
  value = each(" 360.5", " -360.001", " 1e999", " nan", " inf", " down", "=")
  expect run(at_noon([yard_mirror()]), "--stow{value}").result
    == refused(2, "--stow must be -360 to 360 degrees (see --help)")
}

test "stowing only adds two columns to what's printed" (
  layout: Layout,
  seed: u64,
  tenths: StowTenths,
  spare: Spare?,
) with scenarios {
  tender = tenders.generate(layout, seed)
  (source, options) = match spare {
    some(more) => (tender.json(), "--budget {tender.cost_of(tender.required) + more}")
    none => (sites.generate(layout, seed).json(), "")
  }

  plain = run(source, options).result
  stowing = run(source, "{options} --stow {F64(tenths) / 10.0}").result
  expect plain.exit_code == 0
  expect CommandResult { ..stowing, stdout: without_stow_columns(stowing.stdout) } == plain
}
