// The command: reads a scene, plans its day and prints the timetable.
import cli
import io
import system
import ./day
import ./handover { Policy }
import ./scene
import ./timetable

// Relays sunlight to a window by swiveling mirrors, and prints the day's lit and dark minutes.
data Options {
  scene: cli.File,               // the cross-section, in JSON
  margin: MarginPercent = 10.0,  // hand over when another chain is this much brighter
  // the least light that counts, where 100 is full sun on the window
  min_light: LightPercent = 2.0,
  max_mirrors: Size = 4,  // the most mirrors in one chain
}

type MarginPercent = F64 where 0.0 <= it <= 10_000_000.0, "must be 0 to 10,000,000"
type LightPercent = F64 where 0.0001 <= it <= 100.0, "must be 0.0001 to 100"

Options is cli.Cli {
  scene as "SCENE", margin as "--margin PERCENT", min_light as "--min-light PERCENT"
}

fn Options.policy(self) -> Policy {
  Policy {
    minimum: (@min_light * 10_000.0).round().to_int() else panic("its range is checked"),
    margin: (@margin * 100.0).round().to_int() else panic("its range is checked"),
  }
}

fn complain(exit_code: u8, message: Str) -> u8 {
  io.report(exit_code, "sunlight: {system.unquoted_line(message)}")
}

fn main() -> u8 {
  options = cli.read<Options>("sunlight") catch e { return cli.report(e) }
  source = io.read(options.scene.path()) catch e { return complain(2, "{e}") }
  section = scene.read(source) catch e { return complain(1, "{options.scene.text()}: {e.message}") }
  planned = day.plan(section, options.policy(), options.max_mirrors)
  io.with_stdout(print => print(timetable.report(section, planned))) catch e {
    return complain(3, "the timetable is incomplete: {e}")
  }

  0
}
