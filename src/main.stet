// The command: reads a scene, plans its day, saves the animation and prints the timetable.
import cli
import io
import system
import ./day
import ./handover { Policy }
import ./picture
import ./scene
import ./timetable

// Relays sunlight to a window by swiveling mirrors. Saves an animation of the day, and prints its
// lit and dark minutes.
data Options {
  scene: cli.File,               // the cross-section, in JSON
  svg: cli.File,                 // where to save the animation
  margin: MarginPercent = 10.0,  // hand over when another chain is this much brighter
  // the least light that counts, where 100 is full sun on the window
  min_light: LightPercent = 2.0,
  max_mirrors: Size = 8,    // the most mirrors in one chain
  seconds: Seconds = 40.0,  // how long the animation takes
}

type MarginPercent = F64 where 0.0 <= it <= 10_000_000.0, "must be 0 to 10,000,000"
type LightPercent = F64 where 0.0001 <= it <= 100.0, "must be 0.0001 to 100"
type Seconds = F64 where 0.1 <= it <= 86_400.0, "must be 0.1 to 86,400"

Options is cli.Cli {
  scene as "SCENE", svg as "SVG", margin as "--margin PERCENT", min_light as "--min-light PERCENT"
}

fn Options.policy(self) -> Policy {
  Policy {
    minimum: (@min_light * 10_000.0).round().to_int() else panic("its range is checked"),
    margin: (@margin * 100.0).round().to_int() else panic("its range is checked"),
  }
}

fn complain(exit_code: u8, message: Str) -> u8 {
  io.report(exit_code, "sunlight: {system.unquoted_line(message)}")
}

fn main() -> u8 {
  options = cli.read<Options>("sunlight") catch e { return cli.report(e) }
  is_overwriting = io.is_same_file(options.scene.path(), options.svg.path()) catch e {
    return complain(2, "{e}")
  }

  if is_overwriting {
    return complain(2, "the animation would overwrite the scene")
  }

  source = io.read(options.scene.path()) catch e { return complain(2, "{e}") }
  section = scene.read(source) catch e { return complain(1, "{options.scene.text()}: {e.message}") }
  planned = day.plan(section, options.policy(), options.max_mirrors)
  svg = picture.draw(section, planned, options.seconds)
  io.save_or_print(options.svg.path(), add => add(svg)) catch e { return complain(3, "{e}") }
  io.with_stdout(print => print(timetable.report(section, planned))) catch e {
    return complain(3, "the timetable is incomplete: {e}")
  }

  0
}
