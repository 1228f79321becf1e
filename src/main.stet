// The command: reads a scene, plans its day, saves the animation and prints the timetable.
import cli
import file_details
import io
import system
import ./angles { Bearing }
import ./choice { Goal }
import ./day
import ./designs { Budget, Refusal }
import ./handover { Policy }
import ./picture
import ./prices
import ./scene { Scene }
import ./timetable

// Relays sunlight to a window by swiveling mirrors. Saves an animation of the day, and prints its
// lit and dark minutes.
data Options {
  scene: cli.File,               // the cross-section, in JSON
  svg: cli.File,                 // where to save the animation
  margin: MarginPercent = 10.0,  // hand over when another chain is this much brighter
  // the least light that counts, where 100 is full sun on the window
  min_light: LightPercent = 2.0,
  max_mirrors: Size = 8,    // the most mirrors in one chain
  seconds: Seconds = 40.0,  // how long the animation takes
  budget: Budget?,          // build only the best mounts that cost at most this much in all
  goal: Goal?,              // what --budget buys the most of, which is minutes if left out
  stow: StowAngle?,         // turn idle mirrors to face this way, where 270 and -90 are down
} where budget is not none or goal is none, "--for needs --budget"

type MarginPercent = F64 where 0.0 <= it <= 10_000_000.0, "must be 0 to 10,000,000"
type LightPercent = F64 where 0.0001 <= it <= 100.0, "must be 0.0001 to 100"
type Seconds = F64 where 0.1 <= it <= 86_400.0, "must be 0.1 to 86,400"
type StowDegrees = F64 where -360.0 <= it <= 360.0

// This reads its own text, so that even a value that isn't a number is told the range.
data StowAngle { degrees: StowDegrees }

StowAngle is Shown {
  fn text(self) -> Text { "{@degrees}" }
}

StowAngle is FromText {
  misfit = "must be -360 to 360 degrees"

  fn read(text: Str) -> StowAngle? {
    StowAngle { degrees: try StowDegrees.of(try text.to_float()) }
  }
}

fn StowAngle.bearing(self) -> Bearing { angles.bearing(angles.from_degrees(@degrees)) }

Options is cli.Cli {
  scene as "SCENE",
  svg as "SVG",
  margin as "--margin PERCENT",
  min_light as "--min-light PERCENT",
  budget as "--budget N",
  goal as "--for GOAL",
  stow as "--stow ANGLE"
}

fn Options.policy(self) -> Policy {
  Policy {
    minimum: (@min_light * 10_000.0).round().to_int() else panic("its range is checked"),
    margin: (@margin * 100.0).round().to_int() else panic("its range is checked"),
  }
}

// Returns the scene to build, and what to print after its timetable.
fn Options.choose(self, source: [u8]) -> (Scene, Text) {
  budget = @budget else return (scene.read(source), "")
  proposal = scene.read_proposal(source)
  rows = choice.choose(proposal, budget, @goal else :minutes, @policy(), @max_mirrors)
  (rows[rows.size - 1].design.scene(proposal), "\n{prices.report(proposal, rows)}")
}

fn explain(refusal: Refusal) -> Text {
  match refusal {
    :over_budget(cost) => "the required mounts cost {cost}, which is more than the budget"
    :too_many => {
      limit = designs.most_designs.with_commas()
      "there are more than {limit} designs: try a smaller budget or fewer mounts"
    }
  }
}

fn complain(exit_code: u8, message: Str) -> u8 {
  io.report(exit_code, "sunlight: {system.unquoted_line(message)}")
}

// The name is like /dev/stdout, so what's saved there is added to a stream, wherever that leads.
fn is_standard_stream(path: Path) -> Bool {
  file_details.metadata(path, follow: false)?.kind == :link
    and (io.is_same_file(path, "/dev/stdout") or io.is_same_file(path, "/dev/stderr"))
}

// Returns false if saving there would destroy a file that isn't a picture.
fn may_replace(path: Path) -> Bool {
  found = io.stat(path) else return true
  if found.kind != :file or found.size == 0 or is_standard_stream(path) { return true }

  // A save follows links, so the name that counts is the file's own.
  io.real_path(path).lower_ascii().ends_with(".svg")
    or io.open(path).read_exact(0, 4) == "<svg".bytes
}

// Returns why the animation can't be saved where it was asked for, or none if it can.
fn Options.objection(self) -> Text? {
  {
    if io.is_same_file(@scene.path(), @svg.path()) {
      return "the animation would overwrite the scene"
    }

    if may_replace(@svg.path()) { return none }
    "the animation would overwrite {@svg.text()}, which isn't a picture"
  } catch e {
    "{e}"
  }
}

// No file is changed but the animation's, and then only if the latest look found no objection.
claim never uses files except [files.read, io.save_or_print]
claim before io.save_or_print(_, _) { last Options.objection(_) returned none }

pub fn main() -> u8 {
  options = cli.read<Options>("sunlight") catch e { return cli.report(e) }
  if options.objection() is some(reason) { return complain(2, reason) }
  source = io.read(options.scene.path()) catch e { return complain(2, "{e}") }
  (built, price_table) = options.choose(source) catch e {
    return match e {
      scene.Invalid(invalid) => complain(1, "{options.scene.text()}: {invalid.message}")
      Refusal(refusal) => complain(1, explain(refusal))
    }
  }

  planned = day.plan(built, options.policy(), options.max_mirrors)
  stow = options.stow?.bearing()
  svg = picture.draw(built, planned, options.seconds, stow)

  // Planning can take minutes, and a file may have been put there since.
  if options.objection() is some(reason) { return complain(2, reason) }
  io.save_or_print(options.svg.path(), add => add(svg)) catch e { return complain(3, "{e}") }
  io.with_stdout(print => print(timetable.report(built, planned, stow) + price_table)) catch e {
    return complain(3, "the timetable is incomplete: {e}")
  }

  0
}
