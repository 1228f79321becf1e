// Runs the real main on a simulated machine.
import server/scenarios { CommandResult, read_file, run_command }
import ./main

pub data Run { result: CommandResult, svg: Text? }

// Runs `scene out OPTIONS`, where the file `scene` holds the source. The animation has to be saved
// just when the command succeeds.
pub fn run(source: Str, options: Str = "") -> Run {
  var found = Run { result: CommandResult {}, svg: none }
  with_files([("scene", source.bytes)], () => {
    found = Run { result: run_command("scene out {options}"), svg: read_file("out") }
  })

  expect (found.svg is not none) == (found.result.exit_code == 0)
  found
}

// For a test that's about the files, and so names them itself in each run_command.
pub fn with_files(files: [(Str, [u8])], story: fn()) {
  scenarios.run(main.main, autostart: false, files: files, story)
}

pub fn refused(exit_code: u8, message: Str) -> CommandResult {
  CommandResult { exit_code, stderr: "sunlight: {message}\n" }
}

// How the timetable begins if one chain lights the whole hour of samples.at_noon. The table of
// mirrors follows.
pub fn lit_at_noon(light: Str, chain: Str) -> Text {
  require light.size == "Light".size, chain.size <= "Chain".size  // Longer ones widen the columns.

  """
    Sunlight into the basement

    From   To     Minutes  Room  Light  Chain  Handover
    00:00  12:00      720  dark         night
    12:00  13:00       60  lit   {light}  {chain}
    13:00  24:00      660  dark         night

    60 lit + 1380 dark = 1440 minutes


    """
}
