// Runs the real main on a simulated machine.
import server/scenarios { CommandResult, read_file, run_command }
import ./main

pub data Run { result: CommandResult, svg: Text? }

// Runs `scene out OPTIONS`, where the file `scene` holds the source. The animation has to be saved
// just when the command succeeds.
pub fn run(source: Str, options: Str = "") -> Run {
  var found = Run { result: CommandResult {}, svg: none }
  with_files([("scene", source.bytes)], () => {
    found = Run { result: run_command("scene out {options}"), svg: read_file("out") }
  })

  expect (found.svg is not none) == (found.result.exit_code == 0)
  found
}

// For a test that's about the files, and so names them itself in each run_command.
pub fn with_files(files: [(Str, [u8])], story: fn()) {
  scenarios.run(main.main, autostart: false, files: files, story)
}

pub fn refused(exit_code: u8, message: Str) -> CommandResult {
  CommandResult { exit_code, stderr: "sunlight: {message}\n" }
}
