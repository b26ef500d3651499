// The tests of the whole command are in scenes/, with a file for each topic.
import server/scenarios { CommandResult, run_command, write_file }

// Runs the real main once, on a new simulated machine that has just these files.
pub fn run_with_files(files: [(Text, Text)], arguments: Str) -> CommandResult {
  var result = CommandResult {}
  scenarios.run(main, autostart: false, () => {
    for (name, text) in files { write_file(name, text) }
    result = run_command(arguments)
  })

  result
}
