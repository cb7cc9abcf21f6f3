// Runs the real main on a simulated machine. A test that calls this needs `with scenarios`.
import server/scenarios { CommandResult, run_command }
import ../main

// Runs the command beside the files a.tree and a.csv, and returns how it ended.
pub fn rehearse(
  routine: [u8],
  readings: [u8],
  options: Str = "",
  operands: Str = "a.tree a.csv",
) -> CommandResult {
  var ran: CommandResult? = none
  files = [("a.tree", routine), ("a.csv", readings)]
  scenarios.run(main.main, autostart: false, files: files, () => {
    ran = run_command("{operands} {options}")
  })

  ran else panic("the scene always runs the command")
}

// A rehearsal that prints just this.
pub fn printed(output: Str) -> CommandResult { CommandResult { stdout: output } }

// A mistake in a file, which is reported with no chart.
pub fn refused(message: Str) -> CommandResult {
  CommandResult { exit_code: 1, stderr: "rehearse: {message}\n" }
}
