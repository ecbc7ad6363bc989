// Helpers that run the real main on a simulated machine. The tests that use them are in command/,
// with a file for each subject.
import server/scenarios { CommandResult, run_command }

pub fn run_voteout(arguments: Str) -> CommandResult {
  var result = CommandResult {}
  scenarios.run(main, autostart: false, () => { result = run_command(arguments) })
  result
}

// What a run prints, without the last newline. It has to end with this code, and report no error.
pub fn output_of(arguments: Str, exit_code: Int = 0) -> Text {
  result = run_voteout(arguments)
  expect result.exit_code == exit_code and result.stderr == "" and result.stdout.ends_with("\n")
  result.stdout.trim_suffix("\n")
}

// The message for a command line that has to be refused, with exit code 2 and no chart.
pub fn refusal_of(arguments: Str) -> Text {
  result = run_voteout(arguments)
  expect result.exit_code == 2 and result.stdout == ""
  result.stderr
}

// What follows the chart of a run that keeps the fault limit.
pub const all_well =
  "\n\nEvery round was within the fault limit.\nAll nodes held identical scores throughout."

// The heading is line 0, so while the nodes agree, a round's line has its number.
pub fn rounds_with(chart: Str, event: Str) -> List<Int> {
  lines = chart.lines()
  List.filled_by(lines.size, round => round).filter(round => lines[round].contains(event))
}
