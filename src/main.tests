// Runs the real main on a simulated machine, for the tests in cases/.
import server/scenarios { CommandResult, run_command }

pub const egg: [u8] = embed "../puzzles/egg.txt"
const ferry: [u8] = embed "../puzzles/ferry.txt"

pub fn with_tool(scene: fn()) {
  scenarios.run(main, autostart: false, files: [("egg", egg), ("ferry", ferry)], scene)
}

// Returns the exit code, and the last lines of the report.
pub fn ending(arguments: Str, input: Str, line_count: Int = 1) -> Text {
  ran = run_command(arguments, input: input)
  "{ran.exit_code}: {ran.stdout.lines().last_items(line_count).join("\n")}"
}

// Checks all that the tool prints for a puzzle. The report is given without its last newline.
pub fn expect_report(puzzle: Str, exit_code: u8, report: Str, options: Str = "") {
  with_tool(() => {
    expect run_command(options, input: puzzle) == CommandResult { exit_code, stdout: "{report}\n" }
  })
}

pub fn expect_refusal(puzzle: Str, reason: Str) {
  with_tool(() => {
    expect run_command("", input: puzzle)
      == CommandResult { exit_code: 2, stderr: "winturn: {reason}\n" }
  })
}
