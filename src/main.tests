// These tests run the real main on a simulated machine.
import server/scenarios { CommandResult, run_command }

fn with_tool(scene: fn()) { scenarios.run(main, autostart: false, files: [], scene) }

test "bad input is refused" with scenarios {
  with_tool(() => {
    expect run_command("x")
      == CommandResult { exit_code: 2, stderr: "winturn: \"x\": no such file or folder\n" }
    expect run_command("", input: "mana: 1\nhand: Ogre")
      == CommandResult { exit_code: 2, stderr: "winturn: line 2: no card is called Ogre\n" }
    expect run_command("--help").stdout.contains("usage")
  })
}
