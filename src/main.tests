// These tests run the real main on a simulated machine.
import server/scenarios { CommandResult, run_command }

fn with_tool(scene: fn()) { scenarios.run(main, autostart: false, scene) }

test "a bad shape is named" with scenarios {
  with_tool(() => {
    expect run_command("T4 x.x") == CommandResult {
      exit_code: 2,
      stderr: "twotile: shape x.x: its squares aren't all joined by their edges\n",
    }
  })
}
