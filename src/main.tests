// These tests run the real main on a simulated machine.
import server/scenarios { CommandResult, run_command }

fn with_tool(scene: fn()) { scenarios.run(main, autostart: false, scene) }

test "reads a frame" with scenarios {
  with_tool(() => {
    expect run_command("hexagon:800") == CommandResult { stdout: "The frame has 6 sides.\n" }
    expect run_command("0x5") == CommandResult {
      exit_code: 2,
      stderr: "ice-lattice: the frame's sides have to be from 0.1 to 1000000 mm\n",
    }
  })
}
