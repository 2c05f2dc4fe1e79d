// These tests run the real main on a simulated machine.
import server/scenarios { CommandResult, read_file, read_file_bytes, run_command }

fn with_tool(scene: fn()) { scenarios.run(main, autostart: false, scene) }

test "demo makes a page once, and never replaces it" with scenarios {
  with_tool(() => {
    expect run_command("demo --out page --width 100 --height 120") == CommandResult {}
    expect read_file_bytes("page/365nm.tif")?.size == 256 + 100 * 120 * 2
    expect read_file("page/samples.txt")?.lines().size == 1 + 3 * 60
    expect run_command("demo --out page")
      == CommandResult { exit_code: 3, stderr: "undertext: page: it already exists\n" }
  })
}
