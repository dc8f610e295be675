// These tests run the real main on a simulated machine.
import server/scenarios { CommandResult, run_command }

fn with_tool(scene: fn()) { scenarios.run(main, autostart: false, scene) }

fn refusal(exit_code: u8, message: Str) -> CommandResult {
  CommandResult { exit_code, stderr: "threads: {message}\n" }
}

test "normalize prints the form that's compared" with scenarios {
  with_tool(() => {
    expect run_command("normalize", input: "الإمـــاراتُ\n")
      == CommandResult { stdout: "الامارات\n" }
    expect run_command("normalize", input: [0xff]) == refusal(1, "the text isn't UTF-8")
    expect run_command("normalize x") == refusal(2, "\"x\": no such file or folder")
  })
}
