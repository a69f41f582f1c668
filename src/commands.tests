// Lets tests run the real main on a simulated machine.
import server/scenarios { CommandResult, run_command }
import ./main

pub const homepage: Str = embed "../examples/homepage.wire"

// The machine has the example in a file named home.
pub fn with_tool(scene: fn()) {
  scenarios.run(main.main, autostart: false, files: [("home", homepage)], scene)
}

pub fn expect_report(source: Str, options: Str, expected: Str) {
  with_tool(() => {
    expect run_command("- {options}", input: source) == CommandResult { stdout: expected }
  })
}

pub fn expect_refusal(source: Str, message: Str) {
  with_tool(() => {
    expect run_command("-", input: source) == CommandResult { exit_code: 1, stderr: message + "\n" }
  })
}
