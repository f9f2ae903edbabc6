// Helpers for the tests in end_to_end/, which run the real main on a simulated machine.
import server/scenarios { CommandResult, run_command }

pub const marketplace: Str = embed "../examples/marketplace.txt"

pub fn with_no_database(scene: fn()) { scenarios.run(main, autostart: false, scene) }

// The run that creates a database says so on standard error, which `expect_run` doesn't allow.
pub fn with_empty_database(scene: fn()) {
  with_no_database(() => {
    expect run_command("run db").exit_code == 0
    scene()
  })
}

// Runs a scene with the marketplace already in the folder db.
pub fn with_marketplace(scene: fn()) {
  scenarios.run(main, autostart: false, files: [("marketplace.txt", marketplace)], () => {
    expect run_command("run db marketplace.txt").exit_code == 0
    scene()
  })
}

pub fn expect_run(script: Str, exit_code: Int, output: Str) {
  expect run_command("run db", input: script) == CommandResult { exit_code, stdout: "{output}\n" }
}

// Runs a script where there's no database yet.
pub fn expect_first_run(script: Str, exit_code: Int, output: Str, command: Str = "run db") {
  with_no_database(() => {
    ran = run_command(command, input: script)
    expect (ran.exit_code, ran.stdout) == (exit_code, "{output}\n")
  })
}

// The script follows a line that would edit the marketplace if any of it ran.
pub fn expect_refused(script: [u8], message: Str) {
  expect run_command("run db", input: concat(["delete members;\n", script]))
    == CommandResult { exit_code: 2, stderr: "settle: {message}\n" }
}
