// These helpers run the real main, and the real Python, on a simulated machine. The tests in
// command/ use them too, with a file for each part of the report.
import server/scenarios { CommandResult, run_command, write_file }

pub fn with_tool(scene: fn()) { scenarios.run(main, autostart: false, scene) }

pub fn expect_report(script: Str, exit_code: u8, expected: Str) {
  with_tool(() => {
    write_file("sizes.py", script)
    expect run_command("sizes.py") == CommandResult { exit_code, stdout: "{expected}\n" }
  })
}

pub fn expect_refusal(script: Str, message: Str) {
  with_tool(() => {
    write_file("sizes.py", script)
    expect run_command("sizes.py")
      == CommandResult { exit_code: 2, stderr: "stitchcheck: {message}\n" }
  })
}

pub fn with_chart(script: Str, chart: Str, expectation: fn(CommandResult)) {
  with_tool(() => {
    write_file("size.py", script)
    write_file("chart.csv", chart)
    expectation(run_command("size.py --sizes chart.csv"))
  })
}

pub fn expect_sizes(script: Str, chart: Str, exit_code: u8, expected: Str) {
  with_chart(
    script,
    chart,
    ran => expect ran == CommandResult { exit_code, stdout: "{expected}\n" },
  )
}

test "a script that can't be checked" with scenarios {
  with_tool(() => {
    expect run_command("-", input: "n = 1\nn = = 2")
      == CommandResult { exit_code: 2, stderr: "stitchcheck: line 2: invalid syntax\n" }
    expect run_command("x")
      == CommandResult { exit_code: 2, stderr: "stitchcheck: \"x\": no such file or folder\n" }
    expect run_command("").exit_code == 2
  })
}

test "a long chain of `elif` is refused in words" with scenarios {
  with_tool(() => {
    expect run_command("-", input: "if x: pass\n{"elif x: pass\n".repeat(130)}")
      == CommandResult { exit_code: 2, stderr: "stitchcheck: the script is nested too deeply\n" }
  })
}
