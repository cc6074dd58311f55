// Helpers for the tests that run the real main on a simulated machine.
import server/scenarios { CommandResult, run_command, write_file }
import ../main
import ../samples { wooden }

// Runs a test's commands on a machine that has a closed layout, and one that lacks a straight.
pub fn with_tool(scene: fn()) {
  scenarios.run(main.main, autostart: false, () => {
    write_file("circle", wooden + "lay 8*E:left\n")
    write_file("oval", wooden + "lay 4*E:left D 4*E:left\nspare A1 2*A2\n")
    scene()
  })
}

pub fn refusal(message: Str) -> CommandResult {
  CommandResult { exit_code: 2, stderr: "toytrack: {message}\n" }
}

// Expects this whole report, with no sketch, for a layout that doesn't close.
pub fn expect_report(layout: Str, report: Str, options: Str = "") {
  with_tool(() => {
    expect run_command("--no-sketch {options}", input: layout)
      == CommandResult { exit_code: 1, stdout: report }
  })
}

// The lines under a heading of the report, without their indent.
pub fn section_of(report: Str, title: Str) -> List<Text> {
  body = report.cut_text("\n{title}:\n").1 else return []
  body.cut_text("\n\n").0.lines().map(line => copy line.trim())
}
