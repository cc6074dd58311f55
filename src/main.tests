// These tests run the real main on a simulated machine.
import server/scenarios { CommandResult, read_file, run_command, start_command, write_file }
import ./samples { wooden }

// Runs a test's commands on a machine that has a closed layout, and one that lacks a straight.
fn with_tool(scene: fn()) {
  scenarios.run(main, autostart: false, () => {
    write_file("circle", wooden + "lay 8*E:left\n")
    write_file("oval", wooden + "lay 4*E:left D 4*E:left\nspare A1 2*A2\n")
    scene()
  })
}

fn refusal(message: Str) -> CommandResult {
  CommandResult { exit_code: 2, stderr: "toytrack: {message}\n" }
}

test "the exit code says whether the layout closes" with scenarios {
  with_tool(() => {
    closed = run_command("circle")
    expect closed.exit_code == 0 and closed.stdout.starts_with("The layout closes exactly")
    open = run_command("oval")
    expect open.exit_code == 1 and open.stdout.contains("1a to 9b: 216 mm apart")
    expect run_command("", input: wooden + "lay 8*E:left") == closed
  })
}

test "the options limit the search" with scenarios {
  with_tool(() => {
    expect run_command("oval").stdout.contains("from 1a lay A1 2*A2")
    expect run_command("oval -n 2").stdout.contains("The spares make no bridge of up to 2 pieces.")
    expect run_command("oval -n 0").exit_code == 2 and run_command("oval -w 0").exit_code == 2
  })
}

test "the sketch can be left out" with scenarios {
  with_tool(() => {
    expect run_command("oval").stdout.ends_with("The suggested pieces are drawn as #.\n")
    expect run_command("oval --no-sketch").stdout.ends_with("Still spare after that: nothing\n")
  })
}

test "the picture is saved, but never over the layout" with scenarios {
  with_tool(() => {
    expect run_command("oval --svg oval.svg") == run_command("oval")
    expect read_file("oval.svg") is some(picture) and picture.starts_with("<svg ")
    expect run_command("oval --svg ./oval") == refusal("--svg would overwrite the layout")
    expect read_file("oval") is some(layout) and layout.starts_with("piece A")

    lost = run_command("circle --svg no/folder.svg")
    expect lost.exit_code == 3 and lost.stderr.starts_with("toytrack: the picture wasn't saved")
  })
}

test "a layout that crosses itself can still close" with scenarios {
  with_tool(() => {
    eight = run_command("", input: wooden + "piece R straight 404\nlay R 6*E:left R 6*E:right")
    expect eight.exit_code == 0
    expect eight.stdout.contains("Overlaps:\n  piece 8 lies across piece 1\n")
  })
}

test "input that can't be used is refused" with scenarios {
  with_tool(() => {
    expect run_command("x") == refusal("\"x\": no such file or folder")
    expect run_command("", input: wooden) == refusal("the layout lays no pieces")
    expect run_command("", input: "\nlay A")
      == refusal("line 2: no piece called 'A' has been defined above this line")
    write_file("binary", [u8(0xff)])
    expect run_command("binary") == refusal("the layout isn't UTF-8 text")
  })
}

test "a reader that goes away ends the tool with 141" with scenarios {
  with_tool(() => {
    process = start_command("circle")
    process.close_output()
    expect process.wait_for_exit(1m) == 141
  })
}
