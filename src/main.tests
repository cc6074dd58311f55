// The command's options, exit codes and refusals. Its other tests are in command/, by subject. They
// all run the real main on a simulated machine.
import server/scenarios { run_command, start_command, write_file }
import ./command/harness { refusal, with_tool }
import ./samples { wooden }

const readme: [u8] = embed "../README.md"
const first_layout: [u8] = embed "../examples/oval.track"

// The text as README.md shows it, indented and between blank lines.
fn as_block(text: Str) -> Text {
  "\n\n" + text.lines().map(line => "{"    {line}".trim_end()}\n").join("") + "\n"
}

test "README.md's first layout runs as it's shown" with scenarios {
  layout = first_layout.utf8() else panic("the example is text")
  with_tool(() => {
    write_file("oval.track", layout)
    expect readme.contains(as_block(layout))
    expect readme.contains(as_block(run_command("oval.track --no-sketch").stdout))
  })
}

test "the exit code says whether the layout closes" with scenarios {
  with_tool(() => {
    closed = run_command("circle")
    expect closed.exit_code == 0 and closed.stdout.starts_with("The layout closes exactly")
    open = run_command("oval")
    expect open.exit_code == 1 and open.stdout.contains("1a to 9b: 216 mm apart")
    expect run_command("", input: wooden + "lay 8*E:left") == closed
  })
}

test "the options limit the search" with scenarios {
  with_tool(() => {
    expect run_command("oval").stdout.contains("from 1a lay A1 2*A2")
    expect run_command("oval -n 2").stdout.contains("The spares make no bridge of up to 2 pieces.")
    expect run_command("oval -n 0").exit_code == 2 and run_command("oval -w 0").exit_code == 2
  })
}

test "a bridge has at most 8 pieces unless more are asked for" with scenarios {
  with_tool(() => {
    write_file("eight", wooden + "lay 4*E:left 8*A 4*E:left\nspare 9*A\n")
    write_file("nine", wooden + "lay 4*E:left 9*A 4*E:left\nspare 9*A\n")
    expect run_command("eight").stdout.contains("from 1a lay 8*A  # joins 16b")
    expect run_command("nine").stdout.contains("The spares make no bridge of up to 8 pieces.")
    expect run_command("nine -n 9").stdout.contains("from 1a lay 9*A  # joins 17b")
  })
}

test "the sketch can be left out" with scenarios {
  with_tool(() => {
    expect run_command("oval").stdout.ends_with("The suggested pieces are drawn as #.\n")
    expect run_command("oval --no-sketch").stdout.ends_with("Still spare after that: nothing\n")
  })
}

test "input that can't be used is refused" with scenarios {
  with_tool(() => {
    expect run_command("x") == refusal("\"x\": no such file or folder")
    expect run_command("", input: wooden) == refusal("the layout lays no pieces")
    expect run_command("", input: wooden + "lay A\nlift 1")
      == refusal("the layout lifts all of its pieces")
    expect run_command("", input: "\nlay A")
      == refusal("line 2: no piece called 'A' has been defined above this line")
    write_file("binary", [u8(0xff)])
    expect run_command("binary") == refusal("the layout isn't UTF-8 text")
  })
}

test "a reader that goes away ends the tool with 141" with scenarios {
  with_tool(() => {
    process = start_command("circle")
    process.close_output()
    expect process.wait_for_exit(1m) == 141
  })
}
