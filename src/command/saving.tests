// The layout that --save writes, and how it reads back.
import server/scenarios { CommandResult, read_file, run_command, write_file }
import ../model { model_with_holes, model_with_strays }
import ../samples { wooden }
import ./against_model { expect_to_lift_and_save }
import ./harness { with_tool }

test "the layout is saved with the suggestion taken, and the report is the same" with scenarios {
  with_tool(() => {
    expect run_command("oval --save fixed --svg oval.svg") == run_command("oval")
    expect read_file("fixed")
      == wooden + "lay 4*E:left D 4*E:left\nfrom 1a lay A1 2*A2  # joins 9b\n"
    expect read_file("oval.svg") is not none and run_command("fixed").exit_code == 0

    lost = run_command("oval --save no/folder")
    expect lost.exit_code == 3 and lost.stderr.starts_with("toytrack: the layout wasn't saved")
  })
}

test "with no suggestion, nothing is saved" with scenarios {
  with_tool(() => {
    write_file("fixed", "an earlier one")
    arguments = each("circle", "oval -n 2")
    expect run_command("{arguments} --save fixed") == CommandResult {
      ..run_command(arguments),
      stderr: "toytrack: there's no suggestion, so nothing was saved for --save\n",
    }

    expect read_file("fixed") == "an earlier one"
  })
}

// Saves a drawn layout until there's no suggestion. Returns how many rounds lifted something.
fn expect_to_repeat(seed: u64, has_own_lines: Bool) -> Int {
  // Strays are often lifted, and plain holes take more of the spares, such as borrowed ones.
  is_plain = has_own_lines and seed % 2 == 1
  var model = if is_plain { model_with_holes(seed) } else { model_with_strays(seed) }, rounds = 0
  write_file("track", if has_own_lines { model.file_with_own_lines(~seed) } else { model.file })
  while expect_to_lift_and_save(edit model) is some(lifted) { rounds += Int(lifted > 0) }
  rounds
}

test "a saved layout is what the report promised, however often it's saved" (seed: u64)
    with scenarios {
  set_time_limit(120s)
  with_tool(() => { _ = expect_to_repeat(seed, has_own_lines: false) })
}

test "the model's layouts are often lifted and saved more than once" with scenarios {
  set_time_limit(120s)
  with_tool(() => {
    var rounds = List<Int>()
    for seed in 0..60 {
      rounds.push(expect_to_repeat(u64(seed), has_own_lines: false))
    }

    expect rounds.count(count => count >= 1) >= 20 and rounds.count(count => count >= 2) >= 5
  })
}

test "a saved layout with own lines is what the report promised too" (seed: u64) with scenarios {
  set_time_limit(120s)
  with_tool(() => { _ = expect_to_repeat(seed, has_own_lines: true) })
}

test "the model's layouts with own lines often lift, and often lay borrowed pieces" with scenarios {
  set_time_limit(120s)
  with_tool(() => {
    var lifting = 0, borrowing = 0
    for seed in 0..60 {
      lifting += Int(expect_to_repeat(u64(seed), has_own_lines: true) > 0)
      borrowing += Int(read_file("track") is some(track) and track.contains("# borrowed"))
    }

    expect lifting >= 10 and borrowing >= 10
  })
}
