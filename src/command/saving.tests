// The layout that --save writes, and how it reads back.
import server/scenarios { CommandResult, read_file, run_command, write_file }
import ../model { model_with_holes, model_with_strays }
import ../samples { wooden }
import ./against_model { expect_to_lift_and_save }
import ./harness { refusal, with_tool }

test "the layout is saved with the suggestion taken, and the report is the same" with scenarios {
  with_tool(() => {
    expect run_command("oval --save fixed --svg oval.svg") == run_command("oval")
    expect read_file("fixed")
      == wooden + "lay 4*E:left D 4*E:left\nfrom 1a lay A1 2*A2  # joins 9b\n"
    expect read_file("oval.svg") is not none and run_command("fixed").exit_code == 0

    lost = run_command("oval --save no/folder")
    expect lost.exit_code == 3 and lost.stderr.starts_with("toytrack: the layout wasn't saved")
  })
}

test "a borrowed piece that's laid is saved as owned, and the layout then closes" with scenarios {
  oval = """
    piece A straight 144
    piece E curve 202 left flips
    own 3*A 8*E
    lay 2*A 4*E:left
    skip 2*A
    lay 4*E:left
    spare 2*A  # borrowed

    """
  report = """
    The layout doesn't close: 10 pieces, 9 joints, 2 open ends.

    Ends that meet:
      1a=10b  1b=2a  2b=3a  3b=4a  4b=5a  5b=6a  7b=8a  8b=9a
      9b=10a

    Open ends:
      6b: peg of E at (288, 404), facing west
      7a: socket of E at (0, 404), facing east

    Gaps:
      6b to 7a: 288 mm apart
        exactly -288 mm east and 0 mm north

    Bridges, if you build just one:
      6b to 7a (1 way)
        from 6b lay 2*A

    Suggestion:
      from 6b lay 2*A  # joins 7a
      That takes 2 pieces, and closes the layout exactly.
      Still spare after that: A

    """
  closed = """
    The layout closes exactly: 12 pieces, 12 joints, 0 open ends.

    Ends that meet:
      1a=10b  1b=2a  2b=3a  3b=4a  4b=5a  5b=6a  6b=11a  7a=12b
      7b=8a  8b=9a  9b=10a  11b=12a

    """
  with_tool(() => {
    write_file("oval", oval)
    expect run_command("oval --no-sketch --save next")
      == CommandResult { exit_code: 1, stdout: report }
    expect read_file("next") == oval.trim_suffix("spare 2*A  # borrowed\n") + """
      from 6b lay 2*A  # joins 7a
      own A  # borrowed, and now laid
      spare A

      """
    expect run_command("next --no-sketch") == CommandResult { exit_code: 0, stdout: closed }
    expect run_command("oval --svg out --save ./out")
      == refusal("--svg and --save name the same file")
    expect read_file("out") is none
  })
}

test "with no suggestion, nothing is saved" with scenarios {
  with_tool(() => {
    write_file("fixed", "an earlier one")
    arguments = each("circle", "oval -n 2")
    expect run_command("{arguments} --save fixed") == CommandResult {
      ..run_command(arguments),
      stderr: "toytrack: there's no suggestion, so nothing was saved for --save\n",
    }

    expect read_file("fixed") == "an earlier one"
  })
}

// Saves a drawn layout until there's no suggestion. Returns how many rounds lifted something.
fn expect_to_repeat(seed: u64, has_own_lines: Bool) -> Int {
  // Strays are often lifted, and plain holes take more of the spares, such as borrowed ones.
  is_plain = has_own_lines and seed % 2 == 1
  var model = if is_plain { model_with_holes(seed) } else { model_with_strays(seed) }, rounds = 0
  write_file("track", if has_own_lines { model.file_with_own_lines(~seed) } else { model.file })
  while expect_to_lift_and_save(edit model) is some(lifted) { rounds += Int(lifted > 0) }
  rounds
}

test "a saved layout is what the report promised, however often it's saved" (seed: u64)
    with scenarios {
  set_time_limit(120s)
  with_tool(() => { _ = expect_to_repeat(seed, has_own_lines: false) })
}

test "the model's layouts are often lifted and saved more than once" with scenarios {
  set_time_limit(120s)
  with_tool(() => {
    var rounds = List<Int>()
    for seed in 0..60 {
      rounds.push(expect_to_repeat(u64(seed), has_own_lines: false))
    }

    expect rounds.count(count => count >= 1) >= 20 and rounds.count(count => count >= 2) >= 5
  })
}

test "a saved layout with own lines is what the report promised too" (seed: u64) with scenarios {
  set_time_limit(120s)
  with_tool(() => { _ = expect_to_repeat(seed, has_own_lines: true) })
}

test "the model's layouts with own lines often lift, and often lay borrowed pieces" with scenarios {
  set_time_limit(120s)
  with_tool(() => {
    var lifting = 0, borrowing = 0
    for seed in 0..60 {
      lifting += Int(expect_to_repeat(u64(seed), has_own_lines: true) > 0)
      borrowing += Int(read_file("track") is some(track) and track.contains("# borrowed"))
    }

    expect lifting >= 10 and borrowing >= 10
  })
}
