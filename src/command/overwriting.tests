// Which files --svg and --save may replace, and which they refuse to.
import file_details
import random
import server/scenarios { CommandResult, main_host, read_file, run_command, write_file }
import ../model { model_with_holes }
import ../samples { wooden }
import ./harness { refusal, with_tool }

test "the picture is saved, but never over the layout" with scenarios {
  with_tool(() => {
    expect run_command("oval --svg oval.svg") == run_command("oval")
    expect read_file("oval.svg") is some(picture) and picture.starts_with("<svg ")
    expect run_command("oval --svg ./oval") == refusal("--svg would overwrite the layout")
    expect read_file("oval") is some(layout) and layout.starts_with("piece A")

    lost = run_command("circle --svg no/folder.svg")
    expect lost.exit_code == 3 and lost.stderr.starts_with("toytrack: the picture wasn't saved")
  })
}

test "no run changes the layout, however it's read and the output is named" with scenarios {
  with_tool(() => {
    layout = read_file("oval") else panic("with_tool writes it")
    main_host().edit_disk(disk => {
      with Fs, Disk, FileInfo, FileControl = edit disk {
        file_details.make_symlink("oval", "link")
        file_details.make_hard_link("oval", "twin")
      }
    })

    file = each("", "oval", "link", "twin")
    input = if file.is_empty() { layout } else { "" }
    option = each("--svg", "--save")
    result = run_command("{file} {option} {each("oval", "./oval", "link", "twin")}", input)
    expect read_file("oval") == layout
    expect result == refusal("{option} would overwrite the layout")
  })
}

test "a copy of a named layout isn't replaced" with scenarios {
  with_tool(() => {
    write_file("spare_copy", read_file("oval") else panic("with_tool writes it"))
    option = each("--svg", "--save")
    expect run_command("oval {option} spare_copy") == refusal("{option} would overwrite the layout")
  })
}

test "an earlier picture is replaced, even if it's as long as the layout" with scenarios {
  with_tool(() => {
    layout = read_file("oval") else panic("with_tool writes it")
    write_file("oval.svg", "x".repeat(each(0, layout.size, layout.size + 1)))
    expect run_command("--svg oval.svg", input: layout).exit_code == 1
    expect read_file("oval.svg") is some(picture) and picture.starts_with("<svg ")
  })
}

test "a layout that's piped in with a box of spares isn't replaced" with scenarios {
  oval = """
    # My oval, with one straight missing.
    piece A straight 144
    piece E curve 202 left flips
    lay A 4*E:left
    skip A
    lay 4*E:left

    """
  with_tool(() => {
    write_file("oval", oval)
    option = each("--svg", "--save")
    expect run_command("--no-sketch {option} oval", input: oval + "spare A\n")
      == refusal("{option} would overwrite the layout")
    expect run_command("oval --no-sketch") == CommandResult {
      exit_code: 1,
      stdout: """
        The layout doesn't close: 9 pieces, 8 joints, 2 open ends.

        Ends that meet:
          1a=9b  1b=2a  2b=3a  3b=4a  4b=5a  6b=7a  7b=8a  8b=9a

        Open ends:
          5b: peg of E at (144, 404), facing west
          6a: socket of E at (0, 404), facing east

        Gaps:
          5b to 6a: 144 mm apart
            exactly -144 mm east and 0 mm north

        The spares make no bridge of up to 8 pieces.

        """,
    }
  })
}

// Cuts a layout into files, anywhere. Some may be empty.
fn parts_of(layout: Str, edit rng: random.Rng) -> List<Text> {
  var parts = List<Text>(), rest = layout
  for _ in 0..rng.between(0, 3) {
    size = rng.between(0, rest.size)
    parts.push(rest[..size])
    rest = rest[size..]
  }

  parts.push(rest)
  parts
}

test "no file that's piped in is replaced, whatever comes with it" (seed: u64) with scenarios {
  var rng = random.new(seed)
  newline = ["\n", "\r\n"][rng.below(2)]
  parts = parts_of(model_with_holes(seed).file.replace("\n", newline), edit rng)
  option = ["--svg", "--save"][rng.below(2)]
  with_tool(() => {
    for part in parts.filter(part => not part.is_empty()) {
      write_file("part", part)
      expect run_command("-n 1 {option} part", input: parts.join(""))
        == refusal("{option} would overwrite the layout")
      expect read_file("part") == part
    }
  })
}

test "part of a layout is replaced if it's empty, is broken up, or wasn't piped" with scenarios {
  with_tool(() => {
    layout = read_file("oval") else panic("with_tool writes it")
    (file, earlier) = each(("", ""), ("", wooden + "spare A1 2*A2\n"), ("oval", wooden))
    write_file("out", earlier)
    input = if file.is_empty() { layout } else { "" }
    expect run_command("{file} {each("--svg", "--save")} out", input) == run_command("oval")
    expect read_file("out") is some(saved) and saved != earlier
  })
}

test "the picture and the new layout can't share a file, even one that's new" with scenarios {
  with_tool(() => {
    earlier: Text? = each(none, "an earlier one")
    if earlier is some(text) { write_file("out", text) }
    main_host().edit_disk(disk => {
      with Fs, Disk, FileInfo, FileControl = edit disk { file_details.make_symlink("out", "link") }
    })

    result = run_command("oval --svg {each("out", "link")} --save {each("out", "./out", "link")}")
    expect result == refusal("--svg and --save name the same file") and read_file("out") == earlier
  })
}
