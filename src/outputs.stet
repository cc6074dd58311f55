// The files that --svg and --save name, and the guard that keeps them from replacing the layout or
// each other. A claim in main.stet says that nothing is saved without that guard.
import file_details
import io
import ./input { Input }
import ./outcome { Failure, bad_input, lost_output }

pub table Output | option: Str | noun: Str {
  picture        | "--svg"     | "picture"
  new_layout     | "--save"    | "layout"
}

pub data Outputs { picture: Path?, new_layout: Path? }

// Call this before anything is printed, so that a run that's refused has no report.
pub fn Outputs.refuse_overwrites(self, input: Input) {
  if @picture is some(path) { refuse_if_layout(:picture, path, input) }
  if @new_layout is some(path) { refuse_if_layout(:new_layout, path, input) }
  if @picture is some(first) and @new_layout is some(second) {
    is_shared = name_one_file(first, second) catch e { fail unsaved(:new_layout, e) }
    if is_shared { fail bad_input("--svg and --save name the same file") }
  }
}

fn refuse_if_layout(output: Output, path: Path, input: Input) {
  is_layout = holds_layout(path, input) catch e { fail unsaved(output, e) }
  if is_layout { fail bad_input("{output.option} would overwrite the layout") }
}

fn holds_layout(path: Path, input: Input) -> Bool {
  if input.file is some(file) and io.is_same_file(file.path(), path) { return true }
  stat = io.stat(path) else return false
  if stat.kind is not :file { return false }
  if input.is_piped {
    is_part_of(path, stat.size, input.text)
  } else {
    is_copy_of(path, stat.size, input.text)
  }
}

// Piped text may have come from any files, so each that appears whole in it is kept.
fn is_part_of(path: Path, file_size: Int, text: [u8]) -> Bool {
  1 <= file_size <= text.size and text.contains(io.read(path))
}

fn is_copy_of(path: Path, file_size: Int, text: [u8]) -> Bool {
  file_size == text.size and io.read(path) == text
}

// The file needn't exist yet, and a save would follow a link to it even then.
fn name_one_file(first: Path, second: Path) -> Bool {
  one = file_details.resolve_link(first)
  other = file_details.resolve_link(second)
  io.is_same_file(one, other) or (io.is_within(one, other) and io.is_within(other, one))
}

pub fn Output.save(self, path: Path, text: Str) {
  io.save(path, text) catch e { fail unsaved(self, e) }
}

fn unsaved(output: Output, reason: io.Error) -> Failure {
  lost_output("the {output.noun} wasn't saved: {reason}")
}
