// Layouts for the other modules' tests.
import ./layout { Layout }
import ./reader

// A wooden set. The lines that follow it start at line 8.
pub const wooden = """
  piece A straight 144
  piece A1 straight 108
  piece A2 straight 54
  piece D straight 216
  piece E curve 202 left flips
  piece L switch straight 144 curve 202 left
  piece M switch straight 144 curve 202 left ends peg socket socket

  """

// Parses these lines, with semicolons between them, after the wooden set.
pub fn wooden_layout(lines: Str) -> Layout { reader.parse(wooden + lines.replace(";", "\n")) }
