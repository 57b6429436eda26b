// How things look. Terms differ by more than their colors, for a terminal that has none.
import extra/tui { Style }
import ./marks { Kind }

pub const bar = Style { reverse: true }
pub const notice = Style { color: :yellow, bold: true }
pub const hint = Style { color: :cyan }

pub table of_mark(kind: Kind) -> Style {
  :name         => Style { bold: true }
  :general_use  => Style { color: :cyan, underline: true }
  :local_use    => Style { color: :green, underline: true, italic: true }
  :circular_use => Style { color: :magenta, underline: true, bold: true }
  :undefined    => Style { color: :red, bold: true, italic: true }
}
