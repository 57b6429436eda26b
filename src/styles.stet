// How things look. Terms differ by more than their colors, for a terminal that has none.
import extra/tui { Color, Style }
import ./marks { Kind }
import ./unfolding { Piece }

pub const bar = Style { reverse: true }
pub const notice = Style { color: :yellow, bold: true }
pub const muted = Style { dim: true }
pub const hint = Style { color: :cyan }
pub const changed = Style { color: :green, bold: true, underline: true }

pub table of_mark(kind: Kind) -> Style {
  :name         => Style { bold: true }
  :general_use  => Style { color: :cyan, underline: true }
  :local_use    => Style { color: :green, underline: true, italic: true }
  :circular_use => Style { color: :magenta, underline: true, bold: true }
  :undefined    => Style { color: :red, bold: true, italic: true }
}

const level_colors: [Color; 3] = [:yellow, :green, :cyan]

pub fn of_piece(piece: Piece) -> Style {
  style = Style {
    color: level_colors[(piece.level - 1).floor_mod(level_colors.size)],
    italic: true,
  }

  match piece.role {
    :wording => style
    :term => Style { ..style, underline: true }
    :bracket => Style { ..style, italic: false, bold: true }
    :circle => Style { color: :magenta, bold: true }
  }
}
