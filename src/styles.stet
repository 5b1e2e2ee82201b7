// How things look. Each meaning that has a color also has a look without one, for NO_COLOR.
import extra/tui { Style }

pub const plain = Style {}
pub const muted = Style { dim: true }
pub const strong = Style { bold: true }
pub const accent = Style { color: :cyan, bold: true }
pub const notice = Style { color: :yellow }
pub const found = Style { color: :yellow, bold: true, underline: true }
