// How things look. Each meaning that has a color also has a look without one, for NO_COLOR.
import extra/tui { Style, StyledRange }
import ./words { Span }

pub const plain = Style {}
pub const muted = Style { dim: true }
pub const strong = Style { bold: true }
pub const accent = Style { color: :cyan, bold: true }
pub const notice = Style { color: :yellow }
pub const found = Style { color: :yellow, bold: true, underline: true }
pub const focused_match = Style { color: :yellow, bold: true, reverse: true }
pub const link = Style { color: :cyan, underline: true }
pub const focused_link = Style { color: :cyan, reverse: true }
pub const code = Style { color: :green }

pub fn over(span: Span, style: Style) -> StyledRange {
  StyledRange { start: span.start, end: span.end, style }
}
