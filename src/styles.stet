// How things look. Each meaning that has a color also has a look without one, for NO_COLOR.
import extra/tui { Run, Style, StyledRange }
import ./words { Span }

pub const plain = Style {}
pub const muted = Style { dim: true }
pub const strong = Style { bold: true }
pub const accent = Style { color: :cyan, bold: true }
pub const notice = Style { color: :yellow }
pub const found = Style { color: :yellow, bold: true, underline: true }
pub const focused_match = Style { color: :yellow, bold: true, reverse: true }
pub const link = Style { color: :cyan, underline: true }
pub const focused_link = Style { color: :cyan, reverse: true }
pub const code = Style { color: :green }

pub fn over(span: Span, style: Style) -> StyledRange {
  StyledRange { start: span.start, end: span.end, style }
}

// Returns `text`, which its page has at `span`, in this style and with the `matches` picked out.
pub fn with_matches(text: Str, span: Span, style: Style, matches: [Span]) -> List<Run> {
  var ranges: List<StyledRange> = [over(span, style)]
  for matched in matches { ranges.push(over(matched, found)) }
  tui.styled_runs(text, ranges, span.start)
}
