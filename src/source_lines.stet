// Splits a file into lines, for both of the readers.

const tab_width = 4

// Each line is safe to put on one row, and has no space at its end. In a file that has no LF, each
// CR ends a line.
pub fn split(source: Str) -> List<Text> {
  if not source.has('\n') and source.has('\r') { return split(source.replace("\r", "\n")) }
  source.trim_prefix("\u{feff}").lines().map(line => with_plain_spaces(line))
}

// Expands tabs, and turns the other characters that could break a row into spaces.
fn with_plain_spaces(line: Str) -> Text {
  var plain = "", column = 0
  for char in line.chars {
    if char == '\t' {
      spaces = tab_width - column % tab_width
      plain.add(" ".repeat(spaces))
      column += spaces
    } else {
      is_break = char is '\n'..='\r' | '\u{85}' | '\u{2028}' | '\u{2029}'
      plain.push_char(if is_break { ' ' } else { char })
      column += 1
    }
  }

  plain.trim_end()
}
