// Reads a .txt file, whose only markup is the line under a heading.
import unicode
import ./pages { Line, Margin, Page, RichText }
import ./source_lines
import ./words { Span }

const min_underline = 3

pub fn parse(path: Str, source: Str) -> Page {
  lines = source_lines.split(source)
  var page = Page(path), at = 0, blank_rows = 0, is_after_heading = false
  while at < lines.size {
    if is_blank(lines[at]) {
      blank_rows += 1
      at += 1
    } else if heading_level(lines, at) is some(level) {
      title = RichText { text: unicode.trim(lines[at]) }
      page.add_block(:heading(level), title, Margin {}, max(blank_rows, 1))
      (at, blank_rows, is_after_heading) = (at + 2, 0, true)
    } else {
      end = paragraph_end(lines, at)
      if is_after_heading { blank_rows = max(blank_rows, 1) }
      page.add_block(:verbatim, paragraph(lines[at..end]), Margin {}, blank_rows)
      (at, blank_rows, is_after_heading) = (end, 0, false)
    }
  }

  page
}

fn is_blank(line: Str) -> Bool { unicode.trim(line).is_empty() }

fn has_word(line: Str) -> Bool { not words.split(line).is_empty() }

// A rule under a paragraph's last line doesn't make that line a heading.
fn heading_level(lines: [Text], at: Size) -> Int? {
  level = try underline_level(try lines.get(at + 1))
  if has_word(lines[at]) and (at == 0 or not has_word(lines[at - 1])) { level } else { none }
}

fn underline_level(line: Str) -> Int? {
  marks = unicode.trim(line)
  if marks.size < min_underline or marks.bytes.any(byte => byte != marks[0]) { return none }
  match marks[0] {
    '=' => 1
    '-' => 2
    '~' => 3
    else => none
  }
}

fn paragraph_end(lines: [Text], start: Size) -> Size {
  var end = start + 1
  while end < lines.size and not is_blank(lines[end]) and heading_level(lines, end) is none {
    end += 1
  }

  end
}

// The lines are joined by one space and without their indents, which is how an excerpt shows them.
fn paragraph(lines: [Text]) -> RichText {
  var rich = RichText { text: "" }
  for line in lines {
    if not rich.text.is_empty() { rich.text.push(' ') }
    indent = line.skip(0, " ")
    start = rich.text.size
    rich.text.add(line[indent..])
    rich.lines.push(Line { span: Span { start, end: rich.text.size }, indent })
  }

  rich
}
