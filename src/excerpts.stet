// Cuts a short piece out of a section, to show a match with the words around it.
part proofs/excerpts

import unicode
import ./pages { Page }
import ./words { Span }

// What to draw where one block ends and the next begins, so that they don't read as one sentence.
pub const block_break = " · "

// What to draw where an excerpt cuts a block.
pub const ellipsis = "…"

const spaces = ascii_set(" \n")

// `text` is the page's text at `span`.
pub data Excerpt { span: Span, text: Str }

// How the `piece` of a page's text has to read on the screen.
pub spec fn shown(text: [u8], piece: Span) -> [u8] {
  if piece.end >= text.size { return [] }
  (if piece.start == 0 or text[piece.start - 1] == '\n' { [] } else { ellipsis.bytes })
    + with_breaks(text[piece.start..piece.end])
    + (if text[piece.end] == '\n' { [] } else { ellipsis.bytes })
}

pub spec fn with_breaks(text: [u8]) -> [u8] {
  text.flat_map(byte => if byte == '\n' { block_break.bytes } else { [byte] })
}

// Returns about `columns` of `section`, around `found`. A match that's wider than that is kept
// whole.
pub fn around(page: Page, section: Span, found: Span, columns: Size) -> Excerpt {
  proved require section.covers(found) and section.end <= page.text.size
  claim result.text.bytes == page.text.bytes[result.span.start..result.span.end]
  claim section.start <= result.span.start and result.span.end <= section.end
  claim result.span.start <= found.start and found.end <= result.span.end

  before = page.text[max(section.start, page.line_start(found.start))..found.start]
  after = page.text[found.end..section.end]
  room = columns - width_of(page.text_at(found))

  // What follows a match matters more, so it has the first call on three quarters of the room.
  reserved = width_of(tail(after, room - room / 4))
  kept_before = lead(before, room - reserved)
  kept_after = tail(after, room - width_of(kept_before))
  span = Span { start: found.start - kept_before.size, end: found.end + kept_after.size }
  Excerpt { span, text: page.text_at(span) }
}

// Returns the end of `before`. If it doesn't all fit, it starts at a sentence or a word if it can.
fn lead(before: Str, columns: Int) -> Str {
  claim result.size <= before.size

  var rest = before, used = 0
  while rest.next_back() is some(char) {
    used += width(char)
    kept = before[rest.size + char.utf8_size()..]
    if used > columns {
      return kept.cut_text(". ").1
        else (if char.is_space() { kept } else { kept.cut_in(spaces).1 else kept })
    }
  }

  before.trim_start()
}

// Returns the start of `after`, ending at a word's end if there's one.
fn tail(after: Str, columns: Int) -> Str {
  claim result.size <= after.size

  var used = 0, word_end: Size? = none
  for (at, char) in unicode.char_indices(after) {
    if char.is_space() { word_end = at }
    used += width(char)
    if used > columns { return after[..word_end else at] }
  }

  after
}

fn width(char: Char) -> Int {
  match char {
    '\n' => block_break.char_count()
    '\u{0}'..='\u{1f}' | '\u{7f}'..='\u{9f}' => 1  // A control character is drawn as ?.
    else => unicode.char_width(char)
  }
}

fn width_of(text: Str) -> Int { text.char_list().sum(char => width(char)) }
