// The lemmas about how an excerpt reads on the screen.
part of excerpts

proof fn block_is_unchanged(text: [u8]) {
  require not text.has('\n')
  claim with_breaks(text) == text
}

pub proof fn replace_marks_breaks(text: [u8]) {
  decreases text.size
  claim text.replace("\n".bytes, block_break.bytes) == with_breaks(text)

  if text.find_bytes("\n".bytes) is some(at) {
    prove every earlier in 0..at {
      not appears_at(text, "\n".bytes, earlier) and text[earlier] != '\n'
    }

    replace_marks_breaks(text[at + 1..])
    prove text == text[..at] + ['\n'] + text[at + 1..]
  }
}

// What lies within one block is shown as it's written.
pub proof fn shown_has(text: [u8], piece: Span, found: Span) {
  require piece.covers(found), piece.end < text.size
  require every at in found.start..found.end { text[at] != '\n' }

  claim shown(text, piece).contains(text[found.start..found.end])

  (before, within, after) =
    (text[piece.start..found.start], text[found.start..found.end], text[found.end..piece.end])
  block_is_unchanged(within)

  // The piece has the match in its middle, where nothing is changed.
  prove text[piece.start..piece.end] == before + within + after
}
