// What it means for a page's text to match a phrase, and what the index has to hold for that text.
// Only claims use this.
part proofs/slots

import ./index { Phrase }
import ./words { Span, Word }

// Whether `span` runs from the first to the last of some words that are next to each other in one
// block of `text`, and that fit `phrase` in its order.
pub spec fn is_match(text: Str, phrase: Phrase, span: Span) -> Bool {
  any block: Span {
    is_block(text, block) and any place in 0..words_at(text, block.start, block.end).size {
      is_match_at(text, block, place, phrase, span)
    }
  }
}

pub spec fn has_match(text: Str, within: Span, phrase: Phrase) -> Bool {
  opaque
  any span: Span { within.covers(span) and is_match(text, phrase, span) }
}

// Whether `span` is one whole word of one of the blocks of `text`.
pub spec fn is_word(text: Str, span: Span) -> Bool {
  any block: Span {
    is_block(text, block) and any word in words_at(text, block.start, block.end) {
      span.start == block.start + word.span.start and span.end == block.start + word.span.end
    }
  }
}

spec fn is_block(text: Str, block: Span) -> Bool {
  block.end < text.size
    and (block.start == 0 or text[block.start - 1] == '\n')
    and (every at in block.start..block.end { text[at] != '\n' })
    and text[block.end] == '\n'
}

spec fn is_match_at(text: Str, block: Span, place: Int, phrase: Phrase, span: Span) -> Bool {
  found = words_at(text, block.start, block.end)
  0 <= place <= found.size - phrase.size
    and (every offset, pattern in phrase { pattern.accepts(found[place + offset].key.bytes) })
    and span.start == block.start + found[place].span.start
    and span.end == block.start + found[place + phrase.size - 1].span.end
}

// What the index should have at one position: a word and where it's written, or an empty gap.
pub spec data Slot { key: [u8], start: Int, end: Int }

// The slots of `text[start..end]`, a block at a time. A block ends at a line break.
pub spec fn slots_in(text: Str, start: Int, end: Int) -> [Slot] {
  decreases end - start + 1

  if not 0 <= start <= end <= text.size { return [] }
  block_end = start + text.bytes[start..end].find_or_end('\n')
  block_slots(text, start, block_end) + slots_in(text, block_end + 1, end)
}

// A block that has any words is followed by a gap.
pub spec fn block_slots(text: Str, start: Int, end: Int) -> [Slot] {
  found = words_at(text, start, end)
  if found.is_empty() { return [] }
  found.map(word => Slot {
    key: word.key.bytes,
    start: start + word.span.start,
    end: start + word.span.end,
  }) + [Slot { key: [], start: end, end }]
}

spec fn words_at(text: Str, start: Int, end: Int) -> [Word] {
  if not 0 <= start <= end <= text.size { return [] }
  block = text.slice(start, end) else return []
  words.split(block)
}
