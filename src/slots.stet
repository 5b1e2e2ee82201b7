// What the index has to hold for a page's text. Only claims use this.
import ./words { Word }

// What the index should have at one position: a word and where it's written, or an empty gap.
pub spec data Slot { key: [u8], start: Int, end: Int }

// The slots of `text[start..end]`, a block at a time. A block ends at a line break.
pub spec fn slots_in(text: Str, start: Int, end: Int) -> [Slot] {
  decreases end - start + 1

  if not 0 <= start <= end <= text.size { return [] }
  block_end = start + text.bytes[start..end].find_or_end('\n')
  block_slots(text, start, block_end) + slots_in(text, block_end + 1, end)
}

// A block that has any words is followed by a gap.
pub spec fn block_slots(text: Str, start: Int, end: Int) -> [Slot] {
  found = words_at(text, start, end)
  if found.is_empty() { return [] }
  found.map(word => Slot {
    key: word.key.bytes,
    start: start + word.span.start,
    end: start + word.span.end,
  }) + [Slot { key: [], start: end, end }]
}

spec fn words_at(text: Str, start: Int, end: Int) -> [Word] {
  if not 0 <= start <= end <= text.size { return [] }
  block = text.slice(start, end) else return []
  words.split(block)
}
