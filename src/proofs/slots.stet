// The lemmas that tie a match in the text to a run of slots.
part of slots

// Whether `text[start..end]` is empty or cuts no block in two.
pub spec fn is_whole_blocks(text: Str, start: Int, end: Int) -> Bool {
  0 <= start <= end < text.size
    and (start == end
      or (text[end] == '\n' and (start == 0 or text[start - 1] == '\n' or text[start] == '\n')))
}

pub spec fn is_run_at(slots: [Slot], at: Int, phrase: Phrase) -> Bool {
  0 <= at < slots.size - phrase.size
    and every offset, pattern in phrase { pattern.accepts(slots[at + offset].key) }
}

pub spec fn is_span_at(slots: [Slot], at: Int, count: Int, span: Span) -> Bool {
  0 <= at < at + count <= slots.size
    and span.start == slots[at].start
    and span.end == slots[at + count - 1].end
}

// Whether each slot is a gap or a word that `text[start..end]` spells there, in order, and the last
// is a gap.
pub spec fn are_placed(slots: [Slot], text: Str, start: Int, end: Int) -> Bool {
  (slots.is_empty() or slots[slots.size - 1].key.is_empty()) and every at, slot in slots {
    start <= slot.start <= slot.end <= end
      and (slot.key.is_empty() or words.spells(text, slot.start, slot.end, slot.key))
      and every earlier in 0..at { slots[earlier].end <= slot.start }
  }
}

pub proof fn slots_are_placed(text: Str, start: Int, end: Int) {
  decreases end - start + 1
  claim are_placed(slots_in(text, start, end), text, start, end)

  if 0 <= start <= end <= text.size {
    block_end = start + text.bytes[start..end].find_or_end('\n')
    slots_are_placed(text, block_end + 1, end)
  }
}

pub proof fn run_is_match(text: Str, start: Int, end: Int, at: Int, phrase: Phrase, span: Span) {
  decreases end - start + 1
  require is_whole_blocks(text, start, end)
  require is_run_at(slots_in(text, start, end), at, phrase)
  require is_span_at(slots_in(text, start, end), at, phrase.size, span)
  claim is_match(text, phrase, span)

  block_end = start + text.bytes[start..end].find_or_end('\n')
  own = block_slots(text, start, block_end)

  // No pattern accepts a gap, so a run that starts in the first block ends in it too.
  if at >= own.size {
    run_is_match(text, block_end + 1, end, at - own.size, phrase, span)
  }
}

pub proof fn match_is_run(text: Str, start: Int, end: Int, phrase: Phrase, span: Span) {
  require is_whole_blocks(text, start, end), start <= span.start, span.end <= end
  require is_match(text, phrase, span)
  claim any at in 0..slots_in(text, start, end).size {
    is_run_at(slots_in(text, start, end), at, phrase)
      and is_span_at(slots_in(text, start, end), at, phrase.size, span)
  }
}

// A match is some text, all in one block.
pub proof fn match_is_in_one_block(text: Str, phrase: Phrase, span: Span) {
  require is_match(text, phrase, span)
  claim span.start < span.end < text.size and every at in span.start..span.end { text[at] != '\n' }
}

pub proof fn slot_is_word(text: Str, start: Int, end: Int, at: Int, span: Span) {
  decreases end - start + 1
  require is_whole_blocks(text, start, end)
  require is_span_at(slots_in(text, start, end), at, 1, span)
  require not slots_in(text, start, end)[at].key.is_empty()
  claim is_word(text, span)

  block_end = start + text.bytes[start..end].find_or_end('\n')
  own = block_slots(text, start, block_end)
  if at >= own.size { slot_is_word(text, block_end + 1, end, at - own.size, span) }
}
