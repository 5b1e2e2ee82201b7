// The lemmas that tie a match in the text to a run of slots.
part of slots

// Whether `text[start..end]` is empty or cuts no block in two.
pub spec fn is_whole_blocks(text: Str, start: Int, end: Int) -> Bool {
  0 <= start <= end < text.size
    and (start == end
      or (text[end] == '\n' and (start == 0 or text[start - 1] == '\n' or text[start] == '\n')))
}

pub spec fn is_run_at(slots: [Slot], at: Int, phrase: Phrase) -> Bool {
  0 <= at < slots.size - phrase.size
    and every offset, pattern in phrase { pattern.accepts(slots[at + offset].key) }
}

pub spec fn is_span_at(slots: [Slot], at: Int, count: Int, span: Span) -> Bool {
  0 <= at < at + count <= slots.size
    and span.start == slots[at].start
    and span.end == slots[at + count - 1].end
}

// Whether each slot is a gap or a word that `text[start..end]` spells there, in order, and the last
// is a gap.
pub spec fn are_placed(slots: [Slot], text: Str, start: Int, end: Int) -> Bool {
  (slots.is_empty() or slots[slots.size - 1].key.is_empty()) and every at, slot in slots {
    start <= slot.start <= slot.end <= end
      and (slot.key.is_empty() or words.spells(text, slot.start, slot.end, slot.key))
      and every earlier in 0..at { slots[earlier].end <= slot.start }
  }
}

proof fn block_is_placed(text: Str, start: Int, end: Int) {
  claim are_placed(block_slots(text, start, end), text, start, end)
}

pub proof fn slots_are_placed(text: Str, start: Int, end: Int) {
  decreases end - start + 1
  claim are_placed(slots_in(text, start, end), text, start, end)

  if 0 <= start <= end <= text.size {
    block_end = start + text.bytes[start..end].find_or_end('\n')
    block_is_placed(text, start, block_end)
    slots_are_placed(text, block_end + 1, end)
  }
}

pub proof fn run_is_match(text: Str, start: Int, end: Int, at: Int, phrase: Phrase, span: Span) {
  decreases end - start + 1
  require is_whole_blocks(text, start, end)
  require is_run_at(slots_in(text, start, end), at, phrase)
  require is_span_at(slots_in(text, start, end), at, phrase.size, span)
  claim is_match(text, phrase, span)

  block_end = start + text.bytes[start..end].find_or_end('\n')
  own = block_slots(text, start, block_end)
  if at < own.size {
    block = Span { start, end: block_end }
    prove is_block(text, block)
    prove if at + phrase.size >= own.size {
      phrase[own.size - 1 - at].accepts(own[own.size - 1].key)
    }

    prove is_match_at(text, block, at, phrase, span)
  } else {
    run_is_match(text, block_end + 1, end, at - own.size, phrase, span)
  }
}

proof fn match_in_block_is_run(
  text: Str,
  start: Int,
  end: Int,
  block: Span,
  place: Int,
  phrase: Phrase,
  span: Span,
) {
  decreases end - start + 1
  require is_whole_blocks(text, start, end), start <= span.start, span.end <= end
  require is_block(text, block), is_match_at(text, block, place, phrase, span)
  claim any at in 0..slots_in(text, start, end).size {
    is_run_at(slots_in(text, start, end), at, phrase)
      and is_span_at(slots_in(text, start, end), at, phrase.size, span)
  }

  slots = slots_in(text, start, end)
  block_end = start + text.bytes[start..end].find_or_end('\n')
  own = block_slots(text, start, block_end)
  prove block.start <= span.start < span.end <= block.end
  if span.start < block_end {
    prove block.start == start and block.end == block_end
    prove is_run_at(slots, place, phrase) and is_span_at(slots, place, phrase.size, span)
  } else {
    rest = slots_in(text, block_end + 1, end)
    match_in_block_is_run(text, block_end + 1, end, block, place, phrase, span)
    prove every at in 0..rest.size {
      if is_run_at(rest, at, phrase) and is_span_at(rest, at, phrase.size, span) {
        is_run_at(slots, at + own.size, phrase)
          and is_span_at(slots, at + own.size, phrase.size, span)
      }
    }
  }
}

pub proof fn match_is_run(text: Str, start: Int, end: Int, phrase: Phrase, span: Span) {
  require is_whole_blocks(text, start, end), start <= span.start, span.end <= end
  require is_match(text, phrase, span)
  claim any at in 0..slots_in(text, start, end).size {
    is_run_at(slots_in(text, start, end), at, phrase)
      and is_span_at(slots_in(text, start, end), at, phrase.size, span)
  }

  prove every block: Span {
    every place in 0..words_at(text, block.start, block.end).size {
      if is_block(text, block) and is_match_at(text, block, place, phrase, span) {
        any at in 0..slots_in(text, start, end).size {
          is_run_at(slots_in(text, start, end), at, phrase)
            and is_span_at(slots_in(text, start, end), at, phrase.size, span)
        }
      }
    }
  } by {
    match_in_block_is_run(text, start, end, block, place, phrase, span)
  }
}

// A match is some text, all in one block.
pub proof fn match_is_in_one_block(text: Str, phrase: Phrase, span: Span) {
  require is_match(text, phrase, span)
  claim span.start < span.end < text.size and every at in span.start..span.end { text[at] != '\n' }
}

pub proof fn slot_is_word(text: Str, start: Int, end: Int, at: Int, span: Span) {
  decreases end - start + 1
  require is_whole_blocks(text, start, end)
  require is_span_at(slots_in(text, start, end), at, 1, span)
  require not slots_in(text, start, end)[at].key.is_empty()
  claim is_word(text, span)

  block_end = start + text.bytes[start..end].find_or_end('\n')
  own = block_slots(text, start, block_end)
  if at < own.size {
    prove is_block(text, Span { start, end: block_end })
    prove span.start == start + words_at(text, start, block_end)[at].span.start
  } else {
    slot_is_word(text, block_end + 1, end, at - own.size, span)
  }
}
