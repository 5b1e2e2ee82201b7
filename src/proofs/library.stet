// The lemmas that tie the index's positions to the pages' text.
part of library

// Whether the positions `first..end` hold `text[from..to]`, which is a heading or a body.
spec fn Library.has_part(self, text: Str, first: Int, end: Int, from: Int, to: Int) -> Bool {
  slots.is_whole_blocks(text, from, to)
    and has_slots(@index, @spans, first, end, slots_in(text, from, to))
}

proof fn is_in_step(library: Library, number: Int) {
  require 0 <= number < library.sections.size

  indexed = library.sections[number]
  text = library.text_of(indexed)
  (heading, span) = (indexed.section.heading, indexed.section.span)
  claim heading.start == span.start and heading.end <= span.end
  claim library.has_part(text, indexed.first, indexed.body, heading.start, heading.end)
  claim library.has_part(text, indexed.body, indexed.end, heading.end, span.end)
}

proof fn found_in_part(
  library: Library,
  text: Str,
  first: Int,
  end: Int,
  from: Int,
  to: Int,
  phrase: Phrase,
  position: Int,
  span: Span,
) {
  require library.has_part(text, first, end, from, to), first <= position < end
  require library.index.has_phrase_at(phrase, position),
    library.is_span_of(position, phrase.size, span)

  claim slots.is_match(text, phrase, span) and from <= span.start < span.end <= to

  expected = slots_in(text, from, to)
  slots.slots_are_placed(text, from, to)
  prove library.index.word_at(end - 1).is_empty()
  prove if position + phrase.size >= end {
    phrase[end - 1 - position].accepts(library.index.word_at(end - 1).bytes)
  }

  prove slots.is_run_at(expected, position - first, phrase)
  slots.run_is_match(text, from, to, position - first, phrase, span)
  slots.match_is_in_one_block(text, phrase, span)
}

proof fn written_in_part(
  library: Library,
  text: Str,
  first: Int,
  end: Int,
  from: Int,
  to: Int,
  phrase: Phrase,
  span: Span,
) {
  require library.has_part(text, first, end, from, to)
  require slots.is_match(text, phrase, span), from <= span.start, span.end <= to

  claim any position in first..end {
    library.index.has_phrase_at(phrase, position)
      and library.is_span_of(position, phrase.size, span)
  }

  expected = slots_in(text, from, to)
  slots.match_is_run(text, from, to, phrase, span)
  prove every at in 0..expected.size {
    if slots.is_run_at(expected, at, phrase) and slots.is_span_at(expected, at, phrase.size, span) {
      library.index.has_phrase_at(phrase, first + at)
        and library.is_span_of(first + at, phrase.size, span)
    }
  }
}

// A match is followed by a word or a gap of the same heading or body, and its words are in order.
pub proof fn has_span(library: Library, number: Int, phrase: Phrase, position: Int) {
  require 0 <= number < library.sections.size
  require library.sections[number].first <= position < library.sections[number].end
  require library.index.has_phrase_at(phrase, position)

  indexed = library.sections[number]
  claim position + phrase.size < if position < indexed.body { indexed.body } else { indexed.end }
  claim library.spans[position].start <= library.spans[position + phrase.size - 1].end

  text = library.text_of(indexed)
  Section { heading, span } = indexed.section
  is_in_step(library, number)
  slots.slots_are_placed(text, heading.start, heading.end)
  slots.slots_are_placed(text, heading.end, span.end)
  end = if position < indexed.body { indexed.body } else { indexed.end }
  prove library.index.word_at(end - 1).is_empty()
  prove if position + phrase.size >= end {
    phrase[end - 1 - position].accepts(library.index.word_at(end - 1).bytes)
  }
}

pub proof fn spans_are_in_order(library: Library, number: Int, earlier: Int, later: Int) {
  require 0 <= number < library.sections.size
  require library.sections[number].first <= earlier <= later < library.sections[number].end

  claim library.spans[earlier].start <= library.spans[later].start

  indexed = library.sections[number]
  text = library.text_of(indexed)
  Section { heading, span } = indexed.section
  is_in_step(library, number)
  slots.slots_are_placed(text, heading.start, heading.end)
  slots.slots_are_placed(text, heading.end, span.end)
}

// Whatever isn't a gap is a word that the page spells at that position's span.
proof fn word_is_written(library: Library, number: Int, position: Int) {
  require 0 <= number < library.sections.size
  require library.sections[number].first <= position < library.sections[number].end
  require not library.index.word_at(position).is_empty()

  indexed = library.sections[number]
  (text, span) = (library.text_of(indexed), library.spans[position])
  claim slots.is_word(text, span)
  claim words.spells(text, span.start, span.end, library.index.word_at(position).bytes)

  Section { heading, span: whole } = indexed.section
  is_in_step(library, number)
  if position < indexed.body {
    slots.slots_are_placed(text, heading.start, heading.end)
    slots.slot_is_word(text, heading.start, heading.end, position - indexed.first, span)
  } else {
    slots.slots_are_placed(text, heading.end, whole.end)
    slots.slot_is_word(text, heading.end, whole.end, position - indexed.body, span)
  }
}
