// All the manuals, with the index of their words.
part proofs/library

import ./index { Index, Phrase }
import ./pages { Page, Section }
import ./slots { Slot, block_slots, slots_in }
import ./trails
import ./words { Span }

// A section of `Library.pages[page]`. Its words have the positions `first..end`, of which
// `first..body` are its heading's. `parent` is the nearest section of its trail, as a place in
// `Library.sections`.
pub data IndexedSection {
  page: Size,
  section: Section,
  parent: Size?,
  first: Size,
  body: Size,
  end: Size,
}

// A heading that has any words is followed by a gap, which this leaves out.
pub fn IndexedSection.heading_words(self) -> Size { max(@body - @first - 1, 0) }

// Counts that gap even if there's none, so that moving a word into an empty heading adds nothing.
pub fn IndexedSection.length(self) -> Size { @heading_words() + 1 + @end - @body }

// `spans` says where in its page the word at each position is.
pub type Library {
  pub readonly pages: List<Page> = [],
  pub readonly sections: List<IndexedSection> = [],
  pub readonly index: Index = Index.new(),
  spans: List<Span> = [],
}
  claim @spans.size == @index.size()

  // Each section of each page is there once, in the order of the files.
  claim every number, page in @pages {
    every section in page.sections {
      any indexed in @sections { indexed.page == number and indexed.section == section }
    }
  }
  claim every number in 1..@sections.size { comes_before(@sections[number - 1], @sections[number]) }

  claim trails.are_linked(@sections)

  // Each position is in exactly one section.
  claim are_end_to_end(@sections, @index.size())

  // The index has each section's words and nothing else, with a gap after each block.
  claim every indexed in @sections {
    @pages.get(indexed.page) is some(page)
      and page.sections.has(indexed.section)
      and is_indexed(@index, @spans, page.text, indexed)
  }

spec fn comes_before(a: IndexedSection, b: IndexedSection) -> Bool {
  a.page < b.page or (a.page == b.page and a.section.span.end < b.section.span.start)
}

spec fn are_end_to_end(sections: [IndexedSection], size: Int) -> Bool {
  size == (if sections.last() is some(last) { last.end } else { 0 })
    and every number, indexed in sections {
      indexed.first == (if number == 0 { 0 } else { sections[number - 1].end })
        and indexed.first <= indexed.body <= indexed.end <= size
    }
}

spec fn is_indexed(index: Index, spans: [Span], text: Str, indexed: IndexedSection) -> Bool {
  Section { heading, span, .. } = indexed.section
  has_slots(index, spans, indexed.first, indexed.body, slots_in(text, heading.start, heading.end))
    and has_slots(index, spans, indexed.body, indexed.end, slots_in(text, heading.end, span.end))
}

spec fn has_slots(index: Index, spans: [Span], first: Int, end: Int, expected: [Slot]) -> Bool {
  0 <= first
    and end == first + expected.size
    and end <= index.size()
    and end <= spans.size
    and every position in first..end {
      slot = expected[position - first]
      index.word_at(position).bytes == slot.key
        and spans[position].start == slot.start
        and spans[position].end == slot.end
    }
}

pub fn Library.new() -> Library {
  claim result.pages.is_empty()

  Library {}
}

pub fn Library.add(edit self, take page: Page) {
  claim @pages == old @pages + [old page]

  for done, section in page.sections {
    invariant @sections.size == old @sections.size + done
      and @sections[..old @sections.size] == old @sections
    invariant every place in 0..done {
      added = @sections[old @sections.size + place]
      added.page == @pages.size and added.section == page.sections[place]
    }

    invariant every place, indexed in @sections {
      text = if place < old @sections.size { @pages[indexed.page].text } else { page.text }
      is_indexed(@index, @spans, text, indexed)
    }

    first = @index.size()
    add_words(edit @index, edit @spans, page, section.heading)
    body = @index.size()
    add_words(edit @index, edit @spans, page, Span {
      start: section.heading.end,
      end: section.span.end,
    })

    parent = trails.parent_of_next(@sections, @pages.size, section.level)
    next = IndexedSection { page: @pages.size, section, parent, first, body, end: @index.size() }
    proof trails.stay_linked(@sections, next)
    @sections.push(next)
  }

  @pages.push(page)
}

// Whether the index and the spans have only grown, and are still in step.
spec fn is_kept(index: Index, spans: [Span], old_index: Index, old_spans: [Span]) -> Bool {
  spans.size == index.size()
    and old_index.size() <= index.size()
    and old_spans.size == old_index.size()
    and every position in 0..old_index.size() {
      index.word_at(position) == old_index.word_at(position)
        and spans[position] == old_spans[position]
    }
}

// Indexes the blocks at `span`, one after another.
fn add_words(edit index: Index, edit spans: List<Span>, page: Page, span: Span) {
  proved require spans.size == index.size()
  claim is_kept(index, spans, old index, old spans)
  claim has_slots(
    index,
    spans,
    old spans.size,
    spans.size,
    slots_in(page.text, span.start, span.end),
  )

  var start = span.start
  spec var done: [Slot] = []
  for block in page.text_at(span).split('\n') {
    invariant span.start <= start <= span.end + 1
    invariant _rest.remaining()
      == if start <= span.end { page.text.bytes[start..span.end].parts('\n') } else { [] }
    invariant is_kept(index, spans, old index, old spans)
    invariant has_slots(index, spans, old spans.size, spans.size, done)
    invariant done + slots_in(page.text, start, span.end)
      == slots_in(page.text, span.start, span.end)

    add_block(edit index, edit spans, page.text, Span { start, end: start + block.size })
    spec done += block_slots(page.text, start, start + block.size)
    start += block.size + 1
  }
}

// A block is followed by a gap, so that a phrase can't run from one into the next.
fn add_block(edit index: Index, edit spans: List<Span>, text: Str, block: Span) {
  proved require spans.size == index.size()
  claim is_kept(index, spans, old index, old spans)
  claim has_slots(
    index,
    spans,
    old spans.size,
    spans.size,
    block_slots(text, block.start, block.end),
  )

  found = words.split(text[block.start..block.end])
  for done, word in found {
    invariant is_kept(index, spans, old index, old spans)
    invariant has_slots(
      index,
      spans,
      old spans.size,
      spans.size,
      block_slots(text, block.start, block.end)[..done],
    )

    index.add(word.key)
    spans.push(word.span.moved(block.start))
  }

  if not found.is_empty() {
    index.add("")
    spans.push(Span { start: block.end, end: block.end })
  }
}

// Whether `span` runs from the word at `position` to the last of `count` words.
pub spec fn Library.is_span_of(self, position: Int, count: Int, span: Span) -> Bool {
  0 <= position < position + count <= @spans.size
    and span.start == @spans[position].start
    and span.end == @spans[position + count - 1].end
}

// The text of the page that a section is in.
pub spec fn Library.text_of(self, indexed: IndexedSection) -> Str {
  if @pages.get(indexed.page) is some(page) { page.text } else { "" }
}

// Whether a section's text has a match, anywhere or in its heading.
pub spec fn Library.has_match(self, indexed: IndexedSection, phrase: Phrase) -> Bool {
  slots.has_match(@text_of(indexed), indexed.section.span, phrase)
}

pub spec fn Library.heading_has_match(self, indexed: IndexedSection, phrase: Phrase) -> Bool {
  slots.has_match(@text_of(indexed), indexed.section.heading, phrase)
}

// Whether one of the headings that a section is under has a match.
pub spec fn Library.trail_has_match(self, number: Int, phrase: Phrase) -> Bool {
  opaque
  any above, indexed in @sections {
    trails.is_under(@sections, number, above) and @heading_has_match(indexed, phrase)
  }
}

// Returns the page that a section is in.
pub fn Library.page_of(self, number: Size) -> read Page { @pages[@sections[number].page] }

// Returns the text of a section's heading, which is empty if it has none.
pub fn Library.heading_of(self, number: Size) -> Str {
  @page_of(number).text_at(@sections[number].section.heading)
}

// Returns the part of a page that holds `count` words, starting with the one at `position`.
pub fn Library.span_of(self, position: Size, count: Size) -> Span {
  claim if count > 0 { @is_span_of(position, count, result) }

  Span { start: @spans[position].start, end: @spans[position + count - 1].end }
}

// Whether a page has this whole word, as it's written here or with capitals.
pub spec fn Library.uses_word(self, word: Str) -> Bool {
  any page in @pages {
    any span: Span {
      slots.is_word(page.text, span)
        and page.text.slice(span.start, span.end) is some(written)
        and (word == written or word == written.lower_ascii())
    }
  }
}

// Returns the word at `position` as its page spells it.
pub fn Library.written_at(self, position: Size) -> Str {
  claim if position < @index.size() and not @index.word_at(position).is_empty() {
    words.key_of(result) == @index.word_at(position)
      and @uses_word(result)
      and @uses_word(result.lower_ascii())
  }

  number = @sections.partition_point(each => each.end <= position)
  section = @sections[number]
  prove if not @index.word_at(position).is_empty() {
    slots.is_word(@text_of(section), @spans[position])
      and words.spells(
        @text_of(section),
        @spans[position].start,
        @spans[position].end,
        @index.word_at(position).bytes,
      )
  } by {
    word_is_written(self, number, position)
  }

  @pages[section.page].text_at(@spans[position])
}
