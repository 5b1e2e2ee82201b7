// All the manuals, with the index of their words.
import ./index { Index }
import ./pages { Page, Section }
import ./words { Span }

// A section of `Library.pages[page]`. Its words have the positions `first..end`, of which
// `first..body` are its heading's.
pub data IndexedSection { page: Size, section: Section, first: Size, body: Size, end: Size }

// A heading that has any words is followed by a gap, which this leaves out.
pub fn IndexedSection.heading_words(self) -> Size { max(@body - @first - 1, 0) }

// Counts that gap even if there's none, so that moving a word into an empty heading adds nothing.
pub fn IndexedSection.length(self) -> Size { @heading_words() + 1 + @end - @body }

// `spans` says where in its page the word at each position is.
pub type Library {
  pub readonly pages: List<Page> = [],
  pub readonly sections: List<IndexedSection> = [],
  pub readonly index: Index = Index.new(),
  spans: List<Span> = [],
}

pub fn Library.new() -> Library { Library {} }

pub fn Library.add(edit self, take page: Page) {
  for section in page.sections {
    first = @index.size()
    @add_words(page, section.heading)
    body = @index.size()
    @add_words(page, Span { start: section.heading.end, end: section.span.end })
    @sections.push(IndexedSection { page: @pages.size, section, first, body, end: @index.size() })
  }

  @pages.push(page)
}

// Each block is followed by a gap, so that a phrase can't run from one into the next.
fn Library.add_words(edit self, page: Page, span: Span) {
  var start = span.start
  for block in page.text_at(span).split('\n') {
    found = words.split(block)
    for word in found {
      @index.add(word.key)
      @spans.push(word.span.moved(start))
    }

    if not found.is_empty() {
      @index.add("")
      @spans.push(Span { start: start + block.size, end: start + block.size })
    }

    start += block.size + 1
  }
}

// Returns the part of a page that holds `count` words, starting with the one at `position`.
pub fn Library.span_of(self, position: Size, count: Size) -> Span {
  Span { start: @spans[position].start, end: @spans[position + count - 1].end }
}

// Returns the word at `position` as its page spells it.
pub fn Library.written_at(self, position: Size) -> Str {
  section = @sections[@sections.partition_point(each => each.end <= position)]
  @pages[section.page].text_at(@spans[position])
}
