// What it means for two sections to differ only in that a match has moved into the heading.
// Sections that are alike are the case where nothing has moved. Only claims use this.
part proofs/moves

import ./counts { is_near, is_matched, unmatched_between, weight_at, weight_between }
import ./index { Index, Phrase }
import ./library { IndexedSection, Library, has_span, index_agrees_with_text }
import ./passages
import ./ranking { Shape, Tally }

// `size` words leave the body, `from` positions into it, and come `to` words into the heading. If
// they were all of their block, its gap goes too.
pub data Move { from: Size, size: Size, to: Size, takes_gap: Bool }

// Whether the section `higher` is the section `lower` with one match moved into its heading.
pub spec fn has_moved_match(library: Library, phrases: [Phrase], higher: Int, lower: Int) -> Bool {
  opaque
  library.sections.get(higher) is some(after)
    and library.sections.get(lower) is some(before)
    and any move: Move {
      move.turns(library.index, before, after) and move.is_of_match(library.index, phrases, before)
    }
}

// Whether two sections have the same words in their headings, and the same in their bodies.
pub spec fn are_alike(library: Library, one: Int, other: Int) -> Bool {
  opaque
  library.sections.get(one) is some(a)
    and library.sections.get(other) is some(b)
    and heading_size(a) == heading_size(b)
    and a.end - a.body == b.end - b.body
    and are_same(library.index, b.first, a.first, heading_size(b))
    and are_same(library.index, b.body, a.body, b.end - b.body)
}

// Whether it turns the words of `before` into those of `after`.
pub spec fn Move.turns(self, index: Index, before: IndexedSection, after: IndexedSection) -> Bool {
  (source, rest) = (before.body + @from, before.body + @from + @removed())
  @to <= heading_size(before)
    and rest <= before.end
    and (not @takes_gap or has_gap_at(index, source + @size))
    and heading_size(after) == heading_size(before) + @size
    and after.end - after.body == before.end - before.body - @removed()
    and are_same(index, before.first, after.first, @to)
    and are_same(index, source, after.first + @to, @size)
    and are_same(index, before.first + @to, after.first + @to + @size, heading_size(before) - @to)
    and are_same(index, before.body, after.body, @from)
    and are_same(index, rest, after.body + @from, before.end - rest)
}

// Whether the words that move are a match, and no match is broken where they leave or arrive.
pub spec fn Move.is_of_match(
  self,
  index: Index,
  phrases: [Phrase],
  before: IndexedSection,
) -> Bool {
  source = before.body + @from
  (any phrase in phrases { phrase.size == @size and index.has_phrase_at(phrase, source) })
    and not is_crossed(index, phrases, source)
    and not is_crossed(index, phrases, source + @size)
    and not is_crossed(index, phrases, before.first + @to)
}

spec fn Move.removed(self) -> Int { @size + Int(@takes_gap) }

// A heading that has any words ends with a gap.
spec fn heading_size(section: IndexedSection) -> Int {
  if section.body > section.first { section.body - section.first - 1 } else { 0 }
}

spec fn has_gap_at(index: Index, position: Int) -> Bool {
  0 <= position < index.size() and index.word_at(position).is_empty()
}

// Whether the `count` words from `source` on are also at `target`.
spec fn are_same(index: Index, source: Int, target: Int, count: Int) -> Bool {
  0 <= source <= index.size() - count
    and 0 <= target <= index.size() - count
    and every position in source..source + count {
      index.word_at(position) == index.word_at(position - source + target)
    }
}

// Whether a match has words both before `position` and from it on.
spec fn is_crossed(index: Index, phrases: [Phrase], position: Int) -> Bool {
  any phrase in phrases {
    any start in position - phrase.size + 1..position { index.has_phrase_at(phrase, start) }
  }
}
