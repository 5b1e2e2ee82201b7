// What a section's score has to be worked out from, counted word by word. Only claims use this.
import ./index { Index, Phrase }
import ./library { IndexedSection, Library }
import ./passages
import ./ranking { Shape, Tally }

// Whether `score` is what the ranking gives for this section's own matches.
pub spec fn is_score_of(library: Library, section: Int, phrases: [Phrase], score: Int) -> Bool {
  opaque
  library.sections.get(section) is some(indexed) and any tallies: List<Tally> {
    any shape: Shape {
      are_tallies_of(library, indexed, phrases, tallies)
        and is_shape_of(library, indexed, phrases, shape)
        and score == ranking.exact_score(tallies, shape)
    }
  }
}

pub spec fn are_tallies_of(
  library: Library,
  section: IndexedSection,
  phrases: [Phrase],
  tallies: [Tally],
) -> Bool {
  tallies.size == phrases.size
    and (every term, phrase in phrases {
      tallies[term].rarity == rarity_of(library, phrase)
        and tallies[term].rarity > 0
        and tallies[term].heading
          == weight_between(library.index, phrase, section.first, section.body)
        and tallies[term].body == weight_between(library.index, phrase, section.body, section.end)
    })
    and is_nearest(library.index, section, phrases, tallies)
}

pub spec fn is_shape_of(
  library: Library,
  section: IndexedSection,
  phrases: [Phrase],
  shape: Shape,
) -> Bool {
  heading_end = section.first + section.heading_words()
  library.index.size() > 0
    and shape.query_words == phrases.sum(phrase => phrase.size)
    and shape.unmatched_words
      == unmatched_between(library.index, phrases, section.first, heading_end)
    and shape.length_percent
      == 100 * section.length() * library.sections.size / library.index.size()
}

pub spec fn rarity_of(library: Library, phrase: Phrase) -> Int {
  ranking.rarity(
    library.sections.count(section => library.has_match(section, phrase)),
    library.sections.size,
  )
}

// Adds up the weights of the matches that start at the positions `first..end`.
pub spec fn weight_between(index: Index, phrase: Phrase, first: Int, end: Int) -> Int {
  range_list(first, end).sum(start => weight_at(index, phrase, start))
}

pub spec fn weight_at(index: Index, phrase: Phrase, start: Int) -> Int {
  last = phrase.size - 1
  if not index.has_phrase_at(phrase, start) { return 0 }
  if index.word_at(start + last) == phrase[last].key {
    ranking.whole_weight
  } else {
    ranking.partial_weight
  }
}

// Counts the words at `first..end` that are in none of the matches which start there.
pub spec fn unmatched_between(index: Index, phrases: [Phrase], first: Int, end: Int) -> Int {
  range_list(first, end).count(position => not is_matched(index, phrases, first, position))
}

pub spec fn is_matched(index: Index, phrases: [Phrase], first: Int, position: Int) -> Bool {
  any phrase in phrases {
    any start in first..position + 1 {
      index.has_phrase_at(phrase, start) and position < start + phrase.size
    }
  }
}

// Whether the phrases that count as near are those of one passage and the heading, and no passage
// would give more.
pub spec fn is_nearest(
  index: Index,
  section: IndexedSection,
  phrases: [Phrase],
  tallies: [Tally],
) -> Bool {
  (any passage in section.body..section.end + 1 {
    every term, tally in tallies {
      if tally.is_near {
        phrases.get(term) is some(phrase) and is_near(index, section, phrase, passage)
      }
    }
  })
    and every passage in section.body..section.end + 1 {
      nearness_at(index, section, phrases, tallies, passage) <= tallies.sum(ranking.nearness)
    }
}

// Whether the phrase is in the heading, or in the body's passage that starts at this position.
pub spec fn is_near(index: Index, section: IndexedSection, phrase: Phrase, passage: Int) -> Bool {
  any start in section.first..section.end {
    index.has_phrase_at(phrase, start)
      and (start < section.body or passage <= start < passage + passages.max_words)
  }
}

pub spec fn nearness_at(
  index: Index,
  section: IndexedSection,
  phrases: [Phrase],
  tallies: [Tally],
  passage: Int,
) -> Int {
  range_list(0, tallies.size)
    .sum(term => nearness_of(index, section, phrases, tallies, passage, term))
}

pub spec fn nearness_of(
  index: Index,
  section: IndexedSection,
  phrases: [Phrase],
  tallies: [Tally],
  passage: Int,
  term: Int,
) -> Int {
  (some(phrase), some(tally)) = (phrases.get(term), tallies.get(term)) else return 0
  if is_near(index, section, phrase, passage) { tally.rarity } else { 0 }
}
