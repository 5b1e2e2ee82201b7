// Finds the sections that answer a query, and puts the best first.
import ./index { Index, Phrase }
import ./library { IndexedSection, Library }
import ./query { Query }
import ./ranking { Shape, Tally }

// `section` is a place in `Library.sections`.
pub data Found { section: Size, score: Int }

spec fn holds(index: Index, section: IndexedSection, phrase: Phrase) -> Bool {
  any start in section.first..section.end { index.has_phrase_at(phrase, start) }
}

// A query that only excludes has no answers, since there would be no match to show.
spec fn answers(index: Index, section: IndexedSection, query: Query) -> Bool {
  not query.wanted.is_empty()
    and (every phrase in query.wanted { holds(index, section, phrase) })
    and (every phrase in query.excluded { not holds(index, section, phrase) })
}

pub fn run(library: Library, query: Query) -> List<Found> {
  claim every number, section in library.sections {
    result.any(found => found.section == number) == answers(library.index, section, query)
  }

  claim every place in 1..result.size { result[place - 1].score >= result[place].score }

  wanted = query.wanted.map(phrase => look_up(library, phrase))
  excluded = query.excluded.map(phrase => look_up(library, phrase))
  var results = List<Found>()
  for number in 0..library.sections.size {
    if is_listed(number, wanted, excluded) { results.push(assess(library, number, wanted)) }
  }

  // The sort is stable, so sections that tie stay in the manuals' order.
  results.sort_by(found => -found.score)
  results
}

fn is_listed(section: Size, wanted: [Lookup], excluded: [Lookup]) -> Bool {
  not wanted.is_empty()
    and wanted.all(lookup => lookup.is_in[section])
    and not excluded.any(lookup => lookup.is_in[section])
}

// The positions at which a phrase starts, and whether it's in each section.
type Lookup { phrase: Phrase, starts: List<Size>, is_in: List<Bool>, rarity: Size }

fn look_up(library: Library, phrase: Phrase) -> Lookup {
  claim result.is_in.size == library.sections.size
  claim every number, section in library.sections {
    result.is_in[number] == holds(library.index, section, phrase)
  }

  starts = library.index.find(phrase)
  is_in = library.sections.map(section => has_start_in(starts, section))
  Lookup { phrase, starts, is_in, rarity: ranking.rarity(is_in.count(has => has), is_in.size) }
}

fn has_start_in(starts: [Size], section: IndexedSection) -> Bool {
  claim if starts.is_sorted() {
    result == starts.any(start => section.first <= start < section.end)
  }

  next = starts.partition_point(start => start < section.first)
  next < starts.size and starts[next] < section.end
}

fn Lookup.starts_between(self, first: Size, end: Size) -> [Size] {
  from = @starts.partition_point(start => start < first)
  @starts[from..@starts.partition_point(start => start < end)]
}

fn Lookup.weight_at(self, index: Index, start: Size) -> Size {
  last = @phrase.size - 1
  is_whole = index.word_at(start + last) == @phrase[last].key
  if is_whole { ranking.whole_weight } else { ranking.partial_weight }
}

fn Lookup.weight_between(self, index: Index, first: Size, end: Size) -> Size {
  @starts_between(first, end).sum(start => Int(@weight_at(index, start)))
}

fn assess(library: Library, number: Size, wanted: [Lookup]) -> Found {
  claim result.section == number

  section = library.sections[number]
  tallies = wanted.map(lookup => Tally {
    rarity: lookup.rarity,
    heading: lookup.weight_between(library.index, section.first, section.body),
    body: lookup.weight_between(library.index, section.body, section.end),
  })

  Found { section: number, score: ranking.score(tallies, shape_of(library, section)) }
}

fn shape_of(library: Library, section: IndexedSection) -> Shape {
  length = section.end - section.first
  Shape {
    heading_words: section.body - section.first,
    length_percent: 100 * length * library.sections.size / library.index.size(),
  }
}
