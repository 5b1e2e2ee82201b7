// Finds the sections that answer a query.
import ./index { Index, Phrase }
import ./library { IndexedSection, Library }
import ./query { Query }

// `section` is a place in `Library.sections`.
pub data Found { section: Size }

spec fn holds(index: Index, section: IndexedSection, phrase: Phrase) -> Bool {
  any start in section.first..section.end { index.has_phrase_at(phrase, start) }
}

// A query that only excludes has no answers, since there would be no match to show.
spec fn answers(index: Index, section: IndexedSection, query: Query) -> Bool {
  not query.wanted.is_empty()
    and (every phrase in query.wanted { holds(index, section, phrase) })
    and (every phrase in query.excluded { not holds(index, section, phrase) })
}

pub fn run(library: Library, query: Query) -> List<Found> {
  claim every number, section in library.sections {
    result.any(found => found.section == number) == answers(library.index, section, query)
  }

  wanted = query.wanted.map(phrase => look_up(library, phrase))
  excluded = query.excluded.map(phrase => look_up(library, phrase))
  var results = List<Found>()
  for number in 0..library.sections.size {
    if is_listed(number, wanted, excluded) { results.push(Found { section: number }) }
  }

  results
}

fn is_listed(section: Size, wanted: [Lookup], excluded: [Lookup]) -> Bool {
  not wanted.is_empty()
    and wanted.all(lookup => lookup.is_in[section])
    and not excluded.any(lookup => lookup.is_in[section])
}

// The positions at which a phrase starts, and whether it's in each section.
type Lookup { starts: List<Size>, is_in: List<Bool> }

fn look_up(library: Library, phrase: Phrase) -> Lookup {
  claim result.is_in.size == library.sections.size
  claim every number, section in library.sections {
    result.is_in[number] == holds(library.index, section, phrase)
  }

  starts = library.index.find(phrase)
  is_in = library.sections.map(section => has_start_in(starts, section))
  Lookup { starts, is_in }
}

fn has_start_in(starts: [Size], section: IndexedSection) -> Bool {
  claim if starts.is_sorted() {
    result == starts.any(start => section.first <= start < section.end)
  }

  next = starts.partition_point(start => start < section.first)
  next < starts.size and starts[next] < section.end
}
