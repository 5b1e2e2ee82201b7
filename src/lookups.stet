// Looks the query's phrases up in the index, and lists their matches.
part proofs/lookups

import ./counts { weight_between }
import ./index { Index, Phrase }
import ./library { Library, index_agrees_with_text }
import ./passages { Match }
import ./ranking
import ./trails

// The positions at which a phrase starts, and whether it's in each section, its heading and its
// trail.
pub data Lookup {
  phrase: Phrase,
  starts: List<Size>,
  is_in: List<Bool>,
  is_in_heading: List<Bool>,
  is_in_trail: List<Bool>,
  rarity: Size,
}

pub spec fn phrases_of(wanted: [Lookup]) -> [Phrase] { wanted.map(lookup => lookup.phrase) }

// Whether the lookup has every start of its phrase, and says which sections, headings and trails
// have it.
pub spec fn Lookup.is_from(self, library: Library) -> Bool {
  library.index.are_all_starts(@phrase, @starts)
    and @rarity == counts.rarity_of(library, @phrase)
    and @rarity > 0
    and @is_in.size == library.sections.size
    and @is_in_heading.size == library.sections.size
    and @is_in_trail.size == library.sections.size
    and every number, section in library.sections {
      @is_in[number] == library.has_match(section, @phrase)
        and @is_in_heading[number] == library.heading_has_match(section, @phrase)
        and @is_in_trail[number] == library.trail_has_match(number, @phrase)
    }
}

pub spec fn are_from(library: Library, wanted: [Lookup]) -> Bool {
  every lookup in wanted { lookup.is_from(library) }
}

pub fn look_up(library: Library, phrase: Phrase) -> Lookup {
  claim result.phrase == phrase and result.is_from(library)

  prove every number, section in library.sections {
    library.has_match(section, phrase)
        == (any start in section.first..section.end { library.index.has_phrase_at(phrase, start) })
      and library.heading_has_match(section, phrase)
        == (any start in section.first..section.body { library.index.has_phrase_at(phrase, start) })
  } by {
    index_agrees_with_text(library, number, phrase)
  }

  starts = library.index.find(phrase)
  is_in = library.sections.map(section => has_start_in(starts, section.first, section.end))
  is_in_heading = library.sections.map(section => has_start_in(starts, section.first, section.body))
  is_in_trail = trails.inherited(library.sections, is_in_heading)
  prove is_in == library.sections.map(section => library.has_match(section, phrase))
  rarity = ranking.rarity(is_in.count(has => has), is_in.size)
  Lookup { phrase, starts, is_in, is_in_heading, is_in_trail, rarity }
}

fn has_start_in(starts: [Size], first: Size, end: Size) -> Bool {
  claim if starts.is_sorted() { result == starts.any(start => first <= start < end) }

  next = starts.partition_point(start => start < first)
  next < starts.size and starts[next] < end
}

fn Lookup.starts_between(self, first: Size, end: Size) -> [Size] {
  proved require @starts.is_sorted()
  claim if @starts.all_distinct(start => start) {
    result.is_sorted() and result.all_distinct(start => start)
  }

  claim every start in result { @starts.has(start) and first <= start < end }
  claim every start in @starts {
    if first <= start < end { result.has(start) }
  }

  from = @starts.partition_point(start => start < first)
  @starts[from..@starts.partition_point(start => start < end)]
}

fn Lookup.weight_at(self, index: Index, start: Size) -> Size {
  claim if index.has_phrase_at(@phrase, start) { result == counts.weight_at(index, @phrase, start) }

  last = @phrase.size - 1
  is_whole = index.word_at(start + last) == @phrase[last].key
  if is_whole { ranking.whole_weight } else { ranking.partial_weight }
}

// Whether the index has this match, and it starts at one of the positions `first..end`.
pub spec fn is_between(
  library: Library,
  wanted: [Lookup],
  found: Match,
  first: Int,
  end: Int,
) -> Bool {
  wanted.get(found.term) is some(lookup)
    and first <= found.position < end
    and found.weight > 0
    and library.index.has_phrase_at(lookup.phrase, found.position)
    and library.is_span_of(found.position, lookup.phrase.size, found.span)
}

pub spec fn has_match_at(matches: [Match], term: Int, position: Int) -> Bool {
  any found in matches { found.term == term and found.position == position }
}

// Whether these are the matches that start at the positions `first..end`, in order.
pub spec fn are_all_between(
  library: Library,
  wanted: [Lookup],
  matches: [Match],
  first: Int,
  end: Int,
) -> Bool {
  (every found in matches { is_between(library, wanted, found, first, end) })
    and (every term, lookup in wanted {
      every position in first..end {
        if library.index.has_phrase_at(lookup.phrase, position) {
          has_match_at(matches, term, position)
        }
      }
    })
    and (every term, lookup in wanted {
      exact_weight_of(matches, term) == weight_between(library.index, lookup.phrase, first, end)
    })
    and passages.are_in_order(matches)
}

// Returns the matches that start at the positions `first..end`, in order.
pub fn matches_between(library: Library, wanted: [Lookup], first: Size, end: Size) -> List<Match> {
  proved require are_from(library, wanted)
  claim are_all_between(library, wanted, result, first, end)

  var matches = List<Match>()
  for term, lookup in wanted {
    invariant every found in matches { is_between(library, wanted, found, first, end) }
    invariant every earlier in 0..term {
      every position in first..end {
        if library.index.has_phrase_at(wanted[earlier].phrase, position) {
          has_match_at(matches, earlier, position)
        }
      }
    }

    invariant every other in 0..wanted.size {
      exact_weight_of(matches, other)
        == if other < term {
          weight_between(library.index, wanted[other].phrase, first, end)
        } else {
          0
        }
    }

    starts = lookup.starts_between(first, end)
    proof starts_weigh_the_same(library.index, lookup.phrase, starts, first, end)
    spec before = matches
    for done, position in starts {
      invariant every found in matches { is_between(library, wanted, found, first, end) }
      invariant before.is_prefix_of(matches)
      invariant every start in starts[..done] { has_match_at(matches, term, start) }
      invariant every other in 0..wanted.size {
        exact_weight_of(matches, other)
          == exact_weight_of(before, other)
            + if other == term {
              weight_of_starts(library.index, lookup.phrase, starts[..done])
            } else {
              0
            }
      }

      weight = lookup.weight_at(library.index, position)
      span = library.span_of(position, lookup.phrase.size)
      matches.push(Match { term, position, weight, span })
    }
  }

  matches.sort_by_int(found => found.position)
  matches
}

pub spec fn exact_weight_of(matches: [Match], term: Int) -> Int {
  matches.sum(found => if found.term == term { Int(found.weight) } else { 0 })
}
