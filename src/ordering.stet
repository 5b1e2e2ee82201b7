// What it means for a query's results to be in order. Only claims use this.
import ./index { Phrase }
import ./library { Library }
import ./moves
import ./search { Found, Group }

// A heading with the whole query is never below one that lacks some of it.
pub spec fn whole_headings_are_first(
  library: Library,
  phrases: [Phrase],
  results: [Found],
) -> Bool {
  every place, found in results {
    every above in results[..place] {
      if heading_has_all(library, found.section, phrases) {
        heading_has_all(library, above.section, phrases)
      }
    }
  }
}

// A heading whose trail has the rest of the query is never below a section that needs its body.
pub spec fn bodies_are_last(library: Library, phrases: [Phrase], results: [Found]) -> Bool {
  every place, found in results {
    every above in results[..place] {
      if headings_have_all(library, found.section, phrases) {
        headings_have_all(library, above.section, phrases)
      }
    }
  }
}

// Moving a match into the heading puts a section above one that's otherwise the same, trail
// included.
pub spec fn moved_matches_are_higher(
  library: Library,
  phrases: [Phrase],
  results: [Found],
) -> Bool {
  every place, found in results {
    every other in results[..place + 1] {
      not (moves.has_moved_match(library, phrases, found.section, other.section)
        and trail_covers(library, phrases, found.section, other.section))
    }
  }
}

// Of two sections that are alike, the one whose trail has all of the other's terms and more is
// first.
pub spec fn fuller_trails_are_higher(
  library: Library,
  phrases: [Phrase],
  results: [Found],
) -> Bool {
  every place, found in results {
    every other in results[..place + 1] {
      not (moves.are_alike(library, found.section, other.section)
        and trail_has_more(library, phrases, found.section, other.section))
    }
  }
}

// Within a group the higher score comes first, then the trail with more of the query, and then the
// earlier section.
pub spec fn groups_go_by_score(library: Library, phrases: [Phrase], results: [Found]) -> Bool {
  every place in 1..results.size {
    (above, below) = (results[place - 1], results[place])
    lead = terms_in_trail(library, above.section, phrases)
      - terms_in_trail(library, below.section, phrases)
    if group_of(library, above.section, phrases) == group_of(library, below.section, phrases) {
      above.score > below.score
        or (above.score == below.score
          and (lead > 0 or (lead == 0 and above.section <= below.section)))
    }
  }
}

spec fn heading_has_all(library: Library, section: Size, phrases: [Phrase]) -> Bool {
  opaque
  library.sections.get(section) is some(indexed)
    and every phrase in phrases { library.heading_has_match(indexed, phrase) }
}

// Whether the heading has some of the query, and the trail has whatever it lacks.
pub spec fn headings_have_all(library: Library, section: Size, phrases: [Phrase]) -> Bool {
  opaque
  library.sections.get(section) is some(indexed)
    and (any phrase in phrases { library.heading_has_match(indexed, phrase) })
    and every phrase in phrases {
      library.heading_has_match(indexed, phrase) or library.trail_has_match(section, phrase)
    }
}

pub spec fn group_of(library: Library, section: Size, phrases: [Phrase]) -> Group {
  if heading_has_all(library, section, phrases) { return :heading }
  if headings_have_all(library, section, phrases) { :heading_and_trail } else { :body }
}

// Whether the trail of `higher` has each of the phrases that the trail of `lower` has.
pub spec fn trail_covers(library: Library, phrases: [Phrase], higher: Size, lower: Size) -> Bool {
  opaque
  every phrase in phrases {
    if library.trail_has_match(lower, phrase) { library.trail_has_match(higher, phrase) }
  }
}

pub spec fn trail_has_more(library: Library, phrases: [Phrase], higher: Size, lower: Size) -> Bool {
  trail_covers(library, phrases, higher, lower)
    and not trail_covers(library, phrases, lower, higher)
}

pub spec fn terms_in_trail(library: Library, section: Size, phrases: [Phrase]) -> Int {
  phrases.count(phrase => library.trail_has_match(section, phrase))
}
