// Chooses the passage of a section that best matches the query.
part proofs/passages

import ./words { Span }

// A passage's matches start within this many words, which is about what an excerpt has room for.
pub const max_words = 18

// `term` says which of the wanted phrases matched, and `span` is where it is in the page.
pub data Match { term: Size, position: Size, weight: Size, span: Span }

pub spec fn are_in_order(matches: [Match]) -> Bool {
  every place, found in matches {
    every earlier in 0..place { matches[earlier].position <= found.position }
  }
}

// What the choice needs to know about one of the query's wanted terms.
pub data TermFacts { rarity: Size, is_in_heading: Bool }

// Passages are compared by these fields, in this order.
// - `answered`: how much of the query it has, counting what the heading above it already says.
// - `own`: how much it has by itself, with whole words counting for more.
// - `tightness`: minus the number of words that it takes to get to the last of those terms.
// - `matches`: how many matches it has.
type Merit { answered: Int = 0, own: Int = 0, tightness: Int = 0, matches: Int = 0 }

Merit is Ordered

pub spec fn has_term(matches: [Match], term: Int) -> Bool {
  any found in matches { found.term == term }
}

// The matches of the passage that starts at `position`.
pub spec fn passage_at(matches: [Match], position: Int) -> [Match] {
  matches.filter(found => position <= found.position < position + max_words)
}

// How much of the query `passage` adds to the heading, with rare terms counting for more.
pub spec fn answered(passage: [Match], facts: [TermFacts]) -> Int {
  range_list(0, facts.size).sum(term => answered_of(passage, facts, term))
}

pub spec fn answered_of(passage: [Match], facts: [TermFacts], term: Int) -> Int {
  if facts.get(term) is some(known) and not known.is_in_heading and has_term(passage, term) {
    known.rarity
  } else {
    0
  }
}

// Returns the matches of the best passage, and the earliest if several tie. `matches` are those of
// the section's body.
pub fn best(matches: [Match], facts: [TermFacts]) -> [Match] {
  from matches
  proved require are_in_order(matches) and every found in matches { found.weight > 0 }
  claim result.is_empty() == matches.is_empty()
  claim every found in result { passage_at(matches, result[0].position).has(found) }

  // No passage has more of the query.
  claim every position: Int {
    answered(passage_at(matches, position), facts) <= answered(result, facts)
  }

  var start = 0, end = 0, best_merit = Merit {}, weights = List.filled(facts.size, 0)
  for from, first in matches {
    invariant every place in start..end {
      matches[place].position < matches[start].position + max_words
    }

    invariant best_merit.answered == answered(matches[start..end], facts)
    invariant every position: Int {
      if from == matches.size or (from > 0 and position <= matches[from - 1].position) {
        answered(passage_at(matches, position), facts) <= best_merit.answered
      }
    }

    var to = from + 1
    while to < matches.size and matches[to].position < first.position + max_words { to += 1 }

    merit = merit_of(matches[from..to], facts, edit weights)
    prove every position: Int {
      if (from == 0 or position > matches[from - 1].position)
          and (position <= first.position or from == matches.size - 1) {
        answered(passage_at(matches, position), facts) <= merit.answered
      }
    } by {
      more_answers_more(passage_at(matches, position), matches[from..to], facts)
    }

    if from == 0 or merit > best_merit { (start, end, best_merit) = (from, to, merit) }
  }

  matches[start..end]
}

// `weights` is scratch space for each term's best weight so far.
fn merit_of(passage: [Match], facts: [TermFacts], edit weights: [Int]) -> Merit {
  proved require weights.size == facts.size and every weight in weights { weight == 0 }
  proved require every found in passage { found.weight > 0 }
  claim result.answered == answered(passage, facts)
  claim every weight in weights { weight == 0 }

  var merit = Merit { matches: passage.size }
  for done, found in passage {
    invariant merit.answered == answered(passage[..done], facts)
    invariant every term, weight in weights {
      weight >= 0 and (weight > 0) == has_term(passage[..done], term)
    }

    known = facts[found.term]
    proof one_more_match(passage[..done], found, facts)
    had = weights[found.term]
    if found.weight <= had { continue }
    if had == 0 and not known.is_in_heading { merit.answered += known.rarity }
    merit.own += known.rarity * (found.weight - had)
    merit.tightness = passage[0].position - found.position
    weights[found.term] = found.weight
  }

  for done, found in passage {
    invariant every term, weight in weights { weight == 0 or has_term(passage[done..], term) }

    weights[found.term] = 0
  }

  merit
}
