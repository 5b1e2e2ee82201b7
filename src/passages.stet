// Chooses the passage of a section that best matches the query.
import ./words { Span }

// A passage's matches start within this many words, which is about what an excerpt has room for.
const max_words = 18

// `term` says which of the wanted phrases matched, and `span` is where it is in the page.
pub data Match { term: Size, position: Size, weight: Size, span: Span }

pub spec fn are_in_order(matches: [Match]) -> Bool {
  every place, found in matches {
    every earlier in 0..place { matches[earlier].position <= found.position }
  }
}

// What the choice needs to know about one wanted phrase.
pub data Term { rarity: Size, is_in_heading: Bool }

// Passages are compared by these fields, in this order.
// - `answered`: how much of the query it has, counting what the heading above it already says.
// - `own`: how much it has by itself, with whole words counting for more.
// - `tightness`: minus the number of words that it takes to get to the last of those terms.
// - `matches`: how many matches it has.
type Merit { answered: Int = 0, own: Int = 0, tightness: Int = 0, matches: Int = 0 }

Merit is Ordered

// Returns the matches of the best passage, and the earliest if several tie. `matches` are those of
// the section's body, in order.
pub fn best(matches: [Match], terms: [Term]) -> [Match] {
  claim result.is_empty() == matches.is_empty() and every found in result { matches.has(found) }

  var start = 0, end = 0, best_merit = Merit {}, weights = List.filled(terms.size, 0)
  for from, first in matches {
    var to = from + 1
    while to < matches.size and matches[to].position < first.position + max_words { to += 1 }
    merit = merit_of(matches[from..to], terms, edit weights)
    if from == 0 or merit > best_merit { (start, end, best_merit) = (from, to, merit) }
  }

  matches[start..end]
}

// `weights` is scratch space for each term's best weight so far. It starts and ends as zeros.
fn merit_of(passage: [Match], terms: [Term], edit weights: [Int]) -> Merit {
  var merit = Merit { matches: passage.size }
  for found in passage {
    term = terms[found.term]
    had = weights[found.term]
    if found.weight <= had { continue }
    if had == 0 and not term.is_in_heading { merit.answered += term.rarity }
    merit.own += term.rarity * (found.weight - had)
    merit.tightness = passage[0].position - found.position
    weights[found.term] = found.weight
  }

  for found in passage { weights[found.term] = 0 }
  merit
}
