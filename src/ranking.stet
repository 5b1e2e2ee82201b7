// How much a section's matches are worth. It's BM25 with a field for the heading, in whole numbers
// so that the order can be proved.
part proofs/ranking

// A whole word counts for more than one that only starts with what was typed.
pub const whole_weight = 4
pub const partial_weight = 1

// However often a body has a term, it earns less than `body_ceiling`, and `near_bonus` on top of
// that is still less than one match in a heading.
const body_ceiling = 1000
const near_bonus = 450
const heading_floor = 1500

// A match earns more in a short heading, so "Filter" comes before "Ordering a new filter".
const short_heading_bonus = 6000

// How slowly a body's worth grows with its matches, before its length is added.
const base_damping = 30

// One wanted phrase in one section. `heading` and `body` add up the weights of its matches there.
// `is_near` says that it's in the heading or the best passage, and so is read with the others.
pub data Tally { rarity: Size, heading: Size, body: Size, is_near: Bool }

// A heading's length is taken to be the query's, plus the `unmatched_words` that it has besides. If
// its matches counted, one more would lower the worth of the rest, which may be far rarer.
// `length_percent` compares the section's number of words with the average section's.
pub data Shape { query_words: Size, unmatched_words: Size, length_percent: Size }

// Returns more for a phrase that fewer sections have. It's never 0, so every phrase counts.
pub fn rarity(holding: Size, total: Size) -> Size {
  require holding <= total
  claim result > 0

  odds = (F64(total - holding) + 0.5) / (F64(holding) + 0.5)
  1 + ((100.0 * (1.0 + odds).ln()).to_int(0, 10_000) else panic("the log of a count is small"))
}

pub fn score(tallies: [Tally], shape: Shape) -> Int {
  claim result == exact_score(tallies, shape)

  var total = 0
  for tally in tallies { total += worth(tally, shape) }
  total
}

fn worth(tally: Tally, shape: Shape) -> Int {
  claim result == exact_worth(tally, shape)

  bonus = if tally.is_near { near_bonus } else { 0 }
  tally.rarity * (heading_worth(tally.heading, shape) + body_worth(tally.body, shape) + bonus)
}

fn heading_worth(weight: Size, shape: Shape) -> Int {
  weight * (heading_floor + short_heading_bonus / (shape.query_words + shape.unmatched_words + 2))
}

// Each repeat adds less than the last, and a long section needs more of them.
fn body_worth(weight: Size, shape: Shape) -> Int {
  claim 0 <= result < body_ceiling

  matches_percent = 100 * weight / whole_weight
  body_ceiling * matches_percent / (matches_percent + base_damping + shape.length_percent)
}

pub spec fn exact_score(tallies: [Tally], shape: Shape) -> Int {
  tallies.sum(tally => exact_worth(tally, shape))
}

// `worth` with no limit on its numbers, since a proof can't add up calls that might overflow.
spec fn exact_worth(tally: Tally, shape: Shape) -> Int {
  tally.rarity * exact_matches(tally, shape) + near_bonus * nearness(tally)
}

spec fn exact_matches(tally: Tally, shape: Shape) -> Int {
  tally.heading * exact_per_weight(shape) + exact_body(tally.body, shape)
}

spec fn exact_per_weight(shape: Shape) -> Int {
  heading_floor + short_heading_bonus / (shape.query_words + shape.unmatched_words + 2)
}

spec fn exact_body(weight: Size, shape: Shape) -> Int {
  percent = 100 * weight / whole_weight
  body_ceiling * percent / (percent + base_damping + shape.length_percent)
}

pub spec fn nearness(tally: Tally) -> Int {
  if tally.is_near { tally.rarity } else { 0 }
}
