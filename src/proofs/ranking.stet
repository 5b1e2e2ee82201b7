// The lemmas that compare two scores.
part of ranking

// No match has left the heading, and the body only has fewer if the heading has more.
pub spec fn Tally.is_no_worse_than(self, other: Tally) -> Bool {
  @rarity == other.rarity
    and (@heading > other.heading or (@heading == other.heading and @body >= other.body))
}

pub spec fn Shape.is_no_longer_than(self, other: Shape) -> Bool {
  @query_words == other.query_words
    and @unmatched_words <= other.unmatched_words
    and @length_percent <= other.length_percent
}

// Moving a match of `term` from the body into the heading raises the score, whatever the rarities.
// Other terms' matches may move with it, as the words of a phrase do. The rest of the body closes
// up, so another passage may become the best, and the section may get shorter.
pub proof fn heading_outranks_body(
  higher: [Tally],
  lower: [Tally],
  a: Shape,
  b: Shape,
  term: Size,
) {
  require higher.size == lower.size, term < higher.size, a.is_no_longer_than(b)
  require every at, tally in higher { tally.is_no_worse_than(lower[at]) }
  require higher[term].heading > lower[term].heading, higher[term].rarity > 0
  require higher.sum(nearness) + higher[term].rarity >= lower.sum(nearness)

  claim exact_score(higher, a) > exact_score(lower, b)

  term_keeps_its_worth(higher[term], lower[term], a, b)
  terms_keep_their_worth(higher.without(term), lower.without(term), a, b)
  prove higher[term].rarity * exact_matches(higher[term], a)
    > lower[term].rarity * exact_matches(lower[term], b) + near_bonus * higher[term].rarity
}

// One more match in the heading is worth more than all that the body can give, nearness included.
proof fn term_keeps_its_worth(higher: Tally, lower: Tally, a: Shape, b: Shape) {
  require higher.is_no_worse_than(lower), a.is_no_longer_than(b)

  claim exact_matches(higher, a) >= exact_matches(lower, b)
  claim if higher.heading > lower.heading {
    exact_matches(higher, a) > exact_matches(lower, b) + near_bonus
  }

  prove exact_per_weight(a) >= exact_per_weight(b)
  prove 0 <= exact_body(higher.body, a) and exact_body(lower.body, b) < body_ceiling

  if higher.body >= lower.body {
    share_grows(
      100 * higher.body / whole_weight,
      base_damping + a.length_percent,
      100 * lower.body / whole_weight,
      base_damping + b.length_percent,
    )
  }
}

proof fn share_grows(part: Int, rest: Int, less: Int, more: Int) {
  require 0 <= less <= part, 0 < rest <= more

  claim body_ceiling * part / (part + rest) >= body_ceiling * less / (less + more)

  share = body_ceiling * less / (less + more)
  prove 0 <= share <= body_ceiling
}

// Nearness is taken out, since it can pass from one term to another.
pub proof fn terms_keep_their_worth(higher: [Tally], lower: [Tally], a: Shape, b: Shape) {
  require higher.size == lower.size, a.is_no_longer_than(b)
  require every at, tally in higher { tally.is_no_worse_than(lower[at]) }

  claim higher.sum(tally => exact_worth(tally, a)) - near_bonus * higher.sum(nearness)
    >= lower.sum(tally => exact_worth(tally, b)) - near_bonus * lower.sum(nearness)

  if higher.size > 0 {
    last = higher.size - 1
    terms_keep_their_worth(higher[..last], lower[..last], a, b)
    term_keeps_its_worth(higher[last], lower[last], a, b)
    prove higher[last].rarity * exact_matches(higher[last], a)
      >= lower[last].rarity * exact_matches(lower[last], b)
  }
}
