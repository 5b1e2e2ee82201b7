// The lemmas behind the choice of the best passage.
part of passages

proof fn more_answers_more(less: [Match], more: [Match], facts: [TermFacts]) {
  require every found in less { more.has(found) }
  claim answered(less, facts) <= answered(more, facts)
}

// Only a term's first match counts.
proof fn one_more_match(passage: [Match], found: Match, facts: [TermFacts]) {
  require found.term < facts.size

  is_new = not facts[found.term].is_in_heading and not has_term(passage, found.term)
  claim answered(passage + [found], facts)
    == answered(passage, facts) + if is_new { facts[found.term].rarity } else { 0 }

  sum_differs_at(
    range_list(0, facts.size),
    found.term,
    term => answered_of(passage + [found], facts, term),
    term => answered_of(passage, facts, term),
  )
}
