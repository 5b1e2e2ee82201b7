// The lemmas behind the choice of the best passage.
part of passages

proof fn more_answers_more(less: [Match], more: [Match], terms: [Term]) {
  require every found in less { more.has(found) }
  claim answered(less, terms) <= answered(more, terms)
}

// Only a term's first match counts.
proof fn one_more_match(passage: [Match], found: Match, terms: [Term]) {
  require found.term < terms.size

  is_new = not terms[found.term].is_in_heading and not has_term(passage, found.term)
  claim answered(passage + [found], terms)
    == answered(passage, terms) + if is_new { terms[found.term].rarity } else { 0 }

  sum_differs_at(
    range_list(0, terms.size),
    found.term,
    term => answered_of(passage + [found], terms, term),
    term => answered_of(passage, terms, term),
  )
}
