// The lemma that ties a list of starts to a count of every position.
part of lookups

spec fn weight_of_starts(index: Index, phrase: Phrase, starts: [Size]) -> Int {
  starts.sum(start => counts.weight_at(index, phrase, start))
}

proof fn starts_weigh_the_same(index: Index, phrase: Phrase, starts: [Size], first: Int, end: Int) {
  decreases end - first
  require starts.is_sorted(), starts.all_distinct(start => start)
  require every start in starts { first <= start < end }
  require every start in first..end {
    if index.has_phrase_at(phrase, start) { starts.has(start) }
  }

  claim weight_of_starts(index, phrase, starts) == weight_between(index, phrase, first, end)

  if first < end {
    is_last = starts.size > 0 and starts[starts.size - 1] == end - 1
    earlier = if is_last { starts[..starts.size - 1] } else { starts }
    prove every start in earlier { start < end - 1 }
    starts_weigh_the_same(index, phrase, earlier, first, end - 1)
  }
}
