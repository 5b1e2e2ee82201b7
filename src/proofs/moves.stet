// The proof that a move raises a section's score. A move cuts a section into five runs of words:
// the heading's two parts, the words that move, and the body's two parts. Each run keeps all of its
// matches.
part of moves

// The move raises the score, and takes no phrase out of the heading.
pub proof fn move_raises_score(
  library: Library,
  phrases: [Phrase],
  higher: Int,
  lower: Int,
  high_score: Int,
  low_score: Int,
) {
  require has_moved_match(library, phrases, higher, lower)
  require counts.is_score_of(library, higher, phrases, high_score)
  require counts.is_score_of(library, lower, phrases, low_score)

  (after, before) = (library.sections[higher], library.sections[lower])
  claim high_score > low_score
  claim every phrase in phrases {
    if library.heading_has_match(before, phrase) { library.heading_has_match(after, phrase) }
  }

  prove every move: Move {
    if is_move(library, phrases, higher, lower, move) {
      high_score > low_score and every phrase in phrases {
        if library.heading_has_match(before, phrase) { library.heading_has_match(after, phrase) }
      }
    }
  } by {
    heading_keeps_phrases(library, phrases, higher, lower, move)
    score_improves(library, phrases, higher, lower, move, high_score, low_score)
  }
}

// A section scores no less than one that's alike, and its heading has all that the other's does.
pub proof fn alike_scores_no_less(
  library: Library,
  phrases: [Phrase],
  higher: Int,
  lower: Int,
  high_score: Int,
  low_score: Int,
) {
  require are_alike(library, higher, lower)
  require counts.is_score_of(library, higher, phrases, high_score)
  require counts.is_score_of(library, lower, phrases, low_score)

  (after, before) = (library.sections[higher], library.sections[lower])
  claim high_score >= low_score
  claim every phrase in phrases {
    if library.heading_has_match(before, phrase) { library.heading_has_match(after, phrase) }
  }

  heading_keeps_phrases(library, phrases, higher, lower, no_move)
  score_improves(library, phrases, higher, lower, no_move, high_score, low_score)
}

const no_move = Move { from: 0, size: 0, to: 0, takes_gap: false }

spec fn Move.least_gain(self) -> Int { Int(@size > 0) }

spec fn is_move(library: Library, phrases: [Phrase], higher: Int, lower: Int, move: Move) -> Bool {
  library.sections.get(higher) is some(after)
    and library.sections.get(lower) is some(before)
    and move.turns(library.index, before, after)
    and (move == no_move or move.is_of_match(library.index, phrases, before))
}

// Whether each match that starts in the `count` words from `source` on is also at `target`.
spec fn is_carried(index: Index, phrases: [Phrase], source: Int, target: Int, count: Int) -> Bool {
  count >= 0 and every phrase in phrases {
    every start in source..source + count {
      if index.has_phrase_at(phrase, start) {
        start + phrase.size <= source + count
          and index.has_phrase_at(phrase, start - source + target)
          and weight_at(index, phrase, start - source + target) == weight_at(index, phrase, start)
      }
    }
  }
}

proof fn run_is_carried(index: Index, phrases: [Phrase], source: Int, target: Int, count: Int) {
  require count >= 0, are_same(index, source, target, count)
  require every phrase in phrases {
    every start in source..source + count {
      if index.has_phrase_at(phrase, start) { start + phrase.size <= source + count }
    }
  }

  claim is_carried(index, phrases, source, target, count)
}

proof fn all_are_carried(library: Library, phrases: [Phrase], higher: Int, lower: Int, move: Move) {
  require is_move(library, phrases, higher, lower, move)

  (index, after, before) = (library.index, library.sections[higher], library.sections[lower])
  (source, rest) = (before.body + move.from, before.body + move.from + move.removed())
  heading_end = before.first + heading_size(before)
  claim is_carried(index, phrases, before.first, after.first, move.to)
  claim is_carried(index, phrases, source, after.first + move.to, move.size)
  claim is_carried(
    index,
    phrases,
    before.first + move.to,
    after.first + move.to + move.size,
    heading_size(before) - move.to,
  )
  claim is_carried(index, phrases, before.body, after.body, move.from)
  claim is_carried(index, phrases, rest, after.body + move.from, before.end - rest)

  // No match starts in the gaps that are left over.
  claim every phrase in phrases {
    every start in before.first..before.end {
      if index.has_phrase_at(phrase, start) {
        not heading_end <= start < before.body and not source + move.size <= start < rest
      }
    }
  }

  prove every phrase in phrases {
    every start in before.first..before.end {
      if index.has_phrase_at(phrase, start) {
        start + phrase.size < if start < before.body { before.body } else { before.end }
      }
    }
  } by {
    has_span(library, lower, phrase, start)
  }

  // No match crosses the end of a run, so each goes wherever its words do. The other four are
  // alike.
  run_is_carried(index, phrases, before.first, after.first, move.to)
}

proof fn weight_splits(index: Index, phrase: Phrase, first: Int, middle: Int, end: Int) {
  require first <= middle <= end
  claim weight_between(index, phrase, first, end)
    == weight_between(index, phrase, first, middle) + weight_between(index, phrase, middle, end)
  claim weight_between(index, phrase, first, middle) >= 0
    and weight_between(index, phrase, middle, end) >= 0
}

proof fn gap_weighs_nothing(index: Index, phrase: Phrase, first: Int, end: Int) {
  require every start in first..end { not index.has_phrase_at(phrase, start) }
  claim weight_between(index, phrase, first, end) == 0
}

proof fn weight_is_carried(
  index: Index,
  phrases: [Phrase],
  phrase: Phrase,
  source: Int,
  target: Int,
  count: Int,
  done: Int,
) {
  decreases done
  require is_carried(index, phrases, source, target, count), phrases.has(phrase), 0 <= done <= count
  claim weight_between(index, phrase, target, target + done)
    >= weight_between(index, phrase, source, source + done)

  if done > 0 {
    weight_is_carried(index, phrases, phrase, source, target, count, done - 1)
    prove weight_at(index, phrase, target + done - 1) >= weight_at(index, phrase, source + done - 1)
  }
}

// The heading gains all that the body loses.
proof fn weights_move(
  library: Library,
  phrases: [Phrase],
  higher: Int,
  lower: Int,
  move: Move,
  phrase: Phrase,
) {
  require is_move(library, phrases, higher, lower, move), phrases.has(phrase)

  (index, after, before) = (library.index, library.sections[higher], library.sections[lower])
  (source, rest) = (before.body + move.from, before.body + move.from + move.removed())
  moved = weight_between(index, phrase, source, source + move.size)
  claim (move.size == 0 or moved >= weight_at(index, phrase, source)) and moved >= 0
  claim weight_between(index, phrase, after.first, after.body)
    >= weight_between(index, phrase, before.first, before.body) + moved
  claim weight_between(index, phrase, after.body, after.end)
    >= weight_between(index, phrase, before.body, before.end) - moved

  all_are_carried(library, phrases, higher, lower, move)
  (cut, heading_end) = (before.first + move.to, before.first + heading_size(before))
  (arrival, tail) = (after.first + move.to, heading_size(before) - move.to)
  if move.size > 0 {
    weight_splits(index, phrase, source, source + 1, source + move.size)
  }

  weight_splits(index, phrase, before.first, cut, before.body)
  weight_splits(index, phrase, cut, heading_end, before.body)
  gap_weighs_nothing(index, phrase, heading_end, before.body)
  weight_splits(index, phrase, after.first, arrival, after.body)
  weight_splits(index, phrase, arrival, arrival + move.size, after.body)
  weight_splits(index, phrase, arrival + move.size, arrival + move.size + tail, after.body)
  weight_is_carried(index, phrases, phrase, before.first, after.first, move.to, move.to)
  weight_is_carried(index, phrases, phrase, source, arrival, move.size, move.size)
  weight_is_carried(index, phrases, phrase, cut, arrival + move.size, tail, tail)

  weight_splits(index, phrase, before.body, source, before.end)
  weight_splits(index, phrase, source, source + move.size, before.end)
  weight_splits(index, phrase, source + move.size, rest, before.end)
  gap_weighs_nothing(index, phrase, source + move.size, rest)
  weight_splits(index, phrase, after.body, after.body + move.from, after.end)
  weight_is_carried(index, phrases, phrase, before.body, after.body, move.from, move.from)
  weight_is_carried(
    index,
    phrases,
    phrase,
    rest,
    after.body + move.from,
    before.end - rest,
    before.end - rest,
  )
}

// Where the match that started at `start` is after the move.
spec fn Move.target_of(self, before: IndexedSection, after: IndexedSection, start: Int) -> Int {
  source = before.body + @from
  if start < before.first + @to { return start - before.first + after.first }
  if start < before.body { return start - before.first + after.first + @size }
  if start < source { return start - before.body + after.body }
  if start < source + @size { return start - source + after.first + @to }
  start - before.body + after.body - @removed()
}

proof fn match_is_kept(
  library: Library,
  phrases: [Phrase],
  higher: Int,
  lower: Int,
  move: Move,
  phrase: Phrase,
  start: Int,
) {
  require is_move(library, phrases, higher, lower, move), phrases.has(phrase)
  require library.sections[lower].first <= start < library.sections[lower].end
  require library.index.has_phrase_at(phrase, start)

  (after, before) = (library.sections[higher], library.sections[lower])
  (source, target) = (before.body + move.from, move.target_of(before, after, start))
  claim library.index.has_phrase_at(phrase, target) and after.first <= target < after.end
  claim (target < after.body) == (start < before.body or source <= start < source + move.removed())
  claim start >= before.first + move.to or start + phrase.size <= before.first + move.to

  all_are_carried(library, phrases, higher, lower, move)
}

proof fn heading_keeps_phrases(
  library: Library,
  phrases: [Phrase],
  higher: Int,
  lower: Int,
  move: Move,
) {
  require is_move(library, phrases, higher, lower, move)

  (after, before) = (library.sections[higher], library.sections[lower])
  claim every phrase in phrases {
    if library.heading_has_match(before, phrase) { library.heading_has_match(after, phrase) }
  } by {
    index_agrees_with_text(library, higher, phrase)
    index_agrees_with_text(library, lower, phrase)
    prove every start in before.first..before.body {
      if library.index.has_phrase_at(phrase, start) {
        any target in after.first..after.body { library.index.has_phrase_at(phrase, target) }
      }
    } by {
      match_is_kept(library, phrases, higher, lower, move, phrase, start)
    }
  }
}

// The words that arrive are matched, and so are all that were before.
proof fn unmatched_dont_grow(
  library: Library,
  phrases: [Phrase],
  higher: Int,
  lower: Int,
  move: Move,
  done: Int,
) {
  decreases done
  require is_move(library, phrases, higher, lower, move)
  require 0 <= done <= heading_size(library.sections[higher])

  (index, after, before) = (library.index, library.sections[higher], library.sections[lower])
  kept = if done <= move.to { done } else { max(done - move.size, move.to) }
  claim unmatched_between(index, phrases, after.first, after.first + done)
    <= unmatched_between(index, phrases, before.first, before.first + kept)

  if done > 0 {
    unmatched_dont_grow(library, phrases, higher, lower, move, done - 1)
    word_stays_matched(library, phrases, higher, lower, move, done - 1)
  }
}

proof fn word_stays_matched(
  library: Library,
  phrases: [Phrase],
  higher: Int,
  lower: Int,
  move: Move,
  offset: Int,
) {
  require is_move(library, phrases, higher, lower, move)
  require 0 <= offset < heading_size(library.sections[higher])

  (index, after, before) = (library.index, library.sections[higher], library.sections[lower])
  was = before.first + if offset < move.to { offset } else { offset - move.size }
  claim if move.to <= offset < move.to + move.size
      or is_matched(index, phrases, before.first, was) {
    is_matched(index, phrases, after.first, after.first + offset)
  }

  source = before.body + move.from
  if move.to <= offset < move.to + move.size {
    prove every phrase in phrases {
      if phrase.size == move.size and index.has_phrase_at(phrase, source) {
        index.has_phrase_at(phrase, after.first + move.to)
      }
    }
  } else {
    prove every phrase in phrases {
      every start in before.first..was + 1 {
        if index.has_phrase_at(phrase, start) and was < start + phrase.size {
          is_matched(index, phrases, after.first, after.first + offset)
        }
      }
    } by {
      match_is_kept(library, phrases, higher, lower, move, phrase, start)
    }
  }
}

// Where the passage that started at `passage` is after the move. The body closes up, so it loses
// nothing.
spec fn Move.passage_after(
  self,
  before: IndexedSection,
  after: IndexedSection,
  passage: Int,
) -> Int {
  offset = passage - before.body
  after.body + if offset <= @from { offset } else { max(offset - @removed(), @from) }
}

proof fn phrase_stays_near(
  library: Library,
  phrases: [Phrase],
  higher: Int,
  lower: Int,
  move: Move,
  phrase: Phrase,
  passage: Int,
) {
  require is_move(library, phrases, higher, lower, move), phrases.has(phrase)
  require is_near(library.index, library.sections[lower], phrase, passage)

  (index, after, before) = (library.index, library.sections[higher], library.sections[lower])
  claim is_near(index, after, phrase, move.passage_after(before, after, passage))

  prove every start in before.first..before.end {
    if index.has_phrase_at(phrase, start)
        and (start < before.body or passage <= start < passage + passages.max_words) {
      is_near(index, after, phrase, move.passage_after(before, after, passage))
    }
  } by {
    match_is_kept(library, phrases, higher, lower, move, phrase, start)
  }
}

proof fn nearness_adds_up(
  index: Index,
  section: IndexedSection,
  phrases: [Phrase],
  high: [Tally],
  low: [Tally],
  passage: Int,
  count: Int,
) {
  decreases count
  require 0 <= count <= low.size
  require every term in 0..count {
    ranking.nearness(low[term]) <= counts.nearness_of(index, section, phrases, high, passage, term)
  }

  claim low[..count].sum(ranking.nearness) <= range_list(0, count)
    .sum(term => counts.nearness_of(index, section, phrases, high, passage, term))

  if count > 0 {
    nearness_adds_up(index, section, phrases, high, low, passage, count - 1)
  }
}

proof fn nearness_is_kept(
  library: Library,
  phrases: [Phrase],
  higher: Int,
  lower: Int,
  move: Move,
  high: [Tally],
  low: [Tally],
) {
  require is_move(library, phrases, higher, lower, move)
  require counts.are_tallies_of(library, library.sections[higher], phrases, high)
  require counts.are_tallies_of(library, library.sections[lower], phrases, low)

  claim high.sum(ranking.nearness) >= low.sum(ranking.nearness)

  (index, after, before) = (library.index, library.sections[higher], library.sections[lower])
  prove every passage in before.body..before.end + 1 {
    if every term, tally in low {
      not tally.is_near or is_near(index, before, phrases[term], passage)
    } {
      high.sum(ranking.nearness) >= low.sum(ranking.nearness)
    }
  } by {
    moved = move.passage_after(before, after, passage)
    prove every term, tally in low {
      if tally.is_near { is_near(index, after, phrases[term], moved) }
    } by {
      phrase_stays_near(library, phrases, higher, lower, move, phrases[term], passage)
    }

    nearness_adds_up(index, after, phrases, high, low, moved, low.size)
  }
}

proof fn shape_is_no_longer(
  library: Library,
  phrases: [Phrase],
  higher: Int,
  lower: Int,
  move: Move,
  a: Shape,
  b: Shape,
) {
  require is_move(library, phrases, higher, lower, move)
  require counts.is_shape_of(library, library.sections[higher], phrases, a)
  require counts.is_shape_of(library, library.sections[lower], phrases, b)

  claim a.is_no_longer_than(b)

  (after, before) = (library.sections[higher], library.sections[lower])
  unmatched_dont_grow(library, phrases, higher, lower, move, heading_size(after))
  percent_grows(after.length(), before.length(), library.sections.size, library.index.size())
}

proof fn percent_grows(shorter: Int, longer: Int, sections: Int, words: Int) {
  require 0 <= shorter <= longer, sections >= 0, words > 0
  claim 100 * shorter * sections / words <= 100 * longer * sections / words
}

proof fn counts_improve(
  library: Library,
  phrases: [Phrase],
  higher: Int,
  lower: Int,
  move: Move,
  high: [Tally],
  low: [Tally],
  a: Shape,
  b: Shape,
) {
  require is_move(library, phrases, higher, lower, move)
  require counts.are_tallies_of(library, library.sections[higher], phrases, high)
  require counts.are_tallies_of(library, library.sections[lower], phrases, low)
  require counts.is_shape_of(library, library.sections[higher], phrases, a)
  require counts.is_shape_of(library, library.sections[lower], phrases, b)

  claim ranking.exact_score(high, a) >= ranking.exact_score(low, b) + move.least_gain()

  shape_is_no_longer(library, phrases, higher, lower, move, a, b)
  nearness_is_kept(library, phrases, higher, lower, move, high, low)
  prove every term, tally in high { tally.is_no_worse_than(low[term]) } by {
    weights_move(library, phrases, higher, lower, move, phrases[term])
  }

  ranking.terms_keep_their_worth(high, low, a, b)
  source = library.sections[lower].body + move.from
  prove every term, phrase in phrases {
    if move.size > 0 and library.index.has_phrase_at(phrase, source) {
      ranking.exact_score(high, a) > ranking.exact_score(low, b)
    }
  } by {
    weights_move(library, phrases, higher, lower, move, phrase)
    ranking.heading_outranks_body(high, low, a, b, term)
  }
}

proof fn score_improves(
  library: Library,
  phrases: [Phrase],
  higher: Int,
  lower: Int,
  move: Move,
  high_score: Int,
  low_score: Int,
) {
  require is_move(library, phrases, higher, lower, move)
  require counts.is_score_of(library, higher, phrases, high_score)
  require counts.is_score_of(library, lower, phrases, low_score)

  claim high_score >= low_score + move.least_gain()

  (after, before) = (library.sections[higher], library.sections[lower])
  prove every high: List<Tally> {
    every low: List<Tally> {
      every a: Shape {
        every b: Shape {
          if counts.are_tallies_of(library, after, phrases, high)
              and counts.is_shape_of(library, after, phrases, a)
              and counts.are_tallies_of(library, before, phrases, low)
              and counts.is_shape_of(library, before, phrases, b) {
            ranking.exact_score(high, a) >= ranking.exact_score(low, b) + move.least_gain()
          }
        }
      }
    }
  } by {
    counts_improve(library, phrases, higher, lower, move, high, low, a, b)
  }
}
