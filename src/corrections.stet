// Suggests the manuals' own words in place of ones that they don't have.
import ./index { Entry, Index, Pattern }
import ./library { Library }
import ./query { Query, Typed }
import ./words { Span }

// `word` is to take the place of what was typed at `span`.
pub data Correction { span: Span, word: Text }

// Whether `suggested` is `typed` with some of its unknown words changed to words of the manuals,
// and nothing else changed.
pub spec fn is_corrected(library: Library, typed: Str, query: Query, suggested: Str) -> Bool {
  any corrections: List<Correction> {
    not corrections.is_empty()
      and (every correction in corrections { is_sound(library, query, correction) })
      and are_in_order(corrections)
      and suggested.bytes == with_all(typed.bytes, corrections)
  }
}

spec fn is_sound(library: Library, query: Query, correction: Correction) -> Bool {
  library.uses_word(correction.word) and any word in query.typed {
    word.span == correction.span and not library.index.has_word(word.pattern)
  }
}

spec fn are_in_order(corrections: [Correction]) -> Bool {
  every place in 1..corrections.size {
    corrections[place - 1].span.end <= corrections[place].span.start
  }
}

spec fn with_all(typed: [u8], corrections: [Correction]) -> [u8] {
  up_to_last(typed, corrections) + (typed.slice(end_of(corrections), typed.size) else [])
}

spec fn end_of(corrections: [Correction]) -> Int {
  if corrections.last() is some(last) { last.span.end } else { 0 }
}

spec fn up_to_last(typed: [u8], corrections: [Correction]) -> [u8] {
  last = corrections.last() else return []
  earlier = corrections[..corrections.size - 1]
  up_to_last(typed, earlier)
    + (typed.slice(end_of(earlier), last.span.start) else [])
    + last.word.bytes
}

// Returns `typed` with each unknown word replaced by the nearest known one, or none if there's
// nothing to replace. `query` is what `typed` was parsed into.
pub fn suggest(library: Library, typed: Str, query: Query) -> Text? {
  claim if result is some(suggested) { is_corrected(library, typed, query, suggested) }

  corrections = query.typed.filter_map(word => correct(library, word))
  if corrections.is_empty() { none } else { apply(typed, corrections) }
}

fn apply(typed: Str, corrections: [Correction]) -> Text {
  claim are_in_order(corrections) and result.bytes == with_all(typed.bytes, corrections)

  var corrected = "", done = 0
  for count, correction in corrections {
    invariant corrected.bytes == up_to_last(typed.bytes, corrections[..count])
      and done == end_of(corrections[..count])

    corrected.add("{typed[done..correction.span.start]}{correction.word}")
    done = correction.span.end
  }

  corrected + typed[done..]
}

fn correct(library: Library, word: Typed) -> Correction? {
  claim if result is some(correction) {
    correction.span == word.span
      and library.uses_word(correction.word)
      and not library.index.has_word(word.pattern)
  }

  if library.index.count(word.pattern) > 0 { return none }
  Correction { span: word.span, word: spelling(library, try nearest(library.index, word.pattern)) }
}

// The index has no accents, so a word that may have them is taken from where it's first written.
fn spelling(library: Library, entry: Entry) -> Text {
  proved require library.index.vocabulary.has(entry) and not entry.word.is_empty()
  claim library.uses_word(result)

  written = library.written_at(entry.positions[0])
  if written.bytes.is_ascii() { entry.word } else { written }
}

// Any short word is near another, and a number that's nearly right is just a different number.
fn allowed_typos(word: [Char]) -> Int {
  if word.size < 3 or word.all(char => char.is_digit()) { 0 } else if word.size < 6 { 1 } else { 2 }
}

// Fewer typos win, then a whole word over the start of one, and then the commoner word.
fn nearest(index: Index, pattern: Pattern) -> read Entry? {
  // The index has an empty word for its gaps, which would be no correction.
  claim if result is some(entry) { index.vocabulary.has(entry) and not entry.word.is_empty() }

  var ruler = Ruler.new(pattern.key)
  limit = allowed_typos(ruler.typed)
  if limit == 0 { return none }

  var best: Size? = none, best_rank = (limit + 1, false, 0)
  for number, entry in index.vocabulary {
    distance = ruler.measure(entry.word, limit)
    typos = if pattern.is_prefix { distance.to_start } else { distance.to_whole }
    rank = (typos, distance.to_whole > typos, -entry.positions.size)
    if typos <= limit and rank < best_rank { (best, best_rank) = (number, rank) }
  }

  index.vocabulary[try best]
}

// The typos between what was typed and a whole word, and between it and the word's nearest start.
// A typo is one character that's added, missing or wrong, or two that are swapped.
type Distance { to_whole: Int, to_start: Int }

// Holds the last three rows of the edit distance's table, which are reused from word to word.
type Ruler { typed: List<Char>, older: List<Int>, previous: List<Int>, row: List<Int> }

fn Ruler.new(word: Str) -> Ruler {
  typed = word.char_list()
  row = List.filled(typed.size + 1, 0)
  Ruler { typed, older: row, previous: row, row }
}

// A distance above `limit` isn't exact, since the work stops once the limit is out of reach.
fn Ruler.measure(edit self, word: Str, limit: Int) -> Distance {
  claim @typed == old @typed
  claim if word.is_empty() and @typed.size > limit { min(result.to_whole, result.to_start) > limit }

  size = @typed.size
  if word.size < size - limit { return Distance { to_whole: limit + 1, to_start: limit + 1 } }
  for at, edit cell in @row { cell = at }

  var to_start = size, last: Char? = none
  for char in word.chars {
    swap(edit @older, edit @previous)
    swap(edit @previous, edit @row)
    @row[0] = @previous[0] + 1
    for at, typed in @typed {
      var typos = min(@previous[at] + Int(typed != char), min(@previous[at + 1], @row[at]) + 1)
      is_swapped = at > 0 and last == typed and @typed[at - 1] == char
      if is_swapped { typos = min(typos, @older[at - 1] + 1) }
      @row[at + 1] = typos
    }

    to_start = min(to_start, @row[size])
    if @row.all(typos => typos > limit) { break }
    last = char
  }

  Distance { to_whole: @row[size], to_start }
}
