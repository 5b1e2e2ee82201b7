// Suggests the manuals' own words in place of ones that they don't have.
import ./index { Entry, Index, Pattern }
import ./library { Library }
import ./query { Query }

// Returns `typed` with each unknown word replaced by the nearest known one, or none if there's
// nothing to replace. `query` is what `typed` was parsed into.
pub fn suggest(library: Library, typed: Str, query: Query) -> Text? {
  var corrected = "", done = 0
  for word in query.typed {
    if library.index.count(word.pattern) > 0 { continue }
    entry = nearest(library.index, word.pattern) else continue
    corrected.add("{typed[done..word.span.start]}{spelling(library, entry)}")
    done = word.span.end
  }

  if done == 0 { none } else { corrected + typed[done..] }
}

// The index has no accents, so a word that may have them is taken from where it's first written.
fn spelling(library: Library, entry: Entry) -> Text {
  written = library.written_at(entry.positions[0])
  if written.bytes.is_ascii() { entry.word } else { written }
}

// Any short word is near another, and a number that's nearly right is just a different number.
fn allowed_typos(word: [Char]) -> Int {
  if word.size < 3 or word.all(char => char.is_digit()) { 0 } else if word.size < 6 { 1 } else { 2 }
}

// Fewer typos win, then a whole word over the start of one, and then the commoner word.
fn nearest(index: Index, pattern: Pattern) -> read Entry? {
  var ruler = Ruler.new(pattern.key)
  limit = allowed_typos(ruler.typed)
  if limit == 0 { return none }

  var best: Size? = none, best_rank = (limit + 1, false, 0)
  for number, entry in index.vocabulary {
    distance = ruler.measure(entry.word, limit)
    typos = if pattern.is_prefix { distance.to_start } else { distance.to_whole }
    rank = (typos, distance.to_whole > typos, -entry.positions.size)
    if typos <= limit and rank < best_rank { (best, best_rank) = (number, rank) }
  }

  index.vocabulary[try best]
}

// The typos between what was typed and a whole word, and between it and the word's nearest start.
// A typo is one character that's added, missing or wrong, or two that are swapped.
type Distance { to_whole: Int, to_start: Int }

// Holds the last three rows of the edit distance's table, which are reused from word to word.
type Ruler { typed: List<Char>, older: List<Int>, previous: List<Int>, row: List<Int> }

fn Ruler.new(word: Str) -> Ruler {
  typed = word.char_list()
  row = List.filled(typed.size + 1, 0)
  Ruler { typed, older: row, previous: row, row }
}

// A distance above `limit` isn't exact, since the work stops once the limit is out of reach.
fn Ruler.measure(edit self, word: Str, limit: Int) -> Distance {
  size = @typed.size
  if word.size < size - limit { return Distance { to_whole: limit + 1, to_start: limit + 1 } }
  for at, edit cell in @row { cell = at }

  var to_start = size, last: Char? = none
  for char in word.chars {
    swap(edit @older, edit @previous)
    swap(edit @previous, edit @row)
    @row[0] = @previous[0] + 1
    for at, typed in @typed {
      var typos = min(@previous[at] + Int(typed != char), min(@previous[at + 1], @row[at]) + 1)
      is_swapped = at > 0 and last == typed and @typed[at - 1] == char
      if is_swapped { typos = min(typos, @older[at - 1] + 1) }
      @row[at + 1] = typos
    }

    to_start = min(to_start, @row[size])
    if @row.all(typos => typos > limit) { break }
    last = char
  }

  Distance { to_whole: @row[size], to_start }
}
