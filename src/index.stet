// A word index with positions. The words of all the manuals are numbered as one long sequence, so a
// phrase is a run of consecutive positions.
import ./words { Key }

// One word to look for. With `is_prefix`, a longer word that starts with it will do.
pub data Pattern { key: Key, is_prefix: Bool = false }

// Words that have to be next to each other and in this order. A single word is a phrase too.
pub type Phrase = List<Pattern> where it.size > 0

pub data Entry { word: Text, positions: List<Size> }

// `numbers` gives a word's place in `vocabulary`, and `sequence` has that number for each position.
pub type Index {
  pub readonly vocabulary: List<Entry> = [],
  numbers: Map<Text, Size> = Map(),
  sequence: List<Size> = [],
}
  claim every word, number in @numbers {
    number < @vocabulary.size and @vocabulary[number].word == word
  }
  claim every number, entry in @vocabulary { @numbers.get(entry.word) == number }
  claim every position, number in @sequence {
    number < @vocabulary.size and @vocabulary[number].positions.has(position)
  }

  // The vocabulary has nothing that wasn't added, and counts nothing twice.
  claim every number, entry in @vocabulary {
    not entry.positions.is_empty()
      and entry.positions.all_distinct(position => position)
      and every position in entry.positions { @sequence.get(position) == number }
  }

pub fn Index.new() -> Index {
  claim result.size() == 0

  Index {}
}

pub fn Index.size(self) -> Size { @sequence.size }

pub fn Index.word_at(self, position: Size) -> Str {
  require position < @size()

  @vocabulary[@sequence[position]].word
}

// Puts `word` at the next position. No pattern fits an empty word, so that makes a gap which a
// phrase can't cross.
pub fn Index.add(edit self, word: Str) {
  claim @size() == (old self).size() + 1 and @word_at(@size() - 1) == word
  claim every position in 0..(old self).size() {
    @word_at(position) == (old self).word_at(position)
  }

  position = @sequence.size
  if @numbers.get(word) is some(number) {
    @vocabulary[number].positions.push(position)
    @sequence.push(number)
  } else {
    @numbers[word] = @vocabulary.size
    @sequence.push(@vocabulary.size)
    @vocabulary.push(Entry { word, positions: [position] })
  }
}

// What it means for a phrase to match: its first word is at `start`, its second is at the next
// position, and so on.
pub spec fn Index.has_phrase_at(self, phrase: [Pattern], start: Int) -> Bool {
  0 <= start <= @size() - phrase.size
    and every offset, pattern in phrase { pattern.accepts(@word_at(start + offset).bytes) }
}

pub spec fn Pattern.accepts(self, word: [u8]) -> Bool {
  word == @key.bytes or (@is_prefix and word.starts_with(@key.bytes))
}

// Whether `starts` has each position at which `phrase` starts, once and in order, and no other.
pub spec fn Index.are_all_starts(self, phrase: [Pattern], starts: [Size]) -> Bool {
  (every start in starts { @has_phrase_at(phrase, start) })
    and (every start in 0..@size() {
      if @has_phrase_at(phrase, start) { starts.has(start) }
    })
    and starts.is_sorted()
    and starts.all_distinct(start => start)
}

pub fn Index.find(self, phrase: Phrase) -> List<Size> {
  claim @are_all_starts(phrase, result)

  // Any of the words would do as the anchor, and the rarest leaves the fewest places to look.
  anchor = phrase.find_min_by(pattern => @count(pattern)) else panic("a phrase has a word")
  var starts = @positions_of(phrase[anchor]).filter_map(position => {
    start = try Size.of(position - anchor)
    if @is_at(phrase, start) { start } else { none }
  })

  starts.sort_by_int(start => start)
  starts
}

pub spec fn Index.has_word(self, pattern: Pattern) -> Bool {
  any position in 0..@size() { pattern.accepts(@word_at(position).bytes) }
}

// Returns how many words in the manuals fit `pattern`.
pub fn Index.count(self, pattern: Pattern) -> Int {
  claim (result > 0) == @has_word(pattern)

  @numbers_of(pattern).sum(number => @vocabulary[number].positions.size)
}

fn Pattern.fits(self, word: Str) -> Bool {
  if @is_prefix { word.starts_with(@key) } else { word == @key }
}

pub fn Index.is_at(self, phrase: [Pattern], start: Size) -> Bool {
  claim result == @has_phrase_at(phrase, start)

  if start > @size() - phrase.size { return false }
  for offset, pattern in phrase {
    if not pattern.fits(@word_at(start + offset)) { return false }
  }

  true
}

fn Index.positions_of(self, pattern: Pattern) -> List<Size> {
  claim every position in 0..@size() {
    if pattern.fits(@word_at(position)) { result.has(position) }
  }

  claim result.all_distinct(position => position)

  numbers = @numbers_of(pattern)
  var positions = List<Size>()
  for done, number in numbers {
    invariant every position, held in @sequence {
      if numbers[..done].has(held) { positions.has(position) }
    }

    invariant every position in positions {
      @sequence.get(position) is some(held) and numbers[..done].has(held)
    }

    positions.extend(@vocabulary[number].positions)
  }

  positions
}

fn Index.numbers_of(self, pattern: Pattern) -> List<Size> {
  claim every number, entry in @vocabulary {
    if pattern.fits(entry.word) { result.has(number) }
  }

  claim result.all_distinct(number => number)
  claim every number in result {
    @vocabulary.get(number) is some(entry) and pattern.fits(entry.word)
  }

  if not pattern.is_prefix {
    return if @numbers.get(pattern.key) is some(number) { [number] } else { [] }
  }

  var numbers = List<Size>()
  for number, entry in @vocabulary {
    if pattern.fits(entry.word) { numbers.push(number) }
  }

  numbers
}
