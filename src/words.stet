// Finds the words in a text. The manuals and the query both go through here, so they agree on what
// a word is.
import text_search
import unicode

// The bytes of a text from `start` up to but not including `end`.
pub data Span { start: Size, end: Size } where start <= end

pub fn Span.moved(self, by: Size) -> Span { Span { start: @start + by, end: @end + by } }

pub spec fn Span.covers(self, inner: Span) -> Bool { @start <= inner.start and inner.end <= @end }

// Returns the items that share some text with `span`. Their spans have to be in order and apart.
pub fn overlapping<T>(items: [T], span: Span, span_of: fn(T) -> Span) -> [T] {
  rest = items[items.partition_point(item => span_of(item).end <= span.start)..]
  rest[..rest.partition_point(item => span_of(item).start < span.end)]
}

// `key` is the word without its case and accents, which is how words are compared.
pub data Word { span: Span, key: Key }
pub type Key = Text where not it.is_empty()

// `standalone` is for scripts that put no spaces between words. Each character counts as a word, so
// that any run of them can be found as a phrase.
pub type Role = letter | standalone | accent | separator

pub fn role(char: Char) -> Role {
  if char is 'a'..='z' | 'A'..='Z' | '0'..='9' { return :letter }
  if Int(char) < 128 { return :separator }

  // A soft hyphen only says where a word may be broken.
  if char == '\u{ad}' { return :accent }

  // Unicode calls the half-width voicing marks letters, though the full-width ones are accents.
  if char is '\u{ff9e}' | '\u{ff9f}' { return :accent }
  match unicode.category(char).label[0] {
    'L' | 'N' => if is_written_without_spaces(char) { :standalone } else { :letter }
    'M' => :accent
    else => :separator
  }
}

fn is_written_without_spaces(char: Char) -> Bool {
  char is 'ー' | 'ｰ'
    or unicode.script(char) is :han | :hiragana | :katakana | :thai | :lao | :khmer | :myanmar
}

pub fn key_of(word: Str) -> Text {
  claim if word.bytes.is_ascii() { result == word.lower_ascii() }

  if word.bytes.is_ascii() { return word.lower_ascii() }
  text_search.fold(unicode.fold_full(unicode.nfkc(word.replace("\u{ad}", ""))))
}

fn add_word(edit found: List<Word>, text: Str, span: Span) {
  // Folding leaves nothing of a few characters that Unicode calls letters.
  if Key.of(key_of(text[span.start..span.end])) is some(key) { found.push(Word { span, key }) }
}

// Whether `text[start..end]` is a way to write `key`.
pub spec fn spells(text: Str, start: Int, end: Int, key: [u8]) -> Bool {
  0 <= start < end <= text.size
    and text.slice(start, end) is some(written)
    and key_of(written).bytes == key
}

pub spec fn are_in_order(found: [Word]) -> Bool {
  every place, word in found {
    every earlier in 0..place { found[earlier].span.end <= word.span.start }
  }
}

spec fn is_alphanumeric(byte: u8) -> Bool { byte.is_letter() or byte.is_digit() }

spec fn is_in_word(found: [Word], at: Int) -> Bool {
  any word in found { word.span.start <= at < word.span.end }
}

// Returns the runs of letters and digits, in order.
pub fn split(text: Str) -> List<Word> {
  claim every word in result { spells(text, word.span.start, word.span.end, word.key.bytes) }
  claim are_in_order(result)

  // In plain ASCII, the words are exactly the longest runs of letters and digits.
  claim if text.bytes.is_ascii() {
    (every at, byte in text.bytes { is_in_word(result, at) == is_alphanumeric(byte) })
      and every place in 1..result.size { result[place - 1].span.end < result[place].span.start }
  }

  var found = List<Word>(), start = 0, at = 0, current = Role.separator
  for char in text.chars {
    invariant start <= at and at + _rest.size == text.size and _rest.bytes == text.bytes[at..]
    invariant every word in found {
      spells(text, word.span.start, word.span.end, word.key.bytes) and word.span.end <= start
    }

    invariant if text.bytes.is_ascii() {
      (current is :separator or (current is :letter and start < at))
        and (every i in 0..start { is_in_word(found, i) == is_alphanumeric(text[i]) })
        and (every i in start..at { is_alphanumeric(text[i]) == (current is :letter) })
        and (every word in found {
          word.span.end < if current is :letter { start } else { at }
        })
        and every place in 1..found.size { found[place - 1].span.end < found[place].span.start }
    }

    next = role(char)
    is_continued = next is :accent or (next is :letter and current is :letter)
    if not is_continued {
      if current is not :separator { add_word(edit found, text, Span { start, end: at }) }
      (start, current) = (at, next)
    }

    at += char.utf8_size()
  }

  if current is not :separator { add_word(edit found, text, Span { start, end: text.size }) }
  found
}
