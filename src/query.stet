// Reads what the user has typed so far. Every text is a query, including one that's half written.
import unicode
import ./index { Pattern, Phrase }
import ./small_words
import ./words { Span, Word }

// A word this long also finds the words that start with it, so that "filter" finds "filters".
const min_stem_chars = 4

// One word of the query, and where it was typed.
pub data Typed { span: Span, pattern: Pattern }

// `skipped` names the small words that were left out of the other lists, each once, as first typed.
pub data Query {
  wanted: List<Phrase> = [],
  excluded: List<Phrase> = [],
  typed: List<Typed> = [],
  skipped: List<Text> = [],
}

// Text between spaces, or between quotes. One such as P-200 or "O"-ring has several words, and is a
// phrase. It `is_quoted` if any part of it is.
type Term { is_quoted: Bool = false, is_excluded: Bool = false, typed: List<Typed> = [] }

// What comes just before a part of the query. The query's start counts as a space.
type Break = space | opening_quote | closing_quote

// What's `written` from one break to the next. `start` is where that is in the query.
type Part { follows: Break, start: Size, written: Str }

pub fn parse(text: Str) -> Query {
  spec written = split_terms(text)
  spec has_a_subject = written.any(term => term.wants_more_than_small_words(text))

  // A skipped word is no part of what's asked for, so no section can suffer for lacking it.
  claim every phrase in result.wanted {
    any term in written {
      not term.is_excluded
        and term.patterns() == phrase
        and not (has_a_subject and term.word_to_skip(text) is not none)
    }
  }

  // Nothing else goes missing, and what's skipped is named.
  claim every term in written {
    if has_a_subject and term.word_to_skip(text) is some(word) {
      result.names(word)
    } else {
      result.has(term)
    }
  }

  // A quote is never skipped, and skipping never leaves nothing to look for.
  claim every term in written {
    if term.is_quoted { result.has(term) }
  }

  claim result.skipped.is_empty() or not result.wanted.is_empty()

  // Nothing is excluded unless there's a minus at the start or after a space.
  claim result.excluded.is_empty() or has_leading_minus(text)

  terms = split_terms(text)
  has_subject = terms.any(term => term.wants_more_than_small_words(text))
  var query = Query {}
  for done, term in terms {
    invariant every earlier in terms[..done] {
      if has_subject and earlier.word_to_skip(text) is some(word) {
        query.names(word)
      } else {
        query.has(earlier)
      }
    }

    invariant has_subject or query.skipped.is_empty()

    if has_subject and term.word_to_skip(text) is some(word) {
      query.skip(word)
    } else {
      query.add(term)
    }
  }

  query
}

spec fn has_leading_minus(text: Str) -> Bool {
  any at in 0..text.size { text[at] == '-' and (at == 0 or ends_in_space(text[..at])) }
}

fn ends_in_space(text: Str) -> Bool {
  var rest = text
  rest.next_back() is some(last) and last.is_space()
}

spec fn Term.patterns(self) -> [Pattern] { @typed.map(word => word.pattern) }

spec fn Query.has(self, term: Term) -> Bool {
  phrases = if term.is_excluded { @excluded } else { @wanted }
  term.typed.is_empty() or any phrase in phrases { phrase == term.patterns() }
}

spec fn Query.names(self, word: Str) -> Bool {
  any name in @skipped { name.equals_no_case_ascii(word) }
}

fn Term.wants_more_than_small_words(self, text: Str) -> Bool {
  not @is_excluded and @typed.any(word => not small_words.is_at(text, word.span))
}

// A quote keeps its small words, or it would match where its words aren't next to each other. The
// last thing typed is kept too, since it may be the start of a longer word.
fn Term.word_to_skip(self, text: Str) -> Str? {
  [word] = @typed else return none
  if @is_quoted or word.span.end == text.size or not small_words.is_at(text, word.span) {
    return none
  }

  text[word.span.start..word.span.end]
}

fn Query.skip(edit self, word: Str) {
  claim @names(word) and every name in old @skipped { @skipped.has(name) }

  if not @skipped.any(earlier => earlier.equals_no_case_ascii(word)) { @skipped.push(word) }
}

fn Query.add(edit self, term: Term) {
  claim @has(term)
  claim every phrase in old @wanted { @wanted.has(phrase) }
  claim every phrase in old @excluded { @excluded.has(phrase) }

  @typed.extend(term.typed)
  phrase = Phrase.of(term.typed.map(word => word.pattern)) else return
  if term.is_excluded { @excluded.push_unique(phrase) } else { @wanted.push_unique(phrase) }
}

fn split_terms(text: Str) -> List<Term> {
  claim every term in result {
    if term.is_excluded { has_leading_minus(text) }
  }

  parts = split_parts(text)
  var terms = List<Term>(), term = Term { is_excluded: parts[0].excludes() }
  for place, part in parts {
    if place > 0 and not part.joins(parts[place - 1]) {
      terms.push(replace(edit term, Term { is_excluded: part.excludes() }))
    }

    term.read(part, is_last: place == parts.size - 1)
  }

  terms.push(term)
  terms
}

// Only a single minus after a space does. Someone who types --force is looking for that option.
fn Part.excludes(self) -> Bool {
  @follows is :space and @written.starts_with("-") and not @written.starts_with("--")
}

// A quote is one term with a minus that touches it, as in -"main valve" and "O"-ring.
fn Part.joins(self, before: Part) -> Bool {
  match @follows {
    :space => false
    :opening_quote =>
      not before.written.is_empty() and before.written.bytes.all(byte => byte == '-')
    :closing_quote => @written.starts_with("-")
  }
}

// Adds a part's words.
fn Term.read(edit self, part: Part, is_last: Bool) {
  claim @is_excluded == old @is_excluded

  is_in_quotes = part.follows is :opening_quote
  if is_in_quotes { @is_quoted = true }
  found = words.split(part.written)
  for number, word in found {
    is_being_typed = is_last and word.span.end == part.written.size
    is_stem = not is_in_quotes and number == found.size - 1 and is_long(word)

    // An exclusion is exact, or its first letter would hide nearly every section.
    pattern = Pattern { key: word.key, is_prefix: not @is_excluded and (is_being_typed or is_stem) }
    @typed.push(Typed { span: word.span.moved(part.start), pattern })
  }
}

// There's always at least one part, and any of them may be empty.
fn split_parts(text: Str) -> List<Part> {
  claim every part in result {
    if part.excludes() { has_leading_minus(text) }
  }

  var parts = List<Part>(), follows = Break.space, start = 0, at = 0
  for char in text.chars {
    invariant at + _rest.size == text.size and _rest.bytes == text.bytes[at..]
    invariant if follows is :space { start == 0 or ends_in_space(text[..start]) }
    invariant every part in parts {
      if part.excludes() { has_leading_minus(text) }
    }

    next = at + char.utf8_size()
    if break_at(char, text[..at], is_in_quotes: follows is :opening_quote) is some(found) {
      parts.push(Part { follows, start, written: text[start..at] })
      (follows, start) = (found, next)
    }

    at = next
  }

  parts.push(Part { follows, start, written: text[start..] })
  parts
}

// Any quote mark closes a quote, and nothing else does.
fn break_at(char: Char, before: Str, is_in_quotes: Bool) -> Break? {
  is_quote_mark = char is '"' | '“' | '”' | '„'
  if is_in_quotes {
    return if is_quote_mark { :closing_quote } else { none }
  }

  if is_quote_mark and not is_inch_mark(char, before) { return :opening_quote }
  if char.is_space() { :space } else { none }
}

fn is_inch_mark(char: Char, before: Str) -> Bool { char is '"' | '”' and ends_in_number(before) }

// A fraction such as ½ counts too.
fn ends_in_number(text: Str) -> Bool {
  var rest = text
  rest.next_back() is some(last) and unicode.category(last).label[0] == 'N'
}

fn is_long(word: Word) -> Bool { word.key.char_count() >= min_stem_chars }
