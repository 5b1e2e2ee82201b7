// Reads what the user has typed so far. Every text is a query, including one that's half written.
import unicode
import ./index { Pattern, Phrase }
import ./small_words
import ./words { Span, Word }

// A word this long also finds the words that start with it, so that "filter" finds "filters".
const min_stem_chars = 4

// One word of the query, and where it was typed.
pub data Typed { span: Span, pattern: Pattern }

// `skipped` names the small words that were left out of the other lists, each once, as first typed.
pub data Query {
  wanted: List<Phrase> = [],
  excluded: List<Phrase> = [],
  typed: List<Typed> = [],
  skipped: List<Text> = [],
}

// Text between spaces, or between quotes. One such as P-200 or "O"-ring has several words, and is a
// phrase. It `is_quoted` if any part of it is.
type Term { is_quoted: Bool = false, is_excluded: Bool = false, typed: List<Typed> = [] }

pub fn parse(text: Str) -> Query {
  spec written = split_terms(text)
  spec has_a_subject = written.any(term => term.wants_more_than_small_words(text))

  // A skipped word is no part of what's asked for, so no section can suffer for lacking it.
  claim every phrase in result.wanted {
    any term in written {
      not term.is_excluded
        and term.patterns() == phrase
        and not (has_a_subject and term.word_to_skip(text) is not none)
    }
  }

  // Nothing else goes missing, and what's skipped is named.
  claim every term in written {
    if has_a_subject and term.word_to_skip(text) is some(word) {
      result.names(word)
    } else {
      result.has(term)
    }
  }

  // A quote is never skipped, and skipping never leaves nothing to look for.
  claim every term in written {
    if term.is_quoted { result.has(term) }
  }

  claim result.skipped.is_empty() or not result.wanted.is_empty()

  // Nothing is excluded unless there's a minus at the start or after a space.
  claim result.excluded.is_empty() or has_leading_minus(text)

  terms = split_terms(text)
  has_subject = terms.any(term => term.wants_more_than_small_words(text))
  var query = Query {}
  for done, term in terms {
    invariant every earlier in terms[..done] {
      if has_subject and earlier.word_to_skip(text) is some(word) {
        query.names(word)
      } else {
        query.has(earlier)
      }
    }

    invariant has_subject or query.skipped.is_empty()

    if has_subject and term.word_to_skip(text) is some(word) {
      query.skip(word)
    } else {
      query.add(term)
    }
  }

  query
}

spec fn has_leading_minus(text: Str) -> Bool {
  any at in 0..text.size { text[at] == '-' and (at == 0 or ends_in_space(text[..at])) }
}

fn ends_in_space(text: Str) -> Bool {
  var rest = text
  rest.next_back() is some(last) and last.is_space()
}

spec fn Term.patterns(self) -> [Pattern] { @typed.map(word => word.pattern) }

spec fn Query.has(self, term: Term) -> Bool {
  phrases = if term.is_excluded { @excluded } else { @wanted }
  term.typed.is_empty() or any phrase in phrases { phrase == term.patterns() }
}

spec fn Query.names(self, word: Str) -> Bool {
  any name in @skipped { name.equals_no_case_ascii(word) }
}

fn Term.wants_more_than_small_words(self, text: Str) -> Bool {
  not @is_excluded and @typed.any(word => not small_words.is_at(text, word.span))
}

// A quote keeps its small words, or it would match where its words aren't next to each other. The
// last thing typed is kept too, since it may be the start of a longer word.
fn Term.word_to_skip(self, text: Str) -> Str? {
  [word] = @typed else return none
  if @is_quoted or word.span.end == text.size or not small_words.is_at(text, word.span) {
    return none
  }

  text[word.span.start..word.span.end]
}

fn Query.skip(edit self, word: Str) {
  claim @names(word) and every name in old @skipped { @skipped.has(name) }

  if not @skipped.any(earlier => earlier.equals_no_case_ascii(word)) { @skipped.push(word) }
}

fn Query.add(edit self, term: Term) {
  claim @has(term)
  claim every phrase in old @wanted { @wanted.has(phrase) }
  claim every phrase in old @excluded { @excluded.has(phrase) }

  @typed.extend(term.typed)
  phrase = Phrase.of(term.typed.map(word => word.pattern)) else return
  if term.is_excluded { @excluded.push_unique(phrase) } else { @wanted.push_unique(phrase) }
}

// The text is read in parts, each of which runs to a quote mark or a space that isn't in quotes.
fn split_terms(text: Str) -> List<Term> {
  claim every term in result {
    if term.is_excluded { has_leading_minus(text) }
  }

  var terms = List<Term>(), term = Term { is_excluded: has_minus(text) }
  var start = 0, at = 0, is_in_quotes = false
  for char in text.chars {
    invariant at + _rest.size == text.size and _rest.bytes == text.bytes[at..]
    invariant has_leading_minus(text)
      or (not term.is_excluded and every earlier in terms { not earlier.is_excluded })

    next = at + char.utf8_size()
    is_inch_mark = char is '"' | '”' and not is_in_quotes and ends_in_number(text[..at])
    is_quote = char is '"' | '“' | '”' | '„' and not is_inch_mark
    if is_quote {
      term.read(text, Span { start, end: at }, is_in_quotes)

      // A quote is one term with a minus that touches it, as in -"main valve" and "O"-ring.
      is_joined = if is_in_quotes { text.get(next) == '-' } else { is_dashes(text[start..at]) }
      if not is_joined { terms.push(replace(edit term, Term {})) }
      (start, is_in_quotes) = (next, not is_in_quotes)
    } else if char.is_space() and not is_in_quotes {
      term.read(text, Span { start, end: at }, is_in_quotes)
      terms.push(replace(edit term, Term { is_excluded: has_minus(text[next..]) }))
      start = next
    }

    at = next
  }

  term.read(text, Span { start, end: text.size }, is_in_quotes)
  terms.push(term)
  terms
}

// Adds the words that were typed at `part`.
fn Term.read(edit self, text: Str, part: Span, is_in_quotes: Bool) {
  claim @is_excluded == old @is_excluded

  if is_in_quotes { @is_quoted = true }
  found = words.split(text[part.start..part.end])
  for number, word in found {
    span = word.span.moved(part.start)
    is_being_typed = span.end == text.size
    is_stem = not is_in_quotes and number == found.size - 1 and is_long(word)

    // An exclusion is exact, or its first letter would hide nearly every section.
    pattern = Pattern { key: word.key, is_prefix: not @is_excluded and (is_being_typed or is_stem) }
    @typed.push(Typed { span, pattern })
  }
}

fn is_dashes(written: Str) -> Bool {
  not written.is_empty() and written.bytes.all(byte => byte == '-')
}

// Someone who types --force is looking for that option.
fn has_minus(written: Str) -> Bool { written.starts_with("-") and not written.starts_with("--") }

// A fraction such as ½ counts too.
fn ends_in_number(text: Str) -> Bool {
  var rest = text
  rest.next_back() is some(last) and unicode.category(last).label[0] == 'N'
}

fn is_long(word: Word) -> Bool { word.key.char_count() >= min_stem_chars }
