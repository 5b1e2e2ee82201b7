// The small words of a question, such as "how" and "the", which say nothing about what's wanted.
import ./words { Span }

const all: List<Text> = [
  "a", "an", "are", "do", "does", "for", "how", "i", "is", "my", "of", "the", "to", "what", "when",
  "where", "why",
]

// A capital A names things, such as pump A.
pub fn has(written: Str) -> Bool { written != "A" and all.has(written.lower_ascii()) }

// Whether the word at `span` of a query is small. One that's joined to something, as in A-12 or
// -the, isn't.
pub fn is_at(text: Str, span: Span) -> Bool {
  has(text[span.start..span.end])
    and ends_apart(text[..span.start])
    and starts_apart(text[span.end..])
}

fn ends_apart(before: Str) -> Bool {
  var rest = before
  last = rest.next_back() else return true
  last.is_space()
}

fn starts_apart(after: Str) -> Bool {
  var rest = if after.get(0) is some('?' | ',' | '.') { after[1..] } else { after }
  first = rest.next_char() else return true
  first.is_space()
}
