// A | stands for a gap.
fn index_of(text: Str) -> Index {
  var index = Index.new()
  for word in text.words() { index.add(word.trim_prefix("|")) }
  index
}

// A word that ends in * is a prefix.
fn phrase_of(text: Str) -> Phrase {
  text.words().map(word => Pattern { key: word.trim_suffix("*"), is_prefix: word.ends_with("*") })
}

test "a phrase is found only where its words are adjacent and in order" {
  index = index_of("main valve and valve main then main inlet valve main | valve main valve")
  expect index.find(phrase_of("main valve")) == [0, 12]
  expect index.find(phrase_of("valve main")) == [3, 8, 11]
  expect index.find(phrase_of("main pump")).is_empty()
}

test "a phrase may repeat a word, and its matches may overlap" {
  expect index_of("a a a b").find(phrase_of("a a")) == [0, 1]
  expect index_of("a").find(phrase_of("a a")).is_empty()
}

test "a prefix finds longer words, and a whole word doesn't" {
  index = index_of("pumps pump pumping hump")
  expect index.find(phrase_of("pump*")) == [0, 1, 2] and index.count(phrase_of("pump*")[0]) == 3
  expect index.find(phrase_of("pump")) == [1]
}

type Sample = a | ab | b

test "it finds each match once, as a scan does" (
  text: List<Sample>,
  first: Sample,
  second: Sample,
) {
  expected = List.filled_by(text.size, at => at).filter(at => {
    text[at] == first and text.get(at + 1) is some(next) and next.name.starts_with(second.name)
  })

  index = index_of(text.map(word => word.name).join(" "))
  expect index.find(phrase_of("{first.name} {second.name}*")).map(at => Int(at)) == expected
}
