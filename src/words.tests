fn keys(text: Str) -> Text { split(text).map(word => "{word.key}").join("|") }

test "punctuation and spaces separate words" {
  expect keys("Reset the P-200 (see max_flow).") == "reset|the|p|200|see|max|flow"
  expect keys("") == "" and keys(" … — ") == ""
}

test "case and accents are ignored, however they're encoded" {
  expect keys("CAFÉ Cafe\u{301} Straße ﬁlter fil\u{ad}ter") == "cafe|cafe|strasse|filter|filter"
  expect keys("Насос") == "насос"
}

test "each character is a word where a script has no spaces" {
  expect keys("更换P200滤芯") == "更|换|p200|滤|芯"
}

test "a word's span is where it was written" {
  expect split("¿Qué tal?").map(word => (word.span.start, word.span.end)) == [(2, 6), (7, 10)]
}

test "words are in order, and each reads back as itself" (text: Text) {
  var done = 0
  for word in split(text) {
    expect done <= word.span.start < word.span.end
    expect keys(text[word.span.start..word.span.end]) == word.key
    done = word.span.end
  }
}
