fn keys(text: Str) -> Text { split(text).map(word => "{word.key}").join("|") }

test "punctuation and spaces separate words" {
  expect keys("Reset the P-200 (see max_flow).") == "reset|the|p|200|see|max|flow"
  expect keys("") == "" and keys(" … — ") == ""
}

test "case and accents are ignored, however they're encoded" {
  expect keys("CAFÉ Cafe\u{301} Straße ﬁlter fil\u{ad}ter") == "cafe|cafe|strasse|filter|filter"
  expect keys("Насос") == "насос"
}

test "each character is a word where a script has no spaces" {
  expect keys("更换P200滤芯") == "更|换|p200|滤|芯"
}

test "half-width katakana is the same as full-width" {
  expect keys("ｶﾞｽ") == keys("ガス") and keys("ﾓｰﾀｰA") == keys("モーターA")
}

test "a word's span is where it was written" {
  expect split("¿Qué tal?").map(word => (word.span.start, word.span.end)) == [(2, 6), (7, 10)]
}

test "an accent stays with the character before it" {
  expect split("滤\u{301}a \u{301}b").map(word => (word.span.start, word.span.end))
    == [(0, 5), (5, 6), (9, 10)]
}

test "words are in order, and each reads back as itself" (text: Text) {
  var done = 0
  for word in split(text) {
    expect done <= word.span.start < word.span.end
    expect keys(text[word.span.start..word.span.end]) == word.key
    done = word.span.end
  }
}

type Part = joins | stands_alone | follows | separates

// Characters beyond ASCII, where the claims stop, with the part that each plays and its key.
table Sample | written: Str | part: Part    | key: Str {
  digit      | "7"          | :joins        | "7"
  capital    | "É"          | :joins        | "e"
  sharp_s    | "ß"          | :joins        | "ss"
  ligature   | "ﬁ"          | :joins        | "fi"
  wide       | "Ｐ"         | :joins        | "p"
  cyrillic   | "Н"          | :joins        | "н"
  han        | "滤"         | :stands_alone | "滤"
  hiragana   | "あ"         | :stands_alone | "あ"
  katakana   | "ア"         | :stands_alone | "ア"
  long_vowel | "ー"         | :stands_alone | "ー"
  thai       | "ก"          | :stands_alone | "ก"
  lao        | "ກ"          | :stands_alone | "ກ"
  khmer      | "ក"          | :stands_alone | "ក"
  burmese    | "က"          | :stands_alone | "က"
  accent     | "\u{301}"    | :follows      | ""
  soft_dash  | "\u{ad}"     | :follows      | ""
  hard_space | "\u{a0}"     | :separates    | ""
  full_stop  | "。"         | :separates    | ""
  emoji      | "🔧"         | :separates    | ""
}

test "any mix of scripts is split as the table says" (samples: List<Sample>) {
  spaced = samples.map(sample => match sample.part {
    :joins | :follows => "{sample.key}"
    :stands_alone => " {sample.key} "
    :separates => " "
  })

  expect keys(samples.map(sample => sample.written).join(""))
    == spaced.join("").words().list().join("|")
}

test "a character's width never changes the words around it" {
  (before, after) = each(("ｶ", "ｽ"), ("ﾊ", "A"), ("ｳ", " "))
  for code in 0xff01..=0xff9f {
    text = "{before}{Char.of(u32(code)) else panic("it's a character")}{after}"
    expect keys(text) == keys(unicode.nfkc(text))
  }
}
