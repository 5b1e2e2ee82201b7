// Reads the markup inside one block: emphasis, code, links and escapes.
import unicode
import ./emphasis { Opener, Run }
import ./pages { Link, Look, Marked, RichText }
import ./words { Span }

const markup = ascii_set("\\`*_&[]<")
const target_brackets = ascii_set("()]")
const address_end = ascii_set("<> ")
const punctuation = ascii_set("!\"#$%&'()*+,-./:;<=>?@[\\]^_`\{|}~")

// CommonMark's limit. It keeps a line of nested brackets from taking quadratic time.
const max_label_bytes = 999

const entities: List<(Text, Text)> = [
  ("&amp;", "&"),
  ("&lt;", "<"),
  ("&gt;", ">"),
  ("&quot;", "\""),
  ("&nbsp;", "\u{a0}"),
  ("&deg;", "°"),
]

// Text to show, and then a change in how deeply what follows is emphasized. A mark is a token of
// plain text until its partner turns up, so one that has no partner stays as it was written.
type Token { text: Str, is_code: Bool = false, strong: Int = 0, emphasis: Int = 0 }

// A `[` or `![` that may begin a link. `token` is its own, and its label is at `start`.
type Bracket { token: Size, start: Size, is_image: Bool }

// A link that covers the tokens `first..end`.
type TokenLink { first: Size, end: Size, target: Text }

// The targets that a page defines with lines such as `[label]: target`, by `label_key`.
pub type References = Map<Text, Text>

// `stars`, `underscores` and `brackets` are what may still be closed. `last_ticks` is where the
// last run of backticks of each length starts.
type Scanner {
  source: Str,
  last_ticks: Map<Size, Size>,
  at: Size = 0,
  tokens: List<Token> = [],
  stars: List<Size> = [],
  underscores: List<Size> = [],
  brackets: List<Bracket> = [],
  links: List<TokenLink> = [],
}

pub fn parse(source: Str, references: References) -> RichText {
  var scanner = Scanner { source, last_ticks: last_tick_runs(source) }
  while scanner.at < source.size {
    match source[scanner.at] {
      '\\' => scanner.read_escape()
      '`' => scanner.read_code()
      '*' | '_' => scanner.read_emphasis()
      '&' => scanner.read_entity()
      '[' => scanner.open_bracket()
      ']' => scanner.close_bracket(references)
      '<' => scanner.read_address()
      else => scanner.keep(scanner.rest().find_in(markup) else scanner.rest().size)
    }
  }

  scanner.finish()
}

fn Scanner.rest(self) -> Str { @source[@at..] }

// Passes the next `size` bytes through unchanged.
fn Scanner.keep(edit self, size: Size) {
  @tokens.push(Token { text: @source[@at..@at + size] })
  @at += size
}

fn Scanner.read_escape(edit self) {
  if is_escape(@source, @at) { @at += 1 }
  @keep(1)
}

// Returns whether there's a backslash at `at` that stands for the punctuation after it.
fn is_escape(text: Str, at: Size) -> Bool {
  text[at] == '\\' and text.get(at + 1) is some(next) and punctuation.has(next)
}

fn find_unescaped(text: Str, start: Size, marks: AsciiSet) -> Size? {
  var at = start
  while at < text.size {
    if marks.has(text[at]) { return at }
    at += if is_escape(text, at) { 2 } else { 1 }
  }

  none
}

fn unescaped(text: Str) -> Text {
  var plain = "", rest = text
  while rest.find('\\') is some(at) {
    kept = if is_escape(rest, at) { at + 1 } else { at }
    plain.add("{rest[..at]}{rest[kept..kept + 1]}")
    rest = rest[kept + 1..]
  }

  plain + rest
}

fn Scanner.read_entity(edit self) {
  for (name, meaning) in entities {
    if @rest().starts_with(name) {
      @tokens.push(Token { text: meaning })
      @at += name.size
      return
    }
  }

  @keep(1)
}

// Returns the first run of backticks from `from` on.
fn next_ticks(source: Str, from: Size) -> Span? {
  start = from + try source[from..].find('`')
  Span { start, end: source.skip(start, "`") }
}

fn last_tick_runs(source: Str) -> Map<Size, Size> {
  var starts = Map<Size, Size>(), from = 0
  while next_ticks(source, from) is some(run) {
    starts[run.end - run.start] = run.start
    from = run.end
  }

  starts
}

// Code ends at the next run of exactly as many backticks as began it. It looks for that only if
// there is one, or each run that has none would read the rest of the block again.
fn Scanner.read_code(edit self) {
  start = @source.skip(@at, "`")
  ticks = start - @at
  is_closed = @last_ticks.get(ticks) is some(last) and last > start
  if not is_closed { return @keep(ticks) }

  var closing = Span { start, end: start }
  while closing.end - closing.start != ticks {
    closing = next_ticks(@source, closing.end) else panic("a run of this length is still to come")
  }

  @tokens.push(Token { text: @source[start..closing.start].trim(), is_code: true })
  @at = closing.end
}

// A run of marks closes as much emphasis as it can, and what's left of it may open some more.
fn Scanner.read_emphasis(edit self) {
  // Stars right after a closing bracket never start emphasis.
  claim if old @source.get(old @at - 1) is some(')' | ']' | '}') {
    every opener in @stars { (old @stars).has(opener) }
  }

  is_star = @source[@at] == '*'
  end = if is_star { @source.skip(@at, "*") } else { @source.skip(@at, "_") }
  run = Run {
    mark: if is_star { :star } else { :underscore },
    size: end - @at,
    before: @source[..@at],
    after: @source[end..],
  }

  edit openers = if is_star { @stars } else { @underscores }
  can_close = openers.last() is some(latest) and run.can_close(opener_of(@tokens[latest..]))
  while can_close and @at < end and openers.last() is some(number) {
    edit opener = @tokens[number]
    used = min(min(opener.text.size, end - @at), 2)
    (strong, emphasis) = if used == 2 { (1, 0) } else { (0, 1) }
    opener.text = opener.text[used..]
    opener.strong += strong
    opener.emphasis += emphasis
    if opener.text.is_empty() { openers.pop() }
    @tokens.push(Token { text: "", strong: -strong, emphasis: -emphasis })
    @at += used
  }

  if @at < end and run.can_open() { openers.push(@tokens.size) }
  @keep(end - @at)
}

// `tokens` are an opener's own, and all that have followed it.
fn opener_of(tokens: [Token]) -> Opener {
  Opener {
    size: tokens[0].text.size,
    emphasized: if tokens is [_, only] { only.text } else { none },
  }
}

fn Scanner.open_bracket(edit self) {
  is_image = @source.get(@at - 1) == '!' and @source.get(@at - 2) != '\\'
  @brackets.push(Bracket { token: @tokens.size, start: @at + 1, is_image })
  @keep(1)
}

// A terminal can't show a picture, so its description stands in for it.
fn Scanner.close_bracket(edit self, references: References) {
  bracket = @brackets.pop() else return @keep(1)
  label = @source[bracket.start..@at]
  after = @source[@at + 1..]
  (target, size) =
    (written_target(after) else defined_target(label, after, references)) else return @keep(1)

  @at += 1 + size
  @tokens[bracket.token].text = ""
  if bracket.is_image {
    @tokens[bracket.token - 1].text = @tokens[bracket.token - 1].text.trim_suffix("!")
  } else {
    @add_link(bracket.token, target)
  }
}

// Links can't nest, so no bracket that's still open can begin one.
fn Scanner.add_link(edit self, first: Size, take target: Text) {
  @links.push(TokenLink { first, end: @tokens.size, target })
  @brackets.clear()
}

// Reads `(target "title")` from the start of `text`, and returns the target and the bytes used.
fn written_target(text: Str) -> (Text, Size)? {
  if not text.starts_with("(") { return none }
  var depth = 1, at = 0
  while depth > 0 {
    at = try find_unescaped(text, at + 1, target_brackets)
    if text[at] == ']' { return none }
    depth += if text[at] == '(' { 1 } else { -1 }
  }

  (try destination(text[1..at]), at + 1)
}

// Returns a link's target without its angle brackets, escapes or title, or none if it's just words.
pub fn destination(written: Str) -> Text? {
  bare = written.trim()
  (target, title) = if bare.starts_with("<") {
    end = try find_unescaped(bare, 1, ">")
    (bare[1..end], bare[end + 1..])
  } else {
    end = bare.find_or_end(' ')
    (bare[..end], bare[end..])
  }

  if title.is_empty() or is_title(title.trim_start()) { unescaped(target) } else { none }
}

// Returns whether `text` is one quotation, with nothing after it.
fn is_title(text: Str) -> Bool {
  quote = text.first_chars(1)
  quote is "\"" | "'" and text.ends_with(quote) and text.replace("\\{quote}", "").count(quote) == 2
}

// Reads the rest of `[label][name]`, `[label][]` or `[label]`, of which `after` follows the label.
fn defined_target(label: Str, after: Str, references: References) -> (Text, Size)? {
  var name = label, size = 0
  if after.first_bytes(max_label_bytes).strip_prefix("[") is some(rest)
      and rest.find(']') is some(end) {
    if end > 0 { name = rest[..end] }
    size = end + 2
  }

  if name.size > max_label_bytes { return none }
  (try references.get(label_key(name)), size)
}

pub fn label_key(label: Str) -> Text { unicode.fold_full(label.trim()) }

// Reads a link such as <https://example.com>.
fn Scanner.read_address(edit self) {
  rest = @source[@at + 1..]
  address = rest[..rest.find_in(address_end) else rest.size]
  if rest.get(address.size) != '>' or not address.contains("://") { return @keep(1) }
  @tokens.push(Token { text: address })
  @add_link(@tokens.size - 1, address)
  @at += address.size + 2
}

fn Scanner.finish(self) -> RichText {
  var rich = RichText { text: "" }, strong = 0, emphasis = 0
  var offsets: List<Size> = [0]
  for token in @tokens {
    span = Span { start: rich.text.size, end: rich.text.size + token.text.size }
    look = Look { is_strong: strong > 0, is_emphasized: emphasis > 0, is_code: token.is_code }
    if look != Look {} and not token.text.is_empty() { rich.marks.push(Marked { span, look }) }
    rich.text.add(token.text)
    offsets.push(span.end)
    strong += token.strong
    emphasis += token.emphasis
  }

  for link in @links {
    span = Span { start: offsets[link.first], end: offsets[link.end] }
    if span.start < span.end { rich.links.push(Link { span, target: link.target }) }
  }

  rich
}
