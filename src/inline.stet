// Reads the markup inside one block: emphasis, code and escapes.
import ./pages { Look, Marked, RichText }
import ./words { Span }

const markup = ascii_set("\\`*_&")
const punctuation = ascii_set("!\"#$%&'()*+,-./:;<=>?@[\\]^_`\{|}~")

const entities: List<(Text, Text)> = [
  ("&amp;", "&"),
  ("&lt;", "<"),
  ("&gt;", ">"),
  ("&quot;", "\""),
  ("&nbsp;", "\u{a0}"),
  ("&deg;", "°"),
]

// Text to show, and then a change in how deeply what follows is emphasized. A mark is a token of
// plain text until its partner turns up, so one that has no partner stays as it was written.
type Token { text: Str, is_code: Bool = false, strong: Int = 0, emphasis: Int = 0 }

// `stars` and `underscores` are the tokens that may still be closed.
type Scanner {
  source: Str,
  at: Size = 0,
  tokens: List<Token> = [],
  stars: List<Size> = [],
  underscores: List<Size> = [],
}

pub fn parse(source: Str) -> RichText {
  var scanner = Scanner { source }
  while scanner.at < source.size {
    match source[scanner.at] {
      '\\' => scanner.read_escape()
      '`' => scanner.read_code()
      '*' | '_' => scanner.read_emphasis()
      '&' => scanner.read_entity()
      else => scanner.keep(scanner.rest().find_in(markup) else scanner.rest().size)
    }
  }

  scanner.finish()
}

fn Scanner.rest(self) -> Str { @source[@at..] }

// Passes the next `size` bytes through unchanged.
fn Scanner.keep(edit self, size: Size) {
  @tokens.push(Token { text: @source[@at..@at + size] })
  @at += size
}

fn Scanner.read_escape(edit self) {
  if @source.get(@at + 1) is some(next) and punctuation.has(next) { @at += 1 }
  @keep(1)
}

fn Scanner.read_entity(edit self) {
  for (name, meaning) in entities {
    if @rest().starts_with(name) {
      @tokens.push(Token { text: meaning })
      @at += name.size
      return
    }
  }

  @keep(1)
}

// Code ends at the next run of exactly as many backticks as began it.
fn Scanner.read_code(edit self) {
  start = @source.skip(@at, "`")
  var from = start
  while @source[from..].find('`') is some(distance) {
    end = from + distance
    from = @source.skip(end, "`")
    if from - end == start - @at {
      @tokens.push(Token { text: @source[start..end].trim(), is_code: true })
      @at = from
      return
    }
  }

  @keep(start - @at)
}

// A mark inside a word can't open, because 2*3*4 and max_flow_rate have to be shown as written.
fn Scanner.read_emphasis(edit self) {
  is_star = @source[@at] == '*'
  end = if is_star { @source.skip(@at, "*") } else { @source.skip(@at, "_") }
  before = @source.get(@at - 1) else ' '
  after = @source.get(end) else ' '
  can_open = after != ' ' and not is_in_word(before, is_star)
  can_close = before != ' ' and (is_star or not is_in_word(after, is_star))

  edit openers = if is_star { @stars } else { @underscores }
  while can_close and @at < end and openers.last() is some(number) {
    edit opener = @tokens[number]
    used = min(min(opener.text.size, end - @at), 2)
    (strong, emphasis) = if used == 2 { (1, 0) } else { (0, 1) }
    opener.text = opener.text[used..]
    opener.strong += strong
    opener.emphasis += emphasis
    if opener.text.is_empty() { openers.pop() }
    @tokens.push(Token { text: "", strong: -strong, emphasis: -emphasis })
    @at += used
  }

  if can_open and @at < end { openers.push(@tokens.size) }
  @keep(end - @at)
}

// Scripts that have no spaces put stars right against the text around them.
fn is_in_word(byte: u8, is_star: Bool) -> Bool {
  byte.is_letter() or byte.is_digit() or (byte >= 128 and not is_star)
}

fn Scanner.finish(self) -> RichText {
  var rich = RichText { text: "" }, strong = 0, emphasis = 0
  for token in @tokens {
    span = Span { start: rich.text.size, end: rich.text.size + token.text.size }
    look = Look { is_strong: strong > 0, is_emphasized: emphasis > 0, is_code: token.is_code }
    if look != Look {} and not token.text.is_empty() { rich.marks.push(Marked { span, look }) }
    rich.text.add(token.text)
    strong += token.strong
    emphasis += token.emphasis
  }

  rich
}
