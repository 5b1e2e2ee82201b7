// Decides whether a run of stars or underscores may start or end emphasis. A mark inside a name or
// a formula isn't markup, because max_flow_rate and 2*3*4 have to be shown as written.
import unicode
import ./words

pub type Mark = star | underscore

// `size` marks in a row, with all of their block's text that's `before` and `after` them.
pub data Run { mark: Mark, size: Size, before: Str, after: Str }

// The run that began some emphasis. `size` counts its marks that are still to be closed, and
// `emphasized` is the text since then, if that has no markup in it.
pub data Opener { size: Size, emphasized: Str? }

pub fn Run.can_open(self) -> Bool {
  // Stars right after a closing bracket never start emphasis.
  claim if @mark is :star and @before.bytes.last() is some(')' | ']' | '}') { not result }

  is_text(@after.bytes.first()) and match @mark {
    :star => not ends_in_operand(@before) and not @is_operator()
    :underscore => not is_in_name(@before.bytes.last())
  }
}

pub fn Run.can_close(self, opener: Opener) -> Bool {
  is_text(@before.bytes.last()) and match @mark {
    :star => not starts_with_operand(@after) or @can_close_before_operand(opener)
    :underscore => not is_in_name(@after.bytes.first())
  }
}

// Here stars close only in ways that a formula isn't written. There have to be enough of them, so
// **a 2*3 shim** keeps its times sign. Two or more close unless they're a power, as in **P**ump.
fn Run.can_close_before_operand(self, opener: Opener) -> Bool {
  @size >= opener.size
    and if @size == 1 { is_within_word(opener, @after) } else { not @is_operator() }
}

// One star closes between two parts of a word, as in *un*likely. A script that has no spaces puts
// it right against the next character too.
fn is_within_word(opener: Opener, after: Str) -> Bool {
  first_role(after) is some(:standalone)
    or (opener.emphasized is some(text) and text.chars.all(char => unicode.is_letter(char)))
}

// After a quantity, one star is a times sign, and two before a number are a power. A longer run is
// part of a formula only before a digit.
fn Run.is_operator(self) -> Bool {
  ends_in_quantity(@before) and match @size {
    1 => true
    2 => starts_with_number(@after)
    else => @after.get(0) is some('0'..='9')
  }
}

// An operand is a word, a number or anything in brackets.
fn ends_in_operand(text: Str) -> Bool {
  if text.bytes.last() is some(')' | ']' | '}') { return true }
  var (rest, _) = unicode.split_suffix_where(text, char => words.role(char) is :accent)
  rest.next_back() is some(last) and words.role(last) is :letter
}

fn starts_with_operand(text: Str) -> Bool {
  text.get(0) is some('(' | '[' | '{')
    or first_role(text) is some(:letter | :standalone | :accent)
    or starts_with_number(text)
}

// A quantity is an operand, and may have a unit's sign after it.
fn ends_in_quantity(text: Str) -> Bool {
  ends_in_operand(unicode.split_suffix_where(text, char => char is '°' | '%' | '"' | '\'').0)
}

// A number may have a sign, a leading point or both.
fn starts_with_number(text: Str) -> Bool {
  unsigned = text.strip_prefix("-") else text.strip_prefix("+") else text.trim_prefix("−")
  unsigned.trim_prefix(".").get(0) is some('0'..='9')
}

fn first_role(text: Str) -> words.Role? {
  var rest = text
  words.role(try rest.next_char())
}

// Whether the byte beside a run is neither a space nor the block's edge.
fn is_text(beside: u8?) -> Bool { beside is some(byte) and byte != ' ' }

fn is_in_name(beside: u8?) -> Bool {
  beside is some(byte) and (byte.is_letter() or byte.is_digit() or byte >= 128)
}
