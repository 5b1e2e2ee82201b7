// Tracks the list items and quotes that a line of Markdown is inside.
import ./line_kinds { is_indented_as_code, is_rule }
import ./pages { FaultNumber, Margin }

// No screen has room for more, so deeper marks are left in the text.
const max_depth = 32

// A list's number that's written with this many digits is a fault number, and isn't counted.
const min_fault_digits = 3

// A numbered item. Authors often write 1 for every step, and leave the counting to the viewer.
type Step { written: Int, shown: Int }

type ItemKind = bullet | step(Step) | fault_number

// `indent` is how far an item's content is from its marker's line. `marker` is drawn only once. A
// sentence may wrap just before a number that ends it, so only a bullet or the number 1
// `can_interrupt` a paragraph.
type Item {
  kind: ItemKind,
  indent: Size,
  marker: Text,
  can_interrupt: Bool,
  is_drawn: Bool = false,
}

// Counts a step up from the item before it, if its number repeats one that has been shown.
fn Item.count_from(edit self, before: Item) {
  (:step(step), :step(previous)) = (@kind, before.kind) else return
  if previous.written <= step.written <= previous.shown {
    @kind = :step(Step { ..step, shown: previous.shown + 1 })
    @marker = "{previous.shown + 1}. "
  }
}

type Container = quote | item(Item)

pub type Nesting { open: List<Container> = [] }

// A line carries on the first `kept` open containers, and then begins those in `opened`.
pub type Line { pub content: Str, pub readonly kept: Size, opened: List<Container> }

pub fn Nesting.new() -> Nesting { Nesting {} }

// Takes the marks and indents of the open containers off a line, as far as it has them.
pub fn Nesting.strip(self, text: Str) -> Line {
  from text

  var content = text
  for kept, container in @open {
    inside = match container {
      :quote => after_quote_mark(content)
      :item(item) if content.skip(0, " ") >= item.indent => content[item.indent..]
      :item(_) => if content.is_empty() { content } else { none }
    }

    content = inside else return Line { content, kept, opened: [] }
  }

  Line { content, kept: @open.size, opened: [] }
}

// Takes off the marks that begin new containers.
pub fn Nesting.read_marks(self, edit line: Line, is_in_paragraph: Bool) {
  while line.kept + line.opened.size < max_depth and not is_indented_as_code(line.content) {
    if after_quote_mark(line.content) is some(inside) {
      line.opened.push(:quote)
      line.content = inside
      continue
    }

    var item = list_item(line.content) else return
    if is_in_paragraph and @continues(line) and not item.can_interrupt { return }
    if not line.opens_container() and @open.get(line.kept) is some(:item(before)) {
      item.count_from(before)
    }

    line.content = line.content[item.indent..]
    line.opened.push(:item(item))
  }
}

pub fn Line.opens_container(self) -> Bool { not @opened.is_empty() }

pub fn Nesting.continues(self, line: Line) -> Bool {
  line.kept == @open.size and not line.opens_container()
}

pub fn Nesting.enter(edit self, line: Line) {
  @open.truncate(line.kept)
  @open.extend(line.opened)
}

// Returns whether a container after the first `kept` has a fault number that no block has drawn.
pub fn Nesting.has_undrawn_fault_number(self, kept: Size) -> Bool {
  @open[kept..].any(
    container => container is :item(Item { kind: :fault_number, is_drawn: false, .. })
  )
}

// Returns what to draw to the left of the next block.
pub fn Nesting.next_margin(edit self) -> Margin {
  var margin = Margin {}
  for edit container in @open {
    if edit container is :item(item) {
      blank = " ".repeat(item.marker.char_count())
      if item.kind is :fault_number and not item.is_drawn {
        margin.fault_numbers.push(FaultNumber {
          column: margin.first.char_count(),
          marker: item.marker,
        })
      }

      margin.first.add(
        if item.is_drawn or item.kind is :fault_number { blank } else { item.marker }
      )
      margin.rest.add(blank)
      item.is_drawn = true
    } else {
      margin.first.add("│ ")
      margin.rest.add("│ ")
    }
  }

  margin
}

fn after_quote_mark(content: Str) -> Str? {
  (try content.trim_start().strip_prefix(">")).trim_prefix(" ")
}

fn list_item(content: Str) -> Item? {
  text = content.trim_start()
  (mark, some(rest)) = text.cut(' ') else return none

  // If the item starts with indented code, the spaces are the code's.
  spaces = if is_indented_as_code(rest) { 0 } else { rest.skip(0, " ") }
  indent = content.size - rest.size + spaces
  if mark is "-" | "*" | "+" {
    return if is_rule(text) {
      none
    } else {
      Item { kind: :bullet, indent, marker: "• ", can_interrupt: true }
    }
  }

  digits = try (mark.strip_suffix(".") else mark.strip_suffix(")"))
  if digits.size > 9 { return none }  // CommonMark's limit
  number = Int(try digits.parse_digits(10))
  kind: ItemKind = if digits.size >= min_fault_digits {
    :fault_number
  } else {
    :step(Step { written: number, shown: number })
  }

  Item { kind, indent, marker: "{mark} ", can_interrupt: number == 1 }
}
