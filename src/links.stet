// Works out where a link leads. Only pages that were loaded can be reached, so a link never makes
// the program open a file or a connection.
import unicode
import ./pages { Page }

// `offset` is in `pages[page]`. `is_exact` is false if the link names a heading that isn't there.
pub data Destination { page: Size, offset: Size, is_exact: Bool = true }

pub type DeadEnd = outside | missing

pub fn resolve(pages: [Page], from: Size, target: Str) -> Destination {
  (address, anchor) = target.cut('#')
  if address.starts_with("//") or address.cut('/').0.has(':') { fail DeadEnd.outside }
  page = if address.is_empty() {
    from
  } else {
    relative = decoded(address.cut('?').0)
    is_folder = relative.split('/').last() is some("" | "." | "..")
    find_page(pages, joined(pages[from].path, relative), is_folder) else fail DeadEnd.missing
  }

  name = decoded(anchor else "")
  if name.is_empty() { return Destination { page, offset: 0 } }
  offset = find_heading(pages[page], unicode.lower(name))
  Destination { page, offset: offset else 0, is_exact: offset is not none }
}

fn decoded(text: Str) -> Text { text.percent_decode() else text }

// Returns the path from the top folder. A leading slash stands for that folder.
fn joined(from: Str, relative: Str) -> Text {
  var names = if relative.starts_with("/") { List<Str>() } else { from.split('/').list() }
  names.pop()
  for name in relative.split('/') {
    if name == ".." {
      _ = names.pop() else fail DeadEnd.outside
    } else if name != "." and name != "" {
      names.push(name)
    }
  }

  names.join("/")
}

// Manuals that were written for a web site often link to a page's address there.
fn find_page(pages: [Page], path: Str, is_folder: Bool) -> Size? {
  folder = if path.is_empty() { "" } else { "{path}/" }
  files: List<Text> = ["{path}", "{path.trim_suffix(".html")}.md"]
  indexes: List<Text> = ["{folder}index.md", "{folder}README.md"]
  for name in if is_folder { indexes + files } else { files + indexes } {
    if pages.find_where(page => page.path == name) is some(page) { return page }
  }

  none
}

// Headings are named as GitHub names them, so a second "Setup" is setup-1.
fn find_heading(page: Page, anchor: Str) -> Size? {
  var uses = Map<Text, Int>()
  for block in page.blocks {
    if block.kind is not :heading(_) { continue }
    name = slug(page.text_at(block.content()))
    edit earlier = uses.get_or_insert(name, 0)
    if anchor == (if earlier == 0 { name } else { "{name}-{earlier}" }) { return block.span.start }

    earlier += 1
  }

  none
}

fn slug(heading: Str) -> Text {
  var name = ""
  for char in unicode.lower(heading).chars {
    if char == ' ' {
      name.push('-')
    } else if char is '-' | '_' or unicode.category(char).label[0] is 'L' | 'M' | 'N' {
      name.push_char(char)
    }
  }

  name
}
