import ./markdown

const site: List<Page> = [
  markdown.parse("index.md", "# Home"),
  markdown.parse(
    "pump/care.md",
    "# Care\n## Oil & seals\n## Setup\nOne\n## Setup\nTwo\n## Étape 1",
  ),
  markdown.parse("pump/spare parts.md", "# Parts"),
]

// Returns the page that a link in pump/care.md leads to, and its text from that place on.
fn followed(target: Str) -> Text {
  destination = resolve(site, 1, target)
  page = site[destination.page]
  "{page.path}: {page.text[destination.offset..].replace("\n", " ")}"
}

test "a path is relative to the page, or to the top if it starts with a slash" {
  expect followed(each("../index.md", "/index.md", "./.././index.md")) == "index.md: Home "
  expect followed(each("spare%20parts.md", "spare parts.md")) == "pump/spare parts.md: Parts "
}

test "a backslash in a target stands for the punctuation after it" {
  source = `[one](my\_page.md) [two](b\(1\).md) [three][t]` + "\n\n" + `[t]: my\_page.md`
  pages = [
    markdown.parse("a.md", source),
    markdown.parse("my_page.md", ""),
    markdown.parse("b(1).md", ""),
  ]
  expect pages[0].links.map(link => pages[resolve(pages, 0, link.target).page].path)
    == ["my_page.md", "b(1).md", "my_page.md"]
}

test "a web site's address finds its source" {
  expect followed(each("../index.html", "../index", "..", "/?from=care")) == "index.md: Home "
}

test "a link to a folder finds its index, though a page has the folder's name" {
  pages = ["pump.md", "pump/index.md"].map(path => markdown.parse(path, ""))
  expect resolve(pages, 0, "pump/").page == 1
}

test "an anchor names a heading" {
  expect followed("#oil--seals").starts_with("pump/care.md: Oil & seals")
  expect followed("care.md#Setup").starts_with("pump/care.md: Setup One")
  expect followed("#setup-1").starts_with("pump/care.md: Setup Two")
  expect followed("#%C3%A9tape-1") == "pump/care.md: Étape 1 "
}

test "a fault number isn't part of the name of its item's heading" {
  expect resolve([markdown.parse("a.md", "101. ## Overheat")], 0, "#overheat").is_exact
}

test "an anchor that isn't there leads to the page's top" {
  expect resolve(site, 1, "/index.md#gone") == Destination { page: 0, offset: 0, is_exact: false }
}

test "a link that leaves the manuals goes nowhere" {
  expect followed(
    each("https://a.example/x.md", "mailto:a@b", "//a/b", "../../index.md")
  ) fails :outside
  expect followed("gone.md") fails :missing
}

test "every way to name a folder leads to its index, or else to the page of that name" {
  index = each("pump/index.md", "pump/README.md", "other.md")
  pages = ["pump.md", "pump/care.md", index].map(path => markdown.parse(path, ""))
  folder = each(".", "./", "../pump/", "/pump/", "/pump/.", "parts/..", "./?from=care", "./#")
  expect resolve(pages, 1, folder).page == if index == "other.md" { 0 } else { 2 }
  expect resolve(pages, 1, each("/pump", "../pump.html", "../pump.md")).page == 0
}
