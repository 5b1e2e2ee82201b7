import ./library { Library }
import ./markdown

// The pages are named 0.md, 1.md and so on.
pub fn library_of(sources: [Str]) -> Library {
  var library = Library.new()
  for number, source in sources { library.add(markdown.parse("{number}.md", source)) }
  library
}

const fragments: List<Text> = [
  "\n", "\n\n", " ", "    ", "\t", "\r", "\n# ", "\n---\n", "\n===\n", "\n```\n", "é", "滤芯",
  "pump ", "valve ", "oil", "47", "|", "\na|oil\n-|-\n|", "\n- ", "\n1. ", "\n> ", "> ", "[", "![",
  "](0.md)", "](1.md#pump)", "[oil](#oil)", "<a://b>", "*", "**", "`", "_", "\n101. ", "102. ",
]

// Returns a jumble of markup and words.
pub fn any_page(choices: [u8]) -> Text {
  choices.map(choice => fragments[choice % fragments.size]).join("")
}
