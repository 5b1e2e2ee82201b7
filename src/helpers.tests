import ./library { Library }
import ./markdown

// The pages are named 0.md, 1.md and so on.
pub fn library_of(sources: [Str]) -> Library {
  var library = Library.new()
  for number, source in sources { library.add(markdown.parse("{number}.md", source)) }
  library
}
