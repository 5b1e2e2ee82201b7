import system { FakeDisk }
import ./folder
import ./library { Library }
import ./markdown
import ./trails

// The sources are Markdown, and their pages are named 0.md, 1.md and so on.
pub fn library_of(sources: [Str]) -> Library {
  var library = Library.new()
  for number, source in sources { library.add(markdown.parse("{number}.md", source)) }
  library
}

// Loads a folder that has just these files, each a path and its text, as the program does.
pub fn loaded(files: [(Str, Str)]) -> Library {
  with Fs, Disk, FileInfo, FileControl = FakeDisk.new() {
    for (path, source) in files { Fs.write_file("help/{path}", source) }
    folder.load("help").library
  }
}

// A manual that names each machine once, and has two sections called Seal.
pub const plant = """
  # Plant
  ## Pump
  Runs all day.
  ### Seal
  Check for drips.
  ### Motor
  #### Bearings
  Grease monthly.
  ## Boiler
  Heats the water.
  #### Seal
  Check for drips.
  ### Flue
  Inspect the seal.
  ## Spares
  ### Boiler seal kit
  Order early.
  """

// Returns a section's trail and then its own heading, as in Plant/Pump/Seal.
pub fn path_of(library: Library, number: Size) -> Text {
  (trails.of(library.sections, number) + [number]).map(place => library.heading_of(place)).join("/")
}

// Returns the item that a generated number stands for.
pub fn pick<T>(items: [T], choice: u8) -> read T { items[choice % items.size] }

// Returns a piece for each choice, run together.
pub fn jumble(pieces: [Text], choices: [u8]) -> Text {
  choices.map(choice => pick(pieces, choice)).join("")
}

const fragments: List<Text> = [
  "\n", "\n\n", " ", "    ", "\t", "\r", "\n# ", "\n---\n", "\n===\n", "\n```\n", "é", "滤芯",
  "pump ", "valve ", "oil", "47", "|", "\na|oil\n-|-\n|", "\n- ", "\n1. ", "\n> ", "> ", "[", "![",
  "](0.md)", "](1.md#pump)", "[oil](#oil)", "<a://b>", "*", "**", "`", "_", "\n101. ", "102. ",
]

// Returns a jumble of markup and words.
pub fn any_page(choices: [u8]) -> Text { jumble(fragments, choices) }
