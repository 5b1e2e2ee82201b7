import system { FakeDisk }
import ./folder
import ./library { Library }
import ./markdown
import ./trails

// The sources are Markdown, and their pages are named 0.md, 1.md and so on.
pub fn library_of(sources: [Str]) -> Library {
  var library = Library.new()
  for number, source in sources { library.add(markdown.parse("{number}.md", source)) }
  library
}

// Loads a folder that has just these files, each a path and its text, as the program does.
pub fn loaded(files: [(Str, Str)]) -> Library {
  with Fs, Disk, FileInfo, FileControl = FakeDisk.new() {
    for (path, source) in files { Fs.write_file("help/{path}", source) }
    folder.load("help").library
  }
}

// Two short manuals, which share some words.
pub const pump = """
  # Pump
  Prime the pump before the first start, and never let it run dry.
  ## Filter
  Shut the main valve, then unscrew the bowl and rinse the mesh in clean water until it runs clear.
  Fit a new seal.
  """

pub const boiler = "# Boiler\nThe valve on the main line has a filter."

// A manual whose matches are more than a screen apart.
pub const long_page =
  "# Boiler\nCheck the gauge.\n{"\nAnd so on.\n".repeat(30)}\nTap the stuck gauge glass."

// A manual of links, of which only the first leads to a heading.
pub const contents = """
  # Contents
  [Gauge](1.md#glass), [lost](9.md), [web](https://a.example), [renamed](1.md#old)
  """

// A manual that names each machine once, and has two sections called Seal.
pub const plant = """
  # Plant
  ## Pump
  Runs all day.
  ### Seal
  Check for drips.
  ### Motor
  #### Bearings
  Grease monthly.
  ## Boiler
  Heats the water.
  #### Seal
  Check for drips.
  ### Flue
  Inspect the seal.
  ## Spares
  ### Boiler seal kit
  Order early.
  """

// Returns a section's trail and then its own heading, as in Plant/Pump/Seal.
pub fn path_of(library: Library, number: Size) -> Text {
  (trails.of(library.sections, number) + [number]).map(place => library.heading_of(place)).join("/")
}

// Returns the item that a generated number stands for.
pub fn pick<T>(items: [T], choice: u8) -> read T { items[choice % items.size] }

// Returns a piece for each choice, run together.
pub fn jumble(pieces: [Text], choices: [u8]) -> Text {
  choices.map(choice => pick(pieces, choice)).join("")
}

const fragments: List<Text> = [
  "\n", "\n\n", " ", "    ", "\t", "\r", "\n# ", "\n---\n", "\n===\n", "\n```\n", "é", "滤芯",
  "pump ", "valve ", "oil", "47", "|", "\na|oil\n-|-\n|", "\n- ", "\n1. ", "\n> ", "> ", "[", "![",
  "](0.md)", "](1.md#pump)", "[oil](#oil)", "<a://b>", "*", "**", "`", "_", "\n101. ", "102. ",
]

// Returns a jumble of markup and words.
pub fn any_page(choices: [u8]) -> Text { jumble(fragments, choices) }
