// Reads a folder of manuals. This is the only module that touches files.
import io
import ./library { Library }
import ./markdown
import ./plain_text

const extensions = [".md", ".markdown", ".txt"]

// `problems` has a line for each file or folder whose text is missing or incomplete.
pub data Loaded { library: Library, problems: List<Text> }

// One bad file mustn't keep a technician from the rest, so this fails only if the folder itself
// can't be listed. That's why it doesn't use `io.walk`, which gives up on a whole folder if one
// entry can't be examined.
pub fn load(path: Path) -> Loaded {
  root = io.Folder.open_to_read(path)
  var loaded = Loaded { library: Library.new(), problems: [] }
  var waiting = visible_names(root, "").reversed()
  while waiting.pop() is some(name) {
    {
      match root.stat(name)?.kind {
        some(:folder) => waiting.append(visible_names(root, name).reversed())
        some(:file) if is_manual_name(name) => loaded.read(root, name)
        some(:link) => fail root.error(name, :link)
        else => {}
      }
    } catch e {
      loaded.problems.push("skipped {e}")
    }
  }

  loaded
}

// Returns the paths of what's directly in `folder`, in order.
fn visible_names(root: io.Folder, folder: Str) -> List<Text> {
  names = root.list_names(folder).filter(name => not name.starts_with("."))
  if folder.is_empty() { names } else { names.map(name => "{folder}/{name}") }
}

fn Loaded.read(edit self, root: io.Folder, name: Str) {
  bytes = root.read(name)
  file = root.name_of(name)
  if bytes.has(0) {
    return @problems.push("skipped \"{file}\": it isn't UTF-8 text")
  }

  if bytes.utf8() is none {
    @problems.push("\"{file}\" has bytes that aren't UTF-8, which are shown as \u{fffd}")
  }

  source = bytes.utf8_lossy()
  is_plain = name.lower_ascii().ends_with(".txt")
  @library.add(if is_plain { plain_text.parse(name, source) } else { markdown.parse(name, source) })
}

fn is_manual_name(path: Str) -> Bool {
  extensions.any(extension => path.lower_ascii().ends_with(extension))
}
