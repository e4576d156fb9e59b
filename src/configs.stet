// Searches the folder of configuration dumps, one dump at a time.
import io
import config/dump
import matching/circuits { Interface, Mentions }
import matching/search { Finder }
import ./encoding

// Each file is a device, named by its path below the folder. A dump that can't be read fails the
// whole search, since without it a flagged ID could pass for a link.
pub fn search_folder(folder: Path, finder: Finder) -> Mentions {
  var mentions: Mentions = Map()
  for entry in io.walk(folder, below => not is_hidden(below)) {
    if is_hidden(entry.name) or entry.stat.kind is not :file { continue }
    for name, block in dump.interface_blocks(encoding.decode(io.read(entry.path))) {
      mentions[Interface { device: entry.name, name }] = finder.ids_in(block)
    }
  }

  mentions
}

// Hidden files, such as an editor's backups and .git, often hold old copies of the dumps.
fn is_hidden(path: Str) -> Bool { path.starts_with(".") or path.contains("/.") }
