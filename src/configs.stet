// Searches the folder of configuration dumps, one dump at a time.
import io
import config/dump
import matching/circuits { Interface, Mentions }
import matching/search { Finder }
import ./encoding

// The warnings are about files that may make the results wrong.
pub data Findings { mentions: Mentions, warnings: List<Text> }

// Each file is a device, named by its path below the folder. A dump that can't be read fails the
// whole search, since without it a flagged ID could pass for a link.
pub fn search_folder(folder: Path, inventory: Path, finder: Finder) -> Findings {
  var mentions: Mentions = Map(), warnings = List<Text>()
  var device_by_hostname = Map<Text, Text>()
  for entry in io.walk(folder, below => not is_hidden(below)) {
    device = entry.name
    if is_hidden(device) or entry.stat.kind is :folder { continue }
    if entry.stat.kind is not :file {
      warnings.push("{device} was skipped, as it's a symbolic link or a special file")
      continue
    }

    if io.is_same_file(entry.path, inventory) { continue }
    parsed = dump.parse(encoding.decode(io.read(entry.path)))
    if parsed.blocks.is_empty() { warnings.push("{device} has no interface blocks") }
    if parsed.has_unmatched_braces {
      warnings.push("{device} has braces that don't match, so some interfaces may be missed")
    }

    for name, block in parsed.blocks { mentions[Interface { device, name }] = finder.ids_in(block) }

    // This may be a second copy of one device, or just a name such as Router that nobody changed.
    hostname = parsed.hostname else continue
    first = device_by_hostname.get_or_insert(hostname, device)
    if first != device {
      warnings.push(
        "{first} and {device} both have the hostname {hostname}, but count as two devices"
      )
    }
  }

  Findings { mentions, warnings }
}

// Hidden files, such as an editor's backups and .git, often hold old copies of the dumps.
fn is_hidden(path: Str) -> Bool { path.starts_with(".") or path.contains("/.") }
