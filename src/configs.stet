// Searches the folder of configuration dumps, one dump at a time.
import io
import config/dump { Dump }
import matching/circuits { Interface, Mentions }
import matching/near_misses { Sighting }
import matching/search { Finder }
import matching/spelling { Speller, is_described }
import text/encoding
import ./warnings { Warnings }

// The warnings are about files that may make the results wrong.
pub data Findings { mentions: Mentions, sightings: List<Sighting>, warnings: List<Text> }

// Each file is a device, named by its path below the folder. A dump that can't be read fails the
// whole search, since without it a flagged ID could pass for a link. There are only sightings if
// there's a speller.
pub fn search_folder(
  folder: Path,
  inventory: Path,
  finder: Finder,
  speller: read Speller? = none,
) -> Findings {
  // Every file that isn't hidden is read, apart from the inventory.
  claim if succeeds {
    any io.walk(walked, _, _) returned entries {
      walked == folder and every entry in entries {
        if entry.stat.kind is :file and not is_hidden(entry.name) {
          io.is_same_file(entry.path, inventory) returned true or read_dump(entry, _) returned _
        }
      }
    }
  }

  // No block of a dump is left out.
  claim if succeeds {
    every read_dump(entry, _) returned parsed {
      has_each_block(result.mentions, entry.name, parsed)
    }
  }

  // An interface has just the IDs of its own block, in its own device's dump.
  claim if succeeds {
    every interface, ids in result.mentions {
      any read_dump(entry, _) returned parsed {
        entry.name == interface.device
          and parsed.blocks.get(interface.name) is some(block)
          and identical(ids, finder.ids_in(block))
      }
    }
  }

  // A sighting quotes a description of its own interface, in its own device's dump.
  claim if succeeds {
    every sighting in result.sightings {
      any read_dump(entry, _) returned parsed { is_sighted_in(sighting, entry.name, parsed) }
    }
  }

  var mentions: Mentions = Map(), sightings = List<Sighting>(), warnings = Warnings()
  listing = io.walk(folder, below => not is_hidden(below))
  for at, entry in listing {
    invariant every earlier in listing[..at] {
      if earlier.stat.kind is :file and not is_hidden(earlier.name) {
        io.is_same_file(earlier.path, inventory) returned true or read_dump(earlier, _) returned _
      }
    }

    device = entry.name
    if is_hidden(device) or entry.stat.kind is :folder { continue }
    if entry.stat.kind is not :file {
      warnings.note_skipped(device)
      continue
    }

    if io.is_same_file(entry.path, inventory) { continue }
    parsed = read_dump(entry, with_descriptions: speller is not none)
    warnings.note_dump(device, parsed)
    credit(edit mentions, device, parsed.blocks, finder)
    if speller is some(given) { sightings += sightings_in(parsed, device, given, finder) }
  }

  Findings { mentions, sightings, warnings: warnings.messages }
}

// Whether a listing of the folder has shown a regular file at this path, which isn't hidden.
pub spec fn is_listed_dump(path: Path, folder: Path) -> Bool {
  any io.walk(walked, _, _) returned entries {
    walked == folder and any entry in entries {
      entry.path == path and entry.stat.kind is :file and not is_hidden(entry.name)
    }
  }
}

spec fn has_each_block(mentions: Mentions, device: Text, parsed: Dump) -> Bool {
  every name, _ in parsed.blocks { mentions.has(Interface { device, name }) }
}

spec fn is_sighted_in(sighting: Sighting, device: Text, parsed: Dump) -> Bool {
  sighting.interface.device == device
    and parsed.blocks.get(sighting.interface.name) is some(block)
    and parsed.descriptions.get(sighting.interface.name) is some(descriptions)
    and is_described(sighting.quote, block, descriptions)
}

fn read_dump(entry: io.WalkEntry, with_descriptions: Bool) -> Dump {
  claim if succeeds {
    any io.read(path, _) returned bytes {
      path == entry.path and result == dump.parse(encoding.decode(bytes), with_descriptions)
    }
  }

  dump.parse(encoding.decode(io.read(entry.path)), with_descriptions)
}

// Gives each of a device's interfaces the IDs that its block mentions.
fn credit(edit mentions: Mentions, device: Text, blocks: Map<Text, Text>, finder: Finder) {
  claim every interface: Interface {
    if interface.device == device and blocks.get(interface.name) is some(block) {
      mentions.get(interface) is some(ids) and identical(ids, finder.ids_in(block))
    } else {
      identical(mentions.get(interface), (old mentions).get(interface))
    }
  }

  for name, block in blocks {
    invariant every interface: Interface {
      if interface.device == device
          and blocks.get(interface.name) is some(own)
          and not _rest.has(interface.name) {
        mentions.get(interface) is some(ids) and identical(ids, finder.ids_in(own))
      } else {
        identical(mentions.get(interface), (old mentions).get(interface))
      }
    }

    mentions[Interface { device, name }] = finder.ids_in(block)
  }
}

fn sightings_in(parsed: Dump, device: Text, speller: Speller, finder: Finder) -> List<Sighting> {
  claim every sighting in result { is_sighted_in(sighting, device, parsed) }

  var sightings = List<Sighting>()
  for name, block in parsed.blocks {
    descriptions = parsed.descriptions.get(name) else continue

    // allow(slow-guard): it's one more pass over the block's descriptions.
    for quote in take speller.quotes_in(block, descriptions, finder) {
      sightings.push(Sighting { interface: Interface { device, name }, quote })
    }
  }

  sightings
}

// Hidden files, such as an editor's backups and .git, often hold old copies of the dumps.
fn is_hidden(path: Str) -> Bool { path.starts_with(".") or path.contains("/.") }
