// Splits a device's configuration dump into interface blocks.
pub module

import ./indented
import ./junos
import ./lines { split }

// Returns each interface's lines by its name, in the dump's order. An interface that's declared
// twice is still one interface, so that it can't be linked to itself.
pub fn interface_blocks(text: Str) -> Map<Text, Text> {
  lines = split(text)
  var blocks = Map<Text, Text>()
  indented.each_interface_line(lines, (name, line) => add_line(edit blocks, name, line))
  junos.each_interface_line(lines, (name, line) => add_line(edit blocks, name, line))
  blocks
}

// Returns the first name that the device gives itself.
pub fn hostname(text: Str) -> Text? {
  for line in split(text) {
    for keyword in ["hostname ", "sysname ", "host-name ", "set system host-name "] {
      if line.trim().strip_prefix(keyword) is some(name) { return name.trim_suffix(";") }
    }
  }

  none
}

fn add_line(edit blocks: Map<Text, Text>, name: Str, line: Str) {
  blocks.get_or_insert(name, "").add("{line}\n")
}
