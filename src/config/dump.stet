// Splits a device's configuration dump into interface blocks.
pub module

import ./indented
import ./junos

// Returns each interface's lines by its name, in the dump's order. An interface that's declared
// twice is still one interface, so that it can't be linked to itself.
pub fn interface_blocks(text: Str) -> Map<Text, Text> {
  lines = text.lines().map(line => without_pager_prompt(line))
  var blocks = Map<Text, Text>()
  indented.each_interface_line(lines, (name, line) => add_line(edit blocks, name, line))
  junos.each_interface_line(lines, (name, line) => add_line(edit blocks, name, line))
  blocks
}

// Returns the first name that the device gives itself.
pub fn hostname(text: Str) -> Text? {
  for line in text.lines() {
    for keyword in ["hostname ", "sysname ", "host-name ", "set system host-name "] {
      if line.trim().strip_prefix(keyword) is some(name) { return name.trim_suffix(";") }
    }
  }

  none
}

// A dump that was captured from a terminal has a prompt at each page, and backspaces that erase it.
// Left in, the space before it would join the next interface's lines to the block above.
fn without_pager_prompt(line: Str) -> Str {
  if line.trim_start().starts_with("--More--") and line.cut_last('\u{8}') is (_, some(rest)) {
    return rest
  }

  line
}

fn add_line(edit blocks: Map<Text, Text>, name: Str, line: Str) {
  blocks.get_or_insert(name, "").add("{line}\n")
}
