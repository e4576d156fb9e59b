// Reads the names that a dump gives its device. Two warnings need them, and each has its own rule.

// This is for the warning that two files may be copies of one device. It needs a name from every
// layout, so it takes indented lines and Junos's too, and trusts only the first.
internal fn first_in(lines: [Str]) -> Text? {
  for line in lines {
    for keyword in ["hostname ", "sysname ", "host-name ", "set system host-name "] {
      if line.trim().strip_prefix(keyword) is some(name) { return name.trim_suffix(";") }
    }
  }

  none
}

// This is for the warning that one file may hold several devices. It looks at every name, so it
// leaves out indented lines, which may be another section's, as `hostname dynamic` is of IS-IS.
internal fn has_several(lines: [Str]) -> Bool { Set.of(lines.filter_map(unindented_name)).size > 1 }

fn unindented_name(line: Str) -> Text? {
  if not (line.starts_with("hostname") or line.starts_with("sysname")) { return none }
  words = line.words().list()
  if words is ["hostname" | "sysname", _, ..] { words[1..].join(" ") } else { none }
}
