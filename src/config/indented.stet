// Blocks that begin with an `interface NAME` line, as Cisco, Arista, Huawei and others write them.

// Calls `add(name, line)` for each line of each block, including its first.
internal fn each_interface_line(lines: [Str], add: fn(Str, Str)) {
  for at, line in lines {
    name = declared_name(line) else continue
    add(name, line)
    for setting in body(lines[at + 1..]) { add(name, setting) }
  }
}

// An indented `interface` line declares nothing. It refers to an interface from another section,
// such as `router ospf`.
fn declared_name(line: Str) -> Text? {
  if not line.starts_with("interface") { return none }
  words = line.words().list()
  if words.size < 2 or words[0] != "interface" { return none }
  words[1..].filter(word => not is_mode(word)).join(" ")
}

// These words come beside an interface's name, and aren't part of it.
fn is_mode(word: Str) -> Bool {
  word is "point-to-point" | "multipoint" | "l2transport" | "preconfigure"
}

// Returns the lines at the start of `following` that belong to the block above them.
fn body(following: [Str]) -> [Str] {
  end = following.find_where(line => not is_indented(line) and not line.is_blank())
    else following.size
  indented = following[..end]
  if not indented.all(line => line.is_blank()) { return indented }

  // Some switches indent nothing, and close each block with `exit`.
  if following.find_where(line => ends_flat_block(line)) is some(stop)
      and following[stop].trim_end() == "exit" {
    return following[..stop]
  }

  indented
}

fn ends_flat_block(line: Str) -> Bool {
  line.trim_end() == "exit"
    or line.starts_with("!")
    or line.starts_with("#")
    or (is_indented(line) and not line.is_blank())
    or declared_name(line) is not none
}

fn is_indented(line: Str) -> Bool { line.starts_with(" ") or line.starts_with("\t") }
