// Blocks that begin with an `interface NAME` line, as Cisco, Arista, Huawei and others write them.

// What an `interface` line says. A formal one has a setting after the name.
data Declaration { name: Text, is_formal: Bool }

// A block has the lines in `start..end`.
data Block { name: Text, start: Int, end: Int }

// Calls `add(name, line)` for each line of each block, including its first.
internal fn each_interface_line(lines: [Str], add: fn(Str, Str)) {
  for block in blocks_in(lines) {
    for line in lines[block.start..block.end] { add(block.name, line) }
  }
}

fn blocks_in(lines: [Str]) -> List<Block> {
  // No line is in two blocks.
  claim every later in 0..result.size {
    every earlier in 0..later { result[earlier].end <= result[later].start }
  }

  // Each line that declares an interface begins a block, and no other line does.
  claim every at in 0..lines.size {
    is_declaration(lines[at]) == any block in result { block.start == at }
  }

  claim every block in result { 0 <= block.start < block.end <= lines.size }

  is_flat = not has_indented_block(lines)
  var blocks = List<Block>()
  for start, line in lines {
    invariant every block in blocks {
      block.start < start
        and every at in block.start + 1..block.end { not is_declaration(lines[at]) }
    }

    declared = declaration(line) else continue
    settings = body(lines[start + 1..], needs_exit: declared.is_formal or not is_flat)
    blocks.push(Block { name: declared.name, start, end: start + 1 + settings.size })
  }

  blocks
}

fn has_indented_block(lines: [Str]) -> Bool {
  for at, line in lines {
    if is_declaration(line) and not indented_body(lines[at + 1..]).is_empty() { return true }
  }

  false
}

internal fn is_declaration(line: Str) -> Bool { declaration(line) is not none }

// An indented `interface` line declares nothing. It refers to an interface from another section,
// such as `router ospf`.
fn declaration(line: Str) -> Declaration? {
  if not line.starts_with("interface") { return none }
  words = line.words().list()
  if words.size < 2 or words[0] != "interface" { return none }
  naming = words[1..].filter(word => not is_mode(word))
  is_formal = has_setting(naming)
  Declaration { name: if is_formal { naming[0] } else { naming.join(" ") }, is_formal }
}

// IOS XR's formal layout has a setting after the name, as in `Gi0/0/0/0 mtu 9000`. A name of
// several words, such as `ethernet 1/1`, has no digit in its first, or no letter to begin its
// second.
fn has_setting(words: [Str]) -> Bool {
  words is [first, next, ..] and first.bytes.any(byte => byte.is_digit()) and next[0].is_letter()
}

// These words come beside an interface's name, and aren't part of it.
fn is_mode(word: Str) -> Bool {
  word is "point-to-point" | "multipoint" | "l2transport" | "preconfigure"
}

// Returns the lines at the start of `following` that belong to the block above them.
fn body(following: [Str], needs_exit: Bool) -> [Str] {
  claim result.size <= following.size
  claim every at in 0..result.size { not is_declaration(following[at]) }

  indented = indented_body(following)
  if indented.is_empty() { flat_body(following, needs_exit) } else { indented }
}

fn indented_body(following: [Str]) -> [Str] {
  end = following.find_where(line => ends_indented_block(line)) else following.size

  // A comment below the last indented line is about whatever comes next.
  last = following[..end].find_last_where(line => is_indented(line)) else return []
  following[..last + 1]
}

// Unindented lines may be the device's own settings, below a block that's empty. They're taken to
// be so if they run on into another section's indented lines, or to the dump's end.
fn flat_body(following: [Str], needs_exit: Bool) -> [Str] {
  end = following.find_where(line => ends_flat_block(line)) else return []
  is_closed = if needs_exit { is_exit(following[end]) } else { not is_indented(following[end]) }
  if is_closed { following[..end] } else { [] }
}

fn ends_indented_block(line: Str) -> Bool {
  not (is_indented(line) or line.is_blank() or is_comment(line))
}

fn ends_flat_block(line: Str) -> Bool {
  is_exit(line)
    or (is_marked(line) and not is_comment(line))
    or is_indented(line)
    or is_declaration(line)
}

fn is_exit(line: Str) -> Bool { line.trim_end() == "exit" }

// A marked line that says nothing, such as `!` or `#-----`, is a separator and not a comment.
fn is_comment(line: Str) -> Bool {
  is_marked(line) and line.bytes.any(byte => byte.is_letter() or byte.is_digit() or byte >= 128)
}

fn is_marked(line: Str) -> Bool { line.starts_with("!") or line.starts_with("#") }

fn is_indented(line: Str) -> Bool {
  (line.starts_with(" ") or line.starts_with("\t")) and not line.is_blank()
}
