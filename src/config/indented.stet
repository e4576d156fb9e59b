// Blocks that begin with an `interface NAME` line, as Cisco, Arista, Huawei and others write them.

// Calls `add(name, line)` for each line of each block, including its first.
internal fn each_interface_line(lines: [Str], add: fn(Str, Str)) {
  for at, line in lines {
    name = declared_name(line) else continue
    add(name, line)
    for setting in body(lines[at + 1..]) { add(name, setting) }
  }
}

// An indented `interface` line declares nothing. It refers to an interface from another section,
// such as `router ospf`.
fn declared_name(line: Str) -> Text? {
  if not line.starts_with("interface") { return none }
  words = line.words().list()
  if words.size < 2 or words[0] != "interface" { return none }
  naming = words[1..].filter(word => not is_mode(word))
  if has_setting(naming) { naming[0] } else { naming.join(" ") }
}

// IOS XR's formal layout has a setting after the name, as in `Gi0/0/0/0 mtu 9000`. A name of
// several words, such as `ethernet 1/1`, has no digit in its first, or no letter to begin its
// second.
fn has_setting(words: [Str]) -> Bool {
  words is [first, next, ..] and first.bytes.any(byte => byte.is_digit()) and next[0].is_letter()
}

// These words come beside an interface's name, and aren't part of it.
fn is_mode(word: Str) -> Bool {
  word is "point-to-point" | "multipoint" | "l2transport" | "preconfigure"
}

// Returns the lines at the start of `following` that belong to the block above them.
fn body(following: [Str]) -> [Str] {
  end = following.find_where(line => ends_indented_block(line)) else following.size

  // A comment below the last indented line is about whatever comes next.
  if following[..end].find_last_where(line => is_indented(line)) is some(last) {
    return following[..last + 1]
  }

  // Some switches indent nothing, and close each block with `exit`.
  if following.find_where(line => ends_flat_block(line)) is some(stop)
      and following[stop].trim_end() == "exit" {
    return following[..stop]
  }

  []
}

fn ends_indented_block(line: Str) -> Bool {
  not (is_indented(line) or line.is_blank() or is_comment(line))
}

fn ends_flat_block(line: Str) -> Bool {
  line.trim_end() == "exit"
    or (is_marked(line) and not is_comment(line))
    or is_indented(line)
    or declared_name(line) is not none
}

// A marked line that says nothing, such as `!` or `#-----`, is a separator and not a comment.
fn is_comment(line: Str) -> Bool {
  is_marked(line) and line.bytes.any(byte => byte.is_letter() or byte.is_digit() or byte >= 128)
}

fn is_marked(line: Str) -> Bool { line.starts_with("!") or line.starts_with("#") }

fn is_indented(line: Str) -> Bool {
  (line.starts_with(" ") or line.starts_with("\t")) and not line.is_blank()
}
