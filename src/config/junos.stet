// Junos's two layouts: nested braces, and the `set` commands of `display set`. A port's unit 0 is
// the port itself, and any other unit is a subinterface, such as ge-0/0/0.10.

// Calls `add(name, line)` for each line that belongs to an interface.
internal fn each_interface_line(lines: [Str], add: fn(Str, Str)) {
  // The words that opened each enclosing brace, while inside the top-level `interfaces`.
  var sections = List<List<Str>>()
  for line in lines {
    if line.trim_end() == "interfaces \{" {
      sections = [["interfaces"]]
    } else if line.starts_with("set interfaces ") {
      if interface_at(line.words().list()[1..]) is some(name) { add(name, line) }
    } else if not sections.is_empty() {
      statement = line.trim().trim_prefix("inactive: ").trim_prefix("protect: ")
      opening = statement.strip_suffix(" \{")
      if opening is some(heading) { sections.push(heading.words().list()) }

      // A statement with no braces, such as `unit 10;`, can name an interface too.
      var path = sections.flatten()
      if opening is none and statement.strip_suffix(";") is some(leaf) {
        path.extend(leaf.words().list())
      }

      if interface_at(path) is some(name) { add(name, line) }
      if statement == "}" { _ = sections.pop() }
    }
  }
}

// Returns the interface that a path such as `interfaces ge-0/0/0 unit 10 description …` is inside.
fn interface_at(path: [Str]) -> Text? {
  ["interfaces", port, ..] = path else return none
  if not is_port(port) { return none }
  match path[2..] {
    ["unit", unit, ..] if unit != "0" => "{port}.{unit}"
    else => port
  }
}

// A port's name has a number in it, apart from a few. The other words that can follow `interfaces`,
// such as `interface-range` and `apply-groups`, have none.
fn is_port(word: Str) -> Bool {
  word.bytes.any(byte => byte.is_digit()) or word is "irb" | "vlan" | "vme"
}
