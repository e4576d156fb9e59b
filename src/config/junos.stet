// Junos's two layouts: nested braces, and the `set` commands of `display set`. A port's unit 0 is
// the port itself, and any other unit is a subinterface, such as ge-0/0/0.10.

import ./statements

// Only this many words of a path say which interface it's in: `interfaces PORT unit NUMBER`.
const naming_words = 4

// Calls `add(name, line, statement_end)` for each line that belongs to an interface. A line that
// has several statements is passed on in pieces. Returns whether the braces of `interfaces` match.
internal fn each_interface_line(lines: [Str], add: fn(Str, Str, Int)) -> Bool {
  // The words that opened each enclosing brace, while inside the top-level `interfaces`, and where
  // each section's words begin among them.
  var path = List<Str>(), sections = List<Int>()

  // Junos prints an annotation above the statement that it's about.
  var annotations = List<Str>()
  var braces_match = true
  for line in lines {
    if line.starts_with("set interfaces ") {
      if interface_at(line.words().list()[1..]) is some(name) { add(name, line, line.size) }
      continue
    }

    // Other sections have an `interfaces` of their own, which is indented.
    if statements.top_section(line) == "interfaces" {
      if not sections.is_empty() { braces_match = false }
      path.clear()
      sections.clear()
    } else if sections.is_empty() {
      continue
    }

    for statement in statements.split(line) {
      if statement.ending is none and statement.text.trim_start().starts_with("/*") {
        annotations.push(statement.text)
        continue
      }

      // A statement with no braces, such as `unit 10;`, can name an interface too.
      depth = path.size
      if statement.ending is some(';' | '{') and depth < naming_words { path += statement.words() }
      owner = interface_at(path)
      if statement.ending is not none {
        if owner is some(name) {
          for annotation in annotations { add(name, annotation, annotation.size) }
        }

        annotations.clear()
      }

      if owner is some(name) { add(name, statement.text, statement.end) }
      if statement.ending == '{' { sections.push(depth) } else { path.truncate(depth) }
      if statement.ending == '}' and sections.pop() is some(outer) { path.truncate(outer) }
    }

    // An indented brace was meant to close something further in.
    if sections.is_empty() and line[0].is_space() { braces_match = false }
  }

  braces_match and sections.is_empty()
}

// Returns the interface that a path such as `interfaces ge-0/0/0 unit 10 description …` is inside.
fn interface_at(path: [Str]) -> Text? {
  ["interfaces", port, ..] = path else return none
  if not is_port(port) { return none }
  match path[2..] {
    ["unit", unit, ..] if unit != "0" => "{port}.{unit}"
    else => port
  }
}

// A port's name has a number in it, apart from a few. The other words that can follow `interfaces`,
// such as `interface-range` and `apply-groups`, have none.
fn is_port(word: Str) -> Bool {
  word.bytes.any(byte => byte.is_digit()) or word is "irb" | "vlan" | "vme"
}
