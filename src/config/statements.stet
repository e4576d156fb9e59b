// Splits a line of Junos's braces into statements. A brace or a semicolon in a comment or in quotes
// doesn't end one.

// `text` includes any comment beside the statement, and `code` doesn't. `end` is where the ending
// is in `text`, or the text's size if it has none.
internal data Statement { text: Str, code: Str, ending: u8?, end: Int }

internal fn Statement.words(self) -> List<Str> {
  @code.words().filter(word => word is not "inactive:" | "protect:" | "replace:")
}

const endings = ascii_set("\{};")
const free_text_starts = ascii_set("\"#/")

// Returns at least one statement, and their texts add up to the line.
internal fn split(line: Str) -> List<Statement> {
  blanked = without_free_text(line)
  code_size = blanked.trim_end().size
  var statements = List<Statement>(), start = 0
  while blanked[start..].find_in(endings) is some(size) {
    ending_at = start + size
    is_last = ending_at + 1 == code_size
    end = if is_last { line.size } else { ending_at + 1 }
    code_at = ending_at - blanked[start..ending_at].trim_start().size
    code = line[code_at..code_at + blanked[code_at..ending_at].trim_end().size]
    statements.push(Statement {
      text: line[start..end],
      code,
      ending: blanked[ending_at],
      end: size,
    })

    if is_last { return statements }
    start = end
  }

  statements.push(Statement { text: line[start..], code: "", ending: none, end: line.size - start })
  statements
}

// If the line opens a section at the top level, as `system {` does, returns its name.
internal fn top_section(line: Str) -> Text? {
  if not line.has('{') or line[0].is_space() or line[0] == '!' { return none }
  first = split(line)[0]
  if first.ending == '{' and first.words() is [name] { name } else { none }
}

internal fn leaves_comment_open(line: Str) -> Bool {
  var is_open = false
  each_free_text(line, (start, end) => {
    is_open = line[start..end].strip_prefix("/*") is some(inside) and not inside.ends_with("*/")
  })

  is_open
}

// Returns the line with a space for each byte of its comments and quoted strings.
fn without_free_text(line: [u8]) -> List<u8> {
  var code = copy line
  each_free_text(line, (start, end) => code[start..end].fill(' '))
  code
}

// Calls `visit(start, end)` for each comment and quoted string.
fn each_free_text(line: [u8], visit: fn(Int, Int)) {
  var at = 0, last_end = 0
  while line[at..].find_in(free_text_starts) is some(skipped) {
    at += skipped
    begins_word = at == last_end or line[at - 1].is_space() or endings.has(line[at - 1])
    rest = line[at..]
    size = match rest {
      ['"', ..] => closing_quote(rest[1..]).map(end => end + 2) else rest.size
      ['#', ..] if begins_word => rest.find_or_end('\n')
      ['/', '*', ..] if begins_word => rest[2..].find_bytes("*/").map(end => end + 4) else rest.size
      else => 0
    }

    if size > 0 {
      last_end = at + size
      visit(at, last_end)
    }

    at += max(size, 1)
  }
}

// Returns where the first quote is that has no backslash to escape it.
internal fn closing_quote(text: [u8]) -> Int? {
  var at = 0
  while at < text.size {
    if text[at] == '"' { return at }
    at += if text[at] == '\\' { 2 } else { 1 }
  }

  none
}
