// Splits a line of Junos's braces into statements. A brace or a semicolon in a comment or in quotes
// doesn't end one.

// `text` includes any comment beside the statement, and `words` leaves out tags such as
// `inactive:`.
internal data Statement { text: Str, words: List<Str>, ending: u8? }

const endings = ascii_set("\{};")

// Returns at least one statement, and their texts add up to the line.
internal fn split(line: Str) -> List<Statement> {
  code = without_free_text(line)
  var statements = List<Statement>(), start = 0
  while code[start..].find_in(endings) is some(size) {
    ending_at = start + size
    is_last = code[ending_at + 1..].trim().is_empty()
    end = if is_last { line.size } else { ending_at + 1 }
    words = words_of(line[start..ending_at], code[start..ending_at])
    statements.push(Statement { text: line[start..end], words, ending: code[ending_at] })
    if is_last { return statements }
    start = end
  }

  statements.push(Statement { text: line[start..], words: [], ending: none })
  statements
}

// `code` is the same text with its comments blanked out.
fn words_of(text: Str, code: [u8]) -> List<Str> {
  from text

  start = code.size - code.trim_start().size
  words = text[start..start + code.trim().size].words()
  words.filter(word => word is not "inactive:" | "protect:" | "replace:")
}

// Returns the line with a space for each byte of its comments and quoted strings.
fn without_free_text(line: [u8]) -> List<u8> {
  var code = copy line, at = 0
  while at < line.size {
    begins_word = at == 0 or code[at - 1].is_space() or endings.has(code[at - 1])
    rest = line[at..]
    size = match rest {
      ['"', ..] => quoted_size(rest)
      ['#', ..] if begins_word => rest.find_or_end('\n')
      ['/', '*', ..] if begins_word => rest[2..].find_bytes("*/").map(end => end + 4) else rest.size
      else => 0
    }

    for edit byte in code[at..at + size] { byte = ' ' }
    at += max(size, 1)
  }

  code
}

fn quoted_size(text: [u8]) -> Int {
  var at = 1
  while at < text.size {
    if text[at] == '"' { return at + 1 }
    at += if text[at] == '\\' { 2 } else { 1 }
  }

  text.size
}
