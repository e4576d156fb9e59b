// Splits a dump into lines. A banner or a /* comment */ counts as one line however many it runs
// over, so that nothing in it is taken for a setting.

import ./statements

// What the lines so far show a dump to be. Only Junos has /* comments */.
type Dialect = unknown | cisco | junos

// A closing mark that the rest of the dump lacks is looked for only once, however many lines want
// it.
type Missing { eof: Bool = false, comment_end: Bool = false }

// Returns the lines, and those of them that are banners.
internal fn split(text: Str) -> (List<Str>, List<Str>) {
  var lines = List<Str>(), banners = List<Str>()
  var rest = text, dialect = Dialect.unknown, missing = Missing {}
  while not rest.is_empty() {
    (line, _) = rest.cut('\n')
    dialect = dialect.after(line)
    banner_end_at = banner_end(line, rest, edit missing)
    last_line_at = banner_end_at else comment_end(line, rest, dialect, edit missing) else line.size
    end = last_line_at + rest[last_line_at..].find_or_end('\n')
    lines.push(rest[..end])
    if banner_end_at is not none { banners.push(rest[..end]) }
    rest = rest[end..].trim_prefix("\n")
  }

  (lines, banners)
}

fn Dialect.after(self, line: Str) -> Dialect {
  if line.starts_with("interface ") { return :cisco }
  if self is :unknown and statements.top_section(line) is not none { :junos } else { self }
}

// If the text's first line may open a comment, returns the end of the first line that leaves none
// open. One that's never closed ends with its own line.
fn comment_end(line: Str, text: Str, dialect: Dialect, edit missing: Missing) -> Int? {
  may_open = match dialect {
    :unknown => line.starts_with("/*")
    :cisco => false
    :junos => line.contains("/*")
  }

  if not may_open or missing.comment_end { return none }
  var at = 0, end = line.size
  while statements.leaves_comment_open(text[at..end]) {
    size = text[end..].find_bytes("*/") else {
      missing.comment_end = true
      break
    }

    at = end + size + 2
    end = at + text[at..].find_or_end('\n')
  }

  end
}

// If the text's first line opens a banner, returns a place in its last line. One that's never
// closed isn't taken for a banner, since it would hide every interface below it.
fn banner_end(line: Str, text: Str, edit missing: Missing) -> Int? {
  (heading, opening) = try banner_heading(line)

  // An ASA has no delimiters, and repeats the heading on each line.
  unheaded_at = line_where(text, each => banner_heading(each)?.0 != heading) else return text.size
  if unheaded_at > line.size + 1 { return unheaded_at - 1 }

  // Arista has no opening delimiter, and closes a banner with a line of its own.
  if opening.is_blank() {
    if missing.eof { return none }
    eof_at = line_where(text, each => each.trim_end() == "EOF")
    missing.eof = eof_at is none
    return eof_at
  }

  delimiter = try delimiter_of(opening)
  inside = line.size - opening.size + delimiter.size
  body = text[inside..]
  has_escapes = delimiter == "\"" and not heading.starts_with("header")
  body_size = if has_escapes { statements.closing_quote(body) } else { body.find_bytes(delimiter) }
  closing = inside + try body_size

  // A closing delimiter ends its line. If this doesn't, it's just a character in some setting.
  if text[closing + delimiter.size..].cut('\n').0.trim() is "" | ";" { closing } else { none }
}

fn delimiter_of(opening: Str) -> Str? {
  if opening.starts_with("^C") { return "^C" }

  // A brace opens a section of Junos. Text after a `!` is likely an ASA's, which the next separator
  // would seem to close.
  first = opening[0]
  if first.is_letter() or first.is_digit() or first == '{' { return none }
  if first == '!' and opening.trim() != "!" { return none }
  opening.first_chars(1)
}

// Splits a line such as `banner motd ^C` after the words that say which banner it is.
fn banner_heading(line: Str) -> (Str, Str)? {
  statement = line.trim_start()
  (keyword, some(arguments)) = statement.trim_prefix("set system login ").cut(' ') else return none
  if keyword is not "banner" | "header" | "message" | "announcement" { return none }

  var rest = arguments
  while rest.words().first() is some(word) and is_banner_kind(word) {
    rest = rest.trim_start()[word.size..]
  }

  (statement[..statement.size - rest.size].trim_end(), rest.trim_start())
}

fn is_banner_kind(word: Str) -> Bool {
  word is "motd" | "login" | "exec" | "incoming" | "slip-ppp" | "prompt-timeout" | "config-save"
    or word is "shell" | "legal" | "information"
}

// Returns where the first line that passes the test begins.
fn line_where(text: Str, is_wanted: fn(Str) -> Bool) -> Int? {
  var at = 0
  for line in text.split('\n') {
    if is_wanted(line) { return at }
    at += line.size + 1
  }

  none
}
