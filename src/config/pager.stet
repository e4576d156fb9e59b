// A dump that was captured from a terminal has a prompt at each page, and codes that erase it. Left
// in, it would end a block early, or join the next interface's lines to the block above.

import ./terminal { after_stroke, without_codes }

const prompts: List<Text> = [
  "--More--",
  "---- More ----",
  "<--- More --->",
  "---(more)---",
  "-- MORE --, next page: Space, next line: Enter, quit: Control-C",
]

const percentage = ascii_set("0123456789.")

// Also returns whether a prompt wasn't erased for certain. One that runs on into its line stays,
// since nothing says which of the spaces after it are the line's own.
internal fn without_prompts(text: Str) -> (Text, Bool) {
  if not ["More", "(more", "MORE", "\u{1b}"].any(mark => text.contains(mark)) {
    return (text, false)
  }

  var cleaned = "", has_unerased = false, follows_prompt = false, rest = text
  while not rest.is_empty() {
    erasing = after_prompt(rest)
    if erasing is some(codes) and (after_eraser(codes) else after_backspacing(codes)) is some(own) {
      rest = own
      follows_prompt = true
      continue
    }

    line = rest[..rest.find_or_end('\n')]
    if erasing is not none {
      cleaned.add(without_codes(line))
    } else {
      cleaned.add(if line.starts_with("\u{1b}") { after_codes(line) } else { line })
    }

    // A code that's left over may have stood for indentation, or have taken some away.
    if erasing is not none or (follows_prompt and terminal.begins_with_code(line.trim_start())) {
      has_unerased = true
    }

    if line.size < rest.size { cleaned.push('\n') }
    rest = rest[line.size..].trim_prefix("\n")
    follows_prompt = false
  }

  (cleaned, has_unerased)
}

// If the text's first line begins with a prompt, leaving spaces and codes aside, returns the rest.
fn after_prompt(text: Str) -> Str? {
  var shown = text
  while not shown.starts_with("\n") and after_stroke(shown) is some((_, after)) { shown = after }
  for prompt in prompts {
    if shown.strip_prefix(prompt) is some(rest) { return rest }
  }

  // Junos may say how far it has come, as in `---(more 45%)---`.
  (try shown.strip_prefix("---(more ")).trim_start_chars(percentage).strip_prefix("%)---")
}

// If the spaces and codes that begin the text erase a prompt, returns the text after them. A line
// begins where the cursor last went back. If it never did, a carriage return may have been stripped
// from before the last code that clears.
fn after_eraser(text: Str) -> Str? {
  var rest = text, after_return: Str? = none, after_clearing: Str? = none
  while after_stroke(rest) is some((effect, after)) {
    rest = after
    if effect is :goes_back { after_return = rest }
    if effect is :clears { after_clearing = rest }
  }

  if rest.is_empty() { return rest }
  rest = try (after_return else after_clearing)
  while after_stroke(rest) is some((:clears | :nothing, after)) { rest = after }
  rest
}

const backspace_or_line_end = ascii_set("\u{8}\n")

// Backspaces can also erase words that follow the prompt, as in `--More-- or (q)uit`.
fn after_backspacing(text: Str) -> Str? {
  words_end = try text.find_in(backspace_or_line_end)
  if text[words_end] == '\n' { return none }
  rest = try after_eraser(text[words_end..])
  backspaces = text[..text.size - rest.size].count("\u{8}")
  if backspaces >= without_codes(text[..words_end]).size { rest } else { none }
}

// Skips codes, along with the spaces before each one.
fn after_codes(line: Str) -> Str {
  var rest = line
  while after_stroke(rest.trim_start()) is some((_, after)) { rest = after }
  rest
}
