// A dump that was captured from a terminal has a prompt at each page, and codes that erase it. Left
// in, it would end a block early, or join the next interface's lines to the block above.

const prompts: List<Text> = [
  "--More--",
  "---- More ----",
  "<--- More --->",
  "---(more)---",
  "-- MORE --, next page: Space, next line: Enter, quit: Control-C",
]

const percentage = ascii_set("0123456789.")

// A prompt that runs on into its line with no codes stays, since nothing says which of the spaces
// after it are the line's own.
internal fn without_prompts(text: Str) -> Text {
  if not may_have_prompt(text) { return text }
  var cleaned = ""
  for line in text.split_inclusive('\n') { cleaned.add(without_prompt(line)) }
  cleaned
}

internal fn has_prompt(text: Str) -> Bool {
  may_have_prompt(text) and text.lines().any(line => after_prompt(line) is not none)
}

fn may_have_prompt(text: Str) -> Bool { ["More", "(more", "MORE"].any(word => text.contains(word)) }

fn without_prompt(line: Str) -> Str {
  // Codes begin a line if they highlight its prompt, or if they came after a carriage return.
  shown = if line.starts_with("\u{1b}") { after_codes(line) } else { line }
  erasing = after_prompt(shown) else return shown
  rest = after_codes(erasing.cut_last('\u{8}').1 else erasing)
  if rest.is_blank() { "" } else if rest.size < erasing.size { rest } else { shown }
}

fn after_prompt(line: Str) -> Str? {
  for prompt in prompts {
    if line.trim_start().strip_prefix(prompt) is some(rest) { return rest }
  }

  // Junos may say how far it has come, as in `---(more 45%)---`.
  number = try line.trim_start().strip_prefix("---(more ")
  number.trim_start_chars(percentage).strip_prefix("%)---")
}

// Skips escape codes, along with the spaces before each one.
fn after_codes(text: Str) -> Str {
  var rest = text
  while after_code(rest.trim_start_chars(" ")) is some(after) { rest = after }
  rest
}

const code_arguments = ascii_set("0123456789;")

// An escape code is ESC [, any numbers, and a letter, as in ESC [ 42 D.
fn after_code(text: Str) -> Str? {
  command = (try text.strip_prefix("\u{1b}[")).trim_start_chars(code_arguments)
  if (try command.get(0)).is_letter() { command[1..] } else { none }
}
