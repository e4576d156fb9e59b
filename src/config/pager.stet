// A dump that was captured from a terminal has a prompt at each page, and codes that erase it. Left
// in, it would end a block early, or join the next interface's lines to the block above.

import ./terminal { after_stroke, begins_with_code, without_codes, without_leading_codes }

// A prompt with an `ending` has a number before that, as in `---(more 45%)---`.
data KnownPrompt { opening: Text, ending: Text? = none }

const prompts: List<KnownPrompt> = [
  KnownPrompt { opening: "--More--" },
  KnownPrompt { opening: "---- More ----" },
  KnownPrompt { opening: "<--- More --->" },
  KnownPrompt { opening: "---(more)---" },
  KnownPrompt { opening: "---(more ", ending: "%)---" },
  KnownPrompt { opening: "-- MORE --, next page: Space, next line: Enter, quit: Control-C" },
]

// A few bytes from inside each prompt, such as "More". Several prompts share theirs, so it takes
// fewer passes over a dump to look for these.
const marks: List<Text> = Set.of(prompts.map(mark_of)).keys()

fn mark_of(prompt: KnownPrompt) -> Text {
  prompt.opening.trim_start_chars(ascii_set("<- ")).first_bytes(4)
}

// Most lines are ruled out by their first byte.
const first_bytes = ascii_set_where(byte => prompts.any(prompt => prompt.opening[0] == byte))
const number = ascii_set("0123456789.")

// What became of the prompts at the start of a line.
type Prompting = absent | erased | unerased

// Drops the prompts that are erased, and the escape codes that begin any line, whether or not it
// had a prompt. Also returns whether a prompt wasn't erased for certain. One that runs on into its
// line stays, since nothing says which of the spaces after it are the line's own.
internal fn without_prompts_or_leading_codes(text: Str) -> (Text, Bool) {
  // Most dumps have neither, and it's much quicker to rule that out than to go through their lines.
  if not text.has('\u{1b}') and not marks.any(mark => text.contains(mark)) { return (text, false) }

  var cleaned = "", has_unerased = false, rest = text
  while not rest.is_empty() {
    (prompting, from_line) = after_erased_prompts(rest)
    line = from_line[..from_line.find_or_end('\n')]
    match prompting {
      :absent => cleaned.add(without_leading_codes(line))
      :erased => {
        cleaned.add(without_leading_codes(line))

        // A code that's left over may have stood for indentation, or have taken some away.
        if begins_with_code(line.trim_start()) { has_unerased = true }
      }
      :unerased => {
        cleaned.add(without_codes(line))
        has_unerased = true
      }
    }

    if line.size < from_line.size { cleaned.push('\n') }
    rest = from_line[line.size..].trim_prefix("\n")
  }

  (cleaned, has_unerased)
}

// Skips the prompts that begin the text, up to the first that isn't erased.
fn after_erased_prompts(text: Str) -> (Prompting, Str) {
  var prompting = Prompting.absent, rest = text
  while after_prompt(rest) is some(following) {
    rest = after_eraser(following) else after_backspacing(following) else return (:unerased, rest)
    prompting = :erased
  }

  (prompting, rest)
}

// If the text's first line begins with a prompt, leaving spaces and codes aside, returns the rest.
fn after_prompt(text: Str) -> Str? {
  var shown = text
  while not shown.starts_with("\n") and after_stroke(shown) is some((_, after)) { shown = after }
  if not first_bytes.has(try shown.get(0)) { return none }
  for prompt in prompts {
    rest = shown.strip_prefix(prompt.opening) else continue
    ending = prompt.ending else return rest
    if rest.trim_start_chars(number).strip_prefix(ending) is some(after) { return after }
  }

  none
}

// If the spaces and codes that begin the text erase a prompt, returns the text after them. A line
// begins where the cursor last went back. If it never did, a carriage return may have been stripped
// from before the last code that clears.
fn after_eraser(text: Str) -> Str? {
  var rest = text, after_return: Str? = none, after_clearing: Str? = none
  while after_stroke(rest) is some((effect, after)) {
    rest = after
    if effect is :goes_back { after_return = rest }
    if effect is :clears { after_clearing = rest }
  }

  if rest.is_empty() { return rest }
  rest = try (after_return else after_clearing)
  while after_stroke(rest) is some((:clears | :nothing, after)) { rest = after }
  rest
}

const backspace_or_line_end = ascii_set("\u{8}\n")

// Backspaces can also erase words that follow the prompt, as in `--More-- or (q)uit`.
fn after_backspacing(text: Str) -> Str? {
  words_end = try text.find_in(backspace_or_line_end)
  if text[words_end] == '\n' { return none }
  rest = try after_eraser(text[words_end..])
  backspaces = text[..text.size - rest.size].count("\u{8}")
  if backspaces >= without_codes(text[..words_end]).size { rest } else { none }
}
