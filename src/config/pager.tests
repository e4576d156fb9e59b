// A dump with prompts is compared with the same dump without them. This layer can't run the
// command, so a few whole runs are in scenes/prompts.tests.
import text/encoding { decode }
import ./dump { Dump }
import ./network { Device, Layout, Prompt }

fn parsed(captured: Str) -> Dump { dump.parse(decode(captured)) }

fn blocks_of(captured: Str) -> List<(Text, Text)> {
  parsed(captured).blocks.map((name, block) => (name, block))
}

// A prompt that's alone on a blank line takes that line with it, which can't change a block's IDs.
fn are_alike(paged: Dump, whole: Dump) -> Bool {
  without_blank_lines(paged) == without_blank_lines(whole)
}

fn without_blank_lines(whole: Dump) -> Dump {
  var blocks = Map<Text, Text>()
  for name, block in whole.blocks {
    blocks[name] = block.lines().filter(line => not line.is_blank()).join("\n")
  }

  Dump { ..whole, blocks }
}

test "each entry among the known prompts is dropped if it's erased, and otherwise noticed" {
  known = prompts[each(0..prompts.size)]
  prompt = if known.ending is some(ending) { "{known.opening}4.5{ending}" } else { known.opening }
  expect without_prompts_or_leading_codes("a\n{prompt}\u{8}b") == ("a\nb", false)
  expect without_prompts_or_leading_codes("a\n{prompt} b") == ("a\n{prompt} b", true)
}

test "the codes that begin a line are dropped, even in a dump with no prompt" {
  expect without_prompts_or_leading_codes("a\n\u{1b}[m \u{1b}[K b\u{1b}[m\n \u{1b}[mc")
    == ("a\n b\u{1b}[m\n \u{1b}[mc", false)
}

test "a pager's prompt doesn't hide an interface" {
  erase = "\u{8}".repeat(9)
  prompt = " --More-- {erase}         {erase}"
  expect blocks_of("interface e0\n{prompt} a\n{prompt}interface e1\n b")
    == [("e0", "interface e0\n a\n"), ("e1", "interface e1\n b\n")]
}

test "a highlighted prompt, or an ASA's, hides nothing" {
  prompt = each("\u{1b}[7m--More--\u{1b}[m\r\u{1b}[K", "<--- More --->\r              \r")
  expect parsed("interface e0\n{prompt} description AB-1\n{prompt}interface e1\n a AB-2")
    == parsed("interface e0\n description AB-1\ninterface e1\n a AB-2")
}

test "a prompt whose erasing codes weren't captured gets a warning" {
  prompt = each(" --More-- ", "  ---- More ----", "<--- More --->")
  expect parsed("interface e0\n{prompt}        interface e1\n description AB-1").flaws
    == [:unerased_prompt]
}

test "a prompt that isn't erased changes nothing, or else gets a warning" (
  device: Device,
  layout: Layout,
  prompt: Prompt,
  padding: u8,
) {
  text = Device { ..device, pager: none }.dump(layout)
  whole = parsed(text)
  for at in 0..text.lines().size {
    var lines = text.lines().map(line => "{line}")
    lines[at] = "{prompt.text()}{" ".repeat(Int(padding) % 16)}{lines[at]}"
    paged = parsed(lines.join("\n"))
    expect are_alike(paged, whole) or paged.flaws.has(:unerased_prompt)
  }
}

test "backspaces erase the words after a prompt, but only if there are enough" {
  erase = "\u{8}".repeat(18)
  whole = parsed("interface e0\n description AB-1")
  expect parsed("interface e0\n--More-- or (q)uit{erase} description AB-1") == whole
  expect parsed("interface e0\n--More-- description AB-1 x\u{8}").flaws == [:unerased_prompt]
}

test "highlighting needs no backspaces of its own" {
  (on, off, erase) = ("\u{1b}[7m", "\u{1b}[m", "\u{8}".repeat(3))
  leftover = each("--More--{off}\u{1}", "--More--(5){off}")
  expect parsed("{on}{leftover}{erase}interface e0") == parsed("interface e0")
}

// What a pager or a terminal may send along with a prompt.
table Stroke  | text: Str          | is_unseen: Bool | goes_back: Bool {
  nul         | "\0"               | true            | false
  shift_in    | "\u{f}"            | true            | false
  plain       | "\u{1b}(B\u{1b}[m" | true            | false
  show_cursor | "\u{1b}[?25h"      | true            | false
  cr          | "\r"               | false           | true
  backspaces  | "\u{8}\u{8}\u{8}"  | false           | true
  left        | "\u{1b}[8D"        | false           | true
  home        | "\u{1b}[24;1H"     | false           | true
  spaces      | "        "         | false           | false
  clear       | "\u{1b}[K"         | false           | false
  right       | "\u{1b}[2C"        | false           | false
  column      | "\u{1b}[3G"        | false           | false
  stray       | "\u{1}"            | false           | false
}

type Strokes = List<Stroke> where it.size <= 5

fn sent(strokes: [Stroke]) -> Text { strokes.map(stroke => stroke.text).join("") }

// Returns the dump with the leftover in front of one line, for each line in turn.
fn paged_by(leftover: Str, text: Str) -> List<Text> {
  lines = text.split_inclusive('\n')
  List.filled_by(lines.size, at => lines[..at].join("") + leftover + lines[at..].join(""))
}

test "whatever comes with a prompt, the dump is read as it is without it, or gets a warning" (
  device: Device,
  layout: Layout,
  before: Strokes,
  prompt: Prompt,
  after: Strokes,
) {
  text = Device { ..device, pager: none }.dump(layout)
  whole = parsed(text)

  // Once the prompt is erased, a space that no code follows is the line's own.
  var erasing = copy after
  if after.any(stroke => stroke.goes_back or stroke == :clear) {
    while erasing.last() == :spaces { _ = erasing.pop() }
  }

  lead = sent(before.filter(stroke => stroke.is_unseen))
  is_erased = not erasing.has(:stray)
    and erasing.last_where(stroke => not stroke.is_unseen) is some(last)
    and last.goes_back
  for captured in paged_by("{lead}{prompt.text()}{sent(erasing)}", text) {
    paged = parsed(captured)
    expect are_alike(paged, whole) or (not is_erased and paged.flaws.has(:unerased_prompt))
  }
}

test "highlighting a prompt changes nothing" (
  device: Device,
  layout: Layout,
  prompt: Prompt,
  after: Strokes,
) {
  text = Device { ..device, pager: none }.dump(layout)
  highlighted = paged_by("\u{1b}[7m{prompt.text()}\u{1b}[m{sent(after)}", text)
  for at, plain in paged_by("{prompt.text()}{sent(after)}", text) {
    expect parsed(highlighted[at]) == parsed(plain)
  }
}

test "a prompt changes how no other line is read" (prompt: Prompt, strokes: Strokes) {
  text = "interface e0\n a AB-1\n\u{1b}[m{sent(strokes)}interface e1\n b AB-2\n"
  expect parsed("{prompt.text()}\r{text}") == parsed(text)
}
