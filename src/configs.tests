import file_details
import system { FakeDisk }
import ./network { Delimiter, Device, Layout, Prompt, cisco_banner, spelled }

with Fs, Disk, FileInfo, FileControl = FakeDisk.new()

const every_id = List.filled_by(12, id => "AB-{id}")

const banner_warning = "r1 has an interface line inside a banner, so interfaces may be missed"

test "each interface gets the IDs that were put on it, and no others" (device: Device) {
  for layout in Layout.all {
    Fs.files["configs/r1"] = copy device.dump(layout).bytes
    findings = search_folder("configs", "ids", Finder(Set.of(every_id)))
    expect findings.mentions.map((interface, ids) => (interface.name, ids))
      == device.planted().map(((name, ids)) => (name, Set.of(ids.map(spelled))))

    var warnings = List<Text>()
    if device.interfaces.is_empty() { warnings.push("r1 has no interface blocks") }
    if device.has_interface_in_banner(layout) { warnings.push(banner_warning) }
    expect findings.warnings == warnings
  }
}

test "each interface's sightings are the mistyped IDs in its descriptions" (device: Device) {
  ids = Set.of(every_id.map(id => id.replace("AB-", "WXYZ-")))
  (finder, speller) = (Finder(ids), Speller(ids))
  for layout in Layout.all {
    Fs.files["configs/r1"] = copy device.dump(layout).replace("AB-", "wxyz_").bytes
    findings = search_folder("configs", "ids", finder, speller)
    expect findings.sightings.map(seen => (seen.interface.name, seen.quote.typed()))
      == device.described(layout).map(((name, id, run_on)) => (name, "wxyz_{id}{run_on}"))
    expect search_folder("configs", "ids", finder) == Findings { ..findings, sightings: [] }
  }
}

fn search_dump(text: Str) -> Findings {
  Fs.files["configs/r1"] = copy text.bytes
  search_folder("configs", "ids", Finder(Set.of(every_id)))
}

test "a highlighted prompt, or an ASA's, hides nothing" {
  prompt = each("\u{1b}[7m--More--\u{1b}[m\r\u{1b}[K", "<--- More --->\r              \r")
  findings = search_dump("interface e0\n{prompt} description AB-1\n{prompt}interface e1\n a AB-2")
  expect findings.mentions.map((interface, ids) => (interface.name, ids.keys()))
    == [("e0", ["AB-1"]), ("e1", ["AB-2"])]
  expect findings.warnings.is_empty()
}

const unerased_warning =
  "r1 has a pager's prompt that isn't erased, so an ID may go to the wrong interface"

test "a prompt whose erasing codes weren't captured gets a warning" {
  prompt = each(" --More-- ", "  ---- More ----", "<--- More --->")
  expect search_dump("interface e0\n{prompt}        interface e1\n description AB-1").warnings
    == [unerased_warning]
}

test "a prompt that isn't erased changes nothing, or else gets a warning" (
  device: Device,
  layout: Layout,
  prompt: Prompt,
  padding: u8,
) {
  text = Device { ..device, pager: none }.dump(layout)
  whole = search_dump(text)
  for at in 0..text.lines().size {
    var lines = text.lines().map(line => "{line}")
    lines[at] = "{prompt.text()}{" ".repeat(Int(padding) % 16)}{lines[at]}"
    paged = search_dump(lines.join("\n"))
    expect paged.mentions == whole.mentions or paged.warnings.has(unerased_warning)
  }
}

test "backspaces erase the words after a prompt, but only if there are enough" {
  erase = "\u{8}".repeat(18)
  whole = search_dump("interface e0\n description AB-1")
  expect search_dump("interface e0\n--More-- or (q)uit{erase} description AB-1") == whole
  expect search_dump("interface e0\n--More-- description AB-1 x\u{8}").warnings
    == [unerased_warning]
}

test "highlighting needs no backspaces of its own" {
  (on, off, erase) = ("\u{1b}[7m", "\u{1b}[m", "\u{8}".repeat(3))
  leftover = each("--More--{off}\u{1}", "--More--(5){off}")
  expect search_dump("{on}{leftover}{erase}interface e0") == search_dump("interface e0")
}

// What a pager or a terminal may send along with a prompt.
table Stroke  | text: Str          | is_unseen: Bool | goes_back: Bool {
  nul         | "\0"               | true            | false
  shift_in    | "\u{f}"            | true            | false
  plain       | "\u{1b}(B\u{1b}[m" | true            | false
  show_cursor | "\u{1b}[?25h"      | true            | false
  cr          | "\r"               | false           | true
  backspaces  | "\u{8}\u{8}\u{8}"  | false           | true
  left        | "\u{1b}[8D"        | false           | true
  home        | "\u{1b}[24;1H"     | false           | true
  spaces      | "        "         | false           | false
  clear       | "\u{1b}[K"         | false           | false
  right       | "\u{1b}[2C"        | false           | false
  column      | "\u{1b}[3G"        | false           | false
  stray       | "\u{1}"            | false           | false
}

type Strokes = List<Stroke> where it.size <= 5

fn sent(strokes: [Stroke]) -> Text { strokes.map(stroke => stroke.text).join("") }

// Returns the dump with the leftover in front of one line, for each line in turn.
fn paged_by(leftover: Str, text: Str) -> List<Text> {
  lines = text.split_inclusive('\n')
  List.filled_by(lines.size, at => lines[..at].join("") + leftover + lines[at..].join(""))
}

test "whatever comes with a prompt, the dump is read as it is without it, or gets a warning" (
  device: Device,
  layout: Layout,
  before: Strokes,
  prompt: Prompt,
  after: Strokes,
) {
  text = Device { ..device, pager: none }.dump(layout)
  whole = search_dump(text)

  // Once the prompt is erased, a space that no code follows is the line's own.
  var erasing = copy after
  if after.any(stroke => stroke.goes_back or stroke == :clear) {
    while erasing.last() == :spaces { _ = erasing.pop() }
  }

  lead = sent(before.filter(stroke => stroke.is_unseen))
  is_erased = not erasing.has(:stray)
    and erasing.last_where(stroke => not stroke.is_unseen) is some(last)
    and last.goes_back
  for paged in paged_by("{lead}{prompt.text()}{sent(erasing)}", text) {
    findings = search_dump(paged)
    expect findings == whole or (not is_erased and findings.warnings.has(unerased_warning))
  }
}

test "highlighting a prompt changes nothing" (
  device: Device,
  layout: Layout,
  prompt: Prompt,
  after: Strokes,
) {
  text = Device { ..device, pager: none }.dump(layout)
  highlighted = paged_by("\u{1b}[7m{prompt.text()}\u{1b}[m{sent(after)}", text)
  for at, plain in paged_by("{prompt.text()}{sent(after)}", text) {
    expect search_dump(highlighted[at]) == search_dump(plain)
  }
}

test "a prompt changes how no other line is read" (prompt: Prompt, strokes: Strokes) {
  text = "interface e0\n a AB-1\n\u{1b}[m{sent(strokes)}interface e1\n b AB-2\n"
  expect search_dump("{prompt.text()}\r{text}") == search_dump(text)
}

test "a banner that's cut anywhere hides no interface, or else gets one warning" {
  damaged = cisco_banner(each(Delimiter.all), "interfaces are\n interface e8\ninterface")
  later = cisco_banner(each(Delimiter.all), "Welcome")
  for cut in 0..=damaged.size {
    findings = search_dump("{damaged[..cut]}\ninterface e0\n a\n!\n{later}\ninterface e1\n b")
    hides_one =
      ["e0", "e1"].any(name => not findings.mentions.has(Interface { device: "r1", name }))
    expect findings.warnings.count(warning => warning == banner_warning)
      == if hides_one { 1 } else { 0 }
  }
}

table Heading | line: Str       | device: Str? {
  cisco       | "hostname a"    | "a"
  huawei      | "sysname a"     | "a"
  padded      | "hostname\t a " | "a"
  other       | "hostname b"    | "b"
  other_sys   | "sysname c"     | "c"
  longer      | "hostname a b"  | "a b"
  indented    | " sysname d"    | none
  nameless    | "hostname "     | none
  lookalike   | "hostnames e"   | none
}

type JoinedDumps = List<(Heading, Device)> where it.size <= 4

test "joined dumps get one warning just if they name several devices" (
  joined: JoinedDumps,
  layout: Layout,
) {
  dumps = joined.map(((heading, device)) => "!\n{heading.line}\n{device.dump(layout)}\n")
  names = Set.of<Text>(joined.filter_map(((heading, _)) => heading.device.map(name => "{name}")))
  expect search_dump(dumps.join("")).warnings.count(warning => {
    warning == "r1 has more than one hostname, but is read as one device"
  }) == if names.size > 1 { 1 } else { 0 }
}

test "a dump that can't be read fails the search" {
  Fs.files["configs/r1"] = copy "interface e0\n description AB-1\n".bytes
  file_details.chmod("configs/r1", 0)
  expect search_folder("configs", "ids", Finder(Set.of(every_id))) fails io.Error {
    reason: :denied,
    ..,
  }
}
