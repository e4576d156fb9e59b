import file_details
import system { FakeDisk }
import config/network { Delimiter, Device, Layout, cisco_banner, id_text, mistyped }

with Fs, Disk, FileInfo, FileControl = FakeDisk.new()

const every_id = List.filled_by(12, id => id_text(id))

const banner_warning = "r1 has an interface line inside a banner, so interfaces may be missed"

test "each interface gets the IDs that were put on it, and no others" (device: Device) {
  for layout in Layout.all {
    Fs.files["configs/r1"] = copy device.dump(layout).bytes
    findings = search_folder("configs", "ids", Finder(Set.of(every_id)))
    expect findings.mentions.map((interface, ids) => (interface.name, ids))
      == device.planted().map(((name, ids)) => (name, Set.of(ids.map(id_text))))

    var warnings = List<Text>()
    if device.interfaces.is_empty() { warnings.push("r1 has no interface blocks") }
    if device.has_interface_in_banner(layout) { warnings.push(banner_warning) }
    expect findings.warnings == warnings
  }
}

test "each interface's sightings are the mistyped IDs in its descriptions" (device: Device) {
  ids = Set.of(every_id)
  (finder, speller) = (Finder(ids), Speller(ids))
  for layout in Layout.all {
    Fs.files["configs/r1"] = copy mistyped(device.dump(layout)).bytes
    findings = search_folder("configs", "ids", finder, speller)
    expect findings.sightings.map(seen => (seen.interface.name, seen.quote.typed()))
      == device.described(layout)
        .map(((name, id, run_on)) => (name, mistyped(id_text(id)) + run_on))
    expect search_folder("configs", "ids", finder) == Findings { ..findings, sightings: [] }
  }
}

fn search_dump(text: Str) -> Findings {
  Fs.files["configs/r1"] = copy text.bytes
  search_folder("configs", "ids", Finder(Set.of(every_id)))
}

test "a banner that's cut anywhere hides no interface, or else gets one warning" {
  damaged = cisco_banner(each(Delimiter.all), "interfaces are\n interface e8\ninterface")
  later = cisco_banner(each(Delimiter.all), "Welcome")
  for cut in 0..=damaged.size {
    findings = search_dump("{damaged[..cut]}\ninterface e0\n a\n!\n{later}\ninterface e1\n b")
    hides_one =
      ["e0", "e1"].any(name => not findings.mentions.has(Interface { device: "r1", name }))
    expect findings.warnings.count(warning => warning == banner_warning)
      == if hides_one { 1 } else { 0 }
  }
}

table Heading | line: Str       | device: Str? {
  cisco       | "hostname a"    | "a"
  huawei      | "sysname a"     | "a"
  padded      | "hostname\t a " | "a"
  other       | "hostname b"    | "b"
  other_sys   | "sysname c"     | "c"
  longer      | "hostname a b"  | "a b"
  indented    | " sysname d"    | none
  nameless    | "hostname "     | none
  lookalike   | "hostnames e"   | none
}

type JoinedDumps = List<(Heading, Device)> where it.size <= 4

test "joined dumps get one warning just if they name several devices" (
  joined: JoinedDumps,
  layout: Layout,
) {
  dumps = joined.map(((heading, device)) => "!\n{heading.line}\n{device.dump(layout)}\n")
  names = Set.of<Text>(joined.filter_map(((heading, _)) => heading.device.map(name => "{name}")))
  expect search_dump(dumps.join("")).warnings.count(warning => {
    warning == "r1 has more than one hostname, but is read as one device"
  }) == if names.size > 1 { 1 } else { 0 }
}

test "a dump that can't be read fails the search" {
  Fs.files["configs/r1"] = copy "interface e0\n description AB-1\n".bytes
  file_details.chmod("configs/r1", 0)
  expect search_folder("configs", "ids", Finder(Set.of(every_id))) fails io.Error {
    reason: :denied,
    ..,
  }
}

test "a file's warnings come in a fixed order, and then the one that it shares with another" {
  text = "hostname a\nhostname b\nbanner motd ^C\ninterface e9\n^C\n--More-- a\ninterfaces \{\n"
  Fs.files["configs/r0"] = copy "hostname a\ninterface e0\n".bytes
  expect search_dump(text).warnings == [
    "r1 has no interface blocks",
    "r1 has braces that don't match, so some interfaces may be missed",
    "r1 has a pager's prompt that isn't erased, so an ID may go to the wrong interface",
    banner_warning,
    "r1 has more than one hostname, but is read as one device",
    "r0 and r1 both have the hostname a, but count as two devices",
  ]
}
