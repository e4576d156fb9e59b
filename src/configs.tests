import file_details
import system { FakeDisk }
import ./network { Device, Layout, spelled }

with Fs, Disk, FileInfo, FileControl = FakeDisk.new()

const every_id = List.filled_by(12, id => "AB-{id}")

test "each interface gets the IDs that were put on it, and no others" (device: Device) {
  for layout in Layout.all {
    Fs.files["configs/r1"] = copy device.dump(layout).bytes
    findings = search_folder("configs", "ids", Finder(Set.of(every_id)))
    expect findings.mentions.map((interface, ids) => (interface.name, ids))
      == device.planted().map(((name, ids)) => (name, Set.of(ids.map(spelled))))
    expect findings.warnings
      == if device.interfaces.is_empty() { ["r1 has no interface blocks"] } else { [] }
  }
}

test "a dump that can't be read fails the search" {
  Fs.files["configs/r1"] = copy "interface e0\n description AB-1\n".bytes
  file_details.chmod("configs/r1", 0)
  expect search_folder("configs", "ids", Finder(Set.of(every_id))) fails io.Error {
    reason: :denied,
    ..,
  }
}
