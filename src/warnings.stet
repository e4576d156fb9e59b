// Gathers the warnings about a folder's files, in the order that they're met.
import config/dump { Dump }

pub type Warnings { pub readonly messages: List<Text>, device_by_hostname: Map<Text, Text> }

pub fn Warnings.new() -> Warnings { Warnings { messages: [], device_by_hostname: Map() } }

pub fn Warnings.note_skipped(edit self, name: Str) {
  @messages.push("{name} was skipped, as it's a symbolic link or a special file")
}

pub fn Warnings.note_dump(edit self, device: Str, parsed: Dump) {
  for flaw in parsed.flaws { @messages.push("{device} {flaw.warning()}") }

  // This may be a second copy of one device, or just a name such as Router that nobody changed.
  hostname = parsed.hostname else return
  first = @device_by_hostname.get_or_insert(hostname, device)
  if first != device {
    @messages.push(
      "{first} and {device} both have the hostname {hostname}, but count as two devices"
    )
  }
}
