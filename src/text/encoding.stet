// Turns a file into text. Old devices and Windows tools don't all write UTF-8.
pub module

// Reads UTF-16 if there's a byte-order mark for it. Otherwise each line is UTF-8 if it can be, and
// Latin-1 if not, so that one stray byte in a banner doesn't change how the other lines are read.
// CR LF and a lone CR both become LF. Files may have been joined, so any line may have a mark.
pub fn decode(bytes: [u8]) -> Text {
  match bytes {
    [0xff, 0xfe, ..] => decode_lines(from_utf16(bytes[2..], pair => pair.le16(0)))
    [0xfe, 0xff, ..] => decode_lines(from_utf16(bytes[2..], pair => pair.be16(0)))
    else => decode_lines(bytes)
  }
}

fn decode_lines(bytes: [u8]) -> Text {
  with_lf = bytes.replace("\r\n", "\n").replace("\r", "\n")
  with_lf.split('\n').map(line => decode_line(line.strip_prefix("\u{feff}") else line)).join("\n")
}

fn decode_line(line: [u8]) -> Text {
  if line.utf8() is some(text) { text } else { Text.from_latin1(line) }
}

// Half a unit at the end becomes the replacement character, as half a surrogate pair does.
fn from_utf16(bytes: [u8], unit: fn([u8]) -> u16?) -> Text {
  Text.from_utf16(bytes.chunks(2).map(pair => unit(pair) else 0xfffd))
}
