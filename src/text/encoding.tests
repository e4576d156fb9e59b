expect decode("\u{feff}a é\r\nb\rc\n") == "a é\nb\nc\n"
expect decode(concat([[u8(0xe9)], "\né"])) == "é\né"
expect decode([0xff, 0xfe, 'a', 0, 0xe9, 0, '\r', 0, '\n', 0]) == "aé\n"
expect decode([0xfe, 0xff, 0, 'a', 0x7d, 0xda, 0]) == "a線\u{fffd}"
expect decode([]) == ""

test "a stray byte changes how no other line is read, even if lines end in CR" {
  expect decode(concat([[u8(0xa9)], "\rØ-1"])) == "©\nØ-1"
}

test "a byte-order mark is dropped from a Latin-1 line, and from files that were joined" {
  expect decode(concat(["\u{feff}id,", [u8(0xe9)]])) == "id,é"
  expect decode("\u{feff}AB-1\n\u{feff}AB-2") == "AB-1\nAB-2"
}

table Ending | text: Str {
  lf         | "\n"
  cr_lf      | "\r\n"
  cr         | "\r"
}

data Line { has_mark: Bool, is_latin1: Bool, ending: Ending }

test "each line is read by itself, however the others are written" (lines: List<Line>) {
  var bytes = List<u8>()
  for line in lines {
    if line.has_mark { bytes.extend("\u{feff}") }
    if line.is_latin1 { bytes.push(0xd8) } else { bytes.extend("Ø") }
    bytes.extend("-1{line.ending.text}")
  }

  expect decode(bytes) == "Ø-1\n".repeat(lines.size)
}

test "any bytes can be read" (bytes: List<u8>) { expect not decode(bytes).has('\r') }
