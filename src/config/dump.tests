import text/encoding { decode }

fn interface_blocks(text: Str) -> Map<Text, Text> { parse(text).blocks }

fn hostname(text: Str) -> Text? { parse(text).hostname }

fn blocks_of(text: Str) -> List<(Text, Text)> {
  interface_blocks(text).map((name, block) => (name, block))
}

fn names_in(text: Str) -> List<Text> { interface_blocks(text).keys() }

test "a block is an interface line and the indented lines below it" {
  ending = each("\n", "\r\n")
  text = """
    hostname r1
    interface Gi0/1
     description AB-1
     !

    \tshutdown
    interface Gi0/2
    router bgp 1
     neighbor 10.0.0.1 description AB-2
    interface Gi0/3
     description AB-3
    """
  expect blocks_of(decode(text.replace("\n", ending))) == [
    ("Gi0/1", "interface Gi0/1\n description AB-1\n !\n\n\tshutdown\n"),
    ("Gi0/2", "interface Gi0/2\n"),
    ("Gi0/3", "interface Gi0/3\n description AB-3\n"),
  ]
}

test "a separator ends a block, even if indented lines follow" {
  expect blocks_of("interface e0\n mtu 9\n{each("!", "#", "!-----")}\n ip route AB-1")
    == [("e0", "interface e0\n mtu 9\n")]
}

test "a comment doesn't end a block, and one below the block isn't in it" {
  (mark, indent, closing) = each(("!", " ", ""), ("#", " ", ""), ("!", "", "exit\n"))
  block = "interface e0\n{mark} moved\n{indent}a\n{mark}AB-1\n{indent}b\n"
  expect blocks_of("{block}{closing}{mark} AB-2\ninterface e1")
    == [("e0", block), ("e1", "interface e1\n")]
}

test "a block that isn't indented runs to its exit" {
  expect blocks_of("interface e0\nmtu 9\ndescription AB-1\nexit\nsnmp AB-2")
    == [("e0", "interface e0\nmtu 9\ndescription AB-1\n")]
}

test "a block with no exit takes all above its separator, unless some block is indented" {
  block = "interface e0\n{each("snmp AB-1", "! AB-1", "banner motd ^C\n AB-1\n!\n^C")}\n"
  expect blocks_of("{block}!\nrouter ospf 1\n area 0") == [("e0", block)]
  expect blocks_of("{block}!\ninterface e1\n a")[0] == ("e0", "interface e0\n")
}

test "an empty block doesn't run to another section's exit" {
  between = each("!\nvlan 2", "#\nvlan 2", "vlan 2\n name x", "interface e1")
  expect blocks_of("interface e0\n{between}\nname AB-1\nexit")[0] == ("e0", "interface e0\n")
}

test "an interface that's declared twice has one block" {
  expect blocks_of("interface e0\n a\n!\ninterface  e0 \n b")
    == [("e0", "interface e0\n a\ninterface  e0 \n b\n")]
}

test "a line in a banner declares no interface" {
  banner = "banner motd ^C\ninterface changes need a ticket\n  quote AB-1\n^C"
  expect blocks_of("{banner}\ninterface e0\n a\n{banner}") == [("e0", "interface e0\n a\n")]
}

test "an escaped quote doesn't close a quoted banner" {
  heading = each("banner motd", "set system login message")
  first = each(`Say \"hi\"`, `Say \"hi\" first`)
  expect names_in("{heading} \"{first}\ninterface changes need a ticket\n\"\ninterface e0")
    == ["e0"]
}

test "Huawei's banners have no escapes" {
  expect names_in(" header shell information \"\ninterface e9 /\\\"\ninterface e0") == ["e0"]
}

test "a banner that's closed on its own line, or never, hides nothing" {
  banner = each(
    "banner motd #Keep out#",
    "banner motd Keep out",
    "banner motd # Keep out",
    "banner motd *",
    "banner motd ^C",
    "banner motd",
    "banner motd !\nbanner motd ! Keep out",
    "banner motd ! Keep out\nbanner motd !",
    "banner motd ! Keep out",
  )
  expect names_in("{banner}\ninterface e0\n description #1 *K\n!\ninterface e1\n!") == ["e0", "e1"]
}

test "a section of Junos that's named like a banner isn't one" {
  heading = each("banner", "header", "message")
  expect names_in("a \{\n {heading} \{\n }\n}\ninterfaces \{\n e0 \{\n }\n}") == ["e0"]
}

expect names_in("interface ethernet 1/1\ninterface Se0/0.1 point-to-point")
  == ["ethernet 1/1", "Se0/0.1"]

test "a word with a digit is the whole name if a word that begins with an ASCII letter is next" {
  (words, name) = each(
    ("e0 mtu 9", "e0"),
    ("1\tZ", "1"),
    ("preconfigure e0 l2transport a", "e0"),
    ("e0 multipoint 5", "e0 5"),
    ("e0 - 4", "e0 - 4"),
    ("e0 é", "e0 é"),
    ("range e0 a", "range e0 a"),
  )
  block = "interface {words}\n a\n"
  expect blocks_of(block) == [(name, block)]
}

expect names_in("router ospf 1\n area 0\n  interface Gi0/1\n   cost 5").is_empty()
expect names_in("interface\ninterface-profile a\ninterfaces b").is_empty()
expect names_in("").is_empty()

test "Junos's braces give a block for each port, and for each unit but 0" {
  text = [
    `interfaces {`,
    `  apply-groups all;`,
    `  interface-range edge {`,
    `    member ge-0/0/9;`,
    `  }`,
    `  inactive: ge-0/0/0 {`,
    `    description "AB-1 } {";`,
    `    unit 0 {`,
    `      description AB-1;`,
    `    }`,
    `    unit 10 {`,
    `      description AB-2;`,
    `    }`,
    `    mtu 9000;`,
    `  }`,
    `  irb {`,
    `    unit 5;`,
    `  }`,
    `}`,
    `class-of-service {`,
    `  interfaces {`,
    `    ge-0/0/7 {`,
    `    }`,
    `  }`,
    `}`,
  ]
  expect blocks_of(text.join("\n")) == [
    ("ge-0/0/0", "{(text[5..10] + text[13..15]).join("\n")}\n"),
    ("ge-0/0/0.10", "{text[10..13].join("\n")}\n"),
    ("irb", "{text[15]}\n{text[17]}\n"),
    ("irb.5", "{text[16]}\n"),
  ]
}

test "a comment beside a brace doesn't hide it, and a brace in a comment isn't one" {
  comment = each("## SECRET-DATA", "# a \{", "/* } */", "/* a \{\n}\ninterface e9\n*/")
  text =
    ["interfaces \{", " e0 \{", "  a;", " }", " e1 \{", " }", "}"].map(line => "{line} {comment}\n")
  expect blocks_of(text.join("")) == [("e0", text[1..4].join("")), ("e1", text[4..6].join(""))]
}

test "Cisco has no /* comments */, so their marks join no blocks" {
  first = each(" description core; /* old", "! to do; /* later", " /* old")
  expect blocks_of("interface e0\n{first}\n a\ninterface e1\n b\n!\ncron-entry */5 AB-1")
    == [("e0", "interface e0\n{first}\n a\n"), ("e1", "interface e1\n b\n")]
}

test "a comment opens after a string or another comment, and not inside one" {
  first = each("# a; /* b", "a \"/*\"; /* b\n}\n*/", "/* a */ b; /* c\n}\n*/")
  expect blocks_of("interfaces \{\n e0 \{\n  {first}\n }\n /* AB-1 */\n e1;\n}")
    == [("e0", " e0 \{\n  {first}\n }\n"), ("e1", " /* AB-1 */\n e1;\n")]
}

test "an annotation belongs to the statement below it" {
  text = [
    `interfaces {`,
    `  /* AB-1 */`,
    `  e0 {`,
    `    /* AB-2 */`,
    `    unit 1;`,
    `    /* AB-3 */`,
    `  }`,
    `  /* AB-4 */`,
    `}`,
  ]
  expect blocks_of(text.join("\n"))
    == [("e0", "{(text[1..3] + text[5..7]).join("\n")}\n"), ("e0.1", "{text[3..5].join("\n")}\n")]
}

test "statements that share a line go to their own interfaces" {
  expect blocks_of(`interfaces { e0 { a; } e1 { b; } } snmp { e2 { c; } }`)
    == [("e0", " e0 \{\n a;\n }\n"), ("e1", " e1 \{\n b;\n }\n")]
}

test "a tag doesn't hide a section" {
  tag = each("inactive:", "protect:", "replace:", "protect: inactive:", "inactive: protect:")
  expect names_in("{tag} interfaces \{\n {tag} e0 \{\n  {tag} unit 1;\n }\n}") == ["e0", "e0.1"]
}

test "Junos's set commands are gathered by interface" {
  text = [
    `set interfaces ge-0/0/0 description "unit 3 AB-1"`,
    `set interfaces ge-0/0/0 unit 10 description AB-2`,
    `set interfaces ge-0/0/0 unit 0 description AB-1`,
    `set interfaces interface-range edge description AB-3`,
    `set protocols ospf area 0 interface ge-0/0/1`,
  ]
  expect blocks_of(text.join("\n"))
    == [("ge-0/0/0", "{text[0]}\n{text[2]}\n"), ("ge-0/0/0.10", "{text[1]}\n")]
}

const every_layout = "interface e0\n a é\ninterface e1\nb\nexit\nset interfaces e2 unit 1 c\n"
  + "interfaces \{\n e3 \{\n  unit 1 \{\n   d;\n  }\n }\n}\n"

test "a damaged dump gives only lines that it has" {
  var bytes = copy every_layout.bytes
  at = each(0..every_layout.size)
  if each(true, false) { bytes.truncate(at) } else { bytes[at] = each(' ', '\n', '{', '}', ';') }
  text = bytes.utf8_lossy()

  // Damage can put several of Junos's statements on a line, which then comes back in pieces.
  pieces = text.lines().flat_map(line => {
    ends = line.replace("\{", "\{\n").replace("}", "}\n").replace(";", ";\n")
    ends.lines().map(piece => "{piece}")
  })

  for _, block in interface_blocks(text) {
    expect block.lines().all(line => text.lines().has(line) or pieces.has(line))
  }
}

test "damage to one part of a dump loses nothing from the others" {
  parts: List<Text> = [
    "interface e0\n a é",
    "interfaces \{\n e3 \{\n  unit 1 \{\n   d;\n  }\n }\n}",
    "interface e1\nb\nexit",
    "set interfaces e2 unit 1 c",
    "interface e4\n e",
  ]
  index = each(0..parts.size)
  var bytes = copy parts[index].bytes, damaged = copy parts
  at = each(0..bytes.size)
  if each(true, false) { bytes.truncate(at) } else { bytes[at] = each(' ', '\n', '{', '}', '"') }
  damaged[index] = bytes.utf8_lossy()

  blocks = interface_blocks(damaged.join("\n!\n"))
  for other, part in parts {
    if other == index { continue }
    expect not blocks_of(part).is_empty()
    for (name, block) in blocks_of(part) { expect blocks.get(name) == block }
  }
}

test "a dump that's cut short keeps each line above the cut in its block" {
  lines = [
    "interfaces \{",
    " e0 \{",
    "  a;",
    " }",
    "}",
    "interface e1",
    " b",
    "set interfaces e2 c",
  ]
  owners = ["", "e0", "e0", "e0", "", "e1", "e1", "e2"]
  kept = each(0..=lines.size)
  var expected = Map<Text, Text>()
  for at, owner in owners[..kept] {
    if owner != "" { expected.get_or_insert(owner, "").add("{lines[at]}\n") }
  }

  expect interface_blocks(lines[..kept].join("\n")) == expected
}

test "a brace that's lost or cut off is noticed" {
  whole = "interfaces \{\n e0 \{\n  unit 1 \{\n  }\n }\n e1 \{\n }\n}"
  following = each("", "\nsnmp \{\n a;\n}", "\n{whole}")
  expect not parse(whole + following).flaws.has(:unmatched_braces)

  at = each("interfaces \{".size..whole.size)
  expect parse(whole[..at] + following).flaws.has(:unmatched_braces)
  if whole[at] is '{' | '}' {
    expect parse(whole[..at] + whole[at + 1..] + following).flaws.has(:unmatched_braces)
  }
}

test "the hostname is found in each layout" {
  line = each("hostname r1", " sysname r1", "    host-name r1;", "set system host-name r1")
  expect hostname("!\n{line}\nhostname r2") == "r1"
}

expect hostname("interface e0\n description hostname r1") is none
expect hostname("banner motd ^C\nhostname changes need a ticket\n^C\nhostname r1") == "r1"

fn descriptions_of(text: Str) -> List<Text> {
  parsed = parse(text, with_descriptions: true)
  expect Dump { ..parsed, descriptions: Map() } == parse(text)

  var found = List<Text>()
  for name, spans in parsed.descriptions {
    block = parsed.blocks.get(name) else panic("a description is in no block")
    for span in spans { found.push("{name}:{block[span.start..span.end]}") }
  }

  found
}

test "a description runs from its line's first keyword to the end, except in braces" {
  (above, below) = each(
    ("interface e0\n ", "\n mtu 9"),
    ("interface e0\n service instance 1\n\t", "\r\n"),
    ("interface e0\n", "\nmtu 9\nexit"),
    ("interface e0\n", "\nmtu 9\n!"),
    ("interface e0 ", "\ninterface e0 mtu 9"),
    ("interface e0\n ! old ", ""),
    ("set interfaces e0 ", ""),
    ("set interfaces e0 unit 0 ", ""),
  )
  expect descriptions_of(decode("{above}description é; } # description b{below}"))
    == ["e0: é; } # description b"]
}

test "only the word itself begins a description" {
  word = each("descriptions", "port-description", "Description", "!description", "description:")
  expect descriptions_of("interface e0\n {word} a").is_empty()
  expect descriptions_of("interface e0\n {word} a description\tb") == ["e0:\tb"]
}

test "in braces, a description ends with its statement" {
  after = each("", " # b", " ## description b", " /* b */", " /* b\nc */", " mtu 9;", " unit 1;")
  expect descriptions_of("interfaces \{\n e0 \{\n  description \"a; } #\";{after}\n }\n}")
    == [`e0: "a; } #"`]
}

test "statements that share a line have their own descriptions" {
  expect descriptions_of(`interfaces { e0 { description a; unit 1 { description b } } } # c`)
    == ["e0: a", "e0.1: b "]
}

test "a description in a comment of Junos's, or one that's cut short, ends with its line" {
  text = [
    `interfaces {`,
    `  /* description a`,
    `     b */`,
    `  e0 {`,
    `    mtu 9; /* c`,
    `    description d; e`,
    `    */`,
    `    description "f; g`,
  ]
  expect descriptions_of(text.join("\n")) == ["e0: a", "e0: d; e", `e0: "f; g`]
}

test "an interface that's declared twice has the descriptions of both, and no others" {
  text = "interface e0\n description a\nrouter bgp 1\n description b\ninterface e0\n description"
  expect descriptions_of(text) == ["e0: a", "e0:"]
}

table Fragment | text: Str {
  keyword      | " description "
  word         | "é"
  opening      | " unit 1 \{"
  closing      | `}`
  semicolon    | ";"
  quote        | `"`
  hash         | "#"
  comment      | "/*"
  uncomment    | "*/"
  newline      | "\n"
}

test "however a dump is damaged, a description is on one line, after its keyword" (
  drawn: List<Fragment>,
) {
  for above in ["interface e0\n a", "set interfaces e0 a", "interfaces \{\n e0 \{"] {
    text = above + drawn.map(fragment => fragment.text).join("")
    for found in descriptions_of(text) {
      description = found.cut(':').1 else panic("it has no name")
      expect not description.has('\n') and text.contains("description{description}")
    }
  }
}
