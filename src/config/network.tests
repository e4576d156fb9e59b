// Drawn networks, which know what each interface mentions and can be written out in each layout.
// Nothing here shares code with the parsers.
pub module

// There are few IDs, so that interfaces share them. WXYZ-1 is a prefix of WXYZ-10 and WXYZ-11.
pub type Id = Int where 0 <= it <= 11

// An ID needs five letters and digits to have near misses.
pub fn id_text(id: Id) -> Text { "WXYZ-{id}" }

// Turns each ID in the text into a near miss of itself.
pub fn mistyped(text: Str) -> Text { text.replace("WXYZ-", "wxyz_") }

pub type Layout = indented | flat | flat_without_exit | formal | braces | set_commands

// A line of an interface's block.
type Setting =
  | description(Id)
  | near_miss(Id)
  | nested(Id)
  | comment(Id)
  | remark(FreeText)
  | plain
  | blank

// What a dump has outside its interfaces. An ID in one of these is on no interface.
type Aside =
  | separator
  | comment(Id)
  | remark(FreeText)
  | global(Id)
  | section(Id)
  | banner(Delimiter, FreeText, Id)

pub type Delimiter = caret_c | control_c | hash | bang | quote | huawei | eof | asa

// What someone might type in a description or a comment, with the marks that mean something
// elsewhere.
type FreeText = List<Mark> where it.size <= 4

table Mark  | text: Str {
  word      | "a"
  semicolon | ";"
  opening   | `{`
  closing   | `}`
  quote     | `"`
  hash      | "#"
  comment   | "/*"
  uncomment | "*/"
}

fn typed(marks: FreeText) -> Text { marks.map(mark => mark.text).join(" ") }

fn quoted(text: Str) -> Text { "\"{text.replace(`"`, `\"`)}\"" }

type Settings = List<Setting> where it.size <= 4
type Asides = List<Aside> where it.size <= 3

// A unit is a subinterface of the last port before it. Only braces have annotations, so the other
// layouts write one as a description.
data Interface { above: Asides, is_unit: Bool, annotation: Id?, settings: Settings }
type Interfaces = List<Interface> where it.size <= 5

// What a terminal's pager leaves at the start of a line, at each page.
data Pager { prompt: Prompt, is_highlighted: Bool, eraser: Eraser }

pub type Prompt = cisco | nexus | asa | huawei | junos | junos_at(percent: u8) | hp

pub table Prompt.text(self) -> Text {
  :cisco             => " --More-- "
  :nexus             => "--More--"
  :asa               => "<--- More --->"
  :huawei            => "  ---- More ----"
  :junos             => "---(more)---"
  :junos_at(percent) => "---(more {percent}%)---"
  :hp                => "-- MORE --, next page: Space, next line: Enter, quit: Control-C"
}

table Eraser    | codes: Str {
  backspaces    | "\u{8}\u{8}\u{8}   \u{8}\u{8}\u{8}"
  returns       | "\r          \r"
  cursor_moves  | "\u{1b}[42D      \u{1b}[42D"
  line_clearing | "\r\u{1b}[K"
  positioning   | "\u{1b}[24;1H\u{1b}[2K\u{1b}[24;1H\u{1b}[1;24r\u{1b}[24;1H"
  line_break    | "\n"
}

fn Pager.leftover(self) -> Text {
  (on, off) = if @is_highlighted { ("\u{1b}[7m", "\u{1b}[27m") } else { ("", "") }
  "{on}{@prompt.text()}{off}{@eraser.codes}"
}

// In a remarked dump, each brace of the interfaces has a tag or a comment beside it.
pub data Device {
  interfaces: Interfaces,
  below: Asides,
  has_crlf: Bool,
  is_remarked: Bool,
  pager: Pager?,
}

pub type Network = List<Device> where it.size <= 4

// Returns each interface's name, with the IDs that were put on it.
pub fn Device.planted(self) -> List<(Text, List<Id>)> {
  range_of(@interfaces.size).map(at => (@name(at), @interfaces[at].ids()))
}

// Returns each interface's name and each ID in its descriptions, with what runs on from the first.
pub fn Device.described(self, layout: Layout) -> List<(Text, Id, Text)> {
  var described = List<(Text, Id, Text)>()
  for at, interface in @interfaces {
    var run_ons = Map<Id, Text>()
    for setting in if layout is :braces { interface.settings } else { interface.all_settings() } {
      match setting {
        :description(id) | :nested(id) => _ = run_ons.get_or_insert(id, "")
        :near_miss(id) => _ = run_ons.get_or_insert(id, "/2")
        :comment(_) | :remark(_) | :plain | :blank => {}
      }
    }

    for id, run_on in run_ons { described.push((@name(at), id, run_on)) }
  }

  described
}

// Whether a banner has a line that would declare an interface outside it. Each drawn banner has
// one, but an ASA puts its heading before every line.
pub fn Device.has_interface_in_banner(self, layout: Layout) -> Bool {
  @asides().any(aside => {
    aside is :banner(delimiter, _, _) and (delimiter != :asa or layout is :braces | :set_commands)
  })
}

fn Device.asides(self) -> List<Aside> {
  @interfaces.flat_map(interface => interface.above) + @below
}

fn range_of(size: Int) -> List<Int> { List.filled_by(size, at => at) }

fn Interface.all_settings(self) -> List<Setting> {
  if @annotation is some(id) { [Setting.description(id)] + @settings } else { @settings }
}

fn Interface.ids(self) -> List<Id> {
  @all_settings().filter_map(setting => match setting {
    :description(id) | :nested(id) | :comment(id) => some(id)
    :near_miss(_) | :remark(_) | :plain | :blank => none
  })
}

fn Device.is_unit(self, at: Int) -> Bool { at > 0 and @interfaces[at].is_unit }

fn Device.port(self, at: Int) -> Text {
  if @is_unit(at) { @port(at - 1) } else { "ge-0/0/{at}" }
}

fn Device.name(self, at: Int) -> Text {
  if @is_unit(at) { "{@port(at)}.{at}" } else { @port(at) }
}

pub fn Device.dump(self, layout: Layout) -> Text {
  lines = match layout {
    :indented => @cisco_lines(indent: " ", closing: if @has_settings() { none } else { "!" })
    :flat => @cisco_lines(indent: "", closing: "exit")
    :flat_without_exit => @cisco_lines(indent: "", closing: "!")
    :formal => @formal_lines()
    :braces => @brace_lines()
    :set_commands => @set_lines()
  }

  var paged = List<Text>()
  for at, line in lines.join("\n").lines() {
    paged.push(if @pager is some(pager) and at % 3 == 2 { pager.leftover() + line } else { line })
  }

  paged.join(if @has_crlf { "\r\n" } else { "\n" })
}

// A dump with no settings has nothing to indent, so its blocks run on until they're closed.
fn Device.has_settings(self) -> Bool {
  @interfaces.any(interface => interface.all_settings().any(setting => setting != :blank))
}

fn Device.cisco_lines(self, indent: Str, closing: Str?) -> List<Text> {
  var lines = List<Text>()
  for at, interface in @interfaces {
    lines += interface.above.map(cisco_aside)
    lines.push("interface {@name(at)}")
    lines += interface.all_settings().map(setting => cisco_setting(setting, indent))
    if closing is some(line) { lines.push(line) }
  }

  lines + @below.map(cisco_aside)
}

// IOS XR's formal layout declares the interface again for each setting.
fn Device.formal_lines(self) -> List<Text> {
  var lines = List<Text>()
  for at, interface in @interfaces {
    declaration = if @is_unit(at) {
      "interface {@name(at)} l2transport"
    } else {
      "interface {@name(at)}"
    }

    lines += interface.above.map(cisco_aside)
    lines += [declaration, "interface preconfigure {@name(at)} no shutdown"]
    lines += interface.all_settings().map(setting => match setting {
      :comment(_) | :blank => cisco_setting(setting, " ")
      else => declaration + cisco_setting(setting, " ")
    })
  }

  lines + @below.map(cisco_aside)
}

fn cisco_setting(setting: Setting, indent: Str) -> Text {
  match setting {
    :description(id) => "{indent}description interface to [{id_text(id)}] # \{"
    :near_miss(id) => "{indent}description {id_text(id)}/2 x{id_text(id)}"
    :nested(id) => "{indent}service instance 1\n{indent}{indent}description {id_text(id)}"
    :comment(id) => "! moved to {id_text(id)}\n{indent}no shutdown"
    :remark(marks) => "{indent}description {typed(marks)}"
    :plain => "{indent}mtu 9000"
    :blank => ""
  }
}

fn cisco_aside(aside: Aside) -> Text {
  match aside {
    :separator => "!"
    :comment(id) => "! was {id_text(id)}"
    :remark(marks) => "! note {typed(marks)}"
    :global(id) => "snmp-server location {id_text(id)}"
    :section(id) =>
      "router isis\n hostname dynamic\n interface ge-0/0/0\n  description {id_text(id)}"
    :banner(delimiter, marks, id) => cisco_banner(delimiter, banner_text(marks, id))
  }
}

// Free text that could pass for settings in each layout.
fn lookalikes(id: Id) -> Text {
  [
    "description {id_text(id)}",
    "exit",
    "hostname {id_text(id)}",
    "interface ge-0/0/0",
    " description {id_text(id)}",
    "set interfaces ge-0/0/0 description {id_text(id)}",
    "}",
    "interfaces \{",
    "  ge-0/0/9 \{",
  ].join("\n")
}

fn banner_text(marks: FreeText, id: Id) -> Text { "a {typed(marks)}\n{lookalikes(id)}" }

pub fn cisco_banner(delimiter: Delimiter, text: Str) -> Text {
  match delimiter {
    :caret_c => "banner motd ^CC\n^_^\n{text}\n^C"
    :control_c => "banner login \u{3}Keep out\n{text}\u{3}"
    :hash => "banner exec #\n{text.replace("#", "")}\n#"
    :bang => "banner motd !\n{text}\n!"
    :quote => "banner motd {quoted("Keep out\n{text}")}"
    :huawei => "#\n header shell information %\n{text}\n%"
    :eof => "banner login\n{text}\nEOF"
    // A setting follows, since a second `banner motd` would be the same text as one more line.
    :asa => text.lines().map(line => "banner motd {line}\n").join("") + "ftp mode passive"
  }
}

// Only comments can stand between ports, so other asides go above the whole section.
fn Device.brace_lines(self) -> List<Text> {
  var above = List<Text>(), ports = List<Text>()
  for at, interface in @interfaces {
    is_unit = @is_unit(at)
    for aside in interface.above {
      if aside is :comment(id) and not is_unit {
        ports.push("    # ge-0/0/8 \{ description {id_text(id)};")
      } else {
        above.push(brace_aside(aside))
      }
    }

    indent = if is_unit { "        " } else { "    " }
    if interface.annotation is some(id) { ports.push("{indent}/* To\n{id_text(id)} \{\n}\n*/") }
    ports.push(indent + @opening(if is_unit { "unit {at}" } else { @port(at) }))
    ports += interface.settings.map(setting => "{indent}    {brace_setting(setting, is_unit)}")
    if is_unit { ports.push(indent + @closing()) }
    if at + 1 == @interfaces.size or not @is_unit(at + 1) { ports.push("    {@closing()}") }
  }

  above + [@opening("interfaces")] + ports + [@closing()] + @below.map(brace_aside)
}

fn Device.opening(self, heading: Str) -> Text {
  if @is_remarked { "inactive: {heading} \{ ## Warning: 'unit' }" } else { "{heading} \{" }
}

fn Device.closing(self) -> Text {
  if @is_remarked { "} /* \" \{ */" } else { "}" }
}

fn brace_setting(setting: Setting, is_unit: Bool) -> Text {
  match setting {
    :description(id) => "description \"} unit 7 [{id_text(id)}] # \{\";"
    :near_miss(id) => "description \"{id_text(id)}/2 x{id_text(id)}\";"
    :nested(id) => "{inner_section(is_unit)} \{\n          description {id_text(id)};\n        }"
    :comment(id) => "# moved to {id_text(id)} \{"
    :remark(marks) => "description {quoted(typed(marks))}; /* a\n}\n*/ # {typed(marks)}"
    :plain => "mtu 9000;"
    :blank => ""
  }
}

fn inner_section(is_unit: Bool) -> Text {
  if is_unit { "family inet" } else { "unit 0" }
}

fn brace_aside(aside: Aside) -> Text {
  match aside {
    :separator => ""
    :comment(id) => "/* Was:\n{lookalikes(id)}\n*/"
    :remark(marks) => "# {typed(marks)}"
    :global(id) => "version {id_text(id)};"
    :banner(_, marks, id) =>
      "system \{\n login \{\n  message {quoted(banner_text(marks, id))};\n }\n}"
    :section(id) =>
      "groups \{\n interfaces \{\n  ge-0/0/0 \{\n   description {id_text(id)};\n  }\n }\n}"
  }
}

fn Device.set_lines(self) -> List<Text> {
  var lines = List<Text>()
  for at, interface in @interfaces {
    path = "set interfaces {@port(at)}" + if @is_unit(at) { " unit {at}" } else { "" }
    lines += interface.above.map(set_aside)
    lines.push("{path} enable")
    lines += interface.all_settings().map(setting => match setting {
      :description(id) => "{path} description \"unit 7 [{id_text(id)}] #\""
      :near_miss(id) => "{path} description \"{id_text(id)}/2 x{id_text(id)}\""
      :nested(id) => "{path} {inner_section(@is_unit(at))} description {id_text(id)}"
      :comment(id) => "{path} enable # moved to {id_text(id)}"
      :remark(marks) => "{path} description {quoted(typed(marks))}"
      :plain => "{path} mtu 9000"
      :blank => ""
    })
  }

  lines + @below.map(set_aside)
}

fn set_aside(aside: Aside) -> Text {
  match aside {
    :separator => ""
    :comment(id) => "# set interfaces ge-0/0/0 description {id_text(id)}"
    :remark(marks) => "# {typed(marks)}"
    :global(id) => "set snmp location {id_text(id)}"
    :banner(_, marks, id) => "set system login message {quoted(banner_text(marks, id))}"
    :section(id) => "set groups all interfaces ge-0/0/0 description {id_text(id)}"
  }
}
