// Whole runs on dumps that have a pager's prompts.
import server/scenarios { CommandResult, read_file, run_command }
import ../main { command, first_end, header, report, with_dumps_and_ids }

fn prompt_warning(device: Str) -> Text {
  "circuit-links: warning: {device} has a pager's prompt that isn't erased, "
    + "so an ID may go to the wrong interface\n"
}

test "Junos's and HP's prompts are ignored if they're erased or alone on a line" with scenarios {
  hp = "interface 1\n   untagged vlan 1\n"
    + "-- MORE --, next page: Space, next line: Enter, quit: Control-C"
    + "\u{1b}[24;1H\u{1b}[2K\u{1b}[24;1H   name \"NX-1001\"\n   exit\n"
  junos = """
    interfaces \{
        ge-0/0/1 \{
            vlan-tagging;
    ---(more 45%)---\r{" ".repeat(40)}\r        unit 10 \{
                description NX-1001;
            }
    ---(more 100%)---
            unit 20 \{
                description NX-1002;
            }
        }
    }

    """
  problems = """
    flagged      NX-1001: a.cfg Gi0/1, hp.cfg 1, j.conf ge-0/0/1.10
    single       NX-1002: j.conf ge-0/0/1.20
    """
  printed = report(problems, interfaces: 5, linked: 0)
  with_dumps_and_ids(
    [("a.cfg", first_end), ("hp.cfg", hp), ("j.conf", junos)],
    "NX-1001\nNX-1002\n",
    () => {
      expect run_command(command) == CommandResult { stdout: printed }
    },
  )
}

test "a prompt that's erased with NULs, a shift-in or a cursor move hides nothing" with scenarios {
  c = "interface Gi0/1\n shutdown\n"
    + "<--- More --->\r\0              \r\0 description NX-1001\n!\n"
  d = "interface Ethernet1/1\n  mtu 9216\n"
    + "\u{1b}[7m--More--\u{1b}[m\u{f}\r\u{1b}[K  description NX-1002\n\n"
    + "interface Ethernet1/2\n  mtu 9216\n"
    + "\u{1b}[7m--More--\u{1b}[m\u{1b}[K  description NX-1003\n"
  e = "interface Ethernet1/1\n  mtu 9216\n\n"
    + "--More--\r        \u{1b}[8Dinterface Ethernet1/2\n  description NX-1004\n"
  a = "{first_end}interface Gi0/4\n description NX-1004\n!\n"
  problems = """
    flagged      NX-1001: a.cfg Gi0/1, b.cfg Gi0/1, c.cfg Gi0/1
    single       NX-1002: d.cfg Ethernet1/1
    single       NX-1003: d.cfg Ethernet1/2
    """
  printed = report(problems, interfaces: 8, linked: 1)
  dumps: List<(Str, Str)> = [
    ("a.cfg", a),
    ("b.cfg", first_end),
    ("c.cfg", c),
    ("d.cfg", d),
    ("e.cfg", e),
  ]
  with_dumps_and_ids(dumps, "NX-1001\nNX-1002\nNX-1003\nNX-1004\n", () => {
    expect run_command(command) == CommandResult { stdout: printed }
    expect read_file("links.csv") == "{header}NX-1004,a.cfg,Gi0/4,e.cfg,Ethernet1/2\n"
  })
}

test "leading codes, backspaced words and each kind of line ending hide nothing" with scenarios {
  b = "interface Gi0/2\n mtu 9000\n--More-- or (q)uit{"\u{8}".repeat(18)} description NX-1002\n!\n"
  d = "interfaces \{\r\n    ge-0/0/4 \{\r\n        description NX-1004;\r\n    }\r\n}\r\n"
  dumps: List<(Str, Str)> = [
    ("a.cfg", "hostname a\n\u{1b}[m \u{1b}[K{first_end}"),
    ("b.cfg", b),
    (
      "c.cfg",
      "hostname c\r!\rinterface Gi0/3\r description NX-1003\r!\rrouter isis\r hostname dynamic\r",
    ),
    ("d.conf", d),
  ]
  problems = """
    single       NX-1001: a.cfg Gi0/1
    single       NX-1002: b.cfg Gi0/2
    single       NX-1003: c.cfg Gi0/3
    single       NX-1004: d.conf ge-0/0/4
    """
  with_dumps_and_ids(dumps, "NX-1001\r\nNX-1002\r\nNX-1003\r\nNX-1004\r\n", () => {
    expect run_command(command)
      == CommandResult { stdout: report(problems, interfaces: 4, linked: 0) }
  })
}

test "a prompt of Junos's that isn't erased gets a warning" with scenarios {
  b = each(
    "set interfaces ge-0/0/1 description NX-1001\n---(more)---set interfaces ge-0/0/1 mtu 9000\n",
    """
      interfaces \{
          ge-0/0/1 \{
              description NX-1001;
      ---(more 7%)---        mtu 9000;
          }
      }

      """,
  )
  with_dumps_and_ids([("a.cfg", first_end), ("b.conf", b)], "NX-1001\n", () => {
    expect run_command(command) == CommandResult {
      stdout: report("", interfaces: 2, linked: 1),
      stderr: prompt_warning("b.conf"),
    }
  })
}

test "a prompt that's only blanked out gets a warning, even if it's highlighted" with scenarios {
  prompt = each("--More--", "\u{1b}[7m--More--\u{1b}[m")
  b = "interface Ethernet1/1\n  mtu 9216\n\n"
    + "{prompt}        interface Ethernet1/2\n  description NX-1001\n"
  with_dumps_and_ids([("a.cfg", first_end), ("b.cfg", b)], "NX-1001\n", () => {
    expect run_command(command) == CommandResult {
      stdout: report("single       NX-1001: a.cfg Gi0/1", interfaces: 2, linked: 0),
      stderr: prompt_warning("b.cfg"),
    }
  })
}
