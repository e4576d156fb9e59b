// These tests run the real main on a simulated machine.
import file_details
import system
import server/scenarios { CommandResult, read_file, run_command, start_command, write_file }
import server/scenarios { check_all_or_nothing, check_concurrent, main_host, set_disk_fault }
import ./network { Id, Layout, Network, spelled }

const command = "configs ids -o links.csv"
const header = "circuit_id,device_a,interface_a,device_b,interface_b\n"
const usual_links = "{header}AB-1,r1,e1,site/r2,e2\n"

// Runs a test's commands on a machine with two devices and a link between them.
fn with_tool(scene: fn()) {
  files: List<(Str, [u8])> = [
    ("configs/r1", "interface e1\n description AB-1\n"),
    ("configs/site/r2", "interface e2\n description AB-1\n"),
    ("ids", "AB-1\n"),
  ]
  scenarios.run(main, autostart: false, files: files, scene)
}

fn refusal(exit_code: Int, message: Str) -> CommandResult {
  CommandResult { exit_code, stderr: "circuit-links: {message}\n" }
}

test "a run saves the links and prints each kind of problem" with scenarios {
  with_tool(() => {
    write_file("ids", "AB-1\nAB-12\nAB-123\nAB-2\nAB-1\n")
    write_file(
      "configs/r3",
      """
        interface e1
         description AB-12, again AB-12, was AB-2
        interface e2
         description AB-2
        interface e3
         description AB-2 and not AB-1234
        router bgp 1
         description AB-123
        """,
    )
    expect run_command(command) == CommandResult {
      stdout: """
        flagged      AB-2: r3 e1, r3 e2, r3 e3
        single       AB-12: r3 e1
        never found  AB-123
        several IDs  r3 e1: AB-12, AB-2

        Interfaces searched                      5
        IDs in the inventory                     4
          linked                                 1
          flagged (on more than two interfaces)  1
          single (on only one)                   1
          never found                            1
        Interfaces with several IDs              1

        """,
    }

    expect read_file("links.csv") == usual_links
  })
}

// Runs a test's commands on a machine with just these dumps and this inventory.
fn with_inputs(dumps: [(Str, Str)], ids: Str, scene: fn()) {
  scenarios.run(main, autostart: false, () => {
    for (name, text) in dumps { write_file("configs/{name}", text) }
    write_file("ids", ids)
    scene()
  })
}

// The output of a run that flags nothing, and finds no interface with several IDs.
fn report(problem_lines: [Str], interfaces: Int, linked: Int) -> Text {
  single = problem_lines.count(line => line.starts_with("single"))
  """
    {problem_lines.join("\n")}

    Interfaces searched                      {interfaces}
    IDs in the inventory                     {linked + problem_lines.size}
      linked                                 {linked}
      flagged (on more than two interfaces)  0
      single (on only one)                   {single}
      never found                            {problem_lines.size - single}
    Interfaces with several IDs              0

    """
}

test "a port in IOS XR's formal layout isn't linked to itself" with scenarios {
  xr = """
    hostname xr
    interface Gi0/0/0/0
    interface Gi0/0/0/0 description K-1
    interface Gi0/0/0/0 service-policy output K-1
    interface Gi0/0/0/1 description to r2 K-2
    interface Gi0/0/0/1 ipv4 address 10.0.0.1 255.255.255.252
    interface Gi0/0/0/2.10 l2transport description K-3
    interface preconfigure Gi0/0/0/3 description K-4
    router bgp 1 neighbor 10.0.0.2 description K-5
    !
    end

    """
  r2 = "hostname r2\n!\ninterface Gi0/1\n description K-2\n!\n"
  with_inputs([("xr.cfg", xr), ("r2.cfg", r2)], "K-1\nK-2\nK-3\nK-4\nK-5\n", () => {
    problem_lines = [
      "single       K-1: xr.cfg Gi0/0/0/0",
      "single       K-3: xr.cfg Gi0/0/0/2.10",
      "single       K-4: xr.cfg Gi0/0/0/3",
      "never found  K-5",
    ]
    expect run_command(command)
      == CommandResult { stdout: report(problem_lines, interfaces: 5, linked: 1) }
    expect read_file("links.csv") == "{header}K-2,r2.cfg,Gi0/1,xr.cfg,Gi0/0/0/1\n"
  })
}

test "a name of several words stays whole, and a setting after one word is left out"
    with scenarios {
  r1 = """
    interface ethernet 1/1
     port-name K-1
    !
    interface range Gi0/1 - 4
     description K-2
    !
    interface Virtual-Template1 type tunnel
     description K-3
    !
    interface Serial0/0.1 point-to-point
     description K-4
    !

    """
  with_inputs([("r1.cfg", r1)], "K-1\nK-2\nK-3\nK-4\n", () => {
    problem_lines = [
      "single       K-1: r1.cfg ethernet 1/1",
      "single       K-2: r1.cfg range Gi0/1 - 4",
      "single       K-3: r1.cfg Virtual-Template1",
      "single       K-4: r1.cfg Serial0/0.1",
    ]
    expect run_command(command)
      == CommandResult { stdout: report(problem_lines, interfaces: 4, linked: 0) }
  })
}

test "in a dump that indents no block, a block needs no exit" with scenarios {
  a = """
    hostname a
    !
    interface Gi0/1
    description K-1
    ip address 10.0.0.1 255.255.255.252
    !
    interface Gi0/2
    description K-2
    interface Gi0/3
    ! moved in May
    description K-3
    #
    router bgp 1
    neighbor 10.0.0.2 description K-4
    !
    interface Gi0/4
    snmp-server location K-5
    end

    """
  b = "hostname b\n!\ninterface Gi0/1\n description K-1\n!\n"
  with_inputs([("a.cfg", a), ("b.cfg", b)], "K-1\nK-2\nK-3\nK-4\nK-5\n", () => {
    problem_lines = [
      "single       K-2: a.cfg Gi0/2",
      "single       K-3: a.cfg Gi0/3",
      "never found  K-4",
      "never found  K-5",
    ]
    expect run_command(command)
      == CommandResult { stdout: report(problem_lines, interfaces: 5, linked: 1) }
    expect read_file("links.csv") == "{header}K-1,a.cfg,Gi0/1,b.cfg,Gi0/1\n"
  })
}

test "a nested exit ends a block, and an indented dump's empty block stays empty" with scenarios {
  flat = """
    interface ethernet 1/1
    description K-1
    ip ospf
    area 0
    exit
    service-policy K-2
    exit

    """
  nexus = """
    interface Eth1/1
      description K-3

    interface Eth1/2

    ip route 0.0.0.0/0 10.0.0.1 name K-4
    !

    """
  with_inputs([("flat.cfg", flat), ("nexus.cfg", nexus)], "K-1\nK-2\nK-3\nK-4\n", () => {
    problem_lines = [
      "single       K-1: flat.cfg ethernet 1/1",
      "single       K-3: nexus.cfg Eth1/1",
      "never found  K-2",
      "never found  K-4",
    ]
    expect run_command(command)
      == CommandResult { stdout: report(problem_lines, interfaces: 3, linked: 0) }
  })
}

test "a banner that runs on over an interface gets a warning" with scenarios {
  (opening, closing) = each(
    ("banner motd ^C\nAuthorised use only", "banner login ^C\nWelcome\n^C"),
    ("banner motd * Authorised use only", "snmp-server contact *"),
  )
  hidden = "interface Gi0/1\n description K-1\n!"
  cut = "{opening}\n{hidden}\n{closing}\ninterface Gi0/2\n description K-2\n!\n"
  with_inputs([("cut.cfg", cut)], "K-1\nK-2\n", () => {
    problem_lines = ["single       K-2: cut.cfg Gi0/2", "never found  K-1"]
    expect run_command(command) == CommandResult {
      stdout: report(problem_lines, interfaces: 1, linked: 0),
      stderr: "circuit-links: warning: cut.cfg has an interface line inside a banner, "
        + "so interfaces may be missed\n",
    }
  })
}

test "two devices in one file are read as one, with a warning" with scenarios {
  ports = "!\ninterface Gi0/1\n description K-1\n!\nend\n"
  with_inputs([("two.cfg", "hostname a\n{ports}hostname b\n{ports}")], "K-1\n", () => {
    expect run_command(command) == CommandResult {
      stdout: report(["single       K-1: two.cfg Gi0/1"], interfaces: 1, linked: 0),
      stderr: "circuit-links: warning: two.cfg has more than one hostname, "
        + "but is read as one device\n",
    }
  })
}

const first_end = "interface Gi0/1\n description NX-1001\n!\n"

const one_link = """
  Interfaces searched                      2
  IDs in the inventory                     1
    linked                                 1
    flagged (on more than two interfaces)  0
    single (on only one)                   0
    never found                            0
  Interfaces with several IDs              0

  """

fn prompt_warning(device: Str) -> Text {
  "circuit-links: warning: {device} has a pager's prompt that isn't erased, "
    + "so an ID may go to the wrong interface\n"
}

test "a prompt of Junos's that isn't erased gets a warning" with scenarios {
  b = each(
    "set interfaces ge-0/0/1 description NX-1001\n---(more)---set interfaces ge-0/0/1 mtu 9000\n",
    """
      interfaces \{
          ge-0/0/1 \{
              description NX-1001;
      ---(more 7%)---        mtu 9000;
          }
      }

      """,
  )
  with_inputs([("a.cfg", first_end), ("b.conf", b)], "NX-1001\n", () => {
    expect run_command(command)
      == CommandResult { stdout: one_link, stderr: prompt_warning("b.conf") }
  })
}

test "Junos's and HP's prompts are ignored if they're erased or alone on a line" with scenarios {
  hp = "interface 1\n   untagged vlan 1\n"
    + "-- MORE --, next page: Space, next line: Enter, quit: Control-C"
    + "\u{1b}[24;1H\u{1b}[2K\u{1b}[24;1H   name \"NX-1001\"\n   exit\n"
  junos = """
    interfaces \{
        ge-0/0/1 \{
            vlan-tagging;
    ---(more 45%)---\r{" ".repeat(40)}\r        unit 10 \{
                description NX-1001;
            }
    ---(more 100%)---
            unit 20 \{
                description NX-1002;
            }
        }
    }

    """
  printed = """
    flagged      NX-1001: a.cfg Gi0/1, hp.cfg 1, j.conf ge-0/0/1.10
    single       NX-1002: j.conf ge-0/0/1.20

    Interfaces searched                      5
    IDs in the inventory                     2
      linked                                 0
      flagged (on more than two interfaces)  1
      single (on only one)                   1
      never found                            0
    Interfaces with several IDs              0

    """
  with_inputs(
    [("a.cfg", first_end), ("hp.cfg", hp), ("j.conf", junos)],
    "NX-1001\nNX-1002\n",
    () => {
      expect run_command(command) == CommandResult { stdout: printed }
    },
  )
}

test "a prompt that's erased with NULs, a shift-in or a cursor move hides nothing" with scenarios {
  c = "interface Gi0/1\n shutdown\n"
    + "<--- More --->\r\0              \r\0 description NX-1001\n!\n"
  d = "interface Ethernet1/1\n  mtu 9216\n"
    + "\u{1b}[7m--More--\u{1b}[m\u{f}\r\u{1b}[K  description NX-1002\n\n"
    + "interface Ethernet1/2\n  mtu 9216\n"
    + "\u{1b}[7m--More--\u{1b}[m\u{1b}[K  description NX-1003\n"
  e = "interface Ethernet1/1\n  mtu 9216\n\n"
    + "--More--\r        \u{1b}[8Dinterface Ethernet1/2\n  description NX-1004\n"
  a = "{first_end}interface Gi0/4\n description NX-1004\n!\n"
  printed = """
    flagged      NX-1001: a.cfg Gi0/1, b.cfg Gi0/1, c.cfg Gi0/1
    single       NX-1002: d.cfg Ethernet1/1
    single       NX-1003: d.cfg Ethernet1/2

    Interfaces searched                      8
    IDs in the inventory                     4
      linked                                 1
      flagged (on more than two interfaces)  1
      single (on only one)                   2
      never found                            0
    Interfaces with several IDs              0

    """
  dumps: List<(Str, Str)> = [
    ("a.cfg", a),
    ("b.cfg", first_end),
    ("c.cfg", c),
    ("d.cfg", d),
    ("e.cfg", e),
  ]
  with_inputs(dumps, "NX-1001\nNX-1002\nNX-1003\nNX-1004\n", () => {
    expect run_command(command) == CommandResult { stdout: printed }
    expect read_file("links.csv") == "{header}NX-1004,a.cfg,Gi0/4,e.cfg,Ethernet1/2\n"
  })
}

test "a prompt that's only blanked out gets a warning, even if it's highlighted" with scenarios {
  prompt = each("--More--", "\u{1b}[7m--More--\u{1b}[m")
  b = "interface Ethernet1/1\n  mtu 9216\n\n"
    + "{prompt}        interface Ethernet1/2\n  description NX-1001\n"
  with_inputs([("a.cfg", first_end), ("b.cfg", b)], "NX-1001\n", () => {
    expect run_command(command) == CommandResult {
      stdout: report(["single       NX-1001: a.cfg Gi0/1"], interfaces: 2, linked: 0),
      stderr: prompt_warning("b.cfg"),
    }
  })
}

// Checks the whole output with --near-misses, and that the run differs in nothing else without it.
fn check_near_misses(arguments: Str, links: Str, printed: Str) {
  expect run_command("{arguments} --near-misses") == CommandResult { stdout: printed }
  expect read_file("links.csv") == header + links
  write_file("links.csv", "old")
  expect run_command(arguments) == CommandResult { stdout: without_near_misses(printed) }
  expect read_file("links.csv") == header + links
}

fn without_near_misses(printed: Str) -> Text {
  lines = printed.split_inclusive('\n')
  lines[..lines.size - 2].filter(line => not line.starts_with("near miss    ")).join("")
}

test "near misses come below their ID's line, and only if they're asked for" with scenarios {
  bergen = """
    interface Gi0/1
     description WAN OGYX/123456/ZYO to oslo
    !
    interface Gi0/2
     description ATT DHEC.654321.ATI
    !
    interface Gi0/3
     description NX-1001
    !

    """
  oslo = """
    interface Gi0/1
     description WAN OGYX/123456//ZYO to bergen
    !
    interface Gi0/2
     description att dhec 654321 ati
    !
    interface Gi0/3
     description NX-1001
    !

    """
  printed = """
    single       OGYX/123456//ZYO: oslo.cfg Gi0/1
    near miss    OGYX/123456//ZYO: bergen.cfg Gi0/1 has "OGYX/123456/ZYO"
    never found  DHEC.654321..ATI
    near miss    DHEC.654321..ATI: bergen.cfg Gi0/2 has "DHEC.654321.ATI"
    near miss    DHEC.654321..ATI: oslo.cfg Gi0/2 has "dhec 654321 ati"
    never found  NX-1002

    Interfaces searched                      6
    IDs in the inventory                     4
      linked                                 1
      flagged (on more than two interfaces)  0
      single (on only one)                   1
      never found                            2
    Interfaces with several IDs              0
    IDs with near misses                     2
      with two ends if corrected             2

    """
  ids = "NX-1001\nDHEC.654321..ATI\nOGYX/123456//ZYO\nNX-1002\n"
  with_inputs([("bergen.cfg", bergen), ("oslo.cfg", oslo)], ids, () => {
    check_near_misses(command, links: "NX-1001,bergen.cfg,Gi0/3,oslo.cfg,Gi0/3\n", printed: printed)
  })
}

test "a near miss is quoted with what runs on from it" with scenarios {
  r1 = """
    interface Gi0/1
     description CID-NX-1001 primary
    !
    interface Gi0/2
     description [NX-1002/Oslo]
    !
    interface Gi0/3
     description NX-lOO3
    !
    interface Gi0/4
     description NX-10041 and xNX-1004, NX-1040, NX-104
    !
    interface Gi0/5
     description ordered-for-the-new-data-centre-nx1005-until-the-old-ring-is-gone
    !

    """
  printed = """
    never found  NX-1001
    near miss    NX-1001: r1.cfg Gi0/1 has "CID-NX-1001"
    never found  NX-1002
    near miss    NX-1002: r1.cfg Gi0/2 has "NX-1002/Oslo"
    never found  NX-1003
    near miss    NX-1003: r1.cfg Gi0/3 has "NX-lOO3"
    never found  NX-1004
    never found  NX-1005
    near miss    NX-1005: r1.cfg Gi0/5 has "the-new-data-centre-nx1005-until-the-old-ring-"

    Interfaces searched                      5
    IDs in the inventory                     5
      linked                                 0
      flagged (on more than two interfaces)  0
      single (on only one)                   0
      never found                            5
    Interfaces with several IDs              0
    IDs with near misses                     4
      with two ends if corrected             0

    """
  ids = "NX-1001\nNX-1002\nNX-1003\nNX-1004\nNX-1005\n"
  with_inputs([("r1.cfg", r1)], ids, () => {
    check_near_misses(command, links: "", printed: printed)
  })
}

test "a stretch within a found mention or a longer stretch is no near miss" with scenarios {
  r1 = """
    interface Gi0/1
     description NX-200-2
    !
    interface Gi0/2
     description nx-200-2
    !
    interface Gi0/3
     description NX-200.2
    !
    interface Gi0/4
     description nx 200 spare
    !

    """
  r2 = """
    interface Gi0/1
     description AB-3004
    !
    interface Gi0/2
     description ab3004
    !

    """
  printed = """
    single       NX-200: r1.cfg Gi0/3
    near miss    NX-200: r1.cfg Gi0/4 has "nx 200"
    single       NX-200-2: r1.cfg Gi0/1
    near miss    NX-200-2: r1.cfg Gi0/2 has "nx-200-2"
    near miss    NX-200-2: r1.cfg Gi0/3 has "NX-200.2"
    single       AB-3004: r2.cfg Gi0/1
    near miss    AB-3004: r2.cfg Gi0/2 has "ab3004"
    never found  AB-300-4
    near miss    AB-300-4: r2.cfg Gi0/2 has "ab3004"

    Interfaces searched                      6
    IDs in the inventory                     4
      linked                                 0
      flagged (on more than two interfaces)  0
      single (on only one)                   3
      never found                            1
    Interfaces with several IDs              0
    IDs with near misses                     4
      with two ends if corrected             2

    """
  ids = "NX-200\nNX-200-2\nAB-3004\nAB-300-4\n"
  with_inputs([("r1.cfg", r1), ("r2.cfg", r2)], ids, () => {
    check_near_misses(command, links: "", printed: printed)
  })
}

test "only descriptions are searched, each alone, and only for IDs that are long enough"
    with scenarios {
  r1 = """
    interface Gi0/1
     description uplink
     ip address 10.0.1.23 255.255.255.0
     service-policy output QOS-NX-2001
    !
    interface Gi0/2
     description 100 123
    !
    interface Gi0/3
     description NX
     description 2001
    !
    interface Gi0/4
     description k-234, k-2345
    !
    router bgp 1
     description nx-2001

    """
  printed = """
    never found  100123
    near miss    100123: r1.cfg Gi0/2 has "100 123"
    never found  NX-2001
    never found  K-234
    never found  K-2345
    near miss    K-2345: r1.cfg Gi0/4 has "k-2345"

    Interfaces searched                      4
    IDs in the inventory                     4
      linked                                 0
      flagged (on more than two interfaces)  0
      single (on only one)                   0
      never found                            4
    Interfaces with several IDs              0
    IDs with near misses                     2
      with two ends if corrected             0

    """
  ids = "100123\nNX-2001\nK-234\nK-2345\n"
  with_inputs([("r1.cfg", r1)], ids, () => {
    check_near_misses(command, links: "", printed: printed)
  })
}

test "an ID gets no near miss if it's linked or flagged, or where it's found" with scenarios {
  r1 = """
    interface Gi0/1
     description NX-3001
    !
    interface Gi0/2
     description NX-3002
    !
    interface Gi0/3
     description NX-3003 (was nx3003)
    !
    interface Gi0/4
     description NX-3004
    !
    interface Gi0/5
     description nx-3001, nx-3002
    !

    """
  r2 = """
    interface Gi0/1
     description NX-3001
    !
    interface Gi0/2
     description NX-3002
    !
    interface Gi0/3
     description nx_3004, NX 3004, nx-3005
    !

    """
  r3 = """
    interface Gi0/1
     description NX-3002
    !
    interface Gi0/2
     description NX3004
    !

    """
  printed = """
    flagged      NX-3002: r1.cfg Gi0/2, r2.cfg Gi0/2, r3.cfg Gi0/1
    single       NX-3003: r1.cfg Gi0/3
    single       NX-3004: r1.cfg Gi0/4
    near miss    NX-3004: r2.cfg Gi0/3 has "nx_3004"
    near miss    NX-3004: r3.cfg Gi0/2 has "NX3004"
    never found  NX-3005
    near miss    NX-3005: r2.cfg Gi0/3 has "nx-3005"

    Interfaces searched                      10
    IDs in the inventory                      5
      linked                                  1
      flagged (on more than two interfaces)   1
      single (on only one)                    2
      never found                             1
    Interfaces with several IDs               0
    IDs with near misses                      2
      with two ends if corrected              0

    """
  ids = "NX-3001\nNX-3002\nNX-3003\nNX-3004\nNX-3005\n"
  with_inputs([("r1.cfg", r1), ("r2.cfg", r2), ("r3.cfg", r3)], ids, () => {
    check_near_misses(command, links: "NX-3001,r1.cfg,Gi0/1,r2.cfg,Gi0/1\n", printed: printed)
  })
}

test "near misses are found in Junos and in the formal layout" with scenarios {
  a = """
    interfaces \{
        ge-0/0/0 \{
            description "NX-4001 NX-4002";
            unit 10 \{
                description "nx 4003";
            }
        }
    }

    """
  b = "set interfaces xe-1/0/0 unit 0 description \"NX–4001\"\n"
  xr = """
    interface Te0/0/0/1 description NX.4003
    interface Te0/0/0/1 mtu 9000
    interface Te0/0/0/2 description NX-4002é

    """
  printed = """
    single       NX-4001: a.conf ge-0/0/0
    near miss    NX-4001: b.conf xe-1/0/0 has "NX–4001"
    single       NX-4002: a.conf ge-0/0/0
    never found  NX-4003
    near miss    NX-4003: a.conf ge-0/0/0.10 has "nx 4003"
    near miss    NX-4003: xr.cfg Te0/0/0/1 has "NX.4003"
    several IDs  a.conf ge-0/0/0: NX-4001, NX-4002

    Interfaces searched                      5
    IDs in the inventory                     3
      linked                                 0
      flagged (on more than two interfaces)  0
      single (on only one)                   2
      never found                            1
    Interfaces with several IDs              1
    IDs with near misses                     2
      with two ends if corrected             2

    """
  ids = "Site,CID\nOslo,NX-4001\nOslo,NX-4002\nBergen,NX-4003\n"
  with_inputs([("a.conf", a), ("b.conf", b), ("xr.cfg", xr)], ids, () => {
    check_near_misses("{command} --column CID", links: "", printed: printed)
  })
}

test "the near misses are counted even if there are none" with scenarios {
  r1 = "interface Gi0/1\n description NX-5001\n!\n"
  r2 = "interface Gi0/1\n description NX-5001\n!\n"
  printed = """
    Interfaces searched                      2
    IDs in the inventory                     1
      linked                                 1
      flagged (on more than two interfaces)  0
      single (on only one)                   0
      never found                            0
    Interfaces with several IDs              0
    IDs with near misses                     0
      with two ends if corrected             0

    """
  ids = "NX-5001\n"
  with_inputs([("r1.cfg", r1), ("r2.cfg", r2)], ids, () => {
    check_near_misses(command, links: "NX-5001,r1.cfg,Gi0/1,r2.cfg,Gi0/1\n", printed: printed)
  })
}

data Port { device: Text, name: Text, ids: List<Id> }

// Works out the table, the problem lines and the counts from SPEC.md, one ID at a time.
fn modeled(ids: [Id], ports: [Port]) -> (Text, List<Text>, List<Int>) {
  var links = List<Text>(), flagged = List<Text>(), single = List<Text>(), missing = List<Text>()
  for id in ids {
    ends = ports.filter(port => port.ids.has(id))
    listed = "{spelled(id)}: {ends.map(end => "{end.device} {end.name}").join(", ")}"
    match ends {
      [] => missing.push("never found  {spelled(id)}")
      [_] => single.push("single       {listed}")
      [a, b] => links.push("{spelled(id)},{a.device},{a.name},{b.device},{b.name}\n")
      else => flagged.push("flagged      {listed}")
    }
  }

  var several = List<Text>()
  for port in ports {
    own = ids.filter(id => port.ids.has(id)).map(spelled)
    if own.size > 1 {
      several.push("several IDs  {port.device} {port.name}: {own.join(", ")}")
    }
  }

  counts = [ports.size, ids.size, links.size, flagged.size, single.size, missing.size, several.size]
  (header + links.join(""), flagged + single + missing + several, counts)
}

test "a drawn network gets a plain model's table and report" (
  devices: Network,
  first_layout: Layout,
  listed: List<Id>,
) with scenarios {
  scenarios.run(main, autostart: false, () => {
    write_file("ids", listed.map(spelled).join("\n"))
    write_file("configs/empty", "")
    var ports = List<Port>()
    for at, device in devices {
      layout = Layout.all[(Int(first_layout) + at) % Layout.all.size]
      write_file("configs/r{at}", device.dump(layout))
      for (name, ids) in device.planted() { ports.push(Port { device: "r{at}", name, ids }) }
    }

    write_file("links.csv", "old")
    result = run_command(command)
    if listed.is_empty() or ports.is_empty() {
      reason = if listed.is_empty() { "ids has no IDs" } else { "configs has no interfaces" }
      expect (result.exit_code, result.stdout) == (2, "")
      expect result.stderr.ends_with("circuit-links: {reason}\n")
      expect read_file("links.csv") == "old"
      return
    }

    (links, problem_lines, counts) = modeled(Set.of(listed).keys(), ports)
    lines = result.stdout.lines().filter(line => line != "")
    expect result.exit_code == 0
    expect read_file("links.csv") == links
    expect lines[..lines.size - counts.size].join("\n") == problem_lines.join("\n")
    expect lines.last_items(counts.size).filter_map(line => line.words().last()?.to_int()) == counts
  })
}

// The devices mistype their IDs or not, by turns. One that doesn't may still run an ID into a
// slash.
test "in a drawn network, --near-misses adds a model's lines and counts, and changes nothing else" (
  devices: Network,
  first_layout: Layout,
  listed: List<Id>,
) with scenarios {
  scenarios.run(main, autostart: false, () => {
    write_file("ids", listed.map(id => "WXYZ-{id}").join("\n"))
    write_file("configs/empty", "")
    var found = List<Id>(), near = List<(Id, Text)>()
    for at, device in devices {
      layout = Layout.all[(Int(first_layout) + at) % Layout.all.size]
      is_mistyped = at % 2 == 0
      prefix = if is_mistyped { "wxyz_" } else { "WXYZ-" }
      write_file("configs/r{at}", device.dump(layout).replace("AB-", prefix))
      planted = if is_mistyped { [] } else { device.planted() }
      for (_, ids) in planted { found += Set.of(ids).keys() }
      for (name, id, run_on) in device.described(layout) {
        if planted.any(((owner, ids)) => owner == name and ids.has(id)) { continue }
        near.push((id, "near miss    WXYZ-{id}: r{at} {name} has \"{prefix}{id}{run_on}\""))
      }
    }

    write_file("links.csv", "old")
    result = run_command("{command} --near-misses")
    table = read_file("links.csv")
    write_file("links.csv", "old")
    plain = run_command(command)
    expect read_file("links.csv") == table
    if plain.exit_code != 0 {
      expect result == plain
      return
    }

    expect plain == CommandResult { ..result, stdout: without_near_misses(result.stdout) }
    var expected = List<Text>(), ends = List<Int>()
    for line in plain.stdout.lines() {
      expected.push(line)
      id = listed.first_where(each => {
        line == "never found  WXYZ-{each}" or line.starts_with("single       WXYZ-{each}:")
      }) else continue

      own = near.filter(miss => miss.0 == id).map(miss => miss.1)
      expected += own
      if not own.is_empty() { ends.push(own.size + found.count(each => each == id)) }
    }

    lines = result.stdout.lines()
    expect lines[..lines.size - 2].join("\n") == expected.join("\n")
    expect lines.last_items(2).filter_map(line => line.words().last()?.to_int())
      == [ends.size, ends.count(count => count == 2)]
  })
}

test "hidden files and folders aren't dumps" with scenarios {
  with_tool(() => {
    for name in [".r1.swp", ".git/r1", "site/.r2"] {
      write_file("configs/{name}", "interface e9\n description AB-1\n")
    }

    expect run_command(command).stderr == ""
    expect read_file("links.csv") == usual_links
  })
}

test "files that aren't UTF-8 are searched too" with scenarios {
  with_tool(() => {
    write_file("ids", [0xff, 0xfe, 'A', 0, 'B', 0, '-', 0, '1', 0])
    write_file("configs/r1", concat(["interface e1\n description Z", [u8(0xfc)], "rich AB-1\n"]))
    expect run_command(command).stderr == ""
    expect read_file("links.csv") == usual_links
  })
}

test "the inventory can be a column of a table" with scenarios {
  with_tool(() => {
    write_file("ids", "Site,Circuit ID\nOslo,AB-1\n")
    expect run_command("{command} --column 'circuit id'").stderr == ""
    expect read_file("links.csv") == usual_links
    expect run_command("{command} --column id")
      == refusal(2, "ids: the first row has no column named id")
    write_file("ids", "id\n\"AB-1\n")
    expect run_command("{command} --column id")
      == refusal(2, "ids: a quote isn't closed, on line 2")
  })
}

test "a tab beside a heading doesn't get a table refused" with scenarios {
  ids = "Site,\tCID\nOslo,NX-1001\nBergen,NX-1002\n"
  with_inputs([("a.cfg", first_end), ("b.cfg", first_end)], ids, () => {
    expect run_command("{command} --column CID")
      == CommandResult { stdout: report(["never found  NX-1002"], interfaces: 2, linked: 1) }
  })
}

test "files that may make the results wrong get a warning" with scenarios {
  with_tool(() => {
    write_file("ids", "Oslo,AB-2\nAB-1\n")
    write_file("configs/notes", "AB-1")
    for name in ["r3", "r3.bak"] { write_file("configs/{name}", "hostname r3\ninterface e0\n") }
    write_file("configs/r4", "interfaces \{\n e0 \{\n")
    result = run_command(command)
    expect result.exit_code == 0
    expect result.stderr.lines() == [
      "circuit-links: warning: each line of ids is read as one ID; for a table, use --column",
      "circuit-links: warning: notes has no interface blocks",
      "circuit-links: warning: r3 and r3.bak both have the hostname r3, but count as two devices",
      "circuit-links: warning: r4 has braces that don't match, so some interfaces may be missed",
    ]
    expect read_file("links.csv") == usual_links
  })
}

test "an inventory that's kept among the dumps isn't one" with scenarios {
  with_tool(() => {
    write_file("configs/ids", "AB-1\n")
    expect run_command("configs configs/ids -o links.csv").stderr == ""
    expect read_file("links.csv") == usual_links
  })
}

test "a run that fails says why, and keeps the old table" with scenarios {
  with_tool(() => {
    write_file("links.csv", "old")
    expect run_command("x ids -o links.csv") == refusal(2, "\"x\": no such file or folder")
    expect run_command("configs x -o links.csv") == refusal(2, "\"x\": no such file or folder")
    expect run_command("configs ids").exit_code == 2
    expect run_command("configs ids -o x/links.csv")
      == refusal(3, "can't save the link table: \"x/links.csv\": no such file or folder")
    expect read_file("links.csv") == "old"
  })
}

const last_table = "{header}K-1,a.cfg,Gi0/1,b.cfg,Gi0/1\n"

test "an inventory with no IDs is refused, and the last table stays" with scenarios {
  (ids, option) = each(("Site,CID\nOslo, \n", "--column CID"), (" \n", "--column CID"), ("", ""))
  with_inputs([("a.cfg", each("interface Gi0/1\n description K-1\n", ""))], ids, () => {
    write_file("links.csv", last_table)
    expect run_command("{command} {option}") == refusal(2, "ids has no IDs")
    expect read_file("links.csv") == last_table
  })
}

test "a placeholder in the inventory makes no link, and is in no count" with scenarios {
  a = "interface Gi0/1\n description Telia - NX-1001\n!\n"
    + "interface Gi0/2\n description spare - do not use\n!\n"
  b = "interface Gi0/1\n description NX-1001 — core\n!\n"
    + "interface Gi0/7\n description printer - floor 2 ?\n!\n"
  csv = "Site,CID\nOslo,NX-1001\nBodo,-\nAlta, ? \nMoss,—\nHamar,- -\nMolde,N/A\nVoss,Ø\n"
  (ids, option) = each((csv, "--column CID"), ("NX-1001\n-\n ? \n—\n- -\nN/A\nØ\n", ""))
  with_inputs([("a.cfg", a), ("b.cfg", b)], ids, () => {
    problem_lines = ["never found  N/A", "never found  Ø"]
    expect run_command("{command} {option}")
      == CommandResult { stdout: report(problem_lines, interfaces: 4, linked: 1) }
    expect read_file("links.csv") == "{header}NX-1001,a.cfg,Gi0/1,b.cfg,Gi0/1\n"
  })
}

test "an inventory of only placeholders has no IDs" with scenarios {
  (ids, option) = each(
    ("-\n?\n\0\0\0\0", ""),
    ("-\n?\n\0\0\0\0", "--column CID"),
    ("Site,CID\nOslo,-\n", "--column CID"),
  )
  with_inputs([("a.cfg", first_end)], ids, () => {
    write_file("links.csv", last_table)
    expect run_command("{command} {option}") == refusal(2, "ids has no IDs")
    expect read_file("links.csv") == last_table
  })
}

test "a folder with no interfaces is refused after its warnings" with scenarios {
  with_inputs([("a.cfg", ""), ("b.cfg", "% Authorization failed.\n")], "K-1\n", () => {
    write_file("links.csv", last_table)
    expect run_command(command) == CommandResult {
      exit_code: 2,
      stderr: """
        circuit-links: warning: a.cfg has no interface blocks
        circuit-links: warning: b.cfg has no interface blocks
        circuit-links: configs has no interfaces

        """,
    }

    expect read_file("links.csv") == last_table
  })
}

test "a run that has IDs and interfaces but no links replaces the table" with scenarios {
  with_inputs([("a.cfg", "interface Gi0/1\n")], "K-1\n", () => {
    write_file("links.csv", last_table)
    expect run_command(command)
      == CommandResult { stdout: report(["never found  K-1"], interfaces: 1, linked: 0) }
    expect read_file("links.csv") == header
  })
}

test "an --out below a file is output that can't be written" with scenarios {
  with_tool(() => {
    expect run_command("configs ids -o ids/links.csv")
      == refusal(3, "can't save the link table: \"ids/links.csv\": it isn't a folder")
  })
}

test "a path that can't be used exits with 2 for an input, and 3 for the output" with scenarios {
  with_tool(() => {
    write_file("locked/old", "")
    main_host().edit_disk(disk => disk.denied.push("locked"))
    path = each("missing/x", "ids/x", "ids/x/y", "locked/old", "locked/new")
    expect run_command("{path} ids -o links.csv").exit_code == 2
    expect run_command("configs {path} -o links.csv").exit_code == 2
    expect run_command("configs ids -o {path}").exit_code == 3
  })
}

test "a subfolder that can't be looked at fails the run" with scenarios {
  with_tool(() => {
    // Without this third interface, AB-1 would pass for a link.
    write_file("configs/locked/r3", "interface e3\n description AB-1\n")
    write_file("links.csv", "old")
    main_host().edit_disk(disk => disk.denied.push("configs/locked"))
    expect run_command(command) == refusal(2, "\"configs\": access is denied")
    expect read_file("links.csv") == "old"
  })
}

test "the table can't replace an input, or go among the dumps" with scenarios {
  with_tool(() => {
    for out in [
      "ids", "./ids", "configs/r1", "configs/site/../r1", "configs/site/links.csv",
      "configs/.links.csv",
    ] {
      expect run_command("configs ids -o {out}")
        == refusal(2, "--out can't be the inventory, or be among the dumps")
    }

    expect read_file("ids") == "AB-1\n"
    expect read_file("configs/r1") == "interface e1\n description AB-1\n"
  })
}

test "whatever fails, the table is the old one or the new one" with scenarios {
  with_tool(() => {
    write_file("links.csv", "old")
    check_all_or_nothing(command)
  })
}

test "two runs at once act as if one ran after the other" with scenarios {
  with_tool(() => check_concurrent(command, "configs/site ids -o links.csv"))
}

test "a reader that goes away ends the tool with 141" with scenarios {
  with_tool(() => {
    process = start_command(command)
    process.close_output()
    expect process.wait_for_exit(1m) == 141
  })
}

const saving = "{command} --report report.txt"
const last_report = "never found  OLD-1\n".repeat(40)
const nx_links = "{header}NX-1001,bergen.cfg,Gi0/1,oslo.cfg,Gi0/1\n"
const nx_counts = """
  Interfaces searched                      6
  IDs in the inventory                     4
    linked                                 1
    flagged (on more than two interfaces)  1
    single (on only one)                   1
    never found                            1
  Interfaces with several IDs              1

  """

// Runs a test's commands on a machine whose two devices have each kind of problem.
fn with_problems(scene: fn()) {
  bergen = """
    hostname bergen
    !
    interface Gi0/1
     description to oslo NX-1001
    !
    interface Gi0/2
     description NX-2040
    !
    interface Gi0/3
     description NX-2040
    !
    interface Gi0/4
     description cid nx 3005
    !

    """
  oslo = """
    hostname oslo
    !
    interface Gi0/1
     description to bergen NX-1001
    !
    interface Gi0/2
     description NX-2040 NX-3005
    !

    """
  ids = "NX-1001\nNX-2040\nNX-3005\nNX-4000\n"
  with_inputs([("bergen.cfg", bergen), ("oslo.cfg", oslo)], ids, scene)
}

test "--report saves the report without the warnings, and prints just the counts" with scenarios {
  problem_lines = """
    flagged      NX-2040: bergen.cfg Gi0/2, bergen.cfg Gi0/3, oslo.cfg Gi0/2
    single       NX-3005: oslo.cfg Gi0/2
    never found  NX-4000
    several IDs  oslo.cfg Gi0/2: NX-2040, NX-3005

    """
  whole = "{problem_lines}\n{nx_counts}"
  stderr = "circuit-links: warning: notes.txt has no interface blocks\n"
  with_problems(() => {
    write_file("configs/notes.txt", "ask the carrier\n")
    expect run_command(saving) == CommandResult { stdout: nx_counts, stderr }
    expect read_file("links.csv") == nx_links
    expect run_command(command) == CommandResult { stdout: whole, stderr }
    expect read_file("links.csv") == nx_links
    expect read_file("report.txt") == whole
  })
}

test "a report with near misses replaces a longer one, and its two rows are printed"
    with scenarios {
  rows = """
    IDs with near misses                     1
      with two ends if corrected             1

    """
  with_problems(() => {
    write_file("report.txt", last_report)
    expect run_command("{saving} --near-misses") == CommandResult { stdout: nx_counts + rows }
    expect read_file("links.csv") == nx_links
    printed = run_command("{command} --near-misses").stdout
    expect printed.contains("near miss    NX-3005: bergen.cfg Gi0/4 has \"nx 3005\"\n")
    expect read_file("report.txt") == printed
  })
}

test "with no problems, the saved report has only the counts" with scenarios {
  counts = """
    Interfaces searched                      2
    IDs in the inventory                     1
      linked                                 1
      flagged (on more than two interfaces)  0
      single (on only one)                   0
      never found                            0
    Interfaces with several IDs              0

    """
  bergen = "hostname bergen\n!\ninterface Gi0/1\n description to oslo NX-1001\n!\n"
  oslo = "hostname oslo\n!\ninterface Gi0/1\n description to bergen NX-1001\n!\n"
  with_inputs([("bergen.cfg", bergen), ("oslo.cfg", oslo)], "NX-1001\n", () => {
    expect run_command(saving) == CommandResult { stdout: counts }
    expect read_file("report.txt") == counts
  })
}

test "a run that's refused, or can't save its table, keeps the last report" with scenarios {
  with_problems(() => {
    write_file("report.txt", last_report)
    expect run_command("configs ids -o missing/links.csv --report report.txt")
      == refusal(3, "can't save the link table: \"missing/links.csv\": no such file or folder")
    expect read_file("report.txt") == last_report
    write_file("ids", "\n")
    expect run_command(saving) == refusal(2, "ids has no IDs")
    expect read_file("report.txt") == last_report
  })
}

test "if the report can't be saved, the new table stays and nothing is printed" with scenarios {
  (path, reason) = each(
    ("missing/report.txt", "no such file or folder"),
    ("ids/report.txt", "it isn't a folder"),
    ("links.csv/report.txt", "it isn't a folder"),
    ("reports", "it's a folder"),
    ("locked/old", "access is denied"),
    ("locked/new", "access is denied"),
  )
  with_problems(() => {
    write_file("reports/old", "")
    write_file("locked/old", "")
    main_host().edit_disk(disk => disk.denied.push("locked"))
    expect run_command("{command} --report {path}")
      == refusal(3, "can't save the report: \"{path}\": {reason}")
    expect read_file("links.csv") == nx_links
  })
}

test "a refusal, or a table that can't be saved, comes before a fault in the report's path"
    with scenarios {
  with_tool(() => {
    write_file("locked/old", "")
    write_file("empty/.keep", "")
    main_host().edit_disk(disk => disk.denied.push("locked"))
    option = "--report {each("missing/x", "ids/x", "locked/old")}"
    expect run_command("empty ids -o links.csv {option}") == refusal(2, "empty has no interfaces")
    expect run_command("configs ids -o x/links.csv {option}")
      == refusal(3, "can't save the link table: \"x/links.csv\": no such file or folder")
  })
}

test "the report can't replace an input, or go among the dumps" with scenarios {
  with_tool(() => {
    write_file("links.csv", "old")
    for path in [
      "ids", "./ids", "configs/r1", "configs/site/../r1", "configs/site/report.txt",
      "configs/.report.txt",
    ] {
      expect run_command("{command} --report {path}")
        == refusal(2, "--report can't be the inventory, or be among the dumps")
    }

    expect read_file("ids") == "AB-1\n"
    expect read_file("configs/r1") == "interface e1\n description AB-1\n"
    expect read_file("configs/site/report.txt") is none
    expect read_file("links.csv") == "old"
  })
}

test "the report can't replace the table, even one that isn't saved yet" with scenarios {
  last: Text? = each(none, some(last_table))
  with_tool(() => {
    if last is some(text) { write_file("links.csv", text) }
    for path in ["links.csv", "./links.csv", "configs/../links.csv"] {
      expect run_command("{command} --report {path}")
        == refusal(2, "--report and --out can't be the same file")
    }

    expect read_file("links.csv") == last
  })
}

test "in a drawn network, --report saves what's printed without it, and prints its counts" (
  devices: Network,
  layout: Layout,
  listed: List<Id>,
  has_near_misses: Bool,
) with scenarios {
  scenarios.run(main, autostart: false, () => {
    write_file("ids", listed.map(id => "WXYZ-{id}").join("\n"))
    write_file("configs/empty", "")
    for at, device in devices {
      write_file("configs/r{at}", device.dump(layout).replace("AB-", "WXYZ-"))
    }

    option = if has_near_misses { "--near-misses" } else { "" }
    write_file("links.csv", "old")
    plain = run_command("{command} {option}")
    table = read_file("links.csv")
    write_file("links.csv", "old")
    write_file("report.txt", last_report)
    result = run_command("{saving} {option}")
    counts =
      plain.stdout.split_inclusive('\n').last_items(if has_near_misses { 9 } else { 7 }).join("")
    expect result == CommandResult { ..plain, stdout: counts }
    expect read_file("links.csv") == table
    expect read_file("report.txt") == if plain.exit_code == 0 { plain.stdout } else { last_report }
  })
}

// The two files aren't replaced as one, so the table is up to date from the start.
test "whatever fails, the report is the old one or the new one" with scenarios {
  with_problems(() => {
    write_file("links.csv", nx_links)
    write_file("report.txt", last_report)
    check_all_or_nothing(saving)
  })
}

test "a failing disk leaves no new report without its table, and no counts without their report"
    with scenarios {
  with_problems(() => {
    whole = run_command(command).stdout
    var outcomes = Set<(Int, Text, Text?, Text?)>()
    for changes in 0..20 {
      write_file("links.csv", last_table)
      write_file("report.txt", last_report)
      set_disk_fault(:error_after(changes), optional: true)
      result = run_command(saving)
      set_disk_fault(:ok)
      outcomes.add(
        (result.exit_code, result.stdout, read_file("links.csv"), read_file("report.txt"))
      )
    }

    // A save also fails if its file is in place but can't be synced.
    expect outcomes.keys() == [
      (3, "", some(last_table), some(last_report)),
      (3, "", some(nx_links), some(last_report)),
      (3, "", some(nx_links), some(whole)),
      (0, nx_counts, some(nx_links), some(whole)),
    ]
  })
}

test "of two runs at once that save one report, each prints its own counts" with scenarios {
  with_tool(() => check_concurrent(saving, "configs/site ids -o site.csv --report report.txt"))
}

test "the report is saved even if nobody reads the counts" with scenarios {
  with_problems(() => {
    process = start_command(saving)
    process.close_output()
    expect process.wait_for_exit(1m) == 141
    expect read_file("report.txt") == run_command(command).stdout
  })
}

fn make_link(at: Str, target: Str) {
  main_host().edit_disk(disk => {
    with Fs, Disk, FileInfo, FileControl = edit disk {
      file_details.make_symlink(system.any_path(target), system.any_path(at)) catch e {
        panic("can't make the link: {e}")
      }
    }
  })
}

const stored_dump = "interface e3\n description AB-1\n"

test "no output is saved through a link that's among the dumps" with scenarios {
  with_tool(() => {
    write_file("store/z", stored_dump)
    write_file("links.csv", "old")
    make_link("configs/z", "../store/z")
    make_link("configs/site/.all", "../../store")
    make_link("configs/loop", "loop")
    make_link("to-z", "configs/z")
    make_link("to-link", "to-z")
    make_link("to-all", "configs/site/.all")
    for path in [
      "configs/z", "configs/site/.all/z", "configs/site/.all/new", "configs/site/.all/../new",
      "to-z", "to-link", "to-all/z", "to-link/x", "configs/loop",
    ] {
      expect run_command("configs ids -o {path}")
        == refusal(2, "--out can't be the inventory, or be among the dumps")
      expect run_command("{command} --report {path}")
        == refusal(2, "--report can't be the inventory, or be among the dumps")
    }

    expect read_file("store/z") == stored_dump
    expect read_file("store/new") is none and read_file("new") is none
    expect read_file("links.csv") == "old"
    expect run_command("configs ids -o configs/../links.csv").exit_code == 0
    expect read_file("links.csv") == usual_links
  })
}

// The places on a disk with drawn links. Those that can be a link say how to get back to the top.
table Place   | path: Str         | top: Str? {
  dumps       | "configs"         | none
  site        | "configs/site"    | none
  store       | "store"           | none
  stored      | "store/z"         | none
  among_dumps | "configs/a"       | ".."
  hidden      | "configs/site/.b" | "../.."
  in_store    | "store/c"         | ".."
  beside      | "d"               | "."
}

table Step | text: Str {
  up       | ".."
  stay     | "."
  dump     | "z"
  link     | "a"
  other    | "c"
  unused   | "new"
}

type Steps = List<Step> where it.size <= 2

data Route { is_absolute: Bool, place: Place, steps: Steps }

fn Route.written(self, top: Str) -> Text {
  start = if @is_absolute { "/here" } else { top }
  "{start}/{@place.path}" + @steps.map(step => "/{step.text}").join("")
}

// Returns a run's exit code, and the files that it changed.
fn saved_by(arguments: Str, links: [(Text, Text)]) -> (Int, List<Text>) {
  var outcome = (0, List<Text>())
  with_tool(() => {
    write_file("store/z", stored_dump)
    for (at, target) in links { make_link(at, target) }
    before = main_host().edit_disk(disk => disk.files)
    exit_code = run_command(arguments).exit_code
    after = main_host().edit_disk(disk => disk.files)
    outcome = (exit_code, after.keys().filter(name => after.get(name) != before.get(name)))
  })

  outcome
}

// A path that needs a link among the dumps can't be saved to once that link is gone. Any other path
// doesn't depend on it.
test "links among the dumps never change what's saved, except to have the run refused" (
  targets: [Route; 4],
  steps: Steps,
  is_absolute: Bool,
  is_report: Bool,
) with scenarios {
  places = Place.all.filter(place => place.top is not none)
  var links = List<(Text, Text)>()
  for at, place in places {
    links.push((place.path, targets[at].written(place.top else ".")))
  }

  other_links = links.filter(((at, _)) => not at.starts_with("configs/"))
  for place in places {
    path = Route { is_absolute, place, steps }.written(".")
    arguments = if is_report { "{command} --report {path}" } else { "configs ids -o {path}" }
    (outcome, without) = (saved_by(arguments, links), saved_by(arguments, other_links))
    expect outcome == without or (outcome == (2, []) and without.0 != 0)
    expect outcome.1.all(name => not name.starts_with("configs/"))
  }
}
