// What --near-misses adds to the report.
import server/scenarios { CommandResult, read_file, run_command, write_file }
import ../main { command, header, report, with_dumps_and_ids }

pub fn without_near_misses(printed: Str) -> Text {
  lines = printed.split_inclusive('\n')
  lines[..lines.size - 2].filter(line => not line.starts_with("near miss    ")).join("")
}

// Checks the whole output with --near-misses, and that the run differs in nothing else without it.
fn check_near_misses(arguments: Str, links: Str, printed: Str) {
  expect run_command("{arguments} --near-misses") == CommandResult { stdout: printed }
  expect read_file("links.csv") == header + links
  write_file("links.csv", "old")
  expect run_command(arguments) == CommandResult { stdout: without_near_misses(printed) }
  expect read_file("links.csv") == header + links
}

test "near misses come below their ID's line, and only if they're asked for" with scenarios {
  bergen = """
    interface Gi0/1
     description WAN OGYX/123456/ZYO to oslo
    !
    interface Gi0/2
     description ATT DHEC.654321.ATI
    !
    interface Gi0/3
     description NX-1001
    !

    """
  oslo = """
    interface Gi0/1
     description WAN OGYX/123456//ZYO to bergen
    !
    interface Gi0/2
     description att dhec 654321 ati
    !
    interface Gi0/3
     description NX-1001
    !

    """
  problems = """
    single       OGYX/123456//ZYO: oslo.cfg Gi0/1
    near miss    OGYX/123456//ZYO: bergen.cfg Gi0/1 has "OGYX/123456/ZYO"
    never found  DHEC.654321..ATI
    near miss    DHEC.654321..ATI: bergen.cfg Gi0/2 has "DHEC.654321.ATI"
    near miss    DHEC.654321..ATI: oslo.cfg Gi0/2 has "dhec 654321 ati"
    never found  NX-1002
    """
  printed = report(problems, interfaces: 6, linked: 1, correctable: 2)
  ids = "NX-1001\nDHEC.654321..ATI\nOGYX/123456//ZYO\nNX-1002\n"
  with_dumps_and_ids([("bergen.cfg", bergen), ("oslo.cfg", oslo)], ids, () => {
    check_near_misses(command, links: "NX-1001,bergen.cfg,Gi0/3,oslo.cfg,Gi0/3\n", printed: printed)
  })
}

test "a near miss is quoted with what runs on from it" with scenarios {
  r1 = """
    interface Gi0/1
     description CID-NX-1001 primary
    !
    interface Gi0/2
     description [NX-1002/Oslo]
    !
    interface Gi0/3
     description NX-lOO3
    !
    interface Gi0/4
     description NX-10041 and xNX-1004, NX-1040, NX-104
    !
    interface Gi0/5
     description ordered-for-the-new-data-centre-nx1005-until-the-old-ring-is-gone
    !

    """
  problems = """
    never found  NX-1001
    near miss    NX-1001: r1.cfg Gi0/1 has "CID-NX-1001"
    never found  NX-1002
    near miss    NX-1002: r1.cfg Gi0/2 has "NX-1002/Oslo"
    never found  NX-1003
    near miss    NX-1003: r1.cfg Gi0/3 has "NX-lOO3"
    never found  NX-1004
    never found  NX-1005
    near miss    NX-1005: r1.cfg Gi0/5 has "the-new-data-centre-nx1005-until-the-old-ring-"
    """
  printed = report(problems, interfaces: 5, linked: 0, correctable: 0)
  ids = "NX-1001\nNX-1002\nNX-1003\nNX-1004\nNX-1005\n"
  with_dumps_and_ids([("r1.cfg", r1)], ids, () => {
    check_near_misses(command, links: "", printed: printed)
  })
}

test "a stretch within a found mention or a longer stretch is no near miss" with scenarios {
  r1 = """
    interface Gi0/1
     description NX-200-2
    !
    interface Gi0/2
     description nx-200-2
    !
    interface Gi0/3
     description NX-200.2
    !
    interface Gi0/4
     description nx 200 spare
    !

    """
  r2 = """
    interface Gi0/1
     description AB-3004
    !
    interface Gi0/2
     description ab3004
    !

    """
  problems = """
    single       NX-200: r1.cfg Gi0/3
    near miss    NX-200: r1.cfg Gi0/4 has "nx 200"
    single       NX-200-2: r1.cfg Gi0/1
    near miss    NX-200-2: r1.cfg Gi0/2 has "nx-200-2"
    near miss    NX-200-2: r1.cfg Gi0/3 has "NX-200.2"
    single       AB-3004: r2.cfg Gi0/1
    near miss    AB-3004: r2.cfg Gi0/2 has "ab3004"
    never found  AB-300-4
    near miss    AB-300-4: r2.cfg Gi0/2 has "ab3004"
    """
  printed = report(problems, interfaces: 6, linked: 0, correctable: 2)
  ids = "NX-200\nNX-200-2\nAB-3004\nAB-300-4\n"
  with_dumps_and_ids([("r1.cfg", r1), ("r2.cfg", r2)], ids, () => {
    check_near_misses(command, links: "", printed: printed)
  })
}

test "only descriptions are searched, each alone, and only for IDs that are long enough"
    with scenarios {
  r1 = """
    interface Gi0/1
     description uplink
     ip address 10.0.1.23 255.255.255.0
     service-policy output QOS-NX-2001
    !
    interface Gi0/2
     description 100 123
    !
    interface Gi0/3
     description NX
     description 2001
    !
    interface Gi0/4
     description k-234, k-2345
    !
    router bgp 1
     description nx-2001

    """
  problems = """
    never found  100123
    near miss    100123: r1.cfg Gi0/2 has "100 123"
    never found  NX-2001
    never found  K-234
    never found  K-2345
    near miss    K-2345: r1.cfg Gi0/4 has "k-2345"
    """
  printed = report(problems, interfaces: 4, linked: 0, correctable: 0)
  ids = "100123\nNX-2001\nK-234\nK-2345\n"
  with_dumps_and_ids([("r1.cfg", r1)], ids, () => {
    check_near_misses(command, links: "", printed: printed)
  })
}

test "an ID gets no near miss if it's linked or flagged, or where it's found" with scenarios {
  r1 = """
    interface Gi0/1
     description NX-3001
    !
    interface Gi0/2
     description NX-3002
    !
    interface Gi0/3
     description NX-3003 (was nx3003)
    !
    interface Gi0/4
     description NX-3004
    !
    interface Gi0/5
     description nx-3001, nx-3002
    !

    """
  r2 = """
    interface Gi0/1
     description NX-3001
    !
    interface Gi0/2
     description NX-3002
    !
    interface Gi0/3
     description nx_3004, NX 3004, nx-3005
    !

    """
  r3 = """
    interface Gi0/1
     description NX-3002
    !
    interface Gi0/2
     description NX3004
    !

    """
  problems = """
    flagged      NX-3002: r1.cfg Gi0/2, r2.cfg Gi0/2, r3.cfg Gi0/1
    single       NX-3003: r1.cfg Gi0/3
    single       NX-3004: r1.cfg Gi0/4
    near miss    NX-3004: r2.cfg Gi0/3 has "nx_3004"
    near miss    NX-3004: r3.cfg Gi0/2 has "NX3004"
    never found  NX-3005
    near miss    NX-3005: r2.cfg Gi0/3 has "nx-3005"
    """
  printed = report(problems, interfaces: 10, linked: 1, correctable: 0)
  ids = "NX-3001\nNX-3002\nNX-3003\nNX-3004\nNX-3005\n"
  with_dumps_and_ids([("r1.cfg", r1), ("r2.cfg", r2), ("r3.cfg", r3)], ids, () => {
    check_near_misses(command, links: "NX-3001,r1.cfg,Gi0/1,r2.cfg,Gi0/1\n", printed: printed)
  })
}

test "near misses are found in Junos and in the formal layout" with scenarios {
  a = """
    interfaces \{
        ge-0/0/0 \{
            description "NX-4001 NX-4002";
            unit 10 \{
                description "nx 4003";
            }
        }
    }

    """
  b = "set interfaces xe-1/0/0 unit 0 description \"NX–4001\"\n"
  xr = """
    interface Te0/0/0/1 description NX.4003
    interface Te0/0/0/1 mtu 9000
    interface Te0/0/0/2 description NX-4002é

    """
  problems = """
    single       NX-4001: a.conf ge-0/0/0
    near miss    NX-4001: b.conf xe-1/0/0 has "NX–4001"
    single       NX-4002: a.conf ge-0/0/0
    never found  NX-4003
    near miss    NX-4003: a.conf ge-0/0/0.10 has "nx 4003"
    near miss    NX-4003: xr.cfg Te0/0/0/1 has "NX.4003"
    several IDs  a.conf ge-0/0/0: NX-4001, NX-4002
    """
  printed = report(problems, interfaces: 5, linked: 0, correctable: 2)
  ids = "Site,CID\nOslo,NX-4001\nOslo,NX-4002\nBergen,NX-4003\n"
  with_dumps_and_ids([("a.conf", a), ("b.conf", b), ("xr.cfg", xr)], ids, () => {
    check_near_misses("{command} --column CID", links: "", printed: printed)
  })
}

test "the near misses are counted even if there are none" with scenarios {
  r1 = "interface Gi0/1\n description NX-5001\n!\n"
  r2 = "interface Gi0/1\n description NX-5001\n!\n"
  printed = report("", interfaces: 2, linked: 1, correctable: 0)
  ids = "NX-5001\n"
  with_dumps_and_ids([("r1.cfg", r1), ("r2.cfg", r2)], ids, () => {
    check_near_misses(command, links: "NX-5001,r1.cfg,Gi0/1,r2.cfg,Gi0/1\n", printed: printed)
  })
}
