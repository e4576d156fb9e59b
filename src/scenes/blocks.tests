// Where a Cisco-style block ends, and what it's named.
import server/scenarios { CommandResult, read_file, run_command }
import ../main { command, header, report, with_dumps_and_ids }

test "a port in IOS XR's formal layout isn't linked to itself" with scenarios {
  xr = """
    hostname xr
    interface Gi0/0/0/0
    interface Gi0/0/0/0 description K-1
    interface Gi0/0/0/0 service-policy output K-1
    interface Gi0/0/0/1 description to r2 K-2
    interface Gi0/0/0/1 ipv4 address 10.0.0.1 255.255.255.252
    interface Gi0/0/0/2.10 l2transport description K-3
    interface preconfigure Gi0/0/0/3 description K-4
    router bgp 1 neighbor 10.0.0.2 description K-5
    !
    end

    """
  r2 = "hostname r2\n!\ninterface Gi0/1\n description K-2\n!\n"
  with_dumps_and_ids([("xr.cfg", xr), ("r2.cfg", r2)], "K-1\nK-2\nK-3\nK-4\nK-5\n", () => {
    problems = """
      single       K-1: xr.cfg Gi0/0/0/0
      single       K-3: xr.cfg Gi0/0/0/2.10
      single       K-4: xr.cfg Gi0/0/0/3
      never found  K-5
      """
    expect run_command(command)
      == CommandResult { stdout: report(problems, interfaces: 5, linked: 1) }
    expect read_file("links.csv") == "{header}K-2,r2.cfg,Gi0/1,xr.cfg,Gi0/0/0/1\n"
  })
}

test "a name of several words stays whole, and a setting after one word is left out"
    with scenarios {
  r1 = """
    interface ethernet 1/1
     port-name K-1
    !
    interface range Gi0/1 - 4
     description K-2
    !
    interface Virtual-Template1 type tunnel
     description K-3
    !
    interface Serial0/0.1 point-to-point
     description K-4
    !

    """
  with_dumps_and_ids([("r1.cfg", r1)], "K-1\nK-2\nK-3\nK-4\n", () => {
    problems = """
      single       K-1: r1.cfg ethernet 1/1
      single       K-2: r1.cfg range Gi0/1 - 4
      single       K-3: r1.cfg Virtual-Template1
      single       K-4: r1.cfg Serial0/0.1
      """
    expect run_command(command)
      == CommandResult { stdout: report(problems, interfaces: 4, linked: 0) }
  })
}

test "in a dump that indents no block, a block needs no exit" with scenarios {
  a = """
    hostname a
    !
    interface Gi0/1
    description K-1
    ip address 10.0.0.1 255.255.255.252
    !
    interface Gi0/2
    description K-2
    interface Gi0/3
    ! moved in May
    description K-3
    #
    router bgp 1
    neighbor 10.0.0.2 description K-4
    !
    interface Gi0/4
    snmp-server location K-5
    end

    """
  b = "hostname b\n!\ninterface Gi0/1\n description K-1\n!\n"
  with_dumps_and_ids([("a.cfg", a), ("b.cfg", b)], "K-1\nK-2\nK-3\nK-4\nK-5\n", () => {
    problems = """
      single       K-2: a.cfg Gi0/2
      single       K-3: a.cfg Gi0/3
      never found  K-4
      never found  K-5
      """
    expect run_command(command)
      == CommandResult { stdout: report(problems, interfaces: 5, linked: 1) }
    expect read_file("links.csv") == "{header}K-1,a.cfg,Gi0/1,b.cfg,Gi0/1\n"
  })
}

test "a nested exit ends a block, and an indented dump's empty block stays empty" with scenarios {
  flat = """
    interface ethernet 1/1
    description K-1
    ip ospf
    area 0
    exit
    service-policy K-2
    exit

    """
  nexus = """
    interface Eth1/1
      description K-3

    interface Eth1/2

    ip route 0.0.0.0/0 10.0.0.1 name K-4
    !

    """
  with_dumps_and_ids([("flat.cfg", flat), ("nexus.cfg", nexus)], "K-1\nK-2\nK-3\nK-4\n", () => {
    problems = """
      single       K-1: flat.cfg ethernet 1/1
      single       K-3: nexus.cfg Eth1/1
      never found  K-2
      never found  K-4
      """
    expect run_command(command)
      == CommandResult { stdout: report(problems, interfaces: 3, linked: 0) }
  })
}
