// Which files are dumps, and which of them get a warning.
import server/scenarios { CommandResult, main_host, read_file, run_command, write_file }
import ../main {
  command, first_end, last_table, refusal, report, usual_links, with_dumps_and_ids, with_one_link,
}

test "hidden files and folders aren't dumps" with scenarios {
  with_one_link(() => {
    for name in [".r1.swp", ".git/r1", "site/.r2"] {
      write_file("configs/{name}", "interface e9\n description AB-1\n")
    }

    expect run_command(command).stderr == ""
    expect read_file("links.csv") == usual_links
  })
}

test "an inventory that's kept among the dumps isn't one" with scenarios {
  with_one_link(() => {
    write_file("configs/ids", "AB-1\n")
    expect run_command("configs configs/ids -o links.csv").stderr == ""
    expect read_file("links.csv") == usual_links
  })
}

test "files that aren't UTF-8 are searched too" with scenarios {
  with_one_link(() => {
    write_file("ids", [0xff, 0xfe, 'A', 0, 'B', 0, '-', 0, '1', 0])
    write_file("configs/r1", concat(["interface e1\n description Z", [u8(0xfc)], "rich AB-1\n"]))
    expect run_command(command).stderr == ""
    expect read_file("links.csv") == usual_links
  })
}

test "files that may make the results wrong get a warning" with scenarios {
  with_one_link(() => {
    write_file("ids", "Oslo,AB-2\nAB-1\n")
    write_file("configs/notes", "AB-1")
    for name in ["r3", "r3.bak"] { write_file("configs/{name}", "hostname r3\ninterface e0\n") }
    write_file("configs/r4", "interfaces \{\n e0 \{\n")
    result = run_command(command)
    expect result.exit_code == 0
    expect result.stderr.lines() == [
      "circuit-links: warning: each line of ids is read as one ID; for a table, use --column",
      "circuit-links: warning: notes has no interface blocks",
      "circuit-links: warning: r3 and r3.bak both have the hostname r3, but count as two devices",
      "circuit-links: warning: r4 has braces that don't match, so some interfaces may be missed",
    ]
    expect read_file("links.csv") == usual_links
  })
}

test "a device that's dumped in both of Junos's layouts gets a warning" with scenarios {
  braces = """
    system \{
        host-name r1;
    }
    interfaces \{
        ge-0/0/0 \{
            description NX-1001;
        }
    }

    """
  commands = "set system host-name r1\nset interfaces ge-0/0/0 description NX-1001\n"
  with_dumps_and_ids([("r1.conf", braces), ("r1.set", commands)], "NX-1001\n", () => {
    expect run_command(command) == CommandResult {
      stdout: report("", interfaces: 2, linked: 1),
      stderr: "circuit-links: warning: r1.conf and r1.set both have the hostname r1, "
        + "but count as two devices\n",
    }
  })
}

test "a dump that's cut short is searched, and a warning names it by its path" with scenarios {
  cut = """
    interfaces \{
        ge-0/0/0 \{
            description NX-1001;
        }
        ge-0/0/1 \{
            description NX-1002;

    """
  dumps: List<(Str, Str)> = [
    ("inv", "NX-1001\nNX-1002\n"),
    ("a.cfg", first_end),
    (".old/a.cfg", first_end),
    ("north/b.conf", cut),
  ]
  with_dumps_and_ids(dumps, "", () => {
    expect run_command("configs configs/inv -o links.csv") == CommandResult {
      stdout: report("single       NX-1002: north/b.conf ge-0/0/1", interfaces: 3, linked: 1),
      stderr: "circuit-links: warning: north/b.conf has braces that don't match, "
        + "so some interfaces may be missed\n",
    }
  })
}

test "a banner that runs on over an interface gets a warning" with scenarios {
  (opening, closing) = each(
    ("banner motd ^C\nAuthorised use only", "banner login ^C\nWelcome\n^C"),
    ("banner motd * Authorised use only", "snmp-server contact *"),
  )
  hidden = "interface Gi0/1\n description K-1\n!"
  cut = "{opening}\n{hidden}\n{closing}\ninterface Gi0/2\n description K-2\n!\n"
  with_dumps_and_ids([("cut.cfg", cut)], "K-1\nK-2\n", () => {
    problems = """
      single       K-2: cut.cfg Gi0/2
      never found  K-1
      """
    expect run_command(command) == CommandResult {
      stdout: report(problems, interfaces: 1, linked: 0),
      stderr: "circuit-links: warning: cut.cfg has an interface line inside a banner, "
        + "so interfaces may be missed\n",
    }
  })
}

test "two devices in one file are read as one, with a warning" with scenarios {
  ports = "!\ninterface Gi0/1\n description K-1\n!\nend\n"
  with_dumps_and_ids([("two.cfg", "hostname a\n{ports}hostname b\n{ports}")], "K-1\n", () => {
    expect run_command(command) == CommandResult {
      stdout: report("single       K-1: two.cfg Gi0/1", interfaces: 1, linked: 0),
      stderr: "circuit-links: warning: two.cfg has more than one hostname, "
        + "but is read as one device\n",
    }
  })
}

test "a folder with no interfaces is refused after its warnings" with scenarios {
  with_dumps_and_ids([("a.cfg", ""), ("b.cfg", "% Authorization failed.\n")], "K-1\n", () => {
    write_file("links.csv", last_table)
    expect run_command(command) == CommandResult {
      exit_code: 2,
      stderr: """
        circuit-links: warning: a.cfg has no interface blocks
        circuit-links: warning: b.cfg has no interface blocks
        circuit-links: configs has no interfaces

        """,
    }

    expect read_file("links.csv") == last_table
  })
}

test "a subfolder that can't be looked at fails the run" with scenarios {
  with_one_link(() => {
    // Without this third interface, AB-1 would pass for a link.
    write_file("configs/locked/r3", "interface e3\n description AB-1\n")
    write_file("links.csv", "old")
    main_host().edit_disk(disk => disk.denied.push("configs/locked"))
    expect run_command(command) == refusal(2, "\"configs\": access is denied")
    expect read_file("links.csv") == "old"
  })
}
