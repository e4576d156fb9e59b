// Saving the table and the report, and what's left when that fails.
import server/scenarios { CommandResult, read_file, run_command, start_command, write_file }
import server/scenarios { check_all_or_nothing, check_concurrent, main_host, set_disk_fault }
import ../main {
  command, counts, header, last_report, last_table, refusal, report, saving, with_dumps_and_ids,
  with_one_link,
}

const nx_links = "{header}NX-1001,bergen.cfg,Gi0/1,oslo.cfg,Gi0/1\n"

const nx_problems = """
  flagged      NX-2040: bergen.cfg Gi0/2, bergen.cfg Gi0/3, oslo.cfg Gi0/2
  single       NX-3005: oslo.cfg Gi0/2
  never found  NX-4000
  several IDs  oslo.cfg Gi0/2: NX-2040, NX-3005
  """

const nx_counts = counts(nx_problems, interfaces: 6, linked: 1)

// Runs a test's commands on a machine whose two devices give `nx_links` and `nx_problems`.
fn with_each_kind_of_problem(scene: fn()) {
  bergen = """
    hostname bergen
    !
    interface Gi0/1
     description to oslo NX-1001
    !
    interface Gi0/2
     description NX-2040
    !
    interface Gi0/3
     description NX-2040
    !
    interface Gi0/4
     description cid nx 3005
    !

    """
  oslo = """
    hostname oslo
    !
    interface Gi0/1
     description to bergen NX-1001
    !
    interface Gi0/2
     description NX-2040 NX-3005
    !

    """
  ids = "NX-1001\nNX-2040\nNX-3005\nNX-4000\n"
  with_dumps_and_ids([("bergen.cfg", bergen), ("oslo.cfg", oslo)], ids, scene)
}

test "a run that has IDs and interfaces but no links replaces the table" with scenarios {
  with_dumps_and_ids([("a.cfg", "interface Gi0/1\n")], "K-1\n", () => {
    write_file("links.csv", last_table)
    expect run_command(command)
      == CommandResult { stdout: report("never found  K-1", interfaces: 1, linked: 0) }
    expect read_file("links.csv") == header
  })
}

test "an --out below a file is output that can't be written" with scenarios {
  with_one_link(() => {
    expect run_command("configs ids -o ids/links.csv")
      == refusal(3, "can't save the link table: \"ids/links.csv\": it isn't a folder")
  })
}

test "whatever fails, the table is the old one or the new one" with scenarios {
  with_one_link(() => {
    write_file("links.csv", "old")
    check_all_or_nothing(command)
  })
}

test "two runs at once act as if one ran after the other" with scenarios {
  with_one_link(() => check_concurrent(command, "configs/site ids -o links.csv"))
}

test "--report saves the report without the warnings, and prints just the counts" with scenarios {
  whole = report(nx_problems, interfaces: 6, linked: 1)
  stderr = "circuit-links: warning: notes.txt has no interface blocks\n"
  with_each_kind_of_problem(() => {
    write_file("configs/notes.txt", "ask the carrier\n")
    expect run_command(saving) == CommandResult { stdout: nx_counts, stderr }
    expect read_file("links.csv") == nx_links
    expect run_command(command) == CommandResult { stdout: whole, stderr }
    expect read_file("links.csv") == nx_links
    expect read_file("report.txt") == whole
  })
}

test "a report with near misses replaces a longer one, and its two rows are printed"
    with scenarios {
  near_miss = "near miss    NX-3005: bergen.cfg Gi0/4 has \"nx 3005\"\n"
  all_counts = counts(near_miss + nx_problems, interfaces: 6, linked: 1, correctable: 1)
  with_each_kind_of_problem(() => {
    write_file("report.txt", last_report)
    expect run_command("{saving} --near-misses") == CommandResult { stdout: all_counts }
    expect read_file("links.csv") == nx_links
    printed = run_command("{command} --near-misses").stdout
    expect printed.contains(near_miss)
    expect read_file("report.txt") == printed
  })
}

test "with no problems, the saved report has only the counts" with scenarios {
  whole = counts("", interfaces: 2, linked: 1)
  bergen = "hostname bergen\n!\ninterface Gi0/1\n description to oslo NX-1001\n!\n"
  oslo = "hostname oslo\n!\ninterface Gi0/1\n description to bergen NX-1001\n!\n"
  with_dumps_and_ids([("bergen.cfg", bergen), ("oslo.cfg", oslo)], "NX-1001\n", () => {
    expect run_command(saving) == CommandResult { stdout: whole }
    expect read_file("report.txt") == whole
  })
}

test "a run that's refused, or can't save its table, keeps the last report" with scenarios {
  with_each_kind_of_problem(() => {
    write_file("report.txt", last_report)
    expect run_command("configs ids -o missing/links.csv --report report.txt")
      == refusal(3, "can't save the link table: \"missing/links.csv\": no such file or folder")
    expect read_file("report.txt") == last_report
    write_file("ids", "\n")
    expect run_command(saving) == refusal(2, "ids has no IDs")
    expect read_file("report.txt") == last_report
  })
}

test "if the report can't be saved, the new table stays and nothing is printed" with scenarios {
  (path, reason) = each(
    ("missing/report.txt", "no such file or folder"),
    ("ids/report.txt", "it isn't a folder"),
    ("links.csv/report.txt", "it isn't a folder"),
    ("reports", "it's a folder"),
    ("locked/old", "access is denied"),
    ("locked/new", "access is denied"),
  )
  with_each_kind_of_problem(() => {
    write_file("reports/old", "")
    write_file("locked/old", "")
    main_host().edit_disk(disk => disk.denied.push("locked"))
    expect run_command("{command} --report {path}")
      == refusal(3, "can't save the report: \"{path}\": {reason}")
    expect read_file("links.csv") == nx_links
  })
}

test "a refusal, or a table that can't be saved, comes before a fault in the report's path"
    with scenarios {
  with_one_link(() => {
    write_file("locked/old", "")
    write_file("empty/.keep", "")
    main_host().edit_disk(disk => disk.denied.push("locked"))
    option = "--report {each("missing/x", "ids/x", "locked/old")}"
    expect run_command("empty ids -o links.csv {option}") == refusal(2, "empty has no interfaces")
    expect run_command("configs ids -o x/links.csv {option}")
      == refusal(3, "can't save the link table: \"x/links.csv\": no such file or folder")
  })
}

// The two files aren't replaced as one, so the table is up to date from the start.
test "whatever fails, the report is the old one or the new one" with scenarios {
  with_each_kind_of_problem(() => {
    write_file("links.csv", nx_links)
    write_file("report.txt", last_report)
    check_all_or_nothing(saving)
  })
}

test "a failing disk leaves no new report without its table, and no counts without their report"
    with scenarios {
  with_each_kind_of_problem(() => {
    whole = run_command(command).stdout
    var outcomes = Set<(Int, Text, Text?, Text?)>()
    for changes in 0..20 {
      write_file("links.csv", last_table)
      write_file("report.txt", last_report)
      set_disk_fault(:error_after(changes), optional: true)
      result = run_command(saving)
      set_disk_fault(:ok)
      outcomes.add(
        (result.exit_code, result.stdout, read_file("links.csv"), read_file("report.txt"))
      )
    }

    // A save also fails if its file is in place but can't be synced.
    expect outcomes.keys() == [
      (3, "", some(last_table), some(last_report)),
      (3, "", some(nx_links), some(last_report)),
      (3, "", some(nx_links), some(whole)),
      (0, nx_counts, some(nx_links), some(whole)),
    ]
  })
}

test "of two runs at once that save one report, each prints its own counts" with scenarios {
  with_one_link(() => check_concurrent(saving, "configs/site ids -o site.csv --report report.txt"))
}

test "the report is saved even if nobody reads the counts" with scenarios {
  with_each_kind_of_problem(() => {
    process = start_command(saving)
    process.close_output()
    expect process.wait_for_exit(1m) == 141
    expect read_file("report.txt") == run_command(command).stdout
  })
}
