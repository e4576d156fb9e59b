// Reading the inventory, as a list or as a table.
import server/scenarios { CommandResult, read_file, run_command, write_file }
import ../main {
  command, first_end, header, last_table, refusal, report, usual_links, with_dumps_and_ids,
  with_one_link,
}

test "the inventory can be a column of a table" with scenarios {
  with_one_link(() => {
    write_file("ids", "Site,Circuit ID\nOslo,AB-1\n")
    expect run_command("{command} --column 'circuit id'").stderr == ""
    expect read_file("links.csv") == usual_links
    expect run_command("{command} --column id")
      == refusal(2, "ids: the first row has no column named id")
    write_file("ids", "id\n\"AB-1\n")
    expect run_command("{command} --column id")
      == refusal(2, "ids: a quote isn't closed, on line 2")
  })
}

test "a tab beside a heading doesn't get a table refused" with scenarios {
  ids = "Site,\tCID\nOslo,NX-1001\nBergen,NX-1002\n"
  with_dumps_and_ids([("a.cfg", first_end), ("b.cfg", first_end)], ids, () => {
    expect run_command("{command} --column CID")
      == CommandResult { stdout: report("never found  NX-1002", interfaces: 2, linked: 1) }
  })
}

test "a table with a bad row is refused, and the last table stays" with scenarios {
  ids = "Site;CID\nOslo;NX-1001\nBergen;NX-1002;spare\n"
  with_dumps_and_ids([("a.cfg", first_end), ("north/b.cfg", first_end)], ids, () => {
    write_file("links.csv", header)
    expect run_command("{command} --column CID")
      == refusal(2, "ids: line 3 doesn't have as many cells as the first row")
    expect read_file("links.csv") == header
  })
}

// README.md gives this as a limit.
test "a tab-separated table with one named heading and a bad row is one column" with scenarios {
  with_dumps_and_ids([("a.cfg", first_end)], "CID\t\nNX-1001\tOslo\nNX-1002\n", () => {
    problems = "never found  NX-1001\u{fffd}Oslo\nnever found  NX-1002"
    expect run_command("{command} --column CID")
      == CommandResult { stdout: report(problems, interfaces: 1, linked: 0) }
  })
}

test "a table with bars can have commas in its cells, and IDs inside one another" with scenarios {
  a = """
    interface Gi0/1
     description AB-1.2
    !
    interface Gi0/2
     description AB-1, backup
    !
    interface Gi0/3
     description AB-123 AB-12/4
    !
    interface Gi0/4
     description AB.77
    !

    """
  rows = ["AB-1", "AB-1.2", "AB-12", "77", "AB.77", "AB-1"].map(id => "Storgata 1, Oslo|{id}\n")
  problems = """
    single       AB-1: a.cfg Gi0/2
    single       AB-1.2: a.cfg Gi0/1
    single       77: a.cfg Gi0/4
    single       AB.77: a.cfg Gi0/4
    never found  AB-12
    several IDs  a.cfg Gi0/4: 77, AB.77
    """
  with_dumps_and_ids([("a.cfg", a)], "Street, town| Circuit ID \n{rows.join("")}", () => {
    expect run_command("{command} --column 'circuit id'")
      == CommandResult { stdout: report(problems, interfaces: 4, linked: 0) }
  })
}

test "a placeholder in the inventory makes no link, and is in no count" with scenarios {
  a = "interface Gi0/1\n description Telia - NX-1001\n!\n"
    + "interface Gi0/2\n description spare - do not use\n!\n"
  b = "interface Gi0/1\n description NX-1001 — core\n!\n"
    + "interface Gi0/7\n description printer - floor 2 ?\n!\n"
  csv = "Site,CID\nOslo,NX-1001\nBodo,-\nAlta, ? \nMoss,—\nHamar,- -\nMolde,N/A\nVoss,Ø\n"
  (ids, option) = each((csv, "--column CID"), ("NX-1001\n-\n ? \n—\n- -\nN/A\nØ\n", ""))
  with_dumps_and_ids([("a.cfg", a), ("b.cfg", b)], ids, () => {
    problems = """
      never found  N/A
      never found  Ø
      """
    expect run_command("{command} {option}")
      == CommandResult { stdout: report(problems, interfaces: 4, linked: 1) }
    expect read_file("links.csv") == "{header}NX-1001,a.cfg,Gi0/1,b.cfg,Gi0/1\n"
  })
}

test "an inventory with no IDs is refused, and the last table stays" with scenarios {
  (ids, option) = each(("Site,CID\nOslo, \n", "--column CID"), (" \n", "--column CID"), ("", ""))
  with_dumps_and_ids([("a.cfg", each("interface Gi0/1\n description K-1\n", ""))], ids, () => {
    write_file("links.csv", last_table)
    expect run_command("{command} {option}") == refusal(2, "ids has no IDs")
    expect read_file("links.csv") == last_table
  })
}

test "an inventory of only placeholders has no IDs" with scenarios {
  (ids, option) = each(
    ("-\n?\n\0\0\0\0", ""),
    ("-\n?\n\0\0\0\0", "--column CID"),
    ("Site,CID\nOslo,-\n", "--column CID"),
  )
  with_dumps_and_ids([("a.cfg", first_end)], ids, () => {
    write_file("links.csv", last_table)
    expect run_command("{command} {option}") == refusal(2, "ids has no IDs")
    expect read_file("links.csv") == last_table
  })
}
