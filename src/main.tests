// These tests run the real main on a simulated machine. So do those in scenes/, which has a file
// for each subject, and shares the helpers here.
import server/scenarios { CommandResult, read_file, run_command, start_command, write_file }
import server/scenarios { main_host }

pub const command = "configs ids -o links.csv"
pub const saving = "{command} --report report.txt"
pub const header = "circuit_id,device_a,interface_a,device_b,interface_b\n"

// The table that a run saves in `with_one_link`.
pub const usual_links = "{header}AB-1,r1,e1,site/r2,e2\n"

// What an earlier run left behind.
pub const last_table = "{header}K-1,a.cfg,Gi0/1,b.cfg,Gi0/1\n"
pub const last_report = "never found  OLD-1\n".repeat(40)

// A dump with one end of NX-1001.
pub const first_end = "interface Gi0/1\n description NX-1001\n!\n"

// Runs a test's commands on a machine with just these dumps and this inventory.
pub fn with_dumps_and_ids(dumps: [(Str, Str)], ids: Str, scene: fn()) {
  scenarios.run(main, autostart: false, () => {
    for (name, text) in dumps { write_file("configs/{name}", text) }
    write_file("ids", ids)
    scene()
  })
}

// Runs a test's commands on a machine with two devices and a link between them.
pub fn with_one_link(scene: fn()) {
  files: List<(Str, [u8])> = [
    ("configs/r1", "interface e1\n description AB-1\n"),
    ("configs/site/r2", "interface e2\n description AB-1\n"),
    ("ids", "AB-1\n"),
  ]
  scenarios.run(main, autostart: false, files: files, scene)
}

pub fn refusal(exit_code: Int, message: Str) -> CommandResult {
  CommandResult { exit_code, stderr: "circuit-links: {message}\n" }
}

// Returns the report that has these problem lines. `correctable` is its last count with
// --near-misses, and none without.
pub fn report(problems: Str, interfaces: Int, linked: Int, correctable: Int? = none) -> Text {
  above = if problems.is_empty() { "" } else { "{problems}\n\n" }
  above + counts(problems, interfaces, linked, correctable)
}

// Returns just the table of counts that such a report ends with.
pub fn counts(problems: Str, interfaces: Int, linked: Int, correctable: Int? = none) -> Text {
  flagged = lines_of("flagged", problems).size
  single = lines_of("single", problems).size
  never_found = lines_of("never found", problems).size
  var rows: List<(Str, Int)> = [
    ("Interfaces searched", interfaces),
    ("IDs in the inventory", linked + flagged + single + never_found),
    ("  linked", linked),
    ("  flagged (on more than two interfaces)", flagged),
    ("  single (on only one)", single),
    ("  never found", never_found),
    ("Interfaces with several IDs", lines_of("several IDs", problems).size),
  ]
  if correctable is some(count) {
    mistyped = Set.of<Text>(lines_of("near miss", problems).map(line => "{line.cut(':').0}"))
    rows += [("IDs with near misses", mistyped.size), ("  with two ends if corrected", count)]
  }

  label_width = rows.map(row => row.0.size).max() else 0
  count_width = rows.map(row => "{row.1}".size).max() else 0
  rows
    .map(((label, count)) => {
      "{label.pad_end(label_width)}  {"{count}".pad_start(count_width)}\n"
    })
    .join("")
}

fn lines_of(kind: Str, problems: Str) -> List<Str> {
  problems.lines().filter(line => line.starts_with(kind))
}

// This is the one report that's typed out in full, as a user sees it.
test "a run saves the links and prints each kind of problem" with scenarios {
  with_one_link(() => {
    write_file("ids", "AB-1\nAB-12\nAB-123\nAB-2\nAB-1\n")
    write_file(
      "configs/r3",
      """
        interface e1
         description AB-12, again AB-12, was AB-2
        interface e2
         description AB-2
        interface e3
         description AB-2 and not AB-1234
        router bgp 1
         description AB-123
        """,
    )
    expect run_command(command) == CommandResult {
      stdout: """
        flagged      AB-2: r3 e1, r3 e2, r3 e3
        single       AB-12: r3 e1
        never found  AB-123
        several IDs  r3 e1: AB-12, AB-2

        Interfaces searched                      5
        IDs in the inventory                     4
          linked                                 1
          flagged (on more than two interfaces)  1
          single (on only one)                   1
          never found                            1
        Interfaces with several IDs              1

        """,
    }

    expect read_file("links.csv") == usual_links
  })
}

test "a run that fails says why, and keeps the old table" with scenarios {
  with_one_link(() => {
    write_file("links.csv", "old")
    expect run_command("x ids -o links.csv") == refusal(2, "\"x\": no such file or folder")
    expect run_command("configs x -o links.csv") == refusal(2, "\"x\": no such file or folder")
    expect run_command("configs ids").exit_code == 2
    expect run_command("configs ids -o x/links.csv")
      == refusal(3, "can't save the link table: \"x/links.csv\": no such file or folder")
    expect read_file("links.csv") == "old"
  })
}

test "a path that can't be used exits with 2 for an input, and 3 for the output" with scenarios {
  with_one_link(() => {
    write_file("locked/old", "")
    main_host().edit_disk(disk => disk.denied.push("locked"))
    path = each("missing/x", "ids/x", "ids/x/y", "locked/old", "locked/new")
    expect run_command("{path} ids -o links.csv").exit_code == 2
    expect run_command("configs {path} -o links.csv").exit_code == 2
    expect run_command("configs ids -o {path}").exit_code == 3
  })
}

test "a reader that goes away ends the tool with 141" with scenarios {
  with_one_link(() => {
    process = start_command(command)
    process.close_output()
    expect process.wait_for_exit(1m) == 141
  })
}
