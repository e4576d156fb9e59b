// The paths that an output can't be saved to.
import file_details
import system
import server/scenarios { main_host, read_file, run_command, write_file }
import ../main { command, last_table, refusal, usual_links, with_one_link }

const stored_dump = "interface e3\n description AB-1\n"

fn make_link(at: Str, target: Str) {
  main_host().edit_disk(disk => {
    with Fs, Disk, FileInfo, FileControl = edit disk {
      file_details.make_symlink(system.any_path(target), system.any_path(at)) catch e {
        panic("can't make the link: {e}")
      }
    }
  })
}

test "the table can't replace an input, or go among the dumps" with scenarios {
  with_one_link(() => {
    for out in [
      "ids", "./ids", "configs/r1", "configs/site/../r1", "configs/site/links.csv",
      "configs/.links.csv",
    ] {
      expect run_command("configs ids -o {out}")
        == refusal(2, "--out can't be the inventory, or be among the dumps")
    }

    expect read_file("ids") == "AB-1\n"
    expect read_file("configs/r1") == "interface e1\n description AB-1\n"
  })
}

test "the report can't replace an input, or go among the dumps" with scenarios {
  with_one_link(() => {
    write_file("links.csv", "old")
    for path in [
      "ids", "./ids", "configs/r1", "configs/site/../r1", "configs/site/report.txt",
      "configs/.report.txt",
    ] {
      expect run_command("{command} --report {path}")
        == refusal(2, "--report can't be the inventory, or be among the dumps")
    }

    expect read_file("ids") == "AB-1\n"
    expect read_file("configs/r1") == "interface e1\n description AB-1\n"
    expect read_file("configs/site/report.txt") is none
    expect read_file("links.csv") == "old"
  })
}

test "the report can't replace the table, even one that isn't saved yet" with scenarios {
  last: Text? = each(none, some(last_table))
  with_one_link(() => {
    if last is some(text) { write_file("links.csv", text) }
    for path in ["links.csv", "./links.csv", "configs/../links.csv"] {
      expect run_command("{command} --report {path}")
        == refusal(2, "--report and --out can't be the same file")
    }

    expect read_file("links.csv") == last
  })
}

test "no output is saved through a link that's among the dumps" with scenarios {
  with_one_link(() => {
    write_file("store/z", stored_dump)
    write_file("links.csv", "old")
    make_link("configs/z", "../store/z")
    make_link("configs/site/.all", "../../store")
    make_link("configs/loop", "loop")
    make_link("to-z", "configs/z")
    make_link("to-link", "to-z")
    make_link("to-all", "configs/site/.all")
    for path in [
      "configs/z", "configs/site/.all/z", "configs/site/.all/new", "configs/site/.all/../new",
      "to-z", "to-link", "to-all/z", "to-link/x", "configs/loop",
    ] {
      expect run_command("configs ids -o {path}")
        == refusal(2, "--out can't be the inventory, or be among the dumps")
      expect run_command("{command} --report {path}")
        == refusal(2, "--report can't be the inventory, or be among the dumps")
    }

    expect read_file("store/z") == stored_dump
    expect read_file("store/new") is none and read_file("new") is none
    expect read_file("links.csv") == "old"
    expect run_command("configs ids -o configs/../links.csv").exit_code == 0
    expect read_file("links.csv") == usual_links
  })
}

// README.md gives this as a limit.
test "a linked dump's target is replaced if it's named directly" with scenarios {
  with_one_link(() => {
    write_file("store/z", stored_dump)
    make_link("configs/z", "../store/z")
    expect run_command("configs ids -o store/z").exit_code == 0
    expect read_file("store/z") == usual_links
  })
}

// The places on a disk with drawn links. Those that can be a link say how to get back to the top.
table Place   | path: Str         | top: Str? {
  dumps       | "configs"         | none
  site        | "configs/site"    | none
  store       | "store"           | none
  stored      | "store/z"         | none
  among_dumps | "configs/a"       | ".."
  hidden      | "configs/site/.b" | "../.."
  in_store    | "store/c"         | ".."
  beside      | "d"               | "."
}

table Step | text: Str {
  up       | ".."
  stay     | "."
  dump     | "z"
  link     | "a"
  other    | "c"
  unused   | "new"
}

type Steps = List<Step> where it.size <= 2

data Route { is_absolute: Bool, place: Place, steps: Steps }

fn Route.written(self, top: Str) -> Text {
  start = if @is_absolute { "/here" } else { top }
  "{start}/{@place.path}" + @steps.map(step => "/{step.text}").join("")
}

// Returns a run's exit code, and the files that it changed.
fn saved_by(arguments: Str, links: [(Text, Text)]) -> (Int, List<Text>) {
  var outcome = (0, List<Text>())
  with_one_link(() => {
    write_file("store/z", stored_dump)
    for (at, target) in links { make_link(at, target) }
    before = main_host().edit_disk(disk => disk.files)
    exit_code = run_command(arguments).exit_code
    after = main_host().edit_disk(disk => disk.files)
    outcome = (exit_code, after.keys().filter(name => after.get(name) != before.get(name)))
  })

  outcome
}

// A path that needs a link among the dumps can't be saved to once that link is gone. Any other path
// doesn't depend on it.
test "links among the dumps never change what's saved, except to have the run refused" (
  targets: [Route; 4],
  steps: Steps,
  is_absolute: Bool,
  is_report: Bool,
) with scenarios {
  places = Place.all.filter(place => place.top is not none)
  var links = List<(Text, Text)>()
  for at, place in places {
    links.push((place.path, targets[at].written(place.top else ".")))
  }

  other_links = links.filter(((at, _)) => not at.starts_with("configs/"))
  for place in places {
    path = Route { is_absolute, place, steps }.written(".")
    arguments = if is_report { "{command} --report {path}" } else { "configs ids -o {path}" }
    (outcome, without) = (saved_by(arguments, links), saved_by(arguments, other_links))
    expect outcome == without or (outcome == (2, []) and without.0 != 0)
    expect outcome.1.all(name => not name.starts_with("configs/"))
  }
}
