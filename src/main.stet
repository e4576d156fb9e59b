// circuit-links CONFIGS INVENTORY --out FILE [--near-misses] [--report FILE]
//
// Saves the link table, and prints the problems and their counts. With --report, it saves those
// too, and prints just the counts.
import cli
import file_details
import io
import system
import unicode
import matching/circuits { Circuit }
import matching/near_misses
import matching/search { Finder }
import matching/spelling { Speller }
import report/link_table
import report/problems { Report }
import text/encoding
import ./configs { Findings }
import ./inventory
import ./symlinks

// Maps the links between interfaces, by finding circuit IDs in configuration dumps.
data Options {
  configs: cli.File,    // the folder of dumps, with a file for each device
  inventory: cli.File,  // the circuit IDs, one on each line
  out: cli.File,        // where to save the link table, as CSV
  column: Text?,        // read INVENTORY as CSV, with the IDs in this column
  near_misses: Bool,    // show where a single or never found ID was typed another way
  report: cli.File?,    // save the problems and counts here, and print just the counts
}

Options is cli.Cli {
  configs as "CONFIGS",
  inventory as "INVENTORY",
  out as "-o --out FILE",
  column as "--column NAME",
  report as "--report FILE"
}

// The ways that a run can fail. Each one holds the message for the user.
type Failure = bad_input(Text) | write_failed(Text)

fn read_inventory(options: Options) -> Set<Text> {
  // The IDs are all that the inventory's file has, read in the way that --column asks for.
  claim if succeeds {
    any io.read(path, _) returned bytes {
      path == options.inventory.path()
        and if options.column is some(name) {
          any inventory.from_table(text, column) returned ids {
            text == encoding.decode(bytes) and column == name and identical(result, ids)
          }
        } else {
          identical(result, inventory.from_list(encoding.decode(bytes)))
        }
    }
  }

  // Only these IDs are linked or reported, and mere punctuation would be found by chance.
  claim if succeeds {
    every id in result {
      id.chars.any(c => unicode.is_letter(c) or unicode.is_digit(c))
    }
  }

  bytes = io.read(options.inventory.path()) catch e { fail Failure.bad_input("{e}") }
  text = encoding.decode(bytes)
  column = options.column else {
    if inventory.looks_like_table(text) {
      warn("each line of {options.inventory.text()} is read as one ID; for a table, use --column")
    }

    return inventory.from_list(text)
  }

  inventory.from_table(text, column) catch e {
    fail Failure.bad_input("{options.inventory.text()}: {e}")
  }
}

// Saving over an input would destroy it, and a file that's saved among the dumps would be read as
// one next time. A link among them may lead to a dump that's kept elsewhere.
fn is_an_input(output: Path, options: Options) -> Bool {
  if symlinks.goes_by_link_in(output, options.configs.path()) { return true }

  // A save follows a symbolic link, even to a file that doesn't exist yet.
  out = file_details.resolve_link(output)
  io.is_same_file(out, options.inventory.path()) or io.is_within(out, options.configs.path())
}

fn would_replace_table(report: Path, options: Options) -> Bool {
  // A pipe or a device, such as /dev/null, takes one after the other.
  if io.stat(report) is some(stat) {
    return stat.kind is :file and io.is_same_file(report, options.out.path())
  }

  // Neither has to exist yet, so it's their names that are compared.
  (first, second) =
    (file_details.resolve_link(options.out.path()), file_details.resolve_link(report))
  io.is_within(first, second) and io.is_within(second, first)
}

// Where the report goes. A path that can't be checked is never written to, but like any other
// report that can't be saved, it doesn't stop the table.
type Destination = screen | file(Path) | unusable(io.Error)

fn report_destination(options: Options) -> Destination {
  path = options.report?.path() else return :screen
  is_input = is_an_input(path, options) catch e { return :unusable(e) }
  if is_input {
    fail Failure.bad_input("--report can't be the inventory, or be among the dumps")
  }

  is_table = would_replace_table(path, options) catch e { return :unusable(e) }
  if is_table {
    fail Failure.bad_input("--report and --out can't be the same file")
  }

  :file(path)
}

fn run(options: Options) {
  // The only files that are changed are --out and --report, and only once they're known not to be
  // inputs.
  claim never uses files except [files.read, save_table, save_report]
  claim before save_table(out, _) {
    out == options.out.path() and is_an_input(out, options) returned false
  }

  // A report is only saved after its table, and not over it.
  claim before save_report(file, _) {
    options.report is some(named)
      and file == named.path()
      and is_an_input(file, options) returned false
      and would_replace_table(file, options) returned false
      and save_table returned _
  }

  // With --report, only the counts are printed, and only once the report is saved.
  claim never uses Stdout except [save_table, save_report, print_report, print_counts]
  claim before print_report(_) { options.report is none }
  claim before print_counts(_) { save_report returned _ }
  claim save_report.calls.size <= 1 and print_counts.calls.size <= 1

  // A table is only saved if there were IDs to look for, and interfaces to look in.
  claim before save_table(_, _) {
    any read_inventory(_) returned listed { not listed.is_empty() }
      and any configs.search_folder(_, _, _, _) returned found { not found.mentions.is_empty() }
  }

  // A run that's refused leaves the last table and report as they were, and prints no report.
  claim if fails Failure.bad_input(_) {
    save_table never called
      and save_report never called
      and print_report never called
      and print_counts never called
  }

  // The table and the report are both made from this inventory and this folder's search. It's the
  // same report whether it's printed or saved, and the counts that are printed are its own.
  claim if succeeds {
    any read_inventory(given) returned listed {
      any configs.search_folder(folder, skipped, searched_with, _) returned found {
        identical(given, options)
          and folder == options.configs.path()
          and skipped == options.inventory.path()
          and searched_with.ids == listed.keys()
          and any save_table(_, saved) returned _ {
            saved == link_table.render(circuits.trace_circuits(listed, found.mentions))
          }
          and if circuits.trace_circuits(listed, found.mentions) returns statuses
              and report_of(options, statuses, found) returns made {
                if options.report is none {
                  any print_report(printed) returned _ { printed == made.whole }
                } else {
                  any save_report(_, saved) returned _ { saved == made.whole }
                    and any print_counts(printed) returned _ { printed == made.counts }
                }
              }
      }
    }
  }

  ids = read_inventory(options)
  if ids.is_empty() {
    fail Failure.bad_input("{options.inventory.text()} has no IDs")
  }

  // The speller's tables are no larger than the finder's, since no spelling is longer than its ID.
  (finder, speller) = {
    (Finder(ids), if options.near_misses { some(Speller(ids)) } else { none })
  } catch _ {
    fail Failure.bad_input("the inventory is too large to search")
  }

  findings = configs.search_folder(
    options.configs.path(),
    options.inventory.path(),
    finder,
    speller,
  ) catch e {
    fail Failure.bad_input("{e}")
  }

  // Both inputs have been read by now, so a failure here is --out's.
  clashes = is_an_input(options.out.path(), options) catch e { fail cannot_save("link table", e) }
  if clashes {
    fail Failure.bad_input("--out can't be the inventory, or be among the dumps")
  }

  destination = report_destination(options)
  for warning in findings.warnings { warn(warning) }
  if findings.mentions.is_empty() {
    fail Failure.bad_input("{options.configs.text()} has no interfaces")
  }

  traced = circuits.trace_circuits(ids, findings.mentions)
  save_table(options.out.path(), link_table.render(traced))
  report = report_of(options, traced, findings)
  match destination {
    :screen => print_report(report.whole)
    :file(path) => {
      save_report(path, report.whole)
      print_counts(report.counts)
    }
    :unusable(error) => fail cannot_save("report", error)
  }
}

fn report_of(options: Options, traced: [Circuit], found: Findings) -> Report {
  claim result
    == if options.near_misses {
      problems.render(traced, found.mentions, near_misses.by_id(traced, found.sightings))
    } else {
      problems.render(traced, found.mentions)
    }

  if not options.near_misses { return problems.render(traced, found.mentions) }
  problems.render(traced, found.mentions, near_misses.by_id(traced, found.sightings))
}

fn save_table(out: Path, text: Str) {
  claim never uses files except [io.save_or_print]
  claim never uses Stdout except [io.save_or_print]
  claim before io.save_or_print(path, _) { path == out }
  claim if succeeds { io.save_or_print returned _ }
  claim if fails { fails Failure.write_failed(_) }

  io.save_or_print(out, add => add(text)) catch e { fail cannot_save("link table", e) }
}

fn save_report(file: Path, text: Str) {
  claim never uses files except [io.save_or_print]
  claim never uses Stdout except [io.save_or_print]
  claim before io.save_or_print(path, _) { path == file }
  claim if succeeds { io.save_or_print returned _ }
  claim if fails { fails Failure.write_failed(_) }

  io.save_or_print(file, add => add(text)) catch e { fail cannot_save("report", e) }
}

fn cannot_save(what: Str, error: io.Error) -> Failure {
  :write_failed("can't save the {what}: {error}")
}

fn print_report(text: Str) {
  claim if succeeds { io.printed() == text.bytes }
  claim if fails { fails Failure.write_failed(_) }

  io.with_stdout(add => add(text)) catch e {
    fail Failure.write_failed("the report is incomplete: {e}")
  }
}

fn print_counts(text: Str) {
  claim if succeeds { io.printed() == text.bytes }
  claim if fails { fails Failure.write_failed(_) }

  io.with_stdout(add => add(text)) catch e {
    fail Failure.write_failed("the report is saved, but its counts can't be printed: {e}")
  }
}

fn warn(message: Str) {
  Log.line("circuit-links: warning: {system.unquoted_line(message)}")
}

// Prints the message on standard error, with any control characters escaped, and returns the code.
fn report_error(exit_code: u8, message: Str) -> u8 {
  io.report(exit_code, "circuit-links: {system.unquoted_line(message)}")
}

fn main() -> u8 {
  options = cli.read<Options>("circuit-links") catch e { return cli.report(e) }
  run(options) catch failure {
    return match failure {
      :bad_input(message) => report_error(2, message)
      :write_failed(message) => report_error(3, message)
    }
  }

  0
}
