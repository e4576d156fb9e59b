// circuit-links CONFIGS INVENTORY --out FILE [--near-misses] [--report FILE]
//
// Saves the link table, and prints the problems and their counts. With --report, it saves those
// too, and prints just the counts.
import cli
import file_details
import io
import system
import unicode
import matching/circuits { Circuit }
import matching/near_misses
import matching/search { Finder }
import matching/spelling { Speller }
import report/link_table
import report/problems { Report }
import text/encoding
import ./configs { Findings }
import ./inventory
import ./output_paths { Clash, Destination, Inputs }
import ./symlinks

// Maps the links between interfaces, by finding circuit IDs in configuration dumps.
data Options {
  configs: cli.File,    // the folder of dumps, with a file for each device
  inventory: cli.File,  // the circuit IDs, one on each line
  out: cli.File,        // where to save the link table, as CSV
  column: Text?,        // read INVENTORY as CSV, with the IDs in this column
  near_misses: Bool,    // show where a single or never found ID was typed another way
  report: cli.File?,    // save the problems and counts here, and print just the counts
}

Options is cli.Cli {
  configs as "CONFIGS",
  inventory as "INVENTORY",
  out as "-o --out FILE",
  column as "--column NAME",
  report as "--report FILE"
}

// The ways that a run can fail. Each one holds the message for the user.
type Failure = bad_input(Text) | write_failed(Text)

table Output | title: Str {
  table      | "link table"
  report     | "report"
}

fn read_inventory(options: Options) -> Set<Text> {
  // The IDs are all that the inventory's file has, read in the way that --column asks for.
  claim if succeeds {
    any io.read(path, _) returned bytes {
      path == options.inventory.path()
        and if options.column is some(name) {
          any inventory.from_table(text, column) returned ids {
            text == encoding.decode(bytes) and column == name and identical(result, ids)
          }
        } else {
          identical(result, inventory.from_list(encoding.decode(bytes)))
        }
    }
  }

  // Only these IDs are linked or reported, and mere punctuation would be found by chance.
  claim if succeeds {
    every id in result {
      id.chars.any(c => unicode.is_letter(c) or unicode.is_digit(c))
    }
  }

  bytes = io.read(options.inventory.path()) catch e { fail Failure.bad_input("{e}") }
  text = encoding.decode(bytes)
  column = options.column else {
    if inventory.looks_like_table(text) {
      warn("each line of {options.inventory.text()} is read as one ID; for a table, use --column")
    }

    return inventory.from_list(text)
  }

  inventory.from_table(text, column) catch e {
    fail Failure.bad_input("{options.inventory.text()}: {e}")
  }
}

// package.stet has to let the links on the way to an output be read, wherever they are. So it's
// these claims that keep other files from being read. The calls here, apart from io.read and the
// save, only look at names, kinds and links.
claim never uses files except [run]

claim never uses files except [
  io.read,
  save,
  io.walk,
  io.stat,
  io.is_same_file,
  io.is_within,
  file_details.resolve_link,
  symlinks.goes_by_link_in,
]

fn run(options: Options) {
  // The only files that are read are the inventory and the dumps.
  claim before io.read(path, _) {
    path == options.inventory.path() or configs.is_listed_dump(path, options.configs.path())
  }

  // The only files that are changed are --out and --report, and only once that's known to leave the
  // inputs alone.
  claim never uses files except [files.read, save]
  claim before save(_, path, _) {
    any output_paths.would_change_inputs(checked, inputs) returned false {
      checked == path
        and inputs.dumps == options.configs.path()
        and inputs.inventory == options.inventory.path()
    }
  }

  // Each file is saved at most once. A report is only saved after its table, and not over it.
  claim save(:table).calls.size <= 1 and save(:report).calls.size <= 1
  claim before save(output, path, _) {
    match output {
      :table => path == options.out.path()
      :report => options.report is some(named)
        and path == named.path()
        and output_paths.would_replace_table(path, options.out.path()) returned false
        and save(:table) returned _
    }
  }

  // It prints once, and with --report, only after the report is saved.
  claim never uses Stdout except [save, print]
  claim before print(_, _) { options.report is none or save(:report) returned _ }
  claim print.calls.size <= 1

  // A table is only saved if there were IDs to look for, and interfaces to look in.
  claim before save(_, _, _) {
    any read_inventory(_) returned listed { not listed.is_empty() }
      and any configs.search_folder(_, _, _, _) returned found { not found.mentions.is_empty() }
  }

  // A run that's refused leaves the last table and report as they were, and prints no report.
  claim if fails Failure.bad_input(_) { save never called and print never called }

  // The table and the report are both made from this inventory and this folder's search. It's the
  // same report whether it's printed or saved, and the counts that are printed are its own.
  claim if succeeds {
    any read_inventory(given) returned listed {
      any configs.search_folder(folder, skipped, searched_with, _) returned found {
        identical(given, options)
          and folder == options.configs.path()
          and skipped == options.inventory.path()
          and searched_with.ids == listed.keys()
          and any save(output, _, saved) returned _ {
            output == :table
              and saved == link_table.render(circuits.trace_circuits(listed, found.mentions))
          }
          and if circuits.trace_circuits(listed, found.mentions) returns statuses
              and report_of(options, statuses, found) returns made {
                if options.report is none {
                  any print(printed, _) returned _ { printed == made.whole }
                } else {
                  any save(output, _, saved) returned _ {
                    output == :report and saved == made.whole
                  } and any print(printed, _) returned _ { printed == made.counts }
                }
              }
      }
    }
  }

  ids = read_inventory(options)
  if ids.is_empty() {
    fail Failure.bad_input("{options.inventory.text()} has no IDs")
  }

  // The speller's tables are no larger than the finder's, since no spelling is longer than its ID.
  (finder, speller) = {
    (Finder(ids), if options.near_misses { some(Speller(ids)) } else { none })
  } catch _ {
    fail Failure.bad_input("the inventory is too large to search")
  }

  findings = configs.search_folder(
    options.configs.path(),
    options.inventory.path(),
    finder,
    speller,
  ) catch e {
    fail Failure.bad_input("{e}")
  }

  destination = check_outputs(options)
  prove (destination is :screen) == (options.report is none)
  for warning in findings.warnings { warn(warning) }
  if findings.mentions.is_empty() {
    fail Failure.bad_input("{options.configs.text()} has no interfaces")
  }

  traced = circuits.trace_circuits(ids, findings.mentions)
  save(:table, options.out.path(), link_table.render(traced))
  report = report_of(options, traced, findings)
  match destination {
    :screen => print(report.whole, if_lost: "the report is incomplete")
    :file(path) => {
      save(:report, path, report.whole)
      print(report.counts, if_lost: "the report is saved, but its counts can't be printed")
    }
    :unusable(error) => fail cannot_save(:report, error)
  }

  prove any save(output, _, saved) returned _ {
    output == :table and saved == link_table.render(circuits.trace_circuits(ids, findings.mentions))
  }

  prove if circuits.trace_circuits(ids, findings.mentions) returns statuses
      and report_of(options, statuses, findings) returns made {
    made == report
  }
}

fn report_of(options: Options, traced: [Circuit], found: Findings) -> Report {
  claim result
    == if options.near_misses {
      problems.render(traced, found.mentions, near_misses.by_id(traced, found.sightings))
    } else {
      problems.render(traced, found.mentions)
    }

  if not options.near_misses { return problems.render(traced, found.mentions) }
  problems.render(traced, found.mentions, near_misses.by_id(traced, found.sightings))
}

fn check_outputs(options: Options) -> Destination {
  inputs = Inputs { dumps: options.configs.path(), inventory: options.inventory.path() }
  output_paths.check(options.out.path(), options.report?.path(), inputs) catch e {
    match e {
      Clash(clash) => fail Failure.bad_input(clash.message)
      // Both inputs have been read by now, so the fault is --out's.
      io.Error(error) => fail cannot_save(:table, error)
    }
  }
}

fn save(output: Output, path: Path, text: Str) {
  claim never uses files except [io.save_or_print]
  claim never uses Stdout except [io.save_or_print]
  claim before io.save_or_print(saved_to, _) { saved_to == path }
  claim if succeeds { io.save_or_print returned _ }
  claim if fails { fails Failure.write_failed(_) }

  io.save_or_print(path, add => add(text)) catch e { fail cannot_save(output, e) }
}

fn cannot_save(output: Output, error: io.Error) -> Failure {
  :write_failed("can't save the {output.title}: {error}")
}

// `if_lost` begins the message for a text that can't be printed.
fn print(text: Str, if_lost: Str) {
  claim if succeeds { io.printed() == text.bytes }
  claim if fails { fails Failure.write_failed(_) }

  io.with_stdout(add => add(text)) catch e { fail Failure.write_failed("{if_lost}: {e}") }
}

fn warn(message: Str) {
  Log.line("circuit-links: warning: {system.unquoted_line(message)}")
}

// Prints the message on standard error, with any control characters escaped, and returns the code.
fn exit_with(exit_code: u8, message: Str) -> u8 {
  io.report(exit_code, "circuit-links: {system.unquoted_line(message)}")
}

fn main() -> u8 {
  options = cli.read<Options>("circuit-links") catch e { return cli.report(e) }
  run(options) catch failure {
    return match failure {
      :bad_input(message) => exit_with(2, message)
      :write_failed(message) => exit_with(3, message)
    }
  }

  0
}
