// Decides whether the table and the report may be saved where the command line says.
import file_details
import io
import ./symlinks

pub data Inputs { dumps: Path, inventory: Path }

pub table Clash      | message: Str {
  table_with_inputs  | "--out can't be the inventory, or be among the dumps"
  report_with_inputs | "--report can't be the inventory, or be among the dumps"
  report_with_table  | "--report and --out can't be the same file"
}

// Where the report goes. A path that can't be checked is never written to, but like any other
// report that can't be saved, it doesn't stop the table.
pub type Destination = screen | file(Path) | unusable(io.Error)

// Fails with a Clash if either output is unsafe, or with an io.Error if the table's path can't be
// checked.
pub fn check(table_path: Path, report_path: Path?, inputs: Inputs) -> Destination {
  if would_change_inputs(table_path, inputs) { fail Clash.table_with_inputs }
  path = report_path else return :screen
  {
    if would_change_inputs(path, inputs) { fail Clash.report_with_inputs }
    if would_replace_table(path, table_path) { fail Clash.report_with_table }
  } catch io.Error(error) {
    return :unusable(error)
  }

  :file(path)
}

// Saving over an input would destroy it, and a new file among the dumps would be read as one next
// time. A link among them may lead to a dump that's kept elsewhere.
fn would_change_inputs(output: Path, inputs: Inputs) -> Bool {
  if symlinks.goes_by_link_in(output, inputs.dumps) { return true }

  // A save follows a symbolic link, even to a file that doesn't exist yet.
  target = file_details.resolve_link(output)
  io.is_same_file(target, inputs.inventory) or io.is_within(target, inputs.dumps)
}

fn would_replace_table(report_path: Path, table_path: Path) -> Bool {
  // A pipe or a device, such as /dev/null, takes one after the other.
  if io.stat(report_path) is some(stat) {
    return stat.kind is :file and io.is_same_file(report_path, table_path)
  }

  // Neither has to exist yet, so it's their names that are compared.
  (first, second) = (file_details.resolve_link(table_path), file_details.resolve_link(report_path))
  io.is_within(first, second) and io.is_within(second, first)
}
