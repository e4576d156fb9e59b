// Writes the problems, one to a line so that two runs can be compared, and then the counts.
pub module

import printf
import unicode
import matching/circuits { Circuit, Interface, Mentions, with_several_ids }
import matching/near_misses { NearMisses, Sighting, has_two_ends_if_corrected }

// `counts` is the end of `whole`, for showing by itself.
pub data Report { whole: Text, counts: Text }

// `near_misses` is none unless they were asked for.
pub fn render(traced: [Circuit], mentions: Mentions, near_misses: NearMisses? = none) -> Report {
  // The report has the problem lines and the counts, and near misses only add to them.
  claim if problem_lines(traced, mentions) returns lines
      and count_rows(traced, mentions) returns rows {
    if near_misses is some(near) {
      result == laid_out(
        with_near_misses(lines, unlinked(traced), near),
        rows + near_miss_rows(traced, near),
      )
    } else {
      result == laid_out(lines, rows)
    }
  }

  // Whoever sees just the counts sees the ones that the report ends with.
  claim result.whole.bytes.ends_with(result.counts.bytes)

  lines = problem_lines(traced, mentions)
  rows = count_rows(traced, mentions)
  near = near_misses else return laid_out(lines, rows)
  laid_out(with_near_misses(lines, unlinked(traced), near), rows + near_miss_rows(traced, near))
}

fn laid_out(lines: [Text], rows: [List<Text>]) -> Report {
  // The report is the lines, a blank line if there are any, and the counts.
  claim result.whole.bytes
    == ended(lines) + (if lines.is_empty() { "" } else { "\n" }).bytes + result.counts.bytes
  claim result.counts == unicode.format_table(rows, [:left, :right])

  var report = ""
  for at, line in lines {
    invariant report.bytes == ended(lines[..at])

    report.add("{line}\n")
  }

  if not lines.is_empty() { report.add("\n") }
  counts = unicode.format_table(rows, [:left, :right])
  Report { whole: report + counts, counts }
}

spec fn ended(lines: [Text]) -> [u8] { lines.flat_map(line => "{line}\n".bytes) }

fn problem_lines(traced: [Circuit], mentions: Mentions) -> List<Text> {
  // There's a line for each unlinked circuit, then for each interface with several IDs, and no
  // more.
  claim result.size == unlinked(traced).size + with_several_ids(mentions).size
  claim every at, circuit in unlinked(traced) {
    result[at] == printf.replace_control_chars(circuit_line(circuit))
  }

  claim every at, entry in with_several_ids(mentions).entry_list() {
    result[unlinked(traced).size + at]
      == printf.replace_control_chars(interface_line(entry.key, entry.value))
  }

  // Names and IDs come from other people's files, and mustn't add a line or drive the terminal.
  claim every line in result {
    every byte in line.bytes { byte >= ' ' and byte != 127 }
  }

  problems = unlinked(traced).map(circuit => circuit_line(circuit))
    + with_several_ids(mentions).entry_list().map(entry => interface_line(entry.key, entry.value))
  problems.map(problem => printf.replace_control_chars(problem))
}

// Every ID in the inventory is either a link, which the table has, or on one problem line.
pub proof fn each_id_is_reported_once(inventory: Set<Text>, mentions: Mentions, id: Text) {
  require inventory.has(id)
  claim if circuits.trace_circuits(inventory, mentions) returns traced
      and unlinked(traced) returns listed {
    traced.count(circuit => circuit.id == id and circuit.status is :linked(_, _))
        + listed.count(circuit => circuit.id == id)
      == 1
  }
}

// Returns the circuits that have a problem, grouped by its kind.
fn unlinked(traced: [Circuit]) -> List<Circuit> {
  claim every circuit in result { traced.has(circuit) and circuit.status is not :linked(_, _) }
  claim every id: Text {
    result.count(circuit => circuit.id == id)
      == traced.count(circuit => circuit.id == id and circuit.status is not :linked(_, _))
  }

  traced.filter(circuit => circuit.status is :flagged(_))
    + traced.filter(circuit => circuit.status is :single(_))
    + traced.filter(circuit => circuit.status is :never_found)
}

fn circuit_line(circuit: Circuit) -> Text {
  proved require circuit.status is not :linked(_, _)

  // A line begins with the circuit's own status and ID.
  claim if circuit.status is :flagged(_) { result.starts_with("flagged      {circuit.id}: ") }
  claim if circuit.status is :single(_) { result.starts_with("single       {circuit.id}: ") }
  claim if circuit.status is :never_found { result == "never found  {circuit.id}" }

  match circuit.status {
    :linked(_, _) => panic("a link isn't a problem")
    :flagged(many) => "flagged      {circuit.id}: {many.map(label).join(", ")}"
    :single(only) => "single       {circuit.id}: {label(only)}"
    :never_found => "never found  {circuit.id}"
  }
}

fn interface_line(interface: Interface, ids: Set<Text>) -> Text {
  claim result.starts_with("several IDs  {interface.device} {interface.name}: ")

  "several IDs  {label(interface)}: {ids.keys().join(", ")}"
}

// Puts each circuit's near misses below its line. The first lines are those of `listed`, in order.
fn with_near_misses(lines: [Text], listed: [Circuit], near: NearMisses) -> List<Text> {
  // Every line is kept, in order, and all that's added is the near misses of the circuit above.
  claim result == interleaved(lines, listed, near)
  claim every line in result {
    lines.has(line) or every byte in line.bytes { byte >= ' ' and byte != 127 }
  }

  var merged = List<Text>()
  for at, line in lines {
    invariant merged == interleaved(lines[..at], listed, near)

    merged.push(line)
    if listed.get(at) is some(circuit) { merged += near_miss_lines(circuit.id, near) }
  }

  merged
}

spec fn interleaved(lines: [Text], listed: [Circuit], near: NearMisses) -> [Text] {
  last = lines.last() else return []
  above = interleaved(lines[..lines.size - 1], listed, near) + [last]
  if listed.get(lines.size - 1) is some(circuit) {
    above + near_miss_lines(circuit.id, near)
  } else {
    above
  }
}

fn near_miss_lines(id: Text, near: NearMisses) -> List<Text> {
  // There's a line for each of the ID's near misses, and no more.
  claim result.size == (near.get(id) else []).size
  claim every at, miss in near.get(id) else [] {
    result[at] == printf.replace_control_chars(near_miss_line(id, miss))
  }

  own = near.get(id) else return []
  own.map(miss => printf.replace_control_chars(near_miss_line(id, miss)))
}

fn near_miss_line(id: Str, miss: Sighting) -> Text {
  claim result
    == "near miss    {id}: {miss.interface.device} {miss.interface.name} has "
      + "\"{miss.quote.before}{miss.quote.stretch}{miss.quote.after}\""

  "near miss    {id}: {label(miss.interface)} has \"{miss.quote.typed()}\""
}

fn label(interface: Interface) -> Text { "{interface.device} {interface.name}" }

fn count_rows(traced: [Circuit], mentions: Mentions) -> List<List<Text>> {
  // Each label has its own count beside it.
  claim result.size == 7
  claim shows(result, "Interfaces searched", mentions.size)
  claim shows(result, "IDs in the inventory", traced.size)
  claim shows(result, "  linked", traced.count(circuit => circuit.status is :linked(_, _)))
  claim shows(
    result,
    "  flagged (on more than two interfaces)",
    traced.count(circuit => circuit.status is :flagged(_)),
  )
  claim shows(
    result,
    "  single (on only one)",
    traced.count(circuit => circuit.status is :single(_)),
  )
  claim shows(result, "  never found", traced.count(circuit => circuit.status is :never_found))
  claim shows(result, "Interfaces with several IDs", mentions.values().count(ids => ids.size >= 2))

  linked = traced.count(circuit => circuit.status is :linked(_, _))
  flagged = traced.count(circuit => circuit.status is :flagged(_))
  single = traced.count(circuit => circuit.status is :single(_))
  never_found = traced.count(circuit => circuit.status is :never_found)
  [
    ["Interfaces searched", "{mentions.size}"],
    ["IDs in the inventory", "{traced.size}"],
    ["  linked", "{linked}"],
    ["  flagged (on more than two interfaces)", "{flagged}"],
    ["  single (on only one)", "{single}"],
    ["  never found", "{never_found}"],
    ["Interfaces with several IDs", "{with_several_ids(mentions).size}"],
  ]
}

fn near_miss_rows(traced: [Circuit], near: NearMisses) -> List<List<Text>> {
  claim result.size == 2
  claim shows(result, "IDs with near misses", near.size)
  claim shows(
    result,
    "  with two ends if corrected",
    traced.count(circuit => has_two_ends_if_corrected(circuit, near)),
  )

  correctable = traced.count(circuit => has_two_ends_if_corrected(circuit, near))
  [["IDs with near misses", "{near.size}"], ["  with two ends if corrected", "{correctable}"]]
}

spec fn shows(rows: [List<Text>], title: Str, count: Int) -> Bool {
  any row in rows {
    row.size == 2 and row[0] == title and row[1].bytes == signed_decimal(count)
  }
}
