// Writes the problems, one to a line so that two runs can be compared, and then the counts.
pub module

import printf
import unicode
import matching/circuits { Circuit, Interface, Mentions, with_several_ids }

data Counts { linked: Int, flagged: Int, single: Int, never_found: Int }

pub fn render(traced: [Circuit], mentions: Mentions) -> Text {
  crowded = with_several_ids(mentions)
  var report = ""
  for problem in circuit_problems(traced) + interface_problems(crowded) {
    // Names and IDs come from other people's files, and mustn't add a line or drive the terminal.
    report.add("{printf.replace_control_chars(problem)}\n")
  }

  if not report.is_empty() { report.add("\n") }
  counts = count_statuses(traced)
  rows: List<List<Text>> = [
    ["Interfaces searched", "{mentions.size}"],
    ["IDs in the inventory", "{traced.size}"],
    ["  linked", "{counts.linked}"],
    ["  flagged (on more than two interfaces)", "{counts.flagged}"],
    ["  single (on only one)", "{counts.single}"],
    ["  never found", "{counts.never_found}"],
    ["Interfaces with several IDs", "{crowded.size}"],
  ]
  report + unicode.format_table(rows, [:left, :right])
}

fn circuit_problems(traced: [Circuit]) -> List<Text> {
  var flagged = List<Text>(), single = List<Text>(), never_found = List<Text>()
  for circuit in traced {
    match circuit.status {
      :linked(_, _) => {}
      :flagged(many) => flagged.push("flagged      {circuit.id}: {many.map(label).join(", ")}")
      :single(only) => single.push("single       {circuit.id}: {label(only)}")
      :never_found => never_found.push("never found  {circuit.id}")
    }
  }

  flagged + single + never_found
}

fn interface_problems(crowded: Mentions) -> List<Text> {
  crowded.map((interface, ids) => "several IDs  {label(interface)}: {ids.keys().join(", ")}")
}

fn label(interface: Interface) -> Text { "{interface.device} {interface.name}" }

fn count_statuses(traced: [Circuit]) -> Counts {
  claim result.linked + result.flagged + result.single + result.never_found == traced.size

  Counts {
    linked: traced.count(circuit => circuit.status is :linked(_, _)),
    flagged: traced.count(circuit => circuit.status is :flagged(_)),
    single: traced.count(circuit => circuit.status is :single(_)),
    never_found: traced.count(circuit => circuit.status is :never_found),
  }
}
