// Writes the links as CSV.
pub module

import csv
import matching/circuits { Circuit }

pub fn render(circuits: [Circuit]) -> Text {
  // The table is likely to be opened in a spreadsheet, which mustn't run a cell as a formula.
  var writer = csv.Writer.for_people(',', line_ending: :lf)
  writer.write_row(["circuit_id", "device_a", "interface_a", "device_b", "interface_b"])
  for circuit in circuits {
    if circuit.status is :linked(a, b) {
      writer.write_row([circuit.id, a.device, a.name, b.device, b.name])
    }
  }

  writer.take_text()
}
