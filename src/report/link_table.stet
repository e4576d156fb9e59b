// Writes the links as CSV.
pub module

import csv
import matching/circuits { Circuit }

const columns: List<Text> = ["circuit_id", "device_a", "interface_a", "device_b", "interface_b"]

pub fn render(circuits: [Circuit]) -> Text {
  // The writer gets the header and then a row for each link, in order, and nothing else.
  claim csv.Writer.write_row.calls.size == 1 + links_in(circuits).size
  claim before csv.Writer.write_row(_, cells) {
    is_row(cells, csv.Writer.write_row.calls.size, links_in(circuits))
  }

  claim csv.Writer.take_text.calls.size == 1
  claim any csv.Writer.take_text(_) returned text { text == result }
  claim before csv.Writer.write_row(_, _) { csv.Writer.take_text never called }

  // The table is likely to be opened in a spreadsheet, which mustn't run a cell as a formula.
  var writer = csv.Writer.for_people(',', line_ending: :lf)
  writer.write_row(columns)
  for at, circuit in circuits {
    invariant csv.Writer.write_row.calls.size == 1 + links_in(circuits[..at]).size

    if circuit.status is :linked(a, b) {
      prove links_in(circuits)
        == links_in(circuits[..at]) + [circuit] + links_in(circuits[at + 1..])
      writer.write_row([circuit.id, a.device, a.name, b.device, b.name])
    }
  }

  writer.take_text()
}

spec fn links_in(circuits: [Circuit]) -> [Circuit] {
  circuits.filter(circuit => circuit.status is :linked(_, _))
}

// Whether these cells belong in the row with this number. The header is row 0.
spec fn is_row(cells: [Text], number: Int, links: [Circuit]) -> Bool {
  if number == 0 { return cells == columns }
  link = links.get(number - 1) else return false
  link.status is :linked(a, b) and cells == [link.id, a.device, a.name, b.device, b.name]
}
