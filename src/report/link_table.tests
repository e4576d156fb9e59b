import matching/circuits { Interface, on }

const header = "circuit_id,device_a,interface_a,device_b,interface_b\n"

fn link(id: Str) -> Circuit {
  Circuit { id, status: :linked(on("r1", "e1"), on("r2", "e2")) }
}

test "only links have rows" {
  expect render([
    Circuit { id: "A", status: :never_found },
    link("B"),
    Circuit { id: "C", status: :single(on("r1", "e1")) },
    Circuit { id: "D", status: :flagged([on("r1", "e1"), on("r2", "e2"), on("r3", "e3")]) },
    link("007"),
  ]) == "{header}B,r1,e1,r2,e2\n007,r1,e1,r2,e2\n"
}

expect render([]) == header
expect render([link("A,1")]) == "{header}\"A,1\",r1,e1,r2,e2\n"
expect render([link("=A1")]).contains("'=A1")

test "a table reads back as its links, whatever their names hold" (
  names: List<(Text, Interface, Interface)>,
) {
  text = render(names.map(((id, a, b)) => Circuit { id, status: :linked(a, b) }))
  read_back = csv.rows(text, ',')[1..].map(row => row.map(cell => csv.unescape_formula(cell)))
  expect read_back.size == names.size
  for at, (id, a, b) in names {
    expect read_back[at] == [id, a.device, a.name, b.device, b.name]
  }
}
