pub fn on(device: Str, name: Str = "e0") -> Interface { Interface { device, name } }

fn mentions_of(rows: [(Text, List<Text>)]) -> Mentions {
  Map.of(rows, ((device, ids)) => (on(device), Set.of(ids)))
}

test "an ID's status goes by how many interfaces mention it" {
  mentions = mentions_of([("r1", ["A", "B", "C"]), ("r2", ["C", "B"]), ("r3", ["C"])])
  expect trace_circuits(Set.of(["D", "C", "B", "A"]), mentions) == [
    Circuit { id: "D", status: :never_found },
    Circuit { id: "C", status: :flagged([on("r1"), on("r2"), on("r3")]) },
    Circuit { id: "B", status: :linked(on("r1"), on("r2")) },
    Circuit { id: "A", status: :single(on("r1")) },
  ]
}

test "two interfaces of one device can be linked" {
  other = on("r1", "e1")
  var mentions = mentions_of([("r1", ["A"])])
  mentions[other] = Set.of(["A"])
  expect trace_circuits(Set.of(["A"]), mentions)[0].status == :linked(on("r1"), other)
}

test "an interface has several IDs if it has two or more" {
  mentions = mentions_of([("r1", []), ("r2", ["A"]), ("r3", ["A", "B"])])
  expect with_several_ids(mentions) == mentions_of([("r3", ["A", "B"])])
}
