import ./circuits { Status, on }

fn seen(device: Str, stretch: Str) -> Sighting {
  Sighting { interface: on(device), quote: Quote { before: "x-", stretch, after: "" } }
}

test "an ID gets near misses only if it's single or never found, and not where it's found" {
  (first, second) = (seen("r1", "nx1001"), seen("r2", "NX 1OO1"))
  sightings = [first, seen("r1", "nx1002"), second]
  cases: List<(Status, List<Sighting>, Bool)> = [
    (:never_found, [first, second], true),
    (:single(on("r1")), [second], true),
    (:single(on("r3")), [first, second], false),
    (:linked(on("r3"), on("r4")), [], false),
    (:flagged([on("r3"), on("r4"), on("r5")]), [], false),
  ]
  for (status, expected, has_two_ends) in cases {
    circuit = Circuit { id: "NX-1001", status }
    near_misses = by_id([circuit], sightings)
    expect near_misses.values() == if expected.is_empty() { [] } else { [expected] }
    expect has_two_ends_if_corrected(circuit, near_misses) == has_two_ends
  }
}

test "IDs with one spelling share its sightings, and an ID with none left has no entry" {
  traced = [
    Circuit { id: "AB-3004", status: :never_found },
    Circuit { id: "AB-30-04", status: :single(on("r1")) },
    Circuit { id: "AB-300-4", status: :never_found },
  ]
  near_misses = by_id(traced, [seen("r1", "ab3004")])
  expect near_misses.keys() == ["AB-3004", "AB-300-4"]
  expect not traced.any(circuit => has_two_ends_if_corrected(circuit, near_misses))
}
