import matching/circuits { on }
import matching/spelling { Quote }

test "problems are grouped by kind, and the counts come last" {
  mentions = Map.of_pairs([
    (on("r1"), Set.of<Text>(["B", "C", "D"])),
    (on("r2"), Set.of<Text>(["C"])),
    (on("r3"), Set.of<Text>(["C", "D", "E"])),
  ])
  traced = circuits.trace_circuits(Set.of(["A", "B", "C", "D", "E", "F", "G"]), mentions)
  report = render(traced, mentions)
  expect report.whole == """
    flagged      C: r1 e0, r2 e0, r3 e0
    single       B: r1 e0
    single       E: r3 e0
    never found  A
    never found  F
    never found  G
    several IDs  r1 e0: B, C, D
    several IDs  r3 e0: C, D, E

    Interfaces searched                      3
    IDs in the inventory                     7
      linked                                 1
      flagged (on more than two interfaces)  1
      single (on only one)                   2
      never found                            3
    Interfaces with several IDs              2

    """
  expect report.counts == report.whole.cut_text("\n\n").1
}

test "with no problems, there are just the counts" {
  report = render([], Map())
  expect report.whole.starts_with("Interfaces searched")
  expect report.counts == report.whole
}

test "a name can't add a line or drive the terminal" {
  report = render([Circuit { id: "A\u{1b}", status: :single(on("r\n1")) }], Map())
  expect report.whole.lines()[0] == "single       A\u{fffd}: r\u{fffd}1 e0"
}

test "a quote can't add a line or drive the terminal either" {
  quote = Quote { before: "a-", stretch: "b\t\u{1b}\"c", after: "/d" }
  near: NearMisses = Map.of_pairs([("B\tC", [Sighting { interface: on("r\n1"), quote }])])
  expect render([Circuit { id: "B\tC", status: :never_found }], Map(), near).whole.lines()[1]
    == "near miss    B\u{fffd}C: r\u{fffd}1 e0 has \"a-b\u{fffd}\u{fffd}\"c/d\""
}
