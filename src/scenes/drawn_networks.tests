// Whole runs on drawn networks, in each layout and with each option.
import config/network { Id, Layout, Network, id_text, mistyped }
import server/scenarios { CommandResult, read_file, run_command, write_file }
import ./near_misses { without_near_misses }
import ../main { command, header, last_report, saving, with_dumps_and_ids }

// Runs a test's commands on a machine with an old table, and the dumps r0, r1 and so on. An empty
// one is there too, so that the folder exists even if no device was drawn.
fn with_network(dumps: [Text], listed: [Id], scene: fn()) {
  with_dumps_and_ids([("empty", "")], listed.map(id_text).join("\n"), () => {
    for at, text in dumps { write_file("configs/r{at}", text) }
    write_file("links.csv", "old")
    scene()
  })
}

// The devices take the layouts in turn.
fn layout_of(at: Int, first: Layout) -> Layout { Layout.all[(Int(first) + at) % Layout.all.size] }

data Port { device: Text, name: Text, ids: List<Id> }

// Works out the table, the problem lines and the counts from SPEC.md, one ID at a time.
fn modeled(ids: [Id], ports: [Port]) -> (Text, List<Text>, List<Int>) {
  var links = List<Text>(), flagged = List<Text>(), single = List<Text>(), missing = List<Text>()
  for id in ids {
    ends = ports.filter(port => port.ids.has(id))
    listed = "{id_text(id)}: {ends.map(end => "{end.device} {end.name}").join(", ")}"
    match ends {
      [] => missing.push("never found  {id_text(id)}")
      [_] => single.push("single       {listed}")
      [a, b] => links.push("{id_text(id)},{a.device},{a.name},{b.device},{b.name}\n")
      else => flagged.push("flagged      {listed}")
    }
  }

  var several = List<Text>()
  for port in ports {
    own = ids.filter(id => port.ids.has(id)).map(id_text)
    if own.size > 1 {
      several.push("several IDs  {port.device} {port.name}: {own.join(", ")}")
    }
  }

  counts = [ports.size, ids.size, links.size, flagged.size, single.size, missing.size, several.size]
  (header + links.join(""), flagged + single + missing + several, counts)
}

test "a drawn network gets a plain model's table and report" (
  devices: Network,
  first_layout: Layout,
  listed: List<Id>,
) with scenarios {
  var dumps = List<Text>(), ports = List<Port>()
  for at, device in devices {
    dumps.push(device.dump(layout_of(at, first_layout)))
    for (name, ids) in device.planted() { ports.push(Port { device: "r{at}", name, ids }) }
  }

  with_network(dumps, listed, () => {
    result = run_command(command)
    if listed.is_empty() or ports.is_empty() {
      reason = if listed.is_empty() { "ids has no IDs" } else { "configs has no interfaces" }
      expect (result.exit_code, result.stdout) == (2, "")
      expect result.stderr.ends_with("circuit-links: {reason}\n")
      expect read_file("links.csv") == "old"
      return
    }

    (links, problem_lines, counts) = modeled(Set.of(listed).keys(), ports)
    lines = result.stdout.lines().filter(line => line != "")
    expect result.exit_code == 0
    expect read_file("links.csv") == links
    expect lines[..lines.size - counts.size].join("\n") == problem_lines.join("\n")
    expect lines.last_items(counts.size).filter_map(line => line.words().last()?.to_int()) == counts
  })
}

// The devices mistype their IDs or not, by turns. One that doesn't may still run an ID into a
// slash.
test "in a drawn network, --near-misses adds a model's lines and counts, and changes nothing else" (
  devices: Network,
  first_layout: Layout,
  listed: List<Id>,
) with scenarios {
  var dumps = List<Text>(), found = List<Id>(), near = List<(Id, Text)>()
  for at, device in devices {
    layout = layout_of(at, first_layout)
    is_mistyped = at % 2 == 0
    dumps.push(if is_mistyped { mistyped(device.dump(layout)) } else { device.dump(layout) })
    planted = if is_mistyped { [] } else { device.planted() }
    for (_, ids) in planted { found += Set.of(ids).keys() }
    for (name, id, run_on) in device.described(layout) {
      if planted.any(((owner, ids)) => owner == name and ids.has(id)) { continue }
      typed = if is_mistyped { mistyped(id_text(id)) } else { id_text(id) }
      near.push((id, "near miss    {id_text(id)}: r{at} {name} has \"{typed}{run_on}\""))
    }
  }

  with_network(dumps, listed, () => {
    result = run_command("{command} --near-misses")
    table = read_file("links.csv")
    write_file("links.csv", "old")
    plain = run_command(command)
    expect read_file("links.csv") == table
    if plain.exit_code != 0 {
      expect result == plain
      return
    }

    expect plain == CommandResult { ..result, stdout: without_near_misses(result.stdout) }
    var expected = List<Text>(), ends = List<Int>()
    for line in plain.stdout.lines() {
      expected.push(line)
      id = listed.first_where(each => {
        line == "never found  {id_text(each)}" or line.starts_with("single       {id_text(each)}:")
      }) else continue

      own = near.filter(miss => miss.0 == id).map(miss => miss.1)
      expected += own
      if not own.is_empty() { ends.push(own.size + found.count(each => each == id)) }
    }

    lines = result.stdout.lines()
    expect lines[..lines.size - 2].join("\n") == expected.join("\n")
    expect lines.last_items(2).filter_map(line => line.words().last()?.to_int())
      == [ends.size, ends.count(count => count == 2)]
  })
}

test "in a drawn network, --report saves what's printed without it, and prints its counts" (
  devices: Network,
  layout: Layout,
  listed: List<Id>,
  has_near_misses: Bool,
) with scenarios {
  option = if has_near_misses { "--near-misses" } else { "" }
  with_network(devices.map(device => device.dump(layout)), listed, () => {
    plain = run_command("{command} {option}")
    table = read_file("links.csv")
    write_file("links.csv", "old")
    write_file("report.txt", last_report)
    result = run_command("{saving} {option}")
    counts =
      plain.stdout.split_inclusive('\n').last_items(if has_near_misses { 9 } else { 7 }).join("")
    expect result == CommandResult { ..plain, stdout: counts }
    expect read_file("links.csv") == table
    expect read_file("report.txt") == if plain.exit_code == 0 { plain.stdout } else { last_report }
  })
}
