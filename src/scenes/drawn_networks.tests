// Whole runs on drawn networks, in each layout and with each option.
import config/network { Id, Layout, Network, id_text }
import server/scenarios { CommandResult, read_file, run_command, write_file }
import ./near_misses { without_near_misses }
import ../main { command, header, last_report, saving, with_dumps_and_ids }

data Port { device: Text, name: Text, ids: List<Id> }

// Works out the table, the problem lines and the counts from SPEC.md, one ID at a time.
fn modeled(ids: [Id], ports: [Port]) -> (Text, List<Text>, List<Int>) {
  var links = List<Text>(), flagged = List<Text>(), single = List<Text>(), missing = List<Text>()
  for id in ids {
    ends = ports.filter(port => port.ids.has(id))
    listed = "{id_text(id)}: {ends.map(end => "{end.device} {end.name}").join(", ")}"
    match ends {
      [] => missing.push("never found  {id_text(id)}")
      [_] => single.push("single       {listed}")
      [a, b] => links.push("{id_text(id)},{a.device},{a.name},{b.device},{b.name}\n")
      else => flagged.push("flagged      {listed}")
    }
  }

  var several = List<Text>()
  for port in ports {
    own = ids.filter(id => port.ids.has(id)).map(id_text)
    if own.size > 1 {
      several.push("several IDs  {port.device} {port.name}: {own.join(", ")}")
    }
  }

  counts = [ports.size, ids.size, links.size, flagged.size, single.size, missing.size, several.size]
  (header + links.join(""), flagged + single + missing + several, counts)
}

test "a drawn network gets a plain model's table and report" (
  devices: Network,
  first_layout: Layout,
  listed: List<Id>,
) with scenarios {
  with_dumps_and_ids([], listed.map(id_text).join("\n"), () => {
    write_file("configs/empty", "")
    var ports = List<Port>()
    for at, device in devices {
      layout = Layout.all[(Int(first_layout) + at) % Layout.all.size]
      write_file("configs/r{at}", device.dump(layout))
      for (name, ids) in device.planted() { ports.push(Port { device: "r{at}", name, ids }) }
    }

    write_file("links.csv", "old")
    result = run_command(command)
    if listed.is_empty() or ports.is_empty() {
      reason = if listed.is_empty() { "ids has no IDs" } else { "configs has no interfaces" }
      expect (result.exit_code, result.stdout) == (2, "")
      expect result.stderr.ends_with("circuit-links: {reason}\n")
      expect read_file("links.csv") == "old"
      return
    }

    (links, problem_lines, counts) = modeled(Set.of(listed).keys(), ports)
    lines = result.stdout.lines().filter(line => line != "")
    expect result.exit_code == 0
    expect read_file("links.csv") == links
    expect lines[..lines.size - counts.size].join("\n") == problem_lines.join("\n")
    expect lines.last_items(counts.size).filter_map(line => line.words().last()?.to_int()) == counts
  })
}

// The devices mistype their IDs or not, by turns. One that doesn't may still run an ID into a
// slash.
test "in a drawn network, --near-misses adds a model's lines and counts, and changes nothing else" (
  devices: Network,
  first_layout: Layout,
  listed: List<Id>,
) with scenarios {
  with_dumps_and_ids([], listed.map(id => "WXYZ-{id}").join("\n"), () => {
    write_file("configs/empty", "")
    var found = List<Id>(), near = List<(Id, Text)>()
    for at, device in devices {
      layout = Layout.all[(Int(first_layout) + at) % Layout.all.size]
      is_mistyped = at % 2 == 0
      prefix = if is_mistyped { "wxyz_" } else { "WXYZ-" }
      write_file("configs/r{at}", device.dump(layout).replace("AB-", prefix))
      planted = if is_mistyped { [] } else { device.planted() }
      for (_, ids) in planted { found += Set.of(ids).keys() }
      for (name, id, run_on) in device.described(layout) {
        if planted.any(((owner, ids)) => owner == name and ids.has(id)) { continue }
        near.push((id, "near miss    WXYZ-{id}: r{at} {name} has \"{prefix}{id}{run_on}\""))
      }
    }

    write_file("links.csv", "old")
    result = run_command("{command} --near-misses")
    table = read_file("links.csv")
    write_file("links.csv", "old")
    plain = run_command(command)
    expect read_file("links.csv") == table
    if plain.exit_code != 0 {
      expect result == plain
      return
    }

    expect plain == CommandResult { ..result, stdout: without_near_misses(result.stdout) }
    var expected = List<Text>(), ends = List<Int>()
    for line in plain.stdout.lines() {
      expected.push(line)
      id = listed.first_where(each => {
        line == "never found  WXYZ-{each}" or line.starts_with("single       WXYZ-{each}:")
      }) else continue

      own = near.filter(miss => miss.0 == id).map(miss => miss.1)
      expected += own
      if not own.is_empty() { ends.push(own.size + found.count(each => each == id)) }
    }

    lines = result.stdout.lines()
    expect lines[..lines.size - 2].join("\n") == expected.join("\n")
    expect lines.last_items(2).filter_map(line => line.words().last()?.to_int())
      == [ends.size, ends.count(count => count == 2)]
  })
}

test "in a drawn network, --report saves what's printed without it, and prints its counts" (
  devices: Network,
  layout: Layout,
  listed: List<Id>,
  has_near_misses: Bool,
) with scenarios {
  with_dumps_and_ids([], listed.map(id => "WXYZ-{id}").join("\n"), () => {
    write_file("configs/empty", "")
    for at, device in devices {
      write_file("configs/r{at}", device.dump(layout).replace("AB-", "WXYZ-"))
    }

    option = if has_near_misses { "--near-misses" } else { "" }
    write_file("links.csv", "old")
    plain = run_command("{command} {option}")
    table = read_file("links.csv")
    write_file("links.csv", "old")
    write_file("report.txt", last_report)
    result = run_command("{saving} {option}")
    counts =
      plain.stdout.split_inclusive('\n').last_items(if has_near_misses { 9 } else { 7 }).join("")
    expect result == CommandResult { ..plain, stdout: counts }
    expect read_file("links.csv") == table
    expect read_file("report.txt") == if plain.exit_code == 0 { plain.stdout } else { last_report }
  })
}
