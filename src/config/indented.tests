// Compares the blocks of any mix of lines with a plain model, which is written from NOTES.md.

type Line = opening | formal | setting | indented | comment | separator | exit | blank

// Each line but an `exit` or a blank one is told from the others by its place.
fn written(line: Line, at: Int) -> Text {
  match line {
    :opening => if at % 2 == 0 { "interface e{at}" } else { "interface e{at} multipoint" }
    :formal => "interface e{at} mtu 9"
    :setting => "description {at}"
    :indented => " description {at}"
    :comment => "! moved {at}"
    :separator => (if at % 2 == 0 { "!" } else { "#" }) + "-".repeat(at)
    :exit => "exit"
    :blank => ""
  }
}

fn declares(line: Line) -> Bool { line is :opening | :formal }

// Whether the line at `at` is among the indented lines below the declaration at `start`.
fn is_indented_below(lines: [Line], start: Int, at: Int) -> Bool {
  for later in start + 1..lines.size {
    if lines[later] is not :indented | :comment | :blank { return false }
    if lines[later] is :indented and later >= at { return true }
  }

  false
}

fn has_indented_line(lines: [Line], start: Int) -> Bool {
  declares(lines[start]) and is_indented_below(lines, start, start + 1)
}

// Whether the line at `at` is in the block that's declared above it, at `start`.
fn is_in_block(lines: [Line], start: Int, at: Int) -> Bool {
  if has_indented_line(lines, start) { return is_indented_below(lines, start, at) }
  is_indented_dump = List.filled_by(lines.size, each => has_indented_line(lines, each)).has(true)
  for later in start + 1..lines.size {
    match lines[later] {
      :setting | :comment | :blank => {}
      :indented => return false
      :exit => return at < later
      :separator | :opening | :formal =>
        return at < later and lines[start] is :opening and not is_indented_dump
    }
  }

  false
}

fn check_against_model(lines: [Line]) {
  texts = List.filled_by(lines.size, at => written(lines[at], at))
  var expected = List<(Text, Text)>(), actual = List<(Text, Text)>()
  for start, line in lines {
    if not declares(line) { continue }
    for at in start..lines.size {
      if at == start or is_in_block(lines, start, at) { expected.push(("e{start}", texts[at])) }
    }
  }

  each_interface_line(texts.map(text => text[..]), (name, line) => actual.push((name, line)))
  expect actual == expected
}

test "every dump of four lines has the model's blocks" {
  first = each(Line.all)
  for second in Line.all {
    for third in Line.all {
      for fourth in Line.all { check_against_model([first, second, third, fourth]) }
    }
  }
}

test "a drawn dump has the model's blocks, and so does one that indents nothing" (
  lines: List<Line>,
) {
  check_against_model(lines)
  check_against_model(lines.filter(line => line != :indented))
}
