test "a list has an ID on each line, in order, without blanks or repeats" {
  expect from_list("\u{feff}B 2\r\n\n  A-1\u{a0}\n \nB 2\nC,3").keys() == ["B 2", "A-1", "C,3"]
}

expect from_list("").is_empty()

test "a table's IDs come from the named column, whatever its separator" {
  text = "Site| Circuit ID ||\n\"a|b\"| A-1 ||\nc|||\n\nd|B 2||\ne|A-1||\n"
  expect from_table(text.replace("|", each(",", ";", "\t", "|")), "circuit id").keys()
    == ["A-1", "B 2"]
}

expect from_table("id\nA\nB", "id").keys() == ["A", "B"]
expect from_table("id\nA;1\nA;2", "id").keys() == ["A;1", "A;2"]
expect from_table("", "id").is_empty()
expect from_table("a,b\n1,2", "id") fails Problem.no_such_column("id")
expect from_table("id,ID\n1,2", "id") fails Problem.repeated_column("id")
expect from_table("site,id\na,1\nb,c,2", "id") fails Problem.wrong_cell_count(3)
expect from_table("site,id\na,1\nb", "id") fails Problem.wrong_cell_count(3)
expect from_table("site,id\na,\"1\n2\"", "id") fails Problem.line_break_in_id(2)

test "a heading may have other separators or a line break in it" {
  text =
    each("id\tStreet, town, country\nA\tx, y, z", "id,A|B|C\nA,x|y|z", "\"Speed\nMbps\";id\n1;A")
  expect from_table(text, "id").keys() == ["A"]
}

test "a tab after a heading that ends in another separator isn't just space" {
  expect from_table(each(";;\tid\n;\tA", "Town,\tid\nOslo,NO\tA"), "id").keys() == ["A"]
}

test "of the separators that give the column, a tab wins a tie, and one has to fit every row" {
  expect from_table("site,\tid\na,b\tA", "id").keys() == ["A"]
  expect from_table("site,\tid\na,b\tA\nc,B", "id").keys() == ["b\tA", "B"]
  expect from_table("site,\tid\n\"a\",A", "id").keys() == ["A"]
  expect from_table("site,\tid\na\tA\nb,B", "id") fails Problem.wrong_cell_count(3)
}

expect from_table("id\nA,Oslo\nB", "id") fails Problem.wrong_cell_count(2)

table Symbol | text: Str {
  letter     | "a"
  digit      | "1"
  space      | " "
  comma      | ","
  semicolon  | ";"
  bar        | "|"
  quote      | "\""
}

type Cell = List<Symbol> where it.size <= 4

// Quotes a cell only if it needs it, as a spreadsheet does.
fn written(cell: Cell, separator: Str) -> Text {
  text = text_of(cell)
  if text.contains(separator) or text.has('"') { "\"{text.replace("\"", "\"\"")}\"" } else { text }
}

fn text_of(cell: Cell) -> Text { cell.map(symbol => symbol.text).join("") }

test "a drawn table gives its column's IDs, whatever its cells and its other heading hold" (
  heading: Cell,
  is_wrapped: Bool,
  rows: List<(Cell, Cell)>,
) {
  listed = rows.map(((_, id)) => id).filter(id => id.has(:letter) or id.has(:digit))
  expected = Set.of<Text>(listed.map(id => "{text_of(id).trim()}")).keys()
  for separator in [",", ";", "\t", "|"] {
    lines =
      rows.map(((site, id)) => "{written(site, separator)}{separator}{written(id, separator)}\n")
    site_heading = if is_wrapped { "\"site\nname\"" } else { written(heading, separator) }
    expect from_table("{site_heading}{separator}id\n{lines.join("")}", "id").keys() == expected
  }

  expect from_table("id\n{rows.map(((_, id)) => written(id, ",")).join("\n")}", "id").keys()
    == expected
}

table Entry  | text: Str | is_id: Bool {
  plain      | "A-1"     | true
  unknown    | "N/A"     | true
  pending    | "TBD"     | true
  chinese    | "线"      | true
  arabic     | "-٣-"     | true
  dash       | "-"       | false
  long_dash  | " — "     | false
  separators | ",;|"     | false
  nuls       | "\0\0"    | false
  wrapped    | "?\n?"    | false
}

test "an entry with no letter or digit is read as a blank one is" (entries: List<Entry>) {
  texts = entries.map(entry => "{entry.text}")
  blanked = entries.map(entry => if entry.is_id { "{entry.text}" } else { "" })
  ids = Set.of(blanked.filter(text => text != "")).keys()
  expect from_list(texts.join("\n")).keys() == ids
  expect from_table("site,id\n{texts.map(text => "a,\"{text}\"\n").join("")}", "id").keys() == ids
  for last in ["", "site,id"] {
    expect looks_like_table((texts + [last]).join("\n"))
      == looks_like_table((blanked + [last]).join("\n"))
  }
}

table Padding | text: Str {
  bare        | ""
  space       | " "
  tab         | "\t"
}

// A tab in the first row may give it the column too, but it doesn't split the other rows.
test "a table whose rows all fit is read, whatever space is around its headings" (
  paddings: [Padding; 4],
  is_first: Bool,
  rows: List<(Cell, Cell)>,
) {
  for separator in [",", ";", "|"] {
    site = "{paddings[0].text}site{paddings[1].text}"
    id = "{paddings[2].text}id{paddings[3].text}"
    (padded, bare) = if is_first {
      ([id, site], ["id", "site"])
    } else {
      ([site, id], ["site", "id"])
    }

    body = rows.map(((a, b)) => "{written(a, separator)}{separator}{written(b, separator)}\n")
    expect from_table("{padded.join(separator)}\n{body.join("")}", "id").keys()
      == from_table("{bare.join(separator)}\n{body.join("")}", "id").keys()
  }
}
