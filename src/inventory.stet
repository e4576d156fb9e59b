// Reads the carrier's inventory. An ID that's listed twice is one circuit.
import csv
import unicode

pub type Problem =
  | no_such_column(Text)
  | repeated_column(Text)
  | wrong_cell_count(line: Int)
  | line_break_in_id(line: Int)

pub Problem is Shown {
  fn text(self) -> LogLine {
    match self {
      :no_such_column(name) => "the first row has no column named {name}"
      :repeated_column(name) => "the first row has several columns named {name}"
      :wrong_cell_count(line) => "line {line} doesn't have as many cells as the first row"
      :line_break_in_id(line) => "line {line} has a line break inside its ID"
    }
  }
}

// Reads an ID from each line that isn't blank.
pub fn from_list(text: Str) -> Set<Text> {
  claim every line in text.lines() { unicode.trim(line) == "" or result.has(unicode.trim(line)) }
  claim every id in result {
    id != "" and any line in text.lines() { unicode.trim(line) == id }
  }

  var ids = Set<Text>()
  for line in text.lines() { add_id(edit ids, line) }
  ids
}

pub fn looks_like_table(text: Str) -> Bool {
  (first_line, _) = text.trim().cut('\n')
  first_line.trim().bytes.any(byte => byte is ',' | ';' | '\t' | '|')
}

// Reads the IDs in one column of a CSV table, whose first row names the columns.
pub fn from_table(text: Str, column_name: Str) -> Set<Text> {
  var reader = csv.reader(text, separator_of(text, column_name))

  // A blank file has no IDs, and it would mislead to blame the column's name.
  if unicode.trim(text).is_empty() or not reader.next() { return Set() }
  width = reader.row.size
  column = find_column(reader.row, column_name)

  var ids = Set<Text>()
  while reader.next() {
    // A row that's been split wrongly could have something else in the ID's place.
    if reader.row.size != width { fail Problem.wrong_cell_count(reader.line) }
    cell = reader.row[column]
    if unicode.trim(cell).has('\n') { fail Problem.line_break_in_id(reader.line) }
    add_id(edit ids, cell)
  }

  ids
}

// The guess can be misled by what's in the cells, so it only stands if it gives the wanted column.
fn separator_of(text: Str, column_name: Str) -> csv.Separator {
  guess = csv.guess_separator(text)

  // A tab comes first, since with another separator it would pass for space around a heading.
  candidates: List<csv.Separator> = ['\t', guess, ',', ';', '|']
  for separator in candidates {
    var reader = csv.reader(text, separator)
    has_header = reader.next() catch _ { continue }

    // A heading that's alone shows no separator, so a guess could only have come from the IDs.
    if not has_header or (reader.row.size == 1 and separator != ',') { continue }
    if reader.row.any(cell => is_named(cell, column_name)) { return separator }
  }

  guess
}

fn is_named(heading: Str, name: Str) -> Bool {
  unicode.equals_no_case(unicode.trim(heading), unicode.trim(name))
}

fn find_column(header: [Text], name: Str) -> Int {
  is_wanted = header.map(cell => is_named(cell, name))
  if is_wanted.count(wanted => wanted) > 1 { fail Problem.repeated_column(name) }
  is_wanted.find(true) else fail Problem.no_such_column(name)
}

fn add_id(edit ids: Set<Text>, entry: Str) {
  id = unicode.trim(entry)
  if not id.is_empty() { ids.add(id) }
}
