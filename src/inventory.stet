// Reads the carrier's inventory. An ID that's listed twice is one circuit.
import csv
import unicode

pub type Problem =
  | no_such_column(Text)
  | repeated_column(Text)
  | wrong_cell_count(line: Int)
  | line_break_in_id(line: Int)

pub Problem is Shown {
  fn text(self) -> LogLine {
    match self {
      :no_such_column(name) => "the first row has no column named {name}"
      :repeated_column(name) => "the first row has several columns named {name}"
      :wrong_cell_count(line) => "line {line} doesn't have as many cells as the first row"
      :line_break_in_id(line) => "line {line} has a line break inside its ID"
    }
  }
}

// Reads an ID from each line that isn't blank.
pub fn from_list(text: Str) -> Set<Text> {
  claim every line in text.lines() { unicode.trim(line) == "" or result.has(unicode.trim(line)) }
  claim every id in result {
    id != "" and any line in text.lines() { unicode.trim(line) == id }
  }

  var ids = Set<Text>()
  for line in text.lines() { add_id(edit ids, line) }
  ids
}

pub fn looks_like_table(text: Str) -> Bool {
  (first_line, _) = text.trim().cut('\n')
  first_line.trim().bytes.any(byte => byte is ',' | ';' | '\t' | '|')
}

// Reads the IDs in one column of a CSV table, whose first row names the columns.
pub fn from_table(text: Str, column_name: Str) -> Set<Text> {
  var reader = csv.reader(text, separator_of(text))
  if not reader.next() { fail Problem.no_such_column(column_name) }
  width = reader.row.size
  column = find_column(reader.row, column_name)

  var ids = Set<Text>()
  while reader.next() {
    // A row that's been split wrongly could have something else in the ID's place.
    if reader.row.size != width { fail Problem.wrong_cell_count(reader.line) }
    cell = reader.row[column]
    if unicode.trim(cell).has('\n') { fail Problem.line_break_in_id(reader.line) }
    add_id(edit ids, cell)
  }

  ids
}

// The guess may settle on a character that's only in the cells below the header.
fn separator_of(text: Str) -> csv.Separator {
  (header, _) = text.trim_start_chars(line_breaks).cut('\n')
  guess = csv.guess_separator(text)
  if header.has(guess) { guess } else { csv.guess_separator(header) }
}

const line_breaks = ascii_set("\r\n")

fn find_column(header: [Text], name: Str) -> Int {
  is_wanted = header.map(cell => unicode.equals_no_case(unicode.trim(cell), unicode.trim(name)))
  if is_wanted.count(wanted => wanted) > 1 { fail Problem.repeated_column(name) }
  is_wanted.find(true) else fail Problem.no_such_column(name)
}

fn add_id(edit ids: Set<Text>, entry: Str) {
  id = unicode.trim(entry)
  if not id.is_empty() { ids.add(id) }
}
