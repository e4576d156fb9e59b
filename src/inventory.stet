// Reads the carrier's inventory. An ID that's listed twice is one circuit.
import csv
import unicode
import text/characters { is_letter_or_digit }

const separators: List<csv.Separator> = [',', ';', '\t', '|']

pub type Problem =
  | no_such_column(Text)
  | repeated_column(Text)
  | wrong_cell_count(line: Int)
  | line_break_in_id(line: Int)

pub Problem is Shown {
  fn text(self) -> LogLine {
    match self {
      :no_such_column(name) => "the first row has no column named {name}"
      :repeated_column(name) => "the first row has several columns named {name}"
      :wrong_cell_count(line) => "line {line} doesn't have as many cells as the first row"
      :line_break_in_id(line) => "line {line} has a line break inside its ID"
    }
  }
}

// An entry that's blank, or a placeholder such as `-`, isn't an ID.
fn has_letter_or_digit(text: Str) -> Bool { text.chars.any(c => is_letter_or_digit(c)) }

// Reads an ID from each line that has a letter or a digit.
pub fn from_list(text: Str) -> Set<Text> {
  claim every line in text.lines() {
    if unicode.trim(line).chars.any(c => unicode.is_letter(c) or unicode.is_digit(c)) {
      result.has(unicode.trim(line))
    }
  }

  claim every id in result {
    has_letter_or_digit(id) and any line in text.lines() { unicode.trim(line) == id }
  }

  var ids = Set<Text>()
  for line in text.lines() {
    if id_in(line) is some(id) { ids.add(id) }
  }

  ids
}

pub fn looks_like_table(text: Str) -> Bool {
  first_line = text.split('\n').first_where(line => has_letter_or_digit(line)) else return false
  separators.any(separator => first_line.trim().has(separator))
}

// Reads the IDs in one column of a CSV table, whose first row names the columns.
pub fn from_table(text: Str, column_name: Str) -> Set<Text> {
  claim if succeeds {
    every id in result { has_letter_or_digit(id) }
  }

  var reader = csv.reader(text, separator_of(text, column_name))

  // A file of blanks or placeholders has no IDs, and it would mislead to blame the column's name.
  if not has_letter_or_digit(text) or not reader.next() { return Set() }
  width = reader.row.size
  column = find_column(reader.row, column_name)

  var ids = Set<Text>()
  while reader.next() {
    // A row that's been split wrongly could have something else in the ID's place.
    if reader.row.size != width { fail Problem.wrong_cell_count(reader.line) }
    id = id_in(reader.row[column]) else continue
    if id.has('\n') { fail Problem.line_break_in_id(reader.line) }
    ids.add(id)
  }

  ids
}

// Picks a separator that gives the first row the wanted column. The library's guess can be misled
// by what's in the cells, so it only helps to break a tie.
fn separator_of(text: Str, column_name: Str) -> csv.Separator {
  guess = csv.guess_separator(text)

  // A tab comes first, since with another separator it would pass for space around a heading.
  var candidates = Set.of<csv.Separator>(['\t', guess])
  candidates.extend(separators)
  naming = candidates.keys().filter(separator => has_column(text, separator, column_name))
  match naming {
    // Reading the table will say what's wrong with its first row.
    [] => guess
    // There's no choice to make, so the rows needn't be read an extra time.
    [only] => only
    // If none splits every row alike, reading the table with the first will find the bad row.
    [first, ..] => naming.first_where(separator => has_even_rows(text, separator)) else first
  }
}

fn has_column(text: Str, separator: csv.Separator, name: Str) -> Bool {
  var reader = csv.reader(text, separator)
  has_header = reader.next() catch _ { return false }

  // A heading that's alone shows no separator, so a guess could only have come from the IDs.
  if not has_header or (reader.row.size == 1 and separator != ',') { return false }
  reader.row.any(cell => is_named(cell, name))
}

fn has_even_rows(text: Str, separator: csv.Separator) -> Bool {
  var reader = csv.reader(text, separator), widths = Set<Int>()
  while (reader.next() catch _ { return false }) { widths.add(reader.row.size) }
  widths.size == 1
}

fn is_named(heading: Str, name: Str) -> Bool {
  unicode.equals_no_case(unicode.trim(heading), unicode.trim(name))
}

fn find_column(header: [Text], name: Str) -> Int {
  is_wanted = header.map(cell => is_named(cell, name))
  if is_wanted.count(wanted => wanted) > 1 { fail Problem.repeated_column(name) }
  is_wanted.find(true) else fail Problem.no_such_column(name)
}

fn id_in(entry: Str) -> Str? {
  id = unicode.trim(entry)
  if has_letter_or_digit(id) { id } else { none }
}
