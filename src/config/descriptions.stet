// Finds the descriptions in a block's lines.

import text_search { Span }

const keyword = "description"

// Returns where the descriptions are, if the line is put at `offset` in its block. One that begins
// before `statement_end` stops there. A banner or a comment is several lines, and may have several.
internal fn spans_in(line: Str, statement_end: Int, offset: Int) -> List<Span> {
  var spans = List<Span>(), line_start = 0
  for part in line.split('\n') {
    line_end = line_start + part.size
    if keyword_end(part) is some(size) {
      start = line_start + size
      end = if start <= statement_end { min(statement_end, line_end) } else { line_end }
      spans.push(Span { start: offset + start, end: offset + end })
    }

    line_start = line_end + 1
  }

  spans
}

// Returns where the keyword ends, the first time that it's a word of its own.
fn keyword_end(line: [u8]) -> Int? {
  var end = 0
  loop {
    start = end + try line[end..].find_bytes(keyword)
    end = start + keyword.size
    if (start == 0 or line[start - 1].is_space()) and (end == line.size or line[end].is_space()) {
      return end
    }
  }
}
