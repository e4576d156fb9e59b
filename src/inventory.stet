// Reads the carrier's inventory. An ID that's listed twice is one circuit.
import unicode

// Reads an ID from each line that isn't blank.
pub fn from_list(text: Str) -> Set<Text> {
  var ids = Set<Text>()
  for line in text.lines() { add_id(edit ids, line) }
  ids
}

fn add_id(edit ids: Set<Text>, entry: Str) {
  id = unicode.trim(entry)
  if not id.is_empty() { ids.add(id) }
}
