fn found(ids: [Text], text: Str) -> List<Text> { Finder(Set.of(ids)).ids_in(text).keys().sorted() }

test "an ID is found at the edges of the text, and between spaces or punctuation" {
  before = each("", " ", "\n", "\"", "[", ":", "=", "#", "_", ".", "\\", "«", "\u{a0}")
  after = each("", " ", "\n", "\"", "]", ",", ";", "_", ".", "»", "\u{a0}")
  expect found(["AB-12"], "{before}AB-12{after}") == ["AB-12"]
}

test "an ID isn't found beside a letter, a digit, a dash or a slash" {
  neighbor = each("a", "z", "A", "Z", "0", "9", "-", "/", "é", "線", "٣", "–")
  expect found(["AB-12"], "to {neighbor}AB-12 now").is_empty()
  expect found(["AB-12"], "to AB-12{neighbor} now").is_empty()
}

test "an ID and a longer one that begins with it are told apart" {
  longer = "AB-12" + each("3", "-A", "/1", ".1", "_B", " B")
  expect found(["AB-12", longer], "to {longer}") == [longer]
  expect found([longer, "AB-12"], "to AB-12") == ["AB-12"]
  expect found(["AB-12", longer], "{longer}, AB-12") == ["AB-12", longer]
}

test "an ID isn't found further on in a longer one that begins with it" {
  longer = each("101.101", "101 T1 101", "101.101.T1")
  expect found(["101", longer], "to {longer}") == [longer]
  expect found(["101", longer], "to {longer}, 101") == ["101", longer]
}

// A prefix of an ID isn't that ID, and nor is the ID in another case.
expect found(["AB-123"], "AB-12").is_empty()
expect found(["AB-123"], "ab-123").is_empty()

// An occurrence that doesn't count hides no other.
expect found(["AB-12"], "AB-123 AB-12") == ["AB-12"]
expect found(["AB", "AB.1"], "AB.12") == ["AB"]
expect found(["A B", "B C"], "xA B C") == ["B C"]

// Only a prefix gives way to a longer ID.
expect found(["77", "AB.77"], "AB.77") == ["77", "AB.77"]

expect found(["AB"], "AB AB") == ["AB"]
expect found([], "AB").is_empty()

test "a text's IDs are in the inventory's order" {
  expect Finder(Set.of(["C", "A", "B"])).ids_in("A B C A").keys() == ["C", "A", "B"]
}

// With so few characters, generated IDs often occur, overlap and begin with one another.
table Symbol | text: Str | is_boundary: Bool {
  letter     | "a"       | false
  accented   | "é"       | false
  digit      | "1"       | false
  dash       | "-"       | false
  slash      | "/"       | false
  dot        | "."       | true
  space      | " "       | true
}

type Id = List<Symbol> where 1 <= it.size <= 4
type Piece = id(u8) | symbol(Symbol) | gap

fn text_of(symbols: [Symbol]) -> Text { symbols.map(symbol => symbol.text).join("") }

fn is_alone_at(id: [Symbol], text: [Symbol], start: Int) -> Bool {
  end = start + id.size
  end <= text.size
    and text[start..end] == id
    and (start == 0 or text[start - 1].is_boundary)
    and (end == text.size or text[end].is_boundary)
}

fn is_in_own_extension(id: [Symbol], ids: [List<Symbol>], text: [Symbol], start: Int) -> Bool {
  for longer in ids.filter(other => other.size > id.size and other[..id.size] == id) {
    for offset in 0..=min(longer.size - id.size, start) {
      if is_alone_at(longer, text, start - offset) { return true }
    }
  }

  false
}

// An ID that's two earlier ones with a symbol between them, so that it has others inside it.
data Compound { first: u8, between: Symbol, second: u8 }

fn with_compounds(simple: [Id], compounds: [Compound]) -> List<List<Symbol>> {
  if simple.is_empty() { return [] }
  var ids = List<List<Symbol>>()
  for id in simple { ids.push(id) }
  for compound in compounds.first_items(4) {
    (first, second) = (Int(compound.first) % ids.size, Int(compound.second) % ids.size)
    ids.push(ids[first] + [compound.between] + ids[second])
  }

  ids
}

test "finds what trying every ID at every place finds" (
  simple: List<Id>,
  compounds: List<Compound>,
  pieces: List<Piece>,
) {
  ids = with_compounds(simple, compounds)
  var text = List<Symbol>()
  for piece in pieces {
    match piece {
      :id(pick) => if not ids.is_empty() { text.extend(ids[Int(pick) % ids.size]) }
      :symbol(symbol) => text.push(symbol)
      :gap => text.push(:space)
    }
  }

  var expected = Set<Text>()
  for start in 0..text.size {
    for id in ids {
      if is_alone_at(id, text, start) and not is_in_own_extension(id, ids, text, start) {
        expected.add(text_of(id))
      }
    }
  }

  expect found(ids.map(id => text_of(id)), text_of(text)) == expected.keys().sorted()

  // The claims of `ids_in` suppose this.
  finder = Finder(Set.of(ids.map(id => text_of(id))))
  claim misses_nothing(finder.hits(text_of(text)), finder.ids, text_of(text))
}
