// Each line of the block is a description.
fn quotes(ids: [Text], block: Str) -> List<Quote> {
  var descriptions = List<Span>(), start = 0
  for line in block.split('\n') {
    descriptions.push(Span { start, end: start + line.size })
    start += line.size + 1
  }

  Speller(Set.of(ids)).quotes_in(block, descriptions, Finder(Set.of(ids)))
}

fn quoted(ids: [Text], block: Str) -> List<Text> { quotes(ids, block).map(quote => quote.typed()) }

test "punctuation, ASCII case and lookalikes don't change a spelling" {
  typed = each("nx 1001", "N.X_1–0/0\t1", "NX-lOoI", "NX-Lo0i", "NX\u{301}1001")
  expect quoted(["NX-1001"], "to [{typed}].") == [typed]
}

test "no other slip spells an ID, and nor does part of a word" {
  typed = each("NX-1002", "NX-101", "NX-1010", "NX-10011", "xNX-1001", "NX-1001é", "٣NX-1001")
  expect quoted(["NX-1001"], typed).is_empty()
}

// Letters and digits outside ASCII count, and keep their case.
expect quoted(["ÅS-線٣1"], "Ås 線٣i") == ["Ås 線٣i"]
expect quoted(["ÅS-線٣1"], "ås-線٣1, S-線٣1, ÅS-線31").is_empty()

// An ID needs five letters and digits, however many bytes or other characters it has.
expect quoted(["K-2-3-4", "Ø-234", "---", "K-2345"], "k234 Ø234 --- k2345") == ["k2345"]

// A stretch stays within one description, and only the first with each spelling is quoted.
expect quoted(["NX-1001"], "nx\n1001").is_empty()
expect quoted(["NX-1001", "NX-1002"], "nx1002 nx_1001\nnx1001 NX1002") == ["nx1002", "nx_1001"]

test "a stretch within a found mention doesn't count, but one around it does" {
  expect quoted(["AB-3004", "AB-300-4"], "AB-3004").is_empty()
  expect quoted(["#AB-3004;", "AB-300-4"], "#AB-3004; ab3004") == ["ab3004"]
  expect quoted(["NX-200", "NX-200-2"], "NX-200.2") == ["NX-200.2"]
}

test "a found mention that reaches outside the description counts too" {
  ids = Set.of<Text>(["description x AB-3004", "x", "AB-300-4"])
  expect Speller(ids)
    .quotes_in("description x AB-3004", [Span { start: 11, end: 21 }], Finder(ids))
    .is_empty()
}

test "a stretch within a longer one doesn't count, but one that overlaps it does" {
  longer = each("nx 200 2", "a nx 200", "a nx 200 2")
  expect quoted(["NX-200", longer.upper_ascii()], longer) == [longer]
  expect quoted(["NX-200", "200-ABC"], "nx 200 abc") == ["nx 200", "200 abc"]
  expect quoted(["NX-200", "NX-200-2"], "nx 200 23") == ["nx 200"]
}

test "a quote takes up to 20 characters that run on from each side" {
  (size, c) = (each(0, 1, 19, 20, 21), each("a", "線", "–", "/"))
  (run, kept) = (c.repeat(size), c.repeat(min(size, 19)))
  expect quoted(["NX-1001"], "x.{run}-nx 1001/{run}_x") == ["{kept}-nx 1001/{kept}"]
}

// A plain model, written from the ticket. With so few characters, generated IDs often spell one
// another, overlap and lie within one another.
table Symbol | text: Str | spells: Str | runs_on: Bool {
  one        | "1"       | "1"         | true
  ell        | "l"       | "1"         | true
  small      | "a"       | "A"         | true
  capital    | "A"       | "A"         | true
  accented   | "é"       | "é"         | true
  dash       | "-"       | ""          | true
  long_dash  | "–"       | ""          | true
  dot        | "."       | ""          | false
  space      | " "       | ""          | false
}

type Syllable = List<Symbol> where 2 <= it.size <= 4
type Syllables = List<Syllable> where 1 <= it.size <= 3
type Picks = List<u8> where 2 <= it.size <= 4
type Ids = List<Picks> where 1 <= it.size <= 5

// A text is made of the IDs, as they're listed or retyped, and of their syllables.
type Piece = id(u8) | retyped(u8, Symbol) | syllable(u8) | symbol(Symbol)
type Pieces = List<(Piece, Bool)> where it.size <= 6

fn written(symbols: [Symbol]) -> Text { symbols.map(symbol => symbol.text).join("") }

fn letters(symbols: [Symbol]) -> Text { symbols.map(symbol => symbol.spells).join("") }

fn is_letter_at(text: [Symbol], at: Int) -> Bool { text.get(at) is some(c) and c.spells != "" }

fn runs_on_at(text: [Symbol], at: Int) -> Bool { text.get(at) is some(c) and c.runs_on }

fn modeled(ids: [List<Symbol>], text: [Symbol]) -> List<Text> {
  var stretches = List<(Int, Int)>(), mentions = List<(Int, Int)>()
  spellings = ids.map(id => letters(id))
  for start in 0..text.size {
    for end in start + 1..=text.size {
      if not runs_on_at(text, start - 1)
          and not runs_on_at(text, end)
          and ids.any(id => id == text[start..end]) {
        mentions.push((start, end))
      }

      if is_letter_at(text, start)
          and is_letter_at(text, end - 1)
          and not is_letter_at(text, start - 1)
          and not is_letter_at(text, end)
          and spellings.has(letters(text[start..end])) {
        stretches.push((start, end))
      }
    }
  }

  var first_by_spelling = Map<Text, Text>()
  for (start, end) in stretches {
    covers = mentions + stretches.filter(other => other != (start, end))
    if covers.any(((from, to)) => from <= start and end <= to) { continue }
    if letters(text[start..end]).char_count() < 5 { continue }
    var from = start, to = end
    while start - from < 20 and runs_on_at(text, from - 1) { from -= 1 }
    while to - end < 20 and runs_on_at(text, to) { to += 1 }
    _ = first_by_spelling.get_or_insert(letters(text[start..end]), written(text[from..to]))
  }

  first_by_spelling.values()
}

test "quotes what trying every stretch quotes" (syllables: Syllables, picked: Ids, pieces: Pieces) {
  ids = picked.map(picks => picks.flat_map(pick => syllables[Int(pick) % syllables.size]))
  var text = List<Symbol>()
  for (piece, has_gap) in pieces {
    match piece {
      :id(pick) => text.extend(ids[Int(pick) % ids.size])
      :retyped(pick, between) => for symbol in ids[Int(pick) % ids.size] {
        if symbol.spells != "" {
          text += [symbol, if between.spells == "" { between } else { :dot }]
        }
      }
      :syllable(pick) => text.extend(syllables[Int(pick) % syllables.size])
      :symbol(symbol) => text.push(symbol)
    }

    if has_gap { text.push(:space) }
  }

  expect quoted(ids.map(id => written(id)), written(text)) == modeled(ids, text)
}
