// Finds the inventory's circuit IDs in a text, all of them in one pass.
pub module

import unicode
import extra/multi_search { Match }

pub type Finder { ids: List<Text>, searcher: multi_search.Searcher }

// The search tables for the IDs wouldn't fit in four gigabytes.
pub data TooManyIds {}

pub fn Finder.new(inventory: Set<Text>) -> Finder fails TooManyIds {
  require not inventory.has("")

  ids = inventory.keys()

  // Overlapping matches are needed, since the longest ID at a place may be joined to what follows
  // it while a shorter one isn't, and since one ID may begin inside another.
  searcher = multi_search.compile(ids.map(id => id.bytes), :overlapping, ignore_case: false)
    else fail TooManyIds {}
  Finder { ids, searcher }
}

// Returns the IDs that the text mentions, in the inventory's order.
pub fn Finder.ids_in(self, text: Str) -> Set<Text> {
  var occurrences = List<Match>()
  @searcher.each_end(text, (end, index) => {
    occurrences.push(Match { start: end - @ids[index].size, end, index })
  })

  in_order = mentions(text, occurrences).sorted_by(mention => mention.index)
  Set.of(in_order.map(mention => @ids[mention.index]))
}

// Picks the occurrences that count: of those that stand alone, the longest at each place.
fn mentions(text: Str, occurrences: [Match]) -> List<Match> {
  // AB-12 is never read out of AB-123, AB-12/4 or XAB-12.
  claim every mention in result { occurrences.has(mention) and not is_joined(text, mention) }

  // Where an ID has ASCII boundaries, it's found or a longer one is, and never a prefix of it.
  claim every occurrence in occurrences {
    if is_set_off(text, occurrence) {
      result.any(mention => mention.start == occurrence.start) and every mention in result {
        if mention.start == occurrence.start { mention.end >= occurrence.end }
      }
    }
  }

  var longest = Map<Int, Match>()
  for at, occurrence in occurrences {
    invariant every start, best in longest { best.start == start }
    invariant every seen in occurrences[..at] {
      if is_set_off(text, seen) {
        longest.get(seen.start) is some(best) and best.end >= seen.end
      }
    }

    if not stands_alone(text, occurrence) { continue }
    if longest.get(occurrence.start) is some(best) and best.end >= occurrence.end { continue }
    longest[occurrence.start] = occurrence
  }

  longest.values()
}

// The claims speak of ASCII neighbors. Other characters are left to Unicode's tables.
spec fn is_joined(text: [u8], occurrence: Match) -> Bool {
  is_id_byte(text, occurrence.start - 1) or is_id_byte(text, occurrence.end)
}

spec fn is_set_off(text: [u8], occurrence: Match) -> Bool {
  is_boundary(text, occurrence.start - 1) and is_boundary(text, occurrence.end)
}

spec fn is_id_byte(text: [u8], at: Int) -> Bool {
  0 <= at < text.size and text[at] is 'a'..='z' | 'A'..='Z' | '0'..='9' | '-' | '/'
}

spec fn is_boundary(text: [u8], at: Int) -> Bool {
  not (0 <= at < text.size) or (text[at] < 128 and not is_id_byte(text, at))
}

fn stands_alone(text: Str, occurrence: Match) -> Bool {
  claim if is_joined(text, occurrence) { not result }
  claim if is_set_off(text, occurrence) { result }

  var before = text[..occurrence.start], after = text[occurrence.end..]
  not joins_on(before.next_back()) and not joins_on(after.next_char())
}

// Whether a character beside an ID makes it part of something longer. An edge of the text doesn't.
fn joins_on(neighbor: Char?) -> Bool {
  c = neighbor else return false
  if Int(c) < 128 { return c is 'a'..='z' | 'A'..='Z' | '0'..='9' | '-' | '/' }
  unicode.is_letter(c) or unicode.is_digit(c) or unicode.category(c) is :dash_punctuation
}
