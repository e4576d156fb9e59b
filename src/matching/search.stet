// Finds the inventory's circuit IDs in a text, all of them in one pass.
pub module

import unicode
import extra/multi_search { Match }

pub type Finder { pub readonly ids: List<Text>, searcher: multi_search.Searcher }

// The search tables for the IDs wouldn't fit in four gigabytes.
pub data TooManyIds {}

pub fn Finder.new(inventory: Set<Text>) -> Finder fails TooManyIds {
  require not inventory.has("")
  claim if succeeds { result.ids == inventory.keys() }

  ids = inventory.keys()

  // Overlapping matches are needed, since the longest ID at a place may be joined to what follows
  // it while a shorter one isn't, and since one ID may begin inside another.
  searcher = multi_search.compile(ids.map(id => id.bytes), :overlapping, ignore_case: false)
    else fail TooManyIds {}
  Finder { ids, searcher }
}

// Returns the IDs that the text mentions, in the inventory's order.
pub fn Finder.ids_in(self, text: Str) -> Set<Text> {
  // Each one is in the inventory, and is somewhere in the text with nothing joined on to it.
  claim every id in result {
    @ids.has(id) and any start in 0..=text.size { is_whole_at(text, id, start) }
  }

  // That the library's search misses nothing is only tested, so the rest suppose it.
  claim if @hits(text) returns seen and misses_nothing(seen, @ids, text) {
    // An ID with ASCII boundaries is found, unless it's inside a longer one that begins with it.
    every id in @ids {
      every start in 0..=text.size {
        if is_clear_at(text, id, start) {
          result.has(id) or any longer in result {
            any at in 0..=start {
              is_whole_at(text, longer, at) and is_prefix_inside(id, start, longer, at)
            }
          }
        }
      }
    }
  }

  claim if @hits(text) returns seen and misses_nothing(seen, @ids, text) {
    // No ID is found just because it's somewhere inside a longer one that begins with it.
    every id in result {
      any start in 0..=text.size {
        is_whole_at(text, id, start) and every other in @ids {
          every at in 0..=start {
            if is_clear_at(text, other, at) { not is_prefix_inside(id, start, other, at) }
          }
        }
      }
    }
  }

  hits = @hits(text)
  occurrences = hits.map(hit => occurrence_of(hit, @ids))
  in_order = mentions(text, occurrences).sorted_by(mention => mention.index)
  check_real(in_order, @ids, text)
  prove every mention in in_order {
    is_real(mention, @ids, text) and is_whole_at(text, @ids[mention.index], mention.start)
  }

  prove if misses_nothing(hits, @ids, text) {
    every mention in in_order {
      every other in @ids {
        if is_clear_at(text, other, mention.start) { other.size <= @ids[mention.index].size }
      }
    }
  }

  Set.of(in_order.map(mention => @ids[mention.index]))
}

// The search says where an ID ends, and which one it is.
data Hit { end: Int, index: Int }

fn Finder.hits(self, text: Str) -> List<Hit> {
  var hits = List<Hit>()
  @searcher.each_end(text, (end, index) => hits.push(Hit { end, index }))
  hits
}

spec fn misses_nothing(hits: [Hit], ids: [Text], text: [u8]) -> Bool {
  every index, id in ids {
    every start in 0..=text.size {
      if appears_at(text, id, start) {
        any hit in hits { hit.index == index and hit.end == start + id.size }
      }
    }
  }
}

fn occurrence_of(hit: Hit, ids: [Text]) -> Match {
  Match { start: hit.end - ids[hit.index].size, end: hit.end, index: hit.index }
}

// The library doesn't prove its overlapping search, so each hit that counts is checked here.
fn check_real(occurrences: [Match], ids: [Text], text: [u8]) {
  claim every occurrence in occurrences { is_real(occurrence, ids, text) }

  for occurrence in occurrences {
    if text[occurrence.start..occurrence.end] != ids[occurrence.index].bytes {
      panic("the search reported an ID that isn't there")
    }
  }
}

spec fn is_real(occurrence: Match, ids: [Text], text: [u8]) -> Bool {
  0 <= occurrence.index < ids.size
    and occurrence.end == occurrence.start + ids[occurrence.index].size
    and appears_at(text, ids[occurrence.index], occurrence.start)
}

// Whether the ID is at this place, and not next to an ASCII letter, digit, dash or slash.
spec fn is_whole_at(text: [u8], id: [u8], start: Int) -> Bool {
  appears_at(text, id, start)
    and not is_id_byte(text, start - 1)
    and not is_id_byte(text, start + id.size)
}

// Whether it's there with some other ASCII character, or the text's edge, on both sides.
spec fn is_clear_at(text: [u8], id: [u8], start: Int) -> Bool {
  appears_at(text, id, start)
    and is_boundary(text, start - 1)
    and is_boundary(text, start + id.size)
}

// Whether the ID at `start` lies within the longer one at `at`, and is a prefix of that one.
spec fn is_prefix_inside(id: [u8], start: Int, longer: [u8], at: Int) -> Bool {
  id.size < longer.size
    and appears_at(longer, id, 0)
    and at <= start
    and start + id.size <= at + longer.size
}

// Picks the occurrences that count: of those that stand alone, the longest at each place.
fn mentions(text: Str, occurrences: [Match]) -> List<Match> {
  // AB-12 is never read out of AB-123, AB-12/4 or XAB-12.
  claim every mention in result { occurrences.has(mention) and not is_joined(text, mention) }

  // Where an ID has ASCII boundaries, it's found or a longer one is, and never a prefix of it.
  claim every occurrence in occurrences {
    if is_set_off(text, occurrence) {
      result.any(mention => mention.start == occurrence.start) and every mention in result {
        if mention.start == occurrence.start { mention.end >= occurrence.end }
      }
    }
  }

  var longest = Map<Int, Match>()
  for at, occurrence in occurrences {
    invariant every start, best in longest { best.start == start }
    invariant every seen in occurrences[..at] {
      if is_set_off(text, seen) {
        longest.get(seen.start) is some(best) and best.end >= seen.end
      }
    }

    if not stands_alone(text, occurrence) { continue }
    if longest.get(occurrence.start) is some(best) and best.end >= occurrence.end { continue }
    longest[occurrence.start] = occurrence
  }

  longest.values()
}

// The claims speak of ASCII neighbors. Other characters are left to Unicode's tables.
spec fn is_joined(text: [u8], occurrence: Match) -> Bool {
  is_id_byte(text, occurrence.start - 1) or is_id_byte(text, occurrence.end)
}

spec fn is_set_off(text: [u8], occurrence: Match) -> Bool {
  is_boundary(text, occurrence.start - 1) and is_boundary(text, occurrence.end)
}

spec fn is_id_byte(text: [u8], at: Int) -> Bool {
  0 <= at < text.size and text[at] is 'a'..='z' | 'A'..='Z' | '0'..='9' | '-' | '/'
}

spec fn is_boundary(text: [u8], at: Int) -> Bool {
  not (0 <= at < text.size) or (text[at] < 128 and not is_id_byte(text, at))
}

fn stands_alone(text: Str, occurrence: Match) -> Bool {
  claim if is_joined(text, occurrence) { not result }
  claim if is_set_off(text, occurrence) { result }

  var before = text[..occurrence.start], after = text[occurrence.end..]
  not joins_on(before.next_back()) and not joins_on(after.next_char())
}

// Whether a character beside an ID makes it part of something longer. An edge of the text doesn't.
fn joins_on(neighbor: Char?) -> Bool {
  c = neighbor else return false
  if Int(c) < 128 { return c is 'a'..='z' | 'A'..='Z' | '0'..='9' | '-' | '/' }
  unicode.is_letter(c) or unicode.is_digit(c) or unicode.category(c) is :dash_punctuation
}
