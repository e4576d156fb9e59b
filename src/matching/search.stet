// Finds the inventory's circuit IDs in a text, all of them in one pass.
pub module

part search_lemmas

import unicode
import extra/multi_search { Match }
import text/characters { is_letter_or_digit }

pub type Finder { pub readonly ids: List<Text>, searcher: multi_search.Searcher }

// The search tables for the IDs wouldn't fit in four gigabytes.
pub data TooManyIds {}

pub fn Finder.new(inventory: Set<Text>) -> Finder fails TooManyIds {
  require not inventory.has("")
  claim if succeeds { result.ids == inventory.keys() }

  ids = inventory.keys()

  // Overlapping matches are needed, since the longest ID at a place may be joined to what follows
  // it while a shorter one isn't, and since one ID may begin inside another.
  searcher = multi_search.compile(ids.map(id => id.bytes), :overlapping, ignore_case: false)
    else fail TooManyIds {}
  Finder { ids, searcher }
}

// Returns the IDs that the text mentions, in the inventory's order.
pub fn Finder.ids_in(self, text: Str) -> Set<Text> {
  // Each one is in the inventory, and is somewhere in the text with nothing joined on to it.
  claim every id in result {
    @ids.has(id) and any start in 0..=text.size { is_whole_at(text, id, start) }
  }

  // That the library's search misses nothing is only tested, so the rest suppose it.
  claim if @hits(text) returns seen and misses_nothing(seen, @ids, text) {
    // An ID with ASCII boundaries is found, unless it's inside a longer one that begins with it.
    every id in @ids {
      every start in 0..=text.size {
        if is_clear_at(text, id, start) {
          result.has(id) or any longer in result {
            any at in 0..=start {
              is_whole_at(text, longer, at) and is_prefix_inside(id, start, longer, at)
            }
          }
        }
      }
    }
  }

  claim if @hits(text) returns seen and misses_nothing(seen, @ids, text) {
    // No ID is found just because it's somewhere inside a longer one that begins with it.
    every id in result {
      any start in 0..=text.size {
        is_whole_at(text, id, start) and is_inside_no_longer_id(text, id, start, @ids)
      }
    }
  }

  hits = @hits(text)
  occurrences = hits.map(hit => occurrence_of(hit, @ids))

  // allow(slow-guard): it's one more pass over the hits.
  in_order = mentions(text, occurrences).sorted_by(mention => mention.index)
  check_real(in_order, @ids, text)
  prove every mention in in_order {
    is_real(mention, @ids, text) and is_whole_at(text, @ids[mention.index], mention.start)
  }

  prove every index, id in @ids {
    every start in 0..=text.size {
      if misses_nothing(hits, @ids, text) and is_clear_at(text, id, start) {
        is_accounted_for(text, @ids, in_order, id, start)
      }
    }
  } by {
    if misses_nothing(hits, @ids, text) and is_clear_at(text, id, start) {
      prove any occurrence in occurrences {
        occurrence.start == start
          and occurrence.index == index
          and is_real(occurrence, @ids, text)
          and is_set_off(text, occurrence)
      }

      prove every occurrence in occurrences {
        every mention in in_order {
          agrees_with_ids(text, @ids, mention, occurrence)
            and agrees_with_ids(text, @ids, occurrence, mention)
        }
      } by {
        covering_agrees_with_ids(text, @ids, mention, occurrence)
        covering_agrees_with_ids(text, @ids, occurrence, mention)
      }
    }
  }

  prove if misses_nothing(hits, @ids, text) {
    every mention in in_order {
      is_inside_no_longer_id(text, @ids[mention.index], mention.start, @ids)
    }
  }

  Set.of(in_order.map(mention => @ids[mention.index]))
}

// Returns where the text mentions IDs, in no particular order.
internal fn Finder.mentions_in(self, text: Str) -> List<Match> {
  // allow(slow-guard): it's one more pass over the hits.
  mentions(text, @hits(text).map(hit => occurrence_of(hit, @ids)))
}

// The search says where an ID ends, and which one it is.
data Hit { end: Int, index: Int }

fn Finder.hits(self, text: Str) -> List<Hit> {
  var hits = List<Hit>()
  @searcher.each_end(text, (end, index) => hits.push(Hit { end, index }))
  hits
}

spec fn misses_nothing(hits: [Hit], ids: [Text], text: [u8]) -> Bool {
  every index, id in ids {
    every start in 0..=text.size {
      if appears_at(text, id, start) {
        any hit in hits { hit.index == index and hit.end == start + id.size }
      }
    }
  }
}

fn occurrence_of(hit: Hit, ids: [Text]) -> Match {
  Match { start: hit.end - ids[hit.index].size, end: hit.end, index: hit.index }
}

// The library doesn't prove its overlapping search, so each hit that counts is checked here.
fn check_real(occurrences: [Match], ids: [Text], text: [u8]) {
  claim every occurrence in occurrences { is_real(occurrence, ids, text) }

  for occurrence in occurrences {
    if text[occurrence.start..occurrence.end] != ids[occurrence.index].bytes {
      panic("the search reported an ID that isn't there")
    }
  }
}

spec fn is_real(occurrence: Match, ids: [Text], text: [u8]) -> Bool {
  0 <= occurrence.index < ids.size
    and occurrence.end == occurrence.start + ids[occurrence.index].size
    and appears_at(text, ids[occurrence.index], occurrence.start)
}

// Whether the ID is at this place, and not next to an ASCII letter, digit, dash or slash.
spec fn is_whole_at(text: [u8], id: [u8], start: Int) -> Bool {
  appears_at(text, id, start)
    and not is_id_byte(text, start - 1)
    and not is_id_byte(text, start + id.size)
}

// Whether it's there with some other ASCII character, or the text's edge, on both sides.
spec fn is_clear_at(text: [u8], id: [u8], start: Int) -> Bool {
  appears_at(text, id, start)
    and is_boundary(text, start - 1)
    and is_boundary(text, start + id.size)
}

// Whether the ID at `start` lies within the longer one at `at`, and is a prefix of that one.
spec fn is_prefix_inside(id: [u8], start: Int, longer: [u8], at: Int) -> Bool {
  id.size < longer.size
    and appears_at(longer, id, 0)
    and at <= start
    and start + id.size <= at + longer.size
}

spec fn is_inside_no_longer_id(text: [u8], id: [u8], start: Int, ids: [Text]) -> Bool {
  every other in ids {
    every at in 0..=start {
      if is_clear_at(text, other, at) { not is_prefix_inside(id, start, other, at) }
    }
  }
}

// Picks the occurrences that count: those that stand alone, and aren't covered by a longer one.
fn mentions(text: Str, occurrences: [Match]) -> List<Match> {
  require every occurrence in occurrences { 0 <= occurrence.start < occurrence.end <= text.size }

  // AB-12 is never read out of AB-123, AB-12/4 or XAB-12.
  claim every mention in result { occurrences.has(mention) and not is_joined(text, mention) }

  // Where an ID has ASCII boundaries, it's found or one that covers it is.
  claim every occurrence in occurrences {
    if is_set_off(text, occurrence) {
      any mention in result { covers(text, mention, occurrence) }
    }
  }

  // Nothing shorter that it covers is found.
  claim every occurrence in occurrences {
    every mention in result {
      if is_set_off(text, occurrence) and covers(text, occurrence, mention) {
        size_of(occurrence) <= size_of(mention)
      }
    }
  }

  longest_first = occurrences.sorted_by(occurrence => -size_of(occurrence))
  max_size = size_of(longest_first.first() else return [])
  var by_start = Map<Int, Match>()
  for at, occurrence in longest_first {
    invariant every start, kept in by_start {
      kept.start == start and occurrences.has(kept) and not is_joined(text, kept)
    }

    invariant every _, kept in by_start {
      size_of(kept) <= max_size
        and every later in longest_first[at..] { size_of(later) <= size_of(kept) }
    }

    invariant every seen in longest_first[..at] {
      if is_set_off(text, seen) { has_cover(text, by_start, seen) }
    }

    invariant every _, kept in by_start {
      every other in longest_first {
        if is_set_off(text, other) and covers(text, other, kept) { size_of(other) <= size_of(kept) }
      }
    }

    if stands_alone(text, occurrence) and not is_covered(text, by_start, max_size, occurrence) {
      prove every other in longest_first[..at] {
        if is_set_off(text, other) { not covers(text, other, occurrence) }
      } by {
        cover_is_inherited(text, by_start, other, occurrence)
      }

      prove not by_start.has(occurrence.start)
      by_start[occurrence.start] = occurrence
    }
  }

  by_start.values()
}

spec fn has_cover(text: [u8], by_start: Map<Int, Match>, inner: Match) -> Bool {
  any _, outer in by_start { covers(text, outer, inner) }
}

// A cover can't begin further back than the longest occurrence would reach.
fn is_covered(text: [u8], by_start: Map<Int, Match>, max_size: Int, inner: Match) -> Bool {
  proved require every start, outer in by_start {
    outer.start == start and outer.end - outer.start <= max_size
  }

  claim result == has_cover(text, by_start, inner)

  any start in inner.end - max_size..=inner.start {
    by_start.get(start) is some(outer) and is_covering(text, outer, inner)
  }
}

fn size_of(occurrence: Match) -> Int { occurrence.end - occurrence.start }

// One occurrence covers another that lies within it, and that it begins with.
spec fn covers(text: [u8], outer: Match, inner: Match) -> Bool {
  0 <= outer.start <= inner.start <= inner.end <= outer.end <= text.size
    and every k in 0..inner.end - inner.start { text[outer.start + k] == text[inner.start + k] }
}

fn is_covering(text: [u8], outer: Match, inner: Match) -> Bool {
  claim result == covers(text, outer, inner)

  outer.start <= inner.start
    and inner.end <= outer.end
    and text[outer.start..outer.end].starts_with(text[inner.start..inner.end])
}

// The claims speak of ASCII neighbors. Other characters are left to Unicode's tables.
spec fn is_joined(text: [u8], occurrence: Match) -> Bool {
  is_id_byte(text, occurrence.start - 1) or is_id_byte(text, occurrence.end)
}

spec fn is_set_off(text: [u8], occurrence: Match) -> Bool {
  is_boundary(text, occurrence.start - 1) and is_boundary(text, occurrence.end)
}

spec fn is_id_byte(text: [u8], at: Int) -> Bool {
  0 <= at < text.size and text[at] is 'a'..='z' | 'A'..='Z' | '0'..='9' | '-' | '/'
}

spec fn is_boundary(text: [u8], at: Int) -> Bool {
  not (0 <= at < text.size) or (text[at] < 128 and not is_id_byte(text, at))
}

fn stands_alone(text: Str, occurrence: Match) -> Bool {
  claim if is_joined(text, occurrence) { not result }
  claim if is_set_off(text, occurrence) { result }

  var before = text[..occurrence.start], after = text[occurrence.end..]
  not joins_on(before.next_back()) and not joins_on(after.next_char())
}

// Whether a character beside an ID makes it part of something longer. An edge of the text doesn't.
internal fn joins_on(neighbor: Char?) -> Bool {
  c = neighbor else return false
  if Int(c) < 128 { return c is 'a'..='z' | 'A'..='Z' | '0'..='9' | '-' | '/' }
  is_letter_or_digit(c) or unicode.category(c) is :dash_punctuation
}
