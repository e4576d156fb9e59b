// The steps from occurrences that cover one another to what the claims of `ids_in` say about IDs.
part of search

// Whether this ID is among the mentions or inside a longer one of them, and no mention is a prefix
// inside it.
spec fn is_accounted_for(text: [u8], ids: [Text], found: [Match], id: Text, start: Int) -> Bool {
  (any mention in found {
    is_real(mention, ids, text)
      and (ids[mention.index] == id
        or is_prefix_inside(id, start, ids[mention.index], mention.start))
  })
    and every mention in found {
      is_real(mention, ids, text)
        and not is_prefix_inside(ids[mention.index], mention.start, id, start)
    }
}

spec fn agrees_with_ids(text: [u8], ids: [Text], outer: Match, inner: Match) -> Bool {
  not (is_real(outer, ids, text) and is_real(inner, ids, text))
    or covers(text, outer, inner)
      == (is_prefix_inside(ids[inner.index], inner.start, ids[outer.index], outer.start)
        or (outer.start == inner.start and ids[outer.index] == ids[inner.index]))
}

proof fn covering_agrees_with_ids(text: [u8], ids: [Text], outer: Match, inner: Match) {
  claim agrees_with_ids(text, ids, outer, inner)
}

proof fn cover_is_inherited(text: [u8], by_start: Map<Int, Match>, outer: Match, inner: Match) {
  claim if has_cover(text, by_start, outer) and covers(text, outer, inner) {
    has_cover(text, by_start, inner)
  }

  prove every _, top in by_start {
    if covers(text, top, outer) and covers(text, outer, inner) { covers(text, top, inner) }
  } by {
    covering_is_transitive(text, top, outer, inner)
  }
}

proof fn covering_is_transitive(text: [u8], top: Match, outer: Match, inner: Match) {
  claim if covers(text, top, outer) and covers(text, outer, inner) { covers(text, top, inner) }
}
