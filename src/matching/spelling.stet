// Finds the stretches of a block's descriptions that spell an ID, however it was typed.
pub module

import text_search { Span }
import unicode
import extra/multi_search { Match }
import text/characters { is_letter_or_digit }
import ./search { Finder, TooManyIds, joins_on }

// An ID needs this many letters and digits, or text would spell it by chance.
const min_spelling_chars = 5

// A quote has at most this many characters on each side of its stretch.
const max_context_chars = 20

// One text spells another if their spellings are equal.
pub fn spelling_of(text: Str) -> Text {
  claim result.chars.remaining() == spelled(text.chars.remaining())

  var spelling = ""
  for c in text.chars {
    invariant spelling.chars.remaining() + spelled(_rest.chars.remaining())
      == spelled(text.chars.remaining())

    if is_letter_or_digit(c) { spelling.push_char(folded(c)) }
  }

  spelling
}

spec fn spelled(chars: [Char]) -> [Char] {
  chars.filter(c => unicode.is_letter(c) or unicode.is_digit(c)).map(c => folded(c))
}

fn folded(c: Char) -> Char {
  // No digit counts as another, and only ASCII letters change.
  claim result == c or c is 'A'..='Z' or c is 'a'..='z'

  match c {
    'O' | 'o' => '0'
    'I' | 'i' | 'L' | 'l' => '1'
    else => c.lower_ascii()
  }
}

// A stretch that spells an ID, and what runs on from it on each side.
pub data Quote { before: Text, stretch: Text, after: Text }

pub fn Quote.typed(self) -> Text { "{@before}{@stretch}{@after}" }

// Whether the quote's three parts are in the text, one after another.
spec fn is_quoted_at(quote: Quote, text: [u8], start: Int) -> Bool {
  appears_at(text, quote.before, start)
    and appears_at(text, quote.stretch, start + quote.before.size)
    and appears_at(text, quote.after, start + quote.before.size + quote.stretch.size)
}

spec fn is_quoted_from(quote: Quote, text: [u8]) -> Bool {
  any start in 0..=text.size { is_quoted_at(quote, text, start) }
}

pub spec fn is_described(quote: Quote, block: [u8], descriptions: [Span]) -> Bool {
  any span in descriptions {
    span.start <= span.end <= block.size and is_quoted_from(quote, block[span.start..span.end])
  }
}

pub type Speller { searcher: multi_search.Searcher }

// Leaving out the short IDs hides nothing, since a longer stretch has a longer spelling.
pub fn Speller.new(inventory: Set<Text>) -> Speller fails TooManyIds {
  spellings = Set.of(inventory.keys().map(id => spelling_of(id)))
    .keys()
    .filter(spelling => spelling.char_count() >= min_spelling_chars)
  searcher = multi_search.compile(
    spellings.map(each => each.bytes),
    :overlapping,
    ignore_case: false,
  ) else fail TooManyIds {}
  Speller { searcher }
}

// Quotes the first stretch with each spelling, in the block's order. One that lies within a longer
// one, or within a found mention, doesn't count. The descriptions have to be in order.
pub fn Speller.quotes_in(self, block: Str, descriptions: [Span], finder: Finder) -> List<Quote> {
  require descriptions.all(span => block.slice(span.start, span.end) is not none)
  claim every quote in result { is_described(quote, block, descriptions) }

  var mentions = finder.mentions_in(block).sorted_by(mention => -mention.start)

  // How far the mentions reach that begin no later than the current stretch.
  var reach = 0
  var quotes = List<Quote>(), quoted = Set<Int>()
  for span in descriptions {
    description = block[span.start..span.end]
    for stretch in @longest_stretches(description) {
      while mentions.last() is some(next) and next.start <= span.start + stretch.start {
        reach = max(reach, next.end)
        _ = mentions.pop()
      }

      if span.start + stretch.end <= reach or quoted.has(stretch.index) { continue }
      quoted.add(stretch.index)
      quotes.push(quote_of(description, stretch))
    }
  }

  quotes
}

// Returns the runs of whole words that spell an ID and lie within no longer one, in order.
fn Speller.longest_stretches(self, description: Str) -> List<Match> {
  // For each place in the spelling that isn't inside a word, the number of words before it.
  var words_before: List<Int?> = [0]
  var spelling = ""
  words = words_in(description)
  for at, word in words {
    spelling.add(spelling_of(description[word.start..word.end]))
    words_before.grow_to(spelling.size, none)
    words_before.push(at + 1)
  }

  var stretches = List<Match>()
  @searcher.each_end(spelling, (end, index) => {
    if words_before[end] is some(past)
        and words_before[end - Int(@searcher.needle_size(index))] is some(first) {
      keep_longest(edit stretches, Match {
        start: words[first].start,
        end: words[past - 1].end,
        index,
      })
    }
  })

  stretches
}

// The stretches come in the order of their ends, so only the last ones can lie within the new one.
fn keep_longest(edit kept: List<Match>, new: Match) {
  if kept.last() is some(last) and last.end == new.end and last.start <= new.start { return }
  while kept.last() is some(last) and last.start >= new.start { _ = kept.pop() }
  kept.push(new)
}

// A word is a run of letters and digits.
fn words_in(text: Str) -> List<Span> {
  var words = List<Span>(), rest = text
  loop {
    (_, from_word) = unicode.split_prefix_where(rest, c => not is_letter_or_digit(c))
    if from_word.is_empty() { return words }
    rest = unicode.split_prefix_where(from_word, c => is_letter_or_digit(c)).1
    words.push(Span { start: text.size - from_word.size, end: text.size - rest.size })
  }
}

fn quote_of(description: Str, stretch: Match) -> Quote {
  claim is_quoted_from(result, description)

  start = stretch.start - run_on_size(description[..stretch.start], is_backward: true)
  end = stretch.end + run_on_size(description[stretch.end..], is_backward: false)
  quote = Quote {
    before: description[start..stretch.start],
    stretch: description[stretch.start..stretch.end],
    after: description[stretch.end..end],
  }

  prove is_quoted_at(quote, description, start)
  quote
}

// Returns how many bytes a quote takes from the text's start, or from its end.
fn run_on_size(text: Str, is_backward: Bool) -> Size {
  var rest = text, size = 0
  for _ in 0..max_context_chars {
    if not joins_on(if is_backward { rest.next_back() } else { rest.next_char() }) { break }
    size = text.size - rest.size
  }

  size
}
