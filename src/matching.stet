// Finds one phrase in a text. This is how the words of a tag or a link are found.
import ./words { Span, WordKey, are_in_order }

// Whether the first `size` words of the phrase come just before the position `end` in the text.
pub spec fn ends_with(text: [WordKey], end: Int, phrase: [WordKey], size: Int) -> Bool {
  0 <= size <= end <= text.size and size <= phrase.size and text[end - size..end] == phrase[..size]
}

// Returns each place where `phrase` occurs in `text`. A place that overlaps the one before it is
// left out, so that together they're no longer than the text.
//
// This is the Knuth-Morris-Pratt search. A plain one takes quadratic time on text that repeats
// itself, as a spreadsheet's does.
pub fn find_all(text: [WordKey], phrase: [WordKey]) -> List<Span> {
  require not phrase.is_empty()
  claim are_in_order(result, text.size)
  claim every place in result {
    place.size() == phrase.size and text[place.start..place.end] == phrase
  }

  claim every end in 0..=text.size {
    if ends_with(text, end, phrase, phrase.size) {
      any place in result { place.has(end - phrase.size) }
    }
  }

  fallbacks = fallbacks_of(phrase)
  var found = List<Span>(), matched: Size = 0
  spec var floor = 0
  for at, key in text {
    invariant 0 <= floor <= at and are_in_order(found, floor) and matched < phrase.size

    invariant every end in 0..floor + phrase.size {
      if ends_with(text, end, phrase, phrase.size) {
        any place in found { place.has(end - phrase.size) }
      }
    }

    spec before = matched
    matched = extend_match(phrase, fallbacks, matched, key)
    proof stays_longest(text, at, phrase, before, matched, at - floor)
    if matched == phrase.size {
      found.push(Span { start: at + 1 - phrase.size, end: at + 1 })
      matched = 0
      spec floor = at + 1
    }
  }

  found
}

// Whether `size` words of the phrase come just before `end`, and no more do, up to `most`.
spec fn is_longest(text: [WordKey], end: Int, phrase: [WordKey], size: Int, most: Int) -> Bool {
  size <= most
    and ends_with(text, end, phrase, size)
    and every longer in size + 1..=most { not ends_with(text, end, phrase, longer) }
}

spec fn are_fallbacks(fallbacks: [Size], phrase: [WordKey]) -> Bool {
  every at, size in fallbacks { is_longest(phrase, at + 1, phrase, size, at) }
}

// Returns, for each i, the size of the longest proper prefix that phrase[..=i] ends with.
fn fallbacks_of(phrase: [WordKey]) -> List<Size> {
  require not phrase.is_empty()
  claim result.size == phrase.size and are_fallbacks(result, phrase)

  var fallbacks: List<Size> = [0]
  for at in 1..phrase.size {
    size = extend_match(phrase, fallbacks, fallbacks[at - 1], phrase[at])
    proof stays_longest(phrase, at, phrase, fallbacks[at - 1], size, at - 1)
    fallbacks.push(size)
  }

  fallbacks
}

// Whether the phrase's first `matched` words end with its first `size`, and `key` comes after
// those.
spec fn goes_on(phrase: [WordKey], matched: Int, size: Int, key: WordKey) -> Bool {
  ends_with(phrase, matched, phrase, size) and size < phrase.size and phrase[size] == key
}

spec fn is_extension(phrase: [WordKey], matched: Int, key: WordKey, size: Int) -> Bool {
  (size == 0 or goes_on(phrase, matched, size - 1, key))
    and every longer in size..=matched { not goes_on(phrase, matched, longer, key) }
}

// Returns how much of the phrase has matched once `key` follows its first `matched` words.
fn extend_match(phrase: [WordKey], fallbacks: [Size], matched: Size, key: WordKey) -> Size {
  proved require matched < phrase.size
    and matched <= fallbacks.size
    and are_fallbacks(fallbacks, phrase)
  claim is_extension(phrase, matched, key, result)

  var size = matched
  while size > 0 and phrase[size] != key { size = fallbacks[size - 1] }

  if phrase[size] == key { size + 1 } else { 0 }
}

proof fn one_more_word(text: [WordKey], at: Int, phrase: [WordKey], size: Int) {
  require 0 <= at < text.size, size >= 1
  claim ends_with(text, at + 1, phrase, size)
    == (ends_with(text, at, phrase, size - 1)
      and size <= phrase.size
      and phrase[size - 1] == text[at])
}

proof fn stays_longest(
  text: [WordKey],
  at: Int,
  phrase: [WordKey],
  before: Int,
  after: Int,
  most: Int,
) {
  require 0 <= at < text.size, after >= 0, is_longest(text, at, phrase, before, most)
  require is_extension(phrase, before, text[at], after)
  claim is_longest(text, at + 1, phrase, after, most + 1)

  prove every longer in after + 1..=most + 1 { not ends_with(text, at + 1, phrase, longer) } by {
    one_more_word(text, at, phrase, longer)
  }
}
