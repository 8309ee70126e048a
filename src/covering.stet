// Turns marks on words into the bytes to cover, and covers them.
import ./words { Span, are_in_order, is_marked }

pub type Mark =
  | ordinary
  | boilerplate  // It needn't be covered, but isn't worth producing by itself.
  | protected
  | suspect  // It may be protected, and a lawyer has to say.

pub fn Mark.is_sensitive(self) -> Bool {
  claim result == (self == :protected or self == :suspect)

  self is :protected | :suspect
}

pub const redaction_notice = "[REDACTED]"

// Whether the word lies wholly inside one of the spans.
pub spec fn is_covered(word: Span, spans: [Span]) -> Bool {
  any span in spans { span.start <= word.start and word.end <= span.end }
}

// Whether no byte of the word lies inside any of the spans.
pub spec fn is_untouched(word: Span, spans: [Span]) -> Bool {
  every span in spans { span.end <= word.start or word.end <= span.start }
}

// Returns a span for each run of sensitive words, given where each word is in the text.
pub fn spans_to_cover(text: Str, words: [Span], marks: [Mark]) -> List<Span> {
  require marks.size == words.size
  claim every at in 0..words.size {
    if marks[at].is_sensitive() { is_covered(words[at], result) }
  }

  claim if are_in_order(words, text.size) {
    every at in 0..words.size { marks[at].is_sensitive() or is_untouched(words[at], result) }
  }

  claim result.is_empty() or any mark in marks { mark.is_sensitive() }

  var spans = List<Span>()
  for at, mark in marks {
    invariant if are_in_order(words, text.size) and at > 0 and marks[at - 1].is_sensitive() {
      spans.last() is some(run)
        and every other in 0..at { marks[other].is_sensitive() or words[other].end <= run.start }
    }

    invariant if are_in_order(words, text.size) {
      every other in 0..words.size {
        marks[other].is_sensitive() or every span in spans {
          span.end <= words[other].start or (other < at and words[other].end <= span.start)
        }
      }
    }

    if not mark.is_sensitive() { continue }
    word = with_punctuation(text, words, at)
    if at > 0 and marks[at - 1].is_sensitive() {
      // The words come in order, but with min and max, covering them doesn't depend on it.
      edit run = spans[spans.size - 1]
      run.end = max(run.end, word.end)
      run.start = min(run.start, word.start)
    } else {
      spans.push(word)
    }
  }

  spans
}

// Widens a word over the punctuation that touches it, so that covering 5 in "$5?" leaves no hint.
fn with_punctuation(text: Str, words: [Span], at: Size) -> Span {
  claim result.start <= words[at].start and words[at].end <= result.end
  claim if are_in_order(words, text.size) {
    every other, word in words {
      (other >= at or word.end <= result.start) and (other <= at or result.end <= word.start)
    }
  }

  floor = if at > 0 { words[at - 1].end } else { 0 }
  ceiling = if at + 1 < words.size { words[at + 1].start } else { text.size }
  var start = words[at].start, end = words[at].end
  while start > floor and not text[start - 1].is_space() { start -= 1 }
  while end < ceiling and not text[end].is_space() { end += 1 }
  Span { start, end }
}

// Returns the text with a notice in place of each span. The spans have to be in order, and apart.
pub fn cover(text: Str, spans: [Span]) -> Text {
  claim are_in_order(spans, text.size)
  claim result.bytes == shown_up_to(text.bytes, spans, text.size)

  var covered = "", shown_from = 0
  for at, span in spans {
    invariant every end in shown_from..=text.size {
      covered.bytes + text.bytes[shown_from..end] == shown_up_to(text.bytes, spans[..at], end)
    }

    covered.add(text[shown_from..span.start])
    covered.add(redaction_notice)
    shown_from = span.end
  }

  covered + text[shown_from..]
}

// The text as far as `end`, with a notice in place of each span.
pub spec fn shown_up_to(text: [u8], spans: [Span], end: Int) -> [u8] {
  last = spans.last() else return bytes_between(text, 0, end)
  shown_up_to(text, spans[..spans.size - 1], last.start)
    + redaction_notice.bytes
    + bytes_between(text, last.end, end)
}

spec fn bytes_between(text: [u8], start: Int, end: Int) -> [u8] {
  if 0 <= start <= end <= text.size { text[start..end] } else { [] }
}

// Whether two texts are the same, apart from bytes that are inside the spans.
spec fn differ_only_in(text: [u8], other: [u8], spans: [Span]) -> Bool {
  text.size == other.size and every at in 0..text.size {
    text[at] == other[at] or any span in spans { span.start <= at < span.end }
  }
}

// Whether `shown` says nothing of the text's marked words: with any other bytes in their places, it
// would have come out just the same. `first` is the position of the first word's mark.
pub spec fn hides_marked(
  shown: [u8],
  text: [u8],
  words: [Span],
  first: Int,
  marks: [Bool],
) -> Bool {
  any spans: [Span] {
    every other: [u8] {
      is_alike = text.size == other.size and every byte in 0..text.size {
        text[byte] == other[byte]
          or any at, word in words { word.has(byte) and is_marked(marks, first + at) }
      }

      if is_alike { shown == shown_up_to(other, spans, other.size) }
    }
  }
}

// What's under a notice is gone: any other bytes there would have come out just the same.
pub proof fn covered_words_are_gone(
  text: [u8],
  spans: [Span],
  words: [Span],
  first: Int,
  marks: [Bool],
) {
  require are_in_order(spans, text.size), spans.size <= 1 << 48
  require every at, word in words {
    if is_marked(marks, first + at) { is_covered(word, spans) }
  }

  claim hides_marked(shown_up_to(text, spans, text.size), text, words, first, marks)

  prove every other: [u8] {
    if differ_only_in(text, other, spans) {
      shown_up_to(text, spans, text.size) == shown_up_to(other, spans, text.size)
    }
  } by {
    shown_alike(text, other, spans, text.size)
  }
}

proof fn shown_alike(text: [u8], other: [u8], spans: [Span], end: Int) {
  require are_in_order(spans, end), 0 <= end <= text.size, text.size == other.size
  require differ_only_in(text[..end], other[..end], spans)
  claim shown_up_to(text, spans, end) == shown_up_to(other, spans, end)

  if spans.last() is some(last) {
    shown_alike(text, other, spans[..spans.size - 1], last.start)
  }
}
