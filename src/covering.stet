// Turns marks on words into the bytes to cover, and covers them.
import ./words { Span }

pub type Mark =
  | ordinary
  | boilerplate  // It needn't be covered, but isn't worth producing by itself.
  | protected
  | suspect  // It may be protected, and a lawyer has to say.

pub fn Mark.is_sensitive(self) -> Bool {
  claim result == (self == :protected or self == :suspect)

  self is :protected | :suspect
}

pub const redaction_notice = "[REDACTED]"

// Whether the word lies wholly inside one of the spans.
pub spec fn is_covered(word: Span, spans: [Span]) -> Bool {
  any span in spans { span.start <= word.start and word.end <= span.end }
}

// Returns a span for each run of sensitive words, given where each word is in the text.
pub fn spans_to_cover(text: Str, words: [Span], marks: [Mark]) -> List<Span> {
  require marks.size == words.size
  claim every at in 0..words.size {
    if marks[at].is_sensitive() { is_covered(words[at], result) }
  }

  var spans = List<Span>()
  for at, mark in marks {
    if not mark.is_sensitive() { continue }
    word = with_punctuation(text, words, at)
    if at > 0 and marks[at - 1].is_sensitive() {
      // The words come in order, but with min and max, covering them doesn't depend on it.
      edit run = spans[spans.size - 1]
      run.end = max(run.end, word.end)
      run.start = min(run.start, word.start)
    } else {
      spans.push(word)
    }
  }

  spans
}

// Widens a word over the punctuation that touches it, so that covering 5 in "$5?" leaves no hint.
fn with_punctuation(text: Str, words: [Span], at: Size) -> Span {
  claim result.start <= words[at].start and words[at].end <= result.end

  floor = if at > 0 { words[at - 1].end } else { 0 }
  ceiling = if at + 1 < words.size { words[at + 1].start } else { text.size }
  var start = words[at].start, end = words[at].end
  while start > floor and not text[start - 1].is_space() { start -= 1 }
  while end < ceiling and not text[end].is_space() { end += 1 }
  Span { start, end }
}

// Returns the text with a notice in place of each span. The spans have to be in order, and apart.
pub fn cover(text: Str, spans: [Span]) -> Text {
  var covered = "", shown_from = 0
  for span in spans {
    covered.add(text[shown_from..span.start])
    covered.add(redaction_notice)
    shown_from = span.end
  }

  covered + text[shown_from..]
}
