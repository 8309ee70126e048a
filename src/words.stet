// Text is compared by its words, so that a copy is still a copy after a mail program has wrapped it
// again, put > before its lines or changed its quotation marks.
import json { Json }
import unicode

// The positions from `start` up to, but not including, `end`.
pub data Span { start: Size, end: Size } where start <= end

pub Span is Json

pub fn Span.size(self) -> Size { @end - @start }

pub fn Span.shifted(self, offset: Size) -> Span {
  Span { start: @start + offset, end: @end + offset }
}

pub fn Span.counted_from(self, first: Size) -> Span {
  Span { start: @start - first, end: @end - first }
}

// Returns the part of this span that's in `bounds`. The two have to meet.
pub fn Span.within(self, bounds: Span) -> Span {
  Span { start: max(@start, bounds.start), end: min(@end, bounds.end) }
}

pub spec fn Span.has(self, at: Int) -> Bool { @start <= at < @end }

pub spec fn Span.is_inside(self, bounds: Span) -> Bool {
  bounds.start <= @start and @end <= bounds.end
}

pub spec fn Span.meets(self, other: Span) -> Bool { @start < other.end and other.start < @end }

// Returns the positions in `spans` of those that overlap `other`. They have to be in order, and not
// overlap each other.
pub fn overlapping(spans: [Span], other: Span) -> Span {
  claim if are_in_order(spans, Int.max_value()) {
    every at, span in spans { result.has(at) == span.meets(other) }
  }

  Span {
    start: spans.partition_point(span => span.end <= other.start),
    end: spans.partition_point(span => span.start < other.end),
  }
}

pub spec fn is_in_any(at: Int, spans: [Span]) -> Bool {
  any span in spans { span.has(at) }
}

// Whether the runs have gaps between them, and take in just what the spans do.
pub spec fn are_runs_of(runs: [Span], spans: [Span]) -> Bool {
  (every span in spans {
    any run in runs { span.is_inside(run) }
  })
    and every later, run in runs {
      (every earlier in 0..later { runs[earlier].end < run.start })
        and (every at in run.start..run.end { is_in_any(at, spans) })
        and (any span in spans { span.start == run.start })
        and any span in spans { span.end == run.end }
    }
}

// Returns each unbroken run of the positions that are in any of the spans, in order.
pub fn merged(spans: [Span]) -> List<Span> {
  claim are_runs_of(result, spans)

  var runs = List<Span>()
  sorted = spans.sorted_by(each => each.start)
  for at, span in sorted {
    invariant are_runs_of(runs, sorted[..at])
    invariant every run in runs { at == sorted.size or run.start <= sorted[at].start }

    if runs.last() is some(last) and span.start <= last.end {
      runs[runs.size - 1].end = max(last.end, span.end)
    } else {
      runs.push(span)
    }
  }

  runs
}

// Whether there's a mark at this position, and it's set.
pub spec fn is_marked(marks: [Bool], at: Int) -> Bool { 0 <= at < marks.size and marks[at] }

pub spec fn are_among(marks: [Bool], others: [Bool]) -> Bool {
  every at in 0..marks.size { not marks[at] or is_marked(others, at) }
}

pub spec fn Span.is_all_marked(self, marks: [Bool]) -> Bool {
  every at in @start..@end { is_marked(marks, at) }
}

// Whether each span ends before the next starts, or just as it does, and none goes past `size`.
pub spec fn are_in_order(spans: [Span], size: Int) -> Bool {
  every later, span in spans {
    span.end <= size and every earlier in 0..later { spans[earlier].end <= span.start }
  }
}

// Returns the span of each run of equal items.
pub fn runs_of<T: Equal>(items: [T]) -> List<Span> {
  claim are_in_order(result, items.size)
  claim every at in 0..items.size {
    any run in result { run.has(at) }
  }

  claim every run in result {
    run.start < run.end and every at in run.start..run.end { items[at] == items[run.start] }
  }

  var runs = List<Span>(), start = 0
  for last in 0..items.size {
    invariant 0 <= start <= last
      and (start == last or last < items.size)
      and are_in_order(runs, start)
    invariant every at in 0..start {
      any run in runs { run.has(at) }
    }

    end = last + 1
    if end == items.size or items[end] != items[start] {
      runs.push(Span { start, end })
      start = end
    }
  }

  runs
}

// What a character does to the word that it's in or beside.
type CharKind = separates | joins | stands_alone | voices | invisible

fn kind_of(c: Char) -> CharKind {
  if c is 'a'..='z' | 'A'..='Z' | '0'..='9' { return :joins }
  if Int(c) < 0x80 { return :separates }
  if unicode.is_default_ignorable(c) { return :invisible }
  if is_voicing_mark(c) { return :voices }
  if is_in_unspaced_script(c) { return :stands_alone }

  match unicode.category(c).label[0] {
    'L' | 'M' | 'N' => :joins
    'S' => :stands_alone  // An emoji can be a whole answer.
    else => :separates
  }
}

// These scripts put no spaces between words, so each character counts as one.
fn is_in_unspaced_script(c: Char) -> Bool {
  unicode.script(c) is :han | :hiragana | :katakana | :thai | :lao | :khmer | :myanmar
}

// Japanese で may be one character, or て and one of these, as in a Mac's file names.
fn is_voicing_mark(c: Char) -> Bool { Int(c) is 0x3099 | 0x309a | 0xff9e | 0xff9f }

// Returns the bytes that each word takes up, in order.
pub fn split(text: Str) -> List<Span> {
  claim are_in_order(result, text.size)

  var spans = List<Span>(), is_in_word = false
  for (start, c) in unicode.char_indices(text) {
    end = start + c.utf8_size()
    match kind_of(c) {
      :invisible => {}
      :separates => is_in_word = false
      :stands_alone => {
        spans.push(Span { start, end })
        is_in_word = false
      }
      :voices if spans.last()?.end == start => spans[spans.size - 1].end = end
      :joins | :voices => {
        if is_in_word { spans[spans.size - 1].end = end } else { spans.push(Span { start, end }) }
        is_in_word = true
      }
    }
  }

  spans
}

// Returns the word without its case, its invisible characters and its ligatures.
fn plain_spelling(word: Str) -> Text {
  if word.is_ascii() { return word.lower_ascii() }

  var visible = ""
  for c in word.chars {
    if not unicode.is_default_ignorable(c) { visible.push_char(c) }
  }

  unicode.fold_full(unicode.nfkc(visible))
}

// Two words are the same if they have the same key.
pub type WordKey = u32

// The key of something that has no words. No word has it.
pub const no_word: WordKey = 0

// Numbers the different words in a case.
pub type Vocabulary { keys: Map<Text, WordKey> }

pub fn Vocabulary.new() -> Vocabulary { Vocabulary { keys: Map() } }

pub fn Vocabulary.keys_of(edit self, text: Str) -> List<WordKey> {
  split(text).map(span => {
    unused_key = WordKey(@keys.size + 1)
    @keys.get_or_insert(plain_spelling(text[span.start..span.end]), unused_key)
  })
}

// Returns none if the text has a word that the vocabulary doesn't.
pub fn Vocabulary.known_keys_of(self, text: Str) -> List<WordKey>? {
  var keys = List<WordKey>()
  for span in split(text) {
    keys.push(try @keys.get(plain_spelling(text[span.start..span.end])))
  }

  keys
}
