// Text is compared by its words, so that a copy is still a copy after a mail program has wrapped it
// again, put > before its lines or changed its quotation marks.
import json { Json }
import unicode

// The positions from `start` up to, but not including, `end`.
pub data Span { start: Size, end: Size } where start <= end

pub Span is Json

pub fn Span.size(self) -> Size { @end - @start }

pub fn Span.shifted(self, offset: Size) -> Span {
  Span { start: @start + offset, end: @end + offset }
}

pub fn Span.counted_from(self, first: Size) -> Span {
  Span { start: @start - first, end: @end - first }
}

// Returns the part of this span that's in `bounds`. The two have to meet.
pub fn Span.within(self, bounds: Span) -> Span {
  Span { start: max(@start, bounds.start), end: min(@end, bounds.end) }
}

pub spec fn Span.has(self, at: Int) -> Bool { @start <= at < @end }

pub spec fn Span.is_inside(self, bounds: Span) -> Bool {
  bounds.start <= @start and @end <= bounds.end
}

pub spec fn Span.meets(self, other: Span) -> Bool { @start < other.end and other.start < @end }

// Returns the positions in `spans` of those that overlap `other`. They have to be in order, and not
// overlap each other.
pub fn overlapping(spans: [Span], other: Span) -> Span {
  claim if are_in_order(spans, Int.max_value()) {
    every at, span in spans { result.has(at) == span.meets(other) }
  }

  Span {
    start: spans.partition_point(span => span.end <= other.start),
    end: spans.partition_point(span => span.start < other.end),
  }
}

pub spec fn is_in_any(at: Int, spans: [Span]) -> Bool {
  any span in spans { span.has(at) }
}

// Whether the runs have gaps between them, and take in just what the spans do.
pub spec fn are_runs_of(runs: [Span], spans: [Span]) -> Bool {
  (every span in spans {
    any run in runs { span.is_inside(run) }
  })
    and every later, run in runs {
      (every earlier in 0..later { runs[earlier].end < run.start })
        and (every at in run.start..run.end { is_in_any(at, spans) })
        and (any span in spans { span.start == run.start })
        and any span in spans { span.end == run.end }
    }
}

// Returns each unbroken run of the positions that are in any of the spans, in order.
pub fn merged(spans: [Span]) -> List<Span> {
  claim are_runs_of(result, spans)

  var runs = List<Span>()
  sorted = spans.sorted_by(each => each.start)
  for at, span in sorted {
    invariant are_runs_of(runs, sorted[..at])
    invariant every run in runs { at == sorted.size or run.start <= sorted[at].start }

    if runs.last() is some(last) and span.start <= last.end {
      runs[runs.size - 1].end = max(last.end, span.end)
    } else {
      runs.push(span)
    }
  }

  runs
}

// Whether the spans are inside the whole, and have all of it.
pub spec fn fill(whole: Span, spans: [Span]) -> Bool {
  (every span in spans { span.is_inside(whole) })
    and every at in whole.start..whole.end { is_in_any(at, spans) }
}

pub proof fn one_run_if_filled(whole: Span, spans: [Span], runs: [Span]) {
  require are_runs_of(runs, spans)
  claim if whole.start < whole.end and fill(whole, spans) { runs.has(whole) }

  if whole.start < whole.end and fill(whole, spans) {
    prove every run in runs { not is_in_any(run.end, runs) }
  }
}

// Whether there's a mark at this position, and it's set.
pub spec fn is_marked(marks: [Bool], at: Int) -> Bool { 0 <= at < marks.size and marks[at] }

pub spec fn are_among(marks: [Bool], others: [Bool]) -> Bool {
  every at in 0..marks.size { not marks[at] or is_marked(others, at) }
}

pub spec fn Span.is_all_marked(self, marks: [Bool]) -> Bool {
  every at in @start..@end { is_marked(marks, at) }
}

// Whether each span ends before the next starts, or just as it does, and none goes past `size`.
pub spec fn are_in_order(spans: [Span], size: Int) -> Bool {
  every later, span in spans {
    span.end <= size and every earlier in 0..later { spans[earlier].end <= span.start }
  }
}

// Returns the span of each run of equal items.
pub fn runs_of<T: Equal>(items: [T]) -> List<Span> {
  claim are_in_order(result, items.size)
  claim every at in 0..items.size {
    any run in result { run.has(at) }
  }

  claim every run in result {
    run.start < run.end and every at in run.start..run.end { items[at] == items[run.start] }
  }

  var runs = List<Span>(), start = 0
  for last in 0..items.size {
    invariant 0 <= start <= last
      and (start == last or last < items.size)
      and are_in_order(runs, start)
    invariant every at in 0..start {
      any run in runs { run.has(at) }
    }

    end = last + 1
    if end == items.size or items[end] != items[start] {
      runs.push(Span { start, end })
      start = end
    }
  }

  runs
}

// What a character does to the word that it's in or beside.
type CharKind = separates | joins | stands_alone | mark | invisible

fn kind_of(c: Char) -> CharKind {
  if c is 'a'..='z' | 'A'..='Z' | '0'..='9' { return :joins }
  if Int(c) < 0x80 or serves_as_punctuation(c) { return :separates }
  if unicode.is_default_ignorable(c) { return :invisible }

  category = unicode.category(c).label[0]
  if category == 'M' or is_letter_like_mark(c) { return :mark }
  if is_in_unspaced_script(c) { return :stands_alone }

  match category {
    'L' | 'N' => :joins
    'S' if is_form_of_punctuation(c) => :separates
    'S' => :stands_alone  // An emoji can be a whole answer.
    else => :separates
  }
}

// Unicode calls these symbols or letters. They're what people and mail programs put for an
// apostrophe or a hyphen, and then the lines of tables and quotations.
fn serves_as_punctuation(c: Char) -> Bool {
  Int(c) is 0xb4 | 0x2bc | 0x1ffd | 0x2212 | 0x2500..=0x257f or is_bullet_symbol(c)
}

// The range is all of Unicode's geometric shapes. It calls • and some others punctuation already.
fn is_bullet_symbol(c: Char) -> Bool {
  c is '➢' | '➤' | '❖' | '✓' | '→' or Int(c) is 0x25a0..=0x25ff
}

// Whether it's another form of a symbol that's no word, as ＞ is of >: full-width, small, raised,
// lowered or otherwise.
fn is_form_of_punctuation(symbol: Char) -> Bool {
  Int(symbol) is 0xff04..=0xff5e | 0xfe62..=0xfe69 | 0x207a..=0x207c | 0x208a..=0x208c
    or Int(symbol) is 0x1fef | 0x2a74..=0x2a76 | 0xfb29 | 0xffe8 | 0xffeb | 0xffed | 0xffee
}

// These scripts put no spaces between words, so each character counts as one. The sign for a long
// vowel in Japanese, ー, is listed under none of them.
fn is_in_unspaced_script(c: Char) -> Bool {
  unicode.script(c) is :han | :hiragana | :katakana | :thai | :lao | :khmer | :myanmar
    or Int(c) is 0x30fc | 0xff70
}

// The vowel "am" of Thai and Lao begins with a mark, and half-width kana have voicing marks of
// their own. Unicode calls these letters.
fn is_letter_like_mark(c: Char) -> Bool { Int(c) is 0xe33 | 0xeb3 | 0xff9e | 0xff9f }

// Whether it makes one character with the one before, even if a line is broken between them. Apart
// from marks, these are the two halves of "am", and of Lao's "hn" and "hm".
fn completes(before: Char, c: Char) -> Bool {
  (Int(before), Int(c)) is (0xe4d, 0xe32) | (0xecd, 0xeb2) | (0xeab, 0xe99) | (0xeab, 0xea1)
    or (is_in_unspaced_script(c) and kind_of(c) == :mark)
}

// Returns the bytes that each word takes up, in order.
pub fn split(text: Str) -> List<Span> {
  claim are_in_order(result, text.size)
  claim every word in result { word.start < word.end }

  var spans = List<Span>(), is_in_word = false, before: Char = ' '
  for (start, c) in unicode.char_indices(text) {
    end = start + c.utf8_size()
    kind = kind_of(c)
    if kind == :separates { is_in_word = false }
    if kind is :separates | :invisible { continue }

    goes_on = match kind {
      :joins => is_in_word
      :mark if is_in_word or spans.last()?.end == start => true
      else => completes(before, c)
    }

    if goes_on and not spans.is_empty() {
      spans[spans.size - 1].end = end
    } else {
      spans.push(Span { start, end })
    }

    if kind != :mark { is_in_word = kind == :joins }
    before = c
  }

  spans
}

// Returns the word without its case, its invisible characters and its ligatures, or the punctuation
// that's in a character such as ㈱.
fn plain_spelling(word: Str) -> Text {
  if word.is_ascii() { return word.lower_ascii() }

  var visible = ""
  for c in unicode.nfkd(word).chars {
    if kind_of(c) is not :invisible | :separates { visible.push_char(c) }
  }

  // In Turkish, I is the capital of ı, and İ of i.
  unicode.fold_full(unicode.nfkd(visible)).replace("ı", "i").replace("i\u{307}", "i")
}

fn spelling_at(word: Span, text: Str) -> Text { plain_spelling(text[word.start..word.end]) }

// Two words are the same if they have the same key.
pub type WordKey = u32

// The key of something that has no words. No word has it.
pub const no_word: WordKey = 0

// Numbers the different words in a case.
pub type Vocabulary { keys: Map<Text, WordKey> }

pub fn Vocabulary.new() -> Vocabulary { Vocabulary { keys: Map() } }

// Whether these are the keys of the text's words.
pub spec fn Vocabulary.spells(self, text: Str, keys: [WordKey]) -> Bool {
  keys.size == split(text).size
    and every at, span in split(text) { @keys.get(spelling_at(span, text)) == keys[at] }
}

pub spec fn Vocabulary.has_all_of(self, before: Vocabulary) -> Bool {
  every word, key in before.keys { @keys.get(word) == key }
}

pub fn Vocabulary.keys_of(edit self, text: Str) -> List<WordKey> {
  claim @has_all_of(old self)

  spans = split(text)
  var keys = List<WordKey>()
  keys.reserve(spans.size)
  for span in spans {
    unused_key = WordKey(@keys.size + 1)
    keys.push(@keys.get_or_insert(spelling_at(span, text), unused_key))
  }

  keys
}

// Returns none if the text has a word that the vocabulary doesn't.
pub fn Vocabulary.known_keys_of(self, text: Str) -> List<WordKey>? {
  claim if result is some(keys) { @spells(text, keys) }

  var keys = List<WordKey>()
  for span in split(text) { keys.push(try @keys.get(spelling_at(span, text))) }

  keys
}
