// What the log may give of a subject or a file name. The other side reads it, so protected text is
// covered, and so is what it repeats of a passage or a body.
import ./covering { Mark, cover, covered_words_are_gone, hides_marked, is_covered, spans_to_cover }
import ./screening { Screened, Screening }
import ./words { Span, WordKey, are_in_order, is_marked, overlapping, split }

// A *run* is this many words in a row. One from a passage or a body is its text, while fewer words
// may only name the same topic. A text that has fewer is *short*, and is only repeated whole. The
// claims spell the number out, so that a slip here can't change them too.
const run_size = 4

type Phrases = Set<List<WordKey>>

// Whether the subject says nothing of the title's protected words, or of the words that repeat a
// passage or a body, and is the title as it's written if that has neither.
pub spec fn is_fit_subject(subject: Text, screened: Screened, screening: Screening) -> Bool {
  document = screened.document
  words = split(document.title)
  first = document.title_words.start
  hides = every marks: [Bool] {
    is_sensitive = every at, word in words {
      if is_marked(marks, first + at) {
        is_covered(word, screened.proposal.in_title) or is_repeat(first + at, screened, screening)
      }
    }

    if is_sensitive {
      hides_marked(subject.bytes, document.title.bytes, words, first, marks)
    }
  }

  is_harmless = screened.proposal.in_title.is_empty()
    and every at in 0..words.size { not is_repeat(first + at, screened, screening) }

  hides and if is_harmless { subject.bytes == document.title.bytes }
}

spec fn is_repeat(word: Int, screened: Screened, screening: Screening) -> Bool {
  any place: Span {
    place.has(word)
      and place.is_inside(screened.document.title_words)
      and place.end <= screening.keys.size
      and (is_barred_in_all_rows(screening.keys[place.start..place.end], screening)
        or is_barred_in_own_row(screening.keys[place.start..place.end], screened, screening.keys))
  }
}

// Whether no row's subject may have the phrase.
spec fn is_barred_in_all_rows(phrase: [WordKey], screening: Screening) -> Bool {
  (any each in screening.documents { is_from_body(phrase, each, screening.keys) })
    or any passage in screening.passages { is_from_passage(phrase, passage, screening.keys) }
}

// Whether it's four words in a row of a body that isn't produced in full, or all of a shorter one
// that's withheld.
spec fn is_from_body(phrase: [WordKey], screened: Screened, keys: [WordKey]) -> Bool {
  body = screened.document.written_words()
  (screened.proposal.action != :produce and has_run(body, phrase, keys))
    or (screened.proposal.action == :withhold and is_all_of_short(body, phrase, keys))
}

spec fn is_from_passage(phrase: [WordKey], passage: Span, keys: [WordKey]) -> Bool {
  has_run(passage, phrase, keys) or is_all_of_short(passage, phrase, keys)
}

spec fn has_run(part: Span, phrase: [WordKey], keys: [WordKey]) -> Bool {
  any end in part.start + 4..=part.end { end <= keys.size and keys[end - 4..end] == phrase }
}

// Whether the text is short, and the phrase is all of it.
spec fn is_all_of_short(text: Span, phrase: [WordKey], keys: [WordKey]) -> Bool {
  0 < phrase.size < 4 and reads(keys, text.start, text.end, phrase)
}

// Whether this document's own subject may not have the phrase. That's so if it's all of a short
// text that's the document's body, or a stretch that's protected in it.
spec fn is_barred_in_own_row(phrase: [WordKey], screened: Screened, keys: [WordKey]) -> Bool {
  body = screened.document.written_words()
  is_all_of_short(body, phrase, keys)
    or (0 < phrase.size < 4 and any span in screened.proposal.in_body {
      any stretch: Span {
        are_words_under(stretch, span, split(screened.document.body))
          and reads(keys, body.start + stretch.start, body.start + stretch.end, phrase)
      }
    })
}

spec fn are_words_under(stretch: Span, span: Span, words: [Span]) -> Bool {
  stretch.end <= words.size and every at, word in words { stretch.has(at) == word.meets(span) }
}

spec fn reads(keys: [WordKey], start: Int, end: Int, phrase: [WordKey]) -> Bool {
  0 <= start <= end <= keys.size and keys[start..end] == phrase
}

spec fn are_barred(barred: Phrases, screening: Screening) -> Bool {
  every phrase: List<WordKey> {
    barred.has(phrase)
      == (is_barred_in_all_rows(phrase, screening)
        and (phrase.size < 4 or any each in screening.documents {
          has_run(each.document.title_words, phrase, screening.keys)
        }))
  }
}

// Returns the phrases that no row's subject may have, apart from runs that are in no title.
pub fn find_barred(screening: Screening) -> Phrases {
  claim are_barred(result, screening)

  // Titles are far shorter than bodies, so it's their runs that are held in memory.
  var in_titles: Phrases = Set(), barred: Phrases = Set()
  for done, each in screening.documents {
    invariant every phrase: List<WordKey> {
      in_titles.has(phrase) == any earlier in screening.documents[..done] {
        has_run(earlier.document.title_words, phrase, screening.keys)
      }
    }

    add_runs(edit in_titles, each.document.title_words, screening.keys, _ => true)
  }

  for done, each in screening.documents {
    invariant every phrase: List<WordKey> {
      barred.has(phrase)
        == ((phrase.size < 4 or in_titles.has(phrase))
          and any earlier in screening.documents[..done] {
            is_from_body(phrase, earlier, screening.keys)
          })
    }

    body = each.document.written_words()
    if each.proposal.action != :produce {
      add_runs(edit barred, body, screening.keys, run => in_titles.has(run))
    }

    if each.proposal.action == :withhold { add_if_short(edit barred, body, screening.keys) }
  }

  spec from_bodies = barred
  for done, passage in screening.passages {
    invariant every phrase: List<WordKey> {
      barred.has(phrase)
        == (from_bodies.has(phrase)
          or ((phrase.size < 4 or in_titles.has(phrase))
            and any earlier in screening.passages[..done] {
              is_from_passage(phrase, earlier, screening.keys)
            }))
    }

    add_runs(edit barred, passage, screening.keys, run => in_titles.has(run))
    add_if_short(edit barred, passage, screening.keys)
  }

  barred
}

fn add_if_short(edit phrases: Phrases, text: Span, keys: [WordKey]) {
  claim every phrase: List<WordKey> {
    phrases.has(phrase) == ((old phrases).has(phrase) or is_all_of_short(text, phrase, keys))
  }

  if 0 < text.size() < run_size { phrases.add(keys[text.start..text.end]) }
}

fn add_runs(edit runs: Phrases, part: Span, keys: [WordKey], is_wanted: fn([WordKey]) -> Bool) {
  claim every phrase: List<WordKey> {
    runs.has(phrase)
      == ((old runs).has(phrase) or (has_run(part, phrase, keys) and is_wanted(phrase)))
  }

  for end in part.start + run_size..part.end + 1 {
    invariant every phrase: List<WordKey> {
      runs.has(phrase)
        == ((old runs).has(phrase)
          or ((any done in part.start + 4..end {
            done <= keys.size and keys[done - 4..done] == phrase
          }) and is_wanted(phrase)))
    }

    run = keys[end - run_size..end]
    if is_wanted(run) { runs.add(run) }
  }
}

pub fn subject_of(screened: Screened, screening: Screening, barred: Phrases) -> Text {
  proved require are_barred(barred, screening)
  proved require any each in screening.documents { identical(each, screened) }
  claim is_fit_subject(result, screened, screening)

  title = screened.document.title
  words = split(title)
  is_protected = find_covered(words, screened.proposal.in_title)
  is_repeated = find_repeats(screened, screening, barred)
  marks = List<Mark>.filled_by(words.size, at => {
    if is_protected[at] or is_repeated[at] { :protected } else { :ordinary }
  })

  spans = spans_to_cover(title, words, marks)
  subject = cover(title, spans)
  spec first = screened.document.title_words.start
  prove every hidden: [Bool] {
    if every at, word in words { not is_marked(hidden, first + at) or is_covered(word, spans) } {
      hides_marked(subject.bytes, title.bytes, words, first, hidden)
    }
  } by {
    if every at, word in words { not is_marked(hidden, first + at) or is_covered(word, spans) } {
      covered_words_are_gone(title.bytes, spans, words, first, hidden)
    }
  }

  subject
}

// Returns, for each word, whether any of the spans has some of it.
fn find_covered(words: [Span], spans: [Span]) -> List<Bool> {
  proved require are_in_order(words, Int.max_value())
  claim result.size == words.size
  claim every at, word in words {
    result[at] == any span in spans { word.meets(span) }
  }

  var is_met = List.filled(words.size, false)
  for span in spans {
    met = overlapping(words, span)
    for at in met.start..met.end { is_met[at] = true }
  }

  is_met
}

// Returns, for each word of the title, whether it repeats a passage or a body.
fn find_repeats(screened: Screened, screening: Screening, barred: Phrases) -> List<Bool> {
  proved require are_barred(barred, screening)
  proved require any each in screening.documents { identical(each, screened) }
  claim result.size == screened.document.title_words.size()
  claim every at, is_repeated in result {
    is_repeated == is_repeat(screened.document.title_words.start + at, screened, screening)
  }

  own = find_barred_in_own_row(screened, screening.keys)
  title = screened.document.title_words
  List.filled_by(title.size(), at => {
    is_in_phrase(title.start + at, title, screening.keys, barred)
      or is_in_phrase(title.start + at, title, screening.keys, own)
  })
}

// Returns whether the title has one of the phrases, of up to `run_size` words, around this word.
fn is_in_phrase(word: Size, title: Span, keys: [WordKey], phrases: Phrases) -> Bool {
  claim result == any place: Span {
    place.has(word)
      and place.is_inside(title)
      and place.end <= keys.size
      and place.size() <= 4
      and phrases.has(keys[place.start..place.end])
  }

  for start in max(title.start, word + 1 - run_size)..word + 1 {
    for end in word + 1..min(start + run_size, title.end) + 1 {
      invariant every place: Span {
        if (place.start < start or (place.start == start and place.end < end))
            and place.has(word)
            and place.is_inside(title)
            and place.end <= keys.size
            and place.size() <= 4 {
          not phrases.has(keys[place.start..place.end])
        }
      }

      around = Span { start, end }
      if phrases.has(keys[around.start..around.end]) { return true }
    }
  }

  false
}

// Returns the body, and each stretch of protected text in it, if it's short.
fn find_barred_in_own_row(screened: Screened, keys: [WordKey]) -> Phrases {
  claim every phrase: List<WordKey> {
    result.has(phrase) == is_barred_in_own_row(phrase, screened, keys)
  }

  body = screened.document.written_words()
  words = split(screened.document.body)
  stretches = screened.proposal.in_body.map(span => words_under(span, words).shifted(body.start))
  var short: Phrases = Set()
  texts = [body] + stretches
  for done, text in texts {
    invariant every phrase: List<WordKey> {
      short.has(phrase) == any each in texts[..done] { is_all_of_short(each, phrase, keys) }
    }

    add_if_short(edit short, text, keys)
  }

  short
}

fn words_under(span: Span, words: [Span]) -> Span {
  proved require are_in_order(words, Int.max_value())
  claim are_words_under(result, span, words)
  claim every stretch: Span {
    if stretch.start < stretch.end and are_words_under(stretch, span, words) { stretch == result }
  } by {
    if stretch.start < stretch.end and are_words_under(stretch, span, words) {
      prove words[stretch.start].meets(span) and words[stretch.end - 1].meets(span)
    }
  }

  overlapping(words, span)
}
