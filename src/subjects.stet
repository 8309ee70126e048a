// What the log may give of a subject or a file name. The other side reads it, so protected text and
// body text are covered.
import ./covering { Mark, cover, spans_to_cover }
import ./screening { Screened, Screening }
import ./wording { most_chance_words }
import ./words { Span, WordKey, overlapping, split }

// This many words in a row from a body are its text. Fewer may only name the same topic.
const run_size = most_chance_words + 1

type Phrases = Set<List<WordKey>>

// Returns the runs of words that are both in a title and in a body that isn't produced in full.
pub fn find_shared_runs(screening: Screening) -> Phrases {
  // Titles are far shorter than bodies, so it's their runs that are held in memory.
  var in_titles: Phrases = Set(), shared: Phrases = Set()
  for each in screening.documents {
    title = each.document.title_words
    for end in title.start + run_size..=title.end {
      in_titles.add(screening.keys[end - run_size..end])
    }
  }

  for each in screening.documents {
    if each.proposal.action == :produce { continue }
    body = each.document.body_words
    for end in body.start + run_size..=body.end {
      run = screening.keys[end - run_size..end]
      if in_titles.has(run) { shared.add(run) }
    }
  }

  shared
}

pub fn subject_of(screened: Screened, keys: [WordKey], shared_runs: Phrases) -> Text {
  document = screened.document
  words = split(document.title)
  var marks = List<Mark>.filled(words.size, :ordinary)
  for span in screened.proposal.in_title {
    protected = overlapping(words, span)
    for at in protected.start..protected.end { marks[at] = :protected }
  }

  title = keys[document.title_words.start..document.title_words.end]
  short = short_texts(screened, keys)
  for start in 0..title.size {
    for end in start + 1..=min(start + run_size, title.size) {
      if shared_runs.has(title[start..end]) or short.has(title[start..end]) {
        for at in start..end { marks[at] = :protected }
      }
    }
  }

  cover(document.title, spans_to_cover(document.title, words, marks))
}

// Returns the body, and each stretch of protected text in it, if it's too short to have a run.
fn short_texts(screened: Screened, keys: [WordKey]) -> Phrases {
  body = screened.document.body_words
  words = split(screened.document.body)
  stretches = screened.proposal.in_body.map(span => overlapping(words, span).shifted(body.start))
  var short: Phrases = Set()
  for text in [body] + stretches {
    if text.size() < run_size { short.add(keys[text.start..text.end]) }
  }

  short
}
