// Finds the copies that run from one passage into another, which neither one's phrases would find.
//
// Each unbroken stretch of words that are in passages, or came from them by word-for-word links, is
// sought as one passage would be. A word that's found is a copy of just its original's passages.
import ./coincidences { is_ignored }
import ./evidence { Evidence }
import ./lineage { Stretch }
import ./phrases { PhraseBook, telltale_size }
import ./words { Span, merged, no_word, overlapping }

// Some `words` of a phrase that straddles passages, counted from its start. At each of the phrase's
// `places`, those words are a copy of each of the `origins`.
pub type StraddlePart {
  pub readonly origins: List<Size>,
  pub readonly words: Span,
  pub readonly places: List<Span>,
}
  claim @origins.is_sorted()

pub data Straddles {
  phrases: List<Stretch> = [],  // those that are all one origin's, and so are sought like its own
  parts: List<StraddlePart> = [],  // those of the others
}

// Some words in a row of the passage at this position, or a linked copy of them.
data Run { passage: Size, words: Span }

// For a phrase's number and some of its words, the origins that those are from.
type OriginsByPart = Map<(Size, Span), Set<Size>>

// The origins are the passages' nodes, which begin at `first_passage`.
pub fn Straddles.of(evidence: Evidence, first_passage: Size) -> Straddles {
  var phrases = List<Stretch>(), book = PhraseBook.new(), origins: OriginsByPart = Map()
  for _, runs in find_runs(evidence) {
    stretches = merged(runs.map(run => run.words))
    for passage, its_runs in runs.keys().group_by(run => run.passage) {
      origin = first_passage + passage
      own_size = telltale_size(evidence.passages[passage].words.size(), evidence.rules)
      for words in merged(its_runs.map(run => run.words)) {
        stretch = stretches[overlapping(stretches, words).start]
        size = telltale_size(stretch.size(), evidence.rules) else continue

        // If they aren't spliced, the passage's own phrases may be all that these words have.
        is_sought = size == own_size and runs.has(Run { passage, words })
        first = max(stretch.start, words.start - size + 1)
        for start in first..min(words.end, stretch.end - size + 1) {
          phrase = Span { start, end: start + size }
          part = words.within(phrase)
          if part != phrase {
            number = book.add(evidence.corpus.keys_in(phrase))
            origins.get_or_insert((number, part.counted_from(start)), Set()).add(origin)
          } else if not is_sought {
            phrases.push(Stretch { origin, words: phrase })
          }
        }
      }
    }
  }

  Straddles { phrases, parts: find_parts(evidence, book, origins) }
}

// Returns the runs in each title and body, going by all of its words.
fn find_runs(evidence: Evidence) -> Map<Span, Set<Run>> {
  documents = evidence.corpus.documents
  var runs = Map<Span, Set<Run>>()
  for at, passage in evidence.passages {
    if evidence.corpus.keys[passage.words.start] == no_word { continue }
    text = documents[passage.document].title_or_body(passage.words)
    runs.get_or_insert(text, Set()).add(Run { passage: at, words: passage.words })
  }

  for quotation in evidence.quotations {
    if not quotation.is_exact { continue }
    source = documents[quotation.source]
    var quoted = Set<Run>()
    for text in [source.title_words, source.body_words] {
      for run in runs.get(text) else continue {
        met = overlapping(quotation.originals, run.words)
        for original in quotation.originals[met.start..met.end] {
          quoted.add(Run { ..run, words: run.words.within(original).counted_from(original.start) })
        }
      }
    }

    for run in quoted {
      for place in quotation.copies {
        text = documents[quotation.target].title_or_body(place)
        runs.get_or_insert(text, Set()).add(Run { ..run, words: run.words.shifted(place.start) })
      }
    }
  }

  runs
}

fn find_parts(evidence: Evidence, book: PhraseBook, origins: OriginsByPart) -> List<StraddlePart> {
  corpus = evidence.corpus
  var places = List.filled(book.size(), List<Span>())
  for document in corpus.documents {
    for text in [document.title_words, document.body_words] {
      for each in book.matches(corpus.keys, text) {
        if not is_ignored(each.place, evidence.is_chance) { places[each.number].push(each.place) }
      }
    }
  }

  origins.map(((number, part), from) => {
    StraddlePart { origins: from.keys().sorted(), words: part, places: places[number] }
  })
}
