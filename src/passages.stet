// Finds the passages that are protected, or may be, in their own right. Copies come later.
import ./case_file { Problem, Purpose, Rules }
import ./corpus { Corpus, Document }
import ./verdicts { Purposes, Setting, Verdict }
import ./wording { Wording }
import ./words { Span, overlapping, runs_of }

// A run of words in one document, whose verdict isn't :open. `tagged_pieces` has the part of it
// that each tag on a passage names.
pub data Passage { document: Size, words: Span, verdict: Verdict, tagged_pieces: List<Span> = [] }

// One of the places that a tag on a passage names.
data TaggedPlace { purpose: Purpose, words: Span }

// The passages are in the order of the corpus.
pub fn find_passages(corpus: Corpus, wording: [Wording], rules: Rules) -> List<Passage> {
  var passages = List<Passage>()
  for index, document in corpus.documents {
    tagged = tagged_places(corpus, document)
    verdicts = judge_words(corpus, wording, document, tagged, rules)
    first = passages.size
    for part in [document.title_words, document.body_words] {
      local = document.local(part)
      for run in runs_of(verdicts[local.start..local.end]) {
        verdict = verdicts[local.start + run.start]
        if verdict == :open { continue }
        passages.push(Passage { document: index, words: run.shifted(part.start), verdict })
      }
    }

    add_tagged_pieces(edit passages[first..], tagged)
  }

  passages
}

fn add_tagged_pieces(edit passages: [Passage], tagged: [TaggedPlace]) {
  spans = passages.map(passage => passage.words)
  for place in tagged {
    met = overlapping(spans, place.words)
    for at in met.start..met.end {
      passages[at].tagged_pieces.push(place.words.within(spans[at]))
    }
  }
}

// Returns a verdict for each of the document's words. Tags on a passage come before those on the
// whole document.
fn judge_words(
  corpus: Corpus,
  wording: [Wording],
  document: Document,
  tagged: [TaggedPlace],
  rules: Rules,
) -> List<Verdict> {
  setting = Setting.of(document.header.audience, rules.advice_without_counsel)
  overall = setting.judge(overall_purposes(document))
  is_in_scope = overall_scope(corpus, wording, document)
  specific = passage_purposes(document, tagged)

  List.filled_by(specific.size, at => {
    if not specific[at].is_empty() { return setting.judge(specific[at]) }
    if is_in_scope[at] { overall } else { :open }
  })
}

fn overall_purposes(document: Document) -> Purposes {
  var overall = Purposes {}, of_passages = Purposes {}
  for tag in document.tags {
    if tag.passage is none { overall.add(tag.purpose) } else { of_passages.add(tag.purpose) }
  }

  // To pick out the advice says that the rest isn't. To pick out some business says no such thing.
  if overall.is_empty() and of_passages.is_legal() { overall.add(:business) }
  overall
}

// Returns, for each of the document's words, whether a tag on the whole document speaks of it.
// That's what its author wrote in the body. What they quoted is judged where it was first written,
// so an ordinary email doesn't become protected by being forwarded to a lawyer.
fn overall_scope(corpus: Corpus, wording: [Wording], document: Document) -> List<Bool> {
  body = wording[document.body_words.start..document.body_words.end]

  // A tag always speaks of something: failing those words, the quoted ones, or else the title.
  spoken_of: Wording = if body.has(:own) { :own } else { :quoted }
  says_nothing = corpus.is_blank(document) or not body.has(spoken_of)
  List.filled(document.title_words.size(), says_nothing) + body.map(word => word == spoken_of)
}

// Returns, for each of the document's words, what the tags on its passages say.
fn passage_purposes(document: Document, tagged: [TaggedPlace]) -> List<Purposes> {
  var purposes = List.filled(document.words().size(), Purposes {})
  for place in tagged {
    local = document.local(place.words)
    for at in local.start..local.end { purposes[at].add(place.purpose) }
  }

  purposes
}

fn tagged_places(corpus: Corpus, document: Document) -> List<TaggedPlace> {
  var tagged = List<TaggedPlace>()
  for index, tag in document.tags {
    passage = tag.passage else continue
    places = corpus.find_passage(document, passage)
    if places.is_empty() { fail Problem.tag_not_found(document.header.id, index + 1) }
    tagged.append(places.map(words => TaggedPlace { purpose: tag.purpose, words }))
  }

  tagged
}
