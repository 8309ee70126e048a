// Gives each of a document's words a verdict, by its own tags, people and rulings. Boilerplate that
// runs on is left to run_on.stet.
import ./case_file { Problem, Purpose, Rules, Tag }
import ./corpus { Corpus, Document }
import ./precedence { find_prevailing, is_ruled, prevails, verdict_of }
import ./tagging { has_tagged_ground, is_called_legal, is_unreviewed, names }
import ./verdicts { Ground, Purposes, Setting, Verdict }
import ./wording { Wording }
import ./words { Span }

// One of the places that a tag on a passage names.
pub data TaggedPlace { purpose: Purpose, words: Span }

// Whether the verdict is that of the ruling that prevails on the word. If there's no such ruling,
// a tag has to give any ground.
pub spec fn is_justified(verdict: Verdict, corpus: Corpus, document: Document, word: Int) -> Bool {
  is_ruled(verdict, corpus, document, word)
    or (prevails(none, corpus, document, word)
      and if verdict is :protected(ground) { has_tagged_ground(corpus, document, word, ground) })
}

// Whether the word's tags leave it protected or in doubt: it's called legal, or it's the author's
// own, counsel is on the message and nobody has judged it. The case's rules may let tags go if no
// counsel is on it.
spec fn is_kept_by_tags(
  corpus: Corpus,
  wording: [Wording],
  document: Document,
  word: Int,
  rules: Rules,
) -> Bool {
  has_counsel = document.header.audience.has(:counsel)
  (has_counsel and wording.get(word) == :own and is_unreviewed(corpus, document, word))
    or ((has_counsel or rules.advice_without_counsel == :review)
      and is_called_legal(corpus, wording, document, word))
}

// Whether the word has to be in a passage: its tags keep it and it isn't ruled otherwise, or a
// ruling that protects it names it, or finds it among the author's own in the body.
pub spec fn is_advice(
  corpus: Corpus,
  wording: [Wording],
  document: Document,
  word: Int,
  rules: Rules,
) -> Bool {
  is_tagged = is_kept_by_tags(corpus, wording, document, word, rules)
    and not is_ruled(:open, corpus, document, word)
  is_own = document.body_words.has(word) and wording.get(word) == :own

  is_tagged or any at, ruling in document.rulings {
    ruling.finding is :legal_advice | :advice_request
      and prevails(at, corpus, document, word)
      and (ruling.passage is not none or is_own)
  }
}

// The lists have an item for each of the document's words.
pub data Judgment {
  by_tags: TagVerdicts,
  by_rulings: List<Verdict?>,  // of the ruling that prevails, even one that leaves this word alone
  verdicts: List<Verdict>,
}

pub data TagVerdicts {
  overall: Verdict,          // of the tags on the whole document
  is_in_scope: List<Bool>,   // whether those speak of the word
  specific: List<Purposes>,  // what the tags on passages say
  verdicts: List<Verdict>,
}

// Whether the verdicts are its own, except that an open word may have the one that it would get if
// a ruling or a tag on the whole document spoke of it.
pub spec fn Judgment.allows(self, verdicts: [Verdict]) -> Bool {
  verdicts.size == @verdicts.size and every at, verdict in verdicts {
    verdict == @verdicts[at]
      or (@verdicts[at] == :open
        and at < @by_rulings.size
        and verdict == (@by_rulings[at] else @by_tags.overall))
  }
}

// Whether there's a verdict for each word, which is justified, and is only open if it's no advice.
pub spec fn are_right(
  verdicts: [Verdict],
  corpus: Corpus,
  wording: [Wording],
  document: Document,
  rules: Rules,
) -> Bool {
  verdicts.size == document.body_words.end - document.title_words.start
    and every at, verdict in verdicts {
      word = document.title_words.start + at
      if verdict == :open {
        not is_advice(corpus, wording, document, word, rules)
      } else {
        is_justified(verdict, corpus, document, word)
      }
    }
}

// Rulings come before tags. One with no passage is about the words that tags keep, and those that a
// tag on the whole document would speak of.
pub fn judge_words(
  corpus: Corpus,
  wording: [Wording],
  document: Document,
  tagged: [TaggedPlace],
  rules: Rules,
) -> Judgment {
  proved require are_places_of(tagged, corpus, document, document.tags)
  proved require document.title_words.end == document.body_words.start
  claim are_right(result.verdicts, corpus, wording, document, rules)
  claim every at, ruled in result.by_rulings {
    verdict = ruled else result.by_tags.overall
    is_justified(verdict, corpus, document, document.title_words.start + at)
  }

  by_tags = judge_by_tags(corpus, wording, document, tagged, rules)
  if document.rulings.is_empty() {
    by_rulings = List<Verdict?>.filled(by_tags.verdicts.size, none)
    return Judgment { verdicts: by_tags.verdicts, by_tags, by_rulings }
  }

  winners = find_prevailing(corpus, document)
  by_rulings = winners.map(winner => verdict_of(document.rulings[try winner].finding))
  verdicts = List.filled_by(winners.size, at => {
    ruling = document.rulings[winners[at] else return by_tags.verdicts[at]]
    is_left =
      ruling.passage is none and not by_tags.is_in_scope[at] and by_tags.verdicts[at] == :open
    if is_left { return :open }
    by_rulings[at] else panic("only a ruling that judges words prevails")
  })

  Judgment { by_tags, by_rulings, verdicts }
}

// Tags on a passage come before those on the whole document.
fn judge_by_tags(
  corpus: Corpus,
  wording: [Wording],
  document: Document,
  tagged: [TaggedPlace],
  rules: Rules,
) -> TagVerdicts {
  proved require are_places_of(tagged, corpus, document, document.tags)
  proved require document.title_words.end == document.body_words.start
  claim result.verdicts.size == document.body_words.end - document.title_words.start
  claim every word in document.body_words.start..document.body_words.end {
    if wording[word] == :own { result.is_in_scope[word - document.title_words.start] }
  }

  claim every word: Int {
    if result.overall is :protected(ground) { has_tagged_ground(corpus, document, word, ground) }
  }

  claim every at, verdict in result.verdicts {
    if verdict is :protected(ground) {
      has_tagged_ground(corpus, document, document.title_words.start + at, ground)
    }
  }

  claim every at, verdict in result.verdicts {
    if is_kept_by_tags(corpus, wording, document, document.title_words.start + at, rules) {
      verdict != :open
    }
  }

  setting = Setting.of(document.header.audience, rules.advice_without_counsel)
  overall = setting.judge(overall_purposes(corpus, document))
  is_in_scope = overall_scope(wording, document)
  specific = passage_purposes(document, tagged)
  verdicts = List.filled_by(specific.size, at => {
    if not specific[at].is_empty() { return setting.judge(specific[at]) }
    if is_in_scope[at] { overall } else { :open }
  })

  TagVerdicts { overall, is_in_scope, specific, verdicts }
}

fn overall_purposes(corpus: Corpus, document: Document) -> Purposes {
  claim every ground: Ground {
    result.gives(ground)
      == any tag in document.tags { tag.passage is none and tag.purpose == ground.purpose() }
  }

  claim every word: Int {
    if is_unreviewed(corpus, document, word) { result == Purposes {} }
  }

  var overall = Purposes {}
  for tag in document.tags {
    if tag.passage is none { overall.add(tag.purpose) }
  }

  if overall.is_empty() and is_picked_over(corpus, document) { overall.add(:business) }
  overall
}

// To pick out the advice says that the rest isn't. To pick out some business says no such thing,
// and a tag that's found in the title doesn't show that anyone has read the body.
fn is_picked_over(corpus: Corpus, document: Document) -> Bool {
  claim every word: Int {
    if is_unreviewed(corpus, document, word) { not result }
  }

  for tag in document.tags {
    if tag.purpose is not :legal_advice | :advice_request { continue }
    places = corpus.find_passage(document, tag.passage else continue)
    if document.body_kind.is_blank
        or places.all(place => place.start >= document.body_words.start) {
      return true
    }
  }

  false
}

// Returns, for each of the document's words, whether a tag on the whole document speaks of it.
// That's what its author wrote in the body. What they quoted is judged where it was first written,
// so an ordinary email doesn't become protected by being forwarded to a lawyer.
fn overall_scope(wording: [Wording], document: Document) -> List<Bool> {
  claim result.size == document.title_words.size() + document.body_words.size()
  claim every word in document.body_words.start..document.body_words.end {
    if wording[word] == :own {
      result[document.title_words.size() + word - document.body_words.start]
    }
  }

  body = wording[document.body_words.start..document.body_words.end]

  // A tag always speaks of something: failing those words, the quoted ones, or else the title
  // and any placeholder.
  spoken_of: Wording = if body.has(:own) { :own } else { :quoted }
  in_title = List.filled(document.title_words.size(), document.body_kind.is_blank)
  var is_in_scope = in_title + body.map(word => word == spoken_of)
  if document.body_kind.has_placeholder { is_in_scope[is_in_scope.size - 1] = true }
  is_in_scope
}

// Whether `said` is what the tags that name this word say of it.
spec fn sums_up(said: Purposes, tagged: [TaggedPlace], word: Int) -> Bool {
  said.is_advice
      == (any place in tagged { place.words.has(word) and place.purpose == :legal_advice })
    and said.is_request
      == (any place in tagged { place.words.has(word) and place.purpose == :advice_request })
    and (said.is_empty() or any place in tagged { place.words.has(word) })
}

// Returns, for each of the document's words, what the tags on its passages say.
fn passage_purposes(document: Document, tagged: [TaggedPlace]) -> List<Purposes> {
  claim result.size == document.body_words.end - document.title_words.start
  claim every at, said in result { sums_up(said, tagged, document.title_words.start + at) }

  var purposes = List.filled(document.words().size(), Purposes {})
  for place in tagged {
    local = document.local(place.words)
    for at in local.start..local.end { purposes[at].add(place.purpose) }
  }

  purposes
}

// Whether `tagged` has just the places that these tags name.
spec fn are_places_of(
  tagged: [TaggedPlace],
  corpus: Corpus,
  document: Document,
  tags: [Tag],
) -> Bool {
  (every each in tagged {
    any tag in tags {
      tag.purpose == each.purpose and names(corpus, document, tag.passage, each.words)
    }
  })
    and every tag in tags {
      every place: Span {
        if names(corpus, document, tag.passage, place) {
          any each in tagged { each.purpose == tag.purpose and each.words == place }
        }
      }
    }
}

pub fn tagged_places(corpus: Corpus, document: Document) -> List<TaggedPlace> {
  claim if succeeds { are_places_of(result, corpus, document, document.tags) }

  var tagged = List<TaggedPlace>()
  for index, tag in document.tags {
    passage = tag.passage else continue
    places = corpus.find_passage(document, passage)
    if places.is_empty() { fail Problem.tag_not_found(document.header.id, index + 1) }
    tagged.append(places.map(words => TaggedPlace { purpose: tag.purpose, words }))
  }

  tagged
}
