// Finds the passages that are protected, or may be, in their own right. Copies come later.
import ./case_file { Problem, Purpose, Rules, Tag }
import ./corpus { Corpus, Document }
import ./precedence {
  find_prevailing, find_ruled_pieces, is_ruled, is_ruled_piece, prevails, verdict_of,
}
import ./tagging { has_tagged_ground, is_called_legal, is_unreviewed, names, names_word }
import ./verdicts { Ground, Purposes, Setting, Verdict }
import ./wording { Wording, find_run_on, is_sought_alone }
import ./words { Span, overlapping, runs_of }

// A run of words in one document, whose verdict isn't :open. `pieces` has the part of it that each
// tag or protecting ruling on a passage names, and the sides of any boilerplate that it takes in,
// if they're sought alone.
pub data Passage { document: Size, words: Span, verdict: Verdict, pieces: List<Span> = [] }

// One of the places that a tag on a passage names.
data TaggedPlace { purpose: Purpose, words: Span }

// Whether it's in its document, its verdict is right for every word, and it has every piece.
pub spec fn Passage.is_sound(self, corpus: Corpus) -> Bool {
  if @document >= corpus.documents.size { return false }

  document = corpus.documents[@document]
  is_grounded = every word in @words.start..@words.end {
    is_justified(@verdict, corpus, document, word)
  }

  has_pieces = every tag in document.tags {
    every place: Span {
      if names(corpus, document, tag.passage, place) and place.meets(@words) { @has_piece(place) }
    }
  }

  has_ruled_pieces = every place: Span {
    if is_ruled_piece(corpus, document, place) and place.meets(@words) { @has_piece(place) }
  }

  document.holds(@words) and is_grounded and has_pieces and has_ruled_pieces
}

// Whether the verdict is that of the ruling that prevails on the word. If there's no such ruling,
// a tag has to give any ground.
spec fn is_justified(verdict: Verdict, corpus: Corpus, document: Document, word: Int) -> Bool {
  is_ruled(verdict, corpus, document, word)
    or (prevails(none, corpus, document, word)
      and if verdict is :protected(ground) { has_tagged_ground(corpus, document, word, ground) })
}

spec fn Passage.has_piece(self, place: Span) -> Bool {
  any piece in @pieces {
    piece.start == max(place.start, @words.start) and piece.end == min(place.end, @words.end)
  }
}

// Whether the word's tags leave it protected or in doubt: it's called legal, or it's the author's
// own, counsel is on the message and nobody has judged it. The case's rules may let tags go if no
// counsel is on it.
spec fn is_kept_by_tags(
  corpus: Corpus,
  wording: [Wording],
  document: Document,
  word: Int,
  rules: Rules,
) -> Bool {
  has_counsel = document.header.audience.has(:counsel)
  (has_counsel and wording.get(word) == :own and is_unreviewed(corpus, document, word))
    or ((has_counsel or rules.advice_without_counsel == :review)
      and is_called_legal(corpus, wording, document, word))
}

// Whether the word has to be in a passage: its tags keep it and it isn't ruled otherwise, or a
// ruling that protects it names it, or finds it among the author's own in the body.
spec fn is_advice(
  corpus: Corpus,
  wording: [Wording],
  document: Document,
  word: Int,
  rules: Rules,
) -> Bool {
  is_tagged = is_kept_by_tags(corpus, wording, document, word, rules)
    and not is_ruled(:open, corpus, document, word)
  is_own = document.body_words.has(word) and wording.get(word) == :own

  is_tagged or any at, ruling in document.rulings {
    ruling.finding is :legal_advice | :advice_request
      and prevails(at, corpus, document, word)
      and (ruling.passage is not none or is_own)
  }
}

pub spec fn have_all_advice(
  passages: [Passage],
  corpus: Corpus,
  wording: [Wording],
  document: Document,
  rules: Rules,
) -> Bool {
  every word in document.title_words.start..document.body_words.end {
    if is_advice(corpus, wording, document, word, rules) {
      any passage in passages { passage.words.has(word) }
    }
  }
}

// The passages are in the order of the corpus.
pub fn find_passages(corpus: Corpus, wording: [Wording], rules: Rules) -> List<Passage> {
  claim if succeeds {
    every passage in result { passage.is_sound(corpus) }
  }

  claim if succeeds {
    every document in corpus.documents { have_all_advice(result, corpus, wording, document, rules) }
  }

  var passages = List<Passage>()
  for index in 0..corpus.documents.size {
    passages.append(passages_of(corpus, wording, index, rules))
  }

  passages
}

fn passages_of(corpus: Corpus, wording: [Wording], index: Size, rules: Rules) -> List<Passage> {
  claim if succeeds {
    every passage in result { passage.is_sound(corpus) }
  }

  claim if succeeds {
    have_all_advice(result, corpus, wording, corpus.documents[index], rules)
  }

  document = corpus.documents[index]
  tagged = tagged_places(corpus, document)
  run_on = find_run_on(document, wording, rules.copy_words)
  verdicts = judge_words(corpus, wording, document, tagged, run_on, rules)
  var pieces = named_pieces(corpus, document, tagged)
  title_size = document.title_words.size()

  // What runs on may be a signature after all, so the words beside it are sought without it too.
  var apart = verdicts
  if not run_on.is_empty() {
    apart = judge_words(corpus, wording, document, tagged, [], rules)
    pieces += sides_in(
      document.body_words.start,
      verdicts[title_size..],
      apart[title_size..],
      wording,
    )
  }

  in_title = cut_up(index, document.title_words.start, verdicts[..title_size], pieces)
  written = document.local(document.written_words())
  in_text = cut_up(index, document.body_words.start, verdicts[title_size..written.end], pieces)

  // A placeholder is a passage by itself, since no passage that has one is sought.
  in_placeholder = cut_up(index, document.written_words().end, verdicts[written.end..], pieces)
  prove every passage in in_title { passage.is_sound(corpus) }
  prove every passage in in_text { passage.is_sound(corpus) }
  prove every passage in in_placeholder { passage.is_sound(corpus) }

  // Rulings on the words beside it may leave what runs on alone, to be sought in every email.
  in_title + (in_text + in_placeholder).filter(passage => {
    local = document.local(passage.words)
    apart[local.start..local.end].any(verdict => verdict != :open)
  })
}

// Returns the places that tags name, and those that rulings protect.
fn named_pieces(corpus: Corpus, document: Document, tagged: [TaggedPlace]) -> List<Span> {
  claim every place in tagged { result.has(place.words) }
  claim every place: Span {
    if is_ruled_piece(corpus, document, place) { result.has(place) }
  }

  var pieces = tagged.map(place => place.words)
  ruled = find_ruled_pieces(corpus, document)
  for at, places in ruled {
    invariant every done in ruled[..at] {
      every place in done { pieces.has(place) }
    }

    pieces += places
  }

  pieces
}

// Returns the sides to seek in a body, whose first word is `first`. `apart` has the verdicts that
// its words would have if no boilerplate ran on.
fn sides_in(first: Size, verdicts: [Verdict], apart: [Verdict], wording: [Wording]) -> List<Span> {
  runs_of(verdicts).flat_map(whole => {
    runs_of(apart[whole.start..whole.end])
      .filter(side => apart[whole.start + side.start] != :open)
      .map(side => side.shifted(first + whole.start))
      .filter(side => is_sought_alone(side, whole.shifted(first), wording))
  })
}

// Returns the passages in a title or a body, whose first word is `first`.
fn cut_up(document: Size, first: Size, verdicts: [Verdict], pieces: [Span]) -> List<Passage> {
  claim every at, verdict in verdicts {
    verdict == :open or any passage in result { passage.words.has(first + at) }
  }

  claim every passage in result {
    passage.document == document
      and first <= passage.words.start < passage.words.end <= first + verdicts.size
      and (every word in passage.words.start..passage.words.end {
        verdicts[word - first] == passage.verdict
      })
  }

  claim have_pieces(result, pieces)

  var passages = List<Passage>()
  runs = runs_of(verdicts)
  for done, run in runs {
    invariant every earlier in runs[..done] {
      verdicts[earlier.start] == :open or any passage in passages {
        passage.words.start == first + earlier.start and passage.words.end == first + earlier.end
      }
    }

    invariant every later, passage in passages {
      (done == runs.size or passage.words.end <= first + runs[done].start)
        and every earlier in 0..later { passages[earlier].words.end <= passage.words.start }
    }

    verdict = verdicts[run.start]
    if verdict != :open {
      passages.push(Passage { document, words: run.shifted(first), verdict })
    }
  }

  add_pieces(edit passages, pieces)
  passages
}

spec fn differ_only_in_pieces(passages: [Passage], others: [Passage]) -> Bool {
  passages.size == others.size and every at, passage in passages {
    passage.document == others[at].document
      and passage.words == others[at].words
      and passage.verdict == others[at].verdict
  }
}

spec fn have_pieces(passages: [Passage], pieces: [Span]) -> Bool {
  every passage in passages {
    every place in pieces {
      if place.meets(passage.words) { passage.has_piece(place) }
    }
  }
}

fn add_pieces(edit passages: [Passage], pieces: [Span]) {
  proved require every later, passage in passages {
    every earlier in 0..later { passages[earlier].words.end <= passage.words.start }
  }

  claim differ_only_in_pieces(passages, old passages) and have_pieces(passages, pieces)

  spans = passages.map(passage => passage.words)
  for done, place in pieces {
    invariant differ_only_in_pieces(passages, old passages)
      and have_pieces(passages, pieces[..done])

    met = overlapping(spans, place)
    for at in met.start..met.end { passages[at].pieces.push(place.within(spans[at])) }
  }
}

// Returns a verdict for each of the document's words. Rulings come before tags.
fn judge_words(
  corpus: Corpus,
  wording: [Wording],
  document: Document,
  tagged: [TaggedPlace],
  run_on: [Span],
  rules: Rules,
) -> List<Verdict> {
  proved require are_places_of(tagged, corpus, document, document.tags)
  proved require document.title_words.end == document.body_words.start
  claim result.size == document.body_words.end - document.title_words.start
  claim every at, verdict in result {
    word = document.title_words.start + at
    if verdict == :open {
      not is_advice(corpus, wording, document, word, rules)
    } else {
      is_justified(verdict, corpus, document, word)
    }
  }

  by_tags = judge_by_tags(corpus, wording, document, tagged, run_on, rules)
  if document.rulings.is_empty() { return by_tags }

  var is_in_scope = overall_scope(wording, document)
  for place in run_on {
    local = document.local(place)
    for at in local.start..local.end { is_in_scope[at] = true }
  }

  winners = find_prevailing(corpus, document)
  List.filled_by(by_tags.size, at => {
    ruling = document.rulings[winners[at] else return by_tags[at]]
    if ruling.passage is none and not is_in_scope[at] and by_tags[at] == :open { return :open }
    verdict_of(ruling.finding) else panic("only a ruling that judges words prevails")
  })
}

// Tags on a passage come before those on the whole document.
fn judge_by_tags(
  corpus: Corpus,
  wording: [Wording],
  document: Document,
  tagged: [TaggedPlace],
  run_on: [Span],
  rules: Rules,
) -> List<Verdict> {
  proved require are_places_of(tagged, corpus, document, document.tags)
  proved require document.title_words.end == document.body_words.start
  claim result.size == document.body_words.end - document.title_words.start
  claim every at, verdict in result {
    if verdict is :protected(ground) {
      has_tagged_ground(corpus, document, document.title_words.start + at, ground)
    }
  }

  claim every at, verdict in result {
    if is_kept_by_tags(corpus, wording, document, document.title_words.start + at, rules) {
      verdict != :open
    }
  }

  setting = Setting.of(document.header.audience, rules.advice_without_counsel)
  overall = setting.judge(overall_purposes(corpus, document))
  is_in_scope = overall_scope(wording, document)
  specific = passage_purposes(document, tagged)

  apart = List.filled_by(specific.size, at => {
    if not specific[at].is_empty() { return setting.judge(specific[at]) }
    if is_in_scope[at] { overall } else { :open }
  })

  if run_on.is_empty() { return apart }

  is_taken_in = taken_in(document, run_on, specific, apart.map(verdict => verdict == overall))
  List.filled_by(apart.size, at => match apart[at] {
    :open if is_taken_in[at] => overall
    else => apart[at]
  })
}

// Returns, for each of the document's words, whether it's boilerplate that no tag names, and that
// runs on beside a word with the overall verdict. Alone, it would be sought in every email.
fn taken_in(
  document: Document,
  run_on: [Span],
  specific: [Purposes],
  has_overall: [Bool],
) -> List<Bool> {
  var is_taken_in = List.filled(specific.size, false)
  for place in run_on {
    Span { start, end } = document.local(place)
    follows = place.start > document.body_words.start and has_overall[start - 1]
    leads = place.end < document.body_words.end and has_overall[end]
    if (follows or leads) and specific[start..end].all(said => said.is_empty()) {
      for at in start..end { is_taken_in[at] = true }
    }
  }

  is_taken_in
}

fn overall_purposes(corpus: Corpus, document: Document) -> Purposes {
  claim every ground: Ground {
    result.gives(ground)
      == any tag in document.tags { tag.passage is none and tag.purpose == ground.purpose() }
  }

  claim every word: Int {
    if is_unreviewed(corpus, document, word) { result == Purposes {} }
  }

  var overall = Purposes {}
  for tag in document.tags {
    if tag.passage is none { overall.add(tag.purpose) }
  }

  if overall.is_empty() and is_picked_over(corpus, document) { overall.add(:business) }
  overall
}

// To pick out the advice says that the rest isn't. To pick out some business says no such thing,
// and a tag that's found in the title doesn't show that anyone has read the body.
fn is_picked_over(corpus: Corpus, document: Document) -> Bool {
  claim every word: Int {
    if is_unreviewed(corpus, document, word) { not result }
  }

  for tag in document.tags {
    if tag.purpose is not :legal_advice | :advice_request { continue }
    places = corpus.find_passage(document, tag.passage else continue)
    if document.body_kind.is_blank
        or places.all(place => place.start >= document.body_words.start) {
      return true
    }
  }

  false
}

// Returns, for each of the document's words, whether a tag on the whole document speaks of it.
// That's what its author wrote in the body. What they quoted is judged where it was first written,
// so an ordinary email doesn't become protected by being forwarded to a lawyer.
fn overall_scope(wording: [Wording], document: Document) -> List<Bool> {
  claim result.size == document.title_words.size() + document.body_words.size()
  claim every word in document.body_words.start..document.body_words.end {
    if wording[word] == :own {
      result[document.title_words.size() + word - document.body_words.start]
    }
  }

  body = wording[document.body_words.start..document.body_words.end]

  // A tag always speaks of something: failing those words, the quoted ones, or else the title
  // and any placeholder.
  spoken_of: Wording = if body.has(:own) { :own } else { :quoted }
  in_title = List.filled(document.title_words.size(), document.body_kind.is_blank)
  var is_in_scope = in_title + body.map(word => word == spoken_of)
  if document.body_kind.has_placeholder { is_in_scope[is_in_scope.size - 1] = true }
  is_in_scope
}

// Whether `said` is what the tags that name this word say of it.
spec fn sums_up(said: Purposes, tagged: [TaggedPlace], word: Int) -> Bool {
  said.is_advice
      == (any place in tagged { place.words.has(word) and place.purpose == :legal_advice })
    and said.is_request
      == (any place in tagged { place.words.has(word) and place.purpose == :advice_request })
    and (said.is_empty() or any place in tagged { place.words.has(word) })
}

// Returns, for each of the document's words, what the tags on its passages say.
fn passage_purposes(document: Document, tagged: [TaggedPlace]) -> List<Purposes> {
  claim result.size == document.body_words.end - document.title_words.start
  claim every at, said in result { sums_up(said, tagged, document.title_words.start + at) }

  var purposes = List.filled(document.words().size(), Purposes {})
  for place in tagged {
    local = document.local(place.words)
    for at in local.start..local.end { purposes[at].add(place.purpose) }
  }

  purposes
}

// Whether `tagged` has just the places that these tags name.
spec fn are_places_of(
  tagged: [TaggedPlace],
  corpus: Corpus,
  document: Document,
  tags: [Tag],
) -> Bool {
  (every each in tagged {
    any tag in tags {
      tag.purpose == each.purpose and names(corpus, document, tag.passage, each.words)
    }
  })
    and every tag in tags {
      every place: Span {
        if names(corpus, document, tag.passage, place) {
          any each in tagged { each.purpose == tag.purpose and each.words == place }
        }
      }
    }
}

fn tagged_places(corpus: Corpus, document: Document) -> List<TaggedPlace> {
  claim if succeeds { are_places_of(result, corpus, document, document.tags) }

  var tagged = List<TaggedPlace>()
  for index, tag in document.tags {
    passage = tag.passage else continue
    places = corpus.find_passage(document, passage)
    if places.is_empty() { fail Problem.tag_not_found(document.header.id, index + 1) }
    tagged.append(places.map(words => TaggedPlace { purpose: tag.purpose, words }))
  }

  tagged
}
