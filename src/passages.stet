// Finds the passages that are protected, or may be, in their own right. Copies come later.
import ./case_file { Rules }
import ./corpus { Corpus, Document }
import ./judging { TaggedPlace, is_advice, is_justified, judge_words, tagged_places }
import ./precedence { find_ruled_pieces, is_ruled_piece }
import ./tagging { names }
import ./verdicts { Verdict }
import ./wording { Wording, find_run_on, is_sought_alone }
import ./words { Span, overlapping, runs_of }

// A run of words in one document, whose verdict isn't :open. `pieces` has the part of it that each
// tag or protecting ruling on a passage names, and the sides of any boilerplate that it takes in,
// if they're sought alone.
pub data Passage { document: Size, words: Span, verdict: Verdict, pieces: List<Span> = [] }

// Whether it's in its document, its verdict is right for every word, and it has every piece.
pub spec fn Passage.is_sound(self, corpus: Corpus) -> Bool {
  if @document >= corpus.documents.size { return false }

  document = corpus.documents[@document]
  is_grounded = every word in @words.start..@words.end {
    is_justified(@verdict, corpus, document, word)
  }

  has_pieces = every tag in document.tags {
    every place: Span {
      if names(corpus, document, tag.passage, place) and place.meets(@words) { @has_piece(place) }
    }
  }

  has_ruled_pieces = every place: Span {
    if is_ruled_piece(corpus, document, place) and place.meets(@words) { @has_piece(place) }
  }

  document.holds(@words) and is_grounded and has_pieces and has_ruled_pieces
}

spec fn Passage.has_piece(self, place: Span) -> Bool {
  any piece in @pieces {
    piece.start == max(place.start, @words.start) and piece.end == min(place.end, @words.end)
  }
}

pub spec fn have_all_advice(
  passages: [Passage],
  corpus: Corpus,
  wording: [Wording],
  document: Document,
  rules: Rules,
) -> Bool {
  every word in document.title_words.start..document.body_words.end {
    if is_advice(corpus, wording, document, word, rules) {
      any passage in passages { passage.words.has(word) }
    }
  }
}

// The passages are in the order of the corpus.
pub fn find_passages(corpus: Corpus, wording: [Wording], rules: Rules) -> List<Passage> {
  claim if succeeds {
    every passage in result { passage.is_sound(corpus) }
  }

  claim if succeeds {
    every document in corpus.documents { have_all_advice(result, corpus, wording, document, rules) }
  }

  var passages = List<Passage>()
  for index in 0..corpus.documents.size {
    passages.append(passages_of(corpus, wording, index, rules))
  }

  passages
}

fn passages_of(corpus: Corpus, wording: [Wording], index: Size, rules: Rules) -> List<Passage> {
  claim if succeeds {
    every passage in result { passage.is_sound(corpus) }
  }

  claim if succeeds {
    have_all_advice(result, corpus, wording, corpus.documents[index], rules)
  }

  document = corpus.documents[index]
  tagged = tagged_places(corpus, document)
  run_on = find_run_on(document, wording, rules.copy_words)
  verdicts = judge_words(corpus, wording, document, tagged, run_on, rules)
  var pieces = named_pieces(corpus, document, tagged)
  title_size = document.title_words.size()

  // What runs on may be a signature after all, so the words beside it are sought without it too.
  var apart = verdicts
  if not run_on.is_empty() {
    apart = judge_words(corpus, wording, document, tagged, [], rules)
    pieces += sides_in(
      document.body_words.start,
      verdicts[title_size..],
      apart[title_size..],
      wording,
    )
  }

  in_title = cut_up(index, document.title_words.start, verdicts[..title_size], pieces)
  written = document.local(document.written_words())
  in_text = cut_up(index, document.body_words.start, verdicts[title_size..written.end], pieces)

  // A placeholder is a passage by itself, since no passage that has one is sought.
  in_placeholder = cut_up(index, document.written_words().end, verdicts[written.end..], pieces)
  prove every passage in in_title { passage.is_sound(corpus) }
  prove every passage in in_text { passage.is_sound(corpus) }
  prove every passage in in_placeholder { passage.is_sound(corpus) }

  // Rulings on the words beside it may leave what runs on alone, to be sought in every email.
  in_title + (in_text + in_placeholder).filter(passage => {
    local = document.local(passage.words)
    apart[local.start..local.end].any(verdict => verdict != :open)
  })
}

// Returns the places that tags name, and those that rulings protect.
fn named_pieces(corpus: Corpus, document: Document, tagged: [TaggedPlace]) -> List<Span> {
  claim every place in tagged { result.has(place.words) }
  claim every place: Span {
    if is_ruled_piece(corpus, document, place) { result.has(place) }
  }

  var pieces = tagged.map(place => place.words)
  ruled = find_ruled_pieces(corpus, document)
  for at, places in ruled {
    invariant every done in ruled[..at] {
      every place in done { pieces.has(place) }
    }

    pieces += places
  }

  pieces
}

// Returns the sides to seek in a body, whose first word is `first`. `apart` has the verdicts that
// its words would have if no boilerplate ran on.
fn sides_in(first: Size, verdicts: [Verdict], apart: [Verdict], wording: [Wording]) -> List<Span> {
  runs_of(verdicts).flat_map(whole => {
    runs_of(apart[whole.start..whole.end])
      .filter(side => apart[whole.start + side.start] != :open)
      .map(side => side.shifted(first + whole.start))
      .filter(side => is_sought_alone(side, whole.shifted(first), wording))
  })
}

// Returns the passages in a title or a body, whose first word is `first`.
fn cut_up(document: Size, first: Size, verdicts: [Verdict], pieces: [Span]) -> List<Passage> {
  claim every at, verdict in verdicts {
    verdict == :open or any passage in result { passage.words.has(first + at) }
  }

  claim every passage in result {
    passage.document == document
      and first <= passage.words.start < passage.words.end <= first + verdicts.size
      and (every word in passage.words.start..passage.words.end {
        verdicts[word - first] == passage.verdict
      })
  }

  claim have_pieces(result, pieces)

  var passages = List<Passage>()
  runs = runs_of(verdicts)
  for done, run in runs {
    invariant every earlier in runs[..done] {
      verdicts[earlier.start] == :open or any passage in passages {
        passage.words.start == first + earlier.start and passage.words.end == first + earlier.end
      }
    }

    invariant every later, passage in passages {
      (done == runs.size or passage.words.end <= first + runs[done].start)
        and every earlier in 0..later { passages[earlier].words.end <= passage.words.start }
    }

    verdict = verdicts[run.start]
    if verdict != :open {
      passages.push(Passage { document, words: run.shifted(first), verdict })
    }
  }

  add_pieces(edit passages, pieces)
  passages
}

spec fn differ_only_in_pieces(passages: [Passage], others: [Passage]) -> Bool {
  passages.size == others.size and every at, passage in passages {
    passage.document == others[at].document
      and passage.words == others[at].words
      and passage.verdict == others[at].verdict
  }
}

spec fn have_pieces(passages: [Passage], pieces: [Span]) -> Bool {
  every passage in passages {
    every place in pieces {
      if place.meets(passage.words) { passage.has_piece(place) }
    }
  }
}

fn add_pieces(edit passages: [Passage], pieces: [Span]) {
  proved require every later, passage in passages {
    every earlier in 0..later { passages[earlier].words.end <= passage.words.start }
  }

  claim differ_only_in_pieces(passages, old passages) and have_pieces(passages, pieces)

  spans = passages.map(passage => passage.words)
  for done, place in pieces {
    invariant differ_only_in_pieces(passages, old passages)
      and have_pieces(passages, pieces[..done])

    met = overlapping(spans, place)
    for at in met.start..met.end { passages[at].pieces.push(place.within(spans[at])) }
  }
}
