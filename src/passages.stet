// Finds the passages that are protected, or may be, in their own right. Copies come later.
import ./case_file { Rules }
import ./corpus { Corpus, Document }
import ./judging { TaggedPlace, are_right, is_advice, is_justified, judge_words, tagged_places }
import ./precedence { find_ruled_pieces, is_ruled_piece }
import ./run_on { Joined, find_run_on, join_to_passages }
import ./tagging { names }
import ./verdicts { Verdict }
import ./wording { Wording }
import ./words { Span, overlapping, runs_of }

// A run of words in one document, whose verdict isn't :open. `pieces` has the part of it that each
// tag or protecting ruling on a passage names, and the sides of any boilerplate that it takes in,
// if they're sought alone.
pub data Passage { document: Size, words: Span, verdict: Verdict, pieces: List<Span> = [] }

// Whether it's in its document, its verdict is right for every word, and it has every piece.
pub spec fn Passage.is_sound(self, corpus: Corpus) -> Bool {
  if @document >= corpus.documents.size { return false }

  document = corpus.documents[@document]
  is_grounded = every word in @words.start..@words.end {
    is_justified(@verdict, corpus, document, word)
  }

  has_pieces = every tag in document.tags {
    every place: Span {
      if names(corpus, document, tag.passage, place) and place.meets(@words) { @has_piece(place) }
    }
  }

  has_ruled_pieces = every place: Span {
    if is_ruled_piece(corpus, document, place) and place.meets(@words) { @has_piece(place) }
  }

  document.holds(@words) and is_grounded and has_pieces and has_ruled_pieces
}

spec fn Passage.has_piece(self, place: Span) -> Bool {
  any piece in @pieces {
    piece.start == max(place.start, @words.start) and piece.end == min(place.end, @words.end)
  }
}

pub spec fn have_all_advice(
  passages: [Passage],
  corpus: Corpus,
  wording: [Wording],
  document: Document,
  rules: Rules,
) -> Bool {
  every word in document.title_words.start..document.body_words.end {
    if is_advice(corpus, wording, document, word, rules) {
      any passage in passages { passage.words.has(word) }
    }
  }
}

// The passages are in the order of the corpus.
pub fn find_passages(corpus: Corpus, wording: [Wording], rules: Rules) -> List<Passage> {
  claim if succeeds {
    every passage in result { passage.is_sound(corpus) }
  }

  claim if succeeds {
    every document in corpus.documents { have_all_advice(result, corpus, wording, document, rules) }
  }

  var passages = List<Passage>()
  for index in 0..corpus.documents.size {
    passages.append(passages_of(corpus, wording, index, rules))
  }

  passages
}

fn passages_of(corpus: Corpus, wording: [Wording], index: Size, rules: Rules) -> List<Passage> {
  claim if succeeds {
    every passage in result { passage.is_sound(corpus) }
  }

  claim if succeeds {
    have_all_advice(result, corpus, wording, corpus.documents[index], rules)
  }

  document = corpus.documents[index]
  tagged = tagged_places(corpus, document)
  judgment = judge_words(corpus, wording, document, tagged, rules)
  run_on = find_run_on(document, wording, rules.copy_words)
  Joined { verdicts, sides } = join_to_passages(document, wording, run_on, judgment)

  // Only open words have changed, and each to a verdict that a tag or a ruling justifies.
  prove are_right(verdicts, corpus, wording, document, rules)

  pieces = named_pieces(corpus, document, tagged) + sides
  parts = [document.title_words] + document.body_parts()
  var passages = List<Passage>()
  for done, part in parts {
    invariant every earlier in parts[..done] {
      every word in earlier.start..earlier.end {
        verdicts[word - document.title_words.start] == :open
          or any passage in passages { passage.words.has(word) }
      }
    }

    local = document.local(part)
    in_part = cut_up(index, part.start, verdicts[local.start..local.end], pieces)
    prove every passage in in_part { passage.is_sound(corpus) }
    passages.append(in_part)
  }

  passages
}

// Returns the places that tags name, and those that rulings protect.
fn named_pieces(corpus: Corpus, document: Document, tagged: [TaggedPlace]) -> List<Span> {
  claim every place in tagged { result.has(place.words) }
  claim every place: Span {
    if is_ruled_piece(corpus, document, place) { result.has(place) }
  }

  var pieces = tagged.map(place => place.words)
  ruled = find_ruled_pieces(corpus, document)
  for at, places in ruled {
    invariant every done in ruled[..at] {
      every place in done { pieces.has(place) }
    }

    pieces += places
  }

  pieces
}

// Returns the passages in a title or a part of a body, whose first word is `first`.
fn cut_up(document: Size, first: Size, verdicts: [Verdict], pieces: [Span]) -> List<Passage> {
  claim every at, verdict in verdicts {
    verdict == :open or any passage in result { passage.words.has(first + at) }
  }

  claim every passage in result {
    passage.document == document
      and first <= passage.words.start < passage.words.end <= first + verdicts.size
      and (every word in passage.words.start..passage.words.end {
        verdicts[word - first] == passage.verdict
      })
  }

  claim have_pieces(result, pieces)

  var passages = List<Passage>()
  runs = runs_of(verdicts)
  for done, run in runs {
    invariant every earlier in runs[..done] {
      verdicts[earlier.start] == :open or any passage in passages {
        passage.words.start == first + earlier.start and passage.words.end == first + earlier.end
      }
    }

    invariant every later, passage in passages {
      (done == runs.size or passage.words.end <= first + runs[done].start)
        and every earlier in 0..later { passages[earlier].words.end <= passage.words.start }
    }

    verdict = verdicts[run.start]
    if verdict != :open {
      passages.push(Passage { document, words: run.shifted(first), verdict })
    }
  }

  add_pieces(edit passages, pieces)
  passages
}

spec fn differ_only_in_pieces(passages: [Passage], others: [Passage]) -> Bool {
  passages.size == others.size and every at, passage in passages {
    passage.document == others[at].document
      and passage.words == others[at].words
      and passage.verdict == others[at].verdict
  }
}

spec fn have_pieces(passages: [Passage], pieces: [Span]) -> Bool {
  every passage in passages {
    every place in pieces {
      if place.meets(passage.words) { passage.has_piece(place) }
    }
  }
}

fn add_pieces(edit passages: [Passage], pieces: [Span]) {
  proved require every later, passage in passages {
    every earlier in 0..later { passages[earlier].words.end <= passage.words.start }
  }

  claim differ_only_in_pieces(passages, old passages) and have_pieces(passages, pieces)

  spans = passages.map(passage => passage.words)
  for done, place in pieces {
    invariant differ_only_in_pieces(passages, old passages)
      and have_pieces(passages, pieces[..done])

    met = overlapping(spans, place)
    for at in met.start..met.end { passages[at].pieces.push(place.within(spans[at])) }
  }
}
