// Says which ruling decides whether a word is protected, where several meet on it.
import ./case_file { Finding, Ruling }
import ./corpus { Corpus, Document }
import ./tagging { names, names_word }
import ./verdicts { Verdict }
import ./words { Span, is_in_any }

// The other findings judge no words.
pub table verdict_of(finding: Finding) -> Verdict? {
  :legal_advice                       => :protected(:legal_advice)
  :advice_request                     => :protected(:advice_request)
  :not_privileged                     => :open
  :copy or :coincidence or :no_waiver => none
}

// Whether the ruling judges this word by its passage, or else the whole document.
spec fn is_about(corpus: Corpus, document: Document, ruling: Ruling, word: Int) -> Bool {
  ruling.finding is :legal_advice | :advice_request | :not_privileged
    and (ruling.passage is none or names_word(corpus, document, ruling.passage, word))
}

// One with a passage beats one without. Then the later date wins, and then the later in the list.
spec fn beats(rulings: [Ruling], at: Int, other: Int) -> Bool {
  0 <= at < rulings.size
    and 0 <= other < rulings.size
    and if (rulings[at].passage is none) != (rulings[other].passage is none) {
      rulings[other].passage is none
    } else if rulings[at].date != rulings[other].date {
      rulings[at].date > rulings[other].date
    } else {
      at > other
    }
}

// Whether `winner` is the position of the ruling that prevails on the word, among the document's
// first `count`, or else is none and so are they.
spec fn prevails_among(
  count: Int,
  winner: Size?,
  corpus: Corpus,
  document: Document,
  word: Int,
) -> Bool {
  (if winner is some(at) {
    at < count
      and at < document.rulings.size
      and is_about(corpus, document, document.rulings[at], word)
  })
    and every other, ruling in document.rulings {
      if other < count and is_about(corpus, document, ruling, word) {
        winner is some(at) and (at == other or beats(document.rulings, at, other))
      }
    }
}

pub spec fn prevails(winner: Size?, corpus: Corpus, document: Document, word: Int) -> Bool {
  prevails_among(document.rulings.size, winner, corpus, document, word)
}

// Whether the ruling that prevails on the word gives this verdict.
pub spec fn is_ruled(verdict: Verdict, corpus: Corpus, document: Document, word: Int) -> Bool {
  any at, ruling in document.rulings {
    prevails(at, corpus, document, word) and verdict_of(ruling.finding) == verdict
  }
}

// Returns, for each of the document's words, the position of the ruling that prevails on it. One
// with no passage stands for all of them here, though it may leave some as they were.
pub fn find_prevailing(corpus: Corpus, document: Document) -> List<Size?> {
  claim result.size == document.body_words.end - document.title_words.start
  claim every at, winner in result {
    prevails(winner, corpus, document, document.title_words.start + at)
  }

  var winners = List<Size?>.filled(document.words().size(), none)
  for index, ruling in document.rulings {
    invariant every at, winner in winners {
      prevails_among(index, winner, corpus, document, document.title_words.start + at)
    }

    if verdict_of(ruling.finding) is none { continue }
    places: List<Span> = match ruling.passage {
      some(text) => corpus.find_passage(document, text)
      none => [document.words()]
    }

    contest(edit winners, document, places, index)
  }

  winners
}

// Gives the places to the ruling at `index`, apart from the words of one that outranks it.
fn contest(edit winners: [Size?], document: Document, places: [Span], index: Size) {
  proved require index < document.rulings.size
  proved require every winner in winners { (winner else index) <= index }
  claim every at, before in old winners {
    is_named = is_in_any(document.title_words.start + at, places)
    is_held = before is some(held) and outranks(document.rulings, held, index)
    winners[at] == if is_named and not is_held { index } else { before }
  }

  for place in places {
    local = document.local(place)
    for at in local.start..local.end {
      if winners[at] is some(held) and outranks(document.rulings, held, index) { continue }
      winners[at] = index
    }
  }
}

fn outranks(rulings: [Ruling], at: Size, other: Size) -> Bool {
  (rulings[at].passage is not none, rulings[at].date)
    > (rulings[other].passage is not none, rulings[other].date)
}

// Whether a ruling that protects words names this place, and some word of it is still protected.
pub spec fn is_ruled_piece(corpus: Corpus, document: Document, place: Span) -> Bool {
  (any ruling in document.rulings {
    ruling.finding is :legal_advice | :advice_request
      and names(corpus, document, ruling.passage, place)
  }) and any word in place.start..place.end { not is_ruled(:open, corpus, document, word) }
}

// Returns, for each ruling that protects a passage, its places that haven't been wholly overruled.
pub fn find_ruled_pieces(corpus: Corpus, document: Document) -> List<List<Span>> {
  claim every places in result {
    every place in places { document.holds(place) }
  }

  claim every place: Span {
    if is_ruled_piece(corpus, document, place) {
      any places in result { places.has(place) }
    }
  }

  if document.rulings.is_empty() { return [] }

  is_released = find_released(corpus, document)
  var pieces = List<List<Span>>()
  for at, ruling in document.rulings {
    invariant every done in document.rulings[..at] {
      every place: Span {
        if done.finding is :legal_advice | :advice_request
            and names(corpus, document, done.passage, place)
            and any word in place.start..place.end { not is_ruled(:open, corpus, document, word) } {
          any places in pieces { places.has(place) }
        }
      }
    }

    if ruling.finding is not :legal_advice | :advice_request { continue }
    passage = ruling.passage else continue
    pieces.push(corpus.find_passage(document, passage).filter(place => {
      local = document.local(place)
      is_released[local.start..local.end].has(false)
    }))
  }

  pieces
}

fn find_released(corpus: Corpus, document: Document) -> List<Bool> {
  claim result.size == document.body_words.end - document.title_words.start
  claim every at, is_released in result {
    not is_released or is_ruled(:open, corpus, document, document.title_words.start + at)
  }

  find_prevailing(corpus, document).map(winner => {
    winner is some(at) and document.rulings[at].finding == :not_privileged
  })
}
