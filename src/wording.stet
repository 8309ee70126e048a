// Tells a document's own words from those that it only repeats.
import ./corpus { Corpus }
import ./quotations { Quotation }
import ./words { Span }

pub type Wording = own | quoted | boilerplate

// Whether an exact link leads to this word.
spec fn is_quoted(word: Int, quotations: [Quotation]) -> Bool {
  any quotation in quotations {
    quotation.is_exact and any place in quotation.copies { place.has(word) }
  }
}

spec fn is_placeholder_after_boilerplate(word: Int, corpus: Corpus) -> Bool {
  any document in corpus.documents {
    document.body_kind == :boilerplate_and_placeholder and document.placeholder().has(word)
  }
}

// Whether each word counts as its author's own, unless it's quoted or the rules list it.
pub spec fn is_fair(
  wording: [Wording],
  corpus: Corpus,
  quotations: [Quotation],
  boilerplate: [Text],
) -> Bool {
  wording.size == corpus.keys.size and every word, kind in wording {
    (kind != :quoted or is_quoted(word, quotations))
      and (kind != :boilerplate
        or is_placeholder_after_boilerplate(word, corpus)
        or any place: Span { place.has(word) and corpus.is_listed(place, boilerplate) })
  }
}

// Returns the wording of each word of the corpus.
pub fn find_wording(corpus: Corpus, quotations: [Quotation]) -> List<Wording> {
  claim every boilerplate: [Text] {
    if corpus.boilerplate.is_of(boilerplate, corpus.vocabulary) {
      is_fair(result, corpus, quotations, boilerplate)
    }
  }

  var wording = List<Wording>.filled(corpus.keys.size, :own)
  for quotation in quotations {
    // If the words occur twice, either place could be the author's own.
    if quotation.is_exact and quotation.copies is [place] {
      for word in place.start..place.end { wording[word] = :quoted }
    }
  }

  for place in corpus.places_of(corpus.boilerplate) {
    for word in place.start..place.end { wording[word] = :boilerplate }
  }

  // A placeholder after boilerplate is no more worth producing than that is.
  for document in corpus.documents {
    if document.body_kind == :boilerplate_and_placeholder {
      wording[document.placeholder().start] = :boilerplate
    }
  }

  wording
}
