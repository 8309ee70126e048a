// Tells a document's own words from those that it only repeats.
import ./corpus { Corpus }
import ./quotations { Quotation }
import ./words { Span }

pub type Wording = own | quoted | boilerplate

// Whether an exact link leads to this word.
spec fn is_quoted(word: Int, quotations: [Quotation]) -> Bool {
  any quotation in quotations {
    quotation.is_exact and any place in quotation.copies { place.has(word) }
  }
}

// Whether this word is in a place that has one of the texts.
spec fn is_listed(word: Int, corpus: Corpus, texts: [Text]) -> Bool {
  any text in texts {
    corpus.phrase_of(text) returns _ and any place: Span {
      place.has(word) and corpus.reads(place, corpus.phrase_of(text))
    }
  }
}

// Whether each word counts as its author's own, unless it's quoted or the rules list it.
pub spec fn is_fair(
  wording: [Wording],
  corpus: Corpus,
  quotations: [Quotation],
  boilerplate: [Text],
) -> Bool {
  wording.size == corpus.keys.size and every word, kind in wording {
    (kind != :quoted or is_quoted(word, quotations))
      and (kind != :boilerplate or is_listed(word, corpus, boilerplate))
  }
}

// Returns the wording of each word of the corpus.
pub fn find_wording(corpus: Corpus, quotations: [Quotation], boilerplate: [Text]) -> List<Wording> {
  claim is_fair(result, corpus, quotations, boilerplate)

  var wording = List<Wording>.filled(corpus.keys.size, :own)
  for quotation in quotations {
    // If the words occur twice, either place could be the author's own.
    if quotation.is_exact and quotation.copies is [place] {
      for word in place.start..place.end { wording[word] = :quoted }
    }
  }

  for text in boilerplate {
    phrase = corpus.phrase_of(text)
    for document in corpus.documents {
      for place in corpus.find_phrase(document, phrase) {
        for word in place.start..place.end { wording[word] = :boilerplate }
      }
    }
  }

  wording
}
