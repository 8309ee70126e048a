// Tells a document's own words from those that it only repeats.
import ./corpus { Corpus }
import ./quotations { Quotation }

pub type Wording = own | quoted | boilerplate

// Returns the wording of each word of the corpus.
pub fn find_wording(corpus: Corpus, quotations: [Quotation], boilerplate: [Text]) -> List<Wording> {
  var wording = List<Wording>.filled(corpus.keys.size, :own)
  for quotation in quotations {
    // If the words occur twice, either place could be the author's own.
    if quotation.is_exact and quotation.copies is [place] {
      for word in place.start..place.end { wording[word] = :quoted }
    }
  }

  for text in boilerplate {
    phrase = corpus.phrase_of(text)
    for document in corpus.documents {
      for place in corpus.find_phrase(document, phrase) {
        for word in place.start..place.end { wording[word] = :boilerplate }
      }
    }
  }

  wording
}
