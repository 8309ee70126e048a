// Tells a document's own words from those that it only repeats.
import ./corpus { Corpus }
import ./phrases { PhraseBook }
import ./quotations { Quotation }
import ./words { Span }

pub type Wording = own | quoted | boilerplate

// Whether an exact link leads to this word.
spec fn is_quoted(word: Int, quotations: [Quotation]) -> Bool {
  any quotation in quotations {
    quotation.is_exact and any place in quotation.copies { place.has(word) }
  }
}

// Whether the place has one of the texts.
spec fn is_listed(place: Span, corpus: Corpus, texts: [Text]) -> Bool {
  any text in texts {
    corpus.phrase_of(text) returns _ and corpus.reads(place, corpus.phrase_of(text))
  }
}

// Whether each word counts as its author's own, unless it's quoted or the rules list it.
pub spec fn is_fair(
  wording: [Wording],
  corpus: Corpus,
  quotations: [Quotation],
  boilerplate: [Text],
) -> Bool {
  wording.size == corpus.keys.size and every word, kind in wording {
    (kind != :quoted or is_quoted(word, quotations))
      and (kind != :boilerplate
        or any place: Span { place.has(word) and is_listed(place, corpus, boilerplate) })
  }
}

// Returns the wording of each word of the corpus.
pub fn find_wording(corpus: Corpus, quotations: [Quotation], boilerplate: [Text]) -> List<Wording> {
  claim is_fair(result, corpus, quotations, boilerplate)

  var wording = List<Wording>.filled(corpus.keys.size, :own)
  for quotation in quotations {
    // If the words occur twice, either place could be the author's own.
    if quotation.is_exact and quotation.copies is [place] {
      for word in place.start..place.end { wording[word] = :quoted }
    }
  }

  for place in listed_places(corpus, boilerplate) {
    for word in place.start..place.end { wording[word] = :boilerplate }
  }

  wording
}

// Returns the places that have any of the texts, from one pass over the corpus. As with a tag's
// words, a place is left out if it overlaps an earlier one of the same text.
fn listed_places(corpus: Corpus, texts: [Text]) -> List<Span> {
  claim every place in result { is_listed(place, corpus, texts) }

  book = book_of(corpus, texts)
  var places = List<Span>(), last_ends = List.filled(book.size(), 0)
  for part in corpus.documents.flat_map(document => [document.title_words, document.body_words]) {
    invariant every place in places { book.number_at(corpus.keys, place) is not none }

    for each in book.matches(corpus.keys, part) {
      invariant every place in places { book.number_at(corpus.keys, place) is not none }

      if each.place.start < last_ends[each.number] { continue }
      last_ends[each.number] = each.place.end
      places.push(each.place)
    }
  }

  places
}

fn book_of(corpus: Corpus, texts: [Text]) -> PhraseBook {
  claim every phrase, _ in result.numbers {
    any text in texts {
      corpus.phrase_of(text) returns _ and corpus.phrase_of(text) == phrase
    }
  }

  var book = PhraseBook.new()
  for text in texts {
    phrase = corpus.phrase_of(text)
    if not phrase.is_empty() { _ = book.add(phrase) }
  }

  book
}
