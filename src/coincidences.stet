// Finds the words that lawyers have ruled to match by chance.
import ./case_file { Ruling }
import ./corpus { Corpus }
import ./phrases { PhraseBook }
import ./tagging { names_word }
import ./words { Span, is_in_any }

// An unlinked match is ignored just if rulings name all its words, where it's found.
pub fn is_ignored(place: Span, is_chance: [Bool]) -> Bool {
  claim result == place.is_all_marked(is_chance)

  is_chance[place.start..place.end].all(is_named => is_named)
}

// Whether each word that's marked is in the passage of a coincidence ruling, which is on that
// word's document or on none.
pub spec fn are_ruled_chance(is_chance: [Bool], corpus: Corpus, rulings: [Ruling]) -> Bool {
  is_chance.size == corpus.keys.size and every word, is_named in is_chance {
    not is_named or is_named_here(word, corpus) or is_named_everywhere(word, corpus, rulings)
  }
}

spec fn is_named_here(word: Int, corpus: Corpus) -> Bool {
  any document in corpus.documents {
    any ruling in document.rulings {
      ruling.finding == :coincidence and names_word(corpus, document, ruling.passage, word)
    }
  }
}

spec fn is_named_everywhere(word: Int, corpus: Corpus, rulings: [Ruling]) -> Bool {
  any ruling in rulings {
    ruling.finding == :coincidence
      and ruling.document is none
      and ruling.passage is some(text)
      and any place: Span { place.has(word) and corpus.is_listed(place, [text]) }
  }
}

// Returns, for each word of the corpus, whether a coincidence ruling names it.
pub fn find_coincidences(corpus: Corpus, rulings: [Ruling]) -> List<Bool> {
  claim are_ruled_chance(result, corpus, rulings)

  var is_chance = List.filled(corpus.keys.size, false)
  everywhere = rulings
    .filter(ruling => ruling.finding == :coincidence and ruling.document is none)
    .filter_map(ruling => ruling.passage)
  mark(corpus.places_of(PhraseBook.of(everywhere, corpus.vocabulary)), edit is_chance)
  for document in corpus.documents {
    for ruling in document.rulings {
      if ruling.finding == :coincidence and ruling.passage is some(text) {
        mark(corpus.find_passage(document, text), edit is_chance)
      }
    }
  }

  is_chance
}

fn mark(places: [Span], edit marks: [Bool]) {
  claim every word, is_set in marks { not is_set or (old marks)[word] or is_in_any(word, places) }

  for place in places {
    for word in place.start..place.end { marks[word] = true }
  }
}
