// What the reviewers' tags say of a document's words, for claims to use.
import ./corpus { Corpus, Document }
import ./verdicts { Ground }
import ./wording { Wording }
import ./words { Span }

// Whether a tag or a ruling is on a passage, and this is one of the places that have it.
pub spec fn names(corpus: Corpus, document: Document, passage: Text?, place: Span) -> Bool {
  passage is some(text)
    and corpus.find_passage(document, text) returns _
    and corpus.find_passage(document, text).has(place)
}

pub spec fn names_word(corpus: Corpus, document: Document, passage: Text?, word: Int) -> Bool {
  passage is some(text)
    and corpus.find_passage(document, text) returns _
    and any place in corpus.find_passage(document, text) { place.has(word) }
}

// Whether a reviewer called this word advice or a request for it: by a tag on a passage, or else by
// one on the whole document, if it's the author's own word in the body.
pub spec fn is_called_legal(
  corpus: Corpus,
  wording: [Wording],
  document: Document,
  word: Int,
) -> Bool {
  is_left_to_whole = document.body_words.has(word)
    and 0 <= word < wording.size
    and wording[word] == :own
    and every tag in document.tags { not names_word(corpus, document, tag.passage, word) }

  any tag in document.tags {
    tag.purpose is :legal_advice | :advice_request
      and (names_word(corpus, document, tag.passage, word)
        or (tag.passage is none and is_left_to_whole))
  }
}

// Whether it's in a body that isn't blank, and no reviewer has judged it. To pick out advice in the
// body judges the rest of that, but a tag that's found in the title says nothing of it.
pub spec fn is_unreviewed(corpus: Corpus, document: Document, word: Int) -> Bool {
  document.body_words.has(word) and not document.body_kind.is_blank and every tag in document.tags {
    tag.passage is not none
      and not names_word(corpus, document, tag.passage, word)
      and (tag.purpose is :business | :personal | :unsure or any place: Span {
        names(corpus, document, tag.passage, place) and place.start < document.body_words.start
      })
  }
}

// Whether the word passed in confidence to or from counsel, under a tag that gives this ground.
pub spec fn has_tagged_ground(
  corpus: Corpus,
  document: Document,
  word: Int,
  ground: Ground,
) -> Bool {
  document.header.audience.is_confidential() and any tag in document.tags {
    tag.purpose == ground.purpose()
      and (tag.passage is none or names_word(corpus, document, tag.passage, word))
  }
}
