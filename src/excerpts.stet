// Gathers the words that the team picked out, by links and by tags. Pieces are made of these. A
// ruling that protects a passage counts as a tag, here and in the search for pieces.
import ./corpus { Corpus }
import ./evidence { Evidence }
import ./precedence { find_ruled_pieces, is_ruled_piece }
import ./tagging { names }
import ./words { Span }

// `originals` is each place in the document `source` that one link or tag names. Only a
// word-for-word link has a `target`, and `copies` in it.
pub data Excerpt {
  source: Size,
  originals: List<Span>,
  target: Size? = none,
  copies: List<Span> = [],
}

pub spec fn Excerpt.is_sound(self, corpus: Corpus) -> Bool {
  @source < corpus.documents.size
    and every original in @originals { corpus.documents[@source].holds(original) }
}

pub spec fn have_place(excerpts: [Excerpt], words: Span) -> Bool {
  any excerpt in excerpts { excerpt.originals.has(words) }
}

// The links to a document come before its own excerpts, which are together.
pub fn find_excerpts(evidence: Evidence) -> List<Excerpt> {
  claim every excerpt in result { excerpt.is_sound(evidence.corpus) }
  claim every words: Span {
    if evidence.picks_out(words) { have_place(result, words) }
  }

  var excerpts = List<Excerpt>(), ranks = Map<Size, Size>()
  for at, quotation in evidence.quotations {
    excerpt = Excerpt { source: quotation.source, originals: quotation.originals }
    excerpts.push(
      if quotation.is_exact {
        Excerpt { ..excerpt, target: quotation.target, copies: quotation.copies }
      } else {
        excerpt
      }
    )

    ranks[quotation.source] = at
  }

  for index in 0..evidence.corpus.documents.size {
    excerpts.append(tagged_excerpts(evidence.corpus, index))
  }

  excerpts.sorted_by(excerpt => ranks.get(excerpt.source) else evidence.quotations.size)
}

// Returns what the document's tags name, apart from the tags that call it business or personal.
pub fn tagged_excerpts(corpus: Corpus, source: Size) -> List<Excerpt> {
  claim every excerpt in result { excerpt.is_sound(corpus) }
  claim every tag in corpus.documents[source].tags {
    every words: Span {
      if names(corpus, corpus.documents[source], tag.passage, words) {
        tag.purpose is :business | :personal or have_place(result, words)
      }
    }
  }

  claim every words: Span {
    if is_ruled_piece(corpus, corpus.documents[source], words) { have_place(result, words) }
  }

  document = corpus.documents[source]
  var excerpts = find_ruled_pieces(corpus, document).map(originals => Excerpt { source, originals })
  for tag in document.tags {
    if tag.purpose is :business | :personal { continue }
    passage = tag.passage else continue
    excerpts.push(Excerpt { source, originals: corpus.find_passage(document, passage) })
  }

  excerpts
}
