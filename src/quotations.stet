// Finds the words at both ends of each quotation link.
import graph { Graph }
import ./case_file { Problem, Quote }
import ./corpus { Corpus, Document, joins_scans }
import ./words { Span, is_marked }

// `originals` and `copies` are each place where the passage occurs in the source and the target.
// If the quotation is exact, they all have the same words.
pub data Quotation {
  source: Size,
  target: Size,
  originals: List<Span>,
  copies: List<Span>,
  is_exact: Bool,
} where not originals.is_empty() and originals.all(each => each.size() == originals[0].size())

// Whether marks on the original words have been carried over to their copies: word for word if the
// quotation is exact, and otherwise from any of them to all.
pub spec fn Quotation.carries(self, marks: [Bool]) -> Bool {
  every original in @originals {
    every place in @copies {
      every offset in 0..original.end - original.start {
        if is_marked(marks, original.start + offset) {
          if @is_exact {
            is_marked(marks, place.start + offset)
          } else {
            place.is_all_marked(marks)
          }
        }
      }
    }
  }
}

// The same, from the copies back to the original words.
pub spec fn Quotation.carries_back(self, marks: [Bool]) -> Bool {
  every original in @originals {
    every place in @copies {
      every offset in 0..place.end - place.start {
        if is_marked(marks, place.start + offset) {
          if @is_exact {
            is_marked(marks, original.start + offset)
          } else {
            original.is_all_marked(marks)
          }
        }
      }
    }
  }
}

pub fn Quotation.reversed(self) -> Quotation {
  Quotation { ..self, source: @target, target: @source, originals: @copies, copies: @originals }
}

// Whether it's exact, and makes the word `to` of the word `from`.
pub spec fn Quotation.copies_word(self, from: Int, to: Int) -> Bool {
  @is_exact and any original in @originals {
    original.has(from) and any place in @copies { to - place.start == from - original.start }
  }
}

// Whether its ends are in its documents, and have the same words if it's exact.
pub spec fn Quotation.is_sound(self, corpus: Corpus) -> Bool {
  @source < corpus.documents.size
    and @target < corpus.documents.size
    and not @copies.is_empty()
    and (every original in @originals { corpus.documents[@source].holds(original) })
    and (every place in @copies { corpus.documents[@target].holds(place) })
    and if @is_exact {
      every original in @originals {
        every place in @copies {
          original.end <= corpus.keys.size
            and corpus.reads(place, corpus.keys[original.start..original.end])
        }
      }
    }
}

pub fn Quotation.is_between_scans(self, corpus: Corpus) -> Bool {
  joins_scans(corpus.documents[@source], @originals[0], corpus.documents[@target])
}

// Returns what's taken for a rewording if a link's words aren't in its target.
fn unnamed_copy(quoted: Document, original: Span, quoting: Document) -> Span {
  if joins_scans(quoted, original, quoting) { quoting.placeholder() } else { quoting.body_words }
}

spec fn are_originals(originals: [Span], quote: Quote, quoted: Document, corpus: Corpus) -> Bool {
  match quote.passage {
    some(passage) => corpus.phrase_of(passage) returns _
      and corpus.are_places(originals, quoted, corpus.phrase_of(passage))
    none => originals.size == 1 and quoted.has_body_part(originals[0])
  }
}

// Whether this is what the link says.
spec fn Quotation.is_of(self, quote: Quote, corpus: Corpus) -> Bool {
  if not @is_sound(corpus) { return false }

  quoted = corpus.documents[@source]
  quoting = corpus.documents[@target]
  phrase = corpus.keys[@originals[0].start..@originals[0].end]
  has_copies = match quote.reworded {
    some(reworded) => corpus.phrase_of(reworded) returns _
      and corpus.are_places(@copies, quoting, corpus.phrase_of(reworded))
    none if @is_exact => corpus.are_places(@copies, quoting, phrase)
    none => @copies == [unnamed_copy(quoted, @originals[0], quoting)]
      and corpus.are_places([], quoting, phrase)
  }

  quoted.header.id == quote.source
    and quoting.header.id == quote.target
    and are_originals(@originals, quote, quoted, corpus)
    and has_copies
}

// Whether the link has a quotation. With no passage, it needs one for each part of its source's
// body.
spec fn has_link(quotations: [Quotation], quote: Quote, corpus: Corpus) -> Bool {
  (any quotation in quotations { quotation.is_of(quote, corpus) })
    and if quote.passage is none and corpus.position_of(quote.source) is some(source) {
      every words: Span {
        if corpus.documents[source].has_body_part(words) {
          any quotation in quotations {
            quotation.is_of(quote, corpus) and quotation.originals == [words]
          }
        }
      }
    }
}

// Whether there are quotations for each link, and for nothing else.
pub spec fn are_links(quotations: [Quotation], quotes: [Quote], corpus: Corpus) -> Bool {
  (every quote in quotes { has_link(quotations, quote, corpus) })
    and every quotation in quotations {
      any quote in quotes { quotation.is_of(quote, corpus) }
    }
}

// The links to a document come before those from it, which are together.
pub fn find_quotations(corpus: Corpus, quotes: [Quote]) -> List<Quotation> {
  claim if succeeds { are_links(result, quotes, corpus) }

  var quotations = List<Quotation>()
  for at, quote in quotes {
    invariant are_links(quotations, quotes[..at], corpus)

    quotations.append(quotations_of(corpus, quote, at + 1))
  }

  sources_first(corpus, quotations)
}

fn quotations_of(corpus: Corpus, quote: Quote, number: Int) -> List<Quotation> {
  claim if succeeds { has_link(result, quote, corpus) }
  claim if succeeds {
    every quotation in result { quotation.is_of(quote, corpus) }
  }

  source = corpus.position_of(quote.source) else fail Problem.unknown_document(number, quote.source)
  target = corpus.position_of(quote.target) else fail Problem.unknown_document(number, quote.target)
  quoted = corpus.documents[source]

  // A link that's the wrong way round would make a lawyer's words look like someone else's. An
  // attachment, though, may be older than the message that it's on.
  if corpus.documents[target].header.date < quoted.header.date
      and quoted.header.attached_to is none {
    fail Problem.quote_before_its_source(number)
  }

  if quote.passage is some(passage) {
    return [
      find_copies(corpus, quote, source, target, corpus.find_passage(quoted, passage), number),
    ]
  }

  quoted.body_parts().map(words => find_copies(corpus, quote, source, target, [words], number))
}

// Returns the link's quotation of these words of its source.
fn find_copies(
  corpus: Corpus,
  quote: Quote,
  source: Size,
  target: Size,
  take originals: List<Span>,
  number: Int,
) -> Quotation {
  proved require corpus.position_of(quote.source) == source
  proved require corpus.position_of(quote.target) == target
  proved require are_originals(originals, quote, corpus.documents[source], corpus)
  claim if succeeds {
    result.is_of(quote, corpus) and result.originals == old originals
  }

  quoting = corpus.documents[target]
  original = originals.first() else fail Problem.quote_not_found(number, quote.source)
  phrase = corpus.keys_in(original)
  copies: List<Span> = match quote.reworded {
    some(reworded) => corpus.find_passage(quoting, reworded)
    none => corpus.find_phrase(quoting, phrase)
  }

  if copies.first() is some(first) {
    return Quotation {
      source,
      target,
      originals,
      copies,
      is_exact: corpus.keys_in(first) == phrase,
    }
  }

  if quote.reworded is not none { fail Problem.quote_not_found(number, quote.target) }

  // The words were changed and the link doesn't say to what, so they could be anywhere in the body.
  rewording = unnamed_copy(corpus.documents[source], original, quoting)
  Quotation { source, target, originals, copies: [rewording], is_exact: false }
}

// Fails if the quotations go in a circle. Nobody would have written their words, and so nothing
// would protect them.
fn sources_first(corpus: Corpus, quotations: [Quotation]) -> List<Quotation> {
  claim if succeeds { is_permutation(result, quotations) }

  edges = quotations.map(quotation => (Int(quotation.source), Int(quotation.target)))
  links = Graph.from_edges(corpus.documents.size, edges) else fail Problem.too_large
  targets_first = links.reverse_toposort() catch cycle {
    fail Problem.quotes_itself(corpus.documents[cycle.nodes[0]].header.id)
  }

  var ranks = List.filled(corpus.documents.size, 0)
  for at, document in targets_first { ranks[document] = -at }
  quotations.sorted_by(quotation => ranks[quotation.source])
}
