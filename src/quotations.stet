// Finds the words at both ends of each quotation link.
import graph { Graph }
import ./case_file { Problem, Quote }
import ./corpus { Corpus }
import ./words { Span, is_marked }

// `originals` and `copies` are each place where the passage occurs in the source and the target.
// If the quotation is exact, they all have the same words.
pub data Quotation {
  source: Size,
  target: Size,
  originals: List<Span>,
  copies: List<Span>,
  is_exact: Bool,
} where not originals.is_empty() and originals.all(each => each.size() == originals[0].size())

// Whether marks on the original words have been carried over to their copies: word for word if the
// quotation is exact, and otherwise from any of them to all.
pub spec fn Quotation.carries(self, marks: [Bool]) -> Bool {
  every original in @originals {
    every place in @copies {
      every offset in 0..original.end - original.start {
        if is_marked(marks, original.start + offset) {
          if @is_exact {
            is_marked(marks, place.start + offset)
          } else {
            place.is_all_marked(marks)
          }
        }
      }
    }
  }
}

// The same, from the copies back to the original words.
pub spec fn Quotation.carries_back(self, marks: [Bool]) -> Bool {
  every original in @originals {
    every place in @copies {
      every offset in 0..place.end - place.start {
        if is_marked(marks, place.start + offset) {
          if @is_exact {
            is_marked(marks, original.start + offset)
          } else {
            original.is_all_marked(marks)
          }
        }
      }
    }
  }
}

pub fn Quotation.reversed(self) -> Quotation {
  Quotation { ..self, source: @target, target: @source, originals: @copies, copies: @originals }
}

// Whether it's exact, and makes the word `to` of the word `from`.
pub spec fn Quotation.copies_word(self, from: Int, to: Int) -> Bool {
  @is_exact and any original in @originals {
    original.has(from) and any place in @copies { to - place.start == from - original.start }
  }
}

// Whether its ends are in its documents, and have the same words if it's exact.
pub spec fn Quotation.is_sound(self, corpus: Corpus) -> Bool {
  @source < corpus.documents.size
    and @target < corpus.documents.size
    and not @copies.is_empty()
    and (every original in @originals { corpus.documents[@source].holds(original) })
    and (every place in @copies { corpus.documents[@target].holds(place) })
    and if @is_exact {
      every original in @originals {
        every place in @copies {
          original.end <= corpus.keys.size
            and corpus.reads(place, corpus.keys[original.start..original.end])
        }
      }
    }
}

// Whether this is what the link says. If its words aren't in the target, all of that body is taken
// for a rewording.
spec fn Quotation.is_of(self, quote: Quote, corpus: Corpus) -> Bool {
  if not @is_sound(corpus) { return false }

  quoted = corpus.documents[@source]
  quoting = corpus.documents[@target]
  has_originals = match quote.passage {
    some(passage) => corpus.phrase_of(passage) returns _
      and corpus.are_places(@originals, quoted, corpus.phrase_of(passage))
    none => @originals == [quoted.body_words]
  }

  phrase = corpus.keys[@originals[0].start..@originals[0].end]
  has_copies = match quote.reworded {
    some(reworded) => corpus.phrase_of(reworded) returns _
      and corpus.are_places(@copies, quoting, corpus.phrase_of(reworded))
    none if @is_exact => corpus.are_places(@copies, quoting, phrase)
    none => @copies == [quoting.body_words] and corpus.are_places([], quoting, phrase)
  }

  quoted.header.id == quote.source
    and quoting.header.id == quote.target
    and has_originals
    and has_copies
}

// Whether there's a quotation for each link, and for nothing else.
pub spec fn are_links(quotations: [Quotation], quotes: [Quote], corpus: Corpus) -> Bool {
  (every quote in quotes {
    any quotation in quotations { quotation.is_of(quote, corpus) }
  })
    and every quotation in quotations {
      any quote in quotes { quotation.is_of(quote, corpus) }
    }
}

// The links to a document come before those from it, which are together.
pub fn find_quotations(corpus: Corpus, quotes: [Quote]) -> List<Quotation> {
  claim if succeeds { are_links(result, quotes, corpus) }

  quotations = List.filled_by(quotes.size, at => find_quotation(corpus, quotes[at], at + 1))
  sources_first(corpus, quotations)
}

fn find_quotation(corpus: Corpus, quote: Quote, number: Int) -> Quotation {
  claim if succeeds { result.is_of(quote, corpus) }

  source = corpus.position_of(quote.source) else fail Problem.unknown_document(number, quote.source)
  target = corpus.position_of(quote.target) else fail Problem.unknown_document(number, quote.target)
  quoted = corpus.documents[source]
  quoting = corpus.documents[target]

  // A link that's the wrong way round would make a lawyer's words look like someone else's. An
  // attachment, though, may be older than the message that it's on.
  if quoting.header.date < quoted.header.date and quoted.header.attached_to is none {
    fail Problem.quote_before_its_source(number)
  }

  originals: List<Span> = match quote.passage {
    some(passage) => corpus.find_passage(quoted, passage)
    none => [quoted.body_words]
  }

  original = originals.first() else fail Problem.quote_not_found(number, quote.source)
  phrase = corpus.keys_in(original)
  copies: List<Span> = match quote.reworded {
    some(reworded) => corpus.find_passage(quoting, reworded)
    none => corpus.find_phrase(quoting, phrase)
  }

  if copies.first() is some(first) {
    return Quotation {
      source,
      target,
      originals,
      copies,
      is_exact: corpus.keys_in(first) == phrase,
    }
  }

  if quote.reworded is not none { fail Problem.quote_not_found(number, quote.target) }

  // The words were changed and the link doesn't say to what, so they could be anywhere in the body.
  Quotation { source, target, originals, copies: [quoting.body_words], is_exact: false }
}

// Fails if the quotations go in a circle. Nobody would have written their words, and so nothing
// would protect them.
fn sources_first(corpus: Corpus, quotations: [Quotation]) -> List<Quotation> {
  claim if succeeds { is_permutation(result, quotations) }

  edges = quotations.map(quotation => (Int(quotation.source), Int(quotation.target)))
  links = Graph.from_edges(corpus.documents.size, edges) else fail Problem.too_large
  targets_first = links.reverse_toposort() catch cycle {
    fail Problem.quotes_itself(corpus.documents[cycle.nodes[0]].header.id)
  }

  var ranks = List.filled(corpus.documents.size, 0)
  for at, document in targets_first { ranks[document] = -at }
  quotations.sorted_by(quotation => ranks[quotation.source])
}
