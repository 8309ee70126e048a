// Finds the words at both ends of each quotation link.
import graph { Graph }
import ./case_file { Problem, Quote }
import ./corpus { Corpus }
import ./words { Span, is_marked }

// `originals` and `copies` are each place where the passage occurs in the source and the target.
// If the quotation is exact, they all have the same words.
pub data Quotation {
  source: Size,
  target: Size,
  originals: List<Span>,
  copies: List<Span>,
  is_exact: Bool,
} where not originals.is_empty() and originals.all(each => each.size() == originals[0].size())

// Whether marks on the original words have been carried over to their copies: word for word if the
// quotation is exact, and otherwise from any of them to all.
pub spec fn Quotation.carries(self, marks: [Bool]) -> Bool {
  every original in @originals {
    every place in @copies {
      every offset in 0..original.end - original.start {
        if is_marked(marks, original.start + offset) {
          if @is_exact {
            is_marked(marks, place.start + offset)
          } else {
            place.is_all_marked(marks)
          }
        }
      }
    }
  }
}

// The links to a document come before those from it, which are together.
pub fn find_quotations(corpus: Corpus, quotes: [Quote]) -> List<Quotation> {
  quotations = List.filled_by(quotes.size, at => find_quotation(corpus, quotes[at], at + 1))
  sources_first(corpus, quotations)
}

fn find_quotation(corpus: Corpus, quote: Quote, number: Int) -> Quotation {
  source = corpus.position_of(quote.source) else fail Problem.unknown_document(number, quote.source)
  target = corpus.position_of(quote.target) else fail Problem.unknown_document(number, quote.target)
  quoted = corpus.documents[source]
  quoting = corpus.documents[target]

  // A link that's the wrong way round would make a lawyer's words look like someone else's. An
  // attachment, though, may be older than the message that it's on.
  if quoting.header.date < quoted.header.date and quoted.header.attached_to is none {
    fail Problem.quote_before_its_source(number)
  }

  originals: List<Span> = match quote.passage {
    some(passage) => corpus.find_passage(quoted, passage)
    none => [quoted.body_words]
  }

  original = originals.first() else fail Problem.quote_not_found(number, quote.source)
  phrase = corpus.keys_in(original)
  copies: List<Span> = match quote.reworded {
    some(reworded) => corpus.find_passage(quoting, reworded)
    none => corpus.find_phrase(quoting, phrase)
  }

  if copies.first() is some(first) {
    return Quotation {
      source,
      target,
      originals,
      copies,
      is_exact: corpus.keys_in(first) == phrase,
    }
  }

  if quote.reworded is not none { fail Problem.quote_not_found(number, quote.target) }

  // The words were changed and the link doesn't say to what, so they could be anywhere in the body.
  Quotation { source, target, originals, copies: [quoting.body_words], is_exact: false }
}

// Fails if the quotations go in a circle. Nobody would have written their words, and so nothing
// would protect them.
fn sources_first(corpus: Corpus, quotations: [Quotation]) -> List<Quotation> {
  edges = quotations.map(quotation => (Int(quotation.source), Int(quotation.target)))
  links = Graph.from_edges(corpus.documents.size, edges) else fail Problem.too_large
  targets_first = links.reverse_toposort() catch cycle {
    fail Problem.quotes_itself(corpus.documents[cycle.nodes[0]].header.id)
  }

  var ranks = List.filled(corpus.documents.size, 0)
  for at, document in targets_first { ranks[document] = -at }
  quotations.sorted_by(quotation => ranks[quotation.source])
}
