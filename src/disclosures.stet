// Finds the passages that outsiders have had, in whole or in part. What they had in a document
// that's ruled no waiver doesn't count.
import graph { Graph }
import ./case_file { Problem }
import ./corpus { Corpus, Document }
import ./reach { Reach, follows, is_closed }
import ./words { Span, is_marked }

spec fn is_disclosure(corpus: Corpus, index: Int) -> Bool {
  0 <= index < corpus.documents.size and corpus.documents[index].is_disclosure()
}

pub spec fn are_outside(disclosures: [Size?], corpus: Corpus) -> Bool {
  every first in disclosures {
    if first is some(index) { is_disclosure(corpus, index) }
  }
}

// Returns, for the node of each passage, the earliest disclosure that the edges lead to.
pub fn first_disclosures(
  corpus: Corpus,
  passages: Span,
  node_count: Size,
  edit edges: [(Int, Int)],
) -> List<Size?> {
  claim edges == old edges
  claim if succeeds {
    result.size == passages.size() and are_outside(result, corpus)
  }

  // A passage that has none is among nodes that no edge leads out of, and that no outsider has had.
  claim if succeeds {
    any inside: [Bool] {
      follows(inside, edges) and corpus.is_kept_inside(inside) and every index, first in result {
        first is not none or is_marked(inside, passages.start + index)
      }
    }
  }

  // The edges are turned in place, since they take most of the memory. Graph.reversed makes no
  // claim about its edges, so the proof couldn't use that.
  turn_round(edit edges)
  graph = Graph.from_edges(node_count, edges)
  turn_round(edit edges)
  backward = graph else fail Problem.too_large
  leads_outside = reach_back(corpus, backward)

  spec inside = leads_outside.is_reached.map(is_reached => not is_reached)
  prove follows(inside, edges)
  List.filled_by(passages.size(), index => leads_outside.label_of(passages.start + index))
}

fn turn_round(edit edges: [(Int, Int)]) {
  claim every at, edge in old edges { edges[at] == (edge.1, edge.0) }

  for edit edge in edges { edge = (edge.1, edge.0) }
}

// Labels each node with the earliest disclosure that it leads to. One search back from those does
// the work of a search forward from each passage.
fn reach_back(corpus: Corpus, backward: Graph) -> Reach {
  claim is_closed(result.is_reached, backward) and is_labelled_outside(result, corpus)
  claim every index in 0..corpus.documents.size {
    if is_disclosure(corpus, index) { is_all_reached(corpus.documents[index], result) }
  }

  var leads_outside = Reach.new(backward)
  seen = seen_outside(corpus)
  for done, index in seen {
    invariant every earlier in 0..done {
      is_all_reached(corpus.documents[seen[earlier]], leads_outside)
    }

    leads_outside.spread_from(backward, corpus.documents[index].words(), index)
  }

  leads_outside
}

spec fn is_labelled_outside(reach: Reach, corpus: Corpus) -> Bool {
  every node, label in reach.labels {
    if is_marked(reach.is_reached, node) { is_disclosure(corpus, label) }
  }
}

spec fn is_all_reached(document: Document, reach: Reach) -> Bool {
  every word in document.title_words.start..document.body_words.end {
    is_marked(reach.is_reached, word)
  }
}

// Returns the documents that are disclosures, earliest first.
fn seen_outside(corpus: Corpus) -> List<Size> {
  claim every index in result { is_disclosure(corpus, index) }
  claim every index in 0..corpus.documents.size {
    if is_disclosure(corpus, index) { result.has(index) }
  }

  var seen = List<Size>()
  for index, document in corpus.documents {
    if document.is_disclosure() { seen.push(index) }
  }

  seen.sorted_by(index => corpus.documents[index].header.date)
}
