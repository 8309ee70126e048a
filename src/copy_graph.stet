// A graph in which a passage leads to its own words, and to every word that may be a copy of them.
//
// Its nodes are, in order:
// - one for each word of the corpus
// - one for each word of each exact quotation, between its originals and its copies
// - one for each passage
// - one for each reworded quotation, between all of its original words and all of its new ones
import graph { Graph }
import ./case_file { Problem }
import ./corpus { Corpus }
import ./passages { Passage }
import ./quotations { Quotation }
import ./words { Span }

pub type CopyGraph { pub readonly graph: Graph, first_passage: Size }

pub fn CopyGraph.of(corpus: Corpus, passages: [Passage], quotations: [Quotation]) -> CopyGraph {
  var builder = Builder { node_count: corpus.keys.size }
  for quotation in quotations {
    if quotation.is_exact { builder.add_exact(quotation) }
  }

  first_passage = builder.node_count
  for passage in passages { builder.lead_to(builder.add_node(), passage.words) }
  for quotation in quotations {
    if not quotation.is_exact { builder.add_reworded(quotation) }
  }

  graph = Graph.from_edges(builder.node_count, builder.edges) else fail Problem.too_large
  CopyGraph { graph, first_passage }
}

pub fn CopyGraph.node_of_passage(self, index: Size) -> Size { @first_passage + index }

// Returns whether an edge to this node keeps to words that are known to be the same, word for word.
pub fn CopyGraph.is_exact(self, node: Int) -> Bool { node < @first_passage }

type Builder { node_count: Size, edges: List<(Int, Int)> = [] }

fn Builder.add_node(edit self) -> Size {
  @node_count += 1
  @node_count - 1
}

fn Builder.lead_to(edit self, node: Size, words: Span) {
  for word in words.start..words.end { @edges.push((node, word)) }
}

fn Builder.add_exact(edit self, quotation: Quotation) {
  for offset in 0..quotation.originals[0].size() {
    node = @add_node()
    for original in quotation.originals { @edges.push((original.start + offset, node)) }
    for place in quotation.copies { @edges.push((node, place.start + offset)) }
  }
}

fn Builder.add_reworded(edit self, quotation: Quotation) {
  node = @add_node()
  for original in quotation.originals {
    for word in original.start..original.end { @edges.push((word, node)) }
  }

  for place in quotation.copies { @lead_to(node, place) }
}
