// A graph in which a passage leads to its own words, and to every word that may be a copy of them.
//
// Its nodes are, in order:
// - one for each word of the corpus
// - one for each word of each exact quotation, between its originals and its copies
// - one for each passage
// - one for each reworded quotation, between all of its original words and all of its new ones
// - one for each telltale phrase of those last two, which leads to its words wherever they occur
import graph { Graph }
import ./case_file { Problem, Rules }
import ./corpus { Corpus }
import ./passages { Passage }
import ./phrases { PhraseBook, telltale_phrases }
import ./quotations { Quotation }
import ./wording { Wording }
import ./words { Span, WordKey, runs_of }

pub type CopyGraph { pub readonly graph: Graph, first_passage: Size }

pub fn CopyGraph.of(
  corpus: Corpus,
  wording: [Wording],
  passages: [Passage],
  quotations: [Quotation],
  rules: Rules,
) -> CopyGraph {
  var builder = Builder { node_count: corpus.keys.size }
  for quotation in quotations {
    if quotation.is_exact { builder.add_exact(quotation) }
  }

  first_passage = builder.node_count
  var sought = List<Sought>()
  for passage in passages {
    node = builder.add_node()
    builder.lead_to(node, passage.words)
    sought.push(Sought { node, words: passage.words })
  }

  // A rewording is new text, which can be pasted on in its turn.
  for quotation in quotations {
    if quotation.is_exact { continue }
    node = builder.add_reworded(quotation)
    for place in quotation.copies {
      for run in runs_of(wording[place.start..place.end]) {
        words = run.shifted(place.start)
        if wording[words.start] == :own { sought.push(Sought { node, words }) }
      }
    }
  }

  builder.add_phrases(corpus, sought, rules)
  graph = Graph.from_edges(builder.node_count, builder.edges) else fail Problem.too_large
  CopyGraph { graph, first_passage }
}

pub fn CopyGraph.node_of_passage(self, index: Size) -> Size { @first_passage + index }

// Returns whether an edge to this node keeps to words that are known to be the same, word for word.
pub fn CopyGraph.is_exact(self, node: Int) -> Bool { node < @first_passage }

// Words to search the corpus for, and the node that leads to their copies.
data Sought { node: Size, words: Span }

type Builder { node_count: Size, edges: List<(Int, Int)> = [] }

fn Builder.add_node(edit self) -> Size {
  @node_count += 1
  @node_count - 1
}

fn Builder.lead_to(edit self, node: Size, words: Span) {
  for word in words.start..words.end { @edges.push((node, word)) }
}

fn Builder.add_exact(edit self, quotation: Quotation) {
  for offset in 0..quotation.originals[0].size() {
    node = @add_node()
    for original in quotation.originals { @edges.push((original.start + offset, node)) }
    for place in quotation.copies { @edges.push((node, place.start + offset)) }
  }
}

// Returns the quotation's node.
fn Builder.add_reworded(edit self, quotation: Quotation) -> Size {
  node = @add_node()
  for original in quotation.originals {
    for word in original.start..original.end { @edges.push((word, node)) }
  }

  for place in quotation.copies { @lead_to(node, place) }
  node
}

fn Builder.add_phrases(edit self, corpus: Corpus, sought: [Sought], rules: Rules) {
  first_phrase = @node_count
  var book = PhraseBook.new()
  for each in sought {
    for phrase in telltale_phrases(corpus.keys_in(each.words), rules) {
      @edges.push((each.node, first_phrase + book.add(phrase)))
    }
  }

  @node_count += book.size()
  for document in corpus.documents {
    for part in [document.title_words, document.body_words] {
      book.each_match(corpus.keys_in(part), (number, place) => {
        @lead_to(first_phrase + number, place.shifted(part.start))
      })
    }
  }
}
