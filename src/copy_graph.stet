// A graph in which a passage leads to its own words, and to every word that may be a copy of them.
//
// Its nodes are, in order:
// - one for each word of the corpus
// - one for each word of each exact quotation, between its originals and its copies
// - one for each passage
// - one for each reworded quotation, between all of its original words and all of its new ones
// - the same again for each quotation between two scans, which lead back along it
// - one for each part of a phrase that straddles passages, which leads to those words of it
// - one for each phrase that's sought for a passage or a rewording, which leads to its words
//   wherever they occur, unless they're ruled a coincidence there
part proofs/copy_graph

import graph { Graph }
import ./case_file { Problem }
import ./coincidences { is_ignored }
import ./disclosures { are_outside, first_disclosures }
import ./evidence { Evidence }
import ./lineage { Stretch }
import ./passages { Passage }
import ./passes { plan_search }
import ./phrases { PhraseBook, is_short_piece }
import ./quotations { Quotation }
import ./reach { follows, is_closed }
import ./search { Search, covers_alike }
import ./seeds { Rewording, Seeds }
import ./straddles { StraddlePart, Straddles }
import ./words { Span, WordKey, are_among, is_marked }

pub type CopyGraph {
  pub readonly graph: Graph,
  pub readonly first_passage: Size,
  pub readonly disclosures: List<Size?>,  // for each passage, the document that first disclosed it
}

pub fn CopyGraph.of(evidence: Evidence) -> CopyGraph {
  // A search of the graph follows every link, and goes from a passage to all its words and copies.
  claim if succeeds {
    every marks: [Bool] {
      if is_closed(marks, result.graph) {
        evidence.carries(marks) and every index, passage in evidence.passages {
          if is_marked(marks, result.first_passage + index) { evidence.traces(passage, marks) }
        }
      }
    }
  }

  // All the copies of a passage that has no disclosure are `inside`, where no outsider has had one.
  claim if succeeds {
    result.disclosures.size == evidence.passages.size
      and are_outside(result.disclosures, evidence.corpus)
  }

  claim if succeeds {
    any inside: [Bool] {
      evidence.carries(inside)
        and evidence.corpus.is_kept_inside(inside)
        and every index, passage in evidence.passages {
          result.disclosures[index] is not none or evidence.traces(passage, inside)
        }
    }
  }

  claim if succeeds { result.keeps_to_links(evidence) }

  var builder = Builder { node_count: evidence.corpus.keys.size }
  builder.add_exact_quotations(evidence)
  spec exact_edges = builder.edges
  first_passage = builder.add_passages(evidence.passages)
  rewordings = builder.add_reworded_quotations(evidence)
  builder.add_links_back(evidence)
  straddles = Straddles.of(evidence, first_passage)
  builder.add_straddle_parts(straddles.parts)
  builder.add_phrases(evidence, Seeds.of(evidence, first_passage, rewordings), straddles)
  prove every marks: [Bool] {
    if follows(marks, builder.edges) {
      evidence.carries(marks) and every index, passage in evidence.passages {
        if is_marked(marks, first_passage + index) { evidence.traces(passage, marks) }
      }
    }
  }

  prove adds_only_from(first_passage, builder.edges, exact_edges)
  nodes = Span { start: first_passage, end: first_passage + evidence.passages.size }
  disclosures = first_disclosures(evidence.corpus, nodes, builder.node_count, edit builder.edges)
  graph = Graph.from_edges(builder.node_count, builder.edges) else fail Problem.too_large
  CopyGraph { graph, first_passage, disclosures }
}

pub fn CopyGraph.node_of_passage(self, index: Size) -> Size { @first_passage + index }

// Whether the edges among the nodes before the first passage's only ever lead from a word, by way
// of one other node, to a linked, exact copy of it.
pub spec fn CopyGraph.keeps_to_links(self, evidence: Evidence) -> Bool {
  word_count = evidence.corpus.keys.size
  word_count <= @first_passage <= @graph.node_count and every from in 0..@first_passage {
    every to in 0..@first_passage {
      if @graph.has_edge(from, u32.wrap(to)) {
        (from < word_count) != (to < word_count) and every next in 0..word_count {
          if from < word_count and @graph.has_edge(to, u32.wrap(next)) {
            is_copied(from, next, evidence.quotations)
          }
        }
      }
    }
  }
}

pub spec fn is_copied(from: Int, to: Int, quotations: [Quotation]) -> Bool {
  any quotation in quotations { quotation.copies_word(from, to) }
}

// Each method that adds edges claims what marks that follow them must then be like.
type Builder { node_count: Size, edges: List<(Int, Int)> = [] }

// Returns the first of the new nodes.
fn Builder.add_nodes(edit self, count: Size) -> Size {
  @node_count += count
  @node_count - count
}

fn Builder.lead_to(edit self, node: Size, words: Span) {
  claim adds_only_from(node, @edges, old @edges)
  claim every marks: [Bool] {
    if follows(marks, @edges) {
      follows(marks, old @edges) and if is_marked(marks, node) { words.is_all_marked(marks) }
    }
  }

  for word in words.start..words.end { @edges.push((node, word)) }
}

fn Builder.lead_from(edit self, words: Span, node: Size) {
  claim adds_only_from(node, @edges, old @edges)
  claim every marks: [Bool] {
    if follows(marks, @edges) {
      follows(marks, old @edges) and is_gathered(marks, words, node)
    }
  }

  for word in words.start..words.end { @edges.push((word, node)) }
}

// Adds an edge from each of `count` nodes in a row to the matching one of another row.
fn Builder.pair_up(edit self, from: Size, to: Size, count: Size) {
  claim every edge in @edges {
    (old @edges).has(edge) or (from <= edge.0 < from + count and edge.1 - to == edge.0 - from)
  }

  claim every marks: [Bool] {
    if follows(marks, @edges) {
      follows(marks, old @edges) and is_paired(marks, from, to, count)
    }
  }

  for offset in 0..count { @edges.push((from + offset, to + offset)) }
}

fn Builder.add_exact(edit self, quotation: Quotation) {
  proved require quotation.is_exact
  proved require every place in quotation.copies { place.size() == quotation.originals[0].size() }
  claim @node_count == old @node_count + quotation.originals[0].size()
  claim every edge in @edges {
    (old @edges).has(edge) or is_edge_of(edge, quotation, old @node_count)
  }

  claim every marks: [Bool] {
    if follows(marks, @edges) { follows(marks, old @edges) and quotation.carries(marks) }
  }

  count = quotation.originals[0].size()
  first = @add_nodes(count)
  for at, original in quotation.originals {
    invariant every marks: [Bool] {
      if follows(marks, @edges) {
        follows(marks, old @edges)
          and every done in quotation.originals[..at] { is_paired(marks, done.start, first, count) }
      }
    }

    @pair_up(original.start, first, count)
  }

  spec halfway = @edges
  for at, place in quotation.copies {
    invariant every marks: [Bool] {
      if follows(marks, @edges) {
        follows(marks, halfway)
          and every done in quotation.copies[..at] { is_paired(marks, first, done.start, count) }
      }
    }

    @pair_up(first, place.start, count)
  }
}

// Returns the quotation's node.
fn Builder.add_reworded(edit self, quotation: Quotation) -> Size {
  proved require not quotation.is_exact
  claim @node_count >= old @node_count and adds_only_from(old @node_count, @edges, old @edges)
  claim every marks: [Bool] {
    if follows(marks, @edges) { follows(marks, old @edges) and quotation.carries(marks) }
  }

  node = @add_nodes(1)
  for at, original in quotation.originals {
    invariant every marks: [Bool] {
      if follows(marks, @edges) {
        follows(marks, old @edges)
          and every done in quotation.originals[..at] { is_gathered(marks, done, node) }
      }
    }

    @lead_from(original, node)
  }

  spec halfway = @edges
  for at, place in quotation.copies {
    invariant every marks: [Bool] {
      if follows(marks, @edges) {
        follows(marks, halfway) and every done in quotation.copies[..at] {
          if is_marked(marks, node) { done.is_all_marked(marks) }
        }
      }
    }

    @lead_to(node, place)
  }

  node
}

fn Builder.add_exact_quotations(edit self, evidence: Evidence) {
  proved require @edges.is_empty() and @node_count == evidence.corpus.keys.size
  claim @node_count >= old @node_count
    and keep_to_links(@edges, old @node_count, @node_count, evidence.quotations)
  claim every marks: [Bool] {
    if follows(marks, @edges) {
      every quotation in evidence.quotations {
        if quotation.is_exact { quotation.carries(marks) }
      }
    }
  }

  for quotation in evidence.quotations {
    if quotation.is_exact { @add_exact(quotation) }
  }
}

// Returns the first passage's node.
fn Builder.add_passages(edit self, passages: [Passage]) -> Size {
  claim result == old @node_count
  claim @node_count >= old @node_count and adds_only_from(old @node_count, @edges, old @edges)
  claim every marks: [Bool] {
    if follows(marks, @edges) {
      follows(marks, old @edges) and marks_passages(marks, passages, result)
    }
  }

  first = @add_nodes(passages.size)
  for index, passage in passages { @lead_to(first + index, passage.words) }
  first
}

fn Builder.add_reworded_quotations(edit self, evidence: Evidence) -> List<Rewording> {
  claim @node_count >= old @node_count and adds_only_from(old @node_count, @edges, old @edges)
  claim every marks: [Bool] {
    if follows(marks, @edges) {
      follows(marks, old @edges) and every quotation in evidence.quotations {
        if not quotation.is_exact { quotation.carries(marks) }
      }
    }
  }

  var rewordings = List<Rewording>()
  for at, quotation in evidence.quotations {
    if quotation.is_exact { continue }
    rewordings.push(Rewording { quotation: at, origin: @add_reworded(quotation) })
  }

  rewordings
}

// No search can tell that two scans are alike, so each may be a copy of the other. These nodes come
// after the passages', and so protect nothing.
fn Builder.add_links_back(edit self, evidence: Evidence) {
  claim @node_count >= old @node_count and adds_only_from(old @node_count, @edges, old @edges)
  claim every marks: [Bool] {
    if follows(marks, @edges) {
      follows(marks, old @edges) and every quotation in evidence.quotations {
        if quotation.is_between_scans(evidence.corpus) { quotation.carries_back(marks) }
      }
    }
  }

  for quotation in evidence.quotations {
    if not quotation.is_between_scans(evidence.corpus) { continue }
    back = quotation.reversed()
    if back.is_exact { @add_exact(back) } else { _ = @add_reworded(back) }
  }
}

fn Builder.add_straddle_parts(edit self, parts: [StraddlePart]) {
  claim @node_count >= old @node_count and adds_only_from(old @node_count, @edges, old @edges)
  claim every marks: [Bool] {
    if follows(marks, @edges) { follows(marks, old @edges) }
  }

  for part in parts {
    node = @add_nodes(1)
    for origin in part.origins { @edges.push((origin, node)) }
    for place in part.places { @lead_to(node, part.words.shifted(place.start)) }
  }
}

fn Builder.add_phrases(edit self, evidence: Evidence, seeds: Seeds, straddles: Straddles) {
  claim @node_count >= old @node_count and adds_only_from(old @node_count, @edges, old @edges)
  claim every marks: [Bool] {
    if follows(marks, @edges) {
      follows(marks, old @edges) and every origin: Size {
        if is_marked(marks, origin) { has_found(marks, origin, seeds.sought, evidence) }
      }
    }
  }

  search = plan_search(evidence, seeds, straddles)
  @add_search(search, evidence)
  prove every marks: [Bool] {
    every origin: Size {
      if follows(marks, @edges) and is_marked(marks, origin) {
        has_found(marks, origin, seeds.sought, evidence)
      }
    }
  } by {
    all_is_found(marks, origin, seeds.sought, search, evidence)
  }
}

fn Builder.add_search(edit self, search: Search, evidence: Evidence) {
  claim @node_count >= old @node_count and adds_only_from(old @node_count, @edges, old @edges)
  claim every marks: [Bool] {
    if follows(marks, @edges) {
      follows(marks, old @edges) and every origin: Size {
        every words: Span {
          if is_marked(marks, origin)
              and words.end <= evidence.corpus.keys.size
              and search.seeks(origin, evidence.corpus.keys[words.start..words.end]) {
            evidence.corpus.are_repeats_marked(words, marks, evidence.is_chance)
          }
        }
      }
    }
  }

  first_phrase = @add_nodes(search.book.size())
  @lead_to_phrases(search.origins_by_phrase, first_phrase)
  spec halfway = @edges
  for at, document in evidence.corpus.documents {
    invariant every marks: [Bool] {
      if follows(marks, @edges) {
        follows(marks, halfway) and every done in evidence.corpus.documents[..at] {
          marks_matches(marks, evidence, done.title_words, search.book, first_phrase)
            and marks_matches(marks, evidence, done.body_words, search.book, first_phrase)
        }
      }
    }

    @lead_to_matches(evidence, document.title_words, search.book, first_phrase)
    @lead_to_matches(evidence, document.body_words, search.book, first_phrase)
  }
}

fn Builder.lead_to_phrases(edit self, origins_by_phrase: [List<Size>], first_phrase: Size) {
  claim adds_only_from(first_phrase, @edges, old @edges)
  claim every marks: [Bool] {
    if follows(marks, @edges) {
      follows(marks, old @edges) and every number, origins in origins_by_phrase {
        every origin in origins {
          if is_marked(marks, origin) { is_marked(marks, first_phrase + number) }
        }
      }
    }
  }

  for number, origins in origins_by_phrase {
    for origin in origins { @edges.push((origin, first_phrase + number)) }
  }
}

fn Builder.lead_to_matches(
  edit self,
  evidence: Evidence,
  part: Span,
  book: PhraseBook,
  first_phrase: Size,
) {
  claim adds_only_from(first_phrase, @edges, old @edges)
  claim every marks: [Bool] {
    if follows(marks, @edges) {
      follows(marks, old @edges) and marks_matches(marks, evidence, part, book, first_phrase)
    }
  }

  found = book.matches(evidence.corpus.keys, part)
  for at, each in found {
    invariant every marks: [Bool] {
      if follows(marks, @edges) {
        follows(marks, old @edges) and every done in found[..at] {
          if is_marked(marks, first_phrase + done.number) {
            done.place.is_all_marked(marks) or done.place.is_all_marked(evidence.is_chance)
          }
        }
      }
    }

    if not is_ignored(each.place, evidence.is_chance) {
      @lead_to(first_phrase + each.number, each.place)
    }
  }
}
