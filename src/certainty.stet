// Finds the words that are protected: those of protected passages, the copies of them that a lawyer
// has confirmed, and exact quotations of either.
import ./copy_graph { CopyGraph, is_copied }
import ./evidence { Evidence }
import ./passages { Passage }
import ./reach { Reach, is_closed_apart_from }
import ./words { is_marked }

// Whether each word that's reached has the label of a protected passage, and came from it.
pub spec fn is_labelled_protected(certain: Reach, evidence: Evidence) -> Bool {
  every word in 0..evidence.corpus.keys.size {
    if is_marked(certain.is_reached, word) {
      label = certain.labels[word]
      label < evidence.passages.size
        and evidence.passages[label].verdict is :protected(_)
        and evidence.comes_from(word, evidence.passages[label])
    }
  }
}

// For the position of a passage, the words that are confirmed as a copy of it.
type Confirmed = Map<Size, List<Int>>

spec fn are_ruled(confirmed: Confirmed, evidence: Evidence) -> Bool {
  every index, words in confirmed {
    index < evidence.passages.size and every word in words {
      0 <= word < evidence.corpus.keys.size and evidence.may_confirm(word, evidence.passages[index])
    }
  }
}

// `possible` labels each word with the passage that a possible copy would name.
pub fn find_certain(evidence: Evidence, copies: CopyGraph, possible: Reach) -> Reach {
  proved require copies.keeps_to_links(evidence)
  claim is_labelled_protected(result, evidence)

  linked = follow_links(evidence, copies, Map())
  confirmed = find_confirmed(evidence, linked, possible)

  // This starts again, since a word that came from several passages is put down to the first.
  if confirmed.is_empty() { linked } else { follow_links(evidence, copies, confirmed) }
}

fn find_confirmed(evidence: Evidence, linked: Reach, possible: Reach) -> Confirmed {
  claim are_ruled(result, evidence)

  var confirmed: Confirmed = Map()
  for document in evidence.corpus.documents {
    sources =
      Set.of(document.rulings.filter(each => each.finding == :copy).map(each => each.source))
    if sources.is_empty() { continue }
    for word in document.title_words.start..document.body_words.end {
      if linked.is_reached[word] { continue }
      label = possible.label_of(word) else continue
      source = evidence.corpus.documents[evidence.passages[label].document]
      if sources.has(source.header.id) { confirmed.get_or_insert(label, []).push(word) }
    }
  }

  confirmed
}

// What's confirmed as a copy of a doubtful passage is left to wait for a ruling on that.
fn follow_links(evidence: Evidence, copies: CopyGraph, confirmed: Confirmed) -> Reach {
  proved require copies.keeps_to_links(evidence) and are_ruled(confirmed, evidence)
  claim is_labelled_protected(result, evidence)

  var certain = Reach.before(copies.graph, copies.first_passage)
  for index, passage in evidence.passages {
    invariant is_labelled_protected(certain, evidence)

    if passage.verdict is :protected(_) {
      spec linked = linked_nodes(passage, evidence, copies)
      proof no_edge_leaves(passage, evidence, copies, certain.is_reached)
      prove passage.words.is_all_marked(linked)
      certain.spread_from(copies.graph, passage.words, index)
      if confirmed.get(index) is some(words) {
        proof no_edge_leaves(passage, evidence, copies, certain.is_reached)
        prove every word in words { is_marked(linked, word) }
        certain.spread(copies.graph, words, index)
      }
    }
  }

  certain
}

// Marks the words that came from the passage, and the nodes that links take them through.
spec fn linked_nodes(passage: Passage, evidence: Evidence, copies: CopyGraph) -> [Bool] {
  range_list(0, copies.graph.node_count).map(node => is_linked(node, passage, evidence, copies))
}

spec fn is_linked(node: Int, passage: Passage, evidence: Evidence, copies: CopyGraph) -> Bool {
  word_count = evidence.corpus.keys.size
  if node < word_count { return evidence.comes_from(node, passage) }
  any word in 0..word_count {
    evidence.comes_from(word, passage) and copies.graph.has_edge(word, u32.wrap(node))
  }
}

proof fn no_edge_leaves(passage: Passage, evidence: Evidence, copies: CopyGraph, taken: [Bool]) {
  require copies.keeps_to_links(evidence)
  require every node in copies.first_passage..copies.graph.node_count { is_marked(taken, node) }
  claim is_closed_apart_from(linked_nodes(passage, evidence, copies), copies.graph, taken)

  prove every from in 0..evidence.corpus.keys.size {
    every to in 0..evidence.corpus.keys.size {
      if evidence.comes_from(from, passage) and is_copied(from, to, evidence.quotations) {
        evidence.comes_from(to, passage)
      }
    }
  }
}
