// Finds the passages that outsiders have had, in whole or in part.
import ./copy_graph { CopyGraph }
import ./evidence { Evidence }
import ./reach { Reach }

// Returns, for each passage, the earliest document with an outsider on it that the passage leads
// to.
pub fn first_disclosures(evidence: Evidence, copies: CopyGraph) -> List<Size?> {
  corpus = evidence.corpus
  var seen_outside = List<Size>()
  for index, document in corpus.documents {
    if document.header.audience.has(:outsider) { seen_outside.push(index) }
  }

  // One search back from those documents does the work of a search forward from each passage.
  backward = copies.graph.reversed()
  var leads_outside = Reach.new(backward)
  for index in seen_outside.sorted_by(at => corpus.documents[at].header.date) {
    words = corpus.documents[index].words()
    leads_outside.spread(backward, List.filled_by(words.size(), at => words.start + at), index)
  }

  List.filled_by(
    evidence.passages.size,
    index => leads_outside.label_of(copies.node_of_passage(index)),
  )
}
