// Follows each passage to the words that it accounts for, and says what that means for a document.
import graph { Graph }
import ./case_file { Problem }
import ./corpus { Corpus }
import ./covering { Mark }
import ./passages { Passage }
import ./proposals { Basis, Concern, Doubtful, Findings }
import ./reach { Reach }
import ./words { Span }

// Each Reach labels a word with a position in `passages`.
pub type Trace {
  corpus: read Corpus,
  passages: [Passage],
  certain: Reach,   // the words that are protected
  possible: Reach,  // those, and the words that may be
}

pub fn Trace.of(take corpus: read Corpus, take passages: [Passage]) -> Trace {
  // The graph has a node for each word, and then one for each passage.
  var edges = List<(Int, Int)>()
  for index, passage in passages {
    for word in passage.words.start..passage.words.end {
      edges.push((corpus.keys.size + index, word))
    }
  }

  graph = Graph.from_edges(corpus.keys.size + passages.size, edges) else fail Problem.too_large
  var certain = Reach.new(graph), possible = Reach.new(graph)
  for index, passage in passages {
    start = corpus.keys.size + index
    if passage.verdict is :protected(_) { certain.spread(graph, [start], index) }
    possible.spread(graph, [start], index)
  }

  Trace { corpus, passages, certain, possible }
}

pub fn Trace.findings(self, index: Size) -> Findings {
  document = @corpus.documents[index]
  var grounds = Set<Basis>(), concerns = Set<Concern>()
  for word in document.words().start..document.words().end {
    passage = @passages[@possible.label_of(word) else continue]
    match passage.verdict {
      :protected(ground) => grounds.add(Basis { ground, source: document.header.id })
      :doubtful(reason) => concerns.add(:doubtful(Doubtful { reason }))
      :open => panic("an open run of words isn't a passage")
    }
  }

  is_unreadable = document.header.attached_to is not none and @corpus.is_blank(document)
  if is_unreadable and @mark(document.body_words.start) != :protected { concerns.add(:unreadable) }

  Findings {
    title: @marks(document.title_words),
    body: @marks(document.body_words),
    grounds: grounds.keys(),
    concerns: concerns.keys(),
  }
}

fn Trace.marks(self, words: Span) -> List<Mark> {
  List.filled_by(words.size(), at => @mark(words.start + at))
}

fn Trace.mark(self, word: Size) -> Mark {
  if @certain.is_reached[word] { return :protected }
  if @possible.is_reached[word] { :suspect } else { :ordinary }
}
