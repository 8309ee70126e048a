// Follows each passage to its copies, and says what that means for a document.
import ./certainty { find_certain, is_labelled_protected }
import ./copy_graph { CopyGraph }
import ./corpus { Document }
import ./covering { Mark }
import ./disclosures { are_outside }
import ./evidence { Evidence }
import ./passages { Passage }
import ./promises {
  are_all_used, flags_marked, has_basis, has_waiver, is_basis_of, is_grounded, keeps_back_marked,
  name_outsiders,
}
import ./proposals {
  Basis, Concern, Disclosure, Doubtful, Findings, PossibleCopy, Proposal, propose,
}
import ./reach { Reach, is_closed }
import ./words { Span, is_marked }

// Each Reach labels a word with the position of a passage.
pub type Trace {
  pub readonly evidence: read Evidence,
  certain: Reach,                // protected passages, confirmed copies, and exact quotations
  pub readonly possible: Reach,  // every passage, and all that may be a copy of one
  pub readonly exposed: Reach,   // the same, of just the passages that have been disclosed
  disclosures: List<Size?>,      // for each passage, the document that first disclosed it
}
  claim is_labelled_protected(@certain, @evidence)
  claim are_outside(@disclosures, @evidence.corpus)

pub fn Trace.of(take evidence: read Evidence) -> Trace {
  claim if succeeds { identical(result.evidence, evidence) }
  claim if succeeds { evidence.traces_all(result.possible.is_reached) }
  claim if succeeds { evidence.has_every_leak(result.exposed.is_reached) }

  copies = CopyGraph.of(evidence)
  disclosures = copies.disclosures

  // A copy of several passages is put down to a protected one if it can be.
  var possible = Reach.new(copies.graph), exposed = Reach.new(copies.graph)
  spread_from(copies, evidence.passages.map(each => each.verdict is :protected(_)), edit possible)
  spread_from(copies, evidence.passages.map(_ => true), edit possible)
  spread_from(copies, disclosures.map(first => first is not none), edit exposed)
  certain = find_certain(evidence, copies, possible)
  Trace { evidence, certain, possible, exposed, disclosures }
}

// Adds all that the chosen passages lead to. What's been reached already keeps its label.
fn spread_from(copies: CopyGraph, is_chosen: [Bool], edit reach: Reach) {
  proved require is_closed(reach.is_reached, copies.graph)
  claim is_closed(reach.is_reached, copies.graph)
  claim every index in 0..is_chosen.size {
    not is_chosen[index] or is_marked(reach.is_reached, copies.first_passage + index)
  }

  for index in 0..is_chosen.size {
    if is_chosen[index] {
      reach.spread(copies.graph, [copies.node_of_passage(index)], index)
    }
  }
}

pub fn Trace.proposal(self, index: Size) -> Proposal {
  spec document = @evidence.corpus.documents[index]

  claim result.id == document.header.id
  claim keeps_back_marked(result, document, @possible.is_reached)
  claim flags_marked(result, document, @exposed.is_reached)
  claim name_outsiders(result.concerns, @evidence.corpus)
  claim is_grounded(result, document, @evidence)

  propose(@evidence.corpus.documents[index], @findings(index))
}

fn Trace.findings(self, index: Size) -> Findings {
  claim @has_marked(@evidence.corpus.documents[index].title_words, result.title, result.grounds)
  claim @has_marked(@evidence.corpus.documents[index].body_words, result.body, result.grounds)
  claim if @evidence.corpus.documents[index].has_marked(@exposed.is_reached) {
    has_waiver(result.concerns)
  }

  claim name_outsiders(result.concerns, @evidence.corpus)
  claim are_all_used(result.grounds, @evidence.corpus.documents[index], @evidence)
  claim result.grounds.is_empty() or result.title.has(:protected) or result.body.has(:protected)

  document = @evidence.corpus.documents[index]
  Findings {
    title: @marks(document.title_words),
    body: @marks(document.body_words),
    grounds: @grounds(document.words()),
    concerns: @concerns(index),
  }
}

// Whether each word that may be a copy is sensitive, and each other mark has its reason.
spec fn Trace.has_marked(self, words: Span, marks: [Mark], grounds: [Basis]) -> Bool {
  marks.size == words.size() and every at, mark in marks {
    word = words.start + at
    (not is_marked(@possible.is_reached, word) or mark.is_sensitive())
      and (mark != :protected or has_basis(word, grounds, @evidence))
      and (mark != :boilerplate or @evidence.wording.get(word) == :boilerplate)
  }
}

fn Trace.marks(self, words: Span) -> List<Mark> {
  List.filled_by(words.size(), at => @mark(words.start + at))
}

fn Trace.mark(self, word: Size) -> Mark {
  if @certain.is_reached[word] { return :protected }
  if @possible.is_reached[word] { return :suspect }
  if @evidence.wording[word] == :boilerplate { :boilerplate } else { :ordinary }
}

fn Trace.grounds(self, words: Span) -> List<Basis> {
  proved require words.end <= @evidence.corpus.keys.size
  claim every word in words.start..words.end {
    if is_marked(@certain.is_reached, word) { has_basis(word, result, @evidence) }
  }

  claim every basis in result {
    any word in words.start..words.end {
      is_marked(@certain.is_reached, word) and is_basis_of(basis, word, @evidence)
    }
  }

  Set.of(@certain.labels_in(words, _ => true).map(label => @basis(label))).keys()
}

fn Trace.basis(self, label: Size) -> Basis {
  passage = @evidence.passages[label]
  :protected(ground) = passage.verdict else panic("only protected passages are certain")
  Basis { ground, source: @id_of(passage.document) }
}

fn Trace.concerns(self, index: Size) -> List<Concern> {
  document = @evidence.corpus.documents[index]
  var concerns = @suspicions(index) + @waivers(index)
  if @is_unreadable(document) { concerns.push(:unreadable) }

  concerns
}

// A scan is settled if it's withheld anyway, or if a lawyer has released all of it.
fn Trace.is_unreadable(self, document: Document) -> Bool {
  document.is_scan()
    and not @marks(document.body_words).has(:protected)
    and not document.rulings.any(each => each.finding == :not_privileged and each.passage is none)
}

fn Trace.suspicions(self, index: Size) -> List<Concern> {
  claim not has_waiver(result)

  document = @evidence.corpus.documents[index]
  var concerns = Set<Concern>()

  // A doubt doesn't matter if the words are protected anyway, as a quotation.
  for passage in @passages_in(index) {
    if passage.verdict is :doubtful(reason) and @marks(passage.words).has(:suspect) {
      concerns.add(:doubtful(Doubtful { reason }))
    }
  }

  for label in @possible.labels_in(document.words(), word => @mark(word) == :suspect) {
    passage = @evidence.passages[label]
    concerns.add(match passage.verdict {
      :doubtful(reason) if passage.document == index => :doubtful(Doubtful { reason })
      else => :possible_copy(PossibleCopy { source: @id_of(passage.document) })
    })
  }

  concerns.keys().sorted_by(concern => concern is not :doubtful(_))
}

fn Trace.waivers(self, index: Size) -> List<Concern> {
  claim if @evidence.corpus.documents[index].has_marked(@exposed.is_reached) { has_waiver(result) }
  claim name_outsiders(result, @evidence.corpus)

  // A document that's a disclosure names itself, even if it wasn't the first.
  document = @evidence.corpus.documents[index]
  is_seen_outside = document.is_disclosure()
  waivers = @exposed.labels_in(document.words(), _ => true).map(label => {
    first = @disclosures[label] else panic("only disclosed passages are exposed")
    @waiver(label, if is_seen_outside { index } else { first })
  })

  Set.of(waivers).keys()
}

fn Trace.waiver(self, passage: Size, disclosed_in: Size) -> Concern {
  disclosed = @evidence.corpus.documents[disclosed_in].header
  :possible_waiver(Disclosure {
    source: @id_of(@evidence.passages[passage].document),
    disclosed_in: disclosed.id,
    outsiders: disclosed.audience.outsiders(),
  })
}

fn Trace.passages_in(self, document: Size) -> [Passage] {
  start = @evidence.passages.partition_point(passage => passage.document < document)
  end = @evidence.passages.partition_point(passage => passage.document <= document)
  @evidence.passages[start..end]
}

fn Trace.id_of(self, document: Size) -> Str { @evidence.corpus.documents[document].header.id }
