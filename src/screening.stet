// The library's way in. Screen a case file, and then read the proposals.
import ./case_file { CaseFile }
import ./corpus { Document, leave_nothing_out }
import ./evidence { Evidence }
import ./headers { is_counsel }
import ./precedence { verdict_of }
import ./promises {
  are_all_used, flags_marked, is_grounded, keep_promises, keeps_back_marked, name_outsiders,
}
import ./proposals { Action, Basis, Proposal }
import ./tracing { Trace }
import ./words { Span, WordKey }

pub data Screened { document: Document, proposal: Proposal }

// It has every document in the file's order, with each message followed by its attachments.
pub type Screening {
  pub readonly documents: List<Screened>,
  pub readonly keys: List<WordKey>,   // the row of words that the documents' spans are in
  pub readonly passages: List<Span>,  // the words of each, whether it's protected or in doubt
}
  claim every later in 0..@documents.size {
    every earlier in 0..later {
      @documents[earlier].document.header.id != @documents[later].document.header.id
    }
  }

  claim every each in @documents {
    (each.proposal.action is :produce | :review or not each.proposal.grounds.is_empty())
      and every basis in each.proposal.grounds { is_borne_out(basis, @documents) }
  }

// Whether the basis names a document that a ruling gives its ground, or one that passed in
// confidence to or from counsel, and that a reviewer tagged with it.
pub spec fn is_borne_out(basis: Basis, documents: [Screened]) -> Bool {
  any source in documents {
    is_tagged = source.document.header.audience.is_confidential()
      and any tag in source.document.tags { tag.purpose == basis.ground.purpose() }
    is_ruled = any ruling in source.document.rulings {
      verdict_of(ruling.finding) == :protected(basis.ground)
    }

    source.document.header.id == basis.source and (is_tagged or is_ruled)
  }
}

// Fails with a Problem if the file has a mistake in it.
pub fn screen(file: CaseFile) -> Screening {
  claim if succeeds {
    every each in result.documents { each.proposal.id == each.document.header.id }
  }

  // The documents are the file's, and the people on each are judged as of its date.
  claim if succeeds {
    every each in result.documents { each.document.is_from(file) }
  }

  claim if succeeds {
    leave_nothing_out(result.documents.map(each => each.document), file.messages)
  }

  claim if succeeds {
    every ruling in file.rulings { is_counsel(ruling.by, ruling.date, file) }
  }

  claim if succeeds and Evidence.of(file) returns evidence {
    identical(result.documents.map(each => each.document), evidence.corpus.documents)
      and result.keys == evidence.corpus.keys
      and result.passages == evidence.passages.map(passage => passage.words)
      and keep_promises(result.documents.map(each => each.proposal), evidence)
  }

  evidence = Evidence.of(file)
  proposals = propose_all(evidence)
  spec all = proposals
  var documents = List<Screened>()
  for index, proposal in take proposals {
    invariant documents.size == index and every at, each in documents {
      identical(each.document, evidence.corpus.documents[at]) and identical(each.proposal, all[at])
    }

    documents.push(Screened { document: evidence.corpus.documents[index], proposal })
  }

  prove every each in documents {
    every basis in each.proposal.grounds { is_borne_out(basis, documents) }
  } by {
    grounds_are_borne_out(each.proposal.grounds, each.document, evidence, documents)
  }

  passages = evidence.passages.map(passage => passage.words)
  Screening { documents, keys: evidence.corpus.keys, passages }
}

proof fn grounds_are_borne_out(
  grounds: [Basis],
  document: Document,
  evidence: Evidence,
  documents: [Screened],
) {
  require are_all_used(grounds, document, evidence),
    documents.size == evidence.corpus.documents.size
  require every at, each in documents { identical(each.document, evidence.corpus.documents[at]) }
  claim every basis in grounds { is_borne_out(basis, documents) }
}

fn propose_all(evidence: Evidence) -> List<Proposal> {
  claim if succeeds { keep_promises(result, evidence) }
  claim if succeeds {
    every index, proposal in result { proposal.id == evidence.corpus.documents[index].header.id }
  }

  trace = Trace.of(evidence)
  var proposals = List<Proposal>()
  for index in 0..evidence.corpus.documents.size {
    invariant proposals.size == index
    invariant every done, proposal in proposals {
      keeps_back_marked(proposal, evidence.corpus.documents[done], trace.possible.is_reached)
        and flags_marked(proposal, evidence.corpus.documents[done], trace.exposed.is_reached)
        and name_outsiders(proposal.concerns, evidence.corpus)
        and is_grounded(proposal, evidence.corpus.documents[done], evidence)
    }

    proposals.push(trace.proposal(index))
  }

  proposals
}

pub fn Screening.proposals(self) -> List<Proposal> { @documents.map(each => each.proposal) }

pub fn Screening.count(self, action: Action) -> Size {
  @documents.count(each => each.proposal.action == action)
}
