// The library's way in. Screen a case file, and then read the proposals.
import ./case_file { CaseFile }
import ./corpus { Document, leave_nothing_out }
import ./evidence { Evidence }
import ./promises { flags_marked, is_grounded, keep_promises, keeps_back_marked, name_outsiders }
import ./proposals { Action, Proposal }
import ./tracing { Trace }

pub data Screened { document: Document, proposal: Proposal }

// It has every document in the file's order, with each message followed by its attachments.
pub type Screening { pub readonly documents: List<Screened> }
  claim every later in 0..@documents.size {
    every earlier in 0..later {
      @documents[earlier].document.header.id != @documents[later].document.header.id
    }
  }

// Fails with a Problem if the file has a mistake in it.
pub fn screen(file: CaseFile) -> Screening {
  claim if succeeds {
    every each in result.documents { each.proposal.id == each.document.header.id }
  }

  // The documents are the file's, and the people on each are judged as of its date.
  claim if succeeds {
    every each in result.documents { each.document.is_from(file) }
  }

  claim if succeeds {
    leave_nothing_out(result.documents.map(each => each.document), file.messages)
  }

  claim if succeeds and Evidence.of(file) returns evidence {
    identical(result.documents.map(each => each.document), evidence.corpus.documents)
      and keep_promises(result.documents.map(each => each.proposal), evidence)
  }

  evidence = Evidence.of(file)
  proposals = propose_all(evidence)
  var documents = List<Screened>()
  for index, proposal in take proposals {
    documents.push(Screened { document: evidence.corpus.documents[index], proposal })
  }

  Screening { documents }
}

fn propose_all(evidence: Evidence) -> List<Proposal> {
  claim if succeeds { keep_promises(result, evidence) }
  claim if succeeds {
    every index, proposal in result { proposal.id == evidence.corpus.documents[index].header.id }
  }

  trace = Trace.of(evidence)
  var proposals = List<Proposal>()
  for index in 0..evidence.corpus.documents.size {
    invariant proposals.size == index
    invariant every done, proposal in proposals {
      keeps_back_marked(proposal, evidence.corpus.documents[done], trace.possible.is_reached)
        and flags_marked(proposal, evidence.corpus.documents[done], trace.exposed.is_reached)
        and name_outsiders(proposal.concerns, evidence.corpus)
        and is_grounded(proposal, evidence.corpus.documents[done], evidence)
    }

    proposals.push(trace.proposal(index))
  }

  proposals
}

pub fn Screening.proposals(self) -> List<Proposal> { @documents.map(each => each.proposal) }

pub fn Screening.count(self, action: Action) -> Size {
  @documents.count(each => each.proposal.action == action)
}
