// The library's way in. Screen a case file, and then read the proposals.
import ./case_file { CaseFile }
import ./copy_graph { CopyGraph }
import ./corpus { Corpus, Document }
import ./passages { find_passages }
import ./proposals { Action, Proposal, propose }
import ./quotations { find_quotations }
import ./tracing { Trace }
import ./wording { find_wording }

pub data Screened { document: Document, proposal: Proposal }

// It has every document in the file's order, with each message followed by its attachments.
pub type Screening { pub readonly documents: List<Screened> }
  claim every later in 0..@documents.size {
    every earlier in 0..later {
      @documents[earlier].document.header.id != @documents[later].document.header.id
    }
  }

// Fails with a Problem if the file has a mistake in it.
pub fn screen(file: CaseFile) -> Screening {
  corpus = Corpus.of(file)
  quotations = find_quotations(corpus, file.quotes)
  wording = find_wording(corpus, quotations, file.rules.boilerplate)
  passages = find_passages(corpus, wording, file.rules)
  copies = CopyGraph.of(corpus, wording, passages, quotations, file.rules)
  trace = Trace.of(corpus, wording, passages, copies)

  var documents = List<Screened>()
  for index, document in corpus.documents {
    documents.push(Screened { document, proposal: propose(document, trace.findings(index)) })
  }

  Screening { documents }
}

pub fn Screening.proposals(self) -> List<Proposal> { @documents.map(each => each.proposal) }

pub fn Screening.count(self, action: Action) -> Size {
  @documents.count(each => each.proposal.action == action)
}
