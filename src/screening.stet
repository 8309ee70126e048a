// The library's way in. Screen a case file, and then read the proposals.
import ./case_file { CaseFile, Rules }
import ./corpus { Corpus, Document, leave_nothing_out }
import ./passages { Passage, find_passages }
import ./proposals { Action, Proposal, keeps_back, propose }
import ./quotations { Quotation, find_quotations }
import ./tracing { Trace, follows_all_links }
import ./wording { Wording, find_wording }
import ./words { is_marked, split }

pub data Screened { document: Document, proposal: Proposal }

// It has every document in the file's order, with each message followed by its attachments.
pub type Screening { pub readonly documents: List<Screened> }
  claim every later in 0..@documents.size {
    every earlier in 0..later {
      @documents[earlier].document.header.id != @documents[later].document.header.id
    }
  }

// Fails with a Problem if the file has a mistake in it.
pub fn screen(file: CaseFile) -> Screening {
  claim if succeeds {
    every each in result.documents { each.proposal.id == each.document.header.id }
  }

  // The documents are the file's, and the people on each are judged as of its date.
  claim if succeeds {
    every each in result.documents { each.document.is_from(file) }
  }

  claim if succeeds {
    leave_nothing_out(result.documents.map(each => each.document), file.messages)
  }

  corpus = Corpus.of(file)
  quotations = find_quotations(corpus, file.quotes)
  wording = find_wording(corpus, quotations, file.rules.boilerplate)
  passages = find_passages(corpus, wording, file.rules)
  proposals = propose_all(corpus, wording, passages, quotations, file.rules)

  var documents = List<Screened>()
  for index, proposal in take proposals {
    documents.push(Screened { document: corpus.documents[index], proposal })
  }

  Screening { documents }
}

fn propose_all(
  corpus: Corpus,
  wording: [Wording],
  passages: [Passage],
  quotations: [Quotation],
  rules: Rules,
) -> List<Proposal> {
  claim if succeeds { result.size == corpus.documents.size }
  claim if succeeds {
    every index, proposal in result { proposal.id == corpus.documents[index].header.id }
  }

  // Every word of a passage, and every word that links lead to from there, is covered, or else its
  // document is withheld or sent for review.
  claim if succeeds {
    any marks: [Bool] {
      follows_all_links(marks, passages, quotations) and every index, proposal in result {
        keeps_back_marked(proposal, corpus.documents[index], marks)
      }
    }
  }

  trace = Trace.of(corpus, wording, passages, quotations, rules)
  var proposals = List<Proposal>()
  for index, document in corpus.documents {
    invariant proposals.size == index
    invariant every done, proposal in proposals {
      keeps_back_marked(proposal, corpus.documents[done], trace.possible.is_reached)
    }

    proposals.push(propose(document, trace.findings(index)))
  }

  proposals
}

// Whether the proposal keeps back each of the document's words that's marked.
spec fn keeps_back_marked(proposal: Proposal, document: Document, marks: [Bool]) -> Bool {
  is_title_kept = every at, word in split(document.title) {
    if is_marked(marks, document.title_words.start + at) {
      keeps_back(proposal.action, word, proposal.in_title)
    }
  }

  is_body_kept = every at, word in document.split_body() {
    if is_marked(marks, document.body_words.start + at) {
      keeps_back(proposal.action, word, proposal.in_body)
    }
  }

  is_title_kept and is_body_kept
}

pub fn Screening.proposals(self) -> List<Proposal> { @documents.map(each => each.proposal) }

pub fn Screening.count(self, action: Action) -> Size {
  @documents.count(each => each.proposal.action == action)
}
