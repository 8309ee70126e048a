// The rules that `screen` is proved to keep, with a proposal for each of the corpus's documents.
//
// They speak of copies through marks, one for each word. Marks that trace a passage, and that every
// link carries on, have all that any chain of links makes of that passage or of its copies.
import ./corpus { Corpus, Document }
import ./evidence { Evidence }
import ./proposals { Concern, Proposal, keeps_back }
import ./words { is_marked, split }

pub spec fn keep_promises(proposals: [Proposal], evidence: Evidence) -> Bool {
  keep_copies_back(proposals, evidence)
    and flag_disclosures(proposals, evidence)
    and every proposal in proposals { name_outsiders(proposal.concerns, evidence.corpus) }
}

// Every word of a passage and of its copies, with a link or without, is covered, or else its
// document is withheld or sent for review.
spec fn keep_copies_back(proposals: [Proposal], evidence: Evidence) -> Bool {
  proposals.size == evidence.corpus.documents.size and any marks: [Bool] {
    evidence.carries(marks)
      and (every passage in evidence.passages { evidence.traces(passage, marks) })
      and every index, proposal in proposals {
        keeps_back_marked(proposal, evidence.corpus.documents[index], marks)
      }
  }
}

// Whether the proposal keeps back each of the document's words that's marked.
pub spec fn keeps_back_marked(proposal: Proposal, document: Document, marks: [Bool]) -> Bool {
  is_title_kept = every at, word in split(document.title) {
    if is_marked(marks, document.title_words.start + at) {
      keeps_back(proposal.action, word, proposal.in_title)
    }
  }

  is_body_kept = every at, word in document.split_body() {
    if is_marked(marks, document.body_words.start + at) {
      keeps_back(proposal.action, word, proposal.in_body)
    }
  }

  is_title_kept and is_body_kept
}

// If outsiders have had any of a passage or of a copy, every document that has any of them is sent
// for review as a possible waiver.
spec fn flag_disclosures(proposals: [Proposal], evidence: Evidence) -> Bool {
  proposals.size == evidence.corpus.documents.size and any exposed: [Bool] {
    evidence.has_every_leak(exposed) and every index, proposal in proposals {
      flags_marked(proposal, evidence.corpus.documents[index], exposed)
    }
  }
}

pub spec fn flags_marked(proposal: Proposal, document: Document, marks: [Bool]) -> Bool {
  if document.has_marked(marks) { proposal.action == :review and has_waiver(proposal.concerns) }
}

pub spec fn has_waiver(concerns: [Concern]) -> Bool {
  any concern in concerns { concern is :possible_waiver(_) }
}

// Each possible waiver names a document that had outsiders on it, and names just those people.
pub spec fn name_outsiders(concerns: [Concern], corpus: Corpus) -> Bool {
  every concern in concerns {
    if concern is :possible_waiver(waiver) {
      any document in corpus.documents {
        document.header.id == waiver.disclosed_in
          and document.header.audience.has(:outsider)
          and document.header.audience.are_outsiders(waiver.outsiders)
      }
    }
  }
}
