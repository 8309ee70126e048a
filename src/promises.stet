// The rules that `screen` is proved to keep, with a proposal for each of the corpus's documents.
//
// They speak of copies through marks, one for each word. Marks that include a passage, and that
// every link carries on, include all that any chain of links makes of that passage.
import ./corpus { Document }
import ./evidence { Evidence }
import ./proposals { Proposal, keeps_back }
import ./words { is_marked, split }

// Every word of a passage, and every word that links lead to from there, is covered, or else its
// document is withheld or sent for review.
pub spec fn keep_copies_back(proposals: [Proposal], evidence: Evidence) -> Bool {
  proposals.size == evidence.corpus.documents.size and any marks: [Bool] {
    evidence.carries(marks)
      and (every passage in evidence.passages { passage.words.is_all_marked(marks) })
      and every index, proposal in proposals {
        keeps_back_marked(proposal, evidence.corpus.documents[index], marks)
      }
  }
}

// Whether the proposal keeps back each of the document's words that's marked.
pub spec fn keeps_back_marked(proposal: Proposal, document: Document, marks: [Bool]) -> Bool {
  is_title_kept = every at, word in split(document.title) {
    if is_marked(marks, document.title_words.start + at) {
      keeps_back(proposal.action, word, proposal.in_title)
    }
  }

  is_body_kept = every at, word in document.split_body() {
    if is_marked(marks, document.body_words.start + at) {
      keeps_back(proposal.action, word, proposal.in_body)
    }
  }

  is_title_kept and is_body_kept
}
