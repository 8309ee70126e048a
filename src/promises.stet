// The rules that `screen` is proved to keep, with a proposal for each of the corpus's documents.
//
// They speak of copies through marks, one for each word. Marks that trace a passage, and that every
// link carries on, have all that any chain of links makes of that passage or of its copies. An
// unlinked match isn't a copy if coincidence rulings name all its words.
import ./corpus { Corpus, Document }
import ./covering { is_covered, is_untouched }
import ./evidence { Evidence }
import ./proposals { Basis, Concern, Proposal, keeps_back }
import ./words { is_marked, split }

pub spec fn keep_promises(proposals: [Proposal], evidence: Evidence) -> Bool {
  keep_copies_back(proposals, evidence)
    and flag_disclosures(proposals, evidence)
    and every index, proposal in proposals {
      name_outsiders(proposal.concerns, evidence.corpus)
        and is_grounded(proposal, evidence.corpus.documents[index], evidence)
    }
}

// Every word of a passage and of its copies, with a link or without, is covered, or else its
// document is withheld or sent for review.
spec fn keep_copies_back(proposals: [Proposal], evidence: Evidence) -> Bool {
  proposals.size == evidence.corpus.documents.size and any marks: [Bool] {
    evidence.traces_all(marks) and every index, proposal in proposals {
      keeps_back_marked(proposal, evidence.corpus.documents[index], marks)
    }
  }
}

// Whether the proposal keeps back each of the document's words that's marked. Those of a title are
// always covered, since the log gives the title of a document that's withheld.
pub spec fn keeps_back_marked(proposal: Proposal, document: Document, marks: [Bool]) -> Bool {
  is_title_kept = every at, word in split(document.title) {
    if is_marked(marks, document.title_words.start + at) { is_covered(word, proposal.in_title) }
  }

  is_body_kept = every at, word in document.split_body() {
    if is_marked(marks, document.body_words.start + at) {
      keeps_back(proposal.action, word, proposal.in_body)
    }
  }

  // This covers a placeholder that follows boilerplate, which takes up no bytes.
  is_held = proposal.action != :produce or not document.has_marked(marks)
  is_title_kept and is_body_kept and is_held
}

// If outsiders have had any of a passage or of a copy, every document that has any of them is sent
// for review as a possible waiver. What they had in a document that's ruled no waiver doesn't
// count.
spec fn flag_disclosures(proposals: [Proposal], evidence: Evidence) -> Bool {
  proposals.size == evidence.corpus.documents.size and any exposed: [Bool] {
    evidence.has_every_leak(exposed) and every index, proposal in proposals {
      flags_marked(proposal, evidence.corpus.documents[index], exposed)
    }
  }
}

pub spec fn flags_marked(proposal: Proposal, document: Document, marks: [Bool]) -> Bool {
  if document.has_marked(marks) { proposal.action == :review and has_waiver(proposal.concerns) }
}

pub spec fn has_waiver(concerns: [Concern]) -> Bool {
  any concern in concerns { concern is :possible_waiver(_) }
}

// Each possible waiver names a document that had outsiders on it and isn't ruled no waiver, and
// names just those people.
pub spec fn name_outsiders(concerns: [Concern], corpus: Corpus) -> Bool {
  every concern in concerns {
    if concern is :possible_waiver(waiver) {
      any document in corpus.documents {
        document.header.id == waiver.disclosed_in
          and document.is_disclosure()
          and document.header.audience.are_outsiders(waiver.outsiders)
      }
    }
  }
}

// Each word that's redacted, and each word of a withheld body that isn't boilerplate, has one of
// the proposal's grounds. Each of those grounds is some word's.
pub spec fn is_grounded(proposal: Proposal, document: Document, evidence: Evidence) -> Bool {
  is_title_fair = every at, word in split(document.title) {
    is_untouched(word, proposal.in_title)
      or has_basis(document.title_words.start + at, proposal.grounds, evidence)
  }

  is_body_fair = every at, word in document.split_body() {
    is_untouched(word, proposal.in_body)
      or has_basis(document.body_words.start + at, proposal.grounds, evidence)
  }

  is_all_protected = every word in document.body_words.start..document.body_words.end {
    evidence.wording.get(word) == :boilerplate or has_basis(word, proposal.grounds, evidence)
  }

  are_all_used(proposal.grounds, document, evidence) and match proposal.action {
    :produce => proposal.grounds.is_empty() and is_title_fair and is_body_fair
    :redact => not proposal.grounds.is_empty() and is_title_fair and is_body_fair
    :withhold => not proposal.grounds.is_empty() and is_all_protected
    :review => true
  }
}

pub spec fn has_basis(word: Int, grounds: [Basis], evidence: Evidence) -> Bool {
  any basis in grounds { is_basis_of(basis, word, evidence) }
}

pub spec fn are_all_used(grounds: [Basis], document: Document, evidence: Evidence) -> Bool {
  every basis in grounds {
    any word in document.title_words.start..document.body_words.end {
      is_basis_of(basis, word, evidence)
    }
  }
}

// Whether the word came from a passage that has this ground, in the document that the basis names.
pub spec fn is_basis_of(basis: Basis, word: Int, evidence: Evidence) -> Bool {
  any passage in evidence.passages {
    passage.verdict == :protected(basis.ground)
      and evidence.corpus.documents[passage.document].header.id == basis.source
      and evidence.comes_from(word, passage)
  }
}
