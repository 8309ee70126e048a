// Refuses a ruling that has a mistake in it, or that counsel didn't make.
import ./case_file { CaseFile, Finding, Problem, Ruling }
import ./corpus { Corpus }
import ./headers { Directory, is_counsel }

type Need = required | optional | refused

// Returns what a finding needs of its `document`, its `passage` and its `source`.
table needs_of(finding: Finding) -> (Need, Need, Need) {
  :legal_advice   => (:required, :optional, :refused)
  :advice_request => (:required, :optional, :refused)
  :not_privileged => (:required, :optional, :refused)
  :copy           => (:required, :refused, :required)
  :coincidence    => (:optional, :required, :refused)
  :no_waiver      => (:required, :refused, :refused)
}

// Fails with a Problem for the first ruling that has a mistake in it.
pub fn check_rulings(file: CaseFile, corpus: Corpus) {
  claim if succeeds {
    every ruling in file.rulings { is_counsel(ruling.by, ruling.date, file) }
  }

  directory = Directory.of(file)
  for at, ruling in file.rulings {
    number = at + 1
    check_fields(ruling, number)
    check_documents(ruling, number, corpus)
    standing = directory.standing(ruling.by, ruling.date) else fail Problem.unknown_lawyer(number)
    if standing != :counsel { fail Problem.ruling_not_by_counsel(number, ruling.by) }
  }
}

fn check_fields(ruling: Ruling, number: Int) {
  (document, passage, source) = needs_of(ruling.finding)
  check_field("document", ruling.document is not none, document, number)
  check_field("passage", ruling.passage is not none, passage, number)
  check_field("source", ruling.source is not none, source, number)
}

fn check_field(name: Str, is_given: Bool, need: Need, number: Int) {
  if need == :required and not is_given { fail Problem.ruling_lacks_field(number, name) }
  if need == :refused and is_given { fail Problem.ruling_has_extra_field(number, name) }
}

fn check_documents(ruling: Ruling, number: Int, corpus: Corpus) {
  if ruling.source is some(source) and corpus.position_of(source) is none {
    fail Problem.unknown_ruled_document(number, "source")
  }

  id = ruling.document else return
  index = corpus.position_of(id) else fail Problem.unknown_ruled_document(number, "document")
  if ruling.passage is some(text)
      and corpus.find_passage(corpus.documents[index], text).is_empty() {
    fail Problem.ruling_not_found(number, id)
  }
}
