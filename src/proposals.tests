import ./case_file { Message }
import ./corpus { Corpus }
import ./tests/support/samples { case_of, mail }

fn proposal_for(findings: Findings) -> Proposal {
  file = case_of([Message { ..mail("m1", "lee", "ann", "Lunch? Settle."), subject: "Lease" }])
  propose(Corpus.of(file).documents[0], findings)
}

fn action_for(title: Mark, first: Mark, second: Mark) -> Action {
  proposal_for(Findings { title: [title], body: [first, second] }).action
}

test "a document is produced, redacted or withheld by how much of it is protected" {
  expect action_for(:ordinary, :ordinary, :ordinary) == :produce
  expect action_for(:protected, :ordinary, :ordinary) == :redact
  expect action_for(:ordinary, :ordinary, :protected) == :redact
  expect action_for(:ordinary, :protected, :protected) == :withhold
}

test "a suspect word or a concern sends a document for review" {
  expect action_for(:suspect, :protected, :protected) == :review
  expect action_for(:ordinary, :ordinary, :suspect) == :review

  findings = Findings { title: [:ordinary], body: [:ordinary, :ordinary], concerns: [:unreadable] }
  expect proposal_for(findings).action == :review
}

test "a proposal says which bytes to cover" {
  proposal = proposal_for(Findings { title: [:protected], body: [:ordinary, :protected] })
  expect proposal.in_title == [Span { start: 0, end: 5 }]
  expect proposal.in_body == [Span { start: 7, end: 14 }]
}
