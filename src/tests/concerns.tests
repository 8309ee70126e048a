// What a proposal says of why it's made.
import /src/proposals { Doubtful }
import /src/screening { screen }
import ./support/answers { actions, concerns, copy_of }
import ./support/random_cases { random_case }
import ./support/samples { case_of, mail, quote, with_tag }

test "an empty case has no proposals" { expect actions(case_of([])).is_empty() }

test "a document's doubts come first, even one that only a repeat in its subject raises" {
  forward = with_tag(mail("m2", "lee", "bob", "Do not sign the lease.", none), :business, "Do not")
  var file = case_of(
    [mail("m1", "lee", "ann", "Do not sign the lease.", :legal_advice), forward],
    [quote("m1", "m2")],
  )
  file.messages.push(mail("m3", "lee", "ann", "Settle.", :legal_advice))
  file.messages[1].subject = "Settle, or sign the lease?"
  expect concerns(file)[1] == [:doubtful(Doubtful { reason: :untagged }), copy_of("m3")]
}

test "a review always has a reason, and a cover a ground" (seed: u64) {
  for proposal in screen(random_case(seed)).proposals() {
    expect (proposal.action == :review) == not proposal.concerns.is_empty()
    if proposal.action is :withhold | :redact { expect not proposal.grounds.is_empty() }
  }
}

test "a document's own doubts come before its other concerns" (seed: u64) {
  for proposal in screen(random_case(seed)).proposals() {
    doubts = proposal.concerns.filter(concern => concern is :doubtful(_))
    expect proposal.concerns[..doubts.size] == doubts
  }
}
