import ./roles { Participant, Standing }

fn someone(standing: Standing) -> Participant { Participant { id: "x", name: "X", standing } }

fn between(from: Standing, to: Standing, cc: [Standing] = [], bcc: [Standing] = []) -> Audience {
  Audience {
    from: someone(from),
    to: [someone(to)],
    cc: cc.map(standing => someone(standing)),
    bcc: bcc.map(standing => someone(standing)),
  }
}

fn verdict(tags: [Purpose], audience: Audience, rule: WithoutCounsel = :review) -> Verdict {
  var purposes = Purposes {}
  for tag in tags { purposes.add(tag) }
  Setting.of(audience, rule).judge(purposes)
}

test "advice and requests for it are protected, even with a confidant copied" {
  expect verdict([:legal_advice], between(:counsel, :client)) == :protected(:legal_advice)
  expect verdict([:advice_request], between(:client, :counsel, cc: [:confidant]))
    == :protected(:advice_request)
}

test "a lawyer's other mail is open" {
  expect verdict([each(:business, :personal)], between(:counsel, :client)) == :open
}

test "untagged mail is in doubt only if counsel is on it" {
  expect verdict([], between(:client, :client)) == :open
  expect verdict([], between(:client, :client, bcc: [:counsel])) == :doubtful(:untagged)
}

test "reviewers who are unsure or who disagree leave it to a lawyer" {
  expect verdict([:unsure], between(:client, :client), :produce) == :doubtful(:reviewer_unsure)
  expect verdict([:legal_advice, :business], between(:counsel, :client))
    == :doubtful(:reviewers_disagree)
}

test "a hidden outsider, or a lawyer who's only copied, puts advice in doubt" {
  expect verdict([:legal_advice], between(:counsel, :client, bcc: [:outsider]))
    == :doubtful(:outsider_present)
  expect verdict([:advice_request], between(:client, :client, cc: [:counsel]))
    == :doubtful(:counsel_only_copied)
}

test "the rules say what becomes of advice with no counsel on the message" {
  expect verdict([:legal_advice], between(:confidant, :client)) == :doubtful(:no_counsel)
  expect verdict([:legal_advice], between(:confidant, :client), :produce) == :open
}
