// A `copy` ruling protects the words that a concern names, and what links lead to from them.
import /src/case_file { Message, Quote }
import /src/proposals { Basis }
import /src/screening { screen }
import ./support/answers { actions, concerns, copy_of, printed_proposals, waiver }
import ./support/samples {
  attachment, case_of, confirming, mail, quote, quoting, ruled, ruling, wait, weak,
}

test "a confirmed copy is protected, and so is what word-for-word links lead to from it" {
  file = case_of(
    [
      mail("m1", "lee", "ann", weak, :legal_advice),
      mail("m2", "ann", "bob", "Hold the budget. {weak}"),
      mail("m3", "bob", "ann", weak),
      mail("m4", "ann", "bob", "Lee says we cannot win."),
      mail("m5", "bob", "ann", "It looks bad."),
      mail("m6", "bob", "ann", weak),
    ],
    [
      quoting("m2", "m3", weak),
      Quote { ..quote("m1", "m4"), reworded: "we cannot win" },
      quote("m2", "m5"),
    ],
  )
  confirmed = ruled(file, [confirming("m2", "m1"), confirming("m4", "m1")])
  expect actions(confirmed) == [:withhold, :redact, :withhold, :redact, :review, :review]
  expect concerns(confirmed)[4..] == [[copy_of("m1")], [copy_of("m1")]]
  for proposal in screen(confirmed).proposals()[..4] {
    expect proposal.grounds == [Basis { ground: :legal_advice, source: "m1" }]
  }
}

test "a ruling confirms only the copy that a concern names, and leaves a waiver open" {
  file = case_of([
    mail("m1", "lee", "ann", weak, :legal_advice),
    mail("m2", "lee", "bob", weak, :advice_request),
    mail("m3", "lee", "ann", wait, :legal_advice),
    mail("m4", "ann", "sam", "{weak} Also: {wait}"),
  ])
  expect screen(ruled(file, [confirming("m4", "m2")])).proposals() == screen(file).proposals()
  expect concerns(ruled(file, [confirming("m4", "m1")]))[3]
    == [copy_of("m3"), waiver("m1", "m4", "sam"), waiver("m3", "m4", "sam")]
}

test "a copy of doubtful text waits for a ruling on that text" {
  file = ruled(
    case_of([mail("m1", "lee", "ann", wait, :unsure), mail("m2", "ann", "bob", "Note: {wait}")]),
    [confirming("m2", "m1")],
  )
  expect concerns(file)[1] == [copy_of("m1")]
  expect actions(ruled(file, [ruling(:legal_advice, "m1")])) == [:withhold, :redact]
  expect actions(ruled(file, [ruling(:not_privileged, "m1")])) == [:produce, :produce]
}

test "rulings settle scans, and a copy of doubtful text waits" {
  file = case_of([
    Message {
      ..mail("m1", "ann", "bob", "Three files."),
      attachments: [
        attachment("a1", "plan.pdf", ""),
        attachment("a2", "opinion.pdf", ""),
        attachment("a3", "photo.jpg", ""),
      ],
    },
    mail("m2", "lee", "ann", wait, :unsure),
    mail("m3", "ann", "bob", "Note: {wait}"),
  ])
  rulings = [ruling(:not_privileged, "a1"), ruling(:legal_advice, "a2"), confirming("m3", "m2")]
  expect printed_proposals(ruled(file, rulings)) == [
    `{"id":"m1","action":"produce","grounds":[],"concerns":[],"in_title":[],"in_body":[]}`,
    `{"id":"a1","action":"produce","grounds":[],"concerns":[],"in_title":[],"in_body":[]}`,
    `{"id":"a2","action":"withhold","grounds":[{"ground":"legal_advice","source":"a2"}],"concerns":[],"in_title":[{"start":0,"end":11}],"in_body":[{"start":0,"end":0}]}`,
    `{"id":"a3","action":"review","grounds":[],"concerns":[{"kind":"unreadable"}],"in_title":[],"in_body":[]}`,
    `{"id":"m2","action":"review","grounds":[],"concerns":[{"kind":"doubtful","reason":"reviewer_unsure"}],"in_title":[],"in_body":[{"start":0,"end":57}]}`,
    `{"id":"m3","action":"review","grounds":[],"concerns":[{"kind":"possible_copy","source":"m2"}],"in_title":[],"in_body":[{"start":6,"end":63}]}`,
  ]
}
