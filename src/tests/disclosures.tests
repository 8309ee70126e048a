// Advice that an outsider has had goes for review with all its copies, until a lawyer rules on it.
import /src/case_file { Message }
import /src/proposals { Doubtful }
import ./support/answers { actions, concerns, copy_of, printed_proposals, waiver }
import ./support/samples {
  attaching, attachment, case_of, mail, on, quote, ruled, ruling, wait, weak,
}

test "a forward to an outsider sends the advice and every copy for review" {
  file = case_of(
    [
      mail("m1", "lee", "ann", "Settle now.", :legal_advice),
      mail("m2", "ann", "bob", "FYI > Settle now."),
      on("2025-08-01", mail("m3", "bob", "dan", "Look > Settle now.")),
      on("2025-04-01", mail("m4", "ann", "sam", "> Settle now.")),
      mail("m5", "lee", "ann", "Admit nothing.", :legal_advice),
    ],
    [quote("m1", "m2"), quote("m1", "m3"), quote("m1", "m4")],
  )
  expect actions(file) == [:review, :review, :review, :review, :withhold]
  expect concerns(file)[each(0, 1, 3)] == [waiver("m1", "m4", "sam")]
  expect concerns(file)[2] == [waiver("m1", "m3", "dan")]
}

test "whether a forward is a disclosure depends on the date of the forward" {
  advice = mail("m1", "lee", "dan", "Settle now.", :legal_advice)
  forward = mail("m2", "ann", "dan", "FYI > Settle now.")
  links = [quote("m1", "m2")]
  expect actions(case_of([advice, on("2025-06-30", forward)], links)) == [:withhold, :redact]
  expect actions(case_of([advice, on("2025-07-01", forward)], links)) == [:review, :review]
}

test "advice that's pasted into an outsider's attachment is disclosed too" {
  leak = Message { ..mail("m2", "ann", "bob", "Hi"), bcc: ["sam"] }
  file = case_of([
    mail("m1", "lee", "ann", "Settle now.", :legal_advice),
    attaching(leak, [attachment("a1", "a1.pdf", "We must settle now.")]),
  ])
  expect actions(file) == [:review, :produce, :review]
  expect concerns(file)[0] == [waiver("m1", "a1", "sam")]
}

test "advice that's sent straight to an outsider names them" {
  file = case_of([Message { ..mail("m1", "lee", "ann", "Settle.", :legal_advice), cc: ["sam"] }])
  expect concerns(file)[0]
    == [:doubtful(Doubtful { reason: :outsider_present }), waiver("m1", "m1", "sam")]
}

test "a ruling of no waiver leaves other disclosures and other concerns open" {
  file = case_of(
    [
      mail("m1", "lee", "ann", weak, :legal_advice),
      mail("m2", "ann", "sam", "FYI: {weak}"),
      on("2025-07-01", mail("m3", "ann", "dan", "FYI: {weak}")),
      Message { ..mail("m4", "lee", "ann", wait, :legal_advice), to: ["ann", "sam"] },
    ],
    [quote("m1", "m2"), quote("m1", "m3")],
  )
  partly = ruled(file, [ruling(:no_waiver, "m2"), ruling(:no_waiver, "m4")])
  later = waiver("m1", "m3", "dan")
  expect concerns(partly)
    == [[later], [later], [later], [:doubtful(Doubtful { reason: :outsider_present })]]
  expect actions(ruled(partly, [ruling(:no_waiver, "m3")]))
    == [:withhold, :redact, :redact, :review]
}

test "a message and its attachment are two disclosures" {
  file = case_of([
    mail("m1", "lee", "ann", weak, :legal_advice),
    attaching(mail("m2", "ann", "sam", weak), [attachment("a2", "memo", weak)]),
  ])
  (excused, left) = each(("m2", "a2"), ("a2", "m2"))
  open = waiver("m1", left, "sam")
  expect concerns(ruled(file, [ruling(:no_waiver, excused)]))
    == [[open], [copy_of("m1"), open], [copy_of("m1"), open]]
}

test "an outsider's having words that are ruled advice is still a possible waiver" {
  file = ruled(case_of([mail("m1", "lee", "sam", weak)]), [ruling(:legal_advice, "m1")])
  expect concerns(file) == [[waiver("m1", "m1", "sam")]]
  expect actions(ruled(file, [ruling(:no_waiver, "m1")])) == [:withhold]
}

test "a ruling of no waiver settles one disclosure" {
  file = case_of(
    [
      mail("m1", "lee", "ann", weak, :legal_advice),
      on("2025-03-05", mail("m2", "ann", "sam", "FYI: {weak}")),
      on("2025-07-01", mail("m3", "ann", "dan", "FYI: {weak}")),
      Message { ..mail("m4", "lee", "ann", wait, :legal_advice), to: ["ann", "sam"] },
    ],
    [quote("m1", "m2"), quote("m1", "m3")],
  )
  rulings = [ruling(:no_waiver, "m2"), ruling(:no_waiver, "m4")]
  expect printed_proposals(ruled(file, rulings)) == [
    `{"id":"m1","action":"review","grounds":[{"ground":"legal_advice","source":"m1"}],"concerns":[{"kind":"possible_waiver","source":"m1","disclosed_in":"m3","outsiders":["dan"]}],"in_title":[],"in_body":[{"start":0,"end":52}]}`,
    `{"id":"m2","action":"review","grounds":[{"ground":"legal_advice","source":"m1"}],"concerns":[{"kind":"possible_waiver","source":"m1","disclosed_in":"m3","outsiders":["dan"]}],"in_title":[],"in_body":[{"start":5,"end":57}]}`,
    `{"id":"m3","action":"review","grounds":[{"ground":"legal_advice","source":"m1"}],"concerns":[{"kind":"possible_waiver","source":"m1","disclosed_in":"m3","outsiders":["dan"]}],"in_title":[],"in_body":[{"start":5,"end":57}]}`,
    `{"id":"m4","action":"review","grounds":[],"concerns":[{"kind":"doubtful","reason":"outsider_present"}],"in_title":[],"in_body":[{"start":0,"end":57}]}`,
  ]
}
