// The owner's own cases for rulings, with the exact output that each has to give.
import ./case_file { Message, Quote, Ruling }
import ./screening { screen }
import ./tests/support/answers { expect_log, printed_production, printed_proposals }
import ./tests/support/samples {
  attachment, case_of, coincidence_everywhere, confirming, day, mail, on, quote, quoting, ruled,
  ruling, ruling_on, with_tag,
}

test "rulings protect words, which are then sought and followed" {
  file = case_of(
    [
      mail(
        "m1",
        "lee",
        "ann",
        "I have read the lease. The break clause is weak and we would lose in court. Settle for anything under $40,000.",
        none,
      ),
      mail("m2", "ann", "bob", "Bob, hold the budget.\n> Settle for anything under $40,000."),
      mail("m3", "ann", "bob", "Lunch is at one. Lee thinks our notice was late."),
      mail("m4", "bob", "sam", "Lee thinks our notice was late, sadly."),
      mail("m5", "ann", "lee", "Noon is fine. Can we sue the agent?", none),
    ],
    [quoting("m1", "m2", "Settle for anything under $40,000.")],
  )
  rulings = [
    ruling(:legal_advice, "m1"),
    ruling_on(:legal_advice, "m3", "Lee thinks our notice was late"),
    ruling_on(:advice_request, "m5", "Can we sue the agent?"),
  ]
  expect printed_proposals(ruled(file, rulings)) == [
    `{"id":"m1","action":"withhold","grounds":[{"ground":"legal_advice","source":"m1"}],"concerns":[],"in_title":[],"in_body":[{"start":0,"end":110}]}`,
    `{"id":"m2","action":"redact","grounds":[{"ground":"legal_advice","source":"m1"}],"concerns":[],"in_title":[],"in_body":[{"start":24,"end":58}]}`,
    `{"id":"m3","action":"review","grounds":[{"ground":"legal_advice","source":"m3"}],"concerns":[{"kind":"possible_waiver","source":"m3","disclosed_in":"m4","outsiders":["sam"]}],"in_title":[],"in_body":[{"start":17,"end":48}]}`,
    `{"id":"m4","action":"review","grounds":[],"concerns":[{"kind":"possible_copy","source":"m3"},{"kind":"possible_waiver","source":"m3","disclosed_in":"m4","outsiders":["sam"]}],"in_title":[],"in_body":[{"start":0,"end":31}]}`,
    `{"id":"m5","action":"review","grounds":[{"ground":"advice_request","source":"m5"}],"concerns":[{"kind":"doubtful","reason":"untagged"}],"in_title":[],"in_body":[{"start":0,"end":35}]}`,
  ]
}

test "a release frees copies of its own passage only" {
  file = case_of([
    mail("m1", "lee", "ann", "The break clause is weak and we would lose in court.", :legal_advice),
    mail(
      "m2",
      "lee",
      "ann",
      "Do not file the return until the auditors have signed it.",
      :legal_advice,
    ),
    mail("m3", "ann", "sam", "FYI: The break clause is weak and we would lose in court."),
    mail(
      "m4",
      "ann",
      "bob",
      "The break clause is weak and we would lose in court. Also: Do not file the return until the auditors have signed it.",
    ),
    mail(
      "m5",
      "ann",
      "lee",
      "Lee wrote: Do not file the return until the auditors have signed it.",
      none,
    ),
  ])
  rulings = [ruling(:not_privileged, "m1"), ruling(:not_privileged, "m5")]
  expect printed_proposals(ruled(file, rulings)) == [
    `{"id":"m1","action":"produce","grounds":[],"concerns":[],"in_title":[],"in_body":[]}`,
    `{"id":"m2","action":"withhold","grounds":[{"ground":"legal_advice","source":"m2"}],"concerns":[],"in_title":[],"in_body":[{"start":0,"end":57}]}`,
    `{"id":"m3","action":"produce","grounds":[],"concerns":[],"in_title":[],"in_body":[]}`,
    `{"id":"m4","action":"review","grounds":[],"concerns":[{"kind":"possible_copy","source":"m2"}],"in_title":[],"in_body":[{"start":59,"end":116}]}`,
    `{"id":"m5","action":"review","grounds":[],"concerns":[{"kind":"possible_copy","source":"m2"}],"in_title":[],"in_body":[{"start":11,"end":68}]}`,
  ]
}

test "rulings of each kind complete the log" {
  file = case_of(
    [
      mail(
        "m1",
        "lee",
        "ann",
        "The break clause is weak and we would lose in court.",
        :legal_advice,
      ),
      mail(
        "m2",
        "ann",
        "bob",
        "Hold the budget. The break clause is weak and we would lose in court.",
      ),
      on(
        "2025-03-05",
        mail("m3", "bob", "sam", "The break clause is weak and we would lose in court."),
      ),
      on("2025-03-06", mail("m4", "ann", "bob", "Lee says we cannot win.")),
      on("2025-03-07", mail("m5", "ann", "lee", "Can we sue the agent?", none)),
    ],
    [
      quoting("m2", "m3", "The break clause is weak and we would lose in court."),
      Quote { ..quote("m1", "m4"), reworded: "we cannot win" },
    ],
  )
  rulings = [
    confirming("m2", "m1"),
    confirming("m4", "m1"),
    ruling(:no_waiver, "m3"),
    ruling(:advice_request, "m5"),
  ]
  expect_log(ruled(file, rulings), [
    `m1,,2025-03-04,Lee Chen (counsel),Ann Roy (client),,,withheld,Confidential legal advice,`,
    `m2,,2025-03-04,Ann Roy (client),Bob Day (client),,,redacted,Confidential legal advice quoted from m1,`,
    `m3,,2025-03-05,Bob Day (client),Sam Vale (outsider),,,withheld,Confidential legal advice quoted from m1,`,
    `m4,,2025-03-06,Ann Roy (client),Bob Day (client),,,redacted,Confidential legal advice quoted from m1,`,
    `m5,,2025-03-07,Ann Roy (client),Lee Chen (counsel),,,withheld,Confidential request for legal advice,`,
  ])
}

test "a ruling of no waiver settles one disclosure" {
  file = case_of(
    [
      mail(
        "m1",
        "lee",
        "ann",
        "The break clause is weak and we would lose in court.",
        :legal_advice,
      ),
      on(
        "2025-03-05",
        mail("m2", "ann", "sam", "FYI: The break clause is weak and we would lose in court."),
      ),
      on(
        "2025-07-01",
        mail("m3", "ann", "dan", "FYI: The break clause is weak and we would lose in court."),
      ),
      Message {
        ..mail(
          "m4",
          "lee",
          "ann",
          "Do not file the return until the auditors have signed it.",
          :legal_advice,
        ),
        to: ["ann", "sam"],
      },
    ],
    [quote("m1", "m2"), quote("m1", "m3")],
  )
  rulings = [ruling(:no_waiver, "m2"), ruling(:no_waiver, "m4")]
  expect printed_proposals(ruled(file, rulings)) == [
    `{"id":"m1","action":"review","grounds":[{"ground":"legal_advice","source":"m1"}],"concerns":[{"kind":"possible_waiver","source":"m1","disclosed_in":"m3","outsiders":["dan"]}],"in_title":[],"in_body":[{"start":0,"end":52}]}`,
    `{"id":"m2","action":"review","grounds":[{"ground":"legal_advice","source":"m1"}],"concerns":[{"kind":"possible_waiver","source":"m1","disclosed_in":"m3","outsiders":["dan"]}],"in_title":[],"in_body":[{"start":5,"end":57}]}`,
    `{"id":"m3","action":"review","grounds":[{"ground":"legal_advice","source":"m1"}],"concerns":[{"kind":"possible_waiver","source":"m1","disclosed_in":"m3","outsiders":["dan"]}],"in_title":[],"in_body":[{"start":5,"end":57}]}`,
    `{"id":"m4","action":"review","grounds":[],"concerns":[{"kind":"doubtful","reason":"outsider_present"}],"in_title":[],"in_body":[{"start":0,"end":57}]}`,
  ]
}

test "a coincidence sets aside only the matches that it names whole" {
  file = case_of(
    [
      mail(
        "m1",
        "lee",
        "ann",
        "The break clause is weak and we would lose in court. Please let me know if you have any questions.",
        :legal_advice,
      ),
      mail("m2", "sam", "ann", "Invoice attached. Please let me know if you have any questions."),
      mail("m3", "ann", "bob", "in court. Please let me know if you"),
      mail("m4", "ann", "bob", "See this.\n> Please let me know if you have any questions."),
      mail("m5", "lee", "ann", "Yes.", :legal_advice),
      mail("m6", "sam", "ann", "Yes, Friday suits me."),
      mail("m7", "ann", "bob", "Lee said yes."),
    ],
    [quoting("m1", "m4", "Please let me know if you have any questions.")],
  )
  rulings = [
    coincidence_everywhere("Please let me know if you have any questions."),
    ruling_on(:coincidence, "m6", "Yes"),
  ]
  expect printed_proposals(ruled(file, rulings)) == [
    `{"id":"m1","action":"withhold","grounds":[{"ground":"legal_advice","source":"m1"}],"concerns":[],"in_title":[],"in_body":[{"start":0,"end":98}]}`,
    `{"id":"m2","action":"produce","grounds":[],"concerns":[],"in_title":[],"in_body":[]}`,
    `{"id":"m3","action":"review","grounds":[],"concerns":[{"kind":"possible_copy","source":"m1"}],"in_title":[],"in_body":[{"start":0,"end":35}]}`,
    `{"id":"m4","action":"redact","grounds":[{"ground":"legal_advice","source":"m1"}],"concerns":[],"in_title":[],"in_body":[{"start":12,"end":57}]}`,
    `{"id":"m5","action":"withhold","grounds":[{"ground":"legal_advice","source":"m5"}],"concerns":[],"in_title":[],"in_body":[{"start":0,"end":4}]}`,
    `{"id":"m6","action":"produce","grounds":[],"concerns":[],"in_title":[],"in_body":[]}`,
    `{"id":"m7","action":"review","grounds":[],"concerns":[{"kind":"possible_copy","source":"m5"}],"in_title":[],"in_body":[{"start":9,"end":13}]}`,
  ]
}

test "rulings settle scans, and a copy of doubtful text waits" {
  file = case_of([
    Message {
      ..mail("m1", "ann", "bob", "Three files."),
      attachments: [
        attachment("a1", "plan.pdf", ""),
        attachment("a2", "opinion.pdf", ""),
        attachment("a3", "photo.jpg", ""),
      ],
    },
    mail("m2", "lee", "ann", "Do not file the return until the auditors have signed it.", :unsure),
    mail("m3", "ann", "bob", "Note: Do not file the return until the auditors have signed it."),
  ])
  rulings = [ruling(:not_privileged, "a1"), ruling(:legal_advice, "a2"), confirming("m3", "m2")]
  expect printed_proposals(ruled(file, rulings)) == [
    `{"id":"m1","action":"produce","grounds":[],"concerns":[],"in_title":[],"in_body":[]}`,
    `{"id":"a1","action":"produce","grounds":[],"concerns":[],"in_title":[],"in_body":[]}`,
    `{"id":"a2","action":"withhold","grounds":[{"ground":"legal_advice","source":"a2"}],"concerns":[],"in_title":[{"start":0,"end":11}],"in_body":[{"start":0,"end":0}]}`,
    `{"id":"a3","action":"review","grounds":[],"concerns":[{"kind":"unreadable"}],"in_title":[],"in_body":[]}`,
    `{"id":"m2","action":"review","grounds":[],"concerns":[{"kind":"doubtful","reason":"reviewer_unsure"}],"in_title":[],"in_body":[{"start":0,"end":57}]}`,
    `{"id":"m3","action":"review","grounds":[],"concerns":[{"kind":"possible_copy","source":"m2"}],"in_title":[],"in_body":[{"start":6,"end":63}]}`,
  ]
}

test "the production follows the ruling that prevails" {
  file = case_of(
    [
      mail("m1", "lee", "ann", "Noon is fine. Settle for anything under $40,000.", none),
      mail(
        "m2",
        "lee",
        "ann",
        "Do not file the return until the auditors have signed it.",
        :legal_advice,
      ),
      mail(
        "m3",
        "lee",
        "ann",
        "The break clause is weak and we would lose in court.",
        :legal_advice,
      ),
      Message {
        ..with_tag(
          mail("m4", "lee", "ann", "Pay nothing before the hearing.", :unsure),
          :legal_advice,
          "Refuse the increase",
        ),
        subject: "Refuse the increase",
      },
      Message { ..mail("m5", "ann", "bob", "Will do."), subject: "Fw: Refuse the increase" },
    ],
    [quoting("m4", "m5", "Refuse the increase")],
  )
  rulings = [
    ruling_on(:not_privileged, "m1", "Noon is fine"),
    Ruling { ..ruling(:legal_advice, "m1"), date: day("2026-02-01") },
    Ruling { ..ruling(:not_privileged, "m2"), date: day("2026-02-01") },
    ruling(:legal_advice, "m2"),
    ruling(:not_privileged, "m3"),
    ruling(:legal_advice, "m3"),
    ruling(:legal_advice, "m4"),
  ]
  expect printed_production(ruled(file, rulings)) == [
    `{"id":"m1","title":"","body":"Noon is fine. [REDACTED]"}`,
    `{"id":"m2","title":"","body":"Do not file the return until the auditors have signed it."}`,
    `{"id":"m5","title":"Fw: [REDACTED]","body":"Will do."}`,
  ]
}

test "a ruling is refused once its lawyer's role has ended" {
  var file = case_of([
    mail("m1", "lee", "ann", "The break clause is weak and we would lose in court.", :legal_advice),
  ])
  file.people[0].roles[0].until = day("2025-12-31")
  rulings = [
    Ruling { ..ruling(:legal_advice, "m1"), date: day("2025-12-31") },
    Ruling { ..ruling(:not_privileged, "m1"), date: day("2026-01-01") },
  ]
  expect screen(ruled(file, rulings)) fails :ruling_not_by_counsel(2, "lee")
}
