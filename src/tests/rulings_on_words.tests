// Rulings that protect or release words, and which of them wins where they meet.
import /src/case_file { Finding, Message, Ruling }
import /src/covering { cover }
import /src/proposals { Basis, Doubtful }
import /src/screening { screen }
import ./support/answers {
  actions, concerns, copy_of, covered_bodies, printed_production, printed_proposals,
}
import ./support/samples {
  attaching, attachment, case_of, day, mail, quote, quoting, ruled, ruling, ruling_on, wait, weak,
  with_tag,
}

test "a ruling protects words whatever the tags say, and whoever was on the message" {
  file = case_of(
    [
      mail("m1", each("lee", "bob"), "ann", "{weak} Settle now.", each(none, :business, :unsure)),
      mail("m2", "ann", "bob", "Hold the budget.\n> Settle now."),
    ],
    [quoting("m1", "m2", "Settle now.")],
  )
  settled = ruled(file, [ruling(:advice_request, "m1")])
  expect actions(settled) == [:withhold, :redact]
  expect screen(settled).proposals()[1].grounds == [Basis { ground: :advice_request, source: "m1" }]
}

test "words that no ruling names are judged as before" {
  file = case_of([mail("m1", "ann", "lee", "Noon is fine. Can we sue the agent?", none)])
  expect concerns(ruled(file, [ruling_on(:advice_request, "m1", "Can we sue the agent?")]))
    == [[:doubtful(Doubtful { reason: :untagged })]]
}

test "a ruling on a whole document is about its passages, and what a tag on it would cover" {
  body = "As regards lunch, yes. Sue.\n> Sales are up.\nLee Chen"
  var message = Message { ..mail("m2", "lee", "ann", body), subject: "Re: Refuse it" }
  message = with_tag(with_tag(message, :unsure, "Refuse it"), :personal, "yes")
  var file = case_of([mail("m1", "ann", "lee", "Sales are up."), message], [quote("m1", "m2")])
  file.rules.boilerplate = ["Regards", "Lee Chen"]
  protected = screen(ruled(file, [ruling(:legal_advice, "m2")])).proposals()[1]
  expect protected.action == :redact
  expect cover(message.subject, protected.in_title) == "Re: [REDACTED]"
  expect cover(body, protected.in_body) == "[REDACTED]\n> Sales are up.\nLee Chen"
  expect actions(ruled(file, [ruling(:not_privileged, "m2")])) == [:produce, :produce]
}

test "to release one passage releases its copies, but no copy of another" {
  file = case_of([
    mail("m1", "lee", "ann", weak, :legal_advice),
    mail("m2", "lee", "ann", wait, :legal_advice),
    mail("m3", "ann", "sam", "FYI: {weak}"),
    mail("m4", "ann", "bob", "{weak} Also: {wait}"),
    mail("m5", "ann", "lee", "Lee wrote: {wait}", none),
  ])
  released = ruled(file, [ruling(:not_privileged, "m1"), ruling(:not_privileged, "m5")])
  expect actions(released) == [:produce, :withhold, :produce, :review, :review]
  expect concerns(released)[3..] == [[copy_of("m2")], [copy_of("m2")]]
  expect covered_bodies(released)[3..] == ["{weak} Also: [REDACTED]", "Lee wrote: [REDACTED]"]
}

fn later(take earlier: Ruling) -> Ruling { Ruling { ..earlier, date: day("2026-02-01") } }

test "a ruling with a passage wins, then the later date, and then the later in the list" {
  file = case_of([mail("m1", "lee", "ann", "Noon is fine. Settle.", none)])
  (advice, release) = (ruling(:legal_advice, "m1"), ruling(:not_privileged, "m1"))
  noon = ruling_on(:not_privileged, "m1", "Noon is fine")
  expect covered_bodies(ruled(file, [noon, later(advice)])) == ["Noon is fine. [REDACTED]"]
  expect actions(ruled(file, [later(release), advice])) == [:produce]
  expect actions(ruled(file, [release, advice])) == [:withhold]
  expect actions(ruled(file, [advice, release])) == [:produce]
  expect covered_bodies(ruled(file, [later(noon), ruling_on(:legal_advice, "m1", "fine. Settle")]))
    == ["Noon is fine. [REDACTED]"]
}

test "only a ruling on the whole of a scan settles that it's unreadable" {
  scan = attachment("a1", "plan.pdf", "")
  file = case_of([attaching(mail("m1", "ann", "bob", "A file."), [scan])])
  expect actions(ruled(file, [ruling(:not_privileged, "a1")])) == [:produce, :produce]
  expect actions(ruled(file, [ruling(:legal_advice, "a1")])) == [:produce, :withhold]
  finding: Finding = each(:not_privileged, :legal_advice)
  expect concerns(ruled(file, [ruling_on(finding, "a1", "plan")])) == [[], [:unreadable]]
}

test "a ruling that's wholly overruled makes no piece, and nor does one that releases words" {
  file = case_of([
    mail("m1", "lee", "ann", weak, :legal_advice),
    mail("m2", "ann", "bob", weak),
    mail("m3", "ann", "bob", "Is there a break clause?"),
  ])
  advice = ruling_on(:legal_advice, "m2", "break clause")
  release = ruling_on(:not_privileged, "m2", "break clause")
  expect concerns(ruled(file, [release, advice]))[2] == [copy_of("m1")]
  expect screen(ruled(file, each([advice, release], [release, release]))).proposals()
    == screen(file).proposals()
}

test "rulings protect words, which are then sought and followed" {
  file = case_of(
    [
      mail(
        "m1",
        "lee",
        "ann",
        "I have read the lease. The break clause is weak and we would lose in court. Settle for anything under $40,000.",
        none,
      ),
      mail("m2", "ann", "bob", "Bob, hold the budget.\n> Settle for anything under $40,000."),
      mail("m3", "ann", "bob", "Lunch is at one. Lee thinks our notice was late."),
      mail("m4", "bob", "sam", "Lee thinks our notice was late, sadly."),
      mail("m5", "ann", "lee", "Noon is fine. Can we sue the agent?", none),
    ],
    [quoting("m1", "m2", "Settle for anything under $40,000.")],
  )
  rulings = [
    ruling(:legal_advice, "m1"),
    ruling_on(:legal_advice, "m3", "Lee thinks our notice was late"),
    ruling_on(:advice_request, "m5", "Can we sue the agent?"),
  ]
  expect printed_proposals(ruled(file, rulings)) == [
    `{"id":"m1","action":"withhold","grounds":[{"ground":"legal_advice","source":"m1"}],"concerns":[],"in_title":[],"in_body":[{"start":0,"end":110}]}`,
    `{"id":"m2","action":"redact","grounds":[{"ground":"legal_advice","source":"m1"}],"concerns":[],"in_title":[],"in_body":[{"start":24,"end":58}]}`,
    `{"id":"m3","action":"review","grounds":[{"ground":"legal_advice","source":"m3"}],"concerns":[{"kind":"possible_waiver","source":"m3","disclosed_in":"m4","outsiders":["sam"]}],"in_title":[],"in_body":[{"start":17,"end":48}]}`,
    `{"id":"m4","action":"review","grounds":[],"concerns":[{"kind":"possible_copy","source":"m3"},{"kind":"possible_waiver","source":"m3","disclosed_in":"m4","outsiders":["sam"]}],"in_title":[],"in_body":[{"start":0,"end":31}]}`,
    `{"id":"m5","action":"review","grounds":[{"ground":"advice_request","source":"m5"}],"concerns":[{"kind":"doubtful","reason":"untagged"}],"in_title":[],"in_body":[{"start":0,"end":35}]}`,
  ]
}

test "a release frees copies of its own passage only" {
  file = case_of([
    mail("m1", "lee", "ann", weak, :legal_advice),
    mail("m2", "lee", "ann", wait, :legal_advice),
    mail("m3", "ann", "sam", "FYI: {weak}"),
    mail("m4", "ann", "bob", "{weak} Also: {wait}"),
    mail("m5", "ann", "lee", "Lee wrote: {wait}", none),
  ])
  rulings = [ruling(:not_privileged, "m1"), ruling(:not_privileged, "m5")]
  expect printed_proposals(ruled(file, rulings)) == [
    `{"id":"m1","action":"produce","grounds":[],"concerns":[],"in_title":[],"in_body":[]}`,
    `{"id":"m2","action":"withhold","grounds":[{"ground":"legal_advice","source":"m2"}],"concerns":[],"in_title":[],"in_body":[{"start":0,"end":57}]}`,
    `{"id":"m3","action":"produce","grounds":[],"concerns":[],"in_title":[],"in_body":[]}`,
    `{"id":"m4","action":"review","grounds":[],"concerns":[{"kind":"possible_copy","source":"m2"}],"in_title":[],"in_body":[{"start":59,"end":116}]}`,
    `{"id":"m5","action":"review","grounds":[],"concerns":[{"kind":"possible_copy","source":"m2"}],"in_title":[],"in_body":[{"start":11,"end":68}]}`,
  ]
}

test "the production follows the ruling that prevails" {
  file = case_of(
    [
      mail("m1", "lee", "ann", "Noon is fine. Settle for anything under $40,000.", none),
      mail("m2", "lee", "ann", wait, :legal_advice),
      mail("m3", "lee", "ann", weak, :legal_advice),
      Message {
        ..with_tag(
          mail("m4", "lee", "ann", "Pay nothing before the hearing.", :unsure),
          :legal_advice,
          "Refuse the increase",
        ),
        subject: "Refuse the increase",
      },
      Message { ..mail("m5", "ann", "bob", "Will do."), subject: "Fw: Refuse the increase" },
    ],
    [quoting("m4", "m5", "Refuse the increase")],
  )
  rulings = [
    ruling_on(:not_privileged, "m1", "Noon is fine"),
    Ruling { ..ruling(:legal_advice, "m1"), date: day("2026-02-01") },
    Ruling { ..ruling(:not_privileged, "m2"), date: day("2026-02-01") },
    ruling(:legal_advice, "m2"),
    ruling(:not_privileged, "m3"),
    ruling(:legal_advice, "m3"),
    ruling(:legal_advice, "m4"),
  ]
  expect printed_production(ruled(file, rulings)) == [
    `{"id":"m1","title":"","body":"Noon is fine. [REDACTED]"}`,
    `{"id":"m2","title":"","body":"Do not file the return until the auditors have signed it."}`,
    `{"id":"m5","title":"Fw: [REDACTED]","body":"Will do."}`,
  ]
}
