// The owner's own cases for faults that they reported, with the exact output that each has to give.
import ./case_file { Attachment, CaseFile, Message, Quote, Tag }
import ./screening { screen }
import ./tests/support/answers { expect_log, printed_production, printed_proposals }
import ./tests/support/samples {
  attaching, attachment, case_of, coincidence_everywhere, mail, quote, titled, with_tag,
}

fn with_tagged_subject(id: Str, subject: Str, body: Str) -> Message {
  with_tag(titled(subject, mail(id, "lee", "ann", body, none)), :legal_advice, subject)
}

test "a tag on a subject or a file name leaves the body in doubt" {
  advice = "The break clause is weak and we would lose in court. Settle for anything under $40,000."
  memo = Attachment {
    id: "a1",
    name: "Why we fail.docx",
    text: "Their surveyor is the better witness.",
    tags: [Tag { purpose: :legal_advice, passage: "Why we fail" }],
  }

  picked_over = with_tagged_subject("m3", "Stop paying", "Noon is fine. Withhold the May rent.")
  file = case_of([
    with_tagged_subject("m1", "Settle now", "I have read the lease. {advice}"),
    with_tagged_subject("m2", "Admit nothing", "Admit nothing, since your notice was served late."),
    with_tag(picked_over, :legal_advice, "Withhold the May rent."),
    titled("RE: Do not sign yet", with_tagged_subject("m4", "Do not sign yet", "")),
    Message { ..mail("m5", "lee", "ann", "See attached."), attachments: [memo] },
  ])
  expect printed_proposals(file) == [
    `{"id":"m1","action":"review","grounds":[{"ground":"legal_advice","source":"m1"}],"concerns":[{"kind":"doubtful","reason":"untagged"}],"in_title":[{"start":0,"end":10}],"in_body":[{"start":0,"end":110}]}`,
    `{"id":"m2","action":"review","grounds":[{"ground":"legal_advice","source":"m2"}],"concerns":[{"kind":"doubtful","reason":"untagged"}],"in_title":[{"start":0,"end":13}],"in_body":[{"start":0,"end":49}]}`,
    `{"id":"m3","action":"redact","grounds":[{"ground":"legal_advice","source":"m3"}],"concerns":[],"in_title":[{"start":0,"end":11}],"in_body":[{"start":14,"end":36}]}`,
    `{"id":"m4","action":"redact","grounds":[{"ground":"legal_advice","source":"m4"}],"concerns":[],"in_title":[{"start":4,"end":19}],"in_body":[]}`,
    `{"id":"m5","action":"produce","grounds":[],"concerns":[],"in_title":[],"in_body":[]}`,
    `{"id":"a1","action":"review","grounds":[{"ground":"legal_advice","source":"a1"}],"concerns":[{"kind":"doubtful","reason":"untagged"}],"in_title":[{"start":0,"end":12}],"in_body":[{"start":0,"end":37}]}`,
  ]
}

const stamp = "Scanned with CamScanner"

// Adds advice that's in a subject, above a signature, and a linked rewording that an outsider had.
fn stamped_case(messages: [Message], link: Quote) -> CaseFile {
  reworded: List<Message> = [
    titled("Settle now, we would lose", mail("m4", "lee", "ann", "Lee Chen", :legal_advice)),
    mail("m5", "ann", "sam", "Our lawyer thinks we will not win."),
  ]
  links = [link, Quote { ..quote("m4", "m5"), reworded: "we will not win" }]
  var file = case_of(copy messages + reworded, links)
  file.rules.boilerplate = [stamp, "Lee Chen"]
  file
}

test "a linked copy of a text that's only boilerplate isn't produced, and nor is a stamped scan" {
  bills = [
    attachment("a3", "gas.pdf", stamp),
    attachment("a4", "water.pdf", "Amount due: 90\n{stamp}"),
  ]
  messages = [
    attaching(mail("m1", "lee", "ann", "See attached."), [
      attachment("a1", "opinion.pdf", stamp, :legal_advice),
    ]),
    attaching(mail("m2", "ann", "sam", "FYI"), [attachment("a2", "doc1.pdf", stamp)]),
    attaching(mail("m3", "ann", "bob", "Two bills."), bills),
    titled("Lunch at noon", mail("m6", "lee", "ann", "Lee Chen")),
  ]
  file = stamped_case(messages, quote("a1", "a2"))
  expect printed_production(file) == [
    `{"id":"m1","title":"","body":"See attached."}`,
    `{"id":"m2","title":"","body":"FYI"}`,
    `{"id":"m3","title":"","body":"Two bills."}`,
    `{"id":"a4","title":"water.pdf","body":"Amount due: 90\nScanned with CamScanner"}`,
    `{"id":"m6","title":"Lunch at noon","body":"Lee Chen"}`,
  ]

  proposals = screen(file).proposals()
  waived = proposals.filter(each => each.concerns.any(one => one is :possible_waiver(_)))
  expect waived.map(each => each.id) == ["a1", "a2", "m4", "m5"]
  expect proposals.filter(each => each.id == "a3")[0].concerns == [:unreadable]
}

test "a link between stamped scans is followed back, and one that isn't linked is withheld" {
  opinions = [
    attachment("a1", "opinion.pdf", stamp, :legal_advice),
    attachment("a2", "second note.pdf", stamp, :legal_advice),
  ]
  messages = [
    attaching(mail("m1", "lee", "ann", "See attached."), opinions),
    attaching(mail("m2", "ann", "sam", "FYI"), [attachment("a3", "doc1.pdf", stamp)]),
  ]
  expect_log(stamped_case(messages, quote("a3", "a1")), [
    `"a2","m1","2025-03-04","Lee Chen (counsel)","Ann Roy (client)","","","withheld","Confidential legal advice","[REDACTED]"`,
  ])
}

test "the log covers advice that's only a subject, in the subject of a reply too" {
  file = case_of([
    titled("Settle now, we would lose in court (EOM)", mail("m1", "lee", "ann", "", :legal_advice)),
    titled("Re: Settle now, we would lose in court", request("m2", "Why ever not, may I ask?")),
    titled("Days in court", request("m3", "How long might a trial take?")),
  ])
  expect_log(file, [
    `"m1","","2025-03-04","Lee Chen (counsel)","Ann Roy (client)","","","withheld","Confidential legal advice","[REDACTED]"`,
    `m2,,2025-03-04,Ann Roy (client),Lee Chen (counsel),,,withheld,Confidential request for legal advice,Re: [REDACTED]`,
    `m3,,2025-03-04,Ann Roy (client),Lee Chen (counsel),,,withheld,Confidential request for legal advice,Days in court`,
  ])
}

fn request(id: Str, body: Str) -> Message { mail(id, "ann", "lee", body, :advice_request) }

test "the log covers a short body or passage, whatever the rules and rulings say" {
  answer = "Turn it down.\n> Shall we take their offer?"
  messages = [
    titled("Lease", mail("m1", "lee", "ann", "Do not sign.", :legal_advice)),
    titled("Re: Do not sign", request("m2", "Why ever not, may I ask?")),
    titled("Offer", request("m3", "Shall we take their offer?")),
    titled("Turn it down", mail("m4", "lee", "ann", answer, :legal_advice)),
  ]
  var file = case_of(messages, [quote("m3", "m4")])
  file.rules.shortest_copy_words = 4
  file.rulings = [coincidence_everywhere("do not sign")]
  expect_log(file, [
    `m1,,2025-03-04,Lee Chen (counsel),Ann Roy (client),,,withheld,Confidential legal advice,Lease`,
    `m2,,2025-03-04,Ann Roy (client),Lee Chen (counsel),,,withheld,Confidential request for legal advice,Re: [REDACTED]`,
    `m3,,2025-03-04,Ann Roy (client),Lee Chen (counsel),,,withheld,Confidential request for legal advice,Offer`,
    `"m4","","2025-03-04","Lee Chen (counsel)","Ann Roy (client)","","","withheld","Confidential legal advice; Confidential request for legal advice quoted from m3","[REDACTED]"`,
  ])
}

test "a list is still a copy with other bullets, and an emoji is still a word" {
  points =
    "Our advice:\n○ Do not sign\n○ Withhold the rent\n○ Settle under $40,000\n○ Admit nothing"
  steps = "Next steps:\n- Serve notice\n- Keep records\n- Say little"
  file = case_of([
    mail("m1", "lee", "ann", points, :legal_advice),
    mail("m2", "ann", "sam", points.replace("○", "*")),
    mail("m3", "lee", "ann", steps, :legal_advice),
    mail("m4", "ann", "bob", "Next steps:\n➢ Serve notice\n► Keep records\n✓ Say little"),
    mail("m5", "lee", "ann", "❌", :legal_advice),
    mail("m6", "ann", "bob", "Lee says ❌"),
  ])
  expect printed_proposals(file) == [
    `{"id":"m1","action":"review","grounds":[{"ground":"legal_advice","source":"m1"}],"concerns":[{"kind":"possible_waiver","source":"m1","disclosed_in":"m2","outsiders":["sam"]}],"in_title":[],"in_body":[{"start":0,"end":92}]}`,
    `{"id":"m2","action":"review","grounds":[],"concerns":[{"kind":"possible_copy","source":"m1"},{"kind":"possible_waiver","source":"m1","disclosed_in":"m2","outsiders":["sam"]}],"in_title":[],"in_body":[{"start":0,"end":84}]}`,
    `{"id":"m3","action":"withhold","grounds":[{"ground":"legal_advice","source":"m3"}],"concerns":[],"in_title":[],"in_body":[{"start":0,"end":54}]}`,
    `{"id":"m4","action":"review","grounds":[],"concerns":[{"kind":"possible_copy","source":"m3"}],"in_title":[],"in_body":[{"start":0,"end":60}]}`,
    `{"id":"m5","action":"withhold","grounds":[{"ground":"legal_advice","source":"m5"}],"concerns":[],"in_title":[],"in_body":[{"start":0,"end":3}]}`,
    `{"id":"m6","action":"review","grounds":[],"concerns":[{"kind":"possible_copy","source":"m5"}],"in_title":[],"in_body":[{"start":9,"end":12}]}`,
  ]
}
