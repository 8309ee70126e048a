// Bodies with no words, or none but listed boilerplate, such as those of scans.
import /src/case_file { CaseFile, Message, Quote, Rules }
import /src/screening { screen }
import ./support/answers {
  actions, concerns, copy_of, covered_bodies, expect_log, printed_production, printed_proposals,
  waiver,
}
import ./support/random_cases { random_case, scans_case, stamped }
import ./support/samples {
  attaching, attachment, case_of, mail, on, quote, quoting, titled, with_tag,
}

test "an attachment with no text is never cleared" {
  message = mail("m1", "lee", "ann", "Two scans.")
  scans = [attachment("a1", "a1.pdf", ""), attachment("a2", "a2.pdf", "", :legal_advice)]
  file = case_of([attaching(message, scans)])
  expect actions(file) == [:produce, :review, :withhold]
  expect concerns(file)[1] == [:unreadable]
}

test "a scan is followed to an outsider by its link" {
  file = case_of(
    [
      attaching(mail("m1", "lee", "ann", "Hi"), [attachment("a1", "a1.pdf", "", :legal_advice)]),
      attaching(mail("m2", "ann", "sam", "Hi"), [attachment("a2", "a2.pdf", "")]),
    ],
    [quote("a1", "a2")],
  )
  expect concerns(file)[1] == [waiver("a1", "a2", "sam")]
}

// Returns a case in which Sam's a1 is linked to Ann's a2, which is a request to Lee.
fn passed_to_counsel(from_sam: Str, to_lee: Str) -> CaseFile {
  case_of(
    [
      attaching(mail("m1", "sam", "ann", "Signed copy attached."), [
        attachment("a1", "a1.pdf", from_sam),
      ]),
      on("2025-03-05", attaching(mail("m2", "ann", "lee", "Here it is."), [
        attachment("a2", "a2.pdf", to_lee, :advice_request),
      ])),
    ],
    [quote("a1", "a2")],
  )
}

test "a link between two scans is followed back to an outsider" {
  file = passed_to_counsel("", "")
  expect actions(file) == [:produce, :review, :produce, :review]
  expect concerns(file)[1] == [copy_of("a2"), waiver("a2", "a1", "sam"), :unreadable]
  expect concerns(file)[3] == [waiver("a2", "a1", "sam")]
  expect screen(file).proposals()[1].grounds.is_empty()
}

test "a link isn't followed back if either end has text, or is a message" {
  var file = passed_to_counsel("", "")
  match each(0..3) {
    0 => file = passed_to_counsel("Lease", "")
    1 => file = passed_to_counsel("", "Lease")
    else => {
      file.messages[0].body = ""
      file.quotes = [quote("m1", "a2")]
    }
  }

  expect actions(file)[3] == :withhold
}

test "a link from a scan doesn't make copies of the scans that it doesn't name" {
  file = case_of(
    [
      attaching(mail("m1", "lee", "ann", "Hi"), [attachment("a1", "a1.pdf", "", :legal_advice)]),
      attaching(mail("m2", "ann", "bob", "Hi"), [attachment("a2", "a2.pdf", "")]),
      attaching(mail("m3", "ann", "sam", "Hi"), [attachment("a3", "a3.pdf", "")]),
    ],
    [quote("a1", "a2")],
  )
  expect actions(file)[1] == :withhold and concerns(file)[5] == [:unreadable]
}

fn listing(text: Str, given: CaseFile) -> CaseFile {
  CaseFile { ..given, rules: Rules { ..given.rules, boilerplate: [text] } }
}

test "a stamped scan that's advice is withheld, though it has no name or a copy is under review" {
  var opinion_scan = attaching(mail("m1", "lee", "ann", "Hi"), [
    attachment("a1", "a1.pdf", "Scanned", :legal_advice),
  ])
  opinion_scan.attachments[0].name = each("", "opinion.pdf")
  passed_on =
    attaching(mail("m2", "ann", "bob", "Hi"), [attachment("a2", "a2.pdf", each("", "Scanned"))])
  link = each(quote("a1", "a2"), quote("a2", "a1"))
  file = listing("Scanned", case_of([opinion_scan, passed_on], [link]))
  expect actions(file) == [:produce, :withhold, :produce, :review]
  expect covered_bodies(file)[1] == "Scanned" and concerns(file)[3] == [copy_of("a1"), :unreadable]
}

test "a message that's only a signature is produced, unless a link starts from it" {
  messages = [mail("m1", "lee", "ann", "Lee Chen", none), mail("m2", "ann", "bob", "Lee Chen")]
  expect actions(listing("Lee Chen", case_of(messages))) == [:produce, :produce]
  expect actions(listing("Lee Chen", case_of(messages, [quote("m1", "m2")]))) == [:review, :review]
}

test "a link still carries listed words that are tagged as advice, though they're all of the body" {
  messages = [
    with_tag(mail("m1", "lee", "ann", "Approved", none), :legal_advice, "Approved"),
    mail("m2", "ann", "bob", "Go ahead.\n> Approved"),
  ]
  var file = listing("Approved", case_of(messages, [quote("m1", "m2")]))
  file.rules.shortest_copy_words = 2
  expect actions(file) == [:withhold, :redact]
}

const stamp = "Scanned with CamScanner"

// Adds advice that's in a subject, above a signature, and a linked rewording that an outsider had.
fn stamped_case(messages: [Message], link: Quote) -> CaseFile {
  reworded: List<Message> = [
    titled("Settle now, we would lose", mail("m4", "lee", "ann", "Lee Chen", :legal_advice)),
    mail("m5", "ann", "sam", "Our lawyer thinks we will not win."),
  ]
  links = [link, Quote { ..quote("m4", "m5"), reworded: "we will not win" }]
  var file = case_of(copy messages + reworded, links)
  file.rules.boilerplate = [stamp, "Lee Chen"]
  file
}

test "a linked copy of a text that's only boilerplate isn't produced, and nor is a stamped scan" {
  bills = [
    attachment("a3", "gas.pdf", stamp),
    attachment("a4", "water.pdf", "Amount due: 90\n{stamp}"),
  ]
  messages = [
    attaching(mail("m1", "lee", "ann", "See attached."), [
      attachment("a1", "opinion.pdf", stamp, :legal_advice),
    ]),
    attaching(mail("m2", "ann", "sam", "FYI"), [attachment("a2", "doc1.pdf", stamp)]),
    attaching(mail("m3", "ann", "bob", "Two bills."), bills),
    titled("Lunch at noon", mail("m6", "lee", "ann", "Lee Chen")),
  ]
  file = stamped_case(messages, quote("a1", "a2"))
  expect printed_production(file) == [
    `{"id":"m1","title":"","body":"See attached."}`,
    `{"id":"m2","title":"","body":"FYI"}`,
    `{"id":"m3","title":"","body":"Two bills."}`,
    `{"id":"a4","title":"water.pdf","body":"Amount due: 90\nScanned with CamScanner"}`,
    `{"id":"m6","title":"Lunch at noon","body":"Lee Chen"}`,
  ]

  proposals = screen(file).proposals()
  waived = proposals.filter(each => each.concerns.any(one => one is :possible_waiver(_)))
  expect waived.map(each => each.id) == ["a1", "a2", "m4", "m5"]
  expect proposals.filter(each => each.id == "a3")[0].concerns == [:unreadable]
}

test "a link between stamped scans is followed back, and one that isn't linked is withheld" {
  opinions = [
    attachment("a1", "opinion.pdf", stamp, :legal_advice),
    attachment("a2", "second note.pdf", stamp, :legal_advice),
  ]
  messages = [
    attaching(mail("m1", "lee", "ann", "See attached."), opinions),
    attaching(mail("m2", "ann", "sam", "FYI"), [attachment("a3", "doc1.pdf", stamp)]),
  ]
  expect_log(stamped_case(messages, quote("a3", "a1")), [
    `"a2","m1","2025-03-04","Lee Chen (counsel)","Ann Roy (client)","","","withheld","Confidential legal advice","[REDACTED]"`,
  ])
}

test "a stamp on a blank text lets nothing out, and hides no concern" (seed: u64) {
  for given in [random_case(seed), scans_case(seed)] {
    blank = CaseFile { ..given, quotes: given.quotes.filter(link => link.passage is none) }
    expected = screen(blank).proposals()
    for at, proposal in screen(stamped(seed, blank)).proposals() {
      expect (proposal.action == :produce) == (expected[at].action == :produce)
      expect proposal.action != :redact or expected[at].action == :redact
      expect proposal.grounds == expected[at].grounds and proposal.in_title == expected[at].in_title
      expect expected[at].concerns.all(concern => proposal.concerns.has(concern))
    }
  }
}

test "a tag on a blank document protects its title, and a scan that it doesn't protect is reviewed" {
  var file = case_of([
    mail("m1", "lee", "ann", "Lee Chen", :legal_advice),
    titled("Settle now", mail("m2", "lee", "ann", "Lee Chen", :legal_advice)),
    attaching(mail("m3", "lee", "ann", "See attached."), [
      attachment("a1", "opinion.pdf", "", :legal_advice),
      attachment("a2", "note.pdf", stamp, :legal_advice),
      attachment("a3", "gas.pdf", stamp),
      attachment("a4", "water.pdf", "✓"),
    ]),
  ])
  file.rules.boilerplate = ["Lee Chen", stamp]
  expect printed_proposals(file) == [
    `{"id":"m1","action":"produce","grounds":[],"concerns":[],"in_title":[],"in_body":[]}`,
    `{"id":"m2","action":"withhold","grounds":[{"ground":"legal_advice","source":"m2"}],"concerns":[],"in_title":[{"start":0,"end":10}],"in_body":[]}`,
    `{"id":"m3","action":"produce","grounds":[],"concerns":[],"in_title":[],"in_body":[]}`,
    `{"id":"a1","action":"withhold","grounds":[{"ground":"legal_advice","source":"a1"}],"concerns":[],"in_title":[{"start":0,"end":11}],"in_body":[{"start":0,"end":0}]}`,
    `{"id":"a2","action":"withhold","grounds":[{"ground":"legal_advice","source":"a2"}],"concerns":[],"in_title":[{"start":0,"end":8}],"in_body":[]}`,
    `{"id":"a3","action":"review","grounds":[],"concerns":[{"kind":"unreadable"}],"in_title":[],"in_body":[]}`,
    `{"id":"a4","action":"review","grounds":[],"concerns":[{"kind":"unreadable"}],"in_title":[],"in_body":[]}`,
  ]
}

test "a link that has a passage isn't followed back between stamped scans" {
  marked_up = attachment("a2", "Plan B marked up.pdf", stamp, :legal_advice)
  var file = case_of(
    [
      with_tag(mail("m1", "lee", "ann", "Do not sign", none), :legal_advice, "Do not sign"),
      mail("m2", "ann", "bob", "Hold the budget.\n> Do not sign"),
      attaching(mail("m3", "ann", "sam", "Our plan."), [attachment("a1", "Plan B.pdf", stamp)]),
      attaching(mail("m4", "lee", "ann", "See attached."), [marked_up]),
    ],
    [quote("m1", "m2"), quoting("a1", "a2", "Plan B")],
  )
  file.rules.boilerplate = ["Do not sign", stamp]
  expect printed_proposals(file) == [
    `{"id":"m1","action":"withhold","grounds":[{"ground":"legal_advice","source":"m1"}],"concerns":[],"in_title":[],"in_body":[{"start":0,"end":11}]}`,
    `{"id":"m2","action":"redact","grounds":[{"ground":"legal_advice","source":"m1"}],"concerns":[],"in_title":[],"in_body":[{"start":19,"end":30}]}`,
    `{"id":"m3","action":"produce","grounds":[],"concerns":[],"in_title":[],"in_body":[]}`,
    `{"id":"a1","action":"review","grounds":[],"concerns":[{"kind":"unreadable"}],"in_title":[],"in_body":[]}`,
    `{"id":"m4","action":"produce","grounds":[],"concerns":[],"in_title":[],"in_body":[]}`,
    `{"id":"a2","action":"withhold","grounds":[{"ground":"legal_advice","source":"a2"}],"concerns":[],"in_title":[{"start":0,"end":20}],"in_body":[]}`,
  ]
}
