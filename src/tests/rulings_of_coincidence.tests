// A match that's ruled a coincidence isn't a copy, though a link to the same words still makes one.
import /src/case_file { Quote, Ruling }
import ./support/answers { actions, concerns, copy_of, covered_bodies, printed_proposals }
import ./support/samples {
  case_of, coincidence_everywhere, mail, quote, quoting, ruled, ruling_on, wait, weak, with_tag,
}

const stock = "Please let me know if you have any questions."

test "a match is ignored only if all its words are ruled a coincidence, and a link never is" {
  file = case_of(
    [
      mail("m1", "lee", "ann", "{weak} {stock}", :legal_advice),
      mail("m2", "sam", "ann", "Invoice attached. {stock}"),
      mail("m3", "ann", "bob", "in court. Please let me know if you"),
      mail("m4", "ann", "bob", "See this.\n> {stock}"),
    ],
    [quoting("m1", "m4", stock)],
  )
  settled = ruled(
    file,
    each(
      [coincidence_everywhere(stock)],
      [
        coincidence_everywhere("Please let me know"),
        ruling_on(:coincidence, "m2", "if you have any questions"),
      ],
    ),
  )
  expect actions(settled) == [:withhold, :produce, :review, :redact]
  expect covered_bodies(settled)[2..] == ["[REDACTED]", "See this.\n> [REDACTED]"]
}

test "a coincidence in one document says nothing of another" {
  file = case_of([
    mail("m1", "lee", "ann", "Yes.", :legal_advice),
    mail("m2", "sam", "ann", "Yes, Friday suits me."),
    mail("m3", "ann", "bob", "Lee said yes."),
  ])
  expect concerns(ruled(file, [ruling_on(:coincidence, "m2", "Yes")])) == [[], [], [copy_of("m1")]]
}

test "a run that straddles passages is ignored whole, or not at all" {
  advice = with_tag(mail("m1", "lee", "ann", "{weak} {wait}", :legal_advice), :advice_request, wait)
  run = "would lose in court. Do not file the"
  file = case_of([advice, mail("m2", "ann", "bob", run)])
  expect actions(ruled(file, [coincidence_everywhere(run)])) == [:withhold, :produce]
  expect covered_bodies(ruled(file, [coincidence_everywhere("would lose in court")]))[1]
    == "[REDACTED]"
}

test "a link from a match that's ignored gives no piece" {
  file = case_of(
    [
      mail("m1", "lee", "ann", "{weak} {stock}", :legal_advice),
      mail("m2", "sam", "ann", "Invoice attached. {stock}"),
      mail("m3", "ann", "sam", "None.\n> if you have any questions"),
    ],
    [quoting("m2", "m3", "if you have any questions")],
  )
  expect actions(file) == [:review, :review, :review]
  expect actions(ruled(file, [coincidence_everywhere(stock)])) == [:withhold, :produce, :produce]
}

test "a link still makes a piece of words that are ruled a coincidence, if they're a copy anyway" {
  chain = [quote("m1", "m2"), quote("m2", "m3"), quoting("m3", "m4", "have any questions")]
  pasted = chain[1..]
  (links, rulings): ([Quote], List<Ruling>) = each(
    (chain[..], [coincidence_everywhere(stock)]),
    (pasted, [ruling_on(:coincidence, "m1", stock), ruling_on(:coincidence, "m3", stock)]),
  )
  file = case_of(
    [
      mail("m1", "lee", "ann", stock, :legal_advice),
      mail("m2", "ann", "bob", stock),
      mail("m3", "bob", "ann", stock),
      mail("m4", "ann", "bob", "have any questions"),
      mail("m5", "ann", "bob", "Do we have any questions?"),
    ],
    links,
  )
  expect concerns(ruled(file, rulings))[4] == [copy_of("m1")]
}

test "a piece counts in full, though a shorter piece in it is ruled a coincidence" {
  advice = mail("m1", "lee", "ann", "Do not sign the lease, as {weak}", :legal_advice)
  file = case_of(
    [
      with_tag(with_tag(advice, :legal_advice, "Do not sign"), :legal_advice, "the lease"),
      mail("m2", "ann", "bob", "She said do not sign the lease."),
      mail("m3", "bob", "ann", "> She said do not sign the lease."),
      mail("m4", "ann", "bob", "Do not sign the lease today."),
    ],
    [each(quoting("m1", "m3", "Do not sign the lease"), quote("m2", "m3"))],
  )
  expect covered_bodies(ruled(file, [ruling_on(:coincidence, "m4", "the lease")]))[3]
    == "[REDACTED] today."
}

test "links that quote the same words from advice and from a paste of it each give their piece" {
  quoted = "know if you have any questions"
  links: List<Quote> = [quoting("m1", "m3", quoted), quoting("m2", "m3", quoted)]
  var file = case_of(
    [
      mail("m1", "lee", "ann", "{weak} {stock}", :legal_advice),
      mail("m2", "ann", "bob", "{weak} {stock}"),
      mail("m3", "ann", "bob", quoted),
      mail("m4", "ann", "bob", "I {quoted}, and know if you have none."),
    ],
    each(links, links.reversed()),
  )
  if each(false, true) { file.messages.swap(0, 1) }
  expect covered_bodies(ruled(file, [coincidence_everywhere(stock)]))[3]
    == "I [REDACTED] and [REDACTED] none."
}

test "a link from a match that's ignored doesn't stand in for one from the same words that count" {
  quoted = "have any questions"
  counted = each("m2", "m3")
  links: List<Quote> = [quoting(counted, "m5", quoted), quoting("m4", "m5", quoted)]
  var file =
    case_of([mail("m1", "lee", "ann", stock, :legal_advice)], each(links, links.reversed()))
  for id in each(["m2", "m3", "m4"], ["m4", "m3", "m2"]) {
    file.messages.push(mail(id, "ann", "bob", stock))
  }

  file.messages += [mail("m5", "ann", "bob", quoted), mail("m6", "ann", "bob", quoted)]
  file.quotes.push(quote("m2", "m3"))
  rulings = [ruling_on(:coincidence, "m3", stock), ruling_on(:coincidence, "m4", stock)]
  expect concerns(ruled(file, rulings))[5] == [copy_of("m1")]
}

test "a straddling run that counts gives pieces, though the run beside it is ignored" {
  ending = "is weak and we would lose in court."
  file = case_of(
    [
      with_tag(mail("m1", "lee", "ann", "{weak} {wait}", :legal_advice), :advice_request, wait),
      mail("m2", "ann", "bob", "{ending} Do"),
      mail("m3", "ann", "bob", "we would lose"),
      mail("m4", "ann", "bob", "So we would lose."),
    ],
    [quoting("m2", "m3", "we would lose")],
  )
  expect concerns(ruled(file, [coincidence_everywhere(ending)]))[3] == [copy_of("m1")]
}

test "a coincidence sets aside only the matches that it names whole" {
  file = case_of(
    [
      mail("m1", "lee", "ann", "{weak} {stock}", :legal_advice),
      mail("m2", "sam", "ann", "Invoice attached. {stock}"),
      mail("m3", "ann", "bob", "in court. Please let me know if you"),
      mail("m4", "ann", "bob", "See this.\n> {stock}"),
      mail("m5", "lee", "ann", "Yes.", :legal_advice),
      mail("m6", "sam", "ann", "Yes, Friday suits me."),
      mail("m7", "ann", "bob", "Lee said yes."),
    ],
    [quoting("m1", "m4", stock)],
  )
  rulings = [coincidence_everywhere(stock), ruling_on(:coincidence, "m6", "Yes")]
  expect printed_proposals(ruled(file, rulings)) == [
    `{"id":"m1","action":"withhold","grounds":[{"ground":"legal_advice","source":"m1"}],"concerns":[],"in_title":[],"in_body":[{"start":0,"end":98}]}`,
    `{"id":"m2","action":"produce","grounds":[],"concerns":[],"in_title":[],"in_body":[]}`,
    `{"id":"m3","action":"review","grounds":[],"concerns":[{"kind":"possible_copy","source":"m1"}],"in_title":[],"in_body":[{"start":0,"end":35}]}`,
    `{"id":"m4","action":"redact","grounds":[{"ground":"legal_advice","source":"m1"}],"concerns":[],"in_title":[],"in_body":[{"start":12,"end":57}]}`,
    `{"id":"m5","action":"withhold","grounds":[{"ground":"legal_advice","source":"m5"}],"concerns":[],"in_title":[],"in_body":[{"start":0,"end":4}]}`,
    `{"id":"m6","action":"produce","grounds":[],"concerns":[],"in_title":[],"in_body":[]}`,
    `{"id":"m7","action":"review","grounds":[],"concerns":[{"kind":"possible_copy","source":"m5"}],"in_title":[],"in_body":[{"start":9,"end":13}]}`,
  ]
}

test "to set aside the wording that threads share still leaves a copy of one request to be found" {
  wrote = "Ann Roy <ann@example.com> wrote:"
  lease = "Hi Lee,\nCan we end the lease before the rent doubles?"
  audit = "Hi Lee,\nMust we file the return before the audit ends?"
  on_lease = "No, the break clause is weak.\nOn 04 Mar 2025 at 9:15, {wrote}\n{lease}"
  on_audit = "Wait until the auditors sign.\nOn 04 Mar 2025 at 11:40, {wrote}\n{audit}"
  file = case_of(
    [
      mail("a1", "ann", "lee", lease, :advice_request),
      mail("a2", "lee", "ann", on_lease, :legal_advice),
      mail("b1", "ann", "lee", audit, :advice_request),
      mail("b2", "lee", "ann", on_audit, :legal_advice),
      mail("c1", "bob", "sam", "{wrote}\nHi Lee,\nLunch at noon?"),
      mail("c2", "bob", "sam", "She asked: must we file the return before the audit ends?"),
    ],
    [quote("a1", "a2"), quote("b1", "b2")],
  )
  expect printed_proposals(ruled(file, [coincidence_everywhere("{wrote} Hi Lee")])) == [
    `{"id":"a1","action":"withhold","grounds":[{"ground":"advice_request","source":"a1"}],"concerns":[],"in_title":[],"in_body":[{"start":0,"end":53}]}`,
    `{"id":"a2","action":"withhold","grounds":[{"ground":"legal_advice","source":"a2"},{"ground":"advice_request","source":"a1"}],"concerns":[],"in_title":[],"in_body":[{"start":0,"end":140}]}`,
    `{"id":"b1","action":"review","grounds":[{"ground":"advice_request","source":"b1"}],"concerns":[{"kind":"possible_waiver","source":"b1","disclosed_in":"c2","outsiders":["sam"]}],"in_title":[],"in_body":[{"start":0,"end":54}]}`,
    `{"id":"b2","action":"review","grounds":[{"ground":"legal_advice","source":"b2"},{"ground":"advice_request","source":"b1"}],"concerns":[{"kind":"possible_waiver","source":"b1","disclosed_in":"c2","outsiders":["sam"]}],"in_title":[],"in_body":[{"start":0,"end":142}]}`,
    `{"id":"c1","action":"produce","grounds":[],"concerns":[],"in_title":[],"in_body":[]}`,
    `{"id":"c2","action":"review","grounds":[],"concerns":[{"kind":"possible_copy","source":"b1"},{"kind":"possible_waiver","source":"b1","disclosed_in":"c2","outsiders":["sam"]}],"in_title":[],"in_body":[{"start":11,"end":57}]}`,
  ]
}
