// What each kind of ruling settles, and what it leaves open.
import ./case_file { Finding, Message, Quote, Ruling }
import ./covering { cover }
import ./proposals { Action, Basis, Doubtful }
import ./screening { screen }
import ./tests/support/answers { actions, concerns, copy_of, covered_bodies, waiver }
import ./tests/support/samples {
  attaching, attachment, case_of, coincidence_everywhere, confirming, day, mail, on, quote, quoting,
  ruled, ruling, ruling_on, with_tag,
}

const weak = "The break clause is weak and we would lose in court."
const wait = "Do not file the return until the auditors have signed it."

test "a ruling of no waiver leaves other disclosures and other concerns open" {
  file = case_of(
    [
      mail("m1", "lee", "ann", weak, :legal_advice),
      mail("m2", "ann", "sam", "FYI: {weak}"),
      on("2025-07-01", mail("m3", "ann", "dan", "FYI: {weak}")),
      Message { ..mail("m4", "lee", "ann", wait, :legal_advice), to: ["ann", "sam"] },
    ],
    [quote("m1", "m2"), quote("m1", "m3")],
  )
  partly = ruled(file, [ruling(:no_waiver, "m2"), ruling(:no_waiver, "m4")])
  later = waiver("m1", "m3", "dan")
  expect concerns(partly)
    == [[later], [later], [later], [:doubtful(Doubtful { reason: :outsider_present })]]
  expect actions(ruled(partly, [ruling(:no_waiver, "m3")]))
    == [:withhold, :redact, :redact, :review]
}

test "a message and its attachment are two disclosures" {
  file = case_of([
    mail("m1", "lee", "ann", weak, :legal_advice),
    attaching(mail("m2", "ann", "sam", weak), [attachment("a2", "memo", weak)]),
  ])
  (excused, left) = each(("m2", "a2"), ("a2", "m2"))
  open = waiver("m1", left, "sam")
  expect concerns(ruled(file, [ruling(:no_waiver, excused)]))
    == [[open], [copy_of("m1"), open], [copy_of("m1"), open]]
}

test "a ruling protects words whatever the tags say, and whoever was on the message" {
  file = case_of(
    [
      mail("m1", each("lee", "bob"), "ann", "{weak} Settle now.", each(none, :business, :unsure)),
      mail("m2", "ann", "bob", "Hold the budget.\n> Settle now."),
    ],
    [quoting("m1", "m2", "Settle now.")],
  )
  settled = ruled(file, [ruling(:advice_request, "m1")])
  expect actions(settled) == [:withhold, :redact]
  expect screen(settled).proposals()[1].grounds == [Basis { ground: :advice_request, source: "m1" }]
}

test "an outsider's having words that are ruled advice is still a possible waiver" {
  file = ruled(case_of([mail("m1", "lee", "sam", weak)]), [ruling(:legal_advice, "m1")])
  expect concerns(file) == [[waiver("m1", "m1", "sam")]]
  expect actions(ruled(file, [ruling(:no_waiver, "m1")])) == [:withhold]
}

test "words that no ruling names are judged as before" {
  file = case_of([mail("m1", "ann", "lee", "Noon is fine. Can we sue the agent?", none)])
  expect concerns(ruled(file, [ruling_on(:advice_request, "m1", "Can we sue the agent?")]))
    == [[:doubtful(Doubtful { reason: :untagged })]]
}

test "a ruling on a whole document is about its passages, and what a tag on it would cover" {
  body = "As regards lunch, yes. Sue.\n> Sales are up.\nLee Chen"
  var message = Message { ..mail("m2", "lee", "ann", body), subject: "Re: Refuse it" }
  message = with_tag(with_tag(message, :unsure, "Refuse it"), :personal, "yes")
  var file = case_of([mail("m1", "ann", "lee", "Sales are up."), message], [quote("m1", "m2")])
  file.rules.boilerplate = ["Regards", "Lee Chen"]
  protected = screen(ruled(file, [ruling(:legal_advice, "m2")])).proposals()[1]
  expect protected.action == :redact
  expect cover(message.subject, protected.in_title) == "Re: [REDACTED]"
  expect cover(body, protected.in_body) == "[REDACTED]\n> Sales are up.\nLee Chen"
  expect actions(ruled(file, [ruling(:not_privileged, "m2")])) == [:produce, :produce]
}

test "to release one passage releases its copies, but no copy of another" {
  file = case_of([
    mail("m1", "lee", "ann", weak, :legal_advice),
    mail("m2", "lee", "ann", wait, :legal_advice),
    mail("m3", "ann", "sam", "FYI: {weak}"),
    mail("m4", "ann", "bob", "{weak} Also: {wait}"),
    mail("m5", "ann", "lee", "Lee wrote: {wait}", none),
  ])
  released = ruled(file, [ruling(:not_privileged, "m1"), ruling(:not_privileged, "m5")])
  expect actions(released) == [:produce, :withhold, :produce, :review, :review]
  expect concerns(released)[3..] == [[copy_of("m2")], [copy_of("m2")]]
  expect covered_bodies(released)[3..] == ["{weak} Also: [REDACTED]", "Lee wrote: [REDACTED]"]
}

fn later(take earlier: Ruling) -> Ruling { Ruling { ..earlier, date: day("2026-02-01") } }

test "a ruling with a passage wins, then the later date, and then the later in the list" {
  file = case_of([mail("m1", "lee", "ann", "Noon is fine. Settle.", none)])
  (advice, release) = (ruling(:legal_advice, "m1"), ruling(:not_privileged, "m1"))
  noon = ruling_on(:not_privileged, "m1", "Noon is fine")
  expect covered_bodies(ruled(file, [noon, later(advice)])) == ["Noon is fine. [REDACTED]"]
  expect actions(ruled(file, [later(release), advice])) == [:produce]
  expect actions(ruled(file, [release, advice])) == [:withhold]
  expect actions(ruled(file, [advice, release])) == [:produce]
  expect covered_bodies(ruled(file, [later(noon), ruling_on(:legal_advice, "m1", "fine. Settle")]))
    == ["Noon is fine. [REDACTED]"]
}

test "only a ruling on the whole of a scan settles that it's unreadable" {
  scan = attachment("a1", "plan.pdf", "")
  file = case_of([attaching(mail("m1", "ann", "bob", "A file."), [scan])])
  expect actions(ruled(file, [ruling(:not_privileged, "a1")])) == [:produce, :produce]
  expect actions(ruled(file, [ruling(:legal_advice, "a1")])) == [:produce, :withhold]
  finding: Finding = each(:not_privileged, :legal_advice)
  expect concerns(ruled(file, [ruling_on(finding, "a1", "plan")])) == [[], [:unreadable]]
}

test "a ruling on a sentence doesn't leave the boilerplate that runs on from it to be sought" {
  var file = case_of([
    mail("m1", "lee", "ann", "See you at noon Regards", none),
    mail("m2", "ann", "sam", "Thank you.\nRegards"),
  ])
  file.rules.boilerplate = ["Regards"]
  (finding, action): (Finding, Action) =
    each((:not_privileged, :produce), (:legal_advice, :withhold))
  expect actions(ruled(file, [ruling_on(finding, "m1", "See you at noon")])) == [action, :produce]
}

test "a ruling that's wholly overruled makes no piece, and nor does one that releases words" {
  file = case_of([
    mail("m1", "lee", "ann", weak, :legal_advice),
    mail("m2", "ann", "bob", weak),
    mail("m3", "ann", "bob", "Is there a break clause?"),
  ])
  advice = ruling_on(:legal_advice, "m2", "break clause")
  release = ruling_on(:not_privileged, "m2", "break clause")
  expect concerns(ruled(file, [release, advice]))[2] == [copy_of("m1")]
  expect screen(ruled(file, each([advice, release], [release, release]))).proposals()
    == screen(file).proposals()
}

test "a confirmed copy is protected, and so is what word-for-word links lead to from it" {
  file = case_of(
    [
      mail("m1", "lee", "ann", weak, :legal_advice),
      mail("m2", "ann", "bob", "Hold the budget. {weak}"),
      mail("m3", "bob", "ann", weak),
      mail("m4", "ann", "bob", "Lee says we cannot win."),
      mail("m5", "bob", "ann", "It looks bad."),
      mail("m6", "bob", "ann", weak),
    ],
    [
      quoting("m2", "m3", weak),
      Quote { ..quote("m1", "m4"), reworded: "we cannot win" },
      quote("m2", "m5"),
    ],
  )
  confirmed = ruled(file, [confirming("m2", "m1"), confirming("m4", "m1")])
  expect actions(confirmed) == [:withhold, :redact, :withhold, :redact, :review, :review]
  expect concerns(confirmed)[4..] == [[copy_of("m1")], [copy_of("m1")]]
  for proposal in screen(confirmed).proposals()[..4] {
    expect proposal.grounds == [Basis { ground: :legal_advice, source: "m1" }]
  }
}

test "a ruling confirms only the copy that a concern names, and leaves a waiver open" {
  file = case_of([
    mail("m1", "lee", "ann", weak, :legal_advice),
    mail("m2", "lee", "bob", weak, :advice_request),
    mail("m3", "lee", "ann", wait, :legal_advice),
    mail("m4", "ann", "sam", "{weak} Also: {wait}"),
  ])
  expect screen(ruled(file, [confirming("m4", "m2")])).proposals() == screen(file).proposals()
  expect concerns(ruled(file, [confirming("m4", "m1")]))[3]
    == [copy_of("m3"), waiver("m1", "m4", "sam"), waiver("m3", "m4", "sam")]
}

test "a copy of doubtful text waits for a ruling on that text" {
  file = ruled(
    case_of([mail("m1", "lee", "ann", wait, :unsure), mail("m2", "ann", "bob", "Note: {wait}")]),
    [confirming("m2", "m1")],
  )
  expect concerns(file)[1] == [copy_of("m1")]
  expect actions(ruled(file, [ruling(:legal_advice, "m1")])) == [:withhold, :redact]
  expect actions(ruled(file, [ruling(:not_privileged, "m1")])) == [:produce, :produce]
}

const stock = "Please let me know if you have any questions."

test "a match is ignored only if all its words are ruled a coincidence, and a link never is" {
  file = case_of(
    [
      mail("m1", "lee", "ann", "{weak} {stock}", :legal_advice),
      mail("m2", "sam", "ann", "Invoice attached. {stock}"),
      mail("m3", "ann", "bob", "in court. Please let me know if you"),
      mail("m4", "ann", "bob", "See this.\n> {stock}"),
    ],
    [quoting("m1", "m4", stock)],
  )
  settled = ruled(
    file,
    each(
      [coincidence_everywhere(stock)],
      [
        coincidence_everywhere("Please let me know"),
        ruling_on(:coincidence, "m2", "if you have any questions"),
      ],
    ),
  )
  expect actions(settled) == [:withhold, :produce, :review, :redact]
  expect covered_bodies(settled)[2..] == ["[REDACTED]", "See this.\n> [REDACTED]"]
}

test "a coincidence in one document says nothing of another" {
  file = case_of([
    mail("m1", "lee", "ann", "Yes.", :legal_advice),
    mail("m2", "sam", "ann", "Yes, Friday suits me."),
    mail("m3", "ann", "bob", "Lee said yes."),
  ])
  expect concerns(ruled(file, [ruling_on(:coincidence, "m2", "Yes")])) == [[], [], [copy_of("m1")]]
}

test "a run that straddles passages is ignored whole, or not at all" {
  advice = with_tag(mail("m1", "lee", "ann", "{weak} {wait}", :legal_advice), :advice_request, wait)
  run = "would lose in court. Do not file the"
  file = case_of([advice, mail("m2", "ann", "bob", run)])
  expect actions(ruled(file, [coincidence_everywhere(run)])) == [:withhold, :produce]
  expect covered_bodies(ruled(file, [coincidence_everywhere("would lose in court")]))[1]
    == "[REDACTED]"
}

test "a link from a match that's ignored gives no piece" {
  file = case_of(
    [
      mail("m1", "lee", "ann", "{weak} {stock}", :legal_advice),
      mail("m2", "sam", "ann", "Invoice attached. {stock}"),
      mail("m3", "ann", "sam", "None.\n> if you have any questions"),
    ],
    [quoting("m2", "m3", "if you have any questions")],
  )
  expect actions(file) == [:review, :review, :review]
  expect actions(ruled(file, [coincidence_everywhere(stock)])) == [:withhold, :produce, :produce]
}

test "a link still makes a piece of words that are ruled a coincidence, if they're a copy anyway" {
  chain = [quote("m1", "m2"), quote("m2", "m3"), quoting("m3", "m4", "have any questions")]
  pasted = chain[1..]
  (links, rulings): ([Quote], List<Ruling>) = each(
    (chain[..], [coincidence_everywhere(stock)]),
    (pasted, [ruling_on(:coincidence, "m1", stock), ruling_on(:coincidence, "m3", stock)]),
  )
  file = case_of(
    [
      mail("m1", "lee", "ann", stock, :legal_advice),
      mail("m2", "ann", "bob", stock),
      mail("m3", "bob", "ann", stock),
      mail("m4", "ann", "bob", "have any questions"),
      mail("m5", "ann", "bob", "Do we have any questions?"),
    ],
    links,
  )
  expect concerns(ruled(file, rulings))[4] == [copy_of("m1")]
}

test "a piece counts in full, though a shorter piece in it is ruled a coincidence" {
  advice = mail("m1", "lee", "ann", "Do not sign the lease, as {weak}", :legal_advice)
  file = case_of(
    [
      with_tag(with_tag(advice, :legal_advice, "Do not sign"), :legal_advice, "the lease"),
      mail("m2", "ann", "bob", "She said do not sign the lease."),
      mail("m3", "bob", "ann", "> She said do not sign the lease."),
      mail("m4", "ann", "bob", "Do not sign the lease today."),
    ],
    [each(quoting("m1", "m3", "Do not sign the lease"), quote("m2", "m3"))],
  )
  expect covered_bodies(ruled(file, [ruling_on(:coincidence, "m4", "the lease")]))[3]
    == "[REDACTED] today."
}

test "links that quote the same words from advice and from a paste of it each give their piece" {
  quoted = "know if you have any questions"
  links: List<Quote> = [quoting("m1", "m3", quoted), quoting("m2", "m3", quoted)]
  var file = case_of(
    [
      mail("m1", "lee", "ann", "{weak} {stock}", :legal_advice),
      mail("m2", "ann", "bob", "{weak} {stock}"),
      mail("m3", "ann", "bob", quoted),
      mail("m4", "ann", "bob", "I {quoted}, and know if you have none."),
    ],
    each(links, links.reversed()),
  )
  if each(false, true) { file.messages.swap(0, 1) }
  expect covered_bodies(ruled(file, [coincidence_everywhere(stock)]))[3]
    == "I [REDACTED] and [REDACTED] none."
}

test "a link from a match that's ignored doesn't stand in for one from the same words that count" {
  quoted = "have any questions"
  counted = each("m2", "m3")
  links: List<Quote> = [quoting(counted, "m5", quoted), quoting("m4", "m5", quoted)]
  var file =
    case_of([mail("m1", "lee", "ann", stock, :legal_advice)], each(links, links.reversed()))
  for id in each(["m2", "m3", "m4"], ["m4", "m3", "m2"]) {
    file.messages.push(mail(id, "ann", "bob", stock))
  }

  file.messages += [mail("m5", "ann", "bob", quoted), mail("m6", "ann", "bob", quoted)]
  file.quotes.push(quote("m2", "m3"))
  rulings = [ruling_on(:coincidence, "m3", stock), ruling_on(:coincidence, "m4", stock)]
  expect concerns(ruled(file, rulings))[5] == [copy_of("m1")]
}

test "a straddling run that counts gives pieces, though the run beside it is ignored" {
  ending = "is weak and we would lose in court."
  file = case_of(
    [
      with_tag(mail("m1", "lee", "ann", "{weak} {wait}", :legal_advice), :advice_request, wait),
      mail("m2", "ann", "bob", "{ending} Do"),
      mail("m3", "ann", "bob", "we would lose"),
      mail("m4", "ann", "bob", "So we would lose."),
    ],
    [quoting("m2", "m3", "we would lose")],
  )
  expect concerns(ruled(file, [coincidence_everywhere(ending)]))[3] == [copy_of("m1")]
}
