import ./case_file { Message, Purpose, Quote, Rules, Tag }
import ./covering { cover }
import ./proposals { Doubtful }
import ./tests/support/answers { actions, concerns, copy_of, covered_bodies, waiver }
import ./tests/support/samples {
  attaching, attachment, case_of, mail, on, quote, quoting, with_tag,
}

test "an empty case has no proposals" { expect actions(case_of([])).is_empty() }

test "advice is protected only once its sender has become counsel" {
  file = case_of([
    on("2025-06-30", mail("m1", "gil", "ann", "Keep the records.", :legal_advice)),
    on("2025-07-01", mail("m2", "gil", "ann", "Admit nothing.", :legal_advice)),
  ])
  expect actions(file) == [:review, :withhold]
  expect concerns(file)[0] == [:doubtful(Doubtful { reason: :no_counsel })]
}

test "a case's rules may say that an in-house lawyer isn't counsel" {
  var file = case_of([on("2025-07-01", mail("m1", "gil", "ann", "Admit nothing.", :legal_advice))])
  file.rules.roles["in-house"] = :client
  file.rules.advice_without_counsel = :produce
  expect actions(file) == [:produce]
}

test "an attachment is judged by its own tags" {
  advice = attaching(mail("m1", "lee", "ann", "Do not sign.", :legal_advice), [
    attachment("a1", "a1.pdf", "Lease"),
  ])
  cover_note = attaching(mail("m2", "lee", "ann", "See the memo."), [
    attachment("a2", "a2.pdf", "Settle.", :legal_advice),
  ])
  expect actions(case_of([advice, cover_note])) == [:withhold, :produce, :produce, :withhold]
}

test "an attachment with no text is never cleared" {
  message = mail("m1", "lee", "ann", "Two scans.")
  scans = [attachment("a1", "a1.pdf", ""), attachment("a2", "a2.pdf", "", :legal_advice)]
  file = case_of([attaching(message, scans)])
  expect actions(file) == [:produce, :review, :withhold]
  expect concerns(file)[1] == [:unreadable]
}

test "advice is followed through quotations of quotations, whatever their order in the file" {
  file = case_of(
    [
      mail("m3", "bob", "ann", "Agreed.\n> FYI\n>> Do not\n>> sign it."),
      mail("m2", "ann", "bob", "FYI\n> Do not sign it."),
      mail("m1", "lee", "ann", "Do not sign it.", :legal_advice),
    ],
    [quote("m2", "m3"), quote("m1", "m2")],
  )
  expect actions(file) == [:redact, :redact, :withhold]
  expect covered_bodies(file)[0] == "Agreed.\n> FYI\n>> [REDACTED]"
  expect screen(file).proposals()[0].grounds == [Basis { ground: :legal_advice, source: "m1" }]
}

test "only the protected part of a quotation is covered" {
  file = case_of(
    [
      with_tag(
        mail("m1", "lee", "ann", "Lunch is at noon. Settle now."),
        :legal_advice,
        "Settle now",
      ),
      mail("m2", "ann", "bob", "> at noon. Settle"),
      mail("m3", "ann", "sam", "> Lunch is at noon."),
    ],
    [
      Quote { ..quote("m1", "m2"), passage: "at noon. Settle" },
      Quote { ..quote("m1", "m3"), passage: "Lunch is at noon." },
    ],
  )
  expect actions(file) == [:redact, :redact, :produce]
  expect covered_bodies(file)[1] == "> at noon. [REDACTED]"
}

test "a forward that adds nothing is withheld, however it's tagged" {
  forward = mail("m2", "ann", "bob", "> Do not sign.", each(:business, :legal_advice, none))
  file =
    case_of([mail("m1", "lee", "ann", "Do not sign.", :legal_advice), forward], [quote("m1", "m2")])
  expect actions(file) == [:withhold, :withhold]
}

test "an ordinary email isn't protected by being forwarded to a lawyer" {
  file = case_of(
    [
      mail("m1", "sam", "ann", "Pay by Friday."),
      mail("m2", "ann", "lee", "Must we?\n> Pay by Friday.", :advice_request),
    ],
    [quote("m1", "m2")],
  )
  expect actions(file) == [:produce, :redact]
  expect covered_bodies(file)[1] == "[REDACTED]\n> Pay by Friday."
}

test "a lawyer's own words stay covered when they repeat the quoted ones" {
  file = case_of(
    [
      mail("m1", "bob", "ann", "Sign the lease."),
      mail("m2", "lee", "ann", "Do not sign the lease.\n> Sign the lease.", :legal_advice),
    ],
    [quote("m1", "m2")],
  )
  expect actions(file) == [:produce, :withhold]
}

test "a reworded quotation is sent for review, and so is a quotation of that" {
  file = case_of(
    [
      mail("m1", "lee", "ann", "Do not sign.", :legal_advice),
      mail("m2", "ann", "bob", "Hi. Lee says to hold off."),
      mail("m3", "bob", "ann", "Why? > hold off"),
    ],
    [
      Quote { ..quote("m1", "m2"), reworded: "Lee says to hold off" },
      Quote { ..quote("m2", "m3"), passage: "hold off" },
    ],
  )
  expect actions(file) == [:withhold, :review, :review]
  expect concerns(file)[2] == [copy_of("m1")]
  expect covered_bodies(file)[1] == "Hi. [REDACTED]"
}

test "a quotation of text that's in doubt waits for the same ruling" {
  file = case_of(
    [
      mail("m1", "lee", "ann", "Do not sign.", none),
      mail("m2", "ann", "bob", "FYI > Do not sign."),
    ],
    [quote("m1", "m2")],
  )
  expect actions(file) == [:review, :review]
  expect concerns(file)[1] == [copy_of("m1")]
}

const long_advice = "In my view the notice was served late, so you may lawfully end the lease."

// Returns a case in which Lee gives this advice, and Ann then writes this to Bob, with no link.
fn pasted(advice: Str, body: Str) -> CaseFile {
  case_of([mail("m1", "lee", "ann", advice, :legal_advice), mail("m2", "ann", "bob", body)])
}

test "eight words of advice in a row are a copy, with no link, and seven aren't" {
  file = pasted(long_advice, "Good news: THE NOTICE was served\nlate so you may. Ann")
  expect actions(file) == [:withhold, :review]
  expect concerns(file)[1] == [copy_of("m1")]
  expect covered_bodies(file)[1] == "Good news: [REDACTED] Ann"
  expect actions(pasted(long_advice, "The notice was served late, so you")) == [:withhold, :produce]
}

test "all of a short passage is a copy, unless the rules say that it's too short to tell" {
  var file = pasted("Settle now.", "We should settle now, I hear.")
  expect actions(file) == [:withhold, :review]
  file.rules.shortest_copy_words = 3
  expect actions(file) == [:withhold, :produce]
}

test "Japanese advice is still a copy when its voicing marks are separate characters" {
  body = each("サインはタ\u{3099}メて\u{3099}す", "ｻｲﾝはﾀﾞﾒです")
  expect actions(pasted("サインはダメです", body)) == [:withhold, :review]
}

test "advice is still a copy when it's spelled with other characters that read the same" {
  (advice, body) = each(
    ("ห้ามท\u{e33}สัญญา", "ห้ามท\u{e4d}\u{e32}สัญญา"),
    ("อย\u{e39}\u{e48}ต่อ", "อย\u{e48}\u{e39}ต่อ"),
    ("\u{edc}\u{eb5}\u{ec9}ສິນ", "\u{eab}\u{e99}\u{eb5}\u{ec9}ສິນ"),
    ("\u{1026}\u{1038}စား", "\u{1025}\u{102e}\u{1038}စား"),
    ("和解すべきです", "＞和解す\n＞べきです"),
    ("(株)山田と和解", "㈱山田と和解"),
    ("サーバー2を消すな", "サーバー\n2を消すな"),
    ("Sözleşmeyi imzalamayın.", "SÖZLEŞMEYİ İMZALAMAYIN."),
    ("Don't sign it.", "Don´t sign it."),
    ("● Settle now\n● Admit nothing", "- Settle now\n- Admit nothing"),
  )
  expect actions(pasted(advice, body)) == [:withhold, :review]
  expect actions(pasted(body, advice)) == [:withhold, :review]
}

test "a word without its accents, or hyphenated at the end of a line, is a different word" {
  body = each("Refuse the cafe settlement.", "Refuse the café settle-\nment.")
  expect actions(pasted("Refuse the café settlement.", body)) == [:withhold, :produce]
}

test "copies are found in subjects, file names and attachments, and in earlier mail" {
  file = case_of([
    mail("m1", "lee", "ann", "Settle now.", :legal_advice),
    Message { ..mail("m2", "ann", "bob", "Hi"), subject: "Re: settle now" },
    attaching(mail("m3", "ann", "bob", "Hi"), [attachment("a1", "a1.pdf", "Minutes. Settle now.")]),
    attaching(mail("m4", "ann", "bob", "Hi"), [
      attachment("settle_now", "settle_now.pdf", "Minutes."),
    ]),
    on("2024-01-01", mail("m5", "ann", "bob", "Draft: settle now")),
  ])
  expect actions(file) == [:withhold, :review, :produce, :review, :produce, :review, :review]
}

test "a second copy beside a linked one isn't overlooked" {
  var file = pasted(long_advice, "So the notice was served late, so you may go.\n> {long_advice}")
  file.quotes.push(quote("m1", "m2"))
  expect actions(file) == [:withhold, :review]
}

test "a copy of two passages is put down to the first that's protected, or else to the first" {
  var file = case_of([
    mail("m1", "lee", "bob", "Settle now.", :unsure),
    mail("m2", "lee", "ann", "Settle now.", :legal_advice),
    mail("m3", "ann", "bob", "So we settle now?"),
  ])
  expect actions(file) == [:review, :withhold, :review]
  expect concerns(file)[2] == [copy_of("m2")]

  // A waiver still names the first.
  file.messages[2].to = ["sam"]
  expect concerns(file)[2] == [copy_of("m2"), waiver("m1", "m3", "sam")]

  tags = file.messages[each(0, 1)].tags
  for edit message in file.messages[..2] { message.tags = tags }
  expect concerns(file)[2] == [copy_of("m1"), waiver("m1", "m3", "sam")]
}

test "a copy names the advice, though an untagged paste of it comes first in the file" {
  file = case_of([
    mail("m1", "lee", "bob", long_advice, none),
    mail("m2", "lee", "ann", long_advice, :legal_advice),
    mail("m3", "ann", "bob", long_advice),
  ])
  expect actions(file) == [:review, :withhold, :review]
  expect concerns(file)[0] == [:doubtful(Doubtful { reason: :untagged }), copy_of("m2")]
  expect concerns(file)[2] == [copy_of("m2")]
}

test "a document's doubts come first, even one that only a repeat in its subject raises" {
  forward = with_tag(mail("m2", "lee", "bob", "Do not sign the lease.", none), :business, "Do not")
  var file = case_of(
    [mail("m1", "lee", "ann", "Do not sign the lease.", :legal_advice), forward],
    [quote("m1", "m2")],
  )
  file.messages.push(mail("m3", "lee", "ann", "Settle.", :legal_advice))
  file.messages[1].subject = "Settle, or sign the lease?"
  expect concerns(file)[1] == [:doubtful(Doubtful { reason: :untagged }), copy_of("m3")]
}

test "links and pasting are followed in any mix" {
  file = case_of(
    [
      mail("m1", "lee", "ann", "Settle now.", :legal_advice),
      mail("m2", "ann", "bob", "Lee: settle now"),
      mail("m3", "bob", "ann", "So we pay up?"),
      mail("m4", "bob", "dan", "Dan, we pay up."),
    ],
    [Quote { ..quote("m2", "m3"), passage: "settle now", reworded: "we pay up" }],
  )
  expect actions(file) == [:withhold, :review, :review, :review]
  expect concerns(file)[3] == [copy_of("m1")]
}

const footer = "Lee Chen, Chen and Partners. This email may be confidential and privileged."

test "a footer that the rules list is neither advice nor a reason to produce" {
  var file = case_of([
    mail("m1", "lee", "ann", "Settle now.\n--\n{footer}", :legal_advice),
    mail("m2", "lee", "bob", "My invoice is attached.\n--\n{footer}"),
  ])
  expect actions(file) == [:withhold, :review]
  file.rules.boilerplate = [footer, "Sent from my phone", ""]
  expect actions(file) == [:withhold, :produce]
}

test "advice in a subject is withheld when the body is only a footer" {
  var file =
    case_of([Message { ..mail("m1", "lee", "ann", footer, :legal_advice), subject: "Settle" }])
  file.rules.boilerplate = [footer]
  expect actions(file) == [:withhold]
}

const safe = "In my view you are safe as regards the lease but not the loan"

test "advice is still a copy when a word in its sentence is listed as boilerplate" {
  var file = case_of([
    mail("m1", "lee", "ann", "I have read it all. {safe}, which is due.\nRegards", :legal_advice),
    mail("m2", "ann", "sam", "Lee says: {safe}."),
    mail("m3", "lee", "sam", "My invoice is attached.\nRegards"),
  ])
  file.rules.boilerplate = ["Regards"]
  expect actions(file) == [:review, :review, :produce]
  expect concerns(file)[1] == [copy_of("m1"), waiver("m1", "m2", "sam")]
}

test "a listed name is covered in a sentence of advice, and not in the signature" {
  advice = each("Sue Acme Ltd at once.", "You should sue Acme Ltd.", "Acme Ltd is liable.")
  var file = pasted("{advice}\nLee Chen\nAcme Ltd", "FYI\n> {advice}\n> Lee Chen\n> Acme Ltd")
  file.quotes.push(quote("m1", "m2"))
  file.rules.boilerplate = ["Lee Chen", "Acme Ltd"]
  expect actions(file) == [:withhold, :redact]
  expect covered_bodies(file)[1] == "FYI\n> [REDACTED]\n> Lee Chen\n> Acme Ltd"
}

test "listed words run on over any kind of space or none, and not over a line break" {
  (advice, listed, covered) = each(
    ("Sue\u{a0}Acme", "Acme", "[REDACTED]"),
    ("山田を訴えよ", "山田", "[REDACTED]"),
    ("Sue\r\nAcme", "Acme", "[REDACTED]\r\nAcme"),
  )
  var file = pasted(advice, "Hi")
  file.rules.boilerplate = [listed]
  expect covered_bodies(file)[0] == covered
}

test "short advice is still sought when its signature has lost its line break" {
  var file = pasted("Settle now Sent from my phone", "So we settle now?")
  file.messages.push(mail("m3", "lee", "sam", "Noon is fine Sent from my phone"))
  file.rules.boilerplate = ["Sent from my phone"]
  expect actions(file) == [:withhold, :review, :produce]
}

const as_regards = "As regards the lease, you would lose in court."

test "a word beside boilerplate that runs on isn't sought, unless it's all of the advice" {
  var file = case_of([
    mail("m1", "lee", "ann", "{as_regards}\n\nRegards\nLee Chen", :legal_advice),
    mail("m2", "sam", "ann", "Pay as soon as you can."),
    mail("m3", "lee", "ann", "Settle now Regards Lee Chen", :legal_advice),
    mail("m4", "ann", "bob", "We settle now."),
    mail("m5", "ann", "bob", "On the lease, you would lose in court."),
  ])
  file.rules.boilerplate = ["Regards", "Lee Chen"]
  expect actions(file) == [:withhold, :produce, :withhold, :review, :review]
  expect concerns(file)[3] == [copy_of("m3")] and concerns(file)[4] == [copy_of("m1")]
  expect covered_bodies(file)[3] == "We [REDACTED]" and covered_bodies(file)[4] == "On [REDACTED]"
}

test "a word beside boilerplate that runs on is still sought if it's tagged or linked" {
  var file = pasted(as_regards, "> As")
  file.messages.push(mail("m3", "ann", "bob", "Pay as soon as you can."))
  file.rules.boilerplate = ["Regards"]
  if each(true, false) {
    file.messages[0] = with_tag(file.messages[0], :legal_advice, "As")
  } else {
    file.quotes.push(quoting("m1", "m2", "As"))
  }

  expect concerns(file)[2] == [copy_of("m1")]
}

test "a forward to an outsider sends the advice and every copy for review" {
  file = case_of(
    [
      mail("m1", "lee", "ann", "Settle now.", :legal_advice),
      mail("m2", "ann", "bob", "FYI > Settle now."),
      on("2025-08-01", mail("m3", "bob", "dan", "Look > Settle now.")),
      on("2025-04-01", mail("m4", "ann", "sam", "> Settle now.")),
      mail("m5", "lee", "ann", "Admit nothing.", :legal_advice),
    ],
    [quote("m1", "m2"), quote("m1", "m3"), quote("m1", "m4")],
  )
  expect actions(file) == [:review, :review, :review, :review, :withhold]
  expect concerns(file)[each(0, 1, 3)] == [waiver("m1", "m4", "sam")]
  expect concerns(file)[2] == [waiver("m1", "m3", "dan")]
}

test "whether a forward is a disclosure depends on the date of the forward" {
  advice = mail("m1", "lee", "dan", "Settle now.", :legal_advice)
  forward = mail("m2", "ann", "dan", "FYI > Settle now.")
  links = [quote("m1", "m2")]
  expect actions(case_of([advice, on("2025-06-30", forward)], links)) == [:withhold, :redact]
  expect actions(case_of([advice, on("2025-07-01", forward)], links)) == [:review, :review]
}

test "advice that's pasted into an outsider's attachment is disclosed too" {
  leak = Message { ..mail("m2", "ann", "bob", "Hi"), bcc: ["sam"] }
  file = case_of([
    mail("m1", "lee", "ann", "Settle now.", :legal_advice),
    attaching(leak, [attachment("a1", "a1.pdf", "We must settle now.")]),
  ])
  expect actions(file) == [:review, :produce, :review]
  expect concerns(file)[0] == [waiver("m1", "a1", "sam")]
}

test "advice that's sent straight to an outsider names them" {
  file = case_of([Message { ..mail("m1", "lee", "ann", "Settle.", :legal_advice), cc: ["sam"] }])
  expect concerns(file)[0]
    == [:doubtful(Doubtful { reason: :outsider_present }), waiver("m1", "m1", "sam")]
}

test "a scan is followed to an outsider by its link" {
  file = case_of(
    [
      attaching(mail("m1", "lee", "ann", "Hi"), [attachment("a1", "a1.pdf", "", :legal_advice)]),
      attaching(mail("m2", "ann", "sam", "Hi"), [attachment("a2", "a2.pdf", "")]),
    ],
    [quote("a1", "a2")],
  )
  expect concerns(file)[1] == [waiver("a1", "a2", "sam")]
}

// Returns a case in which Sam's a1 is linked to Ann's a2, which is a request to Lee.
fn passed_to_counsel(from_sam: Str, to_lee: Str) -> CaseFile {
  case_of(
    [
      attaching(mail("m1", "sam", "ann", "Signed copy attached."), [
        attachment("a1", "a1.pdf", from_sam),
      ]),
      on("2025-03-05", attaching(mail("m2", "ann", "lee", "Here it is."), [
        attachment("a2", "a2.pdf", to_lee, :advice_request),
      ])),
    ],
    [quote("a1", "a2")],
  )
}

test "a link between two scans is followed back to an outsider" {
  file = passed_to_counsel("", "")
  expect actions(file) == [:produce, :review, :produce, :review]
  expect concerns(file)[1] == [copy_of("a2"), waiver("a2", "a1", "sam"), :unreadable]
  expect concerns(file)[3] == [waiver("a2", "a1", "sam")]
  expect screen(file).proposals()[1].grounds.is_empty()
}

test "a link isn't followed back if either end has text, or is a message" {
  var file = passed_to_counsel("", "")
  match each(0..3) {
    0 => file = passed_to_counsel("Lease", "")
    1 => file = passed_to_counsel("", "Lease")
    else => {
      file.messages[0].body = ""
      file.quotes = [quote("m1", "a2")]
    }
  }

  expect actions(file)[3] == :withhold
}

test "a link from a scan doesn't make copies of the scans that it doesn't name" {
  file = case_of(
    [
      attaching(mail("m1", "lee", "ann", "Hi"), [attachment("a1", "a1.pdf", "", :legal_advice)]),
      attaching(mail("m2", "ann", "bob", "Hi"), [attachment("a2", "a2.pdf", "")]),
      attaching(mail("m3", "ann", "sam", "Hi"), [attachment("a3", "a3.pdf", "")]),
    ],
    [quote("a1", "a2")],
  )
  expect actions(file)[1] == :withhold and concerns(file)[5] == [:unreadable]
}

fn listing(stamp: Str, given: CaseFile) -> CaseFile {
  CaseFile { ..given, rules: Rules { ..given.rules, boilerplate: [stamp] } }
}

test "a stamped scan that's advice is withheld, though it has no name or a copy is under review" {
  var opinion_scan = attaching(mail("m1", "lee", "ann", "Hi"), [
    attachment("a1", "a1.pdf", "Scanned", :legal_advice),
  ])
  opinion_scan.attachments[0].name = each("", "opinion.pdf")
  passed_on =
    attaching(mail("m2", "ann", "bob", "Hi"), [attachment("a2", "a2.pdf", each("", "Scanned"))])
  link = each(quote("a1", "a2"), quote("a2", "a1"))
  file = listing("Scanned", case_of([opinion_scan, passed_on], [link]))
  expect actions(file) == [:produce, :withhold, :produce, :review]
  expect covered_bodies(file)[1] == "Scanned" and concerns(file)[3] == [copy_of("a1"), :unreadable]
}

test "a message that's only a signature is produced, unless a link starts from it" {
  messages = [mail("m1", "lee", "ann", "Lee Chen", none), mail("m2", "ann", "bob", "Lee Chen")]
  expect actions(listing("Lee Chen", case_of(messages))) == [:produce, :produce]
  expect actions(listing("Lee Chen", case_of(messages, [quote("m1", "m2")]))) == [:review, :review]
}

test "a link still carries listed words that are tagged as advice, though they're all of the body" {
  messages = [
    with_tag(mail("m1", "lee", "ann", "Approved", none), :legal_advice, "Approved"),
    mail("m2", "ann", "bob", "Go ahead.\n> Approved"),
  ]
  var file = listing("Approved", case_of(messages, [quote("m1", "m2")]))
  file.rules.shortest_copy_words = 2
  expect actions(file) == [:withhold, :redact]
}

const figure = "Settle for anything under $40,000."
const opinion = "I have read the lease. The break clause is weak and we would lose in court."

test "a tagged sentence is still sought when the words beside it are advice too" {
  body = "Noon is fine. Your notice was served late. {figure}"
  alone = with_tag(mail("m1", "lee", "ann", body, none), :legal_advice, figure)
  advice = each(
    alone,
    with_tag(alone, :legal_advice, "Your notice was served late."),
    with_tag(mail("m1", "lee", "ann", body, :legal_advice), :legal_advice, figure),
  )
  file = case_of([advice, mail("m2", "ann", "sam", "Lee says: {figure}")])
  expect actions(file) == [:review, :review]
  expect concerns(file)[0] == [waiver("m1", "m2", "sam")]
  expect concerns(file)[1] == [copy_of("m1"), waiver("m1", "m2", "sam")]
  expect covered_bodies(file)[1] == "Lee says: [REDACTED]"
}

test "a tagged piece of a passage is found in a subject" {
  file = case_of([
    with_tag(mail("m1", "lee", "ann", "{opinion} {figure}", :legal_advice), :legal_advice, figure),
    Message { ..mail("m2", "ann", "bob", "See me."), subject: "Fw: {figure}" },
  ])
  expect actions(file) == [:withhold, :review]
  expect concerns(file)[1] == [copy_of("m1")]
  expect cover(file.messages[1].subject, screen(file).proposals()[1].in_title) == "Fw: [REDACTED]"
}

// Returns a case in which m2 quotes the last sentence of Lee's m1, with a link. The others follow.
fn budget_thread(others: [Message], purpose: Purpose = :legal_advice) -> CaseFile {
  first: List<Message> = [
    mail("m1", "lee", "ann", "{opinion} {figure}", purpose),
    mail("m2", "ann", "bob", "Bob, hold the budget.\n> {figure}"),
  ]
  case_of(first + others, [quoting("m1", "m2", figure)])
}

fn budget_reply(to: Str) -> Message {
  mail("m3", "bob", to, "Will do.\n> Bob, hold the budget.\n> {figure}")
}

test "a sentence that a link quotes is sought where there's no link" {
  file = budget_thread([budget_reply("ann")])
  expect actions(file) == [:withhold, :redact, :review]
  expect covered_bodies(file)[1] == "Bob, hold the budget.\n> [REDACTED]"
  expect concerns(file)[2] == [copy_of("m1")]
}

test "an outsider who has had a linked piece has had the advice" {
  file = budget_thread([budget_reply("sam")])
  expect actions(file) == [:review, :review, :review]
  expect concerns(file)[each(0, 1)] == [waiver("m1", "m3", "sam")]
  expect concerns(file)[2] == [copy_of("m1"), waiver("m1", "m3", "sam")]
}

test "a linked piece of a passage that's in doubt is sought too" {
  file = budget_thread([budget_reply("ann")], :unsure)
  expect actions(file) == [:review, :review, :review]
  expect concerns(file)[2] == [copy_of("m1")]
  expect covered_bodies(file)[2] == "Will do.\n> Bob, hold the budget.\n> [REDACTED]"
}

test "a sentence that a link says was reworded is sought where there's no link" {
  file = case_of(
    [
      mail("m1", "lee", "ann", "{opinion} {figure}", :legal_advice),
      mail("m2", "ann", "bob", "Lee says pay up to 40k."),
      mail("m3", "ann", "sam", "Lee says: {figure}"),
    ],
    [Quote { ..quoting("m1", "m2", figure), reworded: each("pay up to 40k", none) }],
  )
  expect actions(file) == [:review, :review, :review]
  expect concerns(file)[0] == [waiver("m1", "m3", "sam")]
  expect concerns(file)[each(1, 2)] == [copy_of("m1"), waiver("m1", "m3", "sam")]
  expect covered_bodies(file)[2] == "Lee says: [REDACTED]"
}

// Returns a case in which m2 forwards all of Lee's m1, with a link and a tag on its last sentence.
fn tagged_forward(purpose: Purpose, others: [Message]) -> CaseFile {
  first: List<Message> = [
    mail("m1", "lee", "ann", "{opinion} {figure}", :legal_advice),
    with_tag(mail("m2", "ann", "bob", "FYI\n> {opinion} {figure}"), purpose, figure),
  ]
  case_of(first + others, [quote("m1", "m2")])
}

test "a sentence that's tagged in a linked copy is a piece of the advice" {
  var file = tagged_forward(:legal_advice, [
    mail("m3", "ann", "sam", "Lee says: {figure}"),
    mail("m4", "ann", "bob", "Noted.\n> {opinion}"),
  ])
  file.quotes.push(quoting("m1", "m4", opinion))
  file.rules.advice_without_counsel = each(:produce, :review)
  expect actions(file) == [:review, :review, :review, :review]
  expect concerns(file)[each(0, 1, 3)] == [waiver("m1", "m3", "sam")]
  expect concerns(file)[2] == [copy_of("m1"), waiver("m1", "m3", "sam")]
}

test "a sentence that's tagged as business in a linked copy isn't a piece" {
  file = tagged_forward(:business, [mail("m3", "ann", "sam", "We {figure}")])
  expect actions(file) == [:withhold, :redact, :produce]
}

// Returns a case in which m2 has all of Lee's m1 with no link, and a tag on this passage. Bob then
// writes m3 to Sam.
fn tagged_paste(purpose: Purpose, passage: Str, body: Str) -> CaseFile {
  var file = pasted("{opinion} {figure}", "See this.\n{opinion} {figure}")
  file.messages[1].tags = [Tag { purpose, passage }]
  file.messages.push(mail("m3", "bob", "sam", body))
  file.rules.advice_without_counsel = :produce
  file
}

test "a sentence that's tagged in an unlinked copy is a piece of the advice" {
  var file = tagged_paste(each(:legal_advice, :advice_request, :unsure), figure, "Lee: {figure}")
  file.rules.advice_without_counsel = each(:produce, :review)
  expect actions(file) == [:review, :review, :review]
  expect concerns(file)[0] == [waiver("m1", "m3", "sam")]
  expect concerns(file)[2] == [copy_of("m1"), waiver("m1", "m3", "sam")]
  expect covered_bodies(file)[2] == "Lee: [REDACTED]"
}

test "a tag in an unlinked copy makes no piece of a scrap, or if it's business or personal" {
  (purpose, passage) = each(
    (Purpose.legal_advice, "See this. I have"),
    (Purpose.business, "The break clause is weak"),
    (Purpose.personal, "The break clause is weak"),
  )
  file = tagged_paste(purpose, passage, "I have heard that the break clause is weak.")
  expect actions(file) == [:withhold, :review, :produce]
}

test "a piece may come along several links, and leaves out the ordinary words that they quote" {
  advice = "Settle for anything under $40,000 if he drops the claim for repairs."
  file = case_of(
    [
      with_tag(mail("m1", "lee", "ann", "Noon is fine. {advice}", none), :legal_advice, advice),
      mail("m2", "ann", "bob", "Noon is fine. Settle for anything under $40,000"),
      mail("m3", "bob", "ann", "So anything under $40,000 then?"),
      mail("m4", "bob", "ann", "Budget for anything under $40,000 please."),
      mail("m5", "ann", "sam", "Noon is fine."),
    ],
    [
      quoting("m1", "m2", "Noon is fine. Settle for anything under $40,000"),
      quoting("m2", "m3", "anything under $40,000"),
    ],
  )
  expect actions(file) == [:redact, :redact, :redact, :review, :produce]
  expect concerns(file)[3] == [copy_of("m1")]
  expect covered_bodies(file)[3] == "Budget for [REDACTED] please."
}

test "a piece that's too short isn't sought, and part of a short piece isn't a copy" {
  var file = budget_thread([
    mail("m3", "ann", "sam", "Without parking we would lose customers."),
    mail("m4", "ann", "sam", "We won't settle for anything less."),
    mail("m5", "bob", "ann", "Noted: {figure}"),
  ])
  file.messages[0] = with_tag(file.messages[0], :legal_advice, "we would lose")
  file.rules.shortest_copy_words = 4
  expect actions(file) == [:withhold, :redact, :produce, :produce, :review]
}

const caution = "Please treat this as confidential and do not pass it on."
const weak_clause = "The break clause is weak."

// Returns a case in which two of Lee's emails begin alike, up to "The", and m3 quotes the rest of
// the first, with a link. Ann then writes this to Sam.
fn cautioned_thread(body: Str) -> CaseFile {
  case_of(
    [
      mail("m1", "lee", "ann", "{caution} {weak_clause}", :legal_advice),
      mail("m2", "lee", "bob", "{caution} The rent review is out of time.", :legal_advice),
      mail("m3", "ann", "bob", "Hold the budget.\n> {weak_clause}"),
      mail("m4", "ann", "sam", body),
    ],
    [quoting("m1", "m3", weak_clause)],
  )
}

test "an outsider who has had only a scrap hasn't had the advice" {
  file = cautioned_thread("The rent is paid.")
  expect actions(file) == [:withhold, :withhold, :redact, :produce]
  expect screen(file).proposals()[2].grounds == [Basis { ground: :legal_advice, source: "m1" }]
  expect covered_bodies(file)[2] == "Hold the budget.\n> [REDACTED]"
}

test "a piece of one passage that begins with a scrap of another discloses only the first" {
  file = cautioned_thread("Lee says: {weak_clause}")
  expect concerns(file)[each(0, 1, 2)] == [waiver("m1", "m4", "sam")]
  expect concerns(file)[3] == [copy_of("m1"), waiver("m1", "m4", "sam")]
  expect covered_bodies(file)[3] == "Lee says: [REDACTED]"
}

test "a reworded link makes no piece of a scrap" {
  var file = cautioned_thread("The rent is paid.")
  file.messages[2].body = "Lee doubts our way out."
  file.quotes[0].reworded = "doubts our way out"
  expect actions(file) == [:withhold, :withhold, :review, :produce]
  expect concerns(file)[2] == [copy_of("m1")]
  expect covered_bodies(file)[2] == "Lee [REDACTED]"
}

test "a scrap may be at the end of what a link quotes" {
  file = case_of(
    [
      mail("m1", "lee", "ann", "Do not sign the lease. {caution}", :legal_advice),
      mail("m2", "lee", "bob", "You may assign the lease. {caution}", :legal_advice),
      mail("m3", "ann", "bob", "Hold the budget.\n> Do not sign the lease."),
      mail("m4", "sam", "ann", "When does the lease end?"),
    ],
    [quoting("m1", "m3", "Do not sign the lease.")],
  )
  expect actions(file) == [:withhold, :withhold, :redact, :produce]
  expect covered_bodies(file)[2] == "Hold the budget.\n> [REDACTED]"
}

test "a scrap is followed along its link, and isn't sought anywhere else" {
  courtesy = "Please let me know if you have any questions."
  file = case_of(
    [
      mail(
        "m1",
        "lee",
        "ann",
        "Your notice was served late. {courtesy} I would settle.",
        :legal_advice,
      ),
      mail("m2", "ann", "bob", "{courtesy} I will call the builder."),
      mail("m3", "bob", "ann", "Good.\n> I will call the builder."),
      mail("m4", "ann", "sam", "I paid the rent."),
    ],
    [quoting("m2", "m3", "I will call the builder.")],
  )
  expect actions(file) == [:withhold, :review, :review, :produce]
  expect concerns(file)[each(1, 2)] == [copy_of("m1")]
  expect covered_bodies(file)[2] == "Good.\n> [REDACTED] will call the builder."
}

const short_opinion = "Settle now. The break clause is weak and we would lose in court."

test "a few of a passage's own words aren't a scrap, though the link quotes others too" {
  advice = mail("m1", "lee", "ann", "Noon is fine. {short_opinion}", none)
  file = case_of(
    [
      with_tag(advice, :legal_advice, short_opinion),
      mail("m2", "ann", "bob", "See you there.\n> Noon is fine. Settle now."),
      mail("m3", "bob", "ann", "So we settle now?"),
    ],
    [quoting("m1", "m2", "Noon is fine. Settle now.")],
  )
  expect actions(file) == [:redact, :redact, :review]
  expect concerns(file)[2] == [copy_of("m1")]
  expect covered_bodies(file)[2] == "So we [REDACTED]"
}

// Returns a case in which m2 has Lee's advice with no link, m3 quotes some of m2 with one, and Bob
// then writes m4 to Ann.
fn quoted_from_paste(quoted: Str, body: Str) -> CaseFile {
  var file = pasted(short_opinion, "{short_opinion} Hold the budget.")
  file.messages += [mail("m3", "bob", "ann", "Noted.\n> {quoted}"), mail("m4", "bob", "ann", body)]
  file.quotes.push(quoting("m2", "m3", quoted))
  file
}

test "three words of an unlinked copy are a scrap, if the link quotes others too" {
  file = quoted_from_paste("lose in court. Hold the budget.", "Could we lose in court?")
  expect actions(file) == [:withhold, :review, :review, :produce]
  expect concerns(file)[each(1, 2)] == [copy_of("m1")]
  expect covered_bodies(file)[2] == "Noted.\n> [REDACTED] Hold the budget."
}

test "four words of an unlinked copy aren't a scrap, and nor is all that a link quotes" {
  (quoted, body, covered) = each(
    ("would lose in court. Hold the budget.", "He thinks we would lose in court.", "He thinks we"),
    ("Settle now.", "So we settle now?", "So we"),
  )
  file = quoted_from_paste(quoted, body)
  expect actions(file) == [:withhold, :review, :review, :review]
  expect concerns(file)[each(1, 2, 3)] == [copy_of("m1")]
  expect covered_bodies(file)[3] == "{covered} [REDACTED]"
}

const forecast = "I have read the lease and we would lose in court."
const question = "Tell me when you served the notice on the landlord."

// Returns a case in which Lee's m1 gives advice and then makes a request, and Ann then writes this.
fn advice_and_request(to: Str, body: Str) -> CaseFile {
  advice =
    with_tag(mail("m1", "lee", "ann", "{forecast} {question}", none), :legal_advice, forecast)
  case_of([with_tag(advice, :advice_request, question), mail("m2", "ann", to, body)])
}

test "a copy that straddles two passages is caught" {
  file =
    advice_and_request("sam", "He says we would lose in court. Tell me when you served the notice")
  expect actions(file) == [:review, :review]
  expect concerns(file)[0] == [waiver("m1", "m2", "sam")]
  expect concerns(file)[1] == [copy_of("m1"), waiver("m1", "m2", "sam")]
  expect covered_bodies(file)[1] == "He says [REDACTED]"
}

// Returns a case in which Lee's m2 quotes Ann's request m1, with a link, and then answers it.
fn answered_request(others: [Message]) -> CaseFile {
  request = "Can we end the lease before the rent doubles in May?"
  answer = "No, your notice was late and the court will not forgive that."
  first: List<Message> = [
    mail("m1", "ann", "lee", request, :advice_request),
    mail("m2", "lee", "ann", "> {request}\n{answer}", :legal_advice),
  ]
  case_of(first + others, [quote("m1", "m2")])
}

test "eight words that straddle a quotation and its answer are a copy of both, and seven aren't" {
  file = answered_request([
    mail("m3", "ann", "bob", "FYI: the rent doubles in May? No, your notice was late."),
    mail("m4", "bob", "ann", "So it doubles in May? No, your notice was fine."),
  ])
  expect actions(file) == [:withhold, :withhold, :review, :produce]
  expect concerns(file)[2] == [copy_of("m1"), copy_of("m2")]
  expect covered_bodies(file)[2] == "FYI: [REDACTED]"
}

test "an outsider who has had a straddling copy has had just the passages that its words are in" {
  file = answered_request([
    mail("m3", "ann", "sam", "Before the rent doubles in May? No, your offer is low."),
    mail("m4", "lee", "bob", "No, your notice was late and the court will hear it.", :legal_advice),
  ])
  expect actions(file) == [:review, :review, :review, :review]
  expect concerns(file)[2]
    == [copy_of("m1"), copy_of("m2"), waiver("m1", "m3", "sam"), waiver("m2", "m3", "sam")]
}

test "a link from a straddling copy is followed, and makes a piece of one of its passages" {
  var file = advice_and_request("bob", "He says we would lose in court. Tell me when")
  file.messages += [
    mail("m3", "bob", "ann", "> says we would lose in court"),
    mail("m4", "bob", "ann", "So we would lose in court?"),
  ]
  expect actions(file) == [:withhold, :review, :produce, :produce]
  file.quotes.push(quoting("m2", "m3", "says we would lose in court"))
  expect actions(file) == [:withhold, :review, :review, :review]
}

test "a stretch doesn't go on from a title to its body, or into a rewording" {
  var file = advice_and_request("bob", "Lee says to hold off. {question}")
  file.messages[0] =
    with_tag(Message { ..file.messages[0], subject: "Bad news" }, :unsure, "Bad news")
  file.messages.push(
    mail(
      "m3",
      "ann",
      "sam",
      each("News: I have read the lease and we", "Hold off. Tell me when you served the"),
    )
  )
  file.quotes = [
    Quote { ..quoting("m1", "m2", forecast), reworded: "Lee says to hold off" },
    quoting("m1", "m2", question),
  ]
  expect actions(file)[2] == :produce
}
