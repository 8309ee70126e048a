import ./case_file { Message, Quote, Rules }
import ./proposals { Doubtful }
import ./tests/support/answers { actions, concerns, copy_of, covered_bodies, waiver }
import ./tests/support/samples { attaching, attachment, case_of, mail, on, pasted, quote, with_tag }

test "an empty case has no proposals" { expect actions(case_of([])).is_empty() }

test "advice is protected only once its sender has become counsel" {
  file = case_of([
    on("2025-06-30", mail("m1", "gil", "ann", "Keep the records.", :legal_advice)),
    on("2025-07-01", mail("m2", "gil", "ann", "Admit nothing.", :legal_advice)),
  ])
  expect actions(file) == [:review, :withhold]
  expect concerns(file)[0] == [:doubtful(Doubtful { reason: :no_counsel })]
}

test "a case's rules may say that an in-house lawyer isn't counsel" {
  var file = case_of([on("2025-07-01", mail("m1", "gil", "ann", "Admit nothing.", :legal_advice))])
  file.rules.roles["in-house"] = :client
  file.rules.advice_without_counsel = :produce
  expect actions(file) == [:produce]
}

test "an attachment is judged by its own tags" {
  advice = attaching(mail("m1", "lee", "ann", "Do not sign.", :legal_advice), [
    attachment("a1", "a1.pdf", "Lease"),
  ])
  cover_note = attaching(mail("m2", "lee", "ann", "See the memo."), [
    attachment("a2", "a2.pdf", "Settle.", :legal_advice),
  ])
  expect actions(case_of([advice, cover_note])) == [:withhold, :produce, :produce, :withhold]
}

test "an attachment with no text is never cleared" {
  message = mail("m1", "lee", "ann", "Two scans.")
  scans = [attachment("a1", "a1.pdf", ""), attachment("a2", "a2.pdf", "", :legal_advice)]
  file = case_of([attaching(message, scans)])
  expect actions(file) == [:produce, :review, :withhold]
  expect concerns(file)[1] == [:unreadable]
}

test "advice is followed through quotations of quotations, whatever their order in the file" {
  file = case_of(
    [
      mail("m3", "bob", "ann", "Agreed.\n> FYI\n>> Do not\n>> sign it."),
      mail("m2", "ann", "bob", "FYI\n> Do not sign it."),
      mail("m1", "lee", "ann", "Do not sign it.", :legal_advice),
    ],
    [quote("m2", "m3"), quote("m1", "m2")],
  )
  expect actions(file) == [:redact, :redact, :withhold]
  expect covered_bodies(file)[0] == "Agreed.\n> FYI\n>> [REDACTED]"
  expect screen(file).proposals()[0].grounds == [Basis { ground: :legal_advice, source: "m1" }]
}

test "only the protected part of a quotation is covered" {
  file = case_of(
    [
      with_tag(
        mail("m1", "lee", "ann", "Lunch is at noon. Settle now."),
        :legal_advice,
        "Settle now",
      ),
      mail("m2", "ann", "bob", "> at noon. Settle"),
      mail("m3", "ann", "sam", "> Lunch is at noon."),
    ],
    [
      Quote { ..quote("m1", "m2"), passage: "at noon. Settle" },
      Quote { ..quote("m1", "m3"), passage: "Lunch is at noon." },
    ],
  )
  expect actions(file) == [:redact, :redact, :produce]
  expect covered_bodies(file)[1] == "> at noon. [REDACTED]"
}

test "a forward that adds nothing is withheld, however it's tagged" {
  forward = mail("m2", "ann", "bob", "> Do not sign.", each(:business, :legal_advice, none))
  file =
    case_of([mail("m1", "lee", "ann", "Do not sign.", :legal_advice), forward], [quote("m1", "m2")])
  expect actions(file) == [:withhold, :withhold]
}

test "an ordinary email isn't protected by being forwarded to a lawyer" {
  file = case_of(
    [
      mail("m1", "sam", "ann", "Pay by Friday."),
      mail("m2", "ann", "lee", "Must we?\n> Pay by Friday.", :advice_request),
    ],
    [quote("m1", "m2")],
  )
  expect actions(file) == [:produce, :redact]
  expect covered_bodies(file)[1] == "[REDACTED]\n> Pay by Friday."
}

test "a lawyer's own words stay covered when they repeat the quoted ones" {
  file = case_of(
    [
      mail("m1", "bob", "ann", "Sign the lease."),
      mail("m2", "lee", "ann", "Do not sign the lease.\n> Sign the lease.", :legal_advice),
    ],
    [quote("m1", "m2")],
  )
  expect actions(file) == [:produce, :withhold]
}

test "a reworded quotation is sent for review, and so is a quotation of that" {
  file = case_of(
    [
      mail("m1", "lee", "ann", "Do not sign.", :legal_advice),
      mail("m2", "ann", "bob", "Hi. Lee says to hold off."),
      mail("m3", "bob", "ann", "Why? > hold off"),
    ],
    [
      Quote { ..quote("m1", "m2"), reworded: "Lee says to hold off" },
      Quote { ..quote("m2", "m3"), passage: "hold off" },
    ],
  )
  expect actions(file) == [:withhold, :review, :review]
  expect concerns(file)[2] == [copy_of("m1")]
  expect covered_bodies(file)[1] == "Hi. [REDACTED]"
}

test "a quotation of text that's in doubt waits for the same ruling" {
  file = case_of(
    [
      mail("m1", "lee", "ann", "Do not sign.", none),
      mail("m2", "ann", "bob", "FYI > Do not sign."),
    ],
    [quote("m1", "m2")],
  )
  expect actions(file) == [:review, :review]
  expect concerns(file)[1] == [copy_of("m1")]
}

const long_advice = "In my view the notice was served late, so you may lawfully end the lease."

test "eight words of advice in a row are a copy, with no link, and seven aren't" {
  file = pasted(long_advice, "Good news: THE NOTICE was served\nlate so you may. Ann")
  expect actions(file) == [:withhold, :review]
  expect concerns(file)[1] == [copy_of("m1")]
  expect covered_bodies(file)[1] == "Good news: [REDACTED] Ann"
  expect actions(pasted(long_advice, "The notice was served late, so you")) == [:withhold, :produce]
}

test "all of a short passage is a copy, unless the rules say that it's too short to tell" {
  var file = pasted("Settle now.", "We should settle now, I hear.")
  expect actions(file) == [:withhold, :review]
  file.rules.shortest_copy_words = 3
  expect actions(file) == [:withhold, :produce]
}

test "Japanese advice is still a copy when its voicing marks are separate characters" {
  body = each("サインはタ\u{3099}メて\u{3099}す", "ｻｲﾝはﾀﾞﾒです")
  expect actions(pasted("サインはダメです", body)) == [:withhold, :review]
}

test "advice is still a copy when it's spelled with other characters that read the same" {
  (advice, body) = each(
    ("ห้ามท\u{e33}สัญญา", "ห้ามท\u{e4d}\u{e32}สัญญา"),
    ("อย\u{e39}\u{e48}ต่อ", "อย\u{e48}\u{e39}ต่อ"),
    ("\u{edc}\u{eb5}\u{ec9}ສິນ", "\u{eab}\u{e99}\u{eb5}\u{ec9}ສິນ"),
    ("\u{1026}\u{1038}စား", "\u{1025}\u{102e}\u{1038}စား"),
    ("和解すべきです", "＞和解す\n＞べきです"),
    ("(株)山田と和解", "㈱山田と和解"),
    ("サーバー2を消すな", "サーバー\n2を消すな"),
    ("Sözleşmeyi imzalamayın.", "SÖZLEŞMEYİ İMZALAMAYIN."),
    ("Don't sign it.", "Don´t sign it."),
    ("● Settle now\n● Admit nothing", "- Settle now\n- Admit nothing"),
  )
  expect actions(pasted(advice, body)) == [:withhold, :review]
  expect actions(pasted(body, advice)) == [:withhold, :review]
}

test "a word without its accents, or hyphenated at the end of a line, is a different word" {
  body = each("Refuse the cafe settlement.", "Refuse the café settle-\nment.")
  expect actions(pasted("Refuse the café settlement.", body)) == [:withhold, :produce]
}

test "copies are found in subjects, file names and attachments, and in earlier mail" {
  file = case_of([
    mail("m1", "lee", "ann", "Settle now.", :legal_advice),
    Message { ..mail("m2", "ann", "bob", "Hi"), subject: "Re: settle now" },
    attaching(mail("m3", "ann", "bob", "Hi"), [attachment("a1", "a1.pdf", "Minutes. Settle now.")]),
    attaching(mail("m4", "ann", "bob", "Hi"), [
      attachment("settle_now", "settle_now.pdf", "Minutes."),
    ]),
    on("2024-01-01", mail("m5", "ann", "bob", "Draft: settle now")),
  ])
  expect actions(file) == [:withhold, :review, :produce, :review, :produce, :review, :review]
}

test "a second copy beside a linked one isn't overlooked" {
  var file = pasted(long_advice, "So the notice was served late, so you may go.\n> {long_advice}")
  file.quotes.push(quote("m1", "m2"))
  expect actions(file) == [:withhold, :review]
}

test "a copy of two passages is put down to the first that's protected, or else to the first" {
  var file = case_of([
    mail("m1", "lee", "bob", "Settle now.", :unsure),
    mail("m2", "lee", "ann", "Settle now.", :legal_advice),
    mail("m3", "ann", "bob", "So we settle now?"),
  ])
  expect actions(file) == [:review, :withhold, :review]
  expect concerns(file)[2] == [copy_of("m2")]

  // A waiver still names the first.
  file.messages[2].to = ["sam"]
  expect concerns(file)[2] == [copy_of("m2"), waiver("m1", "m3", "sam")]

  tags = file.messages[each(0, 1)].tags
  for edit message in file.messages[..2] { message.tags = tags }
  expect concerns(file)[2] == [copy_of("m1"), waiver("m1", "m3", "sam")]
}

test "a copy names the advice, though an untagged paste of it comes first in the file" {
  file = case_of([
    mail("m1", "lee", "bob", long_advice, none),
    mail("m2", "lee", "ann", long_advice, :legal_advice),
    mail("m3", "ann", "bob", long_advice),
  ])
  expect actions(file) == [:review, :withhold, :review]
  expect concerns(file)[0] == [:doubtful(Doubtful { reason: :untagged }), copy_of("m2")]
  expect concerns(file)[2] == [copy_of("m2")]
}

test "a document's doubts come first, even one that only a repeat in its subject raises" {
  forward = with_tag(mail("m2", "lee", "bob", "Do not sign the lease.", none), :business, "Do not")
  var file = case_of(
    [mail("m1", "lee", "ann", "Do not sign the lease.", :legal_advice), forward],
    [quote("m1", "m2")],
  )
  file.messages.push(mail("m3", "lee", "ann", "Settle.", :legal_advice))
  file.messages[1].subject = "Settle, or sign the lease?"
  expect concerns(file)[1] == [:doubtful(Doubtful { reason: :untagged }), copy_of("m3")]
}

test "links and pasting are followed in any mix" {
  file = case_of(
    [
      mail("m1", "lee", "ann", "Settle now.", :legal_advice),
      mail("m2", "ann", "bob", "Lee: settle now"),
      mail("m3", "bob", "ann", "So we pay up?"),
      mail("m4", "bob", "dan", "Dan, we pay up."),
    ],
    [Quote { ..quote("m2", "m3"), passage: "settle now", reworded: "we pay up" }],
  )
  expect actions(file) == [:withhold, :review, :review, :review]
  expect concerns(file)[3] == [copy_of("m1")]
}

test "a scan is followed to an outsider by its link" {
  file = case_of(
    [
      attaching(mail("m1", "lee", "ann", "Hi"), [attachment("a1", "a1.pdf", "", :legal_advice)]),
      attaching(mail("m2", "ann", "sam", "Hi"), [attachment("a2", "a2.pdf", "")]),
    ],
    [quote("a1", "a2")],
  )
  expect concerns(file)[1] == [waiver("a1", "a2", "sam")]
}

// Returns a case in which Sam's a1 is linked to Ann's a2, which is a request to Lee.
fn passed_to_counsel(from_sam: Str, to_lee: Str) -> CaseFile {
  case_of(
    [
      attaching(mail("m1", "sam", "ann", "Signed copy attached."), [
        attachment("a1", "a1.pdf", from_sam),
      ]),
      on("2025-03-05", attaching(mail("m2", "ann", "lee", "Here it is."), [
        attachment("a2", "a2.pdf", to_lee, :advice_request),
      ])),
    ],
    [quote("a1", "a2")],
  )
}

test "a link between two scans is followed back to an outsider" {
  file = passed_to_counsel("", "")
  expect actions(file) == [:produce, :review, :produce, :review]
  expect concerns(file)[1] == [copy_of("a2"), waiver("a2", "a1", "sam"), :unreadable]
  expect concerns(file)[3] == [waiver("a2", "a1", "sam")]
  expect screen(file).proposals()[1].grounds.is_empty()
}

test "a link isn't followed back if either end has text, or is a message" {
  var file = passed_to_counsel("", "")
  match each(0..3) {
    0 => file = passed_to_counsel("Lease", "")
    1 => file = passed_to_counsel("", "Lease")
    else => {
      file.messages[0].body = ""
      file.quotes = [quote("m1", "a2")]
    }
  }

  expect actions(file)[3] == :withhold
}

test "a link from a scan doesn't make copies of the scans that it doesn't name" {
  file = case_of(
    [
      attaching(mail("m1", "lee", "ann", "Hi"), [attachment("a1", "a1.pdf", "", :legal_advice)]),
      attaching(mail("m2", "ann", "bob", "Hi"), [attachment("a2", "a2.pdf", "")]),
      attaching(mail("m3", "ann", "sam", "Hi"), [attachment("a3", "a3.pdf", "")]),
    ],
    [quote("a1", "a2")],
  )
  expect actions(file)[1] == :withhold and concerns(file)[5] == [:unreadable]
}

fn listing(stamp: Str, given: CaseFile) -> CaseFile {
  CaseFile { ..given, rules: Rules { ..given.rules, boilerplate: [stamp] } }
}

test "a stamped scan that's advice is withheld, though it has no name or a copy is under review" {
  var opinion_scan = attaching(mail("m1", "lee", "ann", "Hi"), [
    attachment("a1", "a1.pdf", "Scanned", :legal_advice),
  ])
  opinion_scan.attachments[0].name = each("", "opinion.pdf")
  passed_on =
    attaching(mail("m2", "ann", "bob", "Hi"), [attachment("a2", "a2.pdf", each("", "Scanned"))])
  link = each(quote("a1", "a2"), quote("a2", "a1"))
  file = listing("Scanned", case_of([opinion_scan, passed_on], [link]))
  expect actions(file) == [:produce, :withhold, :produce, :review]
  expect covered_bodies(file)[1] == "Scanned" and concerns(file)[3] == [copy_of("a1"), :unreadable]
}

test "a message that's only a signature is produced, unless a link starts from it" {
  messages = [mail("m1", "lee", "ann", "Lee Chen", none), mail("m2", "ann", "bob", "Lee Chen")]
  expect actions(listing("Lee Chen", case_of(messages))) == [:produce, :produce]
  expect actions(listing("Lee Chen", case_of(messages, [quote("m1", "m2")]))) == [:review, :review]
}

test "a link still carries listed words that are tagged as advice, though they're all of the body" {
  messages = [
    with_tag(mail("m1", "lee", "ann", "Approved", none), :legal_advice, "Approved"),
    mail("m2", "ann", "bob", "Go ahead.\n> Approved"),
  ]
  var file = listing("Approved", case_of(messages, [quote("m1", "m2")]))
  file.rules.shortest_copy_words = 2
  expect actions(file) == [:withhold, :redact]
}
