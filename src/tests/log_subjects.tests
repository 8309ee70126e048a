// What the log covers of a subject or a file name.
import /src/case_file { CaseFile, Message, Purpose }
import /src/privilege_log { entries }
import /src/screening { screen }
import ./support/answers { expect_log, log_cells }
import ./support/model { passage_texts, split_words }
import ./support/random_cases { drafts_of }
import ./support/random_subjects { echoing_case, replying_case }
import ./support/samples {
  attaching, attachment, case_of, coincidence_everywhere, confirming, mail, quote, ruled, ruling_on,
  titled, weak, with_tag,
}

fn letter(subject: Str, body: Str = weak) -> Message {
  titled(subject, mail("m1", "lee", "ann", body, :legal_advice))
}

// Returns the subjects of the documents that are withheld or redacted.
fn subjects(file: CaseFile) -> List<Text> { entries(screen(file)).map(entry => entry.subject) }

test "a subject that shares up to three words in a row with the body is given as it's written" {
  subject =
    each("", " ?! ", "RE:  Café, “Unit 7”", "The break clause", "Break clause: lose in court")
  expect subjects(case_of([letter(subject)])) == [subject]
}

test "four words in a row from the body are covered, however they're written" {
  (subject, given) = each(
    ("Re: we would lose in court", "Re: [REDACTED]"),
    ("THE BREAK-CLAUSE IS... (Unit 7)", "[REDACTED] (Unit 7)"),
    ("break clause is weak, so would lose in court!", "[REDACTED] so [REDACTED]"),
  )
  expect subjects(case_of([letter(subject)])) == [given]
}

test "a tag or a ruling on a subject covers the words that it protects" {
  message = letter("Unit 7: pay up")
  file = each(
    case_of([with_tag(message, :legal_advice, "pay up")]),
    ruled(case_of([message]), [ruling_on(:legal_advice, "m1", "pay up")]),
  )
  expect subjects(file) == ["Unit 7: [REDACTED]"]
}

test "a subject or a scan's name that's all there is to protect is covered" {
  scan = attachment("a1", "Pay up.pdf", "", :legal_advice)
  expect subjects(case_of([attaching(letter("Admit nothing", ""), [scan])]))
    == ["[REDACTED]", "[REDACTED]"]
}

test "a linked or confirmed copy of advice in a subject is covered" {
  messages = [letter("Unit 7", "Settle."), titled("Fw: settle", mail("m2", "ann", "bob", "See."))]
  file =
    each(case_of(messages, [quote("m1", "m2")]), ruled(case_of(messages), [confirming("m2", "m1")]))
  expect subjects(file) == ["Unit 7", "Fw: [REDACTED]"]
}

test "body text is covered even where the screening doesn't call it a copy" {
  (subject, body) =
    each((weak, weak), ("Pay up", "Pay up."), ("Pay up", "Pay up.\nLee Chen, Chen and Partners"))
  var file = case_of([letter("Re: {subject}", body)])
  file.rules.boilerplate = ["Lee Chen, Chen and Partners"]
  if each(true, false) {
    file.rules.shortest_copy_words = 20
  } else {
    file.rulings = [ruling_on(:coincidence, "m1", subject)]
  }

  expect subjects(file) == ["Re: [REDACTED]"]
}

test "a redacted document's ordinary body text is covered too" {
  body = each("Hold the budget today.", "Hold it.")
  message = titled("{body} Unit 7, pay up", mail("m1", "lee", "ann", body))
  expect subjects(case_of([with_tag(message, :legal_advice, "pay up")]))
    == ["[REDACTED] Unit 7, [REDACTED]"]
}

test "another document's body text is covered, unless that's produced in full" {
  (purpose, given) = each(
    (Purpose.legal_advice, "Re: [REDACTED]"),
    (Purpose.unsure, "Re: [REDACTED]"),
    (Purpose.business, "Re: your notice was late"),
  )
  other = mail("m2", "lee", "ann", "I fear that your notice was late.", purpose)
  expect subjects(case_of([letter("Re: your notice was late"), other]))[0] == given
}

test "a file name that repeats its message's body is covered" {
  memo = attachment("a1", "we_would_lose_in_court v2.pdf", "Pay up.", :legal_advice)
  expect subjects(case_of([attaching(letter("Unit 7"), [memo])])) == ["Unit 7", "[REDACTED] v2.pdf"]
}

test "another document's short body is covered though the case's rules call it too short" {
  var file = case_of([letter("Invoice no 7"), mail("m2", "lee", "ann", "No.", :legal_advice)])
  file.rules.shortest_copy_words = 2
  expect subjects(file) == ["Invoice [REDACTED] 7", ""]
}

test "a passage that's in doubt is covered, even if it's only a subject" {
  subject = each("Pay up", "Pay up or be sued")
  var file = case_of([letter("Re: {subject}"), titled(subject, mail("m2", "lee", "ann", "", none))])
  file.rules.shortest_copy_words = 20
  expect subjects(file) == ["Re: [REDACTED]"]
}

test "a withheld body is covered even if it's only a signature, and a redacted short one isn't" {
  note = titled("Admit nothing", mail("m2", "lee", "ann", "Lee Chen", :legal_advice))
  aside = with_tag(mail("m3", "lee", "ann", "Lunch? Settle."), :legal_advice, "Settle")
  var file = case_of([letter("From Lee Chen: lunch, settle"), note, aside], [quote("m2", "m4")])
  file.messages.push(mail("m4", "ann", "bob", "FYI"))
  file.rules.boilerplate = ["Lee Chen"]
  file.rules.shortest_copy_words = 20
  expect subjects(file)[0] == "From [REDACTED] lunch, [REDACTED]"
}

test "a run doesn't reach from a body into the title before it, or the one after" {
  second = titled("Unit 7 pay the", mail("m2", "lee", "ann", "Call me at noon.", :legal_advice))
  third = titled("in court unit 7 pay the call me", mail("m3", "lee", "ann", "Go.", :legal_advice))
  expect subjects(case_of([letter(""), second, third])) == ["", second.subject, third.subject]
}

test "the log covers advice that's only a subject, in the subject of a reply too" {
  file = case_of([
    titled("Settle now, we would lose in court (EOM)", mail("m1", "lee", "ann", "", :legal_advice)),
    titled("Re: Settle now, we would lose in court", request("m2", "Why ever not, may I ask?")),
    titled("Days in court", request("m3", "How long might a trial take?")),
  ])
  expect_log(file, [
    `"m1","","2025-03-04","Lee Chen (counsel)","Ann Roy (client)","","","withheld","Confidential legal advice","[REDACTED]"`,
    `m2,,2025-03-04,Ann Roy (client),Lee Chen (counsel),,,withheld,Confidential request for legal advice,Re: [REDACTED]`,
    `m3,,2025-03-04,Ann Roy (client),Lee Chen (counsel),,,withheld,Confidential request for legal advice,Days in court`,
  ])
}

fn request(id: Str, body: Str) -> Message { mail(id, "ann", "lee", body, :advice_request) }

test "the log covers a short body or passage, whatever the rules and rulings say" {
  answer = "Turn it down.\n> Shall we take their offer?"
  messages = [
    titled("Lease", mail("m1", "lee", "ann", "Do not sign.", :legal_advice)),
    titled("Re: Do not sign", request("m2", "Why ever not, may I ask?")),
    titled("Offer", request("m3", "Shall we take their offer?")),
    titled("Turn it down", mail("m4", "lee", "ann", answer, :legal_advice)),
  ]
  var file = case_of(messages, [quote("m3", "m4")])
  file.rules.shortest_copy_words = 4
  file.rulings = [coincidence_everywhere("do not sign")]
  expect_log(file, [
    `m1,,2025-03-04,Lee Chen (counsel),Ann Roy (client),,,withheld,Confidential legal advice,Lease`,
    `m2,,2025-03-04,Ann Roy (client),Lee Chen (counsel),,,withheld,Confidential request for legal advice,Re: [REDACTED]`,
    `m3,,2025-03-04,Ann Roy (client),Lee Chen (counsel),,,withheld,Confidential request for legal advice,Offer`,
    `"m4","","2025-03-04","Lee Chen (counsel)","Ann Roy (client)","","","withheld","Confidential legal advice; Confidential request for legal advice quoted from m3","[REDACTED]"`,
  ])
}

fn repeats(text: Str, words: [Text]) -> Bool {
  " {split_words(text).join(" ")} ".contains(" {words.join(" ")} ")
}

test "no subject in the log has its own body, or four words in a row of any logged one" (
  seed: u64,
) {
  file = echoing_case(seed)
  rows = log_cells(file)
  for draft in drafts_of(file) {
    own = rows.first_where(cells => cells[0] == draft.id) else continue
    body = split_words(draft.text)
    expect body.is_empty() or not repeats(own[9], body)
    for end in 4..=body.size {
      expect not rows.any(cells => repeats(cells[9], body[end - 4..end]))
    }
  }
}

test "no subject in the log has four words of a passage, or all of one or of a withheld body" (
  seed: u64,
) {
  file = replying_case(seed)
  rows = log_cells(file)
  var barred = screen(file).documents
    .filter(each => each.proposal.action == :withhold)
    .map(each => split_words(each.document.body))
  for passage in passage_texts(file) {
    barred.push(passage)
    for end in 4..=passage.size { barred.push(copy passage[end - 4..end]) }
  }

  for words in barred.filter(each => each.join("") != "") {
    expect not rows.any(cells => repeats(cells[9], words))
  }
}
