// The log has a row for each document that's withheld or redacted.
import /src/case_file { Attachment, Message, Tag }
import /src/words { split }
import ./support/answers { expect_log, log_cells, printed_log }
import ./support/samples {
  attaching, attachment, case_of, confirming, mail, on, quote, ruled, ruling, titled, weak,
  with_tag,
}

test "withheld and redacted documents are logged, with people as they stood that day" {
  request = Message { ..mail("m1", "gil", "lee", "May we?", :advice_request), cc: ["ann", "pat"] }
  file = case_of(
    [
      request,
      on("2025-07-01", mail("m2", "gil", "ann", "We asked: > May we?")),
      mail("m3", "ann", "bob", "Sales are up."),
      mail("m4", "lee", "bob", "Call me.", :unsure),
    ],
    [quote("m1", "m2")],
  )
  expect_log(file, [
    `"m1","","2025-03-04","Gil Moss (client)","Lee Chen (counsel)","Ann Roy (client); Pat Oak (confidant)","","withheld","Confidential request for legal advice",""`,
    `m2,,2025-07-01,Gil Moss (counsel),Ann Roy (client),,,redacted,Confidential request for legal advice quoted from m1,`,
  ])
}

test "a document with several passages has one row, and an attachment has its own" {
  memo = attachment("a1", "memo", "Pay.", :legal_advice)
  advice = with_tag(
    mail("m1", "lee", "ann", "Settle. Why? Lie low.", :legal_advice),
    :advice_request,
    "Why",
  )
  expect_log(case_of([attaching(advice, [memo])]), [
    `"m1","","2025-03-04","Lee Chen (counsel)","Ann Roy (client)","","","withheld","Confidential legal advice; Confidential request for legal advice",""`,
    `a1,m1,2025-03-04,Lee Chen (counsel),Ann Roy (client),,,withheld,Confidential legal advice,memo`,
  ])
}

test "the log's words are the same whatever a withheld message and its attachment say" (
  subject: Text,
  body: Text,
  name: Text,
  text: Text,
) {
  // The subject and the name are tagged too, since by chance they may repeat the body.
  tags: List<Tag> = [Tag { purpose: :legal_advice }]
  memo = Attachment {
    id: "a1",
    name: "x {name}",
    text,
    tags: tags + [Tag { purpose: :legal_advice, passage: "x {name}" }],
  }

  message = Message {
    ..mail("m1", "lee", "ann", body, :legal_advice),
    subject: "y {subject}",
    attachments: [memo],
  }

  file = case_of([with_tag(message, :legal_advice, message.subject)])
  logged = log_cells(file)
  expect logged.map(cells => cells[..9].join(",")) == [
    "m1,,2025-03-04,Lee Chen (counsel),Ann Roy (client),,,withheld,Confidential legal advice",
    "a1,m1,2025-03-04,Lee Chen (counsel),Ann Roy (client),,,withheld,Confidential legal advice",
  ]

  // As in the production, punctuation is left if it touches no word.
  for cells in logged {
    expect cells.size == 10 and cells[9].starts_with("[REDACTED]") and split(cells[9]).size == 1
  }
}

test "a name can't run as a spreadsheet's formula" {
  var file = case_of([mail("m1", "lee", "ann", "Settle.", :legal_advice)])
  file.people[0].name = "=cmd()"
  expect log_cells(file)[0][3] == "'=cmd() (counsel)"
}

test "the log has no byte-order mark, and an id that begins with a minus gets an apostrophe" {
  file = case_of([mail("-1a@x", "lee", "ann", "Settle.", :legal_advice)])
  expect printed_log(file).starts_with("document,")
  expect log_cells(file)[0][0] == "'-1a@x"
}

test "withheld and redacted messages give their subjects" {
  messages = [
    titled("Harbour Street premises", mail("m1", "lee", "ann", weak, :legal_advice)),
    titled("Fw: Harbour Street premises", mail("m2", "ann", "bob", "Hold the budget.\n> {weak}")),
    titled("Lunch", mail("m3", "bob", "ann", "Noon suits me.")),
  ]
  expect_log(case_of(messages, [quote("m1", "m2")]), [
    `m1,,2025-03-04,Lee Chen (counsel),Ann Roy (client),,,withheld,Confidential legal advice,Harbour Street premises`,
    `m2,,2025-03-04,Ann Roy (client),Bob Day (client),,,redacted,Confidential legal advice quoted from m1,Fw: Harbour Street premises`,
  ])
}

test "an attachment gives its file name" {
  first = Message {
    ..mail("m1", "lee", "ann", "Your notice was served late.", :legal_advice),
    subject: "Harbour Street",
    attachments: [
      attachment("m1-a", "Memo_v2.docx", weak, :legal_advice),
      attachment("m1-b", "plan.pdf", "Ground floor, east wing."),
    ],
  }

  second = Message {
    ..mail("m2", "lee", "ann", "See enclosed."),
    subject: "Papers",
    attachments: [attachment("m2-a", "OPINION.pdf", "Do not sign until May.", :legal_advice)],
  }

  expect_log(case_of([first, second]), [
    `m1,,2025-03-04,Lee Chen (counsel),Ann Roy (client),,,withheld,Confidential legal advice,Harbour Street`,
    `m1-a,m1,2025-03-04,Lee Chen (counsel),Ann Roy (client),,,withheld,Confidential legal advice,Memo_v2.docx`,
    `m2-a,m2,2025-03-04,Lee Chen (counsel),Ann Roy (client),,,withheld,Confidential legal advice,OPINION.pdf`,
  ])
}

test "the cell is empty where there's no subject or file name" {
  request = mail("m1", "ann", "lee", "Can we sue the agent?", :advice_request)
  answer = Message {
    ..mail("m2", "lee", "ann", "Your notice was served late.", :legal_advice),
    subject: "Papers",
    attachments: [attachment("m2-a", "", weak, :legal_advice)],
  }

  expect_log(case_of([request, answer]), [
    `m1,,2025-03-04,Ann Roy (client),Lee Chen (counsel),,,withheld,Confidential request for legal advice,`,
    `m2,,2025-03-04,Lee Chen (counsel),Ann Roy (client),,,withheld,Confidential legal advice,Papers`,
    `m2-a,m2,2025-03-04,Lee Chen (counsel),Ann Roy (client),,,withheld,Confidential legal advice,`,
  ])
}

test "commas, quotation marks and formulas are dealt with as in the other columns" {
  messages = [
    titled(`Café Müller, "Unit 7"`, mail("m1", "lee", "ann", weak, :legal_advice)),
    titled("=Q3+Q4", mail("m2", "lee", "ann", "Your notice was served late.", :legal_advice)),
  ]
  expect_log(case_of(messages), [
    `m1,,2025-03-04,Lee Chen (counsel),Ann Roy (client),,,withheld,Confidential legal advice,"Café Müller, ""Unit 7"""`,
    `"m2","","2025-03-04","Lee Chen (counsel)","Ann Roy (client)","","","withheld","Confidential legal advice","'=Q3+Q4"`,
  ])
}

test "a log with no entries has the heading" {
  messages = [
    titled("Harbour Street", mail("m1", "lee", "ann", weak, :unsure)),
    titled("Lunch", mail("m2", "bob", "ann", "Noon suits me.")),
  ]
  expect_log(case_of(messages), [])
}

test "documents whose grounds come from rulings give their subjects" {
  file = case_of([
    titled("Harbour Street", mail("m1", "lee", "ann", weak, :unsure)),
    titled("RE: Next quarter", mail("m2", "ann", "bob", "Hold the budget. {weak}")),
  ])
  rulings = [ruling(:legal_advice, "m1"), confirming("m2", "m1")]
  expect_log(ruled(file, rulings), [
    `m1,,2025-03-04,Lee Chen (counsel),Ann Roy (client),,,withheld,Confidential legal advice,Harbour Street`,
    `m2,,2025-03-04,Ann Roy (client),Bob Day (client),,,redacted,Confidential legal advice quoted from m1,RE: Next quarter`,
  ])
}

test "the log names everyone who was copied, and leaves out advice to someone who had just left" {
  arrears = mail("m1", "lee", "dan", "Pay nothing before the hearing.", :legal_advice)
  leaving = mail("m2", "lee", "dan", "Sign the release today.", :legal_advice)
  guarantee = mail("m3", "ann", "lee", "Is the guarantee binding?", :advice_request)
  file = case_of([
    on("2025-06-30", Message { ..arrears, subject: "Arrears", cc: ["ann", "bob"], bcc: ["pat"] }),
    on("2025-07-01", titled("Leaving", leaving)),
    on("2025-07-01", titled("Guarantee", guarantee)),
  ])
  expect_log(file, [
    `"m1","","2025-06-30","Lee Chen (counsel)","Dan Fox (client)","Ann Roy (client); Bob Day (client)","Pat Oak (confidant)","withheld","Confidential legal advice","Arrears"`,
    `m3,,2025-07-01,Ann Roy (client),Lee Chen (counsel),,,withheld,Confidential request for legal advice,Guarantee`,
  ])
}
