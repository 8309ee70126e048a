import ./case_file { Attachment, Message, Tag }
import ./tests/support/answers { expect_log, log_cells, printed_log }
import ./tests/support/samples { attaching, attachment, case_of, mail, on, quote, with_tag }

test "withheld and redacted documents are logged, with people as they stood that day" {
  request = Message { ..mail("m1", "gil", "lee", "May we?", :advice_request), cc: ["ann", "pat"] }
  file = case_of(
    [
      request,
      on("2025-07-01", mail("m2", "gil", "ann", "We asked: > May we?")),
      mail("m3", "ann", "bob", "Sales are up."),
      mail("m4", "lee", "bob", "Call me.", :unsure),
    ],
    [quote("m1", "m2")],
  )
  expect_log(file, [
    `"m1","","2025-03-04","Gil Moss (client)","Lee Chen (counsel)","Ann Roy (client); Pat Diaz (confidant)","","withheld","Confidential request for legal advice",""`,
    `m2,,2025-07-01,Gil Moss (counsel),Ann Roy (client),,,redacted,Confidential request for legal advice quoted from m1,`,
  ])
}

test "a document with several passages has one row, and an attachment has its own" {
  memo = attachment("a1", "memo", "Pay.", :legal_advice)
  advice = with_tag(
    mail("m1", "lee", "ann", "Settle. Why? Lie low.", :legal_advice),
    :advice_request,
    "Why",
  )
  expect_log(case_of([attaching(advice, [memo])]), [
    `"m1","","2025-03-04","Lee Chen (counsel)","Ann Roy (client)","","","withheld","Confidential legal advice; Confidential request for legal advice",""`,
    `a1,m1,2025-03-04,Lee Chen (counsel),Ann Roy (client),,,withheld,Confidential legal advice,memo`,
  ])
}

test "the log's words are the same whatever a withheld message and its attachment say" (
  subject: Text,
  body: Text,
  name: Text,
  text: Text,
) {
  // The subject and the name are tagged too, since by chance they may repeat the body.
  tags: List<Tag> = [Tag { purpose: :legal_advice }]
  memo = Attachment {
    id: "a1",
    name: "x {name}",
    text,
    tags: tags + [Tag { purpose: :legal_advice, passage: "x {name}" }],
  }

  message = Message {
    ..mail("m1", "lee", "ann", body, :legal_advice),
    subject: "y {subject}",
    attachments: [memo],
  }

  file = case_of([with_tag(message, :legal_advice, message.subject)])
  logged = log_cells(file)
  expect logged.map(cells => cells[..9].join(",")) == [
    "m1,,2025-03-04,Lee Chen (counsel),Ann Roy (client),,,withheld,Confidential legal advice",
    "a1,m1,2025-03-04,Lee Chen (counsel),Ann Roy (client),,,withheld,Confidential legal advice",
  ]

  // As in the production, punctuation is left if it touches no word.
  for cells in logged {
    expect cells.size == 10 and cells[9].starts_with("[REDACTED]") and split(cells[9]).size == 1
  }
}

test "a name can't run as a spreadsheet's formula" {
  var file = case_of([mail("m1", "lee", "ann", "Settle.", :legal_advice)])
  file.people[0].name = "=cmd()"
  expect log_cells(file)[0][3] == "'=cmd() (counsel)"
}

test "the log has no byte-order mark, and an id that begins with a minus gets an apostrophe" {
  file = case_of([mail("-1a@x", "lee", "ann", "Settle.", :legal_advice)])
  expect printed_log(file).starts_with("document,")
  expect log_cells(file)[0][0] == "'-1a@x"
}
