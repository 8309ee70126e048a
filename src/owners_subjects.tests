// The owner's own cases for the log's subjects, with the exact output that each has to give.
import ./case_file { Message }
import ./tests/support/answers { expect_log }
import ./tests/support/samples {
  attachment, case_of, confirming, mail, quote, ruled, ruling, titled,
}

const advice = "The break clause is weak and we would lose in court."

test "withheld and redacted messages give their subjects" {
  messages = [
    titled("Harbour Street premises", mail("m1", "lee", "ann", advice, :legal_advice)),
    titled("Fw: Harbour Street premises", mail("m2", "ann", "bob", "Hold the budget.\n> {advice}")),
    titled("Lunch", mail("m3", "bob", "ann", "Noon suits me.")),
  ]
  expect_log(case_of(messages, [quote("m1", "m2")]), [
    `m1,,2025-03-04,Lee Chen (counsel),Ann Roy (client),,,withheld,Confidential legal advice,Harbour Street premises`,
    `m2,,2025-03-04,Ann Roy (client),Bob Day (client),,,redacted,Confidential legal advice quoted from m1,Fw: Harbour Street premises`,
  ])
}

test "an attachment gives its file name" {
  first = Message {
    ..mail("m1", "lee", "ann", "Your notice was served late.", :legal_advice),
    subject: "Harbour Street",
    attachments: [
      attachment("m1-a", "Memo_v2.docx", advice, :legal_advice),
      attachment("m1-b", "plan.pdf", "Ground floor, east wing."),
    ],
  }

  second = Message {
    ..mail("m2", "lee", "ann", "See enclosed."),
    subject: "Papers",
    attachments: [attachment("m2-a", "OPINION.pdf", "Do not sign until May.", :legal_advice)],
  }

  expect_log(case_of([first, second]), [
    `m1,,2025-03-04,Lee Chen (counsel),Ann Roy (client),,,withheld,Confidential legal advice,Harbour Street`,
    `m1-a,m1,2025-03-04,Lee Chen (counsel),Ann Roy (client),,,withheld,Confidential legal advice,Memo_v2.docx`,
    `m2-a,m2,2025-03-04,Lee Chen (counsel),Ann Roy (client),,,withheld,Confidential legal advice,OPINION.pdf`,
  ])
}

test "the cell is empty where there's no subject or file name" {
  request = mail("m1", "ann", "lee", "Can we sue the agent?", :advice_request)
  answer = Message {
    ..mail("m2", "lee", "ann", "Your notice was served late.", :legal_advice),
    subject: "Papers",
    attachments: [attachment("m2-a", "", advice, :legal_advice)],
  }

  expect_log(case_of([request, answer]), [
    `m1,,2025-03-04,Ann Roy (client),Lee Chen (counsel),,,withheld,Confidential request for legal advice,`,
    `m2,,2025-03-04,Lee Chen (counsel),Ann Roy (client),,,withheld,Confidential legal advice,Papers`,
    `m2-a,m2,2025-03-04,Lee Chen (counsel),Ann Roy (client),,,withheld,Confidential legal advice,`,
  ])
}

test "commas, quotation marks and formulas are dealt with as in the other columns" {
  messages = [
    titled(`Café Müller, "Unit 7"`, mail("m1", "lee", "ann", advice, :legal_advice)),
    titled("=Q3+Q4", mail("m2", "lee", "ann", "Your notice was served late.", :legal_advice)),
  ]
  expect_log(case_of(messages), [
    `m1,,2025-03-04,Lee Chen (counsel),Ann Roy (client),,,withheld,Confidential legal advice,"Café Müller, ""Unit 7"""`,
    `"m2","","2025-03-04","Lee Chen (counsel)","Ann Roy (client)","","","withheld","Confidential legal advice","'=Q3+Q4"`,
  ])
}

test "a log with no entries has the heading" {
  messages = [
    titled("Harbour Street", mail("m1", "lee", "ann", advice, :unsure)),
    titled("Lunch", mail("m2", "bob", "ann", "Noon suits me.")),
  ]
  expect_log(case_of(messages), [])
}

test "documents whose grounds come from rulings give their subjects" {
  file = case_of([
    titled("Harbour Street", mail("m1", "lee", "ann", advice, :unsure)),
    titled("RE: Next quarter", mail("m2", "ann", "bob", "Hold the budget. {advice}")),
  ])
  rulings = [ruling(:legal_advice, "m1"), confirming("m2", "m1")]
  expect_log(ruled(file, rulings), [
    `m1,,2025-03-04,Lee Chen (counsel),Ann Roy (client),,,withheld,Confidential legal advice,Harbour Street`,
    `m2,,2025-03-04,Ann Roy (client),Bob Day (client),,,redacted,Confidential legal advice quoted from m1,RE: Next quarter`,
  ])
}
