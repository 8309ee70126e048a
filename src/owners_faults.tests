// The owner's own cases for faults that they reported, with the exact output that each has to give.
import json
import ./case_file { Attachment, CaseFile, Message, Tag }
import ./samples { case_of, mail, titled, with_tag }
import ./screening { screen }

fn proposals(file: CaseFile) -> List<Text> {
  screen(file).proposals().map(each => json.encode(each))
}

fn with_tagged_subject(id: Str, subject: Str, body: Str) -> Message {
  with_tag(titled(subject, mail(id, "lee", "ann", body, none)), :legal_advice, subject)
}

test "a tag on a subject or a file name leaves the body in doubt" {
  advice = "The break clause is weak and we would lose in court. Settle for anything under $40,000."
  memo = Attachment {
    id: "a1",
    name: "Why we fail.docx",
    text: "Their surveyor is the better witness.",
    tags: [Tag { purpose: :legal_advice, passage: "Why we fail" }],
  }

  picked_over = with_tagged_subject("m3", "Stop paying", "Noon is fine. Withhold the May rent.")
  file = case_of([
    with_tagged_subject("m1", "Settle now", "I have read the lease. {advice}"),
    with_tagged_subject("m2", "Admit nothing", "Admit nothing, since your notice was served late."),
    with_tag(picked_over, :legal_advice, "Withhold the May rent."),
    titled("RE: Do not sign yet", with_tagged_subject("m4", "Do not sign yet", "")),
    Message { ..mail("m5", "lee", "ann", "See attached."), attachments: [memo] },
  ])
  expect proposals(file) == [
    `{"id":"m1","action":"review","grounds":[{"ground":"legal_advice","source":"m1"}],"concerns":[{"kind":"doubtful","reason":"untagged"}],"in_title":[{"start":0,"end":10}],"in_body":[{"start":0,"end":110}]}`,
    `{"id":"m2","action":"review","grounds":[{"ground":"legal_advice","source":"m2"}],"concerns":[{"kind":"doubtful","reason":"untagged"}],"in_title":[{"start":0,"end":13}],"in_body":[{"start":0,"end":49}]}`,
    `{"id":"m3","action":"redact","grounds":[{"ground":"legal_advice","source":"m3"}],"concerns":[],"in_title":[{"start":0,"end":11}],"in_body":[{"start":14,"end":36}]}`,
    `{"id":"m4","action":"redact","grounds":[{"ground":"legal_advice","source":"m4"}],"concerns":[],"in_title":[{"start":4,"end":19}],"in_body":[]}`,
    `{"id":"m5","action":"produce","grounds":[],"concerns":[],"in_title":[],"in_body":[]}`,
    `{"id":"a1","action":"review","grounds":[{"ground":"legal_advice","source":"a1"}],"concerns":[{"kind":"doubtful","reason":"untagged"}],"in_title":[{"start":0,"end":12}],"in_body":[{"start":0,"end":37}]}`,
  ]
}
