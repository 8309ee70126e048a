import ./case_file { Attachment, Message, Purpose, Tag }
import ./proposals { Action, Concern, Doubtful }
import ./samples { case_of, mail, on }

fn actions(file: CaseFile) -> List<Action> { screen(file).proposals().map(each => each.action) }

fn concerns(file: CaseFile, index: Size) -> List<Concern> {
  screen(file).proposals()[index].concerns
}

fn attaching(message: Message, id: Str, text: Str, purpose: Purpose) -> Message {
  attachment = Attachment { id, name: "{id}.pdf", text, tags: [Tag { purpose }] }
  Message { ..message, attachments: message.attachments + [attachment] }
}

test "an empty case has no proposals" { expect actions(case_of([])).is_empty() }

test "advice is protected only once its sender has become counsel" {
  file = case_of([
    on("2025-06-30", mail("m1", "gil", "ann", "Keep the records.", :legal_advice)),
    on("2025-07-01", mail("m2", "gil", "ann", "Admit nothing.", :legal_advice)),
  ])
  expect actions(file) == [:review, :withhold]
  expect concerns(file, 0) == [:doubtful(Doubtful { reason: :no_counsel })]
}

test "a case's rules may say that an in-house lawyer isn't counsel" {
  var file = case_of([on("2025-07-01", mail("m1", "gil", "ann", "Admit nothing.", :legal_advice))])
  file.rules.roles["in-house"] = :client
  file.rules.advice_without_counsel = :produce
  expect actions(file) == [:produce]
}

test "an attachment is judged by its own tags" {
  advice =
    attaching(mail("m1", "lee", "ann", "Do not sign.", :legal_advice), "a1", "Lease", :business)
  cover_note = attaching(mail("m2", "lee", "ann", "See the memo."), "a2", "Settle.", :legal_advice)
  expect actions(case_of([advice, cover_note])) == [:withhold, :produce, :produce, :withhold]
}

test "an attachment with no text is never cleared" {
  message = mail("m1", "lee", "ann", "Two scans.")
  file = case_of([attaching(attaching(message, "a1", "", :business), "a2", "", :legal_advice)])
  expect actions(file) == [:produce, :review, :withhold]
  expect concerns(file, 1) == [:unreadable]
}
