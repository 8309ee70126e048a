import ./case_file { Attachment, Message }
import ./tests/support/samples { case_of, day, mail, on }

test "an attachment follows its message, and has its date and audience" {
  memo = Attachment { id: "a1", name: "memo.pdf" }
  file = case_of([
    Message { ..mail("m1", "lee", "ann", "See the memo."), attachments: [memo] },
    mail("m2", "ann", "lee", "Thanks"),
  ])
  corpus = Corpus.of(file)
  expect corpus.documents.map(document => document.header.id) == ["m1", "a1", "m2"]
  expect corpus.documents[1].header
    == Header { ..corpus.documents[0].header, id: "a1", attached_to: "m1" }
  expect corpus.keys_in(corpus.documents[1].body_words) == [no_word]
}

test "each message has its people as they stood on its date" {
  file = case_of([
    on("2025-06-30", mail("m1", "gil", "dan", "Hello")),
    on("2025-07-01", mail("m2", "gil", "dan", "Hello")),
  ])
  audiences = Corpus.of(file).documents.map(document => document.header.audience)
  expect audiences.map(audience => audience.from.standing) == [:client, :counsel]
  expect audiences.map(audience => audience.to[0].standing) == [:client, :outsider]
}

test "an id can't be used twice, even by a message and an attachment" {
  message = mail("m1", "lee", "ann", "Hello")
  expect Corpus.of(case_of([message, message])) fails :repeated_document("m1")

  attachments: List<Attachment> = [Attachment { id: "m1", name: "memo.pdf" }]
  expect Corpus.of(case_of([Message { ..message, attachments }])) fails :repeated_document("m1")

  var file = case_of([])
  file.people.push(file.people[0])
  expect Corpus.of(file) fails :repeated_person("lee")
}

test "people and roles have to be declared, and a role's dates in order" {
  expect Corpus.of(case_of([mail("m1", "le", "ann", "Hi")])) fails :unknown_person("m1", "le")

  var file = case_of([])
  file.people[0].roles[0].until = day("2019-12-31")
  expect Corpus.of(file) fails :role_ends_before_it_starts("lee", "solicitor")
  file.people[0].roles[0].role = "barrister"
  expect Corpus.of(file) fails :unknown_role("lee", "barrister")
}
