// What's protected or in doubt, going by a document's own tags and people.
import random { Rng }
import /src/case_file { Attachment, CaseFile, Message, Tag }
import /src/proposals { Doubtful }
import /src/screening { screen }
import /src/words { split }
import ./support/answers { actions, concerns, printed_proposals }
import ./support/random_cases { pick, random_case }
import ./support/samples { attaching, attachment, case_of, mail, on, titled, with_tag }

test "advice is protected only once its sender has become counsel" {
  file = case_of([
    on("2025-06-30", mail("m1", "gil", "ann", "Keep the records.", :legal_advice)),
    on("2025-07-01", mail("m2", "gil", "ann", "Admit nothing.", :legal_advice)),
  ])
  expect actions(file) == [:review, :withhold]
  expect concerns(file)[0] == [:doubtful(Doubtful { reason: :no_counsel })]
}

test "a case's rules may say that an in-house lawyer isn't counsel" {
  var file = case_of([on("2025-07-01", mail("m1", "gil", "ann", "Admit nothing.", :legal_advice))])
  file.rules.roles["in-house"] = :client
  file.rules.advice_without_counsel = :produce
  expect actions(file) == [:produce]
}

test "an attachment is judged by its own tags" {
  advice = attaching(mail("m1", "lee", "ann", "Do not sign.", :legal_advice), [
    attachment("a1", "a1.pdf", "Lease"),
  ])
  cover_note = attaching(mail("m2", "lee", "ann", "See the memo."), [
    attachment("a2", "a2.pdf", "Settle.", :legal_advice),
  ])
  expect actions(case_of([advice, cover_note])) == [:withhold, :produce, :produce, :withhold]
}

fn with_tagged_subject(id: Str, subject: Str, body: Str) -> Message {
  with_tag(titled(subject, mail(id, "lee", "ann", body, none)), :legal_advice, subject)
}

test "a tag on a subject or a file name leaves the body in doubt" {
  advice = "The break clause is weak and we would lose in court. Settle for anything under $40,000."
  memo = Attachment {
    id: "a1",
    name: "Why we fail.docx",
    text: "Their surveyor is the better witness.",
    tags: [Tag { purpose: :legal_advice, passage: "Why we fail" }],
  }

  picked_over = with_tagged_subject("m3", "Stop paying", "Noon is fine. Withhold the May rent.")
  file = case_of([
    with_tagged_subject("m1", "Settle now", "I have read the lease. {advice}"),
    with_tagged_subject("m2", "Admit nothing", "Admit nothing, since your notice was served late."),
    with_tag(picked_over, :legal_advice, "Withhold the May rent."),
    titled("RE: Do not sign yet", with_tagged_subject("m4", "Do not sign yet", "")),
    Message { ..mail("m5", "lee", "ann", "See attached."), attachments: [memo] },
  ])
  expect printed_proposals(file) == [
    `{"id":"m1","action":"review","grounds":[{"ground":"legal_advice","source":"m1"}],"concerns":[{"kind":"doubtful","reason":"untagged"}],"in_title":[{"start":0,"end":10}],"in_body":[{"start":0,"end":110}]}`,
    `{"id":"m2","action":"review","grounds":[{"ground":"legal_advice","source":"m2"}],"concerns":[{"kind":"doubtful","reason":"untagged"}],"in_title":[{"start":0,"end":13}],"in_body":[{"start":0,"end":49}]}`,
    `{"id":"m3","action":"redact","grounds":[{"ground":"legal_advice","source":"m3"}],"concerns":[],"in_title":[{"start":0,"end":11}],"in_body":[{"start":14,"end":36}]}`,
    `{"id":"m4","action":"redact","grounds":[{"ground":"legal_advice","source":"m4"}],"concerns":[],"in_title":[{"start":4,"end":19}],"in_body":[]}`,
    `{"id":"m5","action":"produce","grounds":[],"concerns":[],"in_title":[],"in_body":[]}`,
    `{"id":"a1","action":"review","grounds":[{"ground":"legal_advice","source":"a1"}],"concerns":[{"kind":"doubtful","reason":"untagged"}],"in_title":[{"start":0,"end":12}],"in_body":[{"start":0,"end":37}]}`,
  ]
}

// Returns, for each word of each body, whether it's kept from the other side. Listed words are left
// out, since they're only in doubt where they run on from words that are.
fn kept_back_words(file: CaseFile) -> List<Bool> {
  screen(file).documents.flat_map(each => {
    body = each.document.body
    split(body)
      .filter(word => body[word.start..word.end].lower_ascii() is not "footer" | "kind" | "regards")
      .map(word => each.proposal.in_body.any(span => span.start <= word.start < span.end))
  })
}

// Tags a new word of the title, which the body may be given too.
fn tag_title(edit rng: Rng, edit title: Text, edit body: Text, edit tags: List<Tag>, id: Str) {
  title += " about{id}"
  if rng.below(3) == 0 { body += " about{id}" }
  tags = tags.filter(tag => tag.passage is not none or rng.below(2) == 0)
  tags.push(Tag { purpose: pick(edit rng, [:legal_advice, :advice_request]), passage: "about{id}" })
}

test "to tag a subject or a file name as legal releases no word of any body" (seed: u64) {
  var tagged = CaseFile { ..random_case(seed), quotes: [] }, rng = random.new(seed +% 1)
  tagged.rules.advice_without_counsel = :review
  tagged.rules.copy_words = 20
  tagged.rules.shortest_copy_words = 20
  for edit message in tagged.messages {
    tag_title(edit rng, edit message.subject, edit message.body, edit message.tags, message.id)
    for edit each in message.attachments {
      tag_title(edit rng, edit each.name, edit each.text, edit each.tags, each.id)
    }
  }

  var untagged = copy tagged
  for edit message in untagged.messages {
    _ = message.tags.pop()
    for edit each in message.attachments { _ = each.tags.pop() }
  }

  is_kept = kept_back_words(tagged)
  for at, was_kept in kept_back_words(untagged) { expect is_kept[at] or not was_kept }
}

test "each doubt has its reason, and a confidant in copy raises none" {
  file = case_of([
    Message { ..mail("m1", "lee", "ann", "Keep every record.", :legal_advice), cc: ["pat"] },
    Message { ..mail("m2", "lee", "ann", "Admit nothing.", :legal_advice), bcc: ["sam"] },
    Message { ..mail("m3", "ann", "bob", "Can we sue the agent?", :advice_request), cc: ["lee"] },
    mail("m4", "ann", "bob", "Lee says our notice was late.", :legal_advice),
    Message {
      ..mail("m5", "lee", "ann", "Refuse the increase."),
      tags: [Tag { purpose: :legal_advice }, Tag { purpose: :business }],
    },
    mail("m6", "lee", "bob", "Happy birthday!", :personal),
  ])
  expect printed_proposals(file) == [
    `{"id":"m1","action":"withhold","grounds":[{"ground":"legal_advice","source":"m1"}],"concerns":[],"in_title":[],"in_body":[{"start":0,"end":18}]}`,
    `{"id":"m2","action":"review","grounds":[],"concerns":[{"kind":"doubtful","reason":"outsider_present"},{"kind":"possible_waiver","source":"m2","disclosed_in":"m2","outsiders":["sam"]}],"in_title":[],"in_body":[{"start":0,"end":14}]}`,
    `{"id":"m3","action":"review","grounds":[],"concerns":[{"kind":"doubtful","reason":"counsel_only_copied"}],"in_title":[],"in_body":[{"start":0,"end":21}]}`,
    `{"id":"m4","action":"review","grounds":[],"concerns":[{"kind":"doubtful","reason":"no_counsel"}],"in_title":[],"in_body":[{"start":0,"end":29}]}`,
    `{"id":"m5","action":"review","grounds":[],"concerns":[{"kind":"doubtful","reason":"reviewers_disagree"}],"in_title":[],"in_body":[{"start":0,"end":20}]}`,
    `{"id":"m6","action":"produce","grounds":[],"concerns":[],"in_title":[],"in_body":[]}`,
  ]
}
