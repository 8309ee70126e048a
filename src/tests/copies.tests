// Copies that nobody linked, and the passage that each is put down to.
import random
import /src/case_file { Message, Purpose }
import /src/proposals { Doubtful }
import /src/screening { screen }
import ./support/answers { actions, concerns, copy_of, covered_bodies, printed_proposals, waiver }
import ./support/random_cases { likely_people, pick, random_case }
import ./support/samples { attaching, attachment, case_of, mail, on, pasted, quote }

const long_advice = "In my view the notice was served late, so you may lawfully end the lease."

test "eight words of advice in a row are a copy, with no link, and seven aren't" {
  file = pasted(long_advice, "Good news: THE NOTICE was served\nlate so you may. Ann")
  expect actions(file) == [:withhold, :review]
  expect concerns(file)[1] == [copy_of("m1")]
  expect covered_bodies(file)[1] == "Good news: [REDACTED] Ann"
  expect actions(pasted(long_advice, "The notice was served late, so you")) == [:withhold, :produce]
}

test "all of a short passage is a copy, unless the rules say that it's too short to tell" {
  var file = pasted("Settle now.", "We should settle now, I hear.")
  expect actions(file) == [:withhold, :review]
  file.rules.shortest_copy_words = 3
  expect actions(file) == [:withhold, :produce]
}

test "Japanese advice is still a copy when its voicing marks are separate characters" {
  body = each("サインはタ\u{3099}メて\u{3099}す", "ｻｲﾝはﾀﾞﾒです")
  expect actions(pasted("サインはダメです", body)) == [:withhold, :review]
}

test "advice is still a copy when it's spelled with other characters that read the same" {
  (advice, body) = each(
    ("ห้ามท\u{e33}สัญญา", "ห้ามท\u{e4d}\u{e32}สัญญา"),
    ("อย\u{e39}\u{e48}ต่อ", "อย\u{e48}\u{e39}ต่อ"),
    ("\u{edc}\u{eb5}\u{ec9}ສິນ", "\u{eab}\u{e99}\u{eb5}\u{ec9}ສິນ"),
    ("\u{1026}\u{1038}စား", "\u{1025}\u{102e}\u{1038}စား"),
    ("和解すべきです", "＞和解す\n＞べきです"),
    ("(株)山田と和解", "㈱山田と和解"),
    ("サーバー2を消すな", "サーバー\n2を消すな"),
    ("Sözleşmeyi imzalamayın.", "SÖZLEŞMEYİ İMZALAMAYIN."),
    ("Don't sign it.", "Don´t sign it."),
    ("● Settle now\n● Admit nothing", "- Settle now\n- Admit nothing"),
  )
  expect actions(pasted(advice, body)) == [:withhold, :review]
  expect actions(pasted(body, advice)) == [:withhold, :review]
}

test "a word without its accents, or hyphenated at the end of a line, is a different word" {
  body = each("Refuse the cafe settlement.", "Refuse the café settle-\nment.")
  expect actions(pasted("Refuse the café settlement.", body)) == [:withhold, :produce]
}

test "a list is still a copy with other bullets, and an emoji is still a word" {
  points =
    "Our advice:\n○ Do not sign\n○ Withhold the rent\n○ Settle under $40,000\n○ Admit nothing"
  steps = "Next steps:\n- Serve notice\n- Keep records\n- Say little"
  file = case_of([
    mail("m1", "lee", "ann", points, :legal_advice),
    mail("m2", "ann", "sam", points.replace("○", "*")),
    mail("m3", "lee", "ann", steps, :legal_advice),
    mail("m4", "ann", "bob", "Next steps:\n➢ Serve notice\n► Keep records\n✓ Say little"),
    mail("m5", "lee", "ann", "❌", :legal_advice),
    mail("m6", "ann", "bob", "Lee says ❌"),
  ])
  expect printed_proposals(file) == [
    `{"id":"m1","action":"review","grounds":[{"ground":"legal_advice","source":"m1"}],"concerns":[{"kind":"possible_waiver","source":"m1","disclosed_in":"m2","outsiders":["sam"]}],"in_title":[],"in_body":[{"start":0,"end":92}]}`,
    `{"id":"m2","action":"review","grounds":[],"concerns":[{"kind":"possible_copy","source":"m1"},{"kind":"possible_waiver","source":"m1","disclosed_in":"m2","outsiders":["sam"]}],"in_title":[],"in_body":[{"start":0,"end":84}]}`,
    `{"id":"m3","action":"withhold","grounds":[{"ground":"legal_advice","source":"m3"}],"concerns":[],"in_title":[],"in_body":[{"start":0,"end":54}]}`,
    `{"id":"m4","action":"review","grounds":[],"concerns":[{"kind":"possible_copy","source":"m3"}],"in_title":[],"in_body":[{"start":0,"end":60}]}`,
    `{"id":"m5","action":"withhold","grounds":[{"ground":"legal_advice","source":"m5"}],"concerns":[],"in_title":[],"in_body":[{"start":0,"end":3}]}`,
    `{"id":"m6","action":"review","grounds":[],"concerns":[{"kind":"possible_copy","source":"m5"}],"in_title":[],"in_body":[{"start":9,"end":12}]}`,
  ]
}

test "copies are found in subjects, file names and attachments, and in earlier mail" {
  file = case_of([
    mail("m1", "lee", "ann", "Settle now.", :legal_advice),
    Message { ..mail("m2", "ann", "bob", "Hi"), subject: "Re: settle now" },
    attaching(mail("m3", "ann", "bob", "Hi"), [attachment("a1", "a1.pdf", "Minutes. Settle now.")]),
    attaching(mail("m4", "ann", "bob", "Hi"), [
      attachment("settle_now", "settle_now.pdf", "Minutes."),
    ]),
    on("2024-01-01", mail("m5", "ann", "bob", "Draft: settle now")),
  ])
  expect actions(file) == [:withhold, :review, :produce, :review, :produce, :review, :review]
}

test "a second copy beside a linked one isn't overlooked" {
  var file = pasted(long_advice, "So the notice was served late, so you may go.\n> {long_advice}")
  file.quotes.push(quote("m1", "m2"))
  expect actions(file) == [:withhold, :review]
}

test "a copy of two passages is put down to the first that's protected, or else to the first" {
  var file = case_of([
    mail("m1", "lee", "bob", "Settle now.", :unsure),
    mail("m2", "lee", "ann", "Settle now.", :legal_advice),
    mail("m3", "ann", "bob", "So we settle now?"),
  ])
  expect actions(file) == [:review, :withhold, :review]
  expect concerns(file)[2] == [copy_of("m2")]

  // A waiver still names the first.
  file.messages[2].to = ["sam"]
  expect concerns(file)[2] == [copy_of("m2"), waiver("m1", "m3", "sam")]

  tags = file.messages[each(0, 1)].tags
  for edit message in file.messages[..2] { message.tags = tags }
  expect concerns(file)[2] == [copy_of("m1"), waiver("m1", "m3", "sam")]
}

test "a copy names the advice, though an untagged paste of it comes first in the file" {
  file = case_of([
    mail("m1", "lee", "bob", long_advice, none),
    mail("m2", "lee", "ann", long_advice, :legal_advice),
    mail("m3", "ann", "bob", long_advice),
  ])
  expect actions(file) == [:review, :withhold, :review]
  expect concerns(file)[0] == [:doubtful(Doubtful { reason: :untagged }), copy_of("m2")]
  expect concerns(file)[2] == [copy_of("m2")]
}

test "each unlinked copy of advice names it, whatever its tags and its place in the file" {
  for seed in 0..500 {
    var file = random_case(u64(seed)), rng = random.new(u64(seed) + 1)
    secret = "secret advice, never to be shown"
    for number in 0..3 {
      purpose: Purpose? = if rng.below(2) == 0 {
        none
      } else {
        pick(edit rng, [:unsure, :business])
      }

      file.messages.push(
        mail("paste{number}", pick(edit rng, likely_people), "ann", secret, purpose)
      )
    }

    file.messages.push(mail("advice", "lee", "ann", secret, :legal_advice))
    rng.shuffle(edit file.messages)
    for proposal in screen(file).proposals().filter(each => each.id.starts_with("paste")) {
      expect proposal.concerns.has(copy_of("advice"))
    }
  }
}
