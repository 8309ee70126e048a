// Listed boilerplate isn't advice, unless it runs on in a sentence that is.
import random
import /src/case_file { Finding, Message, Quote }
import /src/proposals { Action }
import ./support/answers { actions, concerns, copy_of, covered_bodies, waiver }
import ./support/planting { advice_words, expect_caught, expect_no_change, some_run }
import ./support/samples { case_of, mail, pasted, quote, quoting, ruled, ruling_on, with_tag }

const footer = "Lee Chen, Chen and Partners. This email may be confidential and privileged."

test "a footer that the rules list is neither advice nor a reason to produce" {
  var file = case_of([
    mail("m1", "lee", "ann", "Settle now.\n--\n{footer}", :legal_advice),
    mail("m2", "lee", "bob", "My invoice is attached.\n--\n{footer}"),
  ])
  expect actions(file) == [:withhold, :review]
  file.rules.boilerplate = [footer, "Sent from my phone", ""]
  expect actions(file) == [:withhold, :produce]
}

test "advice in a subject is withheld when the body is only a footer" {
  var file =
    case_of([Message { ..mail("m1", "lee", "ann", footer, :legal_advice), subject: "Settle" }])
  file.rules.boilerplate = [footer]
  expect actions(file) == [:withhold]
}

const safe = "In my view you are safe as regards the lease but not the loan"

test "advice is still a copy when a word in its sentence is listed as boilerplate" {
  var file = case_of([
    mail("m1", "lee", "ann", "I have read it all. {safe}, which is due.\nRegards", :legal_advice),
    mail("m2", "ann", "sam", "Lee says: {safe}."),
    mail("m3", "lee", "sam", "My invoice is attached.\nRegards"),
  ])
  file.rules.boilerplate = ["Regards"]
  expect actions(file) == [:review, :review, :produce]
  expect concerns(file)[1] == [copy_of("m1"), waiver("m1", "m2", "sam")]
}

test "a listed name is covered in a sentence of advice, and not in the signature" {
  advice = each("Sue Acme Ltd at once.", "You should sue Acme Ltd.", "Acme Ltd is liable.")
  var file = pasted("{advice}\nLee Chen\nAcme Ltd", "FYI\n> {advice}\n> Lee Chen\n> Acme Ltd")
  file.quotes.push(quote("m1", "m2"))
  file.rules.boilerplate = ["Lee Chen", "Acme Ltd"]
  expect actions(file) == [:withhold, :redact]
  expect covered_bodies(file)[1] == "FYI\n> [REDACTED]\n> Lee Chen\n> Acme Ltd"
}

test "listed words run on over any kind of space or none, and not over a line break" {
  (advice, listed, covered) = each(
    ("Sue\u{a0}Acme", "Acme", "[REDACTED]"),
    ("山田を訴えよ", "山田", "[REDACTED]"),
    ("Sue\r\nAcme", "Acme", "[REDACTED]\r\nAcme"),
  )
  var file = pasted(advice, "Hi")
  file.rules.boilerplate = [listed]
  expect covered_bodies(file)[0] == covered
}

test "short advice is still sought when its signature has lost its line break" {
  var file = pasted("Settle now Sent from my phone", "So we settle now?")
  file.messages.push(mail("m3", "lee", "sam", "Noon is fine Sent from my phone"))
  file.rules.boilerplate = ["Sent from my phone"]
  expect actions(file) == [:withhold, :review, :produce]
}

const as_regards = "As regards the lease, you would lose in court."

test "a word beside boilerplate that runs on isn't sought, unless it's all of the advice" {
  var file = case_of([
    mail("m1", "lee", "ann", "{as_regards}\n\nRegards\nLee Chen", :legal_advice),
    mail("m2", "sam", "ann", "Pay as soon as you can."),
    mail("m3", "lee", "ann", "Settle now Regards Lee Chen", :legal_advice),
    mail("m4", "ann", "bob", "We settle now."),
    mail("m5", "ann", "bob", "On the lease, you would lose in court."),
  ])
  file.rules.boilerplate = ["Regards", "Lee Chen"]
  expect actions(file) == [:withhold, :produce, :withhold, :review, :review]
  expect concerns(file)[3] == [copy_of("m3")] and concerns(file)[4] == [copy_of("m1")]
  expect covered_bodies(file)[3] == "We [REDACTED]" and covered_bodies(file)[4] == "On [REDACTED]"
}

test "a word beside boilerplate that runs on is still sought if it's tagged or linked" {
  var file = pasted(as_regards, "> As")
  file.messages.push(mail("m3", "ann", "bob", "Pay as soon as you can."))
  file.rules.boilerplate = ["Regards"]
  if each(true, false) {
    file.messages[0] = with_tag(file.messages[0], :legal_advice, "As")
  } else {
    file.quotes.push(quoting("m1", "m2", "As"))
  }

  expect concerns(file)[2] == [copy_of("m1")]
}

test "to list a few words of a sentence as boilerplate never lets a copy of it go out" (seed: u64) {
  var rng = random.new(seed)
  advice = advice_words(edit rng)
  text = advice.join(" ")
  var file = case_of([mail("advice", "lee", "ann", text, :legal_advice)])
  file.rules.copy_words = 2 + rng.below(9)
  file.rules.shortest_copy_words = 1 + rng.below(4)
  listed = some_run(edit rng, advice)
  size = min(listed.size, file.rules.copy_words - 1)
  if size == advice.size or advice.size < file.rules.shortest_copy_words { return }

  file.rules.boilerplate = [listed[..size].join(" ")]
  var copied = copy advice

  // The sentence may be a rewording of the advice.
  if rng.below(3) == 0 {
    file.messages[0].body = "secret opinion"
    file.messages.push(mail("m1", "ann", "bob", "Hi.\n{text}"))
    file.quotes.push(Quote { source: "advice", target: "m1", reworded: text })
  }

  if advice.size > file.rules.copy_words {
    start = rng.below(advice.size - file.rules.copy_words + 1)
    copied = copy advice[start..start + file.rules.copy_words]
  }

  expect_caught(edit rng, file, copied)
}

test "a side of listed words is sought just if it's four words or more, or there's no other side" {
  for seed in 0..500 {
    var rng = random.new(u64(seed))
    var sides = List.filled_by(2 + rng.below(2), side => {
      List.filled_by(rng.below(6), at => "secret{side}x{at}")
    })

    text = sides.map(side => side.join(" ")).join(" regards ")
    sides.retain(side => not side.is_empty())
    var file = case_of([mail("advice", "lee", "ann", text, :legal_advice)])
    file.rules.boilerplate = ["Regards"]
    match rng.below(3) {
      // A subject that's advice too is a passage of its own, and adds no words to a side.
      0 => {
        subject = "secret heading in full"
        file.messages[0] = with_tag(Message { ..file.messages[0], subject }, :legal_advice, subject)
      }
      1 => {
        file.messages[0].body = "secret opinion"
        file.messages.push(mail("m1", "ann", "bob", "Hi.\n{text}"))
        file.quotes.push(Quote { source: "advice", target: "m1", reworded: text })
      }
      else => {}
    }

    for side in sides {
      if side.size > 3 or sides.size == 1 {
        expect_caught(edit rng, file, side)
      } else {
        expect_no_change(edit rng, file, side)
      }
    }
  }
}

test "a ruling on a sentence doesn't leave the boilerplate that runs on from it to be sought" {
  var file = case_of([
    mail("m1", "lee", "ann", "See you at noon Regards", none),
    mail("m2", "ann", "sam", "Thank you.\nRegards"),
  ])
  file.rules.boilerplate = ["Regards"]
  (finding, action): (Finding, Action) =
    each((:not_privileged, :produce), (:legal_advice, :withhold))
  expect actions(ruled(file, [ruling_on(finding, "m1", "See you at noon")])) == [action, :produce]
}
