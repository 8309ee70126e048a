// What a tag or a link picks out of a passage, or of a copy of it, is sought by itself.
import /src/case_file { CaseFile, Message, Purpose, Quote, Tag }
import /src/covering { cover }
import /src/screening { screen }
import ./support/answers { actions, concerns, copy_of, covered_bodies, waiver }
import ./support/lettered_threads { action_on, as_rewording, letters, thread }
import ./support/samples { case_of, mail, pasted, quote, quoting, with_tag }

const figure = "Settle for anything under $40,000."
const opinion = "I have read the lease. The break clause is weak and we would lose in court."

test "a tagged sentence is still sought when the words beside it are advice too" {
  body = "Noon is fine. Your notice was served late. {figure}"
  alone = with_tag(mail("m1", "lee", "ann", body, none), :legal_advice, figure)
  advice = each(
    alone,
    with_tag(alone, :legal_advice, "Your notice was served late."),
    with_tag(mail("m1", "lee", "ann", body, :legal_advice), :legal_advice, figure),
  )
  file = case_of([advice, mail("m2", "ann", "sam", "Lee says: {figure}")])
  expect actions(file) == [:review, :review]
  expect concerns(file)[0] == [waiver("m1", "m2", "sam")]
  expect concerns(file)[1] == [copy_of("m1"), waiver("m1", "m2", "sam")]
  expect covered_bodies(file)[1] == "Lee says: [REDACTED]"
}

test "a tagged piece of a passage is found in a subject" {
  file = case_of([
    with_tag(mail("m1", "lee", "ann", "{opinion} {figure}", :legal_advice), :legal_advice, figure),
    Message { ..mail("m2", "ann", "bob", "See me."), subject: "Fw: {figure}" },
  ])
  expect actions(file) == [:withhold, :review]
  expect concerns(file)[1] == [copy_of("m1")]
  expect cover(file.messages[1].subject, screen(file).proposals()[1].in_title) == "Fw: [REDACTED]"
}

// Returns a case in which m2 quotes the last sentence of Lee's m1, with a link. The others follow.
fn budget_thread(others: [Message], purpose: Purpose = :legal_advice) -> CaseFile {
  first: List<Message> = [
    mail("m1", "lee", "ann", "{opinion} {figure}", purpose),
    mail("m2", "ann", "bob", "Bob, hold the budget.\n> {figure}"),
  ]
  case_of(first + others, [quoting("m1", "m2", figure)])
}

fn budget_reply(to: Str) -> Message {
  mail("m3", "bob", to, "Will do.\n> Bob, hold the budget.\n> {figure}")
}

test "a sentence that a link quotes is sought where there's no link" {
  file = budget_thread([budget_reply("ann")])
  expect actions(file) == [:withhold, :redact, :review]
  expect covered_bodies(file)[1] == "Bob, hold the budget.\n> [REDACTED]"
  expect concerns(file)[2] == [copy_of("m1")]
}

test "an outsider who has had a linked piece has had the advice" {
  file = budget_thread([budget_reply("sam")])
  expect actions(file) == [:review, :review, :review]
  expect concerns(file)[each(0, 1)] == [waiver("m1", "m3", "sam")]
  expect concerns(file)[2] == [copy_of("m1"), waiver("m1", "m3", "sam")]
}

test "a linked piece of a passage that's in doubt is sought too" {
  file = budget_thread([budget_reply("ann")], :unsure)
  expect actions(file) == [:review, :review, :review]
  expect concerns(file)[2] == [copy_of("m1")]
  expect covered_bodies(file)[2] == "Will do.\n> Bob, hold the budget.\n> [REDACTED]"
}

test "a sentence that a link says was reworded is sought where there's no link" {
  file = case_of(
    [
      mail("m1", "lee", "ann", "{opinion} {figure}", :legal_advice),
      mail("m2", "ann", "bob", "Lee says pay up to 40k."),
      mail("m3", "ann", "sam", "Lee says: {figure}"),
    ],
    [Quote { ..quoting("m1", "m2", figure), reworded: each("pay up to 40k", none) }],
  )
  expect actions(file) == [:review, :review, :review]
  expect concerns(file)[0] == [waiver("m1", "m3", "sam")]
  expect concerns(file)[each(1, 2)] == [copy_of("m1"), waiver("m1", "m3", "sam")]
  expect covered_bodies(file)[2] == "Lee says: [REDACTED]"
}

// Returns a case in which m2 forwards all of Lee's m1, with a link and a tag on its last sentence.
fn tagged_forward(purpose: Purpose, others: [Message]) -> CaseFile {
  first: List<Message> = [
    mail("m1", "lee", "ann", "{opinion} {figure}", :legal_advice),
    with_tag(mail("m2", "ann", "bob", "FYI\n> {opinion} {figure}"), purpose, figure),
  ]
  case_of(first + others, [quote("m1", "m2")])
}

test "a sentence that's tagged in a linked copy is a piece of the advice" {
  var file = tagged_forward(:legal_advice, [
    mail("m3", "ann", "sam", "Lee says: {figure}"),
    mail("m4", "ann", "bob", "Noted.\n> {opinion}"),
  ])
  file.quotes.push(quoting("m1", "m4", opinion))
  file.rules.advice_without_counsel = each(:produce, :review)
  expect actions(file) == [:review, :review, :review, :review]
  expect concerns(file)[each(0, 1, 3)] == [waiver("m1", "m3", "sam")]
  expect concerns(file)[2] == [copy_of("m1"), waiver("m1", "m3", "sam")]
}

test "a sentence that's tagged as business in a linked copy isn't a piece" {
  file = tagged_forward(:business, [mail("m3", "ann", "sam", "We {figure}")])
  expect actions(file) == [:withhold, :redact, :produce]
}

// Returns a case in which m2 has all of Lee's m1 with no link, and a tag on this passage. Bob then
// writes m3 to Sam.
fn tagged_paste(purpose: Purpose, passage: Str, body: Str) -> CaseFile {
  var file = pasted("{opinion} {figure}", "See this.\n{opinion} {figure}")
  file.messages[1].tags = [Tag { purpose, passage }]
  file.messages.push(mail("m3", "bob", "sam", body))
  file.rules.advice_without_counsel = :produce
  file
}

test "a sentence that's tagged in an unlinked copy is a piece of the advice" {
  var file = tagged_paste(each(:legal_advice, :advice_request, :unsure), figure, "Lee: {figure}")
  file.rules.advice_without_counsel = each(:produce, :review)
  expect actions(file) == [:review, :review, :review]
  expect concerns(file)[0] == [waiver("m1", "m3", "sam")]
  expect concerns(file)[2] == [copy_of("m1"), waiver("m1", "m3", "sam")]
  expect covered_bodies(file)[2] == "Lee: [REDACTED]"
}

test "a tag in an unlinked copy makes no piece of a scrap, or if it's business or personal" {
  (purpose, passage) = each(
    (Purpose.legal_advice, "See this. I have"),
    (Purpose.business, "The break clause is weak"),
    (Purpose.personal, "The break clause is weak"),
  )
  file = tagged_paste(purpose, passage, "I have heard that the break clause is weak.")
  expect actions(file) == [:withhold, :review, :produce]
}

test "a piece may come along several links, and leaves out the ordinary words that they quote" {
  advice = "Settle for anything under $40,000 if he drops the claim for repairs."
  file = case_of(
    [
      with_tag(mail("m1", "lee", "ann", "Noon is fine. {advice}", none), :legal_advice, advice),
      mail("m2", "ann", "bob", "Noon is fine. Settle for anything under $40,000"),
      mail("m3", "bob", "ann", "So anything under $40,000 then?"),
      mail("m4", "bob", "ann", "Budget for anything under $40,000 please."),
      mail("m5", "ann", "sam", "Noon is fine."),
    ],
    [
      quoting("m1", "m2", "Noon is fine. Settle for anything under $40,000"),
      quoting("m2", "m3", "anything under $40,000"),
    ],
  )
  expect actions(file) == [:redact, :redact, :redact, :review, :produce]
  expect concerns(file)[3] == [copy_of("m1")]
  expect covered_bodies(file)[3] == "Budget for [REDACTED] please."
}

test "a piece that's too short isn't sought, and part of a short piece isn't a copy" {
  var file = budget_thread([
    mail("m3", "ann", "sam", "Without parking we would lose customers."),
    mail("m4", "ann", "sam", "We won't settle for anything less."),
    mail("m5", "bob", "ann", "Noted: {figure}"),
  ])
  file.messages[0] = with_tag(file.messages[0], :legal_advice, "we would lose")
  file.rules.shortest_copy_words = 4
  expect actions(file) == [:withhold, :redact, :produce, :produce, :review]
}

test "a link from an unlinked copy of a piece makes a piece in its turn" {
  file = thread(
    ["b c d e f", "so b c d e f then", "c d e f then"],
    [quoting("m3", "m4", "c d e f then"), quoting("m1", "m2", "b c d e f")],
  )
  expect action_on(file, "c d e f") == :review
  expect action_on(file, each("b c d e", "d e f then")) == :produce
}

test "a link from a subject makes a piece, and one from a fragment that isn't a copy doesn't" {
  var file = thread(["Hi", "b c"], [quoting("m2", "m3", "b c")])
  file.messages[1].subject = "a b c d e f g"
  expect action_on(file, "b c") == :produce
  file.messages[1].subject += " h"
  expect action_on(file, "b c") == :review
}

test "a link that quotes two stretches of a passage makes two pieces" {
  file = thread(
    ["a b c d e f g h and c d e f g h i j", "e f g h and c d e f"],
    [quoting("m2", "m3", "e f g h and c d e f")],
  )
  expect action_on(file, each("e f g h", "c d e f")) == :review
  expect action_on(file, "f g h and c d e") == :produce
}

test "pieces that are too short to seek make one that isn't, if a link quotes them together" {
  var file = thread(
    ["a b c j k l", "a b c j k l"],
    [quoting("m1", "m2", "a b c"), quoting("m1", "m2", "j k l")],
  )
  file.rules.shortest_copy_words = 4
  expect action_on(file, "a b c j k l") == :review  // It's a stretch of m2.
  expect action_on(as_rewording(file), "a b c j k l") == :produce
  file.quotes.push(quote("m2", "m3"))
  if each(false, true) { file = as_rewording(file) }
  expect action_on(file, "a b c j k l") == :review
  expect action_on(file, "a b c") == :produce
}

test "a piece that's too short to seek is followed along every link that quotes it" {
  links: List<Quote> = [
    quoting("m1", "m2", "a b c"),
    quoting("m2", "m3", "x"),
    quoting("m1", "m4", "a b c"),
    quoting("m1", "m4", "j k l"),
    quote("m4", "m5"),
  ]
  var file = thread(["a b c x", "x", "a b c j k l", "a b c j k l"], each(links, links.reversed()))
  file.rules.shortest_copy_words = 4
  expect action_on(each(file, as_rewording(file)), "a b c j k l") == :review
}

test "a passage that's too short to seek can be part of a piece too" {
  var file = thread(["no no no", "no no no"], [quote("m1", "m2"), quote("m2", "m3")])
  file.messages[0].body = "No."
  file.rules.shortest_copy_words = 3
  expect action_on(each(file, as_rewording(file)), "no no no") == :review
}

test "of several links that quote the same words, each is followed" {
  body = "so a b c j k l"
  var file = thread([body, body, body, body], [quoting("m1", "m5", "a b c")])
  (linked, unlinked) = each(("m2", "m3"), ("m3", "m2"))
  file.quotes += [quoting("m1", linked, "a b c"), quoting("m1", linked, "j k l")]
  file.quotes += [quoting(linked, "m4", "a b c j k l"), quoting(unlinked, "m4", "a b c j k l")]
  file.rules.shortest_copy_words = 4
  expect action_on(each(file, as_rewording(file)), "a b c j k l") == :review
}

test "the same words are a shorter piece where fewer of them are a copy" {
  body = "{letters} a b"
  links: List<Quote> = [quoting("m1", "m2", "a b"), quoting("m1", "m3", "c d")]
  var file = thread([body, body, "i j k l a b"], each(links, links.reversed()))
  file.quotes += [quoting("m2", "m4", "i j k l a b"), quoting("m3", "m4", "i j k l a b")]
  file.rules.shortest_copy_words = 3
  expect action_on(file, "i j k l") == :review
}

test "a long piece that's spliced from two copies is sought whole" {
  splice = "i j k l a b c d e"
  file = thread(["{letters} {letters}", splice], [quoting("m2", "m3", splice)])
  expect action_on(file, splice) == :review
  expect action_on(file, "i j k l a b c d") == :produce
}

test "a word-for-word link from a rewording makes a piece, and so does a reworded link" {
  file = thread(
    ["Lee says to hold off", "hold off"],
    [
      Quote { ..quoting("m1", "m2", "b c d"), reworded: "Lee says to hold off" },
      quoting("m2", "m3", "hold off"),
    ],
  )
  expect action_on(file, "We hold off.") == :review
  expect action_on(file, "b c d") == :review
}

test "to forward a rewording doesn't make advice of its footer, or of the mail that it quotes" {
  body = each("Hold off. Sent by phone > Pay by Friday", "Sent by phone")
  var file = thread([body, body, "Pay by Friday"], [quote("m1", "m2"), quote("m2", "m3")])
  if body.contains("Pay") { file.quotes.push(quote("m4", "m2")) }
  file.rules.boilerplate = ["Sent by phone"]
  expect action_on(file, "Pay by Friday. Sent by phone") == :produce
}

test "words that a rewording quotes from other mail are a piece if a link picks them out" {
  file = thread(
    ["we pay up", "> we pay up", "> pay up"],
    [
      quote("m2", "m3"),
      Quote { ..quote("m1", "m3"), reworded: "we pay up" },
      quoting("m3", "m4", "pay up"),
    ],
  )
  expect action_on(file, "So pay up.") == :review
}

test "a link that takes in boilerplate that runs on makes one piece" {
  var file = thread(["d e f g h"], [quoting("m1", "m2", "d e f g h")])
  file.rules.boilerplate = ["f"]
  expect action_on(file, "d e f g h") == :review
  expect action_on(file, each("d e", "g h")) == :produce
}

test "each passage that shares some wording has its own pieces" {
  file = case_of(
    [
      mail("m1", "lee", "ann", "{letters} m", :legal_advice),
      mail("m2", "lee", "ann", "{letters} n", :legal_advice),
      mail("m3", "ann", "bob", "i j k l m"),
      mail("m4", "ann", "sam", "i j k l"),
    ],
    [quoting("m1", "m3", "i j k l m")],
  )

  // The link quotes "i j k l m" of m1, and so "i j k l" of what's a copy of m2.
  expect screen(file)
    .proposals()[3].concerns
    .any(concern => { concern is :possible_copy(found) and found.source == "m2" })
}
