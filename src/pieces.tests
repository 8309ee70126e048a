import ./case_file { CaseFile, Message, Quote }
import ./proposals { Action }
import ./tests/support/samples { case_of, mail, quote, quoting, ruled, ruling_on, with_tag }
import ./screening { screen }

const advice = "a b c d e f g h i j k l"

// Returns a case in which Lee's m1 is the advice, and Ann writes these bodies as m2, m3 and so on.
fn thread(bodies: [Str], links: [Quote]) -> CaseFile {
  var file = case_of([mail("m1", "lee", "ann", advice, :legal_advice)], links)
  for at, body in bodies { file.messages.push(mail("m{at + 2}", "ann", "bob", body)) }
  file
}

// Returns the case with m1 as a rewording of some advice, whose linked copies make no stretches.
fn as_rewording(file: CaseFile) -> CaseFile {
  var changed = copy file
  changed.messages[0] = mail("m1", "ann", "bob", file.messages[0].body)
  changed.messages.push(mail("m0", "lee", "ann", "Settle.", :legal_advice))
  changed.quotes.push(quote("m0", "m1"))
  changed
}

// Returns what's proposed for one more message with this body, and no link.
fn action_on(file: CaseFile, body: Str) -> Action {
  messages: List<Message> = file.messages + [mail("last", "bob", "ann", body)]
  screen(CaseFile { ..file, messages }).proposals()[file.messages.size].action
}

test "a link from an unlinked copy of a piece makes a piece in its turn" {
  file = thread(
    ["b c d e f", "so b c d e f then", "c d e f then"],
    [quoting("m3", "m4", "c d e f then"), quoting("m1", "m2", "b c d e f")],
  )
  expect action_on(file, "c d e f") == :review
  expect action_on(file, each("b c d e", "d e f then")) == :produce
}

test "a link from a subject makes a piece, and one from a fragment that isn't a copy doesn't" {
  var file = thread(["Hi", "b c"], [quoting("m2", "m3", "b c")])
  file.messages[1].subject = "a b c d e f g"
  expect action_on(file, "b c") == :produce
  file.messages[1].subject += " h"
  expect action_on(file, "b c") == :review
}

test "a link that quotes two stretches of a passage makes two pieces" {
  file = thread(
    ["a b c d e f g h and c d e f g h i j", "e f g h and c d e f"],
    [quoting("m2", "m3", "e f g h and c d e f")],
  )
  expect action_on(file, each("e f g h", "c d e f")) == :review
  expect action_on(file, "f g h and c d e") == :produce
}

test "pieces that are too short to seek make one that isn't, if a link quotes them together" {
  var file = thread(
    ["a b c j k l", "a b c j k l"],
    [quoting("m1", "m2", "a b c"), quoting("m1", "m2", "j k l")],
  )
  file.rules.shortest_copy_words = 4
  expect action_on(file, "a b c j k l") == :review  // It's a stretch of m2.
  expect action_on(as_rewording(file), "a b c j k l") == :produce
  file.quotes.push(quote("m2", "m3"))
  if each(false, true) { file = as_rewording(file) }
  expect action_on(file, "a b c j k l") == :review
  expect action_on(file, "a b c") == :produce
}

test "a piece that's too short to seek is followed along every link that quotes it" {
  links: List<Quote> = [
    quoting("m1", "m2", "a b c"),
    quoting("m2", "m3", "x"),
    quoting("m1", "m4", "a b c"),
    quoting("m1", "m4", "j k l"),
    quote("m4", "m5"),
  ]
  var file = thread(["a b c x", "x", "a b c j k l", "a b c j k l"], each(links, links.reversed()))
  file.rules.shortest_copy_words = 4
  expect action_on(each(file, as_rewording(file)), "a b c j k l") == :review
}

test "a passage that's too short to seek can be part of a piece too" {
  var file = thread(["no no no", "no no no"], [quote("m1", "m2"), quote("m2", "m3")])
  file.messages[0].body = "No."
  file.rules.shortest_copy_words = 3
  expect action_on(each(file, as_rewording(file)), "no no no") == :review
}

test "of several links that quote the same words, each is followed" {
  body = "so a b c j k l"
  var file = thread([body, body, body, body], [quoting("m1", "m5", "a b c")])
  (linked, unlinked) = each(("m2", "m3"), ("m3", "m2"))
  file.quotes += [quoting("m1", linked, "a b c"), quoting("m1", linked, "j k l")]
  file.quotes += [quoting(linked, "m4", "a b c j k l"), quoting(unlinked, "m4", "a b c j k l")]
  file.rules.shortest_copy_words = 4
  expect action_on(each(file, as_rewording(file)), "a b c j k l") == :review
}

test "the same words are a shorter piece where fewer of them are a copy" {
  body = "{advice} a b"
  links: List<Quote> = [quoting("m1", "m2", "a b"), quoting("m1", "m3", "c d")]
  var file = thread([body, body, "i j k l a b"], each(links, links.reversed()))
  file.quotes += [quoting("m2", "m4", "i j k l a b"), quoting("m3", "m4", "i j k l a b")]
  file.rules.shortest_copy_words = 3
  expect action_on(file, "i j k l") == :review
}

test "a long piece that's spliced from two copies is sought whole" {
  splice = "i j k l a b c d e"
  file = thread(["{advice} {advice}", splice], [quoting("m2", "m3", splice)])
  expect action_on(file, splice) == :review
  expect action_on(file, "i j k l a b c d") == :produce
}

test "a word-for-word link from a rewording makes a piece, and so does a reworded link" {
  file = thread(
    ["Lee says to hold off", "hold off"],
    [
      Quote { ..quoting("m1", "m2", "b c d"), reworded: "Lee says to hold off" },
      quoting("m2", "m3", "hold off"),
    ],
  )
  expect action_on(file, "We hold off.") == :review
  expect action_on(file, "b c d") == :review
}

test "to forward a rewording doesn't make advice of its footer, or of the mail that it quotes" {
  body = each("Hold off. Sent by phone > Pay by Friday", "Sent by phone")
  var file = thread([body, body, "Pay by Friday"], [quote("m1", "m2"), quote("m2", "m3")])
  if body.contains("Pay") { file.quotes.push(quote("m4", "m2")) }
  file.rules.boilerplate = ["Sent by phone"]
  expect action_on(file, "Pay by Friday. Sent by phone") == :produce
}

test "words that a rewording quotes from other mail are a piece if a link picks them out" {
  file = thread(
    ["we pay up", "> we pay up", "> pay up"],
    [
      quote("m2", "m3"),
      Quote { ..quote("m1", "m3"), reworded: "we pay up" },
      quoting("m3", "m4", "pay up"),
    ],
  )
  expect action_on(file, "So pay up.") == :review
}

test "a link that takes in boilerplate that runs on makes one piece" {
  var file = thread(["d e f g h"], [quoting("m1", "m2", "d e f g h")])
  file.rules.boilerplate = ["f"]
  expect action_on(file, "d e f g h") == :review
  expect action_on(file, each("d e", "g h")) == :produce
}

test "each passage that shares some wording has its own pieces" {
  file = case_of(
    [
      mail("m1", "lee", "ann", "{advice} m", :legal_advice),
      mail("m2", "lee", "ann", "{advice} n", :legal_advice),
      mail("m3", "ann", "bob", "i j k l m"),
      mail("m4", "ann", "sam", "i j k l"),
    ],
    [quoting("m1", "m3", "i j k l m")],
  )

  // The link quotes "i j k l m" of m1, and so "i j k l" of what's a copy of m2.
  expect screen(file)
    .proposals()[3].concerns
    .any(concern => { concern is :possible_copy(found) and found.source == "m2" })
}

test "a few words are a piece if they came by links alone, and a scrap if they were pasted" {
  body = "{advice} then"
  var file = thread([body, body, "k l then"], [quote("m2", "m3"), quoting("m3", "m4", "k l then")])
  expect action_on(file, "k l") == :produce
  file.quotes.push(quoting("m1", "m2", each(advice, "l")))
  expect action_on(file, "k l") == :review
}

test "a rewording has scraps as a passage does" {
  body = "Lee says to hold off then"
  reworded = Quote { ..quote("m1", "m2"), reworded: "Lee says to hold off" }
  file = thread([body, body, "hold off then"], [reworded])
  (source, action) = each(("m2", Action.review), ("m3", Action.produce))
  links = file.quotes + [quoting(source, "m4", "hold off then")]
  expect action_on(CaseFile { ..file, quotes: links }, "We hold off.") == action
}

test "a scrap becomes a piece if a later link quotes nothing else" {
  var file = thread(
    ["{advice} then", "k l then", "k l then", "k l"],
    [quoting("m2", "m3", "k l then"), quote("m3", "m4")],
  )
  expect action_on(file, "k l") == :produce
  file.quotes.push(quoting("m4", "m5", "k l"))
  expect action_on(file, "k l") == :review
}

test "scraps that a link quotes side by side are one stretch" {
  body = "so a b k l then"
  file = thread(
    ["so {advice} then", body, body],
    [quoting("m2", "m3", "so a b"), quoting("m2", "m3", "k l then"), quote("m3", "m4")],
  )
  expect action_on(file, "a b k l") == :review
  expect action_on(file, each("a b", "k l")) == :produce
}

test "a scrap doesn't hide linked advice that's quoted beside it" {
  file = thread(
    ["{advice} then", "a b c d e f g h i j l then", "h i j l then"],
    [
      quoting("m1", "m3", "a b c d e f g h i j"),
      quoting("m2", "m3", "l then"),
      quoting("m3", "m4", "h i j l then"),
    ],
  )
  expect action_on(file, "h i j") == :review
}

test "the words of a scrap are still sought if they're tagged, or linked from the passage" {
  var file = thread(["{advice} then", "k l then", "k l"], [quoting("m2", "m3", "k l then")])
  if each(true, false) {
    file.messages[0] = with_tag(file.messages[0], :legal_advice, "k l")
  } else {
    file.quotes.push(quoting("m1", "m4", "k l"))
  }

  expect action_on(file, "k l") == :review
}

test "the same words in the same setting are a scrap from a paste, and a piece from a linked copy" {
  body = "{advice} then"
  (linked, first) = (each("m2", "m3"), each(0, 1))
  links = [quoting("m2", "m4", "k l then"), quoting("m3", "m4", "k l then")]
  var file = thread([body, body, "k l then"], [links[first], links[1 - first]])
  expect action_on(file, "k l") == :produce
  file.quotes.push(quote("m1", linked))
  expect action_on(file, "k l") == :review
}

test "of two links that quote the same scrap, the one that's quoted in its turn is followed" {
  file = thread(
    ["{advice} then", "k l then", "k l then", "k l"],
    [
      quoting("m2", "m3", "k l then"),
      quoting("m2", "m4", "k l then"),
      quoting(each("m3", "m4"), "m5", "k l"),
    ],
  )
  expect action_on(file, "k l") == :review
}

test "a scrap is followed along each link from a document" {
  links: List<Quote> = [quote("m3", "m4"), quoting("m3", "m5", "k l")]
  var file = thread(["{advice} then", "k l then", "k l then", "k l"], each(links, links.reversed()))
  file.quotes.insert(1, quoting("m2", "m3", "k l then"))
  expect action_on(file, "k l") == :review
}

test "words that a rewording quotes from other mail are its own, and so aren't a scrap" {
  file = thread(
    ["we pay up", "> we pay up. Then", "> pay up. Then"],
    [
      quote("m2", "m3"),
      Quote { ..quote("m1", "m3"), reworded: "we pay up" },
      quoting("m3", "m4", "pay up then"),
    ],
  )
  expect action_on(file, "So pay up.") == :review
}

// Returns the origins that a phrase is sought for, since a proposal would only name the first.
fn origins_seeking(file: CaseFile, sought: [Stretch], phrase: Str) -> List<Size> {
  evidence = Evidence.of(file)
  straddles = Straddles {}
  search = Search.of(evidence, sought, [], straddles)
  keys = evidence.corpus.phrase_of(phrase)
  var origins = List<Size>()
  for Match { number, place } in search.book.matches(keys, Span { start: 0, end: keys.size }) {
    if place.size() == keys.size { origins.extend(search.origins_by_phrase[number]) }
  }

  origins
}

test "the end of a standard letter is a piece of just those letters that it's linked from" {
  var file = case_of([]), sought = List<Stretch>()
  unquoted = each(0..4)
  for origin in each([0, 1, 2, 3], [3, 2, 1, 0]) {
    start = 20 * sought.size
    sought.push(Stretch { origin, words: Span { start, end: start + 12 } })
    for kind, body in Map.of_pairs([
      ("letter", "{advice}"),
      ("a", "i j k l then"),
      ("b", "k l then"),
    ]) {
      file.messages.push(mail("{kind}{origin}", "ann", "bob", body))
    }

    file.quotes.push(quoting("letter{origin}", "a{origin}", "i j k l"))
    if origin != unquoted {
      file.quotes.push(quoting("a{origin}", "b{origin}", "k l then"))
    }
  }

  expect origins_seeking(file, sought, "i j k l") == [0, 1, 2, 3]
  expect origins_seeking(file, sought, "k l") == [0, 1, 2, 3].filter(each => each != unquoted)
}

test "a short passage in the same words as a scrap gains nothing from the scrap" {
  file = thread(
    ["{advice} then", "{advice} then", "k l then"],
    [quoting("m2", "m4", "k l then"), quoting("m3", "m4", "k l then")],
  )
  l = each(23, 36)  // in m2 or m3
  sought = [
    Stretch { origin: 0, words: Span { start: 0, end: 12 } },
    Stretch { origin: 1, words: Span { start: l, end: l + 1 } },
  ]
  expect origins_seeking(file, sought, "l") == [1]
  expect origins_seeking(file, sought, "k l").is_empty()
}

// Returns a case in which two requests begin "Hi Lee", and replies quote each below the same line.
// Sam has had "Hi Lee", so a request is disclosed just if that's a piece of it.
fn greeted(messages: [Message], links: [Quote]) -> CaseFile {
  requests = ["Hi Lee, may we sublet now?", "Hi Lee, is the notice valid?"]
  var file = case_of([], [quote("q0", "r0"), quote("q1", "r1")] + links)
  file.rules.copy_words = 5
  for at, request in requests {
    file.messages.push(mail("q{at}", "ann", "lee", request, :advice_request))
  }

  for at, request in requests {
    file.messages.push(
      mail("r{at}", "lee", "ann", "No{at}. Ann Roy wrote: {request}", :legal_advice)
    )
  }

  file.messages += copy messages + [mail("out", "ann", "sam", "Hi Lee")]
  file
}

fn disclosed_requests(file: CaseFile) -> List<Text> {
  screen(file)
    .proposals()[..2]
    .filter(
      each => each.concerns.any(one => one is :possible_waiver(waiver) and waiver.source == each.id)
    )
    .map(each => each.id)
}

test "a greeting that many passages share is a piece of each one that it's linked from" {
  var messages = List<Message>(), links = List<Quote>()
  for id in ["a", "a2", "b", "b2"] {
    messages.push(mail(id, "ann", "bob", "Ann Roy wrote: Hi Lee"))
  }

  links += [quote("a", "a2"), quote("b", "b2")]
  expect disclosed_requests(greeted(messages, links)).is_empty()

  // A link that takes only "Hi" makes a piece of that, which a ruling keeps from counting alone.
  links += [quoting("q0", "a", "Hi"), quoting("q1", "b", "Hi")]
  file = ruled(greeted(messages, links), [ruling_on(:coincidence, "out", "Hi")])
  expect disclosed_requests(file) == ["q0", "q1"]
}

test "a greeting that many passages share is carried to where it's ruled a coincidence" {
  line = "Ann Roy wrote: Hi Lee"
  messages = [
    mail("a", "ann", "bob", line),
    mail("b", "ann", "bob", line),
    mail("c", "ann", "bob", "Hi Lee"),
  ]
  file = greeted(messages, [quote("a", "b"), quoting("b", "c", "Hi Lee")])
  expect disclosed_requests(ruled(file, [ruling_on(:coincidence, "b", line)])) == ["q0", "q1"]
}
