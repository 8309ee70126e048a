// Cases in which a shortcut of the search could go wrong. The rules' own tests are in tests/.
import ./case_file { CaseFile, Message, Quote }
import ./evidence { Evidence }
import ./passes { plan_search }
import ./phrases { Match }
import ./screening { screen }
import ./seeds { Seeds }
import ./straddles { Straddles }
import ./tests/support/lettered_threads { action_on, letters, thread }
import ./tests/support/samples { case_of, mail, quote, quoting, ruled, ruling_on }

test "the same words in the same situation are a scrap from a paste, and a piece from a linked copy" {
  body = "{letters} then"
  (linked, first) = (each("m2", "m3"), each(0, 1))
  links = [quoting("m2", "m4", "k l then"), quoting("m3", "m4", "k l then")]
  var file = thread([body, body, "k l then"], [links[first], links[1 - first]])
  expect action_on(file, "k l") == :produce
  file.quotes.push(quote("m1", linked))
  expect action_on(file, "k l") == :review
}

test "of two links that quote the same scrap, the one that's quoted in its turn is followed" {
  file = thread(
    ["{letters} then", "k l then", "k l then", "k l"],
    [
      quoting("m2", "m3", "k l then"),
      quoting("m2", "m4", "k l then"),
      quoting(each("m3", "m4"), "m5", "k l"),
    ],
  )
  expect action_on(file, "k l") == :review
}

// Returns the origins that a phrase is sought for, since a proposal would only name the first.
fn origins_seeking(file: CaseFile, sought: [Stretch], phrase: Str) -> List<Size> {
  evidence = Evidence.of(file)
  straddles = Straddles {}
  search = plan_search(evidence, Seeds { sought: copy sought }, straddles)
  keys = evidence.corpus.phrase_of(phrase)
  var origins = List<Size>()
  for Match { number, place } in search.book.matches(keys, Span { start: 0, end: keys.size }) {
    if place.size() == keys.size { origins.extend(search.origins_by_phrase[number]) }
  }

  origins
}

test "the end of a standard letter is a piece of just those letters that it's linked from" {
  var file = case_of([]), sought = List<Stretch>()
  unquoted = each(0..4)
  for origin in each([0, 1, 2, 3], [3, 2, 1, 0]) {
    start = 20 * sought.size
    sought.push(Stretch { origin, words: Span { start, end: start + 12 } })
    for kind, body in Map.of_pairs([
      ("letter", "{letters}"),
      ("a", "i j k l then"),
      ("b", "k l then"),
    ]) {
      file.messages.push(mail("{kind}{origin}", "ann", "bob", body))
    }

    file.quotes.push(quoting("letter{origin}", "a{origin}", "i j k l"))
    if origin != unquoted {
      file.quotes.push(quoting("a{origin}", "b{origin}", "k l then"))
    }
  }

  expect origins_seeking(file, sought, "i j k l") == [0, 1, 2, 3]
  expect origins_seeking(file, sought, "k l") == [0, 1, 2, 3].filter(each => each != unquoted)
}

test "a short passage in the same words as a scrap gains nothing from the scrap" {
  file = thread(
    ["{letters} then", "{letters} then", "k l then"],
    [quoting("m2", "m4", "k l then"), quoting("m3", "m4", "k l then")],
  )
  l = each(23, 36)  // in m2 or m3
  sought = [
    Stretch { origin: 0, words: Span { start: 0, end: 12 } },
    Stretch { origin: 1, words: Span { start: l, end: l + 1 } },
  ]
  expect origins_seeking(file, sought, "l") == [1]
  expect origins_seeking(file, sought, "k l").is_empty()
}

// Returns a case in which two requests begin "Hi Lee", and replies quote each below the same line.
// Sam has had "Hi Lee", so a request is disclosed just if that's a piece of it.
fn greeted(messages: [Message], links: [Quote]) -> CaseFile {
  requests = ["Hi Lee, may we sublet now?", "Hi Lee, is the notice valid?"]
  var file = case_of([], [quote("q0", "r0"), quote("q1", "r1")] + links)
  file.rules.copy_words = 5
  for at, request in requests {
    file.messages.push(mail("q{at}", "ann", "lee", request, :advice_request))
  }

  for at, request in requests {
    file.messages.push(
      mail("r{at}", "lee", "ann", "No{at}. Ann Roy wrote: {request}", :legal_advice)
    )
  }

  file.messages += copy messages + [mail("out", "ann", "sam", "Hi Lee")]
  file
}

fn disclosed_requests(file: CaseFile) -> List<Text> {
  screen(file)
    .proposals()[..2]
    .filter(
      each => each.concerns.any(one => one is :possible_waiver(waiver) and waiver.source == each.id)
    )
    .map(each => each.id)
}

test "a greeting that many passages share is a piece of each one that it's linked from" {
  var messages = List<Message>(), links = List<Quote>()
  for id in ["a", "a2", "b", "b2"] {
    messages.push(mail(id, "ann", "bob", "Ann Roy wrote: Hi Lee"))
  }

  links += [quote("a", "a2"), quote("b", "b2")]
  expect disclosed_requests(greeted(messages, links)).is_empty()

  // A link that takes only "Hi" makes a piece of that, which a ruling keeps from counting alone.
  links += [quoting("q0", "a", "Hi"), quoting("q1", "b", "Hi")]
  file = ruled(greeted(messages, links), [ruling_on(:coincidence, "out", "Hi")])
  expect disclosed_requests(file) == ["q0", "q1"]
}

test "a greeting that many passages share is carried to where it's ruled a coincidence" {
  line = "Ann Roy wrote: Hi Lee"
  messages = [
    mail("a", "ann", "bob", line),
    mail("b", "ann", "bob", line),
    mail("c", "ann", "bob", "Hi Lee"),
  ]
  file = greeted(messages, [quote("a", "b"), quoting("b", "c", "Hi Lee")])
  expect disclosed_requests(ruled(file, [ruling_on(:coincidence, "b", line)])) == ["q0", "q1"]
}
