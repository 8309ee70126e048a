// A copy that runs from one passage into another is a copy of both.
import random { Rng }
import /src/case_file { CaseFile, Message, Purpose, Quote }
import /src/proposals { Concern }
import /src/screening { screen }
import ./support/answers { actions, concerns, copy_of, covered_bodies, waiver }
import ./support/planting { carrier, some_run }
import ./support/samples { case_of, mail, quote, quoting, with_tag }

const forecast = "I have read the lease and we would lose in court."
const question = "Tell me when you served the notice on the landlord."

// Returns a case in which Lee's m1 gives advice and then makes a request, and Ann then writes this.
fn advice_and_request(to: Str, body: Str) -> CaseFile {
  advice =
    with_tag(mail("m1", "lee", "ann", "{forecast} {question}", none), :legal_advice, forecast)
  case_of([with_tag(advice, :advice_request, question), mail("m2", "ann", to, body)])
}

test "a copy that straddles two passages is caught" {
  file =
    advice_and_request("sam", "He says we would lose in court. Tell me when you served the notice")
  expect actions(file) == [:review, :review]
  expect concerns(file)[0] == [waiver("m1", "m2", "sam")]
  expect concerns(file)[1] == [copy_of("m1"), waiver("m1", "m2", "sam")]
  expect covered_bodies(file)[1] == "He says [REDACTED]"
}

// Returns a case in which Lee's m2 quotes Ann's request m1, with a link, and then answers it.
fn answered_request(others: [Message]) -> CaseFile {
  request = "Can we end the lease before the rent doubles in May?"
  answer = "No, your notice was late and the court will not forgive that."
  first: List<Message> = [
    mail("m1", "ann", "lee", request, :advice_request),
    mail("m2", "lee", "ann", "> {request}\n{answer}", :legal_advice),
  ]
  case_of(first + others, [quote("m1", "m2")])
}

test "eight words that straddle a quotation and its answer are a copy of both, and seven aren't" {
  file = answered_request([
    mail("m3", "ann", "bob", "FYI: the rent doubles in May? No, your notice was late."),
    mail("m4", "bob", "ann", "So it doubles in May? No, your notice was fine."),
  ])
  expect actions(file) == [:withhold, :withhold, :review, :produce]
  expect concerns(file)[2] == [copy_of("m1"), copy_of("m2")]
  expect covered_bodies(file)[2] == "FYI: [REDACTED]"
}

test "an outsider who has had a straddling copy has had just the passages that its words are in" {
  file = answered_request([
    mail("m3", "ann", "sam", "Before the rent doubles in May? No, your offer is low."),
    mail("m4", "lee", "bob", "No, your notice was late and the court will hear it.", :legal_advice),
  ])
  expect actions(file) == [:review, :review, :review, :review]
  expect concerns(file)[2]
    == [copy_of("m1"), copy_of("m2"), waiver("m1", "m3", "sam"), waiver("m2", "m3", "sam")]
}

test "a link from a straddling copy is followed, and makes a piece of one of its passages" {
  var file = advice_and_request("bob", "He says we would lose in court. Tell me when")
  file.messages += [
    mail("m3", "bob", "ann", "> says we would lose in court"),
    mail("m4", "bob", "ann", "So we would lose in court?"),
  ]
  expect actions(file) == [:withhold, :review, :produce, :produce]
  file.quotes.push(quoting("m2", "m3", "says we would lose in court"))
  expect actions(file) == [:withhold, :review, :review, :review]
}

test "a stretch doesn't go on from a title to its body, or into a rewording" {
  var file = advice_and_request("bob", "Lee says to hold off. {question}")
  file.messages[0] =
    with_tag(Message { ..file.messages[0], subject: "Bad news" }, :unsure, "Bad news")
  file.messages.push(
    mail(
      "m3",
      "ann",
      "sam",
      each("News: I have read the lease and we", "Hold off. Tell me when you served the"),
    )
  )
  file.quotes = [
    Quote { ..quoting("m1", "m2", forecast), reworded: "Lee says to hold off" },
    quoting("m1", "m2", question),
  ]
  expect actions(file)[2] == :produce
}

// Returns a case that ends with a message of nothing but passages, some its own and some quoted
// along links, and that message's words. Each word begins with the id of its passage's document.
fn joined_passages(edit rng: Rng) -> (CaseFile, List<Text>) {
  var file = case_of([]), joined = mail("joined", "lee", "ann", "", none), all = List<Text>()
  file.rules.copy_words = 1 + rng.below(10)
  file.rules.shortest_copy_words = 1 + rng.below(4)
  for number in 0..2 + rng.below(3) {
    id: Text = if rng.below(2) == 0 { "joined" } else { "m{number}" }
    var words = List.filled_by(1 + rng.below(12), at => "{id}secret{number}x{at}")
    purposes: List<Purpose> = [:legal_advice, :advice_request, :unsure]
    purpose = purposes[rng.below(3)]
    if id == "joined" {
      joined = with_tag(joined, purpose, words.join(" "))
    } else {
      file.messages.push(mail(id, "lee", "ann", words.join(" "), purpose))
      file.messages.push(mail("via{id}", "ann", "bob", "FYI {words.join(" ")}"))
      words = some_run(edit rng, words)
      file.quotes += [quote(id, "via{id}"), quoting("via{id}", "joined", words.join(" "))]
    }

    all += words
  }

  file.messages.push(Message { ..joined, body: all.join(" ") })
  (file, all)
}

test "a run of words is caught however many passages it straddles, as a copy of just those" {
  for seed in 0..1000 {
    var rng = random.new(u64(seed))
    (file, words) = joined_passages(edit rng)
    if words.size < file.rules.shortest_copy_words { continue }

    size = min(words.size, file.rules.copy_words)
    start = rng.below(words.size - size + 1)
    copied = words[start..start + size]
    (message, id) = carrier(edit rng, "sam", copied)
    proposals = screen(CaseFile { ..file, messages: file.messages + [message] }).proposals()
    sources = Set.of(copied.map(word => copy word.cut_text("secret").0))
    var expected = Set<Concern>()
    for source in sources {
      expected.add(copy_of(source))
      expected.add(waiver(source, id, "sam"))
    }

    planted = proposals.first_where(each => each.id == id) else panic("it was planted")
    expect planted.action == :review and planted.grounds.is_empty()
    expect Set.of(planted.concerns) == expected
    for proposal in proposals {
      if sources.has(proposal.id) { expect proposal.action == :review }
    }
  }
}
