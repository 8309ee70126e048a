import ./case_file { Attachment, CaseFile, Message }
import ./tests/support/samples { case_of, mail, on, quote }

fn quotations_in(file: CaseFile) -> List<Quotation> {
  find_quotations(Corpus.of(file), file.quotes)
}

// The source's words are 0 to 4, and the target's start at 5.
fn linked(body: Str, link: Quote = quote("m1", "m2")) -> Quotation {
  messages = [mail("m1", "lee", "ann", "Do not sign. Call me."), mail("m2", "ann", "bob", body)]
  quotations_in(case_of(messages, [link]))[0]
}

fn only(start: Size, end: Size) -> List<Span> { [Span { start, end }] }

test "a link with no passage looks for the source's whole body" {
  expect linked("FYI\n> Do not\n> sign. Call me.") == Quotation {
    source: 0,
    target: 1,
    originals: only(0, 5),
    copies: only(6, 11),
    is_exact: true,
  }
}

test "a link may name a passage, and what it became" {
  link = Quote { ..quote("m1", "m2"), passage: "Do not sign" }
  exact = linked("Lee: do not sign", link)
  expect exact.originals == only(0, 3) and exact.copies == only(6, 9) and exact.is_exact

  reworded = linked("Lee says hold off", Quote { ..link, reworded: "hold off" })
  expect reworded.copies == only(7, 9) and not reworded.is_exact
}

test "words that aren't in the target as they were could be anywhere in its body" {
  changed = linked("FYI > Do not [yet] sign. Call me.")
  expect changed.copies == only(5, 12) and not changed.is_exact
}

test "two bodies with no words aren't taken to be the same" {
  file =
    case_of([mail("m1", "lee", "ann", "?"), mail("m2", "ann", "bob", "!")], [quote("m1", "m2")])
  expect not quotations_in(file)[0].is_exact
}

test "a link has to name documents and words that are there" {
  link = quote("m1", "m2")
  expect linked("Hi", quote("m1", "m9")) fails :unknown_document(1, "m9")
  expect linked("Hi", Quote { ..link, passage: "Hi" }) fails :quote_not_found(1, "m1")
  expect linked("Hi", Quote { ..link, reworded: "sign" }) fails :quote_not_found(1, "m2")
}

test "a message can't quote a later one, but may quote a later one's attachment" {
  attachments: List<Attachment> = [Attachment { id: "a1", name: "memo", text: "Hi" }]
  later = Message { ..on("2025-03-05", mail("m2", "lee", "ann", "Hi")), attachments }
  messages = [mail("m1", "ann", "bob", "Hi"), later]
  expect quotations_in(case_of(messages, [quote("m2", "m1")])) fails :quote_before_its_source(1)
  expect quotations_in(case_of(messages, [quote("a1", "m1")]))[0].is_exact
}

test "the links to a document come before those from it" {
  messages = ["m1", "m2", "m3", "m4"].map(id => mail(id, "ann", "bob", "Hi"))
  file = case_of(messages, [quote("m1", "m3"), quote("m4", "m2"), quote("m2", "m1")])
  expect quotations_in(file).map(quotation => Int(quotation.source)) == [3, 1, 0]
}

test "links can't go in a circle" {
  messages = [mail("m1", "ann", "bob", "Hi"), mail("m2", "bob", "ann", "Hi")]
  expect quotations_in(case_of(messages, [quote("m2", "m2")])) fails :quotes_itself("m2")
  expect quotations_in(case_of(messages, [
    quote("m1", "m2"),
    quote("m2", "m1"),
  ])) fails :quotes_itself(_)
}
