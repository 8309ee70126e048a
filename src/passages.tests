import ./case_file { Message }
import ./tests/support/samples { case_of, mail, with_tag }
import ./wording { find_wording }

// Returns the first word, the end and the verdict of each passage.
fn passages_in(message: Message) -> List<(Int, Int, Verdict)> {
  file = case_of([message])
  corpus = Corpus.of(file)
  find_passages(corpus, find_wording(corpus, []), file.rules)
    .map(passage => (Int(passage.words.start), Int(passage.words.end), passage.verdict))
}

const advice: Verdict = :protected(:legal_advice)

test "a tag on a message covers its body, and its subject only if the body says nothing" {
  message = Message { ..mail("m1", "lee", "ann", "Do not sign", :legal_advice), subject: "Lease" }
  expect passages_in(message) == [(1, 4, advice)]
  expect passages_in(Message { ..message, body: "!" }) == [(0, 1, advice), (1, 2, advice)]
}

test "a tag on a passage covers each place that has its words" {
  message = Message { ..mail("m1", "lee", "ann", "Lunch? Settle now."), subject: "SETTLE NOW" }
  expect passages_in(with_tag(message, :legal_advice, "settle now"))
    == [(0, 2, advice), (3, 5, advice)]
}

test "a tag on a passage comes before one on the message" {
  message = mail("m1", "lee", "ann", "Settle now. Lunch at noon? Admit nothing.", :legal_advice)
  expect passages_in(with_tag(message, :personal, "Lunch at noon"))
    == [(0, 2, advice), (5, 7, advice)]
}

test "passages that overlap are in doubt where their tags disagree" {
  message = with_tag(mail("m1", "lee", "ann", "one two three"), :legal_advice, "one two")
  expect passages_in(with_tag(message, :business, "two three"))
    == [(0, 1, advice), (1, 2, :doubtful(:reviewers_disagree))]
}

test "a tag that spans several passages names a piece of each, and none of the words between" {
  message = with_tag(mail("m1", "ann", "bob", "a b c d e f g"), :business, "b c d e f")
  file = case_of([with_tag(with_tag(message, :unsure, "a b c"), :unsure, "e f g")])
  corpus = Corpus.of(file)
  pieces = find_passages(corpus, find_wording(corpus, []), file.rules)
    .map(passage => passage.pieces.map(piece => (Int(piece.start), Int(piece.end))))
  expect pieces == [[(1, 3), (0, 3)], [(4, 6), (4, 7)]]
}

test "the rest of a message is taken as reviewed only if its advice was picked out" {
  message = mail("m1", "lee", "ann", "Lunch? Settle now.", none)
  expect passages_in(with_tag(message, :legal_advice, "Settle now")) == [(1, 3, advice)]
  expect passages_in(with_tag(message, :personal, "Lunch")) == [(1, 3, :doubtful(:untagged))]
}

test "a tag whose passage isn't there is refused" {
  message = mail("m1", "lee", "ann", "Settle now.")
  expect passages_in(
    with_tag(message, :legal_advice, each("Settle later", "now settle", "..."))
  ) fails :tag_not_found("m1", 2)
}
