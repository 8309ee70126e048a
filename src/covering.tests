import ./words { split }

// Covers the words whose positions are listed.
fn covering(text: Str, positions: [Int]) -> Text {
  words = split(text)
  marks =
    List<Mark>.filled_by(words.size, at => if positions.has(at) { :protected } else { :ordinary })
  cover(text, spans_to_cover(text, words, marks))
}

test "a run of words gets one notice, whatever lies between them" {
  expect covering("FYI:\n> Do not\n> sign.\nThanks", [1, 2, 3]) == "FYI:\n> [REDACTED]\nThanks"
  expect covering("one two three", [0, 2]) == "[REDACTED] two [REDACTED]"
  expect covering("one two", []) == "one two"
}

test "punctuation that touches a covered word is covered, but not the next word" {
  expect covering("Offer ($5)? Yes", [1]) == "Offer [REDACTED] Yes"
  expect covering("«José»—“no”—ok", [1]) == "«José[REDACTED]ok"
}

test "a document's own notices are left as they are" {
  expect covering("[[REDACTED]REDACTED] Settle.", [2]) == "[[REDACTED]REDACTED] [REDACTED]"
}

test "just the ordinary words are left, with a notice for each run of others" (
  words: List<(Text, Bool)>,
) {
  // Each numbered word is followed by any text, whose own words share its mark.
  var text = "", marks = List<Mark>(), expected = List<Text>()
  for at, (rest, is_protected) in words {
    piece = "w{at} {rest} "
    text.add(piece)
    if is_protected and marks.last() != :protected { expected.push("REDACTED") }
    for span in split(piece) {
      marks.push(if is_protected { :protected } else { :ordinary })
      if not is_protected { expected.push(piece[span.start..span.end]) }
    }
  }

  left = cover(text, spans_to_cover(text, split(text), marks))
  expect split(left).map(span => copy left[span.start..span.end]) == expected
}
