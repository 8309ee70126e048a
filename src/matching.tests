test "the search finds what a plain one does" (text: List<Bool>, first: Bool, rest: List<Bool>) {
  keys = text.map(bit => WordKey(if bit { 1 } else { 2 }))
  phrase = ([first] + rest.first_items(5)).map(bit => WordKey(if bit { 1 } else { 2 }))

  var expected = List<Span>()
  for start in 0..=keys.size - phrase.size {
    end = start + phrase.size
    is_apart = expected.all(earlier => earlier.end <= start)
    if is_apart and keys[start..end] == phrase { expected.push(Span { start, end }) }
  }

  expect find_all(keys, phrase) == expected
}
