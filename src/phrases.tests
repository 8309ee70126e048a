fn telltales(passage: [WordKey], shortest_copy_words: Int = 1) -> List<List<WordKey>> {
  rules = Rules { roles: Map(), copy_words: 3, shortest_copy_words }
  telltale_phrases(passage, rules).map(phrase => copy phrase)
}

test "a long passage is known by any run of its words, and a short one by all of them" {
  expect telltales([1, 2, 3, 4]) == [[1, 2, 3], [2, 3, 4]]
  expect telltales([1, 2]) == [[1, 2]]
  expect telltales([1, 2], shortest_copy_words: 3).is_empty()
  expect telltales([no_word]).is_empty()
}

test "phrases of different sizes are all found, even where they overlap" {
  var book = PhraseBook.new()
  expect book.add([1, 1]) == 0 and book.add([1, 2, 3]) == 1 and book.add([1, 1]) == 0

  matches = book.matches([1, 1, 1, 2, 3, 1, 2], Span { start: 0, end: 7 })
  expect matches.map(each => (each.number, each.place.start, each.place.end))
    == [(0, 0, 2), (0, 1, 3), (1, 2, 5)]
}
