import ./case_file { Quote }
import ./quotations { find_quotations }
import ./tests/support/samples { case_of, mail, quote, quoting }

// Returns the positions of the words that are from an origin whose own words are the first two.
// The bodies are those of m0, m1 and so on.
fn descendants(bodies: [Str], links: [Quote]) -> List<Int> {
  file = case_of(List.filled_by(bodies.size, at => mail("m{at}", "ann", "bob", bodies[at])), links)
  corpus = Corpus.of(file)
  quotations = find_quotations(corpus, file.quotes)
  own = [Stretch { origin: 7, words: Span { start: 0, end: 2 } }]
  var lineage = Lineage.of(corpus, own, quotations), found = List<Int>()
  for at in reverse 0..corpus.keys.size {
    word = Span { start: at, end: at + 1 }
    expect not lineage.is_from(word, 8)
    if lineage.is_from(word, 7) { found.push(at) }
  }

  found.reversed()
}

test "a word is traced along exact links, and not through a paste or a rewording" {
  links = [
    quote("m0", "m1"),
    quoting("m1", "m2", "b c"),
    Quote { ..quote("m0", "m4"), reworded: "a" },
  ]
  expect descendants(["a b c", "so a b c", "b c", "a b c", "a"], links) == [0, 1, 4, 5, 7]
}

test "a word comes from each link to it, and from each place that a link quotes" {
  links = [quoting("m0", "m1", "x a"), quote("m2", "m3"), quoting("m1", "m3", "a")]
  expect descendants(["x a", "a x a", "a", "a a"], links) == [0, 1, 3, 4, 6, 7]
}

test "a long chain of links is traced from its end" {
  links = List.filled_by(50_000, at => quote("m{at}", "m{at + 1}"))
  expect descendants(List<Str>.filled(50_001, "a b"), links).size == 100_002
}
