// The terms of the builder's claims, and why a search's phrases lead to all that it has to find.
part of copy_graph

// Whether all of a passage's words are marked if its node is.
spec fn marks_passages(marks: [Bool], passages: [Passage], first_passage: Int) -> Bool {
  every index, passage in passages {
    if is_marked(marks, first_passage + index) { passage.words.is_all_marked(marks) }
  }
}

// Like `CopyGraph.keeps_to_links`, for a list of edges among `node_count` nodes.
spec fn keep_to_links(
  edges: [(Int, Int)],
  word_count: Int,
  node_count: Int,
  quotations: [Quotation],
) -> Bool {
  every edge in edges {
    edge.0 < node_count
      and edge.1 < node_count
      and (edge.0 < word_count) != (edge.1 < word_count)
      and every next in edges {
        if edge.0 < word_count and next.0 == edge.1 { is_copied(edge.0, next.1, quotations) }
      }
  }
}

// Whether each edge that's new has an end at the node `first`, or a later one.
spec fn adds_only_from(first: Int, edges: [(Int, Int)], before: [(Int, Int)]) -> Bool {
  every edge in edges { edge.0 >= first or edge.1 >= first or before.has(edge) }
}

// Whether the edge leads into or out of the quotation's own nodes, at the same word of each end.
spec fn is_edge_of(edge: (Int, Int), quotation: Quotation, first: Int) -> Bool {
  (any original in quotation.originals {
    original.has(edge.0) and edge.1 - first == edge.0 - original.start
  })
    or any place in quotation.copies {
      place.has(edge.1) and edge.0 - first == edge.1 - place.start
    }
}

spec fn is_gathered(marks: [Bool], words: Span, node: Int) -> Bool {
  every word in words.start..words.end {
    if is_marked(marks, word) { is_marked(marks, node) }
  }
}

spec fn is_paired(marks: [Bool], from: Int, to: Int, count: Int) -> Bool {
  every offset in 0..count {
    if is_marked(marks, from + offset) { is_marked(marks, to + offset) }
  }
}

// Whether each place in a title or a body is marked, if it has a phrase whose node is, and isn't
// ruled a coincidence.
spec fn marks_matches(
  marks: [Bool],
  evidence: Evidence,
  part: Span,
  book: PhraseBook,
  first_phrase: Int,
) -> Bool {
  every place: Span {
    if place.is_inside(part)
        and book.number_at(evidence.corpus.keys, place) is some(number)
        and is_marked(marks, first_phrase + number) {
      place.is_all_marked(marks) or place.is_all_marked(evidence.is_chance)
    }
  }
}

// Whether the marks have the copies of the origin's stretches, and of the pieces that are picked
// out.
spec fn has_found(marks: [Bool], origin: Size, sought: [Stretch], evidence: Evidence) -> Bool {
  any found: [Bool] {
    are_among(found, marks) and evidence.has_picked_pieces(found) and every stretch in sought {
      stretch.origin != origin or evidence.has_copies(stretch.words, found)
    }
  }
}

proof fn all_is_found(
  marks: [Bool],
  origin: Size,
  sought: [Stretch],
  search: Search,
  evidence: Evidence,
) {
  require identical(search.corpus, evidence.corpus), identical(search.rules, evidence.rules)
  require search.is_chance == evidence.is_chance
  require every stretch in sought {
    search.seeks_runs_of(stretch, evidence.corpus.keys, evidence.rules)
  }

  require every words: Span {
    if evidence.picks_out(words) { search.finds_alone(words) }
  }

  require every words: Span {
    if search.finds(origin, evidence.corpus.keys, words) {
      evidence.corpus.are_repeats_marked(words, marks, evidence.is_chance)
    }
  }

  claim has_found(marks, origin, sought, evidence)

  keys = evidence.corpus.keys
  is_chance = evidence.is_chance
  found = range_list(0, keys.size).map(word => search.finds_word(origin, word))
  prove are_among(found, marks)

  prove every words: Span {
    if words.end <= keys.size and search.finds_whole(origin, keys, is_chance, words) {
      evidence.corpus.are_repeats_marked(words, found, evidence.is_chance)
    }
  } by {
    prove every place: Span {
      if evidence.corpus.reads(place, keys[words.start..words.end]) {
        search.finds_whole(origin, keys, is_chance, place)
      }
    } by {
      if not search.has_coincidences {
        covers_alike(search, origin, keys, is_chance, words, words, keys, is_chance, place, place)
      }
    }
  }

  prove every words: Span {
    if search.finds_alone(words)
        and is_short_piece(words, evidence.rules)
        and words.is_all_marked(found) {
      evidence.corpus.are_repeats_marked(words, found, evidence.is_chance)
    }
  }
}
