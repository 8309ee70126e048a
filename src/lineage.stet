// Tells which passages and rewordings a word came from by word-for-word links alone. Those are
// called origins here, and are known by their nodes in the graph.
import ./corpus { Corpus }
import ./quotations { Quotation }
import ./words { Span, merged, overlapping }

// Some words that are an origin's, or a copy of them.
pub data Stretch { origin: Size, words: Span }

// Few words are asked about, so each is traced back when it's first needed.
pub type Lineage {
  corpus: read Corpus,
  quotations: [Quotation],
  own: Map<Size, List<Stretch>> = Map(),    // by document
  links_to: Map<Size, List<Size>> = Map(),  // the positions of each document's exact quotations
  traced: Map<Size, Set<Size>> = Map(),     // the origins of each word that has been traced
}

// `own` has each origin's own words.
pub fn Lineage.of(
  take corpus: read Corpus,
  own: [Stretch],
  take quotations: [Quotation],
) -> Lineage {
  var lineage = Lineage { corpus, quotations }
  for stretch in own {
    lineage.own.get_or_insert(corpus.document_at(stretch.words.start), []).push(stretch)
  }

  for at, quotation in quotations {
    if quotation.is_exact {
      lineage.links_to.get_or_insert(quotation.target, []).push(at)
    }
  }

  lineage
}

// Returns whether any of the words is the origin's own, or came from one that is.
pub fn Lineage.is_from(edit self, words: Span, origin: Size) -> Bool {
  for word in words.start..words.end {
    if not @traced.has(word) { @trace(word) }
    if @traced[word].has(origin) { return true }
  }

  false
}

// Returns the origins that any of these words is from.
pub fn Lineage.origins_in(edit self, places: [Span]) -> List<Size> {
  var origins = Set<Size>()
  for place in places {
    for word in place.start..place.end {
      @trace(word)
      origins.add_all(@traced[word])
    }
  }

  origins.into_list()
}

// Returns each unbroken run of these words that's from one origin.
pub fn Lineage.stretches_in(edit self, place: Span) -> List<Stretch> {
  var words_by_origin = Map<Size, List<Span>>()
  for word in place.start..place.end {
    @trace(word)
    for origin in @traced[word] {
      words_by_origin.get_or_insert(origin, []).push(Span { start: word, end: word + 1 })
    }
  }

  var stretches = List<Stretch>()
  for origin, spans in words_by_origin {
    stretches.append(merged(spans).map(words => Stretch { origin, words }))
  }

  stretches
}

// A chain of links may be too long for recursion. It never goes in a circle.
fn Lineage.trace(edit self, first: Size) {
  var waiting: List<Size> = [first]
  while waiting.pop() is some(word) {
    if @traced.has(word) { continue }
    quoted = @quoted_by(word)
    untraced = quoted.filter(each => not @traced.has(each))
    if untraced.is_empty() {
      var origins = Set.of(@owners_of(word))
      for each in quoted { origins.add_all(@traced[each]) }
      @traced[word] = origins
    } else {
      waiting.push(word)
      waiting.append(untraced)
    }
  }
}

fn Lineage.owners_of(self, word: Size) -> List<Size> {
  stretches = @own.get(@corpus.document_at(word)) else return []
  stretches.filter(each => each.words.start <= word < each.words.end).map(each => each.origin)
}

// Returns the words that one link leads from, to this one.
fn Lineage.quoted_by(self, word: Size) -> List<Size> {
  var quoted = List<Size>()
  for at in @links_to.get(@corpus.document_at(word)) else return [] {
    quotation = @quotations[at]
    met = overlapping(quotation.copies, Span { start: word, end: word + 1 })
    for place in quotation.copies[met.start..met.end] {
      for original in quotation.originals { quoted.push(original.start + word - place.start) }
    }
  }

  quoted
}
