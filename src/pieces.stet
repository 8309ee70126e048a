// Decides which phrases to seek as copies of each passage and rewording. Besides its own phrases,
// those are the pieces that links quote from it, or from a copy of it.
//
// A few words that a link cuts from an unlinked copy, as it quotes other words, are likely to match
// by chance. They're a scrap, which is followed along links and isn't sought.
//
// Passages and rewordings are called origins here, and are known by their nodes in the graph.
import ./case_file { Rules }
import ./corpus { Corpus }
import ./lineage { Lineage, Stretch }
import ./phrases { Match, PhraseBook, is_telltale, telltale_phrases }
import ./quotations { Quotation }
import ./words { Span, WordKey, merged, overlapping }

const most_scrap_words = 3

pub type Search {
  corpus: read Corpus,
  rules: read Rules,
  quoted_documents: Set<Size>,  // the sources of exact links
  pub readonly book: PhraseBook = PhraseBook.new(),
  pub readonly origins_by_phrase: List<List<Size>> = [],  // each in order
  followed: Followed = Map(),
  scraps: OriginsByWords = Map(),  // those that were met in earlier passes
}

type OriginsByWords = Map<List<WordKey>, Set<Size>>

// The stretches in each document that phrases may not find, and so have to be followed along links.
type Followed = Map<Size, List<Stretch>>

pub spec fn Search.seeks(self, origin: Size, phrase: [WordKey]) -> Bool {
  @book.numbers.get(phrase) is some(number)
    and number < @origins_by_phrase.size
    and @origins_by_phrase[number].has(origin)
}

spec fn Search.seeks_all_of(self, before: Search) -> Bool {
  every origin: Size {
    every phrase: [WordKey] {
      if before.seeks(origin, phrase) { @seeks(origin, phrase) }
    }
  }
}

pub spec fn Search.seeks_runs_of(self, stretch: Stretch, keys: [WordKey], rules: Rules) -> Bool {
  every run: Span {
    if is_telltale(run, stretch.words, keys, rules) {
      @seeks(stretch.origin, keys[run.start..run.end])
    }
  }
}

// The words of `sought` are looked for everywhere. Those of `unsought` only are if a link quotes
// them. The links to a document have to come before those from it, which have to be together.
pub fn Search.of(
  take corpus: read Corpus,
  sought: [Stretch],
  unsought: [Stretch],
  quotations: [Quotation],
  take rules: read Rules,
) -> Search {
  claim every stretch in sought { result.seeks_runs_of(stretch, corpus.keys, rules) }

  exact = quotations.filter(quotation => quotation.is_exact)
  var search = Search { corpus, rules, quoted_documents: Set.of(exact.map(each => each.source)) }
  var lineage = Lineage.of(corpus, sought + unsought, quotations)
  for stretch in unsought { search.follow(stretch) }
  for stretch in sought { search.seek_runs(stretch) }

  // A piece has copies of its own, and links may quote pieces of those. This ends, because a piece
  // that's sought is found whole from then on, and a scrap is only new once.
  loop {
    pass = search.go_down(exact, edit lineage)
    if pass.new_pieces.is_empty() and pass.new_scraps.is_empty() { return search }
    search.learn(pass)
  }
}

fn Search.seek_runs(edit self, stretch: Stretch) {
  claim @seeks_runs_of(stretch, @corpus.keys, @rules) and @seeks_all_of(old self)

  phrases = telltale_phrases(@corpus.keys_in(stretch.words), @rules)
  for at, phrase in phrases {
    invariant @seeks_all_of(old self)
      and every done in 0..at { @seeks(stretch.origin, phrases[done]) }

    @seek(stretch.origin, phrase)
  }

  if phrases.is_empty() { @follow(stretch) }
}

fn Search.go_down(self, exact: [Quotation], edit lineage: Lineage) -> Pass {
  var pass = Pass { followed: @followed }
  for links in exact.chunks_by(quotation => quotation.source) {
    for quotation in links { @go_along(quotation, edit lineage, edit pass) }

    // A link may carry a scrap of every passage, so they're only kept while they're needed.
    _ = pass.followed.swap_remove(links[0].source)
  }

  pass
}

fn Search.learn(edit self, pass: Pass) {
  claim @seeks_all_of(old self)

  for phrase, origins in pass.new_pieces {
    for origin in origins { @seek(origin, phrase) }
  }

  for words, origins in pass.new_scraps { @scraps.get_or_insert(words, Set()).add_all(origins) }
}

fn Search.seek(edit self, origin: Size, phrase: [WordKey]) {
  claim @seeks(origin, phrase) and @seeks_all_of(old self)

  number = @book.add(phrase)
  @origins_by_phrase.grow_to(@book.size(), [])
  edit origins = @origins_by_phrase[number]
  at = origins.partition_point(each => each < origin)
  if origins.get(at) != origin { origins.insert(at, origin) }
}

// Calls `found` with each origin of a phrase, or with just those that are `among` the ones given.
fn Search.each_origin(self, number: Size, among: [Size]?, found: fn(Size)) {
  origins = @origins_by_phrase[number]
  for origin in among else origins {
    if among is none or origins.get(origins.partition_point(each => each < origin)) == origin {
      found(origin)
    }
  }
}

fn Search.follow(edit self, take stretch: Stretch) {
  @followed.get_or_insert(@corpus.document_at(stretch.words.start), []).push(stretch)
}

// What has been learned so far, in going down the links once.
type Pass {
  followed: Followed,
  new_pieces: OriginsByWords = Map(),
  new_scraps: OriginsByWords = Map(),
  // The settings that carry nothing, each with the places of its scraps in the quoted words. Those
  // are all that it has left to give, as pieces of an origin that they're linked from next time.
  // Without this, each link from a standard letter would be looked at for every letter.
  settled: Map<Setting, Set<Span>> = Map(),
}

// Quoted words in their context, and whether a link quotes the target in its turn.
data Setting { context: List<WordKey>, quoted: Span, is_passed_on: Bool }

fn Search.go_along(self, quotation: Quotation, edit lineage: Lineage, edit pass: Pass) {
  is_passed_on = @quoted_documents.has(quotation.target)
  var carried = Set<(Size, Span)>()
  for at, followed in followed_in_originals(quotation, pass.followed) {
    original = quotation.originals[at]
    context = @context_of(quotation.source, original)

    // A link that cuts no phrase in two only quotes copies that would be found whole.
    if followed.is_empty() and context == original { continue }
    quoted = original.counted_from(context.start)
    setting = Setting { context: @corpus.keys_in(context), quoted, is_passed_on }
    var among: List<Size>? = none
    if followed.is_empty() and pass.settled.get(setting) is some(places) {
      if places.is_empty() { continue }
      among = lineage.origins_in(places.map(place => place.shifted(original.start)))
    }

    var scraps = Set<Span>()
    for piece in @pieces_in(original, context, followed, among) {
      words = @corpus.keys_in(piece.words)
      place = piece.words.counted_from(original.start)

      // Like a piece, a scrap only counts as a copy from the pass after it's met. Sooner than that,
      // it could join a piece that it's put beside, which would then never be sought by itself.
      is_known_scrap = @scraps.get(words) is some(origins) and origins.has(piece.origin)
      if is_passed_on and (is_known_scrap or not piece.is_to_be_sought) {
        carried.add((piece.origin, place))
      }

      if not piece.is_to_be_sought { continue }
      if piece.is_scrap_of(original, edit lineage) {
        scraps.add(place)
        if not is_known_scrap {
          pass.new_scraps.get_or_insert(words, Set()).add(piece.origin)
        }
      } else {
        pass.new_pieces.get_or_insert(words, Set()).add(piece.origin)
      }
    }

    if followed.is_empty() and carried.is_empty() and among is none {
      pass.settled[setting] = scraps
    }
  }

  for (origin, words) in carried {
    edit in_target = pass.followed.get_or_insert(quotation.target, [])
    for place in quotation.copies {
      in_target.push(Stretch { origin, words: words.shifted(place.start) })
    }
  }
}

// Returns, for each of the quotation's originals, the followed stretches that overlap it.
fn followed_in_originals(quotation: Quotation, followed: Followed) -> List<List<Stretch>> {
  var lists = List.filled(quotation.originals.size, List<Stretch>())
  for stretch in followed.get(quotation.source) else return lists {
    met = overlapping(quotation.originals, stretch.words)
    for at in met.start..met.end { lists[at].push(stretch) }
  }

  lists
}

// Widens quoted words to take in any phrase that overlaps them.
fn Search.context_of(self, source: Size, quoted: Span) -> Span {
  document = @corpus.documents[source]
  is_in_title = quoted.start < document.body_words.start
  part = if is_in_title { document.title_words } else { document.body_words }
  margin = @book.longest_size
  Span { start: max(quoted.start - margin, part.start), end: min(quoted.end + margin, part.end) }
}

// `is_to_be_sought` leaves out whether it's a scrap, which depends on where its words came from.
data Piece { origin: Size, words: Span, is_to_be_sought: Bool }

fn Piece.is_scrap_of(self, quoted: Span, edit lineage: Lineage) -> Bool {
  @words.size() <= most_scrap_words and @words != quoted and not lineage.is_from(@words, @origin)
}

// Returns each unbroken stretch of the quoted words that's a copy of one origin, unless its phrases
// would find all of that stretch anyway.
fn Search.pieces_in(
  self,
  quoted: Span,
  context: Span,
  followed: [Stretch],
  among: [Size]?,
) -> List<Piece> {
  // Only an origin with words that are followed, or a phrase that's cut, can have a new piece.
  var unfound = Map<Size, List<Span>>(), inside = List<(Size, Span)>()
  for stretch in followed {
    unfound.get_or_insert(stretch.origin, []).push(stretch.words.within(quoted))
  }

  for Match { number, place } in @book.matches(@corpus.keys, context) {
    if place.end <= quoted.start or quoted.end <= place.start { continue }
    if place.within(quoted) == place {
      inside.push((number, place))
    } else {
      @each_origin(number, among, origin => {
        unfound.get_or_insert(origin, []).push(place.within(quoted))
      })
    }
  }

  if unfound.is_empty() { return [] }

  var found = Map<Size, List<Span>>()
  for (number, place) in inside {
    @each_origin(number, among, origin => {
      if unfound.has(origin) { found.get_or_insert(origin, []).push(place) }
    })
  }

  var pieces = List<Piece>()
  for origin, places in unfound {
    whole = merged(found.get(origin) else [])
    for words in merged(places + whole) {
      met = overlapping(whole, words)
      if whole[met.start..met.end] == [words] { continue }

      // A long piece with a phrase in it can't go out whole, and it's costly to seek.
      is_caught = words.size() >= @rules.copy_words and met.size() > 0
      is_to_be_sought = words.size() >= @rules.shortest_copy_words and not is_caught
      pieces.push(Piece { origin, words, is_to_be_sought })
    }
  }

  pieces
}
