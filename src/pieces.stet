// Decides which phrases to seek as copies of each passage and rewording. Besides its own phrases,
// those are the pieces that links and tags name in it, or in a copy of it. Either is said to quote
// those words here, though only a word-for-word link carries them to another document.
//
// A few words that a link cuts from an unlinked copy, as it quotes other words, are likely to match
// by chance. They're a scrap, which is followed along links and isn't sought.
//
// A match that's ruled a coincidence is no copy, and gives no piece. An origin's own words, and
// those that links bring from a copy, are still a copy there, so they're followed.
//
// Passages and rewordings are called origins here, and are known by their nodes in the graph.
part proofs/pieces

import ./among { Among, has_sorted }
import ./case_file { Rules }
import ./coincidences { is_ignored }
import ./corpus { Corpus }
import ./evidence { Evidence }
import ./excerpts { Excerpt, find_excerpts }
import ./followed { Followed, FollowedPart, StretchesByDocument }
import ./lineage { Lineage, Stretch }
import ./phrases { Match, PhraseBook, is_short_piece, is_telltale, telltale_phrases }
import ./shortcuts { Shortcuts }
import ./straddles { Straddles }
import ./words {
  Span, WordKey, are_runs_of, is_in_any, is_marked, merged, no_word, overlapping, runs_of,
}

pub const most_scrap_words = 3

pub type Search {
  pub readonly corpus: read Corpus,
  pub readonly rules: read Rules,
  pub readonly is_chance: [Bool],
  pub readonly has_coincidences: Bool,
  pub readonly book: PhraseBook = PhraseBook.new(),
  pub readonly origins_by_phrase: List<List<Size>> = [],
  scraps: OriginsByWords = Map(),  // those that were met in earlier passes
}
  claim every origins in @origins_by_phrase { origins.is_sorted() }
  claim @has_coincidences == @is_chance.has(true)

type OriginsByWords = Map<List<WordKey>, Set<Size>>

pub spec fn Search.seeks(self, origin: Size, phrase: [WordKey]) -> Bool {
  @book.numbers.get(phrase) is some(number)
    and number < @origins_by_phrase.size
    and @origins_by_phrase[number].has(origin)
}

pub spec fn Search.seeks_runs_of(self, stretch: Stretch, keys: [WordKey], rules: Rules) -> Bool {
  every run: Span {
    if is_telltale(run, stretch.words, keys, rules) {
      @seeks(stretch.origin, keys[run.start..run.end])
    }
  }
}

// Whether one of the origin's phrases is at this place in the text.
pub spec fn Search.finds(self, origin: Size, text: [WordKey], place: Span) -> Bool {
  place.end <= text.size and @seeks(origin, text[place.start..place.end])
}

pub spec fn Search.finds_word(self, origin: Size, word: Int) -> Bool {
  any document in @corpus.documents {
    any place: Span {
      place.has(word)
        and document.holds(place)
        and @finds(origin, @corpus.keys, place)
        and not place.is_all_marked(@is_chance)
    }
  }
}

// Whether each of the words is in a phrase of the origin's that lies inside `bounds`, and isn't
// ruled a coincidence.
pub spec fn Search.covers(
  self,
  origin: Size,
  text: [WordKey],
  is_chance: [Bool],
  words: Span,
  bounds: Span,
) -> Bool {
  every word in words.start..words.end { @covers_word(origin, text, is_chance, word, bounds) }
}

pub spec fn Search.covers_word(
  self,
  origin: Size,
  text: [WordKey],
  is_chance: [Bool],
  word: Int,
  bounds: Span,
) -> Bool {
  any place: Span {
    place.has(word)
      and place.is_inside(bounds)
      and @finds(origin, text, place)
      and not place.is_all_marked(is_chance)
  }
}

// Whether the words are one of the origin's phrases. Several will do if none can be set aside.
pub spec fn Search.finds_whole(
  self,
  origin: Size,
  text: [WordKey],
  is_chance: [Bool],
  words: Span,
) -> Bool {
  @finds(origin, text, words)
    or (not @has_coincidences and @covers(origin, text, is_chance, words, words))
}

pub spec fn Search.finds_all_quoted(self, excerpt: Excerpt) -> Bool {
  every original in excerpt.originals { @finds_alone(original) }
}

// Whether a short stretch that's all found where it stands would be found by itself too.
pub spec fn Search.finds_alone(self, words: Span) -> Bool {
  if is_short_piece(words, @rules) {
    every origin: Size {
      if every word in words.start..words.end { @finds_word(origin, word) } {
        @finds_whole(origin, @corpus.keys, @is_chance, words)
      }
    }
  }
}

// The words of `sought` are looked for everywhere. Those of `unsought` only are if a link or a tag
// names them.
pub fn Search.of(
  take evidence: read Evidence,
  sought: [Stretch],
  unsought: [Stretch],
  straddles: Straddles,
) -> Search {
  from evidence
  claim identical(result.corpus, evidence.corpus) and identical(result.rules, evidence.rules)
  claim result.is_chance == evidence.is_chance
  claim every stretch in sought {
    result.seeks_runs_of(stretch, evidence.corpus.keys, evidence.rules)
  }

  claim every words: Span {
    if evidence.picks_out(words) { result.finds_alone(words) }
  }

  excerpts = find_excerpts(evidence)
  var search = Search {
    corpus: evidence.corpus,
    rules: evidence.rules,
    is_chance: evidence.is_chance,
    has_coincidences: evidence.is_chance.has(true),
  }

  var lineage = Lineage.of(evidence.corpus, sought + unsought, evidence.quotations)
  for each in straddles.phrases {
    search.seek(each.origin, evidence.corpus.keys_in(each.words))
  }

  for at, stretch in sought {
    invariant every done in sought[..at] {
      search.seeks_runs_of(done, evidence.corpus.keys, evidence.rules)
    }

    search.seek_runs(stretch)
  }

  sources = Set.of(excerpts.map(each => each.source))
  followed = Followed.of(search, sought, unsought, straddles, sources)

  // A piece has copies of its own, and links may quote pieces of those. This ends, because a piece
  // that's sought is found whole from then on, and a scrap is only new once.
  loop {
    pass = search.go_down(excerpts, followed, edit lineage)
    if pass.new_pieces.is_empty() and pass.new_scraps.is_empty() { return search }
    search.learn(pass)
  }
}

fn Search.seek_runs(edit self, stretch: Stretch) {
  claim @seeks_runs_of(stretch, @corpus.keys, @rules) and @seeks_all_of(old self)

  phrases = telltale_phrases(@corpus.keys_in(stretch.words), @rules)
  for at, phrase in phrases {
    invariant @seeks_all_of(old self)
      and every done in 0..at { @seeks(stretch.origin, phrases[done]) }

    @seek(stretch.origin, phrase)
  }
}

fn Search.go_down(self, excerpts: [Excerpt], followed: Followed, edit lineage: Lineage) -> Pass {
  proved require every excerpt in excerpts { excerpt.is_sound(@corpus) }
  claim if result.new_pieces.is_empty() {
    every excerpt in excerpts { @finds_all_quoted(excerpt) }
  }

  var pass = Pass { stretches: followed.stretches }
  for at, excerpt in excerpts {
    invariant if pass.new_pieces.is_empty() {
      pass.shortcuts.are_safe(self) and every done in 0..at { @finds_all_quoted(excerpts[done]) }
    }

    @go_along(excerpt, followed, edit lineage, edit pass)

    // A link may carry a scrap of every passage, so they're only kept while they're needed.
    if excerpts.get(at + 1)?.source != excerpt.source {
      _ = pass.stretches.swap_remove(excerpt.source)
    }
  }

  pass
}

fn Search.learn(edit self, pass: Pass) {
  claim @seeks_all_of(old self)

  for phrase, origins in pass.new_pieces {
    for origin in origins { @seek(origin, phrase) }
  }

  for words, origins in pass.new_scraps { @scraps.get_or_insert(words, Set()).add_all(origins) }
}

fn Search.seek(edit self, origin: Size, phrase: [WordKey]) {
  claim @seeks(origin, phrase) and @seeks_all_of(old self)

  number = @book.add(phrase)
  @origins_by_phrase.grow_to(@book.size(), [])
  edit origins = @origins_by_phrase[number]
  at = origins.partition_point(each => each < origin)
  if origins.get(at) != origin { origins.insert(at, origin) }
}

// What has been learned so far, in going down the links once.
type Pass {
  stretches: StretchesByDocument,
  // By document, the matches that count though they're ruled a coincidence, as a link has brought
  // them from where they do count. Each may have thousands of origins, so they aren't `followed`.
  brought: Map<Size, Set<Span>> = Map(),
  new_pieces: OriginsByWords = Map(),
  new_scraps: OriginsByWords = Map(),
  shortcuts: Shortcuts = Shortcuts.new(),
}

// One place that a link or a tag names, and all that's known to be a copy there.
pub data Quoted {
  words: Span,
  context: Span,  // the words, and any around them that a phrase could take in
  stretches: [Stretch],
  parts: [FollowedPart],
  brought: read Set<Span>,
  is_passed_on: Bool,    // whether they're copied to a document that's quoted in its turn
  is_near_chance: Bool,  // whether a coincidence ruling names any word at either end of the link
}

// Returns the stretches that are followed here, with those of the parts for the origins `among`.
pub fn Quoted.followed(self, among: Among) -> List<Stretch> {
  @stretches + @parts.flat_map(each => {
    among.pick(each.part.origins).map(origin => Stretch { origin, words: each.words() })
  })
}

fn Search.go_along(
  self,
  excerpt: Excerpt,
  followed: Followed,
  edit lineage: Lineage,
  edit pass: Pass,
) {
  proved require excerpt.is_sound(@corpus)
  claim if pass.new_pieces.is_empty() {
    (old pass.new_pieces).is_empty()
      and if (old pass.shortcuts).are_safe(self) {
        pass.shortcuts.are_safe(self) and @finds_all_quoted(excerpt)
      }
  }

  is_passed_on = excerpt.target is some(target) and followed.sources.has(target)
  is_near_chance =
    @has_coincidences and (excerpt.originals + excerpt.copies).any(place => @has_chance(place))
  brought = pass.brought.get(excerpt.source) else Set()
  stretches = by_original(excerpt, pass.stretches.get(excerpt.source) else [], each => each.words)
  parts = by_original(excerpt, followed.parts.get(excerpt.source) else [], each => each.words())
  var carried = Set<Stretch>()
  for at, words in excerpt.originals {
    invariant if pass.new_pieces.is_empty() {
      (old pass.new_pieces).is_empty()
        and if (old pass.shortcuts).are_safe(self) {
          pass.shortcuts.are_safe(self)
            and every done, original in excerpt.originals { done >= at or @finds_alone(original) }
        }
    }

    quoted = Quoted {
      words,
      context: @context_of(excerpt.source, words),
      stretches: stretches[at],
      parts: parts[at],
      brought,
      is_passed_on,
      is_near_chance,
    }

    proof context_is_enough(self, excerpt.source, words, quoted.context)
    scope = pass.shortcuts.scope_of(self, quoted, edit lineage) else continue
    pieces = @pieces_in(quoted, scope.looked_at)
    if is_passed_on { carry(pieces, words, scope.carried, edit carried) }
    scraps = @sort_out(pieces, words, edit lineage, edit pass)
    if scope.looked_at is :all { pass.shortcuts.remember(self, quoted, scraps, carried) }
  }

  if is_passed_on and excerpt.target is some(target) {
    for place in @matches_brought_by(excerpt, brought) {
      pass.brought.get_or_insert(target, Set()).add(place)
    }

    for stretch in carried {
      edit in_target = pass.stretches.get_or_insert(target, [])
      for place in excerpt.copies {
        in_target.push(Stretch { ..stretch, words: stretch.words.shifted(place.start) })
      }
    }
  }
}

fn Search.has_chance(self, words: Span) -> Bool { @is_chance[words.start..words.end].has(true) }

// Returns the matches in the copies that would be ignored there, though they count in an original.
fn Search.matches_brought_by(self, excerpt: Excerpt, brought: Set<Span>) -> List<Span> {
  if not excerpt.copies.any(place => @has_chance(place)) { return [] }

  var counted = Set<Span>()
  for original in excerpt.originals {
    for each in @book.matches(@corpus.keys, original) {
      if @counts(each.place, brought) { counted.add(each.place.counted_from(original.start)) }
    }
  }

  excerpt.copies
    .flat_map(place => counted.map(words => words.shifted(place.start)))
    .filter(place => is_ignored(place, @is_chance))
}

fn Search.counts(self, place: Span, brought: Set<Span>) -> Bool {
  not is_ignored(place, @is_chance) or brought.has(place)
}

// Adds the places in the quoted words of the pieces that no phrase will find.
//
// Like a piece, a scrap only counts as a copy from the pass after it's met. Sooner than that, it
// could join a piece that it's put beside, which would then never be sought by itself.
fn carry(pieces: [Piece], quoted: Span, among: Among, edit carried: Set<Stretch>) {
  for piece in pieces {
    if (not piece.is_to_be_sought or piece.is_known_scrap) and among.has(piece.origin) {
      carried.add(Stretch { origin: piece.origin, words: piece.words.counted_from(quoted.start) })
    }
  }
}

// Notes the new pieces and scraps, and returns the places of all the scraps in the quoted words.
fn Search.sort_out(
  self,
  pieces: [Piece],
  quoted: Span,
  edit lineage: Lineage,
  edit pass: Pass,
) -> Set<Span> {
  claim identical(pass.shortcuts, old pass.shortcuts)

  // All that a link quotes is never a scrap.
  claim if pass.new_pieces.is_empty() {
    (old pass.new_pieces).is_empty() and not has_whole(pieces, quoted)
  }

  var scraps = Set<Span>()
  for piece in pieces {
    if not piece.is_to_be_sought { continue }
    words = @corpus.keys_in(piece.words)
    if piece.is_scrap_of(quoted, edit lineage) {
      scraps.add(piece.words.counted_from(quoted.start))
      if not piece.is_known_scrap {
        pass.new_scraps.get_or_insert(words, Set()).add(piece.origin)
      }
    } else {
      pass.new_pieces.get_or_insert(words, Set()).add(piece.origin)
    }
  }

  scraps
}

// Returns, for each of the excerpt's originals, the items whose words overlap it.
fn by_original<T: Copy>(excerpt: Excerpt, items: [T], words_of: fn(T) -> Span) -> List<List<T>> {
  claim result.size == excerpt.originals.size

  var lists = List.filled(excerpt.originals.size, List<T>())
  for item in items {
    met = overlapping(excerpt.originals, words_of(item))
    for at in met.start..met.end { lists[at].push(item) }
  }

  lists
}

// Widens quoted words to take in any phrase that overlaps them.
pub fn Search.context_of(self, source: Size, quoted: Span) -> Span {
  claim @is_context(result, source, quoted)

  part = @corpus.documents[source].title_or_body(quoted)
  margin = @book.longest_size
  Span { start: max(quoted.start - margin, part.start), end: min(quoted.end + margin, part.end) }
}

// `is_to_be_sought` leaves out whether it's a scrap, which depends on where its words came from.
data Piece { origin: Size, words: Span, is_to_be_sought: Bool, is_known_scrap: Bool }

fn Piece.is_scrap_of(self, quoted: Span, edit lineage: Lineage) -> Bool {
  @words.size() <= most_scrap_words and @words != quoted and not lineage.is_from(@words, @origin)
}

// Returns each unbroken stretch of the quoted words that's a copy of one origin, unless its phrases
// would find all of that stretch anyway.
fn Search.pieces_in(self, quoted: Quoted, among: Among) -> List<Piece> {
  claim among is :only(_) or has_whole(result, quoted.words) or quoted.is_settled(self)

  all = @book.matches(@corpus.keys, quoted.context)
  matches = all.filter(each => @counts(each.place, quoted.brought))
  unfound = @unfound_in(quoted.words, matches, quoted.followed(among), among)
  var pieces = List<Piece>()
  found = @found_in(quoted.words, matches, unfound)
  ignored =
    @found_in(quoted.words, all.filter(each => not @counts(each.place, quoted.brought)), unfound)
  prove @has_coincidences or every origin: Size { places_of(ignored, origin).is_empty() } by {
    prove @has_coincidences or every each in all { not is_marked(@is_chance, each.place.start) }
    prove @has_coincidences or every each in all { not each.place.is_all_marked(@is_chance) }
  }

  for origin, places in unfound {
    invariant has_whole(pieces, quoted.words) or every done: Size {
      if unfound.has(done) and not _rest.has(done) {
        @has_no_whole(done, quoted.words, places_of(unfound, done), places_of(found, done))
      }
    }

    @add_pieces(
      origin,
      places,
      found.get(origin) else [],
      ignored.get(origin) else [],
      proof_only(quoted.words),
      edit pieces,
    )
  }

  proof if among is :all and not has_whole(pieces, quoted.words) {
    nothing_is_missed(self, quoted.words, quoted.context, matches, unfound, found)
  }

  pieces
}

type PlacesByOrigin = Map<Size, List<Span>>

// Only an origin with words that are followed, or a phrase that's cut, can have a new piece. So can
// one whose short phrases meet, if a ruling could set some of them aside elsewhere.
fn Search.unfound_in(
  self,
  quoted: Span,
  matches: [Match],
  followed: [Stretch],
  among: Among,
) -> PlacesByOrigin {
  claim are_inside(result, quoted)
  claim among is :only(_) or @has_cut_phrases(result, quoted, matches)
  claim among is :only(_) or @has_joined_phrases(result, quoted, matches)

  var unfound: PlacesByOrigin = Map()
  for stretch in followed {
    push_place(edit unfound, stretch.origin, stretch.words.within(quoted))
  }

  is_joined = @find_joined(quoted, matches)
  for at, each in matches {
    invariant are_inside(unfound, quoted)
      and (among is :only(_) or @has_cut_phrases(unfound, quoted, matches[..at]))
    invariant among is :only(_) or every done in 0..at {
      every origin: Size {
        if is_joined[done]
            and @is_origin_of(origin, matches[done])
            and matches[done].place.meets(quoted) {
          not places_of(unfound, origin).is_empty()
        }
      }
    }

    if each.place.end <= quoted.start or quoted.end <= each.place.start { continue }
    place = each.place.within(quoted)
    if place != each.place or is_joined[at] {
      @add_place(edit unfound, Match { ..each, place }, among)
    }
  }

  unfound
}

// Returns, for each match, whether it's short and meets another that is, inside the quoted words.
// That only matters if there are coincidences.
pub fn Search.find_joined(self, quoted: Span, matches: [Match]) -> List<Bool> {
  claim result.size == matches.size
  claim every at, each in matches {
    if @is_part_of_piece(each, quoted, matches) { result[at] }
  }

  if not @has_coincidences { return List.filled(matches.size, false) }

  short = matches.map(each => each.place).filter(place => {
    quoted.start <= place.start and place.end <= quoted.end and place.size() < @rules.copy_words
  })

  runs = merged(short)
  proof one_run_if_filled(quoted, short, [], runs)
  joined = Set.of(short).difference(Set.of(runs))
  matches.map(each => joined.has(each.place))
}

// Returns the phrases that lie inside the quoted words, for just the origins in `unfound`.
fn Search.found_in(
  self,
  quoted: Span,
  matches: [Match],
  unfound: PlacesByOrigin,
) -> PlacesByOrigin {
  claim @has_only_whole_phrases(result, quoted, matches)
  claim @has_whole_phrases(result, quoted, matches, unfound)

  var found: PlacesByOrigin = Map()
  wanted: Among = :only(Set.of(unfound.keys()))
  for each in matches {
    if each.place.start < quoted.start or quoted.end < each.place.end { continue }
    @add_place(edit found, each, wanted)
  }

  found
}

// Gives the place to each origin of its phrase that's `among` those to look at.
fn Search.add_place(self, edit places: PlacesByOrigin, each: Match, among: Among) {
  claim @adds_only(each, places, old places)
  claim every origin: Size {
    if among.has(origin) and @is_origin_of(origin, each) {
      places_of(places, origin).has(each.place)
    }
  }

  origins = among.pick(@origins_by_phrase[each.number])
  for at, origin in origins {
    invariant every done in origins[..at] { places_of(places, done).has(each.place) }

    push_place(edit places, origin, each.place)
  }
}

fn push_place(edit places: PlacesByOrigin, origin: Size, place: Span) {
  claim every each: Size {
    places_of(places, each)
      == places_of(old places, each) + if each == origin { [place] } else { [] }
  }

  places.get_or_insert(origin, []).push(place)
}

// Adds one origin's pieces of the quoted words, given the places that are a copy of it, and those
// of its phrases that are `ignored`.
fn Search.add_pieces(
  self,
  origin: Size,
  unfound: [Span],
  found: [Span],
  ignored: [Span],
  quoted: ProofOnly<Span>,
  edit pieces: List<Piece>,
) {
  proved require @has_coincidences or ignored.is_empty()
  claim has_whole(pieces, quoted)
    or (not has_whole(old pieces, quoted) and @has_no_whole(origin, quoted, unfound, found))

  var whole = merged(found)
  stretches = merged(unfound + found)

  // In words that are a copy anyway, these show what's sought already, but have to be carried.
  if not ignored.is_empty() {
    vouched = ignored.filter(place => is_inside_one(place, stretches))
    whole = merged(found + vouched)
    for words in merged(vouched) {
      pieces.push(Piece { origin, words, is_to_be_sought: false, is_known_scrap: false })
    }
  }

  proof one_run_if_filled(quoted, unfound, found, stretches)
  for at, words in stretches {
    invariant has_whole(pieces, quoted)
      or (not has_whole(old pieces, quoted)
        and if stretches[..at].has(quoted) and is_short_piece(quoted, @rules) {
          whole.has(quoted) and (not @has_coincidences or @finds(origin, @corpus.keys, quoted))
        })

    met = overlapping(whole, words)
    if whole[met.start..met.end] == [words] and not @needs_own_phrase(origin, words) { continue }

    // A long piece with a phrase in it can't go out whole, and it's costly to seek.
    is_caught = words.size() >= @rules.copy_words and met.size() > 0
    is_to_be_sought = words.size() >= @rules.shortest_copy_words and not is_caught
    is_known_scrap = @scraps.get(@corpus.keys_in(words)) is some(origins) and origins.has(origin)
    pieces.push(Piece { origin, words, is_to_be_sought, is_known_scrap })
  }
}

// The runs have to be in order, and apart.
fn is_inside_one(place: Span, runs: [Span]) -> Bool {
  met = overlapping(runs, place)
  runs[met.start..met.end].any(run => run.start <= place.start and place.end <= run.end)
}

// Shorter phrases that make up a short piece find all of it, unless a ruling sets one of them
// aside.
fn Search.needs_own_phrase(self, origin: Size, words: Span) -> Bool {
  claim result
    or not @has_coincidences
    or words.size() >= @rules.copy_words
    or @finds(origin, @corpus.keys, words)

  if not @has_coincidences or words.size() >= @rules.copy_words { return false }

  number = @book.numbers.get(@corpus.keys_in(words)) else return true
  not has_sorted(@origins_by_phrase[number], origin)
}
