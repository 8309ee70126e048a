// Decides which phrases to seek as copies of each passage and rewording. Besides its own phrases,
// those are the pieces that links and tags name in it, or in a copy of it. Either is said to quote
// those words here, though only a word-for-word link carries them to another document.
//
// A few words that a link cuts from an unlinked copy, as it quotes other words, are likely to match
// by chance. They're a scrap, which is followed along links and isn't sought.
//
// A match that's ruled a coincidence is no copy, and gives no piece. An origin's own words, and
// those that links bring from a copy, are still a copy there, so they're followed.
//
// Passages and rewordings are called origins here, and are known by their nodes in the graph.
part proofs/pieces

import ./among { Among, has_sorted }
import ./case_file { Rules }
import ./coincidences { is_ignored }
import ./corpus { Corpus }
import ./crowds { CrowdedPlace, Crowds }
import ./evidence { Evidence }
import ./excerpts { Excerpt, find_excerpts }
import ./followed { Followed, FollowedPart, StretchesByDocument }
import ./lineage { Lineage, Stretch }
import ./phrases { Match, PhraseBook, is_short_piece, is_telltale, telltale_phrases }
import ./straddles { Straddles }
import ./words {
  Span, WordKey, are_runs_of, is_in_any, is_marked, merged, no_word, overlapping, runs_of,
}

const most_scrap_words = 3

pub type Search {
  pub readonly corpus: read Corpus,
  pub readonly rules: read Rules,
  pub readonly is_chance: [Bool],
  pub readonly has_coincidences: Bool,
  pub readonly book: PhraseBook = PhraseBook.new(),
  pub readonly origins_by_phrase: List<List<Size>> = [],
  scraps: OriginsByWords = Map(),  // those that were met in earlier passes
}
  claim every origins in @origins_by_phrase { origins.is_sorted() }
  claim @has_coincidences == @is_chance.has(true)

type OriginsByWords = Map<List<WordKey>, Set<Size>>

pub spec fn Search.seeks(self, origin: Size, phrase: [WordKey]) -> Bool {
  @book.numbers.get(phrase) is some(number)
    and number < @origins_by_phrase.size
    and @origins_by_phrase[number].has(origin)
}

pub spec fn Search.seeks_runs_of(self, stretch: Stretch, keys: [WordKey], rules: Rules) -> Bool {
  every run: Span {
    if is_telltale(run, stretch.words, keys, rules) {
      @seeks(stretch.origin, keys[run.start..run.end])
    }
  }
}

// Whether one of the origin's phrases is at this place in the text.
pub spec fn Search.finds(self, origin: Size, text: [WordKey], place: Span) -> Bool {
  place.end <= text.size and @seeks(origin, text[place.start..place.end])
}

pub spec fn Search.finds_word(self, origin: Size, word: Int) -> Bool {
  any document in @corpus.documents {
    any place: Span {
      place.has(word)
        and document.holds(place)
        and @finds(origin, @corpus.keys, place)
        and not place.is_all_marked(@is_chance)
    }
  }
}

// Whether each of the words is in a phrase of the origin's that lies inside `bounds`, and isn't
// ruled a coincidence.
pub spec fn Search.covers(
  self,
  origin: Size,
  text: [WordKey],
  is_chance: [Bool],
  words: Span,
  bounds: Span,
) -> Bool {
  every word in words.start..words.end { @covers_word(origin, text, is_chance, word, bounds) }
}

pub spec fn Search.covers_word(
  self,
  origin: Size,
  text: [WordKey],
  is_chance: [Bool],
  word: Int,
  bounds: Span,
) -> Bool {
  any place: Span {
    place.has(word)
      and place.is_inside(bounds)
      and @finds(origin, text, place)
      and not place.is_all_marked(is_chance)
  }
}

// Whether the words are one of the origin's phrases. Several will do if none can be set aside.
pub spec fn Search.finds_whole(
  self,
  origin: Size,
  text: [WordKey],
  is_chance: [Bool],
  words: Span,
) -> Bool {
  @finds(origin, text, words)
    or (not @has_coincidences and @covers(origin, text, is_chance, words, words))
}

pub spec fn Search.finds_all_quoted(self, excerpt: Excerpt) -> Bool {
  every original in excerpt.originals { @finds_alone(original) }
}

// Whether a short stretch that's all found where it stands would be found by itself too.
pub spec fn Search.finds_alone(self, words: Span) -> Bool {
  if is_short_piece(words, @rules) {
    every origin: Size {
      if every word in words.start..words.end { @finds_word(origin, word) } {
        @finds_whole(origin, @corpus.keys, @is_chance, words)
      }
    }
  }
}

// The words of `sought` are looked for everywhere. Those of `unsought` only are if a link or a tag
// names them.
pub fn Search.of(
  take evidence: read Evidence,
  sought: [Stretch],
  unsought: [Stretch],
  straddles: Straddles,
) -> Search {
  from evidence
  claim identical(result.corpus, evidence.corpus) and identical(result.rules, evidence.rules)
  claim result.is_chance == evidence.is_chance
  claim every stretch in sought {
    result.seeks_runs_of(stretch, evidence.corpus.keys, evidence.rules)
  }

  claim every words: Span {
    if evidence.picks_out(words) { result.finds_alone(words) }
  }

  excerpts = find_excerpts(evidence)
  var search = Search {
    corpus: evidence.corpus,
    rules: evidence.rules,
    is_chance: evidence.is_chance,
    has_coincidences: evidence.is_chance.has(true),
  }

  var lineage = Lineage.of(evidence.corpus, sought + unsought, evidence.quotations)
  for each in straddles.phrases {
    search.seek(each.origin, evidence.corpus.keys_in(each.words))
  }

  for at, stretch in sought {
    invariant every done in sought[..at] {
      search.seeks_runs_of(done, evidence.corpus.keys, evidence.rules)
    }

    search.seek_runs(stretch)
  }

  sources = Set.of(excerpts.map(each => each.source))
  followed = Followed.of(search, sought, unsought, straddles, sources)

  // A piece has copies of its own, and links may quote pieces of those. This ends, because a piece
  // that's sought is found whole from then on, and a scrap is only new once.
  loop {
    pass = search.go_down(excerpts, followed, edit lineage)
    if pass.new_pieces.is_empty() and pass.new_scraps.is_empty() { return search }
    search.learn(pass)
  }
}

fn Search.seek_runs(edit self, stretch: Stretch) {
  claim @seeks_runs_of(stretch, @corpus.keys, @rules) and @seeks_all_of(old self)

  phrases = telltale_phrases(@corpus.keys_in(stretch.words), @rules)
  for at, phrase in phrases {
    invariant @seeks_all_of(old self)
      and every done in 0..at { @seeks(stretch.origin, phrases[done]) }

    @seek(stretch.origin, phrase)
  }
}

fn Search.go_down(self, excerpts: [Excerpt], followed: Followed, edit lineage: Lineage) -> Pass {
  proved require every excerpt in excerpts { excerpt.is_sound(@corpus) }
  claim if result.new_pieces.is_empty() {
    every excerpt in excerpts { @finds_all_quoted(excerpt) }
  }

  var pass = Pass { stretches: followed.stretches }
  for at, excerpt in excerpts {
    invariant if pass.new_pieces.is_empty() {
      @are_settled(pass.settled) and every done in 0..at { @finds_all_quoted(excerpts[done]) }
    }

    @go_along(excerpt, followed, edit lineage, edit pass)

    // A link may carry a scrap of every passage, so they're only kept while they're needed.
    if excerpts.get(at + 1)?.source != excerpt.source {
      _ = pass.stretches.swap_remove(excerpt.source)
    }
  }

  pass
}

fn Search.learn(edit self, pass: Pass) {
  claim @seeks_all_of(old self)

  for phrase, origins in pass.new_pieces {
    for origin in origins { @seek(origin, phrase) }
  }

  for words, origins in pass.new_scraps { @scraps.get_or_insert(words, Set()).add_all(origins) }
}

fn Search.seek(edit self, origin: Size, phrase: [WordKey]) {
  claim @seeks(origin, phrase) and @seeks_all_of(old self)

  number = @book.add(phrase)
  @origins_by_phrase.grow_to(@book.size(), [])
  edit origins = @origins_by_phrase[number]
  at = origins.partition_point(each => each < origin)
  if origins.get(at) != origin { origins.insert(at, origin) }
}

// What has been learned so far, in going down the links once.
type Pass {
  stretches: StretchesByDocument,
  // By document, the matches that count though they're ruled a coincidence, as a link has brought
  // them from where they do count. Each may have thousands of origins, so they aren't `followed`.
  brought: Map<Size, Set<Span>> = Map(),
  new_pieces: OriginsByWords = Map(),
  new_scraps: OriginsByWords = Map(),
  // The situations that carry nothing of an origin that isn't followed. Without this, each link
  // from a standard letter would be looked at for every letter.
  settled: Map<Situation, Leftovers> = Map(),
  crowds: Crowds = Crowds.new(),
}

// All that a situation has left to give. The places of its scraps in the quoted words may be pieces
// of an origin that they're linked from next time. The origins that were followed may not be then.
data Leftovers { scraps: Set<Span>, followed: Set<Size> }

// With more stretches than this to follow, it's no quicker to pick out their origins.
const few_followed = 8

// Quoted words in their context, and whether they're copied to an excerpt's source.
data Situation { context: List<WordKey>, is_chance: List<Bool>, quoted: Span, is_passed_on: Bool }

fn Search.go_along(
  self,
  excerpt: Excerpt,
  all_followed: Followed,
  edit lineage: Lineage,
  edit pass: Pass,
) {
  proved require excerpt.is_sound(@corpus)
  claim if pass.new_pieces.is_empty() {
    (old pass.new_pieces).is_empty()
      and if @are_settled(old pass.settled) {
        @are_settled(pass.settled) and @finds_all_quoted(excerpt)
      }
  }

  is_passed_on = excerpt.target is some(target) and all_followed.sources.has(target)
  brought = pass.brought.get(excerpt.source) else Set()
  has_chance =
    @has_coincidences and (excerpt.originals + excerpt.copies).any(place => @has_chance(place))
  parts = by_original(excerpt, all_followed.parts.get(excerpt.source) else [], each => each.words())
  in_source = pass.stretches.get(excerpt.source) else []
  var carried = Set<(Size, Span)>()
  for at, stretches in by_original(excerpt, in_source, each => each.words) {
    invariant if pass.new_pieces.is_empty() {
      (old pass.new_pieces).is_empty()
        and if @are_settled(old pass.settled) {
          @are_settled(pass.settled)
            and every done, original in excerpt.originals { done >= at or @finds_alone(original) }
        }
    }

    original = excerpt.originals[at]
    context = @context_of(excerpt.source, original)
    proof context_is_enough(self, excerpt.source, original, context)

    // Nothing of a crowd is carried, which won't do if a ruling may set the target's matches aside.
    if not has_chance
        and @focus_in(original, context, stretches, parts[at], edit lineage, edit pass.crowds)
          is some(focus) {
      followed = stretches + @stretches_of(parts[at], focus.origins)
      pieces = @pieces_in(original, context, followed, brought, focus.origins)
      if is_passed_on {
        carry(pieces.filter(piece => focus.apart.has(piece.origin)), original, edit carried)
      }

      _ = @sort_out(pieces, original, edit lineage, edit pass)
      continue
    }

    followed = stretches + @stretches_of(parts[at], :all)

    // A link that cuts no phrase in two only quotes copies that would be found whole.
    if followed.is_empty() and context == original and not @has_coincidences { continue }
    quoted = original.counted_from(context.start)
    is_chance = copy @is_chance[context.start..context.end]
    situation = Situation { context: @corpus.keys_in(context), is_chance, quoted, is_passed_on }
    proof situation_is_enough(self, original, context, situation)
    var among: Among = :all
    is_plain = followed.size <= few_followed and brought.is_empty()
    if is_plain and pass.settled.get(situation) is some(left) {
      linked = lineage.origins_in(left.scraps.map(place => place.shifted(original.start)))
      wanted = Set.of(linked).union(left.followed).union(origins_of(followed))
      if wanted.is_empty() { continue }
      among = :only(wanted)
    }

    pieces = @pieces_in(original, context, followed, brought, among)
    if is_passed_on { carry(pieces, original, edit carried) }
    scraps = @sort_out(pieces, original, edit lineage, edit pass)
    if is_plain and among is :all {
      left = Leftovers { scraps, followed: origins_of(followed) }
      if carried.all(each => left.followed.has(each.0)) { pass.settled[situation] = left }
    }
  }

  target = excerpt.target else return
  if is_passed_on {
    for place in @matches_brought_by(excerpt, brought) {
      pass.brought.get_or_insert(target, Set()).add(place)
    }
  }

  for (origin, words) in carried {
    edit in_target = pass.stretches.get_or_insert(target, [])
    for place in excerpt.copies {
      in_target.push(Stretch { origin, words: words.shifted(place.start) })
    }
  }
}

fn Search.has_chance(self, words: Span) -> Bool { @is_chance[words.start..words.end].has(true) }

// The origins to look at in some quoted words. Only those that are `apart` from the crowd have
// anything to carry, since the target has all the others' parts and phrases for itself.
data Focus { origins: Among, apart: Set<Size> }

// Returns none if there's no crowd to leave out, or if all of it has to be looked at. It does where
// the link cuts one of its phrases, or is so short that all of it may be a piece.
fn Search.focus_in(
  self,
  quoted: Span,
  context: Span,
  followed: [Stretch],
  parts: [FollowedPart],
  edit lineage: Lineage,
  edit crowds: Crowds,
) -> Focus? {
  claim result is none or not is_short_piece(quoted, @rules)

  if parts.is_empty() and not @has_coincidences { return none }
  if quoted.size() < @rules.copy_words or quoted.size() <= most_scrap_words { return none }

  var apart = origins_of(followed), places = List<CrowdedPlace>()
  for (place, phrase) in @places_in(quoted, context, parts) {
    if place.origins is [origin] {
      apart.add(origin)
    } else if quoted.start <= phrase.start and phrase.end <= quoted.end {
      places.push(place)
    } else {
      return none
    }
  }

  if not places.any(place => place.is_unfound) { return none }

  // What's a scrap of the others is a piece of an origin that it's linked from.
  short = places.map(place => place.words).filter(words => words.size() <= most_scrap_words)
  apart.extend(lineage.origins_in(short))
  waiting = crowds.take_waiting(places.sorted_by(place => place.words.start), apart)
  Focus { origins: :only(waiting.union(apart)), apart }
}

// Returns each part and phrase that meets the quoted words, and the place of its whole phrase.
fn Search.places_in(
  self,
  quoted: Span,
  context: Span,
  parts: [FollowedPart],
) -> List<(CrowdedPlace, Span)> {
  from self, parts

  var places = List<(CrowdedPlace, Span)>()
  for each in parts {
    origins = each.part.origins[..]
    place = CrowdedPlace {
      label: :part(each.number),
      words: each.words(),
      origins,
      is_unfound: true,
    }

    places.push((place, each.phrase))
  }

  matches = @book.matches(@corpus.keys, context)
  is_joined = @find_joined(quoted, matches)
  for at, each in matches {
    if each.place.end <= quoted.start or quoted.end <= each.place.start { continue }
    origins = @origins_by_phrase[each.number][..]
    place = CrowdedPlace {
      label: :phrase(each.number),
      words: each.place,
      origins,
      is_unfound: is_joined[at],
    }

    places.push((place, each.place))
  }

  places
}

// Gives each part's words to each of its origins that's `among` those to look at.
fn Search.stretches_of(self, parts: [FollowedPart], among: Among) -> List<Stretch> {
  parts.flat_map(each => {
    origins = among.pick(each.part.origins)
    origins.map(origin => Stretch { origin, words: each.words() })
  })
}

fn origins_of(stretches: [Stretch]) -> Set<Size> { Set.of(stretches.map(each => each.origin)) }

// Returns the matches in the copies that would be ignored there, though they count in an original.
fn Search.matches_brought_by(self, excerpt: Excerpt, brought: Set<Span>) -> List<Span> {
  if not excerpt.copies.any(place => @has_chance(place)) { return [] }

  var counted = Set<Span>()
  for original in excerpt.originals {
    for each in @book.matches(@corpus.keys, original) {
      if @counts(each.place, brought) { counted.add(each.place.counted_from(original.start)) }
    }
  }

  excerpt.copies
    .flat_map(place => counted.map(words => words.shifted(place.start)))
    .filter(place => is_ignored(place, @is_chance))
}

fn Search.counts(self, place: Span, brought: Set<Span>) -> Bool {
  not is_ignored(place, @is_chance) or brought.has(place)
}

// Adds the places in the quoted words of the pieces that no phrase will find.
//
// Like a piece, a scrap only counts as a copy from the pass after it's met. Sooner than that, it
// could join a piece that it's put beside, which would then never be sought by itself.
fn carry(pieces: [Piece], quoted: Span, edit carried: Set<(Size, Span)>) {
  for piece in pieces {
    if not piece.is_to_be_sought or piece.is_known_scrap {
      carried.add((piece.origin, piece.words.counted_from(quoted.start)))
    }
  }
}

// Notes the new pieces and scraps, and returns the places of all the scraps in the quoted words.
fn Search.sort_out(
  self,
  pieces: [Piece],
  quoted: Span,
  edit lineage: Lineage,
  edit pass: Pass,
) -> Set<Span> {
  claim identical(pass.settled, old pass.settled)

  // All that a link quotes is never a scrap.
  claim if pass.new_pieces.is_empty() {
    (old pass.new_pieces).is_empty() and not has_whole(pieces, quoted)
  }

  var scraps = Set<Span>()
  for piece in pieces {
    if not piece.is_to_be_sought { continue }
    words = @corpus.keys_in(piece.words)
    if piece.is_scrap_of(quoted, edit lineage) {
      scraps.add(piece.words.counted_from(quoted.start))
      if not piece.is_known_scrap {
        pass.new_scraps.get_or_insert(words, Set()).add(piece.origin)
      }
    } else {
      pass.new_pieces.get_or_insert(words, Set()).add(piece.origin)
    }
  }

  scraps
}

// Returns, for each of the excerpt's originals, the items whose words overlap it.
fn by_original<T: Copy>(excerpt: Excerpt, items: [T], words_of: fn(T) -> Span) -> List<List<T>> {
  claim result.size == excerpt.originals.size

  var lists = List.filled(excerpt.originals.size, List<T>())
  for item in items {
    met = overlapping(excerpt.originals, words_of(item))
    for at in met.start..met.end { lists[at].push(item) }
  }

  lists
}

// Widens quoted words to take in any phrase that overlaps them.
pub fn Search.context_of(self, source: Size, quoted: Span) -> Span {
  claim @is_context(result, source, quoted)

  part = @corpus.documents[source].title_or_body(quoted)
  margin = @book.longest_size
  Span { start: max(quoted.start - margin, part.start), end: min(quoted.end + margin, part.end) }
}

// `is_to_be_sought` leaves out whether it's a scrap, which depends on where its words came from.
data Piece { origin: Size, words: Span, is_to_be_sought: Bool, is_known_scrap: Bool }

fn Piece.is_scrap_of(self, quoted: Span, edit lineage: Lineage) -> Bool {
  @words.size() <= most_scrap_words and @words != quoted and not lineage.is_from(@words, @origin)
}

// Returns each unbroken stretch of the quoted words that's a copy of one origin, unless its phrases
// would find all of that stretch anyway.
fn Search.pieces_in(
  self,
  quoted: Span,
  context: Span,
  followed: [Stretch],
  brought: Set<Span>,
  among: Among,
) -> List<Piece> {
  claim among is :only(_)
    or has_whole(result, quoted)
    or @is_settled(@corpus.keys, @is_chance, quoted, context)

  all = @book.matches(@corpus.keys, context)
  matches = all.filter(each => @counts(each.place, brought))
  unfound = @unfound_in(quoted, matches, followed, among)
  var pieces = List<Piece>()
  found = @found_in(quoted, matches, unfound)
  ignored = @found_in(quoted, all.filter(each => not @counts(each.place, brought)), unfound)
  prove @has_coincidences or every origin: Size { places_of(ignored, origin).is_empty() } by {
    prove @has_coincidences or every each in all { not is_marked(@is_chance, each.place.start) }
    prove @has_coincidences or every each in all { not each.place.is_all_marked(@is_chance) }
  }

  for origin, places in unfound {
    invariant has_whole(pieces, quoted) or every done: Size {
      if unfound.has(done) and not _rest.has(done) {
        @has_no_whole(done, quoted, places_of(unfound, done), places_of(found, done))
      }
    }

    @add_pieces(
      origin,
      places,
      found.get(origin) else [],
      ignored.get(origin) else [],
      proof_only(quoted),
      edit pieces,
    )
  }

  proof if among is :all and not has_whole(pieces, quoted) {
    nothing_is_missed(self, quoted, context, matches, unfound, found)
  }

  pieces
}

type PlacesByOrigin = Map<Size, List<Span>>

// Only an origin with words that are followed, or a phrase that's cut, can have a new piece. So can
// one whose short phrases meet, if a ruling could set some of them aside elsewhere.
fn Search.unfound_in(
  self,
  quoted: Span,
  matches: [Match],
  followed: [Stretch],
  among: Among,
) -> PlacesByOrigin {
  claim are_inside(result, quoted)
  claim among is :only(_) or @has_cut_phrases(result, quoted, matches)
  claim among is :only(_) or @has_joined_phrases(result, quoted, matches)

  var unfound: PlacesByOrigin = Map()
  for stretch in followed {
    push_place(edit unfound, stretch.origin, stretch.words.within(quoted))
  }

  is_joined = @find_joined(quoted, matches)
  for at, each in matches {
    invariant are_inside(unfound, quoted)
      and (among is :only(_) or @has_cut_phrases(unfound, quoted, matches[..at]))
    invariant among is :only(_) or every done in 0..at {
      every origin: Size {
        if is_joined[done]
            and @is_origin_of(origin, matches[done])
            and matches[done].place.meets(quoted) {
          not places_of(unfound, origin).is_empty()
        }
      }
    }

    if each.place.end <= quoted.start or quoted.end <= each.place.start { continue }
    place = each.place.within(quoted)
    if place != each.place or is_joined[at] {
      @add_place(edit unfound, Match { ..each, place }, among)
    }
  }

  unfound
}

// Returns, for each match, whether it's short and meets another that is, inside the quoted words.
// That only matters if there are coincidences.
fn Search.find_joined(self, quoted: Span, matches: [Match]) -> List<Bool> {
  claim result.size == matches.size
  claim every at, each in matches {
    if @is_part_of_piece(each, quoted, matches) { result[at] }
  }

  if not @has_coincidences { return List.filled(matches.size, false) }

  short = matches.map(each => each.place).filter(place => {
    quoted.start <= place.start and place.end <= quoted.end and place.size() < @rules.copy_words
  })

  runs = merged(short)
  proof one_run_if_filled(quoted, short, [], runs)
  joined = Set.of(short).difference(Set.of(runs))
  matches.map(each => joined.has(each.place))
}

// Returns the phrases that lie inside the quoted words, for just the origins in `unfound`.
fn Search.found_in(
  self,
  quoted: Span,
  matches: [Match],
  unfound: PlacesByOrigin,
) -> PlacesByOrigin {
  claim @has_only_whole_phrases(result, quoted, matches)
  claim @has_whole_phrases(result, quoted, matches, unfound)

  var found: PlacesByOrigin = Map()
  wanted: Among = :only(Set.of(unfound.keys()))
  for each in matches {
    if each.place.start < quoted.start or quoted.end < each.place.end { continue }
    @add_place(edit found, each, wanted)
  }

  found
}

// Gives the place to each origin of its phrase that's `among` those to look at.
fn Search.add_place(self, edit places: PlacesByOrigin, each: Match, among: Among) {
  claim @adds_only(each, places, old places)
  claim every origin: Size {
    if among.has(origin) and @is_origin_of(origin, each) {
      places_of(places, origin).has(each.place)
    }
  }

  origins = among.pick(@origins_by_phrase[each.number])
  for at, origin in origins {
    invariant every done in origins[..at] { places_of(places, done).has(each.place) }

    push_place(edit places, origin, each.place)
  }
}

fn push_place(edit places: PlacesByOrigin, origin: Size, place: Span) {
  claim every each: Size {
    places_of(places, each)
      == places_of(old places, each) + if each == origin { [place] } else { [] }
  }

  places.get_or_insert(origin, []).push(place)
}

// Adds one origin's pieces of the quoted words, given the places that are a copy of it, and those
// of its phrases that are `ignored`.
fn Search.add_pieces(
  self,
  origin: Size,
  unfound: [Span],
  found: [Span],
  ignored: [Span],
  quoted: ProofOnly<Span>,
  edit pieces: List<Piece>,
) {
  proved require @has_coincidences or ignored.is_empty()
  claim has_whole(pieces, quoted)
    or (not has_whole(old pieces, quoted) and @has_no_whole(origin, quoted, unfound, found))

  var whole = merged(found)
  stretches = merged(unfound + found)

  // In words that are a copy anyway, these show what's sought already, but have to be carried.
  if not ignored.is_empty() {
    vouched = ignored.filter(place => is_inside_one(place, stretches))
    whole = merged(found + vouched)
    for words in merged(vouched) {
      pieces.push(Piece { origin, words, is_to_be_sought: false, is_known_scrap: false })
    }
  }

  proof one_run_if_filled(quoted, unfound, found, stretches)
  for at, words in stretches {
    invariant has_whole(pieces, quoted)
      or (not has_whole(old pieces, quoted)
        and if stretches[..at].has(quoted) and is_short_piece(quoted, @rules) {
          whole.has(quoted) and (not @has_coincidences or @finds(origin, @corpus.keys, quoted))
        })

    met = overlapping(whole, words)
    if whole[met.start..met.end] == [words] and not @needs_own_phrase(origin, words) { continue }

    // A long piece with a phrase in it can't go out whole, and it's costly to seek.
    is_caught = words.size() >= @rules.copy_words and met.size() > 0
    is_to_be_sought = words.size() >= @rules.shortest_copy_words and not is_caught
    is_known_scrap = @scraps.get(@corpus.keys_in(words)) is some(origins) and origins.has(origin)
    pieces.push(Piece { origin, words, is_to_be_sought, is_known_scrap })
  }
}

// The runs have to be in order, and apart.
fn is_inside_one(place: Span, runs: [Span]) -> Bool {
  met = overlapping(runs, place)
  runs[met.start..met.end].any(run => run.start <= place.start and place.end <= run.end)
}

// Shorter phrases that make up a short piece find all of it, unless a ruling sets one of them
// aside.
fn Search.needs_own_phrase(self, origin: Size, words: Span) -> Bool {
  claim result
    or not @has_coincidences
    or words.size() >= @rules.copy_words
    or @finds(origin, @corpus.keys, words)

  if not @has_coincidences or words.size() >= @rules.copy_words { return false }

  number = @book.numbers.get(@corpus.keys_in(words)) else return true
  not has_sorted(@origins_by_phrase[number], origin)
}
