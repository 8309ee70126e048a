// The rule for pieces and scraps. A piece is an unbroken stretch of the words that a link or a tag
// quotes, which is all a copy of one origin. It's sought by itself from then on.
//
// A few words that a link cuts from an unlinked copy, as it quotes other words, are likely to match
// by chance. They're a scrap, which is followed along links and isn't sought.
part proofs/pieces

import ./among { Among, has_sorted }
import ./coincidences { is_ignored }
import ./excerpts { Excerpt }
import ./followed { FollowedPart }
import ./lineage { Lineage, Stretch }
import ./phrases { Match, is_short_piece }
import ./search { Search }
import ./words { Span, are_runs_of, is_in_any, is_marked, merged, overlapping }

pub const most_scrap_words = 3

// One place that a link or a tag names, and all that's known to be a copy there.
pub data Quoted {
  words: Span,
  context: Span,  // the words, and any around them that a phrase could take in
  stretches: [Stretch],
  parts: [FollowedPart],
  brought: read Set<Span>,
  is_passed_on: Bool,    // whether they're copied to a document that's quoted in its turn
  is_near_chance: Bool,  // whether a coincidence ruling names any word at either end of the link
}

// Returns the stretches that are followed here, with those of the parts for the origins `among`.
pub fn Quoted.followed(self, among: Among) -> List<Stretch> {
  @stretches + @parts.flat_map(each => {
    among.pick(each.part.origins).map(origin => Stretch { origin, words: each.words() })
  })
}

// Some quoted words that are a copy of one origin. They aren't to be sought if they're too short,
// or if a phrase catches them already. Nor are they if `is_scrap_of` says so, which is slower to
// tell.
pub data Piece { origin: Size, words: Span, is_to_be_sought: Bool, is_known_scrap: Bool }

pub fn Piece.is_scrap_of(self, quoted: Span, edit lineage: Lineage) -> Bool {
  @words.size() <= most_scrap_words and @words != quoted and not lineage.is_from(@words, @origin)
}

// Returns each unbroken stretch of the quoted words that's a copy of one origin, unless its phrases
// would find all of that stretch anyway.
pub fn pieces_in(search: Search, quoted: Quoted, among: Among) -> List<Piece> {
  claim among is :only(_) or has_whole(result, quoted.words) or quoted.is_settled(search)

  all = search.book.matches(search.corpus.keys, quoted.context)
  matches = all.filter(each => counts(search, each.place, quoted.brought))
  unfound = unfound_in(search, quoted.words, matches, quoted.followed(among), among)
  var pieces = List<Piece>()
  found = found_in(search, quoted.words, matches, unfound)
  ignored = found_in(
    search,
    quoted.words,
    all.filter(each => not counts(search, each.place, quoted.brought)),
    unfound,
  )
  prove search.has_coincidences or every origin: Size { places_of(ignored, origin).is_empty() } by {
    prove search.has_coincidences
      or every each in all { not is_marked(search.is_chance, each.place.start) }
    prove search.has_coincidences
      or every each in all { not each.place.is_all_marked(search.is_chance) }
  }

  for origin, places in unfound {
    invariant has_whole(pieces, quoted.words) or every done: Size {
      if unfound.has(done) and not _rest.has(done) {
        has_no_whole(search, done, quoted.words, places_of(unfound, done), places_of(found, done))
      }
    }

    add_pieces(
      search,
      origin,
      places,
      found.get(origin) else [],
      ignored.get(origin) else [],
      proof_only(quoted.words),
      edit pieces,
    )
  }

  proof if among is :all and not has_whole(pieces, quoted.words) {
    nothing_is_missed(search, quoted.words, quoted.context, matches, unfound, found)
  }

  pieces
}

type PlacesByOrigin = Map<Size, List<Span>>

// Only an origin with words that are followed, or a phrase that's cut, can have a new piece. So can
// one whose short phrases meet, if a ruling could set some of them aside elsewhere.
fn unfound_in(
  search: Search,
  quoted: Span,
  matches: [Match],
  followed: [Stretch],
  among: Among,
) -> PlacesByOrigin {
  claim are_inside(result, quoted)
  claim among is :only(_) or has_cut_phrases(search, result, quoted, matches)
  claim among is :only(_) or has_joined_phrases(search, result, quoted, matches)

  var unfound: PlacesByOrigin = Map()
  for stretch in followed {
    push_place(edit unfound, stretch.origin, stretch.words.within(quoted))
  }

  is_joined = find_joined(search, quoted, matches)
  for at, each in matches {
    invariant are_inside(unfound, quoted)
      and (among is :only(_) or has_cut_phrases(search, unfound, quoted, matches[..at]))
    invariant among is :only(_) or every done in 0..at {
      every origin: Size {
        if is_joined[done]
            and search.is_origin_of(origin, matches[done])
            and matches[done].place.meets(quoted) {
          not places_of(unfound, origin).is_empty()
        }
      }
    }

    if each.place.end <= quoted.start or quoted.end <= each.place.start { continue }
    place = each.place.within(quoted)
    if place != each.place or is_joined[at] {
      add_place(search, edit unfound, Match { ..each, place }, among)
    }
  }

  unfound
}

// Returns the phrases that lie inside the quoted words, for just the origins in `unfound`.
fn found_in(
  search: Search,
  quoted: Span,
  matches: [Match],
  unfound: PlacesByOrigin,
) -> PlacesByOrigin {
  claim has_only_whole_phrases(search, result, quoted, matches)
  claim has_whole_phrases(search, result, quoted, matches, unfound)

  var found: PlacesByOrigin = Map()
  wanted: Among = :only(Set.of(unfound.keys()))
  for each in matches {
    if each.place.start < quoted.start or quoted.end < each.place.end { continue }
    add_place(search, edit found, each, wanted)
  }

  found
}

// Gives the place to each origin of its phrase that's `among` those to look at.
fn add_place(search: Search, edit places: PlacesByOrigin, each: Match, among: Among) {
  claim adds_only(search, each, places, old places)
  claim every origin: Size {
    if among.has(origin) and search.is_origin_of(origin, each) {
      places_of(places, origin).has(each.place)
    }
  }

  origins = among.pick(search.origins_by_phrase[each.number])
  for at, origin in origins {
    invariant every done in origins[..at] { places_of(places, done).has(each.place) }

    push_place(edit places, origin, each.place)
  }
}

fn push_place(edit places: PlacesByOrigin, origin: Size, place: Span) {
  claim every each: Size {
    places_of(places, each)
      == places_of(old places, each) + if each == origin { [place] } else { [] }
  }

  places.get_or_insert(origin, []).push(place)
}

// Adds one origin's pieces of the quoted words, given the places that are a copy of it, and those
// of its phrases that are `ignored`.
fn add_pieces(
  search: Search,
  origin: Size,
  unfound: [Span],
  found: [Span],
  ignored: [Span],
  quoted: ProofOnly<Span>,
  edit pieces: List<Piece>,
) {
  proved require search.has_coincidences or ignored.is_empty()
  claim has_whole(pieces, quoted)
    or (not has_whole(old pieces, quoted) and has_no_whole(search, origin, quoted, unfound, found))

  var whole = merged(found)
  stretches = merged(unfound + found)

  // In words that are a copy anyway, these show what's sought already, but have to be carried.
  if not ignored.is_empty() {
    vouched = ignored.filter(place => is_inside_one(place, stretches))
    whole = merged(found + vouched)
    for words in merged(vouched) {
      pieces.push(Piece { origin, words, is_to_be_sought: false, is_known_scrap: false })
    }
  }

  proof one_run_if_filled(quoted, unfound, found, stretches)
  for at, words in stretches {
    invariant has_whole(pieces, quoted)
      or (not has_whole(old pieces, quoted)
        and if stretches[..at].has(quoted) and is_short_piece(quoted, search.rules) {
          whole.has(quoted)
            and (not search.has_coincidences or search.finds(origin, search.corpus.keys, quoted))
        })

    met = overlapping(whole, words)
    if whole[met.start..met.end] == [words] and not needs_own_phrase(search, origin, words) {
      continue
    }

    // A long piece with a phrase in it can't go out whole, and it's costly to seek.
    is_caught = words.size() >= search.rules.copy_words and met.size() > 0
    is_to_be_sought = words.size() >= search.rules.shortest_copy_words and not is_caught
    is_known_scrap = search.knows_scrap(origin, words)
    pieces.push(Piece { origin, words, is_to_be_sought, is_known_scrap })
  }
}

// The runs have to be in order, and apart.
fn is_inside_one(place: Span, runs: [Span]) -> Bool {
  met = overlapping(runs, place)
  runs[met.start..met.end].any(run => run.start <= place.start and place.end <= run.end)
}

pub fn has_chance(search: Search, words: Span) -> Bool {
  search.is_chance[words.start..words.end].has(true)
}

fn counts(search: Search, place: Span, brought: Set<Span>) -> Bool {
  not is_ignored(place, search.is_chance) or brought.has(place)
}

// Returns the matches in the copies that would be ignored there, though they count in an original.
pub fn matches_brought_by(search: Search, excerpt: Excerpt, brought: Set<Span>) -> List<Span> {
  if not excerpt.copies.any(place => has_chance(search, place)) { return [] }

  var counted = Set<Span>()
  for original in excerpt.originals {
    for each in search.book.matches(search.corpus.keys, original) {
      if counts(search, each.place, brought) {
        counted.add(each.place.counted_from(original.start))
      }
    }
  }

  excerpt.copies
    .flat_map(place => counted.map(words => words.shifted(place.start)))
    .filter(place => is_ignored(place, search.is_chance))
}

// Returns, for each match, whether it's short and meets another that is, inside the quoted words.
// That only matters if there are coincidences.
pub fn find_joined(search: Search, quoted: Span, matches: [Match]) -> List<Bool> {
  claim result.size == matches.size
  claim every at, each in matches {
    if is_part_of_piece(search, each, quoted, matches) { result[at] }
  }

  if not search.has_coincidences { return List.filled(matches.size, false) }

  short = matches.map(each => each.place).filter(place => {
    quoted.start <= place.start
      and place.end <= quoted.end
      and place.size() < search.rules.copy_words
  })

  runs = merged(short)
  proof one_run_if_filled(quoted, short, [], runs)
  joined = Set.of(short).difference(Set.of(runs))
  matches.map(each => joined.has(each.place))
}

// Shorter phrases that make up a short piece find all of it, unless a ruling sets one of them
// aside.
fn needs_own_phrase(search: Search, origin: Size, words: Span) -> Bool {
  claim result
    or not search.has_coincidences
    or words.size() >= search.rules.copy_words
    or search.finds(origin, search.corpus.keys, words)

  if not search.has_coincidences or words.size() >= search.rules.copy_words { return false }

  number = search.book.numbers.get(search.corpus.keys_in(words)) else return true
  not has_sorted(search.origins_by_phrase[number], origin)
}
