// The rule for pieces and scraps. A piece is an unbroken stretch of the words that a link or a tag
// quotes, which is all a copy of one origin. It's sought by itself from then on.
//
// A few words that a link cuts from an unlinked copy, as it quotes other words, are likely to match
// by chance. They're a scrap, which is followed along links and isn't sought.
part proofs/pieces

import ./among { Among }
import ./chance_matches {
  are_counted, find_joined, is_part_of_piece, matches_in, needs_own_phrase, vouched_for,
}
import ./followed { FollowedPart }
import ./lineage { Lineage, Stretch }
import ./phrases { Match, is_short_piece }
import ./search { Search }
import ./words { Span, fill, is_in_any, merged, one_run_if_filled, overlapping }

pub const most_scrap_words = 3

// One place that a link or a tag names, and all that's known to be a copy there.
pub data Quoted {
  words: Span,
  context: Span,         // the words, and any around them that a phrase could take in
  stretches: [Stretch],  // those that are followed
  parts: [FollowedPart],
  brought: read Set<Span>,  // the matches that count though they're ruled a coincidence
  is_passed_on: Bool,       // whether they're copied to a document that's quoted in its turn
  is_near_chance: Bool,     // whether a coincidence ruling names a word at either end of the link
}

// Returns the stretches that are followed here, with those of the parts for the origins `among`.
pub fn Quoted.followed(self, among: Among) -> List<Stretch> {
  @stretches + @parts.flat_map(each => {
    among.pick(each.part.origins).map(origin => Stretch { origin, words: each.words() })
  })
}

// It isn't to be sought if it's too short, or if a phrase catches it already. That leaves out
// whether it's a scrap, which depends on where its words came from.
pub data Piece { origin: Size, words: Span, is_to_be_sought: Bool, is_known_scrap: Bool }

pub fn Piece.is_scrap_of(self, quoted: Span, edit lineage: Lineage) -> Bool {
  @words.size() <= most_scrap_words and @words != quoted and not lineage.is_from(@words, @origin)
}

// Returns each unbroken stretch of the quoted words that's a copy of one origin, unless its phrases
// would find all of that stretch anyway.
pub fn pieces_in(search: Search, quoted: Quoted, among: Among) -> List<Piece> {
  claim among is :only(_) or has_whole(result, quoted.words) or quoted.is_settled(search)

  words = quoted.words
  matches = matches_in(search, quoted.context, quoted.brought)
  unfound = unfound_in(search, words, matches.counted, quoted.followed(among), among)
  found = found_in(search, words, matches.counted, unfound)
  ignored = found_in(search, words, matches.ignored, unfound)
  prove search.has_coincidences or every origin: Size { places_of(ignored, origin).is_empty() }

  var pieces = List<Piece>()
  for origin, places in unfound {
    invariant has_whole(pieces, words) or every done: Size {
      if unfound.has(done) and not _rest.has(done) {
        has_no_whole(search, done, words, places_of(unfound, done), places_of(found, done))
      }
    }

    add_pieces(
      search,
      origin,
      places,
      found.get(origin) else [],
      ignored.get(origin) else [],
      proof_only(words),
      edit pieces,
    )
  }

  proof if among is :all and not has_whole(pieces, words) {
    nothing_is_missed(search, words, quoted.context, matches.counted, unfound, found)
  }

  pieces
}

type PlacesByOrigin = Map<Size, List<Span>>

// Returns the quoted words that are a copy of an origin, but might not be found by themselves:
// those that are followed, what's quoted of a phrase that's cut, and short phrases that are joined.
// Only an origin that has some can have a new piece.
fn unfound_in(
  search: Search,
  quoted: Span,
  matches: [Match],
  followed: [Stretch],
  among: Among,
) -> PlacesByOrigin {
  claim are_inside(result, quoted)
  claim among is :only(_) or has_cut_phrases(search, result, quoted, matches)
  claim among is :only(_) or has_joined_phrases(search, result, quoted, matches)

  var unfound: PlacesByOrigin = Map()
  for stretch in followed {
    push_place(edit unfound, stretch.origin, stretch.words.within(quoted))
  }

  is_joined = find_joined(search, quoted, matches)
  for at, each in matches {
    invariant are_inside(unfound, quoted)
      and (among is :only(_) or has_cut_phrases(search, unfound, quoted, matches[..at]))
    invariant among is :only(_) or every done in 0..at {
      every origin: Size {
        if is_joined[done]
            and search.is_origin_of(origin, matches[done])
            and matches[done].place.meets(quoted) {
          not places_of(unfound, origin).is_empty()
        }
      }
    }

    if each.place.end <= quoted.start or quoted.end <= each.place.start { continue }
    place = each.place.within(quoted)
    if place != each.place or is_joined[at] {
      add_place(search, edit unfound, Match { ..each, place }, among)
      prove among is :only(_) or every origin: Size {
        if search.is_origin_of(origin, each) { places_of(unfound, origin).has(place) }
      }
    }
  }

  unfound
}

// Returns the phrases that lie inside the quoted words, for just the origins in `unfound`.
fn found_in(
  search: Search,
  quoted: Span,
  matches: [Match],
  unfound: PlacesByOrigin,
) -> PlacesByOrigin {
  claim has_only_whole_phrases(search, result, quoted, matches)
  claim has_whole_phrases(search, result, quoted, matches, unfound)

  var found: PlacesByOrigin = Map()
  if matches.is_empty() or unfound.is_empty() { return found }

  wanted = Among.of(unfound.keys())
  for each in matches {
    if each.place.start < quoted.start or quoted.end < each.place.end { continue }
    add_place(search, edit found, each, wanted)
  }

  found
}

// Gives the place to each origin of its phrase that's `among` those to look at.
fn add_place(search: Search, edit places: PlacesByOrigin, each: Match, among: Among) {
  claim adds_only(search, each, places, old places)
  claim every origin: Size {
    if among.has(origin) and search.is_origin_of(origin, each) {
      places_of(places, origin).has(each.place)
    }
  }

  origins = among.pick(search.origins_by_phrase[each.number])
  for at, origin in origins {
    invariant every done in origins[..at] { places_of(places, done).has(each.place) }

    push_place(edit places, origin, each.place)
  }
}

fn push_place(edit places: PlacesByOrigin, origin: Size, place: Span) {
  claim every each: Size {
    places_of(places, each)
      == places_of(old places, each) + if each == origin { [place] } else { [] }
  }

  places.get_or_insert(origin, []).push(place)
}

// Adds one origin's pieces of the quoted words, given the places that are a copy of it, and those
// of its phrases that are `ignored`.
fn add_pieces(
  search: Search,
  origin: Size,
  unfound: [Span],
  found: [Span],
  ignored: [Span],
  quoted: ProofOnly<Span>,
  edit pieces: List<Piece>,
) {
  proved require search.has_coincidences or ignored.is_empty()
  claim has_whole(pieces, quoted)
    or (not has_whole(old pieces, quoted) and has_no_whole(search, origin, quoted, unfound, found))

  stretches = merged(unfound + found)
  proof one_run_if_filled(quoted, unfound + found, stretches)

  // These are sought already, but may be set aside in the target too, and so have to be carried.
  vouched = vouched_for(ignored, stretches)
  for words in vouched {
    pieces.push(Piece { origin, words, is_to_be_sought: false, is_known_scrap: false })
  }

  whole = if vouched.is_empty() { merged(found) } else { merged(found + vouched) }
  for at, words in stretches {
    invariant has_whole(pieces, quoted)
      or (not has_whole(old pieces, quoted)
        and if stretches[..at].has(quoted) and is_short_piece(quoted, search.rules) {
          whole.has(quoted)
            and (not search.has_coincidences or search.finds(origin, search.corpus.keys, quoted))
        })

    met = overlapping(whole, words)
    if whole[met.start..met.end] == [words] and not needs_own_phrase(search, origin, words) {
      continue
    }

    // A long piece with a phrase in it can't go out whole, and it's costly to seek.
    is_caught = words.size() >= search.rules.copy_words and met.size() > 0
    is_to_be_sought = words.size() >= search.rules.shortest_copy_words and not is_caught
    is_known_scrap = is_to_be_sought and search.knows_scrap(origin, words)
    pieces.push(Piece { origin, words, is_to_be_sought, is_known_scrap })
  }
}
