// Why the rule misses no short piece that's all of what a link quotes.
part of pieces

// Whether the context has every phrase that could help to find the words.
pub spec fn Quoted.is_sound(self, search: Search) -> Bool {
  @words.is_inside(@context)
    and @context.end <= search.corpus.keys.size
    and if @is_settled(search) { search.finds_alone(@words) }
}

pub spec fn Quoted.is_settled(self, search: Search) -> Bool {
  search.is_settled(search.corpus.keys, search.is_chance, @words, @context)
}

pub spec fn has_whole(pieces: [Piece], quoted: Span) -> Bool {
  any piece in pieces { piece.words == quoted and piece.is_to_be_sought }
}

spec fn places_of(places: PlacesByOrigin, origin: Size) -> [Span] { places.get(origin) else [] }

spec fn are_inside(places: PlacesByOrigin, quoted: Span) -> Bool {
  every origin: Size {
    every place in places_of(places, origin) { place.is_inside(quoted) }
  }
}

proof fn nothing_is_missed(
  search: Search,
  quoted: Span,
  context: Span,
  matches: [Match],
  unfound: PlacesByOrigin,
  found: PlacesByOrigin,
) {
  require are_counted(search, matches, context),
    has_joined_phrases(search, unfound, quoted, matches)
  require are_inside(unfound, quoted), has_cut_phrases(search, unfound, quoted, matches)
  require has_whole_phrases(search, found, quoted, matches, unfound),
    has_only_whole_phrases(search, found, quoted, matches)
  require every origin: Size {
    if unfound.has(origin) {
      has_no_whole(search, origin, quoted, places_of(unfound, origin), places_of(found, origin))
    }
  }

  claim search.is_settled(search.corpus.keys, search.is_chance, quoted, context)

  keys = search.corpus.keys
  prove every origin: Size {
    if is_short_piece(quoted, search.rules)
        and search.covers(origin, keys, search.is_chance, quoted, context) {
      search.finds_whole(origin, keys, search.is_chance, quoted)
    }
  } by {
    prove every word in quoted.start..quoted.end {
      any each in matches { each.place.has(word) and search.is_origin_of(origin, each) }
    }

    if unfound.has(origin) {
      prove fill(quoted, places_of(unfound, origin) + places_of(found, origin))
    }
  }
}

spec fn adds_only(
  search: Search,
  each: Match,
  places: PlacesByOrigin,
  before: PlacesByOrigin,
) -> Bool {
  every origin: Size {
    (every place in places_of(before, origin) { places_of(places, origin).has(place) })
      and every place in places_of(places, origin) {
        places_of(before, origin).has(place)
          or (place == each.place and search.is_origin_of(origin, each))
      }
  }
}

spec fn has_cut_phrases(
  search: Search,
  unfound: PlacesByOrigin,
  quoted: Span,
  matches: [Match],
) -> Bool {
  every each in matches {
    every origin: Size {
      if search.is_origin_of(origin, each)
          and each.place.meets(quoted)
          and not each.place.is_inside(quoted) {
        any place in places_of(unfound, origin) {
          place.start == max(each.place.start, quoted.start)
            and place.end == min(each.place.end, quoted.end)
        }
      }
    }
  }
}

spec fn has_joined_phrases(
  search: Search,
  unfound: PlacesByOrigin,
  quoted: Span,
  matches: [Match],
) -> Bool {
  every each in matches {
    every origin: Size {
      if search.is_origin_of(origin, each) and is_part_of_piece(search, each, quoted, matches) {
        unfound.has(origin)
      }
    }
  }
}

spec fn has_whole_phrases(
  search: Search,
  found: PlacesByOrigin,
  quoted: Span,
  matches: [Match],
  unfound: PlacesByOrigin,
) -> Bool {
  every each in matches {
    every origin: Size {
      if search.is_origin_of(origin, each)
          and each.place.is_inside(quoted)
          and unfound.has(origin) {
        places_of(found, origin).has(each.place)
      }
    }
  }
}

spec fn has_only_whole_phrases(
  search: Search,
  found: PlacesByOrigin,
  quoted: Span,
  matches: [Match],
) -> Bool {
  every origin: Size {
    every place in places_of(found, origin) {
      place.is_inside(quoted)
        and any each in matches { each.place == place and search.is_origin_of(origin, each) }
    }
  }
}

spec fn has_no_whole(
  search: Search,
  origin: Size,
  quoted: Span,
  unfound: [Span],
  found: [Span],
) -> Bool {
  if is_short_piece(quoted, search.rules) and fill(quoted, unfound + found) {
    if search.has_coincidences {
      search.finds(origin, search.corpus.keys, quoted)
    } else {
      every word in quoted.start..quoted.end { is_in_any(word, found) }
    }
  }
}
