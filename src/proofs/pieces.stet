// Why the search misses no short piece that's all of what a link quotes, despite its shortcuts.
part of pieces

spec fn Search.seeks_all_of(self, before: Search) -> Bool {
  every origin: Size {
    every phrase: [WordKey] {
      if before.seeks(origin, phrase) { @seeks(origin, phrase) }
    }
  }
}

// Whether the words around a short stretch make no difference to finding all of it.
pub spec fn Search.is_settled(
  self,
  text: [WordKey],
  is_chance: [Bool],
  words: Span,
  context: Span,
) -> Bool {
  if is_short_piece(words, @rules) {
    every origin: Size {
      if @covers(origin, text, is_chance, words, context) {
        @finds_whole(origin, text, is_chance, words)
      }
    }
  }
}

// Whether looking at its context has shown all there is to know of whether it's found by itself.
pub spec fn Quoted.is_sound(self, search: Search) -> Bool {
  @words.is_inside(@context)
    and @context.end <= search.corpus.keys.size
    and if @is_settled(search) { search.finds_alone(@words) }
}

pub spec fn Quoted.is_settled(self, search: Search) -> Bool {
  search.is_settled(search.corpus.keys, search.is_chance, @words, @context)
}

pub spec fn Search.is_context(self, context: Span, source: Size, quoted: Span) -> Bool {
  source < @corpus.documents.size
    and if @corpus.documents[source].holds(quoted) {
      quoted.is_inside(context) and context.end <= @corpus.keys.size and every place: Span {
        if @corpus.documents[source].holds(place)
            and place.meets(quoted)
            and place.size() <= @book.longest_size {
          place.is_inside(context)
        }
      }
    }
}

proof fn context_is_enough(search: Search, source: Size, quoted: Span, context: Span) {
  require search.is_context(context, source, quoted), search.corpus.documents[source].holds(quoted)
  claim if search.is_settled(search.corpus.keys, search.is_chance, quoted, context) {
    search.finds_alone(quoted)
  }
}

// The same words are found in the same way, wherever they are.
pub proof fn covers_alike(
  search: Search,
  origin: Size,
  text: [WordKey],
  is_chance: [Bool],
  words: Span,
  bounds: Span,
  other: [WordKey],
  is_other_chance: [Bool],
  other_words: Span,
  other_bounds: Span,
) {
  require bounds.end <= text.size, other_bounds.end <= other.size
  require text[bounds.start..bounds.end] == other[other_bounds.start..other_bounds.end]
  require words.start - bounds.start == other_words.start - other_bounds.start,
    words.size() == other_words.size()
  require every at in bounds.start..bounds.end {
    is_marked(is_chance, at) == is_marked(is_other_chance, at + other_bounds.start - bounds.start)
  }

  claim if search.covers(origin, text, is_chance, words, bounds) {
    search.covers(origin, other, is_other_chance, other_words, other_bounds)
  }

  shift = other_bounds.start - bounds.start
  prove every word in other_words.start..other_words.end {
    if search.covers_word(origin, text, is_chance, word - shift, bounds) {
      search.covers_word(origin, other, is_other_chance, word, other_bounds)
    }
  } by {
    prove every place: Span {
      if place.has(word - shift)
          and place.is_inside(bounds)
          and search.finds(origin, text, place)
          and not place.is_all_marked(is_chance) {
        search.covers_word(origin, other, is_other_chance, word, other_bounds)
      }
    } by {
      moved = Span { start: place.start + shift, end: place.end + shift }
      prove text[place.start..place.end] == other[moved.start..moved.end]
      prove search.finds(origin, other, moved)
      prove not moved.is_all_marked(is_other_chance)
    }
  }
}

spec fn has_whole(pieces: [Piece], quoted: Span) -> Bool {
  any piece in pieces { piece.words == quoted and piece.is_to_be_sought }
}

spec fn places_of(places: PlacesByOrigin, origin: Size) -> [Span] { places.get(origin) else [] }

spec fn are_inside(places: PlacesByOrigin, quoted: Span) -> Bool {
  every origin: Size {
    every place in places_of(places, origin) { place.is_inside(quoted) }
  }
}

spec fn Search.is_origin_of(self, origin: Size, each: Match) -> Bool {
  each.number < @origins_by_phrase.size and @origins_by_phrase[each.number].has(origin)
}

spec fn Search.adds_only(
  self,
  each: Match,
  places: PlacesByOrigin,
  before: PlacesByOrigin,
) -> Bool {
  every origin: Size {
    (every place in places_of(before, origin) { places_of(places, origin).has(place) })
      and every place in places_of(places, origin) {
        places_of(before, origin).has(place)
          or (place == each.place and @is_origin_of(origin, each))
      }
  }
}

spec fn Search.has_cut_phrases(
  self,
  unfound: PlacesByOrigin,
  quoted: Span,
  matches: [Match],
) -> Bool {
  every each in matches {
    every origin: Size {
      if @is_origin_of(origin, each)
          and each.place.meets(quoted)
          and not each.place.is_inside(quoted) {
        any place in places_of(unfound, origin) {
          place.start == max(each.place.start, quoted.start)
            and place.end == min(each.place.end, quoted.end)
        }
      }
    }
  }
}

// Whether the match is just a part of some short quoted words that matches fill, in a case that has
// coincidences.
pub spec fn Search.is_part_of_piece(self, each: Match, quoted: Span, matches: [Match]) -> Bool {
  @has_coincidences
    and is_short_piece(quoted, @rules)
    and each.place.is_inside(quoted)
    and each.place.meets(quoted)
    and each.place != quoted
    and every word in quoted.start..quoted.end {
      any other in matches { other.place.has(word) and other.place.is_inside(quoted) }
    }
}

spec fn Search.has_joined_phrases(
  self,
  unfound: PlacesByOrigin,
  quoted: Span,
  matches: [Match],
) -> Bool {
  every each in matches {
    every origin: Size {
      if @is_origin_of(origin, each) and @is_part_of_piece(each, quoted, matches) {
        unfound.has(origin)
      }
    }
  }
}

// Whether these are matches in the context, and leave out none that isn't ruled a coincidence.
spec fn Search.are_counted(self, matches: [Match], context: Span) -> Bool {
  (every each in matches {
    each.place.is_inside(context) and @book.number_at(@corpus.keys, each.place) == each.number
  })
    and every place: Span {
      if place.is_inside(context)
          and @book.number_at(@corpus.keys, place) is not none
          and not place.is_all_marked(@is_chance) {
        any each in matches { each.place == place }
      }
    }
}

spec fn Search.has_whole_phrases(
  self,
  found: PlacesByOrigin,
  quoted: Span,
  matches: [Match],
  unfound: PlacesByOrigin,
) -> Bool {
  every each in matches {
    every origin: Size {
      if @is_origin_of(origin, each) and each.place.is_inside(quoted) and unfound.has(origin) {
        places_of(found, origin).has(each.place)
      }
    }
  }
}

spec fn Search.has_only_whole_phrases(
  self,
  found: PlacesByOrigin,
  quoted: Span,
  matches: [Match],
) -> Bool {
  every origin: Size {
    every place in places_of(found, origin) {
      place.is_inside(quoted)
        and any each in matches { each.place == place and @is_origin_of(origin, each) }
    }
  }
}

// Whether the places are inside the quoted words, and have all of them.
spec fn fill(quoted: Span, unfound: [Span], found: [Span]) -> Bool {
  (every place in unfound + found { place.is_inside(quoted) })
    and every word in quoted.start..quoted.end {
      is_in_any(word, unfound) or is_in_any(word, found)
    }
}

spec fn Search.has_no_whole(
  self,
  origin: Size,
  quoted: Span,
  unfound: [Span],
  found: [Span],
) -> Bool {
  if is_short_piece(quoted, @rules) and fill(quoted, unfound, found) {
    if @has_coincidences {
      @finds(origin, @corpus.keys, quoted)
    } else {
      every word in quoted.start..quoted.end { is_in_any(word, found) }
    }
  }
}

proof fn one_run_if_filled(quoted: Span, unfound: [Span], found: [Span], runs: [Span]) {
  require are_runs_of(runs, unfound + found)
  claim if quoted.start < quoted.end and fill(quoted, unfound, found) { runs.has(quoted) }

  if quoted.start < quoted.end and fill(quoted, unfound, found) {
    prove every word in quoted.start..quoted.end { is_in_any(word, runs) }

    prove every run in runs { not is_in_any(run.end, runs) }
  }
}

proof fn nothing_is_missed(
  search: Search,
  quoted: Span,
  context: Span,
  matches: [Match],
  unfound: PlacesByOrigin,
  found: PlacesByOrigin,
) {
  require search.are_counted(matches, context), search.has_joined_phrases(unfound, quoted, matches)
  require are_inside(unfound, quoted), search.has_cut_phrases(unfound, quoted, matches)
  require search.has_whole_phrases(found, quoted, matches, unfound),
    search.has_only_whole_phrases(found, quoted, matches)
  require every origin: Size {
    if unfound.has(origin) {
      search.has_no_whole(origin, quoted, places_of(unfound, origin), places_of(found, origin))
    }
  }

  claim search.is_settled(search.corpus.keys, search.is_chance, quoted, context)

  keys = search.corpus.keys
  prove every origin: Size {
    if is_short_piece(quoted, search.rules)
        and search.covers(origin, keys, search.is_chance, quoted, context) {
      search.finds_whole(origin, keys, search.is_chance, quoted)
    }
  } by {
    prove every word in quoted.start..quoted.end {
      any each in matches { each.place.has(word) and search.is_origin_of(origin, each) }
    }

    if unfound.has(origin) {
      prove fill(quoted, places_of(unfound, origin), places_of(found, origin))
    }
  }
}
