// What a search finds, in the terms that claims use.
part of search

pub spec fn Search.seeks(self, origin: Size, phrase: [WordKey]) -> Bool {
  @book.numbers.get(phrase) is some(number)
    and number < @origins_by_phrase.size
    and @origins_by_phrase[number].has(origin)
}

pub spec fn Search.seeks_all_of(self, before: Search) -> Bool {
  every origin: Size {
    every phrase: [WordKey] {
      if before.seeks(origin, phrase) { @seeks(origin, phrase) }
    }
  }
}

pub spec fn Search.seeks_runs_of(self, stretch: Stretch, keys: [WordKey], rules: Rules) -> Bool {
  every run: Span {
    if is_telltale(run, stretch.words, keys, rules) {
      @seeks(stretch.origin, keys[run.start..run.end])
    }
  }
}

pub spec fn Search.is_origin_of(self, origin: Size, each: Match) -> Bool {
  each.number < @origins_by_phrase.size and @origins_by_phrase[each.number].has(origin)
}

// Whether one of the origin's phrases is at this place in the text.
pub spec fn Search.finds(self, origin: Size, text: [WordKey], place: Span) -> Bool {
  place.end <= text.size and @seeks(origin, text[place.start..place.end])
}

pub spec fn Search.finds_word(self, origin: Size, word: Int) -> Bool {
  any document in @corpus.documents {
    any place: Span {
      place.has(word)
        and document.holds(place)
        and @finds(origin, @corpus.keys, place)
        and not place.is_all_marked(@is_chance)
    }
  }
}

// Whether each of the words is in a phrase of the origin's that lies inside `bounds`, and isn't
// ruled a coincidence.
pub spec fn Search.covers(
  self,
  origin: Size,
  text: [WordKey],
  is_chance: [Bool],
  words: Span,
  bounds: Span,
) -> Bool {
  every word in words.start..words.end { @covers_word(origin, text, is_chance, word, bounds) }
}

pub spec fn Search.covers_word(
  self,
  origin: Size,
  text: [WordKey],
  is_chance: [Bool],
  word: Int,
  bounds: Span,
) -> Bool {
  any place: Span {
    place.has(word)
      and place.is_inside(bounds)
      and @finds(origin, text, place)
      and not place.is_all_marked(is_chance)
  }
}

// Whether the words are one of the origin's phrases. Several will do if none can be set aside.
pub spec fn Search.finds_whole(
  self,
  origin: Size,
  text: [WordKey],
  is_chance: [Bool],
  words: Span,
) -> Bool {
  @finds(origin, text, words)
    or (not @has_coincidences and @covers(origin, text, is_chance, words, words))
}

// Whether a short stretch that's all found where it stands would be found by itself too.
pub spec fn Search.finds_alone(self, words: Span) -> Bool {
  if is_short_piece(words, @rules) {
    every origin: Size {
      if every word in words.start..words.end { @finds_word(origin, word) } {
        @finds_whole(origin, @corpus.keys, @is_chance, words)
      }
    }
  }
}

// Whether the words around a short stretch make no difference to finding all of it.
pub spec fn Search.is_settled(
  self,
  text: [WordKey],
  is_chance: [Bool],
  words: Span,
  context: Span,
) -> Bool {
  if is_short_piece(words, @rules) {
    every origin: Size {
      if @covers(origin, text, is_chance, words, context) {
        @finds_whole(origin, text, is_chance, words)
      }
    }
  }
}

pub spec fn Search.is_context(self, context: Span, source: Size, quoted: Span) -> Bool {
  source < @corpus.documents.size
    and if @corpus.documents[source].holds(quoted) {
      quoted.is_inside(context) and context.end <= @corpus.keys.size and every place: Span {
        if @corpus.documents[source].holds(place)
            and place.meets(quoted)
            and place.size() <= @book.longest_size {
          place.is_inside(context)
        }
      }
    }
}

pub proof fn context_is_enough(search: Search, source: Size, quoted: Span, context: Span) {
  require search.is_context(context, source, quoted), search.corpus.documents[source].holds(quoted)
  claim if search.is_settled(search.corpus.keys, search.is_chance, quoted, context) {
    search.finds_alone(quoted)
  }
}

// The same words are found in the same way, wherever they are.
pub proof fn covers_alike(
  search: Search,
  origin: Size,
  text: [WordKey],
  is_chance: [Bool],
  words: Span,
  bounds: Span,
  other: [WordKey],
  is_other_chance: [Bool],
  other_words: Span,
  other_bounds: Span,
) {
  require bounds.end <= text.size, other_bounds.end <= other.size
  require text[bounds.start..bounds.end] == other[other_bounds.start..other_bounds.end]
  require words.start - bounds.start == other_words.start - other_bounds.start,
    words.size() == other_words.size()
  require every at in bounds.start..bounds.end {
    is_marked(is_chance, at) == is_marked(is_other_chance, at + other_bounds.start - bounds.start)
  }

  claim if search.covers(origin, text, is_chance, words, bounds) {
    search.covers(origin, other, is_other_chance, other_words, other_bounds)
  }

  shift = other_bounds.start - bounds.start
  prove every word in other_words.start..other_words.end {
    if search.covers_word(origin, text, is_chance, word - shift, bounds) {
      search.covers_word(origin, other, is_other_chance, word, other_bounds)
    }
  } by {
    prove every place: Span {
      if place.has(word - shift)
          and place.is_inside(bounds)
          and search.finds(origin, text, place)
          and not place.is_all_marked(is_chance) {
        search.covers_word(origin, other, is_other_chance, word, other_bounds)
      }
    } by {
      moved = Span { start: place.start + shift, end: place.end + shift }
      prove text[place.start..place.end] == other[moved.start..moved.end]
      prove search.finds(origin, other, moved)
      prove not moved.is_all_marked(is_other_chance)
    }
  }
}
