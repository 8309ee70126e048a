// What coincidence rulings change in the rule for pieces. A case with none needs nothing here.
//
// - A match that's ruled a coincidence is no copy, and gives no piece.
// - Words that are a copy for another reason still are, so a link may bring a match from where it
//   counts to where it's ruled out, and it still counts there.
// - A ruling may set aside part of a short piece, so the piece needs a phrase of its own even where
//   shorter ones would find all of it.
import ./among { has_sorted }
import ./coincidences { is_ignored }
import ./excerpts { Excerpt }
import ./phrases { Match, is_short_piece }
import ./search { Search }
import ./words { Span, is_marked, merged, one_run_if_filled, overlapping }

pub data Matches { counted: List<Match>, ignored: List<Match> }

// Whether these are matches in the context, and leave out none that isn't ruled a coincidence.
pub spec fn are_counted(search: Search, matches: [Match], context: Span) -> Bool {
  (every each in matches {
    each.place.is_inside(context)
      and search.book.number_at(search.corpus.keys, each.place) == each.number
  })
    and every place: Span {
      if place.is_inside(context)
          and search.book.number_at(search.corpus.keys, place) is not none
          and not place.is_all_marked(search.is_chance) {
        any each in matches { each.place == place }
      }
    }
}

// `brought` has the matches that count here though they're ruled a coincidence.
pub fn matches_in(search: Search, context: Span, brought: Set<Span>) -> Matches {
  claim are_counted(search, result.counted, context)
  claim search.has_coincidences or result.ignored.is_empty()

  all = search.book.matches(search.corpus.keys, context)
  if not search.has_coincidences { return Matches { counted: all, ignored: [] } }

  Matches {
    counted: all.filter(each => counts(search, each.place, brought)),
    ignored: all.filter(each => not counts(search, each.place, brought)),
  }
}

fn counts(search: Search, place: Span, brought: Set<Span>) -> Bool {
  not is_ignored(place, search.is_chance) or brought.has(place)
}

// Returns whether a ruling names any word at either end of the link.
pub fn is_near_chance(search: Search, excerpt: Excerpt) -> Bool {
  search.has_coincidences
    and (excerpt.originals + excerpt.copies).any(place => has_chance(search, place))
}

fn has_chance(search: Search, words: Span) -> Bool {
  search.is_chance[words.start..words.end].has(true)
}

// Returns the matches in the copies that would be ignored there, though they count in an original.
pub fn matches_brought_by(search: Search, excerpt: Excerpt, brought: Set<Span>) -> List<Span> {
  if not excerpt.copies.any(place => has_chance(search, place)) { return [] }

  var counted = Set<Span>()
  for original in excerpt.originals {
    for each in search.book.matches(search.corpus.keys, original) {
      if counts(search, each.place, brought) {
        counted.add(each.place.counted_from(original.start))
      }
    }
  }

  excerpt.copies
    .flat_map(place => counted.map(words => words.shifted(place.start)))
    .filter(place => is_ignored(place, search.is_chance))
}

// Returns the runs of the ignored matches that lie in words that are a copy anyway. Those `copies`
// have to be in order, and apart.
pub fn vouched_for(ignored: [Span], copies: [Span]) -> List<Span> {
  claim if ignored.is_empty() { result.is_empty() }

  if ignored.is_empty() { return [] }

  merged(ignored.filter(place => {
    met = overlapping(copies, place)
    copies[met.start..met.end].any(run => run.start <= place.start and place.end <= run.end)
  }))
}

// Whether the match is just a part of some short quoted words that matches fill, in a case that has
// coincidences.
pub spec fn is_part_of_piece(search: Search, each: Match, quoted: Span, matches: [Match]) -> Bool {
  search.has_coincidences
    and is_short_piece(quoted, search.rules)
    and each.place.is_inside(quoted)
    and each.place.meets(quoted)
    and each.place != quoted
    and every word in quoted.start..quoted.end {
      any other in matches { other.place.has(word) and other.place.is_inside(quoted) }
    }
}

// Returns, for each match, whether it's short and meets another that is, inside the quoted words.
pub fn find_joined(search: Search, quoted: Span, matches: [Match]) -> List<Bool> {
  claim result.size == matches.size
  claim every at, each in matches {
    if is_part_of_piece(search, each, quoted, matches) { result[at] }
  }

  if not search.has_coincidences { return List.filled(matches.size, false) }

  short = matches.map(each => each.place).filter(place => {
    quoted.start <= place.start
      and place.end <= quoted.end
      and place.size() < search.rules.copy_words
  })

  runs = merged(short)
  proof one_run_if_filled(quoted, short, runs)
  joined = Set.of(short).difference(Set.of(runs))
  matches.map(each => joined.has(each.place))
}

// Shorter phrases that make up a short piece find all of it, unless a ruling sets one of them
// aside.
pub fn needs_own_phrase(search: Search, origin: Size, words: Span) -> Bool {
  claim result
    or not search.has_coincidences
    or words.size() >= search.rules.copy_words
    or search.finds(origin, search.corpus.keys, words)

  if not search.has_coincidences or words.size() >= search.rules.copy_words { return false }

  number = search.book.numbers.get(search.corpus.keys_in(words)) else return true
  not has_sorted(search.origins_by_phrase[number], origin)
}
