// The shortcut for a crowd: thousands of origins that all have some wording in common. The end of a
// "wrote:" line and the greeting after it may be in every thread of a case.
//
// The pieces that a link makes of an origin depend only on the places of that origin that meet each
// other. So once it's been looked at among some places, it gives nothing new where they come again.
import ./among { Among, Scope }
import ./chance_matches { find_joined }
import ./lineage { Lineage }
import ./phrases { is_short_piece }
import ./pieces { Quoted, most_scrap_words }
import ./search { Search }
import ./words { Span, merged, overlapping }

// The number of a straddle's part, or of a phrase in the book.
type Label = part(Size) | phrase(Size)

// A place that's a copy of each of its origins. Places that meet can only give a piece if one of
// them `is_unfound`, as a part is, since no phrase would find it by itself.
data CrowdedPlace { label: Label, words: Span, origins: [Size], is_unfound: Bool }

// Places that meet, and how far each is from the first.
type Pattern = List<(Label, Int)>

// For each pattern, the origins that haven't yet been looked at with just those places.
pub type Crowds { waiting: Map<Pattern, Set<Size>> }

pub fn Crowds.new() -> Crowds { Crowds { waiting: Map() } }

// Returns none if there's no crowd to leave out, or if all of it has to be looked at.
//
// An origin that has more here than the crowd's places is `apart`, and is always looked at. Only
// those have anything to carry, since the target has the crowd's parts and phrases for itself.
pub fn Crowds.scope_of(edit self, search: Search, quoted: Quoted, edit lineage: Lineage) -> Scope? {
  claim result is none or not is_short_piece(quoted.words, search.rules)

  if quoted.parts.is_empty() and not search.has_coincidences { return none }

  // A ruling may set the target's own matches aside, and then the crowd's have to be carried.
  if quoted.is_near_chance { return none }

  // All of a short quotation may be a piece, though the same words are a scrap in a longer one.
  size = quoted.words.size()
  if size < search.rules.copy_words or size <= most_scrap_words { return none }

  var apart = Set.of(quoted.stretches.map(each => each.origin)), crowded = List<CrowdedPlace>()
  for (place, phrase) in places_in(search, quoted) {
    if place.origins is [origin] {
      apart.add(origin)
    } else if quoted.words.start <= phrase.start and phrase.end <= quoted.words.end {
      crowded.push(place)
    } else {
      return none  // The link cuts one of the crowd's phrases, so the target doesn't have it.
    }
  }

  if not crowded.any(place => place.is_unfound) { return none }

  // What's a scrap of the others is a piece of an origin that it's linked from.
  short = crowded.map(place => place.words).filter(words => words.size() <= most_scrap_words)
  apart.extend(lineage.origins_in(short))
  waiting = @take_waiting(crowded.sorted_by(place => place.words.start), apart)
  Scope { looked_at: Among.of(waiting.union(apart).keys()), carried: Among.of(apart.keys()) }
}

// Returns each part and phrase that meets the quoted words, and the place of its whole phrase.
fn places_in(search: Search, quoted: Quoted) -> List<(CrowdedPlace, Span)> {
  var places = List<(CrowdedPlace, Span)>()
  for each in quoted.parts {
    label: Label = :part(each.number)
    origins = each.part.origins[..]
    places.push(
      (CrowdedPlace { label, words: each.words(), origins, is_unfound: true }, each.phrase)
    )
  }

  matches = search.book.matches(search.corpus.keys, quoted.context)
  is_joined = find_joined(search, quoted.words, matches)
  for at, each in matches {
    words = each.place
    if words.end <= quoted.words.start or quoted.words.end <= words.start { continue }
    label: Label = :phrase(each.number)
    origins = search.origins_by_phrase[each.number][..]
    places.push((CrowdedPlace { label, words, origins, is_unfound: is_joined[at] }, words))
  }

  places
}

// Returns the origins that may have something new to give, which the caller has to look at. The
// places are in order. The origins that are `apart` have others too, so this time doesn't count.
fn Crowds.take_waiting(edit self, places: [CrowdedPlace], apart: Set<Size>) -> Set<Size> {
  runs = merged(places.map(place => place.words))
  var origins = Set<Size>()
  for group in places.chunks_by(place => overlapping(runs, place.words).start) {
    if not group.any(place => place.is_unfound) { continue }
    pattern = group.map(place => (place.label, place.words.start - group[0].words.start))
    waiting = @waiting.get(pattern) else @waiting_at_first(group, apart)
    origins.add_all(waiting)
    @waiting[pattern] = waiting.filter(origin => apart.has(origin))
  }

  origins
}

// A pattern is mostly new for its rarest places, such as the one with the time of day. Without
// those it may have been met before.
fn Crowds.waiting_at_first(edit self, group: [CrowdedPlace], apart: Set<Size>) -> Set<Size> {
  fewest = group.map(place => place.origins.size).min() else panic("a group has a place")
  var origins = Set<Size>(), common = List<CrowdedPlace>()
  for place in group {
    if place.origins.size > 2 * fewest { common.push(place) } else { origins.extend(place.origins) }
  }

  origins.union(@take_waiting(common, apart.union(origins)))
}
