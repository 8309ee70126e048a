// Saves looking at thousands of origins for each link, where they all have some wording in common.
// The end of a "wrote:" line and the greeting after it may be in every thread of a case.
//
// The pieces that a link makes of an origin depend only on the places of that origin that meet each
// other. So once it's been looked at among some places, it gives nothing new where they come again.
import ./words { Span, merged, overlapping }

// The number of a straddle's part, or of a phrase in the book.
pub type Label = part(Size) | phrase(Size)

// A place that's a copy of each of its origins. Places that meet can only give a piece if one of
// them `is_unfound`, as a part is, since no phrase would find it by itself.
pub data CrowdedPlace { label: Label, words: Span, origins: [Size], is_unfound: Bool }

// Places that meet, and how far each is from the first.
type Pattern = List<(Label, Int)>

// For each pattern, the origins that haven't yet been looked at with just those places.
pub type Crowds { waiting: Map<Pattern, Set<Size>> }

pub fn Crowds.new() -> Crowds { Crowds { waiting: Map() } }

// Returns the origins that may have something new to give, which the caller has to look at. The
// places are in order. The origins that are `apart` have others too, so this time doesn't count.
pub fn Crowds.take_waiting(edit self, places: [CrowdedPlace], apart: Set<Size>) -> Set<Size> {
  runs = merged(places.map(place => place.words))
  var origins = Set<Size>()
  for group in places.chunks_by(place => overlapping(runs, place.words).start) {
    if not group.any(place => place.is_unfound) { continue }
    pattern = group.map(place => (place.label, place.words.start - group[0].words.start))
    waiting = @waiting.get(pattern) else @waiting_at_first(group, apart)
    origins.add_all(waiting)
    @waiting[pattern] = waiting.filter(origin => apart.has(origin))
  }

  origins
}

// A pattern is mostly new for its rarest places, such as the one with the time of day. Without
// those it may have been met before.
fn Crowds.waiting_at_first(edit self, group: [CrowdedPlace], apart: Set<Size>) -> Set<Size> {
  fewest = group.map(place => place.origins.size).min() else panic("a group has a place")
  var origins = Set<Size>(), common = List<CrowdedPlace>()
  for place in group {
    if place.origins.size > 2 * fewest { common.push(place) } else { origins.extend(place.origins) }
  }

  origins.union(@take_waiting(common, apart.union(origins)))
}
