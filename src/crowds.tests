import random

const origin_sets: List<List<Size>> = [
  [0, 1],
  [1, 2],
  [0, 3, 4],
  [0, 1, 2, 3, 5],
  [0, 1, 2, 3, 4, 5, 6, 7, 8, 9, 10, 11],
  [0, 1, 2, 3, 4, 5, 6, 7, 8, 9, 10, 11, 12],
]

fn place_at(start: Size, number: Size) -> CrowdedPlace {
  CrowdedPlace {
    label: :part(number),
    words: Span { start, end: start + 1 + number % 2 },
    origins: origin_sets[number],
    is_unfound: number != 4,
  }
}

// Returns each run of the origin's own places that may give a piece.
fn patterns_of(origin: Size, places: [CrowdedPlace]) -> List<Pattern> {
  own = places.filter(place => place.origins.has(origin))
  merged(own.map(place => place.words))
    .map(run => own.filter(place => run.start <= place.words.start < run.end))
    .filter(group => group.any(place => place.is_unfound))
    .map(group => group.map(place => (place.label, place.words.start - group[0].words.start)))
}

test "an origin is left out only if it's been looked at with the same places, and no others" (
  seed: u64,
) {
  var rng = random.new(seed), crowds = Crowds.new(), seen = Set<(Size, Pattern)>()
  for _ in 0..40 {
    places = List
      .filled_by(1 + rng.below(4), _ => place_at(rng.below(5), rng.below(origin_sets.size)))
      .sorted_by(place => place.words.start)
    apart = Set.of(List.filled_by(rng.below(3), _ => Size(rng.below(13))))
    waiting = crowds.take_waiting(places, apart)
    for origin in 0..13 {
      if apart.has(origin) { continue }
      for pattern in patterns_of(origin, places) {
        if waiting.has(origin) { seen.add((origin, pattern)) }
        expect seen.has((origin, pattern))
      }
    }
  }
}

test "a crowd isn't looked at again, wherever its place is and whichever rarer one is beside it" {
  var crowds = Crowds.new()
  expect crowds.take_waiting([place_at(0, 5)], Set.of([7])).size == 13
  expect crowds.take_waiting([place_at(9, 5), place_at(10, 0)], Set()) == Set.of([0, 1, 7])
  expect crowds.take_waiting([place_at(4, 5), place_at(5, 0)], Set()).is_empty()
}
