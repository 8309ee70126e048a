import random

const origin_sets: List<List<Size>> = [
  [0, 1],
  [1, 2],
  [0, 3, 4],
  [0, 1, 2, 3, 5],
  [0, 1, 2, 3, 4, 5, 6, 7, 8, 9, 10, 11],
  [0, 1, 2, 3, 4, 5, 6, 7, 8, 9, 10, 11, 12],
]

fn clue_at(start: Size, number: Size) -> Clue {
  Clue {
    label: :share(number),
    words: Span { start, end: start + 1 + number % 2 },
    origins: origin_sets[number],
    is_unfound: number != 4,
  }
}

// Returns each run of the origin's own clues that may give a piece.
fn patterns_of(origin: Size, clues: [Clue]) -> List<Pattern> {
  own = clues.filter(clue => clue.origins.has(origin))
  merged(own.map(clue => clue.words))
    .map(run => own.filter(clue => run.start <= clue.words.start < run.end))
    .filter(group => group.any(clue => clue.is_unfound))
    .map(group => group.map(clue => (clue.label, clue.words.start - group[0].words.start)))
}

test "an origin is left out only if it's been looked at with the same clues, and no others" (
  seed: u64,
) {
  var rng = random.new(seed), crowds = Crowds.new(), seen = Set<(Size, Pattern)>()
  for _ in 0..40 {
    clues = List
      .filled_by(1 + rng.below(4), _ => clue_at(rng.below(5), rng.below(origin_sets.size)))
      .sorted_by(clue => clue.words.start)
    apart = Set.of(List.filled_by(rng.below(3), _ => Size(rng.below(13))))
    waiting = crowds.take_waiting(clues, apart)
    for origin in 0..13 {
      if apart.has(origin) { continue }
      for pattern in patterns_of(origin, clues) {
        if waiting.has(origin) { seen.add((origin, pattern)) }
        expect seen.has((origin, pattern))
      }
    }
  }
}

test "a crowd isn't looked at again, wherever its clue is and whichever rarer one is beside it" {
  var crowds = Crowds.new()
  expect crowds.take_waiting([clue_at(0, 5)], Set.of([7])).size == 13
  expect crowds.take_waiting([clue_at(9, 5), clue_at(10, 0)], Set()) == Set.of([0, 1, 7])
  expect crowds.take_waiting([clue_at(4, 5), clue_at(5, 0)], Set()).is_empty()
}
