import ./tests/support/samples { day }

fn term(standing: Standing, first: Str, last: Str) -> Term {
  Term { standing, first_day: day(first), last_day: day(last) }
}

fn person(id: Str, standing: Standing) -> Participant { Participant { id, name: id, standing } }

test "a role includes its first and last days, and no others" {
  terms = [term(:counsel, "2025-03-01", "2025-06-30")]
  expect standing_on(terms, day("2025-02-28")) == :outsider
  expect standing_on(terms, day("2025-03-01")) == :counsel
  expect standing_on(terms, day("2025-06-30")) == :counsel
  expect standing_on(terms, day("2025-07-01")) == :outsider
}

test "a role with no last day never ends" {
  terms = [Term { standing: :client, first_day: day("2025-03-01") }]
  expect standing_on(terms, day("9999-12-31")) == :client
}

test "roles may be in any order, with gaps between them" {
  terms = [term(:client, "2025-09-01", "2025-12-31"), term(:counsel, "2025-01-01", "2025-06-30")]
  expect standing_on(terms, day("2025-04-01")) == :counsel
  expect standing_on(terms, day("2025-08-01")) == :outsider
  expect standing_on(terms, day("2025-10-01")) == :client
  expect standing_on([], day("2025-10-01")) == :outsider
}

test "of two roles on one day, an outsider's wins, and then counsel's" {
  order: List<Standing> = [:outsider, :counsel, :client, :confidant]
  first = each(0..4)
  second = each(0..4)
  terms = [first, second].map(at => term(order[at], "2025-01-01", "2025-12-31"))
  expect standing_on(terms, day("2025-04-01")) == order[min(first, second)]
}

test "outsiders are found on every line of a message, and named once" {
  audience = Audience {
    from: person("sam", :outsider),
    to: [person("ann", :client)],
    cc: [person("sam", :outsider), person("lee", :counsel)],
    bcc: [person("kit", :outsider)],
  }

  expect audience.outsiders() == ["sam", "kit"]
  expect audience.has(:counsel) and not audience.has_directly(:counsel)
}
