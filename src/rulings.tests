import ./evidence { Evidence }
import ./screening { screen }
import ./tests/support/samples { case_of, day, mail, ruled, ruling, ruling_on, weak }

fn check(take last: Ruling) {
  file = case_of([mail("m1", "lee", "ann", "Do not sign."), mail("m2", "ann", "bob", "Hi")])
  _ = Evidence.of(ruled(file, [ruling(:no_waiver, "m1"), last]))
}

test "each finding takes just its own fields" {
  finding = each(Finding.all)
  given = Ruling {
    ..ruling(finding, "m1"),
    document: each(none, "m1"),
    passage: each(none, "not sign"),
    source: each(none, "m2"),
  }

  is_right = match (finding, given.document, given.passage, given.source) {
    (:legal_advice | :advice_request | :not_privileged, some(_), _, none) => true
    (:copy, some(_), none, some(_)) => true
    (:coincidence, _, some(_), none) => true
    (:no_waiver, some(_), none, none) => true
    else => false
  }

  if is_right {
    check(given)
  } else {
    expect check(given) fails :ruling_lacks_field(2, _) | :ruling_has_extra_field(2, _)
  }
}

test "a ruling has to be by someone who is counsel on its own date" {
  by_gil = Ruling { ..ruling(:not_privileged, "m1"), by: "gil" }
  check(Ruling { ..by_gil, date: day("2025-07-01") })
  expect check(Ruling { ..by_gil, date: day("2025-06-30") }) fails :ruling_not_by_counsel(2, "gil")
  expect check(Ruling { ..by_gil, by: each("ann", "pat", "sam") }) fails :ruling_not_by_counsel(
    2,
    _,
  )
  expect check(Ruling { ..by_gil, by: "le" }) fails :unknown_lawyer(2)
}

test "a ruling's passage has to be in its document, if it names one" {
  passage = each("Hi", "sign not", "unheard", "...")
  finding: Finding = each(:legal_advice, :not_privileged, :coincidence)
  expect check(ruling_on(finding, "m1", passage)) fails :ruling_not_found(2, "m1")
  check(Ruling { ..ruling_on(:coincidence, "m1", passage), document: none })
}

test "a ruling is refused once its lawyer's role has ended" {
  var file = case_of([mail("m1", "lee", "ann", weak, :legal_advice)])
  file.people[0].roles[0].until = day("2025-12-31")
  rulings = [
    Ruling { ..ruling(:legal_advice, "m1"), date: day("2025-12-31") },
    Ruling { ..ruling(:not_privileged, "m1"), date: day("2026-01-01") },
  ]
  expect screen(ruled(file, rulings)) fails :ruling_not_by_counsel(2, "lee")
}
