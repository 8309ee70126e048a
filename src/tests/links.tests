// Advice is followed along the links that say who quoted whom.
import /src/case_file { Quote }
import /src/proposals { Basis }
import /src/screening { screen }
import ./support/answers { actions, concerns, copy_of, covered_bodies }
import ./support/samples { case_of, mail, quote, with_tag }

test "advice is followed through quotations of quotations, whatever their order in the file" {
  file = case_of(
    [
      mail("m3", "bob", "ann", "Agreed.\n> FYI\n>> Do not\n>> sign it."),
      mail("m2", "ann", "bob", "FYI\n> Do not sign it."),
      mail("m1", "lee", "ann", "Do not sign it.", :legal_advice),
    ],
    [quote("m2", "m3"), quote("m1", "m2")],
  )
  expect actions(file) == [:redact, :redact, :withhold]
  expect covered_bodies(file)[0] == "Agreed.\n> FYI\n>> [REDACTED]"
  expect screen(file).proposals()[0].grounds == [Basis { ground: :legal_advice, source: "m1" }]
}

test "only the protected part of a quotation is covered" {
  file = case_of(
    [
      with_tag(
        mail("m1", "lee", "ann", "Lunch is at noon. Settle now."),
        :legal_advice,
        "Settle now",
      ),
      mail("m2", "ann", "bob", "> at noon. Settle"),
      mail("m3", "ann", "sam", "> Lunch is at noon."),
    ],
    [
      Quote { ..quote("m1", "m2"), passage: "at noon. Settle" },
      Quote { ..quote("m1", "m3"), passage: "Lunch is at noon." },
    ],
  )
  expect actions(file) == [:redact, :redact, :produce]
  expect covered_bodies(file)[1] == "> at noon. [REDACTED]"
}

test "a forward that adds nothing is withheld, however it's tagged" {
  forward = mail("m2", "ann", "bob", "> Do not sign.", each(:business, :legal_advice, none))
  file =
    case_of([mail("m1", "lee", "ann", "Do not sign.", :legal_advice), forward], [quote("m1", "m2")])
  expect actions(file) == [:withhold, :withhold]
}

test "an ordinary email isn't protected by being forwarded to a lawyer" {
  file = case_of(
    [
      mail("m1", "sam", "ann", "Pay by Friday."),
      mail("m2", "ann", "lee", "Must we?\n> Pay by Friday.", :advice_request),
    ],
    [quote("m1", "m2")],
  )
  expect actions(file) == [:produce, :redact]
  expect covered_bodies(file)[1] == "[REDACTED]\n> Pay by Friday."
}

test "a lawyer's own words stay covered when they repeat the quoted ones" {
  file = case_of(
    [
      mail("m1", "bob", "ann", "Sign the lease."),
      mail("m2", "lee", "ann", "Do not sign the lease.\n> Sign the lease.", :legal_advice),
    ],
    [quote("m1", "m2")],
  )
  expect actions(file) == [:produce, :withhold]
}

test "a reworded quotation is sent for review, and so is a quotation of that" {
  file = case_of(
    [
      mail("m1", "lee", "ann", "Do not sign.", :legal_advice),
      mail("m2", "ann", "bob", "Hi. Lee says to hold off."),
      mail("m3", "bob", "ann", "Why? > hold off"),
    ],
    [
      Quote { ..quote("m1", "m2"), reworded: "Lee says to hold off" },
      Quote { ..quote("m2", "m3"), passage: "hold off" },
    ],
  )
  expect actions(file) == [:withhold, :review, :review]
  expect concerns(file)[2] == [copy_of("m1")]
  expect covered_bodies(file)[1] == "Hi. [REDACTED]"
}

test "a quotation of text that's in doubt waits for the same ruling" {
  file = case_of(
    [
      mail("m1", "lee", "ann", "Do not sign.", none),
      mail("m2", "ann", "bob", "FYI > Do not sign."),
    ],
    [quote("m1", "m2")],
  )
  expect actions(file) == [:review, :review]
  expect concerns(file)[1] == [copy_of("m1")]
}

test "links and pasting are followed in any mix" {
  file = case_of(
    [
      mail("m1", "lee", "ann", "Settle now.", :legal_advice),
      mail("m2", "ann", "bob", "Lee: settle now"),
      mail("m3", "bob", "ann", "So we pay up?"),
      mail("m4", "bob", "dan", "Dan, we pay up."),
    ],
    [Quote { ..quote("m2", "m3"), passage: "settle now", reworded: "we pay up" }],
  )
  expect actions(file) == [:withhold, :review, :review, :review]
  expect concerns(file)[3] == [copy_of("m1")]
}
