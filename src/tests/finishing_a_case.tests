// What rulings of all kinds do together: they finish a case, and settle only what they name.
import random
import /src/case_file { Finding, Quote, Ruling }
import /src/production { cleared_documents }
import /src/proposals { Disclosure }
import /src/screening { screen }
import ./support/answers { expect_log }
import ./support/random_cases { random_case }
import ./support/random_rulings { by_kim, finished, mixed_cases_with_rulings, with_random_rulings }
import ./support/samples { case_of, confirming, mail, on, quote, quoting, ruled, ruling, weak }

test "rulings of each kind complete the log" {
  file = case_of(
    [
      mail("m1", "lee", "ann", weak, :legal_advice),
      mail("m2", "ann", "bob", "Hold the budget. {weak}"),
      on("2025-03-05", mail("m3", "bob", "sam", weak)),
      on("2025-03-06", mail("m4", "ann", "bob", "Lee says we cannot win.")),
      on("2025-03-07", mail("m5", "ann", "lee", "Can we sue the agent?", none)),
    ],
    [quoting("m2", "m3", weak), Quote { ..quote("m1", "m4"), reworded: "we cannot win" }],
  )
  rulings = [
    confirming("m2", "m1"),
    confirming("m4", "m1"),
    ruling(:no_waiver, "m3"),
    ruling(:advice_request, "m5"),
  ]
  expect_log(ruled(file, rulings), [
    `m1,,2025-03-04,Lee Chen (counsel),Ann Roy (client),,,withheld,Confidential legal advice,`,
    `m2,,2025-03-04,Ann Roy (client),Bob Day (client),,,redacted,Confidential legal advice quoted from m1,`,
    `m3,,2025-03-05,Bob Day (client),Sam Vale (outsider),,,withheld,Confidential legal advice quoted from m1,`,
    `m4,,2025-03-06,Ann Roy (client),Bob Day (client),,,redacted,Confidential legal advice quoted from m1,`,
    `m5,,2025-03-07,Ann Roy (client),Lee Chen (counsel),,,withheld,Confidential request for legal advice,`,
  ])
}

test "to answer each concern in turn finishes any case" (seed: u64) {
  for file in mixed_cases_with_rulings(seed, [:coincidence]) {
    expect screen(finished(file)).count(:review) == 0
  }
}

test "a ruling that finds nothing to settle changes nothing" (seed: u64) {
  for given in mixed_cases_with_rulings(seed, Finding.all) {
    var file = copy given
    file.messages.push(mail("idle", "sam", "sam", "Nothing else has this wording"))
    expected = screen(file).proposals()
    file.rulings += [
      by_kim(:not_privileged, "idle"),
      by_kim(:no_waiver, "idle"),
      Ruling { ..by_kim(:copy, "idle"), source: file.messages[0].id },
      Ruling { ..by_kim(:coincidence, "idle"), document: none, passage: "has this wording" },
    ]
    expect screen(file).proposals() == expected
  }
}

test "no ruling on other mail lets advice out, or hides a disclosure of it" (seed: u64) {
  var file = with_random_rulings(seed, random_case(seed)), rng = random.new(seed +% 2)
  secret = "secret advice, never to be shown"
  for edit message in file.messages {
    if rng.below(2) == 0 { message.body += "\n> {secret}" }
    if rng.below(3) == 0 { file.quotes.push(quote("advice", message.id)) }
  }

  file.messages.push(on("2025-01-01", mail("advice", "lee", "ann", secret, :legal_advice)))
  for cleared in cleared_documents(screen(file)) { expect not cleared.body.contains("secret") }

  file.messages += [mail("excused", "ann", "sam", secret), mail("leak", "ann", "sam", secret)]
  file.rulings.push(by_kim(:no_waiver, "excused"))
  for screened in screen(file).documents.filter(each => each.document.body.contains("secret")) {
    expect screened.proposal.concerns.any(concern => concern is :possible_waiver(_))
    expect not screened.proposal.concerns.any(concern => {
      concern is :possible_waiver(Disclosure { disclosed_in: "excused", .. })
    })
  }
}
