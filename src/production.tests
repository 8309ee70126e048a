import ./case_file { Message }
import ./tests/support/samples { case_of, mail, quote }
import ./screening { screen }

test "cleared documents go out with their subjects and bodies covered, and no others do" {
  file = case_of(
    [
      mail("m1", "lee", "ann", "Settle now.", :legal_advice),
      Message { ..mail("m2", "ann", "bob", "Oh dear.\n> Settle now."), subject: "Fwd: Settle now" },
      Message { ..mail("m3", "ann", "bob", "Sales are up."), subject: "Q3" },
      mail("m4", "lee", "bob", "Call me.", :unsure),
    ],
    [quote("m1", "m2")],
  )
  expect cleared_documents(screen(file)) == [
    Cleared { id: "m2", title: "Fwd: [REDACTED]", body: "Oh dear.\n> [REDACTED]" },
    Cleared { id: "m3", title: "Q3", body: "Sales are up." },
  ]
}
