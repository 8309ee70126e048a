// Only cleared documents go out, and no advice goes with them.
import random
import /src/case_file { Message }
import /src/privilege_log { entries, to_csv }
import /src/production { Cleared, cleared_documents }
import /src/screening { screen }
import ./support/answers { printed_production }
import ./support/random_cases { random_case }
import ./support/samples { case_of, mail, on, quote }

test "cleared documents go out with their subjects and bodies covered, and no others do" {
  file = case_of(
    [
      mail("m1", "lee", "ann", "Settle now.", :legal_advice),
      Message { ..mail("m2", "ann", "bob", "Oh dear.\n> Settle now."), subject: "Fwd: Settle now" },
      Message { ..mail("m3", "ann", "bob", "Sales are up."), subject: "Q3" },
      mail("m4", "lee", "bob", "Call me.", :unsure),
    ],
    [quote("m1", "m2")],
  )
  expect cleared_documents(screen(file)) == [
    Cleared { id: "m2", title: "Fwd: [REDACTED]", body: "Oh dear.\n> [REDACTED]" },
    Cleared { id: "m3", title: "Q3", body: "Sales are up." },
  ]
}

test "advice never goes out, wherever it's put, with a link or without" (seed: u64) {
  var file = random_case(seed), rng = random.new(seed +% 1)
  secret = "secret advice, never to be shown"
  for edit message in file.messages {
    if rng.below(2) == 0 { message.body += "\n> {secret.upper_ascii()}" }
    if rng.below(4) == 0 { message.subject += " {secret}" }
    if rng.below(3) == 0 { file.quotes.push(quote("advice", message.id)) }
    for edit attachment in message.attachments {
      if rng.below(2) == 0 { attachment.text += " ({secret})" }
      if rng.below(4) == 0 { attachment.name += " {secret.replace(" ", "_")}.pdf" }
      if rng.below(3) == 0 { file.quotes.push(quote("advice", attachment.id)) }
    }
  }

  file.messages.push(on("2025-01-01", mail("advice", "lee", "ann", secret, :legal_advice)))
  screening = screen(file)
  handed_over = cleared_documents(screening).map(each => "{each.title} {each.body}")
    + [to_csv(entries(screening))]
  for text in handed_over {
    expect not ["secret", "never", "shown"].any(word => text.lower_ascii().contains(word))
  }
}

test "a copy is covered whatever its case and punctuation, and the text around it is left alone" {
  advice = "Café Müller’s notice came too late, so refuse the increase."
  forward = "Grüße!\n> CAFÉ MÜLLER'S NOTICE came too late;\n> so refuse the increase\nBis später"
  var file = case_of(
    [
      mail("m1", "lee", "ann", advice, :legal_advice),
      mail("m2", "ann", "bob", "I hear their notice came too late, so we wait."),
      mail("m3", "ann", "bob", "The notice came too late for the post."),
      mail("m4", "ann", "bob", forward),
    ],
    [quote("m1", "m4")],
  )
  file.rules.copy_words = 5
  expect printed_production(file) == [
    `{"id":"m3","title":"","body":"The notice came too late for the post."}`,
    `{"id":"m4","title":"","body":"Grüße!\n> [REDACTED]\nBis später"}`,
  ]
}
