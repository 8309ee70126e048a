// A few words that a link cuts from an unlinked copy are followed along links, and aren't sought.
import random
import /src/case_file { CaseFile, Quote }
import /src/production { cleared_documents }
import /src/proposals { Action, Basis }
import /src/screening { screen }
import ./support/answers { actions, concerns, copy_of, covered_bodies, waiver }
import ./support/lettered_threads { action_on, letters, thread }
import ./support/planting { Trail, expect_no_change }
import ./support/samples { case_of, mail, pasted, quote, quoting, with_tag }

const caution = "Please treat this as confidential and do not pass it on."
const weak_clause = "The break clause is weak."

// Returns a case in which two of Lee's emails begin alike, up to "The", and m3 quotes the rest of
// the first, with a link. Ann then writes this to Sam.
fn cautioned_thread(body: Str) -> CaseFile {
  case_of(
    [
      mail("m1", "lee", "ann", "{caution} {weak_clause}", :legal_advice),
      mail("m2", "lee", "bob", "{caution} The rent review is out of time.", :legal_advice),
      mail("m3", "ann", "bob", "Hold the budget.\n> {weak_clause}"),
      mail("m4", "ann", "sam", body),
    ],
    [quoting("m1", "m3", weak_clause)],
  )
}

test "an outsider who has had only a scrap hasn't had the advice" {
  file = cautioned_thread("The rent is paid.")
  expect actions(file) == [:withhold, :withhold, :redact, :produce]
  expect screen(file).proposals()[2].grounds == [Basis { ground: :legal_advice, source: "m1" }]
  expect covered_bodies(file)[2] == "Hold the budget.\n> [REDACTED]"
}

test "a piece of one passage that begins with a scrap of another discloses only the first" {
  file = cautioned_thread("Lee says: {weak_clause}")
  expect concerns(file)[each(0, 1, 2)] == [waiver("m1", "m4", "sam")]
  expect concerns(file)[3] == [copy_of("m1"), waiver("m1", "m4", "sam")]
  expect covered_bodies(file)[3] == "Lee says: [REDACTED]"
}

test "a reworded link makes no piece of a scrap" {
  var file = cautioned_thread("The rent is paid.")
  file.messages[2].body = "Lee doubts our way out."
  file.quotes[0].reworded = "doubts our way out"
  expect actions(file) == [:withhold, :withhold, :review, :produce]
  expect concerns(file)[2] == [copy_of("m1")]
  expect covered_bodies(file)[2] == "Lee [REDACTED]"
}

test "a scrap may be at the end of what a link quotes" {
  file = case_of(
    [
      mail("m1", "lee", "ann", "Do not sign the lease. {caution}", :legal_advice),
      mail("m2", "lee", "bob", "You may assign the lease. {caution}", :legal_advice),
      mail("m3", "ann", "bob", "Hold the budget.\n> Do not sign the lease."),
      mail("m4", "sam", "ann", "When does the lease end?"),
    ],
    [quoting("m1", "m3", "Do not sign the lease.")],
  )
  expect actions(file) == [:withhold, :withhold, :redact, :produce]
  expect covered_bodies(file)[2] == "Hold the budget.\n> [REDACTED]"
}

test "a scrap is followed along its link, and isn't sought anywhere else" {
  courtesy = "Please let me know if you have any questions."
  file = case_of(
    [
      mail(
        "m1",
        "lee",
        "ann",
        "Your notice was served late. {courtesy} I would settle.",
        :legal_advice,
      ),
      mail("m2", "ann", "bob", "{courtesy} I will call the builder."),
      mail("m3", "bob", "ann", "Good.\n> I will call the builder."),
      mail("m4", "ann", "sam", "I paid the rent."),
    ],
    [quoting("m2", "m3", "I will call the builder.")],
  )
  expect actions(file) == [:withhold, :review, :review, :produce]
  expect concerns(file)[each(1, 2)] == [copy_of("m1")]
  expect covered_bodies(file)[2] == "Good.\n> [REDACTED] will call the builder."
}

const short_opinion = "Settle now. The break clause is weak and we would lose in court."

test "a few of a passage's own words aren't a scrap, though the link quotes others too" {
  advice = mail("m1", "lee", "ann", "Noon is fine. {short_opinion}", none)
  file = case_of(
    [
      with_tag(advice, :legal_advice, short_opinion),
      mail("m2", "ann", "bob", "See you there.\n> Noon is fine. Settle now."),
      mail("m3", "bob", "ann", "So we settle now?"),
    ],
    [quoting("m1", "m2", "Noon is fine. Settle now.")],
  )
  expect actions(file) == [:redact, :redact, :review]
  expect concerns(file)[2] == [copy_of("m1")]
  expect covered_bodies(file)[2] == "So we [REDACTED]"
}

// Returns a case in which m2 has Lee's advice with no link, m3 quotes some of m2 with one, and Bob
// then writes m4 to Ann.
fn quoted_from_paste(quoted: Str, body: Str) -> CaseFile {
  var file = pasted(short_opinion, "{short_opinion} Hold the budget.")
  file.messages += [mail("m3", "bob", "ann", "Noted.\n> {quoted}"), mail("m4", "bob", "ann", body)]
  file.quotes.push(quoting("m2", "m3", quoted))
  file
}

test "three words of an unlinked copy are a scrap, if the link quotes others too" {
  file = quoted_from_paste("lose in court. Hold the budget.", "Could we lose in court?")
  expect actions(file) == [:withhold, :review, :review, :produce]
  expect concerns(file)[each(1, 2)] == [copy_of("m1")]
  expect covered_bodies(file)[2] == "Noted.\n> [REDACTED] Hold the budget."
}

test "four words of an unlinked copy aren't a scrap, and nor is all that a link quotes" {
  (quoted, body, covered) = each(
    ("would lose in court. Hold the budget.", "He thinks we would lose in court.", "He thinks we"),
    ("Settle now.", "So we settle now?", "So we"),
  )
  file = quoted_from_paste(quoted, body)
  expect actions(file) == [:withhold, :review, :review, :review]
  expect concerns(file)[each(1, 2, 3)] == [copy_of("m1")]
  expect covered_bodies(file)[3] == "{covered} [REDACTED]"
}

test "a few words are a piece if they came by links alone, and a scrap if they were pasted" {
  body = "{letters} then"
  var file = thread([body, body, "k l then"], [quote("m2", "m3"), quoting("m3", "m4", "k l then")])
  expect action_on(file, "k l") == :produce
  file.quotes.push(quoting("m1", "m2", each(letters, "l")))
  expect action_on(file, "k l") == :review
}

test "a rewording has scraps as a passage does" {
  body = "Lee says to hold off then"
  reworded = Quote { ..quote("m1", "m2"), reworded: "Lee says to hold off" }
  file = thread([body, body, "hold off then"], [reworded])
  (source, action) = each(("m2", Action.review), ("m3", Action.produce))
  links = file.quotes + [quoting(source, "m4", "hold off then")]
  expect action_on(CaseFile { ..file, quotes: links }, "We hold off.") == action
}

test "a scrap becomes a piece if a later link quotes nothing else" {
  var file = thread(
    ["{letters} then", "k l then", "k l then", "k l"],
    [quoting("m2", "m3", "k l then"), quote("m3", "m4")],
  )
  expect action_on(file, "k l") == :produce
  file.quotes.push(quoting("m4", "m5", "k l"))
  expect action_on(file, "k l") == :review
}

test "scraps that a link quotes side by side are one stretch" {
  body = "so a b k l then"
  file = thread(
    ["so {letters} then", body, body],
    [quoting("m2", "m3", "so a b"), quoting("m2", "m3", "k l then"), quote("m3", "m4")],
  )
  expect action_on(file, "a b k l") == :review
  expect action_on(file, each("a b", "k l")) == :produce
}

test "a scrap doesn't hide linked advice that's quoted beside it" {
  file = thread(
    ["{letters} then", "a b c d e f g h i j l then", "h i j l then"],
    [
      quoting("m1", "m3", "a b c d e f g h i j"),
      quoting("m2", "m3", "l then"),
      quoting("m3", "m4", "h i j l then"),
    ],
  )
  expect action_on(file, "h i j") == :review
}

test "the words of a scrap are still sought if they're tagged, or linked from the passage" {
  var file = thread(["{letters} then", "k l then", "k l"], [quoting("m2", "m3", "k l then")])
  if each(true, false) {
    file.messages[0] = with_tag(file.messages[0], :legal_advice, "k l")
  } else {
    file.quotes.push(quoting("m1", "m4", "k l"))
  }

  expect action_on(file, "k l") == :review
}

test "a scrap is followed along each link from a document" {
  links: List<Quote> = [quote("m3", "m4"), quoting("m3", "m5", "k l")]
  var file =
    thread(["{letters} then", "k l then", "k l then", "k l"], each(links, links.reversed()))
  file.quotes.insert(1, quoting("m2", "m3", "k l then"))
  expect action_on(file, "k l") == :review
}

test "words that a rewording quotes from other mail are its own, and so aren't a scrap" {
  file = thread(
    ["we pay up", "> we pay up. Then", "> pay up. Then"],
    [
      quote("m2", "m3"),
      Quote { ..quote("m1", "m3"), reworded: "we pay up" },
      quoting("m3", "m4", "pay up then"),
    ],
  )
  expect action_on(file, "So pay up.") == :review
}

test "to repeat a scrap with no link changes nothing" {
  var count = 0
  for seed in 0..3000 {
    var rng = random.new(u64(seed))
    trail = Trail.drawn(edit rng)
    for scrap in trail.scraps {
      if trail.seeks(scrap) { continue }

      expect_no_change(edit rng, trail.file, scrap)
      count += 1
    }
  }

  expect count >= 50
}

test "a scrap that links lead to never goes out, and a lawyer is told if it has" {
  var count = 0
  for seed in 0..3000 {
    var rng = random.new(u64(seed))
    var trail = Trail.drawn(edit rng)
    if not trail.is_scrap { continue }

    for cleared in cleared_documents(screen(trail.file)) {
      expect not cleared.body.contains("secret")
    }

    edit last = trail.file.messages[trail.file.messages.size - 1]
    last.to = ["sam"]
    leak = waiver("advice", last.id, "sam")
    expect screen(trail.file).proposals().all(proposal => proposal.concerns.has(leak))
    count += 1
  }

  expect count >= 20
}
