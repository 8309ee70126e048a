// Screens small, crowded cases, in which people quote, paste, reword and leak each other's words.
import random { Rng }
import time { Date }
import ./case_file { CaseFile, Message, Purpose, Quote, Role }
import ./covering { cover, redaction_notice }
import ./model { Outcome, outcomes }
import ./privilege_log { entries, to_csv }
import ./production { cleared_documents }
import ./proposals { Action }
import ./samples { case_of, day, mail, on, quote, quoting, with_tag }
import ./screening { screen }
import ./verdicts { Doubt }

const people: List<Text> = ["lee", "lee", "lee", "ann", "ann", "bob", "pat", "gil", "gil", "dan"]

const purposes: List<Purpose> = [
  :legal_advice,
  :legal_advice,
  :legal_advice,
  :advice_request,
  :business,
  :business,
  :business,
  :personal,
  :unsure,
]

fn pick<T: Copy>(edit rng: Rng, items: [T]) -> T { items[rng.below(items.size)] }

fn some_words(edit rng: Rng, most: Int) -> Text {
  List
    .filled_by(1 + rng.below(most), _ => if rng.below(8) == 0 {
      "footer"
    } else {
      "w{rng.below(25)}"
    })
    .join(" ")
}

fn part_of(edit rng: Rng, text: Str) -> Text {
  words = text.words().list()
  start = rng.below(words.size)
  words[start..start + 1 + rng.below(words.size - start)].join(" ")
}

fn add_message(edit rng: Rng, edit file: CaseFile, date: Str) {
  id = "m{file.messages.size}"
  purpose: Purpose? = if rng.below(12) == 0 { none } else { pick(edit rng, purposes) }
  var message = on(date, mail(id, pick(edit rng, people), pick(edit rng, people), "", purpose))
  if rng.below(3) == 0 { message.subject = some_words(edit rng, 2) }
  if rng.below(10) == 0 { message.bcc = [pick(edit rng, ["sam", "lee", "pat"])] }
  if rng.below(6) == 0 {
    message.cc = [pick(edit rng, people), pick(edit rng, people)]
  }

  if rng.below(8) == 0 { message.to.push(pick(edit rng, people)) }
  message.body = some_words(edit rng, 5)

  for _ in 0..rng.below(min(file.messages.size + 1, 3)) {
    source = pick(edit rng, file.messages)
    passage = part_of(edit rng, source.body)
    link = quote(source.id, id)
    match rng.below(8) {
      0 => message.body += " {passage}"
      1 => file.quotes.push(link)
      2 => file.quotes.push(Quote { ..link, passage, reworded: part_of(edit rng, message.body) })
      3 | 4 => {
        message.body += " {passage}"
        file.quotes.push(Quote { ..link, passage })
      }
      else => {
        message.body += " {source.body}"
        file.quotes.push(link)
      }
    }
  }

  for _ in 0..rng.below(5) / 2 {
    message = with_tag(message, pick(edit rng, purposes), part_of(edit rng, message.body))
  }

  file.messages.push(message)
}

// Gives someone a second role, which may begin or end on the day of a message.
fn add_role(edit rng: Rng, edit file: CaseFile) {
  days = ["2025-06-29", "2025-06-30", "2025-07-01", "2025-07-02"].map(text => day(text))
  first = rng.below(days.size)
  until: Date? = if rng.below(3) == 0 { none } else { pick(edit rng, days[first..]) }
  role = Role { role: pick(edit rng, file.rules.roles.keys()), from: days[first], until }
  edit roles = file.people[rng.below(file.people.size)].roles
  roles.insert(rng.below(roles.size + 1), role)
}

fn random_case(seed: u64) -> CaseFile {
  var rng = random.new(seed), file = case_of([])
  file.rules.copy_words = 1 + rng.below(4)
  file.rules.boilerplate = ["footer"]
  for _ in 0..1 + rng.below(3) { add_message(edit rng, edit file, "2025-06-30") }
  for _ in 0..rng.below(3) { add_message(edit rng, edit file, "2025-07-01") }
  rng.shuffle(edit file.messages)
  if rng.below(3) == 0 { file.rules.shortest_copy_words = 2 + rng.below(2) }
  if rng.below(3) == 0 { file.rules.advice_without_counsel = :produce }
  file.rules.roles["supplier"] = :outsider
  for _ in 0..rng.below(4) { add_role(edit rng, edit file) }
  file
}

fn without_repeats<T: Key + Copy>(items: [T]) -> Set<T> {
  expect Set.of(items).size == items.size
  Set.of(items)
}

fn real_outcomes(file: CaseFile) -> List<Outcome> {
  // Only the model needs the links in order.
  screen(CaseFile { ..file, quotes: file.quotes.reversed() }).documents.map(screened => {
    title = cover(screened.document.title, screened.proposal.in_title)
    body = cover(screened.document.body, screened.proposal.in_body)
    Outcome {
      action: screened.proposal.action,
      grounds: without_repeats(screened.proposal.grounds),
      concerns: without_repeats(screened.proposal.concerns),
      words_left: "{title} {body}".replace(redaction_notice, "").words().map(word => copy word),
    }
  })
}

test "screening agrees with the plain model, on cases that call for every action and doubt" {
  var counts = Map<Action, Int>(), doubts = Map<Doubt, Int>()
  for seed in 0..1500 {
    file = random_case(u64(seed))
    expected = outcomes(file)
    expect real_outcomes(file) == expected
    for outcome in expected {
      counts.increment(outcome.action)
      for concern in outcome.concerns {
        if concern is :doubtful(doubt) { doubts.increment(doubt.reason) }
      }
    }
  }

  expect Action.all.all(action => counts[action] >= 100)
  expect Doubt.all.all(doubt => doubts[doubt] >= 20)
}

// Returns a case in which letters of advice begin alike, and other mail is put together from parts
// of them, and of each other. It ends with a few words of each message, to show what's sought.
fn patchwork_case(seed: u64) -> CaseFile {
  var rng = random.new(seed), file = case_of([])
  file.rules.copy_words = 3 + rng.below(3)
  file.rules.shortest_copy_words = pick(edit rng, [1, 1, 2])
  file.rules.boilerplate = ["footer"]
  for id in ["a", "b"] {
    file.messages.push(mail(id, "lee", "ann", "p q r s t {some_words(edit rng, 3)}", :legal_advice))
  }

  for number in 0..4 {
    var message = mail("m{number}", "ann", "bob", "")
    for _ in 0..2 {
      source = pick(edit rng, file.messages)
      passage = if rng.below(4) == 0 { copy source.body } else { part_of(edit rng, source.body) }
      message.body += "{passage} {if rng.below(2) == 0 { some_words(edit rng, 1) } else { "" }} "
      if rng.below(4) > 0 { file.quotes.push(quoting(source.id, message.id, passage)) }
    }

    file.messages.push(message)
  }

  parts = file.messages.map(message => part_of(edit rng, part_of(edit rng, message.body)))
  file.messages.push(mail("last", "ann", pick(edit rng, ["bob", "sam"]), parts.join(" and ")))
  file
}

test "screening agrees with the plain model, where links cut through copies" {
  for seed in 0..500 {
    file = patchwork_case(u64(seed))
    expect real_outcomes(file) == outcomes(file)
  }
}

test "a review always has a reason, and a cover a ground" (seed: u64) {
  for proposal in screen(random_case(seed)).proposals() {
    expect (proposal.action == :review) == not proposal.concerns.is_empty()
    if proposal.action is :withhold | :redact { expect not proposal.grounds.is_empty() }
  }
}

test "advice never goes out, wherever it's put, with a link or without" (seed: u64) {
  var file = random_case(seed), rng = random.new(seed +% 1)
  secret = "secret advice, never to be shown"
  for edit message in file.messages {
    if rng.below(2) == 0 { message.body += "\n> {secret.upper_ascii()}" }
    if rng.below(4) == 0 { message.subject += " {secret}" }
    if rng.below(3) == 0 { file.quotes.push(quote("advice", message.id)) }
  }

  file.messages.push(on("2025-01-01", mail("advice", "lee", "ann", secret, :legal_advice)))
  screening = screen(file)
  handed_over = cleared_documents(screening).map(each => "{each.title} {each.body}")
    + [to_csv(entries(screening))]
  for text in handed_over {
    expect not ["secret", "never", "shown"].any(word => text.lower_ascii().contains(word))
  }
}
