// Screens small, crowded cases, in which people quote, paste, reword and leak each other's words.
import csv
import random { Rng }
import time { Date }
import ./case_file {
  Attachment, CaseFile, Finding, Message, Person, Purpose, Quote, Role, Ruling, Tag,
}
import ./covering { cover }
import ./privilege_log { entries, to_csv }
import ./production { Cleared, cleared_documents }
import ./proposals { Action, Concern, Disclosure }
import ./screening { screen }
import ./verdicts { Doubt }
import ./words { split }
import ./tests/support/answers { copy_of, log_cells }
import ./tests/support/model { Outcome, log_rows, outcomes, passage_texts, split_words }
import ./tests/support/samples {
  case_of, coincidence_everywhere, day, mail, on, quote, quoting, ruling, with_tag,
}

const people: List<Text> = ["lee", "lee", "lee", "ann", "ann", "bob", "pat", "gil", "gil", "dan"]

const purposes: List<Purpose> = [
  :legal_advice,
  :legal_advice,
  :legal_advice,
  :advice_request,
  :business,
  :business,
  :business,
  :personal,
  :unsure,
]

fn pick<T: Copy>(edit rng: Rng, items: [T]) -> T { items[rng.below(items.size)] }

const common_words: List<Text> = ["footer", "footer", "footer", "kind regards", "kind", "café"]

fn some_words(edit rng: Rng, most: Int) -> Text {
  List
    .filled_by(1 + rng.below(most), _ => if rng.below(6) == 0 {
      pick(edit rng, common_words)
    } else {
      "w{rng.below(25)}"
    })
    .join(" ")
}

fn part_of(edit rng: Rng, text: Str) -> Text {
  words = text.words().list()
  start = rng.below(words.size)
  words[start..start + 1 + rng.below(words.size - start)].join(" ")
}

// The text of each message and attachment so far, for later ones to take from.
type Drafts = List<Attachment>

// Returns some words of the title or the body, or none if it finds that blank.
fn passage_of(edit rng: Rng, draft: Attachment) -> Text? {
  text = if rng.below(6) == 0 { draft.name } else { draft.text }
  if text.is_empty() { none } else { part_of(edit rng, text) }
}

fn take_from(edit rng: Rng, source: Attachment, edit draft: Attachment, edit quotes: List<Quote>) {
  link = quote(source.id, draft.id)
  passage = passage_of(edit rng, source) else return quotes.push(link)
  edit text = if rng.below(8) == 0 { draft.name } else { draft.text }
  match rng.below(8) {
    0 => text += " {passage}"
    1 => quotes.push(link)
    2 => quotes.push(Quote { ..link, passage, reworded: passage_of(edit rng, draft) })
    3 | 4 => {
      text += " {passage}"
      quotes.push(Quote { ..link, passage })
    }
    else => {
      if not source.text.is_empty() { text += " {source.text}" }
      quotes.push(link)
    }
  }
}

fn add_draft(edit rng: Rng, edit drafts: Drafts, edit quotes: List<Quote>) -> Attachment {
  var draft = Attachment { id: "d{drafts.size}", name: "" }
  if rng.below(12) > 0 { draft.tags.push(Tag { purpose: pick(edit rng, purposes) }) }
  if rng.below(3) == 0 { draft.name = some_words(edit rng, 2) }
  if rng.below(6) > 0 { draft.text = some_words(edit rng, 5) }
  for _ in 0..rng.below(min(drafts.size + 1, 3)) {
    take_from(edit rng, pick(edit rng, drafts), edit draft, edit quotes)
  }

  for _ in 0..rng.below(5) / 2 {
    draft.tags.push(Tag { purpose: pick(edit rng, purposes), passage: passage_of(edit rng, draft) })
  }

  drafts.push(draft)
  draft
}

fn add_message(edit rng: Rng, edit file: CaseFile, edit drafts: Drafts, date: Str) {
  draft = add_draft(edit rng, edit drafts, edit file.quotes)
  var message = Message {
    id: draft.id,
    date: day(date),
    from: pick(edit rng, people),
    to: [pick(edit rng, people)],
    subject: draft.name,
    body: draft.text,
    tags: draft.tags,
    attachments: List.filled_by(rng.below(8) / 3 * rng.below(2), _ => {
      add_draft(edit rng, edit drafts, edit file.quotes)
    }),
  }

  if rng.below(10) == 0 { message.bcc = [pick(edit rng, ["sam", "lee", "pat"])] }
  if rng.below(6) == 0 {
    message.cc = [pick(edit rng, people), pick(edit rng, people)]
  }

  if rng.below(8) == 0 { message.to.push(pick(edit rng, people)) }
  file.messages.push(message)
}

const gaps: List<Text> = [
  " ", " ", " ", ", ", ".\n> ", " ($", "-", "—", "” “", "?\r\n", " -- ", "\t",
]

// Changes a text's case, punctuation and line breaks, as mail programs and people do.
fn punctuate(edit rng: Rng, edit text: Text) {
  var marked: Text = pick(edit rng, gaps).trim_prefix(" ")
  for word in text.words() {
    marked += if rng.below(4) == 0 { word.upper_ascii() } else { copy word }
    marked += pick(edit rng, gaps)
  }

  text = copy marked.trim_suffix(" ")
}

fn punctuate_document(edit rng: Rng, edit title: Text, edit body: Text, edit tags: [Tag]) {
  punctuate(edit rng, edit title)
  punctuate(edit rng, edit body)
  for edit tag in tags {
    if edit tag.passage is some(text) { punctuate(edit rng, edit text) }
  }
}

fn punctuate_all(edit rng: Rng, edit file: CaseFile) {
  for edit message in file.messages {
    punctuate_document(edit rng, edit message.subject, edit message.body, edit message.tags)
    for edit each in message.attachments {
      punctuate_document(edit rng, edit each.name, edit each.text, edit each.tags)
    }
  }

  for edit link in file.quotes {
    if edit link.passage is some(text) { punctuate(edit rng, edit text) }
    if edit link.reworded is some(text) { punctuate(edit rng, edit text) }
  }
}

// Gives someone a second role, which may begin or end on the day of a message.
fn add_role(edit rng: Rng, edit file: CaseFile) {
  days = ["2025-06-29", "2025-06-30", "2025-07-01", "2025-07-02"].map(text => day(text))
  first = rng.below(days.size)
  until: Date? = if rng.below(3) == 0 { none } else { pick(edit rng, days[first..]) }
  role = Role { role: pick(edit rng, file.rules.roles.keys()), from: days[first], until }
  edit roles = file.people[rng.below(file.people.size)].roles
  roles.insert(rng.below(roles.size + 1), role)
}

fn random_case(seed: u64) -> CaseFile {
  var rng = random.new(seed), file = case_of([]), drafts = List<Attachment>()
  file.rules.copy_words = 1 + rng.below(4)
  file.rules.boilerplate = ["footer", "Kind regards,"]
  for _ in 0..1 + rng.below(3) { add_message(edit rng, edit file, edit drafts, "2025-06-30") }
  for _ in 0..rng.below(3) { add_message(edit rng, edit file, edit drafts, "2025-07-01") }
  rng.shuffle(edit file.messages)
  if rng.below(3) == 0 { file.rules.shortest_copy_words = 2 + rng.below(2) }
  if rng.below(3) == 0 { file.rules.advice_without_counsel = :produce }
  file.rules.roles["supplier"] = :outsider
  for _ in 0..rng.below(4) { add_role(edit rng, edit file) }
  if rng.below(2) == 0 { punctuate_all(edit rng, edit file) }
  file
}

fn without_repeats<T: Key + Copy>(items: [T]) -> Set<T> {
  expect Set.of(items).size == items.size
  Set.of(items)
}

fn real_outcomes(file: CaseFile) -> List<Outcome> {
  // Only the model needs the links in order.
  screen(CaseFile { ..file, quotes: file.quotes.reversed() }).documents.map(screened => {
    Outcome {
      id: screened.proposal.id,
      action: screened.proposal.action,
      grounds: without_repeats(screened.proposal.grounds),
      concerns: without_repeats(screened.proposal.concerns),
      title: cover(screened.document.title, screened.proposal.in_title),
      body: cover(screened.document.body, screened.proposal.in_body),
    }
  })
}

test "screening agrees with the plain model, on cases that call for every action and doubt" {
  var counts = Map<Action, Int>(), doubts = Map<Doubt, Int>(), scans = 0
  for seed in 0..1500 {
    file = random_case(u64(seed))
    expected = outcomes(file)
    expect real_outcomes(file) == expected
    for outcome in expected {
      counts.increment(outcome.action)
      for concern in outcome.concerns {
        if concern is :doubtful(doubt) { doubts.increment(doubt.reason) }
        if concern == :unreadable { scans += 1 }
      }
    }
  }

  expect Action.all.all(action => counts[action] >= 100)
  expect Doubt.all.all(doubt => doubts[doubt] >= 20) and scans >= 20
}

// The model leaves out the apostrophes that keep cells from being formulas.
fn expect_log_like_model(file: CaseFile) {
  expect log_cells(file).map(cells => cells.map(cell => csv.unescape_formula(cell)))
    == log_rows(file)
}

test "the log and the production are the plain model's" {
  for seed in 0..500 {
    file = random_case(u64(seed))
    expect_log_like_model(file)
    expect cleared_documents(screen(file))
      == outcomes(file)
        .filter(each => each.action is :produce | :redact)
        .map(each => Cleared { id: each.id, title: each.title, body: each.body })
  }
}

// Returns a case in which letters of advice begin alike, and other mail is put together from parts
// of them, and of each other, or rewords them. Some parts are tagged. It ends with a few words of
// each message, to show what's sought.
fn patchwork_case(seed: u64) -> CaseFile {
  var rng = random.new(seed), file = case_of([])
  file.rules.copy_words = 3 + rng.below(3)
  file.rules.shortest_copy_words = pick(edit rng, [1, 1, 2])
  file.rules.boilerplate = ["footer"]
  for id in ["a", "b"] {
    file.messages.push(mail(id, "lee", "ann", "p q r s t {some_words(edit rng, 3)}", :legal_advice))
  }

  for number in 0..4 {
    var message = mail("m{number}", "ann", "bob", "")
    if rng.below(5) == 0 {
      message = mail(message.id, "ann", "lee", "", :advice_request)
    }

    for _ in 0..2 {
      source = pick(edit rng, file.messages)
      passage = if rng.below(4) == 0 { copy source.body } else { part_of(edit rng, source.body) }
      message.body += "{passage} {if rng.below(2) == 0 { some_words(edit rng, 1) } else { "" }} "
      if rng.below(4) > 0 { file.quotes.push(quoting(source.id, message.id, passage)) }
    }

    file.messages.push(message)
  }

  if rng.below(2) == 0 { file.rules.advice_without_counsel = :produce }
  for _ in 0..rng.below(3) {
    edit message = file.messages[rng.below(6)]
    message = with_tag(message, pick(edit rng, purposes), part_of(edit rng, message.body))
  }

  for _ in 0..rng.below(3) {
    source = pick(edit rng, file.messages[..6])
    id = "m{file.messages.size}"
    file.quotes.push(quoting(source.id, id, part_of(edit rng, source.body)))
    file.messages.push(mail(id, "ann", "bob", "in other words {id}"))
  }

  parts = file.messages.map(message => part_of(edit rng, part_of(edit rng, message.body)))
  file.messages.push(mail("last", "ann", pick(edit rng, ["bob", "sam"]), parts.join(" and ")))
  file
}

test "screening agrees with the plain model, where links cut through copies" {
  for seed in 0..500 {
    file = patchwork_case(u64(seed))
    expect real_outcomes(file) == outcomes(file)
  }
}

// Returns a case of short threads that are worded alike where each reply meets what it quotes. It
// ends with scraps of them that an outsider had, to show what's sought for which passage.
fn threads_case(seed: u64) -> CaseFile {
  var rng = random.new(seed), file = case_of([])
  file.rules.copy_words = 4 + rng.below(3)
  file.rules.shortest_copy_words = pick(edit rng, [1, 1, 2, 3])
  file.rules.boilerplate = ["footer"]
  for thread in 0..3 + rng.below(2) {
    var quoted = ""
    for turn in 0..2 + rng.below(2) {
      id = "t{thread}m{turn}"
      greeting = pick(edit rng, ["hi", "hi lee", "hi lee", "hi lee so"])
      var body = "{greeting} {pick(edit rng, [id, id, "{id} {id}", "ok"])}"
      if turn > 0 {
        body += pick(edit rng, ["\nfooter\n", " "])
        body += "{pick(edit rng, ["at one", "at two", id])} ann roy wrote {quoted}"
        passage: Text? = if rng.below(4) == 0 { part_of(edit rng, quoted) } else { none }
        file.quotes.push(Quote { ..quote("t{thread}m{turn - 1}", id), passage })
      }

      purpose: Purpose = if rng.below(8) == 0 { :business } else { :legal_advice }
      file.messages.push(mail(id, "lee", "ann", body, purpose))
      quoted = body
    }
  }

  for number in 0..2 {
    scrap = part_of(edit rng, part_of(edit rng, pick(edit rng, file.messages).body))
    file.messages.push(mail("m{number}", "ann", pick(edit rng, ["bob", "sam"]), scrap))
  }

  if rng.below(3) == 0 {
    passage = pick(edit rng, ["nowhere", "nowhere", "hi lee", "ann roy wrote hi lee", "ok"])
    file.rulings = [coincidence_everywhere(passage)]
  }

  file
}

test "screening agrees with the plain model, where threads are worded alike" {
  for seed in 0..200 {
    file = threads_case(u64(seed))
    expect real_outcomes(file) == outcomes(file)
  }
}

// Returns a case of attachments that are linked to each other, most of which have no text.
fn scans_case(seed: u64) -> CaseFile {
  var rng = random.new(seed), file = case_of([]), drafts = List<Attachment>()
  for number in 0..2 + rng.below(4) {
    var draft = Attachment { id: "a{number}", name: some_words(edit rng, 3) }
    draft.tags.push(Tag { purpose: pick(edit rng, purposes) })
    if rng.below(6) == 0 { draft.text = some_words(edit rng, 3) }
    for _ in 0..min(number, 1 + rng.below(2)) {
      take_from(edit rng, pick(edit rng, drafts), edit draft, edit file.quotes)
    }

    drafts.push(draft)
    message = mail("m{number}", pick(edit rng, ["ann", "lee", "lee", "sam"]), "bob", "Hi")
    file.messages.push(Message { ..message, attachments: [draft] })
  }

  // A link may name part of a file's name, which both of them have.
  if rng.below(3) == 0 {
    passage = part_of(edit rng, drafts[0].name)
    file.messages[1].attachments[0].name += " {passage}"
    file.quotes.insert(0, quoting("a0", "a1", passage))
  }

  file
}

test "screening agrees with the plain model, where links join scans" {
  for seed in 0..500 {
    file = scans_case(u64(seed))
    expect real_outcomes(file) == outcomes(file)
  }
}

// Returns the id and the text of each message and attachment.
fn drafts_of(file: CaseFile) -> Drafts {
  file.messages.flat_map(message => {
    [Attachment { id: message.id, name: message.subject, text: message.body }] + message.attachments
  })
}

// Like `passage_of`, for a text that may have been punctuated.
fn words_of(edit rng: Rng, draft: Attachment) -> Text? {
  name = split_words(draft.name).join(" ")
  passage_of(edit rng, Attachment { ..draft, name, text: split_words(draft.text).join(" ") })
}

fn by_kim(finding: Finding, document: Str) -> Ruling {
  Ruling { ..ruling(finding, document), by: "kim" }
}

fn random_ruling(edit rng: Rng, file: CaseFile, finding: Finding) -> Ruling {
  draft = pick(edit rng, drafts_of(file))
  date = day(pick(edit rng, ["2026-01-05", "2026-01-06"]))
  whole = Ruling { ..by_kim(finding, draft.id), date }
  if finding == :copy {
    concerns = screen(file).proposals().filter(each => each.id == draft.id)[0].concerns
    named =
      concerns.filter_map(each => if each is :possible_copy(found) { found.source } else { none })
    return Ruling { ..whole, source: pick(edit rng, named + [pick(edit rng, drafts_of(file)).id]) }
  }

  if finding == :coincidence {
    passage = words_of(edit rng, draft)
      else return Ruling { ..whole, document: none, passage: "w1" }
    return Ruling { ..whole, document: pick(edit rng, [whole.document, none]), passage }
  }

  if finding == :no_waiver or rng.below(2) == 0 { return whole }
  Ruling { ..whole, passage: words_of(edit rng, draft) }
}

// Returns a case of each kind, with a few rulings that have these findings.
fn ruled_cases(seed: u64, findings: [Finding]) -> List<CaseFile> {
  var rng = random.new(seed +% 1)

  // Lee won't do, since she may have been given an outsider's role.
  kim = Person {
    id: "kim",
    name: "Kim",
    roles: [Role { role: "solicitor", from: day("2026-01-01") }],
  }

  [random_case(seed), patchwork_case(seed), scans_case(seed)].map(file => {
    count = 1 + rng.below(6)
    rulings = List.filled_by(count, _ => random_ruling(edit rng, file, pick(edit rng, findings)))
    CaseFile { ..file, people: file.people + [kim], rulings }
  })
}

// Expects agreement with the model, and that the rulings change the answer in `at_least` cases.
fn expect_like_model(findings: [Finding], at_least: Int) {
  var changed = 0
  for seed in 0..200 {
    for file in ruled_cases(u64(seed), findings) {
      actual = real_outcomes(file)
      expect actual == outcomes(file)
      if actual != real_outcomes(CaseFile { ..file, rulings: [] }) { changed += 1 }
    }
  }

  expect changed >= at_least
}

test "screening agrees with the plain model, with rulings of no waiver" {
  expect_like_model([:no_waiver], 50)
}

test "screening agrees with the plain model, with rulings that protect or release words" {
  expect_like_model([:legal_advice, :advice_request, :not_privileged], 400)
}

test "screening agrees with the plain model, with rulings that confirm copies" {
  expect_like_model([:copy], 150)
}

test "screening agrees with the plain model, with rulings of coincidence" {
  expect_like_model([:coincidence], 100)
}

test "screening agrees with the plain model, with rulings of every kind" {
  expect_like_model(Finding.all, 300)
}

// `stet test --for` tries new seeds here.
test "screening agrees with the plain model, for any seed" (seed: u64) {
  for file in [random_case(seed), patchwork_case(seed), scans_case(seed)] {
    expect real_outcomes(file) == outcomes(file)
  }
}

test "screening agrees with the plain model, for any seed, with rulings" (seed: u64) {
  for file in ruled_cases(seed, Finding.all) + ruled_cases(seed, [:coincidence]) {
    expect real_outcomes(file) == outcomes(file)
  }
}

test "a review always has a reason, and a cover a ground" (seed: u64) {
  for proposal in screen(random_case(seed)).proposals() {
    expect (proposal.action == :review) == not proposal.concerns.is_empty()
    if proposal.action is :withhold | :redact { expect not proposal.grounds.is_empty() }
  }
}

test "a document's own doubts come before its other concerns" (seed: u64) {
  for proposal in screen(random_case(seed)).proposals() {
    doubts = proposal.concerns.filter(concern => concern is :doubtful(_))
    expect proposal.concerns[..doubts.size] == doubts
  }
}

test "each unlinked copy of advice names it, whatever its tags and its place in the file" {
  for seed in 0..500 {
    var file = random_case(u64(seed)), rng = random.new(u64(seed) + 1)
    secret = "secret advice, never to be shown"
    for number in 0..3 {
      purpose: Purpose? = if rng.below(2) == 0 {
        none
      } else {
        pick(edit rng, [:unsure, :business])
      }

      file.messages.push(mail("paste{number}", pick(edit rng, people), "ann", secret, purpose))
    }

    file.messages.push(mail("advice", "lee", "ann", secret, :legal_advice))
    rng.shuffle(edit file.messages)
    for proposal in screen(file).proposals().filter(each => each.id.starts_with("paste")) {
      expect proposal.concerns.has(copy_of("advice"))
    }
  }
}

test "advice never goes out, wherever it's put, with a link or without" (seed: u64) {
  var file = random_case(seed), rng = random.new(seed +% 1)
  secret = "secret advice, never to be shown"
  for edit message in file.messages {
    if rng.below(2) == 0 { message.body += "\n> {secret.upper_ascii()}" }
    if rng.below(4) == 0 { message.subject += " {secret}" }
    if rng.below(3) == 0 { file.quotes.push(quote("advice", message.id)) }
    for edit attachment in message.attachments {
      if rng.below(2) == 0 { attachment.text += " ({secret})" }
      if rng.below(4) == 0 { attachment.name += " {secret.replace(" ", "_")}.pdf" }
      if rng.below(3) == 0 { file.quotes.push(quote("advice", attachment.id)) }
    }
  }

  file.messages.push(on("2025-01-01", mail("advice", "lee", "ann", secret, :legal_advice)))
  screening = screen(file)
  handed_over = cleared_documents(screening).map(each => "{each.title} {each.body}")
    + [to_csv(entries(screening))]
  for text in handed_over {
    expect not ["secret", "never", "shown"].any(word => text.lower_ascii().contains(word))
  }
}

test "no ruling on other mail lets advice out, or hides a disclosure of it" (seed: u64) {
  var file = copy ruled_cases(seed, Finding.all)[0], rng = random.new(seed +% 2)
  secret = "secret advice, never to be shown"
  for edit message in file.messages {
    if rng.below(2) == 0 { message.body += "\n> {secret}" }
    if rng.below(3) == 0 { file.quotes.push(quote("advice", message.id)) }
  }

  file.messages.push(on("2025-01-01", mail("advice", "lee", "ann", secret, :legal_advice)))
  for cleared in cleared_documents(screen(file)) { expect not cleared.body.contains("secret") }

  file.messages += [mail("excused", "ann", "sam", secret), mail("leak", "ann", "sam", secret)]
  file.rulings.push(by_kim(:no_waiver, "excused"))
  for screened in screen(file).documents.filter(each => each.document.body.contains("secret")) {
    expect screened.proposal.concerns.any(concern => concern is :possible_waiver(_))
    expect not screened.proposal.concerns.any(concern => {
      concern is :possible_waiver(Disclosure { disclosed_in: "excused", .. })
    })
  }
}

// Returns a finished case, in which subjects and file names are taken from bodies, with words of
// their own around them. The screening overlooks many such repeats, and rulings settle the others.
fn echoing_case(seed: u64) -> CaseFile {
  var file = copy ruled_cases(seed, Finding.all)[0], rng = random.new(seed +% 3)
  file.rules.copy_words = pick(edit rng, [3, 8, 8])
  file.rules.shortest_copy_words = pick(edit rng, [1, 4, 20])
  bodies =
    drafts_of(file).map(draft => split_words(draft.text).join(" ")).filter(text => text != "")
  for edit message in file.messages {
    add_echo(edit rng, edit message.subject, bodies)
    for edit each in message.attachments { add_echo(edit rng, edit each.name, bodies) }
  }

  finished(file)
}

fn add_echo(edit rng: Rng, edit title: Text, bodies: [Text]) {
  if bodies.is_empty() { return }

  body = pick(edit rng, bodies)
  var echo = if rng.below(2) == 0 { copy body } else { part_of(edit rng, body) }
  punctuate(edit rng, edit echo)
  title = "Re: {title} {echo} v2"
}

test "the log is the plain model's, where subjects repeat bodies" {
  var covered = 0, whole = 0
  for seed in 0..300 {
    file = echoing_case(u64(seed))
    expect_log_like_model(file)
    for cells in log_cells(file) {
      if cells[9].contains("[REDACTED]") { covered += 1 } else { whole += 1 }
    }
  }

  expect covered >= 200 and whole >= 100
}

test "no subject in the log has its own body, or four words in a row of any logged one" (
  seed: u64,
) {
  file = echoing_case(seed)
  rows = log_cells(file)
  for draft in drafts_of(file) {
    own = rows.first_where(cells => cells[0] == draft.id) else continue
    body = split_words(draft.text)
    expect body.is_empty() or not repeats(own[9], body)
    for end in 4..=body.size {
      expect not rows.any(cells => repeats(cells[9], body[end - 4..end]))
    }
  }
}

// Returns a case in which short requests have subjects that are taken from any title or body. They
// needn't be copies, as the rules may call them too short to seek, or a ruling a coincidence.
fn replying_case(seed: u64) -> CaseFile {
  var file = copy ruled_cases(seed, Finding.all)[0], rng = random.new(seed +% 5)
  file.rules.copy_words = 8
  file.rules.shortest_copy_words = pick(edit rng, [1, 4, 20])
  for edit message in file.messages {
    if rng.below(2) == 0 { message.subject += " {some_words(edit rng, 6)}" }
  }

  texts = drafts_of(file)
    .flat_map(draft => [draft.name, draft.text])
    .map(text => split_words(text).join(" "))
    .filter(text => text != "")
  for number in 0..4 {
    var reply = on("2026-01-05", mail("r{number}", "ann", "kim", "Why r{number}?", :advice_request))
    add_echo(edit rng, edit reply.subject, texts)
    if reply.subject != "" and rng.below(2) == 0 {
      file.rulings.push(Ruling { ..by_kim(:coincidence, reply.id), passage: reply.subject })
    }

    file.messages.push(reply)
  }

  file
}

test "no subject in the log has four words of a passage, or all of one or of a withheld body" (
  seed: u64,
) {
  file = replying_case(seed)
  rows = log_cells(file)
  var barred = screen(file).documents
    .filter(each => each.proposal.action == :withhold)
    .map(each => split_words(each.document.body))
  for passage in passage_texts(file) {
    barred.push(passage)
    for end in 4..=passage.size { barred.push(copy passage[end - 4..end]) }
  }

  for words in barred.filter(each => each.join("") != "") {
    expect not rows.any(cells => repeats(cells[9], words))
  }
}

fn repeats(text: Str, words: [Text]) -> Bool {
  " {split_words(text).join(" ")} ".contains(" {words.join(" ")} ")
}

test "a ruling that finds nothing to settle changes nothing" (seed: u64) {
  for given in ruled_cases(seed, Finding.all) {
    var file = copy given
    file.messages.push(mail("idle", "sam", "sam", "Nothing else has this wording"))
    expected = screen(file).proposals()
    file.rulings += [
      by_kim(:not_privileged, "idle"),
      by_kim(:no_waiver, "idle"),
      Ruling { ..by_kim(:copy, "idle"), source: file.messages[0].id },
      Ruling { ..by_kim(:coincidence, "idle"), document: none, passage: "has this wording" },
    ]
    expect screen(file).proposals() == expected
  }
}

// Returns the rulings that README.md gives for a concern, in favor of keeping the text back.
fn answers(concern: Concern, document: Str) -> List<Ruling> {
  match concern {
    :doubtful(_) | :unreadable => [by_kim(:legal_advice, document)]
    :possible_waiver(waiver) => [by_kim(:no_waiver, waiver.disclosed_in)]
    :possible_copy(found) => [
      by_kim(:legal_advice, found.source),
      Ruling { ..by_kim(:copy, document), source: found.source },
    ]
  }
}

// Answers each concern until none is left, and expects every round to have a new answer.
fn finished(given: CaseFile) -> CaseFile {
  var file = copy given
  loop {
    more = screen(file).proposals().flat_map(proposal => {
      proposal.concerns.flat_map(concern => answers(concern, proposal.id))
    })

    if more.is_empty() { return file }
    expect more.any(answer => not file.rulings.has(answer))
    file.rulings += more
  }
}

test "to answer each concern in turn finishes any case" (seed: u64) {
  for file in ruled_cases(seed, [:coincidence]) {
    expect screen(finished(file)).count(:review) == 0
  }
}

// Returns, for each word of each body, whether it's kept from the other side. Listed words are left
// out, since they're only in doubt where they run on from words that are.
fn kept_back_words(file: CaseFile) -> List<Bool> {
  screen(file).documents.flat_map(each => {
    body = each.document.body
    split(body)
      .filter(word => body[word.start..word.end].lower_ascii() is not "footer" | "kind" | "regards")
      .map(word => each.proposal.in_body.any(span => span.start <= word.start < span.end))
  })
}

// Tags a new word of the title, which the body may be given too.
fn tag_title(edit rng: Rng, edit title: Text, edit body: Text, edit tags: List<Tag>, id: Str) {
  title += " about{id}"
  if rng.below(3) == 0 { body += " about{id}" }
  tags = tags.filter(tag => tag.passage is not none or rng.below(2) == 0)
  tags.push(Tag { purpose: pick(edit rng, [:legal_advice, :advice_request]), passage: "about{id}" })
}

test "to tag a subject or a file name as legal releases no word of any body" (seed: u64) {
  var tagged = CaseFile { ..random_case(seed), quotes: [] }, rng = random.new(seed +% 1)
  tagged.rules.advice_without_counsel = :review
  tagged.rules.copy_words = 20
  tagged.rules.shortest_copy_words = 20
  for edit message in tagged.messages {
    tag_title(edit rng, edit message.subject, edit message.body, edit message.tags, message.id)
    for edit each in message.attachments {
      tag_title(edit rng, edit each.name, edit each.text, edit each.tags, each.id)
    }
  }

  var untagged = copy tagged
  for edit message in untagged.messages {
    _ = message.tags.pop()
    for edit each in message.attachments { _ = each.tags.pop() }
  }

  is_kept = kept_back_words(tagged)
  for at, was_kept in kept_back_words(untagged) { expect is_kept[at] or not was_kept }
}

const stamps: List<Text> = ["Scanned with CamScanner", "Page intentionally blank"]

// Gives listed boilerplate to most of the blank texts of attachments and of linked messages.
fn stamped(seed: u64, given: CaseFile) -> CaseFile {
  var file = copy given, rng = random.new(seed +% 4)
  file.rules.boilerplate += stamps
  for edit message in file.messages {
    if given.quotes.any(link => link.source == message.id and link.passage is none) {
      add_stamp(edit rng, edit message.body)
    }

    for edit each in message.attachments { add_stamp(edit rng, edit each.text) }
  }

  file
}

fn add_stamp(edit rng: Rng, edit text: Text) {
  if not split_words(text).is_empty() { return }
  for _ in 0..rng.below(4) { text += "\n{pick(edit rng, stamps)}" }
}

test "a stamp on a blank text lets nothing out, and hides no concern" (seed: u64) {
  for given in [random_case(seed), scans_case(seed)] {
    blank = CaseFile { ..given, quotes: given.quotes.filter(link => link.passage is none) }
    expected = screen(blank).proposals()
    for at, proposal in screen(stamped(seed, blank)).proposals() {
      expect (proposal.action == :produce) == (expected[at].action == :produce)
      expect proposal.action != :redact or expected[at].action == :redact
      expect proposal.grounds == expected[at].grounds and proposal.in_title == expected[at].in_title
      expect expected[at].concerns.all(concern => proposal.concerns.has(concern))
    }
  }
}

test "screening agrees with the plain model, where texts are only boilerplate" {
  for seed in 0..300 {
    var rng = random.new(u64(seed)), file = stamped(u64(seed), scans_case(u64(seed)))

    // Tags, links and rulings may name the words of a stamp.
    for edit message in file.messages {
      edit scan = message.attachments[0]
      if rng.below(3) == 0 {
        scan.tags.push(Tag { purpose: pick(edit rng, purposes), passage: words_of(edit rng, scan) })
      }
    }

    if rng.below(3) == 0 {
      passage = words_of(edit rng, file.messages[0].attachments[0])
      file.quotes.insert(0, Quote { ..quote("a0", "a1"), passage })
    }

    for each in [file, stamped(u64(seed), ruled_cases(u64(seed), Finding.all)[2 * rng.below(2)])] {
      expect real_outcomes(each) == outcomes(each)
    }
  }
}
