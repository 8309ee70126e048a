// Makes small, crowded cases, in which people quote, paste, reword and leak each other's words.
import random { Rng }
import time { Date }
import /src/case_file { Attachment, CaseFile, Message, Purpose, Quote, Role, Tag }
import ./model { split_words }
import ./samples { case_of, coincidence_everywhere, day, mail, quote, quoting, with_tag }

pub const likely_people: List<Text> = [
  "lee", "lee", "lee", "ann", "ann", "bob", "pat", "gil", "gil", "dan",
]

pub const likely_purposes: List<Purpose> = [
  :legal_advice,
  :legal_advice,
  :legal_advice,
  :advice_request,
  :business,
  :business,
  :business,
  :personal,
  :unsure,
]

pub fn pick<T: Copy>(edit rng: Rng, items: [T]) -> T { items[rng.below(items.size)] }

const common_words: List<Text> = ["footer", "footer", "footer", "kind regards", "kind", "café"]

pub fn some_words(edit rng: Rng, most: Int) -> Text {
  List
    .filled_by(1 + rng.below(most), _ => if rng.below(6) == 0 {
      pick(edit rng, common_words)
    } else {
      "w{rng.below(25)}"
    })
    .join(" ")
}

pub fn part_of(edit rng: Rng, text: Str) -> Text {
  words = text.words().list()
  start = rng.below(words.size)
  words[start..start + 1 + rng.below(words.size - start)].join(" ")
}

// The text of each message and attachment so far, for later ones to take from.
type Drafts = List<Attachment>

// Returns some words of the title or the body, or none if it finds that blank.
fn passage_of(edit rng: Rng, draft: Attachment) -> Text? {
  text = if rng.below(6) == 0 { draft.name } else { draft.text }
  if text.is_empty() { none } else { part_of(edit rng, text) }
}

fn take_from(edit rng: Rng, source: Attachment, edit draft: Attachment, edit quotes: List<Quote>) {
  link = quote(source.id, draft.id)
  passage = passage_of(edit rng, source) else return quotes.push(link)
  edit text = if rng.below(8) == 0 { draft.name } else { draft.text }
  match rng.below(8) {
    0 => text += " {passage}"
    1 => quotes.push(link)
    2 => quotes.push(Quote { ..link, passage, reworded: passage_of(edit rng, draft) })
    3 | 4 => {
      text += " {passage}"
      quotes.push(Quote { ..link, passage })
    }
    else => {
      if not source.text.is_empty() { text += " {source.text}" }
      quotes.push(link)
    }
  }
}

fn add_draft(edit rng: Rng, edit drafts: Drafts, edit quotes: List<Quote>) -> Attachment {
  var draft = Attachment { id: "d{drafts.size}", name: "" }
  if rng.below(12) > 0 {
    draft.tags.push(Tag { purpose: pick(edit rng, likely_purposes) })
  }

  if rng.below(3) == 0 { draft.name = some_words(edit rng, 2) }
  if rng.below(6) > 0 { draft.text = some_words(edit rng, 5) }
  for _ in 0..rng.below(min(drafts.size + 1, 3)) {
    take_from(edit rng, pick(edit rng, drafts), edit draft, edit quotes)
  }

  for _ in 0..rng.below(5) / 2 {
    draft.tags.push(Tag {
      purpose: pick(edit rng, likely_purposes),
      passage: passage_of(edit rng, draft),
    })
  }

  drafts.push(draft)
  draft
}

fn add_message(edit rng: Rng, edit file: CaseFile, edit drafts: Drafts, date: Str) {
  draft = add_draft(edit rng, edit drafts, edit file.quotes)
  var message = Message {
    id: draft.id,
    date: day(date),
    from: pick(edit rng, likely_people),
    to: [pick(edit rng, likely_people)],
    subject: draft.name,
    body: draft.text,
    tags: draft.tags,
    attachments: List.filled_by(rng.below(8) / 3 * rng.below(2), _ => {
      add_draft(edit rng, edit drafts, edit file.quotes)
    }),
  }

  if rng.below(10) == 0 { message.bcc = [pick(edit rng, ["sam", "lee", "pat"])] }
  if rng.below(6) == 0 {
    message.cc = [pick(edit rng, likely_people), pick(edit rng, likely_people)]
  }

  if rng.below(8) == 0 { message.to.push(pick(edit rng, likely_people)) }
  file.messages.push(message)
}

const gaps: List<Text> = [
  " ", " ", " ", ", ", ".\n> ", " ($", "-", "—", "” “", "?\r\n", " -- ", "\t",
]

// Changes a text's case, punctuation and line breaks, as mail programs and people do.
pub fn punctuate(edit rng: Rng, edit text: Text) {
  var marked: Text = pick(edit rng, gaps).trim_prefix(" ")
  for word in text.words() {
    marked += if rng.below(4) == 0 { word.upper_ascii() } else { copy word }
    marked += pick(edit rng, gaps)
  }

  text = copy marked.trim_suffix(" ")
}

fn punctuate_document(edit rng: Rng, edit title: Text, edit body: Text, edit tags: [Tag]) {
  punctuate(edit rng, edit title)
  punctuate(edit rng, edit body)
  for edit tag in tags {
    if edit tag.passage is some(text) { punctuate(edit rng, edit text) }
  }
}

fn punctuate_all(edit rng: Rng, edit file: CaseFile) {
  for edit message in file.messages {
    punctuate_document(edit rng, edit message.subject, edit message.body, edit message.tags)
    for edit each in message.attachments {
      punctuate_document(edit rng, edit each.name, edit each.text, edit each.tags)
    }
  }

  for edit link in file.quotes {
    if edit link.passage is some(text) { punctuate(edit rng, edit text) }
    if edit link.reworded is some(text) { punctuate(edit rng, edit text) }
  }
}

// Gives someone a second role, which may begin or end on the day of a message.
fn add_role(edit rng: Rng, edit file: CaseFile) {
  days = ["2025-06-29", "2025-06-30", "2025-07-01", "2025-07-02"].map(text => day(text))
  first = rng.below(days.size)
  until: Date? = if rng.below(3) == 0 { none } else { pick(edit rng, days[first..]) }
  role = Role { role: pick(edit rng, file.rules.roles.keys()), from: days[first], until }
  edit roles = file.people[rng.below(file.people.size)].roles
  roles.insert(rng.below(roles.size + 1), role)
}

pub fn random_case(seed: u64) -> CaseFile {
  var rng = random.new(seed), file = case_of([]), drafts = List<Attachment>()
  file.rules.copy_words = 1 + rng.below(4)
  file.rules.boilerplate = ["footer", "Kind regards,"]
  for _ in 0..1 + rng.below(3) { add_message(edit rng, edit file, edit drafts, "2025-06-30") }
  for _ in 0..rng.below(3) { add_message(edit rng, edit file, edit drafts, "2025-07-01") }
  rng.shuffle(edit file.messages)
  if rng.below(3) == 0 { file.rules.shortest_copy_words = 2 + rng.below(2) }
  if rng.below(3) == 0 { file.rules.advice_without_counsel = :produce }
  file.rules.roles["supplier"] = :outsider
  for _ in 0..rng.below(4) { add_role(edit rng, edit file) }
  if rng.below(2) == 0 { punctuate_all(edit rng, edit file) }
  file
}

// Returns a case in which letters of advice begin alike, and other mail is put together from parts
// of them, and of each other, or rewords them. Some parts are tagged. It ends with a few words of
// each message, to show what's sought.
pub fn patchwork_case(seed: u64) -> CaseFile {
  var rng = random.new(seed), file = case_of([])
  file.rules.copy_words = 3 + rng.below(3)
  file.rules.shortest_copy_words = pick(edit rng, [1, 1, 2])
  file.rules.boilerplate = ["footer"]
  for id in ["a", "b"] {
    file.messages.push(mail(id, "lee", "ann", "p q r s t {some_words(edit rng, 3)}", :legal_advice))
  }

  for number in 0..4 {
    var message = mail("m{number}", "ann", "bob", "")
    if rng.below(5) == 0 {
      message = mail(message.id, "ann", "lee", "", :advice_request)
    }

    for _ in 0..2 {
      source = pick(edit rng, file.messages)
      passage = if rng.below(4) == 0 { copy source.body } else { part_of(edit rng, source.body) }
      message.body += "{passage} {if rng.below(2) == 0 { some_words(edit rng, 1) } else { "" }} "
      if rng.below(4) > 0 { file.quotes.push(quoting(source.id, message.id, passage)) }
    }

    file.messages.push(message)
  }

  if rng.below(2) == 0 { file.rules.advice_without_counsel = :produce }
  for _ in 0..rng.below(3) {
    edit message = file.messages[rng.below(6)]
    message = with_tag(message, pick(edit rng, likely_purposes), part_of(edit rng, message.body))
  }

  for _ in 0..rng.below(3) {
    source = pick(edit rng, file.messages[..6])
    id = "m{file.messages.size}"
    file.quotes.push(quoting(source.id, id, part_of(edit rng, source.body)))
    file.messages.push(mail(id, "ann", "bob", "in other words {id}"))
  }

  parts = file.messages.map(message => part_of(edit rng, part_of(edit rng, message.body)))
  file.messages.push(mail("last", "ann", pick(edit rng, ["bob", "sam"]), parts.join(" and ")))
  file
}

// Returns a case of short threads that are worded alike where each reply meets what it quotes. It
// ends with scraps of them that an outsider had, to show what's sought for which passage.
pub fn threads_case(seed: u64) -> CaseFile {
  var rng = random.new(seed), file = case_of([])
  file.rules.copy_words = 4 + rng.below(3)
  file.rules.shortest_copy_words = pick(edit rng, [1, 1, 2, 3])
  file.rules.boilerplate = ["footer"]
  for thread in 0..3 + rng.below(2) {
    var quoted = ""
    for turn in 0..2 + rng.below(2) {
      id = "t{thread}m{turn}"
      greeting = pick(edit rng, ["hi", "hi lee", "hi lee", "hi lee so"])
      var body = "{greeting} {pick(edit rng, [id, id, "{id} {id}", "ok"])}"
      if turn > 0 {
        body += pick(edit rng, ["\nfooter\n", " "])
        body += "{pick(edit rng, ["at one", "at two", id])} ann roy wrote {quoted}"
        passage: Text? = if rng.below(4) == 0 { part_of(edit rng, quoted) } else { none }
        file.quotes.push(Quote { ..quote("t{thread}m{turn - 1}", id), passage })
      }

      purpose: Purpose = if rng.below(8) == 0 { :business } else { :legal_advice }
      file.messages.push(mail(id, "lee", "ann", body, purpose))
      quoted = body
    }
  }

  for number in 0..2 {
    scrap = part_of(edit rng, part_of(edit rng, pick(edit rng, file.messages).body))
    file.messages.push(mail("m{number}", "ann", pick(edit rng, ["bob", "sam"]), scrap))
  }

  if rng.below(3) == 0 {
    passage = pick(edit rng, ["nowhere", "nowhere", "hi lee", "ann roy wrote hi lee", "ok"])
    file.rulings = [coincidence_everywhere(passage)]
  }

  file
}

// Returns a case of attachments that are linked to each other, most of which have no text.
pub fn scans_case(seed: u64) -> CaseFile {
  var rng = random.new(seed), file = case_of([]), drafts = List<Attachment>()
  for number in 0..2 + rng.below(4) {
    var draft = Attachment { id: "a{number}", name: some_words(edit rng, 3) }
    draft.tags.push(Tag { purpose: pick(edit rng, likely_purposes) })
    if rng.below(6) == 0 { draft.text = some_words(edit rng, 3) }
    for _ in 0..min(number, 1 + rng.below(2)) {
      take_from(edit rng, pick(edit rng, drafts), edit draft, edit file.quotes)
    }

    drafts.push(draft)
    message = mail("m{number}", pick(edit rng, ["ann", "lee", "lee", "sam"]), "bob", "Hi")
    file.messages.push(Message { ..message, attachments: [draft] })
  }

  // A link may name part of a file's name, which both of them have.
  if rng.below(3) == 0 {
    passage = part_of(edit rng, drafts[0].name)
    file.messages[1].attachments[0].name += " {passage}"
    file.quotes.insert(0, quoting("a0", "a1", passage))
  }

  file
}

pub fn mixed_cases(seed: u64) -> List<CaseFile> {
  [random_case(seed), patchwork_case(seed), scans_case(seed)]
}

// Returns the id and the text of each message and attachment.
pub fn drafts_of(file: CaseFile) -> List<Attachment> {
  file.messages.flat_map(message => {
    [Attachment { id: message.id, name: message.subject, text: message.body }] + message.attachments
  })
}

// Like `passage_of`, for a text that may have been punctuated.
pub fn words_of(edit rng: Rng, draft: Attachment) -> Text? {
  name = split_words(draft.name).join(" ")
  passage_of(edit rng, Attachment { ..draft, name, text: split_words(draft.text).join(" ") })
}

const stamps: List<Text> = ["Scanned with CamScanner", "Page intentionally blank"]

// Gives listed boilerplate to most of the blank texts of attachments and of linked messages.
pub fn stamped(seed: u64, given: CaseFile) -> CaseFile {
  var file = copy given, rng = random.new(seed +% 4)
  file.rules.boilerplate += stamps
  for edit message in file.messages {
    if given.quotes.any(link => link.source == message.id and link.passage is none) {
      add_stamp(edit rng, edit message.body)
    }

    for edit each in message.attachments { add_stamp(edit rng, edit each.text) }
  }

  file
}

fn add_stamp(edit rng: Rng, edit text: Text) {
  if not split_words(text).is_empty() { return }
  for _ in 0..rng.below(4) { text += "\n{pick(edit rng, stamps)}" }
}
