// A slow, plain screening to compare the real one with. It calls none of the real code. The only
// letters that it knows are ASCII's and é. The links to a document have to be listed before those
// from it.
import /src/case_file { CaseFile, Message, Person, Purpose, Quote, Ruling, Tag }
import /src/proposals { Action, Basis, Concern, Disclosure, Doubtful, PossibleCopy }
import /src/roles { Standing }
import /src/verdicts { Verdict }

// What the model proposes for a document, and how it reads when it's covered.
pub data Outcome {
  id: Text,
  action: Action,
  grounds: Set<Basis>,
  concerns: Set<Concern>,
  title: Text,
  body: Text,
}

// `mail` is the message that it is, or that it's attached to.
data Document { id: Text, title: Text, body: Text, tags: List<Tag>, mail: Message }

// `start` and `end` count bytes. A body that counts as blank ends in a word with no text, which
// matches nothing.
data Word { document: Int, is_in_body: Bool, text: Text, start: Int, end: Int }

// A place is the positions of some words in a row.
type Place = List<Int>

data Link { originals: List<Place>, copies: List<Place>, is_exact: Bool, joins_scans: Bool = false }

// Some words that are sought as part of a stretch, and the places that repeat them.
data Window { words: Place, repeats: List<Place> }

type Model {
  file: CaseFile,
  documents: List<Document> = [],
  words: List<Word> = [],
  links: List<Link> = [],
  boilerplate: Set<Int> = Set(),
  coincidences: Set<Int> = Set(),
  passages: List<Place> = [],
  windows: List<Window> = [],
}

// `certain` has its words, those that are ruled a copy of it and their linked, exact copies, if
// it's protected. `possible` has its words and all its copies.
data Passage {
  document: Int,
  words: Place,
  status: Verdict,
  certain: Set<Int>,
  possible: Set<Int>,
  disclosed_in: Int?,
}

pub fn outcomes(file: CaseFile) -> List<Outcome> {
  model = Model.of(file)
  passages = model.with_confirmed(model.passages.map(words => model.passage(words)))
  List.filled_by(model.documents.size, document => model.outcome(document, passages))
}

// Returns the words of each passage, whether it's protected or in doubt.
pub fn passage_texts(file: CaseFile) -> List<List<Text>> {
  model = Model.of(file)
  model.passages.map(words => model.texts(words))
}

// Returns the rows of the log, below its heading.
pub fn log_rows(file: CaseFile) -> List<List<Text>> {
  model = Model.of(file)
  var rows = List<List<Text>>()
  all = outcomes(file)
  for document, outcome in all {
    if outcome.action is :produce | :review { continue }
    mail = model.documents[document].mail
    rows.push([
      outcome.id,
      if outcome.id == mail.id { "" } else { mail.id },
      "{mail.date}",
      model.named([mail.from], mail),
      model.named(mail.to, mail),
      model.named(mail.cc, mail),
      model.named(mail.bcc, mail),
      if outcome.action == :redact { "redacted" } else { "withheld" },
      outcome.grounds.map(basis => described(basis, outcome.id)).join("; "),
      model.subject(document, all),
    ])
  }

  rows
}

// Covers the title's protected words, and each four in a row from a passage, or from a body that
// isn't produced in full. It also covers each repeat of a passage, of a withheld body, of the
// document's own body or of a stretch of its protected words.
fn Model.subject(self, document: Int, all: [Outcome]) -> Text {
  title = @positions().filter(at => @words[at].document == document and not @words[at].is_in_body)
  passages = @with_confirmed(@passages.map(words => @passage(words)))
  protected = Set.of(passages.flat_map(each => each.certain.keys()))
  var texts = [@written(document)] + @runs_where(@written(document), at => protected.has(at))
  for other, outcome in all {
    if outcome.action != :produce { texts += fours_in(@body(other)) }
    if outcome.action == :withhold { texts.push(@written(other)) }
  }

  texts += @passages + @passages.flat_map(words => fours_in(words))

  repeats = texts.flat_map(text => @places(@texts(text))).join([])
  @covered(@documents[document].title, title, protected.keys() + repeats)
}

fn fours_in(place: Place) -> List<Place> {
  List.filled_by(max(place.size - 3, 0), start => copy place[start..start + 4])
}

fn Model.named(self, ids: [Text], mail: Message) -> Text {
  ids.map(id => "{@person(id).name} ({@standing(id, mail).name})").join("; ")
}

fn described(basis: Basis, id: Str) -> Text {
  request = if basis.ground == :advice_request { "request for " } else { "" }
  source = if basis.source == id { "" } else { " quoted from {basis.source}" }
  "Confidential {request}legal advice{source}"
}

fn Model.passage(self, words: Place) -> Passage {
  status = @status(words[0])
  possible = @follow(words, false)
  Passage {
    document: @words[words[0]].document,
    words,
    status,
    certain: if status is :protected(_) { @follow(words, true) } else { Set() },
    possible,
    disclosed_in: possible
      .map(at => @words[at].document)
      .filter(document => @is_disclosure(document))
      .min_by(document => (@documents[document].mail.date, document)),
  }
}

// Adds the words for which a possible copy would name a protected passage, where a ruling confirms
// that concern.
fn Model.with_confirmed(self, passages: [Passage]) -> List<Passage> {
  var confirmed = copy passages
  for at in @positions() {
    if passages.any(each => each.certain.has(at)) { continue }
    named = passages.find_where(each => each.status is :protected(_) and each.possible.has(at))
      else continue
    source = @id_of(passages[named].document)
    if @rulings_on(@words[at].document)
        .any(each => each.finding == :copy and each.source == source) {
      confirmed[named].certain.add_all(@follow([at], true))
    }
  }

  confirmed
}

// A word that's a copy of several passages is put down to the first of them. As a possible copy,
// it's put down to one that's in doubt only if none is protected.
fn Model.outcome(self, document: Int, passages: [Passage]) -> Outcome {
  all = @positions().filter(at => @words[at].document == document)
  var grounds = Set<Basis>(), concerns = Set<Concern>(), certain = Set<Int>()
  suspected = passages.filter(each => each.status is :protected(_)) + copy passages
  for at in all {
    if passages.first_where(each => each.certain.has(at)) is some(passage) {
      :protected(ground) = passage.status else panic("it's protected")
      grounds.add(Basis { ground, source: @id_of(passage.document) })
      certain.add(at)
    } else if suspected.first_where(each => each.possible.has(at)) is some(passage) {
      concerns.add(@suspicion(document, passage))
      if passages.first_where(each => each.words.has(at)) is some(own) {
        concerns.add(@suspicion(document, own))
      }
    }

    leaked = passages.first_where(each => each.possible.has(at) and each.disclosed_in is not none)
    if leaked is some(passage) { concerns.add(@waiver(document, passage)) }
  }

  is_read =
    @rulings_on(document).any(each => each.finding == :not_privileged and each.passage is none)
  if @is_scan(document) and not @body(document).any(at => certain.has(at)) and not is_read {
    concerns.add(:unreadable)
  }

  action: Action = if not concerns.is_empty() {
    :review
  } else if grounds.is_empty() {
    :produce
  } else if @body(document).all(at => certain.has(at) or @is_boilerplate(at)) {
    :withhold
  } else {
    :redact
  }

  hidden = all.filter(at => passages.any(each => each.possible.has(at)))
  title = @covered(@documents[document].title, all.filter(at => not @words[at].is_in_body), hidden)
  body = @covered(@documents[document].body, @written(document), hidden)
  Outcome { id: @id_of(document), action, grounds, concerns, title, body }
}

// Writes out each word or a notice, and what's left of the gaps between them.
fn Model.covered(self, text: Str, words: Place, hidden: Place) -> Text {
  var covered = "", end = 0, was_hidden = false
  for at in words {
    word = @words[at]
    is_hidden = hidden.has(at)
    if not (was_hidden and is_hidden) {
      covered += left_of_gap(text[end..word.start], was_hidden, is_hidden)
      covered += if is_hidden { "[REDACTED]" } else { text[word.start..word.end] }
    }

    end = word.end
    was_hidden = is_hidden
  }

  covered + left_of_gap(text[end..], was_hidden, false)
}

fn left_of_gap(gap: Str, follows_notice: Bool, precedes_notice: Bool) -> Str {
  if follows_notice {
    return gap[gap.bytes.find_where(byte => byte.is_space()) else gap.size..]
  }

  if precedes_notice {
    return gap[..(gap.bytes.find_last_where(byte => byte.is_space()) else -1) + 1]
  }

  gap
}

fn Model.suspicion(self, document: Int, passage: Passage) -> Concern {
  if passage.document == document and passage.status is :doubtful(reason) {
    :doubtful(Doubtful { reason })
  } else {
    :possible_copy(PossibleCopy { source: @id_of(passage.document) })
  }
}

fn Model.waiver(self, document: Int, passage: Passage) -> Concern {
  earliest = passage.disclosed_in else panic("it was disclosed")
  named = if @is_disclosure(document) { document } else { earliest }
  :possible_waiver(Disclosure {
    source: @id_of(passage.document),
    disclosed_in: @id_of(named),
    outsiders: @outsiders(named),
  })
}

fn Model.id_of(self, document: Int) -> Text { @documents[document].id }

fn words_in(text: Str, document: Int, is_in_body: Bool) -> List<Word> {
  is_letter = List.filled_by(text.size, at => {
    text[at].is_letter() or text[at].is_digit() or "é".bytes.has(text[at])
  })

  var words = List<Word>(), start = 0
  for run in is_letter.chunks_by(each => each) {
    end = start + run.size
    if run[0] {
      words.push(Word { document, is_in_body, text: text[start..end].lower_ascii(), start, end })
    }

    start = end
  }

  if is_in_body and words.is_empty() {
    words.push(Word { document, is_in_body, text: "", start: 0, end: text.size })
  }

  words
}

pub fn split_words(text: Str) -> List<Text> { words_in(text, 0, false).map(word => word.text) }

fn Model.of(file: CaseFile) -> Model {
  var model = Model { file }
  for mail in file.messages {
    model.add(Document { id: mail.id, title: mail.subject, body: mail.body, tags: mail.tags, mail })
    for each in mail.attachments {
      model.add(Document { id: each.id, title: each.name, body: each.text, tags: each.tags, mail })
    }
  }

  model.links = file.quotes.flat_map(quote => model.links_of(quote))
  for ruling in file.rulings.filter(each => each.finding == :coincidence) {
    for at, document in copy model.documents {
      if (ruling.document else document.id) == document.id {
        model.coincidences.extend(model.ruled_places(ruling, at).join([]))
      }
    }
  }

  model.passages = model
    .runs(model.positions(), at => model.status(at))
    .filter(words => words.any(at => model.status_apart(at) != :open))
  model.windows = model.windows_of_stretches()
  model
}

// Each stretch of words that are in passages, or came from them by exact links, is sought as one
// passage would be.
fn Model.windows_of_stretches(self) -> List<Window> {
  linked = @follow(@passages.join([]), true)
  var windows = List<Window>()
  for stretch in @runs_where(@positions(), at => linked.has(at)) {
    for start, phrase in @phrases_of(stretch) {
      windows.push(Window {
        words: stretch[start..start + phrase.size],
        repeats: @counted(@places(phrase)),
      })
    }
  }

  windows
}

// Returns the words that repeat those of the window's that are `linked`.
fn Window.copies_of(self, linked: Set<Int>) -> List<Int> {
  @repeats.flat_map(place => place.filter(at => linked.has(@words[at - place[0]])))
}

fn Model.add(edit self, document: Document) {
  index = @documents.size
  @words += words_in(document.title, index, false)
  @words += words_in(document.body, index, true)
  @documents.push(document)
  for text in copy @file.rules.boilerplate {
    @boilerplate.extend(@places_in(index, split_words(text)).join([]))
  }

  // Boilerplate alone counts as blank, for links with no passage and for being unreadable.
  is_linked = @file.quotes.any(quote => quote.source == document.id and quote.passage is none)
  if (is_linked or document.id != document.mail.id)
      and @body(index).all(at => @is_boilerplate(at)) {
    @boilerplate.add(@words.size)
    @words.push(Word { document: index, is_in_body: true, text: "", start: 0, end: 0 })
  }
}

fn Model.links_of(self, quote: Quote) -> List<Link> {
  source = @documents.find_where(each => each.id == quote.source) else panic("no source")
  target = @documents.find_where(each => each.id == quote.target) else panic("no target")
  if quote.passage is some(text) {
    return [@link(@places_in(source, split_words(text)), quote, target)]
  }

  @runs(@body(source), _ => true).map(words => @link([words], quote, target))
}

fn Model.link(self, take originals: List<Place>, quote: Quote, target: Int) -> Link {
  source = @words[originals[0][0]].document
  passage = @texts(originals[0])
  reworded = if quote.reworded is some(text) { split_words(text) } else { passage }
  copies = @places_in(target, reworded)
  joins_scans = [source, target].all(each => {
    @is_scan(each) and (passage == [""] or @body(each).size == 1)
  })

  if copies.is_empty() {
    whole = @body(target).filter(at => not joins_scans or @words[at].text == "")
    return Link { originals, copies: [whole], is_exact: false, joins_scans }
  }

  Link { originals, copies, is_exact: passage == reworded, joins_scans }
}

fn Model.is_scan(self, document: Int) -> Bool {
  @id_of(document) != @documents[document].mail.id and @texts(@body(document)).has("")
}

fn Model.positions(self) -> Place { List.filled_by(@words.size, at => Int(at)) }

fn Model.texts(self, place: Place) -> List<Text> { place.map(at => @words[at].text) }

fn Model.body(self, document: Int) -> Place {
  @positions().filter(at => @words[at].document == document and @words[at].is_in_body)
}

fn Model.written(self, document: Int) -> Place { @runs(@body(document), _ => true)[0] }

// Cuts a place at the end of each title and body, before a word with no text, and wherever `key`
// changes.
fn Model.runs<K: Equal + Owned>(self, place: Place, key: fn(Int) -> K) -> List<Place> {
  place
    .chunks_by(at => (@words[at].document, @words[at].is_in_body, @words[at].text == "", key(at)))
    .map(run => copy run)
}

fn Model.places(self, phrase: [Text]) -> List<Place> {
  if phrase.is_empty() or phrase.has("") { return [] }

  var places = List<Place>()
  for start in 0..=@words.size - phrase.size {
    if not every at in 0..phrase.size { @words[start + at].text == phrase[at] } { continue }
    place = List.filled_by(phrase.size, at => start + at)
    if @runs(place, _ => true).size == 1 { places.push(place) }
  }

  places
}

// Leaves out the unlinked matches whose words are all ruled a coincidence.
fn Model.counted(self, places: [Place]) -> List<Place> {
  places.filter(place => place.any(at => not @coincidences.has(at)))
}

// A tag or a link means each of these places, which don't overlap.
fn Model.places_in(self, document: Int, phrase: [Text]) -> List<Place> {
  var places = List<Place>()
  for place in @places(phrase) {
    if @words[place[0]].document == document and not places.any(each => each.has(place[0])) {
      places.push(place)
    }
  }

  places
}

fn Model.is_boilerplate(self, at: Int) -> Bool { @boilerplate.has(at) }

fn Model.is_own(self, at: Int) -> Bool {
  not @is_boilerplate(at)
    and not @links.any(link => link.is_exact and link.copies.size == 1 and link.copies[0].has(at))
}

// Returns the few listed words around this one on its line, if only spaces part them from one of
// the author's own.
fn Model.run_on_around(self, at: Int) -> Place? {
  if not @is_boilerplate(at) { return none }

  document = @words[at].document
  body = @body(document)
  text = @documents[document].body
  run = try @runs(body, each => (@is_boilerplate(each), text[..@words[each].start].count("\n")))
    .first_where(each => each.has(at))
  is_joined = [run[0] - 1, run[run.size - 1] + 1].any(other => {
    if not body.has(other) or not @is_own(other) { return false }
    later = if other < at { other + 1 } else { other }
    gap = text[@words[later - 1].end..@words[later].start]
    gap.bytes.all(byte => byte is ' ' | '\t')
  })

  if is_joined and run.size < @file.rules.copy_words { run } else { none }
}

fn Model.person(self, id: Str) -> Person {
  @file.people.first_where(each => each.id == id) else panic("no person")
}

fn Model.standing(self, id: Str, mail: Message) -> Standing {
  held = @person(id).roles
    .filter(each => each.from <= mail.date <= (each.until else mail.date))
    .map(each => @file.rules.roles[each.role])

  order: List<Standing> = [:outsider, :counsel, :client, :confidant]
  order.first_where(standing => held.has(standing)) else :outsider
}

// Those who were copied come last.
fn everyone_on(mail: Message) -> List<Text> { [mail.from] + mail.to + mail.cc + mail.bcc }

fn Model.outsiders(self, document: Int) -> List<Text> {
  mail = @documents[document].mail
  Set.of(everyone_on(mail).filter(id => @standing(id, mail) == :outsider)).keys()
}

fn Model.rulings_on(self, document: Int) -> List<Ruling> {
  @file.rulings.filter(ruling => ruling.document == @id_of(document))
}

fn Model.is_disclosure(self, document: Int) -> Bool {
  not @outsiders(document).is_empty()
    and @rulings_on(document).all(ruling => ruling.finding != :no_waiver)
}

// Returns what the tags say of this word, or none if it's judged elsewhere, or not at all.
fn Model.purposes(self, at: Int) -> List<Purpose>? {
  document = @words[at].document
  tags = @documents[document].tags
  specific = tags.filter(tag => {
    tag.passage is some(text)
      and @places_in(document, split_words(text)).any(place => place.has(at))
  })

  if not specific.is_empty() { return specific.map(tag => tag.purpose) }

  if @is_in_scope(at) { @whole_purposes(document) } else { none }
}

// Returns whether a tag on the whole document speaks of this word.
fn Model.is_in_scope(self, at: Int) -> Bool {
  document = @words[at].document
  if @texts(@body(document)) == [""] {
    true
  } else if @body(document).any(each => @is_own(each)) {
    @words[at].is_in_body and @is_own(at)
  } else if @body(document).any(each => not @is_boilerplate(each)) {
    @words[at].is_in_body and not @is_boilerplate(at)
  } else {
    not @words[at].is_in_body or @words[at].text == ""
  }
}

fn Model.whole_purposes(self, document: Int) -> List<Purpose>? {
  tags = @documents[document].tags
  overall = tags.filter(tag => tag.passage is none).map(tag => tag.purpose)
  says_nothing = @body(document).all(at => @words[at].text == "" or @is_boilerplate(at))
  is_picked_over = overall.is_empty() and tags.any(tag => {
    found = @places_in(document, split_words(tag.passage else "")).join([])
    is_legal(tag.purpose) and (says_nothing or found.all(at => @words[at].is_in_body))
  })

  if is_picked_over { none } else { overall }
}

fn is_legal(purpose: Purpose) -> Bool { purpose is :legal_advice | :advice_request }

// A passage ends where this changes.
fn Model.status(self, at: Int) -> Verdict {
  @ruled(at, @tagged(at), @is_in_scope(at) or @run_on_around(at) is not none)
}

// Returns the status that a word would have if no boilerplate ran on.
fn Model.status_apart(self, at: Int) -> Verdict { @ruled(at, @tagged_apart(at), @is_in_scope(at)) }

fn Model.ruled(self, at: Int, tagged: Verdict, is_in_scope: Bool) -> Verdict {
  document = @words[at].document
  judging = @rulings_on(document).filter(each => {
    each.finding is :legal_advice | :advice_request | :not_privileged
  })

  var met = judging.filter(each => @ruled_places(each, document).any(place => place.has(at)))
  if met.is_empty() and (is_in_scope or tagged != :open) {
    met = judging.filter(each => each.passage is none)
  }

  last = met.last_where(each => met.all(other => other.date <= each.date)) else return tagged
  match last.finding {
    :legal_advice => :protected(:legal_advice)
    :advice_request => :protected(:advice_request)
    else => :open
  }
}

fn Model.ruled_places(self, ruling: Ruling, document: Int) -> List<Place> {
  @places_in(document, split_words(ruling.passage else return []))
}

// Listed words that run on have the status of the whole document's tags, if a word beside them has
// it and no other tag names them.
fn Model.tagged(self, at: Int) -> Verdict {
  run = @run_on_around(at) else return @tagged_apart(at)
  if @purposes(at) is not none { return @tagged_apart(at) }

  whole = @judged(at, @whole_purposes(@words[at].document))
  is_joined = run.all(each => @purposes(each) is none)
    and [run[0] - 1, run[run.size - 1] + 1].any(other => {
      @body(@words[at].document).has(other) and @tagged_apart(other) == whole
    })

  if is_joined { whole } else { :open }
}

fn Model.tagged_apart(self, at: Int) -> Verdict { @judged(at, @purposes(at)) }

fn Model.judged(self, at: Int, said: List<Purpose>?) -> Verdict {
  purposes = said else return :open
  mail = @documents[@words[at].document].mail
  standings = everyone_on(mail).map(id => @standing(id, mail))
  if purposes.has(:unsure) { return :doubtful(:reviewer_unsure) }
  if purposes.is_empty() and standings.has(:counsel) { return :doubtful(:untagged) }
  if not purposes.any(each => is_legal(each)) { return :open }
  if not standings.has(:counsel) {
    return if @file.rules.advice_without_counsel == :review {
      :doubtful(:no_counsel)
    } else {
      :open
    }
  }

  if not purposes.all(each => is_legal(each)) { return :doubtful(:reviewers_disagree) }
  if standings.has(:outsider) { return :doubtful(:outsider_present) }
  if not standings[..1 + mail.to.size].has(:counsel) { return :doubtful(:counsel_only_copied) }
  :protected(if purposes.has(:legal_advice) { :legal_advice } else { :advice_request })
}

// Returns the words of a passage and of its copies, by going over the links until nothing's new.
fn Model.follow(self, passage: Place, is_exact_only: Bool) -> Set<Int> {
  var found = Set.of(passage), known_size = 0
  if not is_exact_only {
    parts = @runs_where(passage, at => @status_apart(at) != :open)
      .filter(side => @is_sought_alone(side, passage))
    found.extend(@pasted(passage, [passage] + @tagged_pieces(passage) + parts, @windows))
  }

  while found.size > known_size {
    known_size = found.size
    for link in @links {
      if link.is_exact {
        for original in link.originals {
          found.extend(link.carry(original, original.filter(at => found.has(at))))
        }
      } else if not is_exact_only and link.originals.join([]).any(at => found.has(at)) {
        found.extend(@reworded(link.copies))
      }

      if link.joins_scans and not is_exact_only { found.extend(link.carry_back(found)) }
    }
  }

  found
}

// Returns the words that the link makes of some words of one of its originals, if it's exact.
fn Link.carry(self, original: Place, words: [Int]) -> List<Int> {
  if not @is_exact { return [] }

  @copies.flat_map(place => words.map(at => place[at - original[0]]))
}

// Returns the originals of those of the link's copies that have been found.
fn Link.carry_back(self, found: Set<Int>) -> List<Int> {
  @originals.flat_map(original => original.filter(at => {
    made = if @is_exact { @carry(original, [at]) } else { @copies.join([]) }
    made.any(each => found.has(each))
  }))
}

fn Model.tagged_pieces(self, passage: Place) -> List<Place> {
  document = @words[passage[0]].document
  tagged = @documents[document].tags.flat_map(tag => if tag.passage is some(text) {
    @places_in(document, split_words(text))
  } else {
    []
  })

  (tagged + @ruled_pieces(document)).map(place => place.filter(at => passage.has(at)))
}

// Returns the places that rulings protect by a passage, unless they've lost all their words.
fn Model.ruled_pieces(self, document: Int) -> List<Place> {
  @rulings_on(document)
    .filter(ruling => ruling.finding is :legal_advice | :advice_request)
    .flat_map(ruling => @ruled_places(ruling, document))
    .filter(place => place.any(at => @status(at) != :open))
}

// Returns the places, in any document, that a tag or a ruling says are or may be legal.
fn Model.picked_out(self) -> List<Place> {
  var places = List<Place>()
  for at, document in @documents {
    places += @ruled_pieces(at)
    for tag in document.tags {
      if tag.passage is some(text) and (is_legal(tag.purpose) or tag.purpose == :unsure) {
        places += @places_in(at, split_words(text))
      }
    }
  }

  places
}

fn Model.reworded(self, places: [Place]) -> List<Int> {
  own_runs = places.flat_map(place => @runs_where(place, at => @is_own(at)))
  sentences = places
    .flat_map(place => @runs_where(place, at => @is_own(at) or @run_on_around(at) is not none))
    .filter(run => run.any(at => @is_own(at)))
  sides = own_runs.filter(side => {
    sentences.any(run => run.has(side[0]) and @is_sought_alone(side, run))
  })

  trimmed = places.flat_map(place => {
    said = place.filter(at => not @is_boilerplate(at))
    place.filter(at => said.any(each => each <= at) and said.any(each => each >= at))
  })

  places.join([]) + @pasted(trimmed + sentences.join([]), sides + sentences)
}

fn Model.is_sought_alone(self, side: Place, whole: Place) -> Bool {
  side.size is not 1 | 2 | 3 or whole.all(at => side.has(at) or @is_boilerplate(at))
}

fn Model.runs_where(self, place: Place, counts: fn(Int) -> Bool) -> List<Place> {
  @runs(place, at => counts(at)).filter(run => counts(run[0]))
}

// Returns the unlinked copies of a passage or a rewording. They're found by the phrases of
// `sought`, by what's tagged in a linked copy, and by each piece that a link or a tag names in its
// words or in a copy of them. A scrap is only followed along links, from the round after it's met,
// which is when a piece is found too. A passage also has its share of the `windows`.
fn Model.pasted(self, words: [Int], sought: [Place], windows: [Window] = []) -> List<Int> {
  linked = @follow(copy words, true)
  tagged = @picked_out().flat_map(place => @runs_where(place, at => linked.has(at)))
  var phrases = Set.of((sought + tagged).flat_map(place => @phrases_of(place)))
  for window in windows {
    if window.words.all(at => linked.has(at)) { phrases.add(@texts(window.words)) }
  }

  repeated = windows.flat_map(window => window.copies_of(linked))
  var scraps = Set<List<Text>>()

  // A tag makes the pieces that a link would, if it led nowhere.
  tags: List<Link> = [Link { originals: @picked_out(), copies: [], is_exact: false }]
  loop {
    places = phrases.keys().flat_map(phrase => @places(phrase))
    known_size = phrases.size + scraps.size
    known_scraps = copy scraps
    var found = Set.of(words + tagged.join([]) + repeated + @counted(places).join([]))
    for link in @links + tags {
      for original in link.originals {
        for piece in @runs_where(original, at => found.has(at)) {
          // What's sought already is a copy in the target, even if it's ruled a coincidence there.
          inside = places.filter(place => place.all(at => piece.has(at)))
          found.extend(link.carry(original, inside.join([])))
          is_caught = piece.size >= @file.rules.copy_words and not inside.is_empty()
          is_scrap = piece.size is 1 | 2 | 3
            and original.any(at => not piece.has(at))
            and not piece.any(at => linked.has(at))
          if is_caught or piece.size < @file.rules.shortest_copy_words {
            found.extend(link.carry(original, piece))
          } else if is_scrap {
            scraps.add(@texts(piece))
          } else {
            phrases.add(@texts(piece))
          }

          if known_scraps.has(@texts(piece)) { found.extend(link.carry(original, piece)) }
        }
      }
    }

    if phrases.size + scraps.size == known_size { return repeated + @counted(places).join([]) }
  }
}

fn Model.phrases_of(self, place: Place) -> List<List<Text>> {
  if place.size < @file.rules.shortest_copy_words { return [] }

  size = min(place.size, @file.rules.copy_words)
  List.filled_by(place.size - size + 1, start => @texts(copy place[start..start + size]))
}
