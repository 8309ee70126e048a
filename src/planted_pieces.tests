// Has the team pick out a piece of some advice, and then plants that piece in another email with no
// link. The answers are known from how each case is made, and owe nothing to the model.
import random { Rng }
import ./case_file { Attachment, CaseFile, Message, Purpose, Quote }
import ./production { cleared_documents }
import ./proposals { Concern }
import ./screening { screen }
import ./tests/support/answers { copy_of, waiver }
import ./tests/support/samples { case_of, mail, quote, quoting, ruling, ruling_on, with_tag }

// Each word of the advice is different, and no ordinary word is like them.
fn advice_words(edit rng: Rng) -> List<Text> {
  List.filled_by(1 + rng.below(24), at => "secret{at}")
}

fn part_of(edit rng: Rng, words: [Text]) -> List<Text> {
  start = rng.below(words.size)
  copy words[start..start + 1 + rng.below(words.size - start)]
}

// Returns a case with one message, whose one passage is the advice. It may be in doubt.
fn case_with(edit rng: Rng, advice: [Text]) -> CaseFile {
  text = advice.join(" ")
  purpose: Purpose = if rng.below(4) == 0 { :unsure } else { :legal_advice }
  message = if rng.below(2) == 0 {
    mail("advice", "lee", "ann", text, purpose)
  } else {
    with_tag(mail("advice", "lee", "ann", "before {text} after"), purpose, text)
  }

  var file = case_of([message])
  file.rules.copy_words = 1 + rng.below(10)
  file.rules.shortest_copy_words = 1 + rng.below(4)
  file
}

// Returns a message with the words in one of the four places that can hold text, and the id of the
// document that has them.
fn carrier(edit rng: Rng, to: Str, words: [Text]) -> (Message, Text) {
  text = "Look: {words.join(" ")}!"
  var message = mail("carrier", "bob", to, "Hi")
  place = rng.below(4)
  match place {
    0 => message.subject = text
    1 => message.body = text
    2 => message.attachments = [Attachment { id: "file", name: text, text: "Hi" }]
    else => message.attachments = [Attachment { id: "file", name: "memo", text }]
  }

  (message, if place < 2 { "carrier" } else { "file" })
}

// `source` is the document that the copy has to be put down to.
fn expect_caught(edit rng: Rng, file: CaseFile, piece: [Text], source: Str = "advice") {
  if piece.size < file.rules.shortest_copy_words { return }

  is_leaked = rng.below(2) == 0
  (message, id) = carrier(edit rng, if is_leaked { "sam" } else { "ann" }, piece)
  planted = CaseFile { ..file, messages: file.messages + [message] }
  screening = screen(planted)
  for cleared in cleared_documents(screening) {
    expect not "{cleared.title} {cleared.body}".contains("secret")
  }

  leak = waiver("advice", id, "sam")
  for screened in screening.documents {
    proposal = screened.proposal
    if proposal.id == id {
      expect proposal.concerns.has(copy_of(source))
      expect proposal.action == :review and proposal.grounds.is_empty()
    }

    has_advice = "{screened.document.title} {screened.document.body}".contains("secret")
    expect proposal.concerns.has(leak) == (is_leaked and has_advice)
    if is_leaked and has_advice { expect proposal.action == :review }
  }
}

fn expect_no_change(edit rng: Rng, file: CaseFile, words: [Text]) {
  (message, _) = carrier(edit rng, "sam", words)
  proposals = screen(CaseFile { ..file, messages: file.messages + [message] }).proposals()
  size = file.messages.size
  expect proposals[..size] == screen(file).proposals()
  expect proposals[size..].all(proposal => proposal.action == :produce)
}

test "a tagged piece of advice never goes out, and a lawyer is told if it has" (seed: u64) {
  var rng = random.new(seed)
  advice = advice_words(edit rng)
  var file = case_with(edit rng, advice)
  pieces = List.filled_by(1 + rng.below(3), _ => part_of(edit rng, advice))
  edit message = file.messages[0]
  purpose = message.tags[message.tags.size - 1].purpose
  for piece in pieces { message = with_tag(message, purpose, piece.join(" ")) }
  for piece in pieces { expect_caught(edit rng, file, piece) }
}

test "a piece that a ruling names never goes out, in the advice or in a paste of it" (seed: u64) {
  var rng = random.new(seed)
  advice = advice_words(edit rng)
  var file = case_with(edit rng, advice)
  file.rulings.push(ruling(:legal_advice, "advice"))
  file.messages[0] = mail("advice", "lee", "ann", advice.join(" "), none)
  file.messages.push(mail("paste", "ann", "bob", advice.join(" ")))
  piece = part_of(edit rng, advice)
  document = if rng.below(2) == 0 { "advice" } else { "paste" }
  file.rulings.push(ruling_on(:legal_advice, document, piece.join(" ")))
  expect_caught(edit rng, file, piece)
}

test "to list a few words of a sentence as boilerplate never lets a copy of it go out" (seed: u64) {
  var rng = random.new(seed)
  advice = advice_words(edit rng)
  text = advice.join(" ")
  var file = case_of([mail("advice", "lee", "ann", text, :legal_advice)])
  file.rules.copy_words = 2 + rng.below(9)
  file.rules.shortest_copy_words = 1 + rng.below(4)
  listed = part_of(edit rng, advice)
  size = min(listed.size, file.rules.copy_words - 1)
  if size == advice.size or advice.size < file.rules.shortest_copy_words { return }

  file.rules.boilerplate = [listed[..size].join(" ")]
  var copied = copy advice

  // The sentence may be a rewording of the advice.
  if rng.below(3) == 0 {
    file.messages[0].body = "secret opinion"
    file.messages.push(mail("m1", "ann", "bob", "Hi.\n{text}"))
    file.quotes.push(Quote { source: "advice", target: "m1", reworded: text })
  }

  if advice.size > file.rules.copy_words {
    start = rng.below(advice.size - file.rules.copy_words + 1)
    copied = copy advice[start..start + file.rules.copy_words]
  }

  expect_caught(edit rng, file, copied)
}

test "a side of listed words is sought just if it's four words or more, or there's no other side" {
  for seed in 0..500 {
    var rng = random.new(u64(seed))
    var sides = List.filled_by(2 + rng.below(2), side => {
      List.filled_by(rng.below(6), at => "secret{side}x{at}")
    })

    text = sides.map(side => side.join(" ")).join(" regards ")
    sides.retain(side => not side.is_empty())
    var file = case_of([mail("advice", "lee", "ann", text, :legal_advice)])
    file.rules.boilerplate = ["Regards"]
    match rng.below(3) {
      // A subject that's advice too is a passage of its own, and adds no words to a side.
      0 => {
        subject = "secret heading in full"
        file.messages[0] = with_tag(Message { ..file.messages[0], subject }, :legal_advice, subject)
      }
      1 => {
        file.messages[0].body = "secret opinion"
        file.messages.push(mail("m1", "ann", "bob", "Hi.\n{text}"))
        file.quotes.push(Quote { source: "advice", target: "m1", reworded: text })
      }
      else => {}
    }

    for side in sides {
      if side.size > 3 or sides.size == 1 {
        expect_caught(edit rng, file, side)
      } else {
        expect_no_change(edit rng, file, side)
      }
    }
  }
}

// A case in which some advice is passed from each message to the next.
type Trail {
  file: CaseFile,
  advice: List<Text>,      // as the last message has it
  is_linked: Bool = true,  // whether only links lie between that and the advice or its rewording
  is_scrap: Bool = false,
  pieces: List<List<Text>> = [],
  scraps: List<List<Text>> = [],
}

fn Trail.drawn(edit rng: Rng, most: Int = 6) -> Trail {
  advice = advice_words(edit rng)
  var trail = Trail { file: case_with(edit rng, advice), advice }
  while not trail.advice.is_empty() and trail.file.messages.size < most { trail.pass_on(edit rng) }
  trail
}

// Adds a message that quotes, pastes or rewords the last one, among ordinary words of its own.
fn Trail.pass_on(edit self, edit rng: Rng) {
  last = @file.messages[@file.messages.size - 1]
  id = "m{@file.messages.size}"
  var words = copy @advice
  match rng.below(6) {
    0 if words.size >= @file.rules.shortest_copy_words and not @is_scrap => @is_linked = false
    1 => {
      words = advice_words(edit rng).map(word => "{id}{word}")
      @file.quotes.push(Quote { source: last.id, target: id, reworded: words.join(" ") })
      @is_linked = true
    }
    else => {
      words = part_of(edit rng, last.body.words().map(word => copy word))
      @file.quotes.push(Quote { source: last.id, target: id, passage: words.join(" ") })
    }
  }

  @file.messages.push(mail(id, "ann", "bob", "before{id} {words.join(" ")} after{id}"))
  @advice = words.filter(word => word.contains("secret"))
  @is_scrap = 1 <= @advice.size <= 3 and @advice != words and not @is_linked
  if @is_scrap { @scraps.push(@advice) } else { @pieces.push(@advice) }
}

test "a linked piece of advice never goes out, however it came to be quoted" (seed: u64) {
  var rng = random.new(seed)
  trail = Trail.drawn(edit rng)
  var file = copy trail.file

  // An outsider may have all the words that were only quoted along with the advice.
  ordinary = file.messages.flat_map(message => {
    message.body.words().filter(word => not word.contains("secret")).map(word => copy word)
  })

  file.messages.push(mail("ordinary", "ann", "sam", ordinary.join(" ")))
  expect screen(file).proposals()[file.messages.size - 1].action == :produce
  rng.shuffle(edit file.quotes)
  for planted in trail.pieces { expect_caught(edit rng, file, planted) }
}

// Returns some words of the last message, and the advice in them, unless that's a scrap.
fn Trail.pick_out(self, edit rng: Rng) -> (Text, List<Text>) {
  last = @file.messages[@file.messages.size - 1]
  words = part_of(edit rng, last.body.words().map(word => copy word))
  advice = words.filter(word => word.contains("secret"))
  is_scrap = advice.size <= 3 and advice != words and not @is_linked
  (words.join(" "), if is_scrap { [] } else { advice })
}

test "advice that a reworded link names never goes out, in whichever copy it's named" {
  for seed in 0..1000 {
    var rng = random.new(u64(seed))
    trail = Trail.drawn(edit rng, 1 + seed % 4)
    (passage, piece) = trail.pick_out(edit rng)
    var file = copy trail.file
    source = file.messages[file.messages.size - 1].id
    reworded: Text? = if rng.below(2) == 0 { "secret gist" } else { none }
    file.quotes.push(Quote { source, target: "gist", passage, reworded })
    file.messages.push(mail("gist", "ann", "bob", "secret gist"))
    if piece.is_empty() { continue }
    rng.shuffle(edit file.quotes)
    expect_caught(edit rng, file, piece)
  }
}

test "advice that a tag names never goes out, in whichever copy it's named" {
  for seed in 0..1000 {
    var rng = random.new(u64(seed))
    trail = Trail.drawn(edit rng, 2 + seed % 4)
    (passage, piece) = trail.pick_out(edit rng)
    if piece.is_empty() { continue }
    var file = copy trail.file
    if rng.below(3) > 0 { file.rules.advice_without_counsel = :produce }
    edit last = file.messages[file.messages.size - 1]
    last = with_tag(last, if rng.below(3) == 0 { :unsure } else { :legal_advice }, passage)
    rng.shuffle(edit file.quotes)
    expect_caught(edit rng, file, piece)
  }
}

test "a piece of advice never goes out, in whichever linked copy it was tagged" (seed: u64) {
  var rng = random.new(seed)
  var words = advice_words(edit rng)
  var file = case_with(edit rng, words)
  if rng.below(2) == 0 { file.rules.advice_without_counsel = :produce }
  for number in 0..1 + rng.below(3) {
    id = "m{number}"
    var link = Quote { source: file.messages[number].id, target: id }
    if rng.below(5) == 0 {
      words = advice_words(edit rng).map(word => "{id}{word}")
      link.reworded = words.join(" ")
    } else {
      words = part_of(edit rng, words)
      link.passage = words.join(" ")
    }

    file.quotes.push(link)
    from: Str = if rng.below(3) == 0 { "lee" } else { "ann" }
    file.messages.push(mail(id, from, "bob", "before{id} {words.join(" ")} after{id}"))
  }

  // The tag may take in an ordinary word too.
  edit last = file.messages[file.messages.size - 1]
  piece = part_of(edit rng, words)
  is_wider = piece[0] == words[0] and rng.below(2) == 0
  tagged = (if is_wider { "before{last.id} " } else { "" }) + piece.join(" ")
  purpose: Purpose = if rng.below(3) == 0 { :unsure } else { :legal_advice }
  last = with_tag(last, purpose, tagged)
  (id, is_protected) = (copy last.id, last.from == "lee" and purpose == :legal_advice)

  // If the tagged words are protected and the advice is in doubt, a copy of both names the former.
  // A wider tag's passage is caught by its runs, or by what a link names in a copy of its stretch.
  is_in_doubt = file.messages[0].tags.any(tag => tag.purpose == :unsure)
  is_stretch_copied =
    file.quotes.all(link => link.reworded is none) and words.size >= file.rules.copy_words
  is_of_both =
    not is_wider or piece.size >= file.rules.copy_words or (is_stretch_copied and piece.size > 3)
  source: Str = if is_protected and is_in_doubt and is_of_both { id } else { "advice" }
  expect_caught(edit rng, file, piece, source)
}

// Whether these words have a run of the advice in them, or one of its pieces.
fn Trail.seeks(self, words: [Text]) -> Bool {
  words.size >= @file.rules.copy_words
    or @pieces.any(piece => not piece.is_empty() and piece.all(word => words.has(word)))
}

test "to repeat a scrap with no link changes nothing" {
  var count = 0
  for seed in 0..3000 {
    var rng = random.new(u64(seed))
    trail = Trail.drawn(edit rng)
    for scrap in trail.scraps {
      if trail.seeks(scrap) { continue }

      expect_no_change(edit rng, trail.file, scrap)
      count += 1
    }
  }

  expect count >= 50
}

test "a scrap that links lead to never goes out, and a lawyer is told if it has" {
  var count = 0
  for seed in 0..3000 {
    var rng = random.new(u64(seed))
    var trail = Trail.drawn(edit rng)
    if not trail.is_scrap { continue }

    for cleared in cleared_documents(screen(trail.file)) {
      expect not cleared.body.contains("secret")
    }

    edit last = trail.file.messages[trail.file.messages.size - 1]
    last.to = ["sam"]
    leak = waiver("advice", last.id, "sam")
    expect screen(trail.file).proposals().all(proposal => proposal.concerns.has(leak))
    count += 1
  }

  expect count >= 20
}

// Returns a case that ends with a message of nothing but passages, some its own and some quoted
// along links, and that message's words. Each word begins with the id of its passage's document.
fn joined_passages(edit rng: Rng) -> (CaseFile, List<Text>) {
  var file = case_of([]), joined = mail("joined", "lee", "ann", "", none), all = List<Text>()
  file.rules.copy_words = 1 + rng.below(10)
  file.rules.shortest_copy_words = 1 + rng.below(4)
  for number in 0..2 + rng.below(3) {
    id: Text = if rng.below(2) == 0 { "joined" } else { "m{number}" }
    var words = List.filled_by(1 + rng.below(12), at => "{id}secret{number}x{at}")
    purposes: List<Purpose> = [:legal_advice, :advice_request, :unsure]
    purpose = purposes[rng.below(3)]
    if id == "joined" {
      joined = with_tag(joined, purpose, words.join(" "))
    } else {
      file.messages.push(mail(id, "lee", "ann", words.join(" "), purpose))
      file.messages.push(mail("via{id}", "ann", "bob", "FYI {words.join(" ")}"))
      words = part_of(edit rng, words)
      file.quotes += [quote(id, "via{id}"), quoting("via{id}", "joined", words.join(" "))]
    }

    all += words
  }

  file.messages.push(Message { ..joined, body: all.join(" ") })
  (file, all)
}

test "a run of words is caught however many passages it straddles, as a copy of just those" {
  for seed in 0..1000 {
    var rng = random.new(u64(seed))
    (file, words) = joined_passages(edit rng)
    if words.size < file.rules.shortest_copy_words { continue }

    size = min(words.size, file.rules.copy_words)
    start = rng.below(words.size - size + 1)
    copied = words[start..start + size]
    (message, id) = carrier(edit rng, "sam", copied)
    proposals = screen(CaseFile { ..file, messages: file.messages + [message] }).proposals()
    sources = Set.of(copied.map(word => copy word.cut_text("secret").0))
    var expected = Set<Concern>()
    for source in sources {
      expected.add(copy_of(source))
      expected.add(waiver(source, id, "sam"))
    }

    planted = proposals.first_where(each => each.id == id) else panic("it was planted")
    expect planted.action == :review and planted.grounds.is_empty()
    expect Set.of(planted.concerns) == expected
    for proposal in proposals {
      if sources.has(proposal.id) { expect proposal.action == :review }
    }
  }
}
