// Makes up some advice, and plants words of it in another email with no link. The answers are
// known from how each case is made, and owe nothing to the model.
import random { Rng }
import /src/case_file { Attachment, CaseFile, Message, Purpose, Quote }
import /src/production { cleared_documents }
import /src/screening { screen }
import ./answers { copy_of, waiver }
import ./samples { case_of, mail, with_tag }

// Each word of the advice is different, and no ordinary word is like them.
pub fn advice_words(edit rng: Rng) -> List<Text> {
  List.filled_by(1 + rng.below(24), at => "secret{at}")
}

pub fn some_run(edit rng: Rng, words: [Text]) -> List<Text> {
  start = rng.below(words.size)
  copy words[start..start + 1 + rng.below(words.size - start)]
}

// Returns a case with one message, whose one passage is the advice. It may be in doubt.
pub fn case_with(edit rng: Rng, advice: [Text]) -> CaseFile {
  text = advice.join(" ")
  purpose: Purpose = if rng.below(4) == 0 { :unsure } else { :legal_advice }
  message = if rng.below(2) == 0 {
    mail("advice", "lee", "ann", text, purpose)
  } else {
    with_tag(mail("advice", "lee", "ann", "before {text} after"), purpose, text)
  }

  var file = case_of([message])
  file.rules.copy_words = 1 + rng.below(10)
  file.rules.shortest_copy_words = 1 + rng.below(4)
  file
}

// Returns a message with the words in one of the four places that can hold text, and the id of the
// document that has them.
pub fn carrier(edit rng: Rng, to: Str, words: [Text]) -> (Message, Text) {
  text = "Look: {words.join(" ")}!"
  var message = mail("carrier", "bob", to, "Hi")
  place = rng.below(4)
  match place {
    0 => message.subject = text
    1 => message.body = text
    2 => message.attachments = [Attachment { id: "file", name: text, text: "Hi" }]
    else => message.attachments = [Attachment { id: "file", name: "memo", text }]
  }

  (message, if place < 2 { "carrier" } else { "file" })
}

// `source` is the document that the copy has to be put down to.
pub fn expect_caught(edit rng: Rng, file: CaseFile, piece: [Text], source: Str = "advice") {
  if piece.size < file.rules.shortest_copy_words { return }

  is_leaked = rng.below(2) == 0
  (message, id) = carrier(edit rng, if is_leaked { "sam" } else { "ann" }, piece)
  planted = CaseFile { ..file, messages: file.messages + [message] }
  screening = screen(planted)
  for cleared in cleared_documents(screening) {
    expect not "{cleared.title} {cleared.body}".contains("secret")
  }

  leak = waiver("advice", id, "sam")
  for screened in screening.documents {
    proposal = screened.proposal
    if proposal.id == id {
      expect proposal.concerns.has(copy_of(source))
      expect proposal.action == :review and proposal.grounds.is_empty()
    }

    has_advice = "{screened.document.title} {screened.document.body}".contains("secret")
    expect proposal.concerns.has(leak) == (is_leaked and has_advice)
    if is_leaked and has_advice { expect proposal.action == :review }
  }
}

pub fn expect_no_change(edit rng: Rng, file: CaseFile, words: [Text]) {
  (message, _) = carrier(edit rng, "sam", words)
  proposals = screen(CaseFile { ..file, messages: file.messages + [message] }).proposals()
  size = file.messages.size
  expect proposals[..size] == screen(file).proposals()
  expect proposals[size..].all(proposal => proposal.action == :produce)
}

// A case in which some advice is passed from each message to the next.
pub data Trail {
  file: CaseFile,
  advice: List<Text>,      // as the last message has it
  is_linked: Bool = true,  // whether only links lie between that and the advice or its rewording
  is_scrap: Bool = false,
  pieces: List<List<Text>> = [],
  scraps: List<List<Text>> = [],
}

pub fn Trail.drawn(edit rng: Rng, most: Int = 6) -> Trail {
  advice = advice_words(edit rng)
  var trail = Trail { file: case_with(edit rng, advice), advice }
  while not trail.advice.is_empty() and trail.file.messages.size < most { trail.pass_on(edit rng) }
  trail
}

// Adds a message that quotes, pastes or rewords the last one, among ordinary words of its own.
fn Trail.pass_on(edit self, edit rng: Rng) {
  last = @file.messages[@file.messages.size - 1]
  id = "m{@file.messages.size}"
  var words = copy @advice
  match rng.below(6) {
    0 if words.size >= @file.rules.shortest_copy_words and not @is_scrap => @is_linked = false
    1 => {
      words = advice_words(edit rng).map(word => "{id}{word}")
      @file.quotes.push(Quote { source: last.id, target: id, reworded: words.join(" ") })
      @is_linked = true
    }
    else => {
      words = some_run(edit rng, last.body.words().map(word => copy word))
      @file.quotes.push(Quote { source: last.id, target: id, passage: words.join(" ") })
    }
  }

  @file.messages.push(mail(id, "ann", "bob", "before{id} {words.join(" ")} after{id}"))
  @advice = words.filter(word => word.contains("secret"))
  @is_scrap = 1 <= @advice.size <= 3 and @advice != words and not @is_linked
  if @is_scrap { @scraps.push(@advice) } else { @pieces.push(@advice) }
}

// Returns some words of the last message, and the advice in them, unless that's a scrap.
pub fn Trail.pick_out(self, edit rng: Rng) -> (Text, List<Text>) {
  last = @file.messages[@file.messages.size - 1]
  words = some_run(edit rng, last.body.words().map(word => copy word))
  advice = words.filter(word => word.contains("secret"))
  is_scrap = advice.size <= 3 and advice != words and not @is_linked
  (words.join(" "), if is_scrap { [] } else { advice })
}

// Whether these words have a run of the advice in them, or one of its pieces.
pub fn Trail.seeks(self, words: [Text]) -> Bool {
  words.size >= @file.rules.copy_words
    or @pieces.any(piece => not piece.is_empty() and piece.all(word => words.has(word)))
}
