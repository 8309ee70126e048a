// Has the team pick out a piece of some advice, and then plants that piece in another email with no
// link. The answers are known from how each case is made, and owe nothing to the model.
import random { Rng }
import ./case_file { Attachment, CaseFile, Message, Purpose, Quote }
import ./production { cleared_documents }
import ./proposals { Concern, Disclosure, PossibleCopy }
import ./samples { case_of, mail, with_tag }
import ./screening { screen }

// Each word of the advice is different, and no ordinary word is like them.
fn advice_words(edit rng: Rng) -> List<Text> {
  List.filled_by(1 + rng.below(24), at => "secret{at}")
}

fn part_of(edit rng: Rng, words: [Text]) -> List<Text> {
  start = rng.below(words.size)
  copy words[start..start + 1 + rng.below(words.size - start)]
}

// Returns a case with one message, whose one passage is the advice. It may be in doubt.
fn case_with(edit rng: Rng, advice: [Text]) -> CaseFile {
  text = advice.join(" ")
  purpose: Purpose = if rng.below(4) == 0 { :unsure } else { :legal_advice }
  message = if rng.below(2) == 0 {
    mail("advice", "lee", "ann", text, purpose)
  } else {
    with_tag(mail("advice", "lee", "ann", "before {text} after"), purpose, text)
  }

  var file = case_of([message])
  file.rules.copy_words = 1 + rng.below(10)
  file.rules.shortest_copy_words = 1 + rng.below(4)
  file
}

// Returns a message with the words in one of the four places that can hold text, and the id of the
// document that has them.
fn carrier(edit rng: Rng, to: Str, words: [Text]) -> (Message, Text) {
  text = "Look: {words.join(" ")}!"
  var message = mail("carrier", "bob", to, "Hi")
  place = rng.below(4)
  match place {
    0 => message.subject = text
    1 => message.body = text
    2 => message.attachments = [Attachment { id: "file", name: text, text: "Hi" }]
    else => message.attachments = [Attachment { id: "file", name: "memo", text }]
  }

  (message, if place < 2 { "carrier" } else { "file" })
}

fn expect_caught(edit rng: Rng, file: CaseFile, piece: [Text]) {
  if piece.size < file.rules.shortest_copy_words { return }

  is_leaked = rng.below(2) == 0
  (message, id) = carrier(edit rng, if is_leaked { "sam" } else { "ann" }, piece)
  planted = CaseFile { ..file, messages: file.messages + [message] }
  screening = screen(planted)
  for cleared in cleared_documents(screening) {
    expect not "{cleared.title} {cleared.body}".contains("secret")
  }

  waiver: Concern =
    :possible_waiver(Disclosure { source: "advice", disclosed_in: id, outsiders: ["sam"] })
  for screened in screening.documents {
    proposal = screened.proposal
    if proposal.id == id {
      expect proposal.concerns.has(:possible_copy(PossibleCopy { source: "advice" }))
      expect proposal.action == :review and proposal.grounds.is_empty()
    }

    has_advice = "{screened.document.title} {screened.document.body}".contains("secret")
    expect proposal.concerns.has(waiver) == (is_leaked and has_advice)
    if is_leaked and has_advice { expect proposal.action == :review }
  }
}

test "a tagged piece of advice never goes out, and a lawyer is told if it has" (seed: u64) {
  var rng = random.new(seed)
  advice = advice_words(edit rng)
  var file = case_with(edit rng, advice)
  pieces = List.filled_by(1 + rng.below(3), _ => part_of(edit rng, advice))
  edit message = file.messages[0]
  purpose = message.tags[message.tags.size - 1].purpose
  for piece in pieces { message = with_tag(message, purpose, piece.join(" ")) }
  for piece in pieces { expect_caught(edit rng, file, piece) }
}

// Adds a message that quotes, pastes or rewords the last one, among ordinary words of its own.
// Returns the advice that it has.
fn pass_on(edit rng: Rng, edit file: CaseFile, advice: [Text]) -> List<Text> {
  last = file.messages[file.messages.size - 1]
  id = "m{file.messages.size}"
  var words = copy advice
  match rng.below(6) {
    0 if advice.size >= file.rules.shortest_copy_words => {}
    1 => {
      words = advice_words(edit rng).map(word => "{id}{word}")
      file.quotes.push(Quote { source: last.id, target: id, reworded: words.join(" ") })
    }
    else => {
      words = part_of(edit rng, last.body.words().map(word => copy word))
      file.quotes.push(Quote { source: last.id, target: id, passage: words.join(" ") })
    }
  }

  file.messages.push(mail(id, "ann", "bob", "before{id} {words.join(" ")} after{id}"))
  words.filter(word => word.contains("secret"))
}

test "a linked piece of advice never goes out, however it came to be quoted" (seed: u64) {
  var rng = random.new(seed), piece = advice_words(edit rng), pieces = List<List<Text>>()
  var file = case_with(edit rng, piece)
  while not piece.is_empty() and pieces.size < 5 {
    piece = pass_on(edit rng, edit file, piece)
    pieces.push(piece)
  }

  // An outsider may have all the words that were only quoted along with the advice.
  ordinary = file.messages.flat_map(message => {
    message.body.words().filter(word => not word.contains("secret")).map(word => copy word)
  })

  file.messages.push(mail("ordinary", "ann", "sam", ordinary.join(" ")))
  expect screen(file).proposals()[file.messages.size - 1].action == :produce
  rng.shuffle(edit file.quotes)
  for planted in pieces { expect_caught(edit rng, file, planted) }
}
