// The team picks out a piece of some random advice, which then turns up with no link.
import random
import /src/case_file { Purpose, Quote }
import /src/screening { screen }
import ./support/planting { Trail, advice_words, case_with, expect_caught, some_run }
import ./support/samples { mail, ruling, ruling_on, with_tag }

test "a tagged piece of advice never goes out, and a lawyer is told if it has" (seed: u64) {
  var rng = random.new(seed)
  advice = advice_words(edit rng)
  var file = case_with(edit rng, advice)
  pieces = List.filled_by(1 + rng.below(3), _ => some_run(edit rng, advice))
  edit message = file.messages[0]
  purpose = message.tags[message.tags.size - 1].purpose
  for piece in pieces { message = with_tag(message, purpose, piece.join(" ")) }
  for piece in pieces { expect_caught(edit rng, file, piece) }
}

test "a piece that a ruling names never goes out, in the advice or in a paste of it" (seed: u64) {
  var rng = random.new(seed)
  advice = advice_words(edit rng)
  var file = case_with(edit rng, advice)
  file.rulings.push(ruling(:legal_advice, "advice"))
  file.messages[0] = mail("advice", "lee", "ann", advice.join(" "), none)
  file.messages.push(mail("paste", "ann", "bob", advice.join(" ")))
  piece = some_run(edit rng, advice)
  document = if rng.below(2) == 0 { "advice" } else { "paste" }
  file.rulings.push(ruling_on(:legal_advice, document, piece.join(" ")))
  expect_caught(edit rng, file, piece)
}

test "a linked piece of advice never goes out, however it came to be quoted" (seed: u64) {
  var rng = random.new(seed)
  trail = Trail.drawn(edit rng)
  var file = copy trail.file

  // An outsider may have all the words that were only quoted along with the advice.
  ordinary = file.messages.flat_map(message => {
    message.body.words().filter(word => not word.contains("secret")).map(word => copy word)
  })

  file.messages.push(mail("ordinary", "ann", "sam", ordinary.join(" ")))
  expect screen(file).proposals()[file.messages.size - 1].action == :produce
  rng.shuffle(edit file.quotes)
  for planted in trail.pieces { expect_caught(edit rng, file, planted) }
}

test "advice that a reworded link names never goes out, in whichever copy it's named" {
  for seed in 0..1000 {
    var rng = random.new(u64(seed))
    trail = Trail.drawn(edit rng, 1 + seed % 4)
    (passage, piece) = trail.pick_out(edit rng)
    var file = copy trail.file
    source = file.messages[file.messages.size - 1].id
    reworded: Text? = if rng.below(2) == 0 { "secret gist" } else { none }
    file.quotes.push(Quote { source, target: "gist", passage, reworded })
    file.messages.push(mail("gist", "ann", "bob", "secret gist"))
    if piece.is_empty() { continue }
    rng.shuffle(edit file.quotes)
    expect_caught(edit rng, file, piece)
  }
}

test "advice that a tag names never goes out, in whichever copy it's named" {
  for seed in 0..1000 {
    var rng = random.new(u64(seed))
    trail = Trail.drawn(edit rng, 2 + seed % 4)
    (passage, piece) = trail.pick_out(edit rng)
    if piece.is_empty() { continue }
    var file = copy trail.file
    if rng.below(3) > 0 { file.rules.advice_without_counsel = :produce }
    edit last = file.messages[file.messages.size - 1]
    last = with_tag(last, if rng.below(3) == 0 { :unsure } else { :legal_advice }, passage)
    rng.shuffle(edit file.quotes)
    expect_caught(edit rng, file, piece)
  }
}

test "a piece of advice never goes out, in whichever linked copy it was tagged" (seed: u64) {
  var rng = random.new(seed)
  var words = advice_words(edit rng)
  var file = case_with(edit rng, words)
  if rng.below(2) == 0 { file.rules.advice_without_counsel = :produce }
  for number in 0..1 + rng.below(3) {
    id = "m{number}"
    var link = Quote { source: file.messages[number].id, target: id }
    if rng.below(5) == 0 {
      words = advice_words(edit rng).map(word => "{id}{word}")
      link.reworded = words.join(" ")
    } else {
      words = some_run(edit rng, words)
      link.passage = words.join(" ")
    }

    file.quotes.push(link)
    from: Str = if rng.below(3) == 0 { "lee" } else { "ann" }
    file.messages.push(mail(id, from, "bob", "before{id} {words.join(" ")} after{id}"))
  }

  // The tag may take in an ordinary word too.
  edit last = file.messages[file.messages.size - 1]
  piece = some_run(edit rng, words)
  is_wider = piece[0] == words[0] and rng.below(2) == 0
  tagged = (if is_wider { "before{last.id} " } else { "" }) + piece.join(" ")
  purpose: Purpose = if rng.below(3) == 0 { :unsure } else { :legal_advice }
  last = with_tag(last, purpose, tagged)
  (id, is_protected) = (copy last.id, last.from == "lee" and purpose == :legal_advice)

  // If the tagged words are protected and the advice is in doubt, a copy of both names the former.
  // A wider tag's passage is caught by its runs, or by what a link names in a copy of its stretch.
  is_in_doubt = file.messages[0].tags.any(tag => tag.purpose == :unsure)
  is_stretch_copied =
    file.quotes.all(link => link.reworded is none) and words.size >= file.rules.copy_words
  is_of_both =
    not is_wider or piece.size >= file.rules.copy_words or (is_stretch_copied and piece.size > 3)
  source: Str = if is_protected and is_in_doubt and is_of_both { id } else { "advice" }
  expect_caught(edit rng, file, piece, source)
}
