// What has to hold of every random case.
import random { Rng }
import ./case_file { CaseFile, Purpose, Tag }
import ./privilege_log { entries, to_csv }
import ./production { cleared_documents }
import ./screening { screen }
import ./words { split }
import ./tests/support/answers { copy_of, log_cells }
import ./tests/support/model { passage_texts, split_words }
import ./tests/support/random_cases {
  drafts_of, likely_people, pick, random_case, scans_case, stamped,
}
import ./tests/support/random_subjects { echoing_case, replying_case }
import ./tests/support/samples { mail, on, quote }

test "a review always has a reason, and a cover a ground" (seed: u64) {
  for proposal in screen(random_case(seed)).proposals() {
    expect (proposal.action == :review) == not proposal.concerns.is_empty()
    if proposal.action is :withhold | :redact { expect not proposal.grounds.is_empty() }
  }
}

test "a document's own doubts come before its other concerns" (seed: u64) {
  for proposal in screen(random_case(seed)).proposals() {
    doubts = proposal.concerns.filter(concern => concern is :doubtful(_))
    expect proposal.concerns[..doubts.size] == doubts
  }
}

test "each unlinked copy of advice names it, whatever its tags and its place in the file" {
  for seed in 0..500 {
    var file = random_case(u64(seed)), rng = random.new(u64(seed) + 1)
    secret = "secret advice, never to be shown"
    for number in 0..3 {
      purpose: Purpose? = if rng.below(2) == 0 {
        none
      } else {
        pick(edit rng, [:unsure, :business])
      }

      file.messages.push(
        mail("paste{number}", pick(edit rng, likely_people), "ann", secret, purpose)
      )
    }

    file.messages.push(mail("advice", "lee", "ann", secret, :legal_advice))
    rng.shuffle(edit file.messages)
    for proposal in screen(file).proposals().filter(each => each.id.starts_with("paste")) {
      expect proposal.concerns.has(copy_of("advice"))
    }
  }
}

test "advice never goes out, wherever it's put, with a link or without" (seed: u64) {
  var file = random_case(seed), rng = random.new(seed +% 1)
  secret = "secret advice, never to be shown"
  for edit message in file.messages {
    if rng.below(2) == 0 { message.body += "\n> {secret.upper_ascii()}" }
    if rng.below(4) == 0 { message.subject += " {secret}" }
    if rng.below(3) == 0 { file.quotes.push(quote("advice", message.id)) }
    for edit attachment in message.attachments {
      if rng.below(2) == 0 { attachment.text += " ({secret})" }
      if rng.below(4) == 0 { attachment.name += " {secret.replace(" ", "_")}.pdf" }
      if rng.below(3) == 0 { file.quotes.push(quote("advice", attachment.id)) }
    }
  }

  file.messages.push(on("2025-01-01", mail("advice", "lee", "ann", secret, :legal_advice)))
  screening = screen(file)
  handed_over = cleared_documents(screening).map(each => "{each.title} {each.body}")
    + [to_csv(entries(screening))]
  for text in handed_over {
    expect not ["secret", "never", "shown"].any(word => text.lower_ascii().contains(word))
  }
}

test "no subject in the log has its own body, or four words in a row of any logged one" (
  seed: u64,
) {
  file = echoing_case(seed)
  rows = log_cells(file)
  for draft in drafts_of(file) {
    own = rows.first_where(cells => cells[0] == draft.id) else continue
    body = split_words(draft.text)
    expect body.is_empty() or not repeats(own[9], body)
    for end in 4..=body.size {
      expect not rows.any(cells => repeats(cells[9], body[end - 4..end]))
    }
  }
}

test "no subject in the log has four words of a passage, or all of one or of a withheld body" (
  seed: u64,
) {
  file = replying_case(seed)
  rows = log_cells(file)
  var barred = screen(file).documents
    .filter(each => each.proposal.action == :withhold)
    .map(each => split_words(each.document.body))
  for passage in passage_texts(file) {
    barred.push(passage)
    for end in 4..=passage.size { barred.push(copy passage[end - 4..end]) }
  }

  for words in barred.filter(each => each.join("") != "") {
    expect not rows.any(cells => repeats(cells[9], words))
  }
}

fn repeats(text: Str, words: [Text]) -> Bool {
  " {split_words(text).join(" ")} ".contains(" {words.join(" ")} ")
}

// Returns, for each word of each body, whether it's kept from the other side. Listed words are left
// out, since they're only in doubt where they run on from words that are.
fn kept_back_words(file: CaseFile) -> List<Bool> {
  screen(file).documents.flat_map(each => {
    body = each.document.body
    split(body)
      .filter(word => body[word.start..word.end].lower_ascii() is not "footer" | "kind" | "regards")
      .map(word => each.proposal.in_body.any(span => span.start <= word.start < span.end))
  })
}

// Tags a new word of the title, which the body may be given too.
fn tag_title(edit rng: Rng, edit title: Text, edit body: Text, edit tags: List<Tag>, id: Str) {
  title += " about{id}"
  if rng.below(3) == 0 { body += " about{id}" }
  tags = tags.filter(tag => tag.passage is not none or rng.below(2) == 0)
  tags.push(Tag { purpose: pick(edit rng, [:legal_advice, :advice_request]), passage: "about{id}" })
}

test "to tag a subject or a file name as legal releases no word of any body" (seed: u64) {
  var tagged = CaseFile { ..random_case(seed), quotes: [] }, rng = random.new(seed +% 1)
  tagged.rules.advice_without_counsel = :review
  tagged.rules.copy_words = 20
  tagged.rules.shortest_copy_words = 20
  for edit message in tagged.messages {
    tag_title(edit rng, edit message.subject, edit message.body, edit message.tags, message.id)
    for edit each in message.attachments {
      tag_title(edit rng, edit each.name, edit each.text, edit each.tags, each.id)
    }
  }

  var untagged = copy tagged
  for edit message in untagged.messages {
    _ = message.tags.pop()
    for edit each in message.attachments { _ = each.tags.pop() }
  }

  is_kept = kept_back_words(tagged)
  for at, was_kept in kept_back_words(untagged) { expect is_kept[at] or not was_kept }
}

test "a stamp on a blank text lets nothing out, and hides no concern" (seed: u64) {
  for given in [random_case(seed), scans_case(seed)] {
    blank = CaseFile { ..given, quotes: given.quotes.filter(link => link.passage is none) }
    expected = screen(blank).proposals()
    for at, proposal in screen(stamped(seed, blank)).proposals() {
      expect (proposal.action == :produce) == (expected[at].action == :produce)
      expect proposal.action != :redact or expected[at].action == :redact
      expect proposal.grounds == expected[at].grounds and proposal.in_title == expected[at].in_title
      expect expected[at].concerns.all(concern => proposal.concerns.has(concern))
    }
  }
}
