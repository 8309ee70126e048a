// Makes random cases whose subjects and file names repeat other text, for tests of the log.
import random { Rng }
import /src/case_file { CaseFile, Ruling }
import ./model { split_words }
import ./random_cases { drafts_of, part_of, pick, punctuate, random_case, some_words }
import ./random_rulings { by_kim, finished, with_random_rulings }
import ./samples { mail, on }

// Returns a finished case, in which subjects and file names are taken from bodies, with words of
// their own around them. The screening overlooks many such repeats, and rulings settle the others.
pub fn echoing_case(seed: u64) -> CaseFile {
  var file = with_random_rulings(seed, random_case(seed)), rng = random.new(seed +% 3)
  file.rules.copy_words = pick(edit rng, [3, 8, 8])
  file.rules.shortest_copy_words = pick(edit rng, [1, 4, 20])
  bodies =
    drafts_of(file).map(draft => split_words(draft.text).join(" ")).filter(text => text != "")
  for edit message in file.messages {
    add_echo(edit rng, edit message.subject, bodies)
    for edit each in message.attachments { add_echo(edit rng, edit each.name, bodies) }
  }

  finished(file)
}

fn add_echo(edit rng: Rng, edit title: Text, bodies: [Text]) {
  if bodies.is_empty() { return }

  body = pick(edit rng, bodies)
  var echo = if rng.below(2) == 0 { copy body } else { part_of(edit rng, body) }
  punctuate(edit rng, edit echo)
  title = "Re: {title} {echo} v2"
}

// Returns a case in which short requests have subjects that are taken from any title or body. They
// needn't be copies, as the rules may call them too short to seek, or a ruling a coincidence.
pub fn replying_case(seed: u64) -> CaseFile {
  var file = with_random_rulings(seed, random_case(seed)), rng = random.new(seed +% 5)
  file.rules.copy_words = 8
  file.rules.shortest_copy_words = pick(edit rng, [1, 4, 20])
  for edit message in file.messages {
    if rng.below(2) == 0 { message.subject += " {some_words(edit rng, 6)}" }
  }

  texts = drafts_of(file)
    .flat_map(draft => [draft.name, draft.text])
    .map(text => split_words(text).join(" "))
    .filter(text => text != "")
  for number in 0..4 {
    var reply = on("2026-01-05", mail("r{number}", "ann", "kim", "Why r{number}?", :advice_request))
    add_echo(edit rng, edit reply.subject, texts)
    if reply.subject != "" and rng.below(2) == 0 {
      file.rulings.push(Ruling { ..by_kim(:coincidence, reply.id), passage: reply.subject })
    }

    file.messages.push(reply)
  }

  file
}
