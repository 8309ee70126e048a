// Adds rulings to the random cases: some by chance, and some that answer the concerns.
import random { Rng }
import /src/case_file { CaseFile, Finding, Person, Role, Ruling }
import /src/proposals { Concern }
import /src/screening { screen }
import ./random_cases { drafts_of, mixed_cases, pick, words_of }
import ./samples { day, ruling }

pub fn by_kim(finding: Finding, document: Str) -> Ruling {
  Ruling { ..ruling(finding, document), by: "kim" }
}

fn random_ruling(edit rng: Rng, file: CaseFile, finding: Finding) -> Ruling {
  draft = pick(edit rng, drafts_of(file))
  date = day(pick(edit rng, ["2026-01-05", "2026-01-06"]))
  whole = Ruling { ..by_kim(finding, draft.id), date }
  if finding == :copy {
    concerns = screen(file).proposals().filter(each => each.id == draft.id)[0].concerns
    named =
      concerns.filter_map(each => if each is :possible_copy(found) { found.source } else { none })
    return Ruling { ..whole, source: pick(edit rng, named + [pick(edit rng, drafts_of(file)).id]) }
  }

  if finding == :coincidence {
    passage = words_of(edit rng, draft)
      else return Ruling { ..whole, document: none, passage: "w1" }
    return Ruling { ..whole, document: pick(edit rng, [whole.document, none]), passage }
  }

  if finding == :no_waiver or rng.below(2) == 0 { return whole }
  Ruling { ..whole, passage: words_of(edit rng, draft) }
}

// Returns the case with a few rulings that have these findings.
pub fn with_random_rulings(
  seed: u64,
  file: CaseFile,
  findings: [Finding] = Finding.all,
) -> CaseFile {
  var rng = random.new(seed +% 1)

  // Lee won't do, since she may have been given an outsider's role.
  kim = Person {
    id: "kim",
    name: "Kim",
    roles: [Role { role: "solicitor", from: day("2026-01-01") }],
  }

  count = 1 + rng.below(6)
  rulings = List.filled_by(count, _ => random_ruling(edit rng, file, pick(edit rng, findings)))
  CaseFile { ..file, people: file.people + [kim], rulings }
}

pub fn mixed_cases_with_rulings(seed: u64, findings: [Finding]) -> List<CaseFile> {
  mixed_cases(seed).map(file => with_random_rulings(seed, file, findings))
}

// Returns the rulings that README.md gives for a concern, in favor of keeping the text back.
fn answers(concern: Concern, document: Str) -> List<Ruling> {
  match concern {
    :doubtful(_) | :unreadable => [by_kim(:legal_advice, document)]
    :possible_waiver(waiver) => [by_kim(:no_waiver, waiver.disclosed_in)]
    :possible_copy(found) => [
      by_kim(:legal_advice, found.source),
      Ruling { ..by_kim(:copy, document), source: found.source },
    ]
  }
}

// Answers each concern until none is left, and expects every round to have a new answer.
pub fn finished(given: CaseFile) -> CaseFile {
  var file = copy given
  loop {
    more = screen(file).proposals().flat_map(proposal => {
      proposal.concerns.flat_map(concern => answers(concern, proposal.id))
    })

    if more.is_empty() { return file }
    expect more.any(answer => not file.rulings.has(answer))
    file.rulings += more
  }
}
