// Compares the library's answers with the plain model's, on random cases of each kind.
import csv
import random
import /src/case_file { CaseFile, Finding, Quote, Tag }
import /src/covering { cover }
import /src/production { Cleared, cleared_documents }
import /src/proposals { Action }
import /src/screening { screen }
import /src/verdicts { Doubt }
import ./support/answers { log_cells }
import ./support/model { Outcome, log_rows, outcomes }
import ./support/random_cases {
  likely_purposes, mixed_cases, patchwork_case, pick, random_case, scans_case, stamped,
  threads_case, words_of,
}
import ./support/random_rulings { mixed_cases_with_rulings, with_random_rulings }
import ./support/random_subjects { echoing_case }
import ./support/samples { quote }

fn without_repeats<T: Key + Copy>(items: [T]) -> Set<T> {
  expect Set.of(items).size == items.size
  Set.of(items)
}

fn real_outcomes(file: CaseFile) -> List<Outcome> {
  // Only the model needs the links in order.
  screen(CaseFile { ..file, quotes: file.quotes.reversed() }).documents.map(screened => {
    Outcome {
      id: screened.proposal.id,
      action: screened.proposal.action,
      grounds: without_repeats(screened.proposal.grounds),
      concerns: without_repeats(screened.proposal.concerns),
      title: cover(screened.document.title, screened.proposal.in_title),
      body: cover(screened.document.body, screened.proposal.in_body),
    }
  })
}

test "screening agrees with the plain model, on cases that call for every action and doubt" {
  var counts = Map<Action, Int>(), doubts = Map<Doubt, Int>(), scans = 0
  for seed in 0..1500 {
    file = random_case(u64(seed))
    expected = outcomes(file)
    expect real_outcomes(file) == expected
    for outcome in expected {
      counts.increment(outcome.action)
      for concern in outcome.concerns {
        if concern is :doubtful(doubt) { doubts.increment(doubt.reason) }
        if concern == :unreadable { scans += 1 }
      }
    }
  }

  expect Action.all.all(action => counts[action] >= 100)
  expect Doubt.all.all(doubt => doubts[doubt] >= 20) and scans >= 20
}

test "screening agrees with the plain model, where links cut through copies" {
  for seed in 0..500 {
    file = patchwork_case(u64(seed))
    expect real_outcomes(file) == outcomes(file)
  }
}

test "screening agrees with the plain model, where threads are worded alike" {
  for seed in 0..200 {
    file = threads_case(u64(seed))
    expect real_outcomes(file) == outcomes(file)
  }
}

test "screening agrees with the plain model, where links join scans" {
  for seed in 0..500 {
    file = scans_case(u64(seed))
    expect real_outcomes(file) == outcomes(file)
  }
}

test "screening agrees with the plain model, where texts are only boilerplate" {
  for seed in 0..300 {
    var rng = random.new(u64(seed)), file = stamped(u64(seed), scans_case(u64(seed)))

    // Tags, links and rulings may name the words of a stamp.
    for edit message in file.messages {
      edit scan = message.attachments[0]
      if rng.below(3) == 0 {
        scan.tags.push(Tag {
          purpose: pick(edit rng, likely_purposes),
          passage: words_of(edit rng, scan),
        })
      }
    }

    if rng.below(3) == 0 {
      passage = words_of(edit rng, file.messages[0].attachments[0])
      file.quotes.insert(0, Quote { ..quote("a0", "a1"), passage })
    }

    other = if rng.below(2) == 0 { random_case(u64(seed)) } else { scans_case(u64(seed)) }
    for each in [file, stamped(u64(seed), with_random_rulings(u64(seed), other))] {
      expect real_outcomes(each) == outcomes(each)
    }
  }
}

// Expects agreement with the model, and that the rulings change the answer in `at_least` cases.
fn expect_like_model(findings: [Finding], at_least: Int) {
  var changed = 0
  for seed in 0..200 {
    for file in mixed_cases_with_rulings(u64(seed), findings) {
      actual = real_outcomes(file)
      expect actual == outcomes(file)
      if actual != real_outcomes(CaseFile { ..file, rulings: [] }) { changed += 1 }
    }
  }

  expect changed >= at_least
}

test "screening agrees with the plain model, with rulings of no waiver" {
  expect_like_model([:no_waiver], 50)
}

test "screening agrees with the plain model, with rulings that protect or release words" {
  expect_like_model([:legal_advice, :advice_request, :not_privileged], 400)
}

test "screening agrees with the plain model, with rulings that confirm copies" {
  expect_like_model([:copy], 150)
}

test "screening agrees with the plain model, with rulings of coincidence" {
  expect_like_model([:coincidence], 100)
}

test "screening agrees with the plain model, with rulings of every kind" {
  expect_like_model(Finding.all, 300)
}

// `stet test --for` tries new seeds here.
test "screening agrees with the plain model, for any seed" (seed: u64) {
  for file in mixed_cases(seed) { expect real_outcomes(file) == outcomes(file) }
}

test "screening agrees with the plain model, for any seed, with rulings" (seed: u64) {
  for file in mixed_cases_with_rulings(seed, Finding.all)
      + mixed_cases_with_rulings(seed, [:coincidence]) {
    expect real_outcomes(file) == outcomes(file)
  }
}

// The model leaves out the apostrophes that keep cells from being formulas.
fn expect_log_like_model(file: CaseFile) {
  expect log_cells(file).map(cells => cells.map(cell => csv.unescape_formula(cell)))
    == log_rows(file)
}

test "the log and the production are the plain model's" {
  for seed in 0..500 {
    file = random_case(u64(seed))
    expect_log_like_model(file)
    expect cleared_documents(screen(file))
      == outcomes(file)
        .filter(each => each.action is :produce | :redact)
        .map(each => Cleared { id: each.id, title: each.title, body: each.body })
  }
}

test "the log is the plain model's, where subjects repeat bodies" {
  var covered = 0, whole = 0
  for seed in 0..300 {
    file = echoing_case(u64(seed))
    expect_log_like_model(file)
    for cells in log_cells(file) {
      if cells[9].contains("[REDACTED]") { covered += 1 } else { whole += 1 }
    }
  }

  expect covered >= 200 and whole >= 100
}
