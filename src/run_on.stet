// Boilerplate *runs on* where only spaces part a few listed words from the author's own. Nothing
// tells which of two things those words are, so both are allowed for:
// - They may be part of a sentence, as "Regards" is of "as regards the lease". So they join the
//   passage or the rewording beside them. They're never one by themselves, which would be sought in
//   every email.
// - They may be a signature that has lost its line break. So the words on each *side* of them are
//   sought by themselves too.
import ./corpus { Document }
import ./judging { Judgment }
import ./verdicts { Verdict }
import ./wording { Wording }
import ./words { Span, merged, overlapping, runs_of }

// Returns each place in the body where fewer than `copy_words` listed words on one line run on.
pub fn find_run_on(document: Document, wording: [Wording], copy_words: Int) -> List<Span> {
  body = wording[document.body_words.start..document.body_words.end]
  if not body.has(:boilerplate) { return [] }

  words = document.split_body()
  var places = List<Span>(), start = 0, follows_own = false
  for end in 1..=body.size {
    gap = gap_after(end - 1, document.body, words)
    if not gap.has('\n') and body[end] == body[start] { continue }

    leads_to_own = is_spacing(gap) and body[end] == :own
    if body[start] == :boilerplate and end - start < copy_words and (follows_own or leads_to_own) {
      places.push(Span { start, end }.shifted(document.body_words.start))
    }

    follows_own = is_spacing(gap) and body[start] == :own
    start = end
  }

  places
}

// The end of the text counts as the end of a line.
fn gap_after(at: Size, text: Str, words: [Span]) -> Str {
  next = words.get(at + 1) else return "\n"
  text[words[at].end..next.start]
}

// There may be no gap at all, as in Chinese.
fn is_spacing(gap: Str) -> Bool {
  gap.char_list().all(c => c.is_space() and c is not '\n' | '\r')
}

// A verdict for each of a document's words, and the sides to seek in its passages.
pub data Joined { verdicts: List<Verdict>, sides: List<Span> = [] }

// Joins what runs on to the passages beside it.
pub fn join_to_passages(
  document: Document,
  wording: [Wording],
  run_on: [Span],
  take judgment: Judgment,
) -> Joined {
  claim (old judgment).allows(result.verdicts)

  if run_on.is_empty() { return Joined { verdicts: judgment.verdicts } }

  var verdicts = with_run_on(document, run_on, judgment), sides = List<Span>()
  body = document.local(document.body_words)
  for run in runs_of(verdicts[body.start..]).map(run => run.shifted(body.start)) {
    if verdicts[run.start] == :open { continue }
    is_side = judgment.verdicts[run.start..run.end].map(verdict => verdict != :open)
    if is_side.has(true) {
      sides += sides_to_seek(run.shifted(document.title_words.start), is_side, wording)
    } else {
      // Rulings on the words beside it have left it alone.
      for at in run.start..run.end { verdicts[at] = judgment.verdicts[at] }
    }
  }

  Joined { verdicts, sides }
}

// A word that runs on takes the verdict of the ruling that prevails on it. Failing that, it takes
// that of the tags on the whole document, if those reach it.
fn with_run_on(document: Document, run_on: [Span], judgment: Judgment) -> List<Verdict> {
  claim judgment.allows(result)

  var verdicts = copy judgment.verdicts
  for place in run_on {
    is_reached = is_reached_by_tags(place, document, judgment)
    local = document.local(place)
    for at in local.start..local.end {
      if judgment.verdicts[at] == :open and (is_reached or judgment.by_rulings[at] is not none) {
        verdicts[at] = judgment.by_rulings[at] else judgment.by_tags.overall
      }
    }
  }

  verdicts
}

// Returns whether a word beside the place has the verdict of the tags on the whole document, and
// the place has no tag of its own.
fn is_reached_by_tags(place: Span, document: Document, judgment: Judgment) -> Bool {
  tags = judgment.by_tags
  Span { start, end } = document.local(place)
  follows = place.start > document.body_words.start and tags.verdicts[start - 1] == tags.overall
  leads = place.end < document.body_words.end and tags.verdicts[end] == tags.overall
  (follows or leads) and tags.specific[start..end].all(said => said.is_empty())
}

// Returns what to seek of a rewording at this place: each run of its author's own words, with what
// runs on joined to it, and the sides of that.
pub fn join_to_rewording(place: Span, wording: [Wording], run_on: [Span]) -> List<Span> {
  own = runs_of(wording[place.start..place.end])
    .map(run => run.shifted(place.start))
    .filter(run => wording[run.start] == :own)
  met = overlapping(run_on, place)
  if met.size() == 0 { return own }

  merged(own + run_on[met.start..met.end].map(words => words.within(place))).flat_map(run => {
    is_side = wording[run.start..run.end].map(word => word == :own)
    if is_side.has(true) { [run] + sides_to_seek(run, is_side, wording) } else { [] }
  })
}

const most_chance_words = 3

// `is_side` says of each word of a passage or a run whether it would be there if nothing ran on. A
// side of a few words would match by chance, so it's only sought if it's all that the whole says.
fn sides_to_seek(whole: Span, is_side: [Bool], wording: [Wording]) -> List<Span> {
  if not is_side.has(false) { return [] }

  sides = runs_of(is_side).filter(run => is_side[run.start]).map(run => run.shifted(whole.start))
  sides.filter(side => {
    side.size() > most_chance_words
      or (wording[whole.start..side.start].all(word => word == :boilerplate)
        and wording[side.end..whole.end].all(word => word == :boilerplate))
  })
}
