// Tells a document's own words from those that it only repeats.
import ./corpus { Corpus, Document }
import ./quotations { Quotation }
import ./words { Span }

pub type Wording = own | quoted | boilerplate

// Whether an exact link leads to this word.
spec fn is_quoted(word: Int, quotations: [Quotation]) -> Bool {
  any quotation in quotations {
    quotation.is_exact and any place in quotation.copies { place.has(word) }
  }
}

spec fn is_placeholder_after_boilerplate(word: Int, corpus: Corpus) -> Bool {
  any document in corpus.documents {
    document.body_kind == :boilerplate_and_placeholder and document.placeholder().has(word)
  }
}

// Whether each word counts as its author's own, unless it's quoted or the rules list it.
pub spec fn is_fair(
  wording: [Wording],
  corpus: Corpus,
  quotations: [Quotation],
  boilerplate: [Text],
) -> Bool {
  wording.size == corpus.keys.size and every word, kind in wording {
    (kind != :quoted or is_quoted(word, quotations))
      and (kind != :boilerplate
        or is_placeholder_after_boilerplate(word, corpus)
        or any place: Span { place.has(word) and corpus.is_listed(place, boilerplate) })
  }
}

// Returns the wording of each word of the corpus.
pub fn find_wording(corpus: Corpus, quotations: [Quotation]) -> List<Wording> {
  claim every boilerplate: [Text] {
    if corpus.boilerplate.is_of(boilerplate, corpus.vocabulary) {
      is_fair(result, corpus, quotations, boilerplate)
    }
  }

  var wording = List<Wording>.filled(corpus.keys.size, :own)
  for quotation in quotations {
    // If the words occur twice, either place could be the author's own.
    if quotation.is_exact and quotation.copies is [place] {
      for word in place.start..place.end { wording[word] = :quoted }
    }
  }

  for place in corpus.places_of(corpus.boilerplate) {
    for word in place.start..place.end { wording[word] = :boilerplate }
  }

  // A placeholder after boilerplate is no more worth producing than that is.
  for document in corpus.documents {
    if document.body_kind == :boilerplate_and_placeholder {
      wording[document.placeholder().start] = :boilerplate
    }
  }

  wording
}

// Returns each place in the body where fewer than `copy_words` listed words run on from the
// author's own, or into them. That may be a signature that has lost its line break, but it may be
// part of a sentence, as "Regards" is of "as regards the lease".
pub fn find_run_on(document: Document, wording: [Wording], copy_words: Int) -> List<Span> {
  body = wording[document.body_words.start..document.body_words.end]
  if not body.has(:boilerplate) { return [] }

  words = document.split_body()
  var places = List<Span>(), start = 0, follows_own = false
  for end in 1..=body.size {
    gap = gap_after(end - 1, document.body, words)
    if not gap.has('\n') and body[end] == body[start] { continue }

    leads_to_own = is_spacing(gap) and body[end] == :own
    if body[start] == :boilerplate and end - start < copy_words and (follows_own or leads_to_own) {
      places.push(Span { start, end }.shifted(document.body_words.start))
    }

    follows_own = is_spacing(gap) and body[start] == :own
    start = end
  }

  places
}

pub const most_chance_words = 3

// Returns whether the words on one side of boilerplate that runs on are sought by themselves, as
// well as in the whole passage or run. A few would match by chance, unless they're all that it
// says.
pub fn is_sought_alone(side: Span, whole: Span, wording: [Wording]) -> Bool {
  side.size() > most_chance_words
    or (wording[whole.start..side.start].all(word => word == :boilerplate)
      and wording[side.end..whole.end].all(word => word == :boilerplate))
}

// The end of the text counts as the end of a line.
fn gap_after(at: Size, text: Str, words: [Span]) -> Str {
  next = words.get(at + 1) else return "\n"
  text[words[at].end..next.start]
}

// There may be no gap at all, as in Chinese.
fn is_spacing(gap: Str) -> Bool {
  gap.char_list().all(c => c.is_space() and c is not '\n' | '\r')
}
