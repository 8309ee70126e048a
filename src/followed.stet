// Gathers the words that are a copy of some origin, though none of its phrases may find them. They
// have to be followed along links, or a link from them would make no piece.
import ./among { has_sorted }
import ./coincidences { is_ignored }
import ./lineage { Stretch }
import ./phrases { telltale_size }
import ./search { Search }
import ./seeds { Seeds }
import ./straddles { StraddlePart, Straddles }
import ./words { Span, no_word, runs_of }

pub type StretchesByDocument = Map<Size, List<Stretch>>

// A straddle's part, at one place that has its whole `phrase`. It stands for a stretch of each of
// the part's origins, of which there may be thousands.
pub data FollowedPart { number: Size, part: read StraddlePart, phrase: Span }

pub fn FollowedPart.words(self) -> Span { @part.words.shifted(@phrase.start) }

pub type Followed {
  pub readonly sources: Set<Size>,  // the documents that any link or tag quotes
  pub readonly stretches: StretchesByDocument = Map(),
  pub readonly parts: Map<Size, List<FollowedPart>> = Map(),  // by document
}

// The search has to have the phrases of the seeds and of the straddles already.
pub fn Followed.of(
  search: Search,
  seeds: Seeds,
  take straddles: read Straddles,
  take sources: Set<Size>,
) -> Followed {
  from straddles

  var followed = Followed { sources }
  for stretch in seeds.unsought { followed.add(search, stretch) }
  for stretch in seeds.sought { followed.add_if_unfound(search, stretch) }
  for number, part in straddles.parts { followed.add_part(search, number, part) }
  followed
}

fn Followed.add(edit self, search: Search, take stretch: Stretch) {
  // A placeholder gives no piece, which would be found in every scan.
  if search.corpus.keys_in(stretch.words).has(no_word) { return }

  @stretches.get_or_insert(search.corpus.document_at(stretch.words.start), []).push(stretch)
}

// A stretch that's too short to seek is followed instead, and so are words that its phrases may not
// find for being ruled a coincidence.
fn Followed.add_if_unfound(edit self, search: Search, stretch: Stretch) {
  if telltale_size(stretch.words.size(), search.rules) is none { return @add(search, stretch) }

  is_chance = search.is_chance[stretch.words.start..stretch.words.end]
  if not is_chance.has(true) { return }
  for run in runs_of(is_chance).filter(run => is_chance[run.start]) {
    @add(search, Stretch { ..stretch, words: run.shifted(stretch.words.start) })
  }
}

// A place is left out if a phrase of all the part's origins finds it anyway. Otherwise each link
// from a standard letter would be looked at for every letter.
fn Followed.add_part(edit self, search: Search, number: Size, take part: read StraddlePart) {
  var is_of_all = Map<Size, Bool>()  // by phrase
  for phrase in part.places {
    words = part.words.shifted(phrase.start)
    document = search.corpus.document_at(words.start)
    if not @sources.has(document) { continue }
    context = search.context_of(document, words)
    is_found = search.book.matches(search.corpus.keys, context).any(each => {
      each.place.start <= words.start
        and words.end <= each.place.end
        and not is_ignored(each.place, search.is_chance)
        and is_of_all.get_or_insert_by(each.number, () => {
          part.origins.all(origin => has_sorted(search.origins_by_phrase[each.number], origin))
        })
    })

    if not is_found {
      @parts.get_or_insert(document, []).push(FollowedPart { number, part, phrase })
    }
  }
}
