// The phrases that are sought as copies of each passage and rewording. Those are called origins
// here, and are known by their nodes in the graph. passes.stet decides which phrases they are.
part proofs/search

import ./case_file { Rules }
import ./corpus { Corpus }
import ./evidence { Evidence }
import ./lineage { Stretch }
import ./phrases { Match, PhraseBook, is_short_piece, is_telltale, telltale_phrases }
import ./words { Span, WordKey, is_marked }

pub type OriginsByWords = Map<List<WordKey>, Set<Size>>

pub type Search {
  pub readonly corpus: read Corpus,
  pub readonly rules: read Rules,
  pub readonly is_chance: [Bool],  // for each word, whether a coincidence ruling names it
  pub readonly has_coincidences: Bool,
  pub readonly book: PhraseBook = PhraseBook.new(),
  pub readonly origins_by_phrase: List<List<Size>> = [],
  scraps: OriginsByWords = Map(),  // those that have been met, which aren't sought
}
  claim every origins in @origins_by_phrase { origins.is_sorted() }
  claim @has_coincidences == @is_chance.has(true)

// Returns a search for nothing yet.
pub fn Search.new(take evidence: read Evidence) -> Search {
  claim identical(result.corpus, evidence.corpus) and identical(result.rules, evidence.rules)
  claim result.is_chance == evidence.is_chance

  Search {
    corpus: evidence.corpus,
    rules: evidence.rules,
    is_chance: evidence.is_chance,
    has_coincidences: evidence.is_chance.has(true),
  }
}

pub fn Search.seek(edit self, origin: Size, phrase: [WordKey]) {
  claim @seeks(origin, phrase) and @seeks_all_of(old self)

  number = @book.add(phrase)
  @origins_by_phrase.grow_to(@book.size(), [])
  edit origins = @origins_by_phrase[number]
  at = origins.partition_point(each => each < origin)
  if origins.get(at) != origin { origins.insert(at, origin) }
}

pub fn Search.seek_runs(edit self, stretch: Stretch) {
  claim @seeks_runs_of(stretch, @corpus.keys, @rules) and @seeks_all_of(old self)

  phrases = telltale_phrases(@corpus.keys_in(stretch.words), @rules)
  for at, phrase in phrases {
    invariant @seeks_all_of(old self)
      and every done in 0..at { @seeks(stretch.origin, phrases[done]) }

    @seek(stretch.origin, phrase)
  }
}

pub fn Search.learn(edit self, pieces: OriginsByWords, scraps: OriginsByWords) {
  claim @seeks_all_of(old self)

  for phrase, origins in pieces {
    for origin in origins { @seek(origin, phrase) }
  }

  for words, origins in scraps { @scraps.get_or_insert(words, Set()).add_all(origins) }
}

pub fn Search.knows_scrap(self, origin: Size, words: Span) -> Bool {
  @scraps.get(@corpus.keys_in(words)) is some(origins) and origins.has(origin)
}

// Widens some quoted words of the document `source` to take in any phrase that overlaps them.
pub fn Search.context_of(self, source: Size, quoted: Span) -> Span {
  claim @is_context(result, source, quoted)

  part = @corpus.documents[source].title_or_body(quoted)
  margin = @book.longest_size
  Span { start: max(quoted.start - margin, part.start), end: min(quoted.end + margin, part.end) }
}
