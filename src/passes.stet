// Decides which phrases to seek. Each origin starts with those of its seeds. Then passes go down
// all the links and tags, and add the pieces that those name, until one finds nothing new.
//
// A link or a tag is said to quote the words that it names, though only a word-for-word link
// carries them to another document.
import ./among { Among }
import ./chance_matches { is_near_chance, matches_brought_by }
import ./evidence { Evidence }
import ./excerpts { Excerpt, find_excerpts }
import ./followed { Followed, StretchesByDocument }
import ./lineage { Lineage, Stretch }
import ./pieces { Piece, Quoted, has_whole, pieces_in }
import ./search { OriginsByWords, Search, context_is_enough }
import ./seeds { Seeds }
import ./shortcuts { Shortcuts }
import ./straddles { Straddles }
import ./words { Span, overlapping }

pub fn plan_search(take evidence: read Evidence, seeds: Seeds, straddles: Straddles) -> Search {
  from evidence
  claim identical(result.corpus, evidence.corpus) and identical(result.rules, evidence.rules)
  claim result.is_chance == evidence.is_chance
  claim every stretch in seeds.sought {
    result.seeks_runs_of(stretch, evidence.corpus.keys, evidence.rules)
  }

  claim every words: Span {
    if evidence.picks_out(words) { result.finds_alone(words) }
  }

  var search = Search.new(evidence)
  for each in straddles.phrases {
    search.seek(each.origin, evidence.corpus.keys_in(each.words))
  }

  for at, stretch in seeds.sought {
    invariant every done in seeds.sought[..at] {
      search.seeks_runs_of(done, evidence.corpus.keys, evidence.rules)
    }

    search.seek_runs(stretch)
  }

  excerpts = find_excerpts(evidence)
  sources = Set.of(excerpts.map(each => each.source))
  followed = Followed.of(search, seeds, straddles, sources)
  var lineage = Lineage.of(evidence.corpus, seeds.sought + seeds.unsought, evidence.quotations)

  // A piece has copies of its own, and links may quote pieces of those. This ends, because a piece
  // that's sought is found whole from then on, and a scrap is only new once.
  loop {
    pass = go_down(search, excerpts, followed, edit lineage)
    if pass.new_pieces.is_empty() and pass.new_scraps.is_empty() { return search }
    search.learn(pass.new_pieces, pass.new_scraps)
  }
}

spec fn finds_all_quoted(search: Search, excerpt: Excerpt) -> Bool {
  every original in excerpt.originals { search.finds_alone(original) }
}

// What has been learned so far, in going down the links once.
type Pass {
  stretches: StretchesByDocument,  // those that are followed, with all that links have carried
  // By document, the matches that count though they're ruled a coincidence, as a link has brought
  // them from where they do count. Each may have thousands of origins, so they aren't `stretches`.
  brought: Map<Size, Set<Span>> = Map(),
  new_pieces: OriginsByWords = Map(),
  new_scraps: OriginsByWords = Map(),
  shortcuts: Shortcuts = Shortcuts.new(),
}

// The links to a document come before its own excerpts, so one pass follows a whole chain.
fn go_down(search: Search, excerpts: [Excerpt], followed: Followed, edit lineage: Lineage) -> Pass {
  proved require every excerpt in excerpts { excerpt.is_sound(search.corpus) }
  claim if result.new_pieces.is_empty() {
    every excerpt in excerpts { finds_all_quoted(search, excerpt) }
  }

  var pass = Pass { stretches: followed.stretches }
  for at, excerpt in excerpts {
    invariant if pass.new_pieces.is_empty() {
      pass.shortcuts.are_safe(search)
        and every done in 0..at { finds_all_quoted(search, excerpts[done]) }
    }

    go_along(search, excerpt, followed, edit lineage, edit pass)

    // A link may carry a scrap of every passage, so they're only kept while they're needed.
    if excerpts.get(at + 1)?.source != excerpt.source {
      _ = pass.stretches.swap_remove(excerpt.source)
    }
  }

  pass
}

// Notes the pieces and scraps in what one link or tag names, and takes to the link's target what no
// phrase would find there.
fn go_along(
  search: Search,
  excerpt: Excerpt,
  followed: Followed,
  edit lineage: Lineage,
  edit pass: Pass,
) {
  proved require excerpt.is_sound(search.corpus)
  claim if pass.new_pieces.is_empty() {
    (old pass.new_pieces).is_empty()
      and if (old pass.shortcuts).are_safe(search) {
        pass.shortcuts.are_safe(search) and finds_all_quoted(search, excerpt)
      }
  }

  is_passed_on = excerpt.target is some(target) and followed.sources.has(target)
  has_chance = is_near_chance(search, excerpt)
  brought = pass.brought.get(excerpt.source) else Set()
  stretches = by_original(excerpt, pass.stretches.get(excerpt.source) else [], each => each.words)
  parts = by_original(excerpt, followed.parts.get(excerpt.source) else [], each => each.words())
  var carried = Set<Stretch>()
  for at, words in excerpt.originals {
    quoted = Quoted {
      words,
      context: search.context_of(excerpt.source, words),
      stretches: stretches[at],
      parts: parts[at],
      brought,
      is_passed_on,
      is_near_chance: has_chance,
    }

    proof context_is_enough(search, excerpt.source, words, quoted.context)
    scope = pass.shortcuts.scope_of(search, quoted, edit lineage) else continue
    pieces = pieces_in(search, quoted, scope.looked_at)
    if is_passed_on { carry(pieces, words, scope.carried, edit carried) }
    scraps = sort_out(search, pieces, words, edit lineage, edit pass)
    if scope.looked_at is :all { pass.shortcuts.remember(search, quoted, scraps, carried) }
  }

  if is_passed_on and excerpt.target is some(target) {
    for place in matches_brought_by(search, excerpt, brought) {
      pass.brought.get_or_insert(target, Set()).add(place)
    }

    for stretch in carried {
      edit in_target = pass.stretches.get_or_insert(target, [])
      for place in excerpt.copies {
        in_target.push(Stretch { ..stretch, words: stretch.words.shifted(place.start) })
      }
    }
  }
}

// Adds the places in the quoted words of the pieces that no phrase will find.
//
// Like a piece, a scrap only counts as a copy from the pass after it's met. Sooner than that, it
// could join a piece that it's put beside, which would then never be sought by itself.
fn carry(pieces: [Piece], quoted: Span, among: Among, edit carried: Set<Stretch>) {
  for piece in pieces {
    if (not piece.is_to_be_sought or piece.is_known_scrap) and among.has(piece.origin) {
      carried.add(Stretch { origin: piece.origin, words: piece.words.counted_from(quoted.start) })
    }
  }
}

// Notes the new pieces and scraps, and returns the places of all the scraps in the quoted words.
fn sort_out(
  search: Search,
  pieces: [Piece],
  quoted: Span,
  edit lineage: Lineage,
  edit pass: Pass,
) -> Set<Span> {
  claim identical(pass.shortcuts, old pass.shortcuts)

  // All that a link quotes is never a scrap.
  claim if pass.new_pieces.is_empty() {
    (old pass.new_pieces).is_empty() and not has_whole(pieces, quoted)
  }

  var scraps = Set<Span>()
  for piece in pieces {
    if not piece.is_to_be_sought { continue }
    words = search.corpus.keys_in(piece.words)
    if piece.is_scrap_of(quoted, edit lineage) {
      scraps.add(piece.words.counted_from(quoted.start))
      if not piece.is_known_scrap {
        pass.new_scraps.get_or_insert(words, Set()).add(piece.origin)
      }
    } else {
      pass.new_pieces.get_or_insert(words, Set()).add(piece.origin)
    }
  }

  scraps
}

// Returns, for each of the excerpt's originals, the items whose words overlap it.
fn by_original<T: Copy>(excerpt: Excerpt, items: [T], words_of: fn(T) -> Span) -> List<List<T>> {
  claim result.size == excerpt.originals.size

  var lists = List.filled(excerpt.originals.size, List<T>())
  for item in items {
    met = overlapping(excerpt.originals, words_of(item))
    for at in met.start..met.end { lists[at].push(item) }
  }

  lists
}
