// Saves looking at every origin for every link, which would take minutes where thousands of emails
// have some wording in common. The rule is to look at all origins and carry all their pieces. Each
// shortcut leaves out only origins that would give nothing new, so none changes what's sought.
part proofs/shortcuts

import ./among { Among, Scope }
import ./crowds { Crowds }
import ./lineage { Lineage, Stretch }
import ./pieces { Quoted }
import ./search { Search, covers_alike }
import ./words { Span, WordKey }

// What they've seen only holds while the same phrases are sought, so each pass has new ones.
pub type Shortcuts { crowds: Crowds, settled: Map<Situation, Leftovers> }

pub fn Shortcuts.new() -> Shortcuts { Shortcuts { crowds: Crowds.new(), settled: Map() } }

// Returns none if no origin needs to be looked at.
pub fn Shortcuts.scope_of(
  edit self,
  search: Search,
  quoted: Quoted,
  edit lineage: Lineage,
) -> Scope? {
  proved require quoted.is_sound(search)
  claim if (old self).are_safe(search) {
    @are_safe(search) and (is_whole(result) or search.finds_alone(quoted.words))
  }

  if @crowds.scope_of(search, quoted, edit lineage) is some(scope) { return scope }
  if has_only_whole_phrases(search, quoted) { return none }
  @scope_if_repeated(search, quoted, edit lineage)
}

// A link that quotes all of a title or a body cuts no phrase in two. With nothing followed there
// and no match to set aside, each copy that it quotes is found whole already, and so is no piece.
fn has_only_whole_phrases(search: Search, quoted: Quoted) -> Bool {
  quoted.context == quoted.words
    and quoted.stretches.is_empty()
    and quoted.parts.is_empty()
    and not search.has_coincidences
}

// All that decides which pieces some quoted words give, for an origin that isn't followed there. So
// where a situation comes again, as it does for each link from a standard letter, those pieces have
// been noted already.
data Situation { context: List<WordKey>, is_chance: List<Bool>, quoted: Span, is_passed_on: Bool }

// What a situation may still give. The places of its scraps, in the quoted words, are pieces of any
// origin that they're linked from next time. The origins that were followed may not be then.
data Leftovers { scraps: Set<Span>, followed: Set<Size> }

fn Situation.of(search: Search, quoted: Quoted) -> Situation {
  Situation {
    context: search.corpus.keys_in(quoted.context),
    is_chance: copy search.is_chance[quoted.context.start..quoted.context.end],
    quoted: quoted.words.counted_from(quoted.context.start),
    is_passed_on: quoted.is_passed_on,
  }
}

// With more stretches than this to follow, it's no quicker to pick out their origins.
const few_followed = 8

// A situation leaves out the matches that links have brought, so it's no use where there are any.
fn is_plain(quoted: Quoted) -> Bool {
  quoted.stretches.size + quoted.parts.sum(each => each.part.origins.size) <= few_followed
    and quoted.brought.is_empty()
}

fn followed_origins(quoted: Quoted) -> Set<Size> {
  Set.of(quoted.followed(:all).map(stretch => stretch.origin))
}

fn Shortcuts.scope_if_repeated(
  self,
  search: Search,
  quoted: Quoted,
  edit lineage: Lineage,
) -> Scope? {
  proved require quoted.is_sound(search)
  claim if @are_safe(search) { is_whole(result) or search.finds_alone(quoted.words) }

  if not is_plain(quoted) { return Scope { looked_at: :all } }

  situation = Situation.of(search, quoted)
  proof situation_is_enough(search, quoted.words, quoted.context, situation)
  left = @settled.get(situation) else return Scope { looked_at: :all }
  linked = lineage.origins_in(left.scraps.map(place => place.shifted(quoted.words.start)))
  origins = Set.of(linked).union(left.followed).union(followed_origins(quoted))
  if origins.is_empty() { none } else { Scope { looked_at: Among.of(origins.keys()) } }
}

// Notes words in which all origins were looked at. If the link has had to carry an origin that
// wasn't followed, the next one would too, and so the situation isn't settled.
pub fn Shortcuts.remember(
  edit self,
  search: Search,
  quoted: Quoted,
  take scraps: Set<Span>,
  carried: Set<Stretch>,
) {
  proved require quoted.is_sound(search)
  claim if (old self).are_safe(search) and quoted.is_settled(search) { @are_safe(search) }

  if not is_plain(quoted) { return }

  followed = followed_origins(quoted)
  if carried.all(stretch => followed.has(stretch.origin)) {
    situation = Situation.of(search, quoted)
    proof situation_is_enough(search, quoted.words, quoted.context, situation)
    @settled[situation] = Leftovers { scraps, followed }
  }
}
