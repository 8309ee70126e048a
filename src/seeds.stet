// Chooses the words of each passage and rewording that the search starts from.
import ./evidence { Evidence }
import ./excerpts { tagged_excerpts }
import ./lineage { Lineage, Stretch }
import ./passages { Passage }
import ./run_on { find_run_on, join_to_rewording }
import ./wording { Wording }
import ./words { Span }

// The words of `sought` are looked for everywhere. Those of `unsought` only are if a link or a tag
// names them.
pub data Seeds { sought: List<Stretch> = [], unsought: List<Stretch> = [] }

// A reworded quotation, by its position among the quotations, and its node in the graph.
pub data Rewording { quotation: Size, origin: Size }

// Whether each passage is sought, and so is each of its pieces.
pub spec fn Seeds.have_passages(self, passages: [Passage], first_passage: Int) -> Bool {
  every index, passage in passages {
    every words in [passage.words] + passage.pieces {
      any stretch in @sought {
        stretch.origin == first_passage + index and stretch.words == words
      }
    }
  }
}

// The passages' origins are their nodes, which begin at `first_passage`.
pub fn Seeds.of(evidence: Evidence, first_passage: Size, rewordings: [Rewording]) -> Seeds {
  claim result.have_passages(evidence.passages, first_passage)

  var seeds = Seeds {}
  for index, passage in evidence.passages {
    for words in [passage.words] + passage.pieces {
      seeds.sought.push(Stretch { origin: first_passage + index, words })
    }
  }

  for rewording in rewordings { seeds.add_rewording(evidence, rewording) }
  seeds.sought += tagged_in_copies(evidence, seeds.sought + seeds.unsought)
  seeds
}

fn Seeds.add_rewording(edit self, evidence: Evidence, rewording: Rewording) {
  claim every stretch in old @sought { @sought.has(stretch) }

  quotation = evidence.quotations[rewording.quotation]
  origin = rewording.origin
  target = evidence.corpus.documents[quotation.target]
  run_on = find_run_on(target, evidence.wording, evidence.rules.copy_words)

  // A rewording is new text, which can be pasted on in its turn.
  runs = quotation.copies.flat_map(place => join_to_rewording(place, evidence.wording, run_on))
  @sought.append(runs.map(words => Stretch { origin, words }))

  // What it takes in from elsewhere only counts as a piece of it once a link quotes that.
  places = quotation.copies.filter_map(place => without_boilerplate_ends(evidence.wording, place))
  @unsought.append(places.map(words => Stretch { origin, words }))
}

fn without_boilerplate_ends(wording: [Wording], place: Span) -> Span? {
  words = wording[place.start..place.end]
  first = try words.find_where(word => word != :boilerplate)
  last = try words.find_last_where(word => word != :boilerplate)
  Span { start: first, end: last + 1 }.shifted(place.start)
}

// A tag in a linked copy names a piece of whatever its words came from, even if the case's rules
// make nothing of that tag in its own document. `own` has the words of each passage and rewording.
fn tagged_in_copies(evidence: Evidence, own: [Stretch]) -> List<Stretch> {
  var lineage = Lineage.of(evidence.corpus, own, evidence.quotations), pieces = List<Stretch>()
  for target in Set.of(evidence.quotations.map(quotation => quotation.target)) {
    for excerpt in tagged_excerpts(evidence.corpus, target) {
      for place in excerpt.originals { pieces.append(lineage.stretches_in(place)) }
    }
  }

  pieces
}
