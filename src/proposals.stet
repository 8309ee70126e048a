// Decides what to propose for one document, from what was found in it.
import json { Json }
import ./corpus { Document }
import ./covering { Mark, is_covered, is_untouched, spans_to_cover }
import ./verdicts { Doubt, Ground }
import ./words { Span, split }

pub type Action = produce | redact | withhold | review

// A ground for keeping text back, and the document in which that text earned its protection.
pub data Basis { ground: Ground, source: Text }

// Something for a lawyer to look at.
pub type Concern =
  | doubtful(Doubtful)
  | possible_copy(PossibleCopy)
  | possible_waiver(Disclosure)
  | unreadable  // An attachment with no text can't be searched for copies.

pub data Doubtful { reason: Doubt }

// Some words may come from a passage in `source`, but aren't a linked, exact quotation of one
// that's protected.
pub data PossibleCopy { source: Text }

// Outsiders were on the document `disclosed_in`, which has a passage of `source`, or a copy of some
// of it. So that passage may have lost its protection.
pub data Disclosure { source: Text, disclosed_in: Text, outsiders: List<Text> }

// There's a mark for each word.
pub data Findings {
  title: List<Mark>,
  body: List<Mark>,
  grounds: List<Basis> = [],
  concerns: List<Concern> = [],
}

// `in_title` and `in_body` are the bytes that are protected, or under review may be.
pub data Proposal {
  id: Text,
  action: Action,
  grounds: List<Basis> = [],
  concerns: List<Concern> = [],
  in_title: List<Span> = [],
  in_body: List<Span> = [],
}

pub Concern is Json { tag = :member("kind") }
pub Proposal is Json

fn Findings.has(self, mark: Mark) -> Bool { @title.has(mark) or @body.has(mark) }

pub spec fn Findings.call_for(self, action: Action) -> Bool {
  marks = @title + @body
  (action == :review) == (marks.has(:suspect) or not @concerns.is_empty()) and match action {
    :produce => every mark in marks { not mark.is_sensitive() }

    // Nothing is kept back without protected text, and no ordinary word of a body is withheld.
    :redact => marks.has(:protected)
    :withhold => marks.has(:protected) and not @body.has(:ordinary)
    :review => true
  }
}

fn Findings.action(self) -> Action {
  claim @call_for(result)

  if @has(:suspect) or not @concerns.is_empty() { return :review }
  if not @has(:protected) { return :produce }
  if @body.has(:ordinary) { :redact } else { :withhold }
}

// Whether the other side is kept from seeing a word, when these spans are those of its part.
pub spec fn keeps_back(action: Action, word: Span, spans: [Span]) -> Bool {
  action is :review | :withhold or (action == :redact and is_covered(word, spans))
}

pub fn propose(document: Document, findings: Findings) -> Proposal {
  claim result.id == document.header.id
  claim result.grounds == findings.grounds and result.concerns == findings.concerns
  claim findings.call_for(result.action)

  // Every sensitive word is covered, or else it's in a body that's withheld or sent for review.
  claim every at, word in split(document.title) {
    if findings.title[at].is_sensitive() { is_covered(word, result.in_title) }
  }

  claim every at, word in document.split_body() {
    if findings.body[at].is_sensitive() { keeps_back(result.action, word, result.in_body) }
  }

  // No other word is covered, even in part.
  claim every at, word in split(document.title) {
    findings.title[at].is_sensitive() or is_untouched(word, result.in_title)
  }

  claim every at, word in document.split_body() {
    findings.body[at].is_sensitive() or is_untouched(word, result.in_body)
  }

  // A placeholder after boilerplate has a mark, but no bytes to cover.
  words = document.split_body()
  Proposal {
    id: document.header.id,
    action: findings.action(),
    grounds: findings.grounds,
    concerns: findings.concerns,
    in_title: spans_to_cover(document.title, split(document.title), findings.title),
    in_body: spans_to_cover(document.body, words, findings.body[..words.size]),
  }
}
