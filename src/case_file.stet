// What the firm's team supplies for one case. Build a CaseFile yourself, or read one from JSON.
import json { Json }
import time { Date }
import ./roles { Standing }

pub data CaseFile {
  rules: Rules,
  people: List<Person>,
  messages: List<Message>,
  quotes: List<Quote> = [],
  rulings: List<Ruling> = [],
}

pub data Rules {
  // What each role counts as. This is where a case says whether in-house lawyers are counsel, or
  // which employees are the client.
  roles: Map<Text, Standing>,
  // What becomes of text that's tagged as advice, or a request for it, when no counsel is on the
  // message. It may be a lawyer's advice that someone is passing on.
  advice_without_counsel: WithoutCounsel = :review,
  // This many words in a row from a passage are a copy of it, and so is all of a shorter passage,
  // or of a shorter piece of one that's tagged or linked.
  copy_words: WordCount = 8,
  // A passage or a piece with fewer words than this, such as "Yes", is only followed along links.
  shortest_copy_words: WordCount = 1,
  // Signatures and footers. Without this, every email with a lawyer's footer looks like a copy.
  boilerplate: List<Text> = [],
}

pub type WordCount = Int where it >= 1

pub type WithoutCounsel = review | produce

pub data Person { id: Text, name: Text, roles: List<Role> = [] }

// Both days are included.
pub data Role { role: Text, from: Date, until: Date? = none }

// `from`, `to`, `cc` and `bcc` hold people's ids.
pub data Message {
  id: Text,
  date: Date,
  from: Text,
  to: List<Text> = [],
  cc: List<Text> = [],
  bcc: List<Text> = [],
  subject: Text = "",
  body: Text,
  tags: List<Tag> = [],
  attachments: List<Attachment> = [],
}

// `text` is what could be extracted from the file, which for a scan may be nothing.
pub data Attachment { id: Text, name: Text, text: Text = "", tags: List<Tag> = [] }

// A reviewer's view of a document, or of each place where `passage` occurs in it.
pub data Tag { purpose: Purpose, passage: Text? = none }

pub type Purpose = legal_advice | advice_request | business | personal | unsure

// Says that the document `target` quotes or forwards the document `source`.
pub data Quote {
  source: Text,
  target: Text,
  passage: Text? = none,   // What's quoted, if it isn't the source's whole body.
  reworded: Text? = none,  // How it reads in the target, if that's different.
}

// A lawyer's decision. `by` is a person's id, and `passage` means the same places as a tag's.
pub data Ruling {
  finding: Finding,
  by: Text,
  date: Date,
  document: Text? = none,
  passage: Text? = none,
  source: Text? = none,
}

pub type Finding =
  | legal_advice    // `document` is protected, or just `passage` in it.
  | advice_request  // The same, with this ground.
  | not_privileged  // It isn't protected, or is no longer.
  | copy            // What may be a copy of `source` in `document` is one.
  | coincidence     // `passage` matches by chance, in `document` or else in all of them.
  | no_waiver       // No protection ended when the outsiders on `document` had it.

pub CaseFile is Json

// An unknown field is refused, because a misspelled `bcc` would hide an outsider.
pub fn parse(source: [u8]) -> CaseFile {
  json.decode_strict<CaseFile>(source) catch e {
    if ruling_at(e.path) is some(index) { fail Problem.unreadable_ruling(index + 1, e) }
    fail e
  }
}

// Returns the position of the ruling that a path such as rulings[2].finding leads into.
fn ruling_at(path: Str) -> Int? { (try path.strip_prefix("rulings[")).cut(']').0.to_int() }

// A mistake in a case file. No message quotes a document's text.
pub type Problem =
  | repeated_person(person: Text)
  | repeated_document(document: Text)
  | unknown_role(person: Text, role: Text)
  | role_ends_before_it_starts(person: Text, role: Text)
  | unknown_person(message: Text, person: Text)
  | tag_not_found(document: Text, tag_number: Int)
  | unknown_document(quote_number: Int, document: Text)
  | quote_not_found(quote_number: Int, document: Text)
  | quote_before_its_source(quote_number: Int)
  | quotes_itself(document: Text)
  | unreadable_ruling(ruling_number: Int, cause: json.Error)
  | ruling_lacks_field(ruling_number: Int, field: Text)
  | ruling_has_extra_field(ruling_number: Int, field: Text)
  | unknown_ruled_document(ruling_number: Int, field: Text)
  | ruling_not_found(ruling_number: Int, document: Text)
  | unknown_lawyer(ruling_number: Int)
  | ruling_not_by_counsel(ruling_number: Int, person: Text)
  | too_large

pub Problem is Shown {
  fn text(self) -> LogLine {
    match self {
      :repeated_person(person) => "two people have the id {person}"
      :repeated_document(document) => "two documents have the id {document}"
      :unknown_role(person, role) => "{person} has the role {role}, which isn't in the rules"
      :role_ends_before_it_starts(person, role) => "{person}'s role {role} ends before it starts"
      :unknown_person(message, person) => "{message} names {person}, who isn't among the people"
      :tag_not_found(document, number) => "{document} doesn't have the passage of its tag {number}"
      :unknown_document(number, document) => "quote {number} names {document}, which isn't there"
      :quote_not_found(number, document) => "{document} doesn't have the words of quote {number}"
      :quote_before_its_source(number) => "the target of quote {number} is older than its source"
      :quotes_itself(document) => "the quotes lead from {document} back to itself"
      :unreadable_ruling(number, cause) => "ruling {number} can't be read: {cause}"
      :ruling_lacks_field(number, field) => "ruling {number} needs a {field}"
      :ruling_has_extra_field(number, field) => "the finding of ruling {number} takes no {field}"
      :unknown_ruled_document(number, field) => "the {field} of ruling {number} isn't there"
      :ruling_not_found(number, document) => "the passage of ruling {number} isn't in {document}"
      :unknown_lawyer(number) => "ruling {number} is by someone who isn't among the people"
      :ruling_not_by_counsel(number, by) => "ruling {number} is by {by}, who isn't counsel that day"
      :too_large => "the case has over a billion words and connections between them"
    }
  }
}
