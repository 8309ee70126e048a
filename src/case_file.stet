// What the firm's team supplies for one case. Build a CaseFile yourself, or read one from JSON.
import json { Json }
import time { Date }
import ./roles { Standing }

pub data CaseFile {
  rules: Rules,
  people: List<Person>,
  messages: List<Message>,
  quotes: List<Quote> = [],
}

pub data Rules {
  // What each role counts as. This is where a case says whether in-house lawyers are counsel, or
  // which employees are the client.
  roles: Map<Text, Standing>,
  // What becomes of text that's tagged as advice, or a request for it, when no counsel is on the
  // message. It may be a lawyer's advice that someone is passing on.
  advice_without_counsel: WithoutCounsel = :review,
  // This many words in a row from a passage are a copy of it, and so is all of a shorter passage,
  // or of a shorter piece of one that's tagged or linked.
  copy_words: WordCount = 8,
  // A passage or a piece with fewer words than this, such as "Yes", is only followed along links.
  shortest_copy_words: WordCount = 1,
  // Signatures and footers. Without this, every email with a lawyer's footer looks like a copy.
  boilerplate: List<Text> = [],
}

pub type WordCount = Int where it >= 1

pub type WithoutCounsel = review | produce

pub data Person { id: Text, name: Text, roles: List<Role> = [] }

// Both days are included.
pub data Role { role: Text, from: Date, until: Date? = none }

// `from`, `to`, `cc` and `bcc` hold people's ids.
pub data Message {
  id: Text,
  date: Date,
  from: Text,
  to: List<Text> = [],
  cc: List<Text> = [],
  bcc: List<Text> = [],
  subject: Text = "",
  body: Text,
  tags: List<Tag> = [],
  attachments: List<Attachment> = [],
}

// `text` is what could be extracted from the file, which for a scan may be nothing.
pub data Attachment { id: Text, name: Text, text: Text = "", tags: List<Tag> = [] }

// A reviewer's view of a document, or of each place where `passage` occurs in it.
pub data Tag { purpose: Purpose, passage: Text? = none }

pub type Purpose = legal_advice | advice_request | business | personal | unsure

// Says that the document `target` quotes or forwards the document `source`.
pub data Quote {
  source: Text,
  target: Text,
  passage: Text? = none,   // What's quoted, if it isn't the source's whole body.
  reworded: Text? = none,  // How it reads in the target, if that's different.
}

pub CaseFile is Json

// An unknown field is refused, because a misspelled `bcc` would hide an outsider.
pub fn parse(source: [u8]) -> CaseFile { json.decode_strict<CaseFile>(source) }

// A mistake in a case file. No message quotes a document's text.
pub type Problem =
  | repeated_person(person: Text)
  | repeated_document(document: Text)
  | unknown_role(person: Text, role: Text)
  | role_ends_before_it_starts(person: Text, role: Text)
  | unknown_person(message: Text, person: Text)
  | tag_not_found(document: Text, tag_number: Int)
  | unknown_document(quote_number: Int, document: Text)
  | quote_not_found(quote_number: Int, document: Text)
  | quote_before_its_source(quote_number: Int)
  | quotes_itself(document: Text)
  | too_large

pub Problem is Shown {
  fn text(self) -> LogLine {
    match self {
      :repeated_person(person) => "two people have the id {person}"
      :repeated_document(document) => "two documents have the id {document}"
      :unknown_role(person, role) => "{person} has the role {role}, which isn't in the rules"
      :role_ends_before_it_starts(person, role) => "{person}'s role {role} ends before it starts"
      :unknown_person(message, person) => "{message} names {person}, who isn't among the people"
      :tag_not_found(document, number) => "{document} doesn't have the passage of its tag {number}"
      :unknown_document(number, document) => "quote {number} names {document}, which isn't there"
      :quote_not_found(number, document) => "{document} doesn't have the words of quote {number}"
      :quote_before_its_source(number) => "the target of quote {number} is older than its source"
      :quotes_itself(document) => "the quotes lead from {document} back to itself"
      :too_large => "the case has over a billion words and connections between them"
    }
  }
}
