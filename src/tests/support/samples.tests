// A small cast, and short ways to write their mail, for the other tests.
import time { Date }
import /src/case_file {
  Attachment, CaseFile, Finding, Message, Person, Purpose, Quote, Role, Rules, Ruling, Tag,
}

pub const weak = "The break clause is weak and we would lose in court."
pub const wait = "Do not file the return until the auditors have signed it."

pub fn day(text: Str) -> Date { Date.parse(text) else panic("a test's date is valid") }

fn role(name: Str, from: Str, until: Str? = none) -> Role {
  Role { role: name, from: day(from), until: until.map(text => day(text)) }
}

// Gil is a manager until the end of June 2025, and then the company's lawyer. Dan leaves then.
fn cast() -> List<Person> {
  [
    Person { id: "lee", name: "Lee Chen", roles: [role("solicitor", "2020-01-01")] },
    Person { id: "pat", name: "Pat Oak", roles: [role("paralegal", "2020-01-01")] },
    Person { id: "ann", name: "Ann Roy", roles: [role("manager", "2020-01-01")] },
    Person { id: "bob", name: "Bob Day", roles: [role("manager", "2020-01-01")] },
    Person { id: "dan", name: "Dan Fox", roles: [role("manager", "2020-01-01", "2025-06-30")] },
    Person {
      id: "gil",
      name: "Gil Moss",
      roles: [role("manager", "2020-01-01", "2025-06-30"), role("in-house", "2025-07-01")],
    },
    Person { id: "sam", name: "Sam Vale" },
  ]
}

pub fn case_of(messages: [Message], quotes: [Quote] = []) -> CaseFile {
  rules = Rules {
    roles: Map.of_pairs([
      ("solicitor", :counsel),
      ("in-house", :counsel),
      ("manager", :client),
      ("paralegal", :confidant),
    ]),
  }

  CaseFile { rules, people: cast(), messages: copy messages, quotes: copy quotes }
}

pub fn mail(id: Str, from: Str, to: Str, body: Str, purpose: Purpose? = :business) -> Message {
  tags: List<Tag> = if purpose is some(given) { [Tag { purpose: given }] } else { [] }
  Message { id, date: day("2025-03-04"), from, to: [to], body, tags }
}

pub fn with_tag(message: Message, purpose: Purpose, passage: Str) -> Message {
  Message { ..message, tags: message.tags + [Tag { purpose, passage }] }
}

pub fn attachment(id: Str, name: Str, text: Str, purpose: Purpose = :business) -> Attachment {
  Attachment { id, name, text, tags: [Tag { purpose }] }
}

pub fn attaching(message: Message, attachments: [Attachment]) -> Message {
  Message { ..message, attachments: message.attachments + attachments }
}

pub fn on(date: Str, message: Message) -> Message { Message { ..message, date: day(date) } }

pub fn titled(subject: Str, message: Message) -> Message { Message { ..message, subject } }

pub fn quote(source: Str, target: Str) -> Quote { Quote { source, target } }

pub fn quoting(source: Str, target: Str, passage: Str) -> Quote {
  Quote { source, target, passage }
}

pub fn ruling(finding: Finding, document: Str) -> Ruling {
  Ruling { finding, by: "lee", date: day("2026-01-05"), document }
}

pub fn ruling_on(finding: Finding, document: Str, passage: Str) -> Ruling {
  Ruling { ..ruling(finding, document), passage }
}

pub fn confirming(document: Str, source: Str) -> Ruling {
  Ruling { ..ruling(:copy, document), source }
}

pub fn coincidence_everywhere(passage: Str) -> Ruling {
  Ruling { ..ruling_on(:coincidence, "", passage), document: none }
}

pub fn ruled(file: CaseFile, rulings: [Ruling]) -> CaseFile {
  CaseFile { ..file, rulings: file.rulings + rulings }
}

// Returns a case in which Lee gives this advice, and Ann then writes this to Bob, with no link.
pub fn pasted(advice: Str, body: Str) -> CaseFile {
  case_of([mail("m1", "lee", "ann", advice, :legal_advice), mail("m2", "ann", "bob", body)])
}
