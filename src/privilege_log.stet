// The log of grounds, which goes to the other side. It's written from entries that hold no body
// text.
import csv
import ./case_file { CaseFile }
import ./corpus { Document }
import ./covering { hides_marked }
import ./evidence { Evidence }
import ./headers { Header }
import ./promises { keeps_back_marked }
import ./proposals { Action, Basis }
import ./roles { Participant }
import ./screening { Screened, Screening, is_borne_out, screen }
import ./subjects { find_barred, is_fit_subject, subject_of }
import ./words { split }

// `subject` is a message's subject or an attachment's file name, with any protected text covered,
// and any that it repeats of a passage or a body.
pub data Entry { header: Header, is_redacted: Bool, grounds: List<Basis>, subject: Text }

// A document that's under review isn't logged, since no ground has been settled for it.
fn is_logged(action: Action) -> Bool { action is :withhold | :redact }

fn entry_for(screened: Screened, take subject: Text) -> Entry {
  Entry {
    header: screened.document.header,
    is_redacted: screened.proposal.action == :redact,
    grounds: screened.proposal.grounds,
    subject,
  }
}

pub fn entries(screening: Screening) -> List<Entry> {
  // Each document that's withheld, in whole or in part, is listed exactly once, and no other is.
  claim every screened in screening.documents {
    result.count(entry => entry.header.id == screened.document.header.id)
      == if screened.proposal.action is :withhold | :redact { 1 } else { 0 }
  }

  // An entry holds a document's header, treatment and grounds, and what may be given of its title.
  claim every entry in result {
    any screened in screening.documents {
      entry.header == screened.document.header
        and entry.grounds == screened.proposal.grounds
        and screened.proposal.action == if entry.is_redacted { :redact } else { :withhold }
        and is_fit_subject(entry.subject, screened, screening)
    }
  }

  // The other side is given a ground for each, and every ground is borne out.
  claim every entry in result {
    not entry.grounds.is_empty()
      and every basis in entry.grounds { is_borne_out(basis, screening.documents) }
  }

  claim every marks: [Bool] {
    if every each in screening.documents {
      keeps_back_marked(each.proposal, each.document, marks)
    } {
      every entry in result {
        any each in screening.documents { entry.hides(each.document, marks) }
      }
    }
  }

  barred = find_barred(screening)
  screening.documents
    .filter(each => is_logged(each.proposal.action))
    .map(each => entry_for(each, subject_of(each, screening, barred)))
}

pub fn to_csv(log: [Entry]) -> Text { write_rows(log.map(entry => row_for(entry))) }

fn write_rows(rows: [List<Text>]) -> Text {
  var writer = csv.Writer.for_people(',')
  writer.write_row([
    "document", "attached to", "date", "from", "to", "cc", "bcc", "treatment", "grounds", "subject",
  ])
  for row in rows { writer.write_row(row) }
  writer.take_text()
}

fn row_for(entry: Entry) -> List<Text> {
  audience = entry.header.audience
  [
    entry.header.id,
    entry.header.attached_to else "",
    "{entry.header.date}",
    describe_people([audience.from]),
    describe_people(audience.to),
    describe_people(audience.cc),
    describe_people(audience.bcc),
    if entry.is_redacted { "redacted" } else { "withheld" },
    entry.grounds.map(basis => describe_basis(basis, entry.header.id)).join("; "),
    entry.subject,
  ]
}

fn describe_people(people: [Participant]) -> Text {
  people.map(person => "{person.name} ({person.standing.name})").join("; ")
}

fn describe_basis(basis: Basis, document: Str) -> Text {
  ground = match basis.ground {
    :legal_advice => "Confidential legal advice"
    :advice_request => "Confidential request for legal advice"
  }

  if basis.source == document { ground } else { "{ground} quoted from {basis.source}" }
}

// Apart from its subjects, the log has no document's text, which takes two steps to show. First,
// the CSV depends on nothing but the fields that are listed here, whatever else an entry may come
// to hold.
pub proof fn only_particulars_are_written(log: [Entry], other: [Entry]) {
  require log.size == other.size,
    every at in 0..log.size { have_same_particulars(log[at], other[at]) }
  claim to_csv(log) == to_csv(other)

  prove every at in 0..log.size {
    if row_for(log[at]) returns row and row_for(other[at]) returns other_row { row == other_row }
  }
}

spec fn have_same_particulars(entry: Entry, other: Entry) -> Bool {
  entry.header.id == other.header.id
    and entry.header.attached_to == other.header.attached_to
    and entry.header.date == other.header.date
    and are_named_alike([entry.header.audience.from], [other.header.audience.from])
    and are_named_alike(entry.header.audience.to, other.header.audience.to)
    and are_named_alike(entry.header.audience.cc, other.header.audience.cc)
    and are_named_alike(entry.header.audience.bcc, other.header.audience.bcc)
    and entry.is_redacted == other.is_redacted
    and entry.subject == other.subject
    and entry.grounds.size == other.grounds.size
    and every at, basis in entry.grounds {
      basis.ground == other.grounds[at].ground and basis.source == other.grounds[at].source
    }
}

spec fn are_named_alike(people: [Participant], others: [Participant]) -> Bool {
  people.size == others.size and every at, person in people {
    person.name == others[at].name and person.standing == others[at].standing
  }
}

// Second, each text among those fields, but the subject, is what the case file gives as a
// document's id or a person's name.
pub proof fn particulars_are_ids_and_names(file: CaseFile) {
  claim if screen(file) returns screening {
    every entry in entries(screening) {
      is_id(entry.header.id, file)
        and (every basis in entry.grounds { is_id(basis.source, file) })
        and any message in file.messages {
          entry.header.describes(message, file)
            and (entry.header.attached_to is none or entry.header.attached_to == message.id)
        }
    }
  }
}

spec fn is_id(id: Text, file: CaseFile) -> Bool {
  any message in file.messages {
    message.id == id or any attachment in message.attachments { attachment.id == id }
  }
}

// From the case file to the log's subjects: nothing is left of any passage or any copy.
pub proof fn no_copy_is_logged(file: CaseFile) {
  claim if screen(file) returns screening
      and Evidence.of(file) returns evidence
      and entries(screening) returns log {
    any marks: [Bool] {
      evidence.traces_all(marks) and every entry in log {
        any document in evidence.corpus.documents { entry.hides(document, marks) }
      }
    }
  }
}

spec fn Entry.hides(self, document: Document, marks: [Bool]) -> Bool {
  @header.id == document.header.id
    and hides_marked(
      @subject.bytes,
      document.title.bytes,
      split(document.title),
      document.title_words.start,
      marks,
    )
}
