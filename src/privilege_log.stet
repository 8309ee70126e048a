// The log of grounds, which goes to the other side. It's written from entries that hold no text.
import csv
import ./headers { Header }
import ./proposals { Action, Basis }
import ./roles { Participant }
import ./screening { Screened, Screening }

pub data Entry { header: Header, is_redacted: Bool, grounds: List<Basis> }

// A document that's under review isn't logged, since no ground has been settled for it.
fn is_logged(action: Action) -> Bool { action is :withhold | :redact }

fn entry_for(screened: Screened) -> Entry {
  Entry {
    header: screened.document.header,
    is_redacted: screened.proposal.action == :redact,
    grounds: screened.proposal.grounds,
  }
}

pub fn entries(screening: Screening) -> List<Entry> {
  // Each document that's withheld, in whole or in part, is listed exactly once, and no other is.
  claim every screened in screening.documents {
    result.count(entry => entry.header.id == screened.document.header.id)
      == if screened.proposal.action is :withhold | :redact { 1 } else { 0 }
  }

  // An entry holds a document's header, treatment and grounds, and nothing else.
  claim every entry in result {
    any screened in screening.documents {
      entry.header == screened.document.header
        and entry.grounds == screened.proposal.grounds
        and screened.proposal.action == if entry.is_redacted { :redact } else { :withhold }
    }
  }

  screening.documents.filter(each => is_logged(each.proposal.action)).map(each => entry_for(each))
}

pub fn to_csv(log: [Entry]) -> Text {
  var writer = csv.Writer.for_people(',')
  writer.write_row([
    "document", "attached to", "date", "from", "to", "cc", "bcc", "treatment", "grounds",
  ])
  for entry in log {
    audience = entry.header.audience
    writer.write_row([
      entry.header.id,
      entry.header.attached_to else "",
      "{entry.header.date}",
      describe_people([audience.from]),
      describe_people(audience.to),
      describe_people(audience.cc),
      describe_people(audience.bcc),
      if entry.is_redacted { "redacted" } else { "withheld" },
      entry.grounds.map(basis => describe_basis(basis, entry.header.id)).join("; "),
    ])
  }

  writer.take_text()
}

fn describe_people(people: [Participant]) -> Text {
  people.map(person => "{person.name} ({person.standing.name})").join("; ")
}

fn describe_basis(basis: Basis, document: Str) -> Text {
  ground = match basis.ground {
    :legal_advice => "Confidential legal advice"
    :advice_request => "Confidential request for legal advice"
  }

  if basis.source == document { ground } else { "{ground} quoted from {basis.source}" }
}
