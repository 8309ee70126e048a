// The text that may be handed over, if the proposals are accepted.
import json { Json }
import ./covering { cover }
import ./screening { Screened, Screening }

pub data Cleared { id: Text, title: Text, body: Text }

pub Cleared is Json

// Returns the documents to produce or redact, with their protected text covered.
pub fn cleared_documents(screening: Screening) -> List<Cleared> {
  // Nothing that's withheld or under review goes out, and nothing goes out without its covers.
  claim every cleared in result {
    any screened in screening.documents {
      screened.proposal.action is :produce | :redact
        and cleared.id == screened.document.header.id
        and cleared.title == cover(screened.document.title, screened.proposal.in_title)
        and cleared.body == cover(screened.document.body, screened.proposal.in_body)
    }
  }

  claim result.size == screening.documents.count(each => each.proposal.action is :produce | :redact)

  screening.documents
    .filter(each => each.proposal.action is :produce | :redact)
    .map(each => clear(each))
}

fn clear(screened: Screened) -> Cleared {
  Cleared {
    id: screened.document.header.id,
    title: cover(screened.document.title, screened.proposal.in_title),
    body: cover(screened.document.body, screened.proposal.in_body),
  }
}
