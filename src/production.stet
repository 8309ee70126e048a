// The text that may be handed over, if the proposals are accepted.
import json { Json }
import ./case_file { CaseFile }
import ./covering { cover, covered_words_are_gone, hides_marked }
import ./evidence { Evidence }
import ./promises { keeps_back_marked }
import ./screening { Screened, Screening, screen }
import ./corpus { Document }
import ./words { split }

pub data Cleared { id: Text, title: Text, body: Text }

pub Cleared is Json

// Returns the documents to produce or redact, with their protected text covered.
pub fn cleared_documents(screening: Screening) -> List<Cleared> {
  // Nothing that's withheld or under review goes out, and nothing goes out without its covers.
  claim every cleared in result {
    any screened in screening.documents {
      screened.proposal.action is :produce | :redact
        and cleared.id == screened.document.header.id
        and cleared.title == cover(screened.document.title, screened.proposal.in_title)
        and cleared.body == cover(screened.document.body, screened.proposal.in_body)
    }
  }

  claim every marks: [Bool] {
    if every each in screening.documents {
      keeps_back_marked(each.proposal, each.document, marks)
    } {
      every cleared in result {
        any each in screening.documents { cleared.hides(each.document, marks) }
      }
    }
  }

  claim result.size == screening.documents.count(each => each.proposal.action is :produce | :redact)

  screening.documents
    .filter(each => each.proposal.action is :produce | :redact)
    .map(each => clear(each))
}

fn clear(screened: Screened) -> Cleared {
  claim every marks: [Bool] {
    if screened.proposal.action is :produce | :redact
        and keeps_back_marked(screened.proposal, screened.document, marks) {
      result.hides(screened.document, marks)
    }
  } by {
    document = screened.document
    covered_words_are_gone(
      document.title.bytes,
      screened.proposal.in_title,
      split(document.title),
      document.title_words.start,
      marks,
    )
    covered_words_are_gone(
      document.body.bytes,
      screened.proposal.in_body,
      document.split_body(),
      document.body_words.start,
      marks,
    )
  }

  Cleared {
    id: screened.document.header.id,
    title: cover(screened.document.title, screened.proposal.in_title),
    body: cover(screened.document.body, screened.proposal.in_body),
  }
}

spec fn Cleared.hides(self, document: Document, marks: [Bool]) -> Bool {
  @id == document.header.id
    and hides_marked(
      @title.bytes,
      document.title.bytes,
      split(document.title),
      document.title_words.start,
      marks,
    )
    and hides_marked(
      @body.bytes,
      document.body.bytes,
      document.split_body(),
      document.body_words.start,
      marks,
    )
}

// From the case file to the text that's handed over: nothing is left of any passage or any copy.
pub proof fn no_copy_is_produced(file: CaseFile) {
  claim if screen(file) returns screening
      and Evidence.of(file) returns evidence
      and cleared_documents(screening) returns production {
    any marks: [Bool] {
      evidence.traces_all(marks) and every cleared in production {
        any document in evidence.corpus.documents { cleared.hides(document, marks) }
      }
    }
  }
}
