// What may be said of a document without giving away its text.
import time { Date }
import ./case_file { CaseFile, Message, Person, Problem, Role, Rules }
import ./roles { Audience, Participant, Term, standing_on }

// There's no subject or file name here, since either may repeat the body.
pub data Header { id: Text, attached_to: Text? = none, date: Date, audience: Audience }

data Career { name: Text, terms: List<Term> }

// Everyone in a case, by id.
pub type Directory { careers: Map<Text, Career> }

pub fn Directory.of(file: CaseFile) -> Directory {
  var careers = Map<Text, Career>()
  for person in file.people {
    if careers.has(person.id) { fail Problem.repeated_person(person.id) }
    terms = person.roles.map(role => term_of(role, person, file.rules))
    careers[person.id] = Career { name: person.name, terms }
  }

  Directory { careers }
}

fn term_of(role: Role, person: Person, rules: Rules) -> Term {
  standing = rules.roles.get(role.role) else fail Problem.unknown_role(person.id, role.role)
  if role.until is some(last_day) and last_day < role.from {
    fail Problem.role_ends_before_it_starts(person.id, role.role)
  }

  Term { standing, first_day: role.from, last_day: role.until }
}

// Whether `participant` is the person with this id, as they stood on this day.
spec fn Directory.describes(self, participant: Participant, id: Text, day: Date) -> Bool {
  participant.id == id
    and @careers.get(id) is some(career)
    and participant.standing == standing_on(career.terms, day)
}

spec fn Directory.describes_all(self, people: [Participant], ids: [Text], day: Date) -> Bool {
  people.size == ids.size and every at in 0..ids.size { @describes(people[at], ids[at], day) }
}

pub fn Directory.header_of(self, message: Message) -> Header {
  // Nobody on the message is left out, and each is judged as of its date.
  claim if succeeds {
    @describes(result.audience.from, message.from, message.date)
      and @describes_all(result.audience.to, message.to, message.date)
      and @describes_all(result.audience.cc, message.cc, message.date)
      and @describes_all(result.audience.bcc, message.bcc, message.date)
  }

  audience = Audience {
    from: @participant(message.from, message),
    to: message.to.map(id => @participant(id, message)),
    cc: message.cc.map(id => @participant(id, message)),
    bcc: message.bcc.map(id => @participant(id, message)),
  }

  Header { id: message.id, date: message.date, audience }
}

// An unknown id isn't taken for an outsider, because it may be a misspelling of the only lawyer.
fn Directory.participant(self, id: Str, message: Message) -> Participant {
  career = @careers.get(id) else fail Problem.unknown_person(message.id, id)
  Participant { id, name: career.name, standing: standing_on(career.terms, message.date) }
}
