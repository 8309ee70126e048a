// What may be said of a document without giving away its text.
import time { Date }
import ./case_file { CaseFile, Message, Person, Problem, Role, Rules }
import ./roles { Audience, Participant, Standing, Term, standing_on }

// There's no subject or file name here, since either may repeat the body.
pub data Header { id: Text, attached_to: Text? = none, date: Date, audience: Audience }

// Whether this has the message's date and everyone on it, each as the file says they stood that
// day.
pub spec fn Header.describes(self, message: Message, file: CaseFile) -> Bool {
  @date == message.date
    and is_judged(@audience.from, message.from, message.date, file)
    and are_judged(@audience.to, message.to, message.date, file)
    and are_judged(@audience.cc, message.cc, message.date, file)
    and are_judged(@audience.bcc, message.bcc, message.date, file)
}

spec fn are_judged(people: [Participant], ids: [Text], day: Date, file: CaseFile) -> Bool {
  people.size == ids.size and every at in 0..ids.size { is_judged(people[at], ids[at], day, file) }
}

spec fn is_judged(participant: Participant, id: Text, day: Date, file: CaseFile) -> Bool {
  participant.id == id and any person in file.people {
    person.id == id
      and participant.name == person.name
      and participant.standing == standing_of(person, day, file.rules)
  }
}

pub spec fn is_counsel(id: Text, day: Date, file: CaseFile) -> Bool {
  any person in file.people {
    person.id == id and standing_of(person, day, file.rules) == :counsel
  }
}

spec fn standing_of(person: Person, day: Date, rules: Rules) -> Standing {
  if has_role(person, :outsider, day, rules) { return :outsider }
  if has_role(person, :counsel, day, rules) { return :counsel }
  if has_role(person, :client, day, rules) { return :client }
  if has_role(person, :confidant, day, rules) { :confidant } else { :outsider }
}

spec fn has_role(person: Person, standing: Standing, day: Date, rules: Rules) -> Bool {
  any role in person.roles {
    rules.roles.get(role.role) == standing
      and role.from <= day
      and not (role.until is some(last_day) and last_day < day)
  }
}

data Career { name: Text, terms: List<Term> }

spec fn Career.is_of(self, person: Person, rules: Rules) -> Bool {
  @name == person.name and @terms.size == person.roles.size and every at, role in person.roles {
    rules.roles.get(role.role) == @terms[at].standing
      and @terms[at].first_day == role.from
      and @terms[at].last_day == role.until
  }
}

// Everyone in a case, by id.
pub type Directory { careers: Map<Text, Career> }

pub spec fn Directory.is_of(self, file: CaseFile) -> Bool {
  every id, career in @careers {
    any person in file.people { person.id == id and career.is_of(person, file.rules) }
  }
}

pub fn Directory.of(file: CaseFile) -> Directory {
  claim if succeeds { result.is_of(file) }

  var careers = Map<Text, Career>()
  for person in file.people {
    if careers.has(person.id) { fail Problem.repeated_person(person.id) }
    terms = person.roles.map(role => term_of(role, person, file.rules))
    careers[person.id] = Career { name: person.name, terms }
  }

  Directory { careers }
}

fn term_of(role: Role, person: Person, rules: Rules) -> Term {
  standing = rules.roles.get(role.role) else fail Problem.unknown_role(person.id, role.role)
  if role.until is some(last_day) and last_day < role.from {
    fail Problem.role_ends_before_it_starts(person.id, role.role)
  }

  Term { standing, first_day: role.from, last_day: role.until }
}

pub fn Directory.header_of(self, message: Message) -> Header {
  claim if succeeds { result.id == message.id and result.attached_to is none }
  claim if succeeds {
    every file: CaseFile {
      if @is_of(file) { result.describes(message, file) }
    }
  }

  audience = Audience {
    from: @participant(message.from, message),
    to: message.to.map(id => @participant(id, message)),
    cc: message.cc.map(id => @participant(id, message)),
    bcc: message.bcc.map(id => @participant(id, message)),
  }

  Header { id: message.id, date: message.date, audience }
}

// Returns none if nobody has this id.
pub fn Directory.standing(self, id: Str, day: Date) -> Standing? {
  claim every file: CaseFile {
    if @is_of(file) and result == :counsel { is_counsel(id, day, file) }
  }

  standing_on((try @careers.get(id)).terms, day)
}

// An unknown id isn't taken for an outsider, because it may be a misspelling of the only lawyer.
fn Directory.participant(self, id: Str, message: Message) -> Participant {
  claim if succeeds {
    every file: CaseFile {
      if @is_of(file) { is_judged(result, id, message.date, file) }
    }
  }

  career = @careers.get(id) else fail Problem.unknown_person(message.id, id)
  Participant { id, name: career.name, standing: standing_on(career.terms, message.date) }
}
