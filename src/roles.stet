// Who a person is to the client on a given day, and what that makes of a message's audience.
import json { Json }
import time { Date }

// What a role counts as in this case. A confidant, such as a paralegal or an interpreter, may see
// advice without ending its confidence, but can't give any.
pub type Standing = counsel | client | confidant | outsider

pub Standing is Json

// A time in one role. Both of its days are included, and with no last day it hasn't ended.
pub data Term { standing: Standing, first_day: Date, last_day: Date? = none }

pub fn Term.includes(self, day: Date) -> Bool {
  claim result == (@first_day <= day and not (@last_day is some(last) and last < day))

  day >= @first_day and day <= (@last_day else day)
}

fn holds(terms: [Term], standing: Standing, day: Date) -> Bool {
  terms.any(term => term.standing == standing and term.includes(day))
}

// Someone with no role that day is an outsider. So is someone with an outsider's role beside
// another, since nothing says in which of them they read the message.
pub fn standing_on(terms: [Term], day: Date) -> Standing {
  // Nobody is trusted on the strength of a role that had ended, or hadn't begun.
  claim result == :outsider or any term in terms { term.standing == result and term.includes(day) }
  claim (result == :outsider)
    == ((every term in terms { not term.includes(day) })
      or (any term in terms { term.standing == :outsider and term.includes(day) }))
  claim if result != :outsider and holds(terms, :counsel, day) { result == :counsel }

  if holds(terms, :outsider, day) { return :outsider }
  if holds(terms, :counsel, day) { return :counsel }
  if holds(terms, :client, day) { return :client }
  if holds(terms, :confidant, day) { return :confidant }
  :outsider
}

// A person on a message, with their standing on its date.
pub data Participant { id: Text, name: Text, standing: Standing }

pub data Audience {
  from: Participant,
  to: List<Participant> = [],
  cc: List<Participant> = [],
  bcc: List<Participant> = [],
}

// Returns whether anyone on the message has this standing. The sender counts, since they had the
// text too.
pub fn Audience.has(self, standing: Standing) -> Bool {
  claim result == any person in [@from] + @to + @cc + @bcc { person.standing == standing }

  @has_directly(standing) or any_has(@cc, standing) or any_has(@bcc, standing)
}

// Like `has`, but leaves out those who were only copied.
pub fn Audience.has_directly(self, standing: Standing) -> Bool {
  claim result == any person in [@from] + @to { person.standing == standing }

  @from.standing == standing or any_has(@to, standing)
}

// Whether the message passed to or from counsel, with no outsider on it.
pub spec fn Audience.is_confidential(self) -> Bool {
  (any person in [@from] + @to { person.standing == :counsel })
    and every person in [@from] + @to + @cc + @bcc { person.standing != :outsider }
}

fn any_has(people: [Participant], standing: Standing) -> Bool {
  people.any(person => person.standing == standing)
}

pub spec fn Audience.are_outsiders(self, ids: [Text]) -> Bool {
  everyone = [@from] + @to + @cc + @bcc
  (every person in everyone { person.standing != :outsider or ids.has(person.id) })
    and every id in ids {
      any person in everyone { person.id == id and person.standing == :outsider }
    }
}

// Returns the ids of the outsiders on the message, each once.
pub fn Audience.outsiders(self) -> List<Text> {
  claim @are_outsiders(result)

  everyone = [@from] + @to + @cc + @bcc
  Set.of(everyone.filter(person => person.standing == :outsider).map(person => person.id)).keys()
}
