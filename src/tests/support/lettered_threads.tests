// Threads whose advice is a row of letters, so that a test can show just which words are sought.
import /src/case_file { CaseFile, Message, Quote }
import /src/proposals { Action }
import /src/screening { screen }
import ./samples { case_of, mail, quote }

pub const letters = "a b c d e f g h i j k l"

// Returns a case in which Lee's advice m1 is `letters`, and Ann writes these bodies as m2, m3 and
// so on.
pub fn thread(bodies: [Str], links: [Quote]) -> CaseFile {
  var file = case_of([mail("m1", "lee", "ann", letters, :legal_advice)], links)
  for at, body in bodies { file.messages.push(mail("m{at + 2}", "ann", "bob", body)) }
  file
}

// Returns the case with m1 as a rewording of some advice, whose linked copies make no stretches.
pub fn as_rewording(file: CaseFile) -> CaseFile {
  var changed = copy file
  changed.messages[0] = mail("m1", "ann", "bob", file.messages[0].body)
  changed.messages.push(mail("m0", "lee", "ann", "Settle.", :legal_advice))
  changed.quotes.push(quote("m0", "m1"))
  changed
}

// Returns what's proposed for one more message with this body, and no link.
pub fn action_on(file: CaseFile, body: Str) -> Action {
  messages: List<Message> = file.messages + [mail("last", "bob", "ann", body)]
  screen(CaseFile { ..file, messages }).proposals()[file.messages.size].action
}
