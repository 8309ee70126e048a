# Notes

## Open questions
SPEC.md is a short brief. These were decided without the owner, each on the side of keeping advice back.

- **What is a copy that nobody linked?** Here it's 8 words in a row from a protected passage, or all of a shorter passage. The case's rules can change that. A paraphrase or a shorter fragment is only caught if the team links it.
- **Does a disclosure end protection?** The library never says so. It sends the advice and all its copies for review.
- **How does a lawyer's ruling come back in?** It doesn't. The team can correct tags, links and roles and screen again, but a ruling on a disclosure has to be applied by hand, in the log too.
- **Is a subject line protected?** A tag on a whole message covers its body, and its subject only if the body says nothing. A subject that gives the advice away needs a tag of its own. The same goes for an attachment's name.
- **Who is someone with two roles on one day?** An outsider if either role is an outsider's. Otherwise counsel comes before client, and client before confidant.

## Rules that must always hold
1. A person's role is judged as of the message date.
2. Every copy of protected text is either covered or sent for review before its document is cleared.
3. When an outsider has had protected text, a lawyer is told, and no document with that text is cleared or withheld without review.
4. Nothing is withheld or redacted without a ground: advice, or a request for it, that passed in confidence to or from counsel.
5. The log lists each withheld document exactly once.
6. The log contains none of a document's body text.
