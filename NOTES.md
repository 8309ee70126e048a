# Notes

## Open questions
SPEC.md is a short brief. These were decided without the owner, each on the side of keeping advice back.

- **What is a copy that nobody linked?** Here it's 8 words in a row from a protected passage, or all of a shorter passage. The case's rules can change that. A paraphrase or a shorter fragment is only caught if the team links it.
- **Does a disclosure end protection?** The library never says so. It sends the advice and all its copies for review.
- **How does a lawyer's ruling come back in?** It doesn't. The team can correct tags, links and roles and screen again, but a ruling on a disclosure has to be applied by hand, in the log too.
- **Is a subject line protected?** A tag on a whole message covers its body, and its subject only if the body says nothing. A subject that gives the advice away needs a tag of its own. The same goes for an attachment's name.
- **Who is someone with two roles on one day?** An outsider if either role is an outsider's. Otherwise counsel comes before client, and client before confidant.

## Rules that must always hold
1. A person's role is judged as of the message date.
2. Every copy of protected text is either covered or sent for review before its document is cleared.
3. When an outsider has had protected text, a lawyer is told, and no document with that text is cleared or withheld without review.
4. Nothing is withheld or redacted without a ground: advice, or a request for it, that passed in confidence to or from counsel.
5. The log lists each withheld document exactly once.
6. The log contains none of a document's body text.

## Other rules
- Text is compared by its words, ignoring case, punctuation, line breaks, ligatures and invisible characters. An emoji is a word, and so is each character of a script that has no spaces, such as Chinese.
- A tag's or a link's `passage` means each place where those words occur in the title or the body. Of places that overlap, it means the first.
- A tag on a passage comes before a tag on the whole document. If a document's only tags are on passages, the rest counts as business if one of them is legal, and otherwise as untagged.
- Untagged text is in doubt if counsel is on the message, and is otherwise ordinary.
- A tag on a whole document doesn't cover boilerplate, or a linked exact quotation, which is judged where it was first written. It does cover the quotation if the body has nothing else, or if the quoted words occur in it twice.
- A passage ends where its ground, or the reason for doubting it, changes. Copies are sought, and disclosures flagged, passage by passage.
- If a link's words aren't in its target and it doesn't say how they were reworded, the target's whole body is taken as the rewording.
- An attachment has its message's date and people, but is judged by its own tags. One with no text is withheld if it's protected, and is otherwise sent for review.
- An outsider who sent a copy has had it, just as one who received it has. That holds even if their message is older than the advice.
- A `possible_waiver` names the earliest disclosure, or the document itself if it has outsiders on it.
- A redaction also covers the punctuation that touches it.
- The log has no subjects or file names, since they may repeat the body. It does name people who were blind-copied. Its rows, like all output, are in the case file's order.
- A case file is refused whole for an unknown field, person, role or document, a repeated id, a role that ends before it starts, a passage that isn't there, a link from a message to an older document, or links that go in a circle. A link that's the wrong way round within one day can't be detected.
