# Notes

## Open questions
None.

## Rules that must always hold
1. A person's role is judged as of the message date.
2. Every copy of protected text is either covered or sent for review before its document is cleared, unless a lawyer ruled that match a coincidence.
3. When an outsider has had protected text, a lawyer is told, and no document with that text is cleared or withheld without review, until a lawyer has ruled on each such disclosure.
4. Nothing is withheld or redacted without a ground: advice, or a request for it, that's tagged and passed in confidence to or from counsel, or that counsel has ruled to be one.
5. The log lists each withheld document exactly once.
6. The log contains none of a document's body text.
7. A piece of advice that was tagged, linked or named by a ruling is never handed over whole in any document, unless the case's rules call it too short to seek. That holds for a link of either kind, and for a tag in any copy. A scrap isn't a piece.
8. If an outsider has had such a piece, a lawyer is told before the advice or any copy of it is cleared or withheld.
9. No document goes for review, or is reported as a disclosure, merely because it repeats a scrap with no link.
10. Advice that a link quotes from the passage itself, or from a linked copy, is a piece and never a scrap, whatever else the link quotes.
11. No run of `copy_words` words of advice is handed over because it straddles passages.
12. Nothing is redacted or withheld on an unlinked copy alone, or on a link that's followed back, until counsel confirms the copy.
13. Clearing one passage never clears a copy of another, and a ruling on one disclosure never hides another.
14. A ruling is by someone who is counsel on its date. One that finds nothing to settle changes nothing.
15. No body is released merely because its subject or file name was tagged.
16. No subject in the log has four words in a row of any passage, or all of a shorter one.

In 3, 7, 8 and 11, as in 2, a match that's ruled a coincidence isn't a copy. In 8, a document that's ruled no waiver doesn't count.

In 6, a subject or a file name has body text where it repeats four words in a row from the body of any document that's withheld, redacted or under review. It also does where it repeats all of any withheld document's body, all of its own document's body, or all of an unbroken stretch of protected text there, however short.

In 16, a passage may be protected or in doubt, and in any document's body, subject or name. No ruling of coincidence, and none of the case's rules, makes an exception to 6 or 16.

## Other rules
- Only a lawyer says that a disclosure ended protection. The library sends the advice and all its copies for review.
- `legal_advice` and `advice_request` protect words, and `not_privileged` takes them out of their document's passages. With no `passage`, they're about the passages that its tags give it, and all that a tag on the whole of it would cover, with any boilerplate that runs on.
- A ruling on a whole document takes in words that a reviewer tagged `business` or `personal` by `passage`. So `legal_advice` on the whole of a message withholds its tagged aside about lunch too, unless `not_privileged` names that.
- Where those rulings meet on a word, one with a `passage` wins, then the later date, and then the later in the list. Other words are judged as if there were no rulings, except that boilerplate that runs on is never left as a passage by itself.
- A ruling's `passage` makes pieces as a legal tag's does, except at a place where `not_privileged` has won every word. A `not_privileged` ruling makes none, and a tag on the words that it releases still makes pieces of other passages.
- `copy` protects the words that a `possible_copy` would put down to a protected passage of its `source`, if there were no `copy` rulings, and all that word-for-word links lead to from them. They're put down to passages as linked quotations are.
- `coincidence` rulings add up, so a match is ignored even if it takes two of them to name all its words. An ignored match gives no piece. Words that are a passage's own, or that a link brings from a copy, still do.
- No ruling dismisses a reworded link, since `coincidence` only answers unlinked matches. If the target isn't a rewording after all, the team has to take the link out.
- `no_waiver` is about one document, and not its attachments or its message. A waiver that's still open names the earliest disclosure that's left.
- A tag on a whole message covers its body, and its subject only if the body says nothing. A revealing subject needs its own tag, and so does an attachment's name.
- Of two roles on one day, an outsider's wins. Otherwise counsel comes before client, and client before confidant.
- Text is compared by its words, ignoring case, punctuation, line breaks, ligatures, invisible characters and which of Unicode's spellings a character has. The bullets that README.md lists, the lines of a table and full-width signs such as ＞ are punctuation.
- A word that has lost its accents, or is hyphenated at the end of a line, is a different word.
- Any other emoji or symbol, such as £ or ✔, is a word. A text that's only a bullet, such as ✓, is blank, and a `passage` that is only a bullet is refused.
- Each character of a script that has no spaces, such as Chinese or Thai, is a word. A mark, such as a Thai vowel above or a Japanese voicing mark, belongs to the character before it.
- A tag's or a link's `passage` means each place where those words occur in the title or the body. Of places that overlap, it means the first.
- A tag on a passage comes before a tag on the whole document. If a document's only tags are on passages, the rest of its body counts as business if a legal one is found in the body alone, and otherwise as untagged. One that's found in the subject or the file name doesn't count, even if the body has its words too. If the body says nothing, any legal one makes business of the rest of the title.
- Untagged text is in doubt if counsel is on the message, and is otherwise ordinary.
- A tag on a whole document doesn't cover boilerplate, or a linked exact quotation, which is judged where it was first written. It does cover the quotation if the body has nothing else, or if the quoted words occur in it twice.
- Boilerplate *runs on* if fewer than `copy_words` listed words on one line have only spaces between them and a word of the author's own. It may be part of a sentence, so it's covered by the whole document's tag after all, or is part of a rewording. It may be a signature, so the words on each side of it are sought by themselves too. A side of one, two or three words only is if it's all of its passage, or of its run of a rewording, apart from boilerplate.
- Boilerplate doesn't run on from quoted words. So if a forward that's tagged as advice has only a linked "As regards the lease", with "Regards" listed, "As" is a whole passage there.
- A passage ends where its ground, or the reason for doubting it, changes. Disclosures are flagged passage by passage.
- A tag in a copy, linked or not, makes a piece even if `advice_without_counsel` is `produce`.
- Words that are a copy of several passages give a piece to each. So where a link cuts through wording that two passages share, the part that it quotes is a piece of both, unless it's a scrap. It may be a piece of one and a scrap of the other.
- The words that a rewording quotes from other mail are part of it, for pieces. If a link or a tag picks them out, they're sought as a piece of the advice.
- Two copies side by side are one stretch, if they're copies of the same passage, or of the same rewording. A link that quotes the end of one and the start of the next makes one piece of them.
- A word that's found by seeking a stretch of passages is a copy like any other, so a link or a tag that names it makes a piece of its passage, or a scrap.
- A scrap that a link leads to is a copy there, so it can be part of such a stretch.
- Each link is judged by itself, so a later link can make a piece of a scrap.
- Words that a reworded link names across two passages give each its own piece, and aren't sought together.
- One word at the end of a straddling run is enough. So a heading of seven words that's part of some advice and leads into a quoted "Hi Lee" makes that heading before any "Hi" a copy of both.
- A run that straddles two passages is no longer sought once one of them is released. Released words are ordinary, so what the run has of the other passage is a short fragment that nobody tagged, and may go out.
- A link that takes in boilerplate that runs on makes one piece, and not one of each side.
- Boilerplate at either end of a rewording is no part of a piece, unless it runs on.
- A linked piece of `copy_words` words or more is caught by a run of the passage's words or of a stretch of them, or by a shorter piece in it. If it has none, as when it's spliced from two unlinked copies, it's sought whole.
- If a link's words aren't in its target and it doesn't say how they were reworded, the target's whole body is taken as the rewording.
- An attachment has its message's date and people, but is judged by its own tags. One with no text is withheld if it's protected, and is otherwise sent for review.
- A body or a text that's only listed boilerplate counts as blank for links with no `passage` and for `unreadable`, and for nothing else. So a message that's only a signature, with no subject, is produced even if the whole of it is tagged as advice, unless such a link starts from it. A link that has a `passage` isn't followed back from or to a stamped scan.
- Such a body's words are still searched and can still be tagged. If they're advice or a copy of it, a link with no `passage` carries them too, as rules 2 and 3 need. Otherwise they aren't in `in_body`, even if the document is withheld or under review.
- A link between two attachments with no text is followed back from the words at one end to those at the other, even if they're in a file's name. That makes a possible copy, and never a ground.
- Two scans can't be linked in both directions, which is refused as a circle. One link is enough.
- An outsider who sent a copy has had it, just as one who received it has. That holds even if their message is older than the advice.
- A word that's a copy of several passages is put down to the first in the file: the first that protects it, for a ground, and the first that's disclosed, for a waiver. A `possible_copy` names the first that's protected, and only failing that the first that's in doubt.
- A document's own `doubtful` concerns come before its others. Words that are protected as a quotation raise none.
- A `possible_waiver` names its passage's earliest disclosure, or the document itself if that's a disclosure.
- A redaction also covers the punctuation that touches it.
- The log's last column, `subject`, has a message's subject or an attachment's file name as it's written, and is empty if there's none. Just the words that are protected, or that rules 6 and 16 bar, become `[REDACTED]`, which changes no proposal and nothing in the production. That hides the whole name of a scan that's tagged as advice, since the tag protects its name.
- A subject that shares up to three words in a row with a longer body or passage is given. So "Do not sign" is given over "Do not sign until May", unless it's tagged. A harmless subject of four words is covered if a reply's body quotes it in a heading, unless that reply is produced in full.
- A redacted document's subject is covered in the log even where the production shows it. A reader who compares the two can tell that some body or passage has those words.
- A withheld body that's only a listed signature is body text too, so the log covers that name in every subject.
- The log names people who were blind-copied. Its rows, like all output, are in the case file's order.
- The log is UTF-8 with no byte-order mark. A cell that a spreadsheet could take for a formula, such as "-1a@x", gets a leading apostrophe.
- A case file is refused whole for an unknown field, person, role or document, a repeated id, a role that ends before it starts, a passage that isn't there, a link from a message to an older document, or links that go in a circle. A link that's the wrong way round within one day can't be detected.
- It's also refused for a ruling with an unknown finding, person or document, a field that's missing or that its finding doesn't take, a `passage` that its document lacks, or a `by` who isn't counsel that day. The message counts rulings from 1.
