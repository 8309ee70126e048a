# Notes
README.md explains the words that are used here.

## Open questions
None.

## Rules that must always hold
1. A person's role is judged as of the message date.
2. Every copy of protected text is either covered or sent for review before its document is cleared. That includes a run of `copy_words` words that straddles passages. It also includes all of a piece that a tag in any copy, a link of either kind or a ruling names, unless the case's rules call it too short to seek. A match that's ruled a coincidence isn't a copy.
3. When an outsider has had protected text or any such copy, a lawyer is told. No document with that text is cleared or withheld without review, until a lawyer has ruled on each such disclosure.
4. Nothing is withheld or redacted without a ground: advice, or a request for it, that's tagged and passed in confidence to or from counsel, or that counsel has ruled to be one. An unlinked copy, or a link that's followed back, is no ground until counsel confirms the copy.
5. No document goes for review, or is reported as a disclosure, merely because it repeats a scrap with no link. Advice that a link quotes from the passage itself, or from a linked copy, is a piece and never a scrap, whatever else the link quotes.
6. No body is released merely because its title was tagged.
7. A ruling is by someone who is counsel on its date, and one that finds nothing to settle changes nothing. Clearing one passage never clears a copy of another, and a ruling on one disclosure never hides another.
8. The log lists each withheld document exactly once.
9. The log has no document's body text, and no passage's. No ruling of coincidence, and none of the case's rules, makes an exception. So no title in it has:
   - four words in a row from any passage, whether it's protected or in doubt, or from the body of any document that's withheld, redacted or under review
   - all of any passage, of any withheld document's body, of its own document's body, or of an unbroken stretch of protected text there, however short

## Other rules
### People
- Of two roles on one day, an outsider's wins. Otherwise counsel comes before client, and client before confidant.
- An attachment has its message's date and people, but is judged by its own tags.

### Words
- Text is compared without regard to line breaks, ligatures, invisible characters or which of Unicode's spellings a character has. The lines of a table and full-width signs such as ＞ are punctuation.
- Each character of a script that has no spaces, such as Chinese or Thai, is a word. A mark, such as a Thai vowel above or a Japanese voicing mark, belongs to the character before it.
- A text that's only a bullet, such as ✓, is blank, and a `passage` that's only a bullet is refused.
- A `passage` means each place where its words occur in the title or the body. Of places that overlap, it means the first.

### Tags
- A tag on a whole document covers its body, and its title only if the body is blank. Otherwise a revealing title needs its own tag.
- It doesn't cover boilerplate, or a linked exact quotation, which is judged where it was first written. It does cover the quotation if the body has nothing else, or if the quoted words occur in it twice.
- A tag with a `passage` comes before a tag on the whole document.
- If all of a document's tags have a `passage`, the rest of its body counts as business if a legal one is found in the body alone, and otherwise as untagged. One that's found in the title doesn't count, even if the body has its words too. If the body is blank, any legal one makes business of the rest of the title.
- Untagged text is in doubt if counsel is on the message, and is otherwise ordinary.
- A passage ends where its ground, or the reason for doubting it, changes.

### Links
- If a link's words aren't in its target and it doesn't say how they were reworded, the target's whole body is taken as the rewording.
- A link that's followed back between scans goes from the words at one end to those at the other, even if they're in a file's name. One link is enough, and two scans that are linked in both directions are refused as a circle.

### Blank bodies
- A scan is withheld if it's protected, and is otherwise sent for review.
- A message that's only a listed signature, with no subject, is produced even if the whole of it is tagged as advice, unless a link with no `passage` starts from it.
- The words of a body that's only boilerplate are still searched, and can still be tagged. If they're advice or a copy of it, a link with no `passage` carries them, as rules 2 and 3 need. Otherwise they aren't in `in_body`, even if the document is withheld or under review.

### Boilerplate that runs on
- Boilerplate *runs on* if fewer than `copy_words` listed words on one line have only spaces between them and a word of the author's own.
- It may be part of a sentence, so a tag or a ruling on the whole document covers it after all, and it's part of a rewording. It's never left as a passage by itself.
- It may be a signature, so the words on each side of it are sought by themselves too, within README.md's limit on sides of up to three words.
- It doesn't run on from quoted words. So if a forward that's tagged as advice has only a linked "As regards the lease", with "Regards" listed, "As" is a whole passage there.
- A link that takes it in makes one piece, and not one of each side. Boilerplate at either end of a rewording is no part of a piece, unless it runs on.

### Pieces and scraps
- A tag in a copy, linked or not, makes a piece even if `advice_without_counsel` is `produce`.
- Words that are a copy of several passages give a piece to each. So where a link cuts through wording that two passages share, what it quotes is a piece of both, or a scrap of either or both.
- Each link is judged by itself, so a later link can make a piece of a scrap.
- The words that a rewording quotes from other mail are part of it, for pieces. If a link or a tag picks them out, they're sought as a piece of the advice.
- Two copies side by side are one stretch, if they're copies of the same passage, or of the same rewording. A link that quotes the end of one and the start of the next makes one piece of them. A scrap that a link leads to is a copy there, so it can be part of such a stretch.
- A linked piece of `copy_words` words or more is caught by a run of the passage's words or of a stretch of them, or by a shorter piece in it. If it has none, as when it's spliced from two unlinked copies, it's sought whole.

### Copies that straddle passages
- One word at the end of a straddling run is enough. So a heading of seven words that's part of some advice and leads into a quoted "Hi Lee" makes that heading before any "Hi" a copy of both.
- A word that's found in this way is a copy like any other, so a link or a tag that names it makes a piece of its passage, or a scrap.

### Disclosures
- Only a lawyer says that a disclosure ended protection. Disclosures are flagged passage by passage.
- An outsider who sent a copy has had it, just as one who received it has. That holds even if their message is older than the advice.
- A `possible_waiver` names the document itself if that's a disclosure, and otherwise the earliest of its passage's disclosures that's still open.

### Rulings
- A ruling on a whole document takes in words that a reviewer tagged `business` or `personal` by `passage`. So `legal_advice` on the whole of a message withholds its tagged aside about lunch too, unless `not_privileged` names that.
- Words that no ruling is about are judged as if there were no rulings.
- A ruling's `passage` makes no piece at a place where `not_privileged` has won every word. A `not_privileged` ruling makes none, and a tag on the words that it releases still makes pieces of other passages.
- `copy` goes by the `possible_copy` concerns that there would be with no `copy` rulings. The words that it protects are put down to passages as linked quotations are.
- `coincidence` rulings add up, so a match is ignored even if it takes two of them to name all its words. An ignored match gives no piece. Words that are a passage's own, or that a link brings from a copy, still do.
- `no_waiver` on an attachment says nothing of its message.

### Proposals
- All output is in the case file's order.
- A word that's a copy of several passages is put down to the first in the file: the first that protects it, for a ground, and the first that's disclosed, for a waiver. A `possible_copy` names the first that's protected, and only failing that the first that's in doubt.
- A document's own `doubtful` concerns come before its others. Words that are protected as a quotation raise none.
- A redaction also covers the punctuation that touches it.

### The log
- The `subject` is empty if the document has no title. To cover words in it changes no proposal, and nothing in the production.
- A withheld body that's only a listed signature is body text too, so the log covers that name in every subject.
- The log is UTF-8 with no byte-order mark. A cell that a spreadsheet could take for a formula, such as "-1a@x", gets a leading apostrophe.

### Files that are refused
- A case file is refused whole for an unknown field, person, role or document, a repeated id, a role that ends before it starts, a `passage` that isn't there, a link from a message to an older document, or links that go in a circle.
- It's also refused for a ruling with an unknown finding, person or document, a field that's missing or that its finding doesn't take, a `passage` that its document lacks, or a `by` who isn't counsel that day.
