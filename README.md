# Legal privilege screening

A law firm that hands over a client's emails may hold back confidential legal advice, and has to give the other side a log of what it held back and why. This library, and its small command, does the first pass of that work. For each message and attachment it proposes `produce`, `redact`, `withhold` or `review`. It judges people by their roles on each message's date, follows advice into later messages, and warns when outsiders have had some. Lawyers answer its concerns with rulings, until nothing is left for review.

## An example
examples/lease.json is a case of five messages about a rent dispute, in which Lee is the lawyer. Her message m2 is all advice, and Ann quotes it to her colleague Dan in m3. One sentence of m4 is advice too, and Ann repeats that to Dan in m5, after he has left the company.

Run `stet build`, which writes the command to tmp/main, and then ask for the proposals:
```console
$ tmp/main screen examples/lease.json
{"id":"m1","action":"produce","grounds":[],"concerns":[],"in_title":[],"in_body":[]}
{"id":"m2","action":"withhold","grounds":[{"ground":"legal_advice","source":"m2"}],"concerns":[],"in_title":[],"in_body":[{"start":0,"end":51}]}
{"id":"m2-a","action":"produce","grounds":[],"concerns":[],"in_title":[],"in_body":[]}
{"id":"m3","action":"redact","grounds":[{"ground":"legal_advice","source":"m2"}],"concerns":[],"in_title":[],"in_body":[{"start":29,"end":82}]}
{"id":"m4","action":"review","grounds":[{"ground":"legal_advice","source":"m4"}],"concerns":[{"kind":"possible_waiver","source":"m4","disclosed_in":"m5","outsiders":["dan"]}],"in_title":[],"in_body":[{"start":17,"end":51}]}
{"id":"m5","action":"review","grounds":[],"concerns":[{"kind":"possible_copy","source":"m4"},{"kind":"possible_waiver","source":"m4","disclosed_in":"m5","outsiders":["dan"]}],"in_title":[],"in_body":[{"start":35,"end":69}]}
```
Four documents are settled. The other two need a lawyer, because m5 seems to copy the advice in m4, and an outsider has had it. Lee rules that it is a copy, and that sending it to Dan ended no protection. examples/lease_ruled.json is the same case with her rulings added:
```json
"rulings": [
  {"finding": "copy", "by": "lee", "date": "2026-01-05", "document": "m5", "source": "m4"},
  {"finding": "no_waiver", "by": "lee", "date": "2026-01-05", "document": "m5"}
]
```
Now nothing is left for review, so the log is complete:
```console
$ tmp/main log examples/lease_ruled.json
document,attached to,date,from,to,cc,bcc,treatment,grounds,subject
m2,,2025-03-04,Lee Chen (counsel),Ann Roy (client),,,withheld,Confidential legal advice,Rent
m3,,2025-03-05,Ann Roy (client),Dan Fox (client),,,redacted,Confidential legal advice quoted from m2,Budget
"m4","","2025-06-10","Lee Chen (counsel)","Ann Roy (client); Dan Fox (client)","","","redacted","Confidential legal advice","Friday"
m5,,2025-07-02,Ann Roy (client),Dan Fox (outsider),,,redacted,Confidential legal advice quoted from m4,News
```
This is the text that may be handed over:
```console
$ tmp/main produce examples/lease_ruled.json
{"id":"m1","title":"Rent","body":"The rent doubles in May."}
{"id":"m2-a","title":"lease.pdf","body":"The rent is reviewed each year."}
{"id":"m3","title":"Budget","body":"Leave the budget as it is.\n> [REDACTED]"}
{"id":"m4","title":"Friday","body":"See you at noon. [REDACTED]"}
{"id":"m5","title":"News","body":"How's the new job? We were told to [REDACTED]"}
```
Some advice can get past the screening, so read the [limits](#limits) before you hand anything over.

## The words used here
- A *document* is a message or an attachment. Its *title* is its subject or its file name, and its *body* is its text.
- A *tag* is a reviewer's view of what a document is for, or of what some words in it are for. A *link* is the team's note that one document quotes another, either word for word or as a *rewording*.
- *Boilerplate* is the signatures and footers that the case lists. A body is *blank* if it has no words, or none but boilerplate. A *scan* is an attachment with a blank body.
- A *passage* is an unbroken run of words that's protected, or in doubt, by its own document's tags, people and rulings. All that Lee wrote above her signature in m2 is one. The field that's called `passage` is something else: it names some words for a tag, a link or a ruling to be about.
- A *piece* is a part of a passage that a tag, a link or a ruling picks out, such as one sentence that a reply quotes. It's sought in other documents by itself, even if it's short.
- A *scrap* is up to three words that a link or a tag cuts from an unlinked copy, while it names other words too. They probably match by chance, so they aren't sought as a piece would be.

## The command and the library
`screen` and `produce` print JSON Lines, and `log` prints CSV. Give `-` in place of a file to read the case from standard input. `log` and `produce` leave out the documents that are under review, and say how many on standard error. The exit code is 1 for a mistake in the case file, 2 for a wrong command or an unreadable file, and 3 if output was lost.

The library does the same job, and reads and writes no files:
```
file = case_file.parse(sample)   // or build a CaseFile yourself
screening = screen(file)
for proposal in screening.proposals() { Console.print("{proposal.id}: {proposal.action.name}") }
Console.print(privilege_log.to_csv(privilege_log.entries(screening)))
```
examples/demo.stet is the whole program. Callers need four modules in src/, which are case_file, screening, privilege_log and production.

## The case file
src/case_file.stet defines every field.

| Part | What it holds |
|-|-|
| `rules.roles` | It says what each role counts as: `counsel`, `client`, `confidant` (such as a paralegal) or `outsider`. |
| `rules.boilerplate` | List the signatures and footers here, or every email with a lawyer's footer will look like a copy of advice. List each whole, since a word such as "Regards" turns up in sentences too. |
| `rules.copy_words` | This many words in a row make a copy. The default is 8. |
| `rules.shortest_copy_words` | A passage or a piece that's shorter than this is only followed along links. The default is 1, so advice that's just "Yes" sends every "yes" for review. |
| `rules.advice_without_counsel` | It says what becomes of text that's tagged as legal with no counsel on the message. It's `review` by default, and may be `produce`. |
| `people` | Each has an `id`, a `name` and `roles`. A role has `role`, `from` and perhaps `until`, and both days are included. With no role that day, a person is an outsider. |
| `messages` | Each has `id`, `date`, `from`, `to`, `cc`, `bcc`, `subject`, `body`, `tags` and `attachments`. An attachment has `id`, `name`, extracted `text` and `tags`. |
| a tag | Its `purpose` is `legal_advice`, `advice_request`, `business`, `personal` or `unsure`. With a `passage`, it's about just those words. |
| `quotes` | These are the links. `target` quotes `source`. `passage` is the part that's quoted, if it isn't the whole body, and `reworded` is how it reads in the target, if that's different. |
| `rulings` | These are lawyers' decisions. Each has a `finding`, `by`, a `date` and the fields that are listed [below](#rulings). |

## The proposals
Text is protected if it's tagged as advice or a request for it, and passed to or from counsel with no outsider on the message, or if a lawyer has ruled it so. A linked, word-for-word quotation of it is protected too. A document with protected text is withheld if the rest of its body is only boilerplate, and is otherwise redacted. `in_title` and `in_body` give the places, as UTF-8 byte offsets.

Any of these concerns sends a document for review instead:

| Concern | Meaning | How to answer it |
|-|-|-|
| `doubtful` | Its own text may be protected. The reason is `untagged`, `reviewer_unsure`, `reviewers_disagree`, `no_counsel`, `counsel_only_copied` or `outsider_present`. | Rule `legal_advice`, `advice_request` or `not_privileged` on this document. |
| `possible_copy` | It has an unlinked or reworded copy of protected text, or any copy of doubtful text. For each word, it names a protected passage if there's one. | Rule `copy` if it is one, or `coincidence` if it's an unlinked match by chance. If the text in `source` is in doubt, or isn't privileged, rule on that. |
| `possible_waiver` | It has a passage, or a copy of one, that outsiders have had some of. | Rule `no_waiver` on `disclosed_in`. If protection was lost, rule `not_privileged` on `source`. |
| `unreadable` | It's a scan, so it can't be searched. | Rule `not_privileged`, `legal_advice` or `advice_request` on this document, with no `passage`. |

## Rulings
`by` is the id of someone who is counsel on the ruling's `date`. A `passage` means the same places as a tag's. A ruling that finds nothing to settle changes nothing, and one with a mistake in it is refused by its number, counting from 1.

| Finding | Fields | What it does |
|-|-|-|
| `legal_advice`, `advice_request` | `document`, perhaps `passage` | It protects the words with that ground, whatever the tags say and whoever was on the message. They're sought and followed as if tagged. An outsider's having them is still a possible waiver. |
| `not_privileged` | `document`, perhaps `passage` | It takes the words out of that document's passages. They and their copies are released, except where they're a copy of another passage. Use it to record a waiver too. |
| `copy` | `document`, `source` | It protects the words that a `possible_copy` puts down to a protected passage of `source`, and all that word-for-word links lead to from them. Nothing more is sought. |
| `coincidence` | `passage`, perhaps `document` | An unlinked match is ignored if such rulings name all its words where it's found. With no `document`, it names them everywhere, which suits a stock phrase. The words stay in their passages, and links are still followed. |
| `no_waiver` | `document` | The document stops counting as a disclosure. Its other concerns, its attachments and other disclosures stay open, and the log still shows its outsiders. |

With no `passage`, the first three findings are about the document's passages, and all that a tag on the whole of it would cover. Where they meet on a word, one with a `passage` wins, then the later date, and then the later in the list.

## The log
The log has a row for each withheld or redacted document. Its last column is the document's title, which the library calls `Entry.subject`.

The other side reads the log, so these words of a subject become `[REDACTED]`, as in `Re: [REDACTED]`. The rest is given as it's written.
- Protected words are covered. They're those in the proposal's `in_title`. A tag on a whole document protects its title if its body is blank.
- Body text is covered. That's four words in a row from the body of any document that's withheld, redacted or under review. It's also all of any withheld document's body, of the document's own body, or of an unbroken stretch of protected text there, however short.
- Four words in a row from any passage are covered, and so is all of a shorter one. The passage may be in any document's body or title.

The last two hold whatever the case's rules and `coincidence` rulings say.

## Copies that nobody linked
Every title and body is searched for `copy_words` words in a row from a passage, or all of a shorter one. An unlinked copy goes for review, and is never redacted until a `copy` ruling confirms it. A match that's ruled a coincidence isn't a copy.

Case and punctuation make no difference to a copy, and nor do a list's bullets. Those are ➢ ➤ ❖ ✓ →, all the shapes from U+25A0 to U+25FF, such as ● ○ ◦ ■ □ ▪ ◆ and ►, their half-width forms, and any mark of punctuation, such as • ‣ · * and -. Other symbols and emoji are words.

Each piece of a passage is sought too. A `legal_advice` or `advice_request` ruling counts as a tag here, and a piece is any of these:
- It's the words of the passage that a tag names, in its own document or in a copy that word-for-word links lead to. In a copy, a `business` or `personal` tag doesn't count.
- It's an unbroken stretch of the passage, or of a copy of it, that a link names in its source, however many links it has come along. The link may be word for word or reworded. Ordinary words that it also names are left out, and so is a scrap.
- It's a stretch that a tag names in any copy, just as if a link named those words, unless the tag is `business` or `personal`.

A piece with fewer than `copy_words` words is sought whole, and part of it isn't a copy. A copy of a piece is a copy of its passage. So that passage's document is the `source`, links from the copy are followed, and if an outsider had it, the whole passage and all its copies are flagged.

A stretch is a scrap, and not a piece, if all of these hold. A rewording counts as a passage here.
- It has one, two or three words.
- The link or the tag names other words too.
- None of its words is the passage's own, or came from the passage by word-for-word links alone.

A scrap isn't sought, unless the same words are a piece for another reason. It's still followed along links, so a document that they lead to is covered or reviewed, and an outsider on it is flagged.

Passages that meet are also sought together. Each unbroken stretch of a title or a body whose words are all in passages, or came from passages by word-for-word links alone, is sought as one passage would be. Each word that's found is an unlinked copy of just the passages that its original is in or came from. Rewordings aren't passages here.

## Limits
### Advice can go out with no warning
**The search misses some copies.**
- A short fragment that nobody tagged or linked isn't caught, and nor is a scrap that's repeated with no link. A paraphrase needs a link.
- Short advice in a subject isn't found without its "RE:", nor a scan's name without its ".pdf". So if the advice is "RE: Do not sign the lease", a message whose subject is "FW: Do not sign the lease" is produced.
- An unlinked match is ignored if it's of something shorter than `shortest_copy_words`, or if `coincidence` rulings name all its words. It can then go out, even if it's all of the advice.
- A word that's spelled differently is another word. That includes one that has lost its accents or is hyphenated at the end of a line, and ½ for 1/2.
- A point's number or letter is a word. So short points that are marked 1, 2, 3 or (a), (b), (c) aren't caught in a copy that marks them otherwise, unless each is tagged or linked.
- A stretch of passages ends at any other word, such as an ordinary one or a rewording's. So a copy that has only a few words from each side of that isn't caught.
- A run that straddles two passages isn't sought once one of them is released. What it has of the other is then a short fragment that nobody tagged.
- Words that a reworded link names across two passages aren't sought together, since each passage gets its own piece. If `shortest_copy_words` is 4, three words of each are too short to seek, and a repeat of all six goes out.
- Boilerplate may run on in a sentence, as "Regards" does in "As regards the lease". Up to three words beside it aren't caught by themselves, unless they're a piece, or are all that their passage or their run of a rewording has apart from boilerplate.

**Links are taken on trust.**
- A link from an attachment can be the wrong way round by months, unnoticed, since an attachment may be older than its message. The advice is then taken for a quotation of that attachment, and goes out. A link between messages of the same day can be the wrong way round too.
- A link may find short advice in the wrong place. If the advice is "No." and the target's subject is "Unit No. 4", that word is redacted, and a body that rewords the advice is produced. Give such a link a `reworded`.
- A link is only followed from its source to its target, unless both are scans. Then each is a possible copy of the other. If either has boilerplate, that's only so for a link with no `passage`.
- A link with no `passage` starts from its source's body alone. It carries advice that's in a title only if that body is blank, and a tag or a ruling is on the whole document.

**Tags and rulings may not cover what was meant.**
- A `business` tag releases every place with its words. If it names "Pay the rent" in "Pay the rent. If they sue, do not pay the rent.", both places are produced.
- A `copy` ruling covers only the matched run. If the copy has a word added, the few words of advice after that are produced.
- The log gives a subject that reveals advice in other words, or in up to three words of a longer passage, so read the subjects before it goes out. To cover one, name it in the `passage` of a `legal_advice` tag or ruling.
- The production may show an untagged subject that the log covers, on a redacted document or on an ordinary reply. A reader who compares the two can tell that some body or passage has those words. To keep it out of both, tag it.

### Too much can be held back
- On a link with no `passage`, a `copy` ruling may withhold ordinary text. If the target lacks any of the source's body, even its signature, all of the target's body is taken for a rewording. Give such a link a `passage`.
- Listed boilerplate as the subject of a cover note that's tagged as advice can raise a false waiver on all mail with that footer. The note's body is blank, so the tag makes a passage of its subject.
- Four words or more that match by chance still go for review, if a link or a tag cuts them from a copy.
- No ruling dismisses a reworded link. If one is wrong, it has to be taken out of the case file.
- The log may cover a harmless subject, and no `coincidence` brings it back. If some advice is just "No", "Invoice no 7" becomes `Invoice [REDACTED] 7`. A thread's subject is covered too, once a reply that isn't produced in full quotes four words of it in a heading.

### Some files are refused, too large or slow
- Half an emoji, such as a lone `\ud83d`, refuses the whole file without naming the message that has it.
- A mail-out to thousands of outsiders can fill the memory, since each `possible_waiver` lists them all. With 2,000 outsiders and 20,000 messages that shared one doubtful word, a file of 6 MB took 4.5 GB.
- The whole case is held in memory. One of 150,000 documents and 156 MB took about 14 seconds and 4.4 GB, and the same time with 72,000 rulings. The log takes about a tenth longer than the proposals.
- The cost can grow with the product of links and passages, where thousands of links, tags or rulings cut through wording that thousands of passages share, such as a footer that isn't listed. With 4,000 of each, it was about 8 seconds and up to 1 GB, and twice as many took four times as long.
- The same product applies where links cut through a place at which such wording meets another passage, or where a `coincidence` names any words in thousands of linked letters that have such a place. With 4,000 letters, that ruling added 10 seconds.
- A chain of forwards that are each a passage of their own costs the square of its length. A chain of 4,000 took 1.4 seconds and 0.5 GB.
- Ordinary threads need nothing listed but signatures: 24,000 messages took 2.2 seconds, and 96,000 took 10.5. They're slower where many replies go on alike after the greeting. With only 500 different words, 48,000 messages took 13 seconds, and 96,000 took 49.

## What's proved and what's tested
### Proved
The rules below are proved of `screen` and what's made from its result, for every case file that it accepts. src/promises.stet and src/evidence.stet state most of them, and `stet prove` checks them.

They speak of the *traced copies* of a passage, which are these:
- an unlinked copy of the passage, or of a piece that a tag or a protecting ruling names in the passage's own document
- a repeat of a piece with fewer than `copy_words` words, if a link or a tag names just that piece, in the passage or in one of these unlinked copies. A protecting ruling counts as a tag, and a `business` or `personal` tag doesn't count
- all that a chain of links, word for word or reworded, leads to from the passage or those copies. Between two attachments with no words, that's in either direction

An unlinked match isn't a traced copy if it's of something shorter than `shortest_copy_words`, or if `coincidence` rulings name all its words.

These are the rules:
- **Documents and roles.** Every message and attachment is screened. Each has its message's date and everyone on it, with the standing that the file's roles give them that day. It has just the rulings that name it, and every ruling is by someone who was counsel on its date.
- **Links.** No link is dropped, and its words are found wherever its two documents have them.
- **Tags.** A word that's tagged as advice, or a request for it, is in a passage, unless `advice_without_counsel` or a `not_privileged` ruling lets it go. For a tag on a whole document, that's proved only of the body, apart from linked quotations, listed boilerplate and words with tags of their own.
- **Untagged bodies.** If counsel is on the message and no tag is on the whole document, the author's own words in the body are in a passage, apart from those that a tag names or a ruling releases. That holds unless a legal tag is found in the body alone, so to tag a subject or a file name isn't enough to release them.
- **Rulings on words.** Where rulings meet on a word, the one that wins is as [described above](#rulings). If that's `not_privileged`, the word is in no passage. If it's `legal_advice` or `advice_request`, the word is protected with that ground. For a ruling that protects a whole document, that's proved only of the author's own words in the body.
- **Copies.** Every word of a passage or a traced copy is redacted, or its document is withheld or under review.
- **Disclosures.** If an outsider has had any word of a passage or a traced copy, every document with the passage or a traced copy is under review with a `possible_waiver`. A document that's ruled `no_waiver` doesn't count as a disclosure. Each `possible_waiver` names a document that does count, and just the outsiders on it.
- **Grounds.** A withheld or redacted document has a ground. So does each redacted word, and each word of a withheld body that isn't boilerplate.
  - The word is in the document that its ground names, or in one that a `copy` ruling ties to that, or it came from either by word-for-word links.
  - The ground is that of the ruling that wins on the passage's words. If there's none, a tag gives it, and the tagged document passed to or from counsel with no outsider on it.
- **The production** has only documents to produce or redact, and nothing is left in it of a passage or a traced copy.
- **The log.** Each withheld or redacted document has exactly one entry, and no other has any. Apart from subjects, the CSV is made only from ids, names, dates, people's standings, the treatment and the grounds. So its other columns have no document's text, unless the team put that in an id or a name.
- **The log's subjects.** A subject or a file name is given exactly, if it has nothing in `in_title` and repeats no body or passage in the ways [listed above](#the-log). Otherwise nothing is left in it of:
  - a passage or a traced copy
  - four words in a row from any passage, or from any body that's withheld, redacted or under review
  - all of any shorter passage, or of any shorter body that's withheld
  - all of its own document's shorter body, or all of a shorter stretch in its proposal's `in_body`

### Only tested
The proofs stop short of these:
- splitting text into words, telling which words are the same, and telling which bodies are blank
- finding all the boilerplate, telling where a few listed words are part of a sentence, and which sides of them are sought
- that a tag on the whole of a scan, or of a message with a blank body, protects its title, and so keeps that out of the log
- that a tag or a ruling on a whole document whose text is only boilerplate is carried by its links, and that the document and its copies are then never merely redacted
- that words are in doubt where reviewers disagree or are unsure, that an untagged title or quotation is if the body has nothing else, and where a passage ends
- a piece of a copy that only links lead to, a piece that a link or a tag names along with other words, a long piece that's spliced from two copies, and unlinked copies of a rewording
- copies that straddle passages, or that repeat a stretch of linked copies
- that the shortcuts for wording that many passages share miss no piece, apart from those that traced copies have
- telling scraps from pieces, and following scraps along links
- which words of a document a `copy` ruling protects, and which words besides the author's own a ruling on a whole document protects
- a piece that's picked out of words where they're ruled a coincidence, and that a match that's ruled one is ignored
- that nothing goes for review without need, since a program that reviewed everything would keep the rules above
- which passage and which disclosure a concern names, and each concern but `possible_waiver`
- that a withheld document's `in_body` has all the protected text of its body, and that its `in_title` has only protected words. The log's subjects rely on both
- that the rest of a subject is given, where some of it is covered
- that every cleared document is in the production, and every entry in the CSV
- which files are refused, reading the JSON, the CSV's layout, and what the command prints

The tests compare over 2,000 random cases with a separate, plain model. They compare each action, ground, concern and covered text, and for 500 cases the log and the production too. The cases have attachments, punctuation, blank bodies, cc, overlapping roles and every one of the case's rules. Another 3,000 have rulings, and 300 more compare the log where subjects repeat bodies.

Other tests plant advice, tagged or linked pieces of it and runs that straddle passages, and check that none comes out. They check that a planted scrap, or a short side of boilerplate, changes nothing, that no ruling on other mail lets advice out or hides a disclosure, and that answering each concern finishes a case. They check that tagging a title releases no body, and that a scanner's stamp on a blank text hides no concern. Each character is compared with its other spellings and its other case, and each bullet with none.

`stet test --scripts` also tries the built command. test/large.py runs each command on 34,000 documents, screens them with 5,000 signatures listed, and finishes the case with 16,000 rulings. test/threads.py times 9,000 messages in threads of five kinds, and test/readme.py runs the example on this page.
