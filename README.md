# Legal privilege screening

A library, with a small command, that proposes which of a client's emails may be withheld as confidential legal advice. It judges people by their roles on each message's date, follows advice into later messages, and flags advice that outsiders have had. For each message and attachment it proposes `produce`, `redact`, `withhold` or `review`, and it builds a log of the grounds. Lawyers' rulings go back into the case file, until nothing is left for review.

## The command
    stet build
    tmp/main screen examples/lease.json     # a proposal for each document, as JSON Lines
    tmp/main log examples/lease.json        # the log of withheld and redacted documents, as CSV
    tmp/main produce examples/lease.json    # the cleared text, with [REDACTED] in it, as JSON Lines

`-` reads the case from standard input. `log` and `produce` leave out documents that are under review, and say how many on standard error. The exit code is 1 for a mistake in the case file, 2 for a wrong command or an unreadable file, and 3 if output was lost.

## The library
```
file = case_file.parse(sample)   // or build a CaseFile yourself
screening = screen(file)
for proposal in screening.proposals() { Console.print("{proposal.id}: {proposal.action.name}") }
Console.print(privilege_log.to_csv(privilege_log.entries(screening)))
```
examples/demo.stet is the whole program. Callers need four modules in src/: case_file, screening, privilege_log and production. They read and write no files.

## The case file
examples/lease.json is a small one, and src/case_file.stet defines every field.

| Part | What it holds |
|-|-|
| `rules.roles` | What each role counts as: `counsel`, `client`, `confidant` (such as a paralegal) or `outsider` |
| `rules.boilerplate` | Signatures and footers. List them, or every email with a lawyer's footer will look like a copy of advice. List each whole, since a word such as "Regards" turns up in sentences too. A body or a text that's only boilerplate, such as a scanner's stamp, counts as blank for links with no `passage` and for `unreadable` |
| `rules.copy_words` | How many words in a row make a copy. The default is 8 |
| `rules.shortest_copy_words` | A passage or a piece that's shorter than this is only followed along links. The default is 1, so advice that's just "Yes" sends every "yes" for review |
| `rules.advice_without_counsel` | `review`, the default, or `produce`, for text that's tagged as legal with no counsel on the message |
| `people` | An `id`, a `name` and `roles`, each with `role`, `from` and perhaps `until`. Both days are included. With no role that day, a person is an outsider |
| `messages` | `id`, `date`, `from`, `to`, `cc`, `bcc`, `subject`, `body`, `tags` and `attachments`, each with `id`, `name`, extracted `text` and `tags` |
| a tag | A `purpose`: `legal_advice`, `advice_request`, `business`, `personal` or `unsure`. With a `passage`, it's about just those words |
| `quotes` | `target` quotes `source`. `passage` is the part that's quoted, if it isn't the whole body, and `reworded` is how it reads in the target, if that's different |
| `rulings` | Lawyers' decisions, each with a `finding`, `by`, a `date` and the fields that are listed [below](#rulings) |

## The proposals
Text is protected if it's tagged as advice or a request for it, and passed to or from counsel with no outsider on the message, or if a lawyer has ruled it so. A linked, word-for-word quotation of it is protected too. A document with protected text is withheld if the rest of its body is only boilerplate, and otherwise redacted. `in_title` and `in_body` give the places, as UTF-8 byte offsets.

Any of these concerns sends a document for review instead:

| Concern | Meaning | The ruling that answers it |
|-|-|-|
| `doubtful` | Its own text may be protected. The reason is `untagged`, `reviewer_unsure`, `reviewers_disagree`, `no_counsel`, `counsel_only_copied` or `outsider_present` | `legal_advice`, `advice_request` or `not_privileged`, on this document |
| `possible_copy` | It has an unlinked or reworded copy of protected text, or any copy of doubtful text. For each word, it names a protected passage if there's one | `copy` if it is one, or `coincidence` if it's an unlinked match by chance. If the text in `source` is in doubt, or isn't privileged, rule on that |
| `possible_waiver` | It has a protected or doubtful passage, or a copy of one, that outsiders have had some of | `no_waiver` on `disclosed_in`, or if protection was lost, `not_privileged` on `source` |
| `unreadable` | It's an attachment with no text to search, or none but listed boilerplate | `not_privileged`, `legal_advice` or `advice_request`, on this document with no `passage` |

## The log
It has a row for each withheld or redacted document, with the columns `document`, `attached to`, `date`, `from`, `to`, `cc`, `bcc`, `treatment`, `grounds` and `subject`. The last is a message's subject or an attachment's file name, and in the library it's `Entry.subject`.

The other side reads the log, so these words of a subject become `[REDACTED]`, as in `Re: [REDACTED]`. The rest is given as it's written.
- Protected words, which are those in the proposal's `in_title`. A tag on a whole document protects its title if its body is blank or only boilerplate.
- Body text. That's four words in a row from the body of any document that's withheld, redacted or under review. It's also all of any withheld document's body, of the document's own body, or of an unbroken stretch of protected text there, however short.
- Four words in a row from any passage, or all of a shorter one. It may be protected or in doubt, and in any document's body, subject or name.

The last two hold whatever the case's rules and `coincidence` rulings say. That has two limits:
- **The log may cover a harmless subject.** If some advice is just "No", "Invoice no 7" becomes `Invoice [REDACTED] 7`. A thread's subject is covered too, once a withheld reply quotes four words of it in a heading. No `coincidence` brings it back.
- **The production may show an untagged subject that the log covers,** on a redacted document or on an ordinary reply. To keep it out of both, tag it.

**Read the subjects before the log goes out.** One that gives advice away in other words, or in up to three words of a longer passage, is given as it's written. To cover it, name it in the `passage` of a `legal_advice` tag or ruling.

## Rulings
These finish examples/lease.json, where Ann repeated Lee's advice to Dan after he had left:
```
"rulings": [
  {"finding": "copy", "by": "lee", "date": "2026-01-05", "document": "m5", "source": "m4"},
  {"finding": "no_waiver", "by": "lee", "date": "2026-01-05", "document": "m5"}
]
```
`by` is the id of someone who is counsel on the ruling's `date`. A `passage` means the same places as a tag's. A ruling that finds nothing to settle changes nothing, and one with a mistake in it is refused by its number, counting from 1.

| Finding | Fields | What it does |
|-|-|-|
| `legal_advice`, `advice_request` | `document`, perhaps `passage` | Protects the words with that ground, whatever the tags say and whoever was on the message. They're sought and followed as if tagged. An outsider's having them is still a possible waiver |
| `not_privileged` | `document`, perhaps `passage` | Takes the words out of that document's passages. They and their copies are released, except where they're a copy of another passage. Use it to record a waiver too |
| `copy` | `document`, `source` | Protects the words that a `possible_copy` puts down to a protected passage of `source`, and all that word-for-word links lead to from them. Nothing more is sought |
| `coincidence` | `passage`, perhaps `document` | Ignores an unlinked match if such rulings name all its words where it's found. With no `document`, it names them everywhere, which suits a stock phrase. The words stay in their passages, and links are still followed |
| `no_waiver` | `document` | Stops it counting as a disclosure. Its other concerns, its attachments and other disclosures stay open, and the log still shows its outsiders |

No ruling dismisses a reworded link. If one is wrong, it has to be taken out of the case file.

With no `passage`, the first three are about the document's protected and doubtful passages, and all that a tag on the whole of it would cover. Where they meet on a word, one with a `passage` wins, then the later date, and then the later in the list.

## Copies that nobody linked
Every title and body is searched for `copy_words` words in a row from a protected or doubtful passage, or all of a shorter one. It's also searched for each *piece* of the passage, which is any of these:
- the words of it that a tag's `passage` names, in its own document or in a copy that word-for-word links lead to. In a copy, a `business` or `personal` tag doesn't count.
- an unbroken stretch of it, or of a copy of it, that a link names in its source, however many links it has come along. The link may be word for word or reworded. Ordinary words that it also names are left out, and so is a scrap.
- a stretch that a tag's `passage` names in any copy, just as if a link named those words, unless the tag is `business` or `personal`.

A `legal_advice` or `advice_request` ruling counts as a tag here. A match that's ruled a coincidence isn't a copy.

A piece with fewer than `copy_words` words is sought whole, and part of it isn't a copy. A copy of a piece is a copy of its passage: that passage's document is the `source`, links from the copy are followed, and if an outsider had it, the whole passage and all its copies are flagged. An unlinked copy goes for review, and is never redacted until a `copy` ruling confirms it.

Case and punctuation make no difference to a copy, and nor do a list's bullets. Those are ➢ ➤ ❖ ✓ →, all the shapes from U+25A0 to U+25FF, such as ● ○ ◦ ■ □ ▪ ◆ and ►, their half-width forms, and any mark of punctuation, such as • ‣ · * and -. Other symbols and emoji are words.

Passages that meet are sought together too. Each unbroken stretch of a title or a body whose words are all in passages, or came from passages by word-for-word links alone, is sought as one passage would be. Each word that's found is an unlinked copy of just the passages that its original is in or came from. Rewordings aren't passages here.

A link or a tag may cut a few words from wording that other mail happens to share with a passage. Such a stretch is a *scrap* if all of these hold, where a rewording counts as a passage:
- It has one, two or three words.
- The link or the tag names other words too.
- None of its words is the passage's own, or came from the passage by word-for-word links alone.

A scrap isn't sought, unless the same words are a piece for another reason. It's still followed along links, so a document that they lead to is covered or reviewed, and an outsider on it is flagged.

The search has these limits:
- **A short fragment that nobody tagged or linked isn't caught,** and a paraphrase needs a link.
- **Words that a reworded link names across two passages aren't sought together.** Each passage gets its own piece, so if `shortest_copy_words` is 4, three words of each are too short to seek, and a repeat of all six goes out with no warning.
- **A scrap that's repeated with no link isn't caught.**
- **A stretch of passages ends at any other word,** such as an ordinary one or a rewording's, so a copy that has only a few words from each side of that isn't caught.
- **A run that straddles two passages isn't sought once one of them is released.** What it has of the other is then a short fragment that nobody tagged, and may go out.
- **One, two or three words beside listed boilerplate aren't caught by themselves,** where it runs on in their sentence, as "Regards" does in "As regards the lease". They are if they're all of the passage, or of that run of a rewording, apart from boilerplate, or are a piece for another reason.
- **A word that's spelled differently is another word.** That includes one that has lost its accents or is hyphenated at the end of a line, and ½ for 1/2.
- **A point's number or letter is a word.** So short points that are marked 1, 2, 3 or (a), (b), (c) aren't caught in a copy that marks them otherwise, unless each is tagged or linked.
- **A link is only followed from its source to its target,** unless it's between two attachments that both have no text. Then each is a possible copy of the other. For a link with no `passage`, boilerplate isn't text.
- **Four words or more that match by chance still go for review,** if a link or a tag cuts them from a copy.

## What's proved and what's tested
These are proved of `screen` and what's made from its result, for every case file that it accepts. src/promises.stet and src/evidence.stet state most of them.

A *passage* is a run of words that's protected or in doubt, by its own document's tags, people and rulings. The proofs cover these *traced copies* of it:
- an unlinked copy of the passage, or of a piece that a tag or a protecting ruling names in the passage's own document
- a repeat of a piece with fewer than `copy_words` words, if a link or a tag names just that piece, in the passage or in one of these unlinked copies. A protecting ruling counts as a tag, and a `business` or `personal` tag doesn't count
- all that a chain of links, word for word or reworded, leads to from the passage or those copies. Between two attachments with no text, that's in either direction

An unlinked match isn't a traced copy if it's of something shorter than `shortest_copy_words`, or if `coincidence` rulings name all its words. **So such a match can go out, even if it's all of the advice.** And a link with no `passage` starts from its source's body alone. It carries advice that's in a subject or a file name only if that body is blank or only boilerplate, and a tag or a ruling is on the whole document.

What's proved:
- **Documents and roles.** Every message and attachment is screened. Each has its message's date and everyone on it, with the standing that the file's roles give them that day. It has just the rulings that name it, and every ruling is by someone who was counsel on its date.
- **Links.** No link is dropped, and its words are found wherever its two documents have them.
- **Tags.** A word that's tagged as advice, or a request for it, is in a passage, unless `advice_without_counsel` or a `not_privileged` ruling lets it go. For a tag on a whole document, that's proved only of the body, apart from linked quotations, listed boilerplate and words with tags of their own.
- **Untagged bodies.** If counsel is on the message and no tag is on the whole document, the author's own words in the body are in a passage, apart from those that a tag names or a ruling releases. That holds unless a legal tag is found in the body alone, so to tag a subject or a file name isn't enough to release them.
- **Rulings on words.** Where rulings meet on a word, the one that wins is as [described above](#rulings). If that's `not_privileged`, the word is in no passage. If it's `legal_advice` or `advice_request`, the word is protected with that ground. For a ruling that protects a whole document, that's proved only of the author's own words in the body.
- **Copies.** Every word of a passage or a traced copy is redacted, or its document is withheld or under review.
- **Disclosures.** If an outsider has had any word of a passage or a traced copy, every document with the passage or a traced copy is under review with a `possible_waiver`. A document that's ruled `no_waiver` doesn't count as a disclosure. Each `possible_waiver` names a document that does count, and just the outsiders on it.
- **Grounds.** A withheld or redacted document has a ground. So does each redacted word, and each word of a withheld body that isn't boilerplate.
  - The word is in the document that its ground names, or in one that a `copy` ruling ties to that, or it came from either by word-for-word links.
  - The ground is that of the ruling that wins on the passage's words. If there's none, a tag gives it, and the tagged document passed to or from counsel with no outsider on it.
- **The production** has only documents to produce or redact, and nothing is left in it of a passage or a traced copy.
- **The log.** Each withheld or redacted document has exactly one entry, and no other has any. Apart from subjects, the CSV is made only from ids, names, dates, people's standings, the treatment and the grounds. So its other columns have no document's text, unless the team put that in an id or a name.
- **The log's subjects.** A subject or a file name is given exactly, if it has nothing in `in_title` and repeats no body or passage in the ways [listed above](#the-log). Otherwise nothing is left in it of:
  - a passage or a traced copy
  - four words in a row from any passage, or from any body that's withheld, redacted or under review
  - all of any shorter passage, or of any shorter body that's withheld
  - all of its own document's shorter body, or all of a shorter stretch in its proposal's `in_body`

The proofs stop short of these, which are only tested:
- splitting text into words, telling which words are the same, and telling which bodies are blank or only boilerplate
- finding all the boilerplate, telling where a few listed words are part of a sentence, and which sides of them are sought
- that a tag on the whole of a scan, or of a message with a blank body, protects its title, and so keeps that out of the log
- that a tag or a ruling on a whole document whose text is only boilerplate is carried by its links, and that the document and its copies are then never merely redacted
- that words are in doubt where reviewers disagree or are unsure, that an untagged title or quotation is if the body has nothing else, and where a passage ends
- a piece of a copy that only links lead to, a piece that a link or a tag names along with other words, a long piece that's spliced from two copies, and unlinked copies of a rewording
- copies that straddle passages, or that repeat a stretch of linked copies
- that the shortcut for wording that many passages share misses no piece
- telling scraps from pieces, and following scraps along links
- which words of a document a `copy` ruling protects, and which words besides the author's own a ruling on a whole document protects
- a piece that's picked out of words where they're ruled a coincidence, and that a match that's ruled one is ignored
- that nothing goes for review without need, since a program that reviewed everything would keep the rules above
- which passage and which disclosure a concern names, and each concern but `possible_waiver`
- that a withheld document's `in_body` has all the protected text of its body, and that its `in_title` has only protected words. The log's subjects rely on both
- that the rest of a subject is given, where some of it is covered
- that every cleared document is in the production, and every entry in the CSV
- which files are refused, reading the JSON, the CSV's layout, and what the command prints

The tests compare over 2,000 random cases with a separate plain model: each action, ground, concern and covered text, and for 500 of them the log and the production. The cases have attachments, punctuation, blank bodies, cc, overlapping roles and every one of the case's rules. Another 3,000 have rulings, and 300 more compare the log where subjects repeat bodies. Other tests check that planted advice, tagged or linked pieces of it and runs that straddle passages never come out, and that a planted scrap, or a short side of boilerplate, changes nothing. They check that no ruling on other mail lets advice out or hides a disclosure, and that to answer each concern finishes a case. They check that to tag a title releases no body, and that a stamp on a blank text hides no concern. Each character is compared with its other spellings and its other case, and each bullet with none. test/large.py runs each command on 34,000 documents, screens them with 5,000 signatures listed, and finishes the case with 16,000 rulings. test/threads.py times 9,000 messages in threads of five kinds.

The whole case is held in memory. One of 150,000 documents and 156 MB took about 14 seconds and 4.4 GB. The log takes about a tenth longer than the proposals. Where thousands of links or tags cut through wording that thousands of passages share, such as a footer that isn't listed, the cost can grow with the product of the two. With 4,000 of each, it was about 8 seconds and up to 1 GB, and twice as many took four times as long. So it is where links cut through a place at which such wording meets another passage. A chain of forwards that are each a passage of their own costs the square of its length: 4,000 took 1.4 seconds and 0.5 GB.

Ordinary threads, in which each link quotes all of a "wrote:" line and the greeting after it, need nothing listed but signatures. 24,000 messages took 2.2 seconds, against 1.9 with no address in that line, and 96,000 took 10.5. It's slower where many replies go on alike after the greeting, and there the cost grows faster than the case: with only 500 different words, 48,000 messages took 13 seconds, and 96,000 took 49.

Rulings add little: the large test's case, at 150,000 documents, took the same time with 72,000 of them as with none. But the same product applies where thousands of rulings' passages cut through shared wording, as tags' do, or where a `coincidence` names any words in thousands of linked letters in which shared wording meets another passage. With 4,000 letters, those added 4 and 10 seconds.
