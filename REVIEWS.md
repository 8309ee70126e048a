# Reviews

## 2027-01-09, at 6fabbe2
Three bugs, all seen in the built command. In the cases below, Lee is counsel, Ann and Bob are the client, and Sam is an outsider. All mail is of one day, and the rules are the defaults unless they're given.

### Bugs
**1. A link from advice whose body is only listed boilerplate carries nothing, so a disclosure is missed.**

With `"boilerplate": ["Lee Chen"]`:
```
"messages": [
  {"id": "m1", "date": "2025-03-04", "from": "lee", "to": ["ann"], "subject": "Settle now, we would lose",
   "body": "Lee Chen", "tags": [{"purpose": "legal_advice"}]},
  {"id": "m2", "date": "2025-03-04", "from": "ann", "to": ["sam"],
   "body": "Our lawyer thinks we will not win.", "tags": [{"purpose": "business"}]}],
"quotes": [{"source": "m1", "target": "m2", "reworded": "we will not win"}]
```
- Right: both go for review with a `possible_waiver`, by rules 2 and 3. The program takes m1's subject for the advice, and the team has said that m2 rewords m1. It does answer so if m1's body is blank, if the signature isn't listed, or if the link's `passage` names the subject.
- Seen: m1 is withheld and logged, and m2 is produced whole. There's no concern and no warning. It's the same with no `reworded`.
- So it is with scans. List "Scanned with CamScanner", and make that the whole `text` of Lee's opinion.pdf, tagged `legal_advice`, and of doc1.pdf, tagged `business`, which Ann sends to Sam. Link the first to the second. The opinion is withheld and its linked copy is produced, with no waiver and no `unreadable`. With empty texts, or with the stamp unlisted, both go for review.

**2. The log can give the whole of some short advice, word for word.**

With `"shortest_copy_words": 4`:
- m1, from Lee to Ann, is tagged `legal_advice`, with the subject "Do not sign" and the body "Do not sign." m2, from Ann to Lee, is tagged `advice_request`, with the subject "Re: Do not sign" and the body "Why ever not, may I ask?" Both are withheld. m1's row has `[REDACTED]`, and the next row has `Re: Do not sign`, which is all of m1's body. A withheld attachment of m1 that's named "Do not sign.docx" is logged by that name too. The default rules give the same two rows if "do not sign" is ruled a `coincidence` everywhere.
- m0, from Ann to Lee, is tagged `advice_request`, with the body "Shall we take their offer?" m1, from Lee to Ann, is tagged `legal_advice`, with the subject "Do not sign" and the body "Do not sign.\n> Shall we take their offer?" A link goes from m0 to m1. m1's own row has `Do not sign`, which is all of Lee's advice. Without the quotation, it has `[REDACTED]`.
- Right: those words are covered. SPEC.md says that the log contains none of a withheld document's body text. NOTES.md's definition under rule 6 lets both cases through, but it also says that no rule or coincidence makes an exception. README.md warns only of "up to three words of a longer passage", and these are whole passages.

**3. One unrelated `coincidence` ruling turns seconds into minutes.**

For each i below N, make three messages and a link:
- t*i*, from Ann to Lee, untagged, with the body "Thanks" if i is even and otherwise "Thanks Lee"
- q*i*, from Ann to Lee, tagged `advice_request`: "Is clause *i* binding on us or on them? Thanks Lee"
- f*i*, from Ann to Bob, tagged `business`, with "FYI\n> " and then q*i*'s body, and a link from q*i* with no `passage`

Add x, from Bob to Ann, tagged `business`: "Lunch at noon". Run `screen` with no rulings, and then with one `coincidence` whose `document` is x and whose `passage` is "Lunch at noon".

| N | Documents | No ruling | That ruling |
|-|-|-|-|
| 10,000 | 30,001 | 0.2 s | 10 s |
| 20,000 | 60,001 | 0.7 s | 53 s |
| 40,000 | 120,001 | 1.2 s | 226 s |

- Right: about the same time. The ruling settles nothing, and the output is byte for byte the same. README.md says "Rulings add little", and neither of its exceptions applies.
- Ordinary threads do it too. I made 16,000 threads of six, each reply linked to the one before, with signatures listed, and with a quarter of the replies as short as "Thanks", "Thanks Ann" or "Yes thanks". Those 96,000 documents took 20 s, and 333 s with that ruling.

### For the owner to decide
I tried each of these gaps, and each could hurt a user. README.md or NOTES.md names or allows them. In the first five, advice goes out with no warning, and no waiver is flagged if it was sent to Sam.
- **A short fragment.** Lee's advice ends "so settle for under $40,000". "Lee says settle for under $40,000" is produced. So is a repeat of a scrap, such as "under $40,000".
- **Another spelling.** For "Settle for anything under $40,000", the copies with "$40000", or with "any-" and "thing" on two lines, are produced whole.
- **Runs across passages.** "you must not sign, and the tenant will surely lose" is produced if the "and" between two tagged passages is ordinary. So is a run into a passage that's released, and, with `shortest_copy_words` at 4, six words that a reworded link names across two passages.
- **Beside boilerplate.** With "Regards" listed, "Plead guilty" from "Plead guilty regards the fraud charge" is produced.
- **A link towards the advice.** If an attachment with text is the `source`, and a protected scan of it is the `target`, the one with text is produced.
- **Subjects.** "We would lose in court", over advice that has those words, is covered in the log. But the production shows it on a redacted forward, and as "Re: We would lose in court" on an ordinary reply.
- **A `copy` ruling on a copy with one word added** covers only the matched run. The production had "FYI: [REDACTED] we settle for under $40,000."
- **The log now gives subjects that nobody tagged.** It has "Do not sign" over "Do not sign until May". If Lee answers in the subject alone, "No, we would lose in court (EOM)", above a linked quotation, a tag on the whole message leaves that subject in the log.
- **A harmless subject is lost from the log** for the whole thread, once a withheld reply's body has "Subject: Harbour Street lease renewal". No ruling brings it back.
- **A doubt can be hidden.** A linked quotation is protected anyway, so an `unsure` tag on it raises no concern, but its words are still sought. A `possible_copy` can then name a `source` that's withheld with no concern, and a `copy` ruling does nothing and says nothing. A ruling on that source settles it.
- **Time.** With signatures unlisted and no "wrote:" line before quotations, 12,000 messages in threads took 62 s, against 2 s with them listed. With `copy_words` at 2, 6,000 took 49 s.

### Tried, and found nothing
- The given cases. All match, apart from the one that the ticket turned.
- Input that's empty, cut short, doubled, reached through a link, a folder, or the program's own output. Repeated keys, nulls, bad UTF-8, bad dates, a byte-order mark, the largest `copy_words`, and a full disk.
- Subjects with formulas, line breaks, NUL and Unicode spaces.
- About 56,000 random cases with links, attachments, boilerplate and rulings. None panicked. Shuffling messages and links changed no action or redaction. Doubling links, tags and rulings changed nothing, and nor did an idle ruling. Answering the concerns finished all but 10, and the six of those that I kept and read had a `copy` ruling that settled nothing, as with the hidden doubt above. The finished cases' logs had just the right rows.
- A document of 300,000 words with 3,000 tags, 3,000 links or 1,000 rulings, a subject as long, a sheet of repeated digits, and a thread of 100 with every pair linked. Each took 3 s or less.
