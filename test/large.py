#!/usr/bin/env python3
"""Runs each command of the built program, $PROGRAM, on a large case whose answers are known.

An argument sets the number of threads, each of which has sixteen documents.
"""
import csv
import io
import json
import os
import random
import resource
import subprocess
import sys

THREADS = int(sys.argv[1]) if len(sys.argv) > 1 else 2000
FOOTER = "Lee Chen, Chen and Partners. This email may be confidential and privileged."
CAUTION = "Please treat this as confidential and do not pass it on."
VOCABULARY = [f"w{number}" for number in range(20000)]

rng = random.Random(1)
messages, quotes, expected = [], [], {}


def prose(word_count):
    return " ".join(rng.choices(VOCABULARY, k=word_count)) + "."


def send(id, sender, recipient, body, purpose, action, quoting=None, passage=None):
    messages.append({"id": id, "date": "2025-03-01", "from": sender, "to": [recipient],
                     "subject": prose(4), "body": body, "tags": [{"purpose": purpose}]})
    expected[id] = action
    if quoting:
        quotes.append({"source": quoting, "target": id, "passage": passage})


def add_thread(number):
    is_leaked = number % 10 == 0
    advice = f"SECRET{number} {prose(150)}\n{FOOTER}"
    forward = f"{prose(50)}\n> {advice}"
    send(f"advice{number}", "lee", "ann", advice, "legal_advice",
         "review" if is_leaked else "withhold")
    send(f"forward{number}", "ann", "bob", forward, "business",
         "review" if is_leaked else "redact", quoting=f"advice{number}")
    send(f"again{number}", "bob", "sam" if is_leaked else "ann", f"{prose(50)}\n> {forward}",
         "business", "review" if is_leaked else "redact", quoting=f"forward{number}")
    send(f"pasted{number}", "bob", "ann", f"{prose(50)} {advice[:200]}", "business", "review")
    send(f"invoice{number}", "lee", "sam", f"{prose(150)}\n{FOOTER}", "business", "produce")
    send(f"sales{number}", "ann", "sam", prose(300), "business", "produce")


def add_pieces(number):
    # A standard letter, which has a tagged piece of its own and a linked one that all of them share.
    tagged, linked = f"SECRET{number} tagged", "SECRET figure"
    letter = f"{tagged} {prose(20)} I have read the lease and we would lose. {linked}"
    send(f"letter{number}", "lee", "ann", letter, "legal_advice", "withhold")
    messages[-1]["tags"].append({"purpose": "legal_advice", "passage": tagged})
    send(f"excerpt{number}", "ann", "bob", f"{prose(20)}\n> {linked}", "business", "redact",
         quoting=f"letter{number}", passage=linked)
    send(f"loose{number}", "bob", "ann", f"{prose(20)} {linked if number % 2 else tagged}",
         "business", "review")


def add_scraps(number):
    # Letters that begin alike, so that a link to what follows takes a scrap of a third of them.
    opening = rng.choice(["The", "Your", "We"])
    sentence = f"{opening} SECRET{number} {prose(3)}"
    send(f"warning{number}", "lee", "ann", f"{CAUTION} {sentence} {prose(10)}", "legal_advice",
         "withhold")
    cutting = f"{prose(5)}\n> {sentence}"
    send(f"cutting{number}", "ann", "bob", cutting, "business", "redact",
         quoting=f"warning{number}", passage=sentence)
    send(f"reply{number}", "bob", "ann", f"{prose(5)}\n> {cutting}", "business", "redact",
         quoting=f"cutting{number}")
    send(f"chance{number}", "ann", "sam", f"{opening} {prose(10)}", "business", "produce")


def add_straddles(number):
    # Letters in which the same advice meets the same request, and a copy of the end of each.
    advice = "In my view this SECRET notice cannot bind you at all."
    request = "Tell me SECRET when it came and who signed for it."
    letter = f"{prose(20)} {advice} {request} {prose(20)}"
    send(f"opinion{number}", "lee", "ann", letter, "legal_advice", "withhold")
    messages[-1]["tags"].append({"purpose": "advice_request", "passage": request})
    send(f"passed{number}", "ann", "bob", f"{prose(5)}\n> {letter}", "business", "redact",
         quoting=f"opinion{number}")
    send(f"across{number}", "bob", "ann", f"{prose(5)} bind you at all. Tell me SECRET when",
         "business", "review")


def add_awkward_documents():
    # A chain of forwards, each quoting the one before, that's as long as the case has threads.
    send("chain0", "lee", "ann", "SECRET chain", "legal_advice", "withhold")
    for number in range(1, THREADS):
        send(f"chain{number}", "ann", "bob", "> SECRET chain", "business", "withhold",
             quoting=f"chain{number - 1}")

    # Text that repeats itself, on which a plain search takes quadratic time.
    zeros = "0 " * (THREADS * 50)
    send("sheet", "lee", "ann", zeros + "SECRET", "legal_advice", "withhold")
    send("sheets", "ann", "bob", zeros + zeros + "SECRET", "business", "review", quoting="sheet")
    send("cells", "ann", "bob", "0 " * 20, "business", "withhold", quoting="sheet", passage="0 " * 5)

    # A subject that repeats its body, in runs that are each too short to be a copy.
    send("echo", "lee", "ann", "ECHO a b c d e f g h", "legal_advice", "withhold")
    messages[-1]["subject"] = "Re: " + "ECHO a b c " * (THREADS * 25)


def settle_all():
    """Returns rulings of every kind that leave nothing for review, and updates what's expected."""
    rulings = []
    bodies = {message["id"]: message["body"] for message in messages}

    def rule(finding, outcomes, **fields):
        rulings.append({"finding": finding, "by": "lee", "date": "2026-01-05", **fields})
        expected.update(outcomes)

    # The links from the standard letters quote these words, and cut through others that they share.
    rule("coincidence", {}, passage="SECRET figure")
    rule("copy", {"sheets": "withhold"}, document="sheets", source="sheet")
    for n in range(THREADS):
        rule("no_waiver", {f"advice{n}": "withhold", f"forward{n}": "redact", f"again{n}": "redact"},
             document=f"again{n}")
        rule("copy", {f"pasted{n}": "redact"}, document=f"pasted{n}", source=f"advice{n}")
        rule("copy", {f"loose{n}": "produce" if n % 2 else "redact"}, document=f"loose{n}",
             source=f"letter{n}")
        rule("coincidence", {f"across{n}": "produce"}, document=f"across{n}",
             passage="bind you at all. Tell me SECRET when")
        rule("coincidence", {}, passage=bodies[f"sales{n}"][:100].rsplit(" ", 1)[0])
        rule("advice_request", {}, document=f"advice{n}")
        rule("legal_advice", {f"invoice{n}": "redact"}, document=f"invoice{n}",
             passage=" ".join(bodies[f"invoice{n}"].split()[:10]))
        rule("no_waiver", {}, document=f"invoice{n}")

    # Only a few are released, since the time that it saves would hide what rulings cost.
    for n in range(0, THREADS, 20):
        released = {f"{id}{n}": "produce" for id in ["advice", "forward", "again", "pasted"]}
        rule("not_privileged", released, document=f"advice{n}")
    return rulings


def run(command):
    return subprocess.run([os.environ["PROGRAM"], command, "case.json"], check=True,
                          capture_output=True, text=True).stdout


def ids_with(*actions):
    return [id for id, action in expected.items() if action in actions]


def person(id, role):
    return {"id": id, "name": id, "roles": [{"role": role, "from": "2020-01-01"}]}


def write_case(boilerplate, rulings):
    with open("case.json", "w") as file:
        json.dump({
            "rules": {"roles": {"solicitor": "counsel", "manager": "client", "supplier": "outsider"},
                      "boilerplate": boilerplate},
            "people": [person("lee", "solicitor"), person("ann", "manager"),
                       person("bob", "manager"), person("sam", "supplier")],
            "messages": messages,
            "quotes": quotes,
            "rulings": rulings,
        }, file)


def screen_with(boilerplate, rulings=()):
    """Returns the proposals, and the processor time that they took."""
    write_case(boilerplate, rulings)
    before = resource.getrusage(resource.RUSAGE_CHILDREN)
    output = run("screen")
    after = resource.getrusage(resource.RUSAGE_CHILDREN)
    return output, after.ru_utime + after.ru_stime - before.ru_utime - before.ru_stime


for number in range(THREADS):
    add_thread(number)
    add_pieces(number)
    add_scraps(number)
    add_straddles(number)
add_awkward_documents()

output, seconds = screen_with([FOOTER])
proposals = [json.loads(line) for line in output.splitlines()]
assert {proposal["id"]: proposal["action"] for proposal in proposals} == expected

log = run("log")
assert [row["document"] for row in csv.DictReader(io.StringIO(log))] == ids_with("withhold", "redact")
assert "SECRET" not in log
subjects = {message["id"]: message["subject"] for message in messages} | {"echo": "Re: [REDACTED] "}
assert all(row["subject"] == subjects[row["document"]] for row in csv.DictReader(io.StringIO(log)))

production = run("produce")
assert [json.loads(line)["id"] for line in production.splitlines()] == ids_with("produce", "redact")
assert "SECRET" not in production

# A large client has a signature for each of its staff, and to list them all should cost little.
signatures = [f"Lee Chen, {prose(rng.randrange(4, 40))}" for _ in range(5000)]
same_output, more_seconds = screen_with(signatures + [FOOTER])
assert same_output == output
assert more_seconds < 3 * seconds + 1, f"{more_seconds:.1f} s, up from {seconds:.1f} s"

# Thousands of rulings should finish the case, and cost little too.
output, more_seconds = screen_with([FOOTER], settle_all())
assert {each["id"]: each["action"] for each in map(json.loads, output.splitlines())} == expected
assert more_seconds < 3 * seconds + 1, f"{more_seconds:.1f} s, up from {seconds:.1f} s"
assert not ids_with("review")
assert [row["document"] for row in csv.DictReader(io.StringIO(run("log")))] == ids_with("withhold", "redact")
assert [json.loads(line)["id"] for line in run("produce").splitlines()] == ids_with("produce", "redact")
