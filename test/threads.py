#!/usr/bin/env python3
"""Checks that the built program, $PROGRAM, isn't slowed by what ordinary threads have in common.

An argument sets the number of threads, each of which has six messages.
"""
import dataclasses
import datetime
import json
import os
import random
import resource
import subprocess
import sys

THREADS = int(sys.argv[1]) if len(sys.argv) > 1 else 1500
NAMES = {"ann": "Ann Roy", "lee": "Lee Chen"}
SIGNATURES = {"ann": "Ann Roy, Acme Limited", "lee": "Lee Chen, Harbour Street"}
PURPOSES = {"ann": "advice_request", "lee": "legal_advice"}


@dataclasses.dataclass
class Style:
    wrote: str = "On {day:%d %b %Y} at {hour}:{minute:02}, {name} <{id}@example.com> wrote:"
    minutes: range = range(60)
    openings: tuple = ("",)
    is_signed: bool = True
    is_ruled: bool = False  # whether there's a coincidence ruling, which settles nothing


STYLES = [
    Style(),
    Style(minutes=range(0, 60, 30), is_signed=False),
    Style(openings=("I have", "I have read the", "I think", "Thanks for", "Thanks for this.", "We")),
    Style(wrote="From: {name} <{id}@example.com>\nSent: {day} {hour}:{minute:02}\n"
                "To: The Legal Team <legal@example.com>\nSubject: RE: Lease"),
    Style(is_ruled=True),
]


def thread(number, style):
    """Returns the messages, each of which quotes all of the one before."""
    rng = random.Random(number)
    day = datetime.date(2021, 1, 1) + datetime.timedelta(days=number)
    time = {"day": day, "hour": rng.randrange(24), "minute": rng.choice(style.minutes)}
    messages = []
    for turn in range(6):
        sender, other = ("lee", "ann") if turn % 2 else ("ann", "lee")
        words = " ".join(f"t{number}m{turn}w{at}" for at in range(12))
        body = f"Hi {other.title()},\n{rng.choice(style.openings)} {words}\n"
        if style.is_signed:
            body += f"{SIGNATURES[sender]}\n"
        if messages:
            body += style.wrote.format(name=NAMES[other], id=other, **time)
            body += f"\n{messages[-1]['body']}"
        messages.append({"id": f"t{number}m{turn}", "date": str(day), "from": sender, "to": [other],
                         "body": body, "tags": [{"purpose": PURPOSES[sender]}]})
    return messages


def case_of(threads, style):
    ruling = {"finding": "coincidence", "by": "lee", "date": "2026-01-05", "passage": "t0m0w5"}
    return {
        "rules": {"roles": {"ann": "client", "lee": "counsel"},
                  "boilerplate": list(SIGNATURES.values())},
        "people": [{"id": id, "name": name, "roles": [{"role": id, "from": "2020-01-01"}]}
                   for id, name in NAMES.items()],
        "messages": [message for messages in threads for message in messages],
        "quotes": [{"source": source["id"], "target": target["id"]}
                   for messages in threads for source, target in zip(messages, messages[1:])],
        "rulings": [ruling] if style.is_ruled else [],
    }


def seconds_to_screen(style):
    """Returns the processor time. Each message has to be withheld for itself and those it quotes."""
    threads = [thread(number, style) for number in range(THREADS)]
    before = resource.getrusage(resource.RUSAGE_CHILDREN)
    output = subprocess.run([os.environ["PROGRAM"], "screen", "-"], check=True, text=True,
                            input=json.dumps(case_of(threads, style)), capture_output=True).stdout
    after = resource.getrusage(resource.RUSAGE_CHILDREN)

    proposals = {each["id"]: each for each in map(json.loads, output.splitlines())}
    for messages in threads:
        for turn, message in enumerate(messages):
            proposal = proposals[message["id"]]
            assert proposal["action"] == "withhold", proposal
            assert proposal["grounds"] == [{"ground": PURPOSES[each["from"]], "source": each["id"]}
                                           for each in messages[turn::-1]], proposal
    return after.ru_utime + after.ru_stime - before.ru_utime - before.ru_stime


plain = seconds_to_screen(Style(wrote="On {day:%d %b %Y} at {hour}:{minute:02}, {name} wrote:"))
for style in STYLES:
    seconds = seconds_to_screen(style)
    print(f"{seconds:.1f} s, against {plain:.1f} s with no address, for {style}")
    assert seconds < 3 * plain + 1
