#!/usr/bin/env python3
"""Checks that the built program, $PROGRAM, isn't slowed by an address in each "wrote:" line.

An argument sets the number of threads, each of which has six messages.
"""
import datetime
import json
import os
import random
import resource
import subprocess
import sys

THREADS = int(sys.argv[1]) if len(sys.argv) > 1 else 1500
NAMES = {"ann": "Ann Roy", "lee": "Lee Chen"}
SIGNATURES = {"ann": "Ann Roy, Acme Limited", "lee": "Lee Chen, Harbour Street"}
PURPOSES = {"ann": "advice_request", "lee": "legal_advice"}


def thread(number, has_address):
    """Returns the messages, each of which quotes all of the one before."""
    rng = random.Random(number)
    day = datetime.date(2021, 1, 1) + datetime.timedelta(days=number)
    time = f"{rng.randrange(24)}:{rng.randrange(60):02}"
    messages = []
    for turn in range(6):
        sender, other = ("lee", "ann") if turn % 2 else ("ann", "lee")
        words = " ".join(f"t{number}m{turn}w{at}" for at in range(12))
        body = f"Hi {other.title()},\n{words}\n{SIGNATURES[sender]}"
        if messages:
            address = f" <{other}@example.com>" if has_address else ""
            body += f"\nOn {day:%d %b %Y} at {time}, {NAMES[other]}{address} wrote:"
            body += f"\n{messages[-1]['body']}"
        messages.append({"id": f"t{number}m{turn}", "date": str(day), "from": sender, "to": [other],
                         "body": body, "tags": [{"purpose": PURPOSES[sender]}]})
    return messages


def case_of(threads):
    return {
        "rules": {"roles": {"ann": "client", "lee": "counsel"},
                  "boilerplate": list(SIGNATURES.values())},
        "people": [{"id": id, "name": name, "roles": [{"role": id, "from": "2020-01-01"}]}
                   for id, name in NAMES.items()],
        "messages": [message for messages in threads for message in messages],
        "quotes": [{"source": source["id"], "target": target["id"]}
                   for messages in threads for source, target in zip(messages, messages[1:])],
    }


def seconds_to_screen(has_address):
    """Returns the processor time. Each message has to be withheld for itself and those it quotes."""
    threads = [thread(number, has_address) for number in range(THREADS)]
    before = resource.getrusage(resource.RUSAGE_CHILDREN)
    output = subprocess.run([os.environ["PROGRAM"], "screen", "-"], check=True, text=True,
                            input=json.dumps(case_of(threads)), capture_output=True).stdout
    after = resource.getrusage(resource.RUSAGE_CHILDREN)

    proposals = {each["id"]: each for each in map(json.loads, output.splitlines())}
    for messages in threads:
        for turn, message in enumerate(messages):
            proposal = proposals[message["id"]]
            assert proposal["action"] == "withhold", proposal
            assert proposal["grounds"] == [{"ground": PURPOSES[each["from"]], "source": each["id"]}
                                           for each in messages[turn::-1]], proposal
    return after.ru_utime + after.ru_stime - before.ru_utime - before.ru_stime


plain, addressed = seconds_to_screen(False), seconds_to_screen(True)
print(f"{addressed:.1f} s with addresses, and {plain:.1f} s without")
assert addressed < 3 * plain + 1
