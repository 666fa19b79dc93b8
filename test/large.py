#!/usr/bin/env python3
"""Makes the root of a large store lopsided, and queries it while it's rebuilt: large.py [ORDERS]"""
import os
import random
import sys
import time

sys.dont_write_bytecode = True
sys.path.insert(0, os.path.dirname(__file__))
from driver import DAYS, fields, random_requests, run, start_session

size = int(sys.argv[1]) if len(sys.argv) > 1 else 100_000
rng = random.Random(1)
orders = {id: (id // 3, DAYS[id * len(DAYS) // size]) for id in range(size)}
run("db", "create", "-", input="".join(f"{id} {p} {d}\n" for id, (p, d) in orders.items()))
session = start_session()


def ask(requests):
    session.stdin.write("".join(f"{request}\n" for request in requests))
    session.stdin.flush()
    return [session.stdout.readline().strip() for _ in requests]


def expect_answers(edits=()):
    """Sends the edits, some queries and a status together, so that no idle time comes between."""
    queries = [query for _ in range(3) for query in random_requests(rng, orders, size // 3)]
    answers = ask([*edits, *(request for request, _ in queries), "status"])
    assert answers[len(edits) : -1] == [expected for _, expected in queries], queries
    return fields(answers[-1])


def remove(ids):
    for id in ids:
        del orders[id]
    return [f"remove {id}" for id in ids]


# Thin out the cheap half evenly, to just over a third of the dear half.
doomed = [id for remainder in (0, 1) for id in range(remainder, size // 2, 3)]
early, late = doomed[:-10], doomed[-10:]
for start in range(0, len(early), 1000):
    ask(remove(early[start : start + 1000]))

# A few more make the root lopsided, and some other edits follow while it's being rebuilt.
edits = remove([*late, *range(2, 60, 3)])
for id in rng.sample(sorted(orders), 20):
    orders[id] = (size // 4 + rng.randrange(size // 12), rng.choice(DAYS))
    edits.append(f"put {id} {orders[id][0]} {orders[id][1]}")

status = expect_answers(edits)
assert int(status["branch"]) == len(orders), status

# With no more edits, the session finishes the rebuild by itself.
deadline = time.monotonic() + 120
while expect_answers()["rebuild"] != "none":
    assert time.monotonic() < deadline, "the rebuild didn't finish"
    time.sleep(0.02)

session.stdin.close()
assert session.wait() == 0
checked = fields(run("db", "check"))
assert int(checked["orders"]) == len(orders), checked
assert int(checked["depth"]) <= (len(orders) // 180).bit_length() + 2, checked
