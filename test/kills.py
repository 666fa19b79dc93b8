#!/usr/bin/env python3
"""Kills real sessions at random moments, and checks what each one leaves behind."""
import os
import random
import sys
import time

sys.dont_write_bytecode = True
sys.path.insert(0, os.path.dirname(__file__))
from driver import DAYS, fields, random_requests, run, start_session

rng = random.Random(1)
orders = {}
next_id = 0
phases_seen = set()
run("db", "create", "--page-orders", "8")

for _ in range(60):
    # Ever dearer orders keep branches lopsided. Each edit also changes the number of orders.
    edits = []
    for _ in range(150):
        edits.append((next_id, (next_id + rng.randrange(30), rng.choice(DAYS))))
        next_id += 1

    # A small cache makes a commit write its pages, and a large one leaves them to be redone.
    session = start_session("--cache-pages", rng.choice(["50", "300", "100000"]))
    kill_after = rng.randrange(len(edits))
    for start in range(0, kill_after + 1, 10):
        batch = edits[start : start + 10]
        session.stdin.write("".join(f"put {id} {price} {date}\n" for id, (price, date) in batch))
        session.stdin.flush()
        if start + 10 <= kill_after:
            assert [session.stdout.readline() for _ in batch] == ["added\n"] * len(batch)

    time.sleep(rng.random() * 0.004)
    session.kill()
    answered = start + session.stdout.read().count("\n")
    session.wait()

    # The check fails if a page has leaked, or if any two trees disagree.
    kept = int(fields(run("db", "check"))["orders"]) - len(orders)
    assert answered <= kept <= start + 10, f"{answered} edits were answered, and {kept} kept"
    orders.update(edits[:kept])
    phases_seen.add(fields(run("db", "status"))["rebuild"])
    for _ in range(5):
        for request, expected in random_requests(rng, orders, next_id):
            assert run("db", *request.split()).strip() == expected, request

assert phases_seen != {"none"}, "no kill came during a rebuild"
print("kills came in these phases:", *sorted(phases_seen))
