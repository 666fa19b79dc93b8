#!/usr/bin/env python3
"""Purges half of a large store, and kills some such purges: purge.py [ORDERS]"""
import os
import random
import shutil
import sys
import time

sys.dont_write_bytecode = True
sys.path.insert(0, os.path.dirname(__file__))
from driver import DAYS, fields, random_requests, run, start_session

size = int(sys.argv[1]) if len(sys.argv) > 1 else 2_000_000
rng = random.Random(1)
orders = {id: (rng.randrange(100) * 100, DAYS[id * len(DAYS) // size]) for id in range(size)}
run("full", "create", "-", input="".join(f"{id} {p} {d}\n" for id, (p, d) in orders.items()))

area = f"1000 8900 {DAYS[50]} {DAYS[499]}"
kept = {
    id: (price, date)
    for id, (price, date) in orders.items()
    if not (1000 <= price <= 8900 and DAYS[50] <= date <= DAYS[499])
}
queries = [query for _ in range(3) for query in random_requests(rng, kept, 10_000)]


def start_purge(cache_pages):
    shutil.rmtree("db", ignore_errors=True)
    shutil.copytree("full", "db")
    session = start_session("--cache-pages", cache_pages)
    session.stdin.write(f"purge {area}\n")
    session.stdin.flush()
    return session


def kill(session):
    """Returns how many orders it leaves. The check fails if a page leaked or two trees disagree."""
    session.kill()
    session.wait()
    return int(fields(run("db", "check"))["orders"])


for cache_pages in ["500", "100000"]:
    session = start_purge(cache_pages)
    began = time.monotonic()
    assert session.stdout.readline() == f"removed={size - len(kept)}\n"
    seconds = time.monotonic() - began
    assert kill(session) == len(kept)
    assert run("db", "scan", *area.split()) == "0\n"
    for request, expected in queries:
        assert run("db", *request.split()).strip() == expected, request

    for share in [0.5, 0.97]:
        session = start_purge(cache_pages)
        time.sleep(share * seconds)
        left = kill(session)
        assert left == len(kept) or (left == size and session.stdout.read() == ""), left

        # It's safe to send again.
        assert run("db", "purge", *area.split()) == f"removed={left - len(kept)}\n"
