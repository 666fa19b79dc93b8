#!/usr/bin/env python3
"""Makes a store, and one of four times the orders, and compares the work: create.py [ORDERS]

Run it in an empty folder, with the built program's path in PROGRAM. It needs 7 GB of disk.
"""
import os
import random
import resource
import shutil
import sys

sys.dont_write_bytecode = True
sys.path.insert(0, os.path.join(os.path.dirname(__file__), "..", "test"))
from driver import DAYS, run

size = int(sys.argv[1]) if len(sys.argv) > 1 else 25_000_000
rng = random.Random(1)
ends = [f" {rng.randrange(100_000)} {rng.choice(DAYS[:365])}\n" for _ in range(1_000_003)]


def seconds_to_create(start, end):
    """Adds these ids to the file, and returns the processor time for all that it then has."""
    with open("orders", "a") as file:
        file.writelines(f"{id}{ends[id % len(ends)]}" for id in range(start, end))

    before = resource.getrusage(resource.RUSAGE_CHILDREN).ru_utime
    run("db", "create", "orders")
    seconds = resource.getrusage(resource.RUSAGE_CHILDREN).ru_utime - before
    assert run("db", "count", "0", "99999", DAYS[0], DAYS[-1]) == f"{end}\n"
    shutil.rmtree("db")
    print(f"{end} orders took {seconds:.1f} s")
    return seconds


small, large = seconds_to_create(0, size), seconds_to_create(size, 4 * size)
os.remove("orders")
assert large <= 6 * small, f"four times the orders took {large / small:.1f} times the work"
