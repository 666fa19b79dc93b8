#!/usr/bin/env python3
"""Keeps the last two years of orders, for many years: growth.py [YEARS]"""
import datetime
import os
import random
import sys

sys.dont_write_bytecode = True
sys.path.insert(0, os.path.dirname(__file__))
from driver import fields, run

years = int(sys.argv[1]) if len(sys.argv) > 1 else 20
DAILY, KEPT_DAYS = 200, 730


def date(day):
    return datetime.date(2025, 1, 1) + datetime.timedelta(day)


def ids(day):
    return range(day * DAILY, (day + 1) * DAILY)


def purge(day):
    return [f"purge 0 99999 2000-01-01 {date(day)}\n"]


def remove(day):
    return [f"remove {id}\n" for id in ids(day)]


for drop in (purge, remove):
    rng, store, sizes = random.Random(1), drop.__name__, []
    run(store, "create")
    for year in range(years):
        lines = []
        for day in range(year * 365, (year + 1) * 365):
            today = str(date(day))
            lines += [f"put {id} {rng.randrange(100_000)} {today}\n" for id in ids(day)]
            if day >= KEPT_DAYS:
                lines += drop(day - KEPT_DAYS)
        run(store, "session", input="".join(lines))
        sizes.append(os.path.getsize(f"{store}/pages"))

    assert int(fields(run(store, "check"))["orders"]) == DAILY * KEPT_DAYS
    assert sizes[-1] <= 1.5 * sizes[2], f"by {store}, each year's size was {sizes}"
