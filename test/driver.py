"""What the scripts share: running the built program, and a model that answers by a full scan."""
import datetime
import os
import subprocess

PROGRAM = os.environ["PROGRAM"]
DAYS = [str(datetime.date(2025, 1, 1) + datetime.timedelta(n)) for n in range(700)]


def run(*arguments, input=None):
    return subprocess.run(
        [PROGRAM, *arguments], input=input, stdout=subprocess.PIPE, text=True, check=True
    ).stdout


def start_session(*options):
    return subprocess.Popen(
        [PROGRAM, *options, "db", "session"],
        stdin=subprocess.PIPE, stdout=subprocess.PIPE, text=True,
    )


def fields(answer):
    """Reads the NAME=VALUE words of an answer to status or check."""
    return dict(word.split("=") for word in answer.split() if "=" in word)


def random_requests(rng, orders, max_price):
    """Returns a count, a total and a list, each with its answer for these orders, which map an id to
    a price and a date."""
    low, high = sorted(rng.randrange(max_price) for _ in range(2))
    first, last = sorted(rng.choice(DAYS) for _ in range(2))
    found = sorted(
        (price, id, date)
        for id, (price, date) in orders.items()
        if low <= price <= high and first <= date <= last
    )
    area = f"{low} {high} {first} {last}"
    skip, limit = rng.randrange(len(found) + 1), rng.choice([1, 50, 1000])
    page = "".join(f"; {id} {price} {date}" for price, id, date in found[skip : skip + limit])
    return [
        (f"count {area}", str(len(found))),
        (f"total {area}", f"orders={len(found)} sum={sum(price for price, _, _ in found)}"),
        (f"list {area} {skip} {limit}", f"orders={len(found)}{page}"),
    ]
